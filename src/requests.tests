import test_tabs { css }
import server/scenarios { becomes_true }
import ./account { joined }
import ./helpers { open_museum }
import ./main { play }

with scenarios

test "a curator and a researcher write to each other on a request, and nobody else can"
    with test_tabs {
  play(() => {
    museum = open_museum()
    bone = museum.add("B1", :broken)
    id = museum.ask(1)
    approving = museum.approving(id, bone)
    (cora, ann) = (museum.cora.open_tab("/requests/{id}"), museum.ann.open_tab("/requests/{id}"))
    cora.type("Message", "Would half do?")
    cora.click("Post message")
    expect cora.value("Message") == ""
    expect becomes_true(15s, () => ann.is_visible("Would half do?"))
    ann.type("Message", "Not for two runs.")
    ann.click("Post message")
    expect ann.texts(css("blockquote")) == ["Would half do?", "Not for two runs."]
    museum.cora.send(approving)

    bo = joined("bo")
    expect bo.send(Server.requests.post_message(id, "Mine!")) fails e and e.kind is :not_found
    expect bo.open_tab("/requests/{id}").is_visible("There's no such request, or it isn't yours.")
  })
}
