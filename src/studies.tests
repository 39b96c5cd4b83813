import test_tabs { css }
import server/scenarios
import ./account { joined }
import ./helpers { open_museum }
import ./main { play }

with scenarios

test "a study is one entry under “To decide”, and its page lists each sample" with test_tabs {
  play(() => {
    museum = open_museum()
    (bone, _, _) = (museum.add("D", :broken), museum.add("E", :broken), museum.add("F", :broken))
    _ = museum.ask(1)
    (_, samples) = museum.ask_study(3, 0.5)
    _ = museum.ask(1)
    museum.cora.send(museum.approving(samples[0], bone))

    tab = museum.cora.open_tab("/")
    expect tab.texts(css("#to-decide .reference")) == ["SR-1", "ST-1", "SR-5"]
    expect tab.has_text(css("#to-decide"), "A study, with 2 samples to decide")
    expect tab.texts(css(".waiting")) == ["3"]
    tab.click(css("#to-decide a[href^='/studies']"))
    expect tab.texts(css("#samples .reference")) == ["SR-2", "SR-3", "SR-4"]
    expect tab.texts(css("#samples small"))
      == ["0.5 g of Dodo bone, from D", "0.5 g of Dodo bone", "0.5 g of Dodo bone"]
    expect tab.texts(css("#samples .stage")) == ["Approved", "With the curator", "With the curator"]

    ann = museum.ann.open_tab("/requests/{samples[2]}")
    ann.click("study ST-1")
    expect ann.title() == "ST-1: What dodos ate" and ann.is_visible("Stable isotopes in collagen.")
  })
}

test "another researcher is told the same of a study as of one that doesn't exist" with test_tabs {
  play(() => {
    (museum, bo) = (open_museum(), joined("bo"))
    _ = (museum.add("D", :broken), museum.add("E", :broken))
    (id, _) = museum.ask_study(2, 1)
    for asked_id in [copy id, "unknown"] {
      expect bo.send(Server.studies.one(asked_id)) fails e and e.kind is :not_found
      expect bo.open_tab("/studies/{asked_id}").texts(css("h1"))
        == ["There's no such study, or it isn't yours."]
    }

    expect museum.chan.send(Server.studies.one(id)).samples.size == 2
  })
}
