import test_tabs { css }
import server/scenarios { wait }
import ./account { joined }
import ./asking
import ./helpers { Museum, open_museum }
import ./main { play }
import ./proposing { Particulars }

with scenarios

test "the Requests list is loaded a page at a time, and a search covers every page" with test_tabs {
  play(() => {
    museum = open_museum()
    _ = museum.add("B1", :broken)
    for _ in 0..27 { _ = museum.ask(1) }
    page = copy museum.cora.send(Server.register.list(Query { page_size: 25 })).page
    expect page.rows.size == 25 and page.total == 27

    tab = museum.cora.open_tab("/requests")
    expect tab.texts(css("tbody .reference")) == List.filled_by(25, i => "SR-{27 - i}")
    tab.click("Next page")
    expect tab.texts(css("tbody .reference")) == ["SR-2", "SR-1"]
    tab.type("Search", "SR-26")
    wait(1s)
    expect tab.texts(css("tbody .reference")) == ["SR-26"]
  })
}

fn listed(museum: Museum, query: Query) -> Text {
  museum.chan.send(Server.register.list(query)).page.rows.map(row => row.reference).join(" ")
}

test "the server sorts, filters and searches the requests by each column" {
  play(() => {
    (museum, bo) = (open_museum(), joined("bo"))
    (bone, _) = (museum.add("B1", :broken), museum.add("T1", :broken, part: :tooth))
    _ = bo.send(Server.asking.ask(museum.dodo, :tooth, none, Particulars {
      amount: 0.25,
      title: "Énamel",
      purpose: "Wear.",
    }))

    _ = (museum.grant(2, bone), museum.ask(1))
    for (sort, expected) in [
      ("", "SR-3 SR-2 SR-1"),
      ("asked_at", "SR-1 SR-2 SR-3"),
      ("title", "SR-1 SR-3 SR-2"),
      ("-researcher", "SR-1 SR-3 SR-2"),
      ("-amount", "SR-2 SR-3 SR-1"),
      ("stage", "SR-3 SR-1 SR-2"),
      ("stage,amount", "SR-1 SR-3 SR-2"),
    ] {
      expect listed(museum, Query { sort }) == expected
    }

    expect listed(museum, Query { filter: "stage:approved" }) == "SR-2"
    expect listed(museum, Query { filter: "researcher:ann" }) == "SR-3 SR-2"
    for search in ["enamel", "raphus tooth", "0.25", "bo curator mar 2027 sr-1"] {
      expect listed(museum, Query { search }) == "SR-1"
    }

    expect museum.chan.send(Server.register.list(Query {})).researchers == ["ann", "bo"]
    expect bo.send(Server.register.list(Query {})).researchers == ["bo"]
  })
}
