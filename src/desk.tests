import test_tabs { css }
import server/scenarios { becomes_true }
import ./account { joined }
import ./helpers { Museum, open_museum }
import ./main { play }

with scenarios

// Ann has requests 1 to 4, which are cut, approved, with the chair and with the curator. Cora has
// asked for the fifth, and Bo for the sixth. Returns Bo, and the bone of the first two.
fn keep_busy(museum: Museum) -> (scenarios.TestClient, Text) {
  (broken, whole, bo) = (museum.add("B1", :broken), museum.add("B2", :intact), joined("bo"))
  museum.take_step(museum.cora, :record_cut, museum.grant(0.1, broken))
  _ = (museum.grant(0.2, broken), museum.grant(0.3, whole), museum.ask(0.4))
  _ = (museum.ask(0.5, researcher: museum.cora), museum.ask(0.6, researcher: bo))
  (bo, broken)
}

fn references(tab: test_tabs.BrowserTab, list: Str) -> List<Text> {
  tab.texts(css("{list} .reference"))
}

test "each person's desk has just what's theirs to act on" with test_tabs {
  play(() => {
    museum = open_museum()
    (bo, _) = keep_busy(museum)
    cora = museum.cora.open_tab("/")
    expect references(cora, "#to-decide") == ["SR-4", "SR-6"]
      and references(cora, "#to-cut") == ["SR-2"]
    expect references(cora, "#own") == ["SR-5"] and cora.texts(css(".waiting")) == ["2"]

    _ = (museum.add("T1", :intact, part: :tooth), museum.add("T2", :intact, part: :tooth))
    chan = museum.chan.open_tab("/")
    expect chan.texts(css(".stats dd")) == ["3", "1", "1", "1", "among 4 specimens"]
    expect references(chan, "main") == ["SR-3"] and chan.texts(css(".waiting")) == ["1"]
    expect chan.has_text(css("#to-sign"), "0.3 g of Dodo bone")

    ann = museum.ann.open_tab("/")
    expect ann.texts(css(".stage")) == ["With the curator", "With the chair", "Approved", "Cut"]
    expect references(bo.open_tab("/"), "main") == ["SR-6"]
      and ann.count(css(".waiting, .stats")) == 0

    _ = museum.ask(0.7)
    expect becomes_true(15s, () => cora.texts(css(".waiting")) == ["3"])
  })
}

test "staff see every request in the register and on its specimen, and others see their own"
    with test_tabs {
  play(() => {
    museum = open_museum()
    (bo, bone) = keep_busy(museum)
    chan = museum.chan.open_tab("/requests")
    expect references(chan, "tbody") == ["SR-6", "SR-5", "SR-4", "SR-3", "SR-2", "SR-1"]
    chan.type("Search", "SR-3")
    expect chan.texts(css("tbody td"))
      == ["What dodos ate SR-3", "ann", "Dodo bone", "0.3 g", "Mar 1, 2027", "With the chair"]
    chan.visit("/specimens/{bone}")
    expect references(chan, "main") == ["SR-2", "SR-1"]

    tab = bo.open_tab("/requests")
    expect references(tab, "tbody") == ["SR-6"]
    tab.visit("/specimens/{bone}")
    expect tab.texts(css("h1")) == ["B1 Broken"] and references(tab, "main").is_empty()
  })
}

test "“To cut” gives each specimen's catalog number and shelf" with test_tabs {
  play(() => {
    museum = open_museum()
    (first, second) = (museum.add("B1", :broken), museum.add("B2", :broken))
    _ = (museum.grant(1, second), museum.grant(1, first))
    museum.correct(first, it => { it.shelf = "" })
    expect museum.cora.open_tab("/").texts(css("#to-cut .place"))
      == ["B2 · Shelf: Drawer 9", "B1 · No shelf is listed"]
  })
}

test "a new desk says that there's nothing to do" with test_tabs {
  play(() => {
    museum = open_museum()
    expect museum.ann.open_tab("/").is_visible("You haven't asked for a sample yet.")
    expect museum.cora.open_tab("/").is_visible("No request is waiting for a curator.")
    expect museum.chan.open_tab("/requests").is_visible("Nobody has asked for a sample yet.")
  })
}
