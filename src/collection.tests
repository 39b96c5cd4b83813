import test_tabs { css }
import server/scenarios
import ./helpers { open_museum }
import ./main { play }
import ./sample_collection
import ./species

with scenarios

test "the collection shows each specimen's figures, and can be sorted, searched and filtered"
    with test_tabs {
  play(() => {
    museum = open_museum()
    _ = museum.add("B10", :intact, weight: 1200, reserve: 1199.5)
    _ = museum.add("B9", :broken, weight: 8.25, reserve: 2)
    _ = museum.add("F1", :fragments, weight: 0.3, reserve: 0.3, part: :feather)
    tab = museum.ann.open_tab("/specimens")
    expect tab.texts(css("tbody a")) == ["B9", "B10", "F1"]
    tab.click("To spare")
    expect tab.texts(css("tbody a")) == ["F1", "B10", "B9"]

    tab.visit("/specimens?filter=standing:last_intact")
    expect tab.texts(css("tbody td"))
      == ["B10", "Dodo Raphus cucullatus", "Bone", "Last intact", "1,200 g", "1,199.5 g", "0.5 g"]

    tab.visit("/specimens?search=dodo+feather")
    expect tab.texts(css("tbody a")) == ["F1"]
    tab.visit("/specimens?filter=part:bone&sort=-weight")
    expect tab.texts(css("tbody a")) == ["B10", "B9"]
  })
}

test "a curator can load the sample collection, but only into an empty catalog" with test_tabs {
  play(() => {
    museum = open_museum()
    expect not museum.ann.open_tab("/specimens").is_visible("Load a sample collection")
    expect museum.ann.send(Server.sample_collection.load()) fails e and e.kind is :forbidden

    tab = museum.cora.open_tab("/specimens")
    tab.click("Load a sample collection")
    expect tab.count(css("tbody a")) == 23
    expect museum.cora.send(Server.species.list()).size == 6
    expect museum.cora.send(Server.sample_collection.load()) fails e and e.kind is :invalid
  })
}
