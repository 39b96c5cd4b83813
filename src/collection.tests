import test_tabs { css }
import server/scenarios
import ./helpers { open_museum, widths }
import ./main { play }
import ./importing
import ./sample_collection
import ./species

with scenarios

test "the collection shows each specimen's figures, and can be sorted, searched and filtered"
    with test_tabs {
  play(() => {
    museum = open_museum()
    _ = museum.add("B10", :intact, weight: 1200, reserve: 1199.5)
    _ = museum.add("B9", :broken, weight: 8.25, reserve: 2)
    _ = museum.add("F1", :fragments, weight: 0.3, reserve: 0.3, part: :feather)
    tab = museum.ann.open_tab("/specimens")
    expect tab.texts(css("tbody a")) == ["B9", "B10", "F1"]
    tab.click("To spare")
    expect tab.texts(css("tbody a")) == ["F1", "B10", "B9"]

    tab.visit("/specimens?filter=standing:last_intact")
    expect tab.texts(css("tbody td"))
      == ["B10", "Dodo Raphus cucullatus", "Bone", "Last intact", "1,200 g", "1,199.5 g", "0.5 g"]

    tab.visit("/specimens?search=dodo+feather")
    expect tab.texts(css("tbody a")) == ["F1"]
    tab.visit("/specimens?filter=part:bone&sort=-weight")
    expect tab.texts(css("tbody a")) == ["B10", "B9"]
    tab.visit("/specimens?sort=standing")
    expect tab.texts(css("tbody a")) == ["F1", "B9", "B10"]
    tab.visit("/specimens?sort=-spare")
    expect tab.texts(css("tbody a")) == ["B9", "B10", "F1"]
  })
}

test "species are sorted by the name that's shown first, and bars are to the whole weight"
    with test_tabs {
  play(() => {
    museum = open_museum()
    _ = museum.grant(1, museum.add("Dodo", :broken))
    for (scientific, common) in [("Alca torda", "Razorbill"), ("Pinguinus impennis", "")] {
      species_id = museum.add_species(scientific, common: common)
      _ = museum.add(scientific, :broken, species_id: species_id)
    }

    tab = museum.ann.open_tab("/specimens")
    expect tab.texts(css("tbody a")) == ["Dodo", "Pinguinus impennis", "Alca torda"]
    tab.visit("/specimens?search=dodo")
    expect widths(tab, ["reserve", "available", "promised"]) == ["60%", "30%", "10%"]
  })
}

test "a search ignores case and accents, in what's typed and in what's listed" {
  play(() => {
    museum = open_museum()
    _ = (
      museum.add("RÉUNION-1", :intact),
      museum.add("Reunion-2", :intact),
      museum.add("B3", :intact),
    )
    query = Query { search: each("reunion", "Réunion DODO") }
    expect museum.ann.send(Server.collection.list(query)).total == 2
  })
}

test "the longest search that can be sent is quick, even in a large collection" {
  play(() => {
    museum = open_museum()
    for batch in 0..10 {
      rows = List.filled_by(1_000, i => "B{batch}-{i},Alca torda,bone,intact,2,1")
      sheet = "Number,Species,Part,Condition,Weight,Reserve\n{rows.join("\n")}"
      _ = museum.cora.send(Server.importing.add_all(sheet))
    }

    query = Query { search: "я".repeat(950_000) }
    expect museum.ann.send(Server.collection.list(query)).total == 0
  })
}

test "a curator can load the sample collection, but only into an empty catalog" with test_tabs {
  play(() => {
    museum = open_museum()
    expect not museum.ann.open_tab("/specimens").is_visible("Load a sample collection")
    expect museum.ann.send(Server.sample_collection.load()) fails e and e.kind is :forbidden

    tab = museum.cora.open_tab("/specimens")
    tab.click("Load a sample collection")
    expect tab.count(css("tbody a")) == 23
    expect museum.cora.send(Server.species.list()).size == 6
    expect museum.cora.send(Server.sample_collection.load()) fails e and e.kind is :invalid
  })
}
