import test_tabs { css }
import server/scenarios { wait }
import ./account { joined }
import ./helpers { open_museum }
import ./main { play }
import ./people { invited }

with scenarios

test "a curator lists a species once, however it's typed, and renames it" with test_tabs {
  play(() => {
    tab = invited("cora", :curator).0.open_tab("/species")
    for name in ["Raphus cucullatus", " raphus  Cucullatus"] {
      tab.click("Add a species")
      tab.type("Scientific name", name)
      tab.click("Save species")
    }

    expect tab.is_visible("That species is already listed.")
    tab.click("Cancel")
    tab.click("Rename Raphus cucullatus")
    tab.type("Common name", "Dodo")
    tab.click("Save species")
    expect tab.texts(css("tbody .species")) == ["Dodo Raphus cucullatus"]
  })
}

test "a researcher can read the species, but not add one" with test_tabs {
  play(() => {
    ann = joined("ann")
    tab = ann.open_tab("/species")
    expect tab.is_visible("No species are listed yet.") and not tab.is_visible("Add a species")
    dodo = Names { scientific: "Raphus cucullatus", common: "Dodo" }
    expect ann.send(Server.species.add(dodo)) fails e and e.message == "Only a curator can do that."
  })
}

test "each species shows how many of each part there are, and how many are intact" with test_tabs {
  play(() => {
    museum = open_museum()
    _ = (museum.add("B1", :intact), museum.add("B2", :broken), museum.add("B3", :intact))
    _ = museum.add("F1", :fragments, part: :feather)
    expect museum.ann.open_tab("/species").texts(css(".part-counts a"))
      == ["Bone · 2 of 3 intact", "Feather · 0 of 1 intact"]
  })
}

test "the species are sorted by the name that's shown first, and found by either" with test_tabs {
  play(() => {
    museum = open_museum()
    for (scientific, common) in [("Pinguinus impennis", "Great auk"), ("Emeus crassus", "")] {
      _ = museum.add_species(scientific, common: common)
    }

    tab = museum.ann.open_tab("/species")
    in_order: List<Text> = [
      "Dodo Raphus cucullatus",
      "Emeus crassus",
      "Great auk Pinguinus impennis",
    ]
    expect tab.texts(css("tbody .species")) == in_order
    tab.click(css("th button", text: "Species"))
    expect tab.texts(css("tbody .species")) == in_order.reversed()
    tab.type(css("input[type=search]"), each("auk", "impennis"))
    wait(1s)
    expect tab.texts(css("tbody .species")) == ["Great auk Pinguinus impennis"]
  })
}

test "the Species page and the collection agree on case and accents" with test_tabs {
  play(() => {
    museum = open_museum()
    for (scientific, common) in [("Aa", "Zebra"), ("Bb", "Émeu"), ("Cc", "aye-aye")] {
      species_id = museum.add_species(scientific, common: common)
      _ = museum.add(scientific, :broken, species_id: species_id)
    }

    _ = museum.add("Dd", :broken)
    expect museum.ann.open_tab(each("/species", "/specimens")).texts(css("tbody .species"))
      == ["aye-aye Cc", "Dodo Raphus cucullatus", "Émeu Bb", "Zebra Aa"]
  })
}
