import test_tabs { css }
import server/scenarios
import ./helpers { Museum, open_museum, pick_dodo, widths, write_proposal }
import ./main { play }
import ./importing

with scenarios

test "specimens are ranked as the researcher types, with broken ones before intact ones"
    with test_tabs {
  play(() => {
    museum = open_museum()
    _ = museum.add("Whole", :intact, weight: 100, reserve: 10)
    _ = museum.add("Chipped", :broken, weight: 10, reserve: 8)
    _ = museum.add("Snapped", :broken, weight: 9, reserve: 6)
    _ = museum.add("Crumbs", :fragments, weight: 2, reserve: 1)
    _ = museum.add("Plume", :broken, part: :feather)
    tab = museum.ann.open_tab("/ask")
    pick_dodo(tab)
    tab.type("Amount in grams", "1")
    expect tab.texts(css(".able a")) == ["Crumbs", "Snapped", "Chipped", "Whole"]

    tab.type("Amount in grams", "2.5")
    expect tab.texts(css(".able a")) == ["Snapped", "Whole"] and tab.count(css(".substitutes")) == 0
    expect tab.texts(css(".outcome")) == [
      "6.5 g would remain, against a reserve of 6 g.",
      "97.5 g would remain, against a reserve of 10 g.",
      "It has 2 g to spare, which is 0.5 g short.",
      "It has 1 g to spare, which is 1.5 g short.",
    ]

    expect tab.count(css(".gauge .too-much")) == 2
    expect tab.texts(css(".legend > :has(.too-much)")) == ["Too little for this sample"]

    tab.type("Amount in grams", "90.001")
    expect tab.is_visible("No specimen can spare 90.001 g. The most that one can give is 90 g.")
  })
}

test "if only an intact specimen matches, broken parts and relatives are suggested" with test_tabs {
  play(() => {
    museum = open_museum()
    [relative, stranger] =
      ["Raphus solitarius", "Raphusia alba"].map(it => museum.add_species(it)) else never
    _ = museum.add("Whole", :intact)
    _ = (museum.add("Plume", :broken, part: :feather), museum.add("Hide", :intact, part: :skin))
    _ = museum.add("Tiny", :broken, reserve: 9.5, part: :tooth)
    _ = museum.add("Cousin", :fragments, species_id: relative)
    _ = museum.add("Cousin's hide", :broken, part: :skin, species_id: relative)
    _ = museum.add("Stranger", :broken, species_id: stranger)
    tab = museum.ann.open_tab("/ask?species_id={museum.dodo}&amount=1")
    expect tab.is_visible("Needs the chair's signature") and not tab.is_visible("Best choice")
    expect tab.texts(css(".substitutes small"))
      == ["Cousin · Fragments · 4 g to spare", "Plume · Broken · 4 g to spare"]

    tab.click("Switch to Plume")
    expect tab.value("Part") == "feather" and tab.texts(css(".able a")) == ["Plume"]
  })
}

test "an amount that isn't a weight ranks the specimens for none" with test_tabs {
  play(() => {
    museum = open_museum()
    _ = museum.add("Whole", :intact)
    tab = museum.ann.open_tab("/ask?species_id={museum.dodo}")
    tab.type("Amount in grams", each("-1", "lots", "99999999999", "0.0001"))
    expect tab.texts(css(".outcome")) == ["10 g would remain, against a reserve of 6 g."]
  })
}

test "before there's an amount, a specimen with nothing to spare isn't offered" with test_tabs {
  play(() => {
    museum = open_museum()
    _ = (museum.add("Whole", :intact), museum.add("Spent", :fragments, reserve: 10))
    _ = museum.add("Sacred", :broken, reserve: 10, part: :feather)
    _ = museum.add("Molar", :broken, part: :tooth)
    tab = museum.ann.open_tab("/ask?species_id={museum.dodo}")
    expect tab.texts(css(".able a")) == ["Whole"] and tab.texts(css(".too-small a")) == ["Spent"]
    expect tab.texts(css(".substitutes small")) == ["Molar · Broken · 4 g to spare"]
  })
}

test "a gauge divides what's above the reserve, and a specimen's own is to scale" with test_tabs {
  play(() => {
    museum = open_museum()
    bone = museum.add("B1", :broken, weight: 20, reserve: 10)
    _ = museum.grant(2, bone)
    tab = museum.ann.open_tab("/ask?species_id={museum.dodo}&amount=3")
    expect widths(tab, ["available", "asked", "promised"]) == ["50%", "30%", "20%"]
    expect tab.texts(css(".outcome")) == ["15 g would remain, against a reserve of 10 g."]

    tab.visit("/specimens/{bone}")
    expect widths(tab, ["reserve", "available", "promised"]) == ["50%", "40%", "10%"]
  })
}

test "a bone that's due to be cut is ranked above an untouched one" {
  play(() => {
    museum = open_museum()
    (_, marked) = (museum.add("Untouched", :intact, weight: 50), museum.add("Marked", :intact))
    _ = museum.grant(1, marked)
    able = museum.ann.send(Server.ranking.rank(museum.dodo, :bone, 1)).able
    expect able.map(card => "{card.number}: {card.preciousness.label}")
      == ["Marked: Due to be cut", "Untouched: Last intact"]
  })
}

test "a specimen that's only identified to its genus is a substitute too" {
  play(() => {
    museum = open_museum()
    genus = museum.add_species("RAPHUS")
    _ = (museum.add("Whole", :intact), museum.add("Chip", :broken, species_id: genus))
    ranking = museum.ann.send(Server.ranking.rank(museum.dodo, :bone, 1))
    expect ranking.substitutes.map(card => card.number) == ["Chip"]
  })
}

test "the four best substitutes are suggested, when the broken match is too small" {
  play(() => {
    museum = open_museum()
    _ = museum.add("Splinter", :broken, weight: 6.999)
    for i, part in Part.all[1..] {
      _ = museum.add(part.name, :broken, weight: Grams(7 + i), part: part)
    }

    _ = museum.add("Crumbs", :fragments, weight: 7, part: :tooth)
    [needed, unneeded] = [Grams(1), 0.999].map(amount => {
      museum.ann.send(Server.ranking.rank(museum.dodo, :bone, amount)).substitutes
        .map(card => card.number)
    }) else never

    expect needed == ["Crumbs", "tissue", "shell", "eggshell"] and unneeded.is_empty()
  })
}

// ## Long rankings

// B1 has 1 g to spare, B2 has 2 g, and so on, so the highest number is the best choice.
fn list_bones(museum: Museum, count: Int) {
  rows = List.filled_by(count, i => "B{i + 1},Raphus cucullatus,bone,broken,{i + 7},6")
  for batch in rows.chunks(1_000) {
    sheet = "Number,Species,Part,Condition,Weight,Reserve\n{batch.join("\n")}"
    _ = museum.cora.send(Server.importing.add_all(sheet))
  }
}

test "of 2,000 matching bones the best ten are loaded, and a curator can still choose the last"
    with test_tabs {
  set_time_limit(2m)
  play(() => {
    museum = open_museum()
    list_bones(museum, 2_000)
    id = museum.ask(1)
    expect museum.dossier(id).ranking.able.size == 10
    tab = museum.cora.open_tab("/requests/{id}")
    expect tab.texts(css(".able a")) == List.filled_by(10, i => "B{2_000 - i}")
    tab.click("Show 1,990 more")
    expect tab.count(css(".able a")) == 2_000
    tab.click("Choose B1")
    tab.click("Approve")
    expect tab.texts(css(".granted a")) == ["B1"]
  })
}

test "those that are too small count toward the ten, and a preferred one stays" with test_tabs {
  play(() => {
    museum = open_museum()
    list_bones(museum, 13)
    tab = museum.ann.open_tab("/ask?species_id={museum.dodo}&amount=6")
    expect tab.count(css(".able a")) == 8 and tab.texts(css(".too-small a")) == ["B5", "B4"]
    tab.click("Show 3 more")
    expect tab.count(css(".too-small a")) == 5

    whole = museum.add("Whole", :intact)
    tab.visit("/ask?species_id={museum.dodo}&amount=1&prefer={whole}")
    expect tab.texts(css(".able a"))[9..] == ["B4", "Whole"] and tab.is_visible("Show 3 more")
    write_proposal(tab)
    tab.click("Send to the curator")
    expect tab.is_visible("The researcher would prefer Whole.")
    expect tab.texts(css(".able a"))[9..] == ["B4", "Whole"]
  })
}

test "the chair is shown the best ten of the others, and the rest on request" with test_tabs {
  play(() => {
    museum = open_museum()
    list_bones(museum, 13)
    tab = museum.chan.open_tab("/requests/{museum.grant(1, museum.add("Whole", :intact))}")
    expect tab.count(css(".others a")) == 10
    tab.click("Show 3 more")
    expect tab.count(css(".others a")) == 13
  })
}
