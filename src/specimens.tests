import test_tabs { css }
import server/scenarios
import ./helpers { open_museum }
import ./main { play }

with scenarios

test "the last intact example is counted within one species and part" {
  play(() => {
    museum = open_museum()
    auk = museum.add_species("Pinguinus impennis")
    first = museum.add("B1", :intact)
    _ = (museum.add("B2", :broken), museum.add("F1", :intact, part: :feather))
    _ = museum.add("A1", :intact, species_id: auk)
    expect museum.card(first).preciousness is :last_intact
    _ = museum.add("B3", :intact)
    expect museum.card(first).preciousness is :intact
  })
}

test "a specimen needs a number of its own, a known species and a reserve within its weight" {
  play(() => {
    museum = open_museum()
    _ = museum.add("B1", :intact, weight: 6, reserve: 6)
    expect museum.add(" b1", :broken) fails e and e.message == "Another specimen has the number b1."
    expect museum.add("B2", :broken, species_id: "moa") fails e and e.field == "species_id"
    expect museum.add("B2", :broken, weight: 6, reserve: 6.001) fails e
      and e.message == "The reserve can't be more than the weight."
  })
}

test "a number or a name that's pasted with a no-break space is the same one" {
  play(() => {
    museum = open_museum()
    bone = museum.add("AV 1866", :intact)
    expect museum.add("AV\u{a0}1866", :intact) fails e and e.field == "number"
    expect museum.card(bone).preciousness is :last_intact

    expect museum.add_species("Raphus\u{a0}cucullatus") fails e and e.field == "scientific"
  })
}

test "a correction is logged, and only staff see the log and the shelf" {
  play(() => {
    museum = open_museum()
    id = museum.add("B1", :intact)
    museum.correct(id, details => { (details.condition, details.weight) = (:broken, 9.5) })
    museum.correct(id, _ => {})
    record = museum.chan.send(Server.specimens.one(id))
    expect record.details.shelf == "Drawer 9" and record.card.available == 3.5
    expect record.log.map(line => "{line.author}: {line.text}") == [
      "cora: Changed condition from intact to broken, weight from 10 g to 9.5 g",
      "cora: Listed as intact, at 10 g",
    ]

    public = museum.ann.send(Server.specimens.one(id))
    expect public.details.shelf == "" and public.log.is_empty()
  })
}

test "an edit or a removal from a screen that's out of date is refused" {
  play(() => {
    museum = open_museum()
    id = museum.add("B1", :intact)
    stale = museum.cora.send(Server.specimens.one(id))
    museum.correct(id, details => { details.weight = 8 })
    change = Edit.of(stale.details, Details { ..stale.details, shelf: "Drawer 2" })
    expect museum.cora.send(Server.specimens.update(id, change)) fails _
    expect museum.cora.send(Server.specimens.remove(Seen.of(stale.card))) fails _
    museum.remove(id)
    expect museum.card(id) fails e and e.kind is :not_found
  })
}

test "a curator lists a specimen, corrects it and removes it" with test_tabs {
  play(() => {
    tab = open_museum().cora.open_tab("/specimens")
    tab.click("Add a specimen")
    tab.type("Catalog number", "B1")
    tab.type("Species", "dod")
    tab.click("Dodo (Raphus cucullatus)")
    tab.type("Weight in grams", "12.5")
    tab.type("Reserve in grams", "13")
    tab.click("Save specimen")
    expect tab.is_visible("The reserve can't be more than the weight.")
    tab.type("Reserve in grams", "10")
    tab.click("Save specimen")
    expect tab.texts(css("h1")) == ["B1 Last intact"]
    expect tab.texts(css(".balance dd")) == ["12.5 g", "10 g", "2.5 g", "0 g"]

    tab.click("Edit")
    expect tab.value("Species") == "Dodo (Raphus cucullatus)"
    tab.type("Condition", "broken")
    tab.click("Save specimen")
    expect tab.texts(css(".timeline p"))
      == ["Changed condition from intact to broken", "Listed as intact, at 12.5 g"]

    tab.click("Remove")
    tab.click("Remove it")
    expect tab.is_visible("No specimens are listed yet.")
  })
}

test "a specimen that was cut can be corrected, but never to intact" with test_tabs {
  play(() => {
    museum = open_museum()
    (bone, spare) = (museum.add("Cut", each(:intact, :broken)), museum.add("Spare", :intact))
    museum.take_step(museum.cora, :record_cut, museum.grant(1, bone))
    tab = museum.cora.open_tab("/specimens/{bone}")
    tab.click("Edit")
    tab.type("Condition", "intact")
    tab.click("Save specimen")
    expect tab.is_visible("A sample has been cut from it, so it can't be intact.")
    expect museum.card(spare).preciousness is :last_intact

    tab.type("Condition", "fragments")
    tab.click("Save specimen")
    expect museum.card(bone).preciousness is :fragments
  })
}
