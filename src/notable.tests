import calls
import tasks
import test_tabs { css }
import server/scenarios { kill, start }
import ./account { signed_in }
import ./helpers { Museum, open_museum }
import ./main { play }

with scenarios

fn lines(museum: Museum) -> List<ChangeLine> {
  copy museum.chan.send(Server.notable.list(Query {})).rows
}

fn texts(museum: Museum) -> List<Text> { lines(museum).map(line => "{line.number}: {line.text}") }

// A and F were intact. A has been cut, and then F removed.
fn with_false_spare() -> Museum {
  museum = open_museum()
  (bone, spare) = (museum.add("A", :intact), museum.add("F", :intact))
  museum.take_step(museum.cora, :record_cut, museum.grant(3, bone))
  museum.remove(spare)
  museum
}

test "the chair's desk leads to a false spare's removal, and that to its history" with test_tabs {
  play(() => {
    tab = with_false_spare().chan.open_tab("/")
    tab.click("Notable catalog changes")
    cells = tab.texts(css("tbody td"))
    expect cells.size == 5 and cells[4].starts_with("Mar 1, 2027")
    expect cells[..4] == [
      "F",
      "Bone · Dodo Raphus cucullatus",
      "Removed from the catalog, where it was intact Left no spare",
      "cora",
    ]

    tab.click("F")
    expect tab.texts(css(".timeline p"))
      == ["Removed from the catalog", "Listed as intact, at 10 g"]
    expect tab.texts(css("h1")) == ["A change to F"] and not tab.is_visible("See the specimen")
  })
}

test "a researcher is refused both the list and the history that it leads to" with test_tabs {
  play(() => {
    museum = with_false_spare()
    id = copy lines(museum)[0].id
    expect not museum.ann.open_tab("/").is_visible("Notable catalog changes")
    for address in ["/changes", "/changes/{id}", "/changes/unknown"] {
      expect museum.ann.open_tab(address).texts(css("h1"))
        == ["Only the museum's staff can see that."]
    }

    for staff in [copy museum.cora, signed_in("admin")] {
      expect staff.send(Server.notable.one(id)).log.size == 2
    }
  })
}

test "an edit gets one line if it leaves no spare or lowers a reserve, and otherwise none" {
  play(() => {
    museum = open_museum()
    auk = museum.add_species("Pinguinus impennis")
    (a, b) = (museum.add("A", :intact), museum.add("B", :intact))
    museum.correct(a, it => { it.condition = :broken })
    expect lines(museum).is_empty()
    museum.correct(a, it => { it.reserve = 5 })
    museum.correct(a, it => { it.reserve = 6 })
    museum.correct(a, it => { it.shelf = "Lab" })
    museum.correct(b, it => { (it.species_id, it.reserve) = (auk, 4) })
    expect texts(museum) == [
      "B: Changed species from Raphus cucullatus to Pinguinus impennis, reserve from 6 g to 4 g",
      "A: Changed reserve from 6 g to 5 g",
    ]

    expect lines(museum).map(line => (copy line.species.common, line.leaves_no_spare))
      == [("Dodo", true), ("Dodo", false)]
  })
}

test "a raised weight is listed, and a lowered one isn't" {
  play(() => {
    museum = open_museum()
    bone = museum.add("A", :intact)
    museum.correct(bone, it => { it.weight = 11 })
    museum.correct(bone, it => { it.weight = 10 })
    expect texts(museum) == ["A: Changed weight from 10 g to 11 g"]
  })
}

test "a signed cut of the last intact bone isn't listed, and nor is a broken one's removal" {
  play(() => {
    museum = open_museum()
    _ = museum.request_at(:cut, museum.add("A", :intact))
    museum.remove(museum.add("D", :broken))
    expect lines(museum).is_empty()
  })
}

test "a spare's removal is listed, even if the other bone's request then goes back to the chair" {
  play(() => {
    museum = open_museum()
    (bone, spare) = (museum.add("A", :intact), museum.add("F", :intact))
    id = museum.grant(3, bone)
    museum.remove(spare)
    expect museum.stage(id) is :with_chair
    expect texts(museum) == ["F: Removed from the catalog, where it was intact"]
  })
}

test "a line stays as it was through a renaming, a removal and a restart" {
  play(() => {
    museum = open_museum()
    bone = museum.add("A", :intact)
    museum.correct(bone, it => { it.condition = :broken })
    listed = lines(museum)
    museum.correct(bone, it => { (it.number, it.part) = ("Z", :tooth) })
    renaming = calls.Edit.of(listed[0].species, Names { scientific: "Didus ineptus", common: "" })
    _ = museum.cora.send(Server.species.rename(museum.dodo, renaming))
    museum.remove(bone)
    kill()
    start([])
    expect lines(museum) == listed
      and museum.chan.send(Server.notable.one(listed[0].id)).log.size == 4
  })
}

test "when two curators each break one of the last two at once, just the second is listed" {
  play(() => {
    museum = open_museum()
    curators = [copy museum.cora, signed_in("admin")]
    edits = ["A", "B"].map(number => {
      museum.correcting(museum.add(number, :intact), it => { it.condition = :broken })
    })

    simulate(only: [], () => {
      replies = tasks.map_index(2, i => curators[i].post_call(edits[i]))
      expect replies.all(reply => reply.status() < 300) and lines(museum).size == 1
    })
  })
}

test "a long list goes on to a second page, and a line leads to a specimen that's still there"
    with test_tabs {
  play(() => {
    museum = open_museum()
    expect museum.cora.open_tab("/changes").is_visible("There have been no notable changes.")
    bone = museum.add("A", :broken, weight: 50, reserve: 26)
    for _ in 0..26 {
      museum.correct(bone, it => { it.reserve -= 1 })
    }

    tab = museum.cora.open_tab("/changes")
    expect tab.count(css("tbody tr")) == 25
      and tab.texts(css("tbody td"))[2] == "Changed reserve from 1 g to 0 g"
    tab.click("Next page")
    expect tab.count(css("tbody tr")) == 1
      and tab.texts(css("tbody td"))[2] == "Changed reserve from 26 g to 25 g"
    tab.click("A")
    tab.click("See the specimen")
    expect tab.texts(css("h1")) == ["A Broken"]
  })
}
