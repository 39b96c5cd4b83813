import tasks
import test_tabs { css }
import server/scenarios { becomes_true }
import ./account { signed_in }
import ./asking
import ./desk
import ./helpers { give_reason, mailed_by, Museum, open_museum, particulars_for }
import ./main { play }

with scenarios

test "a moved request stays approved, and is set aside on the new bone and cut from it" {
  play(() => {
    museum = open_museum()
    (d, e) = (museum.add("D", :broken), museum.add("E", :broken, weight: 9))
    museum.correct(e, it => { it.shelf = "Attic" })
    id = museum.grant(3, d)
    before = museum.dossier(id)
    museum.cora.send(museum.moving(id, e))

    after = museum.dossier(id)
    expect after.summary == before.summary and after.summary.stage is :approved
    expect (museum.card(d).available, museum.card(e).available) == (4, 0)
    expect after.history[..before.history.size] == before.history
    expect after.history[before.history.size..].map(it => "{it.author}|{it.summary}|{it.message}")
      == ["cora|Moved the sample from D to E|Soaked in glue"]
    shown = museum.cora.send(Server.desk.mine())
    expect shown.to_decide.is_empty()
    expect shown.to_cut.map(it => "{it.catalog_number} {it.shelf}") == ["E Attic"]

    museum.take_step(museum.cora, :record_cut, id)
    expect (museum.card(d).weight, museum.card(e).weight) == (10, 6)
  })
}

test "a request can be moved again, and the intact bone that it leaves counts as intact" {
  play(() => {
    museum = open_museum()
    [a, b, _] = ["A", "B", "C"].map(it => museum.add(it, :intact)) else never
    (d, id) = (museum.add("D", :broken), museum.grant(1, a))
    museum.cora.send(museum.moving(id, d))
    expect museum.card(a).preciousness is :intact and museum.card(d).available == 3
    museum.cora.send(museum.moving(id, b))
    expect museum.card(b).preciousness is :to_be_cut and museum.card(d).available == 4
  })
}

test "a curator can't move their own request, and another can" {
  play(() => {
    (museum, admin) = (open_museum(), signed_in("admin"))
    (d, e) = (museum.add("D", :broken), museum.add("E", :broken))
    id = museum.ask(1, researcher: museum.cora)
    admin.send(museum.approving(id, d))
    expect not museum.dossier(id).steps.has(:move)
    expect museum.cora.send(museum.moving(id, e)) fails error
      and error.message == "Someone else has to decide on your own request."
    admin.send(museum.moving(id, e))
  })
}

// ## Refusals

// Cora tries a move, which has to change nothing and mail nobody. Returns why it was refused.
fn refusal(museum: Museum, id: Str, specimen_id: Str) -> Text {
  before = (museum.dossier(id), museum.card(specimen_id), museum.cora.send(Server.desk.mine()))
  var message = ""
  mailed = mailed_by(() => {
    museum.cora.send(museum.moving(id, specimen_id)) catch error { message = error.message }
  })

  expect mailed.is_empty()
  expect (museum.dossier(id), museum.card(specimen_id), museum.cora.send(Server.desk.mine()))
    == before
  message
}

test "a move to too small a bone, another part or the same bone is refused, as is one with no reason" {
  play(() => {
    museum = open_museum()
    (d, e) = (museum.add("D", :broken), museum.add("E", :broken, weight: 8.999))
    (f, s) = (museum.add("F", :broken), museum.add("S", :broken, part: :skin))
    id = museum.grant(3, d)
    before = museum.dossier(id)
    expect refusal(museum, id, e)
      == "That would take E below its reserve. It has only 2.999 g to spare."
    expect refusal(museum, id, s) == "S isn't of the species and part that were asked for."
    expect refusal(museum, id, d) == "This request is already approved from D."

    seen = `{"request":{"id":"ID","revision":2},"specimen_id":"BONE","preciousness":"broken"}`
      .replace("ID", id)
      .replace("BONE", f)
    for note in ["", " "] {
      mailed = mailed_by(() => {
        reply = museum.cora.post("/_calls/moving/move", "\{\"seen\":{seen},\"note\":\"{note}\"}")
        expect reply.status() == 400 and reply.contains("Write something")
      })

      expect mailed.is_empty()
    }

    expect museum.dossier(id) == before and museum.card(d).promised == 3
  })
}

test "a sample isn't moved to a bone that its study holds, and the one that it leaves is free" {
  play(() => {
    museum = open_museum()
    [d, e, f] = ["D", "E", "F"].map(it => museum.add(it, :broken)) else never
    (study, samples) = museum.ask_study(2, 1)
    museum.approve_plan(study)
    if each(true, false) { museum.take_step(museum.cora, :record_cut, samples[1]) }
    expect refusal(museum, samples[0], e) == "Another sample of this study holds E."
    museum.cora.send(museum.moving(samples[0], f))
    if museum.stage(samples[1]) is :approved { museum.cora.send(museum.moving(samples[1], d)) }
  })
}

// ## The chair

test "a request isn't moved to the last intact bone, which needs the chair's signature" {
  play(() => {
    museum = open_museum()
    (a, b) = (museum.add("A", :intact), museum.add("B", :intact))
    _ = museum.grant(1, a)
    id = museum.grant(1, each(a, museum.add("D", :broken)))
    expect refusal(museum, id, b)
      == "The chair has to sign for B, the last intact example. To use it, send the request back and choose it."
  })
}

test "a request moves between the last two intact bones, since it doesn't count against itself" {
  play(() => {
    museum = open_museum()
    (a, b) = (museum.add("A", :intact), museum.add("B", :intact))
    id = museum.grant(1, a)
    seen = Choice { ..museum.choice(id, b).value, preciousness: :intact }
    museum.cora.send(Server.moving.move(Seen.of(seen), "On loan"))
    expect museum.stage(id) is :approved and museum.dossier(id).steps.has(:record_cut)
    expect (museum.card(a).preciousness, museum.card(b).preciousness) == (:last_intact, :to_be_cut)
  })
}

test "a request isn't moved to a bone that the chair sent it back from, even if it's broken now" {
  play(() => {
    museum = open_museum()
    (a, d) = (museum.add("A", :intact), museum.add("D", :broken))
    id = museum.grant(1, a)
    museum.take_step(museum.chan, :reopen, id)
    museum.cora.send(museum.approving(id, d))
    museum.correct(a, it => { it.condition = :broken })
    expect refusal(museum, id, a)
      .starts_with("The chair has to sign for A, which the chair had sent this request back from.")
  })
}

test "a move gives up the signature, so what leaned on that goes to the chair, and there's no way back" {
  play(() => {
    museum = open_museum()
    (a, d) = (museum.add("A", :intact), museum.add("D", :broken))
    (signed, leaning) = (museum.request_at(:approved, a), museum.grant(2, a))
    expect mailed_by(() => museum.cora.send(museum.moving(signed, d)))
      == ["ann", "ann", "chan", "cora"]
    expect (museum.stage(signed), museum.stage(leaning)) == (:approved, :with_chair)
    expect museum.card(a).preciousness is :last_intact
    expect refusal(museum, signed, a).starts_with("The chair has to sign for A")
  })
}

test "a request that stood doesn't on another bone, so it waits there for the one that was signed" {
  play(() => {
    museum = open_museum()
    (a, b) = (museum.add("A", :intact), museum.add("B", :intact))
    (id, _) = (museum.grant(3, a), museum.grant(1, a))
    signed = museum.request_at(:approved, b)
    museum.cora.send(museum.moving(id, b))
    expect museum.stage(id) is :approved and museum.dossier(id).ahead.map(it => it.id) == [signed]
    expect museum.take_step(museum.cora, :record_cut, id) fails error and error.kind is :forbidden
  })
}

test "a move is refused if giving up its signature would send the new bone's requests to the chair" {
  play(() => {
    museum = open_museum()
    a = museum.add("A", :intact)
    (signed, _) = (museum.request_at(:approved, a), museum.grant(1, a))
    (b, c) = (museum.add("B", :intact), museum.add("C", :intact))
    on_b = museum.grant(1, b)
    _ = museum.request_at(:cut, c)
    expect refusal(museum, signed, b).starts_with("The chair has to sign for B")
    expect museum.stage(on_b) is :approved
  })
}

// ## At the same time

test "when two curators move one request at once, it's set aside on just the winner's bone" {
  play(() => {
    museum = open_museum()
    [d, e, f] = ["D", "E", "F"].map(it => museum.add(it, :broken)) else never
    (id, bones, curators) = (museum.grant(3, d), [e, f], [copy museum.cora, signed_in("admin")])
    moves = bones.map(bone => museum.moving(id, bone))
    simulate(only: [], () => {
      won = tasks.map_index(2, i => curators[i].post_call(moves[i]).status() < 300)
      expect won[0] != won[1] and museum.card(d).promised == 0
      for i, bone in bones {
        expect museum.card(bone).promised == if won[i] { 3 } else { 0 }
      }
    })
  })
}

test "when two requests are moved to one bone at once, the one that doesn't fit stays where it was" {
  play(() => {
    museum = open_museum()
    [d, e, f] = ["D", "E", "F"].map(it => museum.add(it, :broken)) else never
    (bones, curators) = ([d, e], [copy museum.cora, signed_in("admin")])
    ids = bones.map(bone => museum.grant(3, bone))
    moves = ids.map(id => museum.moving(id, f))
    simulate(only: [], () => {
      won = tasks.map_index(2, i => curators[i].post_call(moves[i]).status() < 300)
      expect won[0] != won[1] and museum.card(f).promised == 3
      for i, bone in bones {
        expect museum.dossier(ids[i]).chosen?.id == if won[i] { f } else { bone }
        expect museum.card(bone).promised == if won[i] { 0 } else { 3 }
      }
    })
  })
}

test "a move is made once and whole, even if the server crashes or its disk fails" {
  play(() => {
    museum = open_museum()
    (d, e) = (museum.add("D", :broken), museum.add("E", :broken))
    id = museum.grant(3, d)
    (moving, same_call) = (museum.moving(id, e), museum.cora.with_header("idempotency-key", "k1"))
    _ = simulate(() => same_call.post_call(moving))
    expect museum.stage(id) is :approved and museum.card(d).promised + museum.card(e).promised == 3
    same_call.send(moving)
    expect museum.card(e).promised == 3 and museum.dossier(id).history.size == 3
  })
}

test "when two samples of a study are moved to one bone at once, just one gets it" {
  play(() => {
    museum = open_museum()
    [_, _, f] = ["D", "E", "F"].map(it => museum.add(it, :broken)) else never
    (study, samples) = museum.ask_study(2, 1)
    museum.approve_plan(study)
    (moves, curators) =
      (samples.map(id => museum.moving(id, f)), [copy museum.cora, signed_in("admin")])
    simulate(only: [], () => {
      replies = tasks.map_index(2, i => curators[i].post_call(moves[i]))
      expect replies.count(reply => reply.contains("Another sample of this study holds F.")) == 1
      expect museum.card(f).promised == 1 and museum.stages(study) == [:approved, :approved]
    })
  })
}

// ## Through the page

test "Move offers the other bones, and takes a reason" with test_tabs {
  play(() => {
    museum = open_museum()
    (d, e) = (museum.add("D", :broken), museum.add("E", :broken, weight: 9))
    _ = (museum.add("Small", :broken, weight: 8.999), museum.add("S", :broken, part: :skin))
    museum.correct(e, it => { it.shelf = "Attic" })
    address = "/requests/{museum.grant(3, d)}"
    expect not each(museum.ann, museum.chan).open_tab(address).is_visible("Move")

    tab = museum.cora.open_tab(address)
    tab.click("Move")
    expect tab.texts(css(".able a")) == ["E"] and tab.texts(css(".too-small a")) == ["Small"]
    expect not tab.is_visible("Choose Small") and not tab.has_text(css("dialog"), "leaves out")
    tab.click("Choose E")
    give_reason(tab, " ", "Move it")
    expect tab.is_visible("Give a reason.") and museum.card(d).promised == 3
    give_reason(tab, "Soaked in glue", "Move it")
    expect tab.count(css("dialog")) == 0 and tab.texts(css(".stage")) == ["Approved"]
    expect tab.texts(css(".granted a")) == ["E"] and tab.has_text(css(".granted"), "Attic")
    expect tab.texts(css(".timeline p"))
      == ["Asked for 3 g", "Approved a sample from D", "Moved the sample from D to E"]
    expect tab.texts(css("blockquote")) == ["Soaked in glue"]

    tab.click("Record the cut")
    tab.click("Save the cut")
    expect (museum.card(d).weight, museum.card(e).weight) == (10, 6)
  })
}

test "Move ranks the bones as if the request had been sent back" with test_tabs {
  play(() => {
    museum = open_museum()
    (a, b) = (museum.add("A", :intact), museum.add("B", :intact))
    (c, _) = (museum.add("C", :intact), museum.add("D", :broken))
    tab = museum.cora.open_tab("/requests/{museum.grant(1, a)}")
    tab.click("Move")
    expect tab.texts(css(".able a")) == ["D", "B", "C"]

    museum.correct(c, it => { it.part = :tooth })
    expect becomes_true(15s, () => tab.texts(css(".able .preciousness")) == ["Broken", "Intact"])
    tab.click("Choose D")
    tab.press("escape")
    tab.click("Choose B")
    expect tab.is_visible("D can give this amount, and is less precious than B.")
    give_reason(tab, "On loan", "Move it")
    expect museum.card(b).promised == 1
  })
}

test "a bone that needs the chair is shown with the way to use it, and can't be chosen"
    with test_tabs {
  play(() => {
    museum = open_museum()
    (a, d) = (museum.add("A", :intact), museum.add("D", :broken))
    id = museum.grant(1, a)
    if each(true, false) {
      museum.take_step(museum.chan, :reopen, id)
      museum.correct(a, it => { it.condition = :broken })
    } else {
      museum.take_step(museum.cora, :reopen, id)
    }

    museum.cora.send(museum.approving(id, d))
    tab = museum.cora.open_tab("/requests/{id}")
    tab.click("Move")
    expect tab.texts(css(".able a")) == ["A"] and tab.is_disabled("Choose A")
    expect tab.has_text(css("dialog"), "send the request back and choose it")
  })
}

test "Move says if there's no other bone, and otherwise shows the best ten and the preferred one"
    with test_tabs {
  play(() => {
    museum = open_museum()
    tab = museum.cora.open_tab("/requests/{museum.grant(1, museum.add("D", :broken))}")
    tab.click("Move")
    expect tab.is_visible("No other specimen of this species and part has anything to spare.")

    bones = List.filled_by(13, i => museum.add("B{i}", :broken))
    id = museum.ann.send(Server.asking.ask(museum.dodo, :bone, bones[12], particulars_for(1)))
    museum.cora.send(museum.approving(id, bones[0]))
    tab.visit("/requests/{id}")
    tab.click("Move")
    expect tab.count(css(".able a")) == 11 and tab.is_visible("Preferred")
    tab.click("Show 2 more")
    expect tab.count(css(".able a")) == 13 and not tab.is_visible("Choose B0")
  })
}

test "Move counts what the study holds, and not the bone that the sample is on" with test_tabs {
  play(() => {
    museum = open_museum()
    _ = (museum.add("D", :broken), museum.add("E", :broken, weight: 9))
    _ = (museum.add("F", :broken, weight: 8), museum.add("G", :broken, weight: 6.5))
    (study, samples) = museum.ask_study(3, 1)
    museum.approve_plan(study)
    tab = museum.cora.open_tab("/requests/{samples[0]}")
    tab.click("Move")
    expect tab.is_visible("This leaves out 2 specimens that the study already holds.")
    expect tab.is_visible("No other specimen can spare 1 g. The most that one can give is 0.5 g.")
    expect tab.texts(css("dialog h3, dialog .candidates a")) == ["Too little to spare", "G"]
  })
}

test "a study's page shows where its sample was moved to" with test_tabs {
  play(() => {
    museum = open_museum()
    _ = (
      museum.add("D", :broken),
      museum.add("E", :broken, weight: 9),
      museum.add("F", :broken, weight: 8),
    )
    (study, samples) = museum.ask_study(2, 1)
    museum.approve_plan(study)
    tab = museum.cora.open_tab("/requests/{samples[0]}")
    tab.click("Move")
    expect tab.texts(css(".able a")) == ["F"]
    expect tab.is_visible("This leaves out 1 specimen that the study already holds.")
    tab.click("Choose F")
    give_reason(tab, "On loan", "Move it")
    tab.click("study ST-1")
    expect tab.texts(css(".samples a")) == ["SR-1", "F", "SR-2", "E"]
    expect tab.texts(css(".samples .stage")) == ["Approved", "Approved"]
  })
}
