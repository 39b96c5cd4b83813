import extra/data_table { Query }
import server/scenarios { checkpoint, last_as_reply, wait }
import ./access { Step }
import ./account { signed_in }
import ./helpers { mailed_by, open_museum, study_of }
import ./main { play }
import ./people { invited }
import ./notable
import ./requests
import ./study_asking

with scenarios

test "each step is mailed to the researcher and to whoever is next, but not to who took it" {
  play(() => {
    (museum, (_, cal_id)) = (open_museum(), invited("cal", :curator))
    signed_in("admin").send(Server.people.set_disabled(cal_id, true))
    bone = museum.add("Whole", :intact)
    var id = ""
    expect mailed_by(() => { id = museum.ask(1) }) == ["admin", "cora"]
    expect mailed_by(() => museum.cora.send(Server.requests.post_message(id, "Why?"))) == ["ann"]
    expect mailed_by(() => museum.cora.send(museum.approving(id, bone))) == ["ann", "chan"]
    expect mailed_by(() => museum.ann.send(Server.requests.post_message(id, "Please."))) == ["chan"]
    expect mailed_by(() => museum.chan.send(museum.signing(id))) == ["ann"]
  })
}

test "staff who ask are mailed once as the researcher, and never of their own step or message" {
  play(() => {
    (museum, _) = (open_museum(), invited("cal", :chair))
    (a, d) = (museum.add("A", :intact), museum.add("D", :broken))
    chans = museum.ask(1, researcher: museum.chan)
    expect mailed_by(() => museum.cora.send(museum.approving(chans, a))) == ["cal", "chan"]
    expect mailed_by(() => museum.chan.send(Server.requests.post_message(chans, "Well?")))
      == ["cal"]

    anns = museum.grant(1, d)
    expect mailed_by(() => museum.ann.send(Server.requests.post_message(anns, "When?")))
      == ["admin", "cora"]
    asking = Server.study_asking.ask(study_of([museum.line(2, 1)]))
    expect mailed_by(() => { _ = museum.cora.send(asking) }) == ["admin"]
  })
}

test "an amendment, and each way of ending or going back, is mailed with the new stage" {
  play(() => {
    museum = open_museum()
    (step, stage, readers): (Step, Stage, Str) = each(
      (:amend, :submitted, "admin cora"),
      (:decline, :declined, "ann"),
      (:reopen, :submitted, "admin ann"),
      (:record_cut, :cut, "ann"),
      (:withdraw, :withdrawn, "cora"),
    )

    (bone, id) = (museum.add("D", :broken), museum.ask(1))
    if step is not :amend | :decline { museum.advance(id, :approved, bone) }
    person = if step is :amend | :withdraw { museum.ann } else { museum.cora }
    wait(20s)
    since = checkpoint()
    mailed = mailed_by(() => museum.take_step(person, step, id))
    expect mailed.join(" ") == readers
    for name in mailed {
      expect last_as_reply(since.outgoing_calls("MAIL {name}@example.com")).body.lines()[0]
        == "Request SR-1 is now {stage.label.lower_ascii()}."
    }
  })
}

test "a notice has the stage and a link, and nothing of the proposal" {
  play(() => {
    museum = open_museum()
    bone = museum.add("B1", :broken)
    since = checkpoint()
    id = museum.grant(1, bone)
    wait(20s)
    expect last_as_reply(since.outgoing_calls("MAIL ann@example.com")).body.lines()
      == ["Request SR-1 is now approved.", "", "https://app.example/requests/{id}"]
  })
}

test "a notice that an earlier release queued still leads to its request" {
  expect json.decode<Notice>(`{"member_id":"ann","request_id":"r1","subject":"News"}`)
    == Notice { member_id: "ann", topic: :request, topic_id: "r1", subject: "News" }
}

// ## The curator who approved

test "a withdrawal is mailed to its curator, and so is the request that it sends to the chair" {
  play(() => {
    (museum, (cal, _)) = (open_museum(), invited("cal", :curator))
    bone = museum.add("A", :intact)
    (signed, later) = (museum.grant(0.001, bone), museum.ask(3.999))
    museum.chan.send(museum.signing(signed))
    cal.send(museum.approving(later, bone))
    wait(20s)
    since = checkpoint()
    expect mailed_by(() => museum.take_step(museum.ann, :withdraw, signed))
      == ["ann", "cal", "chan", "cora"]
    [to_cora, to_cal] =
      ["cora", "cal"].map(name => since.outgoing_calls("MAIL {name}@example.com")) else never
    expect to_cora.size == 1 and to_cal.size == 1
    expect last_as_reply(to_cora).body.lines()
      == ["Request SR-1 is now withdrawn.", "", "https://app.example/requests/{signed}"]
    expect last_as_reply(to_cal).body.lines()
      == ["Request SR-2 is now with the chair.", "", "https://app.example/requests/{later}"]

    // It's no longer approved, so nobody is about to cut it.
    expect mailed_by(() => museum.take_step(museum.ann, :withdraw, later)).is_empty()
  })
}

test "a curator is mailed if their own edit sends their approval to the chair" {
  play(() => {
    museum = open_museum()
    bone = museum.add("A", :broken)
    _ = museum.grant(1, bone)
    expect mailed_by(() => museum.correct(bone, it => { it.condition = :intact }))
      == ["ann", "chan", "cora"]
  })
}

test "someone who is no longer a curator hears nothing of what they approved" {
  play(() => {
    (museum, (cal, cal_id)) = (open_museum(), invited("cal", :curator))
    (bone, id) = (museum.add("A", :broken), museum.ask(1))
    cal.send(museum.approving(id, bone))
    signed_in("admin").send(Server.people.set_role(cal_id, :researcher))
    if each(true, false) {
      expect mailed_by(() => museum.take_step(museum.ann, :withdraw, id)).is_empty()
    } else {
      expect mailed_by(() => museum.cora.send(museum.moving(id, museum.add("B", :broken))))
        == ["ann"]
    }
  })
}

test "a move is mailed to the researcher and the approver, and the mover is the approver from then on" {
  play(() => {
    (museum, (cal, _)) = (open_museum(), invited("cal", :curator))
    (d, e) = (museum.add("D", :broken), museum.add("E", :broken))
    id = museum.grant(1, d)
    wait(20s)
    since = checkpoint()
    expect mailed_by(() => cal.send(museum.moving(id, e))) == ["ann", "cora"]
    for name in ["ann", "cora"] {
      expect last_as_reply(since.outgoing_calls("MAIL {name}@example.com")).body.lines()
        == ["Request SR-1 was moved.", "", "https://app.example/requests/{id}"]
    }

    expect mailed_by(() => museum.take_step(museum.ann, :withdraw, id)) == ["cal"]
  })
}

test "a curator who moves their own approval of a study's sample mails only its researcher" {
  play(() => {
    museum = open_museum()
    _ = (museum.add("D", :broken), museum.add("E", :broken, weight: 9))
    (f, (study, samples)) = (museum.add("F", :broken, weight: 8), museum.ask_study(2, 1))
    museum.approve_plan(study)
    since = checkpoint()
    expect mailed_by(() => museum.cora.send(museum.moving(samples[0], f))) == ["ann"]
    expect last_as_reply(since.outgoing_calls("MAIL ann@example.com")).body.lines()
      == ["Request SR-1 was moved.", "", "https://app.example/requests/{samples[0]}"]
  })
}

// ## Notable changes

test "every chair is mailed about an edit that leaves no spare, and not of a reserve or weight" {
  play(() => {
    (museum, _) = (open_museum(), invited("cal", :chair))
    auk = museum.add_species("Pinguinus impennis")
    (a, b) = (museum.add("A", :intact), museum.add("B", :intact))
    expect mailed_by(() => museum.correct(a, it => { it.condition = :broken })).is_empty()
    expect mailed_by(() => museum.correct(a, it => { it.reserve = 5 })).is_empty()
    expect mailed_by(() => museum.correct(a, it => { it.weight = 11 })).is_empty()
    expect mailed_by(() => museum.correct(b, it => { (it.species_id, it.reserve) = (auk, 4) }))
      == ["cal", "chan"]
  })
}

test "the chair's mail about a false spare has only its catalog number and a link" {
  play(() => {
    museum = open_museum()
    (bone, spare) = (museum.add("A", :intact), museum.add("F", :intact))
    museum.take_step(museum.cora, :record_cut, museum.grant(3, bone))
    since = checkpoint()
    expect mailed_by(() => museum.remove(spare)) == ["chan"]
    id = copy museum.chan.send(Server.notable.list(Query {})).rows[0].id
    expect last_as_reply(since.outgoing_calls("MAIL chan@example.com")).body.lines()
      == ["Specimen F has a notable catalog change.", "", "https://app.example/changes/{id}"]
  })
}

test "no catalog number keeps the mail from the chair" {
  play(() => {
    museum = open_museum()
    bone = museum.add(
      each("F\r\nBcc: ann@example.com", "F\u{0}1", "F\u{7f}\u{85}\u{2028}1", "Ø 1866"),
      :intact,
    )
    expect mailed_by(() => museum.correct(bone, it => { it.condition = :broken })) == ["chan"]
  })
}
