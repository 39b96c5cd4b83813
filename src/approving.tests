import tasks
import test_tabs { css, role }
import server/scenarios { becomes_true, kill, start, wait }
import ./account { signed_in }
import ./helpers { open_museum }
import ./main { play }
import ./people { invited }

with scenarios

// ## The reserve

test "samples are approved down to the reserve, and not a milligram further" {
  play(() => {
    museum = open_museum()
    bone = museum.add("B1", :broken)
    (too_much, exact) = (museum.ask(1.501), museum.ask(1.5))
    _ = museum.grant(2.5, bone)
    expect museum.cora.send(museum.approving(too_much, bone)) fails e
      and e.message == "That would take B1 below its reserve. It has only 1.5 g to spare."
    museum.cora.send(museum.approving(exact, bone))
    expect museum.card(bone).promised == 4 and museum.card(bone).available == 0
  })
}

test "of five samples that are approved at once, only as many succeed as there's room for" {
  play(() => {
    museum = open_museum()
    (bone, curators) = (museum.add("B1", :broken), [copy museum.cora, signed_in("admin")])
    approvals = List.filled_by(5, _ => museum.approving(museum.ask(1.5), bone))
    simulate(only: [], () => {
      replies = tasks.map_index(5, i => curators[i % 2].post_call(approvals[i]))
      expect replies.count(reply => reply.status() < 300) == 2
      expect museum.card(bone).promised == 3
    })
  })
}

test "an approval is counted once, even if the server crashes or its disk fails" {
  play(() => {
    museum = open_museum()
    bone = museum.add("B1", :broken)
    approving = museum.approving(museum.ask(1.5), bone)
    same_call = museum.cora.with_header("idempotency-key", "k1")
    _ = simulate(() => same_call.post_call(approving))
    same_call.send(approving)
    expect museum.card(bone).promised == 1.5
  })
}

test "a specimen can't be edited or removed from under an approval" {
  play(() => {
    museum = open_museum()
    bone = museum.add("B1", :broken)
    _ = museum.grant(3, bone)
    expect museum.correct(bone, it => { it.weight = 8.999 }) fails e
      and e.message.contains("3 g that's approved")
    expect museum.correct(bone, it => { it.reserve = 7.001 }) fails e and e.field == "reserve"
    expect museum.correct(bone, it => { it.part = :tooth }) fails e
      and e.message.contains("while it's chosen")
    expect museum.remove(bone) fails e and e.message.contains("has to stay")
    museum.correct(bone, it => { it.reserve = 7 })
  })
}

// ## The last intact example

test "the second of two intact bones needs the chair, since the first counts as cut" {
  play(() => {
    museum = open_museum()
    (left, right) = (museum.add("Left", :intact), museum.add("Right", :intact))
    expect museum.stage(museum.grant(1, left)) is :approved
    expect museum.stage(museum.grant(1, left)) is :approved

    second = museum.grant(1, right)
    expect museum.stage(second) is :with_chair and museum.card(right).promised == 0
    expect museum.stage(museum.grant(1, right)) is :with_chair
    museum.chan.send(museum.signing(second))
    expect museum.stage(second) is :approved and museum.card(right).promised == 1
  })
}

test "when two curators each approve one of the last two at once, one is told to look again" {
  play(() => {
    museum = open_museum()
    bones = [museum.add("Left", :intact), museum.add("Right", :intact)]
    curators = [copy museum.cora, signed_in("admin")]
    approvals = bones.map(bone => museum.approving(museum.ask(1), bone))
    simulate(only: [], () => {
      replies = tasks.map_index(2, i => curators[i].post_call(approvals[i]))
      expect replies.count(reply => reply.contains("now counts as “Last intact”")) == 1
      expect bones.count(bone => museum.card(bone).preciousness is :last_intact) == 1
    })
  })
}

test "the chair can't sign for more than is left by then" {
  play(() => {
    museum = open_museum()
    bone = museum.add("B1", :intact)
    (first, second) = (museum.grant(3, bone), museum.grant(3, bone))
    museum.chan.send(museum.signing(first))
    expect museum.chan.send(museum.signing(second)) fails e
      and e.message.contains("only 1 g to spare")
  })
}

// ## What the chair sent back

test "another signature doesn't undo the chair's sending back, and nor does a choice in between" {
  play(() => {
    museum = open_museum()
    (whole, broken) = (museum.add("A", :intact), museum.add("D", :broken))
    id = museum.grant(3, whole)
    museum.take_step(museum.chan, :reopen, id)
    museum.chan.send(museum.signing(museum.grant(0.001, whole)))
    if each(true, false) {
      museum.cora.send(museum.approving(id, broken))
      expect museum.stage(id) is :approved
      museum.take_step(museum.cora, :reopen, id)
    }

    museum.cora.send(museum.approving(id, whole))
    expect museum.stage(id) is :with_chair and museum.card(whole).promised == 0.001
    expect museum.history(id).last()
      == "Chose A, which the chair had sent this request back from, and asked the chair to sign"
  })
}

test "the chair's sending back outlasts an amendment and a relabeling, and a curator's doesn't" {
  play(() => {
    museum = open_museum()
    (bone, is_by_chair) = (museum.add("A", :intact), each(true, false))
    id = museum.grant(3, bone)
    museum.take_step(if is_by_chair { museum.chan } else { museum.cora }, :reopen, id)
    museum.amend(id, 2)
    museum.correct(bone, it => { it.condition = :broken })
    museum.cora.send(museum.approving(id, bone))
    if is_by_chair {
      expect museum.stage(id) is :with_chair
      museum.chan.send(museum.signing(id))
    }

    expect museum.stage(id) is :approved and museum.card(bone).promised == 2
  })
}

test "the chair's sending back outlasts their own signature and a restart, for that request alone" {
  play(() => {
    museum = open_museum()
    bone = museum.add("A", :intact)
    id = museum.grant(1, bone)
    museum.take_step(museum.chan, :reopen, id)
    museum.cora.send(museum.approving(id, bone))
    expect museum.history(id).last()
      == "Chose A, the last intact example, which the chair had sent this request back from, and asked the chair to sign"
    museum.chan.send(museum.signing(id))
    museum.take_step(museum.cora, :reopen, id)

    kill()
    start([])
    _ = museum.add("B", :intact)
    museum.cora.send(museum.approving(id, bone))
    expect museum.stage(id) is :with_chair and museum.stage(museum.grant(1, bone)) is :approved
  })
}

// ## Who decides

test "only a curator approves, only the chair signs, and neither for their own request" {
  play(() => {
    museum = open_museum()
    (bone, admin) = (museum.add("B1", :intact), signed_in("admin"))
    (coras, chans) =
      (museum.ask(1, researcher: museum.cora), museum.ask(1, researcher: museum.chan))
    expect museum.chan.send(museum.approving(coras, bone)) fails e
      and e.message == "Only a curator can do that."
    expect museum.cora.send(museum.approving(coras, bone)) fails e
      and e.message.contains("your own request")

    museum.cora.send(museum.approving(chans, bone))
    expect admin.send(museum.signing(chans)) fails e
      and e.message == "Only the committee chair can do that."
    expect museum.chan.send(museum.signing(chans)) fails e
      and e.message.contains("your own request")
  })
}

test "a curator who becomes the chair can't sign for their own choice" {
  play(() => {
    (museum, (cal, cal_id)) = (open_museum(), invited("cal", :curator))
    bone = museum.add("B1", :intact)
    id = museum.ask(1)
    cal.send(museum.approving(id, bone))
    signed_in("admin").send(Server.people.set_role(cal_id, :chair))
    expect cal.send(museum.signing(id)) fails e and e.message.contains("another chair")
  })
}

test "a request isn't approved from another part, or amended once it's approved" {
  play(() => {
    museum = open_museum()
    (bone, tooth) = (museum.add("B1", :broken), museum.add("T1", :broken, part: :tooth))
    id = museum.ask(4)
    expect museum.cora.send(museum.approving(id, tooth)) fails e
      and e.message.contains("isn't of the species")

    museum.cora.send(museum.approving(id, bone))
    expect museum.amend(id, 1) fails e
      and e.message == "That can't be done, since the request is now approved."
  })
}

// ## Through the page

test "the curator sends the last intact bone to the chair, who signs as the researcher watches"
    with test_tabs {
  play(() => {
    museum = open_museum()
    (bone, _) = (museum.add("Whole", :intact), museum.add("Crumbs", :fragments, reserve: 9.5))
    address = "/requests/{museum.ask(1)}"
    (ann, cora, chan) =
      (museum.ann.open_tab(address), museum.cora.open_tab(address), museum.chan.open_tab(address))
    expect not ann.is_visible("Choose Whole") and not chan.is_visible("Choose Whole")
    expect not cora.is_visible("Choose Crumbs")

    cora.click("Choose Whole")
    cora.type("Note (optional)", "The fragments are too small.")
    cora.click("Approve and send to the chair")
    expect cora.texts(css(".stage")) == ["With the chair"]
      and not cora.is_visible(role(:button, "Sign"))

    expect becomes_true(15s, () => chan.is_visible("The fragments are too small."))
    expect chan.texts(css(".others a")) == ["Crumbs"]
    chan.click("Sign")
    chan.click("Sign for the committee")
    expect becomes_true(15s, () => ann.is_visible("1 g is set aside"))
    expect chan.has_text(css(".granted"), "Drawer 9") and not ann.has_text(css("main"), "Drawer")
    ann.click("Whole")
    expect ann.texts(css(".balance dd")) == ["10 g", "6 g", "3 g", "1 g"]
      and museum.card(bone).preciousness is :to_be_cut
  })
}

test "a choice that the chair sent back gives that as its reason, and isn't called the last intact"
    with test_tabs {
  play(() => {
    museum = open_museum()
    bone = museum.add("A", :intact)
    id = museum.grant(3, bone)
    museum.take_step(museum.chan, :reopen, id)
    museum.correct(bone, it => { it.condition = :broken })
    _ = museum.add("D", :broken, weight: 9)
    reason = "Needs the chair's signature, since they sent this request back from it"
    cora = museum.cora.open_tab("/requests/{id}")
    expect cora.texts(css(".able a")) == ["A", "D"]
      and cora.texts(css(".able .row small")) == [reason]
    cora.click("Choose D")
    expect cora.count(css("dialog .warning")) == 0 and cora.is_visible("Approve")
    cora.click("Cancel")

    cora.click("Choose A")
    expect cora.texts(css("dialog .warning"))
      == ["The committee chair sent this request back from A, so they must also sign."]
    cora.click("Approve and send to the chair")

    chan = museum.chan.open_tab("/requests/{id}")
    expect chan.texts(css(".candidates .row small")) == [reason]
    chan.click("Sign")
    expect not chan.has_text(css("dialog"), "intact")
      and not chan.has_text(css(".candidates:not(.others)"), "intact")
    chan.click("Sign for the committee")
    expect chan.is_visible("3 g is set aside")
  })
}

test "the chair can't press Sign for more than is left, but can decline or send back"
    with test_tabs {
  play(() => {
    museum = open_museum()
    bone = museum.add("A", :intact)
    (first, second) = (museum.grant(3, bone), museum.grant(3, bone))
    museum.chan.send(museum.signing(first))
    tab = museum.chan.open_tab("/requests/{second}")
    expect tab.is_disabled(role(:button, "Sign"))
    expect tab.texts(css(".outcome")) == ["It has 1 g to spare, which is 2 g short."]
    expect tab.texts(css("main header button:not([disabled])")) == ["Decline", "Send back"]
  })
}

test "a curator whose click is overtaken by another's is told that there's too little left"
    with test_tabs {
  play(() => {
    museum = open_museum()
    bone = museum.add("B1", :broken)
    id = museum.ask(3)
    tab = museum.cora.open_tab("/requests/{id}")
    tab.click("Choose B1")
    tab.set_network(:late_request(5s))
    tab.click("Approve")
    _ = museum.grant(2, bone)
    wait(10s)
    expect tab.has_text(css("body"), "That would take B1 below its reserve.")
    expect museum.stage(id) is :submitted
  })
}

test "an approval is saved once, whatever the network does" with test_tabs {
  play(() => {
    museum = open_museum()
    bone = museum.add("B1", :broken)
    tab = museum.cora.open_tab("/requests/{museum.ask(1)}")
    tab.click("Choose B1")
    tab.set_network(each(:lost_request(1), :lost_reply(1), :repeat(5s)))
    tab.click("Approve")
    wait(45s)
    expect museum.card(bone).promised == 1
    expect tab.texts(css(".timeline p")) == ["Asked for 1 g", "Approved a sample from B1"]
  })
}
