import test_tabs { css }
import server/scenarios
import ./account { joined }
import ./helpers { give_reason, mailed_by, open_museum }
import ./main { play }
import ./people { invited }
import ./desk

with scenarios

test "whether another's request goes back to the chair depends on what a withdrawn study leaves" {
  play(() => {
    (museum, bo) = (open_museum(), joined("bo"))
    (a, b) = (museum.add("A", :intact), museum.add("B", :intact))
    (id, samples) = museum.ask_study(2, 1)
    museum.cora.send(museum.approving(samples[1], a))
    museum.cora.send(museum.approving(samples[0], b))
    museum.chan.send(museum.signing(samples[0]))
    other = museum.ask(1, researcher: bo)
    museum.cora.send(museum.approving(other, b))
    expect museum.dossier(other).must_wait

    if each(true, false) {
      expect mailed_by(() => museum.withdraw_study(id)) == ["cora"]
      expect museum.stages(id) == [:withdrawn, :withdrawn] and museum.card(a).promised == 0
      museum.take_step(museum.cora, :record_cut, other)
    } else {
      museum.take_step(museum.cora, :record_cut, samples[1])

      // Cora hears of the study, and of the other request.
      expect mailed_by(() => museum.withdraw_study(id)) == ["bo", "chan", "cora", "cora"]
      expect museum.stages(id) == [:withdrawn, :cut] and museum.stage(other) is :with_chair
    }
  })
}

test "a researcher withdraws a study at every open stage, and each approver gets one mail"
    with test_tabs {
  play(() => {
    (museum, (cal, _)) = (open_museum(), invited("cal", :curator))
    bones =
      ["D", "E", "F", "G"].map(number => museum.add(number, :broken)) + [museum.add("A", :intact)]
    (id, samples) = museum.ask_study(5, 1)
    for i in [0, 1, 4] { museum.cora.send(museum.approving(samples[i], bones[i])) }
    cal.send(museum.approving(samples[2], bones[2]))
    expect museum.cora.open_tab("/studies/{id}").texts(css("main header button")) == ["Decline"]

    tab = museum.ann.open_tab("/studies/{id}")
    tab.click("Withdraw")
    expect tab.has_text(css("dialog"), "This withdraws the 5 samples that are still open.")
    expect mailed_by(() => tab.click("Withdraw it")) == ["cal", "cora"]
    expect tab.texts(css("#samples .stage")) == List.filled(5, "Withdrawn")
    expect tab.count(css("main header button")) == 0
    expect bones.all(bone => museum.card(bone).promised == 0)
  })
}

test "declining a study declines just the samples that are with the curator" with test_tabs {
  play(() => {
    museum = open_museum()
    (broken, whole) = (museum.add("D", :broken), museum.add("A", :intact))
    _ = (museum.add("E", :broken), museum.add("F", :broken))
    (id, samples) = museum.ask_study(4, 1)
    museum.cora.send(museum.approving(samples[0], broken))
    museum.cora.send(museum.approving(samples[1], whole))
    tab = museum.cora.open_tab("/studies/{id}")
    tab.click("Decline")
    tab.type("Reason", "Two will do.")
    expect mailed_by(() => tab.click("Decline it")) == ["ann"]
    expect tab.texts(css("#samples .stage"))
      == ["Approved", "With the chair", "Declined", "Declined"]
    expect samples[2..].all(it => museum.dossier(it).history.last()?.message == "Two will do.")
    expect museum.cora.send(Server.desk.mine()).to_decide.is_empty()
  })
}

test "a study isn't declined for a blank reason, and one press declines it once there's one"
    with test_tabs {
  play(() => {
    museum = open_museum()
    _ = (museum.add("D", :broken), museum.add("E", :broken))
    (id, _) = museum.ask_study(2, 1)
    tab = museum.cora.open_tab("/studies/{id}")
    tab.click("Decline")
    give_reason(tab, " ", "Decline it")
    expect tab.has_text(css("dialog"), "Give a reason.")
    expect museum.stages(id) == [:submitted, :submitted]

    tab.click("Cancel")
    tab.click("Decline")
    give_reason(tab, "Try Copenhagen.", "Decline it")
    expect museum.stages(id) == [:declined, :declined] and tab.count(css("dialog")) == 0
  })
}

test "a study is only ended by the right person, and as they saw it" {
  play(() => {
    museum = open_museum()
    (bone, _) = (museum.add("D", :broken), museum.add("E", :broken))
    (id, samples) = museum.ask_study(2, 1)
    seen = Seen.of(museum.study(id).to_decline)
    (declining, withdrawing) =
      (Server.study_closing.decline(seen, "No."), Server.study_closing.withdraw(seen, ""))
    expect each(copy museum.ann, copy museum.chan).send(declining) fails e and e.kind is :forbidden
    expect museum.cora.send(withdrawing) fails e and e.kind is :forbidden

    museum.cora.send(museum.approving(samples[0], bone))
    expect museum.cora.send(declining) fails _
    expect museum.ann.send(withdrawing) fails _
    expect museum.stages(id) == [:approved, :submitted]
  })
}
