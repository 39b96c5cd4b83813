import test_tabs { css }
import server/scenarios
import ./helpers { give_reason, open_museum }
import ./main { play }

with scenarios

test "a cut comes off the weight, frees what wasn't taken, and leaves the bone broken"
    with test_tabs {
  play(() => {
    museum = open_museum()
    (left, right) = (museum.add("Left", :intact), museum.add("Right", :intact))
    (id, _) = (museum.grant(3, left), museum.grant(0.5, left))
    tab = museum.cora.open_tab("/requests/{id}")
    tab.click("Record the cut")
    tab.type("Grams taken", "3.001")
    tab.click("Save the cut")
    expect tab.is_visible("Only 3 g was approved.")
    tab.type("Grams taken", "2.75")
    tab.click("Save the cut")
    expect tab.is_visible("2.75 g was cut") and tab.count(css("main header button")) == 0

    tab.click("Left")
    expect tab.texts(css("h1")) == ["Left Broken"]
      and museum.card(right).preciousness is :last_intact
    expect tab.texts(css(".balance dd")) == ["7.25 g", "6 g", "0.75 g", "0.5 g"]
    expect tab.has_text(css(".requests"), "2.75 g of Dodo bone")
    expect tab.texts(css(".timeline p"))[0] == "Cut 2.75 g for SR-1"
  })
}

test "withdrawing an approved request frees its sample, and the bone is intact again"
    with test_tabs {
  play(() => {
    museum = open_museum()
    (left, _) = (museum.add("Left", :intact), museum.add("Right", :intact))
    tab = museum.ann.open_tab("/requests/{museum.grant(3, left)}")
    expect tab.texts(css("main header button")) == ["Withdraw"]
    tab.click("Withdraw")
    tab.click("Withdraw it")
    expect tab.texts(css(".stage")) == ["Withdrawn"]
    expect museum.card(left).available == 4 and museum.card(left).preciousness is :intact
  })
}

test "the chair sends a choice back, and the curator declines with a reason" with test_tabs {
  play(() => {
    museum = open_museum()
    address = "/requests/{museum.grant(1, museum.add("Whole", :intact))}"
    chan = museum.chan.open_tab(address)
    chan.click("Send back")
    give_reason(chan, "Is there really nothing else?", "Send it back")

    cora = museum.cora.open_tab(address)
    cora.click("Decline")
    give_reason(cora, " ", "Decline it")
    expect cora.is_visible("Give a reason.")
    give_reason(cora, "Try Copenhagen.", "Decline it")

    ann = museum.ann.open_tab(address)
    expect ann.texts(css(".stage")) == ["Declined"]
    expect ann.texts(css("blockquote")) == ["Is there really nothing else?", "Try Copenhagen."]
  })
}

test "a signature doesn't outlast its approval" {
  play(() => {
    museum = open_museum()
    bone = museum.add("Whole", :intact)
    id = museum.grant(1, bone)
    museum.chan.send(museum.signing(id))
    museum.cora.send(Server.closing.reopen(museum.seen(id), "Wrong bone."))
    museum.cora.send(museum.approving(id, bone))
    expect museum.stage(id) is :with_chair
  })
}

// The expected steps are worked out from NOTES.md, in the order of Ann, Cora and Chan.
table expected_steps(stage: Stage) -> (Str, Str, Str) {
  :submitted  => ("amend withdraw", "approve decline", "")
  :with_chair => ("withdraw", "reopen", "sign decline reopen")
  :approved   => ("withdraw", "reopen move record_cut", "")
  else        => ("", "", "")
}

test "at every stage, the server refuses each step that a person's screen doesn't offer" {
  play(() => {
    museum = open_museum()
    (bone, stage) = (museum.add("Whole", :intact), each(Stage.all))
    id = museum.request_at(stage, bone)
    (anns, coras, chans) = expected_steps(stage)
    for (person, expected) in [
      (copy museum.ann, anns),
      (copy museum.cora, coras),
      (copy museum.chan, chans),
    ] {
      offered = person.send(Server.requests.one(id)).steps
      expect offered.map(step => step.name).join(" ") == expected
      for step in Step.all.filter(it => not offered.has(it)) {
        expect museum.take_step(person, step, id, specimen_id: bone) fails e
          and e.kind is :forbidden
      }
    }
  })
}
