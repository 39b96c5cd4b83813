// Rule 18 of NOTES.md: a decision is saved only for what the person was shown. The tests of how a
// plan's rows stay as they were seen are in planning.tests.
import test_tabs { BrowserTab, css }
import server/scenarios { TestClient, wait }
import ./account { signed_in }
import ./helpers { connections, Museum, open_museum, while_posting }
import ./main { play }
import ./requests

with scenarios

// ## Every dialog that decides on a request or a study

table Dialog     | opener: Str      | accept: Str {
  approve        | "Choose D"       | "Approve"
  decline        | "Decline"        | "Decline it"
  withdraw       | "Withdraw"       | "Withdraw it"
  sign           | "Sign"           | "Sign for the committee"
  send_back      | "Send back"      | "Send it back"
  move           | "Move"           | "Move it"
  cut            | "Record the cut" | "Save the cut"
  decline_study  | "Decline"        | "Decline it"
  withdraw_study | "Withdraw"       | "Withdraw it"
}

// A study whose first sample, `id`, is ready for this dialog.
data Scene {
  dialog: Dialog,
  museum: Museum,
  admin: TestClient,
  study: Text,
  id: Text,
  bones: List<Text>,
}

fn Scene.new(dialog: Dialog) -> Scene {
  museum = open_museum()
  bones = ["D", "E", "F"].map(it => museum.add(it, :broken)) + [museum.add("A", :intact)]
  (study, samples) = museum.ask_study(2, 1)
  if dialog is :sign { museum.cora.send(museum.approving(samples[0], bones[3])) }
  if dialog is :send_back | :move | :cut {
    museum.cora.send(museum.approving(samples[0], bones[0]))
  }

  Scene { dialog, museum, admin: signed_in("admin"), study, id: samples[0], bones }
}

fn Scene.is_for_study(self) -> Bool { @dialog is :decline_study | :withdraw_study }

fn Scene.open_tab(self) -> BrowserTab {
  person = match @dialog {
    :withdraw | :withdraw_study => @museum.ann
    :sign => @museum.chan
    else => @museum.cora
  }

  person.open_tab(if @is_for_study() { "/studies/{@study}" } else { "/requests/{@id}" })
}

// Someone else changes the request's specimen or its amount, and leaves it at the same stage.
fn Scene.change(self) {
  stage = @museum.stage(@id)
  if stage is :approved { return @admin.send(@museum.moving(@id, @bones[1])) }
  if stage is :with_chair { @museum.take_step(@admin, :reopen, @id) }
  @museum.amend(@id, 4)
  if stage is :with_chair { @admin.send(@museum.approving(@id, @bones[3])) }
}

// Returns the dialog's words as it opened. A message is then posted, and perhaps a change made.
fn Scene.open_and_disturb(self, tab: BrowserTab, is_changed: Bool) -> List<Text> {
  tab.click(@dialog.opener)
  opened_as = wording(tab)
  @admin.send(Server.requests.post_message(@id, "No hurry."))
  if is_changed { @change() }
  opened_as
}

// Fills in the dialog and presses its button. Returns whether that changed the request.
fn Scene.press(self, tab: BrowserTab) -> Bool {
  before = @museum.dossier(@id).version
  if tab.is_visible("Move SR-1 to another specimen") and not tab.is_visible("Move it") {
    tab.click("Choose F")
  }

  if tab.is_visible("Reason") { tab.type("Reason", "On loan") }
  tab.click(@dialog.accept)
  wait(1s)
  @museum.dossier(@id).version != before
}

fn wording(tab: BrowserTab) -> List<Text> {
  tab.texts(css("dialog h2, dialog form > p:not(.alert, [role=alert])"))
}

test "no dialog saves once its request has changed, and a message stops none" with test_tabs {
  set_time_limit(5m)
  play(() => {
    (scene, is_changed) = (Scene(each(Dialog.all)), each(true, false))
    tab = scene.open_tab()
    var opened_as = List<Text>()
    if scene.is_for_study() {  // Its page has no message to be waiting on.
      opened_as = scene.open_and_disturb(tab, is_changed)
      wait(10s)
    } else {
      while_posting(tab, each(connections), () => {
        opened_as = scene.open_and_disturb(tab, is_changed)
      })
    }

    if is_changed {
      // A dialog goes if the page sees its request at another stage.
      if tab.count(css("dialog")) > 0 {
        expect wording(tab) == opened_as
        for _ in 0..3 { expect not scene.press(tab) }
        expect tab.screen().contains("has changed since you opened this")
      }

      while tab.count(css("dialog")) > 0 { tab.press("escape") }
      tab.click(scene.dialog.opener)
    }

    expect not tab.screen().contains("since you opened this") and scene.press(tab)
  })
}

test "an outdated dialog that's closed with no press saves when it's opened afresh" with test_tabs {
  play(() => {
    scene = Scene(each(Dialog.all))
    tab = scene.open_tab()
    _ = scene.open_and_disturb(tab, true)
    wait(15s)
    expect tab.count(css("dialog")) == 0 or tab.screen().contains("Close it and look again.")
    while tab.count(css("dialog")) > 0 { tab.press("escape") }
    tab.click(scene.dialog.opener)
    expect scene.press(tab)
  })
}

test "a change that one of a request's dialogs warned of doesn't stop another" with test_tabs {
  play(() => {
    scene = Scene(:cut)
    tab = scene.open_tab()
    tab.click("Send back")
    scene.change()
    wait(15s)
    tab.click("Cancel")
    tab.click("Record the cut")
    expect scene.press(tab)
  })
}

// ## Approving

test "a request isn't approved if it has been amended since" {
  play(() => {
    museum = open_museum()
    (bone, id) = (museum.add("B1", :broken), museum.ask(0.1))
    stale = museum.approving(id, bone)
    museum.amend(id, 4)
    expect museum.cora.send(stale) fails e and e.message.starts_with("The request has changed")
    museum.cora.send(museum.approving(id, bone))
  })
}

test "on a slow connection, an amendment stops an approval and a message doesn't" with test_tabs {
  play(() => {
    museum = open_museum()
    (bone, id, is_amended) = (museum.add("D", :broken), museum.ask(1), each(true, false))
    tab = museum.cora.open_tab("/requests/{id}")
    while_posting(tab, :late_request(3s), () => {
      tab.click("Choose D")
      if is_amended {
        museum.amend(id, 4)
      } else {
        museum.ann.send(Server.requests.post_message(id, "Thank you."))
      }
    })

    tab.click("Approve")
    expect museum.card(bone).promised == if is_amended { 0 } else { 1 }
    if is_amended {
      expect tab.texts(css("dialog h2")) == ["Take 1 g from D?"]
      expect tab.has_text(css("dialog"), "The request has changed since you saw it.")
    }
  })
}

test "a dialog follows what would remain, but is outdated once its bone is more precious"
    with test_tabs {
  play(() => {
    museum = open_museum()
    (a, b, id) = (museum.add("A", :intact), museum.add("B", :intact), museum.ask(1))
    tab = museum.cora.open_tab("/requests/{id}")
    tab.click("Choose A")
    museum.correct(a, it => { it.weight = 9 })
    wait(15s)
    expect tab.has_text(css("dialog"), "8 g would remain")
      and tab.count(css("dialog .warning")) == 0

    _ = museum.grant(1, b)
    wait(15s)
    for _ in 0..2 {
      tab.click("Approve")
      wait(1s)
    }

    expect tab.has_text(css("dialog"), "A now counts as “Last intact”.")
    expect museum.stage(id) is :submitted
  })
}

test "a plan that arrives behind the dialog isn't approved, and nor is the one before it"
    with test_tabs {
  play(() => {
    scene = Scene(:approve)
    tab = scene.museum.cora.open_tab("/studies/{scene.study}")
    scene.change()
    wait(15s)
    tab.set_network(:late_reply(1s), only: "/_calls/planning/plan")
    tab.click("Update the plan")
    tab.click("Approve the plan")
    wait(10s)
    expect not scene.press(tab) and tab.has_text(css(".refusal"), "Nothing was approved.")
    tab.click("Approve the plan")
    expect scene.press(tab)
  })
}

// ## Moving

test "a move is refused if the request, or how precious the bone is, has changed since it was seen" {
  play(() => {
    museum = open_museum()
    [d, e, f] = ["D", "E", "F"].map(it => museum.add(it, :broken)) else never
    id = museum.grant(1, d)
    stale = museum.moving(id, e)
    museum.correct(e, it => { it.condition = :fragments })
    expect museum.cora.send(stale) fails error
      and error.message.starts_with("E now counts as “Fragments”.")

    overtaken = museum.moving(id, e)
    museum.cora.send(museum.moving(id, f))
    museum.cora.send(museum.moving(id, d))
    expect museum.cora.send(overtaken) fails error
      and error.message.starts_with("The request has changed")
    expect museum.dossier(id).chosen?.number == "D"
  })
}

test "a move that was begun before another's, or before a withdrawal, isn't made" with test_tabs {
  play(() => {
    museum = open_museum()
    [d, e, f] = ["D", "E", "F"].map(it => museum.add(it, :broken)) else never
    id = museum.grant(1, d)
    tab = museum.cora.open_tab("/requests/{id}")
    tab.click("Move")
    tab.click("Choose E")
    tab.type("Reason", "On loan")
    signed_in("admin").send(museum.moving(id, f))
    wait(15s)
    tab.click("Move it")
    expect museum.dossier(id).chosen?.number == "F"

    museum.take_step(museum.ann, :withdraw, id)
    wait(15s)
    tab.click("Move it")
    tab.click("Move it")
    expect tab.is_visible("That can't be done, since the request is now withdrawn.")
    expect museum.card(e).promised == 0
  })
}

// ## Cutting

test "a cut that was opened before a move is never saved, and one that's opened afresh is"
    with test_tabs {
  play(() => {
    museum = open_museum()
    (d, e) = (museum.add("D", :broken), museum.add("E", :broken))
    id = museum.grant(3, d)
    (tab, moving) = (museum.cora.open_tab("/requests/{id}"), museum.moving(id, e))
    admin = signed_in("admin")
    if each(true, false) {
      while_posting(tab, each(connections), () => {
        tab.click("Record the cut")
        admin.send(moving)
      })
    } else {
      tab.click("Record the cut")
      admin.send(moving)  // The page may not have heard of this by the first press.
    }

    for _ in 0..3 {
      tab.click("Save the cut")
      wait(1s)
      expect (museum.card(d).weight, museum.card(e).weight) == (10, 10)
      expect tab.has_text(css("dialog [role=alert]"), "The request is now on E.")
      expect tab.has_text(css("dialog"), "the weight of D")
    }

    tab.click("Cancel")
    tab.click("Record the cut")
    expect tab.has_text(css("dialog"), "the weight of E")
    tab.click("Save the cut")
    expect (museum.card(d).weight, museum.card(e).weight) == (10, 7)
  })
}

test "a cut's refusal names the new bone even if the request has to wait there" with test_tabs {
  play(() => {
    museum = open_museum()
    (a, d) = (museum.add("A", :intact), museum.add("D", :broken))
    (_, id) = (museum.request_at(:approved, a), museum.grant(3, d))
    tab = museum.cora.open_tab("/requests/{id}")
    tab.click("Record the cut")
    signed_in("admin").send(museum.moving(id, a))
    for _ in 0..2 {
      tab.click("Save the cut")
      wait(1s)
      expect tab.has_text(css("dialog [role=alert]"), "The request is now on A.")
    }
  })
}

test "a move that came just before the dialog was opened stops the cut's first press"
    with test_tabs {
  play(() => {
    museum = open_museum()
    (d, e) = (museum.add("D", :broken), museum.add("E", :broken))
    id = museum.grant(3, d)
    tab = museum.cora.open_tab("/requests/{id}")
    signed_in("admin").send(museum.moving(id, e))
    wait(15s)
    tab.click("Record the cut")
    tab.click("Save the cut")
    expect tab.has_text(css("dialog"), "has changed since") and museum.stage(id) is :approved
    wait(1s)
    tab.click("Save the cut")
    expect (museum.card(d).weight, museum.card(e).weight) == (10, 7)
  })
}

// ## Removing a specimen

test "a specimen isn't removed once it has changed since the question was asked" with test_tabs {
  play(() => {
    museum = open_museum()
    bone = museum.add("D", :broken)
    tab = museum.cora.open_tab("/specimens/{bone}")
    tab.click("Remove")
    museum.correct(bone, it => { it.condition = :intact })
    if each(true, false) { wait(15s) }
    tab.click("Remove it")
    wait(1s)
    expect tab.has_text(css("body"), "has changed since")
      and museum.card(bone).preciousness is :last_intact
    tab.click("Remove")
    tab.click("Remove it")
    expect tab.is_visible("No specimens are listed yet.")
  })
}

test "the question gives no warning of a change, so that still stops a press once it's asked again"
    with test_tabs {
  play(() => {
    museum = open_museum()
    bone = museum.add("D", :broken)
    tab = museum.cora.open_tab("/specimens/{bone}")
    tab.click("Remove")
    museum.correct(bone, it => { it.condition = :intact })
    wait(15s)
    tab.click("Cancel")
    tab.click("Remove")
    tab.click("Remove it")
    wait(1s)
    expect tab.has_text(css("body"), "has changed since") and museum.card(bone).number == "D"
    tab.click("Remove")
    tab.click("Remove it")
    expect tab.is_visible("No specimens are listed yet.")
  })
}
