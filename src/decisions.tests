// Rule 18 of NOTES.md, tried in every dialog that decides on a request or a study.
import calls { Edit }
import test_tabs { BrowserTab, css }
import server/scenarios { TestClient, wait }
import ./account { signed_in }
import ./helpers { connections, Museum, open_museum, plan_for, while_posting }
import ./main { play }
import ./requests

with scenarios

table Dialog     | opener: Str      | accept: Str {
  approve        | "Choose D"       | "Approve"
  decline        | "Decline"        | "Decline it"
  withdraw       | "Withdraw"       | "Withdraw it"
  sign           | "Sign"           | "Sign for the committee"
  send_back      | "Send back"      | "Send it back"
  move           | "Move"           | "Move it"
  cut            | "Record the cut" | "Save the cut"
  decline_study  | "Decline"        | "Decline it"
  withdraw_study | "Withdraw"       | "Withdraw it"
}

// A study whose first sample, `id`, is ready for this dialog.
data Scene {
  dialog: Dialog,
  museum: Museum,
  admin: TestClient,
  study: Text,
  id: Text,
  bones: List<Text>,
}

fn Scene.new(dialog: Dialog) -> Scene {
  museum = open_museum()
  bones = ["D", "E", "F"].map(it => museum.add(it, :broken)) + [museum.add("A", :intact)]
  (study, samples) = museum.ask_study(2, 1)
  if dialog is :sign { museum.cora.send(museum.approving(samples[0], bones[3])) }
  if dialog is :send_back | :move | :cut {
    museum.cora.send(museum.approving(samples[0], bones[0]))
  }

  Scene { dialog, museum, admin: signed_in("admin"), study, id: samples[0], bones }
}

fn Scene.is_for_study(self) -> Bool { @dialog is :decline_study | :withdraw_study }

fn Scene.open_tab(self) -> BrowserTab {
  person = match @dialog {
    :withdraw | :withdraw_study => @museum.ann
    :sign => @museum.chan
    else => @museum.cora
  }

  person.open_tab(if @is_for_study() { "/studies/{@study}" } else { "/requests/{@id}" })
}

// Someone else changes the request's specimen or its amount, and leaves it at the same stage.
fn Scene.change(self) {
  stage = @museum.stage(@id)
  if stage is :approved { return @admin.send(@museum.moving(@id, @bones[1])) }
  if stage is :with_chair { @museum.take_step(@admin, :reopen, @id) }
  @museum.amend(@id, 4)
  if stage is :with_chair { @admin.send(@museum.approving(@id, @bones[3])) }
}

// Returns the dialog's words as it opened. A message is then posted, and perhaps a change made.
fn Scene.open_and_disturb(self, tab: BrowserTab, is_changed: Bool) -> List<Text> {
  tab.click(@dialog.opener)
  opened_as = wording(tab)
  @admin.send(Server.requests.post_message(@id, "No hurry."))
  if is_changed { @change() }
  opened_as
}

// Fills in the dialog and presses its button. Returns whether that changed the request.
fn Scene.press(self, tab: BrowserTab) -> Bool {
  before = @museum.dossier(@id).version
  if tab.is_visible("Move SR-1 to another specimen") and not tab.is_visible("Move it") {
    tab.click("Choose F")
  }

  if tab.is_visible("Reason") { tab.type("Reason", "On loan") }
  tab.click(@dialog.accept)
  wait(1s)
  @museum.dossier(@id).version != before
}

fn wording(tab: BrowserTab) -> List<Text> {
  tab.texts(css("dialog h2, dialog form > p:not(.alert, [role=alert])"))
}

test "no dialog saves once its request has changed, and a message stops none" with test_tabs {
  set_time_limit(5m)
  play(() => {
    (scene, is_changed) = (Scene(each(Dialog.all)), each(true, false))
    tab = scene.open_tab()
    var opened_as = List<Text>()
    if scene.is_for_study() {  // Its page has no message to be waiting on.
      opened_as = scene.open_and_disturb(tab, is_changed)
      wait(10s)
    } else {
      while_posting(tab, each(connections), () => {
        opened_as = scene.open_and_disturb(tab, is_changed)
      })
    }

    if is_changed {
      // A dialog goes if the page sees its request at another stage.
      if tab.count(css("dialog")) > 0 {
        expect wording(tab) == opened_as
        for _ in 0..3 { expect not scene.press(tab) }
        expect tab.screen().contains("has changed since you opened this")
      }

      while tab.count(css("dialog")) > 0 { tab.press("escape") }
      tab.click(scene.dialog.opener)
    }

    expect not tab.screen().contains("since you opened this") and scene.press(tab)
  })
}

test "an outdated dialog that's closed with no press saves when it's opened afresh" with test_tabs {
  play(() => {
    scene = Scene(each(Dialog.all))
    tab = scene.open_tab()
    _ = scene.open_and_disturb(tab, true)
    wait(15s)
    expect tab.count(css("dialog")) == 0 or tab.screen().contains("Close it and look again.")
    while tab.count(css("dialog")) > 0 { tab.press("escape") }
    tab.click(scene.dialog.opener)
    expect scene.press(tab)
  })
}

test "a dialog follows what would remain, but is outdated once its bone is more precious"
    with test_tabs {
  play(() => {
    museum = open_museum()
    (a, b, id) = (museum.add("A", :intact), museum.add("B", :intact), museum.ask(1))
    tab = museum.cora.open_tab("/requests/{id}")
    tab.click("Choose A")
    museum.correct(a, it => { it.weight = 9 })
    wait(15s)
    expect tab.has_text(css("dialog"), "8 g would remain")
      and tab.count(css("dialog .warning")) == 0

    _ = museum.grant(1, b)
    wait(15s)
    for _ in 0..2 {
      tab.click("Approve")
      wait(1s)
    }

    expect tab.has_text(css("dialog"), "A now counts as “Last intact”.")
    expect museum.stage(id) is :submitted
  })
}

test "a plan that arrives behind the dialog isn't approved, and nor is the one before it"
    with test_tabs {
  play(() => {
    scene = Scene(:approve)
    tab = scene.museum.cora.open_tab("/studies/{scene.study}")
    scene.change()
    wait(15s)
    tab.set_network(:late_reply(1s), only: "/_calls/planning/plan")
    tab.click("Update the plan")
    tab.click("Approve the plan")
    wait(10s)
    expect not scene.press(tab) and tab.has_text(css(".refusal"), "Nothing was approved.")
    tab.click("Approve the plan")
    expect scene.press(tab)
  })
}

test "a specimen isn't removed once it has changed since the question was asked" with test_tabs {
  play(() => {
    museum = open_museum()
    bone = museum.add("D", :broken)
    tab = museum.cora.open_tab("/specimens/{bone}")
    tab.click("Remove")
    museum.correct(bone, it => { it.condition = :intact })
    if each(true, false) { wait(15s) }
    tab.click("Remove it")
    wait(1s)
    expect tab.has_text(css("body"), "has changed since")
      and museum.card(bone).standing is :last_intact
    tab.click("Remove")
    tab.click("Remove it")
    expect tab.is_visible("No specimens are listed yet.")
  })
}
