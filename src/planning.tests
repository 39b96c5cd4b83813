import calls
import tasks
import test_tabs { BrowserTab, css }
import server/scenarios { becomes_true, wait }
import ../share/grams { Grams }
import ./account { joined, signed_in }
import ./helpers { mailed_by, Museum, open_museum }
import ./main { play }
import ./study_asking
import ./desk

with scenarios

// Writes the plan's specimens, with a star on each that goes to the chair.
fn shown(museum: Museum, id: Str, changes: List<Pick> = []) -> Text {
  rows = museum.cora.send(Server.planning.plan(id, changes))
  rows
    .map(row => "{row.turn.card?.number else "-"}{if row.turn.needs_chair { "*" } else { "" }}")
    .join(" ")
}

fn give(request_id: Str, specimen_id: Text?) -> Pick { Pick { request_id, specimen_id } }

test "the plan has the best specimen for each sample, and approving it sends one mail" {
  play(() => {
    museum = open_museum()
    id = museum.ann.send(Server.study_asking.ask(museum.bones_and_skin()))
    expect shown(museum, id) == "F D E S"
    expect mailed_by(() => museum.approve_plan(id)) == ["ann"]
    expect museum.stages(id) == [:approved, :approved, :approved, :approved]
    expect museum.cora.send(Server.desk.mine()).to_cut.map(it => "{it.catalog_number}: {it.shelf}")
      == ["F: Drawer 9", "D: Drawer 9", "E: Drawer 9", "S: Drawer 9"]
  })
}

test "only the last intact bone in request order goes to the chair, and then any can be cut first" {
  play(() => {
    museum = open_museum()
    (_, a) = (museum.add("D", :broken), museum.add("A", :intact))
    (_, c) = (museum.add("B", :intact, weight: 9), museum.add("C", :intact, weight: 8))
    ((id, samples), is_swapped) = (museum.ask_study(4, 1), each(false, true))
    changes: List<Pick> = if is_swapped { [give(samples[1], c), give(samples[3], a)] } else { [] }
    expect shown(museum, id, changes: changes) == if is_swapped { "D C B A*" } else { "D A B C*" }

    // The order in which the choices are sent makes no difference.
    approving = Server.planning.approve(id, museum.planned(id, changes: changes).reversed(), "")
    expect mailed_by(() => museum.cora.send(approving)) == ["ann", "chan"]
    expect museum.stages(id) == [:approved, :approved, :approved, :with_chair]
    expect museum.card(if is_swapped { a } else { c }).promised == 0

    museum.chan.send(museum.signing(samples[3]))
    first = each(0..4)
    for i in 0..4 {
      museum.take_step(museum.cora, :record_cut, samples[(first + i) % 4])
    }
  })
}

test "a plan that gives one bone to two samples is refused, and so is one that isn't the study's" {
  play(() => {
    museum = open_museum()
    (bone, _) = (museum.add("D", :broken), museum.add("E", :broken))
    (id, samples) = museum.ask_study(2, 1)
    expect museum.approve_plan(id, changes: [give(samples[1], bone)]) fails e
      and e.message == "Nothing was approved. SR-2: The plan already gives D to an earlier sample."

    (first, stranger) = (copy museum.planned(id)[0], copy museum.choice(museum.ask(1), bone).value)
    bad_plans: List<List<Choice>> = [[], [first, first], [first, stranger]]
    for choices in bad_plans {
      expect museum.cora.send(Server.planning.approve(id, choices, "")) fails e
        and e.kind is :invalid
    }

    expect museum.card(bone).promised == 0

    foreign = museum.cora.send(Server.planning.plan(museum.ask_study(2, 1).0, []))
    expect museum.cora.send(Server.planning.change(id, foreign, [])) fails e and e.kind is :invalid
  })
}

test "if one choice can no longer be made, nothing is approved and nobody is mailed" {
  play(() => {
    museum = open_museum()
    (d, e) = (museum.add("D", :broken), museum.add("E", :broken, weight: 9))
    (id, _) = museum.ask_study(2, 3)
    expect shown(museum, id) == "D E"
    approving = Server.planning.approve(id, museum.planned(id), "")
    museum.cora.send(museum.approving(museum.ask(0.001, researcher: joined("bo")), e))
    expect mailed_by(() => {
      expect museum.cora.send(approving) fails refusal
        and refusal.message
          == "Nothing was approved. SR-2: That would take E below its reserve. It has only 2.999 g to spare."
    }).is_empty()

    expect museum.card(d).promised == 0 and shown(museum, id) == "D -"
    museum.approve_plan(id)
    expect museum.stages(id) == [:approved, :submitted]
  })
}

test "a refusal names each choice that has changed since the curator saw it" {
  play(() => {
    museum = open_museum()
    _ = (museum.add("D", :broken), museum.add("A", :intact), museum.add("B", :intact, weight: 9))
    spare = museum.add("C", :intact, weight: 8)
    (id, samples) = museum.ask_study(3, 1)
    approving = Server.planning.approve(id, museum.planned(id), "")
    museum.amend(samples[0], 2)
    _ = museum.grant(1, spare)
    expect museum.cora.send(approving) fails e
      and e.message
        == "Nothing was approved. SR-1 has changed since you saw it. SR-3: B now counts as “Last intact”."
  })
}

test "the plan skips what the chair sent a sample back from, and choosing that goes to the chair" {
  play(() => {
    museum = open_museum()
    (_, whole) = (museum.add("D", :broken), museum.add("A", :intact))
    (id, samples) = museum.ask_study(2, 1)
    museum.approve_plan(id)
    museum.take_step(museum.cora, :reopen, samples[0])
    expect museum.approve_plan(id, changes: [give(samples[0], whole)]) fails e
      and e.message.ends_with("SR-1: Another sample of this study holds A.")

    museum.take_step(museum.chan, :reopen, samples[1])
    if each(false, true) {
      museum.correct(whole, it => { (it.condition, it.weight) = (:broken, 9) })
    }

    expect shown(museum, id) == "D -"
    expect shown(museum, id, changes: [give(samples[1], whole)]) == "D A*"
    museum.approve_plan(id, changes: [give(samples[1], whole)])
    expect museum.stages(id) == [:approved, :with_chair]
  })
}

test "only a curator who didn't ask for a study sees or approves its plan" {
  play(() => {
    museum = open_museum()
    id = museum.cora.send(Server.study_asking.ask(museum.bones_and_skin()))
    choices = Museum { ..museum, cora: signed_in("admin") }.planned(id)
    for person in [copy museum.cora, copy museum.chan] {
      expect person.send(Server.planning.plan(id, [])) fails e and e.kind is :forbidden
      expect person.send(Server.planning.change(id, [], [])) fails e and e.kind is :forbidden
      expect person.send(Server.planning.approve(id, choices, "")) fails e and e.kind is :forbidden
    }

    expect museum.ann.send(Server.planning.plan(id, [])) fails e and e.kind is :not_found
  })
}

test "of two plans that are approved at once and overlap, one succeeds whole and one not at all" {
  play(() => {
    museum = open_museum()
    (d, e, f) = (museum.add("D", :broken), museum.add("E", :broken), museum.add("F", :broken))
    (id, samples) = museum.ask_study(3, 1)
    plans = [
      [give(samples[0], d), give(samples[1], e), give(samples[2], none)],
      [give(samples[0], none), give(samples[1], none), give(samples[2], e)],
    ].map(changes => Server.planning.approve(id, museum.planned(id, changes: changes), ""))

    curators = [copy museum.cora, signed_in("admin")]
    simulate(only: [], () => {
      replies = tasks.map_index(2, i => curators[i].post_call(plans[i]))
      expect replies.count(reply => reply.status() < 300) == 1
      expect [d, e, f].map(bone => museum.card(bone).promised.units)
        == [if replies[0].status() < 300 { 1000 } else { 0 }, 1000, 0]
    })
  })
}

test "a plan is approved whole or not at all, even if the server crashes or its disk fails" {
  play(() => {
    museum = open_museum()
    id = museum.ann.send(Server.study_asking.ask(museum.bones_and_skin()))
    approving = Server.planning.approve(id, museum.planned(id), "")
    _ = simulate(() => museum.cora.post_call(approving))
    expect museum.stages(id).count(stage => stage is :approved) is 0 | 4
  })
}

test "of a plan's intact bones, the later request's counts as chosen last" {
  play(() => {
    museum = open_museum()
    (a, b, spare) = (museum.add("A", :intact), museum.add("B", :intact), museum.add("C", :intact))
    ((id, samples), (first, second)) = (museum.ask_study(2, 1), each((a, b), (b, a)))
    museum.approve_plan(id, changes: [give(samples[0], first), give(samples[1], second)])
    museum.correct(spare, it => { it.condition = :broken })
    expect museum.stages(id) == [:approved, :with_chair]
  })
}

// ## The page

test "a curator swaps two choices, leaves one out, sees which goes to the chair, and approves"
    with test_tabs {
  play(() => {
    museum = open_museum()
    _ = (museum.add("D", :broken), museum.add("A", :intact))
    _ = (museum.add("B", :intact, weight: 9), museum.add("C", :intact, weight: 8))
    (id, _) = museum.ask_study(4, 1)
    expect museum.ann.open_tab("/studies/{id}").count(css("#plan")) == 0
    tab = museum.cora.open_tab("/studies/{id}")
    expect tab.texts(css("#plan .specimen")) == ["D", "A", "B", "C"]
    expect tab.texts(css("#plan li:has(.to-chair) .specimen")) == ["C"]

    tab.click("Change SR-2")
    expect tab.is_visible("Planned for SR-4")
    tab.click("Choose C")
    expect tab.texts(css(".problem")) == ["The plan already gives C to an earlier sample."]
    tab.click("Change SR-4")
    tab.click("Choose A")
    tab.click("Change SR-1")
    tab.click("Leave it out")
    tab.click(css("#plan a", text: "B"))
    tab.back()
    expect tab.texts(css("#plan .specimen")) == ["Left out", "C", "B", "A"]
    expect tab.texts(css("#plan li:has(.to-chair) .specimen")) == ["A"]

    tab.click("Approve the plan")
    expect tab.is_visible(
      "This approves 2 samples, sends 1 to the chair, and leaves 1 with the curator."
    )
    tab.click("Approve")
    expect tab.texts(css("#samples .stage"))
      == ["With the curator", "Approved", "Approved", "With the chair"]
    expect tab.texts(css("#plan .specimen")) == ["D"] and tab.count(css(".outdated, dialog")) == 0
    tab.click("Approve the plan")
    tab.click("Approve")
    expect tab.count(css("#plan, .refusal, dialog")) == 0 and museum.stages(id)[0] is :approved
  })
}

test "a plan says that a broken bone goes to the chair, if they sent that sample back from it"
    with test_tabs {
  play(() => {
    museum = open_museum()
    (_, a) = (museum.add("D", :broken), museum.add("A", :intact))
    (id, samples) = museum.ask_study(2, 1)
    museum.approve_plan(id)
    museum.take_step(museum.chan, :reopen, samples[1])
    museum.correct(a, it => { it.condition = :broken })
    tab = museum.cora.open_tab("/studies/{id}")
    expect rows_in(tab) == ["1 g from Left out"]

    tab.click("Change SR-2")
    expect tab.texts(css(".able a, .able .row small"))
      == ["A", "Needs the chair's signature, since they sent this request back from it"]
    tab.click("Choose A")
    expect tab.texts(css("#plan .to-chair")) == ["Goes to the chair"]
    expect tab.has_text(css("#plan"), "The chair sent this request back from it.")
    tab.click("Approve the plan")
    expect tab.is_visible(
      "This approves 0 samples, sends 1 to the chair, and leaves 0 with the curator."
    )
    tab.click("Approve")
    expect museum.stage(samples[1]) is :with_chair and museum.card(a).promised == 0
  })
}

test "a plan that's out of date stays as it was seen, and its refusal names the bone"
    with test_tabs {
  play(() => {
    museum = open_museum()
    (_, bone) = (museum.add("D", :broken), museum.add("E", :broken, weight: 9))
    (id, _) = museum.ask_study(2, 3)
    tab = museum.cora.open_tab("/studies/{id}")
    _ = museum.grant(0.001, bone)
    expect becomes_true(15s, () => tab.is_visible("Update the plan"))
    expect tab.texts(css("#plan .specimen")) == ["D", "E"]
    if each(true, false) {
      tab.click("Approve the plan")
      tab.click("Approve")
      expect tab.has_text(css(".refusal"), "Nothing was approved. SR-2: That would take E below")
    } else {
      tab.click("Update the plan")
    }

    expect tab.texts(css("#plan .specimen")) == ["D", "Left out"]
    tab.click("Approve the plan")
    tab.click("Approve")
    expect museum.stages(id) == [:approved, :submitted] and tab.count(css(".refusal")) == 0
    expect tab.is_disabled("Approve the plan")
  })
}

// ## Other people's changes

// Lists broken D, E and F, and intact A and B, and opens a study whose plan has D and E.
fn open_plan(museum: Museum) -> (BrowserTab, Text, List<Text>, Text) {
  d = museum.add("D", :broken)
  _ = (museum.add("E", :broken, weight: 9), museum.add("F", :broken, weight: 8))
  _ = (museum.add("A", :intact, weight: 20), museum.add("B", :intact, weight: 20))
  (id, samples) = museum.ask_study(2, 1)
  (museum.cora.open_tab("/studies/{id}"), id, samples, d)
}

// What the page shows of a row. `label` is "" if it's left out.
data SeenRow { specimen: Text, label: Text, grams: Text, goes_to_chair: Bool }

fn read_plan(tab: BrowserTab) -> List<SeenRow> {
  (specimens, needs) = (tab.texts(css("#plan .specimen")), tab.texts(css("#plan .row + small")))
  List.filled_by(specimens.size, i => SeenRow {
    specimen: specimens[i],
    label: tab.texts(css("#plan li:nth-child({i + 1}) .preciousness")).join(""),
    grams: needs[i].words().list()[2],
    goes_to_chair: tab.count(css("#plan li:nth-child({i + 1}) .to-chair")) == 1,
  })
}

// Gives each row as, for example, "1 g from D".
fn rows_in(tab: BrowserTab) -> List<Text> {
  read_plan(tab).map(row => "{row.grams} g from {row.specimen}")
}

fn approve_in(tab: BrowserTab) {
  tab.click("Approve the plan")
  tab.click("Approve")
}

test "changing one choice doesn't take in an amendment to another sample" with test_tabs {
  play(() => {
    museum = open_museum()
    (tab, id, samples, _) = open_plan(museum)
    tab.click("Change SR-2")
    museum.amend(samples[0], 14)
    if each(true, false) { wait(15s) }
    tab.click("Choose F")
    expect rows_in(tab) == ["1 g from D", "1 g from F"] and tab.count(css(".outdated")) == 1
    if each(true, false) {
      approve_in(tab)
      expect tab.texts(css(".refusal"))
        == ["Nothing was approved. SR-1 has changed since you saw it."]
      expect museum.stages(id) == [:submitted, :submitted]
    } else {
      tab.click("Update the plan")
    }

    expect rows_in(tab) == ["14 g from A", "1 g from F"] and tab.count(css(".outdated")) == 0
    approve_in(tab)
    expect museum.study(id).samples.map(it => it.specimen?.promised) == [14, 1]
  })
}

test "leaving a sample out doesn't swap a bone that someone else has used up" with test_tabs {
  play(() => {
    museum = open_museum()
    (tab, id, _, d) = open_plan(museum)
    tab.click("Change SR-2")
    signed_in("admin").send(museum.approving(museum.ask(4), d))
    if each(true, false) { wait(15s) }
    tab.click("Leave it out")
    expect rows_in(tab) == ["1 g from D", "1 g from Left out"] and tab.count(css(".outdated")) == 1
    approve_in(tab)
    expect tab.has_text(css(".refusal"), "Nothing was approved. SR-1: That would take D below")
    expect museum.stages(id) == [:submitted, :submitted]
  })
}

test "a curator's own choice marks a row for the chair, and someone else's doesn't" with test_tabs {
  play(() => {
    museum = open_museum()
    _ = (museum.add("D", :broken), museum.add("A", :intact))
    b = museum.add("B", :intact, weight: 9)
    (id, samples) = museum.ask_study(2, 1)
    (tab, is_own) = (museum.cora.open_tab("/studies/{id}"), each(true, false))
    tab.click("Change SR-1")
    if is_own { museum.amend(samples[1], 2) } else { _ = museum.grant(1, b) }

    wait(15s)
    tab.set_network(:late_reply(1s), only: "/_calls/planning/plan")
    tab.click(if is_own { "Choose B" } else { "Leave it out" })
    expect rows_in(tab)[1] == "1 g from A" and tab.count(css(".outdated")) == 1
    expect tab.count(css(".to-chair")) == if is_own { 1 } else { 0 }
    wait(5s)
    approve_in(tab)
    expect tab.has_text(css(".refusal"), "Nothing was approved. SR-2")
  })
}

test "a plan of 50 with the longest notes can be changed, and the chair sees all 49 others"
    with test_tabs {
  set_time_limit(2m)
  play(() => {
    museum = open_museum()
    for i in 0..50 {
      museum.correct(museum.add("B{i}", :intact), it => { it.note = "🦤".repeat(2_000) })
    }

    (id, samples) = museum.ask_study(50, 1)
    tab = museum.cora.open_tab("/studies/{id}")
    tab.click("Change SR-1")
    tab.click("Leave it out")
    expect tab.count(css("#plan .to-chair, .outdated")) == 0
    tab.click("Undo my changes")
    expect tab.texts(css("#plan li:has(.to-chair) .specimen")) == ["B49"]
    approve_in(tab)
    expect museum.chan.open_tab("/requests/{samples[49]}").count(css(".held li")) == 49
  })
}

type RowNumber = Int where 0 <= it < 3
type BoneNumber = Int where 0 <= it < 5
type OwnChange = choose(RowNumber, BoneNumber) | leave_out(RowNumber) | undo
type Meddling = amend(RowNumber) | withdraw(RowNumber) | use_up(BoneNumber) | relabel(BoneNumber)
type Rounds = List<(Meddling?, OwnChange)> where it.size <= 4

const bone_numbers = ["A", "B", "C", "D", "E"]

// The plan as the server would draw it up now.
fn drawn_afresh(museum: Museum, id: Str, changes: List<Pick>) -> List<SeenRow> {
  museum.cora.send(Server.planning.plan(id, changes)).map(row => SeenRow {
    specimen: row.turn.card?.number else "Left out",
    label: row.turn.card?.preciousness.label else "",
    grams: "{row.request.amount.units / 1000}",
    goes_to_chair: row.turn.needs_chair,
  })
}

// This does nothing if the step isn't allowed by now.
fn meddle(museum: Museum, meddling: Meddling, samples: [Text], bones: [Text]) {
  {
    match meddling {
      :amend(i) => museum.amend(samples[i], 3)
      :withdraw(i) => museum.take_step(museum.ann, :withdraw, samples[i])
      :use_up(i) => { _ = museum.grant(3.5, bones[i]) }
      :relabel(i) => museum.correct(bones[i], it => {
        it.condition = if it.condition is :intact { :broken } else { :intact }
      })
    }
  } catch calls.CallError(e) {
    expect e.kind is :invalid | :forbidden
  }
}

test "whatever others do, a curator's change alters only its own rows, and what's seen is saved" (
  rounds: Rounds,
) with test_tabs {
  set_time_limit(2m)
  play(() => {
    museum = open_museum()
    bones = bone_numbers.map(it => museum.add(it, if it < "D" { :intact } else { :broken }))
    (id, samples) = museum.ask_study(3, 1)
    tab = museum.cora.open_tab("/studies/{id}")
    var changes = List<Pick>(), meddled = List<Meddling>()
    for (meddling, own) in rounds {
      before = read_plan(tab)
      if meddling is some(it) {
        meddle(museum, it, samples, bones)
        meddled.push(it)
      }

      wait(2s)
      if not museum.study(id).steps.has(:decide) { return }
      touched = make_change(tab, own, edit changes, samples, bones)
      after = read_plan(tab)
      expect after.map(row => row.grams) == before.map(row => row.grams)

      // Only taking or freeing an intact bone can make another the last, or stop it being.
      moves_intact = touched.any(i => "{before[i].label}{after[i].label}".contains("ntact"))
      for i in 0..3 {
        if touched.has(i) { continue }
        expect after[i].specimen == before[i].specimen
        expect after[i].label == before[i].label
          or (moves_intact and [before[i], after[i]].all(row => row.label.contains("ntact")))
      }

      is_warned = tab.count(css(".outdated")) == 1
      expect is_warned or after == drawn_afresh(museum, id, changes)
      expect not (is_warned and meddled.is_empty())
      if meddled.all(it => it is :amend(_)) {
        as_shown = List.filled_by(3, i => {
          give(samples[i], bone_numbers.find(after[i].specimen).map(n => copy bones[n]))
        })

        expect after.map(row => row.goes_to_chair)
          == drawn_afresh(museum, id, as_shown).map(row => row.goes_to_chair)
      }
    }

    (seen, stages) = (read_plan(tab), museum.stages(id))
    if tab.is_disabled("Approve the plan") { return }
    is_sound = tab.count(css(".outdated, .problem")) == 0
    approve_in(tab)
    if tab.count(css(".refusal")) == 1 {
      expect not is_sound and museum.stages(id) == stages
      return
    }

    for i, sample in museum.study(id).samples {
      expect (sample.specimen?.number else "Left out") == seen[i].specimen
      if sample.specimen is none { continue }
      expect sample.request.amount == Grams.read(seen[i].grams)
      expect (sample.request.stage is :with_chair) == seen[i].goes_to_chair
    }
  })
}

// Makes the change if the page offers it, and returns the rows that it's for.
fn make_change(
  tab: BrowserTab,
  own: OwnChange,
  edit changes: List<Pick>,
  samples: [Text],
  bones: [Text],
) -> List<Int> {
  (row, button, bone): (Int, Text, Text?) = match own {
    :choose(i, n) => (i, "Choose {bone_numbers[n]}", bones[n])
    :leave_out(i) => (i, "Leave it out", none)
    :undo => {
      if not changes.is_empty() { tab.click("Undo my changes") }
      return replace(edit changes, []).filter_map(pick => samples.find(pick.request_id))
    }
  }

  tab.click("Change SR-{row + 1}")
  if not tab.is_visible(button) {
    tab.click("Cancel")
    return []
  }

  tab.click(button)
  changes.push(give(samples[row], bone))
  [row]
}
