// Runs series of actions through the real mutations, and compares them with a plain model of
// NOTES.md. The model shares no code with the desk, and works out every answer by itself.
import calls { Edit, Seen }
import random
import server/saved_state
import ../share/terms { Condition, Part, Stage }
import ./approving { Choice }
import ./cards { Card }
import ./catalog { Species }
import ./closing
import ./moving
import ./planning { Pick, PlanRow }
import ./requests { Version }
import ./roles { Role }
import ./sampling { Approval }
import ./specimens { Details }
import ./studies { Batch }
import ./study_asking { NewStudy }
import ./study_closing
import ./waiting
import ./access
import ./asking
import ./proposing { Particulars }

table Group  | species_id: Str | part: Part {
  dodo_bones | "dodo"          | :bone
  dodo_teeth | "dodo"          | :tooth
  auk_bones  | "auk"           | :bone
}

// What a curator says of a specimen. Weights are in whole grams.
data Label {
  group: Group = :dodo_bones,
  condition: Condition = :intact,
  weight: Int = 12,
  reserve: Int = 6,
}

data Need { group: Group, samples: Int, amount: Int }

// A specimen, a sample or a study is named by its position in the model's list. To refuse is to
// send back as the chair. Each of a plan's choices is a sample and its piece, in request order.
type Action =
  | add(Label)
  | correct(piece: Int, label: Label)
  | remove(piece: Int)
  | ask(group: Group, amount: Int)
  | amend(sample: Int, amount: Int)
  | approve(sample: Int, piece: Int)
  | sign(sample: Int)
  | move_to(sample: Int, piece: Int)
  | cut(sample: Int, taken: Int)
  | withdraw(sample: Int)
  | send_back(sample: Int)
  | refuse(sample: Int)
  | decline(sample: Int)
  | ask_study(List<Need>)
  | approve_plan(study: Int, choices: List<(Int, Int)>)
  | withdraw_study(study: Int)
  | decline_study(study: Int)

// ## The model

data Piece { label: Label, is_listed: Bool = true }

// `stands` says that it was approved, on an intact piece, when the chair signed for the last.
data Sample {
  group: Group,
  amount: Int,
  stage: Stage = :submitted,
  piece: Int? = none,
  chosen_at: Int = 0,
  is_signed: Bool = false,
  stands: Bool = false,
  study: Int? = none,
}

data Line { piece: Int, group: Group, leaves_no_spare: Bool }

// Each refusal is a sample, and the piece that the chair sent it back from.
data Model {
  pieces: List<Piece> = [],
  samples: List<Sample> = [],
  refusals: List<(Int, Int)> = [],
  lines: List<Line> = [],
  studies: Int = 0,
  clock: Int = 0,
}

fn positions(count: Size) -> List<Int> { List.filled_by(count, i => i) }

fn Model.at_stage(self, piece: Int, stage: Stage) -> List<Sample> {
  @samples.filter(sample => sample.stage == stage and sample.piece == piece)
}

fn Model.approved(self, piece: Int) -> List<Sample> { @at_stage(piece, :approved) }

fn Model.available(self, piece: Int, label: Label) -> Int {
  label.weight - @approved(piece).sum(sample => sample.amount) - label.reserve
}

fn Model.members(self, group: Group) -> List<Int> {
  positions(@pieces.size).filter(i => @pieces[i].is_listed and @pieces[i].label.group == group)
}

fn Model.able(self, group: Group, amount: Int) -> List<Int> {
  @members(group).filter(piece => @available(piece, @pieces[piece].label) >= amount)
}

fn Model.samples_of(self, study: Int) -> List<Int> {
  positions(@samples.size).filter(i => @samples[i].study == study)
}

fn Model.undecided(self, study: Int) -> List<Int> {
  @samples_of(study).filter(i => @samples[i].stage is :submitted)
}

// Rule 15: these are the able pieces that no sample of this one's study holds.
fn Model.open_to(self, i: Int, amount: Int) -> List<Int> {
  fellows = @samples[i].study.map(study => @samples_of(study)) else []
  holders = fellows.filter(other => @samples[other].stage is :with_chair | :approved | :cut)
  @able(@samples[i].group, amount).filter(piece => holders.all(it => @samples[it].piece != piece))
}

fn Model.others_for(self, i: Int) -> List<Int> {
  @open_to(i, @samples[i].amount).filter(piece => @samples[i].piece != piece)
}

// Makes each choice before it ranks the pieces for the next.
fn Model.suggested(self, study: Int) -> List<(Int, Int)> {
  var trial = copy self, choices = List<(Int, Int)>()
  for i in @undecided(study) {
    pieces = trial.open_to(i, @samples[i].amount).filter(piece => not @refusals.has((i, piece)))
    best = pieces.min_by(piece => trial.rank(piece)) else continue
    choices.push((i, best))
    trial.apply(:approve(i, best))
  }

  choices
}

fn Model.rank(self, piece: Int) -> (Int, Int, Int) {
  label = @pieces[piece].label
  preciousness = match label.condition {
    :fragments => 1
    :broken => 2
    :intact => if @approved(piece).is_empty() { 4 } else { 3 }
  }

  (preciousness, -@available(piece, label), piece)
}

fn Model.intact(self, group: Group) -> List<Int> {
  @members(group).filter(piece => @pieces[piece].label.condition is :intact)
}

fn Model.untouched(self, group: Group) -> List<Int> {
  @intact(group).filter(piece => @approved(piece).is_empty())
}

fn Model.is_signed_for(self, piece: Int) -> Bool {
  @approved(piece).any(sample => sample.is_signed)
}

fn Model.is_all_unsigned(self, group: Group) -> Bool {
  not @intact(group).is_empty() and not @intact(group).any(piece => @is_signed_for(piece))
}

// Rule 12: with no piece untouched, an intact one's first cut is signed for, or stands.
fn Model.waits(self, sample: Sample) -> Bool {
  sample.stage is :approved
    and @untouched(sample.group).is_empty()
    and @intact(sample.group).any(piece => sample.piece == piece)
    and not (sample.is_signed or sample.stands)
}

fn Model.allows(self, action: Action) -> Bool {
  match action {
    :add(label) => label.reserve <= label.weight
    :correct(piece, label) => {
      is_chosen = not (@approved(piece) + @at_stage(piece, :with_chair)).is_empty()
      @available(piece, label) >= 0
        and (label.group == @pieces[piece].label.group or not is_chosen)
        and (label.condition != :intact or @at_stage(piece, :cut).is_empty())
    }
    :remove(piece) => @samples.all(sample => sample.piece != piece)
    :ask(group, amount) => not @able(group, amount).is_empty()
    :amend(i, amount) => @samples[i].stage is :submitted
      and (amount <= @samples[i].amount or not @open_to(i, amount).is_empty())
    :approve(i, piece) =>
      @samples[i].stage is :submitted and @open_to(i, @samples[i].amount).has(piece)
    :sign(i) => @samples[i].stage is :with_chair
      and @able(@samples[i].group, @samples[i].amount).any(piece => @samples[i].piece == piece)
    :move_to(i, piece) => {
      if @samples[i].stage != :approved or not @others_for(i).has(piece) { return false }

      // It has to stay approved, so no rule may call for the chair.
      var trial = copy self
      trial.apply(action)
      trial.samples[i].stage is :approved and not @refusals.has((i, piece))
    }
    :cut(i, taken) =>
      @samples[i].stage is :approved and taken <= @samples[i].amount and not @waits(@samples[i])
    :withdraw(i) => @samples[i].stage is :submitted | :with_chair | :approved
    :send_back(i) => @samples[i].stage is :with_chair | :approved
    :refuse(i) => @samples[i].stage is :with_chair
    :decline(i) => @samples[i].stage is :submitted | :with_chair
    :ask_study(needs) => 2 <= needs.sum(need => need.samples) <= 50
      and needs.all(need => needs.count(other => other.group == need.group) == 1)
      and needs.all(need => @able(need.group, need.amount).size >= need.samples)
    :approve_plan(_, choices) => {
      var trial = copy self
      for (i, piece) in choices {
        if not trial.allows(:approve(i, piece)) { return false }
        trial.apply(:approve(i, piece))
      }

      not choices.is_empty()
    }
    :withdraw_study(study) => @samples_of(study).any(i => @allows(:withdraw(i)))
    :decline_study(study) => not @undecided(study).is_empty()
  }
}

fn Model.apply(edit self, action: Action) {
  before = copy self
  @clock += 1
  match action {
    :add(label) => @pieces.push(Piece { label })
    :correct(piece, label) => @pieces[piece].label = label
    :remove(piece) => @pieces[piece].is_listed = false
    :ask(group, amount) => @samples.push(Sample { group, amount })
    :amend(i, amount) => @samples[i].amount = amount
    :approve(i, piece) => {
      needs_chair = @untouched(@samples[i].group) == [piece] or @refusals.has((i, piece))
      stage: Stage = if needs_chair { :with_chair } else { :approved }
      @samples[i] = Sample { ..@samples[i], stage, piece, chosen_at: @clock }
    }
    :sign(i) => @sign(i)
    :move_to(i, piece) => @samples[i] = Sample {
      ..@samples[i],
      piece,
      chosen_at: @clock,
      is_signed: false,
      stands: false,
    }
    :cut(i, taken) => @cut(i, taken)
    :withdraw(i) => @release(i, :withdrawn)
    :send_back(i) => @release(i, :submitted)
    :refuse(i) => {
      @refusals.push((i, @samples[i].piece else never))
      @release(i, :submitted)
    }
    :decline(i) => @release(i, :declined)
    :ask_study(needs) => {
      for Need { group, samples, amount } in needs {
        @samples += List.filled(samples, Sample { group, amount, study: @studies })
      }

      @studies += 1
    }
    :approve_plan(_, choices) => for (i, piece) in choices { @apply(:approve(i, piece)) }
    :withdraw_study(study) => for i in before.samples_of(study) {
      if before.allows(:withdraw(i)) { @release(i, :withdrawn) }
    }
    :decline_study(study) => for i in before.undecided(study) { @release(i, :declined) }
  }

  if action is :correct(piece, _) | :remove(piece) { @list_if_notable(before, piece) }
  for group in Group.all {
    // Approvals stand until there's a spare, or anything but a cut leaves no signed piece.
    has_lapsed = not @untouched(group).is_empty()
      or (@is_all_unsigned(group)
        and not before.is_all_unsigned(group)
        and action is not :cut(_, _))
    for edit sample in @samples {
      if has_lapsed and sample.group == group { sample.stands = false }
    }

    @settle(group)
  }
}

// Rule 14: the piece's group has fewer intact pieces and none untouched, or its reserve is lower,
// or its weight is higher.
fn Model.list_if_notable(edit self, before: Model, piece: Int) {
  Label { group, reserve, weight, .. } = before.pieces[piece].label
  leaves_no_spare = @intact(group).size < before.intact(group).size and @untouched(group).is_empty()
  now = @pieces[piece].label
  if leaves_no_spare or now.reserve < reserve or now.weight > weight {
    @lines.push(Line { piece, group, leaves_no_spare })
  }
}

fn Model.release(edit self, i: Int, stage: Stage) {
  Sample { group, amount, study, .. } = copy @samples[i]
  @samples[i] = Sample { group, amount, stage, study }
}

fn Model.sign(edit self, i: Int) {
  (group, piece) = (@samples[i].group, @samples[i].piece else never)
  (is_last, intact) = (@untouched(group) == [piece], @intact(group))
  for edit sample in @samples {
    if is_last and sample.stage is :approved and intact.any(it => sample.piece == it) {
      sample.stands = true
    }
  }

  @samples[i] = Sample { ..@samples[i], stage: :approved, is_signed: true }
}

fn Model.cut(edit self, i: Int, taken: Int) {
  @samples[i].stage = :cut
  edit label = @pieces[@samples[i].piece else never].label
  label.weight -= taken
  if label.condition is :intact { label.condition = :broken }
}

// Rule 3: of the pieces that the chair hasn't agreed to lose, the one chosen last goes to them.
fn Model.settle(edit self, group: Group) {
  if not @untouched(group).is_empty() { return }
  unagreed =
    @intact(group).filter(piece => not @approved(piece).any(it => it.is_signed or it.stands))
  latest =
    unagreed.max_by(piece => @approved(piece).map(it => it.chosen_at).min() else never) else return
  for edit sample in @samples {
    if sample.stage is :approved and sample.piece == latest { sample.stage = :with_chair }
    if sample.group == group { sample.stands = false }
  }
}

// ## The desk

// The ids are in the order of the model's lists.
data Desk {
  db: State = State {},
  specimen_ids: List<Text> = [],
  request_ids: List<Text> = [],
  study_ids: List<Text> = [],
}

fn details_of(piece: Int, label: Label) -> Details {
  Details {
    number: "S{piece}",
    species_id: label.group.species_id,
    part: label.group.part,
    condition: label.condition,
    weight: Grams(label.weight),
    reserve: Grams(label.reserve),
  }
}

fn particulars_for(amount: Int) -> Particulars {
  Particulars { amount: Grams(amount), title: "Diet", purpose: "Isotopes" }
}

fn Desk.request(self, i: Int) -> Request { @db.requests.get(@request_ids[i]) else never }

fn Desk.seen(self, i: Int) -> Seen<Version> {
  Seen.of(Version { id: @request_ids[i], revision: @request(i).revision })
}

fn Desk.card(self, piece: Int) -> Card {
  Card(@db, @specimen_ids[piece], specimens.find(@db, @specimen_ids[piece]))
}

fn Desk.choice(self, i: Int, piece: Int) -> Seen<Choice> {
  card = @card(piece)
  Seen.of(Choice { request: @seen(i).value, specimen_id: card.id, preciousness: card.preciousness })
}

fn Desk.offered(self, i: Int) -> List<Card> {
  moving.rank_others(@db, @request_ids[i], @request(i)).able
}

// A piece that Move offers is seen as it's shown there.
fn Desk.move_choice(self, i: Int, piece: Int) -> Seen<Choice> {
  if @request(i).stage is :approved
      and @offered(i).first_where(it => it.id == @specimen_ids[piece]) is some(card) {
    return Seen.of(Choice { ..@choice(i, piece).value, preciousness: card.preciousness })
  }

  @choice(i, piece)
}

fn Desk.batch(self, study: Int, samples: [Int]) -> Seen<Batch> {
  Seen.of(Batch { id: @study_ids[study], samples: samples.map(i => copy @seen(i).value) })
}

fn Desk.plan(self, study: Int, changes: List<Pick> = []) -> List<PlanRow> {
  curator = access.writer(saved_state.fake_tx("curator", Moment.epoch(), Role.curator.rank()))
  planning.draw_up(@db, curator, @study_ids[study], changes)
}

// Changes the plan to `choices` and approves it. It has to turn out as it was shown.
fn Desk.approve_plan(edit self, edit tx: Tx, model: Model, study: Int, choices: [(Int, Int)]) {
  changes = model.undecided(study).map(i => Pick {
    request_id: @request_ids[i],
    specimen_id: choices.first_where(it => it.0 == i).map(it => copy @specimen_ids[it.1]),
  })

  rows = @plan(study, changes: changes)
  seen = rows.filter_map(row => {
    card = try row.turn.card
    Choice { request: row.version, specimen_id: card.id, preciousness: card.preciousness }
  })

  planning.approve(edit @db, edit tx, @study_ids[study], seen)
  for row in rows {
    expect (@db.requests.get(row.request.id)?.stage == :with_chair) == row.turn.needs_chair
  }
}

fn Desk.apply(edit self, edit tx: Tx, model: Model, action: Action) {
  if action is :approve_plan(study, choices) {
    return @approve_plan(edit tx, model, study, choices)
  }

  shown = copy self
  edit db = @db
  match action {
    :add(label) =>
      @specimen_ids.push(specimens.add(edit db, edit tx, details_of(model.pieces.size, label)))
    :correct(piece, label) => {
      change = Edit.of(details_of(piece, model.pieces[piece].label), details_of(piece, label))
      _ = specimens.update(edit db, edit tx, @specimen_ids[piece], change)
    }
    :remove(piece) => specimens.remove(edit db, edit tx, Seen.of(shown.card(piece)))
    :ask(group, amount) => @request_ids.push(
      asking.ask(edit db, edit tx, group.species_id, group.part, none, particulars_for(amount))
    )
    :amend(i, amount) => {
      change = Edit.of(particulars_for(model.samples[i].amount), particulars_for(amount))
      _ = asking.amend(edit db, edit tx, @request_ids[i], change)
    }
    :approve(i, piece) => approving.approve(edit db, edit tx, shown.choice(i, piece))
    :sign(i) => approving.sign(edit db, edit tx, shown.choice(i, model.samples[i].piece else 0))
    :move_to(i, piece) => moving.move(edit db, edit tx, shown.move_choice(i, piece), "Glued.")
    :cut(i, taken) => closing.record_cut(edit db, edit tx, shown.seen(i), Grams(taken))
    :withdraw(i) => closing.withdraw(edit db, edit tx, shown.seen(i))
    :send_back(i) | :refuse(i) => closing.reopen(edit db, edit tx, shown.seen(i), "Think again.")
    :decline(i) => closing.decline(edit db, edit tx, shown.seen(i), "No.")
    :ask_study(needs) => {
      lines = needs.map(need => study_asking.Line {
        id: 0,
        species_id: need.group.species_id,
        part: need.group.part,
        samples: need.samples,
        amount: Grams(need.amount),
      })

      asked = NewStudy { lines, title: "Diet", purpose: "Isotopes" }
      @study_ids.push(study_asking.ask(edit db, edit tx, asked))
      @request_ids = db.requests.all().keys()
    }
    :approve_plan(_, _) => never
    :withdraw_study(study) => {
      open = model.samples_of(study).filter(i => model.allows(:withdraw(i)))
      study_closing.withdraw(edit db, edit tx, shown.batch(study, open))
    }
    :decline_study(study) =>
      study_closing.decline(edit db, edit tx, shown.batch(study, model.undecided(study)), "No.")
  }
}

// ## Both together

// `given_up` has the pieces that the chair has agreed to lose since their group last had a spare,
// and `known` has the group's samples that were already approved then, and still are.
data World {
  desk: Desk = Desk {},
  model: Model = Model {},
  given_up: List<Int> = [],
  known: List<Int> = [],
}

fn world_after(actions: [Action]) -> World {
  var world = World {}
  for id in ["dodo", "auk"] {
    world.desk.db.species.put(id, Species { scientific_name: id, common_name: "" })
  }

  for action in actions { world.make(action) }
  world
}

fn Model.actor(self, action: Action) -> Role {
  match action {
    :ask(_, _) | :amend(_, _) | :withdraw(_) | :ask_study(_) | :withdraw_study(_) => :researcher
    :sign(_) | :refuse(_) => :chair
    :decline(i) if @samples[i].stage is :with_chair => :chair
    else => :curator
  }
}

// Makes one change as the store would, so a refusal saves nothing.
fn World.make(edit self, action: Action) {
  role = @model.actor(action)
  var desk = copy @desk
  var tx = saved_state.fake_tx(role.name, Moment.epoch() + 1s * @model.clock, role.rank())
  desk.apply(edit tx, @model, action) catch _ {
    expect not @model.allows(action)
    return
  }

  saved_state.run_rules(@desk.db, desk.db, edit tx)
  expect @model.allows(action) and tx.broken_rule is none
  if action is :sign(i) and @model.untouched(@model.samples[i].group).size == 1 {
    group = @model.samples[i].group
    if @model.samples[i].piece == @model.untouched(group)[0] { @give_up(group) }
  }

  if action is :cut(i, _) { @check_cut_is_harmless(i) }
  if action is :move_to(i, _) {
    @known.retain(other => other != i)
    expect @desk.offered(i).map(card => copy card.id)
      == @model.others_for(i)
        .sorted_by(piece => @model.rank(piece))
        .map(piece => copy @desk.specimen_ids[piece])
  }

  @desk = desk
  @model.apply(action)
  @compare()
  for group in Group.all { @check_no_harm(group) }
}

fn World.give_up(edit self, group: Group) {
  @given_up += @model.intact(group)
  for i, sample in @model.samples {
    if sample.stage is :approved and sample.group == group { @known.push(i) }
  }
}

// This is a harm too: one of the last intact pieces goes to a study that the chair never saw.
fn World.check_cut_is_harmless(self, i: Int) {
  sample = @model.samples[i]
  if @model.intact(sample.group).any(piece => sample.piece == piece) {
    expect sample.is_signed or @known.has(i) or not @model.untouched(sample.group).is_empty()
  }
}

// This is the harm: a group will have no intact piece left, and the chair never agreed to lose one
// of them. They did if they signed for it, or if they saw it as intact when they signed for the
// last.
fn World.check_no_harm(edit self, group: Group) {
  if @model.untouched(group).is_empty() {
    expect @model.intact(group).all(piece => @model.is_signed_for(piece) or @given_up.has(piece))
  } else {
    members = @model.members(group)
    @given_up.retain(piece => not members.has(piece))
    @known.retain(i => @model.samples[i].group != group)
  }

  @known.retain(i => @model.samples[i].stage is :approved)
}

fn World.compare(self) {
  for i, sample in @model.samples {
    request = @desk.request(i)
    expect (request.stage, request.amount, request.is_signed())
      == (sample.stage, Grams(sample.amount), sample.is_signed)
    expect request.approval?.specimen_id
      == sample.piece.map(piece => copy @desk.specimen_ids[piece])
    expect waiting.must_wait(@desk.db, request) == @model.waits(sample)
  }

  for i, piece in @model.pieces {
    found = @desk.db.specimens.get(@desk.specimen_ids[i])
    expect (found is not none) == piece.is_listed
    saved = found else continue
    available = @model.available(i, piece.label)
    expect available >= 0 and saved.available() == Grams(available)
    expect saved.weight == Grams(piece.label.weight) and saved.condition == piece.label.condition
  }

  for study in 0..@model.studies {
    if @model.undecided(study).is_empty() { continue }
    expect @desk.plan(study).filter_map(row => (copy row.request.id, copy try row.turn.card?.id))
      == @model.suggested(study)
        .map(((i, piece)) => (copy @desk.request_ids[i], copy @desk.specimen_ids[piece]))
  }

  listed = @desk.db.notable_changes.all().values()
  expect listed.size == @model.lines.size
  for i, line in @model.lines {
    expect listed[i].specimen_id == @desk.specimen_ids[line.piece]
    expect listed[i].species.scientific_name == line.group.species_id
    expect (listed[i].part, listed[i].leaves_no_spare) == (line.group.part, line.leaves_no_spare)
  }
}

// ## Random series

// Most actions go to one group and to the newest samples, so that they run into one another.
fn random_action(model: Model, edit dice: random.Rng) -> Action {
  listed = Group.all.flat_map(group => model.members(group))
  open = positions(model.samples.size).filter(i => model.allows(:withdraw(i)))
  group: Group = if dice.below(3) > 0 { :dodo_bones } else { Group.all[dice.below(3)] }
  condition: Condition = if dice.below(2) == 0 { :intact } else { Condition.all[dice.below(3)] }
  label = Label { group, condition, weight: 7 + dice.below(8), reserve: 4 + dice.below(5) }
  if listed.is_empty() { return :add(label) }

  (piece, amount) = (listed[dice.below(listed.size)], 1 + dice.below(3))
  match dice.below(20) {
    0 => :add(label)
    1 | 2 => :correct(piece, label)
    3 => :remove(piece)
    4 if model.samples.size > 0 =>
      any_step(dice.below(model.samples.size), piece, amount)[dice.below(9)]
    roll if roll < 8 or open.is_empty() => :ask(model.pieces[piece].label.group, amount)
    else => likely_step(model, edit dice, open[dice.below(open.size)], piece, amount)
  }
}

fn any_step(i: Int, piece: Int, amount: Int) -> List<Action> {
  [
    :amend(i, amount),
    :approve(i, piece),
    :sign(i),
    :move_to(i, piece),
    :cut(i, amount),
    :withdraw(i),
    :send_back(i),
    :refuse(i),
    :decline(i),
  ]
}

fn likely_step(model: Model, edit dice: random.Rng, i: Int, piece: Int, amount: Int) -> Action {
  sample = model.samples[i]
  intact = model.intact(sample.group)
  if model.refusals.last_where(it => it.0 == i) is some((_, refused))
      and model.pieces[refused].is_listed
      and sample.stage is :submitted
      and dice.below(2) == 0 {
    return :approve(i, refused)
  }

  match (sample.stage, dice.below(4)) {
    (:submitted, 0 | 1) if intact.size > 0 => :approve(i, intact[dice.below(intact.size)])
    (:submitted, 0..=2) => :approve(i, piece)
    (:with_chair, 0..=2) => if dice.below(4) == 0 { :refuse(i) } else { :sign(i) }
    (:approved, 0 | 1) if sample.is_signed => :cut(i, sample.amount)
    (:approved, 2) if dice.below(2) == 0 => {
      members = model.members(sample.group)
      :move_to(i, members[dice.below(members.size)])
    }
    else => any_step(i, piece, amount)[dice.below(9)]
  }
}

test "the desk agrees with a plain model, and never loses the last intact bone unsigned" (
  seed: u32,
) {
  groups: [Group] = [:dodo_bones, :dodo_bones, :dodo_bones, :dodo_teeth, :auk_bones]
  var world = world_after(groups.map(group => Action.add(Label { group }))), dice = random.new(seed)
  for _ in 0..120 { world.make(random_action(world.model, edit dice)) }
}

// A plan is mostly the suggested one, with some samples left out or given any piece of their group.
fn random_study_action(model: Model, edit dice: random.Rng) -> Action {
  open = positions(model.studies).filter(study => model.allows(:withdraw_study(study)))
  if open.is_empty() or dice.below(5) == 0 {
    return :ask_study(List.filled_by(1 + dice.below(2), i => Need {
      group: if i == 0 { :dodo_bones } else { Group.all[dice.below(3)] },
      samples: if i == 0 { 1 + dice.below(4) } else { 1 },
      amount: 1 + dice.below(2),
    }))
  }

  study = open[dice.below(open.size)]
  match dice.below(8) {
    0 => return :decline_study(study)
    1 | 2 => return :withdraw_study(study)
    else => {}
  }

  var choices = List<(Int, Int)>()
  suggested = model.suggested(study)
  for i in model.undecided(study) {
    pieces = model.members(model.samples[i].group)
    match dice.below(6) {
      0 => {}
      1 | 2 if not pieces.is_empty() => choices.push((i, pieces[dice.below(pieces.size)]))
      else => choices += suggested.filter(it => it.0 == i)
    }
  }

  :approve_plan(study, choices)
}

test "the desk agrees with the model when studies are mixed with single requests" (seed: u32) {
  set_time_limit(2m)
  groups: [Group] = [:dodo_bones, :dodo_bones, :dodo_bones, :dodo_bones, :dodo_teeth, :auk_bones]
  var world = world_after(groups.map(group => Action.add(Label { group }))), dice = random.new(seed)
  for _ in 0..80 {
    is_on_study = dice.below(3) == 0
    world.make(
      if is_on_study {
        random_study_action(world.model, edit dice)
      } else {
        random_action(world.model, edit dice)
      }
    )
  }
}

// ## Every short series
// Random series seldom stay near a signed cut, which is where rule 3 is hardest to keep.

// Each item is one turn. A new request is approved in the turn that asks for it.
fn next_turns(model: Model) -> List<List<Action>> {
  var turns: List<List<Action>> = [[:add(Label {})]]
  for piece in model.members(:dodo_bones) {
    label = model.pieces[piece].label
    condition: Condition = if label.condition is :intact { :broken } else { :intact }
    turns.push([:ask(:dodo_bones, 1), :approve(model.samples.size, piece)])
    turns.push([:correct(piece, Label { ..label, condition })])
    turns.push([:remove(piece)])
  }

  for i in 0..model.samples.size {
    for action in [Action.sign(i), :cut(i, 1), :withdraw(i)] { turns.push([action]) }
    for piece in model.members(:dodo_bones) { turns.push([:move_to(i, piece)]) }
  }

  turns.filter(turn => model.allows(turn[0]))
}

fn explore(world: World, turns_left: Int) {
  if turns_left == 0 { return }
  for turn in next_turns(world.model) {
    var next = copy world
    for action in turn { next.make(action) }
    explore(next, turns_left - 1)
  }
}

test "the desk agrees with the model on any four turns after the chair signs for the last bone" {
  set_time_limit(5m)
  bones = each(1, 2, 3)
  var world = world_after([])
  for _ in 0..bones { world.make(:add(Label {})) }
  for i in 0..bones {
    world.make(:ask(:dodo_bones, 1))
    world.make(:approve(i, i))
  }

  world.make(:sign(bones - 1))
  expect world.model.is_signed_for(bones - 1)
  explore(world, 4)
}

// ## Rows that the model doesn't make

// Two of three intact bones are due to be cut.
const two_promised: List<Action> = [
  :add(Label {}), :add(Label {}), :add(Label {}),
  :ask(:dodo_bones, 1), :approve(0, 0), :ask(:dodo_bones, 1), :approve(1, 1),
]

// Alters the first two approvals, takes a curator's action, and returns their stages.
fn World.stages_after(self, action: Action, alter: fn(edit Approval)) -> List<Stage> {
  var desk = copy @desk
  for id in @desk.request_ids[..2] {
    _ = desk.db.requests.update(id, request => {
      if edit request.approval is some(approval) { alter(edit approval) }
    })
  }

  before = copy desk.db
  var tx = saved_state.fake_tx("curator", Moment.epoch() + 1h, Role.curator.rank())
  desk.apply(edit tx, @model, action)
  saved_state.run_rules(before, desk.db, edit tx)
  expect tx.broken_rule is none
  [desk.request(0).stage, desk.request(1).stage]
}

test "of two bones that were chosen at the same moment, just one goes to the chair" {
  stages = world_after(two_promised).stages_after(:remove(2), it => { it.at = Moment.epoch() })
  expect stages.has(:approved) and stages.has(:with_chair)
}

test "if an earlier release didn't note which approvals stand, the next edit asks the chair again" {
  world = world_after(two_promised + [:ask(:dodo_bones, 1), :approve(2, 2), :sign(2), :cut(2, 1)])
  reweigh = Action.correct(0, Label { weight: 11 })
  expect world.stages_after(reweigh, _ => {}) == [:approved, :approved]
  expect world.stages_after(reweigh, it => { it.stands = false }) == [:approved, :with_chair]
}

test "an approval that an earlier release left unagreed waits for none, until it's chosen again" {
  var world =
    world_after(two_promised + [:ask(:dodo_bones, 1), :approve(2, 2), :sign(2), :cut(2, 1)])
  set_stands(edit world.desk.db, world.desk.request_ids[0], false)
  world.model.samples[0].stands = false
  expect waiting.must_wait(world.desk.db, world.desk.request(0))
  expect waiting.can_go_first(world.desk.db, world.desk.specimen_ids[0]).is_empty()

  for action in [Action.cut(0, 1), :send_back(0), :approve(0, 0), :sign(0), :cut(0, 1)] {
    world.make(action)
  }

  expect world.desk.request(0).stage is :cut and world.desk.request(0).is_signed()
}
