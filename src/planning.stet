// A curator decides a whole study by a plan, which has a specimen for each sample.
import calls
import server/backend { Tx, User }
import ../share/chair
import ../share/grams { Amount }
import ../share/terms { Part, reference }
import ./access { Viewer }
import ./approving { Choice }
import ./books
import ./cards { Card }
import ./catalog { Kind, Note }
import ./consent
import ./consent_proofs
import ./holding
import ./ledger
import ./notices
import ./ranking
import ./requests { Summary, Version }
import ./sampling { Request }
import ./specimens
import ./state { State }
import ./study_asking { SampleCount }
import ./study_proofs

// A specimen for a sample, or none to leave the sample out.
pub data Pick { request_id: Text, specimen_id: Text? }

// How a pick would turn out. `card` is its specimen as it will count once the earlier picks are
// approved, and `problem` is why it can't be made.
pub data Turn { card: Card? = none, needs_chair: Bool = false, problem: Text? = none }

pub data PlanRow { request: Summary, version: Version, was_refused: Bool, turn: Turn }

// The suggested plan with the curator's changes. It has a row for each sample that's with them.
export query plan(user: User, db: State, id: Text, changes: List<Pick>) -> List<PlanRow> {
  draw_up(db, access.viewer(user), id, changes)
}

pub fn draw_up(db: State, viewer: Viewer, id: Str, changes: [Pick]) -> List<PlanRow> {
  samples = access.samples_for(db, viewer, id, :decide)
  picks = with_changes(suggest(db, samples), changes)
  var rows = List<PlanRow>()
  for i, turn in turns(db, picks) {
    (sample_id, request) = samples[i]
    rows.push(PlanRow {
      request: Summary(db, viewer, sample_id, request),
      version: Version { id: sample_id, revision: request.revision },
      was_refused: was_refused(db, sample_id, turn),
      turn,
    })
  }

  rows
}

// Makes a curator's `picks` in the plan that they've seen, and lets in nobody else's changes. Each
// row keeps the version that was seen, so `approve` still refuses one that's outdated.
export query change(
  user: User,
  db: State,
  id: Text,
  seen: List<PlanRow>,
  picks: List<Pick>,
) -> List<PlanRow> {
  claim if succeeds {
    result.size == seen.size and every i in 0..seen.size {
      (result[i].request, result[i].version) == (seen[i].request, seen[i].version)
        and (result[i].turn.card?.id == seen[i].turn.card?.id
          or any pick in picks { pick.request_id == seen[i].request.id })
    }
  }

  viewer = access.viewer(user)
  _ = access.samples_for(db, viewer, id, :decide)
  check_one_each(access.samples(db, viewer, id), seen.map(row => row.request.id))
  was = seen.map(row => Pick { request_id: row.request.id, specimen_id: row.turn.card?.id })
  (before, after) = (turns(db, was), turns(db, with_changes(was, picks)))
  List.filled_by(seen.size, i => {
    row = seen[i]
    if picks.any(pick => pick.request_id == row.request.id) {
      PlanRow { ..row, was_refused: was_refused(db, row.request.id, after[i]), turn: after[i] }
    } else {
      PlanRow { ..row, turn: row.turn.following(before[i], after[i]) }
    }
  })
}

// A pick for one row can change how another turns out, from `before` to `after`. Where `before`
// isn't what the curator saw, someone else has changed that, so it stays as it was seen.
fn Turn.following(self, before: Turn, after: Turn) -> Turn {
  card = @card else return self
  preciousness =
    follow(some(card.preciousness), before.card?.preciousness, after.card?.preciousness)
  Turn {
    card: Card { ..card, preciousness: preciousness else card.preciousness },
    needs_chair: follow(@needs_chair, before.needs_chair, after.needs_chair),
    problem: follow(@problem, before.problem, after.problem),
  }
}

fn follow<T: Copy + Equal>(seen: T, before: T, after: T) -> T {
  if before == seen { after } else { seen }
}

fn with_changes(picks: [Pick], changes: [Pick]) -> List<Pick> {
  picks.map(pick => changes.last_where(it => it.request_id == pick.request_id) else pick)
}

fn was_refused(db: State, id: Str, turn: Turn) -> Bool {
  turn.card is some(card) and db.requests.get(id) is some(it) and it.refused_ids.has(card.id)
}

// What a plan would suggest for one line of a new study. There are fewer turns than samples if too
// few specimens can spare the amount.
export query preview(
  _: User,
  db: State,
  species_id: Text,
  part: Part,
  samples: SampleCount,
  amount: Amount?,
) -> List<Turn> {
  var found = List<Turn>()
  for best in ranking.able_of(db, Kind { species_id, part }, grams.or_least(amount)) {
    if found.size == samples { break }
    card = in_turn(db, best, found)
    found.push(Turn {
      card,
      needs_chair: chair.why_signs(card.preciousness, card.id, []) is not none,
    })
  }

  found
}

// Approving one specimen doesn't reorder the others, so each kind is only ranked once.
fn suggest(db: State, samples: [(Text, Request)]) -> List<Pick> {
  var rankings = Map<Kind, List<Card>>(), picks = List<Pick>()
  for (id, request) in samples {
    if not rankings.has(request.kind) {
      held_ids = holding.held_by_others(db, id, request)
      rankings[request.kind] = ranking.able_of(db, request.kind, grams.least_amount)
        .filter(card => not held_ids.has(card.id))
    }

    best = (rankings.get(request.kind) else never).first_where(card => {
      card.available >= request.amount
        and not request.refused_ids.has(card.id)
        and not picks.any(pick => pick.specimen_id == card.id)
    })

    picks.push(Pick { request_id: id, specimen_id: best?.id })
  }

  picks
}

// The picks have to be in request order.
fn turns(db: State, picks: [Pick]) -> List<Turn> {
  var found = List<Turn>()
  for pick in picks {
    turn = next_turn(db, pick, found) catch calls.CallError(e) { Turn { problem: e.message } }
    found.push(turn)
  }

  found
}

fn next_turn(db: State, pick: Pick, earlier: [Turn]) -> Turn {
  specimen_id = pick.specimen_id else return Turn {}
  request = db.requests.get(pick.request_id) else panic("a request is never removed")
  specimen = specimens.find(db, specimen_id)
  card = in_turn(db, Card(db, specimen_id, specimen), earlier)
  if earlier.any(turn => turn.card?.id == specimen_id) {
    return Turn { card, problem: "The plan already gives {card.number} to an earlier sample." }
  }

  needs_chair = chair.why_signs(card.preciousness, card.id, request.refused_ids) is not none
  approving.check_can_have(
    db, pick.request_id, request, specimen_id, specimen,
  ) catch calls.CallError(e) {
    return Turn { card, needs_chair, problem: e.message }
  }

  Turn { card, needs_chair }
}

// An intact specimen is the last, if the earlier turns take all the other spares of its kind. One
// that goes to the chair takes nothing yet.
fn in_turn(db: State, card: Card, earlier: [Turn]) -> Card {
  kind = Kind { species_id: card.species_id, part: card.part }
  taken = Set.of(earlier.filter_map(turn => {
    other = try turn.card
    is_taken = other.preciousness is :intact and not turn.needs_chair and other.id != card.id
    if is_taken and (other.species_id, other.part) == (card.species_id, card.part) {
      other.id
    } else {
      none
    }
  }))

  spares = db.specimens.count_by(it => it.staying_intact, kind.key()) - taken.size
  if card.preciousness is :intact and spares == 1 {
    Card { ..card, preciousness: :last_intact }
  } else {
    card
  }
}

// `choices` are as the curator saw them. If this fails partway, the store saves none of it.
export mutation approve(
  edit db: State,
  edit tx: Tx,
  id: Text,
  choices: List<Choice>,
  note: Note = "",
) {
  claim if succeeds {
    every choice in choices { is_made(db, choice) }
  }

  claim if succeeds and books.are_right(old db) {
    books.are_right(db) and consent.is_kept(old db, db)
  }

  viewer = access.writer(tx)
  _ = access.samples_for(db, viewer, id, :decide)
  ordered = in_request_order(access.samples(db, viewer, id), choices)
  check_as_seen(db, ordered)
  for done, choice in ordered {
    invariant every i in 0..done { is_made(db, ordered[i]) }
    invariant study_proofs.only_chooses(old db, db)
    invariant if books.are_right(old db) {
      books.are_right(db) and consent_proofs.gives_up_nothing(old db, db)
    }

    spec so_far = db
    summary = approving.choose(edit db, tx, choice.request.id, choice.specimen_id)
    proof if books.are_right(old db) { consent_proofs.parts_add_up(old db, so_far, db) }
    ledger.record(edit db, edit tx, choice.request.id, :step(summary, note))
  }

  proof if books.are_right(old db) { consent_proofs.whole_keeps_consent(old db, db) }
  stages = ordered.filter_map(choice => db.requests.get(choice.request.id)?.stage)
  notices.tell_of_study(edit tx, id, access.study(db, viewer, id), stages)
}

fn in_request_order(samples: [(Text, Request)], choices: [Choice]) -> List<Choice> {
  if choices.is_empty() {
    fail calls.invalid("Choose a specimen for at least one sample.")
  }

  check_one_each(samples, choices.map(choice => choice.request.id))
  choices.sorted_by(choice => choice.request.id)  // An id sorts after earlier ones.
}

fn check_one_each(samples: [(Text, Request)], request_ids: [Text]) {
  are_its_own = request_ids.all(wanted => samples.any(((id, _)) => id == wanted))
  if not are_its_own or samples.any(((id, _)) => request_ids.count(it => it == id) > 1) {
    fail calls.invalid("A plan can only have one choice for each of its study's samples.")
  }
}

spec fn is_made(db: State, choice: Choice) -> Bool {
  db.requests.row(choice.request.id) is some(request)
    and request.stage is :with_chair | :approved
    and request.approval?.specimen_id == choice.specimen_id
}

// Names every choice that can't be made, or that has changed since the curator saw it.
fn check_as_seen(db: State, choices: [Choice]) {
  picks = choices.map(it => Pick { request_id: it.request.id, specimen_id: it.specimen_id })
  var problems = List<Text>()
  for i, turn in turns(db, picks) {
    seen = choices[i]
    request = db.requests.get(seen.request.id) else panic("a request is never removed")
    name = reference(request.number)
    if request.revision != seen.request.revision {
      problems.push("{name} has changed since you saw it.")
    } else if turn.problem is some(problem) {
      problems.push("{name}: {problem}")
    } else if turn.card is some(card) and card.preciousness != seen.preciousness {
      problems.push("{name}: {card.number} now counts as “{card.preciousness.label}”.")
    }
  }

  if not problems.is_empty() {
    fail calls.invalid("Nothing was approved. {problems.join(" ")}")
  }
}
