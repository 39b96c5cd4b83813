// The ways in which a request ends, or goes back to the curator.
import calls { Seen }
import server/backend { Tx }
import ../share/grams { Amount }
import ../share/terms { reference, Stage }
import ./access { Step }
import ./catalog { Note, Specimen }
import ./books
import ./consent
import ./consent_proofs
import ./ledger
import ./notices
import ./requests { Version }
import ./safeguard
import ./sampling { Message, Request }
import ./specimens
import ./state { State }

// `taken` is what was really cut. If that's less than was approved, the rest is free again.
export mutation record_cut(
  edit db: State,
  edit tx: Tx,
  seen: Seen<Version>,
  taken: Amount,
  note: Note = "",
) {
  claim if succeeds and books.are_right(old db) {
    books.are_right(db) and consent.is_kept(old db, db)
  }

  (id, request) = (seen.value.id, as_seen(db, tx, seen, :record_cut))
  if taken > request.amount {
    fail calls.invalid("Only {grams.text(request.amount)} was approved.", field: "taken")
  }

  cut(edit db, id, request, taken)
  specimen = specimens.find(db, request.specimen_id())
  summary = "Cut {grams.text(taken)} from {specimen.number}"
  ledger.record(edit db, edit tx, id, :step(summary, note))
  notices.tell_of_step(db, edit tx, id)
  specimens.log(
    edit db,
    edit tx,
    request.specimen_id(),
    "Cut {grams.text(taken)} for {reference(request.number)}",
  )
}

fn cut(edit db: State, id: Str, request: Request, taken: Amount) {
  proved require db.requests.row(id) == request and request.stage is :approved
  claim if succeeds and books.are_right(old db) {
    books.are_right(db) and consent.is_kept(old db, db)
  }

  specimen_id = request.specimen_id()
  ledger.save(edit db, id, Request { ..request, stage: :cut, taken })
  db.specimens.put(specimen_id, after_cut(specimens.find(db, specimen_id), taken))
  prove if books.are_right(old db) { books.are_right(db) }
  proof if books.are_right(old db) { consent_proofs.cut_keeps_consent(old db, db, id, request) }
}

fn after_cut(specimen: Specimen, taken: Amount) -> Specimen {
  condition = if specimen.condition is :intact { :broken } else { specimen.condition }
  Specimen { ..specimen, weight: specimen.weight - taken, condition }
}

export mutation decline(edit db: State, edit tx: Tx, seen: Seen<Version>, note: Message) {
  claim if succeeds and books.are_right(old db) {
    books.are_right(db) and consent.is_kept(old db, db)
  }

  release(edit db, edit tx, seen.value.id, as_seen(db, tx, seen, :decline), :declined)
  ledger.record(edit db, edit tx, seen.value.id, :step("Declined the request", note))
  notices.tell_of_step(db, edit tx, seen.value.id)
}

// Takes back a choice of specimen, with any signature for it, so that a curator can choose again.
// If it's the chair who does so, that specimen needs their signature from then on.
export mutation reopen(edit db: State, edit tx: Tx, seen: Seen<Version>, note: Message) {
  claim if succeeds and books.are_right(old db) {
    books.are_right(db) and consent.is_kept(old db, db)
  }

  (request, is_refusal) = (as_seen(db, tx, seen, :reopen), access.writer(tx).has(:sign))
  release(edit db, edit tx, seen.value.id, request, :submitted, is_refusal: is_refusal)
  ledger.record(edit db, edit tx, seen.value.id, :step("Sent it back for another choice", note))
  notices.tell_of_step(db, edit tx, seen.value.id)
}

export mutation withdraw(edit db: State, edit tx: Tx, seen: Seen<Version>, note: Note = "") {
  claim if succeeds and books.are_right(old db) {
    books.are_right(db) and consent.is_kept(old db, db)
  }

  (id, request) = (seen.value.id, as_seen(db, tx, seen, :withdraw))
  release(edit db, edit tx, id, request, :withdrawn)
  ledger.record(edit db, edit tx, id, :step("Withdrew the request", note))
  notices.tell_of_withdrawal(edit tx, id, request)
}

// Returns the request, if the caller may take this step and has seen it as it is now.
fn as_seen(db: State, tx: Tx, seen: Seen<Version>, step: Step) -> Request {
  request = access.request_for(db, access.writer(tx), seen.value.id, step)
  seen.check_unchanged(Version { id: seen.value.id, revision: request.revision })
  request
}

// Frees whatever was set aside for a request.
pub fn release(
  edit db: State,
  edit tx: Tx,
  id: Str,
  request: Request,
  stage: Stage,
  is_refusal: Bool = false,
) {
  proved require db.requests.row(id) == request
  claim if books.are_right(old db) {
    books.are_right(db)
      and consent.is_kept(old db, db)
      and consent_proofs.gives_up_nothing(old db, db)
  }

  outlook = safeguard.outlook(db, request.kind)
  var freed = Request { ..request, stage, approval: none }
  if is_refusal { freed.refused_ids.push(request.specimen_id()) }
  ledger.save(edit db, id, freed)
  prove consent_proofs.is_kept_apart_from(old db, db, request.kind)
  spec released = db
  safeguard.keep_last_intact(edit db, edit tx, request.kind, outlook)
  proof if books.are_right(old db) {
    consent_proofs.freeing_gives_up_nothing(old db, released, db, request.kind)
    consent_proofs.whole_keeps_consent(old db, db)
  }
}
