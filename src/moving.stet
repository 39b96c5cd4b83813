// A curator moves an approved request to another specimen. That's a sending back and an approval
// in one change, so it gets nothing past a reserve, a study or the chair that those two couldn't.
import calls { Seen }
import server/backend { Tx, User }
import ./access
import ./approving { Choice }
import ./books
import ./catalog { Kind }
import ./closing
import ./consent
import ./consent_proofs
import ./holding
import ./ledger
import ./notices
import ./ranking { Extent, Ranking }
import ./sampling { Message, Request }
import ./specimens
import ./state { State }

export query alternatives(user: User, db: State, id: Text, extent: Extent = :best) -> Ranking {
  request = access.request_for(db, access.viewer(user), id, :move)
  rank_others(db, id, request).cut_to(extent, request.preferred_id)
}

// Only other requests count as cut, so the specimens are ranked as if this one had been sent back.
pub fn rank_others(db: State, id: Str, request: Request) -> Ranking {
  var freed = copy db

  // allow(lost-edit): this is a dry run.
  ledger.save(edit freed, id, Request { ..request, stage: :submitted, approval: none })
  held_ids = holding.held_by_others(db, id, request)
  var ranked = ranking.for_kind(freed, request.kind, request.amount, held_ids: held_ids)
  ranked.leave_out(request.specimen_id())
  ranked
}

// If this fails after the old specimen is freed, the store saves none of it.
export mutation move(edit db: State, edit tx: Tx, seen: Seen<Choice>, note: Message) {
  claim if succeeds { is_moved(old db, db, seen.value, old tx.user_id) }
  claim if succeeds and books.are_right(old db) {
    books.are_right(db) and consent.is_kept(old db, db)
  }

  // This rules out the harm, which is that a move takes a kind's last spare.
  claim if succeeds and books.are_right(old db) {
    every kind: Kind {
      if consent.has_spare(old db, kind) { consent.has_spare(db, kind) }
    }
  }

  (id, specimen_id) = (seen.value.request.id, seen.value.specimen_id)
  request = access.request_for(db, access.writer(tx), id, :move)
  left = specimens.find(db, request.specimen_id())
  if specimen_id == request.specimen_id() {
    fail calls.invalid("This request is already approved from {left.number}.")
  }

  closing.release(edit db, edit tx, id, request, :submitted)
  spec freed = db
  prove db.requests.row(id) is some(it)
    and (it.number, it.amount, it.refused_ids)
      == (request.number, request.amount, request.refused_ids)
  check_needs_no_chair(db, request, specimen_id)
  specimen = approving.check_choice(db, seen, request, specimen_id)
  _ = approving.choose(edit db, tx, id, specimen_id)
  prove db.requests.row(id)?.stage == :approved
  proof if books.are_right(old db) {
    consent_proofs.parts_add_up(old db, freed, db)
    consent_proofs.whole_keeps_consent(old db, db)
  }

  summary = "Moved the sample from {left.number} to {specimen.number}"
  ledger.record(edit db, edit tx, id, :step(summary, note))
  notices.tell_of_move(edit tx, id, request)
}

// A moved request stays approved, so it can't wait for a signature.
fn check_needs_no_chair(db: State, request: Request, specimen_id: Str) {
  specimen = specimens.find(db, specimen_id)
  ground = approving.why_chair_signs(db, request, specimen_id, specimen) else return
  fail calls.invalid(
    "The chair has to sign for {specimen.number}, {ground.words()}. To use it, send the request back and choose it."
  )
}

// It was approved as the curator saw it, and is now their unsigned approval of another specimen.
spec fn is_moved(before: State, after: State, choice: Choice, curator_id: Text) -> Bool {
  was = before.requests.row(choice.request.id) else return false
  now = after.requests.row(choice.request.id) else return false
  approval = now.approval else return false
  (was.stage, now.stage) == (:approved, :approved)
    and was.revision == choice.request.revision
    and (now.number, now.amount) == (was.number, was.amount)
    and was.specimen_id() != choice.specimen_id
    and (approval.specimen_id, approval.curator_id) == (choice.specimen_id, curator_id)
    and approval.chair_id is none
    and not approval.stands
}
