// The ways in which a study's samples end together.
import calls { Seen }
import server/backend { Tx }
import ../share/terms { Stage }
import ./access { StudyStep }
import ./books
import ./catalog { Kind, Note }
import ./consent
import ./consent_proofs
import ./ledger
import ./notices
import ./safeguard
import ./sampling { Message, Request }
import ./state { State }
import ./studies { Batch }
import ./study_proofs

// Declines the samples that are with the curator.
export mutation decline(edit db: State, edit tx: Tx, seen: Seen<Batch>, note: Message) {
  close(edit db, edit tx, seen, :decide, "Declined the request", note)
}

// Withdraws the samples that are open.
export mutation withdraw(edit db: State, edit tx: Tx, seen: Seen<Batch>, note: Note = "") {
  close(edit db, edit tx, seen, :withdraw, "Withdrew the request", note)
}

fn close(edit db: State, edit tx: Tx, seen: Seen<Batch>, step: StudyStep, summary: Str, note: Str) {
  proved require step != :reword
  claim if succeeds and books.are_right(old db) {
    books.are_right(db) and consent.is_kept(old db, db)
  }

  (viewer, id) = (access.writer(tx), seen.value.id)
  samples = access.samples_for(db, viewer, id, step)
  seen.check_unchanged(Batch(id, samples))
  sample_ids = samples.map(((sample_id, _)) => sample_id)
  for kind in Set.of(samples.map(((_, request)) => request.kind)) {
    invariant study_proofs.only_ends(old db, db, viewer)
    invariant if books.are_right(old db) {
      books.are_right(db) and consent_proofs.gives_up_nothing(old db, db)
    }

    spec so_far = db
    release_kind(edit db, edit tx, sample_ids, kind, step)
    proof if books.are_right(old db) { consent_proofs.parts_add_up(old db, so_far, db) }
  }

  proof if books.are_right(old db) { consent_proofs.whole_keeps_consent(old db, db) }
  for sample_id in sample_ids {
    ledger.record(edit db, edit tx, sample_id, :step(summary, note))
  }

  (study, closed) = (access.study(db, viewer, id), samples.map(((_, request)) => request))
  notices.tell_of_study(edit tx, id, study, [last_stage(step)], closed: closed)
}

fn last_stage(step: StudyStep) -> Stage {
  if step is :withdraw { :withdrawn } else { :declined }
}

// The safeguard only looks once all of a kind's samples are freed. Halfway, it could send someone
// else's request to the chair for want of a spare that the next sample gives back.
fn release_kind(edit db: State, edit tx: Tx, sample_ids: [Text], kind: Kind, step: StudyStep) {
  proved require step != :reword
  claim if succeeds { study_proofs.only_ends(old db, db, access.writer(old tx)) }
  claim if succeeds and books.are_right(old db) {
    books.are_right(db) and consent_proofs.gives_up_nothing(old db, db)
  }

  outlook = safeguard.outlook(db, kind)
  for id in sample_ids {
    invariant if books.promises_add_up(old db) { books.promises_add_up(db) }
    invariant consent_proofs.only_closes(old db, db, kind)
    invariant study_proofs.only_ends(old db, db, access.writer(tx))

    if db.requests.get(id)?.kind != kind { continue }
    request = access.request_for(db, access.writer(tx), id, step.on_sample)
    ledger.save(edit db, id, Request { ..request, stage: last_stage(step), approval: none })
  }

  proof if books.are_right(old db) { consent_proofs.effect_of_closing(old db, db, kind) }
  spec freed = db
  safeguard.keep_last_intact(edit db, edit tx, kind, outlook)
  proof if books.are_right(old db) {
    consent_proofs.freeing_gives_up_nothing(old db, freed, db, kind)
  }
}
