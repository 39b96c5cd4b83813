// The ways in which a study's samples end together.
import calls { Seen }
import server/backend { Tx }
import ../share/terms { Stage }
import ./access { StudyStep }
import ./catalog { Kind, Note }
import ./ledger
import ./notices
import ./safeguard
import ./sampling { Message, Request }
import ./state { State }
import ./studies { Batch }

// Declines the samples that are with the curator.
export mutation decline(edit db: State, edit tx: Tx, seen: Seen<Batch>, note: Message) {
  close(edit db, edit tx, seen, :decide, "Declined the request", note)
}

// Withdraws the samples that are open.
export mutation withdraw(edit db: State, edit tx: Tx, seen: Seen<Batch>, note: Note = "") {
  close(edit db, edit tx, seen, :withdraw, "Withdrew the request", note)
}

fn close(edit db: State, edit tx: Tx, seen: Seen<Batch>, step: StudyStep, summary: Str, note: Str) {
  (viewer, id) = (access.writer(tx), seen.value.id)
  samples = access.samples_for(db, viewer, id, step)
  seen.check_unchanged(Batch(id, samples))
  sample_ids = samples.map(((sample_id, _)) => sample_id)
  for kind in Set.of(samples.map(((_, request)) => request.kind)) {
    release_kind(edit db, edit tx, sample_ids, kind, step)
  }

  for sample_id in sample_ids {
    ledger.record_without_mail(edit db, edit tx, sample_id, summary, message: note)
  }

  were_approved = samples.map(((_, request)) => request).filter(it => it.stage is :approved)
  study = access.study(db, viewer, id)
  notices.tell_of_study(edit tx, id, study, [last_stage(step)], were_approved: were_approved)
}

fn last_stage(step: StudyStep) -> Stage {
  if step is :withdraw { :withdrawn } else { :declined }
}

// The safeguard only looks once all of a kind's samples are freed. Halfway, it could send someone
// else's request to the chair for want of a spare that the next sample gives back.
fn release_kind(edit db: State, edit tx: Tx, sample_ids: [Text], kind: Kind, step: StudyStep) {
  outlook = safeguard.outlook(db, kind)
  for id in sample_ids {
    if db.requests.get(id)?.kind != kind { continue }
    request = access.request_for(db, access.writer(tx), id, step.on_sample)
    ledger.save(edit db, id, Request { ..request, stage: last_stage(step), approval: none })
  }

  safeguard.keep_last_intact(edit db, edit tx, kind, outlook)
}
