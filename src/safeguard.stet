// An approval that didn't need the chair can come to need them. The other intact specimen may
// break, or the signed request that let it count its specimen as already cut may be withdrawn. The
// museum would then lose its last intact example with nobody having signed.
import server/backend { Tx }
import ./catalog { Kind }
import ./ledger
import ./sampling { Request }
import ./state { State }

// Whether approved samples would leave no intact example of this kind, and the chair has signed for
// none of them.
pub fn is_at_risk(db: State, kind: Kind) -> Bool {
  if db.specimens.count_by(it => it.staying_intact, kind.key()) > 0 { return false }
  doomed = due_to_be_cut(db, kind)
  not doomed.is_empty()
    and not doomed.any(id => approved_from(db, id).any(((_, request)) => request.is_signed()))
}

// Call this after a cut, with what `is_at_risk` gave before it. A cut only puts a kind at risk if
// the chair signed for that specimen, and so agreed to the approvals that had been made by then.
pub fn let_approvals_stand(edit db: State, kind: Kind, was_at_risk: Bool) {
  if was_at_risk or not is_at_risk(db, kind) { return }

  for specimen_id in due_to_be_cut(db, kind) {
    for (id, _) in approved_from(db, specimen_id) { ledger.let_stand(edit db, id) }
  }
}

// Call this after a withdrawal or an edit, with what `is_at_risk` gave before it. That's only true
// between a signed cut and the next spare or signature, which is how long approvals stand.
pub fn keep_last_intact(edit db: State, edit tx: Tx, kind: Kind, was_at_risk: Bool) {
  if not is_at_risk(db, kind) { return }

  // The specimen that was chosen last is the one that would have needed the signature.
  unagreed =
    due_to_be_cut(db, kind).filter(id => not (was_at_risk and has_standing_approval(db, id)))
  specimen_id = unagreed.max_by(id => first_approval(db, id)) else return
  for (id, request) in approved_from(db, specimen_id) {
    ledger.save(edit db, id, Request { ..request, stage: :with_chair })
    ledger.announce(
      edit db,
      edit tx,
      id,
      "Its specimen is now the last intact example, so the chair has to sign",
    )
  }
}

pub fn has_standing_approval(db: State, specimen_id: Str) -> Bool {
  approved_from(db, specimen_id).any(((_, request)) => request.approval?.stands == true)
}

pub fn due_to_be_cut(db: State, kind: Kind) -> List<Text> {
  specimens = db.specimens.all_with_key(it => it.kind, kind.key()).to_list()
  specimens.filter(((_, it)) => it.condition is :intact and it.promised > 0).map(((id, _)) => id)
}

fn approved_from(db: State, specimen_id: Str) -> List<(Text, Request)> {
  chosen_for = db.requests.all_with_key(it => it.specimen, specimen_id).to_list()
  chosen_for.filter(((_, request)) => request.stage is :approved)
}

fn first_approval(db: State, specimen_id: Str) -> Moment {
  approved_from(db, specimen_id).filter_map(((_, request)) => request.approval?.at).min()
    else Moment.epoch()
}
