// An approval that didn't need the chair can come to need them. The other intact specimen may
// break, or the signed request that let it count its specimen as already cut may be withdrawn. The
// museum would then lose its last intact example with nobody having signed.
import server/backend { Tx }
import ./books
import ./catalog { Kind }
import ./consent
import ./consent_proofs { came_to_stand, has_same_labels, is_approved_on_intact }
import ./ledger
import ./sampling { Request }
import ./state { State }

// Whether approved samples would leave no intact example of this kind, and the chair has signed for
// none of them.
pub fn is_at_risk(db: State, kind: Kind) -> Bool {
  claim if books.promises_add_up(db) { result == consent.is_at_risk(db, kind) }
  claim if result {
    every id: Text {
      if consent.is_intact(db, kind, id) { not consent.is_signed_for(db, id) }
    }
  }

  proof books.promised_means_approved(db)
  for _spare in db.specimens.all_with_key(it => it.staying_intact, kind.key()) { return false }
  doomed = due_to_be_cut(db, kind)
  not doomed.is_empty()
    and not doomed.any(id => approved_from(db, id).any(((_, request)) => request.is_signed()))
}

// Call this after a cut, with what `is_at_risk` gave before it. A cut only puts a kind at risk if
// the chair signed for that specimen, and so agreed to the approvals that had been made by then.
pub fn let_approvals_stand(edit db: State, kind: Kind, was_at_risk: Bool) {
  claim identical(db, State { ..old db, requests: db.requests })
  claim every id: Text {
    db.requests.row(id) == (old db).requests.row(id) or came_to_stand(old db, db, kind, id)
  }

  claim if books.promises_add_up(old db) {
    books.promises_add_up(db)
      and if consent.is_at_risk(old db, kind) and not was_at_risk {
        consent_proofs.lets_stand(old db, db, kind)
      } else {
        identical(db, old db)
      }
  }

  if was_at_risk or not is_at_risk(db, kind) { return }

  proof books.promised_means_approved(db)
  ids = approved_on_intact(db, kind)
  for done, id in ids {
    invariant if books.promises_add_up(old db) { books.promises_add_up(db) }
    invariant every other: Text {
      db.requests.row(other) == (old db).requests.row(other)
        or came_to_stand(old db, db, kind, other)
    }

    invariant every i in 0..done { came_to_stand(old db, db, kind, ids[i]) }

    ledger.let_stand(edit db, id)
  }
}

fn approved_on_intact(db: State, kind: Kind) -> List<Text> {
  claim every id in result { is_approved_on_intact(db, kind, id) }
  claim every id: Text {
    if is_approved_on_intact(db, kind, id) { result.has(id) }
  }

  due = due_to_be_cut(db, kind)
  var ids = List<Text>()
  for done, specimen_id in due {
    invariant every id in ids { is_approved_on_intact(db, kind, id) }
    invariant every i in 0..done {
      every id: Text {
        if books.is_approved_from(db, id, due[i]) { ids.has(id) }
      }
    }

    ids += approved_from(db, specimen_id).map(((id, _)) => id)
  }

  ids
}

// Call this after a withdrawal or an edit, with what `is_at_risk` gave before it. That's only true
// between a signed cut and the next spare or signature, which is how long approvals stand.
pub fn keep_last_intact(edit db: State, edit tx: Tx, kind: Kind, was_at_risk: Bool) {
  claim if books.are_right(old db) { books.are_right(db) }
  claim if books.are_right(old db) {
    every other: Kind {
      if consent.is_at_risk(db, other) { consent.is_at_risk(old db, other) }
    }
  }

  claim if books.are_right(old db) { consent.none_is_newly_lost(old db, db) }
  claim if books.are_right(old db) and consent.is_at_risk(db, kind) {
    was_at_risk and every id: Text {
      if consent.is_intact(db, kind, id) { consent.has_standing_approval(db, id) }
    }
  }

  claim every id: Text {
    db.requests.row(id)?.approval == (old db).requests.row(id)?.approval
  }

  claim has_same_labels(old db, db)

  // Sending every approval back would keep the rule too.
  claim if books.are_right(old db) and not consent.is_at_risk(old db, kind) {
    identical(db, old db)
  }

  proof books.promised_means_approved(db)
  if not is_at_risk(db, kind) { return }

  // The specimen that was chosen last is the one that would have needed the signature.
  unagreed =
    due_to_be_cut(db, kind).filter(id => not (was_at_risk and has_standing_approval(db, id)))
  specimen_id = unagreed.max_by(id => first_approval(db, id)) else return
  send_to_chair(edit db, edit tx, specimen_id)
  prove consent.is_intact(db, kind, specimen_id) and not books.has_approval(db, specimen_id)
}

fn send_to_chair(edit db: State, edit tx: Tx, specimen_id: Str) {
  claim if books.are_right(old db) { books.are_right(db) }
  claim every id: Text {
    every from: Text {
      books.is_approved_from(db, id, from)
        == (from != specimen_id and books.is_approved_from(old db, id, from))
    }
  }

  claim every id: Text {
    db.requests.row(id)?.approval == (old db).requests.row(id)?.approval
  }

  claim has_same_labels(old db, db)

  approved = approved_from(db, specimen_id)
  for done, (id, request) in approved {
    invariant if books.promises_add_up(old db) { books.promises_add_up(db) }
    invariant has_same_labels(old db, db)
    invariant every other: Text {
      db.requests.row(other) == (old db).requests.row(other)
        or (books.is_approved_from(old db, other, specimen_id)
          and db.requests.row(other)?.stage == :with_chair
          and db.requests.row(other)?.approval == (old db).requests.row(other)?.approval)
    }

    invariant every i in 0..done { db.requests.row(approved[i].0)?.stage == :with_chair }

    ledger.save(edit db, id, Request { ..request, stage: :with_chair })
    ledger.announce(
      edit db,
      edit tx,
      id,
      "Its specimen is now the last intact example, so the chair has to sign",
    )
  }
}

pub fn has_standing_approval(db: State, specimen_id: Str) -> Bool {
  claim result == consent.has_standing_approval(db, specimen_id)

  approved_from(db, specimen_id).any(((_, request)) => request.approval?.stands == true)
}

pub fn due_to_be_cut(db: State, kind: Kind) -> List<Text> {
  claim every id: Text {
    result.has(id) == (consent.is_intact(db, kind, id) and books.promised(db, id) > 0)
  }

  specimens = db.specimens.all_with_key(it => it.kind, kind.key()).to_list()
  specimens.filter(((_, it)) => it.condition is :intact and it.promised > 0).map(((id, _)) => id)
}

fn approved_from(db: State, specimen_id: Str) -> List<(Text, Request)> {
  claim every (id, request) in result {
    db.requests.row(id) == request and books.is_approved_from(db, id, specimen_id)
  }

  claim every id: Text {
    if books.is_approved_from(db, id, specimen_id) {
      any (found, _) in result { found == id }
    }
  }

  chosen_for = db.requests.all_with_key(it => it.specimen, specimen_id).to_list()
  chosen_for.filter(((_, request)) => request.stage is :approved)
}

fn first_approval(db: State, specimen_id: Str) -> Moment {
  approved_from(db, specimen_id).filter_map(((_, request)) => request.approval?.at).min()
    else Moment.epoch()
}
