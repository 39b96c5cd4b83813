// An approval that didn't need the chair can come to need them. The other intact specimen may
// break, or the signed request that let it count its specimen as already cut may be withdrawn, sent
// back or moved. The museum would then lose its last intact example with nobody having signed.
import server/backend { Tx }
import ../share/terms { Stage }
import ./books
import ./catalog { Kind }
import ./consent
import ./consent_proofs { has_same_labels, has_same_asks, is_reconsidered, is_unsigned_approval }
import ./ledger
import ./notices
import ./sampling { Approval, Request }
import ./state { State }

// What `keep_last_intact` needs to know of a kind before a change.
pub data Outlook { has_spare: Bool, is_at_risk: Bool }

pub fn outlook(db: State, kind: Kind) -> Outlook {
  claim if books.promises_add_up(db) {
    result.has_spare == consent.has_spare(db, kind)
      and result.is_at_risk == consent.is_at_risk(db, kind)
  }

  Outlook { has_spare: has_spare(db, kind), is_at_risk: is_at_risk(db, kind) }
}

pub fn has_spare(db: State, kind: Kind) -> Bool {
  claim if books.promises_add_up(db) { result == consent.has_spare(db, kind) }
  claim result == any id: Text {
    db.specimens.row(id) is some(specimen) and specimen.kind == kind and specimen.stays_intact()
  }

  proof books.promised_means_approved(db)
  for _spare in db.specimens.all_with_key(it => it.staying_intact, kind.key()) { return true }
  false
}

// Whether approved samples would leave no intact example of this kind, and the chair has signed for
// none of them.
pub fn is_at_risk(db: State, kind: Kind) -> Bool {
  claim if books.promises_add_up(db) { result == consent.is_at_risk(db, kind) }

  proof books.promised_means_approved(db)
  if has_spare(db, kind) { return false }
  doomed = due_to_be_cut(db, kind)
  not doomed.is_empty() and not doomed.any(id => is_signed_for(db, id))
}

// The specimens whose cuts would leave this kind no intact example, without the chair's agreement.
pub fn unagreed(db: State, kind: Kind) -> List<Text> {
  claim if books.promises_add_up(db) {
    every id: Text {
      result.has(id) == (consent.is_intact(db, kind, id) and consent.is_lost(db, id))
    }
  }

  proof books.promised_means_approved(db)
  if has_spare(db, kind) { return [] }
  due_to_be_cut(db, kind)
    .filter(id => not is_signed_for(db, id) and not has_standing_approval(db, id))
}

// Call this when the chair signs for the last intact example. They've seen the others counted as
// cut, so they agree to the approvals that have been made on those, and to no later ones.
pub fn let_approvals_stand(edit db: State, kind: Kind) { reconsider(edit db, kind, true) }

// If `is_agreed`, a kind's unsigned approvals stand just where the specimen is intact. Otherwise
// none of them does.
fn reconsider(edit db: State, kind: Kind, is_agreed: Bool) {
  claim identical(db, State { ..old db, requests: db.requests })
  claim if books.promises_add_up(old db) { books.promises_add_up(db) }
  claim is_reconsidered(old db, db, kind, is_agreed)

  unsigned = unsigned_approvals(db, kind)
  for done, (id, request) in unsigned {
    invariant if books.promises_add_up(old db) { books.promises_add_up(db) }
    invariant every other: Text {
      identical(db.requests.row(other), (old db).requests.row(other))
        or consent_proofs.is_marked(old db, db, kind, is_agreed, other)
    }

    invariant every i in 0..done {
      consent_proofs.is_marked(old db, db, kind, is_agreed, unsigned[i].0)
    }

    is_intact = db.specimens.get(request.specimen_id())?.condition == :intact
    ledger.set_stands(edit db, id, is_agreed and is_intact)
  }
}

fn unsigned_approvals(db: State, kind: Kind) -> List<(Text, Request)> {
  claim every (id, request) in result {
    db.requests.row(id) == request and is_unsigned_approval(db, kind, id)
  }

  claim every id: Text {
    if is_unsigned_approval(db, kind, id) {
      any (found, _) in result { found == id }
    }
  }

  approved = db.requests.all_with_key(it => it.stage, Stage.approved.name).to_list()
  approved.filter(((_, request)) => request.kind == kind and not request.is_signed())
}

// Keeps rule 3 of NOTES.md. Call this after any change that frees an approval, as a withdrawal, a
// sending back or a move does, and after a specimen is edited or removed. `was` is the kind's
// outlook from before that change.
pub fn keep_last_intact(edit db: State, edit tx: Tx, kind: Kind, was: Outlook) {
  claim if books.are_right(old db) { books.are_right(db) }
  claim if books.are_right(old db) {
    consent_proofs.is_safeguarded(old db, db, kind, was.has_spare, was.is_at_risk)
  }

  claim every id: Text {
    db.requests.row(id)?.approval == (old db).requests.row(id)?.approval
      or ((old db).requests.row(id)?.approval is some(approval)
        and approval.chair_id is none
        and db.requests.row(id)?.approval == Approval { ..approval, stands: false })
  }

  claim every id: Text {
    if (old db).requests.row(id)?.stage == :approved {
      db.requests.row(id)?.stage == :approved or db.requests.row(id)?.stage == :with_chair
    } else {
      identical(db.requests.row(id), (old db).requests.row(id))
    }
  }

  claim has_same_labels(old db, db) and has_same_asks(old db, db)

  // Sending every approval back would keep the rule too.
  spec is_all_agreed = not (was.has_spare or consent.is_at_risk(old db, kind)) and every id: Text {
    not (consent.is_intact(old db, kind, id) and consent.is_lost(old db, id))
  }

  claim if books.are_right(old db) and (consent.has_spare(old db, kind) or is_all_agreed) {
    identical(db, old db)
  }

  if has_spare(db, kind) { return }

  // The chair agreed to the collection as it was, and it has since lost its spare or its signature.
  if was.has_spare or (is_at_risk(db, kind) and not was.is_at_risk) {
    reconsider(edit db, kind, false)
    proof if books.are_right(old db) {
      consent_proofs.effect_of_reconsidering(old db, db, kind, false)
    }
  }

  prove if books.are_right(old db) {
    books.are_right(db) and consent_proofs.only_takes_back(old db, db, kind)
  }

  prove if books.are_right(old db) and was.has_spare { consent_proofs.none_stands(db, kind) }
  spec lapsed = db

  // The specimen that was chosen last is the one that would have needed the signature.
  specimen_id = unagreed(db, kind).max_by(id => first_approval(db, id)) else return
  send_to_chair(edit db, edit tx, specimen_id)
  proof if books.are_right(old db) {
    consent_proofs.effect_of_sending_back(lapsed, db, kind, specimen_id)
  }
}

fn send_to_chair(edit db: State, edit tx: Tx, specimen_id: Str) {
  claim if books.are_right(old db) { books.are_right(db) }
  claim every id: Text {
    if books.is_approved_from(old db, id, specimen_id) {
      db.requests.row(id)?.stage == :with_chair
    } else {
      identical(db.requests.row(id), (old db).requests.row(id))
    }
  }

  claim every id: Text {
    db.requests.row(id)?.approval == (old db).requests.row(id)?.approval
  }

  claim has_same_labels(old db, db) and has_same_asks(old db, db)

  approved = approved_from(db, specimen_id)
  for done, (id, request) in approved {
    invariant if books.promises_add_up(old db) { books.promises_add_up(db) }
    invariant has_same_labels(old db, db) and has_same_asks(old db, db)
    invariant every other: Text {
      identical(db.requests.row(other), (old db).requests.row(other))
        or (books.is_approved_from(old db, other, specimen_id)
          and db.requests.row(other)?.stage == :with_chair
          and db.requests.row(other)?.approval == (old db).requests.row(other)?.approval)
    }

    invariant every i in 0..done { db.requests.row(approved[i].0)?.stage == :with_chair }

    ledger.save(edit db, id, Request { ..copy request, stage: :with_chair })
    summary = "Its specimen is now the last intact example, so the chair has to sign"
    ledger.record(edit db, edit tx, id, :announcement(summary))
    notices.tell_of_return_to_chair(edit tx, id, request)
  }
}

fn is_signed_for(db: State, specimen_id: Str) -> Bool {
  claim result == consent.is_signed_for(db, specimen_id)

  approved_from(db, specimen_id).any(((_, request)) => request.is_signed())
}

fn has_standing_approval(db: State, specimen_id: Str) -> Bool {
  claim result == consent.has_standing_approval(db, specimen_id)

  approved_from(db, specimen_id)
    .any(((_, request)) => request.approval?.stands == true and not request.is_signed())
}

fn due_to_be_cut(db: State, kind: Kind) -> List<Text> {
  claim every id: Text {
    result.has(id) == (consent.is_intact(db, kind, id) and books.promised(db, id) > 0)
  }

  specimens = db.specimens.all_with_key(it => it.kind, kind.key()).to_list()
  specimens.filter(((_, it)) => it.condition is :intact and it.promised > 0).map(((id, _)) => id)
}

pub fn approved_from(db: State, specimen_id: Str) -> List<(Text, Request)> {
  claim every (id, request) in result {
    db.requests.row(id) == request and books.is_approved_from(db, id, specimen_id)
  }

  claim every id: Text {
    if books.is_approved_from(db, id, specimen_id) {
      any (found, _) in result { found == id }
    }
  }

  chosen_for = db.requests.all_with_key(it => it.specimen, specimen_id).to_list()
  chosen_for.filter(((_, request)) => request.stage is :approved)
}

// A plan's approvals are all made at one moment, and count as made in request order.
fn first_approval(db: State, specimen_id: Str) -> (Moment, Int) {
  approved_from(db, specimen_id)
      .filter_map(((_, request)) => (try request.approval?.at, request.number))
      .min()
    else (Moment.epoch(), 0)
}
