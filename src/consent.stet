// Rules 3 and 12 of NOTES.md, as `State.rules` proves them of every change. They read the rows
// themselves, and none of the indexes, totals or helpers by which safeguard.stet and waiting.stet
// keep them. Nothing here runs.
import ./books { has_approval, is_approved_from }
import ./catalog { Kind }
import ./state { State }

pub spec fn is_kept(before: State, after: State) -> Bool {
  risk_needs_signed_cut(before, after)
    and standing_needs_signature(before, after)
    and none_is_newly_lost(before, after)
}

// Only the cut of a specimen that the chair signed for can put a kind at risk.
pub spec fn risk_needs_signed_cut(before: State, after: State) -> Bool {
  every kind: Kind {
    if is_at_risk(after, kind) {
      is_at_risk(before, kind) or is_signed_cut(before, after, kind)
    }
  }
}

// An approval only comes to stand when the chair signs for the last intact example, and only if it
// had already been made on an intact one. It doesn't outlast the loss of a later spare.
pub spec fn standing_needs_signature(before: State, after: State) -> Bool {
  every id: Text {
    if after.requests.row(id) is some(request) and stands(after, id) {
      is_approved_from(before, id, request.specimen_id())
        and if has_spare(before, request.kind) and not has_spare(after, request.kind) {
          is_intact(before, request.kind, request.specimen_id())
            and signs_for_spare(before, after, request.kind)
        } else {
          stands(before, id)
        }
    }
  }
}

// No specimen comes to be lost without the chair's consent.
pub spec fn none_is_newly_lost(before: State, after: State) -> Bool {
  every id: Text {
    if is_lost(after, id) { is_lost(before, id) }
  }
}

// This is the harm: no intact example will be left, and the chair never agreed to this one's cut.
pub spec fn is_lost(db: State, id: Text) -> Bool {
  db.specimens.row(id) is some(specimen)
    and specimen.condition is :intact
    and not has_spare(db, specimen.kind)
    and not is_signed_for(db, id)
    and not has_standing_approval(db, id)
}

// Rule 12. A cut that takes an intact example either leaves a spare, or has the chair's agreement.
pub spec fn first_cuts_are_agreed(before: State, after: State) -> Bool {
  every id: Text {
    if before.requests.row(id) is some(request)
        and request.stage != :cut
        and after.requests.row(id)?.stage == :cut
        and is_intact(before, request.kind, request.specimen_id()) {
      has_spare(before, request.kind)
        or request.approval?.chair_id is not none
        or stands(before, id)
    }
  }
}

// A spare is an intact example that no approved sample will cut.
pub spec fn is_spare(db: State, kind: Kind, id: Text) -> Bool {
  is_intact(db, kind, id) and not has_approval(db, id)
}

pub spec fn has_spare(db: State, kind: Kind) -> Bool {
  any id: Text { is_spare(db, kind, id) }
}

pub spec fn signs_for_spare(before: State, after: State, kind: Kind) -> Bool {
  any id: Text { is_spare(before, kind, id) and is_signed_for(after, id) }
}

// Every intact example is due to be cut, and the chair has signed for none of them.
pub spec fn is_at_risk(db: State, kind: Kind) -> Bool {
  (any id: Text { is_intact(db, kind, id) }) and every id: Text {
    if is_intact(db, kind, id) { has_approval(db, id) and not is_signed_for(db, id) }
  }
}

pub spec fn is_signed_cut(before: State, after: State, kind: Kind) -> Bool {
  any id: Text {
    before.requests.row(id) is some(request)
      and request.stage is :approved
      and after.requests.row(id)?.stage == :cut
      and is_intact(before, kind, request.specimen_id())
      and is_signed_for(before, request.specimen_id())
  }
}

pub spec fn is_intact(db: State, kind: Kind, id: Text) -> Bool {
  db.specimens.row(id) is some(specimen) and specimen.kind == kind and specimen.condition is :intact
}

pub spec fn is_signed_for(db: State, specimen_id: Text) -> Bool {
  any id: Text {
    is_approved_from(db, id, specimen_id) and db.requests.row(id)?.approval?.chair_id is not none
  }
}

pub spec fn has_standing_approval(db: State, specimen_id: Text) -> Bool {
  any id: Text { is_approved_from(db, id, specimen_id) and stands(db, id) }
}

// Whether an approved request, which has no signature of its own, rests on another's.
pub spec fn stands(db: State, request_id: Text) -> Bool {
  db.requests.row(request_id) is some(request)
    and request.stage is :approved
    and request.approval is some(approval)
    and approval.stands
    and approval.chair_id is none
}
