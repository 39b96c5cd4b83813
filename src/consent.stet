// Rule 3 of NOTES.md, as `State.rules` proves it of every change. It reads the rows themselves, and
// none of the indexes, totals or helpers by which safeguard.stet keeps it. Nothing here runs.
import ./books { has_approval, is_approved_from }
import ./catalog { Kind }
import ./state { State }

pub spec fn is_kept(before: State, after: State) -> Bool {
  risk_needs_signed_cut(before, after)
    and standing_needs_signed_cut(before, after)
    and none_is_newly_lost(before, after)
}

// Only the cut of a specimen that the chair signed for can put a kind at risk.
pub spec fn risk_needs_signed_cut(before: State, after: State) -> Bool {
  every kind: Kind {
    if is_at_risk(after, kind) {
      is_at_risk(before, kind) or is_signed_cut(before, after, kind)
    }
  }
}

// An approval only comes to stand by such a cut, and only if it had already been made.
pub spec fn standing_needs_signed_cut(before: State, after: State) -> Bool {
  every id: Text {
    if after.requests.row(id) is some(request)
        and request.approval is some(approval)
        and approval.stands {
      (before.requests.row(id)?.approval is some(was)
          and was.stands
          and was.specimen_id == approval.specimen_id)
        or (is_approved_from(before, id, approval.specimen_id)
          and is_signed_cut(before, after, request.kind))
    }
  }
}

// No specimen comes to be lost without the chair's consent.
pub spec fn none_is_newly_lost(before: State, after: State) -> Bool {
  every id: Text {
    if is_lost(after, id) { is_lost(before, id) }
  }
}

// This is the harm: no intact example will be left, and the chair never agreed to this one's cut.
pub spec fn is_lost(db: State, id: Text) -> Bool {
  db.specimens.row(id) is some(specimen)
    and specimen.condition is :intact
    and is_at_risk(db, specimen.kind)
    and not has_standing_approval(db, id)
}

// Every intact example is due to be cut, and the chair has signed for none of them.
pub spec fn is_at_risk(db: State, kind: Kind) -> Bool {
  (any id: Text { is_intact(db, kind, id) }) and every id: Text {
    if is_intact(db, kind, id) { has_approval(db, id) and not is_signed_for(db, id) }
  }
}

pub spec fn is_signed_cut(before: State, after: State, kind: Kind) -> Bool {
  any id: Text {
    before.requests.row(id) is some(request)
      and request.stage is :approved
      and after.requests.row(id)?.stage == :cut
      and is_intact(before, kind, request.specimen_id())
      and is_signed_for(before, request.specimen_id())
  }
}

pub spec fn is_intact(db: State, kind: Kind, id: Text) -> Bool {
  db.specimens.row(id) is some(specimen) and specimen.kind == kind and specimen.condition is :intact
}

pub spec fn is_signed_for(db: State, specimen_id: Text) -> Bool {
  any id: Text {
    is_approved_from(db, id, specimen_id) and db.requests.row(id)?.approval?.chair_id is not none
  }
}

pub spec fn has_standing_approval(db: State, specimen_id: Text) -> Bool {
  any id: Text {
    is_approved_from(db, id, specimen_id) and db.requests.row(id)?.approval?.stands == true
  }
}
