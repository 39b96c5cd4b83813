// The steps by which the mutations are shown to keep consent.stet's rule. Nothing here runs, and
// nothing here has to be trusted.
import ./books { has_approval, is_approved_from }
import ./catalog { Kind }
import ./consent {
  has_standing_approval, is_at_risk, is_intact, is_kept, is_lost, is_signed_cut, is_signed_for,
  none_is_newly_lost, risk_needs_signed_cut, standing_needs_signature,
}
import ./sampling { Approval, Request }
import ./state { State }

// This is what a change has to show before it calls safeguard.stet, which looks after `kind`
// itself.
pub spec fn is_kept_apart_from(before: State, after: State, kind: Kind) -> Bool {
  if books.are_right(before) {
    books.are_right(after)
      and (every other: Kind {
        if other != kind and is_at_risk(after, other) { is_at_risk(before, other) }
      })
      and every id: Text {
        if is_lost(after, id) { is_lost(before, id) or is_intact(after, kind, id) }
      }
  }
}

pub spec fn has_same_labels(before: State, after: State) -> Bool {
  every id: Text {
    after.specimens.row(id)?.kind == before.specimens.row(id)?.kind
      and after.specimens.row(id)?.condition == before.specimens.row(id)?.condition
  }
}

// ## Approving and signing

pub proof fn choice_keeps_consent(before: State, after: State, id: Text, specimen_id: Text) {
  require has_same_labels(before, after)
  require every other: Text {
    other == id or after.requests.row(other) == before.requests.row(other)
  }

  require before.requests.row(id) is some(was)
    and was.stage != :approved
    and after.requests.row(id)?.approval is some(approval)
    and approval.specimen_id == specimen_id
    and if approval.stands {
      was.approval?.stands == true and was.approval?.specimen_id == specimen_id
    }

  require after.requests.row(id) is some(now)
    and (now.stage != :approved or now.is_signed() or not is_last_spare(before, specimen_id))
  claim is_kept(before, after)

  prove every other: Text {
    if has_approval(after, other) { other == specimen_id or has_approval(before, other) }
  }

  prove every other: Text {
    if is_signed_for(before, other) { is_signed_for(after, other) }
  }

  prove every other: Text {
    if has_standing_approval(before, other) { has_standing_approval(after, other) }
  }

  prove every kind: Kind {
    every other: Text {
      is_intact(after, kind, other) == is_intact(before, kind, other)
    }
  }

  prove every kind: Kind {
    if is_at_risk(after, kind) { is_at_risk(before, kind) }
  }
}

spec fn is_last_spare(db: State, id: Text) -> Bool {
  db.specimens.row(id) is some(specimen)
    and specimen.condition is :intact
    and not has_approval(db, id)
    and every other: Text {
      if other != id and is_intact(db, specimen.kind, other) { has_approval(db, other) }
    }
}

// ## Cutting

pub proof fn effect_of_cut(before: State, after: State, id: Text, request: Request) {
  require books.are_right(before) and books.are_right(after)
  require before.requests.row(id) == request and request.stage is :approved
  require after.requests.row(id) is some(now)
    and now.stage is :cut
    and now.approval == request.approval
  require every other: Text {
    other == id or after.requests.row(other) == before.requests.row(other)
  }

  require after.specimens.row(request.specimen_id())?.condition != :intact
  require every other: Text {
    other == request.specimen_id() or after.specimens.row(other) == before.specimens.row(other)
  }

  claim is_bare_cut(before, after, request.kind)

  specimen_id = request.specimen_id()
  prove is_approved_from(before, id, specimen_id)
    and before.specimens.row(specimen_id)?.kind == request.kind
  prove every other: Text {
    other == specimen_id or has_approval(after, other) == has_approval(before, other)
  }

  prove every other: Text {
    other == specimen_id or is_signed_for(after, other) == is_signed_for(before, other)
  }

  prove every other: Text {
    other == specimen_id
      or has_standing_approval(after, other) == has_standing_approval(before, other)
  }

  prove every kind: Kind {
    every other: Text {
      is_intact(after, kind, other) == (other != specimen_id and is_intact(before, kind, other))
    }
  }

  prove every kind: Kind {
    if is_at_risk(after, kind) and not is_at_risk(before, kind) {
      is_intact(before, kind, specimen_id) and is_signed_for(before, specimen_id)
    }
  }
}

// What's known of a cut before the approvals that it lets stand are marked.
pub spec fn is_bare_cut(before: State, after: State, kind: Kind) -> Bool {
  is_kept_apart_from(before, after, kind)
    and risk_needs_signed_cut(before, after)
    and (if is_at_risk(before, kind) { none_is_newly_lost(before, after) })
    and every id: Text {
      after.requests.row(id)?.approval == before.requests.row(id)?.approval
        and (after.requests.row(id)?.stage != :approved
          or before.requests.row(id)?.stage == :approved)
    }
}

pub proof fn cut_keeps_consent(before: State, just_cut: State, after: State, kind: Kind) {
  require books.are_right(before) and is_bare_cut(before, just_cut, kind)
  require if is_at_risk(just_cut, kind) and not is_at_risk(before, kind) {
    lets_stand(just_cut, after, kind)
  } else {
    identical(after, just_cut)
  }

  claim is_kept(before, after)

  if is_at_risk(just_cut, kind) and not is_at_risk(before, kind) {
    prove every id: Text { has_approval(after, id) == has_approval(just_cut, id) }
    prove every id: Text { is_signed_for(after, id) == is_signed_for(just_cut, id) }
    prove every other: Kind { is_at_risk(after, other) == is_at_risk(just_cut, other) }
    prove is_signed_cut(before, just_cut, kind)
    prove is_signed_cut(before, after, kind)
    prove risk_needs_signed_cut(before, after)
    prove none_is_newly_lost(just_cut, after)
    prove none_is_newly_lost(before, after)
    prove standing_needs_signature(before, after)
  }
}

// Each intact example of this kind now has an approval that stands, and nothing else has changed.
pub spec fn lets_stand(before: State, after: State, kind: Kind) -> Bool {
  identical(after.specimens, before.specimens)
    and (every id: Text {
      after.requests.row(id) == before.requests.row(id) or came_to_stand(before, after, kind, id)
    })
    and every id: Text {
      if is_intact(after, kind, id) { has_standing_approval(after, id) }
    }
}

pub spec fn came_to_stand(before: State, after: State, kind: Kind, id: Text) -> Bool {
  before.requests.row(id) is some(was)
    and was.approval is some(approval)
    and is_approved_on_intact(before, kind, id)
    and approval.chair_id is none
    and after.requests.row(id) == Request { ..was, approval: Approval { ..approval, stands: true } }
}

pub spec fn is_approved_on_intact(db: State, kind: Kind, id: Text) -> Bool {
  db.requests.row(id) is some(request)
    and request.stage is :approved
    and is_intact(db, kind, request.specimen_id())
    and books.promised(db, request.specimen_id()) > 0
}

// ## Listing

pub spec fn only_lists_specimens(before: State, after: State) -> Bool {
  identical(after.requests, before.requests) and every id: Text {
    before.specimens.row(id) is none or after.specimens.row(id) == before.specimens.row(id)
  }
}

pub proof fn listing_keeps_consent(before: State, after: State) {
  require only_lists_specimens(before, after)
  claim if books.are_right(before) { is_kept(before, after) }
}
