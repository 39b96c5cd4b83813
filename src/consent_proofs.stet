// The steps by which the mutations are shown to keep consent.stet's rule. Nothing here runs, and
// nothing here has to be trusted.
import ./books { has_approval, is_approved_from }
import ./catalog { Kind }
import ./consent {
  has_spare, has_standing_approval, is_at_risk, is_intact, is_kept, is_lost, is_signed_for,
  is_spare, none_is_newly_lost, risk_needs_signed_cut, signs_for_spare, standing_needs_signature,
  stands,
}
import ./sampling { Approval, Request }
import ./state { State }

// This is what a change has to show before it calls safeguard.stet, which looks after `kind`
// itself.
pub spec fn is_kept_apart_from(before: State, after: State, kind: Kind) -> Bool {
  if books.are_right(before) {
    books.are_right(after)
      and (every other: Kind {
        if other != kind and is_at_risk(after, other) { is_at_risk(before, other) }
      })
      and (every other: Kind {
        if other != kind and has_spare(before, other) { has_spare(after, other) }
      })
      and (every id: Text {
        if is_lost(after, id) { is_lost(before, id) or is_intact(after, kind, id) }
      })
      and none_comes_to_stand(before, after)
  }
}

pub spec fn none_comes_to_stand(before: State, after: State) -> Bool {
  every id: Text {
    if stands(after, id) { after.requests.row(id) == before.requests.row(id) }
  }
}

pub spec fn has_same_labels(before: State, after: State) -> Bool {
  every id: Text {
    after.specimens.row(id)?.kind == before.specimens.row(id)?.kind
      and after.specimens.row(id)?.condition == before.specimens.row(id)?.condition
      and after.specimens.row(id)?.reserve == before.specimens.row(id)?.reserve
      and after.specimens.row(id)?.weight == before.specimens.row(id)?.weight
  }
}

pub spec fn has_same_asks(before: State, after: State) -> Bool {
  every id: Text {
    match (before.requests.row(id), after.requests.row(id)) {
      (some(was), some(now)) => is_same_request(was, now) and now.amount == was.amount
      (none, none) => true
      else => false
    }
  }
}

pub spec fn is_same_request(was: Request, now: Request) -> Bool {
  (now.number, now.researcher_id, now.asked_at, now.kind, now.preferred_id, now.study_id)
      == (was.number, was.researcher_id, was.asked_at, was.kind, was.preferred_id, was.study_id)
    and now.refused_ids == was.refused_ids
}

// ## Whole studies
// `is_kept` doesn't carry over a series of steps, since one may lose a spare that the next wins
// back. This says more, and does. It's true of each part of a step on a whole study.

pub spec fn gives_up_nothing(before: State, after: State) -> Bool {
  (every kind: Kind {
    if is_at_risk(after, kind) { is_at_risk(before, kind) }
  })
    and (every kind: Kind {
      if has_spare(before, kind) { has_spare(after, kind) }
    })
    and none_is_newly_lost(before, after)
    and none_comes_to_stand(before, after)
}

pub proof fn parts_add_up(before: State, between: State, after: State) {
  require gives_up_nothing(before, between) and gives_up_nothing(between, after)
  claim gives_up_nothing(before, after)
}

pub proof fn whole_keeps_consent(before: State, after: State) {
  require gives_up_nothing(before, after)
  claim is_kept(before, after)
}

// ## Approving and signing

pub spec fn is_one_choice(before: State, after: State, id: Text, specimen_id: Text) -> Bool {
  has_same_labels(before, after)
    and (every other: Text {
      other == id or after.requests.row(other) == before.requests.row(other)
    })
    and before.requests.row(id)?.stage != :approved
    and after.requests.row(id)?.approval?.specimen_id == specimen_id
    and not stands(after, id)
}

proof fn effect_of_choice(before: State, after: State, id: Text, specimen_id: Text) {
  require is_one_choice(before, after, id, specimen_id)
  claim every other: Text {
    has_approval(after, other)
      == (has_approval(before, other) or is_approved_from(after, id, other))
  }

  claim every other: Text {
    if is_signed_for(before, other) { is_signed_for(after, other) }
  }

  claim every other: Text {
    if has_standing_approval(before, other) { has_standing_approval(after, other) }
  }

  claim every kind: Kind {
    every other: Text {
      is_intact(after, kind, other) == is_intact(before, kind, other)
    }
  }

  claim none_comes_to_stand(before, after)
}

pub proof fn choice_keeps_consent(before: State, after: State, id: Text, specimen_id: Text) {
  require is_one_choice(before, after, id, specimen_id)
  require after.requests.row(id)?.stage != :approved or not is_last_spare(before, specimen_id)
  claim is_kept(before, after) and gives_up_nothing(before, after)

  effect_of_choice(before, after, id, specimen_id)
}

pub proof fn last_signature_keeps_consent(
  before: State,
  signed: State,
  after: State,
  id: Text,
  specimen_id: Text,
  kind: Kind,
) {
  require books.kinds_match(signed) and is_one_choice(before, signed, id, specimen_id)
  require is_last_spare(before, specimen_id) and is_intact(before, kind, specimen_id)
  require signed.requests.row(id) is some(request)
    and request.stage is :approved
    and request.is_signed()
  require is_reconsidered(signed, after, kind, true)
  claim is_kept(before, after)

  effect_of_choice(before, signed, id, specimen_id)
  effect_of_reconsidering(signed, after, kind, true)
  prove is_approved_from(signed, id, specimen_id) and is_signed_for(signed, specimen_id)
  prove is_spare(before, kind, specimen_id) and is_signed_for(after, specimen_id)
  prove signs_for_spare(before, after, kind) and has_spare(before, kind)
  prove not has_spare(after, kind) and not is_at_risk(after, kind)
  prove every other: Kind {
    other == kind or has_spare(signed, other) == has_spare(before, other)
  }

  prove every other: Kind {
    if is_at_risk(signed, other) { is_at_risk(before, other) }
  }

  prove standing_needs_signature(before, after)
  prove none_is_newly_lost(before, after)
}

spec fn is_last_spare(db: State, id: Text) -> Bool {
  db.specimens.row(id) is some(specimen)
    and is_spare(db, specimen.kind, id)
    and every other: Text { other == id or not is_spare(db, specimen.kind, other) }
}

// ## Cutting

pub proof fn cut_keeps_consent(before: State, after: State, id: Text, request: Request) {
  require books.are_right(before) and books.are_right(after)
  require before.requests.row(id) == request and request.stage is :approved
  require after.requests.row(id)?.stage == :cut
  require every other: Text {
    other == id or after.requests.row(other) == before.requests.row(other)
  }

  require after.specimens.row(request.specimen_id())?.condition != :intact
  require every other: Text {
    other == request.specimen_id() or after.specimens.row(other) == before.specimens.row(other)
  }

  claim is_kept(before, after)

  specimen_id = request.specimen_id()
  prove every other: Text {
    other == specimen_id or has_approval(after, other) == has_approval(before, other)
  }

  prove every other: Text {
    other == specimen_id or is_signed_for(after, other) == is_signed_for(before, other)
  }

  prove every kind: Kind { has_spare(after, kind) == has_spare(before, kind) }

  // A cut can only put a kind at risk by taking its last signed example.
  prove every kind: Kind {
    if is_at_risk(after, kind) and not is_at_risk(before, kind) {
      is_intact(before, kind, specimen_id) and is_signed_for(before, specimen_id)
    }
  }
}

// ## Which approvals stand

pub spec fn is_unsigned_approval(db: State, kind: Kind, id: Text) -> Bool {
  db.requests.row(id) is some(request)
    and request.stage is :approved
    and request.kind == kind
    and not request.is_signed()
}

pub spec fn is_marked(before: State, after: State, kind: Kind, is_agreed: Bool, id: Text) -> Bool {
  was = before.requests.row(id) else return false
  approval = was.approval else return false
  stands = is_agreed and before.specimens.row(approval.specimen_id)?.condition == :intact
  is_unsigned_approval(before, kind, id)
    and after.requests.row(id) == Request { ..was, approval: Approval { ..approval, stands } }
}

pub spec fn is_reconsidered(before: State, after: State, kind: Kind, is_agreed: Bool) -> Bool {
  identical(after.specimens, before.specimens) and every id: Text {
    if is_unsigned_approval(before, kind, id) {
      is_marked(before, after, kind, is_agreed, id)
    } else {
      identical(after.requests.row(id), before.requests.row(id))
    }
  }
}

pub proof fn effect_of_reconsidering(before: State, after: State, kind: Kind, is_agreed: Bool) {
  require books.kinds_match(before) and is_reconsidered(before, after, kind, is_agreed)
  claim books.kinds_match(after)
  claim every id: Text { has_approval(after, id) == has_approval(before, id) }
  claim every id: Text { is_signed_for(after, id) == is_signed_for(before, id) }
  claim every other: Kind { has_spare(after, other) == has_spare(before, other) }
  claim every other: Kind { is_at_risk(after, other) == is_at_risk(before, other) }
  claim every id: Text {
    if before.specimens.row(id)?.kind != kind {
      has_standing_approval(after, id) == has_standing_approval(before, id)
    }
  }

  claim every id: Text {
    if is_agreed and is_intact(before, kind, id) and has_approval(before, id) {
      is_signed_for(after, id) or has_standing_approval(after, id)
    }
  }

  claim if not is_agreed {
    every id: Text {
      if is_intact(after, kind, id) { not has_standing_approval(after, id) }
    }
  }

  prove every id: Text {
    every from: Text {
      is_approved_from(after, id, from) == is_approved_from(before, id, from)
    }
  }
}

// ## Withdrawing and editing

// Whether a step has only taken agreements away, and only within `kind`.
pub spec fn only_takes_back(before: State, after: State, kind: Kind) -> Bool {
  (every other: Kind {
    if is_at_risk(after, other) { is_at_risk(before, other) }
  })
    and (every other: Kind {
      if has_spare(before, other) { has_spare(after, other) }
    })
    and (every id: Text {
      if is_lost(after, id) { is_lost(before, id) or is_intact(after, kind, id) }
    })
    and none_comes_to_stand(before, after)
}

pub spec fn none_stands(db: State, kind: Kind) -> Bool {
  every id: Text {
    if stands(db, id) { db.requests.row(id)?.kind != kind }
  }
}

// What safeguard.stet sees to, after a withdrawal, a sending back or a move frees an approval, or a
// specimen is edited or removed.
pub spec fn is_safeguarded(
  before: State,
  after: State,
  kind: Kind,
  had_spare: Bool,
  was_at_risk: Bool,
) -> Bool {
  has_same_labels(before, after)
    and only_takes_back(before, after, kind)
    and (if is_at_risk(after, kind) { was_at_risk })
    and (if had_spare and not has_spare(after, kind) { none_stands(after, kind) })
    and every id: Text {
      if is_intact(after, kind, id) { not is_lost(after, id) }
    }
}

pub proof fn effect_of_sending_back(before: State, after: State, kind: Kind, specimen_id: Text) {
  require has_same_labels(before, after) and is_intact(before, kind, specimen_id)
  require every id: Text {
    if is_approved_from(before, id, specimen_id) {
      after.requests.row(id)?.stage == :with_chair
    } else {
      after.requests.row(id) == before.requests.row(id)
    }
  }

  claim has_spare(after, kind) and only_takes_back(before, after, kind)

  prove every id: Text {
    has_approval(after, id) == (id != specimen_id and has_approval(before, id))
  }

  // Once nothing is approved from it, the specimen is a spare again.
  prove is_spare(after, kind, specimen_id)
}

pub proof fn safeguard_keeps_consent(before: State, edited: State, after: State, kind: Kind) {
  require books.are_right(before) and is_kept_apart_from(before, edited, kind)
  require is_safeguarded(edited, after, kind, has_spare(before, kind), is_at_risk(before, kind))
  claim is_kept(before, after)

  prove every id: Text {
    if is_lost(after, id) { is_lost(edited, id) and not is_intact(edited, kind, id) }
  }
}

pub proof fn freeing_gives_up_nothing(before: State, freed: State, after: State, kind: Kind) {
  require books.are_right(before) and is_kept_apart_from(before, freed, kind)
  require if has_spare(before, kind) { has_spare(freed, kind) }
  require is_safeguarded(freed, after, kind, has_spare(before, kind), is_at_risk(before, kind))
  claim gives_up_nothing(before, after)

  safeguard_keeps_consent(before, freed, after, kind)
}

// Whether a step has done nothing but close some of a kind's requests.
pub spec fn only_closes(before: State, after: State, kind: Kind) -> Bool {
  has_same_labels(before, after) and every id: Text {
    after.requests.row(id) == before.requests.row(id)
      or (before.requests.row(id)?.kind == kind
        and after.requests.row(id) is some(closed)
        and closed.approval is none)
  }
}

pub proof fn effect_of_closing(before: State, after: State, kind: Kind) {
  require books.are_right(before)
    and books.promises_add_up(after)
    and only_closes(before, after, kind)
  claim is_kept_apart_from(before, after, kind)
  claim if has_spare(before, kind) { has_spare(after, kind) }

  prove every id: Text {
    if has_approval(after, id) { has_approval(before, id) }
  }

  prove every id: Text {
    if before.specimens.row(id)?.kind != kind {
      has_approval(after, id) == has_approval(before, id)
        and is_signed_for(after, id) == is_signed_for(before, id)
        and has_standing_approval(after, id) == has_standing_approval(before, id)
    }
  }
}

// ## Listing

pub spec fn only_lists_specimens(before: State, after: State) -> Bool {
  identical(after.requests, before.requests) and every id: Text {
    before.specimens.row(id) is none or after.specimens.row(id) == before.specimens.row(id)
  }
}

pub proof fn listing_keeps_consent(before: State, after: State) {
  require only_lists_specimens(before, after)
  claim if books.are_right(before) { is_kept(before, after) }
}
