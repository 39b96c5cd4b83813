// The rules that every change has to follow, whichever mutation makes it. Each compares the State
// before a change with the State after it, and state.stet applies them in this order.
//
// The numbers are those of the rules in NOTES.md. Those that aren't about what's saved are kept
// elsewhere: 10 in ranking.stet, 11 in access.stet, 18 in each mutation that takes what was seen
// and in the page's deciding.stet, and 19 in the page's forms. Rule 17 holds because every check
// here covers a study's samples, and the store sees to it that a refusal saves nothing (16).
import ./allowance { lines_written, max_daily_lines, max_history_lines }
import ./books
import ./holding
import ./preciousness
import ./roles { Role }
import ./safeguard
import ./sampling { Request }
import ./specimens
import ./state { State }
import ./waiting

// ## Who may write what

// Who may do what, in README.md.
pub fn names_are_own(before: State, after: State, user_id: Str, role: Role) -> Bool {
  role.has(:manage_people) or after.names.all_changes(before.names, (id, _, _) => id == user_id)
}

// A researcher's limits, under "Asking" in NOTES.md.
pub fn writing_is_counted(
  before: State,
  after: State,
  user_id: Str,
  role: Role,
  now: Moment,
) -> Bool {
  added = after.events.size() - before.events.size()
  is_withdrawal =
    not after.requests.all_changes(before.requests, (_, _, request) => request?.stage != :withdrawn)
  if added <= 0 or is_withdrawal or role.has(:oversee) { return true }

  lines_written(before, user_id, now) + added
      <= lines_written(after, user_id, now)
      <= max_daily_lines
    and after.events.all_changes(
      before.events,
      (key, _, _) => after.events.count_under(key.0) <= max_history_lines,
    )
}

// Rule 9. Others can only change how much of a specimen is promised, by what they do to a request.
pub fn curators_keep_catalog(before: State, after: State, role: Role) -> Bool {
  if role.has(:curate) { return true }
  after.species.all_changes(before.species, (_, _, _) => false)
    and after.specimens.all_changes(before.specimens, (_, old_specimen, new_specimen) => {
      (some(was), some(now)) = (old_specimen, new_specimen) else return false
      (now.number, now.kind, now.condition, now.weight, now.reserve, now.shelf, now.note)
        == (was.number, was.kind, was.condition, was.weight, was.reserve, was.shelf, was.note)
    })
}

// Rules 8 and 14.
pub fn history_only_grows(before: State, after: State) -> Bool {
  after.specimen_log.all_changes(before.specimen_log, (_, old_entry, _) => old_entry is none)
    and after.events.all_changes(before.events, (_, old_event, _) => old_event is none)
    and after.notable_changes.all_changes(
      before.notable_changes,
      (_, old_line, _) => old_line is none,
    )
}

// Rule 7. A request begins in its researcher's own name, and is never removed. Only they can change
// its amount, the specimen that they'd prefer or its proposal, and only while it waits for a
// curator.
pub fn researchers_word_requests(before: State, after: State, user_id: Str) -> Bool {
  after.requests.all_changes(before.requests, (_, old_request, new_request) => {
    now = new_request else return false
    is_wording = now.researcher_id == user_id and now.stage is :submitted
    was = old_request else return is_wording
    (now.number, now.researcher_id, now.asked_at, now.kind, now.study_id)
        == (was.number, was.researcher_id, was.asked_at, was.kind, was.study_id)
      and ((now.amount, now.preferred_id) == (was.amount, was.preferred_id)
        or (is_wording and was.stage is :submitted))
  })
    and after.proposals.all_changes(before.proposals, (id, _, proposal) => {
      request = after.requests.get(id) else return false
      proposal?.owner == user_id
        and request.researcher_id == user_id
        and request.stage is :submitted
    })
}

// ## Studies

// Rule 16. A study comes with all of its samples, in its researcher's own name, and gains none
// later.
pub fn studies_are_whole(before: State, after: State, user_id: Str) -> Bool {
  after.studies.all_changes(before.studies, (id, old_study, new_study) => {
    (none, some(study)) = (old_study, new_study) else return false
    study.researcher_id == user_id and after.requests.count_by(it => it.study, id) == study.size
  })
    and after.requests.all_changes(before.requests, (_, old_request, new_request) => {
      study_id = new_request?.study_id else return true
      old_request is not none or (after.studies.has(study_id) and not before.studies.has(study_id))
    })
}

// Rule 7.
pub fn studies_are_worded_whole(before: State, after: State) -> Bool {
  after.proposals.all_changes(before.proposals, (id, _, proposal) => {
    study_id = after.requests.get(id)?.study_id else return true
    after.requests.all_with_key(it => it.study, study_id).to_list().all(((sample_id, sample)) => {
      sample.stage is :submitted and after.proposals.get(sample_id) == proposal
    })
  })
}

// Rule 15.
pub fn samples_hold_different_specimens(before: State, after: State) -> Bool {
  after.requests.all_changes(before.requests, (id, _, new_request) => {
    now = new_request else return true
    now.approval is none or not holding.held_by_others(after, id, now).has(now.specimen_id())
  })
}

// ## The curator and the chair

// Rule 4.
pub fn curators_approve(before: State, after: State, user_id: Str, role: Role) -> Bool {
  after.requests.all_changes(before.requests, (_, old_request, new_request) => {
    request = new_request else return true
    now = request.approval else return true
    if old_request?.approval is some(was)
        and (was.specimen_id, was.curator_id) == (now.specimen_id, now.curator_id) {
      return true
    }

    role.has(:curate) and now.curator_id == user_id and request.researcher_id != user_id
  })
}

// Rule 4. A signature is for one choice, so it can't be carried over to another specimen.
pub fn chairs_sign(before: State, after: State, user_id: Str, role: Role) -> Bool {
  after.requests.all_changes(before.requests, (_, old_request, new_request) => {
    request = new_request else return true
    now = request.approval else return true
    if now.chair_id is none or old_request?.approval == now { return true }

    role.has(:sign)
      and now.chair_id == user_id
      and request.researcher_id != user_id
      and now.curator_id != user_id
  })
}

// Rule 2.
pub fn last_intact_is_signed_for(before: State, after: State) -> Bool {
  after.requests.all_changes(before.requests, (_, old_request, new_request) => {
    now = new_request else return true
    was_approved = old_request?.stage == :approved
      and old_request?.approval?.specimen_id == now.approval?.specimen_id
    now.stage != :approved
      or was_approved
      or now.is_signed()
      or not preciousness.is_last_intact(before, now.specimen_id())
      or (old_request is some(was) and gives_back_spare(after, was))
  })
}

// Only other requests count as cut, so one that moves doesn't count against the specimen it leaves.
fn gives_back_spare(after: State, was: Request) -> Bool {
  left = after.specimens.get(was.specimen_id()) else return false
  was.stage is :approved and left.kind == was.kind and left.stays_intact()
}

// Rule 13. A request gains a refusal just when the chair sends it back, and never loses one.
pub fn refusals_are_kept(before: State, after: State, role: Role) -> Bool {
  after.requests.all_changes(before.requests, (_, old_request, new_request) => {
    now = new_request else return true
    was = old_request else return now.refused_ids.is_empty()
    if role is :chair and was.stage is :with_chair and now.stage is :submitted {
      now.refused_ids == was.refused_ids + [was.specimen_id()]
    } else {
      now.refused_ids == was.refused_ids
    }
  })
}

// Rule 13. No row begins with a refusal, so none ever overrules the chair. A proof starts from any
// rows at all, which is why this looks at the old one.
pub fn refusals_need_a_signature(before: State, after: State) -> Bool {
  after.requests.all_changes(before.requests, (_, old_request, new_request) => {
    (some(was), some(now)) = (old_request, new_request) else return true
    not overrules_chair(now) or overrules_chair(was)
  })
}

fn overrules_chair(request: Request) -> Bool {
  request.stage is :approved | :cut
    and request.refused_ids.has(request.specimen_id())
    and not request.is_signed()
}

// Rule 3. With no spare left, each intact example needs a signature or an approval that stands,
// unless an earlier release left it with neither. Only a cut may leave none of them signed for.
pub fn last_intact_stays_signed_for(before: State, after: State) -> Bool {
  after.specimens.all_changes(before.specimens, (id, old_specimen, _) => {
    kind = old_specimen?.kind else return true
    is_new_risk = safeguard.is_at_risk(after, kind) and not safeguard.is_at_risk(before, kind)
    if is_new_risk and not is_being_cut(before, after, id) { return false }

    already = safeguard.unagreed(before, kind)
    safeguard.unagreed(after, kind).all(other => already.has(other))
  })
}

fn is_being_cut(before: State, after: State, specimen_id: Str) -> Bool {
  not after.requests.all_changes(before.requests, (_, _, new_request) => {
    request = new_request else return true
    request.stage != :cut or request.specimen_id() != specimen_id
  })
}

// Rule 12.
pub fn first_cuts_are_agreed(before: State, after: State) -> Bool {
  after.requests.all_changes(before.requests, (_, old_request, new_request) => {
    (some(was), some(now)) = (old_request, new_request) else return true
    now.stage != :cut or not waiting.must_wait(before, was)
  })
}

// ## A request's course, and its cut

// Rule 5.
pub fn samples_match_requests(before: State, after: State) -> Bool {
  after.requests.all_changes(before.requests, (_, _, new_request) => {
    now = new_request else return true
    now.stage != :approved or after.specimens.get(now.specimen_id())?.kind == now.kind
  })
    and after.specimens.all_changes(before.specimens, (_, old_specimen, new_specimen) => {
      was = old_specimen else return true
      was.promised == 0 or new_specimen?.kind == was.kind
    })
}

// Rules 4, 6 and 8.
pub fn stages_come_in_order(before: State, after: State, user_id: Str, role: Role) -> Bool {
  after.requests.all_changes(before.requests, (_, old_request, new_request) => {
    (some(was), some(now)) = (old_request, new_request) else return true
    match (was.stage, now.stage) {
      (:cut | :declined | :withdrawn, _) => false
      (_, :withdrawn) => now.researcher_id == user_id
      (:approved, :cut) => role.has(:curate) and now.approval == was.approval
      (_, :cut) => false
      (:with_chair, :approved) => now.is_signed()
      (:submitted, :submitted) => true
      (_, :submitted | :declined) if now.researcher_id == user_id => false
      (:with_chair, :submitted) => role.has(:oversee)
      (:with_chair, :declined) => role.has(:sign)
      (_, :submitted | :declined) => role.has(:curate)
      else => true
    }
  })
}

// Rule 6.
pub fn cuts_come_off_the_weight(before: State, after: State) -> Bool {
  after.requests.all_changes(before.requests, (_, _, new_request) => {
    request = new_request else return true
    if request.stage != :cut { return true }
    was = before.specimens.get(request.specimen_id()) else return false
    now = after.specimens.get(request.specimen_id()) else return false
    now.weight == was.weight - request.taken and now.condition != :intact
  })
}

// Rule 6.
pub fn cut_specimens_stay_cut(before: State, after: State) -> Bool {
  after.specimens.all_changes(before.specimens, (id, old_specimen, new_specimen) => {
    was = old_specimen else return true
    is_made_intact = was.condition != :intact and new_specimen?.condition == :intact
    not (is_made_intact or new_specimen is none) or not specimens.has_request_at(before, id, :cut)
  })
}

// ## The catalog's books

// Rule 14. The other spares are those from before the change, since the safeguard may have won one
// back.
pub fn notable_changes_are_listed(before: State, after: State, user_id: Str, now: Moment) -> Bool {
  after.specimens.all_changes(before.specimens, (id, old_specimen, new_specimen) => {
    was = old_specimen else return true
    is_relabeled = new_specimen?.condition != :intact and not is_being_cut(before, after, id)
    leaves_no_spare = was.condition is :intact
      and (is_relabeled or new_specimen?.kind != was.kind)
      and not preciousness.has_other_spare(before, was.kind, id)
    keeps_reserve = (new_specimen?.reserve else was.reserve) >= was.reserve
    keeps_weight = (new_specimen?.weight else was.weight) <= was.weight
    if keeps_reserve and keeps_weight and not leaves_no_spare { return true }

    not after.notable_changes.all_changes(before.notable_changes, (_, _, new_line) => {
      line = new_line else return true
      (line.specimen_id, line.number, line.part, line.leaves_no_spare)
          != (id, was.number, was.kind.part, leaves_no_spare)
        or line.author_id != user_id
        or line.at != now
    })
  })
}

// Rule 1. A Specimen's `where` keeps `promised` above the reserve, so with this, the reserve is
// safe.
pub fn promises_add_up(before: State, after: State) -> Bool {
  after.requests.totals_match(
    before.requests,
    key: request => request.specimen_id(),
    amount: request => request.promised().units,
    totals: after.specimens,
    totals_before: before.specimens,
    total: specimen => specimen.promised.units,
  )
}

// ## What a new release checks of all its rows

// Rules 1 and 5.
pub fn books_stay_right(before: State, after: State) -> Bool {
  claim if result and is_one_change(before, after) and books.are_right(before) {
    books.promises_add_up(after)
  }

  claim if result and is_one_change(before, after) and books.are_right(before) {
    books.kinds_match(after)
  }

  if not promises_add_up(before, after) { return false }
  prove if is_one_change(before, after) {
    every id: Text {
      books.unaccounted(after, id) == books.unaccounted(before, id)
    }
  }

  proof books.promised_means_approved(before)
  samples_match_requests(before, after)
}

// A rule only sees every difference between two States if one is an edited copy of the other.
pub spec fn is_one_change(before: State, after: State) -> Bool {
  after.requests.has_same_origin(before.requests)
    and after.specimens.has_same_origin(before.specimens)
}
