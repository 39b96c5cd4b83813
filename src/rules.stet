// The rules that every change has to follow, whichever mutation makes it. Each compares the State
// before a change with the State after it, and state.stet applies them.
import ./roles { Role }
import ./state { State }

pub fn names_are_own(before: State, after: State, user_id: Str, role: Role) -> Bool {
  role.has(:manage_people) or after.names.all_changes(before.names, (id, _, _) => id == user_id)
}

pub fn curators_keep_catalog(before: State, after: State, role: Role) -> Bool {
  if role.has(:curate) { return true }
  after.species.all_changes(before.species, (_, _, _) => false)
    and after.specimens.all_changes(before.specimens, (_, _, _) => false)
}

pub fn history_only_grows(before: State, after: State) -> Bool {
  after.specimen_log.all_changes(before.specimen_log, (_, old_entry, _) => old_entry is none)
    and after.events.all_changes(before.events, (_, old_event, _) => old_event is none)
}

// A request begins in its researcher's own name, and is never removed. Only they can change its
// amount or its proposal, and only while it waits for a curator.
pub fn researchers_word_requests(before: State, after: State, user_id: Str) -> Bool {
  after.requests.all_changes(before.requests, (_, old_request, new_request) => {
    now = new_request else return false
    is_wording = now.researcher_id == user_id and now.stage is :submitted
    was = old_request else return is_wording
    (now.researcher_id, now.kind) == (was.researcher_id, was.kind)
      and (now.amount == was.amount or (is_wording and was.stage is :submitted))
  })
    and after.proposals.all_changes(before.proposals, (id, _, proposal) => {
      request = after.requests.get(id) else return false
      proposal?.owner == user_id
        and request.researcher_id == user_id
        and request.stage is :submitted
    })
}
