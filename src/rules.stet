// The rules that every change has to follow, whichever mutation makes it. Each compares the State
// before a change with the State after it, and state.stet applies them.
import ./roles { Role }
import ./state { State }

pub fn names_are_own(before: State, after: State, user_id: Str, role: Role) -> Bool {
  role.has(:manage_people) or after.names.all_changes(before.names, (id, _, _) => id == user_id)
}

pub fn curators_keep_catalog(before: State, after: State, role: Role) -> Bool {
  if role.has(:curate) { return true }
  after.species.all_changes(before.species, (_, _, _) => false)
    and after.specimens.all_changes(before.specimens, (_, _, _) => false)
}

pub fn history_only_grows(before: State, after: State) -> Bool {
  after.specimen_log.all_changes(before.specimen_log, (_, old_entry, _) => old_entry is none)
}
