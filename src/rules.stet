// The rules that every change has to follow, whichever mutation makes it. Each compares the State
// before a change with the State after it, and state.stet applies them.
import ./roles { Role }
import ./state { State }

pub fn names_are_own(before: State, after: State, user_id: Str, role: Role) -> Bool {
  role.has(:manage_people) or after.names.all_changes(before.names, (id, _, _) => id == user_id)
}

pub fn curators_keep_catalog(before: State, after: State, role: Role) -> Bool {
  role.has(:curate) or after.species.all_changes(before.species, (_, _, _) => false)
}
