// Who may see and do what. Queries and mutations ask these functions, and don't test the user
// themselves.
import calls
import server/backend { Tx, User }
import ./catalog { LogEntry, Specimen }
import ./roles { Duty, Role }
import ./state { State }

// Whoever is calling. Only this module can make one, so no code can ask as someone else.
pub check Viewer { pub readonly id: Text, pub readonly role: Role }

pub fn viewer(user: User) -> Viewer { Viewer { id: user.id, role: roles.with_rank(user.role) } }

// A mutation takes its caller from the transaction, as `State.rules` does.
pub fn writer(tx: Tx) -> Viewer { Viewer { id: tx.user_id, role: roles.with_rank(tx.role) } }

pub fn Viewer.has(self, duty: Duty) -> Bool { @role.has(duty) }

pub fn Viewer.check_has(self, duty: Duty) {
  if not @has(duty) { fail calls.forbidden(refusal_for(duty)) }
}

table refusal_for(duty: Duty) -> Str {
  :oversee       => "Only the museum's staff can see that."
  :curate        => "Only a curator can do that."
  :sign          => "Only the committee chair can do that."
  :manage_people => "Only an admin can do that."
}

// ## Specimens
// Everyone may see what the museum has, but only its staff may see where it's kept.

pub fn shelf(viewer: Viewer, specimen: Specimen) -> Text {
  claim viewer.has(:oversee) or result == ""

  if viewer.has(:oversee) { specimen.shelf } else { "" }
}

// The newest entry comes first.
pub fn specimen_log(db: State, viewer: Viewer, id: Str) -> List<LogEntry> {
  claim viewer.has(:oversee) or result.is_empty()

  if viewer.has(:oversee) { db.specimen_log.all().under(id).reversed().values() } else { [] }
}
