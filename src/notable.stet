// The list of catalog changes that could get round the chair. Curators are trusted to make them,
// and staff can see that they did.
import server/backend { Tx }
import ./catalog { NotableChange, Specimen }
import ./standing
import ./state { State }

// Call this for each edit or removal, before the safeguard wins a spare back by sending approvals to
// the chair. `now` is none for a removal.
pub fn list_if_notable(edit db: State, edit tx: Tx, specimen_id: Str, was: Specimen, now: Specimen?, text: Str) {
  is_taken_out = was.condition is :intact and (now?.condition != :intact or now?.kind != was.kind)
  leaves_no_spare = is_taken_out and not standing.has_other_spare(db, was.kind, specimen_id)
  lowers_reserve = now is some(edited) and edited.reserve < was.reserve
  if not (leaves_no_spare or lowers_reserve) { return }

  db.notable_changes.insert(tx.new_id(), NotableChange {
    at: tx.now,
    author_id: tx.user_id,
    specimen_id,
    number: was.number,
    species: db.species.get(was.kind.species_id) else panic("a species is never removed"),
    part: was.kind.part,
    text,
    leaves_no_spare,
  })
}
