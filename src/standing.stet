// How precious a specimen is, given the others of its kind and what's been approved from them.
import ../share/terms { Standing }
import ./catalog { Specimen }
import ./state { State }

// Approved samples count as already cut, both this specimen's and the others'.
pub fn is_last_intact(db: State, id: Str) -> Bool {
  // The rules and the mutations both call this, so only this claim would notice a mistake in it.
  claim result
    == (db.specimens.row(id) is some(this)
      and this.condition is :intact
      and this.promised == 0
      and every other_id: Text {
        if other_id != id
            and db.specimens.row(other_id) is some(other)
            and other.kind == this.kind {
          other.condition != :intact or other.promised > 0
        }
      })

  specimen = db.specimens.get(id) else return false
  if not specimen.stays_intact() { return false }
  for other in db.specimens.all_with_key(it => it.staying_intact, specimen.kind.key()) {
    if other.key() != id { return false }
  }

  true
}

pub fn of(db: State, id: Str, specimen: Specimen) -> Standing {
  match specimen.condition {
    :fragments => :fragments
    :broken => :broken
    :intact if specimen.promised > 0 => :to_be_cut
    :intact => if is_last_intact(db, id) { :last_intact } else { :intact }
  }
}
