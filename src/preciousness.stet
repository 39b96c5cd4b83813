// How precious a specimen is, given the others of its kind and what's been approved from them.
import ../share/terms { Preciousness }
import ./catalog { Kind, Specimen }
import ./state { State }

// Approved samples count as already cut, both this specimen's and the others'.
pub fn is_last_intact(db: State, id: Str) -> Bool {
  // The rules and the mutations both call this, so only this claim would notice a mistake in it.
  claim result == is_only_spare(db, id)

  specimen = db.specimens.get(id) else return false
  specimen.stays_intact() and not has_other_spare(db, specimen.kind, id)
}

pub spec fn is_only_spare(db: State, id: Text) -> Bool {
  db.specimens.row(id) is some(this)
    and this.condition is :intact
    and this.promised == 0
    and every other_id: Text {
      if other_id != id and db.specimens.row(other_id) is some(other) and other.kind == this.kind {
        other.condition != :intact or other.promised > 0
      }
    }
}

// A rule calls this too, so only its claim would notice a mistake in it.
pub fn has_other_spare(db: State, kind: Kind, id: Str) -> Bool {
  claim result == any other_id: Text {
    other_id != id
      and db.specimens.row(other_id) is some(other)
      and other.kind == kind
      and other.condition is :intact
      and other.promised == 0
  }

  for other in db.specimens.all_with_key(it => it.staying_intact, kind.key()) {
    if other.key() != id { return true }
  }

  false
}

pub fn of(db: State, id: Str, specimen: Specimen) -> Preciousness {
  match specimen.condition {
    :fragments => :fragments
    :broken => :broken
    :intact if specimen.promised > 0 => :to_be_cut
    :intact => if is_last_intact(db, id) { :last_intact } else { :intact }
  }
}
