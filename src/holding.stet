// A sample holds its specimen while it's with the chair, approved or cut, and no other sample of
// its study can have that one.
import ./sampling { Request }
import ./state { State }

// The specimens that the other samples of this request's study hold. A request that was made by
// itself has none.
pub fn held_by_others(db: State, id: Str, request: Request) -> List<Text> {
  // A rule calls this too, so only its claim would notice a mistake in it.
  claim every specimen_id: Text {
    result.has(specimen_id) == any other_id: Text {
      other_id != id and request.study_id is some(study) and holds(db, other_id, study, specimen_id)
    }
  }

  study_id = request.study_id else return []
  samples = db.requests.all_with_key(it => it.study, study_id).to_list()
  holders = samples.filter(((other_id, other)) => other_id != id and other.approval is not none)
  prove every (other_id, other) in holders {
    other_id != id and holds(db, other_id, study_id, other.specimen_id())
  }

  prove every other_id: Text {
    if db.requests.row(other_id) is some(other) and other.study_id == study_id {
      samples.has((other_id, other))
    }
  }

  prove every other_id: Text {
    if other_id != id
        and db.requests.row(other_id) is some(other)
        and holds(db, other_id, study_id, other.specimen_id()) {
      holders.has((other_id, other))
    }
  }

  holders.map(((_, other)) => other.specimen_id())
}

// Rule 15 of NOTES.md, as `State.rules` proves it of every change.
pub spec fn are_apart(db: State) -> Bool {
  every id: Text {
    every other_id: Text {
      if other_id != id
          and db.requests.row(id) is some(request)
          and request.study_id is some(study) {
        not (holds(db, id, study, request.specimen_id())
          and holds(db, other_id, study, request.specimen_id()))
      }
    }
  }
}

spec fn holds(db: State, id: Text, study_id: Text, specimen_id: Text) -> Bool {
  db.requests.row(id) is some(sample)
    and sample.study_id == study_id
    and sample.stage is :with_chair | :approved | :cut
    and sample.specimen_id() == specimen_id
}
