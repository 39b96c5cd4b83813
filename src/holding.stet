// A sample holds its specimen while it's with the chair, approved or cut, and no other sample of
// its study can have that one.
import ./sampling { Request }
import ./state { State }

// The specimens that the other samples of this request's study hold. A request that was made by
// itself has none.
pub fn held_by_others(db: State, id: Str, request: Request) -> List<Text> {
  study_id = request.study_id else return []
  samples = db.requests.all_with_key(it => it.study, study_id).to_list()
  samples
    .filter(((other_id, other)) => other_id != id and other.approval is not none)
    .map(((_, other)) => other.specimen_id())
}
