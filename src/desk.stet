// Lists of requests: what's waiting for someone, their own, and those on a specimen.
import server/backend { User }
import ../share/terms { Stage }
import ./access { Viewer }
import ./preciousness
import ./requests { Summary, summaries }
import ./sampling { Request }
import ./specimens
import ./state { State }

// How the whole museum stands, for its staff.
pub data Figures {
  with_curator: Int,
  with_chair: Int,
  approved: Int,
  specimens: Int,
  last_intact: Int,
}

// A request by itself, or the first of a study's `samples` that are with the curator.
pub data Undecided { request: Summary, samples: Int }

// An approved request, and where to find its specimen.
pub data Cutting { request: Summary, catalog_number: Text, shelf: Text }

// The first three have the requests that the viewer can act on, with the longest wait first.
pub data Desk {
  to_decide: List<Undecided>,
  to_sign: List<Summary>,
  to_cut: List<Cutting>,
  own: List<Summary>,
  figures: Figures?,
}

export query mine(user: User, db: State) -> Desk {
  viewer = access.viewer(user)
  Desk {
    to_decide: undecided(db, viewer).map(((id, request, samples)) => Undecided {
      request: Summary(db, viewer, id, request),
      samples,
    }),
    to_sign: summaries(db, viewer, access.requests_awaiting(db, viewer, :sign)),
    to_cut: to_cut(db, viewer),
    own: summaries(db, viewer, access.own_requests(db, viewer)).reversed(),
    figures: if viewer.has(:oversee) { figures(db) } else { none },
  }
}

// Each study is here once, with its first sample that's with the curator and how many are.
fn undecided(db: State, viewer: Viewer) -> List<(Text, Request, Int)> {
  var found = Map<Text, (Text, Request, Int)>()
  for (id, request) in access.requests_awaiting(db, viewer, :approve) {
    found.get_or_insert(request.study_id else id, (id, request, 0)).2 += 1
  }

  found.values()
}

fn to_cut(db: State, viewer: Viewer) -> List<Cutting> {
  var listed = List<Cutting>()
  for (id, request) in access.requests_awaiting(db, viewer, :record_cut) {
    specimen = specimens.find(db, request.specimen_id())
    listed.push(Cutting {
      request: Summary(db, viewer, id, request),
      catalog_number: specimen.number,
      shelf: access.shelf(viewer, specimen),
    })
  }

  listed
}

fn figures(db: State) -> Figures {
  Figures {
    with_curator: count_at(db, :submitted),
    with_chair: count_at(db, :with_chair),
    approved: count_at(db, :approved),
    specimens: db.specimens.size(),
    last_intact: db.specimens
      .all_by(it => it.staying_intact)
      .keys()
      .count(id => preciousness.is_last_intact(db, id)),
  }
}

fn count_at(db: State, stage: Stage) -> Int { db.requests.count_by(it => it.stage, stage.name) }

// How many decisions are waiting for the viewer.
export query waiting_count(user: User, db: State) -> Int {
  viewer = access.viewer(user)
  undecided(db, viewer).size + access.requests_awaiting(db, viewer, :sign).size
}

export query for_specimen(user: User, db: State, specimen_id: Text) -> List<Summary> {
  viewer = access.viewer(user)
  summaries(db, viewer, access.requests_on(db, viewer, specimen_id)).reversed()
}
