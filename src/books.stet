// What's true of all the saved rows together. `State.invariants` proves that every change keeps it
// so, and the proofs about the chair rest on it. Nothing here runs.
import ./sampling { Request }
import ./state { State }

pub spec fn are_right(db: State) -> Bool { promises_add_up(db) and kinds_match(db) }

pub proof fn new_books_are_right() { claim are_right(State {}) }

pub spec fn is_approved_from(db: State, request_id: Text, specimen_id: Text) -> Bool {
  db.requests.row(request_id) is some(request)
    and request.stage is :approved
    and request.approval?.specimen_id == specimen_id
}

pub spec fn has_approval(db: State, specimen_id: Text) -> Bool {
  any request_id: Text { is_approved_from(db, request_id, specimen_id) }
}

pub spec fn kinds_match(db: State) -> Bool {
  every id: Text {
    if db.requests.row(id) is some(request) and request.stage is :approved {
      db.specimens.row(request.specimen_id())?.kind == request.kind
    }
  }
}

pub spec fn promises_add_up(db: State) -> Bool {
  every id: Text { unaccounted(db, id) == 0 }
}

// These three are in milligrams.
pub spec fn unaccounted(db: State, specimen_id: Text) -> Int {
  promised(db, specimen_id) - db.requests.sum(request => share(request, specimen_id))
}

pub spec fn promised(db: State, specimen_id: Text) -> Int {
  if db.specimens.row(specimen_id) is some(specimen) { specimen.promised.units } else { 0 }
}

spec fn share(request: Request, specimen_id: Text) -> Int {
  if request.specimen_id() == specimen_id { request.promised().units } else { 0 }
}

// The code asks whether any of a specimen is promised, where the rules speak of approved requests.
pub proof fn promised_means_approved(db: State) {
  claim if promises_add_up(db) {
    every id: Text { (promised(db, id) > 0) == has_approval(db, id) }
  }

  prove every id: Text {
    (db.requests.sum(request => share(request, id)) > 0) == has_approval(db, id)
  } by {
    shares_mean_approved(db, id)
  }
}

proof fn shares_mean_approved(db: State, id: Text) {
  claim (db.requests.sum(request => share(request, id)) > 0) == has_approval(db, id)

  rows = db.requests.contents().entry_list()
  prove db.requests.sum(request => share(request, id)) == rows.sum(row => share(row.value, id)) by {
    unfold db.requests.sum(request => share(request, id))
  }

  prove every row in rows { db.requests.row(row.key) == row.value }
  prove every key: Text {
    if db.requests.row(key) is some(request) {
      any row in rows { row.value == request }
    }
  }
}
