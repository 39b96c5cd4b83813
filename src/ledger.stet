// Saves what happens to requests.
import server/backend { Tx }
import server/private_rows { Private }
import ./sampling { Event, Request }
import ./state { State }

pub fn save(edit db: State, id: Str, request: Request) {
  db.requests.put(id, Request { ..request, revision: request.revision + 1 })
}

// Adds a line to a request's history, in the caller's name.
pub fn record(edit db: State, edit tx: Tx, id: Str, summary: Str, message: Str = "") {
  owner = db.requests.get(id)?.researcher_id else panic("a request is never removed")
  event = Event { at: tx.now, author_id: tx.user_id, summary, message }
  db.events.insert((id, tx.new_id()), Private(owner, event))
}
