// Saves what happens to requests, and keeps each specimen's `promised` in step with them.
import server/backend { Tx }
import server/private_rows { Private }
import ../share/grams { Grams }
import ./books
import ./catalog { Specimen }
import ./sampling { Event, Request }
import ./state { State }

pub fn save(edit db: State, id: Str, request: Request) {
  claim if books.promises_add_up(old db) { books.promises_add_up(db) }

  was = db.requests.get(id) else panic("a request is never removed")
  add_to_promised(edit db, was.specimen_id(), -was.promised())
  add_to_promised(edit db, request.specimen_id(), request.promised())
  db.requests.put(id, Request { ..request, revision: was.revision + 1 })
}

// Nothing that people see changes, so the request keeps its revision.
pub fn set_stands(edit db: State, id: Str, stands: Bool) {
  _ = db.requests.update(id, request => {
    if edit request.approval is some(approval) { approval.stands = stands }
  })
}

fn add_to_promised(edit db: State, specimen_id: Str, change: Grams) {
  if change == 0 { return }
  specimen = db.specimens.get(specimen_id) else panic("a chosen specimen is never removed")
  db.specimens.put(specimen_id, Specimen { ..specimen, promised: specimen.promised + change })
}

// What a line of a request's history says.
// - A `step` is the caller's. Its summary is in the desk's words, and its note in theirs.
// - A `message` is only the caller's words.
// - An `announcement` is in nobody's name, for what the desk does by itself. The caller may be
//   another researcher, whose request is none of this one's business.
pub type Entry = step(summary: Text, note: Text) | message(Text) | announcement(summary: Text)

// Adds a line to a request's history. This mails nobody, so follow it with one of notices.stet's.
pub fn record(edit db: State, edit tx: Tx, id: Str, entry: Entry) {
  claim identical(db, State { ..old db, events: db.events })

  event = match entry {
    :step(summary, note) => Event { at: tx.now, author_id: tx.user_id, summary, message: note }
    :message(message) => Event { at: tx.now, author_id: tx.user_id, summary: "", message }
    :announcement(summary) => Event { at: tx.now, author_id: none, summary, message: "" }
  }

  request = db.requests.get(id) else panic("a request is never removed")
  db.events.insert((id, tx.new_id()), Private(request.researcher_id, event))
}
