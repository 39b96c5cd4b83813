// Saves what happens to requests, and keeps each specimen's `promised` in step with them.
import server/backend { Tx }
import server/private_rows { Private }
import ../share/grams { Grams }
import ./books
import ./catalog { Specimen }
import ./notices
import ./sampling { Event, Request }
import ./state { State }

pub fn save(edit db: State, id: Str, request: Request) {
  claim if books.promises_add_up(old db) { books.promises_add_up(db) }

  was = db.requests.get(id) else panic("a request is never removed")
  add_to_promised(edit db, was.specimen_id(), -was.promised())
  add_to_promised(edit db, request.specimen_id(), request.promised())
  db.requests.put(id, Request { ..request, revision: was.revision + 1 })
}

// Nothing that people see changes, so the request keeps its revision.
pub fn set_stands(edit db: State, id: Str, stands: Bool) {
  _ = db.requests.update(id, request => {
    if edit request.approval is some(approval) { approval.stands = stands }
  })
}

fn add_to_promised(edit db: State, specimen_id: Str, change: Grams) {
  if change == 0 { return }
  specimen = db.specimens.get(specimen_id) else panic("a chosen specimen is never removed")
  db.specimens.put(specimen_id, Specimen { ..specimen, promised: specimen.promised + change })
}

// Adds a line to a request's history in the caller's name, and mails those whom it concerns. A
// plain message has no summary.
pub fn record(edit db: State, edit tx: Tx, id: Str, summary: Str, message: Str = "") {
  claim identical(db.requests, old db.requests) and identical(db.specimens, old db.specimens)

  add_event(edit db, edit tx, id, Event { at: tx.now, author_id: tx.user_id, summary, message })
}

// The same for a step on a whole study, whose caller sends one mail for all the samples.
pub fn record_without_mail(edit db: State, edit tx: Tx, id: Str, summary: Str, message: Str = "") {
  claim identical(db, State { ..old db, events: db.events })

  _ = add_line(edit db, edit tx, id, Event { at: tx.now, author_id: tx.user_id, summary, message })
}

// Adds a line in nobody's name, for what the desk does by itself. The caller may be another
// researcher, whose request is none of this one's business.
pub fn announce(edit db: State, edit tx: Tx, id: Str, summary: Str) {
  add_event(edit db, edit tx, id, Event { at: tx.now, author_id: none, summary, message: "" })
}

fn add_event(edit db: State, edit tx: Tx, id: Str, event: Event) {
  request = add_line(edit db, edit tx, id, event)
  if event.summary.is_empty() {
    notices.tell_of_message(edit tx, id, request)
  } else {
    notices.tell_of_step(edit tx, id, request, event.author_id)
  }
}

// Returns the request.
fn add_line(edit db: State, edit tx: Tx, id: Str, event: Event) -> Request {
  request = db.requests.get(id) else panic("a request is never removed")
  db.events.insert((id, tx.new_id()), Private(request.researcher_id, event))
  request
}
