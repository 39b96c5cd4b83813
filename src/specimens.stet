// One specimen's record, and how curators add, correct and remove it.
import calls { Edit, Seen }
import server/backend { Tx, User }
import ../share/grams { Grams, Weight }
import ../share/terms { Condition, Part, Stage }
import ./access { Viewer }
import ./account
import ./cards { Card }
import ./catalog { CatalogNumber, Kind, LogEntry, Note, ShortText, Specimen }
import ./books
import ./consent
import ./consent_proofs
import ./notable
import ./safeguard
import ./species
import ./state { State }

// What a curator enters. `species_id` is none until they've picked one.
pub data Details {
  number: CatalogNumber,
  species_id: Text?,
  part: Part = :bone,
  condition: Condition = :intact,
  weight: Weight,
  reserve: Weight,
  shelf: ShortText = "",
  note: Note = "",
}

fn Details.new(saved: Specimen) -> Details {
  Specimen { number, kind, condition, weight, reserve, shelf, note, promised: _ } = saved
  Details {
    number,
    species_id: kind.species_id,
    part: kind.part,
    condition,
    weight,
    reserve,
    shelf,
    note,
  }
}

pub data LogLine { at: Moment, author: Text, text: Text }

// The shelf and the log are empty for a researcher.
pub data Record { card: Card, details: Details, log: List<LogLine> }

export query one(user: User, db: State, id: Text) -> Record {
  (viewer, saved) = (access.viewer(user), find(db, id))
  Record {
    card: Card(db, id, saved),
    details: Details { ..Details(saved), shelf: access.shelf(viewer, saved) },
    log: history(db, viewer, id),
  }
}

pub fn history(db: State, viewer: Viewer, id: Str) -> List<LogLine> {
  access.specimen_log(db, viewer, id).map(entry => LogLine {
    at: entry.at,
    author: account.name_of(db, entry.author_id),
    text: entry.text,
  })
}

pub fn find(db: State, id: Str) -> Specimen {
  db.specimens.get(id) else fail calls.not_found("That specimen isn't in the catalog.")
}

export mutation add(edit db: State, edit tx: Tx, details: Details) -> Text {
  access.writer(tx).check_has(:curate)
  list_new(edit db, edit tx, details)
}

// Returns the new specimen's id.
pub fn list_new(edit db: State, edit tx: Tx, details: Details) -> Text {
  id = tx.new_id()
  specimen = checked(db, id, details, 0)
  db.specimens.insert(id, specimen)
  log(edit db, edit tx, id, "Listed as {specimen.condition.name}, at {grams.text(specimen.weight)}")
  id
}

export mutation update(edit db: State, edit tx: Tx, id: Text, change: Edit<Details>) -> Details {
  claim if succeeds and books.are_right(old db) { consent.is_kept(old db, db) }

  proof books.promised_means_approved(db)
  access.writer(tx).check_has(:curate)
  saved = find(db, id)
  edited = checked(db, id, change.over(Details(saved)), saved.promised)
  if edited == saved { return Details(saved) }

  if edited.kind != saved.kind and (saved.promised > 0 or has_request_at(db, id, :with_chair)) {
    fail calls.invalid("Its species and part can't change while it's chosen for a request.")
  }

  if edited.condition is :intact and has_request_at(db, id, :cut) {
    fail calls.invalid("A sample has been cut from it, so it can't be intact.", field: "condition")
  }

  outlook = safeguard.outlook(db, saved.kind)
  text = describe_edit(db, saved, edited)
  db.specimens.put(id, edited)
  notable.list_if_notable(edit db, edit tx, id, saved, edited, text)
  prove consent_proofs.is_kept_apart_from(old db, db, saved.kind)
  spec changed = db
  safeguard.keep_last_intact(edit db, edit tx, saved.kind, outlook)
  proof if books.are_right(old db) {
    consent_proofs.safeguard_keeps_consent(old db, changed, db, saved.kind)
  }

  log(edit db, edit tx, id, text)
  Details(edited)
}

// This is for a record that was made by mistake.
export mutation remove(edit db: State, edit tx: Tx, seen: Seen<Card>) {
  claim if succeeds and books.are_right(old db) { consent.is_kept(old db, db) }

  proof books.promised_means_approved(db)
  access.writer(tx).check_has(:curate)
  id = seen.value.id
  saved = find(db, id)
  seen.check_unchanged(Card(db, id, saved))
  if saved.promised > 0 or has_request_at(db, id, :with_chair) or has_request_at(db, id, :cut) {
    fail calls.invalid("It has been chosen for a sample, so its record has to stay.")
  }

  outlook = safeguard.outlook(db, saved.kind)
  db.specimens.remove(id)
  notable.list_if_notable(
    edit db,
    edit tx,
    id,
    saved,
    none,
    "Removed from the catalog, where it was {saved.condition.name}",
  )
  prove consent_proofs.is_kept_apart_from(old db, db, saved.kind)
  spec changed = db
  safeguard.keep_last_intact(edit db, edit tx, saved.kind, outlook)
  proof if books.are_right(old db) {
    consent_proofs.safeguard_keeps_consent(old db, changed, db, saved.kind)
  }

  log(edit db, edit tx, id, "Removed from the catalog")
}

// A rule calls this too, so only its claim would notice a mistake in it.
pub fn has_request_at(db: State, id: Str, stage: Stage) -> Bool {
  claim result == any request_id: Text {
    db.requests.row(request_id) is some(request)
      and request.stage == stage
      and request.approval?.specimen_id == id
  }

  for row in db.requests.all_with_key(it => it.specimen, id) {
    if row.value().stage == stage { return true }
  }

  false
}

pub fn log(edit db: State, edit tx: Tx, id: Str, text: Str) {
  db.specimen_log.insert((id, tx.new_id()), LogEntry { at: tx.now, author_id: tx.user_id, text })
}

// Returns the specimen that `details` describes, or says which field is wrong.
fn checked(db: State, id: Str, details: Details, promised: Weight) -> Specimen {
  Details { number, species_id, part, condition, weight, reserve, shelf, note } = details
  kind = Kind { species_id: species_id else "", part }
  if not db.species.has(kind.species_id) {
    fail calls.invalid("Choose a species from the list.", field: "species_id")
  }

  if reserve + promised > weight { fail calls.invalid(too_light(promised), field: "reserve") }

  specimen = Specimen {
    number: number.trim(),
    kind,
    condition,
    weight,
    reserve,
    promised,
    shelf,
    note,
  }

  if db.specimens.has_conflict(id, specimen) {
    fail calls.invalid("Another specimen has the number {specimen.number}.", field: "number")
  }

  specimen
}

fn too_light(promised: Grams) -> Text {
  if promised == 0 { return "The reserve can't be more than the weight." }
  "The weight has to cover the reserve and the {grams.text(promised)} that's approved. Take back an approval first."
}

fn describe_edit(db: State, was: Specimen, now: Specimen) -> Text {
  (old_species, new_species) =
    (species.names_of(db, was.kind.species_id), species.names_of(db, now.kind.species_id))
  values: List<(Str, Text, Text)> = [
    ("number", was.number, now.number),
    ("species", old_species.scientific, new_species.scientific),
    ("part", was.kind.part.name, now.kind.part.name),
    ("condition", was.condition.name, now.condition.name),
    ("weight", grams.text(was.weight), grams.text(now.weight)),
    ("reserve", grams.text(was.reserve), grams.text(now.reserve)),
  ]

  var changes = List<Text>()
  for (field, from, to) in values {
    if from != to { changes.push("{field} from {from} to {to}") }
  }

  if was.shelf != now.shelf { changes.push("the shelf") }
  if was.note != now.note { changes.push("the note") }
  "Changed {changes.join(", ")}"
}
