// A curator approves a choice of specimen. The chair signs if it's the last intact example, or one
// that they've sent this request back from.
import calls { Seen }
import server/backend { Tx }
import ../share/chair { Ground }
import ../share/grams
import ../share/terms { Preciousness, Stage }
import ./access
import ./catalog { Note, Specimen }
import ./books
import ./consent
import ./consent_proofs
import ./holding
import ./ledger
import ./notices
import ./preciousness
import ./requests { Version }
import ./safeguard
import ./sampling { Approval, Request }
import ./specimens
import ./state { State }
import ./study_proofs

// What someone saw when they decided. How much the specimen had to spare is left out, since it
// only matters that there's still enough.
pub data Choice { request: Version, specimen_id: Text, preciousness: Preciousness }

export mutation approve(edit db: State, edit tx: Tx, seen: Seen<Choice>, note: Note = "") {
  claim if succeeds and books.are_right(old db) { consent.is_kept(old db, db) }

  (id, specimen_id) = (seen.value.request.id, seen.value.specimen_id)
  _ = check_choice(db, seen, access.request_for(db, access.writer(tx), id, :approve), specimen_id)
  summary = choose(edit db, tx, id, specimen_id)
  ledger.record(edit db, edit tx, id, :step(summary, note))
  notices.tell_of_step(db, edit tx, id)
}

// Approves one request, whether by itself or in a study's plan. Returns the line for its history.
pub fn choose(edit db: State, tx: Tx, id: Str, specimen_id: Str) -> Text {
  claim if succeeds { study_proofs.only_chooses(old db, db) }
  claim if succeeds and books.are_right(old db) {
    books.are_right(db)
      and consent.is_kept(old db, db)
      and consent_proofs.gives_up_nothing(old db, db)
  }

  proof books.promised_means_approved(db)
  request = access.request_for(db, access.writer(tx), id, :approve)
  specimen = specimens.find(db, specimen_id)
  check_can_have(db, id, request, specimen_id, specimen)
  approval = Approval { specimen_id, curator_id: tx.user_id, at: tx.now }
  spec is_last_intact = preciousness.is_last_intact(db, specimen_id)
  why = why_chair_signs(db, request, specimen_id, specimen)
  stage: Stage = if why is none { :approved } else { :with_chair }
  ledger.save(edit db, id, Request { ..request, stage, approval })
  prove every other: Text {
    db.specimens.row(other) == (old db).specimens.row(other)
      or (other == specimen_id and not is_last_intact and books.promised(db, other) > 0)
  }

  proof if books.are_right(old db) {
    consent_proofs.choice_keeps_consent(old db, db, id, specimen_id)
  }

  ground = why else return "Approved a sample from {specimen.number}"
  "Chose {specimen.number}, {ground.words()}, and asked the chair to sign"
}

pub fn check_can_have(db: State, id: Str, request: Request, specimen_id: Str, specimen: Specimen) {
  check_can_give(specimen, request)
  if holding.held_by_others(db, id, request).has(specimen_id) {
    fail calls.invalid("Another sample of this study holds {specimen.number}.")
  }
}

pub fn why_chair_signs(
  db: State,
  request: Request,
  specimen_id: Str,
  specimen: Specimen,
) -> Ground? {
  claim if db.specimens.row(specimen_id) == specimen {
    (result is none)
      == not (preciousness.is_only_spare(db, specimen_id) or request.refused_ids.has(specimen_id))
  }

  chair.why_signs(preciousness.of(db, specimen_id, specimen), specimen_id, request.refused_ids)
}

// Nothing was set aside while the request waited for the chair, so the choice is checked again.
export mutation sign(edit db: State, edit tx: Tx, seen: Seen<Choice>, note: Note = "") {
  claim if succeeds and books.are_right(old db) { consent.is_kept(old db, db) }

  proof books.promised_means_approved(db)
  id = seen.value.request.id
  request = access.request_for(db, access.writer(tx), id, :sign)
  approval = request.approval else panic("a request only goes to the chair with an approval")
  specimen = check_choice(db, seen, request, approval.specimen_id)
  signed = Approval { ..approval, chair_id: tx.user_id }
  is_last_intact = preciousness.is_last_intact(db, approval.specimen_id)
  ledger.save(edit db, id, Request { ..request, stage: :approved, approval: signed })
  spec just_signed = db
  if is_last_intact { safeguard.let_approvals_stand(edit db, specimen.kind) }
  ledger.record(edit db, edit tx, id, :step("Signed for a sample from {specimen.number}", note))
  notices.tell_of_step(db, edit tx, id)
  proof if books.are_right(old db) {
    if is_last_intact {
      consent_proofs.last_signature_keeps_consent(
        old db,
        just_signed,
        db,
        id,
        approval.specimen_id,
        specimen.kind,
      )
    } else {
      consent_proofs.choice_keeps_consent(old db, db, id, approval.specimen_id)
    }
  }
}

// Returns the specimen, if it can give this sample and the person saw things as they are now.
pub fn check_choice(db: State, seen: Seen<Choice>, request: Request, specimen_id: Str) -> Specimen {
  specimen = specimens.find(db, specimen_id)
  check_can_give(specimen, request)

  now = preciousness.of(db, specimen_id, specimen)
  change = if seen.value.request.revision != request.revision {
    "The request has changed since you saw it."
  } else {
    "{specimen.number} now counts as “{now.label}”."
  }

  current = Choice {
    request: Version { id: seen.value.request.id, revision: request.revision },
    specimen_id,
    preciousness: now,
  }

  seen.check_unchanged(current, message: "{change} Please look again before you decide.")
  specimen
}

// The rules would all hold if every choice were refused, so this claims exactly when one passes.
fn check_can_give(specimen: Specimen, request: Request) {
  claim succeeds
    == (specimen.kind == request.kind
      and specimen.weight - specimen.promised - request.amount >= specimen.reserve)

  if specimen.kind != request.kind {
    fail calls.invalid("{specimen.number} isn't of the species and part that were asked for.")
  }

  if specimen.available() < request.amount {
    fail calls.invalid(
      "That would take {specimen.number} below its reserve. It has only {grams.text(specimen.available())} to spare."
    )
  }
}
