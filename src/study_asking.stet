// A researcher asks for a whole study at once, or rewords it. Each sample is an ordinary request.
import calls { Edit }
import server/backend { Tx }
import ../share/grams { Amount }
import ../share/terms { Part, StudySize, study_reference }
import ./access
import ./allowance
import ./books
import ./catalog { Kind }
import ./consent
import ./ledger
import ./notices
import ./proposing { Particulars, Wording }
import ./ranking
import ./sampling { Message, Study, Title }
import ./state { State }
import ./studies
import ./study_proofs

pub type SampleCount = Int where 1 <= it <= 50, "Enter a number of samples from 1 to 50."

// `id` only tells a form's rows apart, and `species_id` is none until one is picked. `amount` is
// that of each sample.
pub data Line {
  key id: Int,
  species_id: Text?,
  part: Part = :bone,
  samples: SampleCount,
  amount: Amount,
}

fn Line.kind(self) -> Kind { Kind { species_id: @species_id else "", part: @part } }

pub data NewStudy { lines: List<Line>, title: Title, purpose: Message }

// Returns the new study's id.
export mutation ask(edit db: State, edit tx: Tx, asked: NewStudy) -> Text {
  claim if succeeds {
    db.requests.size() == (old db).requests.size() + asked.lines.sum(line => Int(line.samples))
  }

  claim if succeeds { consent.is_kept(old db, db) }

  NewStudy { lines, title, purpose } = asked
  total = lines.sum(line => Int(line.samples))
  size = StudySize.of(total)
    else fail calls.invalid("A study has 2 to 50 samples in all, and this one has {total}.")
  for i in 0..lines.size { check_line(db, lines, i) }
  allowance.check_room(db, tx, size)

  study_id = tx.new_id()
  study = Study { number: db.studies.size() + 1, researcher_id: tx.user_id, size }
  db.studies.insert(study_id, study)
  for done, line in lines {
    invariant db.requests.size()
      == (old db).requests.size() + lines[..done].sum(it => Int(it.samples))
    invariant study_proofs.only_asks(old db, db, tx.user_id)
    invariant if books.promises_add_up(old db) { books.promises_add_up(db) }

    particulars = Particulars { amount: line.amount, title, purpose }
    summary = "Asked for {grams.text(line.amount)}, as part of {study_reference(study.number)}"
    spec earlier = db.requests.size()
    for added in 0..line.samples {
      invariant db.requests.size() == earlier + added
      invariant study_proofs.only_asks(old db, db, tx.user_id)
      invariant if books.promises_add_up(old db) { books.promises_add_up(db) }

      id = proposing.add_request(edit db, edit tx, line.kind(), particulars, study_id: study_id)
      ledger.record(edit db, edit tx, id, :step(summary, ""))
    }
  }

  proof study_proofs.asking_keeps_consent(old db, db, tx.user_id)
  notices.tell_of_study(edit tx, study_id, study, [:submitted])
  study_id
}

fn check_line(db: State, lines: [Line], i: Int) {
  (line, kind) = (lines[i], lines[i].kind())
  species = db.species.get(kind.species_id)
    else fail calls.invalid("Choose a species for line {i + 1}.", field: "lines[{i}].species_id")
  name = "Line {i + 1} ({species.scientific_name}, {kind.part.name})"
  if lines[..i].find_where(other => other.kind() == kind) is some(earlier) {
    fail calls.invalid(
      "{name} has the same species and part as line {earlier + 1}.",
      field: "lines[{i}].part",
    )
  }

  able = ranking.able_of(db, kind, line.amount).size
  if able < line.samples {
    needed = line.samples.with_noun("specimen", "different specimens")
    fail calls.invalid(
      "{name} needs {needed} with {grams.text(line.amount)} to spare, and the museum has {able}.",
      field: "lines[{i}].samples",
    )
  }
}

export mutation reword(edit db: State, edit tx: Tx, id: Text, change: Edit<Wording>) -> Wording {
  viewer = access.writer(tx)
  saved = studies.wording_of(db, viewer, access.samples_for(db, viewer, id, :reword))
  wording = change.over(saved)
  if wording == saved { return wording }
  samples = proposing.reworded(db, tx, id, wording)
  proposing.revise_study(edit db, edit tx, id, samples)
  wording
}
