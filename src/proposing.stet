// Saves what a researcher asks for, and how they amend it, whether it's a request by itself or a
// study's sample.
import server/backend { Tx }
import server/private_rows { Private }
import ../share/grams { Amount }
import ./access
import ./allowance
import ./books
import ./catalog { Kind }
import ./consent
import ./ledger
import ./notices
import ./sampling { Message, Proposal, Request, Title }
import ./state { State }
import ./study_proofs

// The part of a request that can be amended.
pub data Particulars { amount: Amount, title: Title, purpose: Message }

pub fn Particulars.new(request: Request, proposal: Proposal) -> Particulars {
  Particulars { amount: request.amount, title: proposal.title, purpose: proposal.purpose }
}

// The part of that which a study's samples share.
pub data Wording { title: Title, purpose: Message }

pub fn Particulars.wording(self) -> Wording { Wording { title: @title, purpose: @purpose } }

pub fn Wording.for_amount(self, amount: Amount) -> Particulars {
  Particulars { amount, title: @title, purpose: @purpose }
}

// Returns the new request's id. The caller adds its first line of history.
pub fn add_request(
  edit db: State,
  edit tx: Tx,
  kind: Kind,
  particulars: Particulars,
  preferred_id: Text? = none,
  study_id: Text? = none,
) -> Text {
  id = tx.new_id()
  allowance.spend(edit db, tx, id)
  db.requests.insert(id, Request {
    number: db.requests.size() + 1,
    researcher_id: tx.user_id,
    asked_at: tx.now,
    kind,
    amount: particulars.amount,
    preferred_id,
    study_id,
  })

  save_proposal(edit db, tx, id, particulars)
  id
}

// Saves new particulars, with a line of history. The caller sends the mail.
pub fn revise(edit db: State, edit tx: Tx, id: Str, particulars: Particulars) {
  claim if succeeds { study_proofs.only_asks(old db, db, old tx.user_id) }

  request = access.request_for(db, access.writer(tx), id, :amend)
  allowance.spend(edit db, tx, id)
  ledger.save(edit db, id, Request { ..request, amount: particulars.amount })
  save_proposal(edit db, tx, id, particulars)
  summary = describe_amendment(request.amount, particulars.amount)
  ledger.record(edit db, edit tx, id, :step(summary, ""))
}

// What each sample of a study would have with new words, by its id, if the caller may reword them.
pub fn reworded(db: State, tx: Tx, study_id: Str, wording: Wording) -> Map<Text, Particulars> {
  samples = access.samples_for(db, access.writer(tx), study_id, :reword)
  Map.of(samples, ((id, request)) => (id, wording.for_amount(request.amount)))
}

// Revises all of a study's samples as one step.
pub fn revise_study(edit db: State, edit tx: Tx, study_id: Str, samples: Map<Text, Particulars>) {
  claim if succeeds { consent.is_kept(old db, db) }
  claim if succeeds { study_proofs.only_asks(old db, db, old tx.user_id) }

  allowance.check_room(db, tx, samples.size)
  for id, particulars in samples {
    invariant study_proofs.only_asks(old db, db, tx.user_id)
    invariant if books.promises_add_up(old db) { books.promises_add_up(db) }

    revise(edit db, edit tx, id, particulars)
  }

  proof study_proofs.asking_keeps_consent(old db, db, tx.user_id)
  study = access.study(db, access.writer(tx), study_id)
  notices.tell_of_study(edit tx, study_id, study, [:submitted])
}

fn save_proposal(edit db: State, tx: Tx, id: Str, particulars: Particulars) {
  db.proposals.put(id, Private(tx.user_id, Proposal {
    title: particulars.title,
    purpose: particulars.purpose,
  }))
}

fn describe_amendment(was: Amount, now: Amount) -> Text {
  if was == now { return "Reworded the proposal" }
  "Amended the request from {grams.text(was)} to {grams.text(now)}"
}
