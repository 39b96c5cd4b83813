// What a researcher does: asks for a sample, and amends the request while it waits.
import calls { Edit }
import server/backend { Tx }
import server/private_rows { Private }
import ../share/grams { Amount }
import ../share/terms { Part }
import ./access
import ./allowance
import ./catalog { Kind }
import ./holding
import ./ledger
import ./notices
import ./ranking
import ./sampling { Message, Proposal, Request, Title }
import ./state { State }
import ./studies { Wording }
import ./study_asking

// The part of a request that can be amended.
pub data Particulars { amount: Amount, title: Title, purpose: Message }

pub fn Particulars.new(request: Request, proposal: Proposal) -> Particulars {
  Particulars { amount: request.amount, title: proposal.title, purpose: proposal.purpose }
}

fn Particulars.wording(self) -> Wording { Wording { title: @title, purpose: @purpose } }

// Returns the new request's id. A preferred specimen is only a wish, since the curator chooses.
export mutation ask(
  edit db: State,
  edit tx: Tx,
  species_id: Text,
  part: Part,
  preferred_id: Text?,
  particulars: Particulars,
) -> Text {
  kind = Kind { species_id, part }
  check_can_spare(db, kind, particulars.amount)
  if preferred_id is some(wanted) and db.specimens.get(wanted)?.kind != kind {
    fail calls.invalid("The specimen that you preferred isn't of that species and part.")
  }

  id = add_request(edit db, edit tx, kind, particulars, preferred_id: preferred_id)
  ledger.record(edit db, edit tx, id, :step("Asked for {grams.text(particulars.amount)}", ""))
  notices.tell_of_step(db, edit tx, id)
  id
}

// Returns the new request's id. The caller adds its first line of history.
pub fn add_request(
  edit db: State,
  edit tx: Tx,
  kind: Kind,
  particulars: Particulars,
  preferred_id: Text? = none,
  study_id: Text? = none,
) -> Text {
  id = tx.new_id()
  allowance.spend(edit db, tx, id)
  db.requests.insert(id, Request {
    number: db.requests.size() + 1,
    researcher_id: tx.user_id,
    asked_at: tx.now,
    kind,
    amount: particulars.amount,
    preferred_id,
    study_id,
  })

  save_proposal(edit db, tx, id, particulars)
  id
}

export mutation amend(
  edit db: State,
  edit tx: Tx,
  id: Text,
  change: Edit<Particulars>,
) -> Particulars {
  viewer = access.writer(tx)
  request = access.request_for(db, viewer, id, :amend)
  saved = Particulars(request, access.proposal(db, viewer, id))
  particulars = change.over(saved)
  if particulars == saved { return particulars }
  if particulars.amount > saved.amount {
    check_can_spare(
      db,
      request.kind,
      particulars.amount,
      held_ids: holding.held_by_others(db, id, request),
    )
  }

  if request.study_id is some(study_id) and particulars.wording() != saved.wording() {
    study_asking.reword_samples(
      edit db,
      edit tx,
      study_id,
      particulars.wording(),
      amended: (id, particulars.amount),
    )
  } else {
    revise(edit db, tx, id, request, particulars)
    ledger.record(
      edit db,
      edit tx,
      id,
      :step(describe_amendment(saved.amount, particulars.amount), ""),
    )
    notices.tell_of_step(db, edit tx, id)
  }

  particulars
}

// The caller adds the line of history.
pub fn revise(edit db: State, tx: Tx, id: Str, request: Request, particulars: Particulars) {
  allowance.spend(edit db, tx, id)
  ledger.save(edit db, id, Request { ..request, amount: particulars.amount })
  save_proposal(edit db, tx, id, particulars)
}

fn check_can_spare(db: State, kind: Kind, amount: Amount, held_ids: List<Text> = []) {
  ranked = ranking.for_kind(db, kind, amount, held_ids: held_ids)
  if ranked.able.is_empty() {
    apart = if ranked.held > 0 { ", apart from any that this study holds" } else { "" }
    fail calls.invalid(
      "No matching specimen can spare {grams.text(amount)}{apart}.",
      field: "amount",
    )
  }
}

fn save_proposal(edit db: State, tx: Tx, id: Str, particulars: Particulars) {
  db.proposals.put(id, Private(tx.user_id, Proposal {
    title: particulars.title,
    purpose: particulars.purpose,
  }))
}

pub fn describe_amendment(was: Amount, now: Amount) -> Text {
  if was == now { return "Reworded the proposal" }
  "Amended the request from {grams.text(was)} to {grams.text(now)}"
}
