// What a researcher does: asks for a sample, and amends the request while it waits.
import calls { Edit }
import server/backend { Tx }
import ../share/grams { Amount }
import ../share/terms { Part }
import ./access
import ./catalog { Kind }
import ./consent
import ./holding
import ./ledger
import ./notices
import ./proposing { Particulars }
import ./ranking
import ./state { State }
import ./study_proofs

// Returns the new request's id. A preferred specimen is only a wish, since the curator chooses.
export mutation ask(
  edit db: State,
  edit tx: Tx,
  species_id: Text,
  part: Part,
  preferred_id: Text?,
  particulars: Particulars,
) -> Text {
  kind = Kind { species_id, part }
  check_can_spare(db, kind, particulars.amount)
  if preferred_id is some(wanted) and db.specimens.get(wanted)?.kind != kind {
    fail calls.invalid("The specimen that you preferred isn't of that species and part.")
  }

  id = proposing.add_request(edit db, edit tx, kind, particulars, preferred_id: preferred_id)
  ledger.record(edit db, edit tx, id, :step("Asked for {grams.text(particulars.amount)}", ""))
  notices.tell_of_step(db, edit tx, id)
  id
}

export mutation amend(
  edit db: State,
  edit tx: Tx,
  id: Text,
  change: Edit<Particulars>,
) -> Particulars {
  claim if succeeds { study_proofs.only_asks(old db, db, old tx.user_id) }
  claim if succeeds { consent.is_kept(old db, db) }

  viewer = access.writer(tx)
  request = access.request_for(db, viewer, id, :amend)
  saved = Particulars(request, access.proposal(db, viewer, id))
  particulars = change.over(saved)
  if particulars == saved { return particulars }
  if particulars.amount > saved.amount {
    check_can_spare(
      db,
      request.kind,
      particulars.amount,
      held_ids: holding.held_by_others(db, id, request),
    )
  }

  if request.study_id is some(study_id) and particulars.wording() != saved.wording() {
    var samples = proposing.reworded(db, tx, study_id, particulars.wording())
    samples[id] = particulars  // Its amount may be new too.
    proposing.revise_study(edit db, edit tx, study_id, samples)
  } else {
    proposing.revise(edit db, edit tx, id, particulars)
    notices.tell_of_step(db, edit tx, id)
  }

  proof study_proofs.asking_keeps_consent(old db, db, tx.user_id)
  particulars
}

fn check_can_spare(db: State, kind: Kind, amount: Amount, held_ids: List<Text> = []) {
  ranked = ranking.for_kind(db, kind, amount, held_ids: held_ids)
  if ranked.able.is_empty() {
    apart = if ranked.held > 0 { ", apart from any that this study holds" } else { "" }
    fail calls.invalid(
      "No matching specimen can spare {grams.text(amount)}{apart}.",
      field: "amount",
    )
  }
}
