// What each step on a whole study does to the rows, which is how its loops are shown to keep the
// rules. Nothing here runs, and nothing here has to be trusted.
import ./access { Viewer }
import ./books { has_approval, is_approved_from }
import ./consent
import ./consent_proofs { has_same_asks, has_same_labels }
import ./preciousness
import ./state { State }

// Each request is as it was, or is the researcher's own and with the curator, and is either new or
// has at most a new amount.
pub spec fn only_asks(before: State, after: State, user_id: Text) -> Bool {
  identical(after.specimens, before.specimens) and every id: Text {
    identical(after.requests.row(id), before.requests.row(id))
      or (after.requests.row(id) is some(now)
        and now.stage is :submitted
        and now.researcher_id == user_id
        and if before.requests.row(id) is some(was) {
          was.stage is :submitted and consent_proofs.is_same_request(was, now)
        } else {
          now.refused_ids.is_empty()
        })
  }
}

pub proof fn asking_keeps_consent(before: State, after: State, user_id: Text) {
  require only_asks(before, after, user_id)
  claim consent.is_kept(before, after)

  prove every id: Text {
    every from: Text {
      is_approved_from(after, id, from) == is_approved_from(before, id, from)
    }
  }

  prove every id: Text { has_approval(after, id) == has_approval(before, id) }
  prove every id: Text {
    consent.is_signed_for(after, id) == consent.is_signed_for(before, id)
  }

  prove every id: Text {
    consent.has_standing_approval(after, id) == consent.has_standing_approval(before, id)
  }
}

// Each request is as it was, or has gone from the curator to the chair or to an approval. A last
// intact example is still that, since nothing is approved from it.
pub spec fn only_chooses(before: State, after: State) -> Bool {
  has_same_labels(before, after)
    and has_same_asks(before, after)
    and (every id: Text {
      if preciousness.is_only_spare(before, id) { preciousness.is_only_spare(after, id) }
    })
    and every id: Text {
      identical(after.requests.row(id), before.requests.row(id))
        or (before.requests.row(id)?.stage == :submitted
          and after.requests.row(id) is some(now)
          and (now.stage is :with_chair
            or (now.stage is :approved
              and not preciousness.is_only_spare(before, now.specimen_id()))))
    }
}

// Each request is as it was, or has been ended by someone who may, or has had no more done to it
// than the safeguard does.
pub spec fn only_ends(before: State, after: State, viewer: Viewer) -> Bool {
  has_same_asks(before, after) and every id: Text {
    identical(after.requests.row(id), before.requests.row(id))
      or (before.requests.row(id) is some(was)
        and after.requests.row(id) is some(now)
        and match now.stage {
          :withdrawn =>
            was.stage is :submitted | :with_chair | :approved and was.researcher_id == viewer.id
          :declined =>
            was.stage is :submitted and was.researcher_id != viewer.id and viewer.has(:curate)
          :approved | :with_chair =>
            was.stage is :approved and now.specimen_id() == was.specimen_id()
          else => false
        })
  }
}
