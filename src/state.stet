// What the server saves. Rows are held in memory, and each change is synced to a log on disk before
// the reply is sent. rules.stet has what every change has to follow.
import server/members
import server/private_rows { Private }
import server/saved_state
import server/store
import ./allowance { Tally }
import ./books
import ./catalog { LogEntry, NotableChange, Species, SpeciesIndexes, Specimen, SpecimenIndexes }
import ./consent
import ./holding
import ./roles { Role }
import ./rules
import ./sampling { Event, Proposal, Request, RequestIndexes, Study }

pub type UserName = Text
  where not it.is_blank() and it.char_count() <= 100, "Enter a name of up to 100 characters."

pub type State {
  // By user id. These are shown to others, and email addresses aren't.
  pub names: store.Table<Text, UserName> = store.Table(),
  pub species: store.Table<Text, Species, store.InMemory, SpeciesIndexes> = store.Table(),
  pub specimens: store.Table<Text, Specimen, store.InMemory, SpecimenIndexes> = store.Table(),
  pub specimen_log: store.Table<(Text, Text), LogEntry> = store.Table(),  // by specimen, then entry
  pub notable_changes: store.Table<Text, NotableChange> = store.Table(),  // oldest first
  pub requests: store.Table<Text, Request, store.InMemory, RequestIndexes> = store.Table(),
  pub studies: store.Table<Text, Study> = store.Table(),
  pub tallies: store.Table<Text, Tally> = store.Table(),  // by researcher

  // These belong to the request's researcher, and only access.stet can look inside them.
  pub proposals: store.Table<Text, Private<Proposal>> = store.Table(),    // by request
  pub events: store.Table<(Text, Text), Private<Event>> = store.Table(),  // by request, then event
}

pub State is store.Tables

pub const database = saved_state.Database<State>.new()

// Users sign in with an email address that they've shown is theirs. Their session is in a cookie.
pub const store_options: saved_state.Options = saved_state.Options {
  members: members.Options {
    token_transport: :cookie,
    names: :confirmed_emails,
    top_role: Role.admin.rank(),  // so that an admin who leaves can be removed by another
  },
}

pub State is saved_state.Stored {
  keeps_members = true
  keeps_jobs = true
  staff_role = Role.admin.rank()  // Only admins manage accounts, by the exports that take `Staff`.

  // This runs after every change, and nothing is saved if a check fails. The numbers are those of
  // the rules in NOTES.md. A check is written in one of three ways, by how much is proved of it.
  // - `guard_rule` alone only checks it.
  // - `keeps_rule` checks it too, and the `proved require` after it has `stet prove` show that no
  //   mutation can break it. That suits a check that holds whatever rows a change starts from.
  // - `guard_rule` and then `if not tx.skips_proof` is for one whose proof needs the rows to have
  //   been right before. The guard reads just the rows that changed, so that it stays quick, and
  //   the proof may be of a spec function about them all. Only a test that breaks a rule on purpose
  //   skips the proof, which `keeps_rule` allows for by itself.
  fn rules(before: State, after: State, edit tx: saved_state.Tx) {
    // A new table won't compile until it's listed here, as a reminder to give it a rule.
    State {
      names: _,
      species: _,
      specimens: _,
      specimen_log: _,
      notable_changes: _,
      requests: _,
      studies: _,
      tallies: _,
      proposals: _,
      events: _,
    } = after

    (user_id, role) = (tx.user_id, roles.with_rank(tx.role))

    // ## Who may write what

    // Who may do what, in README.md.
    tx.guard_rule(
      "only an admin sets someone else's name",
      rules.names_are_own(before, after, user_id, role),
    )

    // A researcher's limits, under "Asking" in NOTES.md.
    tx.guard_rule(
      "what a researcher writes comes out of their allowance",
      rules.writing_is_counted(before, after, user_id, role, tx.now),
    )

    // Rule 9.
    kept_catalog = tx.keeps_rule(
      "only a curator changes the catalog",
      rules.curators_keep_catalog(before, after, role),
    )
    proved require kept_catalog

    // Rules 8 and 14.
    kept_history =
      tx.keeps_rule("history is never rewritten", rules.history_only_grows(before, after))
    proved require kept_history

    // Rule 7.
    kept_asking = tx.keeps_rule(
      "only its researcher words a request",
      rules.researchers_word_requests(before, after, user_id),
    )
    proved require kept_asking

    // ## Studies

    // Rule 16.
    tx.guard_rule(
      "a study is asked for whole, and never changes",
      rules.studies_are_whole(before, after, user_id),
    )

    // Rule 7.
    tx.guard_rule(
      "a study is only reworded whole, while every sample is with the curator",
      rules.studies_are_worded_whole(before, after),
    )

    // Rule 15.
    tx.guard_rule(
      "no two samples of a study hold the same specimen",
      rules.samples_hold_different_specimens(before, after),
    )
    if not tx.skips_proof {
      proved require if holding.are_apart(before) { holding.are_apart(after) }
    }

    // ## The curator and the chair

    // Rule 4.
    kept_approvals = tx.keeps_rule(
      "only a curator approves, and never their own request",
      rules.curators_approve(before, after, user_id, role),
    )
    proved require kept_approvals

    // Rule 4.
    kept_signatures = tx.keeps_rule(
      "only the chair signs, and never for their own request or choice",
      rules.chairs_sign(before, after, user_id, role),
    )
    proved require kept_signatures

    // Rule 2.
    kept_last_intact = tx.keeps_rule(
      "the last intact example needs the chair's signature",
      rules.last_intact_is_signed_for(before, after),
    )
    proved require kept_last_intact

    // Rule 13.
    kept_refusals = tx.keeps_rule(
      "the chair's sending back is remembered, and nobody else's",
      rules.refusals_are_kept(before, after, role),
    )
    proved require kept_refusals

    // Rule 13.
    kept_refused = tx.keeps_rule(
      "a specimen that the chair sent a request back from needs their signature",
      rules.refusals_need_a_signature(before, after),
    )
    proved require kept_refused

    // Rule 3. consent.stet says more of it than the guard does.
    tx.guard_rule(
      "no withdrawal or edit gets round the chair",
      rules.last_intact_stays_signed_for(before, after),
    )
    if not tx.skips_proof {
      proved require if books.are_right(before) { consent.is_kept(before, after) }
    }

    // Rule 12.
    tx.guard_rule(
      "with no spare left, a specimen's first cut is one that the chair agreed to",
      rules.first_cuts_are_agreed(before, after),
    )
    if not tx.skips_proof {
      proved require if books.are_right(before) { consent.first_cuts_are_agreed(before, after) }
    }

    // ## A request's course, and its cut

    // Rule 5.
    matches = rules.samples_match_requests(before, after)
    tx.guard_rule("a sample is of the species and part that were asked for", matches)
    if not tx.skips_proof {
      proved require if books.are_right(before) { matches }
    }

    // Rules 4, 6 and 8.
    kept_order = tx.keeps_rule(
      "a request's stages come in order, and its last is final",
      rules.stages_come_in_order(before, after, user_id, role),
    )
    proved require kept_order

    // Rule 6.
    kept_cuts = tx.keeps_rule(
      "a cut comes off the specimen's weight",
      rules.cuts_come_off_the_weight(before, after),
    )
    proved require kept_cuts

    // Rule 6.
    kept_damage = tx.keeps_rule(
      "a specimen that was cut is never intact again, or removed",
      rules.cut_specimens_stay_cut(before, after),
    )
    proved require kept_damage

    // ## The catalog's books

    // Rule 14.
    kept_list = tx.keeps_rule(
      "no notable change is missing from the list",
      rules.notable_changes_are_listed(before, after, user_id, tx.now),
    )
    proved require kept_list

    // Rule 1.
    tx.guard_rule(
      "what's promised is the sum of the approved samples",
      rules.promises_add_up(before, after),
    )
    if not tx.skips_proof {
      proved require if books.are_right(before) { books.promises_add_up(after) }
    }
  }

  // Rules 1 and 5. A new release also tests this on all the rows that it starts with, so proofs can
  // rest on it.
  fn invariants(before: State, after: State, edit checks: saved_state.Checks) {
    stay_right = rules.books_stay_right(before, after)
    checks.guard_rule("the specimens agree with their approved samples", stay_right)

    // The first two are steps, which the proof for a start needs.
    proved require if before.requests.size() == 0 and checks.have_passed() { stay_right }
    proved require if checks.have_passed() { rules.is_one_change(before, after) }
    proved require if books.are_right(before) and checks.have_passed() { books.are_right(after) }
  }
}
