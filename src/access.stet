// Who may see and do what. Queries and mutations ask these functions, and don't test the user
// themselves.
import calls
import server/backend { Tx, User }
import server/private_rows { Private }
import ../share/terms { Stage }
import ./catalog { LogEntry, NotableChange, Specimen }
import ./roles { Duty, Role }
import ./sampling { Event, Proposal, Request, Study }
import ./state { State }
import ./waiting

// Whoever is calling. Only this module can make one, so no code can ask as someone else.
pub check Viewer { pub readonly id: Text, pub readonly role: Role }

pub fn viewer(user: User) -> Viewer { Viewer { id: user.id, role: roles.with_rank(user.role) } }

// A mutation takes its caller from the transaction, as `State.rules` does.
pub fn writer(tx: Tx) -> Viewer { Viewer { id: tx.user_id, role: roles.with_rank(tx.role) } }

pub fn Viewer.has(self, duty: Duty) -> Bool { @role.has(duty) }

pub fn Viewer.check_has(self, duty: Duty) {
  if not @has(duty) { fail calls.forbidden(refusal_for(duty)) }
}

table refusal_for(duty: Duty) -> Str {
  :oversee       => "Only the museum's staff can see that."
  :curate        => "Only a curator can do that."
  :sign          => "Only the committee chair can do that."
  :manage_people => "Only an admin can do that."
}

// ## Specimens
// Everyone may see what the museum has, but only its staff may see where it's kept.

pub fn shelf(viewer: Viewer, specimen: Specimen) -> Text {
  claim if viewer.role is :researcher { result == "" } else { result == specimen.shelf }

  if viewer.has(:oversee) { specimen.shelf } else { "" }
}

// The newest entry comes first.
pub fn specimen_log(db: State, viewer: Viewer, id: Str) -> List<LogEntry> {
  claim if viewer.role is :researcher { result.is_empty() }

  if viewer.has(:oversee) { db.specimen_log.all().under(id).reversed().values() } else { [] }
}

// The newest comes first.
pub fn notable_change_ids(db: State, viewer: Viewer) -> List<Text> {
  claim succeeds == (viewer.role != :researcher)
  claim if succeeds {
    every id: Text { result.has(id) == (db.notable_changes.row(id) is not none) }
  }

  viewer.check_has(:oversee)
  db.notable_changes.all().reversed().keys()
}

pub fn notable_change(db: State, viewer: Viewer, id: Str) -> NotableChange {
  claim succeeds == (viewer.role != :researcher and db.notable_changes.row(id) is not none)

  viewer.check_has(:oversee)
  db.notable_changes.get(id) else fail calls.not_found("There's no such change.")
}

// ## Requests
// A request is seen by its researcher and by the museum's staff. Anyone else is told that there's
// no such request.

pub fn request(db: State, viewer: Viewer, id: Str) -> Request {
  claim succeeds
    == (db.requests.row(id) is some(saved)
      and (viewer.role != :researcher or saved.researcher_id == viewer.id))
  claim if succeeds { db.requests.row(id) == result }

  if db.requests.get(id) is some(saved) and may_see(viewer, saved.researcher_id) { return saved }
  fail calls.not_found("There's no such request, or it isn't yours.")
}

// These lists have ids and requests, with the oldest first.
pub fn requests(db: State, viewer: Viewer) -> List<(Text, Request)> {
  claim if viewer.role is :researcher {
    every (_, saved) in result { saved.researcher_id == viewer.id }
  }

  if viewer.has(:oversee) { db.requests.all().to_list() } else { own_requests(db, viewer) }
}

pub fn own_requests(db: State, viewer: Viewer) -> List<(Text, Request)> {
  db.requests.all_with_key(it => it.researcher, viewer.id).to_list()
}

pub fn requests_on(db: State, viewer: Viewer, specimen_id: Str) -> List<(Text, Request)> {
  claim if viewer.role is :researcher {
    every (_, saved) in result { saved.researcher_id == viewer.id }
  }

  chosen_for = db.requests.all_with_key(it => it.specimen, specimen_id).to_list()
  chosen_for.filter(((_, saved)) => may_see(viewer, saved.researcher_id))
}

pub fn requests_awaiting(db: State, viewer: Viewer, step: Step) -> List<(Text, Request)> {
  claim if viewer.role is :researcher {
    every (_, saved) in result { saved.researcher_id == viewer.id }
  }

  stages = Stage.all.filter(stage => taker(step, stage) != :nobody)
  due = stages.flat_map(stage => db.requests.all_with_key(it => it.stage, stage.name).to_list())
  due.filter(
    ((_, saved)) => step_refusal(viewer, saved, waiting.must_wait(db, saved), step) is none
  )
}

// The requests that `saved` is waiting for. A researcher isn't told, even of their own.
pub fn requests_ahead_of(db: State, viewer: Viewer, saved: Request) -> List<(Text, Request)> {
  claim if viewer.role is :researcher { result.is_empty() }

  if not viewer.has(:oversee) or not waiting.must_wait(db, saved) { return [] }
  waiting.can_go_first(db, saved.specimen_id())
}

pub fn proposal(db: State, viewer: Viewer, id: Str) -> Proposal {
  stored = db.proposals.get(id) else fail calls.not_found()
  unlock(viewer, stored) else fail calls.not_found()
}

// The oldest event comes first.
pub fn events(db: State, viewer: Viewer, id: Str) -> List<Event> {
  db.events.all().under(id).values().filter_map(stored => unlock(viewer, stored))
}

fn may_see(viewer: Viewer, researcher_id: Str) -> Bool {
  viewer.id == researcher_id or viewer.has(:oversee)
}

// This is the only way into a private row, as main.stet claims.
pub fn unlock<T: Copy + Owned>(viewer: Viewer, stored: Private<T>) -> T? {
  claim if viewer.role is :researcher and viewer.id != stored.owner { result is none }

  if not may_see(viewer, stored.owner) { return none }
  copy try stored.read(private_rows.read_as(stored.owner))
}

// ## Studies
// A study is seen by whoever may see its samples.

pub fn study(db: State, viewer: Viewer, id: Str) -> Study {
  claim succeeds
    == (db.studies.row(id) is some(saved)
      and (viewer.role != :researcher or saved.researcher_id == viewer.id))

  if db.studies.get(id) is some(saved) and may_see(viewer, saved.researcher_id) { return saved }
  fail calls.not_found("There's no such study, or it isn't yours.")
}

// These are in request order.
pub fn samples(db: State, viewer: Viewer, study_id: Str) -> List<(Text, Request)> {
  _ = study(db, viewer, study_id)
  db.requests.all_with_key(it => it.study, study_id).to_list()
}

// ## Steps

// What someone can do to a request.
pub type Step = amend | withdraw | approve | sign | decline | reopen | move | record_cut

// Returns the request, if `viewer` may take this step now. Otherwise it says why not.
pub fn request_for(db: State, viewer: Viewer, id: Str, step: Step) -> Request {
  saved = request(db, viewer, id)
  if step_refusal(viewer, saved, waiting.must_wait(db, saved), step) is some(reason) {
    fail calls.forbidden(reason)
  }

  saved
}

// A request's screen asks this too, so it offers only what the server would allow.
pub fn step_refusal(viewer: Viewer, saved: Request, must_wait: Bool, step: Step) -> Text? {
  claim if viewer.role is :researcher and saved.researcher_id != viewer.id { result is not none }

  is_own = saved.researcher_id == viewer.id
  match taker(step, saved.stage) {
    :nobody => "That can't be done, since the request is now {saved.stage.label.lower_ascii()}."
    :researcher if not is_own => "Only the researcher who asked can do that."
    :curator if not viewer.has(:curate) => refusal_for(:curate)
    :chair if not viewer.has(:sign) => refusal_for(:sign)
    :staff if not viewer.has(:oversee) => "Only a curator or the chair can do that."
    :curator | :chair | :staff if is_own => "Someone else has to decide on your own request."
    :chair if saved.approval?.curator_id == viewer.id =>
      "You chose this specimen as a curator, so another chair has to decide."
    :curator if step is :record_cut and must_wait =>
      "This has to wait, since the specimen's first cut must be one that the chair agreed to."
    else => none
  }
}

// What someone can do to a whole study. To decide is to approve a plan, or to decline.
pub table StudyStep | on_sample: Step {
  reword            | :amend
  decide            | :approve
  withdraw          | :withdraw
}

// Returns the samples that this step would act on, if `viewer` may take it now.
pub fn samples_for(db: State, viewer: Viewer, id: Str, step: StudyStep) -> List<(Text, Request)> {
  every_sample = samples(db, viewer, id)
  due = every_sample.filter(((_, saved)) => taker(step.on_sample, saved.stage) != :nobody)
  if step is :reword and due.size < every_sample.size {
    fail calls.forbidden("A study can only be reworded while every sample is with the curator.")
  }

  stage = if step is :withdraw { "open" } else { "with the curator" }
  (_, first) =
    due.first() else fail calls.forbidden("None of this study's samples is still {stage}.")
  if step_refusal(viewer, first, false, step.on_sample) is some(reason) {
    fail calls.forbidden(reason)
  }

  due
}

type Taker = nobody | researcher | curator | chair | staff

// Who may take each step at each stage.
table taker(step: Step, stage: Stage) -> Taker {
  :amend                          | :submitted                             => :researcher
  :withdraw                       | :submitted or :with_chair or :approved => :researcher
  :approve or :decline            | :submitted                             => :curator
  :sign or :decline               | :with_chair                            => :chair
  :reopen                         | :with_chair                            => :staff
  :reopen or :move or :record_cut | :approved                              => :curator
  _                               | _                                      => :nobody
}
