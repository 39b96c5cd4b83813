// Mail that tells people when a request, a study or the catalog has news for them. It has a link
// and nothing of the proposal or the change, so whoever reads it still has to sign in.
import error
import json { Json }
import smtp
import server/backend { Tx }
import server/jobs
import server/mail
import ../share/terms { reference, Stage, study_reference }
import ./mail_settings
import ./roles { Duty }
import ./sampling { Request, Study }
import ./state { database, State }

type Topic = request | notable_change | study

data Notice { member_id: Text, topic: Topic = :request, topic_id: Text, subject: Text }

// Notices that an earlier release queued were all about requests.
Notice is Json {
  is_saved = true
  topic_id as "request_id"
}

data Notices {}

Notices is jobs.Queue {
  name = "notices"
  Value = Notice
}

// ## Who is told of what

// Tells the researcher, and whoever the request is now waiting for.
pub fn tell_of_step(db: State, edit tx: Tx, id: Str) {
  request = db.requests.get(id) else panic("a request is never removed")
  readers = but_caller(tx, [request.researcher_id] + next_to_decide(tx, request.stage))
  tell(edit tx, readers, :request, id, is_now(request, request.stage))
}

// Here and below, `was` is the request just before the step. Its researcher knows of a withdrawal,
// and nobody decides next.
pub fn tell_of_withdrawal(edit tx: Tx, id: Str, was: Request) {
  tell(edit tx, approver(tx, was), :request, id, is_now(was, :withdrawn))
}

// The desk does this by itself, so even the person whose change caused it is told.
pub fn tell_of_return_to_chair(edit tx: Tx, id: Str, was: Request) {
  readers = [was.researcher_id] + next_to_decide(tx, :with_chair) + approver(tx, was)
  tell(edit tx, readers, :request, id, is_now(was, :with_chair))
}

pub fn tell_of_move(edit tx: Tx, id: Str, was: Request) {
  readers = but_caller(tx, [was.researcher_id] + approver(tx, was))
  tell(edit tx, readers, :request, id, "Request {reference(was.number)} was moved")
}

// A researcher's message goes to the staff whose turn it is, and anyone else's to the researcher.
pub fn tell_of_message(edit tx: Tx, id: Str, request: Request) {
  readers = if tx.user_id == request.researcher_id {
    but_caller(tx, staff_with(tx, turn(request.stage) else :curate))
  } else {
    [request.researcher_id]
  }

  tell(edit tx, readers, :request, id, "Request {reference(request.number)} has a new message")
}

// Tells each person who'd be told of any sample, if they had come to these stages one at a time.
// `closed` has the samples that have just been ended, as they were before.
pub fn tell_of_study(
  edit tx: Tx,
  id: Str,
  study: Study,
  stages: [Stage],
  closed: List<Request> = [],
) {
  var readers = [study.researcher_id] + closed.flat_map(was => approver(tx, was))
  for stage in Set.of(stages) { readers += next_to_decide(tx, stage) }
  subject = "Study {study_reference(study.number)} has news"
  tell(edit tx, but_caller(tx, readers), :study, id, subject)
}

pub fn tell_chairs_of_change(edit tx: Tx, change_id: Str, catalog_number: Str) {
  subject = "Specimen {catalog_number} has a notable catalog change"
  tell(edit tx, staff_with(tx, :sign), :notable_change, change_id, subject)
}

fn is_now(request: Request, stage: Stage) -> Text {
  "Request {reference(request.number)} is now {stage.label.lower_ascii()}"
}

// The curator who may be about to cut this request, if there is one. One who has lost that role
// can't cut, and may no longer see the request.
fn approver(tx: Tx, request: Request) -> List<Text> {
  if request.stage != :approved { return [] }
  curator = tx.members.get(request.approval?.curator_id else return []) else return []
  if roles.with_rank(curator.role).has(:curate) { [curator.id] } else { [] }
}

table turn(stage: Stage) -> Duty? {
  :submitted  => :curate
  :with_chair => :sign
  else        => none
}

fn next_to_decide(tx: Tx, stage: Stage) -> List<Text> { staff_with(tx, turn(stage) else return []) }

fn staff_with(tx: Tx, duty: Duty) -> List<Text> {
  tx.members.list().items
    .filter(member => roles.with_rank(member.role).has(duty))
    .map(member => member.id)
}

fn but_caller(tx: Tx, member_ids: [Text]) -> List<Text> {
  member_ids.filter(id => id != tx.user_id)
}

// ## Sending

// Queues one notice for each reader, however often they're listed.
fn tell(edit tx: Tx, readers: [Text], topic: Topic, topic_id: Str, subject: Str) {
  for member_id in Set.of(readers) {
    Notices {}.add(edit tx, member_id, Notice { member_id, topic, topic_id, subject })
  }
}

// Sends the notices until the server stops.
pub fn send_all() {
  Notices {}.run_calls(database, :one_peer, job => send(job.value))
}

// If this fails, it's called again later. A server that has no mail settings drops its notices.
fn send(notice: Notice) {
  (mailer, site_url) = (mail_settings.mailer(), mail_settings.site_url()) catch _ { return }
  member = database.members().get(notice.member_id) else return
  if member.disabled or member.invited { return }

  address =
    smtp.Address.parse_international(member.name) else fail jobs.give_up(error.other("bad address"))
  link: Href = match notice.topic {
    :request => "{site_url}/requests/{notice.topic_id}"
    :notable_change => "{site_url}/changes/{notice.topic_id}"
    :study => "{site_url}/studies/{notice.topic_id}"
  }

  message = smtp.Mail {
    sender: smtp.Mailbox { name: "Sampling Desk", address: mailer.sender },
    to: [smtp.Mailbox { name: "", address }],
    subject: notice.subject,
    text: "{notice.subject}.\n\n{link}\n",
  }

  with mail.Transport = mailer.relay { jobs.require_sent(mail.try_send("", message)) }
}
