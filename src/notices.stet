// Mail that tells people when a request, a study or the catalog has news for them. It has a link
// and nothing of the proposal or the change, so whoever reads it still has to sign in.
import error
import json { Json }
import smtp
import server/backend { Tx }
import server/jobs
import server/mail
import ../share/terms { reference, Stage, study_reference }
import ./mail_settings
import ./roles { Duty }
import ./sampling { Request, Study }
import ./state { database }

type Topic = request | notable_change | study

data Notice { member_id: Text, topic: Topic = :request, topic_id: Text, subject: Text }

// Notices that an earlier release queued were all about requests.
Notice is Json {
  is_saved = true
  topic_id as "request_id"
}

data Notices {}

Notices is jobs.Queue {
  name = "notices"
  Value = Notice
}

// Tells the researcher, and whoever the request is now waiting for, but not the person who acted.
pub fn tell_of_step(edit tx: Tx, id: Str, request: Request, author_id: Text?) {
  subject = is_now(request, request.stage)
  tell(edit tx, [request.researcher_id] + staff_for(tx, request), author_id, id, subject)
}

// Warns the curator who approved a request that it has moved on to `stage`, since they may be about
// to cut. One who has lost that role can't cut, and may no longer see the request.
pub fn tell_approver(edit tx: Tx, id: Str, approved: Request, stage: Stage) {
  tell(edit tx, [approver(tx, approved) else return], none, id, is_now(approved, stage))
}

// `approved` is the request as it was before the move, since that curator may be about to cut.
pub fn tell_of_move(edit tx: Tx, id: Str, approved: Request) {
  var readers: List<Text> = [approved.researcher_id]
  if approver(tx, approved) is some(curator_id) { readers.push(curator_id) }
  tell(edit tx, readers, tx.user_id, id, "Request {reference(approved.number)} was moved")
}

fn approver(tx: Tx, approved: Request) -> Text? {
  curator = try tx.members.get(try approved.approval?.curator_id)
  if roles.with_rank(curator.role).has(:curate) { curator.id } else { none }
}

fn is_now(request: Request, stage: Stage) -> Text {
  "Request {reference(request.number)} is now {stage.label.lower_ascii()}"
}

// A researcher's message goes to the staff whose turn it is, and anyone else's to the researcher.
pub fn tell_of_message(edit tx: Tx, id: Str, request: Request) {
  readers = if tx.user_id == request.researcher_id {
    staff_with(tx, turn(request.stage) else :curate)
  } else {
    [request.researcher_id]
  }

  tell(edit tx, readers, tx.user_id, id, "Request {reference(request.number)} has a new message")
}

// Sends one mail to each person who'd be told of any sample, if they had come to these stages one
// at a time. `were_approved` has those whose approvals have just been given up.
pub fn tell_of_study(
  edit tx: Tx,
  id: Str,
  study: Study,
  stages: [Stage],
  were_approved: List<Request> = [],
) {
  var readers = Set.of([study.researcher_id] + were_approved.filter_map(it => approver(tx, it)))
  for stage in Set.of(stages) {
    if turn(stage) is some(duty) { readers.extend(staff_with(tx, duty)) }
  }

  subject = "Study {study_reference(study.number)} has news"
  for member_id in readers {
    if member_id != tx.user_id {
      Notices {}.add(edit tx, member_id, Notice { member_id, topic: :study, topic_id: id, subject })
    }
  }
}

pub fn tell_chairs_of_change(edit tx: Tx, change_id: Str, catalog_number: Str) {
  subject = "Specimen {catalog_number} has a notable catalog change"
  for member_id in staff_with(tx, :sign) {
    Notices {}.add(edit tx, member_id, Notice {
      member_id,
      topic: :notable_change,
      topic_id: change_id,
      subject,
    })
  }
}

table turn(stage: Stage) -> Duty? {
  :submitted  => :curate
  :with_chair => :sign
  else        => none
}

fn staff_for(tx: Tx, request: Request) -> List<Text> {
  duty = turn(request.stage) else return []
  staff_with(tx, duty).filter(id => id != request.researcher_id)
}

fn staff_with(tx: Tx, duty: Duty) -> List<Text> {
  tx.members.list().items
    .filter(member => roles.with_rank(member.role).has(duty))
    .map(member => member.id)
}

fn tell(edit tx: Tx, member_ids: [Text], author_id: Text?, request_id: Str, subject: Str) {
  for member_id in member_ids {
    if author_id != member_id {
      Notices {}.add(edit tx, member_id, Notice { member_id, topic_id: request_id, subject })
    }
  }
}

// Sends the notices until the server stops.
pub fn send_all() {
  Notices {}.run_calls(database, :one_peer, job => send(job.value))
}

// If this fails, it's called again later. A server that has no mail settings drops its notices.
fn send(notice: Notice) {
  (mailer, site_url) = (mail_settings.mailer(), mail_settings.site_url()) catch _ { return }
  member = database.members().get(notice.member_id) else return
  if member.disabled or member.invited { return }

  address =
    smtp.Address.parse_international(member.name) else fail jobs.give_up(error.other("bad address"))
  link: Href = match notice.topic {
    :request => "{site_url}/requests/{notice.topic_id}"
    :notable_change => "{site_url}/changes/{notice.topic_id}"
    :study => "{site_url}/studies/{notice.topic_id}"
  }

  message = smtp.Mail {
    sender: smtp.Mailbox { name: "Sampling Desk", address: mailer.sender },
    to: [smtp.Mailbox { name: "", address }],
    subject: notice.subject,
    text: "{notice.subject}.\n\n{link}\n",
  }

  with mail.Transport = mailer.relay { jobs.require_sent(mail.try_send("", message)) }
}
