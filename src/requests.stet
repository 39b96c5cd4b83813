// A request, as its researcher and the museum's staff see it, and their messages about it.
import fields
import server/backend { Tx, User }
import ../share/grams { Grams }
import ../share/terms { Part, reference, Stage, study_reference }
import ./access { Step, Viewer }
import ./account
import ./allowance
import ./cards { Card }
import ./catalog { Kind }
import ./holding
import ./ledger
import ./notices
import ./proposing { Particulars }
import ./ranking { Extent, Ranking }
import ./sampling { Message, Request }
import ./species { Names }
import ./state { State }
import ./waiting

pub data StudyLink { id: Text, reference: Text }

// What a list shows of a request.
pub data Summary {
  key id: Text,
  reference: Text,
  title: Text,
  researcher: Text,
  asked_at: Moment,
  species: Names,
  part: Part,
  amount: Grams,
  taken: Grams,
  stage: Stage,
  study: StudyLink?,
}

pub Summary is fields.Fields

pub fn Summary.new(db: State, viewer: Viewer, id: Str, request: Request) -> Summary {
  Summary {
    id,
    reference: reference(request.number),
    title: access.proposal(db, viewer, id).title,
    researcher: account.name_of(db, request.researcher_id),
    asked_at: request.asked_at,
    species: species.names_of(db, request.kind.species_id),
    part: request.kind.part,
    amount: request.amount,
    taken: request.taken,
    stage: request.stage,
    study: request.study_id.map(study_id => {
      study = db.studies.get(study_id) else panic("a study is never removed")
      StudyLink { id: study_id, reference: study_reference(study.number) }
    }),
  }
}

pub fn summaries(db: State, viewer: Viewer, found: [(Text, Request)]) -> List<Summary> {
  var listed = List<Summary>()
  for (id, request) in found { listed.push(Summary(db, viewer, id, request)) }
  listed
}

pub data HistoryLine { at: Moment, author: Text, summary: Text, message: Text }

// A request as it was when someone saw it.
pub data Version { id: Text, revision: Int }

pub data RequestLink { key id: Text, reference: Text }

// A specimen that another sample of the study holds.
pub data Held { card: Card, sample: RequestLink, stage: Stage }

// `ranking` is empty once the request is decided, and `steps` are what the viewer may do now. If
// its cut has to wait, staff are told in `ahead` which requests can go first. While it's with the
// chair, `held` has the matching specimens that the ranking leaves out.
pub data Dossier {
  version: Version,
  summary: Summary,
  particulars: Particulars,
  preferred: Card?,
  chosen: Card?,
  refused_ids: List<Text>,
  shelf: Text,
  must_wait: Bool,
  ahead: List<RequestLink>,
  ranking: Ranking,
  held: List<Held>,
  history: List<HistoryLine>,
  steps: List<Step>,
}

export query one(user: User, db: State, id: Text, extent: Extent = :best) -> Dossier {
  viewer = access.viewer(user)
  request = access.request(db, viewer, id)
  must_wait = waiting.must_wait(db, request)
  Dossier {
    version: Version { id, revision: request.revision },
    summary: Summary(db, viewer, id, request),
    particulars: Particulars(request, access.proposal(db, viewer, id)),
    preferred: card_for(db, request.preferred_id),
    chosen: card_for(db, request.approval?.specimen_id),
    refused_ids: request.refused_ids,
    shelf: db.specimens.get(request.specimen_id()).map(chosen => access.shelf(viewer, chosen))
      else "",
    must_wait,
    ahead: access.requests_ahead_of(db, viewer, request)
      .map(((other_id, other)) => RequestLink { id: other_id, reference: reference(other.number) }),
    ranking: if request.stage is :submitted | :with_chair {
      picked_id = request.approval?.specimen_id else request.preferred_id
      held_ids = holding.held_by_others(db, id, request)
      ranking.for_kind(db, request.kind, request.amount, held_ids: held_ids)
        .cut_to(extent, picked_id)
    } else {
      Ranking {}
    },
    held: if request.stage is :with_chair { held_matches(db, viewer, id, request) } else { [] },
    history: access.events(db, viewer, id).map(event => HistoryLine {
      at: event.at,
      author: event.author_id.map(author_id => account.name_of(db, author_id)) else "The desk",
      summary: event.summary,
      message: event.message,
    }),
    steps: Step.all.filter(step => access.step_refusal(viewer, request, must_wait, step) is none),
  }
}

// This goes by each specimen's own species and part, which a curator can correct once it's cut.
fn held_matches(db: State, viewer: Viewer, id: Str, request: Request) -> List<Held> {
  study_id = request.study_id else return []
  access.samples(db, viewer, study_id).filter_map(((other_id, other)) => {
    card = try card_for(db, other.approval?.specimen_id)
    if other_id == id or Kind { species_id: card.species_id, part: card.part } != request.kind {
      return none
    }

    sample = RequestLink { id: other_id, reference: reference(other.number) }
    Held { card, sample, stage: other.stage }
  })
}

// Whoever can see a request can write on it. That doesn't change its revision, so a message never
// stops a decision.
export mutation post_message(edit db: State, edit tx: Tx, id: Text, message: Message) {
  request = access.request(db, access.writer(tx), id)
  allowance.spend(edit db, tx, id)
  ledger.record(edit db, edit tx, id, :message(message))
  notices.tell_of_message(edit tx, id, request)
}

pub fn card_for(db: State, specimen_id: Text?) -> Card? {
  id = try specimen_id
  Card(db, id, try db.specimens.get(id))
}
