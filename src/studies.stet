// A study, as its researcher and the museum's staff see it.
import server/backend { User }
import ../share/terms { study_reference }
import ./access { StudyStep, Viewer }
import ./account
import ./cards { Card }
import ./requests { Summary }
import ./sampling { Message, Request, Title }
import ./state { State }

pub data Wording { title: Title, purpose: Message }

// `specimen` is the one that the sample holds.
pub data Sample { request: Summary, specimen: Card? }

// `steps` are what the viewer may do now.
pub data StudyDossier {
  id: Text,
  reference: Text,
  researcher: Text,
  wording: Wording,
  samples: List<Sample>,
  steps: List<StudyStep>,
}

export query one(user: User, db: State, id: Text) -> StudyDossier {
  viewer = access.viewer(user)
  (study, samples) = (access.study(db, viewer, id), access.samples(db, viewer, id))
  StudyDossier {
    id,
    reference: study_reference(study.number),
    researcher: account.name_of(db, study.researcher_id),
    wording: wording_of(db, viewer, samples),
    samples: samples.map(((sample_id, request)) => Sample {
      request: Summary(db, viewer, sample_id, request),
      specimen: requests.card_for(db, request.approval?.specimen_id),
    }),
    steps: StudyStep.all.filter(step => access.may_take(db, viewer, id, step)),
  }
}

// A study has at least two samples, and they all have the same words.
pub fn wording_of(db: State, viewer: Viewer, samples: [(Text, Request)]) -> Wording {
  proposal = access.proposal(db, viewer, samples[0].0)
  Wording { title: proposal.title, purpose: proposal.purpose }
}
