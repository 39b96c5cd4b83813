// A study, as its researcher and the museum's staff see it.
import server/backend { User }
import ../share/terms { study_reference }
import ./access { StudyStep, Viewer }
import ./account
import ./cards { Card }
import ./proposing { Wording }
import ./requests { Summary, Version }
import ./sampling { Request }
import ./state { State }

// `specimen` is the one that the sample holds.
pub data Sample { request: Summary, specimen: Card? }

// The samples that a step on a whole study acts on, as they were when someone saw them.
pub data Batch { id: Text, samples: List<Version> }

pub fn Batch.new(id: Str, samples: [(Text, Request)]) -> Batch {
  Batch {
    id,
    samples: samples.map(((sample_id, it)) => Version { id: sample_id, revision: it.revision }),
  }
}

// `steps` are what the viewer may do now. `to_decline` and `to_withdraw` are empty if they may not.
pub data StudyDossier {
  id: Text,
  reference: Text,
  researcher: Text,
  wording: Wording,
  samples: List<Sample>,
  steps: List<StudyStep>,
  to_decline: Batch,
  to_withdraw: Batch,
}

export query one(user: User, db: State, id: Text) -> StudyDossier {
  viewer = access.viewer(user)
  (study, samples) = (access.study(db, viewer, id), access.samples(db, viewer, id))
  StudyDossier {
    id,
    reference: study_reference(study.number),
    researcher: account.name_of(db, study.researcher_id),
    wording: wording_of(db, viewer, samples),
    samples: samples.map(((sample_id, request)) => Sample {
      request: Summary(db, viewer, sample_id, request),
      specimen: requests.card_for(db, request.approval?.specimen_id),
    }),
    steps: StudyStep.all.filter(step => not due(db, viewer, id, step).is_empty()),
    to_decline: Batch(id, due(db, viewer, id, :decide)),
    to_withdraw: Batch(id, due(db, viewer, id, :withdraw)),
  }
}

fn due(db: State, viewer: Viewer, id: Str, step: StudyStep) -> List<(Text, Request)> {
  access.samples_for(db, viewer, id, step) catch _ { [] }
}

// A study has at least two samples, and they all have the same words.
pub fn wording_of(db: State, viewer: Viewer, samples: [(Text, Request)]) -> Wording {
  proposal = access.proposal(db, viewer, samples[0].0)
  Wording { title: proposal.title, purpose: proposal.purpose }
}
