// Requests for samples, as they're saved.
import server/store
import ../share/grams { Amount, Weight }
import ../share/terms { Stage, StudySize }
import ./catalog { Kind }

pub type Title = Text
  where not it.is_blank() and it.char_count() <= 120, "Enter a title of up to 120 characters."

pub type Message = Text
  where not it.is_blank() and it.char_count() <= 4_000,
    "Write something, in up to 4,000 characters."

// A curator's choice of specimen. `chair_id` is none unless the chair has signed for it. `stands`
// is set if this choice had already been made when the chair signed for the last intact example.
pub data Approval {
  specimen_id: Text,
  curator_id: Text,
  at: Moment,
  chair_id: Text? = none,
  stands: Bool = false,
}

// `taken` is what was really cut. `revision` goes up with each change, so that nobody decides on a
// request that they haven't seen. `refused_ids` has the specimens that the chair sent it back from.
// `study_id` is none for a request that was made by itself.
pub data Request {
  number: Int,
  researcher_id: Text,
  asked_at: Moment,
  kind: Kind,
  amount: Amount,
  preferred_id: Text? = none,
  stage: Stage = :submitted,
  approval: Approval? = none,
  taken: Weight = 0,
  revision: Int = 1,
  refused_ids: List<Text> = [],
  study_id: Text? = none,
} where (approval is not none) == (stage is :with_chair | :approved | :cut) and taken <= amount

// The rules and the mutations share these three, so each has a claim of its own.

// This is "" unless a curator has chosen one.
pub fn Request.specimen_id(self) -> Text {
  claim if @approval is some(approval) { result == approval.specimen_id }

  @approval?.specimen_id else ""
}

// How much of that specimen is set aside for it.
pub fn Request.promised(self) -> Weight {
  claim (result > 0) == (@stage is :approved) and (result == 0 or result == @amount)

  if @stage is :approved { @amount } else { 0 }
}

pub fn Request.is_signed(self) -> Bool {
  claim result == (@approval is some(approval) and approval.chair_id is not none)

  @approval?.chair_id is not none
}

pub data RequestIndexes {
  researcher: store.Index<Text>,
  specimen: store.Index<Text>,
  stage: store.Index<Text>,
  study: store.Index<Text>,
}

pub RequestIndexes is store.Indexes<Text, Request> {
  fn add_keys(edit self, _id: Text, request: Request) {
    @researcher.add(request.researcher_id)
    @stage.add(request.stage.name)
    if request.approval is some(approval) { @specimen.add(approval.specimen_id) }
    if request.study_id is some(study_id) { @study.add(study_id) }
  }
}

// Requests that were asked for together, which are its samples. Each has a copy of the proposal.
pub data Study { number: Int, researcher_id: Text, size: StudySize }

// This is unpublished research, so it's kept apart from the request, in a private table.
pub data Proposal { title: Title, purpose: Message }

// A line in a request's history, as `ledger.record` saves an Entry. `summary` is in the desk's
// words, and `message` in the author's. Either is "" if the line has none.
pub data Event { at: Moment, author_id: Text?, summary: Text, message: Text }
