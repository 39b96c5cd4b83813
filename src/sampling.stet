// Requests for samples, as they're saved.
import server/store
import ../share/grams { Amount }
import ../share/terms { Stage }
import ./catalog { Kind }

pub type Title = Text
  where not it.is_blank() and it.char_count() <= 120, "Enter a title of up to 120 characters."

pub type Message = Text
  where not it.is_blank() and it.char_count() <= 4_000,
    "Write something, in up to 4,000 characters."

// `revision` goes up with each change, so that nobody decides on a request that they haven't seen.
pub data Request {
  number: Int,
  researcher_id: Text,
  asked_at: Moment,
  kind: Kind,
  amount: Amount,
  preferred_id: Text? = none,
  stage: Stage = :submitted,
  revision: Int = 1,
}

pub data RequestIndexes { researcher: store.Index<Text> }

pub RequestIndexes is store.Indexes<Text, Request> {
  fn add_keys(edit self, _id: Text, request: Request) { @researcher.add(request.researcher_id) }
}

// This is unpublished research, so it's kept apart from the request, in a private table.
pub data Proposal { title: Title, purpose: Message }

// A line in a request's history. `summary` is in the desk's words, and `message` in the author's.
pub data Event { at: Moment, author_id: Text, summary: Text, message: Text }
