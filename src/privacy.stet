// Proves that a researcher learns nothing of another's proposal by asking for a request. Nothing
// calls this. The other queries and the other secrets are tested, in access.tests.
import server/backend { User }
import server/private_rows { Private }
import ./ranking { Extent }
import ./requests
import ./roles
import ./sampling { Proposal, Request }
import ./state { State }
import ./waiting

type Outcome<T, E> = replied(T) | refused(E)

fn outcome<T, E>(call: fn() -> T fails E) -> Outcome<T, E> {
  :replied(call() catch failure { return :refused(failure) })
}

// Rewording someone else's proposal makes no difference to the reply, or to the refusal.
pub fn keeps_proposal_secret(
  edit db: State,
  user: User,
  asked_id: Text,
  extent: Extent,
  secret_id: Text,
  reworded: Private<Proposal>,
) -> ProofOnly<Bool> fails nothing {
  claim result

  is_outsider = roles.with_rank(user.role) is :researcher and reworded.owner != user.id
  if not is_outsider or db.proposals.get(secret_id)?.owner != reworded.owner {
    return proof_only(true)
  }

  before = outcome(() => requests.one(user, db, asked_id, extent: extent))
  spec original = db
  db.proposals.put(secret_id, reworded)
  prove every request: Request {
    waiting.must_wait(db, request) == waiting.must_wait(original, request)
  }

  after = outcome(() => requests.one(user, db, asked_id, extent: extent))
  proof_only(identical(before, after))
}
