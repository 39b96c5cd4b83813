// These tests break each rule on purpose. The mutations never do, so nothing else would notice if a
// rule were weakened or removed.
import server/private_rows { Private }
import server/saved_state
import ./catalog { Kind, LogEntry, Species, Specimen }
import ./sampling { Event, Proposal, Request }

// Cora and Cal are curators, and Chan is the chair.
table role_of(user_id: Str) -> Role {
  "cora" or "cal" => :curator
  "chan"          => :chair
  "admin"         => :admin
  else            => :researcher
}

// Returns the name of the rule that `user_id` would break by this edit, if there is one.
fn broken_rule(before: State, user_id: Str, make_edit: fn(edit State)) -> Text? {
  var after = copy before
  var tx = saved_state.fake_tx(user_id, Moment.epoch(), role_of(user_id).rank())
  make_edit(edit after)
  saved_state.run_rules(before, after, edit tx)
  tx.broken_rule.map(rule => "{rule.text()}")
}

test "only an admin sets someone else's name" {
  expect broken_rule(State {}, each("ann", "admin"), db => db.names.put("ann", "Ann")) is none
  expect broken_rule(State {}, each("bo", "cora"), db => db.names.put("ann", "Ann"))
    == "only an admin sets someone else's name"
}

test "only a curator lists a species" {
  dodo = Species { scientific_name: "Raphus cucullatus", common_name: "Dodo" }
  expect broken_rule(State {}, "cora", db => db.species.put("dodo", dodo)) is none
  expect broken_rule(State {}, each("ann", "chan"), db => db.species.put("dodo", dodo))
    == "only a curator changes the catalog"
}

const dodo_bone = Kind { species_id: "dodo", part: :bone }

// There are two intact bones, "a" and "b". Each weighs 10 g, and has a reserve of 6 g.
fn two_bones() -> State {
  var db = State {}
  for id in ["a", "b"] {
    db.specimens.put(id, Specimen {
      number: id,
      kind: dodo_bone,
      condition: :intact,
      weight: 10,
      reserve: 6,
    })
  }

  db
}

fn lower_reserve(edit db: State) {
  _ = db.specimens.update("a", bone => { bone.reserve = 1 })
}

test "only a curator changes or removes a specimen" {
  outsider = each("ann", "chan")
  expect broken_rule(two_bones(), "cora", db => lower_reserve(edit db)) is none
  expect broken_rule(two_bones(), outsider, db => lower_reserve(edit db))
    == "only a curator changes the catalog"
  expect broken_rule(two_bones(), outsider, db => db.specimens.remove("a"))
    == "only a curator changes the catalog"
}

test "a specimen's history is never rewritten" {
  var before = two_bones()
  before.specimen_log.put(("a", "1"), LogEntry {
    at: Moment.epoch(),
    author_id: "cora",
    text: "Listed",
  })

  expect broken_rule(before, "cora", db => db.specimen_log.remove(("a", "1")))
    == "history is never rewritten"
}

fn request_by(researcher_id: Str) -> Request {
  Request { number: 1, researcher_id, asked_at: Moment.epoch(), kind: dodo_bone, amount: 3 }
}

// Ann has asked for 3 g, in request "r".
fn with_request() -> State {
  var db = two_bones()
  db.requests.put("r", request_by("ann"))
  db
}

test "only its researcher words a request" {
  rule = "only its researcher words a request"
  more = Request { ..request_by("ann"), amount: 4 }
  proposal = Private("ann", Proposal { title: "Diet", purpose: "Isotopes" })
  expect broken_rule(two_bones(), "ann", db => db.requests.put("r", more)) is none
  expect broken_rule(with_request(), "ann", db => db.requests.put("r", more)) is none
  expect broken_rule(with_request(), "ann", db => db.proposals.put("r", proposal)) is none
  expect broken_rule(each(two_bones(), with_request()), "cora", db => db.requests.put("r", more))
    == rule
  expect broken_rule(with_request(), "bo", db => db.requests.put("r", request_by("bo"))) == rule
  expect broken_rule(with_request(), "cora", db => db.proposals.put("r", proposal)) == rule
  expect broken_rule(with_request(), "ann", db => db.requests.remove("r")) == rule
}

test "a request's history is never rewritten" {
  var before = with_request()
  event = Event { at: Moment.epoch(), author_id: "ann", summary: "Asked", message: "" }
  before.events.put(("r", "1"), Private("ann", event))
  expect broken_rule(before, "ann", db => db.events.remove(("r", "1")))
    == "history is never rewritten"
}
