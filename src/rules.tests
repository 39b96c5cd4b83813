// These tests break each rule on purpose. The mutations never do, so nothing else would notice if a
// rule were weakened or removed.
import time
import server/private_rows { Private }
import server/saved_state
import ../share/grams { Grams, Weight }
import ../share/terms { Condition, Stage }
import ./allowance { Tally }
import ./catalog { Kind, LogEntry, NotableChange, Species, Specimen }
import ./sampling { Approval, Event, Proposal, Request, Study }
import ./ledger

// Cora and Cal are curators, and Chan is the chair.
table role_of(user_id: Str) -> Role {
  "cora" or "cal" => :curator
  "chan"          => :chair
  "admin"         => :admin
  else            => :researcher
}

// Returns the name of the rule that `user_id` would break by this edit, if there is one.
fn broken_rule(before: State, user_id: Str, make_edit: fn(edit State)) -> Text? {
  var after = copy before
  var tx = saved_state.fake_tx(user_id, Moment.epoch(), role_of(user_id).rank())
  make_edit(edit after)
  saved_state.run_rules(before, after, edit tx)
  tx.broken_rule.map(rule => "{rule.text()}")
}

test "only an admin sets someone else's name" {
  expect broken_rule(State {}, each("ann", "admin"), db => db.names.put("ann", "Ann")) is none
  expect broken_rule(State {}, each("bo", "cora"), db => db.names.put("ann", "Ann"))
    == "only an admin sets someone else's name"
}

test "only a curator lists a species" {
  dodo = Species { scientific_name: "Raphus cucullatus", common_name: "Dodo" }
  expect broken_rule(State {}, "cora", db => db.species.put("dodo", dodo)) is none
  expect broken_rule(State {}, each("ann", "chan"), db => db.species.put("dodo", dodo))
    == "only a curator changes the catalog"
}

const dodo_bone = Kind { species_id: "dodo", part: :bone }

// There are two intact bones, "a" and "b". Each weighs 10 g, and has a reserve of 6 g.
fn two_bones() -> State {
  var db = State {}
  for id in ["a", "b"] {
    db.specimens.put(id, Specimen {
      number: id,
      kind: dodo_bone,
      condition: :intact,
      weight: 10,
      reserve: 6,
    })
  }

  db
}

// Cora's line about bone "a", for the list of notable changes.
const line_about_a = NotableChange {
  at: Moment.epoch(),
  author_id: "cora",
  specimen_id: "a",
  number: "a",
  species: Species { scientific_name: "Raphus cucullatus", common_name: "Dodo" },
  part: :bone,
  text: "Changed",
  leaves_no_spare: false,
}

fn lower_reserve(edit db: State, line: NotableChange? = line_about_a) {
  _ = db.specimens.update("a", bone => { bone.reserve = 1 })
  if line is some(listed) { db.notable_changes.put("1", listed) }
}

test "only a curator changes or removes a specimen" {
  outsider = each("ann", "chan")
  expect broken_rule(two_bones(), "cora", db => lower_reserve(edit db)) is none
  expect broken_rule(two_bones(), outsider, db => lower_reserve(edit db))
    == "only a curator changes the catalog"
  expect broken_rule(two_bones(), outsider, db => db.specimens.remove("a"))
    == "only a curator changes the catalog"
}

test "a specimen's history is never rewritten" {
  var before = two_bones()
  before.specimen_log.put(("a", "1"), LogEntry {
    at: Moment.epoch(),
    author_id: "cora",
    text: "Listed",
  })

  expect broken_rule(before, "cora", db => db.specimen_log.remove(("a", "1")))
    == "history is never rewritten"
}

test "a line about a notable change is never altered or removed" {
  var before = two_bones()
  lower_reserve(edit before)
  altered = NotableChange { ..line_about_a, text: "Nothing happened" }
  expect broken_rule(before, "cora", db => db.notable_changes.put("1", altered))
    == "history is never rewritten"
  expect broken_rule(before, "cora", db => db.notable_changes.remove("1"))
    == "history is never rewritten"
}

test "a raised weight needs a line, and a lowered one doesn't" {
  (weight, is_listed) = (Grams(each(9, 11)), each(true, false))
  broken = broken_rule(two_bones(), "cora", db => {
    _ = db.specimens.update("a", bone => { bone.weight = weight })
    if is_listed { db.notable_changes.put("1", line_about_a) }
  })

  expect if weight == 9 or is_listed {
    broken is none
  } else {
    broken == "no notable change is missing from the list"
  }
}

test "a lowered reserve needs a line that says truly who, when and which specimen" {
  line: NotableChange? = each(
    none,
    NotableChange { ..line_about_a, author_id: "cal" },
    NotableChange { ..line_about_a, at: Moment.epoch() - 1h },
    NotableChange { ..line_about_a, specimen_id: "b" },
    NotableChange { ..line_about_a, number: "b" },
  )
  expect broken_rule(two_bones(), "cora", db => lower_reserve(edit db, line: line))
    == "no notable change is missing from the list"
}

fn take_out(edit db: State, way: Int) {
  match way {
    0 => relabel(edit db, "a", :broken)
    1 => {
      _ = db.specimens.update("a", bone => { bone.kind.part = :tooth })
    }
    else => db.specimens.remove("a")
  }
}

test "relabeling, moving or removing an intact example needs a line, unless it leaves a spare" {
  way = each(0..3)
  expect broken_rule(two_bones(), "cora", db => take_out(edit db, way)) is none
  expect broken_rule(with_last_bone(), "cora", db => take_out(edit db, way))
    == "no notable change is missing from the list"
  expect broken_rule(with_last_bone(), "cora", db => {
    take_out(edit db, way)
    db.notable_changes.put("1", NotableChange { ..line_about_a, leaves_no_spare: true })
  }) is none
}

fn request_by(researcher_id: Str) -> Request {
  Request { number: 1, researcher_id, asked_at: Moment.epoch(), kind: dodo_bone, amount: 3 }
}

// Ann has asked for 3 g, in request "r".
fn with_request() -> State {
  var db = two_bones()
  db.requests.put("r", request_by("ann"))
  db
}

test "only its researcher words a request" {
  rule = "only its researcher words a request"
  more = Request { ..request_by("ann"), amount: 4 }
  proposal = Private("ann", Proposal { title: "Diet", purpose: "Isotopes" })
  expect broken_rule(two_bones(), "ann", db => db.requests.put("r", more)) is none
  expect broken_rule(with_request(), "ann", db => db.requests.put("r", more)) is none
  expect broken_rule(with_request(), "ann", db => db.proposals.put("r", proposal)) is none
  expect broken_rule(each(two_bones(), with_request()), "cora", db => db.requests.put("r", more))
    == rule
  expect broken_rule(with_request(), "bo", db => db.requests.put("r", request_by("bo"))) == rule
  expect broken_rule(with_request(), "cora", db => db.proposals.put("r", proposal)) == rule
  expect broken_rule(with_request(), "ann", db => db.requests.remove("r")) == rule
}

test "nobody else changes the specimen that a researcher prefers, and nobody backdates a request" {
  rule = "only its researcher words a request"
  preferring = Request { ..request_by("ann"), preferred_id: "a" }
  expect broken_rule(with_request(), "ann", db => db.requests.put("r", preferring)) is none
  expect broken_rule(with_request(), "cora", db => db.requests.put("r", preferring)) == rule

  forged = each(
    Request { ..request_by("ann"), number: 2 },
    Request { ..request_by("ann"), asked_at: Moment.epoch() - 1h },
  )
  expect broken_rule(with_request(), "ann", db => db.requests.put("r", forged)) == rule
}

// Adds study "s" of two samples, but only the requests that are named.
fn add_study(edit db: State, researcher_id: Str, sample_ids: [Str]) {
  db.studies.put("s", Study { number: 1, researcher_id, size: 2 })
  for id in sample_ids {
    db.requests.put(id, Request { ..request_by("ann"), study_id: "s" })
  }
}

// Ann's study has the samples "r" and "q".
fn with_study() -> State {
  var db = two_bones()
  add_study(edit db, "ann", ["r", "q"])
  db
}

test "a study is asked for whole, and never changes" {
  rule = "a study is asked for whole, and never changes"
  sample = Request { ..request_by("ann"), study_id: "s" }
  expect broken_rule(two_bones(), "ann", db => add_study(edit db, "ann", ["r", "q"])) is none
  expect broken_rule(two_bones(), "ann", db => add_study(edit db, "ann", ["r"])) == rule
  expect broken_rule(two_bones(), "ann", db => add_study(edit db, "bo", ["r", "q"])) == rule
  expect broken_rule(each(two_bones(), with_study()), "ann", db => db.requests.put("p", sample))
    == rule
  expect broken_rule(with_study(), "ann", db => db.studies.remove("s")) == rule
  expect broken_rule(with_study(), "ann", db => db.requests.put("r", request_by("ann")))
    == "only its researcher words a request"
}

test "a study is only reworded whole, while every sample is with the curator" {
  rule = "a study is only reworded whole, while every sample is with the curator"
  proposal = Private("ann", Proposal { title: "Diet", purpose: "Isotopes" })
  var before = with_study()
  expect broken_rule(before, "ann", db => db.proposals.put("q", proposal)) == rule
  before.proposals.put("r", proposal)
  expect broken_rule(before, "ann", db => db.proposals.put("q", proposal)) is none
  force(edit before, :approved, "a")
  expect broken_rule(before, "ann", db => db.proposals.put("q", proposal)) == rule
}

test "no two samples of a study hold the same specimen" {
  var before = with_study()
  force(edit before, each(:with_chair, :approved, :cut), "a")
  (sample, specimen_id) = (before.requests.get("q") else never, each("a", "b"))
  approval = Approval { specimen_id, curator_id: "cora", at: Moment.epoch() }
  broken = broken_rule(before, "cora", db => {
    ledger.save(edit db, "q", Request { ..sample, stage: :with_chair, approval })
  })

  expect if specimen_id == "b" {
    broken is none
  } else {
    broken == "no two samples of a study hold the same specimen"
  }
}

test "a request's history is never rewritten" {
  var before = with_request()
  event = Event { at: Moment.epoch(), author_id: "ann", summary: "Asked", message: "" }
  before.events.put(("r", "1"), Private("ann", event))
  expect broken_rule(before, "ann", db => db.events.remove(("r", "1")))
    == "history is never rewritten"
}

// Adds a line to request "r", and says that Ann has written `lines` today.
fn write_line(edit db: State, lines: Int) {
  event = Event { at: Moment.epoch(), author_id: "ann", summary: "", message: "Any news?" }
  db.events.put(("r", "{db.events.size()}"), Private("ann", event))
  db.tallies.put("ann", Tally { day: time.date(Moment.epoch()), lines })
}

test "what a researcher writes comes out of their allowance" {
  rule = "what a researcher writes comes out of their allowance"
  var before = with_request()
  expect broken_rule(before, "ann", db => write_line(edit db, 1)) is none
  expect broken_rule(before, "ann", db => write_line(edit db, 0)) == rule
  expect broken_rule(before, "ann", db => write_line(edit db, 501)) == rule

  for _ in 0..1_000 { write_line(edit before, 0) }
  expect broken_rule(before, "ann", db => write_line(edit db, 1)) == rule
}

// Moves request "r" on without any of the mutations' checks.
fn force(
  edit db: State,
  stage: Stage,
  specimen_id: Str,
  curator_id: Str = "cora",
  chair_id: Text? = none,
) {
  approval = Approval { specimen_id, curator_id, at: Moment.epoch(), chair_id }
  request = db.requests.get("r") else never
  ledger.save(edit db, "r", Request { ..request, stage, approval })
}

// Bone "b" is broken, so "a" is the last intact one.
fn with_last_bone() -> State {
  var db = with_request()
  _ = db.specimens.update("b", bone => { bone.condition = :broken })
  db
}

test "only a curator approves, and never their own request" {
  rule = "only a curator approves, and never their own request"
  expect broken_rule(with_request(), "cora", db => force(edit db, :approved, "a")) is none
  expect broken_rule(with_request(), "cal", db => force(edit db, :approved, "a")) == rule
  outsider = each("bo", "chan")
  expect broken_rule(
    with_request(),
    outsider,
    db => force(edit db, :approved, "a", curator_id: outsider),
  ) == rule

  var own = two_bones()
  own.requests.put("r", request_by("cora"))
  expect broken_rule(own, "cora", db => force(edit db, :approved, "a")) == rule
}

test "only the chair signs, and never for their own request or choice" {
  rule = "only the chair signs, and never for their own request or choice"
  (researcher_id, curator_id, signer) = each(
    ("ann", "cora", "chan"),
    ("ann", "cora", "admin"),
    ("ann", "chan", "chan"),
    ("chan", "cora", "chan"),
  )
  var before = with_last_bone()
  before.requests.put("r", request_by(researcher_id))
  force(edit before, :with_chair, "a", curator_id: curator_id)
  broken = broken_rule(
    before,
    signer,
    db => force(edit db, :approved, "a", curator_id: curator_id, chair_id: signer),
  )
  is_proper = (researcher_id, curator_id, signer) == ("ann", "cora", "chan")
  expect if is_proper { broken is none } else { broken == rule }
}

test "a signature can't be moved to another specimen" {
  var before = with_request()
  force(edit before, :approved, "a", chair_id: "chan")
  expect broken_rule(before, "cora", db => force(edit db, :approved, "b", chair_id: "chan"))
    is not none
}

test "the last intact example needs the chair's signature" {
  expect broken_rule(with_last_bone(), "cora", db => force(edit db, :with_chair, "a")) is none
  expect broken_rule(with_last_bone(), "cora", db => force(edit db, :approved, "a"))
    == "the last intact example needs the chair's signature"
}

test "a request only moves to the last spare if the specimen that it leaves is then a spare" {
  rule = "the last intact example needs the chair's signature"
  var before = with_request()
  force(edit before, :approved, "a")
  expect broken_rule(before, "cora", db => force(edit db, :approved, "b")) is none
  if each(true, false) { relabel(edit before, "a", :broken) } else { grant(edit before, "q", "a") }
  expect broken_rule(before, "cora", db => force(edit db, :approved, "b")) == rule
}

test "a request that moves counts as approved by the curator who moved it" {
  var before = with_request()
  force(edit before, :approved, "a")
  expect broken_rule(before, "cal", db => force(edit db, :approved, "b", curator_id: "cal")) is none
  expect broken_rule(before, "cal", db => force(edit db, :approved, "b"))
    == "only a curator approves, and never their own request"
}

// Sends request "r" back to the curator, and says which specimens the chair has refused for it.
fn send_back(edit db: State, refused_ids: List<Text>) {
  ledger.save(edit db, "r", Request { ..request_by("ann"), refused_ids })
}

test "the chair's sending back is remembered, and nobody else's" {
  rule = "the chair's sending back is remembered, and nobody else's"
  var before = with_request()
  force(edit before, :with_chair, "a")
  expect broken_rule(before, "chan", db => send_back(edit db, ["a"])) is none
  expect broken_rule(before, "chan", db => send_back(edit db, [])) == rule
  expect broken_rule(before, "chan", db => send_back(edit db, ["b"])) == rule
  expect broken_rule(before, "cora", db => send_back(edit db, ["a"])) == rule

  send_back(edit before, ["a"])
  expect broken_rule(before, each("ann", "cora", "chan"), db => send_back(edit db, [])) == rule
}

test "a specimen that the chair sent a request back from needs their signature" {
  var before = with_request()
  send_back(edit before, ["a"])
  expect broken_rule(before, "cora", db => force(edit db, :approved, "b")) is none
  expect broken_rule(before, "cora", db => force(edit db, :with_chair, "a")) is none
  expect broken_rule(before, "cora", db => force(edit db, :approved, "a"))
    == "a specimen that the chair sent a request back from needs their signature"
}

test "a sample is of the species and part that were asked for" {
  rule = "a sample is of the species and part that were asked for"
  var before = with_last_bone()
  _ = before.specimens.update("b", bone => { bone.kind.part = :tooth })
  expect broken_rule(before, "cora", db => force(edit db, :approved, "b")) == rule

  var approved = with_last_bone()
  force(edit approved, :approved, "b")
  expect broken_rule(approved, "cora", db => {
    _ = db.specimens.update("b", bone => { bone.kind.part = :tooth })
  }) == rule
}

test "what's promised is the sum of the approved samples" {
  var before = with_request()
  force(edit before, :approved, "a")
  expect broken_rule(before, "cora", db => {
    _ = db.specimens.update("a", bone => { bone.promised = 0 })
  }) == "what's promised is the sum of the approved samples"
}

fn close(edit db: State, stage: Stage) {
  ledger.save(edit db, "r", Request { ..request_by("ann"), stage })
}

test "a request's stages come in order, and its last is final" {
  rule = "a request's stages come in order, and its last is final"
  expect broken_rule(with_request(), "ann", db => close(edit db, :withdrawn)) is none
  expect broken_rule(with_request(), "cora", db => close(edit db, :withdrawn)) == rule
  expect broken_rule(with_request(), "ann", db => close(edit db, :declined)) == rule
  expect broken_rule(with_request(), "cora", db => force(edit db, :cut, "a")) == rule

  var declined = with_request(), waiting = with_request()
  close(edit declined, :declined)
  expect broken_rule(declined, "cora", db => force(edit db, :approved, "a")) == rule
  force(edit waiting, :with_chair, "a")
  expect broken_rule(waiting, "ann", db => force(edit db, :approved, "a")) == rule
}

test "a request is only declined or sent back by the staff whose turn it is, and not by its own" {
  (from, to, allowed): (Stage, Stage, Str) = each(
    (:submitted, :declined, "cora admin"),
    (:with_chair, :declined, "chan"),
    (:with_chair, :submitted, "cora chan admin"),
    (:approved, :submitted, "cora admin"),
  )

  for user_id in ["bo", "cora", "chan", "admin"] {
    for researcher_id in ["ann", user_id] {
      var before = two_bones()
      before.requests.put("r", request_by(researcher_id))
      if from != :submitted { force(edit before, from, "a", curator_id: "cal") }
      var closed = Request { ..request_by(researcher_id), stage: to }
      if user_id == "chan" and (from, to) == (:with_chair, :submitted) {
        closed.refused_ids = ["a"]
      }

      broken = broken_rule(before, user_id, db => ledger.save(edit db, "r", closed))
      expect if allowed.contains(user_id) and researcher_id != user_id {
        broken is none
      } else {
        broken == "a request's stages come in order, and its last is final"
      }
    }
  }
}

test "a cut comes off the specimen's weight" {
  var before = with_request()
  force(edit before, :approved, "a")
  (weight, condition): (Weight, Condition) = each((8, :broken), (10, :broken), (8, :intact))
  broken = broken_rule(before, "cora", db => {
    request = db.requests.get("r") else never
    ledger.save(edit db, "r", Request { ..request, stage: :cut, taken: 2 })
    _ = db.specimens.update("a", bone => { (bone.weight, bone.condition) = (weight, condition) })
  })

  expect if weight == 8 and condition is :broken {
    broken is none
  } else {
    broken == "a cut comes off the specimen's weight"
  }
}

test "no withdrawal or edit gets round the chair" {
  var before = with_request()
  force(edit before, :approved, "a")
  expect broken_rule(before, "cora", db => db.specimens.remove("b"))
    == "no withdrawal or edit gets round the chair"
}

// Adds a request of Ann's for 1 g, which Cora has approved.
fn grant(edit db: State, id: Str, specimen_id: Str, chair_id: Text? = none) {
  request = Request { ..request_by("ann"), amount: 1 }
  approval = Approval { specimen_id, curator_id: "cora", at: Moment.epoch(), chair_id }
  db.requests.put(id, request)
  ledger.save(edit db, id, Request { ..request, stage: :approved, approval })
}

fn cut(edit db: State, id: Str) {
  request = db.requests.get(id) else never
  ledger.save(edit db, id, Request { ..request, stage: :cut, taken: 1 })
  _ = db.specimens.update(request.specimen_id(), bone => {
    (bone.weight, bone.condition) = (bone.weight - 1, :broken)
  })
}

test "with no spare left, each intact example needs a signature or an approval that stands" {
  rule = "no withdrawal or edit gets round the chair"
  var before = with_request()
  grant(edit before, "earlier", "a")
  force(edit before, :with_chair, "b")
  expect broken_rule(before, "chan", db => force(edit db, :approved, "b", chair_id: "chan")) == rule
  expect broken_rule(before, "chan", db => {
    force(edit db, :approved, "b", chair_id: "chan")
    ledger.set_stands(edit db, "earlier", true)
  }) is none
}

test "an approval that stands is needed after the signed cut, and only a cut can take that bone" {
  rule = "no withdrawal or edit gets round the chair"
  var before = with_request()
  grant(edit before, "earlier", "a")
  grant(edit before, "signed", "b", chair_id: "chan")
  ledger.set_stands(edit before, "earlier", true)
  expect broken_rule(before, "cora", db => cut(edit db, "signed")) is none
  expect broken_rule(before, "cora", db => relabel(edit db, "b", :broken)) == rule

  cut(edit before, "signed")
  force(edit before, :approved, "a")
  withdrawn = Request { ..request_by("ann"), amount: 1, stage: :withdrawn }
  expect broken_rule(before, "ann", db => close(edit db, :withdrawn)) is none
  expect broken_rule(before, "ann", db => ledger.save(edit db, "earlier", withdrawn)) == rule
}

test "with no spare left, a specimen's first cut is one that the chair agreed to" {
  var before = with_last_bone()
  grant(edit before, "signed", "a", chair_id: "chan")
  grant(edit before, "later", "a")
  expect broken_rule(before, "cora", db => cut(edit db, "signed")) is none
  expect broken_rule(before, "cora", db => cut(edit db, "later"))
    == "with no spare left, a specimen's first cut is one that the chair agreed to"

  match each(0..3) {
    0 => cut(edit before, "signed")
    1 => relabel(edit before, "b", :intact)
    else => ledger.set_stands(edit before, "later", true)
  }

  expect broken_rule(before, "cora", db => cut(edit db, "later")) is none
}

test "a specimen that was cut is never intact again, or removed" {
  rule = "a specimen that was cut is never intact again, or removed"
  var before = with_request()
  force(edit before, :approved, "a")
  cut(edit before, "r")
  expect broken_rule(before, "cora", db => relabel(edit db, "a", :fragments)) is none
  expect broken_rule(before, "cora", db => relabel(edit db, "a", :intact)) == rule
  expect broken_rule(before, "cora", db => db.specimens.remove("a")) == rule
  expect broken_rule(with_last_bone(), "cora", db => relabel(edit db, "b", :intact)) is none
}

fn relabel(edit db: State, id: Str, condition: Condition) {
  _ = db.specimens.update(id, bone => { bone.condition = condition })
}
