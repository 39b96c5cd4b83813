// These call the mutations directly, since a scene of a thousand calls is slow.
import calls { Edit, Seen }
import random
import server/backend { Tx }
import server/saved_state
import ./asking
import ./catalog { Kind, Species, Specimen }
import ./closing
import ./helpers { particulars_for, study_of }
import ./requests { Version }
import ./roles { Role }
import ./state { State }
import ./study_asking { Line }

type Action = ask | amend | post | withdraw | ask_study

// Every action but an ask is on the newest request.
data Desk { db: State = State {}, id: Text = "", now: Moment = Moment.epoch() }

fn open_desk() -> Desk {
  var desk = Desk {}
  desk.db.species.put("dodo", Species { scientific_name: "Raphus cucullatus", common_name: "" })
  for number in ["B1", "B2"] {
    desk.db.specimens.put(number, Specimen {
      number,
      kind: Kind { species_id: "dodo", part: :bone },
      condition: :broken,
      weight: 10,
      reserve: 6,
    })
  }

  desk
}

// Returns the refusal, if there is one. Cora is a curator, and anyone else is a researcher.
fn Desk.make(edit self, user_id: Str, action: Action) -> Text? {
  @now += 1s
  role: Role = if user_id == "cora" { :curator } else { :researcher }
  var db = copy @db, tx = saved_state.fake_tx(user_id, @now, role.rank())
  @id = apply(edit db, edit tx, @id, action) catch calls.CallError(refusal) {
    return refusal.message
  }

  saved_state.run_rules(@db, db, edit tx)
  expect tx.broken_rule is none
  @db = db
  none
}

fn apply(edit db: State, edit tx: Tx, id: Str, action: Action) -> Text {
  if action is :ask {
    return asking.ask(edit db, edit tx, "dodo", :bone, none, particulars_for(1))
  }

  if action is :ask_study {
    line = Line { id: 1, species_id: "dodo", samples: 2, amount: 1 }
    _ = study_asking.ask(edit db, edit tx, study_of([line]))
    return id
  }

  request = db.requests.get(id) else never
  if action is :amend {
    change = Edit.of(particulars_for(request.amount), particulars_for(3 - request.amount))
    _ = asking.amend(edit db, edit tx, id, change)
  } else if action is :post {
    requests.post_message(edit db, edit tx, id, "Any news?")
  } else {
    closing.withdraw(edit db, edit tx, Seen.of(Version { id, revision: request.revision }))
  }

  id
}

test "a researcher can't make a request's history too long for staff to open" {
  var desk = open_desk()
  expect desk.make("ann", :ask) is none
  for _ in 1..1_000 {
    desk.now += 1h
    expect desk.make("ann", :post) is none
  }

  expect desk.make("ann", each(:post, :amend)) is some(reason)
    and reason.contains("history is full")
  expect desk.make("cora", :post) is none and desk.make("ann", :withdraw) is none
}

test "whatever a researcher sends, they can write 500 lines a day, and can always withdraw" {
  var desk = open_desk(), dice = random.new(each(1, 2, 3)), written = 0
  for _ in 0..800 {
    is_open = desk.db.requests.get(desk.id)?.stage == :submitted
    action = if is_open { Action.all[dice.below(4)] } else { Action.ask }
    refusal = desk.make("ann", action)
    expect (refusal is none) == (action is :withdraw or written < 500)
    if refusal is none and action != :withdraw { written += 1 }
  }

  expect written == 500 and desk.make("bo", :ask) is none
  desk.now += 24h
  expect desk.make("ann", :ask) is none
}

test "the largest fair day, of two 96-well plates with a message on each sample, isn't refused" {
  var desk = open_desk()
  for _ in 0..2 * 96 {
    expect desk.make("ann", :ask) is none and desk.make("ann", :post) is none
  }

  for _ in 0..501 { expect desk.make("cora", :post) is none }
}

test "each of a study's samples counts toward the day's limit" {
  var desk = open_desk()
  for _ in 0..249 { expect desk.make("ann", :ask_study) is none }
  expect desk.make("ann", :ask) is none
  expect desk.make("ann", :ask_study)
    == "Each of the 2 samples counts toward the day's limit, and you have room for 1."
  expect desk.make("ann", :ask) is none and desk.make("ann", :ask) is not none
}
