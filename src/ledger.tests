// Runs long, random series of decisions through the real mutations, and compares them with a plain
// model of the brief. The model shares no code with the desk.
import calls { Edit, Seen }
import random
import server/saved_state
import ../share/terms { Condition, Stage }
import ./approving { Choice }
import ./asking { Plan }
import ./catalog { Species }
import ./closing
import ./requests { Version }
import ./roles { Role }
import ./specimens { Details }
import ./standing

// Weights are in whole grams, and every bone's reserve is the same.
const reserve = 6

data Bone { id: Text, weight: Int, is_intact: Bool }

data Sample {
  id: Text,
  amount: Int,
  stage: Stage = :submitted,
  bone: Int = 0,
  is_signed: Bool = false,
}

// `chair_agreed` is set when a bone that the chair signed for is cut, and lasts until the museum
// has a spare intact one again.
data World {
  db: State = State {},
  bones: List<Bone> = [],
  samples: List<Sample> = [],
  chair_agreed: Bool = false,
  clock: Int = 0,
}

fn World.approved(self, bone: Int) -> List<Sample> {
  @samples.filter(sample => sample.stage is :approved and sample.bone == bone)
}

fn World.would_remain(self, bone: Int) -> Int {
  @bones[bone].weight - @approved(bone).sum(sample => sample.amount)
}

fn World.untouched(self) -> List<Int> {
  [0, 1, 2].filter(bone => @bones[bone].is_intact and @approved(bone).is_empty())
}

fn World.is_signed_for(self, bone: Int) -> Bool {
  @bones[bone].is_intact and @approved(bone).any(sample => sample.is_signed)
}

// Makes one change as the store would, and returns whether it was accepted.
fn World.attempt<E>(edit self, role: Role, change: fn(edit State, edit Tx) fails E) -> Bool {
  @clock += 1
  var after = copy @db
  var tx = saved_state.fake_tx(role.name, Moment.epoch() + 1s * @clock, role.rank())
  change(edit after, edit tx) catch _ { return false }
  saved_state.run_rules(@db, after, edit tx)
  expect tx.broken_rule is none
  @db = after
  true
}

fn World.seen(self, i: Int) -> Version {
  Version { id: @samples[i].id, revision: @db.requests.get(@samples[i].id)?.revision else never }
}

fn World.choice(self, i: Int, bone: Int) -> Seen<Choice> {
  id = @bones[bone].id
  Seen.of(Choice {
    request: @seen(i),
    specimen_id: id,
    standing: standing.of(@db, id, specimens.find(@db, id)),
  })
}

fn details_of(bone: Int, weight: Int, is_intact: Bool) -> Details {
  condition: Condition = if is_intact { :intact } else { :broken }
  Details {
    number: "B{bone}",
    species_id: "dodo",
    condition,
    weight: Grams(weight),
    reserve: Grams(reserve),
  }
}

fn new_world() -> World {
  var world = World {}
  world.db.species.put("dodo", Species { scientific_name: "Raphus cucullatus", common_name: "" })
  for bone in 0..3 {
    var id = ""
    expect world.attempt(:curator, (db, tx) => {
      id = specimens.add(edit db, edit tx, details_of(bone, 12, true))
    })

    world.bones.push(Bone { id, weight: 12, is_intact: true })
  }

  world
}

fn World.ask(edit self, amount: Int) {
  var id = ""
  plan = Plan { amount: Grams(amount), title: "Diet", purpose: "Isotopes" }
  is_accepted = @attempt(:researcher, (db, tx) => {
    id = asking.ask(edit db, edit tx, "dodo", :bone, none, plan)
  })

  expect is_accepted == [0, 1, 2].any(bone => @would_remain(bone) - amount >= reserve)
  if is_accepted { @samples.push(Sample { id, amount }) }
}

fn World.approve(edit self, i: Int, bone: Int) {
  seen = @choice(i, bone)
  is_accepted = @attempt(:curator, (db, tx) => approving.approve(edit db, edit tx, seen))
  expect is_accepted == (@would_remain(bone) - @samples[i].amount >= reserve)
  if not is_accepted { return }
  stage: Stage = if @untouched() == [bone] { :with_chair } else { :approved }
  @samples[i] = Sample { ..@samples[i], stage, bone, is_signed: false }
}

fn World.sign(edit self, i: Int) {
  (seen, sample) = (@choice(i, @samples[i].bone), copy @samples[i])
  is_accepted = @attempt(:chair, (db, tx) => approving.sign(edit db, edit tx, seen))
  expect is_accepted == (@would_remain(sample.bone) - sample.amount >= reserve)
  if is_accepted {
    @samples[i] = Sample { ..sample, stage: :approved, is_signed: true }
  }
}

fn World.cut(edit self, i: Int) {
  (seen, sample) = (Seen.of(@seen(i)), copy @samples[i])
  if @is_signed_for(sample.bone) { @chair_agreed = true }

  // This is the harm: the last intact bone on the shelf is cut, and the chair never agreed.
  is_last_on_shelf = @bones[sample.bone].is_intact and @bones.count(bone => bone.is_intact) == 1
  expect @chair_agreed or not is_last_on_shelf

  expect @attempt(
    :curator,
    (db, tx) => closing.record_cut(edit db, edit tx, seen, Grams(sample.amount)),
  )
  @samples[i].stage = :cut
  @bones[sample.bone].weight -= sample.amount
  @bones[sample.bone].is_intact = false
}

fn World.withdraw(edit self, i: Int) {
  seen = Seen.of(@seen(i))
  expect @attempt(:researcher, (db, tx) => closing.withdraw(edit db, edit tx, seen))
  @samples[i].stage = :withdrawn
}

fn World.correct(edit self, bone: Int, weight: Int, is_intact: Bool) {
  was = copy @bones[bone]
  change = Edit.of(details_of(bone, was.weight, was.is_intact), details_of(bone, weight, is_intact))
  is_accepted =
    @attempt(:curator, (db, tx) => { _ = specimens.update(edit db, edit tx, was.id, change) })
  keeps_reserve = weight - @approved(bone).sum(sample => sample.amount) >= reserve
  was_cut = @samples.any(sample => sample.stage is :cut and sample.bone == bone)
  expect is_accepted == (keeps_reserve and not (is_intact and was_cut))
  if is_accepted { @bones[bone] = Bone { id: was.id, weight, is_intact } }
}

// The desk may send an approval back to the chair, but only when no intact bone would be left.
fn World.compare(edit self) {
  none_would_be_left = @untouched().is_empty()
  for edit sample in @samples {
    stage = @db.requests.get(sample.id)?.stage else never
    if none_would_be_left and sample.stage is :approved and stage is :with_chair {
      sample.stage = :with_chair
    }

    expect stage == sample.stage
  }

  for i, bone in @bones {
    saved = specimens.find(@db, bone.id)
    expect @would_remain(i) >= reserve and saved.spare() == Grams(@would_remain(i) - reserve)
    expect saved.weight == Grams(bone.weight) and (saved.condition is :intact) == bone.is_intact
  }

  if not @untouched().is_empty() { @chair_agreed = false }
}

test "the desk agrees with a plain model, and never loses the last intact bone unsigned" (
  seed: u32,
) {
  var world = new_world(), dice = random.new(seed)
  for _ in 0..80 {
    open = List
      .filled_by(world.samples.size, i => i)
      .filter(i => world.samples[i].stage is not :cut | :withdrawn)
    (roll, bone) = (dice.below(10), dice.below(3))
    if roll == 0 {
      world.correct(bone, 7 + dice.below(6), dice.below(2) == 0)
    } else if roll <= 2 or open.is_empty() {
      world.ask(1 + dice.below(3))
    } else {
      i = open[dice.below(open.size)]
      match (world.samples[i].stage, roll) {
        (_, 3) | (:approved, 4) => world.withdraw(i)
        (:submitted, _) => world.approve(i, bone)
        (:with_chair, _) => world.sign(i)
        (_, 5 | 6) => world.cut(i)
        else => {}
      }
    }

    world.compare()
  }
}
