import tasks
import server/scenarios { kill, start }
import ./helpers { Museum, open_museum }
import ./main { play }
import ./closing

with scenarios

test "a request that leaned on a signed one goes to the chair if that's withdrawn or sent back" {
  play(() => {
    museum = open_museum()
    bone = museum.add("Whole", :intact)
    signed = museum.request_at(:approved, bone)
    leaning = museum.grant(2, bone)
    expect museum.stage(leaning) is :approved

    if each(true, false) {
      museum.take_step(museum.ann, :withdraw, signed)
    } else {
      museum.take_step(museum.cora, :reopen, signed)
    }

    expect museum.stage(leaning) is :with_chair and museum.card(bone).promised == 0
    expect museum.dossier(leaning).history.last()?.author == "The desk"
    museum.chan.send(museum.signing(leaning))
    expect museum.card(bone).promised == 2
  })
}

test "if the intact spare breaks, is relabeled or is removed, the latest choice goes to the chair" {
  play(() => {
    museum = open_museum()
    (first, second, spare) =
      (museum.add("First", :intact), museum.add("Second", :intact), museum.add("Spare", :intact))
    requests = [museum.grant(1, first), museum.grant(1, second), museum.grant(1, first)]
    match each(0..3) {
      0 => museum.correct(spare, it => { it.condition = :broken })
      1 => museum.correct(spare, it => { it.part = :tooth })
      else => museum.remove(spare)
    }

    expect requests.map(id => museum.stage(id)) == [:approved, :with_chair, :approved]
  })
}

test "an approved specimen that turns out to be the only intact one goes to the chair" {
  play(() => {
    museum = open_museum()
    bone = museum.add("B1", :broken)
    id = museum.grant(1, bone)
    museum.correct(bone, it => { it.condition = :intact })
    expect museum.stage(id) is :with_chair and museum.card(bone).preciousness is :last_intact
  })
}

test "once the chair has signed, it doesn't matter which of the last two is cut first" {
  play(() => {
    museum = open_museum()
    (left, right) = (museum.add("Left", :intact), museum.add("Right", :intact))
    unsigned = museum.grant(1, left)
    _ = museum.request_at(:cut, right)
    museum.correct(left, it => { it.shelf = "Lab" })
    museum.take_step(museum.cora, :record_cut, unsigned)
    expect museum.card(left).preciousness is :broken
  })
}

// ## What a signature covers
// In each of these, the chair signed for "Old" before the museum had any other intact bone. It's
// approved, so it counts as cut, and it mustn't matter whether the cut has been recorded.

fn with_old_signature(is_cut: Bool) -> Museum {
  museum = open_museum()
  _ = museum.request_at(if is_cut { :cut } else { :approved }, museum.add("Old", :intact))
  museum
}

test "an old signature doesn't excuse a request that leaned on a withdrawn one" {
  play(() => {
    museum = with_old_signature(each(true, false))
    gift = museum.add("Gift", :intact)
    (signed, leaning) = (museum.request_at(:approved, gift), museum.grant(3, gift))
    museum.take_step(museum.ann, :withdraw, signed)
    expect museum.stage(leaning) is :with_chair and museum.card(gift).preciousness is :last_intact
  })
}

test "an old signature doesn't excuse a later bone whose spare breaks" {
  play(() => {
    museum = with_old_signature(each(true, false))
    (gift, spare) = (museum.add("Gift", :intact), museum.add("Spare", :intact))
    id = museum.grant(1, gift)
    museum.correct(spare, it => { it.condition = :broken })
    expect museum.stage(id) is :with_chair
  })
}

test "an old signature doesn't excuse a bone that turns out to be intact" {
  play(() => {
    museum = with_old_signature(each(true, false))
    mislabeled = museum.add("Mislabeled", :broken)
    id = museum.grant(1, mislabeled)
    museum.correct(mislabeled, it => { it.condition = :intact })
    expect museum.stage(id) is :with_chair
  })
}

test "a signature covers the approvals that came before it, until there has been a spare again" {
  play(() => {
    museum = open_museum()
    (left, right) = (museum.add("Left", :intact), museum.add("Right", :intact))
    earlier = museum.grant(1, left)
    _ = museum.request_at(each(:approved, :cut), right)
    museum.correct(left, it => { it.shelf = "Lab" })
    spare = museum.add("Spare", :intact)
    expect museum.stage(earlier) is :approved

    museum.correct(spare, it => { it.condition = :broken })
    expect museum.stage(earlier) is :with_chair
  })
}

test "an approval doesn't go on standing by a signature that was withdrawn" {
  play(() => {
    museum = open_museum()
    old_bone = museum.add("Old", :intact)
    (first, leaning) = (museum.request_at(:approved, old_bone), museum.grant(1, old_bone))
    gift = museum.add("Gift", :intact)
    museum.take_step(museum.ann, :withdraw, museum.request_at(:approved, gift))
    museum.correct(gift, it => { it.condition = :broken })
    expect museum.stage(leaning) is :approved

    museum.take_step(museum.ann, :withdraw, first)
    expect museum.stage(leaning) is :with_chair
  })
}

// ## After a signed cut

test "a request that came after the signed cut goes to the chair once it has none to lean on" {
  play(() => {
    museum = open_museum()
    (left, right) = (museum.add("Left", :intact), museum.add("Right", :intact))
    earlier = museum.grant(1, left)
    _ = museum.request_at(:cut, right)
    later = museum.grant(3, left)
    expect museum.stage(later) is :approved

    if each(true, false) {
      museum.take_step(museum.ann, :withdraw, earlier)
    } else {
      museum.take_step(museum.cora, :reopen, earlier)
    }

    expect museum.stage(later) is :with_chair and museum.card(left).preciousness is :last_intact
    expect museum.take_step(museum.cora, :record_cut, later) fails e and e.kind is :forbidden
  })
}

test "an approval that stands on one bone doesn't excuse a later one on another" {
  play(() => {
    museum = open_museum()
    [first, second, third] = ["B1", "B2", "B3"].map(it => museum.add(it, :intact)) else never
    (on_first, on_second) = (museum.grant(1, first), museum.grant(1, second))
    _ = museum.request_at(:cut, third)
    later = museum.grant(1, first)
    museum.take_step(museum.ann, :withdraw, on_first)
    expect museum.stage(later) is :with_chair and museum.stage(on_second) is :approved
  })
}

test "approvals stand through a restart and each other's withdrawal, and no screen goes stale" {
  play(() => {
    museum = open_museum()
    (left, right) = (museum.add("Left", :intact), museum.add("Right", :intact))
    (first, second) = (museum.grant(1, left), museum.grant(1, left))
    withdrawing = Server.closing.withdraw(museum.seen(first), "")
    _ = museum.request_at(:cut, right)
    kill()
    start([])
    museum.ann.send(withdrawing)
    expect museum.stage(second) is :approved
  })
}

test "a bone that turns out to be intact after the signed cut goes to the chair" {
  play(() => {
    museum = open_museum()
    (left, right) = (museum.add("Left", :intact), museum.add("Right", :intact))
    mislabeled = museum.add("Mislabeled", :broken)
    (on_mislabeled, on_left) = (museum.grant(1, mislabeled), museum.grant(1, left))
    _ = museum.request_at(:cut, right)
    museum.correct(mislabeled, it => { it.condition = :intact })
    expect museum.stage(on_mislabeled) is :with_chair and museum.stage(on_left) is :approved
  })
}

test "after a signed cut, an approval that races with the earlier one's withdrawal doesn't stand" {
  play(() => {
    museum = open_museum()
    (left, right) = (museum.add("Left", :intact), museum.add("Right", :intact))
    (earlier, _, later) = (museum.grant(1, left), museum.request_at(:cut, right), museum.ask(3))
    racing = [
      (copy museum.cora, museum.approving(later, left)),
      (copy museum.ann, Server.closing.withdraw(museum.seen(earlier), "")),
    ]

    simulate(only: [], () => {
      replies = tasks.map_index(2, i => racing[i].0.post_call(racing[i].1))
      expect museum.stage(earlier) is :withdrawn and museum.card(left).preciousness is :last_intact
      expect museum.stage(later) == if replies[0].status() < 300 { :with_chair } else { :submitted }
    })
  })
}
