import tasks
import test_tabs { css }
import server/scenarios
import ../share/terms { Condition, Stage }
import ./account { signed_in }
import ./helpers { give_reason, open_museum, study_of }
import ./main { play }
import ./study_asking

with scenarios

test "when two curators choose one bone for two samples of a study at once, just one succeeds" {
  play(() => {
    museum = open_museum()
    (bone, _) = (museum.add("D", :broken), museum.add("E", :broken))
    approvals = museum.ask_study(2, 1).1.map(id => museum.approving(id, bone))
    curators = [copy museum.cora, signed_in("admin")]
    simulate(only: [], () => {
      replies = tasks.map_index(2, i => curators[i].post_call(approvals[i]))
      expect replies.count(reply => reply.status() < 300) == 1
      expect replies.count(reply => reply.contains("Another sample of this study holds D.")) == 1
      expect museum.card(bone).promised == 1
    })
  })
}

test "a sample holds its bone before and after the cut, but only against its own study" {
  play(() => {
    museum = open_museum()
    (bone, _) = (museum.add("D", :broken), museum.add("E", :broken))
    (_, samples) = museum.ask_study(2, 1)
    museum.cora.send(museum.approving(samples[0], bone))
    if each(true, false) { museum.take_step(museum.cora, :record_cut, samples[0]) }
    expect museum.dossier(samples[1]).ranking.able.map(card => card.number) == ["E"]
    expect museum.cora.send(museum.approving(samples[1], bone)) fails e
      and e.message == "Another sample of this study holds D."
    expect museum.stage(museum.grant(1, bone)) is :approved
    museum.cora.send(museum.approving(museum.ask_study(2, 1).1[0], bone))
  })
}

test "a sample holds its bone while it's with the chair, and not once it's sent back" {
  play(() => {
    museum = open_museum()
    (whole, broken) = (museum.add("A", :intact), museum.add("D", :broken))
    (bone, (_, samples)) = (each(whole, broken), museum.ask_study(2, 1))
    museum.cora.send(museum.approving(samples[0], bone))
    expect museum.cora.send(museum.approving(samples[1], bone)) fails e and e.kind is :invalid
    museum.take_step(museum.cora, :reopen, samples[0])
    museum.cora.send(museum.approving(samples[1], bone))
    expect museum.dossier(samples[1]).chosen?.id == bone
  })
}

test "what a study holds isn't a match or a substitute, and can't justify a larger amount"
    with test_tabs {
  play(() => {
    museum = open_museum()
    (bone, skin) = (museum.add("D", :broken), museum.add("S", :broken, part: :skin))
    _ = (museum.add("A", :intact, weight: 7), museum.add("T", :broken, part: :tooth))
    asked = study_of([museum.line(1, 1, part: :skin), museum.line(2, 1)])
    study = museum.study(museum.ann.send(Server.study_asking.ask(asked)))
    [first, second, last] = study.samples.map(sample => sample.request.id) else never
    museum.cora.send(museum.approving(first, skin))
    museum.cora.send(museum.approving(second, bone))

    tab = museum.ann.open_tab("/requests/{last}")
    expect tab.texts(css(".candidates a")) == ["A"]
    expect tab.is_visible("This leaves out 1 specimen that the study already holds.")
    expect tab.texts(css(".substitutes small")) == ["T · Broken · 4 g to spare"]
    expect museum.amend(last, 2) fails e
      and e.message == "No matching specimen can spare 2 g, apart from any that this study holds."
  })
}

// ## What the chair is shown

test "the chair's page lists what the study's other samples hold, and offers none of it"
    with test_tabs {
  play(() => {
    museum = open_museum()
    _ = (museum.add("A", :intact), museum.add("B", :intact, weight: 9))
    _ = museum.add("C", :intact, weight: 8)
    (id, samples) = museum.ask_study(3, 1)
    museum.approve_plan(id)
    chan = museum.chan.open_tab("/requests/{samples[2]}")
    expect chan.texts(css(".held li p")) == ["A Due to be cut for SR-1", "B Due to be cut for SR-2"]
    expect chan.texts(css(".candidates a")) == ["C"] and chan.count(css(".held button")) == 0

    chan.click("Send back")
    give_reason(chan, "Two will do.", "Send it back")
    cora = museum.cora.open_tab("/requests/{samples[2]}")
    expect cora.texts(css(".candidates a")) == ["C"] and cora.count(css(".held")) == 0
  })
}

test "a bone that was cut for the study isn't listed once it's relabeled as a tooth" {
  play(() => {
    museum = open_museum()
    (d, _) = (museum.add("D", :broken), museum.add("A", :intact))
    (id, samples) = museum.ask_study(2, 1)
    museum.approve_plan(id)
    museum.take_step(museum.cora, :record_cut, samples[0])
    expect museum.dossier(samples[1]).held.map(it => (copy it.card.id, it.stage)) == [(d, :cut)]
    museum.correct(d, it => { it.part = :tooth })
    expect museum.dossier(samples[1]).held.is_empty()
  })
}

// Another sample of the study, which is taken toward `stage` on a specimen of its own.
data Sibling { condition: Condition, stage: Stage, is_skin: Bool }
type Siblings = List<Sibling> where 1 <= it.size <= 4

test "whatever a study holds, the chair's page has every specimen of that kind once" (
  siblings: Siblings,
) with test_tabs {
  set_time_limit(2m)
  play(() => {
    museum = open_museum()
    last = museum.add("Last", :intact)
    bones = siblings.filter(it => not it.is_skin)
    skins = siblings.filter(it => it.is_skin)
    (in_order, lines) = (bones + skins, [museum.line(bones.size + 1, 1)])
    specimens = List.filled_by(in_order.size, i => {
      museum.add("S{i}", :broken, part: if in_order[i].is_skin { :skin } else { :bone })
    })

    asked = study_of(
      lines + if skins.is_empty() { [] } else { [museum.line(skins.size, 1, part: :skin)] }
    )
    study = museum.ann.send(Server.study_asking.ask(asked))
    samples = museum.study(study).samples.map(it => it.request.id)
    museum.cora.send(museum.approving(samples[0], last))
    museum.correct(last, it => { it.condition = :broken })  // so that others go to the chair too
    for i, sibling in in_order {
      museum.correct(specimens[i], it => { it.condition = sibling.condition })
      if sibling.stage is :withdrawn { museum.advance(samples[i + 1], :approved, specimens[i]) }
      museum.advance(samples[i + 1], sibling.stage, specimens[i])
    }

    var held = List<Text>(), free: List<Text> = ["Last"]
    for i in 0..bones.size {
      if museum.stage(samples[i + 1]) is :with_chair | :approved | :cut {
        held.push("S{i} {museum.card(specimens[i]).preciousness.label} for SR-{i + 2}")
      } else {
        free.push("S{i}")
      }
    }

    tab = museum.chan.open_tab("/requests/{samples[0]}")
    expect tab.texts(css(".held li p")) == held
    expect tab.texts(css(".candidates a")).sorted() == free
  })
}
