import tasks
import test_tabs { css }
import server/scenarios { becomes_true }
import ./access { Step }
import ./closing
import ./desk
import ./helpers { Museum, open_museum }
import ./main { play }
import ./requests

with scenarios

// A is the only bone. The chair has signed for 1 mg of it, and 3.999 g was approved afterward.
// Returns the bone and the two requests.
fn sign_for_a_milligram(museum: Museum) -> (Text, Text, Text) {
  bone = museum.add("A", :intact)
  signed = museum.grant(0.001, bone)
  museum.chan.send(museum.signing(signed))
  (copy bone, signed, museum.grant(3.999, bone))
}

fn to_cut(museum: Museum) -> List<Text> {
  museum.cora.send(Server.desk.mine()).to_cut.map(it => copy it.request.reference)
}

fn cut(museum: Museum, id: Str) { museum.take_step(museum.cora, :record_cut, id) }

test "a request that the chair never saw is set aside, and is cut only after the signed one" {
  play(() => {
    museum = open_museum()
    (bone, signed, later) = sign_for_a_milligram(museum)
    expect museum.stage(later) is :approved and museum.card(bone).promised == 4
    expect to_cut(museum) == ["SR-1"] and museum.dossier(later).steps == [Step.reopen, Step.move]
    expect cut(museum, later) fails e and e.message.starts_with("This has to wait")
    expect (museum.card(bone).preciousness, museum.card(bone).weight) == (:to_be_cut, 10)

    cut(museum, signed)
    expect (museum.card(bone).preciousness, museum.card(bone).weight) == (:broken, 9.999)
    expect to_cut(museum) == ["SR-2"]
    cut(museum, later)
    expect museum.card(bone).weight == 6
  })
}

test "if the signed request is withdrawn, the one that waited can be cut once the chair signs" {
  play(() => {
    museum = open_museum()
    (bone, signed, later) = sign_for_a_milligram(museum)
    museum.take_step(museum.ann, :withdraw, signed)
    expect museum.stage(later) is :with_chair and to_cut(museum).is_empty()
    museum.chan.send(museum.signing(later))
    cut(museum, later)
    expect museum.card(bone).weight == 6.001
  })
}

test "the wait ends once there's a spare, or the specimen is no longer intact" {
  play(() => {
    museum = open_museum()
    (bone, _, later) = sign_for_a_milligram(museum)
    if each(true, false) {
      _ = museum.add("B", :intact)
    } else {
      museum.correct(bone, it => { it.condition = :broken })
    }

    expect to_cut(museum) == ["SR-1", "SR-2"]
    cut(museum, later)
    expect museum.card(bone).weight == 6.001
  })
}

test "a request waits for one that stands, before and after the signed cut of another bone" {
  play(() => {
    museum = open_museum()
    (a, b) = (museum.add("A", :intact), museum.add("B", :intact))
    earlier = museum.grant(0.001, a)
    signed = museum.request_at(:approved, b)
    later = museum.grant(3, a)
    expect to_cut(museum) == ["SR-1", "SR-2"]
    expect cut(museum, later) fails e and e.kind is :forbidden

    cut(museum, signed)
    expect to_cut(museum) == ["SR-1"]
    expect cut(museum, later) fails e and e.kind is :forbidden
    cut(museum, earlier)
    expect to_cut(museum) == ["SR-3"]
  })
}

test "of two requests that were approved before the chair signed, either can be cut first" {
  play(() => {
    museum = open_museum()
    (a, b) = (museum.add("A", :intact), museum.add("B", :intact))
    standing = [museum.grant(0.001, a), museum.grant(3, a)]
    _ = museum.request_at(each(:approved, :cut), b)
    cut(museum, standing[each(0, 1)])
    expect museum.card(a).preciousness is :broken
  })
}

test "a waiting cut that races with the signed request's withdrawal never gets through" {
  play(() => {
    museum = open_museum()
    (bone, signed, later) = sign_for_a_milligram(museum)
    racing = [
      (copy museum.cora, Server.closing.record_cut(museum.seen(later), 3.999, "")),
      (copy museum.ann, Server.closing.withdraw(museum.seen(signed), "")),
    ]

    simulate(only: [], () => {
      _ = tasks.map_index(2, i => racing[i].0.post_call(racing[i].1))
      expect museum.stage(later) is :with_chair and museum.card(bone).preciousness is :last_intact
    })
  })
}

// ## Through the page

test "a waiting request tells staff which can go first, and its researcher only that it waits"
    with test_tabs {
  play(() => {
    museum = open_museum()
    (a, b) = (museum.add("A", :intact), museum.add("B", :intact))
    (first, _) = (museum.grant(0.1, a), museum.grant(0.2, a))
    _ = (museum.request_at(:approved, b), museum.grant(0.3, a))
    id = museum.grant(3, a)
    address = "/requests/{id}"
    (ann, cora, chan) =
      (museum.ann.open_tab(address), museum.cora.open_tab(address), museum.chan.open_tab(address))
    expect cora.texts(css(".wait a")) == ["SR-1", "SR-2"]
      and chan.texts(css(".wait")) == cora.texts(css(".wait"))
    expect cora.texts(css("main header button")) == ["Send back", "Move"]
    expect ann.texts(css(".wait")) == ["This sample has to wait before it can be cut."]
    expect museum.ann.send(Server.requests.one(id)).ahead.is_empty()
    expect museum.cora.open_tab("/").texts(css("#to-cut .reference")) == ["SR-1", "SR-2", "SR-3"]

    chan.click("SR-1")
    expect chan.address().ends_with(first) and chan.count(css(".wait")) == 0
    cut(museum, first)
    expect becomes_true(
      15s,
      () => cora.is_visible("Record the cut") and ann.count(css(".wait")) == 0,
    )
  })
}
