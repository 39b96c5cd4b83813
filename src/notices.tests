import server/scenarios { Checkpoint, checkpoint, last_as_reply, wait }
import ./account { signed_in }
import ./helpers { open_museum }
import ./main { play }
import ./people { invited }
import ./requests

with scenarios

// Returns who is sent mail because of what `act` does.
fn mailed_by<E>(act: fn() fails E) -> List<Str> {
  wait(20s)
  since = checkpoint()
  act()
  wait(20s)
  ["admin", "ann", "cal", "chan", "cora"].filter(
    name => not since.outgoing_calls("MAIL {name}@example.com").is_empty()
  )
}

test "each step is mailed to the researcher and to whoever is next, but not to who took it" {
  play(() => {
    (museum, (_, cal_id)) = (open_museum(), invited("cal", :curator))
    signed_in("admin").send(Server.people.set_disabled(cal_id, true))
    bone = museum.add("Whole", :intact)
    var id = ""
    expect mailed_by(() => { id = museum.ask(1) }) == ["admin", "cora"]
    expect mailed_by(() => museum.cora.send(Server.requests.post_message(id, "Why?"))) == ["ann"]
    expect mailed_by(() => museum.cora.send(museum.approving(id, bone))) == ["ann", "chan"]
    expect mailed_by(() => museum.ann.send(Server.requests.post_message(id, "Please."))) == ["chan"]
    expect mailed_by(() => museum.chan.send(museum.signing(id))) == ["ann"]
  })
}

test "a notice has the stage and a link, and nothing of the proposal" {
  play(() => {
    museum = open_museum()
    bone = museum.add("B1", :broken)
    since = checkpoint()
    id = museum.grant(1, bone)
    wait(20s)
    expect last_as_reply(since.outgoing_calls("MAIL ann@example.com")).body.lines()
      == ["Request SR-1 is now approved.", "", "https://app.example/requests/{id}"]
  })
}
