import server/scenarios { checkpoint, last_as_reply }
import ./helpers { mailed_by, open_museum, study_of }
import ./main { play }
import ./desk

with scenarios

test "a study's samples become requests in line order, and each curator gets one mail" {
  play(() => {
    museum = open_museum()
    (asked, since) = (museum.bones_and_skin(), checkpoint())
    var id = ""
    expect mailed_by(() => { id = museum.ann.send(Server.study_asking.ask(asked)) })
      == ["admin", "cora"]
    expect last_as_reply(since.outgoing_calls("MAIL cora@example.com")).body.lines()
      == ["Study ST-1 has news.", "", "https://app.example/studies/{id}"]

    study = museum.study(id)
    expect study.reference == "ST-1"
    expect study.samples.map(
      it => "{it.request.reference} {it.request.part.name} {it.request.amount}"
    ) == ["SR-1 bone 1.000", "SR-2 bone 1.000", "SR-3 bone 1.000", "SR-4 skin 0.500"]
    expect museum.dossier(study.samples[3].request.id).history.map(line => line.summary)
      == ["Asked for 0.5 g, as part of ST-1"]
    expect museum.dossier(museum.ask(1)).summary.reference == "SR-5"
    expect museum.study(museum.ask_study(2, 1).0).reference == "ST-2"
  })
}

test "a study is refused whole, naming the line that's at fault" {
  play(() => {
    museum = open_museum()
    _ = museum.bones_and_skin()
    skin = museum.line(1, 0.5, part: :skin)
    refusals: List<(List<Line>, Str)> = [
      (
        [skin, museum.line(5, 1.001)],
        "Line 2 (Raphus cucullatus, bone) needs 5 different specimens with 1.001 g to spare, and the museum has 4.",
      ),
      ([], "A study has 2 to 50 samples in all, and this one has 0."),
      ([skin], "A study has 2 to 50 samples in all, and this one has 1."),
      ([skin, museum.line(50, 1)], "A study has 2 to 50 samples in all, and this one has 51."),
      (
        [museum.line(1, 1), skin, museum.line(1, 2)],
        "Line 3 (Raphus cucullatus, bone) has the same species and part as line 1.",
      ),
      ([skin, Line { ..skin, species_id: "moa" }], "Choose a species for line 2."),
    ]

    for (lines, reason) in refusals {
      expect museum.ann.send(Server.study_asking.ask(study_of(lines))) fails e
        and e.message == reason
    }

    expect museum.ann.send(Server.desk.mine()).own.is_empty()
    expect museum.study(museum.ask_study(5, 1).0).reference == "ST-1"
  })
}

test "a study is made whole and once, even if the server crashes or its disk fails" {
  play(() => {
    museum = open_museum()
    asking = Server.study_asking.ask(museum.bones_and_skin())
    same_call = museum.ann.with_header("idempotency-key", "k1")
    _ = simulate(() => same_call.post_call(asking))
    expect museum.ann.send(Server.desk.mine()).own.size is 0 | 4
    _ = same_call.send(asking)
    expect museum.ann.send(Server.desk.mine()).own.size == 4
  })
}
