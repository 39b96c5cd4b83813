import test_tabs { BrowserTab, css }
import server/scenarios { checkpoint, last_as_reply, wait }
import ./helpers {
  mailed_by, open_museum, particulars_for, pick_dodo, species_field, study_of, write_proposal,
}
import ./main { play }
import ./desk
import ./asking

with scenarios

test "a study's samples become requests in line order, and each curator gets one mail" {
  play(() => {
    museum = open_museum()
    (asked, since) = (museum.bones_and_skin(), checkpoint())
    var id = ""
    expect mailed_by(() => { id = museum.ann.send(Server.study_asking.ask(asked)) })
      == ["admin", "cora"]
    expect last_as_reply(since.outgoing_calls("MAIL cora@example.com")).body.lines()
      == ["Study ST-1 has news.", "", "https://app.example/studies/{id}"]

    study = museum.study(id)
    expect study.reference == "ST-1"
    expect study.samples.map(
      it => "{it.request.reference} {it.request.part.name} {it.request.amount}"
    ) == ["SR-1 bone 1.000", "SR-2 bone 1.000", "SR-3 bone 1.000", "SR-4 skin 0.500"]
    expect museum.history(study.samples[3].request.id) == ["Asked for 0.5 g, as part of ST-1"]
    expect museum.dossier(museum.ask(1)).summary.reference == "SR-5"
    expect museum.study(museum.ask_study(2, 1).0).reference == "ST-2"
  })
}

test "a study is refused whole, naming the line that's at fault" {
  play(() => {
    museum = open_museum()
    _ = museum.bones_and_skin()
    skin = museum.line(1, 0.5, part: :skin)
    refusals: List<(List<Line>, Str)> = [
      (
        [skin, museum.line(5, 1.001)],
        "Line 2 (Raphus cucullatus, bone) needs 5 different specimens with 1.001 g to spare, and the museum has 4.",
      ),
      ([], "A study has 2 to 50 samples in all, and this one has 0."),
      ([skin], "A study has 2 to 50 samples in all, and this one has 1."),
      ([skin, museum.line(50, 1)], "A study has 2 to 50 samples in all, and this one has 51."),
      (
        [museum.line(1, 1), skin, museum.line(1, 2)],
        "Line 3 (Raphus cucullatus, bone) has the same species and part as line 1.",
      ),
      ([skin, Line { ..skin, species_id: "moa" }], "Choose a species for line 2."),
    ]

    for (lines, reason) in refusals {
      expect museum.ann.send(Server.study_asking.ask(study_of(lines))) fails e
        and e.message == reason
    }

    expect museum.ann.send(Server.desk.mine()).own.is_empty()
    expect museum.study(museum.ask_study(5, 1).0).reference == "ST-1"
  })
}

test "a study is made whole and once, even if the server crashes or its disk fails" {
  play(() => {
    museum = open_museum()
    asking = Server.study_asking.ask(museum.bones_and_skin())
    same_call = museum.ann.with_header("idempotency-key", "k1")
    _ = simulate(() => same_call.post_call(asking))
    expect museum.ann.send(Server.desk.mine()).own.size is 0 | 4
    _ = same_call.send(asking)
    expect museum.ann.send(Server.desk.mine()).own.size == 4
  })
}

// ## The form

fn fill_in_line(tab: BrowserTab, number: Int, part: Str, samples: Str, amount: Str) {
  line = "[aria-label='Line {number}']"
  pick_dodo(tab, field: css("{line} [role=combobox]"))
  tab.type(css("{line} select"), part)
  tab.type(css("{line} [inputmode=numeric]"), samples)
  tab.type(css("{line} [inputmode=decimal]"), amount)
}

test "each line shows its suggested specimens as it's typed, and a refusal is shown at its line"
    with test_tabs {
  play(() => {
    museum = open_museum()
    _ = museum.bones_and_skin()
    tab = museum.ann.open_tab("/")
    tab.click("Ask for a study")
    fill_in_line(tab, 1, "Skin", "1", "0.5")
    tab.click("Add a line")
    fill_in_line(tab, 2, "Bone", "5", "1.001")
    expect tab.texts(css(".suggested a")) == ["S", "D", "E", "A", "B"]
    expect tab.texts(css(".suggested li:has(small) a")) == ["B"]
    expect tab.is_visible("Only 4 specimens can spare 1.001 g.")
      and tab.is_visible("6 samples in all")
    write_proposal(tab)
    tab.click("Send to the curator")
    expect tab.has_text(
      css("[aria-label='Line 2'] .field-error"),
      "Line 2 (Raphus cucullatus, bone)",
    )

    tab.type(css("[aria-label='Line 2'] [inputmode=numeric]"), "3")
    tab.type(css("[aria-label='Line 2'] [inputmode=decimal]"), "1")
    tab.click("Add a line")
    tab.click("Remove line 3")
    expect tab.texts(css(".suggested a")) == ["S", "F", "D", "E"]

    expect tab.attribute(css(".suggested a", text: "F"), "target") == "_blank"
    tab.click("Send to the curator")
    expect tab.title() == "ST-1: What dodos ate"
    expect tab.texts(css("#samples small"))
      == ["0.5 g of Dodo skin"] + List<Text>.filled(3, "1 g of Dodo bone")
    tab.visit("/ask/study")
    expect tab.value("Project title") == "" and tab.count(css(".line")) == 1
  })
}

test "until there's an amount, a line suggests whatever can spare a milligram" with test_tabs {
  play(() => {
    museum = open_museum()
    _ = (museum.add("D", :broken, reserve: 9.999), museum.add("E", :broken, reserve: 10))
    _ = museum.add("A", :intact)
    tab = museum.ann.open_tab("/ask/study")
    pick_dodo(tab)
    tab.type("Samples", "3")
    expect tab.texts(css(".suggested a, .suggested small"))
      == ["D", "A", "Needs the chair's signature"]
    expect tab.is_visible("Only 2 specimens can spare anything.")

    tab.type("Grams each", "0.002")
    expect tab.texts(css(".suggested a")) == ["A"]
    expect tab.is_visible("Only 1 specimen can spare 0.002 g.")
  })
}

test "picking a species picks a part that the museum has of it" with test_tabs {
  play(() => {
    museum = open_museum()
    _ = museum.add("S", :broken, part: :skin)
    tab = museum.ann.open_tab("/ask/study")
    pick_dodo(tab)
    expect tab.value("Part") == "skin" and tab.texts(css(".suggested a")) == ["S"]
  })
}

test "a study isn't sent before its lines have been ranked" with test_tabs {
  play(() => {
    museum = open_museum()
    _ = (museum.add("D", :broken), museum.add("E", :broken))
    tab = museum.ann.open_tab("/ask/study")
    tab.type(species_field, "dodo")
    tab.press("enter")
    tab.type("Samples", "2")
    tab.type("Grams each", "1")
    write_proposal(tab)
    tab.set_network(:offline)
    tab.type("Grams each", "2")
    tab.click("Send to the curator")
    tab.set_network(:ok)
    wait(10s)
    expect tab.is_visible("This form hasn't finished loading. Please try again.")
    tab.click("Send to the curator")
    expect tab.title() == "ST-1: What dodos ate"
  })
}

// ## Rewording

test "a study is reworded for all its samples, from its own page or a sample's, with one mail"
    with test_tabs {
  play(() => {
    museum = open_museum()
    _ = (museum.add("D", :broken), museum.add("E", :broken))
    ((id, samples), is_from_sample) = (museum.ask_study(2, 1), each(true, false))
    tab = museum.ann.open_tab(
      if is_from_sample { "/requests/{samples[1]}" } else { "/studies/{id}" }
    )
    tab.click(if is_from_sample { "Amend" } else { "Reword" })
    tab.type("Project title", "Dodo genomes")
    tab.type("Purpose and method", "Ancient DNA.")
    if is_from_sample { tab.type("Amount in grams", "2") }
    expect mailed_by(() => tab.click("Save changes")) == ["admin", "cora"]
    expect tab.has_text(css("h1"), "Dodo genomes")

    reworded = Particulars { amount: 1, title: "Dodo genomes", purpose: "Ancient DNA." }
    expect samples.map(sample => museum.dossier(sample).particulars)
      == [reworded, Particulars { ..reworded, amount: if is_from_sample { 2 } else { 1 } }]
    expect museum.history(samples[0]).last() == "Reworded the proposal"
  })
}

test "a new amount for one sample is in its history alone, and is mailed as a request's is" {
  play(() => {
    museum = open_museum()
    _ = (museum.add("D", :broken), museum.add("E", :broken), museum.ask(1))
    ((_, samples), asked) = (museum.ask_study(2, 1), "Asked for 1 g, as part of ST-1")
    since = checkpoint()
    expect mailed_by(() => museum.amend(samples[0], 2)) == ["admin", "cora"]
    expect museum.history(samples[0]) == [asked, "Amended the request from 1 g to 2 g"]
    expect museum.history(samples[1]) == [asked]
    for name in ["admin", "cora"] {
      expect last_as_reply(since.outgoing_calls("MAIL {name}@example.com")).body.lines()[0]
        == "Request SR-2 is now with the curator."
    }
  })
}

test "once a sample has left the curator, no page rewords the study, but an amount can be amended" {
  play(() => {
    museum = open_museum()
    (bone, _) = (museum.add("D", :broken), museum.add("E", :broken))
    (id, samples) = museum.ask_study(2, 1)
    saved = copy museum.study(id).wording
    rewording = Server.study_asking.reword(id, Edit.of(saved, Wording { ..saved, title: "New" }))
    expect museum.cora.send(rewording) fails e and e.kind is :forbidden

    (person, step) =
      each((copy museum.cora, access.Step.approve), (copy museum.ann, access.Step.withdraw))
    museum.take_step(person, step, samples[0], specimen_id: bone)
    reason = "A study can only be reworded while every sample is with the curator."
    retitling = Edit.of(particulars_for(1), Particulars { ..particulars_for(2), title: "New" })
    expect museum.ann.send(rewording) fails e and e.message == reason
    expect museum.ann.send(Server.asking.amend(samples[1], retitling)) fails e
      and e.message == reason
    expect museum.ann.send(Server.studies.one(id)).steps == [:withdraw]

    museum.amend(samples[1], 2)
    expect samples.map(sample => museum.dossier(sample).particulars)
      == [particulars_for(1), particulars_for(2)]
  })
}
