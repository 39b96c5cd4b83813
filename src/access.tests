import calls { Seen }
import server/access_test { Customer }
import server/scenarios { TestClient, anonymous }
import server/two_worlds
import ./account { joined, signed_in }
import ./asking
import ./helpers { Museum, open_museum, particulars_for, study_of }
import ./main { play }
import ./people { invited }
import ./species { Names }
import ./specimens { Details }
import ./sample_collection
import ./requests
import ./study_asking { NewStudy }
import ./study_closing
import ./planning
import ./proposing { Particulars }

with scenarios

// This fails if a researcher can see or change what's another's, or if anyone can use what's only
// for another role. It finds each export by itself, so what's meant to be shared is listed here.
test "each route keeps users apart" {
  set_time_limit(10m)
  access_test.run(play, set_up_users, [
    :shared("/_calls/account/join"),
    :shared("/_calls/reset/*"),
    :shared("/_calls/collection/list"),
    :shared("/_calls/planning/preview"),
    :shared("/_calls/ranking/rank"),
    :shared("/_calls/species/list"),
    :shared("/_calls/specimens/one"),
    :shared_input("/_calls/desk/for_specimen", "specimen_id"),
    :shared_input("POST /_calls/asking/ask", "species_id"),
    :shared_input("POST /_calls/asking/ask", "preferred_id"),
    :shared_input("POST /_calls/study_asking/ask", "species_id"),
  ])
}

const only_for_admins = "/_calls/people/*"
const only_for_the_chair = "/_calls/approving/sign"
const only_for_curators = """
  /_calls/species/* /_calls/specimens/* /_calls/sample_collection/* /_calls/approving/approve
  /_calls/closing/record_cut /_calls/importing/* /_calls/planning/* /_calls/study_closing/decline
  /_calls/moving/*
  except /_calls/species/list /_calls/specimens/one /_calls/planning/preview
  """

// This is called for each of two researchers, on one server. Each has a request at every open
// stage.
fn set_up_users(name: Str) -> Customer {
  (ann, signed_out, admin) = (joined(name), joined("old-{name}"), signed_in("admin"))
  expect signed_out.post("/_calls/sign_out", "").status() == 204
  (cora, chan) = (invited("curator-{name}", :curator).0, invited("chair-{name}", :chair).0)
  (leaver, leaver_id) = invited("left-{name}", :curator)

  // A step that only works once can only be tried by someone whom the set-up has finished with.
  (idle_curator, idle_chair) =
    (invited("idle-curator-{name}", :curator).0, invited("idle-chair-{name}", :chair).0)

  // The catalog is shared, so its texts don't have the researcher's name in them.
  genus = if name == access_test.names[0] { "Raphus" } else { "Pezophaps" }
  dodo = cora.send(Server.species.add(Names { scientific: "{genus} major", common: "" }))
  museum = Museum { cora, chan, ann, dodo }
  (whole, broken) =
    (museum.add("{genus} 1", :intact), museum.add("{genus} 2", :broken, weight: 900))
  _ = (museum.grant(1, whole), museum.grant(1, broken), museum.request_at(:cut, whole))
  museum.take_step(museum.cora, :reopen, museum.grant(1, broken))
  museum.take_step(museum.cora, :move, museum.grant(1, broken), specimen_id: whole)
  _ = ann.send(Server.asking.ask(dodo, :bone, none, Particulars {
    amount: 1,
    title: "Title {name}",
    purpose: "Purpose {name}",
  }))

  _ = ann.send(Server.study_asking.ask(NewStudy {
    lines: [museum.line(2, 1)],
    title: "Study {name}",
    purpose: "Method {name}",
  }))

  planned = museum.ask_study(2, 1).0
  _ = cora.send(Server.planning.change(planned, cora.send(Server.planning.plan(planned, [])), []))
  museum.approve_plan(planned)
  museum.withdraw_study(museum.ask_study(2, 1).0)
  declined = copy museum.study(museum.ask_study(2, 1).0).to_decline
  cora.send(Server.study_closing.decline(Seen.of(declined), "No."))
  museum.correct(broken, it => { it.reserve = 5 })  // This is a notable change.
  Customer {
    people: [ann],
    staff: [copy admin, copy cora, copy chan],  // They may see every researcher's requests.
    staff_only: [
      only_for_admins,
      only_for_curators,
      only_for_the_chair,
      "/_calls/closing/decline /_calls/closing/reopen",
      "/_calls/notable/*",
    ],
    refused: [
      (signed_out, "/_calls/account/me"),
      (cora, only_for_admins),
      (idle_curator, only_for_the_chair),
      (chan, only_for_admins),
      (idle_chair, only_for_curators),
    ],
    leavers: [(leaver, admin.new_call(Server.people.set_disabled(leaver_id, true)))],
  }
}

// ## Secrets
// Each of these plays a scene twice, changing only a secret, and fails if any route then sends an
// outsider something different.

test "only an admin can tell what a member's email address is" {
  set_time_limit(5m)
  two_worlds.run(play, worlds => {
    (admin, museum) = (signed_in("admin"), open_museum())
    _ = worlds.secretly_either(
      owner: admin,
      outsiders: [copy museum.cora, anonymous()],
      () => admin.post_call(Server.people.invite("Eve", "eve@example.com", :researcher)),
      () => admin.post_call(Server.people.invite("Eve", "eva@example.com", :researcher)),
    )

    (bone, other) = (museum.add("B1", :broken), museum.add("B2", :broken))
    _ = museum.ask(1, researcher: museum.cora)
    museum.take_step(museum.cora, :move, museum.grant(1, bone), specimen_id: other)
  })
}

test "a researcher can't tell what another has proposed" {
  set_time_limit(5m)
  two_worlds.run(play, worlds => {
    (museum, bo) = (open_museum(), joined("bo"))
    bone = museum.add("B1", :broken)
    _ = worlds.secretly_either(
      owner: museum.ann,
      outsiders: [copy bo, anonymous()],
      () => museum.ann.post_call(Server.asking.ask(museum.dodo, :bone, none, particulars_for(1))),
      () => {
        other = Particulars { amount: 2, title: "Dodo genomes", purpose: "Ancient DNA." }
        museum.ann.post_call(Server.asking.ask(museum.dodo, :bone, none, other))
      },
    )

    try_deciding(museum, bo, museum.ask(1, researcher: bo), bone)
  })
}

test "a researcher can't tell what another's study asks for" {
  set_time_limit(5m)
  two_worlds.run(play, worlds => {
    (museum, bo) = (open_museum(), joined("bo"))
    (bone, _) = (museum.add("B1", :broken), museum.add("B2", :broken))
    other = NewStudy { lines: [museum.line(2, 2)], title: "Dodo genomes", purpose: "Ancient DNA." }
    _ = worlds.secretly_either(
      owner: museum.ann,
      outsiders: [copy bo, anonymous()],
      () => museum.ann.post_call(Server.study_asking.ask(study_of([museum.line(2, 1)]))),
      () => museum.ann.post_call(Server.study_asking.ask(other)),
    )

    try_deciding(museum, bo, museum.ask(1, researcher: bo), bone)
  })
}

test "a researcher can't tell where a specimen is kept" {
  set_time_limit(5m)
  two_worlds.run(play, worlds => {
    museum = open_museum()
    details = Details {
      number: "B1",
      species_id: museum.dodo,
      weight: 10,
      reserve: 6,
      shelf: "Attic",
    }

    _ = worlds.secretly_either(
      owner: museum.cora,
      outsiders: [copy museum.ann, anonymous()],
      () => museum.cora.post_call(Server.specimens.add(details)),
      () => museum.cora.post_call(Server.specimens.add(Details { ..details, shelf: "Cellar" })),
    )

    try_deciding(museum, museum.ann, museum.ask(1), museum.add("B2", :broken))
  })
}

test "a researcher can't tell where the specimen for their own sample has been moved to" {
  set_time_limit(5m)
  two_worlds.run(play, worlds => {
    museum = open_museum()
    bone = museum.add("B1", :broken)
    _ = museum.grant(1, bone)
    to_attic = museum.correcting(bone, it => { it.shelf = "Attic" })
    to_cellar = museum.correcting(bone, it => { it.shelf = "Cellar" })
    _ = worlds.secretly_either(
      owner: museum.cora,
      outsiders: [copy museum.ann, anonymous()],
      () => museum.cora.post_call(to_attic),
      () => museum.cora.post_call(to_cellar),
    )

    try_deciding(museum, museum.ann, museum.ask(1), bone)
  })
}

test "a researcher can't tell what another has written on a request for the same specimen" {
  set_time_limit(5m)
  two_worlds.run(play, worlds => {
    (museum, bo) = (open_museum(), joined("bo"))
    bone = museum.add("B1", :broken)
    id = museum.grant(1, bone)
    _ = worlds.secretly_either(
      owner: museum.ann,
      outsiders: [copy bo, anonymous()],
      () => museum.ann.post_call(Server.requests.post_message(id, "We found collagen.")),
      () => museum.ann.post_call(Server.requests.post_message(id, "We found nothing.")),
    )

    try_deciding(museum, bo, museum.ask(1, researcher: bo), bone)
  })
}

test "a researcher can't tell what the notable changes say" {
  set_time_limit(5m)
  two_worlds.run(play, worlds => {
    museum = open_museum()
    bone = museum.add("B1", :broken)
    to_five = museum.correcting(bone, it => { it.reserve = 5 })
    to_four = museum.correcting(bone, it => { it.reserve = 4 })
    _ = worlds.secretly_either(
      owner: museum.cora,
      outsiders: [copy museum.ann, anonymous()],
      () => museum.cora.post_call(to_five),
      () => museum.cora.post_call(to_four),
    )

    // Everyone may see a reserve, so it's put back, and only the list and the history differ.
    museum.correct(bone, it => { it.reserve = 6 })
    try_deciding(museum, museum.ann, museum.ask(1), bone)
  })
}

// two_worlds can't make up the arguments for these calls, so an outsider tries them in the scene.
fn try_deciding(museum: Museum, outsider: TestClient, id: Str, bone: Str) {
  expect outsider.send(Server.sample_collection.load()) fails _
  _ = outsider.post_call(Server.study_asking.ask(study_of([museum.line(2, 1)])))
  for step in [Step.approve, Step.decline, Step.reopen, Step.move] {
    expect museum.take_step(outsider, step, id, specimen_id: bone) fails _
  }
}
