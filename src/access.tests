import server/access_test { Customer }
import server/scenarios { anonymous }
import server/two_worlds
import ./account { joined, signed_in }
import ./main { play }
import ./people { invited }

// This fails if a researcher can see or change what's another's, or if anyone can use what's only
// for another role. It finds each export by itself, so what's meant to be shared is listed here.
test "each route keeps users apart" with scenarios {
  set_time_limit(5m)
  access_test.run(play, set_up_users, [
    :shared("/_calls/account/join"),
    :shared("/_calls/reset/*"),
    :shared("/_calls/collection/list"),
    :shared("/_calls/ranking/rank"),
    :shared("/_calls/species/list"),
    :shared("/_calls/specimens/one"),
  ])
}

// This plays a scene twice, changing only a secret, and fails if any route then sends an outsider
// something different.
test "only an admin can tell what a member's email address is" with scenarios {
  set_time_limit(5m)
  two_worlds.run(play, worlds => {
    (admin, (bo, _)) = (signed_in("admin"), invited("bo", :curator))
    _ = worlds.secretly_either(
      owner: admin,
      outsiders: [bo, anonymous()],
      () => admin.post_call(Server.people.invite("Ann", "ann@example.com", :researcher)),
      () => admin.post_call(Server.people.invite("Ann", "amy@example.com", :researcher)),
    )
  })
}

const only_for_admins = "/_calls/people/*"
const only_for_curators = """
  /_calls/species/* /_calls/specimens/* /_calls/sample_collection/*
  except /_calls/species/list /_calls/specimens/one
  """

// This is called for each of two researchers, on one server.
fn set_up_users(name: Str) -> Customer {
  (user, signed_out, admin) = (joined(name), joined("old-{name}"), signed_in("admin"))
  expect signed_out.post("/_calls/sign_out", "").status() == 204
  ((curator, _), (chair, _)) =
    (invited("curator-{name}", :curator), invited("chair-{name}", :chair))
  (leaver, leaver_id) = invited("left-{name}", :curator)
  Customer {
    people: [user],
    staff: [copy admin, copy curator, copy chair],  // They may see every researcher's requests.
    staff_only: [only_for_admins, only_for_curators],
    refused: [
      (signed_out, "/_calls/account/me"),
      (curator, only_for_admins),
      (copy chair, only_for_admins),
      (chair, only_for_curators),
    ],
    leavers: [(leaver, admin.new_call(Server.people.set_disabled(leaver_id, true)))],
  }
}
