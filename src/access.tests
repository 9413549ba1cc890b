import server/access_test { Customer }
import server/scenarios { anonymous }
import server/two_worlds
import ../share/rates { Rates }
import ./account { joined, signed_in }
import ./main { play }
import ./people { invited }
import ./setup { Setup }
import ./shed { march }

// This fails if someone can see or change a day that they have no part in, or use what's only for a
// boss. It finds each export by itself.
test "each route keeps users apart" with scenarios {
  set_time_limit(5m)
  access_test.run(play, set_up_users, [
    :shared("/_calls/account/join"),
    :shared("/_calls/reset/*"),
  ])
}

// This plays a scene twice, changing only a secret, and fails if any route then sends an outsider
// something different.
test "only a boss can tell what someone's email address is" with scenarios {
  set_time_limit(5m)
  two_worlds.run(play, worlds => {
    (boss, (bo, _)) = (signed_in("boss"), invited("bo", :shearer))
    _ = worlds.secretly_either(
      owner: boss,
      outsiders: [bo, anonymous()],
      () => boss.post_call(Server.people.invite("Ann", "ann@example.com", :shearer)),
      () => boss.post_call(Server.people.invite("Ann", "amy@example.com", :shearer)),
    )
  })
}

// This is called for each of two farms, on one server.
fn set_up_users(name: Str) -> Customer {
  (signed_out, boss) = (joined("old-{name}"), signed_in("boss"))
  expect signed_out.post("/_calls/sign_out", "").status() == 204
  ((shearer, shearer_id), (leaver, leaver_id)) =
    (invited(name, :shearer), invited("left-{name}", :boss))
  (farmer, farmer_id) = invited("farmer-{name}", :farmer)
  _ = boss.send(Server.setup.create(Setup {
    date: march(1),
    farm: "{name} downs",
    farmer_id,
    shearers: [shearer_id, copy leaver_id],
    rates: Rates { sheep: 2.50, lambs: 2.15, rams: 5.00 },
  }))

  Customer {
    people: [shearer, farmer],
    staff: [copy boss],  // A boss may see every day.
    staff_only: ["/_calls/people/*", "/_calls/setup/*"],
    refused: [(signed_out, "/_calls/account/me")],
    leavers: [(leaver, boss.new_call(Server.people.set_disabled(leaver_id, true)))],
  }
}
