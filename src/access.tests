import calls { Edit, Seen }
import server/access_test { Customer }
import server/scenarios { anonymous, Reply, TestClient }
import server/two_worlds
import ../share/rates { Rates }
import ./account { joined }
import ./main { play }
import ./mobs
import ./people { invited }
import ./setup { Setup }
import ./shed { march, monday_shed, open_shed, reopened_shed, settled_shed, Shed }

// This fails if someone can see or change a day that they have no part in, or use what's only for a
// boss. It finds each export by itself.
test "each route keeps users apart" with scenarios {
  set_time_limit(5m)
  access_test.run(play, set_up_users, [
    :shared("/_calls/account/join"),
    :shared("/_calls/reset/*"),
  ])
}

// This plays a scene twice, changing only a secret, and fails if any route then sends an outsider
// something different.
test "only a boss can tell what someone's email address is" with scenarios {
  set_time_limit(5m)
  two_worlds.run(play, worlds => {
    shed = settled_shed()
    boss = copy shed.boss
    _ = worlds.secretly_either(
      owner: boss,
      outsiders: [shed.mere, anonymous()],
      () => boss.post_call(Server.people.invite("Ann", "ann@example.com", :shearer)),
      () => boss.post_call(Server.people.invite("Ann", "amy@example.com", :shearer)),
    )
    try_hard_calls(shed, shed.mere)
  })
}

test "the farmer can't tell what the crew is paid" with scenarios {
  set_time_limit(5m)
  two_worlds.run(play, worlds => {
    shed = settled_shed()
    _ = worlds.secretly_either(
      owner: shed.boss,
      outsiders: [shed.fay],
      () => set_rates(shed, Rates { sheep: 2.60, lambs: 2.20, rams: 5.20 }),
      () => set_rates(shed, Rates { sheep: 3.10, lambs: 2.90, rams: 6.20 }),
    )
    shed.accept()
    try_hard_calls(shed, shed.fay)
  })
}

test "the farmer can't tell what the crew was paid before the rates changed" with scenarios {
  set_time_limit(5m)
  two_worlds.run(play, worlds => {
    shed = settled_shed()
    _ = worlds.secretly_either(
      owner: shed.boss,
      outsiders: [shed.fay],
      () => set_rates(shed, Rates { sheep: 2.60, lambs: 2.20, rams: 5.20 }),
      () => set_rates(shed, Rates { sheep: 3.10, lambs: 2.90, rams: 6.20 }),
    )
    shed.set_up(shed.setup)
    try_hard_calls(shed, shed.fay)
  })
}

test "the farmer can't tell whether the pay changed between two acceptances" with scenarios {
  set_time_limit(5m)
  two_worlds.run(play, worlds => {
    shed = reopened_shed()
    _ = worlds.secretly_either(
      owner: shed.boss,
      outsiders: [shed.fay],
      () => set_rates(shed, Rates { ..shed.setup.rates, rams: 5.20 }),
      () => set_rates(shed, Rates { ..shed.setup.rates, lambs: 2.20 }),
    )
    shed.accept()
    shed.reopen()
    try_hard_calls(shed, shed.fay)
  })
}

test "a shearer can't tell anything about a day that they aren't on" with scenarios {
  set_time_limit(5m)
  two_worlds.run(play, worlds => {
    (shed, (sam, _)) = (settled_shed(), invited("Sam", :shearer))
    _ = worlds.secretly_either(
      owner: shed.mere,
      outsiders: [sam],
      () => shed.mere.post_call(shed.tally_call(shed.mere, "120 ? 200")),
      () => shed.mere.post_call(shed.tally_call(shed.mere, "125 ? 190")),
    )
    try_hard_calls(shed, sam)
  })
}

test "a shearer can't tell anything about a linked day that they aren't on, but its sum"
    with scenarios {
  set_time_limit(5m)
  two_worlds.run(play, worlds => {
    monday = monday_shed()
    thursday = monday.on_march(4)
    thursday.carry_on(monday)
    thursday.enter(mere: "150 ?", fay: "670")
    _ = worlds.secretly_either(
      owner: monday.boss,
      outsiders: [monday.tom],
      () => {
        monday.enter(mere: "200 ?", hemi: "180 ?")
        monday.accept()
        monday.reopen()
        monday.boss.post_call(monday.accepting())
      },
      () => {
        monday.set_up(Setup {
          ..monday.setup,
          date: march(2),
          shearers: [copy monday.setup.shearers[0]],
        })

        monday.enter(mere: "380 ?")
        monday.boss.post_call(monday.accepting())
      },
    )
    try_hard_calls(thursday, monday.tom)
  })
}

fn set_rates(shed: Shed, rates: Rates) -> Reply {
  change = Edit.of(shed.setup, Setup { ..shed.setup, rates })
  shed.boss.post_call(Server.setup.update(shed.day_id, change))
}

// two_worlds can't make up the arguments for these by itself.
fn try_hard_calls(shed: Shed, outsider: TestClient) {
  _ = outsider.post_call(Server.setup.create(shed.setup))
  _ = outsider.post_call(Server.setup.update(shed.day_id, Edit.of(shed.setup, shed.setup)))
  _ = outsider.post_call(Server.mobs.remove(shed.day_id, Seen.of(shed.day().mobs[0])))
  _ = outsider.post_call(shed.sizes_call("210 140"))
  _ = outsider.post_call(shed.accepting())
  unlinked = mobs.Details { ..shed.day().mobs[0].details, carries_on: none }
  _ = outsider.post_call(shed.editing_mob(0, unlinked))
  _ = outsider.post_call(shed.reopening())
}

// This is called for each of two farms, on one server.
fn set_up_users(name: Str) -> Customer {
  (shed, signed_out) = (open_shed("-{name}"), joined("old-{name}"))
  expect signed_out.post("/_calls/sign_out", "").status() == 204
  _ = (shed.add_mob("{name} ewes"), shed.add_mob("{name} spares"))
  shed.edit_mob(shed.fay, 0, "{name} old ewes", :sheep)
  shed.fay.send(Server.mobs.remove(shed.day_id, Seen.of(shed.day().mobs[1])))
  _ = (shed.add_mob("{name} lambs", :lambs), shed.add_mob("{name} rams", :rams))
  shed.edit_mob(shed.fay, 1, "{name} late lambs", :lambs)
  shed.edit_mob(shed.fay, 2, "{name} old rams", :rams)

  paid = shed.another_day(Setup { ..shed.setup, farm: "{name} downs" })
  _ = paid.add_mob("{name} hoggets")
  paid.enter(mere: "120 120", fay: "210")

  next = shed.another_day(Setup { ..shed.setup, farm: "{name} flats" })
  (_, last) =
    (next.add_mob("{name} wethers"), next.another_day(Setup { ..next.setup, date: march(2) }))
  (strays, _) = (next.add_mob("{name} strays"), last.add_mob("{name} stragglers"))
  linking = last.editing_mob(0, mobs.Details { ..last.day().mobs[0].details, carries_on: strays })

  // These only work once, so they come last, and the others get to try them first.
  (sizing, tallying) = (shed.sizes_call("210 0 0"), shed.tally_call(shed.mere, "120 0 0 120"))
  (accepting, carrying_on) = (paid.accepting(), last.carrying_on(next))
  _ = (shed.fay.send(sizing), shed.mere.send(tallying))
  _ = (shed.fay.send(carrying_on), shed.fay.send(linking))
  shed.boss.send(accepting)

  (boss, tom_id) = (copy shed.boss, shed.setup.shearers[1])
  Customer {
    people: [shed.mere, shed.fay],
    staff: [copy boss],  // A boss may see every day.
    staff_only: ["/_calls/acceptance/*", "/_calls/people/*", "/_calls/setup/*"],
    refused: [
      (signed_out, "/_calls/account/me"),
      (shed.mere, "/_calls/mobs/* /_calls/figures/* except /_calls/figures/hand_in"),
      (shed.fay, "/_calls/figures/* except /_calls/figures/set_sizes"),
    ],
    leavers: [(shed.tom, boss.new_call(Server.people.set_role(tom_id, :waiting)))],
  }
}
