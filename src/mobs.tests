import test_tabs { css }
import server/scenarios
import ../share/sheet
import ./days
import ./main { play }
import ./setup { Setup }
import ./shed { open_shed, Shed, shed_with_mobs }

with scenarios

test "the farmer and the boss list the mobs, and a shearer can't" {
  play(() => {
    shed = open_shed()
    ewes = shed.add_mob("Ewes")
    _ = shed.boss.send(Server.mobs.add(shed.day_id, Details { name: "Rams", kind: :rams }))
    listed = shed.mere.send(Server.days.one(shed.day_id)).mobs
    expect listed.map(mob => copy mob.details.name) == ["Ewes", "Rams"]

    lambs = Details { name: "Lambs", kind: :lambs }
    expect shed.mere.send(Server.mobs.add(shed.day_id, lambs)) fails e
      and e.message == "Only the farmer or the crew boss can change the mobs."
    renaming = Server.mobs.update(shed.day_id, ewes, Edit.of(listed[0].details, lambs))
    expect shed.mere.send(renaming) fails e and e.kind is :forbidden
    expect shed.mere.send(Server.mobs.remove(shed.day_id, Seen.of(listed[0]))) fails e
      and e.kind is :forbidden
  })
}

test "if the farmer and the boss both add a mob, the second is told" {
  play(() => {
    shed = open_shed()
    _ = shed.add_mob("Ewes")
    expect shed.boss.send(Server.mobs.add(shed.day_id, Details {
      name: "ewes ",
      kind: :sheep,
    })) fails e and e.message == "This day already has a mob by that name."
  })
}

test "a sheet has room for forty mobs" {
  play(() => {
    shed = open_shed()
    for number in 1..=40 { _ = shed.add_mob("Mob {number}") }
    expect shed.add_mob("One more") fails e and e.message == "A sheet has room for 40 mobs."
  })
}

// This is the harm, and doesn't ask which changes are refused.
test "however the farmer goes about changing a mob, a sheet that was settled pays the same" {
  set_time_limit(2m)
  play(() => {
    shed = shed_with_mobs()
    (mere, tom, fay) = each(
      ("120 80 ?", "90 60 ?", "? ?"),
      ("120 ? 200", "90 ? 150", "? ?"),
      ("? ? 200", "90 ? 150", "210 ?"),
      ("120 ? 200", "90 ? ?", "? 140"),
    )
    shed.enter(mere: mere, tom: tom, fay: fay)
    owed = shed.day().pay
    expect owed.size == 4

    // A spare mob leaves two blanks in each day total, so nothing is worked out for a while.
    for has_spare in [false, true] {
      if has_spare { _ = shed.add_mob("Spare") }
      for mob in shed.day().mobs[..2] {
        change = Edit.of(mob.details, Details { name: "Not {mob.details.name}", kind: :rams })
        _ = shed.fay.post_call(Server.mobs.update(shed.day_id, mob.id, change))
        _ = shed.fay.post_call(Server.mobs.remove(shed.day_id, Seen.of(mob)))
      }
    }

    spare = shed.day().mobs.last() else panic("the spare was added")
    shed.boss.send(Server.mobs.remove(shed.day_id, Seen.of(spare)))
    expect shed.day().pay == owed
  })
}

test "the farmer adds, edits and removes a mob" with test_tabs {
  play(() => {
    shed = open_shed()
    tab = shed.fay.open_tab(shed.path())
    for name in ["Ewes", "Lams"] {
      tab.type("New mob", name)
      tab.click("Add mob")
    }

    tab.click("Edit Lams")
    tab.type("Mob's name", "Lambs")
    tab.type("Now paid as", "lambs")
    tab.click("Save mob")
    expect tab.texts(css(".mobs small")) == ["Grown sheep", "Lambs"]
    tab.click("Remove Ewes")
    expect shed.fay.send(Server.days.one(shed.day_id)).mobs.map(mob => copy mob.details)
      == [Details { name: "Lambs", kind: :lambs }]
    expect tab.is_visible("Add mob") and not shed.tom.open_tab(shed.path()).is_visible("Add mob")
  })
}

// ## Adding a mob once a day total is in

// Mere is shearing alone, and the only mob is the rams.
fn rams_shed() -> Shed {
  crew = open_shed()
  only_mere = [copy crew.setup.shearers[0]]
  shed = crew.another_day(Setup { ..crew.setup, farm: "Kinloch", shearers: only_mere })
  _ = shed.add_mob("Rams", :rams)
  shed
}

fn counts_and_pay(shed: Shed) -> (Text, Text) {
  day = shed.day()
  (sheet.counts_of(day.board.working.sheet.cells), "{day.pay.sum(line => line.pay())}")
}

test "the farmer can't turn a shearer's rams into lambs by adding a mob" {
  play(() => {
    shed = rams_shed()
    shed.enter(mere: "? 200")
    adding = Server.mobs.add(shed.day_id, Details { name: "Lambs", kind: :lambs })
    if shed.fay.post_call(adding).status() == 200 { shed.enter(fay: "? 200") }
    expect counts_and_pay(shed) == ("200*", "1000.00")
  })
}
