import calls { ExportCall }
import tasks
import test_tabs { css }
import server/scenarios { becomes_true, wait }
import ../share/sheet
import ./days
import ./main { play }
import ./setup { Setup }
import ./shed { open_shed, Shed, shed_with_mobs }

with scenarios

fn adding(shed: Shed, name: Str, kind: Kind) -> ExportCall<Text> {
  Server.mobs.add(shed.day_id, Details { name, kind })
}

test "the farmer and the boss list the mobs, and a shearer can't" {
  play(() => {
    shed = open_shed()
    _ = shed.add_mob("Ewes")
    _ = shed.boss.send(Server.mobs.add(shed.day_id, Details { name: "Rams", kind: :rams }))
    listed = shed.mere.send(Server.days.one(shed.day_id)).mobs
    expect listed.map(mob => copy mob.details.name) == ["Ewes", "Rams"]

    lambs = Details { name: "Lambs", kind: :lambs }
    expect shed.mere.send(Server.mobs.add(shed.day_id, lambs)) fails e
      and e.message == "Only the farmer or the crew boss can change the mobs."
    expect shed.edit_mob(shed.mere, 0, "Lambs", :lambs) fails e and e.kind is :forbidden
    expect shed.mere.send(Server.mobs.remove(shed.day_id, Seen.of(listed[0]))) fails e
      and e.kind is :forbidden
  })
}

test "if the farmer and the boss both add a mob, the second is told" {
  play(() => {
    shed = open_shed()
    _ = shed.add_mob("Ewes")
    expect shed.boss.send(Server.mobs.add(shed.day_id, Details {
      name: "ewes ",
      kind: :sheep,
    })) fails e and e.message == "This day already has a mob by that name."
  })
}

test "a sheet has room for forty mobs" {
  play(() => {
    shed = open_shed()
    for number in 1..=40 { _ = shed.add_mob("Mob {number}") }
    expect shed.add_mob("One more") fails e and e.message == "A sheet has room for 40 mobs."
  })
}

test "the farmer adds, edits and removes a mob" with test_tabs {
  play(() => {
    shed = open_shed()
    tab = shed.fay.open_tab(shed.path())
    for name in ["Ewes", "Lams"] {
      tab.type("New mob", name)
      tab.click("Add mob")
    }

    tab.click("Edit Lams")
    tab.type("Mob's name", "Lambs")
    tab.type("Now paid as", "lambs")
    tab.click("Save mob")
    expect tab.texts(css(".mobs small")) == ["Grown sheep", "Lambs"]
    tab.click("Remove Ewes")
    expect shed.fay.send(Server.days.one(shed.day_id)).mobs.map(mob => copy mob.details)
      == [Details { name: "Lambs", kind: :lambs }]
    expect tab.is_visible("Add mob") and not shed.tom.open_tab(shed.path()).is_visible("Add mob")
  })
}

// ## Editing or removing a mob that has figures

test "a mob can't be removed until its figures are cleared, and only the boss edits a counted one" {
  play(() => {
    shed = shed_with_mobs()
    shed.enter(mere: "120 ? ?", fay: "? 140")
    listed = shed.day().mobs
    for mob in listed {
      expect shed.boss.send(Server.mobs.remove(shed.day_id, Seen.of(mob))) fails e
        and e.message == "That mob has figures. Whoever entered them has to clear them first."
    }

    expect shed.edit_mob(shed.fay, 0, "Ewes", :lambs) fails e
      and e.message.contains("only the crew boss can change it now")
    shed.edit_mob(shed.boss, 0, "Ewes", :lambs)

    shed.enter(mere: "? ? ?", fay: "? ?")
    for mob in shed.day().mobs { shed.fay.send(Server.mobs.remove(shed.day_id, Seen.of(mob))) }
  })
}

test "a count of 0 keeps the farmer from editing or removing its mob, like any other" {
  play(() => {
    shed = shed_with_mobs()
    shed.enter(mere: "0 ? ?")
    listed = shed.fay.send(Server.days.one(shed.day_id)).mobs
    expect listed.map(mob => (mob.may_edit, mob.has_figures)) == [(false, true), (true, false)]
    expect shed.edit_mob(shed.fay, 0, "Ewes", :lambs) fails e
      and e.message.contains("only the crew boss can change it now")
    expect shed.fay.send(Server.mobs.remove(shed.day_id, Seen.of(listed[0]))) fails e
      and e.message == "That mob has figures. Whoever entered them has to clear them first."
  })
}

test "the farmer can't edit or remove a mob whose counts come from the shearers' day totals" {
  play(() => {
    shed = shed_with_mobs()
    shed.enter(mere: "120 ? 200", tom: "90 ? 150")
    refusal = "Shearers' tallies cover that mob, so only the crew boss can change it now."
    expect shed.edit_mob(shed.fay, 1, "Lambs", :rams) fails e and e.message == refusal
    lambs = copy shed.fay.send(Server.days.one(shed.day_id)).mobs[1]
    expect shed.fay.send(Server.mobs.remove(shed.day_id, Seen.of(lambs))) fails e
      and e.message == refusal

    shed.edit_mob(shed.boss, 1, "Lambs", :rams)
    shed.boss.send(Server.mobs.remove(shed.day_id, Seen.of(shed.day().mobs[1])))
  })
}

// This is the harm, and doesn't ask which changes are refused.
test "however the farmer goes about changing a mob, a sheet that was settled pays the same" {
  set_time_limit(2m)
  play(() => {
    shed = shed_with_mobs()
    (mere, tom, fay) = each(
      ("120 80 ?", "90 60 ?", "? ?"),
      ("120 ? 200", "90 ? 150", "? ?"),
      ("? ? 200", "90 ? 150", "210 ?"),
      ("120 ? 200", "90 ? ?", "? 140"),
    )
    shed.enter(mere: mere, tom: tom, fay: fay)
    owed = shed.day().pay
    expect owed.size == 4

    // A spare mob leaves two blanks in each day total, so nothing is worked out for a while.
    for has_spare in [false, true] {
      if has_spare { _ = shed.boss.send(adding(shed, "Spare", :sheep)) }
      for at, mob in shed.day().mobs[..2] {
        changed = Details { name: "Not {mob.details.name}", kind: :rams }
        _ = shed.fay.post_call(shed.editing_mob(at, changed))
        _ = shed.fay.post_call(Server.mobs.remove(shed.day_id, Seen.of(mob)))
      }
    }

    spare = shed.day().mobs.last() else panic("the spare was added")
    shed.boss.send(Server.mobs.remove(shed.day_id, Seen.of(spare)))
    expect shed.day().pay == owed
  })
}

test "the farmer enters a mob's size, and is only offered the changes that they may make"
    with test_tabs {
  play(() => {
    shed = shed_with_mobs()
    shed.enter(mere: "120 ? ?")
    tab = shed.fay.open_tab(shed.path())
    expect not tab.is_visible("Hand in tally")
    expect tab.is_visible("Remove Lambs") and not tab.is_visible("Remove Ewes")
    expect tab.is_visible("Edit Lambs") and not tab.is_visible("Edit Ewes")
    tab.type("Lambs", "140")
    tab.click("Save sizes")
    expect shed.day().sizes.map(line => line.sheep) == [none, some(140)]
    expect not tab.is_visible("Remove Lambs")

    shed.enter(mere: "120 ? 200", fay: "? ?")
    tab.reload()
    expect not tab.is_visible("Edit Lambs") and not tab.is_visible("Remove Lambs")
    expect not tab.is_visible("Add mob")
    expect shed.boss.open_tab(shed.path()).is_visible("Remove Lambs")
  })
}

// ## Adding a mob once a day total is in

// Mere is shearing alone, and the only mob is the rams.
fn rams_shed() -> Shed {
  crew = open_shed()
  only_mere = [copy crew.setup.shearers[0]]
  shed = crew.another_day(Setup { ..crew.setup, farm: "Kinloch", shearers: only_mere })
  _ = shed.add_mob("Rams", :rams)
  shed
}

fn counts_and_pay(shed: Shed) -> (Text, Text) {
  day = shed.day()
  (sheet.counts_of(day.board.working.sheet.cells), "{day.pay.sum(line => line.pay())}")
}

const ask_the_boss = "A shearer's day total is in, so a new mob could change their counts. Ask the crew boss to add it."

test "the farmer can't turn a shearer's rams into lambs by adding a mob" {
  play(() => {
    shed = rams_shed()
    shed.enter(mere: "? 200")
    version = shed.day().version
    expect shed.add_mob("Lambs", :lambs) fails e and e.message == ask_the_boss
    expect shed.day().version == version  // That counts the entries in the history.
    expect counts_and_pay(shed) == ("200*", "1000.00")

    _ = shed.boss.send(adding(shed, "Lambs", :lambs))
    shed.enter(fay: "? 30")
    expect counts_and_pay(shed) == ("170* 30*", "914.50")
  })
}

test "only a day total stops the farmer adding a mob, on its own day and until it's cleared" {
  play(() => {
    shed = open_shed()
    _ = shed.add_mob("Ewes")
    shed.enter(mere: "120 ?")
    _ = shed.add_mob("Lambs", :lambs)

    shed.enter(tom: "? ? 0")
    expect shed.add_mob("Rams", :rams) fails e and e.message == ask_the_boss
    _ = shed.another_day(Setup { ..shed.setup, farm: "Kinloch" }).add_mob("Rams", :rams)

    shed.enter(mere: "120 ? 200", tom: "? ? ?")
    expect shed.add_mob("Rams", :rams) fails e and e.message == ask_the_boss
    shed.enter(mere: "120 ? ?")
    _ = shed.add_mob("Rams", :rams)
  })
}

test "if a new mob races a day total, exactly one of them is saved" {
  play(() => {
    shed = rams_shed()
    (lambs, tally) = (adding(shed, "Lambs", :lambs), shed.tally_call(shed.mere, "? 200"))
    simulate(only: [], () => {
      replies = tasks.map_index(2, i => {
        if i == 0 { shed.fay.post_call(lambs) } else { shed.mere.post_call(tally) }
      })

      expect replies.count(reply => reply.status() == 200) == 1
      expect counts_and_pay(shed).0 == if replies[0].status() == 200 { "? ?" } else { "200*" }
    })
  })
}

test "while a day total is in, the farmer is told to ask the boss in place of the form"
    with test_tabs {
  play(() => {
    shed = rams_shed()
    shed.enter(mere: "? 200")
    tab = shed.fay.open_tab(shed.path())
    expect tab.is_visible(ask_the_boss) and not tab.is_visible("New mob")
    office = shed.boss.open_tab(shed.path())
    expect office.is_visible("New mob") and not office.is_visible(ask_the_boss)

    shed.enter(mere: "? ?")
    expect becomes_true(15s, () => tab.is_visible("New mob") and not tab.is_visible(ask_the_boss))
  })
}

test "a form for a new mob that was open before a day total came in is refused" with test_tabs {
  play(() => {
    shed = rams_shed()
    tab = shed.fay.open_tab(shed.path())
    tab.type("New mob", "Lambs")
    tab.set_network(:late_request(5s))
    tab.click("Add mob")
    shed.enter(mere: "? 200")
    tab.set_network(:ok)
    wait(30s)
    expect tab.has_text(css("[aria-label=Mobs]"), ask_the_boss)
    expect counts_and_pay(shed) == ("200*", "1000.00")
  })
}
