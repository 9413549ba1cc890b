import test_tabs { css }
import server/scenarios { anonymous, becomes_true, wait }
import ./account { signed_in }
import ./day_list
import ./days
import ./main { play }
import ./people { invited }
import ./shed { march, open_shed, shed_with_mobs }

with scenarios

test "a day is listed, newest first, for the boss and for just the people who are on it" {
  play(() => {
    shed = open_shed()
    only_tom: List<Text> = [copy shed.setup.shearers[1]]
    _ = shed.boss.send(Server.setup.create(Setup {
      ..shed.setup,
      date: march(3),
      shearers: only_tom,
    }))

    _ = shed.boss.send(Server.setup.create(Setup { ..shed.setup, date: march(2) }))
    for person in [copy shed.boss, copy shed.fay, copy shed.tom] {
      expect person.send(Server.day_list.all()).map(day => day.date)
        == [march(3), march(2), march(1)]
    }

    expect shed.mere.send(Server.day_list.all()).map(day => day.date) == [march(2), march(1)]
  })
}

test "a stranger can't tell a day from one that doesn't exist" {
  play(() => {
    shed = open_shed()
    (stranger, _) = invited("Sam", each(:waiting, :farmer, :shearer))
    expect stranger.send(Server.day_list.all()).is_empty()
    for id in [copy shed.day_id, "no-such-day"] {
      expect stranger.send(Server.days.one(id)) fails e
        and e.message == "That day has been deleted, or you aren't on it."
    }

    expect anonymous().send(Server.days.one(shed.day_id)) fails e and e.kind is :signed_out
  })
}

test "only a boss sets up a day, or reads how it's set up" {
  play(() => {
    shed = open_shed()
    moved = Setup { ..shed.setup, date: march(2) }
    for person in [copy shed.fay, copy shed.mere] {
      expect person.send(Server.setup.create(moved)) fails e and e.kind is :forbidden
      expect person.send(Server.setup.of_day(shed.day_id)) fails e and e.kind is :forbidden
      expect person.send(Server.setup.update(shed.day_id, Edit.of(shed.setup, moved))) fails e
        and e.kind is :forbidden
    }
  })
}

test "a farm can't have two sheets for one date, however its name is typed" {
  play(() => {
    shed = open_shed()
    again = Setup { ..shed.setup, farm: each("Glenorchy", " GLENORCHY ") }
    expect shed.boss.send(Server.setup.create(again)) fails e
      and e.message == "That farm already has a sheet for that date."
  })
}

test "a day needs a farmer and shearers, each in their own role and only once" {
  play(() => {
    shed = open_shed()
    (fay, mere) = (copy shed.setup.farmer_id, copy shed.setup.shearers[0])
    expect shed.set_up(Setup { ..shed.setup, farmer_id: mere }) fails e
      and e.message == "Choose one of the farmers."
    expect shed.set_up(Setup { ..shed.setup, shearers: [] }) fails e
      and e.message == "Choose at least one shearer."
    for twice in [copy fay, copy mere] {
      expect shed.set_up(Setup { ..shed.setup, shearers: [copy mere, twice] }) fails e
        and e.message == "Nobody can be on a day twice."
    }
  })
}

test "someone who has left stays on their days, but can't be put on a new one" {
  play(() => {
    shed = open_shed()
    shed.boss.send(Server.people.set_disabled(shed.setup.shearers[0], true))
    shed.set_up(Setup { ..shed.setup, farm: "Glenorchy Station" })
    expect shed.boss.send(Server.setup.create(Setup { ..shed.setup, date: march(2) })) fails e
      and e.message == "One of those people is no longer in the crew."
  })
}

test "a day can't be deleted while it has anyone's figures" {
  play(() => {
    shed = shed_with_mobs()
    if each(true, false) { shed.enter(tom: "? ? 150") } else { shed.enter(fay: "210 ?") }
    expect shed.boss.send(Server.setup.delete(Seen.of(shed.day().version))) fails e
      and e.message == "This day has figures. Whoever entered them has to clear them first."
  })
}

test "a day that has changed since the boss saw it isn't deleted" {
  play(() => {
    shed = open_shed()
    stale = Server.setup.delete(Seen.of(shed.day().version))
    _ = shed.add_mob("Ewes")
    expect shed.boss.send(stale) fails e and e.code == "changed_elsewhere"
  })
}

// ## Through the page

test "a boss sets up the first day, and is told what's wrong with the form" with test_tabs {
  play(() => {
    ((_, fay_id), (_, mere_id)) = (invited("Fay", :farmer), invited("Mere", :shearer))
    boss = signed_in("boss")
    tab = boss.open_tab("/")
    tab.click("New day")
    tab.type("Farm", "Kinloch")
    tab.type("Farmer", "Fay")
    tab.type("Grown sheep", "2.5")
    tab.type("Lambs", "2.15")
    tab.type("Rams", "-5")
    tab.click("Open the sheet")
    expect tab.is_visible("Enter dollars and cents, from 0 to 999.99.")
    tab.type("Rams", "5")
    tab.click("Open the sheet")
    expect tab.is_visible("Choose at least one shearer.")
    tab.click("Mere")
    tab.click("Open the sheet")

    expect tab.texts(css("hgroup > *")) == ["Kinloch", "Monday, March 1, 2027, for Fay"]
    rates = Rates { sheep: 2.50, lambs: 2.15, rams: 5.00 }
    expect boss.send(Server.setup.latest())
      == Setup { date: march(1), farm: "Kinloch", farmer_id: fay_id, shearers: [mere_id], rates }
  })
}

test "a new day starts from the last one, without anyone who has left" with test_tabs {
  play(() => {
    shed = open_shed()
    shed.boss.send(Server.people.set_disabled(shed.setup.shearers[0], true))
    wait(24h)
    tab = shed.boss.open_tab("/new-day")
    tab.click("Open the sheet")
    expect shed.boss.send(Server.setup.latest())
      == Setup { ..shed.setup, date: march(2), shearers: [copy shed.setup.shearers[1]] }
  })
}

test "only the boss is offered a day's set-up, and a shearer who's taken off loses the day"
    with test_tabs {
  play(() => {
    shed = open_shed()
    (office, toms) = (shed.boss.open_tab(shed.path()), shed.tom.open_tab(shed.path()))
    expect toms.is_visible("Glenorchy") and not toms.is_visible("Set up")
    office.click("Set up")
    office.click("Tom")
    office.click("Save")
    expect becomes_true(
      15s,
      () => toms.is_visible("That day has been deleted, or you aren't on it."),
    )
  })
}

test "the boss deletes a day that was rained off, and its date is free again" with test_tabs {
  play(() => {
    shed = shed_with_mobs()
    deleting = Server.setup.delete(Seen.of(shed.day().version))
    expect shed.fay.send(deleting) fails e and e.kind is :forbidden
    office = shed.boss.open_tab("{shed.path()}/setup")
    office.click("Delete day")
    office.click("Delete")
    expect office.is_visible("No shearing days yet")
    _ = shed.another_day(shed.setup)
  })
}
