import test_tabs { css }
import server/scenarios { kill, start, wait }
import ../share/rates { Rates }
import ./main { play }
import ./setup { Setup }
import ./shed { march, Shed, shed_with_mobs }

with scenarios

// The latest entries as the farmer sees them, with the oldest first.
pub fn latest(shed: Shed, limit: Limit) -> List<Text> {
  entries = shed.fay.send(Server.history.recent(shed.day_id, limit)).entries
  entries.reversed().map(it => (["{it.author} {it.action}"] + it.details).join("; "))
}

test "each change to a figure is recorded with what it was before, and a save of none isn't" {
  play(() => {
    shed = shed_with_mobs()
    shed.enter(mere: "120 ? 200", fay: "210 ?")
    shed.enter(mere: "120 ? 200", fay: "210 ?")
    shed.enter(mere: "? 80 201")
    expect latest(shed, 10) == [
      "Crew boss set up the day",
      "Fay added a mob; Ewes (Grown sheep)",
      "Fay added a mob; Lambs (Lambs)",
      "Mere handed in figures; Ewes: 120; Day total: 200",
      "Fay entered mob sizes; Ewes: 210",
      "Mere handed in figures; Ewes: blank, was 120; Lambs: 80; Day total: 201, was 200",
    ]
  })
}

test "a change to the set-up says what changed, but not what the rates are" {
  play(() => {
    shed = shed_with_mobs()
    shed.set_up(Setup {
      ..shed.setup,
      date: march(2),
      shearers: [copy shed.setup.shearers[0]],
      rates: Rates { sheep: 2.60, lambs: 2.15, rams: 5.00 },
    })

    expect latest(shed, 1) == [
      "Crew boss changed the set-up; Date: 2027-03-02, was 2027-03-01; Shearers: Mere, was Mere, Tom; New rates",
    ]
  })
}

test "one person can make a thousand changes a day, and can't use up anyone else's" {
  set_time_limit(2m)
  play(() => {
    shed = shed_with_mobs()
    kinloch = shed.another_day(Setup { ..shed.setup, farm: "Kinloch" })
    note = Server.history.add_note(kinloch.day_id, "More")

    // Fay has already added two mobs.
    for _ in 0..998 { shed.fay.send(note) }
    kill()
    start([])
    refusal = "You've made 1,000 changes today, which is the limit. Try again tomorrow."
    expect shed.fay.send(note) fails e and e.message == refusal
    expect shed.add_mob("Rams") fails e and e.message == refusal
    expect shed.enter(fay: "210 140") fails e and e.message == refusal

    shed.enter(mere: "120 80 200")
    wait(24h)
    shed.enter(fay: "210 140")
  })
}

test "people leave notes for each other, and can look further back" with test_tabs {
  play(() => {
    shed = shed_with_mobs()
    for count in 1..=4 { shed.enter(tom: "{count} ? ?") }
    office = shed.boss.open_tab(shed.path())
    office.type("Note", "Tom, can you check your lambs?")
    office.click("Leave note")

    tab = shed.tom.open_tab(shed.path())
    expect tab.texts(css(".history li:first-child p"))
      == ["Crew boss left a note", "Tom, can you check your lambs?"]
    expect tab.count(css(".history li")) == 6
    tab.click("Show earlier")
    expect tab.count(css(".history li")) == 8 and not tab.is_visible("Show earlier")
  })
}
