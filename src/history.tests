import calls { Seen }
import tasks
import test_tabs { css }
import server/scenarios { kill, start, TestClient, wait }
import ../share/rates { Rates }
import ./main { play }
import ./setup { Setup }
import ./shed { march, reopened_shed, Shed, shed_with_mobs, two_day_shed }

with scenarios

// The latest entries as the farmer sees them, with the oldest first.
pub fn latest(shed: Shed, limit: Limit) -> List<Text> {
  entries = shed.fay.send(Server.history.recent(shed.day_id, limit)).entries
  entries.reversed().map(it => (["{it.author} {it.action}"] + it.details).join("; "))
}

test "each change to a figure is recorded with what it was before, and a save of none isn't" {
  play(() => {
    shed = shed_with_mobs()
    shed.enter(mere: "120 ? 200", fay: "210 ?")
    shed.enter(mere: "120 ? 200", fay: "210 ?")
    shed.enter(mere: "? 80 201")
    expect latest(shed, 10) == [
      "Crew boss set up the day",
      "Fay added a mob; Ewes (Grown sheep)",
      "Fay added a mob; Lambs (Lambs)",
      "Mere handed in figures; Ewes: 120; Day total: 200",
      "Fay entered mob sizes; Ewes: 210",
      "Mere handed in figures; Ewes: blank, was 120; Lambs: 80; Day total: 201, was 200",
    ]
  })
}

test "a change to the set-up says what changed, but not what the rates are" {
  play(() => {
    shed = shed_with_mobs()
    shed.set_up(Setup {
      ..shed.setup,
      date: march(2),
      shearers: [copy shed.setup.shearers[0]],
      rates: Rates { sheep: 2.60, lambs: 2.15, rams: 5.00 },
    })

    expect latest(shed, 1) == [
      "Crew boss changed the set-up; Date: 2027-03-02, was 2027-03-01; Shearers: Mere, was Mere, Tom; New rates",
    ]
  })
}

test "one person can make a thousand changes a day, and can't use up anyone else's" {
  set_time_limit(2m)
  play(() => {
    shed = shed_with_mobs()
    kinloch = shed.another_day(Setup { ..shed.setup, farm: "Kinloch" })
    note = Server.history.add_note(kinloch.day_id, "More")

    // Fay has already added two mobs.
    for _ in 0..998 { shed.fay.send(note) }
    kill()
    start([])
    refusal = "You've made 1,000 changes today, which is the limit. Try again tomorrow."
    expect shed.fay.send(note) fails e and e.message == refusal
    expect shed.add_mob("Rams") fails e and e.message == refusal
    expect shed.enter(fay: "210 140") fails e and e.message == refusal

    shed.enter(mere: "120 80 200")
    wait(24h)
    shed.enter(fay: "210 140")
  })
}

test "people leave notes for each other, and can look further back" with test_tabs {
  play(() => {
    shed = shed_with_mobs()
    for count in 1..=4 { shed.enter(tom: "{count} ? ?") }
    office = shed.boss.open_tab(shed.path())
    office.type("Note", "Tom, can you check your lambs?")
    office.click("Leave note")

    tab = shed.tom.open_tab(shed.path())
    expect tab.texts(css(".history li:first-child p"))
      == ["Crew boss left a note", "Tom, can you check your lambs?"]
    expect tab.count(css(".history li")) == 6
    tab.click("Show earlier")
    expect tab.count(css(".history li")) == 8 and not tab.is_visible("Show earlier")
  })
}

// ## How the pay changed

// The differences that someone is sent with the day's latest entry.
fn differences(shed: Shed, reader: TestClient) -> Text? {
  entry = copy reader.send(Server.history.recent(shed.day_id, 1)).entries[0]
  :changes(changes) = try entry.pay else return "not known"
  changes.map(it => "{it.shearer} {it.difference.dollars}").join(", ")
}

test "a boss is sent everyone's change in pay, a shearer their own, and the farmer nothing" {
  play(() => {
    shed = reopened_shed()
    shed.enter(mere: "130 80 ?", tom: "90 59 ?")
    shed.accept()
    expect differences(shed, shed.boss) == "Mere 25.00, Tom -2.15"
    expect differences(shed, shed.mere) == "Mere 25.00"
    expect differences(shed, shed.tom) == "Tom -2.15"
    expect differences(shed, shed.fay) is none
    expect latest(shed, 1) == ["Crew boss accepted the day"]
  })
}

test "an acceptance that's refused doesn't lose the earlier pay" {
  play(() => {
    shed = reopened_shed()
    shed.enter(mere: "? 80 ?")
    expect shed.accept() fails e and e.kind is :invalid
    shed.enter(mere: "130 80 ?")
    shed.accept()
    expect differences(shed, shed.boss) == "Mere 25.00"
  })
}

test "a day that was accepted twice can still be cleared and deleted" {
  play(() => {
    shed = reopened_shed()
    shed.accept()
    shed.reopen()
    shed.enter(mere: "? ? ?", tom: "? ? ?")
    shed.boss.send(Server.setup.delete(Seen.of(shed.day().version)))
    expect shed.day() fails e and e.kind is :not_found
  })
}

test "a recount on a mob's other day shows as a change in pay, through this day's share" {
  play(() => {
    (monday, tuesday) = two_day_shed()
    tuesday.accept()
    tuesday.reopen()
    monday.reopen()
    monday.enter(mere: "210 ?")
    monday.accept()
    tuesday.accept()
    expect differences(monday, monday.boss) == "Mere 25.00"
    expect differences(tuesday, tuesday.boss) == "Tom -25.00"
  })
}

test "if two acceptances race a correction, the change that's accepted is listed once" {
  play(() => {
    shed = reopened_shed()
    shed.enter(mere: "130 80 ?")
    (accepting, correcting) = (shed.accepting(), shed.tally_call(shed.mere, "140 80 ?"))
    simulate(only: [], () => {
      replies = tasks.map_index(3, i => {
        if i == 0 { shed.mere.post_call(correcting) } else { shed.boss.post_call(accepting) }
      })

      expect replies.count(reply => reply.status() == 200) == 1
      is_corrected = replies[0].status() == 200
      if is_corrected { shed.accept() }
      expect differences(shed, shed.boss) == if is_corrected { "Mere 50.00" } else { "Mere 25.00" }
      entries = shed.boss.send(Server.history.recent(shed.day_id, 50)).entries
      expect entries.count(it => it.pay is not none) == 1
    })
  })
}

test "a change in pay is listed once, even if the server crashes or its disk fails" {
  play(() => {
    shed = reopened_shed()
    shed.enter(mere: "130 80 ?")
    (same_call, accepting) = (shed.boss.with_header("idempotency-key", "k1"), shed.accepting())
    _ = simulate(() => same_call.post_call(accepting))
    same_call.send(accepting)
    expect differences(shed, shed.boss) == "Mere 25.00"
    expect latest(shed, 2)[0] == "Mere handed in figures; Ewes: 130, was 120"
  })
}
