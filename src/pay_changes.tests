// What the history says about pay when a day is accepted again.
import calls { Edit, Seen }
import tasks
import test_tabs { css }
import server/scenarios { kill, start, TestClient }
import ../share/rates { Rates }
import ./history { latest }
import ./main { play, reopen_all_without_pay }
import ./people
import ./setup { Setup }
import ./shed { reopened_shed, Shed, shed_with_mobs, two_day_shed }

with scenarios, test_tabs

// ## What the page says

// What someone reads under an acceptance. `back` counts the entries from the newest, which is 1.
fn said(shed: Shed, reader: TestClient, back: Int = 1) -> List<Text> {
  texts = reader.open_tab("{shed.path()}?entries=50").texts(css(".history li:nth-child({back}) p"))
  expect texts[0] == "Crew boss accepted the day"
  texts[1..]
}

const raise = "Mere: $497.00, was $472.00 (+$25.00)"
const cut = "Mere: $484.50, was $497.00 (−$12.50)"
const no_change = "No change in pay"

fn correct_mere(shed: Shed, ewes: Int) {
  shed.enter(mere: "{ewes} 80 ?")
  shed.accept()
}

test "a first acceptance says nothing about pay, and the next has a line for whoever's changed" {
  play(() => {
    shed = reopened_shed()
    expect said(shed, shed.boss, back: 2).is_empty()
    correct_mere(shed, 130)
    expect said(shed, shed.boss) == [raise] and said(shed, shed.mere) == [raise]
    expect said(shed, shed.tom) == [no_change]
    expect said(shed, shed.fay).is_empty()
    kill()
    start([])
    expect said(shed, shed.boss) == [raise] and said(shed, shed.mere) == [raise]
  })
}

test "each acceptance is compared with the last, and the earlier entries stay as they were" {
  play(() => {
    shed = reopened_shed()
    correct_mere(shed, 130)
    shed.reopen()
    correct_mere(shed, 125)
    expect said(shed, shed.boss) == [cut]
    expect said(shed, shed.boss, back: 4) == [raise]
    expect shed.mere.open_tab("/pay").texts(css(".stats dd")) == ["$484.50", "205", "1"]
  })
}

test "a worked-out count that moves gets its shearer a line, with its stars" {
  play(() => {
    shed = reopened_shed(tom: "? 60 ?", fay: "210 ?")
    correct_mere(shed, 130)
    toms = "Tom: $329.00*, was $354.00* (−$25.00*)"
    expect said(shed, shed.boss) == [raise, toms]
    expect said(shed, shed.mere) == [raise] and said(shed, shed.tom) == [toms]
  })
}

test "a linked mob's corrected size moves the count that came from its share" {
  play(() => {
    (_, tuesday) = two_day_shed()
    tuesday.accept()
    tuesday.reopen()
    tuesday.enter(fay: "680")
    tuesday.accept()
    toms = "Tom: $375.00*, was $350.00* (+$25.00*)"
    expect said(tuesday, tuesday.boss) == [toms] and said(tuesday, tuesday.tom) == [toms]
    expect said(tuesday, tuesday.mere) == [no_change]
    expect said(tuesday, tuesday.fay).is_empty()
  })
}

test "a new rate changes everyone's pay" {
  play(() => {
    shed = reopened_shed()
    shed.set_up(Setup { ..shed.setup, rates: Rates { ..shed.setup.rates, lambs: 2.20 } })
    shed.accept()
    expect said(shed, shed.boss)
      == ["Mere: $476.00, was $472.00 (+$4.00)", "Tom: $357.00, was $354.00 (+$3.00)"]
  })
}

test "so does a mob's kind, and the lines follow the sheet's new order" {
  play(() => {
    shed = reopened_shed()
    shed.edit_mob(shed.boss, 0, "Ewes", :rams)
    shed.edit_mob(shed.boss, 1, "Lambs", :rams)
    shed.set_up(Setup { ..shed.setup, shearers: shed.setup.shearers.reversed() })
    shed.accept()
    expect said(shed, shed.boss)
      == ["Tom: $750.00, was $354.00 (+$396.00)", "Mere: $1,000.00, was $472.00 (+$528.00)"]
  })
}

test "a count that changes and comes back, or a star that goes, is no change in pay" {
  play(() => {
    shed = reopened_shed(tom: "? 60 ?", fay: "210 ?")
    shed.enter(mere: "130 80 ?")
    shed.enter(mere: "120 80 ?", tom: "90 60 ?")
    shed.accept()
    expect said(shed, shed.boss) == [no_change]
    expect said(shed, shed.fay).is_empty()
  })
}

test "someone who is added was on $0.00, and someone who is taken off comes last" {
  play(() => {
    var shed = reopened_shed(tom: "? ? ?", fay: "210 140")
    hemi_id = shed.hire("Hemi")
    shed.set_up(Setup { ..shed.setup, shearers: [copy shed.setup.shearers[0], hemi_id] })
    shed.enter(hemi: "90 60 ?")
    shed.accept()
    hemis = "Hemi: $354.00, was $0.00 (+$354.00)"
    expect said(shed, shed.boss) == [hemis, "Tom: $0.00, was $354.00* (−$354.00*)"]
    expect said(shed, shed.other("hemi")) == [hemis]
    expect shed.tom.send(Server.history.recent(shed.day_id, 1)) fails e and e.kind is :not_found
  })
}

test "a line follows a new name, and two shearers who shared one are kept apart" {
  play(() => {
    shed = shed_with_mobs().with_two_toms()
    shed.enter(thomas: "120 80 ?", tom: "90 60 ?")
    shed.accept()
    shed.reopen()
    shed.enter(thomas: "90 60 ?", tom: "120 80 ?")
    shed.accept()
    expect said(shed, shed.tom) == ["Tom: $472.00, was $354.00 (+$118.00)"]
    _ = shed.boss.send(Server.people.rename(shed.setup.shearers[1], Edit.of("Tom", "Tom B")))
    expect said(shed, shed.boss)
      == ["Tom: $354.00, was $472.00 (−$118.00)", "Tom B: $472.00, was $354.00 (+$118.00)"]
  })
}

test "someone who is taken off keeps their name when their invitation is withdrawn" {
  play(() => {
    shed = shed_with_mobs()
    shed.boss.send(Server.people.invite("Sam", "sam@example.com", :shearer))
    sam_id = people.id_of(shed.boss, "sam")
    shed.set_up(Setup { ..shed.setup, shearers: [copy shed.setup.shearers[0], sam_id] })
    shed.enter(mere: "120 80 ?", fay: "210 140")
    shed.accept()
    shed.reopen()
    shed.set_up(shed.setup)
    shed.boss.send(Server.people.withdraw(sam_id))
    shed.accept()
    expect said(shed, shed.boss)
      == ["Tom: $354.00*, was $0.00 (+$354.00*)", "Sam: $0.00, was $354.00* (−$354.00*)"]
  })
}

test "a shearer who becomes the day's farmer reads nothing about its pay, not even their own" {
  play(() => {
    shed = reopened_shed()
    shed.enter(tom: "91 60 ?")
    shed.accept()
    shed.reopen()
    shed.enter(tom: "? ? ?")
    [mere_id, tom_id] = shed.setup.shearers else panic("the day has two shearers")
    shed.boss.send(Server.people.set_role(tom_id, :farmer))
    shed.set_up(Setup { ..shed.setup, farmer_id: tom_id, shearers: [copy mere_id] })
    shed.accept()
    expect said(shed, shed.boss) == ["Tom: $0.00, was $356.50 (−$356.50)"]
    expect shed.tom.send(Server.history.recent(shed.day_id, 50)).entries.all(it => it.pay is none)
  })
}

// A first acceptance saves just what it did in earlier releases.
test "a day from an earlier release gets its lines, unless that release had reopened it" {
  play(() => {
    accepted = shed_with_mobs()
    reopened = accepted.another_day(Setup { ..accepted.setup, farm: "Kinloch" })
    _ = (reopened.add_mob("Ewes"), reopened.add_mob("Lambs", :lambs))
    for shed in [copy accepted, copy reopened] { shed.enter(mere: "120 80 ?", tom: "90 60 ?") }
    accepted.accept()
    reopen_all_without_pay()

    accepted.reopen()
    for shed in [copy accepted, copy reopened] { correct_mere(shed, 130) }
    expect said(accepted, accepted.boss) == [raise]
    unknown = "The earlier pay isn't known"
    expect said(reopened, reopened.boss) == [unknown] and said(reopened, reopened.tom) == [unknown]
    expect said(reopened, reopened.fay).is_empty()

    reopened.reopen()
    correct_mere(reopened, 125)
    expect said(reopened, reopened.boss) == [cut]
    expect said(reopened, reopened.boss, back: 4) == [unknown]
    entries = reopened.boss.send(Server.history.recent(reopened.day_id, 50)).entries
    expect entries[6..].all(it => it.pay is none)
  })
}

test "neither a note nor another day's reopening makes a first acceptance speak of pay" {
  play(() => {
    other = reopened_shed()
    shed = other.another_day(Setup { ..other.setup, farm: "Kinloch" })
    _ = shed.add_mob("Ewes")
    shed.enter(mere: "120 ?", tom: "90 ?")
    shed.boss.send(Server.history.add_note(shed.day_id, "reopened the day"))
    shed.accept()
    expect said(shed, shed.boss).is_empty()
  })
}

// ## What the server sends

// The differences that someone is sent with the day's latest entry.
fn differences(shed: Shed, reader: TestClient) -> Text? {
  entry = copy reader.send(Server.history.recent(shed.day_id, 1)).entries[0]
  :changes(changes) = try entry.pay else return "not known"
  changes.map(it => "{it.shearer} {it.difference.dollars}").join(", ")
}

test "a boss is sent everyone's change in pay, a shearer their own, and the farmer nothing" {
  play(() => {
    shed = reopened_shed()
    shed.enter(mere: "130 80 ?", tom: "90 59 ?")
    shed.accept()
    expect differences(shed, shed.boss) == "Mere 25.00, Tom -2.15"
    expect differences(shed, shed.mere) == "Mere 25.00"
    expect differences(shed, shed.tom) == "Tom -2.15"
    expect differences(shed, shed.fay) is none
    expect latest(shed, 1) == ["Crew boss accepted the day"]
  })
}

test "an acceptance that's refused doesn't lose the earlier pay" {
  play(() => {
    shed = reopened_shed()
    shed.enter(mere: "? 80 ?")
    expect shed.accept() fails e and e.kind is :invalid
    shed.enter(mere: "130 80 ?")
    shed.accept()
    expect differences(shed, shed.boss) == "Mere 25.00"
  })
}

test "a day that was accepted twice can still be cleared and deleted" {
  play(() => {
    shed = reopened_shed()
    shed.accept()
    shed.reopen()
    shed.enter(mere: "? ? ?", tom: "? ? ?")
    shed.boss.send(Server.setup.delete(Seen.of(shed.day().version)))
    expect shed.day() fails e and e.kind is :not_found
  })
}

test "a recount on a mob's other day shows as a change in pay, through this day's share" {
  play(() => {
    (monday, tuesday) = two_day_shed()
    tuesday.accept()
    tuesday.reopen()
    monday.reopen()
    monday.enter(mere: "210 ?")
    monday.accept()
    tuesday.accept()
    expect differences(monday, monday.boss) == "Mere 25.00"
    expect differences(tuesday, tuesday.boss) == "Tom -25.00"
  })
}

test "if two acceptances race a correction, the change that's accepted is listed once" {
  play(() => {
    shed = reopened_shed()
    shed.enter(mere: "130 80 ?")
    (accepting, correcting) = (shed.accepting(), shed.tally_call(shed.mere, "140 80 ?"))
    simulate(only: [], () => {
      replies = tasks.map_index(3, i => {
        if i == 0 { shed.mere.post_call(correcting) } else { shed.boss.post_call(accepting) }
      })

      expect replies.count(reply => reply.status() == 200) == 1
      is_corrected = replies[0].status() == 200
      if is_corrected { shed.accept() }
      expect differences(shed, shed.boss) == if is_corrected { "Mere 50.00" } else { "Mere 25.00" }
      entries = shed.boss.send(Server.history.recent(shed.day_id, 50)).entries
      expect entries.count(it => it.pay is not none) == 1
    })
  })
}

test "a change in pay is listed once, even if the server crashes or its disk fails" {
  play(() => {
    shed = reopened_shed()
    shed.enter(mere: "130 80 ?")
    (same_call, accepting) = (shed.boss.with_header("idempotency-key", "k1"), shed.accepting())
    _ = simulate(() => same_call.post_call(accepting))
    same_call.send(accepting)
    expect differences(shed, shed.boss) == "Mere 25.00"
    expect latest(shed, 2)[0] == "Mere handed in figures; Ewes: 130, was 120"
  })
}
