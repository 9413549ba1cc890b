import test_tabs { css }
import server/scenarios { TestClient }
import ./day_list
import ./days
import ./history
import ./main { play }
import ./shares { waiting_days }
import ./shed { linked_days, Shed, two_day_shed }

with scenarios, test_tabs

fn card(shed: Shed, person: TestClient) -> List<Text> {
  person.open_tab(shed.path()).texts(css(".linked-mobs h3, .linked-mobs p, .linked-mobs li"))
}

const ended = "This is its last day. The whole mob is 670 sheep."
const hidden = "One or more days that you aren't on"

test "those who may see a mob's other day get its sheep and a link to it" {
  play(() => {
    (monday, tuesday) = two_day_shed()
    tuesday.accept()
    for person in [copy monday.mere, copy monday.fay, copy monday.boss] {
      expect card(tuesday, person) == ["Ewes", ended, "Monday, March 1, 2027: 380* sheep"]
      tab = person.open_tab(tuesday.path())
      tab.click("Monday, March 1, 2027")
      expect tab.address() == monday.path()
      expect tab.texts(css(".linked-mobs li")) == ["Tuesday, March 2, 2027: 290* sheep"]
    }
  })
}

test "a shearer is sent no date, address or name from a day that they weren't on" {
  play(() => {
    (monday, tuesday) = two_day_shed()
    tuesday.accept()
    expect card(tuesday, tuesday.tom) == ["Ewes", ended, hidden]
    for (person, own, other, name) in [
      (copy tuesday.tom, copy tuesday, copy monday, "Hemi"),
      (monday.other("hemi"), copy monday, copy tuesday, "Tom"),
    ] {
      sent = [
        person.post_call(Server.days.one(own.day_id)),
        person.post_call(Server.history.recent(own.day_id, 99)),
        person.post_call(Server.day_list.all()),
      ]

      secrets: List<Text> = [
        name,
        "{other.setup.date}",
        other.day_id,
        other.first_mob(),
        other.setup.shearers[1],
      ]
      for reply in sent {
        expect reply.status() == 200 and not secrets.any(secret => reply.contains(secret))
      }

      expect person.send(Server.days.one(other.day_id)) fails e and e.kind is :not_found
    }
  })
}

test "a shearer is only sent the accepted days' sum while their day goes over a waiting size" {
  play(() => {
    (monday, tuesday, _) = waiting_days()
    (total, has_sum) = each((140, false), (141, true))
    tuesday.enter(tom: "? {total}")
    sent = tuesday.tom.post_call(Server.days.one(tuesday.day_id))
    expect sent.contains(`"sheep":380`) == has_sum
    secrets: List<Text> = ["Hemi", "2027-03-01", monday.day_id, monday.first_mob(), ":200", ":180"]
    expect not secrets.any(secret => sent.contains(secret))
  })
}

test "each open day says what the size is waiting for, and lists no sheep for another open one" {
  play(() => {
    (monday, tuesday) = linked_days()
    tuesday.enter(mere: "150 ?", tom: "140 ?")
    expect card(monday, monday.mere) == [
      "Ewes",
      "It carries on after this day. The whole mob's size hasn't been entered.",
      "Tuesday, March 2, 2027: not yet accepted",
    ]

    tuesday.enter(fay: "670")
    waiting = "That size is waiting for the mob's other days to be accepted."
    going_on = "It carries on after this day. The whole mob is 670 sheep."
    expect card(monday, monday.other("hemi")) == ["Ewes", "{going_on} {waiting}", hidden]
    expect card(tuesday, tuesday.tom) == ["Ewes", "{ended} {waiting}", hidden]
    tuesday.accept()
    expect card(monday, monday.other("hemi")) == ["Ewes", going_on, hidden]
  })
}

test "a shearer who was on some of a mob's days is shown just those" {
  play(() => {
    thursday = shed.thursday_shed()
    expect card(thursday, thursday.tom)[2..] == ["Tuesday, March 2, 2027: 290 sheep", hidden]
    expect card(thursday, thursday.mere)[2..]
      == ["Monday, March 1, 2027: 380 sheep", "Tuesday, March 2, 2027: 290 sheep"]
  })
}
