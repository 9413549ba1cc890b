import calls { Edit }
import test_tabs { BrowserTab, css }
import server/scenarios { wait }
import server/scenarios
import ../share/rates { Kind, Rates }
import ./main { play }
import ./people
import ./setup { Setup }
import ./shed { march, open_shed, settled_shed, Shed, shed_with_mobs }

with scenarios, test_tabs

// Mere has 120 ewes at $2.50 and 80 lambs at $2.15, and Tom has 90 and 60.
test "the boss sees a day's pay for everyone, a shearer their own, and the farmer none" {
  play(() => {
    shed = settled_shed()
    shed.enter(tom: "90 60 150")
    shown = css(".pay h2, .pay small, .pay strong")
    office = shed.boss.open_tab(shed.path())
    expect office.texts(shown)
      == ["Pay, once it's accepted", "200* sheep", "$472.00*", "150 sheep", "$354.00"]
    expect office.texts(css(".pay .key span")) == ["Grown sheep $2.50", "Lambs $2.15", "Rams $5.00"]

    shed.accept()
    expect shed.tom.open_tab(shed.path()).texts(shown) == ["Pay", "150 sheep", "$354.00"]
    expect shed.fay.open_tab(shed.path()).texts(shown).is_empty()
  })
}

test "a day with a blank or a conflict shows no pay" {
  play(() => {
    shed = shed_with_mobs()
    shed.enter(mere: each("120 ? ?", "120 80 199"), tom: "90 60 150")
    expect shed.day().pay.is_empty()
  })
}

// Monday is accepted. So is Sunday, when rams paid $6.00 and Mere shore 10 and Tom 7. Tuesday is
// still open, and the Monday after is accepted, with 100 ewes for Mere and none for Tom.
fn busy_week() -> Shed {
  monday = settled_shed()
  monday.enter(tom: "90 60 150")
  monday.accept()
  wait(168h)

  rates = Rates { ..monday.setup.rates, rams: 6.00 }
  for (date, kind, meres, toms) in [
    (7, Kind.rams, 10, 7),
    (2, :lambs, 50, 50),
    (8, :sheep, 100, 0),
  ] {
    shed = monday.another_day(Setup { ..monday.setup, date: march(date), farm: "Kinloch", rates })
    _ = shed.add_mob(kind.label, kind)
    shed.enter(mere: "{meres} ?", tom: "{toms} ?")
    if date != 2 { shed.accept() }
  }

  monday
}

test "the boss's statement adds up a week's accepted days, each at its own rates" {
  play(() => {
    tab = busy_week().boss.open_tab("/pay")
    expect tab.is_visible("Mar 8, 2027 to Mar 14, 2027")
    expect tab.texts(css(".stats dd")) == ["$250.00", "100", "1"]

    tab.click("Week before")
    expect tab.texts(css(".stats dd")) == ["$928.00*", "367*", "2"]
    expect tab.texts(css(".by-shearer td"))
      == ["Mere", "2", "210*", "$532.00*", "Tom", "2", "157", "$396.00"]
    expect tab.is_visible("This leaves out 1 day that the crew boss hasn't accepted.")
  })
}

test "the shearers are sorted by their dollars, whether or not those have a star" {
  play(() => {
    shed = shed_with_mobs()
    shed.enter(mere: "400 0 ?", tom: "90 ? 150")
    shed.accept()
    tab = shed.boss.open_tab("/pay")
    shown = [0, 1].map(_ => {
      tab.click(css(".by-shearer th button", text: "Pay"))
      tab.texts(css(".by-shearer td:last-child"))
    })

    expect shown == [["$354.00*", "$1,000.00"], ["$1,000.00", "$354.00*"]]
  })
}

test "the week before and the week after are next to the statement's own dates" {
  play(() => {
    shed = shed_with_mobs()
    shed.enter(mere: "120 80 ?", tom: "90 60 ?")
    shed.accept()
    tab = shed.boss.open_tab("/pay")
    for (from, to, button, shown, is_paid) in [
      ("03-07", "03-13", "Week before", "Feb 28, 2027 to Mar 6, 2027", true),
      ("02-18", "02-24", "Week after", "Feb 25, 2027 to Mar 3, 2027", true),
      ("03-01", "03-31", "Week before", "Feb 22, 2027 to Feb 28, 2027", false),
      ("03-01", "03-31", "Week after", "Apr 1, 2027 to Apr 7, 2027", false),
      ("03-01", "03-07", "Week before", "Feb 22, 2027 to Feb 28, 2027", false),
      ("03-01", "03-07", "Week after", "Mar 8, 2027 to Mar 14, 2027", false),
    ] {
      tab.visit("/pay?from=2027-{from}&to=2027-{to}")
      tab.click(button)
      expect tab.is_visible(shown)
      expect tab.texts(css(".stats dd")) == if is_paid { ["$826.00", "350", "1"] } else { [] }
    }
  })
}

type Days = Int where 0 <= it <= 400

// The dates that a statement is for, counted from the first of March.
fn days_shown(tab: BrowserTab) -> (Int, Int) {
  numbers = ["From", "To"].map(label => {
    date = time.Date.parse(tab.value(label)) else panic("the field has a date")
    Int(date.day_number()) - march(1).day_number()
  })

  (numbers[0], numbers[1])
}

test "stepping from any period leaves out no day, and shows none twice" (
  first: Days,
  longer_by: Days,
) {
  set_time_limit(2m)
  play(() => {
    last = first + longer_by
    dates = [first, last].map(days => march(1).plus_days(days) else panic("that's no date"))
    path: Text = "/pay?from={dates[0]}&to={dates[1]}"
    tab = account.signed_in("boss").open_tab(path)
    for weeks in 1..=2 {
      tab.click("Week before")
      expect days_shown(tab) == (first - 7 * weeks, first - 7 * weeks + 6)
    }

    tab.visit(path)
    for weeks in 1..=2 {
      tab.click("Week after")
      expect days_shown(tab) == (last + 7 * weeks - 6, last + 7 * weeks)
    }
  })
}

test "two shearers who have the same name are paid apart" {
  play(() => {
    shed = shed_with_mobs().with_two_toms()
    shed.enter(thomas: "? ? 200", tom: "90 ? 150", fay: "210 ?")
    shed.accept()
    office = shed.boss.open_tab(shed.path())
    expect office.texts(css(".pay strong")) == ["$472.00*", "$354.00*"]
    office.visit("/pay")
    expect office.texts(css(".by-shearer td"))
      == ["Tom", "1", "200*", "$472.00*", "Tom", "1", "150*", "$354.00*"]
    expect shed.tom.open_tab("/pay").texts(css(".stats dd")) == ["$354.00*", "150*", "1"]
  })
}

// On Monday one Tom shore 100 ewes and the other 60, and the day is accepted.
fn two_toms() -> Shed {
  shed = open_shed().with_two_toms()
  _ = shed.add_mob("Ewes")
  shed.enter(thomas: "100 ?", tom: "60 ?")
  shed.accept()
  shed
}

test "the boss's statement points out a shared name until one of them is renamed" {
  play(() => {
    shed = two_toms()
    office = shed.boss.open_tab("/pay")
    expect office.texts(css(".alert")) == [
      "More than one shearer here is called Tom, and the spreadsheet can't tell them apart. Rename one under People before you do the wages.",
    ]
    expect office.texts(css(".by-shearer td"))
      == ["Tom", "1", "100", "$250.00", "Tom", "1", "60", "$150.00"]

    _ = shed.boss.send(Server.people.rename(shed.setup.shearers[1], Edit.of("Tom", "Tom B")))
    office.reload()
    expect office.count(css(".alert")) == 0
    office.click("Download CSV")
    expect office.downloads()[0].text().replace("\"", "").lines()[1..] == [
      "2027-03-01,Glenorchy,Tom,Ewes,100,Handed in,2.50,250.00",
      "2027-03-01,Glenorchy,Tom B,Ewes,60,Handed in,2.50,150.00",
    ]
  })
}

test "a name is only pointed out on a statement that has both people, on whichever days" {
  play(() => {
    monday = two_toms()
    _ = monday.boss.send(Server.people.rename(monday.setup.shearers[1], Edit.of("Tom", "TOM")))
    wait(48h)
    for i, tom in [monday.other("thomas"), copy monday.tom] {
      alone = [copy monday.setup.shearers[i]]
      shed = monday.another_day(Setup { ..monday.setup, date: march(2 + i), shearers: alone })
      _ = (shed.add_mob("Ewes"), shed.add_mob("Rams", :rams))
      shed.hand_in(tom, "10 5 ?")
      shed.accept()
      expect tom.send(Server.pay.statement(none, none)).shared_names.is_empty()
    }

    expect monday.boss.send(Server.pay.statement(march(2), march(2))).shared_names.is_empty()
    expect monday.boss.send(Server.pay.statement(march(2), march(3))).shared_names == ["Tom"]
  })
}

test "a shearer's statement has only their own counts, for the dates that they choose" {
  play(() => {
    tab = busy_week().mere.open_tab("/pay")
    tab.type("From", "2027-03-01")
    tab.type("To", "2027-02-28")
    tab.click("Show")
    expect tab.is_visible("This is before the first date.")
    tab.type("To", "2027-03-08")
    tab.click("Show")
    expect tab.texts(css(".stats dd")) == ["$782.00*", "310*", "3"]
    expect tab.texts(css(".by-count td")).chunks(6).map(row => row.join(" | ")) == [
      "Glenorchy | Mar 1, 2027 | Ewes | 120* | $2.50 | $300.00*",
      "Glenorchy | Mar 1, 2027 | Lambs | 80* | $2.15 | $172.00*",
      "Kinloch | Mar 7, 2027 | Rams | 10 | $6.00 | $60.00",
      "Kinloch | Mar 8, 2027 | Grown sheep | 100 | $2.50 | $250.00",
    ]
  })
}

test "the spreadsheet says which counts were worked out" {
  play(() => {
    shed = settled_shed()
    shed.accept()
    tab = shed.tom.open_tab("/pay")
    tab.click("Download CSV")
    [file] = tab.downloads() else panic("there's one file")
    expect file.name == "pay-2027-03-01-to-2027-03-07.csv"
    expect file.text().replace("\"", "").lines()[1..] == [
      "2027-03-01,Glenorchy,Tom,Ewes,90,Handed in,2.50,225.00",
      "2027-03-01,Glenorchy,Tom,Lambs,60,Worked out,2.15,129.00",
    ]
  })
}

test "a day that's reopened leaves the statement, and is in it once when it's accepted again" {
  play(() => {
    shed = settled_shed()
    shed.accept()
    shed.reopen()
    expect shed.tom.open_tab("/pay").is_visible("No days were accepted for these dates.")
    shed.accept()
    expect shed.tom.open_tab("/pay").texts(css(".stats dd")) == ["$354.00*", "150*", "1"]
    expect shed.fay.send(Server.pay.statement(none, none)).lines.is_empty()
  })
}
