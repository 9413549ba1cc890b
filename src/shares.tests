import calls { ExportCall, Seen }
import tasks
import test_tabs { BrowserTab, css }
import server/scenarios { kill, start }
import ../share/earnings { by_shearer }
import ../share/rates { Rates }
import ./day_sheet { reasoning, row }
import ./history
import ./main { play }
import ./mobs
import ./pay
import ./people { invited }
import ./setup { Setup }
import ./shed { linked_days, monday_shed, Shed, thursday_shed, two_day_shed }

with scenarios

fn marked(sum: Sum) -> Text {
  if sum.is_worked_out { "{sum.sheep}*" } else { "{sum.sheep}" }
}

// What the day makes of each linked mob's size.
pub fn sizings_in(shed: Shed) -> List<Text> {
  shed.day().board.sizings.map(it => match it.share {
    some(share) => "{share.size} - {marked(share.elsewhere)} = {share.sheep()}"
    none => "waiting"
  })
}

fn wages(shed: Shed) -> List<Text> {
  by_shearer(shed.boss.send(Server.pay.statement(none, none)).lines).map(row => {
    "{row.name} {row.earned.pay.dollars}{if row.earned.pay.is_worked_out { "*" } else { "" }}"
  })
}

test "the last day's share fills its blank, and the first day stays as it was accepted" {
  play(() => {
    monday = monday_shed()
    monday.settle_monday()
    (before, tuesday) = (monday.day(), monday.on_march(2))
    tuesday.carry_on(monday)
    tuesday.enter(mere: "150 ?", fay: "670")
    expect sizings_in(tuesday) == ["670 - 380* = 290"] and tuesday.counts() == "150 140*"
    tuesday.accept()
    if each(true, false) {
      kill()
      start([])
    }

    expect sizings_in(tuesday) == ["670 - 380* = 290"]
    expect wages(monday) == ["Mere 875.00", "Hemi 450.00*", "Tom 350.00*"]
    expect monday.day().board == before.board and monday.day().pay == before.pay
  })
}

test "the size waits while two days are open, and then goes to the one that's left" {
  play(() => {
    (monday, tuesday) = linked_days()
    monday.enter(mere: "200 ?")
    tuesday.enter(mere: "150 ?", tom: "140 ?", fay: "670")
    expect sizings_in(monday) == ["waiting"] and sizings_in(tuesday) == ["waiting"]
    expect monday.counts() == "200 ?"
    tuesday.accept()
    before = tuesday.day().board
    expect sizings_in(monday) == ["670 - 290 = 380"] and monday.counts() == "200 180*"
    monday.accept()
    expect tuesday.day().board == before
  })
}

test "a share of three days fills blanks in turn, or conflicts if it's too small or negative" {
  play(() => {
    thursday = thursday_shed()
    for (size, share) in [(700, 30), (670, 0), (650, -20)] {
      thursday.enter(fay: "{size} ?")
      expect sizings_in(thursday) == ["{size} - 670 = {share}"]
      expect thursday.counts() == "60 100 ? ?"
      expect thursday.accept() fails e
        and e.message == "This day can't be accepted until its figures add up."
    }

    thursday.enter(fay: "800 ?")
    expect sizings_in(thursday) == ["800 - 670 = 130"] and thursday.counts() == "60 100 70* 100*"
    thursday.accept()
    expect "{thursday.day().pay[2..].sum(line => line.pay())}" == "390.00"
  })
}

test "a negative share is a conflict, even if the day has no counts or they're all 0" {
  play(() => {
    (_, tuesday) = two_day_shed()
    counts = each("? ?", "0 ?")
    tuesday.enter(mere: counts, tom: counts, fay: "379")
    expect tuesday.day().status is :conflict
    tuesday.enter(fay: "380")
    expect tuesday.day().status is not :conflict
  })
}

test "two days that each need the other keep their blanks until a shearer fills one" {
  play(() => {
    (monday, tuesday) = linked_days()
    monday.enter(mere: "200 ?")
    tuesday.enter(mere: "150 ?", fay: "670")
    expect monday.counts() == "200 ?" and tuesday.counts() == "150 ?"
    tuesday.enter(tom: "140 ?")
    tuesday.accept()
    expect monday.counts() == "200 180*"
  })
}

test "a mob that was sized as one day's is put right by clearing its size and linking it" {
  play(() => {
    monday = monday_shed()
    monday.settle_monday()
    tuesday = monday.on_march(2)
    _ = tuesday.add_mob("Ewes")
    tuesday.enter(mere: "150 ?", fay: "670")
    expect tuesday.counts() == "150 520*" and sizings_in(tuesday).is_empty()
    expect tuesday.link(tuesday.boss, monday) fails e and e.message.contains("has a size")
    tuesday.enter(fay: "?")
    expect tuesday.link(tuesday.fay, monday) fails e and e.message.contains("only the crew boss")

    early = tuesday.sizes_call("290")
    tuesday.link(tuesday.boss, monday)
    expect tuesday.fay.send(early) fails e and e.code == "changed_elsewhere"
    tuesday.enter(fay: "670")
    expect tuesday.counts() == "150 140*"
    expect tuesday.link(tuesday.boss, none) fails e and e.message.contains("has a size")
  })
}

test "each sheep is paid at the rate and the kind of the day that it was shorn" {
  play(() => {
    (_, tuesday) = two_day_shed()
    tuesday.set_up(Setup { ..tuesday.setup, rates: Rates { sheep: 9.00, lambs: 3.00, rams: 9.00 } })
    tuesday.edit_mob(tuesday.boss, 0, "Ewes", :lambs)
    tuesday.accept()
    expect wages(tuesday) == ["Mere 950.00", "Hemi 450.00*", "Tom 420.00*"]
  })
}

// ## A size that's still waiting

const doesnt_add_up = "This day can't be accepted until its figures add up."

test "a day with more sheep than the whole mob isn't accepted, whatever another open day has" {
  play(() => {
    (monday, tuesday) = linked_days()
    monday.enter(mere: each("? ?", "999 ?"))
    tuesday.enter(mere: "500 ?", tom: "400 ?", fay: "670")
    expect tuesday.accept() fails e and e.message == doesnt_add_up
    expect tuesday.day().status is :conflict and tuesday.day().pay.is_empty()
    tuesday.enter(tom: "170 ?")
    expect tuesday.day().status is :ready and sizings_in(tuesday) == ["waiting"]
    tuesday.accept()
  })
}

// Monday is accepted with 380* of the 670 ewes. Tuesday and Thursday are open, and Mere has 150.
pub fn waiting_days() -> (Shed, Shed, Shed) {
  (monday, tuesday) = linked_days()
  monday.settle_monday()
  thursday = monday.on_march(4)
  thursday.carry_on(tuesday)
  thursday.enter(fay: "670")
  tuesday.enter(mere: "150 ?")
  (monday, tuesday, thursday)
}

test "the accepted days count toward a waiting size, which still fills no blank" {
  play(() => {
    (_, tuesday, thursday) = waiting_days()
    expect tuesday.counts() == "150 ?" and tuesday.day().status is :counting
    tuesday.enter(tom: "? 141")
    expect tuesday.counts() == "150 141*" and tuesday.day().status is :conflict
    expect tuesday.accept() fails e and e.message == doesnt_add_up
    tuesday.enter(tom: "? 140")
    tuesday.accept()
    expect sizings_in(thursday) == ["670 - 670* = 0"]
  })
}

test "if two days that only fit one at a time are accepted at once, only one goes through" {
  play(() => {
    (monday, tuesday, _) = waiting_days()
    monday.reopen()
    tuesday.enter(tom: "141 ?")
    racing = [monday.accepting(), tuesday.accepting()]
    simulate(only: [], () => {
      replies = tasks.map_index(2, i => monday.boss.post_call(racing[i]))
      expect replies.map(reply => reply.status()).sorted() == [200, 400]
    })
  })
}

// ## Reopening

fn reopen_first(date: Str) -> Text {
  "Reopen {date}, 2027, at Glenorchy first. Its share of a mob was worked out from this day's counts."
}

test "a day can't be reopened while another's share rests on it, and the share goes when it is" {
  play(() => {
    (monday, tuesday) = two_day_shed()
    tuesday.accept()
    expect monday.reopen() fails e and e.message == reopen_first("Tuesday, March 2")
    tuesday.reopen()
    expect tuesday.counts() == "150 140*"
    monday.reopen()
    expect tuesday.counts() == "150 ?"
  })
}

test "the day to reopen first is the one with the share, even if it's the earlier" {
  play(() => {
    (monday, tuesday) = linked_days()
    monday.enter(mere: "200 ?")
    tuesday.enter(mere: "150 ?", tom: "140 ?", fay: "670")
    tuesday.accept()
    monday.accept()
    expect tuesday.reopen() fails e and e.message == reopen_first("Monday, March 1")
    monday.reopen()
    tuesday.reopen()
  })
}

test "a middle day takes the share if it's left open, and then holds the days on both sides" {
  play(() => {
    (monday, tuesday) = linked_days()
    thursday = monday.on_march(4)
    thursday.carry_on(tuesday)
    thursday.enter(mere: "60 ?", tom: "70 ?", fay: "800")
    thursday.accept()
    tuesday.enter(mere: "150 ?")
    expect sizings_in(tuesday) == ["waiting"]
    monday.settle_monday()
    expect sizings_in(tuesday) == ["800 - 510* = 290"] and tuesday.counts() == "150 140*"
    tuesday.accept()
    for day in [monday, thursday] {
      expect day.reopen() fails e and e.message == reopen_first("Tuesday, March 2")
    }
  })
}

test "a count that came from one mob's share goes into another's, and they're reopened in turn" {
  play(() => {
    (monday, tuesday) = linked_days()
    monday.settle_monday()
    lambs = mobs.Details {
      name: "Lambs",
      kind: :lambs,
      carries_on: tuesday.add_mob("Lambs", :lambs),
    }

    tuesday.enter(mere: "150 10 ?", tom: "? ? 160", fay: "670 ?")
    tuesday.accept()
    thursday = monday.on_march(4)
    _ = thursday.fay.send(Server.mobs.add(thursday.day_id, lambs))
    thursday.enter(mere: "50 ?", fay: "100")
    expect sizings_in(thursday) == ["100 - 30* = 70"] and thursday.counts() == "50 20*"
    thursday.accept()

    expect monday.reopen() fails e and e.message == reopen_first("Tuesday, March 2")
    expect tuesday.reopen() fails e and e.message == reopen_first("Thursday, March 4")
    for day in [thursday, tuesday, monday] { day.reopen() }
  })
}

test "the days of a mob that has no size are reopened in any order" {
  play(() => {
    (monday, tuesday) = linked_days()
    monday.settle_monday()
    tuesday.enter(mere: "150 ?", tom: "140 ?")
    tuesday.accept()
    monday.reopen()
    expect tuesday.day().status is :accepted
  })
}

// ## Accepting what was seen

test "a boss can't accept a share that another boss has since changed" {
  play(() => {
    (monday, tuesday) = two_day_shed()
    stale = tuesday.accepting()
    beas = Shed { ..monday, boss: invited("Bea", :boss).0 }
    beas.reopen()
    beas.enter(mere: "210 ?")
    beas.accept()
    expect tuesday.boss.send(stale) fails e and e.code == "changed_elsewhere"
    expect sizings_in(tuesday) == ["670 - 390* = 280"] and tuesday.counts() == "150 130*"
    tuesday.accept()
  })
}

test "a boss looks again if a share appears or goes, even if it's back to what they saw" {
  play(() => {
    (monday, tuesday) = two_day_shed()
    tuesday.enter(tom: "140 ?")
    var seen: List<ExportCall<()>> = [tuesday.accepting()]
    for turn in 0..3 {
      if turn == 1 { monday.accept() } else { monday.reopen() }
      for stale in seen {
        expect tuesday.boss.send(stale) fails e and e.code == "changed_elsewhere"
      }

      seen.push(tuesday.accepting())
    }

    tuesday.accept()
  })
}

test "a boss looks again if a size comes in that they haven't been told is unchecked" {
  play(() => {
    (monday, tuesday) = linked_days()
    monday.settle_monday()
    monday.reopen()
    stale = monday.accepting()
    tuesday.enter(fay: "670")
    expect monday.boss.send(stale) fails e and e.code == "changed_elsewhere"
  })
}

test "what happens on another day doesn't hold a boss up if it leaves this day's sheet alone" {
  play(() => {
    (monday, tuesday) = linked_days()
    is_sized = each(true, false)
    tuesday.enter(mere: "150 ?", tom: "140 ?", fay: if is_sized { "670" } else { "?" })
    accepting = tuesday.accepting()
    monday.mere.send(Server.history.add_note(monday.day_id, "I'm recounting."))
    if is_sized { monday.enter(mere: "200 ?") } else { monday.settle_monday() }
    tuesday.boss.send(accepting)
  })
}

test "a day that once had a share can still be deleted" {
  play(() => {
    (monday, tuesday) = two_day_shed()
    monday.reopen()
    tuesday.enter(mere: "? ?", fay: "?")
    tuesday.boss.send(Server.setup.delete(Seen.of(tuesday.day().version)))
  })
}

test "if one day is accepted just as the other is accepted or reopened, only one goes through" {
  play(() => {
    (monday, tuesday) = two_day_shed()
    var mondays = monday.reopening()
    if each(true, false) {
      // Each day is fit by itself, but together they don't come to the size.
      monday.reopen()
      tuesday.enter(tom: "1 ?")
      mondays = monday.accepting()
    }

    racing = [mondays, tuesday.accepting()]
    simulate(only: [], () => {
      replies = tasks.map_index(2, i => monday.boss.post_call(racing[i]))
      expect replies.count(reply => reply.status() == 200) == 1
      expect replies.all(reply => reply.status() < 500)
    })
  })
}

// ## Through the page

// The foot of the first mob's column.
fn foot(tab: BrowserTab) -> Text { tab.texts(css(".paper tfoot td:nth-child(2) > *")).join(" ") }

fn all_reasoning(shed: Shed) -> List<Text> { reasoning(shed.boss.open_tab(shed.path()), "part") }

fn checks_on(shed: Shed) -> List<Text> { reasoning(shed.boss.open_tab(shed.path()), "checks") }

test "the sheet and the reasoning show the subtraction, and the first day's reasoning stays"
    with test_tabs {
  play(() => {
    monday = monday_shed()
    monday.settle_monday()
    (before, tuesday) = (all_reasoning(monday), monday.on_march(2))
    tuesday.carry_on(monday)
    tuesday.enter(mere: "150 ?", fay: "670")
    tab = tuesday.tom.open_tab(tuesday.path())
    expect foot(tab) == "670 − 380* = 290* adds up" and row(tab, 2) == ["140*", "(140*)"]
    expect tab.texts(css(".equation")) == [
      "670 whole mob − 380* other days = 290* this day's share",
      "290* this day's share − 150 Mere = 140* Tom",
    ]
    expect tab.is_visible("It was the only blank left in this day's share of Ewes.")

    tuesday.accept()
    expect all_reasoning(monday) == before
    office = monday.boss.open_tab(monday.path())
    expect foot(office) == "(380*) carries on"
    office.click("Reopen…")
    office.type("Why?", "A recount")
    office.click("Reopen")
    expect office.is_visible(reopen_first("Tuesday, March 2"))
  })
}

test "the boss is told that a waiting size is unchecked, and that day's reasoning then stays"
    with test_tabs {
  play(() => {
    (monday, tuesday) = linked_days()
    monday.enter(mere: "200 ?")
    tuesday.enter(mere: "150 150", tom: "140 140", fay: "670")
    expect all_reasoning(monday)
      == ["Hemi", "Ewes", "Subtraction could go further with Hemi's day total."]
    office = tuesday.boss.open_tab(tuesday.path())
    expect foot(office) == "(290) not checked"
    unchecked = "This day's counts haven't been checked against the mob size for Ewes."
    before = reasoning(office, "part")
    expect before == [
      "Every count was handed in, and they agree with Mere's day total and Tom's day total.",
      unchecked,
    ]
    office.click("Accept the day")
    expect office.is_visible("{unchecked} Its figures will be locked, and will count toward pay.")
    office.click("Accept")

    office.visit(monday.path())
    expect foot(office) == "670 − 290 = 380* adds up" and row(office, 2) == ["180*", "(180*)"]
    monday.accept()
    expect all_reasoning(tuesday) == before
  })
}

test "counts that go over a waiting size are explained, until they're corrected" with test_tabs {
  play(() => {
    (_, tuesday) = linked_days()
    tuesday.enter(mere: "500 ?", tom: "400 ?", fay: "670")
    tab = tuesday.boss.open_tab(tuesday.path())
    expect foot(tab) == "(900) counts 230 over"
    expect reasoning(tab, "part") == [
      "Ewes: the counts are 230 over",
      "With any accepted days, they already come to more than the whole mob.",
      "900 this day − 670 whole mob = 230 over",
    ]
    expect tab.texts(css(".verdict")) == ["This day can't be accepted, with 1 total in conflict."]
    farm = tuesday.fay.open_tab("/")
    expect farm.texts(css(".day-card .badge, .task"))
      == ["Counting", "Doesn't add up", "Check your figures"]
    farm.visit(tuesday.path())
    expect farm.is_visible("The shearers' counts don't add up to this.")

    tuesday.enter(tom: "170 ?")
    tab.reload()
    expect foot(tab) == "(670) not checked" and tab.is_visible("Accept the day")
    expect tab.has_text(css(".linked-mobs"), "That size is waiting for the mob's other days")
  })
}

test "the amount over a waiting size has a star if any count behind it was worked out"
    with test_tabs {
  play(() => {
    (monday, tuesday, _) = waiting_days()
    (hemis, toms, sum) = each(
      ("? 180", "? 141", "291* this day + 380* accepted days − 670 whole mob = 1* over"),
      ("? 180", "141 ?", "291 this day + 380* accepted days − 670 whole mob = 1* over"),
      ("180 ?", "? 141", "291* this day + 380 accepted days − 670 whole mob = 1* over"),
      ("180 ?", "141 ?", "291 this day + 380 accepted days − 670 whole mob = 1 over"),
    )
    monday.reopen()
    monday.enter(hemi: hemis)
    monday.accept()
    tuesday.enter(tom: toms)
    (tab, over) = (tuesday.tom.open_tab(tuesday.path()), sum.cut_text("= ").1 else panic("no sum"))
    expect reasoning(tab, "conflicts")[0] == "Ewes: the counts are {over}"
    expect reasoning(tab, "conflicts")[2] == sum and foot(tab).ends_with("counts {over}")
  })
}

test "known counts can go over a waiting size while another is blank" with test_tabs {
  play(() => {
    (_, tuesday, _) = waiting_days()
    tuesday.enter(mere: "300 ?")
    tab = tuesday.boss.open_tab(tuesday.path())
    expect foot(tab) == "– counts 10* over" and row(tab, 2) == ["?", "–"]
  })
}

test "a day total that's out and a waiting size that's gone over are two conflicts" with test_tabs {
  play(() => {
    (_, tuesday) = linked_days()
    tuesday.enter(mere: "500 490", tom: "400 ?", fay: "670")
    tab = tuesday.boss.open_tab(tuesday.path())
    expect tab.texts(css(".conflicts h3"))
      == ["Mere: the counts are 10 over", "Ewes: the counts are 230 over"]
    expect tab.texts(css(".verdict")) == ["This day can't be accepted, with 2 totals in conflict."]
    expect tab.texts(css(".paper .conflict small")) == ["counts 10 over", "counts 230 over"]
  })
}

test "a waiting size checks no count, but the share that it becomes does" with test_tabs {
  play(() => {
    (monday, tuesday) = linked_days()
    tuesday.enter(mere: "150 150", tom: "140 ?", fay: "670")
    before = checks_on(tuesday)
    expect before.filter(it => it.starts_with("Nothing checks")) == [
      "Nothing checks Tom's count for Ewes. It could be wrong, and every total would still add up.",
    ]
    if each(true, false) {
      tuesday.accept()
      monday.settle_monday()
      expect checks_on(tuesday) == before
    } else {
      monday.settle_monday()
      expect checks_on(tuesday) == [
        "Every count was handed in, and they agree with every total that was given.",
        "The sheet is without Tom's day total.",
      ]
    }
  })
}

test "a day that's over doesn't hold up another, and then conflicts with its share" with test_tabs {
  play(() => {
    (monday, tuesday) = linked_days()
    monday.enter(mere: "700 ?")
    tuesday.enter(mere: "150 ?", tom: "140 ?", fay: "670")
    tab = monday.boss.open_tab(monday.path())
    expect tab.texts(css(".conflicts h3")) == ["Ewes: the counts are 30 over"]
    tuesday.accept()
    tab.reload()
    expect foot(tab) == "670 − 290 = 380* counts 320 over" and monday.counts() == "700 ?"
    expect reasoning(tab, "conflicts") == [
      "Hemi's count for Ewes would be negative",
      "The other counts already come to more than this day's share of Ewes, which is 380*.",
      "380* this day's share − 700 Mere = -320* Hemi",
    ]
    expect tab.texts(css(".verdict")) == ["This day can't be accepted, with 1 total in conflict."]
  })
}

test "a waiting size of 0 is met by counts of 0, and gone over by one sheep" with test_tabs {
  play(() => {
    (_, tuesday) = linked_days()
    tuesday.enter(mere: "0 ?", tom: "0 ?", fay: "0")
    tab = tuesday.boss.open_tab(tuesday.path())
    expect tab.is_visible("Ready to accept")
    tuesday.enter(tom: "1 ?")
    tab.reload()
    expect foot(tab) == "(1) counts 1 over"
    expect tab.texts(css(".conflicts h3")) == ["Ewes: the counts are 1 over"]
  })
}

test "an accepted day stays as it was if its mob's size is then made too small" with test_tabs {
  play(() => {
    (_, tuesday, thursday) = waiting_days()
    tuesday.enter(tom: "140 ?")
    tuesday.accept()
    (before, words) = (tuesday.day(), all_reasoning(tuesday))
    thursday.enter(fay: "100")
    expect tuesday.day().status is :accepted and all_reasoning(tuesday) == words
    expect tuesday.day().board == before.board and tuesday.day().pay == before.pay
  })
}

test "a share that's too small, or negative, is explained" with test_tabs {
  play(() => {
    thursday = thursday_shed()
    thursday.enter(fay: "700 ?")
    tab = thursday.boss.open_tab(thursday.path())
    expect foot(tab) == "700 − 670 = 30* counts 30 over"
    expect reasoning(tab, "conflicts") == [
      "Tom's count for Ewes would be negative",
      "The other counts already come to more than this day's share of Ewes, which is 30*.",
      "30* this day's share − 60 Mere = -30* Tom",
    ]

    thursday.enter(fay: "650 ?")
    tab.reload()
    expect foot(tab) == "650 − 670 = -20* other days 20 over"
    expect reasoning(tab, "conflicts")[0]
      == "Ewes: the other days already have 20 more than the whole mob"
    expect row(tab, 2) == ["?", "?", "170"] and not tab.is_visible("Accept the day")
  })
}
