// What becomes of figures that were typed and not sent, when their page is left and opened again.
import calls { Seen }
import test_tabs { BrowserTab, css }
import server/scenarios { TestClient, wait }
import ./days
import ./main { play }
import ./mobs
import ./shed { linked_days, Shed, shed_with_mobs }

with scenarios, test_tabs

type Way = reload | back | closed_tab

// Returns the tab that has the day open afterward.
fn come_back(shed: Shed, person: TestClient, tab: BrowserTab, way: Way) -> BrowserTab {
  match way {
    :reload => tab.reload()
    :back => {
      tab.click("Days")
      tab.back()
    }
    :closed_tab => {
      wait(2s)  // Chromium takes a moment to store what was typed.
      tab.close()
      return person.open_tab(shed.path())
    }
  }

  tab
}

fn is_quoted(tab: BrowserTab, typed: Str) -> Bool {
  notice = tab.texts(css("#notices")).join(" ")
  notice.contains("This page has changed") and notice.contains("“{typed}”")
}

// The page may or may not have heard of a change by the time that it's left.
const delays = [0s, 15s]

test "a size that was typed before its mob's links changed isn't saved after the page is left" {
  play(() => {
    (monday, tuesday) = linked_days()
    monday.settle_monday()
    (was_linked, stale, right) = each((true, "670", "290"), (false, "600", "670"))
    if not was_linked { tuesday.link(tuesday.boss, none) }
    tuesday.enter(mere: "150 ?")
    first = tuesday.fay.open_tab(tuesday.path())
    first.type("Ewes", stale)
    tuesday.link(tuesday.boss, if was_linked { none } else { monday })
    wait(each(delays))

    tab = come_back(tuesday, tuesday.fay, first, each(Way.all))
    tab.click("Save sizes")
    expect tuesday.day().sizes[0].sheep is none and tuesday.counts() == "150 ?"
    expect is_quoted(tab, stale) and tab.has_text(css("body"), "Look again")
    expect not tab.is_visible("Your mob sizes are on the sheet.")
    tab.type("Ewes", right)
    tab.click("Save sizes")
    expect tuesday.counts() == "150 140*"
  })
}

fn type_tally(tab: BrowserTab) {
  tab.type("Ewes", "120")
  tab.type("Lambs", "80")
}

test "counts that were typed before the mobs changed aren't saved after the page is left" {
  play(() => {
    shed = shed_with_mobs()
    first = shed.mere.open_tab(shed.path())
    type_tally(first)
    if each(true, false) {
      shed.edit_mob(shed.fay, 0, "Ewes", :lambs)
    } else {
      _ = shed.add_mob("Rams", :rams)
    }

    wait(each(delays))
    tab = come_back(shed, shed.mere, first, each(Way.all))
    tab.click("Hand in tally")
    expect shed.counts().starts_with("? ? ")
    expect is_quoted(tab, "120 80") and tab.has_text(css("body"), "Look again")
    expect not tab.is_visible("Your tally is on the sheet.")
    type_tally(tab)
    tab.click("Hand in tally")
    expect shed.counts().starts_with("120 80 ")
  })
}

test "a day total that was typed before a mob was added is only quoted after a reload" {
  play(() => {
    shed = shed_with_mobs()
    tab = shed.mere.open_tab(shed.path())
    tab.type("Your total for the day", "200")
    _ = shed.add_mob("Rams", :rams)
    wait(each(delays))
    tab.reload()
    expect is_quoted(tab, "200")
    tab.click("Hand in tally")
    expect tab.has_text(css(".figures"), "Nothing new was saved")
    expect shed.day().board.working.sheet.totals.is_empty()
  })
}

test "counts come back and are saved if only someone else's tally has come in" {
  play(() => {
    shed = shed_with_mobs()
    first = shed.mere.open_tab(shed.path())
    type_tally(first)
    shed.enter(tom: "90 60 150")
    wait(each(delays))
    tab = come_back(shed, shed.mere, first, each(Way.all))
    expect (tab.value("Ewes"), tab.value("Lambs")) == ("120", "80")
    tab.click("Hand in tally")
    expect shed.counts() == "120 80 90 60"
  })
}

test "a correction comes back after a tally has been handed in" {
  play(() => {
    shed = shed_with_mobs()
    first = shed.mere.open_tab(shed.path())
    first.type("Lambs", "8")
    if each(false, true) {
      shed.edit_mob(shed.fay, 0, "Ewes", :rams)
      wait(15s)
      expect first.is_focused("Lambs")
      first.click("Hand in tally")
    }

    type_tally(first)
    first.click("Hand in tally")
    first.type("Ewes", "125")
    come_back(shed, shed.mere, first, each(Way.all)).click("Hand in tally")
    expect shed.counts() == "125 80 ? ?"
  })
}

// ## Any order of typing, changes and leaving

type Change = name | kind | extra_mob | link | own_figure | toms_tally
type Box = Int where 0 <= it <= 1
type Step = type_in(Box) | change(Change, is_heard: Bool) | leave(Way)
type Steps = List<Step> where it.size <= 6

// Makes a change, or undoes it if it has been made. `own_figure` comes from another device.
fn toggle(monday: Shed, shed: Shed, change: Change, is_made: Bool, is_tally: Bool) {
  day = shed.day()
  ewes = copy day.mobs[0].details
  blanks = "? ".repeat(day.mobs.size - 1)
  figure = if is_made { "?" } else { "900" }
  match change {
    :name => shed.edit_mob(shed.boss, 0, if is_made { "Ewes" } else { "Old ewes" }, ewes.kind)
    :kind => shed.edit_mob(shed.boss, 0, ewes.name, if is_made { :sheep } else { :rams })
    :extra_mob if is_made => shed.boss.send(Server.mobs.remove(shed.day_id, Seen.of(day.mobs[3])))
    :extra_mob => _ = shed.add_mob("Rams")
    :link => shed.link(shed.boss, if is_made { monday } else { none })
    :own_figure if is_tally => shed.enter(mere: "? ? {figure} {blanks}")
    :own_figure => shed.enter(fay: "? ? {figure} {blanks}")
    :toms_tally => shed.enter(tom: "{figure} ? {blanks}")
  }
}

fn box_at(number: Box) -> Text { css(".figures > div:nth-of-type({number + 1}) input") }

// A figure is saved just when all that's in its form was typed for the form as it is now.
fn type_and_leave(is_tally: Bool, steps: [Step]) {
  (monday, shed) = linked_days()
  _ = (shed.add_mob("Lambs", :lambs), shed.add_mob("Hoggets"))
  person = copy (if is_tally { shed.mere } else { shed.fay })
  harmless: List<Change> = if is_tally { [:toms_tally, :link] } else { [:toms_tally] }
  var tab = person.open_tab(shed.path()), made = List<Change>()
  var boxes: List<Int?> = [none, none], typed_for = List<List<Change>>()
  for number, step in steps {
    form = Change.all.filter(it => made.has(it) and not harmless.has(it))
    match step {
      :type_in(box) => {
        wait(15s)
        tab.type(box_at(box), "{100 + number}")
        boxes[box] = 100 + number
        typed_for.push(form)
      }
      :change(change, is_heard) => {
        toggle(monday, shed, change, made.has(change), is_tally)
        if made.has(change) { made.retain(it => it != change) } else { made.push(change) }
        if is_heard { wait(15s) }
      }
      :leave(way) => {
        tab = come_back(shed, person, tab, way)
        if typed_for.any(it => it != form) {
          expect tab.has_text(css("body"), "This page has changed")
          (boxes, typed_for) = ([none, none], [])
        }
      }
    }
  }

  wait(15s)
  tab.click(if is_tally { "Hand in tally" } else { "Save sizes" })
  day = person.send(Server.days.one(shed.day_id))
  saved: List<Int?> = (if is_tally { day.own_tally.counts } else { day.sizes })[..2].map(
    line => line.sheep.map(it => Int(it))
  )
  form = Change.all.filter(it => made.has(it) and not harmless.has(it))
  if typed_for.all(it => it == form) {
    expect saved == boxes
  } else {
    expect saved == [none, none] and tab.has_text(css(".figures"), "changed since")
  }
}

test "figures are saved just when they were typed for the form as it is" (
  is_tally: Bool,
  steps: Steps,
  change: Change,
  is_heard: Bool,
  way: Way,
) {
  set_time_limit(4m)
  ending: List<Step> = [:type_in(0), :change(change, is_heard), :leave(way)]
  play(() => type_and_leave(is_tally, steps + ending))
}

test "each kind of change stops both forms after a reload, unless it's harmless" {
  set_time_limit(2m)
  play(() => {
    changing = Step.change(each(Change.all), is_heard: true)
    type_and_leave(each(true, false), [:type_in(0), :type_in(1), changing, :leave(:reload)])
  })
}

// Generated steps seldom undo a change with typing in between.
test "a figure that was typed during a change isn't saved once that's undone" {
  set_time_limit(2m)
  play(() => {
    (is_tally, change) = each((true, Change.kind), (false, Change.link))
    toggling = Step.change(change, is_heard: true)
    var steps: List<Step> = [:type_in(0), toggling, :type_in(Box(each(0, 1)))]
    if each(true, false) { steps.push(toggling) }
    if each(true, false) { steps.push(:leave(:reload)) }
    type_and_leave(is_tally, steps)
  })
}
