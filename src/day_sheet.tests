// These read the sheet back from the page, and compare it with answers that were worked by hand.
import tasks
import test_tabs { BrowserTab, css }
import server/scenarios { becomes_true }
import ../share/board { could_be_wrong, with_lost }
import ./main { play }
import ./shed { open_shed, Shed, shed_with_mobs }

with scenarios, test_tabs

// The figures of one row, counting from 1, without the notes under them.
pub fn row(tab: BrowserTab, number: Int) -> List<Text> {
  tab.texts(css(".paper tbody tr:nth-child({number}) td > span"))
}

fn sizes_row(tab: BrowserTab) -> List<Text> { tab.texts(css(".paper tfoot td > span")) }

fn notes(tab: BrowserTab) -> List<Text> { tab.texts(css(".paper td > small")) }

test "everyone on the day sees the same sheet, with each worked-out count marked" {
  play(() => {
    shed = shed_with_mobs()
    shed.enter(mere: "? ? 200", tom: "90 ? 150", fay: "210 ?")
    for person in [copy shed.boss, copy shed.fay, copy shed.tom] {
      tab = person.open_tab(shed.path())
      expect tab.texts(css(".paper th"))
        == ["Shearer", "Ewes", "Lambs", "Day total", "Mere", "Tom", "Mob size"]
      expect row(tab, 1) == ["120*", "80*", "200"] and row(tab, 2) == ["90", "60*", "150"]
      expect sizes_row(tab) == ["210", "(140*)", "350*"]
      expect notes(tab)
        == ["step 2", "step 3", "adds up", "step 1", "adds up", "adds up", "not given", "in all"]
    }
  })
}

test "a sum is marked even if the count that was worked out is zero" {
  play(() => {
    shed = shed_with_mobs()
    shed.enter(mere: "120 ? 120", tom: "90 60 ?")
    tab = shed.boss.open_tab(shed.path())
    expect row(tab, 1) == ["120", "0*", "120"] and row(tab, 2) == ["90", "60", "(150)"]
    expect sizes_row(tab) == ["(210)", "(60*)", "270*"]
  })
}

test "a count, a day total and a mob size of 0 all reach the sheet, and settle blanks" {
  play(() => {
    shed = shed_with_mobs()
    shed.enter(mere: "0 ? 0", tom: "? 60 ?", fay: "0 ?")
    tab = shed.boss.open_tab(shed.path())
    expect row(tab, 1) == ["0", "0*", "0"] and row(tab, 2) == ["0*", "60", "(60*)"]
    expect sizes_row(tab) == ["0", "(60*)", "60*"]
  })
}

test "blanks stay blank, and a total that doesn't add up says by how much" {
  play(() => {
    shed = shed_with_mobs()
    shed.enter(mere: "120 ? 100", tom: "90 50 150")
    tab = shed.boss.open_tab(shed.path())
    expect row(tab, 1) == ["120", "?", "100"] and sizes_row(tab) == ["(210)", "–", "260"]
    expect notes(tab) == ["counts 20 over", "counts 10 short", "not given", "not given", "so far"]
  })
}

test "the sheet follows what others enter, and a count that's found replaces a worked-out one" {
  play(() => {
    shed = shed_with_mobs()
    tab = shed.boss.open_tab(shed.path())
    shed.enter(mere: "120 ? 200")
    expect becomes_true(15s, () => row(tab, 1) == ["120", "80*", "200"])
    shed.enter(mere: "120 80 200")
    expect becomes_true(15s, () => row(tab, 1) == ["120", "80", "200"])
  })
}

test "figures that three people send at once all reach the sheet" {
  play(() => {
    shed = shed_with_mobs()
    (meres, toms) = (shed.tally_call(shed.mere, "? ? 200"), shed.tally_call(shed.tom, "90 ? 150"))
    fays = shed.sizes_call("210 ?")
    simulate(only: [], () => {
      _ = tasks.map_index(3, i => match i {
        0 => shed.mere.post_call(meres)
        1 => shed.tom.post_call(toms)
        else => shed.fay.post_call(fays)
      })

      expect sheet.counts_of(shed.day().board.working.sheet.cells) == "120* 80* 90 60*"
    })
  })
}

test "a day with no mobs says how to start" {
  play(() => {
    shed = open_shed()
    tab = shed.mere.open_tab(shed.path())
    expect tab.is_visible("The sheet starts when the farmer or the crew boss adds the first mob.")
  })
}

// ## The reasoning

pub fn reasoning(tab: BrowserTab, part: Str) -> List<Text> {
  tab.texts(css(".{part} h3, .{part} p, .{part} dt, .{part} dd"))
}

test "each step says which total it used, and shows the subtraction" {
  play(() => {
    shed = shed_with_mobs()
    shed.enter(mere: "? ? 200", tom: "90 ? 150", fay: "210 140")
    tab = shed.boss.open_tab(shed.path())
    expect reasoning(tab, "steps") == [
      "Tom's count for Lambs",
      "It was the only blank left in Tom's day total.",
      "150 day total − 90 Ewes = 60* Lambs",
      "Mere's count for Ewes",
      "It was the only blank left in the mob size for Ewes.",
      "210 mob size − 90 Tom = 120* Mere",
      "Mere's count for Lambs",
      "It was the only blank left in Mere's day total.",
      "200 day total − 120* Ewes = 80* Lambs",
    ]
    expect reasoning(tab, "checks") == [
      "The counts also agree with the mob size for Lambs, which no step used.",
      "Nothing checks Tom's count for Ewes. It could be wrong, and every total would still add up.",
    ]
    expect reasoning(tab, "conflicts").is_empty() and reasoning(tab, "unknowns").is_empty()

    tab.hover(css(".steps li:nth-child(2)"))
    expect tab.texts(css(".lit > span")) == ["120*", "90", "210"]
  })
}

test "a negative result is shown, and isn't filled in" {
  play(() => {
    shed = shed_with_mobs()
    shed.enter(mere: "120 ? 100", tom: "90 60 150")
    tab = shed.mere.open_tab(shed.path())
    expect reasoning(tab, "conflicts") == [
      "Mere's count for Lambs would be negative",
      "The other counts already come to more than Mere's day total, which is 100.",
      "100 day total − 120 Ewes = -20* Lambs",
    ]
    expect reasoning(tab, "steps").is_empty() and reasoning(tab, "checks").is_empty()
  })
}

test "two totals that disagree about a blank are shown" {
  play(() => {
    shed = shed_with_mobs()
    shed.enter(mere: "120 ? 200", tom: "90 60 150", fay: "210 145")
    expect reasoning(shed.fay.open_tab(shed.path()), "conflicts") == [
      "Lambs: the counts are 5 short",
      "They should add up to the mob size for Lambs, which is 145.",
      "80* Mere + 60 Tom = 140* in all",
    ]
  })
}

test "a count that puts two totals out by the same amount is pointed at" {
  play(() => {
    shed = shed_with_mobs()
    shed.enter(mere: "120 80 200", tom: "90 69 150", fay: "210 140")
    tab = shed.boss.open_tab(shed.path())
    expect tab.texts(css(".conflicts h3"))
      == ["Tom: the counts are 9 over", "Lambs: the counts are 9 over"]
    expect tab.texts(css(".suggestion")) == [
      "Look here first. Both would add up if Tom's count for Lambs were 60, and not 69. Only Tom can change it.",
    ]
  })
}

test "blanks that can't be settled are listed, with what would help" {
  play(() => {
    shed = shed_with_mobs()
    shed.enter(mere: "? ? 200", tom: "90 ? ?")
    expect reasoning(shed.boss.open_tab(shed.path()), "unknowns") == [
      "Mere",
      "Ewes and Lambs",
      "Tom",
      "Lambs",
      "Subtraction could go further with Tom's day total or the mob size for Ewes.",
    ]

    shed.enter(tom: "? ? 150", fay: "210 140")
    expect reasoning(shed.boss.open_tab(shed.path()), "unknowns").last()
      == "Subtraction can't settle these until another count is found, or a figure is corrected."
  })
}

test "the boss is told when nothing checks the counts, and which totals are missing" {
  play(() => {
    shed = shed_with_mobs()
    shed.enter(mere: "120 ? 200", tom: "90 60 ?")
    expect reasoning(shed.boss.open_tab(shed.path()), "checks") == [
      "No total is left over to check the counts against, so a wrong figure wouldn't show.",
      "The sheet is without Tom's day total, the mob size for Ewes, and the mob size for Lambs.",
    ]
  })
}

test "the boss is told of a shearer whose counts all come from other people's figures" {
  play(() => {
    shed = shed_with_mobs()
    shed.enter(mere: "120 80 200", fay: "210 140")
    expect reasoning(shed.boss.open_tab(shed.path()), "checks")[1..]
      == ["Nothing has been handed in by Tom.", "The sheet is without Tom's day total."]
  })
}

fn unchecked_counts(shed: Shed) -> List<Text> {
  checks = reasoning(shed.boss.open_tab(shed.path()), "checks")
  checks.filter(it => it.starts_with("Nothing checks"))
}

test "a count that the totals would agree with whatever it was is named, and blocks nothing" {
  play(() => {
    shed = shed_with_mobs()
    shed.enter(mere: "{each(120, 190)} ? 200", tom: "? ? 150", fay: "210 140")
    checks: List<Text> = [
      "The counts also agree with the mob size for Lambs, which no step used.",
      "Nothing checks Mere's count for Ewes. It could be wrong, and every total would still add up.",
    ]
    expect reasoning(shed.boss.open_tab(shed.path()), "checks") == checks
    shed.accept()
    expect reasoning(shed.boss.open_tab(shed.path()), "checks") == checks

    shed.reopen()
    shed.enter(mere: "120 ? 200", tom: "90 ? 150")
    expect shed.day().status is :ready and unchecked_counts(shed).is_empty()
  })
}

test "just the counts that nothing checks are named, by shearer and in the sheet's order" {
  play(() => {
    shed = shed_with_mobs()
    shed.enter(mere: "? 80 200", tom: "90 60 150")
    expect unchecked_counts(shed) == [
      "Nothing checks Mere's count for Lambs. It could be wrong, and every total would still add up.",
    ]
    shed.enter(fay: "? 140")
    expect shed.day().status is :ready and unchecked_counts(shed).is_empty()
    shed.enter(mere: "120 80 ?", fay: "? ?")
    expect unchecked_counts(shed) == [
      "Nothing checks Mere's counts for Ewes and Lambs. Any one could be wrong, and every total would still add up.",
    ]
    shed.enter(tom: "90 60 ?", fay: "210 ?")
    expect unchecked_counts(shed).map(it => Text(it.cut('.').0))
      == ["Nothing checks Mere's count for Lambs", "Nothing checks Tom's count for Lambs"]
  })
}

test "whichever figures are lost, a count is named just when a slip in it wouldn't show" {
  set_time_limit(3m)
  play(() => {
    (shed, lost_counts) = (shed_with_mobs(), each(0..16))
    for lost_totals in 0..16 {
      bits = [0, 1, 4, 2, 3, 5, 6, 7].map(bit => ((lost_totals * 16 + lost_counts) >> bit) % 2 == 1)
      figures = with_lost("120 80 200 / 90 60 150 / 210 140", bits)
      given = sheet.written(figures)
      worked = work_out(given)

      // With no total left over, there's one warning for the whole sheet.
      if not adds_up_by_itself(worked.sheet) or worked.steps.size == given.totals.size { continue }
      [mere, tom, fay] = figures.split('/').list() else panic("there are three rows")
      shed.enter(mere: mere, tom: tom, fay: fay)
      named = unchecked_counts(shed)
      wrong = could_be_wrong(given)
      for cell in given.cells {
        shearer = if cell.shearer_id == "a" { "Mere" } else { "Tom" }
        mob = if cell.mob_id == "1" { "Ewes" } else { "Lambs" }
        expect named.any(it => it.contains(shearer) and it.contains(mob)) == wrong.has(cell)
      }
    }
  })
}
