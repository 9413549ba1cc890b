import ./sheet { written }
import ./working { work_out }

fn worked(text: Str) -> Sheet { work_out(written(text)).sheet }

fn conflicts_in(text: Str) -> List<(sheet.Line, Int, Int)> {
  mismatches(worked(text)).map(it => (copy it.total.line, it.excess(), it.blanks))
}

test "a sheet is settled once every count is known and every known total adds up" {
  expect adds_up_by_itself(worked("? ? 200 / 90 ? 150 / 210 140"))
  expect adds_up_by_itself(worked("120 80 ? / ? ?"))
  expect not adds_up_by_itself(worked("120 ? ? / 120 ?"))
  expect not adds_up_by_itself(worked("0 / "))
}

test "a count that would be negative is a conflict" {
  expect conflicts_in("120 ? 100 / ? ?") == [(:shearer("a"), 20, 1)]
}

test "a negative result still blocks the day when the other total can fill the blank" {
  expect conflicts_in("120 ? 100 / 120 30") == [(:shearer("a"), 50, 0)]
  expect not adds_up_by_itself(worked("120 ? 100 / 120 30"))
}

test "two totals that disagree about a blank are a conflict" {
  expect conflicts_in("120 ? 200 / 120 85") == [(:mob("2"), -5, 0)]
}

test "counts that are already over their total conflict, however many blanks are left" {
  expect conflicts_in("120 ? ? 100 / ? ? ?") == [(:shearer("a"), 20, 2)]
  expect conflicts_in("120 ? ? 120 / ? ? ?").is_empty()
}

test "the count where two equal conflicts cross is suspected" {
  found = suspect(worked("120 80 200 / 90 69 150 / 210 140")) else panic("there's a suspect")
  expect (found.cell.shearer_id, found.cell.mob_id, found.would_fit) == ("b", "2", 60)
}

test "nothing is suspected unless changing one handed-in count would mend the sheet" {
  expect suspect(worked("120 80 200 / 90 69 150 / 210 141")) is none
  expect suspect(worked("120 80 205 / 90 60 155 / ? ?")) is none
  expect suspect(worked("120 3 113 / 120 20 140 / 240 13")) is none
}

// A figure of a generated sheet, which may have been lost.
data Written { sheep: Few, is_lost: Bool }
type Few = Int where 0 <= it <= 3

fn generated(counts: [Written; 9], totals: [Written; 6]) -> Sheet {
  var cells = List<Cell>(), known = List<Total>()
  for i, count in counts {
    figure: sheet.Figure = if count.is_lost { :blank } else { :handed_in(count.sheep) }
    cells.push(Cell { shearer_id: "{i / 3}", mob_id: "{i % 3}", figure })
  }

  // Most totals are right, since a sheet of random ones would hardly ever be settled.
  for i, total in totals {
    if total.is_lost { continue }
    line: sheet.Line = if i < 3 { :shearer("{i}") } else { :mob("{i - 3}") }
    real = List
      .filled_by(9, at => at)
      .filter(at => cells[at].is_in(line))
      .sum(at => Int(counts[at].sheep))
    known.push(Total { line, sheep: Count(real + Int(total.sheep == 3)) })
  }

  Sheet { cells, totals: known }
}

test "the order in which totals are tried never changes whether a day is settled, or its counts" (
  counts: [Written; 9],
  totals: [Written; 6],
) {
  given = generated(counts, totals)
  forward = work_out(given).sheet
  backward = work_out(Sheet { ..given, totals: given.totals.reversed() }).sheet
  expect adds_up_by_itself(forward) == adds_up_by_itself(backward)
  if adds_up_by_itself(forward) { expect forward.cells == backward.cells }
}

test "correcting a suspect leaves no conflict" (
  counts: [Written; 9],
  totals: [Written; 6],
  at: u8,
) {
  var given = generated(counts, totals)
  edit slip = given.cells[at % 9]
  if slip.figure is :handed_in(count) { slip.figure = :handed_in(count + 2) }
  found = suspect(work_out(given).sheet) else return
  for edit cell in given.cells {
    if cell == found.cell { cell.figure = :handed_in(found.would_fit) }
  }

  expect mismatches(work_out(given).sheet).is_empty()
}
