import ./sheet { counts_of, written }

fn filled(text: Str) -> Text { counts_of(work_out(written(text)).sheet.cells) }

test "a shearer's total settles their one blank" { expect filled("120 ? 200 / ? ?") == "120 80*" }

test "a mob's size settles its one blank" { expect filled("120 ? / ? ? / 300") == "120 180*" }

test "each blank that's filled can settle another" {
  working = work_out(written("? ? 200 / 90 ? 150 / 210 ?"))
  expect counts_of(working.sheet.cells) == "120* 80* 90 60*"
  expect working.steps.map(step => copy step.total.line)
    == [:shearer("b"), :mob("1"), :shearer("a")]
}

test "two blanks in every total stay blank, even if nothing is left over for them" {
  expect filled("? ? 200 / ? ? 150 / 210 140") == "? ? ? ?"
  expect filled("50 ? ? 50 / ? ? ?") == "50 ? ?"
}

test "a blank may come out as zero, but never as less" {
  expect filled("120 ? 120 / ? ?") == "120 0*"
  expect filled("120 ? 119 / ? ?") == "120 ?"
}

test "a total that disagrees doesn't replace a count that was handed in" {
  expect filled("120 70 200 / 120 80") == "120 70"
}

test "a sheet with no mobs or no totals has nothing to fill" {
  expect filled("200 / ") == ""
  expect filled("? ? / ?") == "?"
}

test "a long chain on the widest sheet is followed to its end" {
  // Each shearer has lost two counts, which overlap the next shearer's, and the last has lost one.
  var given = Sheet { cells: [], totals: [] }
  for shearer in 0..30 {
    given.totals.push(Total { line: :shearer("{shearer}"), sheep: 280 })
    for mob in 0..40 {
      is_lost = mob == shearer or (mob == shearer + 1 and shearer < 29)
      figure: sheet.Figure = if is_lost { :blank } else { :handed_in(7) }
      given.cells.push(Cell { shearer_id: "{shearer}", mob_id: "{mob}", figure })
    }
  }

  for mob in 0..40 { given.totals.push(Total { line: :mob("{mob}"), sheep: 210 }) }
  working = work_out(given)
  expect working.steps.size == 59 and working.sheet.cells.all(cell => cell.figure.sheep() == 7)
}
