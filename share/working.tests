import ./sheet { counts_of, written }

fn filled(text: Str) -> Text { counts_of(work_out(written(text)).sheet.cells) }

test "a shearer's total settles their one blank" { expect filled("120 ? 200 / ? ?") == "120 80*" }

test "a mob's size settles its one blank" { expect filled("120 ? / ? ? / 300") == "120 180*" }

test "each blank that's filled can settle another" {
  working = work_out(written("? ? 200 / 90 ? 150 / 210 ?"))
  expect counts_of(working.sheet.cells) == "120* 80* 90 60*"
  expect working.steps.map(step => copy step.total.line)
    == [:shearer("b"), :mob("1"), :shearer("a")]
}

test "two blanks in every total stay blank, even if nothing is left over for them" {
  expect filled("? ? 200 / ? ? 150 / 210 140") == "? ? ? ?"
  expect filled("50 ? ? 50 / ? ? ?") == "50 ? ?"
}

test "a blank may come out as zero, but never as less" {
  expect filled("120 ? 120 / ? ?") == "120 0*"
  expect filled("120 ? 119 / ? ?") == "120 ?"
}

test "a total that disagrees doesn't replace a count that was handed in" {
  expect filled("120 70 200 / 120 80") == "120 70"
}

test "a sheet with no mobs or no totals has nothing to fill" {
  expect filled("200 / ") == ""
  expect filled("? ? / ?") == "?"
}
