// Proves that working out does no harm, by comparing it with what really happened in the shed.
// Nothing here runs.
import ./checking { mismatches }
import ./sheet { Cell, Count, known_part, Line, Sheet, Total }
import ./working { after_steps, is_fair, Step, work_out }

// How many sheep each shearer really shore from each mob.
type Truth = Map<(Text, Text), Count>

// If all that was handed in is right, then so is all that's worked out, and nobody is told that
// their figures conflict.
pub proof fn right_figures_give_right_answers(given: Sheet, truth: Truth) {
  require counts_are_right(given.cells, truth) and totals_are_right(given, truth)
  claim counts_are_right(work_out(given).sheet.cells, truth)
  claim mismatches(work_out(given).sheet).is_empty()

  working = work_out(given)
  steps_keep_the_truth(given, working.steps, truth)
  prove every total in given.totals {
    checking.mismatch_with(total, working.sheet.cells) is none
  } by {
    right_counts_fit(working.sheet.cells, total.line, truth)
  }
}

spec fn really_shorn(cell: Cell, truth: Truth) -> Int {
  truth.get((cell.shearer_id, cell.mob_id)) else 0
}

spec fn really_in(cells: [Cell], line: Line, truth: Truth) -> Int {
  cells.sum(cell => if cell.is_in(line) { really_shorn(cell, truth) } else { 0 })
}

spec fn counts_are_right(cells: [Cell], truth: Truth) -> Bool {
  every cell in cells {
    cell.figure is :blank or cell.figure.sheep() == really_shorn(cell, truth)
  }
}

spec fn totals_are_right(sheet: Sheet, truth: Truth) -> Bool {
  every total in sheet.totals { total.sheep == really_in(sheet.cells, total.line, truth) }
}

proof fn steps_keep_the_truth(given: Sheet, steps: [Step], truth: Truth) {
  require counts_are_right(given.cells, truth) and totals_are_right(given, truth)
  require every k, step in steps {
    given.totals.has(step.total) and is_fair(step, after_steps(given.cells, steps[..k]))
  }

  claim counts_are_right(after_steps(given.cells, steps), truth)
  claim every line: Line {
    really_in(after_steps(given.cells, steps), line, truth) == really_in(given.cells, line, truth)
  }

  last = steps.last() else return
  earlier = steps[..steps.size - 1]
  steps_keep_the_truth(given, earlier, truth)
  sole_blank_is_the_rest(after_steps(given.cells, earlier), last, truth)
}

proof fn sole_blank_is_the_rest(cells: [Cell], step: Step, truth: Truth) {
  require counts_are_right(cells, truth) and is_fair(step, cells)
  claim really_in(cells, step.total.line, truth)
    == known_part(cells, step.total.line) + really_shorn(cells[step.at], truth)
}

proof fn right_counts_fit(cells: [Cell], line: Line, truth: Truth) {
  require counts_are_right(cells, truth)
  claim known_part(cells, line) <= really_in(cells, line, truth)
  claim if sheet.blanks_in(cells, line) == 0 {
    known_part(cells, line) == really_in(cells, line, truth)
  }
}
