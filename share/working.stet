// Fills a sheet's blanks by subtraction, and keeps the steps so that people can follow them.
import ./sheet { blanks_in, Cell, Count, known_part, sheep_in, Sheet, Total }

// The blank at `at` in the sheet's cells was the only one in `total`, which left `sheep` for it.
pub data Step { total: Total, at: Size, sheep: Count }

// A sheet with all that can be filled, and the steps that filled it, in order.
pub data Working { sheet: Sheet, steps: List<Step> }

pub fn work_out(given: Sheet) -> Working {
  // The steps are the whole story: taking them in turn gives the result, and each is a fair one.
  claim result.sheet.totals == given.totals
  claim result.sheet.cells == after_steps(given.cells, result.steps)
  claim every k, step in result.steps {
    given.totals.has(step.total) and is_fair(step, after_steps(given.cells, result.steps[..k]))
  }

  // It doesn't stop early, and it does stop.
  claim every total in given.totals { not can_settle(total, result.sheet.cells) }
  claim terminates

  // What was handed in stays as it was, and whatever is filled is marked as worked out.
  claim result.sheet.cells.size == given.cells.size
  claim every i, cell in given.cells { is_kept_or_marked(cell, result.sheet.cells[i]) }

  var cells = copy given.cells, steps = List<Step>()
  loop {
    decreases cells.count(cell => cell.figure is :blank)

    // The steps so far account for the cells as they are.
    invariant cells == after_steps(given.cells, steps) and cells.size == given.cells.size

    // Each of them was fair when it was taken.
    invariant every k, step in steps {
      given.totals.has(step.total) and is_fair(step, after_steps(given.cells, steps[..k]))
    }

    invariant every i, cell in given.cells { is_kept_or_marked(cell, cells[i]) }

    step = next_step(cells, given.totals) else break
    cells[step.at].figure = :worked_out(step.sheep)
    steps.push(step)
  }

  Working { sheet: Sheet { cells, totals: given.totals }, steps }
}

// Uses the first total that settles a blank.
fn next_step(cells: [Cell], totals: [Total]) -> Step? {
  claim match result {
    some(step) => totals.has(step.total) and is_fair(step, cells)
    none => every total in totals { not can_settle(total, cells) }
  }

  for total in totals {
    if blanks_in(cells, total.line) != 1 { continue }
    sheep = Count.of(total.sheep - sheep_in(cells, total.line)) else continue
    at = cells.find_where(cell => cell.is_in(total.line) and cell.figure is :blank)
      else panic("the line has a blank")
    return Step { total, at, sheep }
  }

  none
}

// ## What the claims mean

// The step fills the sole unknown in its total, with what the other counts leave.
pub spec fn is_fair(step: Step, cells: [Cell]) -> Bool {
  step.at < cells.size
    and cells[step.at].figure is :blank
    and cells[step.at].is_in(step.total.line)
    and blanks_in(cells, step.total.line) == 1
    and step.sheep + known_part(cells, step.total.line) == step.total.sheep
}

// The total has one unknown, which wouldn't come out negative.
spec fn can_settle(total: Total, cells: [Cell]) -> Bool {
  blanks_in(cells, total.line) == 1 and known_part(cells, total.line) <= total.sheep
}

pub spec fn after_steps(cells: [Cell], steps: [Step]) -> [Cell] {
  claim result.size == cells.size

  last = steps.last() else return cells
  earlier = after_steps(cells, steps[..steps.size - 1])
  if last.at >= earlier.size { return earlier }
  earlier.with_item_at(last.at, Cell { ..earlier[last.at], figure: :worked_out(last.sheep) })
}

spec fn is_kept_or_marked(given: Cell, now: Cell) -> Bool {
  now == given
    or (given.figure is :blank
      and now.figure is :worked_out(_)
      and (now.shearer_id, now.mob_id) == (given.shearer_id, given.mob_id))
}
