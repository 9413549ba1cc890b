// Finds what stops a sheet from being accepted, once its blanks have been worked out.
import ./sheet { blanks_in, Cell, Count, known_part, sheep_in, Line, Sheet, Total }
import ./sizing { Overrun }

// A total that its counts can't add up to. They come to `counted`, with `blanks` still unknown. If
// there's one blank, it's a count that would have come out negative.
pub data Conflict { total: Total, counted: Int, blanks: Int }

// How many more sheep the counts have than the total, which is negative if they have fewer.
pub fn Conflict.excess(self) -> Int { @counted - @total.sheep }

pub fn conflict_with(total: Total, cells: [Cell]) -> Conflict? {
  (counted, blanks) = (sheep_in(cells, total.line), blanks_in(cells, total.line))
  if counted == total.sheep or (counted < total.sheep and blanks > 0) { return none }
  Conflict { total, counted, blanks }
}

pub fn conflicts(sheet: Sheet) -> List<Conflict> {
  sheet.totals.filter_map(total => conflict_with(total, sheet.cells))
}

// Each row or column that conflicts, with its total or with a size that's still waiting.
pub fn lines_in_conflict(sheet: Sheet, overruns: [Overrun]) -> List<Line> {
  conflicts(sheet).map(it => copy it.total.line) + overruns.map(it => Line.mob(it.mob_id))
}

pub fn blank_cells(sheet: Sheet) -> List<Cell> { sheet.cells.filter(cell => cell.figure is :blank) }

// Whether the sheet is fit to be accepted, as far as its own totals go.
pub fn is_settled(sheet: Sheet) -> Bool {
  claim result
    == (not sheet.cells.is_empty()
      and every cell in sheet.cells { cell.figure is not :blank }
      and every total in sheet.totals { known_part(sheet.cells, total.line) == total.sheep })

  not sheet.cells.is_empty() and blank_cells(sheet).is_empty() and conflicts(sheet).is_empty()
}

// A count that was handed in, and what it would have to be for the whole sheet to add up.
pub data Suspect { cell: Cell, would_fit: Count }

// One miswritten count puts its shearer's total and its mob's size out by the same amount, so
// that's the first place to look.
pub fn suspect(sheet: Sheet) -> Suspect? {
  [first, second] = conflicts(sheet) else return none
  if first.blanks > 0 or second.blanks > 0 or first.excess() != second.excess() { return none }
  cell =
    try sheet.cells.first_where(it => it.is_in(first.total.line) and it.is_in(second.total.line))
  :handed_in(count) = cell.figure else return none
  Suspect { cell, would_fit: try Count.of(count - first.excess()) }
}
