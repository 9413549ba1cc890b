// Checks a sheet against its own totals, once its blanks have been worked out. obstacles.stet
// builds on this to say what stops a day being accepted.
import ./sheet { blanks_in, Cell, Count, known_part, sheep_in, Line, Sheet, Total }

// A total that its counts can't add up to. They come to `counted`, with `blanks` still unknown. If
// there's one blank, it's a count that would have come out negative.
pub data Mismatch { total: Total, counted: Int, blanks: Int }

// How many more sheep the counts have than the total, which is negative if they have fewer.
pub fn Mismatch.excess(self) -> Int { @counted - @total.sheep }

pub fn mismatch_with(total: Total, cells: [Cell]) -> Mismatch? {
  (counted, blanks) = (sheep_in(cells, total.line), blanks_in(cells, total.line))
  if counted == total.sheep or (counted < total.sheep and blanks > 0) { return none }
  Mismatch { total, counted, blanks }
}

pub fn mismatches(sheet: Sheet) -> List<Mismatch> {
  sheet.totals.filter_map(total => mismatch_with(total, sheet.cells))
}

pub fn blank_cells(sheet: Sheet) -> List<Cell> { sheet.cells.filter(cell => cell.figure is :blank) }

// Whether the sheet has counts, none is blank, and they add up to each total that it has.
pub fn adds_up_by_itself(sheet: Sheet) -> Bool {
  claim result
    == (not sheet.cells.is_empty()
      and every cell in sheet.cells { cell.figure is not :blank }
      and every total in sheet.totals { known_part(sheet.cells, total.line) == total.sheep })

  not sheet.cells.is_empty() and blank_cells(sheet).is_empty() and mismatches(sheet).is_empty()
}

// A count that was handed in, and what it would have to be for the whole sheet to add up.
pub data Suspect { cell: Cell, would_fit: Count }

// One miswritten count puts its shearer's total and its mob's size out by the same amount, so
// that's the first place to look.
pub fn suspect(sheet: Sheet) -> Suspect? {
  [first, second] = mismatches(sheet) else return none
  if first.blanks > 0 or second.blanks > 0 or first.excess() != second.excess() { return none }
  cell =
    try sheet.cells.first_where(it => it.is_in(first.total.line) and it.is_in(second.total.line))
  :handed_in(count) = cell.figure else return none
  Suspect { cell, would_fit: try Count.of(count - first.excess()) }
}
