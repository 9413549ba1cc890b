// A tally sheet: how many sheep each shearer shore from each mob, and the totals that those counts
// should add up to.

pub type Count = Int where 0 <= it <= 99_999, "Enter a whole number of sheep, from 0 to 99,999."

// A count that was worked out can't be passed off as one that a shearer handed in.
pub type Figure = blank | handed_in(Count) | worked_out(Count)

// A blank adds nothing to a sum.
pub fn Figure.sheep(self) -> Count {
  match self {
    :blank => 0
    :handed_in(count) | :worked_out(count) => count
  }
}

// One shearer's count for one mob.
pub data Cell { shearer_id: Text, mob_id: Text, figure: Figure }

// A shearer's row of the sheet, or a mob's column.
pub type Line = shearer(Text) | mob(Text)

pub fn Cell.is_in(self, line: Line) -> Bool {
  match line {
    :shearer(id) => @shearer_id == id
    :mob(id) => @mob_id == id
  }
}

// What a line should add up to. Only a share can be negative.
pub type Expected = Int where it <= 99_999

// A shearer's day total, the farmer's count of a finished mob, or one day's share of that.
pub data Total { line: Line, sheep: Expected }

// `totals` has only those that are known.
pub data Sheet { cells: List<Cell>, totals: List<Total> }

pub fn blanks_in(cells: [Cell], line: Line) -> Int {
  cells.count(cell => cell.is_in(line) and cell.figure is :blank)
}

// What the line's counts add up to, leaving out its blanks.
pub fn sheep_in(cells: [Cell], line: Line) -> Int {
  claim result == known_part(cells, line)

  cells.sum(cell => if cell.is_in(line) { Int(cell.figure.sheep()) } else { 0 })
}

// The same sum for claims, where it can't overflow. It's spelled out, so that it doesn't share a
// mistake with the code.
pub spec fn known_part(cells: [Cell], line: Line) -> Int {
  cells.sum(cell => match cell.figure {
    :handed_in(count) | :worked_out(count)
      if line == :shearer(cell.shearer_id) or line == :mob(cell.mob_id) => Int(count)
    else => 0
  })
}

// A number of sheep, which says whether any of the counts in it was worked out. Screens show sums
// only as these, so that adding a worked-out count to others doesn't lose its mark.
pub data Sum { sheep: Int, is_worked_out: Bool }

pub fn sum_of(cells: [Cell]) -> Sum {
  claim result.sheep == cells.sum(cell => Int(cell.figure.sheep()))
  claim result.is_worked_out == any cell in cells { cell.figure is :worked_out(_) }

  Sum {
    sheep: cells.sum(cell => Int(cell.figure.sheep())),
    is_worked_out: cells.any(cell => cell.figure is :worked_out(_)),
  }
}
