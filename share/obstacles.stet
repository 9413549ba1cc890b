// All that can stop a day's figures being accepted. The sheet, its reasoning, the list of days and
// `accept` all go by this. src/access.stet says who may accept a day, and when.
import ./checking { adds_up_by_itself, Mismatch, mismatches }
import ./sheet { Line, Sheet }
import ./sizing { Overrun }

// A row or a column that doesn't add up to its total, or goes over a size that's still waiting.
// Such a size is no total, so a line has at most one conflict.
pub type Conflict = mismatch(Mismatch) | overrun(Overrun)

pub fn Conflict.line(self) -> Line {
  match self {
    :mismatch(mismatch) => mismatch.total.line
    :overrun(overrun) => :mob(overrun.mob_id)
  }
}

// `blanks` is how many counts are still unknown.
pub data Obstacles { has_no_mobs: Bool, conflicts: List<Conflict>, blanks: Int }

// `sheet` has been worked out.
pub fn of(sheet: Sheet, overruns: [Overrun]) -> Obstacles {
  claim result.is_empty() == (adds_up_by_itself(sheet) and overruns.is_empty())

  Obstacles {
    has_no_mobs: sheet.cells.is_empty(),
    conflicts: mismatches(sheet).map(it => Conflict.mismatch(it))
      + overruns.map(it => Conflict.overrun(it)),
    blanks: sheet.cells.count(cell => cell.figure is :blank),
  }
}

// Whether the day is fit to accept.
pub fn Obstacles.is_empty(self) -> Bool {
  not @has_no_mobs and @conflicts.is_empty() and @blanks == 0
}

pub fn Obstacles.conflict_in(self, line: Line) -> Conflict? {
  @conflicts.first_where(it => it.line() == line)
}
