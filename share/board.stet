// A sheet as people read it: worked out, and with a name on each row and column.
import ./obstacles
import ./obstacles { Obstacles }
import ./sheet { Cell, Expected, Line }
import ./sizing { Overrun, Share, Sizing }
import ./working { Working }

pub data Heading { key id: Text, name: Text }

pub data Board {
  shearers: List<Heading>,
  mobs: List<Heading>,
  working: Working,
  sizings: List<Sizing> = [],
  overruns: List<Overrun> = [],
}

pub fn Board.obstacles(self) -> Obstacles { obstacles.of(@working.sheet, @overruns) }

pub fn Board.cells_in(self, line: Line) -> List<Cell> {
  @working.sheet.cells.filter(cell => cell.is_in(line))
}

pub fn Board.total_of(self, line: Line) -> Expected? {
  @working.sheet.totals.first_where(total => total.line == line)?.sheep
}

pub fn Board.share_of(self, line: Line) -> Share? {
  @sizings.first_where(it => line == :mob(it.mob_id))?.share
}

// The linked mobs whose size gives this day no total, since it's waiting for their other days, or
// was when this one was accepted.
pub fn Board.waiting_sizes(self) -> List<Line> {
  @sizings.filter(it => it.share is none).map(it => Line.mob(it.mob_id))
}

// The number of the step that filled this cell, counting from 1.
pub fn Board.step_for(self, cell: Cell) -> Int? {
  @working.steps.find_where(step => @working.sheet.cells[step.at] == cell).map(at => at + 1)
}

pub fn Board.name_of(self, line: Line) -> Text {
  found = match line {
    :shearer(id) => @shearers.first_where(it => it.id == id)
    :mob(id) => @mobs.first_where(it => it.id == id)
  }

  found?.name else panic("every line has a heading")
}

// The shearers with no day total, and then the mobs with no size.
pub fn Board.missing_totals(self) -> List<Line> {
  lines = @shearers.map(it => Line.shearer(it.id)) + @mobs.map(it => Line.mob(it.id))
  waiting = @waiting_sizes()
  lines.filter(line => @total_of(line) is none and not waiting.has(line))
}

// A total that filled a blank is bound to add up, so only the others are any check on the sheet.
pub fn Board.spare_totals(self) -> List<Line> {
  spare = @working.sheet.totals.filter(total => not @working.steps.any(step => step.total == total))
  spare.map(total => copy total.line)
}

// The handed-in counts that could alone be wrong, with every total still adding up. A slip puts its
// row and its column out by the same amount. It doesn't show if neither of those reaches a spare
// total, or if both reach the same one, where they cancel out.
pub fn Board.unchecked_counts(self) -> List<Cell> {
  @working.sheet.cells.filter(cell => {
    cell.figure is :handed_in(_)
      and @total_reached_from(:shearer(cell.shearer_id)) == @total_reached_from(:mob(cell.mob_id))
  })
}

// A total that filled a blank passes an error on through that count, to the line that crosses it.
// If that line filled a blank too, it did so in a later step.
fn Board.total_reached_from(self, start: Line) -> Line? {
  var line = copy start
  for step in @working.steps {
    if step.total.line != line { continue }
    filled = @working.sheet.cells[step.at]
    line = if line is :shearer(_) { :mob(filled.mob_id) } else { :shearer(filled.shearer_id) }
  }

  if @total_of(line) is none { none } else { line }
}

// The shearers who have handed in nothing at all, so that their counts rest on other people's word.
pub fn Board.silent_shearers(self) -> List<Text> {
  silent = @shearers.filter(it => {
    line = Line.shearer(it.id)
    @total_of(line) is none and not @cells_in(line).any(cell => cell.figure is :handed_in(_))
  })

  silent.map(it => copy it.name)
}
