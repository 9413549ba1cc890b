// A sheet as people read it: worked out, and with a name on each row and column.
import ./sheet { Cell, Count, Line }
import ./working { Working }

pub data Heading { key id: Text, name: Text }

pub data Board { shearers: List<Heading>, mobs: List<Heading>, working: Working }

pub fn Board.cells_in(self, line: Line) -> List<Cell> {
  @working.sheet.cells.filter(cell => cell.is_in(line))
}

pub fn Board.total_of(self, line: Line) -> Count? {
  @working.sheet.totals.first_where(total => total.line == line)?.sheep
}

// The number of the step that filled this cell, counting from 1.
pub fn Board.step_for(self, cell: Cell) -> Int? {
  @working.steps.find_where(step => @working.sheet.cells[step.at] == cell).map(at => at + 1)
}
