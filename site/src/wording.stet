// What the parts of a sheet are called in a sentence.
import locale
import ../../share/board { Board }
import ../../share/sheet { Cell, Line }

pub fn shearer_of(board: Board, cell: Cell) -> Text { board.name_of(:shearer(cell.shearer_id)) }

pub fn mob_of(board: Board, cell: Cell) -> Text { board.name_of(:mob(cell.mob_id)) }

pub fn count_name(board: Board, cell: Cell) -> Text {
  "{shearer_of(board, cell)}'s count for {mob_of(board, cell)}"
}

pub fn total_name(board: Board, line: Line) -> Text {
  match line {
    :shearer(_) => "{board.name_of(line)}'s day total"
    :mob(_) if board.share_of(line) is not none => "this day's share of {board.name_of(line)}"
    :mob(_) => "the mob size for {board.name_of(line)}"
  }
}

pub fn total_names(board: Board, lines: [Line]) -> Text {
  locale.list(lines.map(line => total_name(board, line)))
}

// What tells a cell from the others in its line.
pub fn label_in(board: Board, line: Line, cell: Cell) -> Text {
  match line {
    :shearer(_) => mob_of(board, cell)
    :mob(_) => shearer_of(board, cell)
  }
}

// What a boss should know is missing from a sheet that could be accepted.
pub fn gaps(board: Board) -> List<Text> {
  (missing, silent) = (board.missing_totals(), board.silent_shearers())
  var found = List<Text>()
  if not silent.is_empty() {
    found.push("Nothing has been handed in by {locale.list(silent)}.")
  }

  if not missing.is_empty() {
    found.push("The sheet is without {total_names(board, missing)}.")
  }

  if not board.waiting_sizes().is_empty() {
    names = total_names(board, board.waiting_sizes())
    found.push("This day's counts haven't been checked against {names}.")
  }

  found
}
