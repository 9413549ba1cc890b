import ./checking { adds_up_by_itself }
import ./sheet { Sheet }
import ./working { work_out }

// Finds the counts that could be wrong by miswriting each in turn, and seeing whether that shows.
// Each count has to be over 0, so that none comes out negative.
pub fn could_be_wrong(given: Sheet) -> List<Cell> {
  var found = List<Cell>()
  for at, cell in given.cells {
    :handed_in(count) = cell.figure else continue
    var miswritten = copy given
    miswritten.cells[at].figure = :handed_in(count + 1)
    if adds_up_by_itself(work_out(miswritten).sheet) { found.push(cell) }
  }

  found
}

// The figures as they'd be written on paper, with a ? for each one that's lost.
pub fn with_lost(figures: Str, is_lost: [Bool]) -> Text {
  var at = 0, words = List<Text>()
  for word in figures.words() {
    words.push(if word != "/" and is_lost[at] { "?" } else { word })
    if word != "/" { at += 1 }
  }

  words.join(" ")
}

fn board_for(given: Sheet) -> Board { Board { shearers: [], mobs: [], working: work_out(given) } }

type Place = Int where 0 <= it <= 18

test "the unchecked counts are those in which a slip wouldn't show" (lost: [Place; 7]) {
  figures = "11 12 13 14 50 / 21 22 23 24 90 / 31 32 33 34 130 / 63 66 69 72"
  given = sheet.written(with_lost(figures, List.filled_by(19, at => lost.any(it => it == at))))
  board = board_for(given)
  if board.obstacles().is_empty() { expect board.unchecked_counts() == could_be_wrong(given) }
}

test "a count is unchecked even if any slip in it would make another negative" {
  [cell] = board_for(sheet.written("0 ? 0 / ? ? 150 / 90 60")).unchecked_counts()
    else panic("only one count was handed in")
  expect (cell.shearer_id, cell.mob_id) == ("a", "1")
}
