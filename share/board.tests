import ./checking { is_settled }
import ./sheet { Sheet }
import ./working { work_out }

// Finds the counts that could be wrong by miswriting each in turn, and seeing whether that shows.
// Each count has to be over 0, so that none comes out negative.
pub fn could_be_wrong(given: Sheet) -> List<Cell> {
  var found = List<Cell>()
  for at, cell in given.cells {
    :handed_in(count) = cell.figure else continue
    var miswritten = copy given
    miswritten.cells[at].figure = :handed_in(count + 1)
    if is_settled(work_out(miswritten).sheet) { found.push(cell) }
  }

  found
}

// The figures as they'd be written on paper, with a ? for each one that's lost.
pub fn with_lost(figures: Str, is_lost: [Bool]) -> Text {
  var at = 0, words = List<Text>()
  for word in figures.words() {
    words.push(if word != "/" and is_lost[at] { "?" } else { word })
    if word != "/" { at += 1 }
  }

  words.join(" ")
}
