// A made-up day, in each of the states that a real one can be in. Nothing here is saved.
import ../../share/board { Board, Heading }
import ../../share/sheet { Cell, Count, Figure, Sheet, Total }
import ../../share/working { work_out }

pub table Example | title: Str             | story: Str {
  lost            | "A lost count"         | "Tom's note of his lambs went through the wash, but he knows his total for the day."
  chain           | "One leads to another" | "Three counts are missing. Each one that's settled leaves a sole unknown somewhere else."
  slip            | "A slip of the pen"    | "Tom wrote 69 where he meant 60, so the day can't be accepted until he corrects it."
  stuck           | "Too many blanks"      | "Every total with a blank has two. The app never guesses, so they stay blank."
}

// Each shearer's ewes and then their lambs.
table counts_in(example: Example) -> [Count?; 6] {
  :lost  => [120, 80, 90, none, 104, 75]
  :chain => [none, none, 90, none, 104, 75]
  :slip  => [120, 80, 90, 69, 104, 75]
  :stuck => [none, none, none, none, 104, 75]
}

const day_totals: List<(Text, Count)> = [("Mere", 200), ("Tom", 150), ("Isla", 179)]
const mob_sizes: List<(Text, Count)> = [("Ewes", 314), ("Lambs", 215)]

pub fn Example.board(self) -> Board {
  var cells = List<Cell>()
  for i, count in counts_in(self) {
    figure: Figure = if count is some(sheep) { :handed_in(sheep) } else { :blank }
    cells.push(Cell { shearer_id: day_totals[i / 2].0, mob_id: mob_sizes[i % 2].0, figure })
  }

  totals = day_totals.map(((name, sheep)) => Total { line: :shearer(name), sheep })
    + mob_sizes.map(((name, sheep)) => Total { line: :mob(name), sheep })

  Board {
    shearers: day_totals.map(((name, _)) => Heading { id: name, name }),
    mobs: mob_sizes.map(((name, _)) => Heading { id: name, name }),
    working: work_out(Sheet { cells, totals }),
  }
}
