// Reads a sheet that's written as it would be on paper, with a ? for each blank. Each row is a
// shearer's counts and then their total, and the last row has the mobs' sizes. The shearers are
// "a", "b" and so on, and the mobs "1", "2" and so on.
pub fn written(text: Str) -> Sheet {
  rows = text.split('/').list().map(row => row.words().list().map(word => count_in(word)))
  sizes = rows[rows.size - 1]
  var cells = List<Cell>(), totals = List<Total>()
  for i, row in rows[..rows.size - 1] {
    shearer_id: Text = "abcdefgh"[i..i + 1]
    for j in 0..sizes.size {
      figure: Figure = if row[j] is some(count) { :handed_in(count) } else { :blank }
      cells.push(Cell { shearer_id, mob_id: "{j + 1}", figure })
    }

    if row[sizes.size] is some(sheep) { totals.push(Total { line: :shearer(shearer_id), sheep }) }
  }

  for j, size in sizes {
    if size is some(sheep) { totals.push(Total { line: :mob("{j + 1}"), sheep }) }
  }

  Sheet { cells, totals }
}

fn count_in(word: Str) -> Count? { Count.of(try word.to_int()) }

// The counts row by row, with a * after each that was worked out.
pub fn counts_of(cells: [Cell]) -> Text {
  figures: List<Text> = cells.map(cell => match cell.figure {
    :blank => "?"
    :handed_in(count) => "{count}"
    :worked_out(count) => "{count}*"
  })

  figures.join(" ")
}

test "a line's sum and its blanks come from its own cells" {
  cells = written("10 ? 5 ? / ? ? 7 ? / ? ? ?").cells
  expect sheep_in(cells, :shearer("a")) == 15 and blanks_in(cells, :shearer("a")) == 1
  expect sheep_in(cells, :shearer("b")) == 7 and blanks_in(cells, :shearer("b")) == 2
  expect sheep_in(cells, :mob("3")) == 12 and blanks_in(cells, :mob("3")) == 0
}
