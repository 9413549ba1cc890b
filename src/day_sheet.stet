// Puts a day's saved figures together as a sheet.
import server/private_rows { Reader }
import ../share/sheet { Cell, Count, Figure, Sheet, Total }
import ../share/working { work_out, Working }
import ./state { Card, State }

// The sheet is worked out afresh each time, so it always follows the latest figures.
pub fn worked_out(db: State, day_id: Str, shearers: [Text], reader: Reader) -> Working {
  mob_ids = db.mob_ids(day_id)
  var cells = List<Cell>(), totals = List<Total>()

  // The shearers' totals come first, so a count is worked out from its own shearer's if it can be.
  for shearer_id in shearers {
    card = card_of(db, day_id, shearer_id, reader)
    for mob_id in mob_ids {
      figure: Figure = if card.counts.get(mob_id) is some(count) {
        :handed_in(count)
      } else {
        :blank
      }

      cells.push(Cell { shearer_id, mob_id, figure })
    }

    if card.total is some(sheep) { totals.push(Total { line: :shearer(shearer_id), sheep }) }
  }

  for mob_id in mob_ids {
    sheep = size_of(db, day_id, mob_id, reader) else continue
    totals.push(Total { line: :mob(mob_id), sheep })
  }

  work_out(Sheet { cells, totals })
}

pub fn card_of(db: State, day_id: Str, shearer_id: Str, reader: Reader) -> Card {
  stored = db.cards.get((day_id, shearer_id)) else return Card {}
  stored.read(reader) else panic("a card belongs to its day")
}

pub fn size_of(db: State, day_id: Str, mob_id: Str, reader: Reader) -> Count? {
  stored = try db.sizes.get((day_id, mob_id))
  stored.read(reader) else panic("a mob's size belongs to its day")
}
