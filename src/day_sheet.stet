// Puts a day's saved figures together as a sheet.
import server/private_rows { Reader }
import ../share/checking { adds_up_by_itself }
import ../share/sheet { Cell, Count, Expected, Figure, Sheet, Total }
import ../share/sizing { Sizing }
import ../share/working { work_out, Working }
import ./saved_figures {
  cells_for, fits_total, one_cell_each, saved_cells, saved_figure, saved_totals, total_for,
  total_if_saved,
}
import ./state { Card, State }

// The sheet is worked out afresh each time, so it always follows the latest figures.
pub fn worked_out(
  db: State,
  day_id: Str,
  shearers: [Text],
  sizings: [Sizing],
  reader: Reader,
) -> Working {
  // What's worked out is just what was saved, with nothing added and nothing left out.
  claim result == work_out(Sheet {
    cells: saved_cells(db, day_id, shearers),
    totals: saved_totals(db, day_id, shearers, sizings),
  })

  // Each shearer has one cell for each mob.
  claim every shearer_id: Text {
    every mob_id: Text {
      cells_for(result.sheet.cells, shearer_id, mob_id)
        == if db.mobs.row((day_id, mob_id)) is none {
          0
        } else {
          shearers.count(id => id == shearer_id)
        }
    }
  } by {
    one_cell_each(db, day_id, shearers, shearer_id, mob_id)
  }

  // Nobody is shown with a count other than the one that they handed in, or with one that they
  // didn't.
  claim every cell in result.sheet.cells {
    match saved_figure(db, day_id, cell.shearer_id, cell.mob_id) {
      :handed_in(count) => cell.figure == :handed_in(count)
      else => cell.figure is not :handed_in(_)
    }
  }

  // A sheet that could be accepted never contradicts a day total, a mob's size or its share of one.
  claim if adds_up_by_itself(result.sheet) {
    every id in shearers {
      fits_total(db, day_id, sizings, :shearer(id), result.sheet.cells)
    }
  }

  claim if adds_up_by_itself(result.sheet) {
    every id in db.mob_ids(day_id) {
      fits_total(db, day_id, sizings, :mob(id), result.sheet.cells)
    }
  }

  work_out(as_saved(db, day_id, shearers, sizings, reader))
}

fn as_saved(db: State, day_id: Str, shearers: [Text], sizings: [Sizing], reader: Reader) -> Sheet {
  claim result.cells == saved_cells(db, day_id, shearers)
  claim result.totals == saved_totals(db, day_id, shearers, sizings)

  // The shearers' totals come first, so a count is worked out from its own shearer's if it can be.
  Sheet {
    cells: cells_of(db, day_id, shearers, reader),
    totals: day_totals(db, day_id, shearers, reader) + mob_totals(db, day_id, sizings, reader),
  }
}

fn cells_of(db: State, day_id: Str, shearers: [Text], reader: Reader) -> List<Cell> {
  claim result == saved_cells(db, day_id, shearers)

  mob_ids = db.mob_ids(day_id)
  shearers.flat_map(shearer_id => {
    card = card_of(db, day_id, shearer_id, reader)
    mob_ids.map(mob_id => {
      figure: Figure = if card.counts.get(mob_id) is some(count) {
        :handed_in(count)
      } else {
        :blank
      }

      Cell { shearer_id, mob_id, figure }
    })
  })
}

fn day_totals(db: State, day_id: Str, shearers: [Text], reader: Reader) -> List<Total> {
  claim result == shearers.flat_map(id => total_if_saved(db, day_id, [], :shearer(id)))

  var totals = List<Total>()
  for shearer_id in shearers {
    sheep = card_of(db, day_id, shearer_id, reader).total else continue
    totals.push(Total { line: :shearer(shearer_id), sheep })
  }

  totals
}

fn mob_totals(db: State, day_id: Str, sizings: [Sizing], reader: Reader) -> List<Total> {
  claim result == db.mob_ids(day_id).flat_map(id => total_if_saved(db, day_id, sizings, :mob(id)))

  var totals = List<Total>()
  for mob_id in db.mob_ids(day_id) {
    sheep = mob_total(db, day_id, mob_id, sizings, reader) else continue
    totals.push(Total { line: :mob(mob_id), sheep })
  }

  totals
}

fn mob_total(db: State, day_id: Str, mob_id: Str, sizings: [Sizing], reader: Reader) -> Expected? {
  claim result == total_for(db, day_id, sizings, :mob(mob_id))

  match sizings.first_where(it => it.mob_id == mob_id) {
    some(sizing) => sizing.share.map(share => share.sheep())
    none => try size_of(db, day_id, mob_id, reader)
  }
}

pub fn card_of(db: State, day_id: Str, shearer_id: Str, reader: Reader) -> Card {
  stored = db.cards.get((day_id, shearer_id)) else return Card {}
  stored.read(reader) else panic("a card belongs to its day")
}

pub fn size_of(db: State, day_id: Str, mob_id: Str, reader: Reader) -> Count? {
  stored = try db.sizes.get((day_id, mob_id))
  stored.read(reader) else panic("a mob's size belongs to its day")
}
