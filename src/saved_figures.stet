// What the claims mean by a day's saved figures. These read the rows for themselves, so that they
// don't share a mistake with the code. Nothing here runs.
import server/private_rows
import server/private_rows { Private }
import ../share/sheet { Cell, Count, Expected, Figure, known_part, Line, Sheet, Total }
import ../share/sizing { Sizing }
import ./state { Card, State }

pub spec fn opened<T>(row: Private<T>?) -> T? {
  stored = try row
  stored.read(private_rows.read_as(stored.owner))
}

pub spec fn saved_card(db: State, day_id: Str, shearer_id: Str) -> Card? {
  opened(db.cards.row((day_id, shearer_id)))
}

pub spec fn has_count(row: Private<Card>?, mob_id: Str) -> Bool {
  opened(row) is some(card) and card.counts.has(mob_id)
}

pub spec fn has_total(row: Private<Card>?) -> Bool { opened(row)?.total is not none }

pub spec fn saved_count(db: State, day_id: Str, shearer_id: Str, mob_id: Str) -> Count? {
  card = try saved_card(db, day_id, shearer_id)
  card.counts.get(mob_id)
}

pub spec fn saved_figure(db: State, day_id: Str, shearer_id: Str, mob_id: Str) -> Figure {
  count = saved_count(db, day_id, shearer_id, mob_id) else return :blank
  :handed_in(count)
}

// A shearer's day total, or a mob's size.
pub spec fn saved_total(db: State, day_id: Str, line: Line) -> Count? {
  match line {
    :shearer(id) => saved_card(db, day_id, id)?.total
    :mob(id) => opened(db.sizes.row((day_id, id)))
  }
}

// What a line has to add up to. A linked mob's size is never that, and only its share can be.
pub spec fn total_for(db: State, day_id: Str, sizings: [Sizing], line: Line) -> Expected? {
  if line is :mob(id) and sizings.first_where(it => it.mob_id == id) is some(sizing) {
    share = try sizing.share
    return Expected.of(share.size - share.elsewhere.sheep)
  }

  try saved_total(db, day_id, line)
}

pub spec fn fits_total(
  db: State,
  day_id: Str,
  sizings: [Sizing],
  line: Line,
  cells: [Cell],
) -> Bool {
  if total_for(db, day_id, sizings, line) is some(sheep) { known_part(cells, line) == sheep }
}

// A cell for each shearer and each mob, with the count that was saved or else a blank.
pub spec fn saved_cells(db: State, day_id: Str, shearers: [Text]) -> [Cell] {
  shearers.flat_map(shearer_id => db.mob_ids(day_id).map(mob_id => {
    Cell { shearer_id, mob_id, figure: saved_figure(db, day_id, shearer_id, mob_id) }
  }))
}

// Each total that was saved, with the shearers' before the mobs'.
pub spec fn saved_totals(db: State, day_id: Str, shearers: [Text], sizings: [Sizing]) -> [Total] {
  claim every id in shearers { has_saved_total(result, db, day_id, sizings, :shearer(id)) }
  claim every id in db.mob_ids(day_id) { has_saved_total(result, db, day_id, sizings, :mob(id)) }

  shearers.flat_map(id => total_if_saved(db, day_id, sizings, :shearer(id)))
    + db.mob_ids(day_id).flat_map(id => total_if_saved(db, day_id, sizings, :mob(id)))
}

spec fn has_saved_total(
  totals: [Total],
  db: State,
  day_id: Str,
  sizings: [Sizing],
  line: Line,
) -> Bool {
  if total_for(db, day_id, sizings, line) is some(sheep) { totals.has(Total { line, sheep }) }
}

pub spec fn total_if_saved(db: State, day_id: Str, sizings: [Sizing], line: Line) -> [Total] {
  if total_for(db, day_id, sizings, line) is some(sheep) { [Total { line, sheep }] } else { [] }
}

pub spec fn cells_for(cells: [Cell], shearer_id: Str, mob_id: Str) -> Int {
  cells.count(cell => cell.shearer_id == shearer_id and cell.mob_id == mob_id)
}

// A shearer has one cell for each mob, for each time that they're listed.
pub proof fn one_cell_each(db: State, day_id: Str, shearers: [Text], shearer_id: Str, mob_id: Str) {
  require db.mob_ids(day_id) returns _
  claim cells_for(saved_cells(db, day_id, shearers), shearer_id, mob_id)
    == if db.mobs.row((day_id, mob_id)) is none {
      0
    } else {
      shearers.count(id => id == shearer_id)
    }

  last = shearers.last() else return
  earlier = shearers[..shearers.size - 1]
  one_cell_each(db, day_id, earlier, shearer_id, mob_id)
  row = db.mob_ids(day_id)
    .map(id => Cell { shearer_id: last, mob_id: id, figure: saved_figure(db, day_id, last, id) })
  prove saved_cells(db, day_id, shearers) == saved_cells(db, day_id, earlier) + row
}
