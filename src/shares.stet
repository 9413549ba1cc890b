// Works out a day's share of each mob that takes several days. This is the only place where one
// day's figures reach another, and all that it lets out is a mob's size and sums of its counts.
import server/private_rows
import server/private_rows { Reader }
import ../share/sheet { Cell, Count, known_part, Sum, sum_of }
import ../share/sizing { Overrun, Share, Sizing }
import ../share/working { Working }
import ./day_sheet
import ./links
import ./state { Day, MobKey, State }

// These are for the reader's day. Once that's accepted, it keeps those that it had.
pub fn sizings_of(db: State, reader: Reader) -> List<Sizing> {
  claim if db.days.row(reader.owner)?.acceptance is some(acceptance) {
    identical(result, acceptance.sizings)
  } else {
    every sizing in result { is_right(sizing, db, reader.owner) }
  }

  // No size is passed over.
  claim if db.is_open(reader.owner) {
    every id in db.mob_ids(reader.owner) {
      if is_linked_and_sized(db, (reader.owner, id)) {
        any sizing in result { sizing.mob_id == id }
      }
    }
  }

  day_id = reader.owner
  if db.days.get(day_id)?.acceptance is some(acceptance) { return acceptance.sizings }

  sized = sized_mobs(db, day_id)
  shorn =
    accepted_sums(db, sized.filter(mob => not mob.is_waiting).flat_map(mob => copy mob.others))
  sized.map(mob => Sizing { mob_id: mob.id, share: share_of(db, mob, shorn) })
}

// The waiting sizes that the reader's day goes over, if it's open and has these cells. The sum for
// the other days only leaves in one of these, so a shearer can't watch it grow a day at a time.
pub fn overruns_of(db: State, reader: Reader, cells: [Cell]) -> List<Overrun> {
  claim every it in result {
    db.is_open(reader.owner)
      and db.mob_ids(reader.owner).has(it.mob_id)
      and goes_over(cells, db, (reader.owner, it.mob_id))
      and it.size == whole_size(db, (reader.owner, it.mob_id))
      and it.here == sum_of(cells.filter(cell => cell.mob_id == it.mob_id))
      and is_sum_over(links.others(db, (reader.owner, it.mob_id)), it.elsewhere, db)
  }

  // None is passed over.
  claim if db.is_open(reader.owner) {
    every id in db.mob_ids(reader.owner) {
      if goes_over(cells, db, (reader.owner, id)) {
        any it in result { it.mob_id == id }
      }
    }
  }

  day_id = reader.owner
  if not db.is_open(day_id) { return [] }
  waiting = sized_mobs(db, day_id).filter(mob => mob.is_waiting)
  shorn = accepted_sums(db, waiting.flat_map(mob => copy mob.others))
  prove every id in db.mob_ids(day_id) {
    if goes_over(cells, db, (day_id, id)) {
      any mob in waiting {
        mob.id == id
          and mob.size == whole_size(db, (day_id, id))
          and mob.others == links.others(db, (day_id, id))
      }
    }
  }

  found = waiting.filter_map(mob => overrun_of(db, mob, cells, shorn))
  prove every mob in waiting {
    if known_part(cells, :mob(mob.id)) + mob.others.sum(other => sheep_on(db, other)) > mob.size {
      any it in found { it.mob_id == mob.id }
    }
  }

  found
}

// A linked mob that has a size. That's waiting until all of its other days are accepted.
data SizedMob { id: Text, size: Count, others: List<MobKey>, is_waiting: Bool }

fn sized_mobs(db: State, day_id: Str) -> List<SizedMob> {
  db.mob_ids(day_id).filter_map(mob_id => sized_mob(db, (day_id, mob_id)))
}

fn sized_mob(db: State, key: MobKey) -> SizedMob? {
  others = links.others(db, key)
  if others.is_empty() { return none }
  is_waiting = others.any(other => db.is_open(other.0))
  SizedMob { id: key.1, size: try whole_size(db, key), others, is_waiting }
}

fn share_of(db: State, mob: SizedMob, shorn: Map<MobKey, Sum>) -> Share? {
  proved require every key, sum in shorn { is_accepted_sum(sum, db, key) }
  claim (result is none) == mob.is_waiting
  claim if result is some(share) {
    share.size == mob.size and is_sum_over(mob.others, share.elsewhere, db)
  }

  if mob.is_waiting { return none }
  Share { size: mob.size, elsewhere: sum_over(db, mob.others, shorn) }
}

fn overrun_of(db: State, mob: SizedMob, cells: [Cell], shorn: Map<MobKey, Sum>) -> Overrun? {
  proved require every key, sum in shorn { is_accepted_sum(sum, db, key) }
  claim (result is not none)
    == (known_part(cells, :mob(mob.id)) + mob.others.sum(other => sheep_on(db, other)) > mob.size)
  claim if result is some(it) {
    (it.mob_id, it.size) == (mob.id, mob.size)
      and it.here == sum_of(cells.filter(cell => cell.mob_id == mob.id))
      and is_sum_over(mob.others, it.elsewhere, db)
  }

  here = sum_of(cells.filter(cell => cell.mob_id == mob.id))
  elsewhere = sum_over(db, mob.others, shorn)
  if here.sheep + elsewhere.sheep <= mob.size { return none }
  Overrun { mob_id: mob.id, size: mob.size, here, elsewhere }
}

// An open day adds nothing.
fn sum_over(db: State, mobs: [MobKey], shorn: Map<MobKey, Sum>) -> Sum {
  proved require every key, sum in shorn { is_accepted_sum(sum, db, key) }
  claim is_sum_over(mobs, result, db)

  sums = mobs.map(key => {
    if db.is_open(key.0) { return Sum { sheep: 0, is_worked_out: false } }
    copy (shorn.get(key) else panic("each accepted day has its sum"))
  })

  prove every i, key in mobs {
    sums[i].sheep == sheep_on(db, key) and sums[i].is_worked_out == is_marked(db, key)
  }

  Sum { sheep: sums.sum(it => it.sheep), is_worked_out: sums.any(it => it.is_worked_out) }
}

// The days that were accepted with a share which takes off some of this day's counts.
pub fn days_resting_on(db: State, day_id: Str) -> List<Day> {
  others = db.mob_ids(day_id).flat_map(mob_id => links.others(db, (day_id, mob_id)))
  others.filter_map(((other_id, mob_id)) => {
    day = try db.days.get(other_id)
    sizings = try day.acceptance?.sizings
    if sizings.any(it => it.mob_id == mob_id and it.share is not none) { day } else { none }
  })
}

// The open days that get a share when this day is accepted, and lose it when it's reopened.
pub fn days_waiting_on(db: State, day_id: Str) -> List<Text> {
  db.mob_ids(day_id).filter_map(mob_id => {
    key: MobKey = (day_id, mob_id)
    [(other_id, _)] = links.others(db, key).filter(other => db.is_open(other.0)) else return none
    if links.has_size(db, key) { copy other_id } else { none }
  })
}

pub fn whole_size(db: State, key: MobKey) -> Count? {
  (day_id, mob_id) = links.last(db, key)
  day_sheet.size_of(db, day_id, mob_id, private_rows.read_as(day_id))
}

// The sheep of each of these mobs whose day is accepted. Each sheet is only worked out once,
// however many of them are on it.
pub fn accepted_sums(db: State, mobs: [MobKey]) -> Map<MobKey, Sum> {
  claim every key, sum in result { is_accepted_sum(sum, db, key) }

  var sums = Map<MobKey, Sum>()
  for day_id, keys in mobs.group_by(key => copy key.0) {
    invariant every key, sum in sums { is_accepted_sum(sum, db, key) }

    if db.is_open(day_id) { continue }
    cells = accepted_cells(db, day_id)
    for (_, mob_id) in keys {
      sums[(day_id, mob_id)] = sum_of(cells.filter(cell => cell.mob_id == mob_id))
    }
  }

  sums
}

fn accepted_cells(db: State, day_id: Str) -> List<Cell> {
  day = db.days.get(day_id) else panic("a linked day isn't deleted")
  acceptance = day.acceptance else panic("an open day's counts go to no other")
  reader = private_rows.read_as(day_id)
  day_sheet.worked_out(db, day_id, day.shearers, acceptance.sizings, reader).sheet.cells
}

// ## What the claims mean

// A day's sheet, worked out with its shares.
pub spec fn working_of(db: State, day_id: Str, day: Day) -> Working {
  reader = private_rows.read_as(day_id)
  day_sheet.worked_out(db, day_id, day.shearers, sizings_of(db, reader), reader)
}

spec fn column_of(db: State, key: MobKey) -> [Cell] {
  day = db.days.row(key.0) else return []
  acceptance = day.acceptance else return []
  reader = private_rows.read_as(key.0)
  working = day_sheet.worked_out(db, key.0, day.shearers, acceptance.sizings, reader)
  working.sheet.cells.filter(cell => cell.mob_id == key.1)
}

spec fn sheep_on(db: State, key: MobKey) -> Int {
  column_of(db, key).sum(cell => Int(cell.figure.sheep()))
}

spec fn is_marked(db: State, key: MobKey) -> Bool {
  any cell in column_of(db, key) { cell.figure is :worked_out(_) }
}

spec fn is_accepted_sum(sum: Sum, db: State, key: MobKey) -> Bool {
  not db.is_open(key.0)
    and sum.sheep == sheep_on(db, key)
    and sum.is_worked_out == is_marked(db, key)
}

spec fn is_sum_over(mobs: [MobKey], sum: Sum, db: State) -> Bool {
  sum.sheep == mobs.sum(key => sheep_on(db, key))
    and sum.is_worked_out == any key in mobs { is_marked(db, key) }
}

spec fn is_linked_and_sized(db: State, key: MobKey) -> Bool {
  not links.others(db, key).is_empty() and whole_size(db, key) is not none
}

// The mob's size is waiting, and these known counts and its accepted days' come to more than that.
spec fn goes_over(cells: [Cell], db: State, key: MobKey) -> Bool {
  others = links.others(db, key)
  (any other in others { db.is_open(other.0) })
    and whole_size(db, key) is some(size)
    and known_part(cells, :mob(key.1)) + others.sum(other => sheep_on(db, other)) > size
}

// There's a share just when all the other days are accepted, and it takes off all their counts.
spec fn is_right(sizing: Sizing, db: State, day_id: Str) -> Bool {
  key: MobKey = (day_id, sizing.mob_id)
  others = links.others(db, key)
  is_linked_and_sized(db, key) and match sizing.share {
    none => any other in others { db.is_open(other.0) }
    some(share) => (every other in others { not db.is_open(other.0) })
      and share.size == whole_size(db, key)
      and is_sum_over(others, share.elsewhere, db)
  }
}
