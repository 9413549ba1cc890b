// Works out a day's share of each mob that takes several days. This is the only place where one
// day's figures reach another, and all that it lets out is a mob's size and sums of its counts.
import server/private_rows
import server/private_rows { Reader }
import ../share/sheet { Cell, Count, Sum, sum_of }
import ../share/sizing { Share, Sizing }
import ../share/working { Working }
import ./day_sheet
import ./links
import ./state { Day, MobKey, State }

// These are for the reader's day. Once that's accepted, it keeps those that it had.
pub fn sizings_of(db: State, reader: Reader) -> List<Sizing> {
  day_id = reader.owner
  if db.days.get(day_id)?.acceptance is some(acceptance) { return acceptance.sizings }

  sized = db.mob_ids(day_id).filter_map(mob_id => sized_mob(db, (day_id, mob_id)))
  shorn = accepted_sums(db, sized.filter(mob => mob.is_ready).flat_map(mob => copy mob.others))
  sized.map(mob => Sizing { mob_id: mob.id, share: share_of(mob, shorn) })
}

// A linked mob that has a size. It's ready once all of its other days are accepted.
data SizedMob { id: Text, size: Count, others: List<MobKey>, is_ready: Bool }

fn sized_mob(db: State, key: MobKey) -> SizedMob? {
  others = links.others(db, key)
  if others.is_empty() { return none }
  is_ready = not others.any(other => db.is_open(other.0))
  SizedMob { id: key.1, size: try whole_size(db, key), others, is_ready }
}

fn share_of(mob: SizedMob, shorn: Map<MobKey, Sum>) -> Share? {
  if not mob.is_ready { return none }
  sums = mob.others.map(other => copy (shorn.get(other) else panic("its other days are accepted")))
  elsewhere = Sum {
    sheep: sums.sum(it => it.sheep),
    is_worked_out: sums.any(it => it.is_worked_out),
  }

  Share { size: mob.size, elsewhere }
}

// The days that were accepted with a share which takes off some of this day's counts.
pub fn days_resting_on(db: State, day_id: Str) -> List<Day> {
  others = db.mob_ids(day_id).flat_map(mob_id => links.others(db, (day_id, mob_id)))
  others.filter_map(((other_id, mob_id)) => {
    day = try db.days.get(other_id)
    sizings = try day.acceptance?.sizings
    if sizings.any(it => it.mob_id == mob_id and it.share is not none) { day } else { none }
  })
}

// The open days that get a share when this day is accepted, and lose it when it's reopened.
pub fn days_waiting_on(db: State, day_id: Str) -> List<Text> {
  db.mob_ids(day_id).filter_map(mob_id => {
    key: MobKey = (day_id, mob_id)
    [(other_id, _)] = links.others(db, key).filter(other => db.is_open(other.0)) else return none
    if links.has_size(db, key) { copy other_id } else { none }
  })
}

pub fn whole_size(db: State, key: MobKey) -> Count? {
  (day_id, mob_id) = links.last(db, key)
  day_sheet.size_of(db, day_id, mob_id, private_rows.read_as(day_id))
}

// The sheep of each of these mobs whose day is accepted. Each sheet is only worked out once,
// however many of them are on it.
pub fn accepted_sums(db: State, mobs: [MobKey]) -> Map<MobKey, Sum> {
  var sums = Map<MobKey, Sum>()
  for day_id, keys in mobs.group_by(key => copy key.0) {
    if db.is_open(day_id) { continue }
    cells = accepted_cells(db, day_id)
    for (_, mob_id) in keys {
      sums[(day_id, mob_id)] = sum_of(cells.filter(cell => cell.mob_id == mob_id))
    }
  }

  sums
}

fn accepted_cells(db: State, day_id: Str) -> List<Cell> {
  day = db.days.get(day_id) else panic("a linked day isn't deleted")
  acceptance = day.acceptance else panic("an open day's counts go to no other")
  reader = private_rows.read_as(day_id)
  day_sheet.worked_out(db, day_id, day.shearers, acceptance.sizings, reader).sheet.cells
}

// ## What the claims mean

// A day's sheet, worked out with its shares.
pub spec fn working_of(db: State, day_id: Str, day: Day) -> Working {
  reader = private_rows.read_as(day_id)
  day_sheet.worked_out(db, day_id, day.shearers, sizings_of(db, reader), reader)
}
