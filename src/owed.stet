// What the claims mean by the pay that's owed. This reads the saved rows for itself, and nothing
// here runs.
import ../share/earnings { PayLine }
import ../share/rates { Rate }
import ../share/sheet { Cell }
import ../share/wages { cents_in, cents_listed, PayChange, Wage }
import ./access { Viewer }
import ./pay { Period }
import ./roles { Role }
import ./saved_figures { opened }
import ./shares
import ./state { State }

// One shearer's sheep from one mob on one day.
pub data Work { day_id: Text, shearer_id: Text, mob_id: Text }

pub spec fn is_on_sheet(work: Work, db: State) -> Bool {
  db.days.row(work.day_id) is some(day)
    and day.shearers.has(work.shearer_id)
    and db.mobs.row((work.day_id, work.mob_id)) is not none
}

// The work is on the sheet of an accepted day in that period.
pub spec fn is_due(work: Work, db: State, period: Period) -> Bool {
  is_on_sheet(work, db)
    and db.days.row(work.day_id) is some(day)
    and day.acceptance is not none
    and period.from <= day.date <= period.to
}

// A boss sees everyone's pay, and anyone else who has been let in sees their own.
pub spec fn may_see_pay(user_id: Str, rank: Int, shearer_id: Str) -> Bool {
  rank >= Role.boss.rank() or (rank > Role.waiting.rank() and shearer_id == user_id)
}

pub spec fn times_paid(work: Work, lines: [PayLine]) -> Int {
  lines.count(line => {
    line.day_id == work.day_id and line.shearer_id == work.shearer_id and line.mob_id == work.mob_id
  })
}

pub spec fn sheep_paid(shearer_id: Str, lines: [PayLine]) -> Int {
  lines.sum(line => if line.shearer_id == shearer_id { line.shorn.sheep } else { 0 })
}

pub spec fn cents_paid(shearer_id: Str, lines: [PayLine]) -> Int {
  lines.sum(line => {
    if line.shearer_id != shearer_id { return 0 }
    line.rate.units * line.shorn.sheep
  })
}

// What a shearer's counts on a day's sheet come to, at its rates.
pub spec fn cents_owed(db: State, day_id: Str, shearer_id: Str) -> Int {
  opaque

  day = db.days.row(day_id) else return 0
  cents_for(shearer_id, shares.working_of(db, day_id, day).sheet.cells, db, day_id)
}

pub spec fn cents_for(shearer_id: Str, cells: [Cell], db: State, day_id: Str) -> Int {
  cells.sum(cell => {
    if cell.shearer_id != shearer_id { return 0 }
    (saved_rate(db, day_id, cell.mob_id)?.units else 0) * cell.figure.sheep()
  })
}

pub spec fn is_days_pay(wages: [Wage], db: State, day_id: Str) -> Bool {
  wages.all_distinct(it => it.shearer_id)
    and every id: Text { cents_in(wages, id) == cents_owed(db, day_id, id) }
}

// Everyone's earlier pay, plus the difference that's listed for them, is what the day now pays.
pub spec fn makes_up_pay(earlier: [Wage], changes: [PayChange], db: State, day_id: Str) -> Bool {
  if earlier.all_distinct(it => it.shearer_id) {
    every id: Text {
      cents_in(earlier, id) + cents_listed(changes, id) == cents_owed(db, day_id, id)
    }
  }
}

// The line has its own shearer's count, with its mark, at that day's rate for that kind of mob.
pub spec fn is_right(line: PayLine, db: State) -> Bool {
  day = db.days.row(line.day_id) else return false
  working = shares.working_of(db, line.day_id, day)
  line.date == day.date
    and has_right_names(line, db)
    and line.rate == saved_rate(db, line.day_id, line.mob_id)
    and any cell in working.sheet.cells { pays_for(line, cell) }
}

// Whoever does the wages goes by these, and never sees an id.
spec fn has_right_names(line: PayLine, db: State) -> Bool {
  db.days.row(line.day_id) is some(day)
    and db.mobs.row((line.day_id, line.mob_id)) is some(mob)
    and line.farm == day.farm
    and line.mob == mob.name
    and if db.names.row(line.shearer_id) is some(name) { line.shearer == name }
}

spec fn pays_for(line: PayLine, cell: Cell) -> Bool {
  (line.shearer_id, line.mob_id) == (cell.shearer_id, cell.mob_id) and match cell.figure {
    :handed_in(count) => line.shorn.sheep == count and not line.shorn.is_worked_out
    :worked_out(count) => line.shorn.sheep == count and line.shorn.is_worked_out
    :blank => line.shorn.sheep == 0
  }
}

pub spec fn saved_rate(db: State, day_id: Str, mob_id: Str) -> Rate? {
  terms = try opened(db.terms.row(day_id))
  mob = try db.mobs.row((day_id, mob_id))
  match mob.kind {
    :sheep => terms.rates.sheep
    :lambs => terms.rates.lambs
    :rams => terms.rates.rams
  }
}

// These are the lines for the viewer's day: one for each count whose pay they may see.
pub spec fn pays_for_day(lines: [PayLine], db: State, viewer: Viewer) -> Bool {
  (every line in lines { is_right(line, db) })
    and if db.is_valid() {
      every work: Work { times_paid(work, lines) == Int(is_shown(work, db, viewer)) }
    }
}

spec fn is_shown(work: Work, db: State, viewer: Viewer) -> Bool {
  work.day_id == viewer.day_id and is_on_sheet(work, db) and viewer.may_see_pay_of(work.shearer_id)
}

// Putting different days together pays nothing twice.
pub proof fn paid_once_in_all(db: State, days: [Viewer], by_day: [List<PayLine>]) {
  require days.all_distinct(it => it.day_id) and by_day.size == days.size
  require every i, viewer in days { pays_for_day(by_day[i], db, viewer) }
  claim if db.is_valid() {
    every work: Work {
      times_paid(work, by_day.flat_map(own => own))
        == Int(any it in days { is_shown(work, db, it) })
    }
  }

  if days.is_empty() { return }
  last = days.size - 1
  paid_once_in_all(db, days[..last], by_day[..last])
}
