// Turns counts into pay, for a day or for a period.
import time
import unicode
import server/backend { Now, User }
import ../share/checking { adds_up_by_itself }
import ../share/earnings { by_shearer, PayLine }
import ../share/sheet { known_part, Sheet, sum_of }
import ../share/wages { cents_in, has_one_wage, Wage }
import ./access
import ./access { Viewer }
import ./account
import ./owed {
  cents_for, cents_owed, cents_paid, is_due, is_right, may_see_pay, paid_once_in_all, pays_for_day,
  saved_rate, sheep_paid, times_paid, Work,
}
import ./saved_figures { cells_for, saved_total }
import ./state { State }

// A line for each count whose pay the viewer may see.
pub fn lines_of(db: State, viewer: Viewer, sheet: Sheet) -> List<PayLine> {
  proved require viewer.is_current(db)
  proved require viewer.working(db) returns _ and sheet == viewer.working(db).sheet
  claim pays_for_day(result, db, viewer)

  claim every id: Text {
    if viewer.may_see_pay_of(id) and viewer.rates(db) is not none {
      cents_paid(id, result) == cents_owed(db, viewer.day_id, id)
    }
  }

  // Nobody is paid for more or fewer sheep than the day total that they handed in.
  claim if db.is_valid() and adds_up_by_itself(sheet) {
    every id in viewer.day.shearers {
      if viewer.may_see_pay_of(id) and saved_total(db, viewer.day_id, :shearer(id)) is some(total) {
        sheep_paid(id, result) == total
      }
    }
  }

  rates = viewer.rates(db) else return []
  shown = sheet.cells.filter(cell => viewer.may_see_pay_of(cell.shearer_id))
  lines = shown.map(cell => {
    mob = db.mobs.get((viewer.day_id, cell.mob_id)) else panic("a sheet is made from its mobs")
    PayLine {
      id: "{cell.mob_id} {cell.shearer_id}",
      day_id: viewer.day_id,
      date: viewer.day.date,
      farm: viewer.day.farm,
      shearer_id: cell.shearer_id,
      shearer: account.name_of(db, cell.shearer_id),
      mob_id: cell.mob_id,
      mob: mob.name,
      rate: rates.of_kind(mob.kind),
      shorn: sum_of([copy cell]),
    }
  })

  prove every line in lines { line.rate == saved_rate(db, viewer.day_id, line.mob_id) }
  prove every id: Text {
    if viewer.may_see_pay_of(id) {
      cents_paid(id, lines) == cents_for(id, sheet.cells, db, viewer.day_id)
    }
  } by {
    prove cents_paid(id, lines) == cents_for(id, shown, db, viewer.day_id)
  }

  prove every work: Work {
    times_paid(work, lines)
      == if work.day_id == viewer.day_id and viewer.may_see_pay_of(work.shearer_id) {
        cells_for(sheet.cells, work.shearer_id, work.mob_id)
      } else {
        0
      }
  }

  prove every id: Text {
    if viewer.may_see_pay_of(id) {
      sheep_paid(id, lines) == known_part(sheet.cells, :shearer(id))
    }
  } by {
    prove every i, cell in shown {
      lines[i].shearer_id == cell.shearer_id and lines[i].shorn.sheep == cell.figure.sheep()
    }

    prove sheep_paid(id, lines) == known_part(shown, :shearer(id))
  }

  lines
}

// What a statement has for this day, for each shearer whose pay the viewer may see. They're in the
// sheet's order.
pub fn wages_of(db: State, viewer: Viewer) -> List<Wage> {
  proved require viewer.is_current(db)
  claim result.all_distinct(it => it.shearer_id)
  claim every id: Text {
    if viewer.may_see_pay_of(id) and viewer.rates(db) is not none {
      cents_in(result, id) == cents_owed(db, viewer.day_id, id)
    }
  }

  wages_in(lines_of(db, viewer, viewer.working(db).sheet))
}

fn wages_in(lines: [PayLine]) -> List<Wage> {
  claim result.all_distinct(it => it.shearer_id)
  claim every id: Text { cents_in(result, id) == cents_paid(id, lines) }

  found = by_shearer(lines)
    .map(row => Wage { shearer_id: row.id, name: row.name, amount: row.earned.pay })
  prove every wage in found {
    wage.amount.dollars.units == cents_paid(wage.shearer_id, lines)
  }

  prove every id: Text { cents_in(found, id) == cents_paid(id, lines) } by {
    has_one_wage(found, id)
  }

  found
}

// Both dates are included.
pub data Period { from: time.Date, to: time.Date }

// `open_days` is how many days in the period are left out, since they haven't been accepted.
// `shared_names` has each name that more than one of its shearers goes by.
pub data Statement {
  period: Period,
  lines: List<PayLine>,
  open_days: Int,
  shared_names: List<Text>,
}

// With no dates, this is for the week of the latest day that was accepted.
export query statement(
  user: User,
  db: State,
  now: Now,
  from: time.Date?,
  to: time.Date?,
) -> Statement {
  claim succeeds
    and (from is none or result.period.from == from)
    and (to is none or result.period.to == to)

  // Each line has its shearer's own count, at that day's rate for that kind of mob.
  claim succeeds and every line in result.lines { is_right(line, db) }

  // Work on an accepted day is paid once, and no other work is paid at all.
  claim if db.is_valid() {
    succeeds and every work: Work {
      times_paid(work, result.lines)
        == Int(is_due(work, db, result.period) and may_see_pay(user.id, user.role, work.shearer_id))
    }
  }

  days = access.paid_days(db, user)
  period = period_for(days, now, from, to)
  accepted = accepted_in(period, days)
  by_day = lines_by_day(db, accepted)
  proof paid_once_in_all(db, accepted, by_day)
  open_days = days.count(it => it.day.acceptance is none and period.has(it.day.date))
  lines = by_day.flatten()
  Statement { period, shared_names: shared_names_in(lines), lines, open_days }
}

fn shared_names_in(lines: [PayLine]) -> List<Text> {
  names = Map.of(lines, line => (copy line.shearer_id, copy line.shearer)).values()
  namesakes = names.group_by(name => unicode.name_key(name)).values()
  namesakes.filter(group => group.size > 1).map(group => copy group[0])
}

fn Period.has(self, date: time.Date) -> Bool { @from <= date <= @to }

pub fn period_for(days: [Viewer], now: Moment, from: time.Date?, to: time.Date?) -> Period {
  latest = days.first_where(it => it.day.acceptance is not none)?.day.date else time.date(now)
  start = from else latest.monday()
  Period { from: start, to: to else (start.plus_days(6) else start) }
}

// The oldest come first.
pub fn accepted_in(period: Period, days: [Viewer]) -> List<Viewer> {
  claim if days.all_distinct(it => it.day_id) { result.all_distinct(it => it.day_id) }
  claim every it in result {
    it.day.acceptance is not none
      and period.has(it.day.date)
      and any other in days { identical(other, it) }
  }

  claim every it in days {
    if it.day.acceptance is not none and period.has(it.day.date) {
      any other in result { identical(other, it) }
    }
  }

  days.reversed().filter(it => it.day.acceptance is not none and period.has(it.day.date))
}

// The rates are only read in a `map`, since privacy.stet's proof couldn't follow a loop.
pub fn lines_by_day(db: State, days: [Viewer]) -> List<List<PayLine>> {
  proved require every it in days { it.is_current(db) }
  claim result.size == days.size and every i, viewer in days { pays_for_day(result[i], db, viewer) }

  days.map(viewer => lines_of(db, viewer, viewer.working(db).sheet))
}
