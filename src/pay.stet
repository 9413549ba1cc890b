// Turns counts into pay, for a day or for a period.
import time
import server/backend { Now, User }
import ../share/checking { is_settled }
import ../share/earnings { PayLine }
import ../share/sheet { known_part, Sheet, sum_of }
import ./access
import ./access { Viewer }
import ./account
import ./owed { is_due, is_on_sheet, is_right, may_see_pay, sheep_paid, times_paid, Work }
import ./saved_figures { cells_for, saved_total }
import ./state { State }

// A line for each count whose pay the viewer may see.
pub fn lines_of(db: State, viewer: Viewer, sheet: Sheet) -> List<PayLine> {
  proved require viewer.is_current(db)
  proved require viewer.working(db) returns _ and sheet == viewer.working(db).sheet
  claim every line in result { is_right(line, db) }
  claim if db.is_valid() {
    every work: Work {
      times_paid(work, result) == Int(
        work.day_id == viewer.day_id
          and is_on_sheet(work, db)
          and viewer.may_see_pay_of(work.shearer_id)
      )
    }
  }

  // Nobody is paid for more or fewer sheep than the day total that they handed in.
  claim if db.is_valid() and is_settled(sheet) {
    every id in viewer.day.shearers {
      if viewer.may_see_pay_of(id) and saved_total(db, viewer.day_id, :shearer(id)) is some(total) {
        sheep_paid(id, result) == total
      }
    }
  }

  rates = viewer.rates(db) else return []
  shown = sheet.cells.filter(cell => viewer.may_see_pay_of(cell.shearer_id))
  lines = shown.map(cell => {
    mob = db.mobs.get((viewer.day_id, cell.mob_id)) else panic("a sheet is made from its mobs")
    PayLine {
      id: "{cell.mob_id} {cell.shearer_id}",
      day_id: viewer.day_id,
      date: viewer.day.date,
      farm: viewer.day.farm,
      shearer_id: cell.shearer_id,
      shearer: account.name_of(db, cell.shearer_id),
      mob_id: cell.mob_id,
      mob: mob.name,
      rate: rates.of_kind(mob.kind),
      shorn: sum_of([copy cell]),
    }
  })

  prove every work: Work {
    times_paid(work, lines)
      == if work.day_id == viewer.day_id and viewer.may_see_pay_of(work.shearer_id) {
        cells_for(sheet.cells, work.shearer_id, work.mob_id)
      } else {
        0
      }
  }

  prove every id: Text {
    if viewer.may_see_pay_of(id) {
      sheep_paid(id, lines) == known_part(sheet.cells, :shearer(id))
    }
  } by {
    prove every i, cell in shown {
      lines[i].shearer_id == cell.shearer_id and lines[i].shorn.sheep == cell.figure.sheep()
    }

    prove sheep_paid(id, lines) == known_part(shown, :shearer(id))
  }

  lines
}

// Both dates are included.
pub data Period { from: time.Date, to: time.Date }

// `open_days` is how many days in the period are left out, since they haven't been accepted.
pub data Statement { period: Period, lines: List<PayLine>, open_days: Int }

// With no dates, this is for the week of the latest day that was accepted.
export query statement(
  user: User,
  db: State,
  now: Now,
  from: time.Date?,
  to: time.Date?,
) -> Statement {
  claim succeeds
    and (from is none or result.period.from == from)
    and (to is none or result.period.to == to)

  // Each line has its shearer's own count, at that day's rate for that kind of mob.
  claim succeeds and every line in result.lines { is_right(line, db) }

  // Work on an accepted day is paid once, and no other work is paid at all.
  claim if db.is_valid() {
    succeeds and every work: Work {
      times_paid(work, result.lines)
        == Int(is_due(work, db, result.period) and may_see_pay(user.id, user.role, work.shearer_id))
    }
  }

  days = access.paid_days(db, user)
  latest = days.first_where(it => it.day.acceptance is not none)?.day.date else time.date(now)
  start = from else latest.monday()
  period = Period { from: start, to: to else (start.plus_days(6) else start) }

  var found = Statement { period, lines: [], open_days: 0 }
  for at, viewer in reverse days {
    invariant found.period == period and every line in found.lines { is_right(line, db) }
    invariant if db.is_valid() {
      every work: Work {
        times_paid(work, found.lines) == Int(
          is_due(work, db, period)
            and may_see_pay(user.id, user.role, work.shearer_id)
            and any it in days[at..] { it.day_id == work.day_id }
        )
      }
    }

    if not (period.from <= viewer.day.date <= period.to) { continue }
    if viewer.day.acceptance is none {
      found.open_days += 1
    } else {
      found.lines.append(lines_of(db, viewer, viewer.working(db).sheet))
    }
  }

  found
}
