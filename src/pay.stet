// Turns counts into pay, for a day or for a period.
import time
import server/backend { Now, User }
import ../share/earnings { PayLine }
import ../share/sheet { Sheet, sum_of }
import ./access
import ./access { Viewer }
import ./account
import ./state { State }

// A line for each count whose pay the viewer may see.
pub fn lines_of(db: State, viewer: Viewer, sheet: Sheet) -> List<PayLine> {
  rates = viewer.rates(db) else return []
  sheet.cells.filter(cell => viewer.may_see_pay_of(cell.shearer_id)).map(cell => {
    mob = db.mobs.get((viewer.day_id, cell.mob_id)) else panic("a sheet is made from its mobs")
    PayLine {
      id: "{cell.mob_id} {cell.shearer_id}",
      day_id: viewer.day_id,
      date: viewer.day.date,
      farm: viewer.day.farm,
      shearer_id: cell.shearer_id,
      shearer: account.name_of(db, cell.shearer_id),
      mob: mob.name,
      rate: rates.of_kind(mob.kind),
      shorn: sum_of([copy cell]),
    }
  })
}

// Both dates are included.
pub data Period { from: time.Date, to: time.Date }

// `open_days` is how many days in the period are left out, since they haven't been accepted.
pub data Statement { period: Period, lines: List<PayLine>, open_days: Int }

// With no dates, this is for the week of the latest day that was accepted.
export query statement(
  user: User,
  db: State,
  now: Now,
  from: time.Date?,
  to: time.Date?,
) -> Statement {
  days = access.paid_days(db, user)
  latest = days.first_where(it => it.day.acceptance is not none)?.day.date else time.date(now)
  start = from else latest.monday()
  period = Period { from: start, to: to else (start.plus_days(6) else start) }

  var found = Statement { period, lines: [], open_days: 0 }
  for viewer in reverse days {
    if not (period.from <= viewer.day.date <= period.to) { continue }
    if viewer.day.acceptance is none {
      found.open_days += 1
    } else {
      found.lines.append(lines_of(db, viewer, viewer.working(db).sheet))
    }
  }

  found
}
