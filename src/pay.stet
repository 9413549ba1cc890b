// Turns a day's counts into pay.
import ../share/earnings { PayLine }
import ../share/sheet { Sheet, sum_of }
import ./access { Viewer }
import ./account
import ./state { State }

// A line for each count whose pay the viewer may see.
pub fn lines_of(db: State, viewer: Viewer, sheet: Sheet) -> List<PayLine> {
  rates = viewer.rates(db) else return []
  sheet.cells.filter(cell => viewer.may_see_pay_of(cell.shearer_id)).map(cell => {
    mob = db.mobs.get((viewer.day_id, cell.mob_id)) else panic("a sheet is made from its mobs")
    PayLine {
      id: "{cell.mob_id} {cell.shearer_id}",
      day_id: viewer.day_id,
      date: viewer.day.date,
      farm: viewer.day.farm,
      shearer_id: cell.shearer_id,
      shearer: account.name_of(db, cell.shearer_id),
      mob: mob.name,
      rate: rates.of_kind(mob.kind),
      shorn: sum_of([copy cell]),
    }
  })
}
