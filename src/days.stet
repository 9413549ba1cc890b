// The list of days.
import time
import server/backend { User }
import ./access
import ./state { State }

pub data ListedDay { key id: Text, date: time.Date, farm: Text }

// The newest come first.
export query list(user: User, db: State) -> List<ListedDay> {
  listed = access.day_ids(db, user).filter_map(id => {
    day = try db.days.get(id)
    ListedDay { id, date: day.date, farm: day.farm }
  })

  listed.sorted_by(day => day.date).reversed()
}
