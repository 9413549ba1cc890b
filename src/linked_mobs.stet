// What someone is shown of the other days of each linked mob on their sheet.
import time
import ../share/sheet { Count, Sum }
import ./access { Viewer }
import ./links
import ./shares
import ./state { State }

// `shorn` is the mob's sheep on that day, once it's accepted.
pub data OtherDay { key id: Text, date: time.Date, shorn: Sum? }

// `days` has those that the viewer may see, oldest first. They aren't told how many that leaves.
pub data LinkedMob { key id: Text, size: Count?, days: List<OtherDay>, has_hidden_days: Bool }

pub fn of_day(db: State, viewer: Viewer) -> List<LinkedMob> {
  claim every mob in result {
    every day in mob.days { viewer.may_see_day(db, day.id) }
  }

  linked =
    db.mob_ids(viewer.day_id).filter(id => not links.others(db, (viewer.day_id, id)).is_empty())
  visible = linked.flat_map(id => viewer.other_days_of(db, id))
  shorn = shares.accepted_sums(db, visible)
  linked.map(id => {
    days = viewer.other_days_of(db, id).map(key => OtherDay {
      id: key.0,
      date: db.days.get(key.0)?.date else panic("a linked day isn't deleted"),
      shorn: shorn.get(key),
    })

    has_hidden_days = days.size < links.others(db, (viewer.day_id, id)).size
    LinkedMob { id, size: shares.whole_size(db, (viewer.day_id, id)), days, has_hidden_days }
  })
}
