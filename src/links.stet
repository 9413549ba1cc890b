// Follows a mob from one day to the next. Each day has its own row for the mob, and a link is saved
// in the later row, so that making one changes nothing on a day that may have been accepted.
import ./state { MobKey, State }

pub fn earlier(db: State, key: MobKey) -> MobKey? { db.mobs.get(key)?.carries_on }

pub fn later(db: State, key: MobKey) -> MobKey? {
  (found, _) = try db.mobs.find(it => it.earlier, key)
  found
}

pub fn is_carried_on(db: State, key: MobKey) -> Bool { db.mobs.count_by(it => it.earlier, key) > 0 }

pub fn count_carried_on(db: State, day_id: Str) -> Int {
  db.mob_ids(day_id).count(mob_id => is_carried_on(db, (day_id, mob_id)))
}

// The mob on each of its other days, with the oldest first.
pub fn others(db: State, key: MobKey) -> List<MobKey> {
  follow(key, at => earlier(db, at)).reversed() + follow(key, at => later(db, at))
}

// The mob on its last day, which is where its size is saved.
pub fn last(db: State, key: MobKey) -> MobKey { follow(key, at => later(db, at)).last() else key }

pub fn has_size(db: State, key: MobKey) -> Bool { db.sizes.has(last(db, key)) }

// This ends, since every link is to an earlier date.
fn follow(start: MobKey, step: fn(MobKey) -> MobKey?) -> List<MobKey> {
  var found = List<MobKey>(), at = copy start
  while step(at) is some(next) {
    found.push(next)
    at = next
  }

  found
}
