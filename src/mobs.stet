// A day's mobs, which the farmer or the boss lists.
import calls { Edit, Seen }
import time
import server/backend { Tx }
import ../share/rates { Kind }
import ./access
import ./access { Viewer }
import ./history
import ./links
import ./state { Day, is_same_name, Mob, MobKey, MobName, State }

// A sheet that's any wider couldn't be read, and each mob makes the working out slower.
const max_mobs = 40

pub data Label { name: MobName, kind: Kind }

// `carries_on` is the id of the mob that this one carries on.
pub data Details { name: MobName, kind: Kind, carries_on: Text? = none }

pub data ShownMob {
  key id: Text,
  details: Details,
  may_edit: Bool,
  has_figures: Bool,
  is_carried_on: Bool,
}

fn Details.text(self) -> Text { "{@name} ({@kind.label})" }

pub fn label_of(mob: Mob) -> Label { Label { name: mob.name, kind: mob.kind } }

fn details_of(db: State, viewer: Viewer, mob: Mob) -> Details {
  var details = Details { name: mob.name, kind: mob.kind }
  if mob.carries_on is some((day_id, mob_id)) and viewer.may_see_day(db, day_id) {
    details.carries_on = mob_id
  }

  details
}

fn shown(db: State, viewer: Viewer, id: Str, mob: Mob) -> ShownMob {
  ShownMob {
    id,
    details: details_of(db, viewer, mob),
    may_edit: viewer.may_edit_mob(db, id),
    has_figures: db.is_counted(id) or db.sizes.has((viewer.day_id, id)),
    is_carried_on: links.is_carried_on(db, (viewer.day_id, id)),
  }
}

// They're in the order that they were added.
pub fn of_day(db: State, viewer: Viewer) -> List<ShownMob> {
  db.mobs.all().under(viewer.day_id).map(row => shown(db, viewer, row.key().1, row.value()))
}

pub data EarlierMob { key id: Text, day_id: Text, date: time.Date, label: Label }

// The mobs that one of this day's could carry on, with the newest day's first. They're all on the
// same farmer's days, so whoever lists this day's mobs may see them.
pub fn offered_for(db: State, day: Day) -> List<EarlierMob> {
  farmers_days = db.days.all_with_key(it => it.person, day.farmer_id).to_list()
  farmers_days
    .filter(((_, other)) => comes_before(other, day) and is_same_name(other.farm, day.farm))
    .sorted_by(((_, other)) => -Int(other.date.day_number()))
    .flat_map(((day_id, other)) => unfinished_on(db, day_id, other.date))
}

fn comes_before(earlier: Day, later: Day) -> Bool {
  earlier.date < later.date and earlier.farmer_id == later.farmer_id
}

fn unfinished_on(db: State, day_id: Str, date: time.Date) -> List<EarlierMob> {
  db.mobs.all()
    .under(day_id)
    .to_list()
    .filter(((key, _)) => not db.sizes.has(key) and not links.is_carried_on(db, key))
    .map(((key, mob)) => EarlierMob { id: key.1, day_id, date, label: label_of(mob) })
}

export mutation add(edit db: State, edit tx: Tx, day_id: Text, details: Details) -> Text {
  writer = access.writer(db, tx, day_id, :list_mobs)
  if writer.new_mob_refusal(db) is some(reason) { fail calls.forbidden(reason) }
  if db.mobs.count_under(day_id) >= max_mobs {
    fail calls.invalid("A sheet has room for {max_mobs} mobs.")
  }

  mob_id = tx.new_id()
  carries_on = checked_link(db, writer.day, details.carries_on)
  check_name(db, writer, mob_id, details.name)
  db.mobs.insert((day_id, mob_id), Mob { name: details.name, kind: details.kind, carries_on })
  history.record(edit db, edit tx, day_id, "added a mob", described(none, details))
  mob_id
}

export mutation update(
  edit db: State,
  edit tx: Tx,
  day_id: Text,
  mob_id: Text,
  change: Edit<Details>,
) -> Details {
  writer = access.writer(db, tx, day_id, :list_mobs)
  mob = saved_mob(db, writer, mob_id)
  saved = details_of(db, writer, mob)
  details = change.over(saved)
  if details == saved { return details }
  check_may_edit(db, writer, mob_id)

  var carries_on = mob.carries_on
  if details.carries_on != saved.carries_on {
    check_unsized(db, (day_id, mob_id))
    carries_on = checked_link(db, writer.day, details.carries_on)
  }

  check_name(db, writer, mob_id, details.name)
  db.mobs.put((day_id, mob_id), Mob { name: details.name, kind: details.kind, carries_on })
  history.record(edit db, edit tx, day_id, "changed a mob", described(saved, details))
  details
}

// This doesn't say which day a link is to, since a shearer who wasn't on that day may read it.
fn described(was: Details?, now: Details) -> List<Text> {
  var found: List<Text> = [now.text()]
  if was is some(saved) and saved.text() != now.text() { found[0].add(", was {saved.text()}") }
  if now.carries_on != was?.carries_on {
    found.push(match (was?.carries_on, now.carries_on) {
      (none, _) => "Carries on from an earlier day"
      (_, none) => "No longer carries on from an earlier day"
      else => "Carries on a different mob"
    })
  }

  found
}

export mutation remove(edit db: State, edit tx: Tx, day_id: Text, seen: Seen<ShownMob>) {
  writer = access.writer(db, tx, day_id, :list_mobs)
  id = seen.value.id
  mob = shown(db, writer, id, saved_mob(db, writer, id))
  if mob.has_figures {
    fail calls.invalid("That mob has figures. Whoever entered them has to clear them first.")
  }

  if mob.is_carried_on {
    fail calls.invalid("That mob is carried on to a later day. Undo that link first.")
  }

  check_may_edit(db, writer, id)
  seen.check_unchanged(mob)
  db.mobs.remove((day_id, id))
  history.record(edit db, edit tx, day_id, "removed a mob", [mob.details.text()])
}

fn check_may_edit(db: State, writer: Viewer, mob_id: Str) {
  if not writer.may_edit_mob(db, mob_id) {
    fail calls.forbidden(
      "Shearers' tallies cover that mob, so only the crew boss can change it now."
    )
  }
}

fn saved_mob(db: State, viewer: Viewer, mob_id: Str) -> Mob {
  db.mobs.get((viewer.day_id, mob_id)) else fail calls.invalid("That mob has been removed.")
}

fn check_name(db: State, writer: Viewer, mob_id: Str, name: Str) {
  listed = db.mobs.all().under(writer.day_id).to_list()
  if listed.any(((key, mob)) => key.1 != mob_id and is_same_name(mob.name, name)) {
    fail calls.invalid("This day already has a mob by that name.", field: "name")
  }
}

fn check_unsized(db: State, key: MobKey) {
  if links.has_size(db, key) {
    fail calls.invalid(
      "This mob has a size. The farmer has to clear it before a link is made or undone."
    )
  }
}

// The refusal is the same whatever is wrong, so it doesn't show whether someone else's mob exists.
fn checked_link(db: State, day: Day, chosen: Text?) -> MobKey? {
  mob_id = try chosen
  found = offered_for(db, day).first_where(it => it.id == mob_id) else fail calls.invalid(
    "That mob can't be carried on to this day. Look again at the ones that are offered."
  )
  (found.day_id, found.id)
}
