// A day's mobs, which the farmer or the boss lists.
import calls { Edit, Seen }
import unicode
import server/backend { Tx }
import ../share/rates { Kind }
import ./access
import ./access { Viewer }
import ./history
import ./state { Mob, MobName, State }

// A sheet that's any wider couldn't be read, and each mob makes the working out slower.
const max_mobs = 40

pub data Details { name: MobName, kind: Kind }
pub data ShownMob { key id: Text, details: Details, may_edit: Bool, has_figures: Bool }

fn Details.text(self) -> Text { "{@name} ({@kind.label})" }

pub fn details_of(mob: Mob) -> Details { Details { name: mob.name, kind: mob.kind } }

fn shown(db: State, viewer: Viewer, id: Str, mob: Mob) -> ShownMob {
  ShownMob {
    id,
    details: details_of(mob),
    may_edit: viewer.may_edit_mob(db, id),
    has_figures: db.is_counted(id) or db.sizes.has((viewer.day_id, id)),
  }
}

// They're in the order that they were added.
pub fn of_day(db: State, viewer: Viewer) -> List<ShownMob> {
  db.mobs.all().under(viewer.day_id).map(row => shown(db, viewer, row.key().1, row.value()))
}

export mutation add(edit db: State, edit tx: Tx, day_id: Text, details: Details) -> Text {
  writer = access.writer(db, tx, day_id, :list_mobs)
  if writer.new_mob_refusal(db) is some(reason) { fail calls.forbidden(reason) }
  if db.mobs.count_under(day_id) >= max_mobs {
    fail calls.invalid("A sheet has room for {max_mobs} mobs.")
  }

  mob_id = tx.new_id()
  db.mobs.insert((day_id, mob_id), checked_mob(db, writer, mob_id, details))
  history.record(edit db, edit tx, day_id, "added a mob", [details.text()])
  mob_id
}

export mutation update(
  edit db: State,
  edit tx: Tx,
  day_id: Text,
  mob_id: Text,
  change: Edit<Details>,
) -> Details {
  writer = access.writer(db, tx, day_id, :list_mobs)
  saved = details_of(saved_mob(db, writer, mob_id))
  details = change.over(saved)
  if details == saved { return details }
  check_may_edit(db, writer, mob_id)

  db.mobs.put((day_id, mob_id), checked_mob(db, writer, mob_id, details))
  history.record(edit db, edit tx, day_id, "changed a mob", [
    "{details.text()}, was {saved.text()}",
  ])
  details
}

export mutation remove(edit db: State, edit tx: Tx, day_id: Text, seen: Seen<ShownMob>) {
  writer = access.writer(db, tx, day_id, :list_mobs)
  id = seen.value.id
  mob = shown(db, writer, id, saved_mob(db, writer, id))
  if mob.has_figures {
    fail calls.invalid("That mob has figures. Whoever entered them has to clear them first.")
  }

  check_may_edit(db, writer, id)
  seen.check_unchanged(mob)
  db.mobs.remove((day_id, id))
  history.record(edit db, edit tx, day_id, "removed a mob", [mob.details.text()])
}

fn check_may_edit(db: State, writer: Viewer, mob_id: Str) {
  if not writer.may_edit_mob(db, mob_id) {
    fail calls.forbidden(
      "Shearers' tallies cover that mob, so only the crew boss can change it now."
    )
  }
}

fn saved_mob(db: State, viewer: Viewer, mob_id: Str) -> Mob {
  db.mobs.get((viewer.day_id, mob_id)) else fail calls.invalid("That mob has been removed.")
}

fn checked_mob(db: State, writer: Viewer, mob_id: Str, details: Details) -> Mob {
  name = unicode.name_key(details.name)
  if of_day(db, writer).any(it => it.id != mob_id and unicode.name_key(it.details.name) == name) {
    fail calls.invalid("This day already has a mob by that name.", field: "name")
  }

  Mob { name: details.name, kind: details.kind }
}
