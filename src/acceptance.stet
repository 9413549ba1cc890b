// A boss accepts a day once they've read its reasoning, and reopens one that needs correcting.
import calls { Seen }
import server/backend { Staff, Tx }
import ../share/checking { blank_cells, conflicts, is_settled }
import ../share/sheet { Sheet }
import ./access
import ./access { Viewer }
import ./history
import ./history { Note }
import ./state { Acceptance, Day, State }

// Which version of a day someone was looking at. Every change and every note adds to a day's
// history, so its length will do for a revision.
pub data Version { day_id: Text, revision: Int }

pub fn version_of(db: State, viewer: Viewer) -> Version {
  Version { day_id: viewer.day_id, revision: db.history.count_under(viewer.day_id) }
}

pub table Status | label: Str {
  upcoming       | "Coming up"
  counting       | "Counting"
  conflict       | "Doesn't add up"
  ready          | "Ready to accept"
  accepted       | "Accepted"
}

pub fn status_of(day: Day, sheet: Sheet, now: Moment) -> Status {
  if day.acceptance is not none { return :accepted }
  if not conflicts(sheet).is_empty() { return :conflict }
  if not day.has_begun(now) { return :upcoming }
  if is_settled(sheet) { :ready } else { :counting }
}

const changed = "This day has changed since you looked at it. Read it again before you decide."

export mutation accept(_: Staff, edit db: State, edit tx: Tx, seen: Seen<Version>) {
  day_id = seen.value.day_id
  boss = access.writer(db, tx, day_id, :accept)
  seen.check_unchanged(version_of(db, boss), message: changed)

  acceptance = Acceptance { boss_id: boss.id, at: tx.now }
  db.days.put(day_id, Day { ..boss.day, acceptance })
  history.record(edit db, edit tx, day_id, "accepted the day")

  // This comes last, so that it judges just what would be saved. If it fails, nothing is.
  check_settled(boss.working(db).sheet)
}

fn check_settled(sheet: Sheet) {
  claim succeeds == is_settled(sheet)

  if sheet.cells.is_empty() { fail calls.invalid("This day has no mobs yet.") }
  if not conflicts(sheet).is_empty() {
    fail calls.invalid("This day can't be accepted until its figures add up.")
  }

  if not blank_cells(sheet).is_empty() {
    fail calls.invalid("This day can't be accepted while a count is unknown.")
  }
}

export mutation reopen(_: Staff, edit db: State, edit tx: Tx, seen: Seen<Version>, reason: Note) {
  day_id = seen.value.day_id
  boss = access.writer(db, tx, day_id, :reopen)
  seen.check_unchanged(version_of(db, boss), message: changed)
  db.days.put(day_id, Day { ..boss.day, acceptance: none })
  history.record(edit db, edit tx, day_id, "reopened the day", [reason])
}
