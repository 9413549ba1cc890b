// A boss accepts a day once they've read its reasoning, and reopens one that needs correcting.
import calls { Seen }
import zone
import server/backend { Staff, Tx }
import server/private_rows
import server/private_rows { Private }
import server/store
import ../share/checking { adds_up_by_itself }
import ../share/obstacles { Obstacles }
import ../share/sizing { Sizing }
import ../share/wages { changes_between, Comparison }
import ./access
import ./access { Viewer }
import ./history
import ./history { Note }
import ./owed { is_days_pay, makes_up_pay }
import ./pay
import ./revisions { is_later_or_same, revision_of }
import ./roles { Role }
import ./saved_figures { opened }
import ./shares
import ./state { Acceptance, Day, State }

// Which version of a day someone was looking at. Every change and every note adds to a day's
// history, so its length will do for a revision. The rest is for what other days do to its sheet.
pub data Version { day_id: Text, revision: Int, sizings: List<Sizing>, share_changes: Int? }

pub fn version_of(db: State, viewer: Viewer) -> Version {
  Version {
    day_id: viewer.day_id,
    revision: db.history.count_under(viewer.day_id),
    sizings: viewer.sizings(db),
    share_changes: viewer.share_changes(db),
  }
}

// It's the version that a boss would be sent now.
pub spec fn Version.is_present(self, db: State) -> Bool {
  @revision == revision_of(db, @day_id)
    and @sizings == shares.sizings_of(db, private_rows.read_as(@day_id))
    and @share_changes == db.share_changes.row(@day_id)
}

pub table Status | label: Str {
  upcoming       | "Coming up"
  counting       | "Counting"
  conflict       | "Doesn't add up"
  ready          | "Ready to accept"
  accepted       | "Accepted"
}

pub fn status_of(day: Day, obstacles: Obstacles, now: Moment) -> Status {
  if day.acceptance is not none { return :accepted }
  if not obstacles.conflicts.is_empty() { return :conflict }
  if not day.has_begun(now) { return :upcoming }
  if obstacles.is_empty() { :ready } else { :counting }
}

const changed = "This day has changed since you looked at it. Read it again before you decide."

// These words are the only sign that an earlier release reopened a day, so they have to stay.
const reopened = "reopened the day"

export mutation accept(_: Staff, edit db: State, edit tx: Tx, seen: Seen<Version>) {
  spec id = seen.value.day_id

  // A boss can accept a day just when they've seen its present version, and that's fit to accept.
  claim succeeds
    == (tx.role >= Role.boss.rank()
      and seen.value.is_present(old db)
      and may_be_accepted(old db, id, tx.now))

  // It accepts that day as it stood, in their name and with the shares that they saw, and changes
  // no other.
  claim if succeeds {
    db.days.row(id) is some(day)
      and (day.acceptance?.boss_id, day.acceptance?.at) == (some(tx.user_id), some(tx.now))
      and day.acceptance?.sizings == seen.value.sizings
      and (old db).days.row(id) == Day { ..day, acceptance: none }
      and db.days.differs_only_at((old db).days, id)
      and db.earlier_pay.differs_only_at((old db).earlier_pay, id)
      and identical(db, State {
        ..old db,
        days: db.days,
        history: db.history,
        share_changes: db.share_changes,
        earlier_pay: db.earlier_pay,
        comparisons: db.comparisons,
      })
  }

  // No day changes without getting a new revision.
  claim if succeeds {
    every any_id: Text { is_later_or_same(old db, db, any_id) }
  }

  // A reopened day's new entry lists what takes each shearer from their earlier pay to their new.
  claim if succeeds
      and (old db).is_valid()
      and opened((old db).earlier_pay.row(id)) is some(earlier) {
    any entry_id: Text {
      db.comparisons.differs_only_at((old db).comparisons, (id, entry_id))
        and opened(db.comparisons.row((id, entry_id))) is some(:changes(changes))
        and makes_up_pay(earlier, changes, old db, id)
    }
  }

  day_id = seen.value.day_id
  boss = access.writer(db, tx, day_id, :accept)
  seen.check_unchanged(version_of(db, boss), message: changed)
  check_fit(db, boss)

  comparison = compare_pay(db, boss)
  prove if db.is_valid() { db.is_valid_day(day_id) and boss.rates(db) is not none }
  acceptance = Acceptance(boss.id, tx.now, boss.sizings(db))
  waiting = shares.days_waiting_on(db, day_id)
  count_changes(edit db.share_changes, waiting)
  db.days.put(day_id, Day { ..boss.day, acceptance })
  db.earlier_pay.remove(day_id)
  entry_id = history.record(edit db, edit tx, day_id, "accepted the day")
  save_comparison(edit db.comparisons, (day_id, entry_id), comparison)
  prove revision_of(db, day_id) > revision_of(old db, day_id)
  prove tx.role >= Role.boss.rank()
}

// Returns none if the day has never been accepted.
fn compare_pay(db: State, boss: Viewer) -> Comparison? {
  proved require boss.is_current(db)
  claim if boss.earlier_pay(db) is some(earlier) and boss.rates(db) is not none {
    result is some(:changes(changes)) and makes_up_pay(earlier, changes, db, boss.day_id)
  }

  if boss.earlier_pay(db) is some(earlier) {
    return :changes(changes_between(earlier, pay.wages_of(db, boss)))
  }

  if boss.history_has(db, reopened) { :earlier_unknown } else { none }
}

fn save_comparison(
  edit rows: store.Table<(Text, Text), Private<Comparison>>,
  key: (Text, Text),
  comparison: Comparison?,
) {
  claim rows.differs_only_at(old rows, key)
  claim if comparison is none {
    identical(rows, old rows)
  } else {
    (old rows).row(key) is none and identical(opened(rows.row(key)), comparison)
  }

  if comparison is some(it) { rows.insert(key, Private(key.0, it)) }
}

spec fn may_be_accepted(db: State, day_id: Str, now: Moment) -> Bool {
  db.days.row(day_id) is some(day)
    and day.acceptance is none
    and day.has_begun(now)
    and is_fit(db, day_id, day)
}

spec fn is_fit(db: State, day_id: Str, day: Day) -> Bool {
  sheet = shares.working_of(db, day_id, day).sheet
  adds_up_by_itself(sheet)
    and shares.overruns_of(db, private_rows.read_as(day_id), sheet.cells).is_empty()
}

fn check_fit(db: State, boss: Viewer) {
  proved require boss.is_current(db) and boss.day.acceptance is none
  claim succeeds == is_fit(db, boss.day_id, boss.day)

  obstacles = boss.obstacles(db, boss.working(db).sheet)
  if obstacles.has_no_mobs { fail calls.invalid("This day has no mobs yet.") }
  if not obstacles.conflicts.is_empty() {
    fail calls.invalid("This day can't be accepted until its figures add up.")
  }

  if obstacles.blanks > 0 {
    fail calls.invalid("This day can't be accepted while a count is unknown.")
  }
}

export mutation reopen(_: Staff, edit db: State, edit tx: Tx, seen: Seen<Version>, reason: Note) {
  spec id = seen.value.day_id
  claim if succeeds { seen.value.is_present(old db) }

  // No day changes without getting a new revision.
  claim if succeeds {
    every any_id: Text { is_later_or_same(old db, db, any_id) }
  }

  // What's kept is what the day paid while it was accepted.
  claim if succeeds and (old db).is_valid() {
    opened(db.earlier_pay.row(id)) is some(kept) and is_days_pay(kept, old db, id)
  }

  day_id = seen.value.day_id
  boss = access.writer(db, tx, day_id, :reopen)
  seen.check_unchanged(version_of(db, boss), message: changed)
  check_no_share_rests_on(db, day_id)
  wages = pay.wages_of(db, boss)
  prove if db.is_valid() { db.is_valid_day(day_id) and boss.rates(db) is not none }
  prove if db.is_valid() { is_days_pay(wages, db, id) }
  db.earlier_pay.put(day_id, Private(day_id, wages))
  waiting = shares.days_waiting_on(db, day_id)
  count_changes(edit db.share_changes, waiting)
  db.days.put(day_id, Day { ..boss.day, acceptance: none })
  history.record(edit db, edit tx, day_id, reopened, [reason])
}

fn count_changes(edit counts: store.Table<Text, Int>, day_ids: [Text]) {
  for id in day_ids { counts.put(id, (counts.get(id) else 0) + 1) }
}

fn check_no_share_rests_on(db: State, day_id: Str) {
  // One of these may have a share that rests on another, so the last to be accepted comes first.
  first = shares.days_resting_on(db, day_id)
      .max_by(day => day.acceptance?.at else panic("only an accepted day keeps a share"))
    else return
  date = zone.format("%A, %B %-d, %Y", first.date.start_of_day())
  fail calls.invalid(
    "Reopen {date}, at {first.farm} first. Its share of a mob was worked out from this day's counts."
  )
}
