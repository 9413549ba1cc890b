// How a boss sets up a day: where and when it is, who is shearing, and at what rates.
import calls { Edit, Seen }
import time
import server/backend { Staff, Tx }
import server/private_rows { Private }
import ../share/rates { Rates }
import ./acceptance
import ./acceptance { Version }
import ./access
import ./access { Viewer }
import ./account
import ./history
import ./links
import ./roles { Role }
import ./saved_figures { opened }
import ./state { Day, FarmName, State, Terms }

pub data Setup {
  date: time.Date,
  farm: FarmName,
  farmer_id: Text,
  shearers: List<Text>,
  rates: Rates,
}

fn setup_of(db: State, boss: Viewer) -> Setup {
  Day { date, farm, farmer_id, shearers, .. } = boss.day
  rates = boss.rates(db) else panic("a boss sees every day's rates")
  Setup { date, farm, farmer_id, shearers, rates }
}

export query of_day(staff: Staff, db: State, day_id: Text) -> Setup {
  setup_of(db, access.viewer_for(db, staff.id, staff.role, day_id))
}

// A new day is usually much like the last one that was set up.
export query latest(staff: Staff, db: State) -> Setup? {
  newest = db.days.all().reversed().limit(1).keys()
  setup_of(db, access.viewer_for(db, staff.id, staff.role, try newest.first()))
}

export mutation create(_: Staff, edit db: State, edit tx: Tx, setup: Setup) -> Text {
  claim if succeeds { opened(db.terms.row(result))?.rates == setup.rates }

  day_id = tx.new_id()
  day = without_rates(setup)
  check_people(tx, day, none)
  check_place(db, day_id, day)
  db.days.insert(day_id, day)
  db.terms.insert(day_id, Private(day_id, Terms { rates: setup.rates }))
  history.record(edit db, edit tx, day_id, "set up the day")
  day_id
}

export mutation update(
  _: Staff,
  edit db: State,
  edit tx: Tx,
  day_id: Text,
  change: Edit<Setup>,
) -> Setup {
  // This knows the rates, so it leaves the history to a function that doesn't.
  claim never uses history.record except [change_day]

  // The day is paid at the rates that the boss typed.
  claim if succeeds { opened(db.terms.row(day_id))?.rates == result.rates }
  claim if succeeds {
    any was: Setup { change.over(was) returns typed and typed == result }
  }

  boss = access.writer(db, tx, day_id, :set_up)
  saved = setup_of(db, boss)
  setup = change.over(saved)
  if setup == saved { return setup }

  change_day(edit db, edit tx, boss, without_rates(setup), setup.rates != saved.rates)
  db.terms.put(day_id, Private(day_id, Terms { rates: setup.rates }))
  setup
}

// The farmer reads all that this saves, so it isn't told the rates. It's inline so that the rules'
// proofs can follow it.
pub inline fn change_day(edit db: State, edit tx: Tx, boss: Viewer, day: Day, has_new_rates: Bool) {
  check_people(tx, day, boss.day)
  check_figures_stay(db, boss, day)
  check_links_stay(db, boss.day_id, day)
  check_place(db, boss.day_id, day)
  var details = differences(db, boss.day, day)
  if has_new_rates { details.push("New rates") }
  db.days.put(boss.day_id, day)
  history.record(edit db, edit tx, boss.day_id, "changed the set-up", details)
}

// This is for a day that was rained off, or set up by mistake.
export mutation delete(_: Staff, edit db: State, edit tx: Tx, seen: Seen<Version>) {
  day_id = seen.value.day_id
  boss = access.writer(db, tx, day_id, :set_up)
  if db.has_figures(day_id) {
    fail calls.invalid("This day has figures. Whoever entered them has to clear them first.")
  }

  if links.count_carried_on(db, day_id) > 0 {
    fail calls.invalid("A mob is carried on from this day. Undo that link first.")
  }

  seen.check_unchanged(acceptance.version_of(db, boss))
  db.days.remove(day_id)
  db.terms.remove(day_id)
  db.share_changes.remove(day_id)
  db.earlier_pay.remove(day_id)
  _ = db.mobs.remove_range(:under(day_id))
  _ = db.history.remove_range(:under(day_id))
  _ = db.comparisons.remove_range(:under(day_id))
}

fn differences(db: State, was: Day, now: Day) -> List<Text> {
  var found = List<Text>()
  if now.date != was.date { found.push("Date: {now.date}, was {was.date}") }
  if now.farm != was.farm { found.push("Farm: {now.farm}, was {was.farm}") }
  if now.farmer_id != was.farmer_id {
    found.push("Farmer: {names(db, [now.farmer_id])}, was {names(db, [was.farmer_id])}")
  }

  if now.shearers != was.shearers {
    found.push("Shearers: {names(db, now.shearers)}, was {names(db, was.shearers)}")
  }

  found
}

fn names(db: State, ids: [Text]) -> Text { ids.map(id => account.name_of(db, id)).join(", ") }

fn without_rates(setup: Setup) -> Day {
  Setup { date, farm, farmer_id, shearers, .. } = setup
  Day { date, farm, farmer_id, shearers }
}

fn check_place(db: State, day_id: Str, day: Day) {
  if db.days.find(it => it.place, day.place()) is some((other_id, _)) and other_id != day_id {
    fail calls.invalid("That farm already has a sheet for that date.", field: "date")
  }
}

// Someone who is on the day already may stay, even if they've since left the crew.
fn check_people(tx: Tx, day: Day, saved: Day?) {
  claim if succeeds {
    every id in day.shearers {
      id != day.farmer_id and day.shearers.count(it => it == id) == 1
    }
  }

  if day.farmer_id != saved?.farmer_id and role_of(tx, day.farmer_id) != :farmer {
    fail calls.invalid("Choose one of the farmers.", field: "farmer_id")
  }

  if day.shearers.is_empty() {
    fail calls.invalid("Choose at least one shearer.", field: "shearers")
  }

  if Set.of(day.shearers).size < day.shearers.size or day.shearers.has(day.farmer_id) {
    fail calls.invalid("Nobody can be on a day twice.", field: "shearers")
  }

  for id in day.shearers {
    is_staying = saved is some(was) and was.shearers.has(id)
    if not is_staying and role_of(tx, id) is not (:shearer | :boss) {
      fail calls.invalid("One of those people is no longer in the crew.", field: "shearers")
    }
  }
}

fn check_figures_stay(db: State, boss: Viewer, day: Day) {
  for id in boss.day.shearers {
    if db.cards.has((boss.day_id, id)) and not day.shearers.has(id) {
      name = account.name_of(db, id)
      fail calls.invalid("{name} has handed in a tally, so has to stay.", field: "shearers")
    }
  }

  if db.sizes.count_under(boss.day_id) > 0 and day.farmer_id != boss.day.farmer_id {
    name = account.name_of(db, boss.day.farmer_id)
    fail calls.invalid("{name} has entered mob sizes, so has to stay.", field: "farmer_id")
  }
}

fn check_links_stay(db: State, day_id: Str, day: Day) {
  mob_ids = db.mob_ids(day_id)
  earlier = mob_ids.filter_map(id => db.days.get((try links.earlier(db, (day_id, id))).0))
  later = mob_ids.filter_map(id => db.days.get((try links.later(db, (day_id, id))).0))
  if earlier.any(other => other.date >= day.date) or later.any(other => other.date <= day.date) {
    fail calls.invalid(
      "A mob links this day to another, so they have to keep their order until that's undone.",
      field: "date",
    )
  }

  if (earlier + later).any(other => other.farmer_id != day.farmer_id) {
    fail calls.invalid(
      "A mob links this day to another, so they have to keep their farmer until that's undone.",
      field: "farmer_id",
    )
  }
}

fn role_of(tx: Tx, id: Str) -> Role {
  member = tx.members.get(id) else return :waiting
  if member.disabled { :waiting } else { roles.with_rank(member.role) }
}
