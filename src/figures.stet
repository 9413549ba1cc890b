// The figures that people hand in: each shearer's tally, and the farmer's mob sizes. Neither
// mutation is told whose figures to change, so each can only change its caller's.
import calls { Edit }
import server/backend { Tx }
import server/private_rows { Private }
import server/store
import ../share/sheet { Count }
import ./access
import ./access { Viewer }
import ./history
import ./links
import ./mobs
import ./mobs { Label }
import ./saved_figures { opened, saved_count, saved_total }
import ./state { Card, State }

// A number of sheep for one mob, or none if it's blank. It has the mob's name and kind, so that a
// form that was filled in before those changed is out of date, and isn't saved. A size covers all
// of a mob's days, so for the same reason it has the mob's id on each of the others, in `linked`.
pub data MobFigure { key mob_id: Text, mob: Label, sheep: Count?, linked: List<Text> = [] }

pub data Tally { counts: List<MobFigure>, total: Count? }

// The viewer's own tally, with a line for every mob.
pub fn tally_of(db: State, viewer: Viewer) -> Tally {
  card = viewer.own_card(db)
  Tally { counts: for_each_mob(db, viewer.day_id, id => card.counts.get(id)), total: card.total }
}

pub fn sizes_of(db: State, viewer: Viewer) -> List<MobFigure> {
  for_each_mob(db, viewer.day_id, id => viewer.mob_size(db, id)).map(line => {
    MobFigure { ..line, linked: viewer.other_days_of(db, line.mob_id).map(key => copy key.1) }
  })
}

fn for_each_mob(db: State, day_id: Str, figure: fn(Str) -> Count?) -> List<MobFigure> {
  db.mob_ids(day_id)
    .map(id => MobFigure { mob_id: id, mob: label_of(db, day_id, id), sheep: figure(id) })
}

fn label_of(db: State, day_id: Str, mob_id: Str) -> Label {
  mobs.label_of(db.mobs.get((day_id, mob_id)) else panic("the mob is on this day"))
}

export mutation hand_in(edit db: State, edit tx: Tx, day_id: Text, change: Edit<Tally>) -> Tally {
  // What's saved is just what the shearer typed, with each 0 and each blank.
  claim if succeeds {
    any was: Tally { change.over(was) returns typed and typed == result }
  }

  claim if succeeds {
    saved_total(db, day_id, :shearer(tx.user_id)) == result.total and every line in result.counts {
      saved_count(db, day_id, tx.user_id, line.mob_id) == line.sheep
    }
  }

  claim if succeeds { are_for_saved_mobs(result.counts, db, day_id) }

  shearer = access.writer(db, tx, day_id, :hand_in)
  saved = tally_of(db, shearer)
  tally = change.over(saved)
  if tally == saved { return tally }
  check_mobs(db, day_id, saved.counts, tally.counts)

  // A shearer who clears everything can be taken off the day again.
  key = (day_id, shearer.id)
  card = card_for(tally)
  prove every mob_id in card.counts.keys() { db.mobs.has((day_id, mob_id)) }
  prove every mob_id: Text {
    if card.counts.has(mob_id) { db.mobs.row((day_id, mob_id)) is not none }
  }

  if card == Card {} { db.cards.remove(key) } else { db.cards.put(key, Private(day_id, card)) }
  prove db.is_valid_card(key)

  var details = differences(saved.counts, tally.counts)
  if tally.total != saved.total {
    details.push(difference("Day total", saved.total, tally.total))
  }

  history.record(edit db, edit tx, day_id, "handed in figures", details)
  tally
}

fn card_for(tally: Tally) -> Card {
  proved require tally.counts.all_distinct(line => line.mob_id)
  claim result.total == tally.total
  claim every line in tally.counts { result.counts.get(line.mob_id) == line.sheep }
  claim every mob_id, count in result.counts {
    any line in tally.counts { line.mob_id == mob_id and line.sheep == count }
  }

  var card = Card { total: tally.total }
  for line in tally.counts {
    if line.sheep is some(sheep) { card.counts[line.mob_id] = sheep }
  }

  card
}

export mutation set_sizes(
  edit db: State,
  edit tx: Tx,
  day_id: Text,
  change: Edit<List<MobFigure>>,
) -> List<MobFigure> {
  claim if succeeds {
    any was: List<MobFigure> { change.over(was) returns typed and typed == result }
  }

  claim if succeeds {
    every line in result { saved_total(db, day_id, :mob(line.mob_id)) == line.sheep }
  }

  claim if succeeds { are_for_saved_mobs(result, db, day_id) }

  farmer = access.writer(db, tx, day_id, :size_mobs)
  saved = sizes_of(db, farmer)
  sizes = change.over(saved)
  if sizes == saved { return sizes }
  check_mobs(db, day_id, saved, sizes)
  if sizes.any(line => line.sheep is not none and links.is_carried_on(db, (day_id, line.mob_id))) {
    fail calls.invalid("That mob carries on. Enter the whole mob's size on its last day.")
  }

  save_sizes(edit db.sizes, day_id, sizes)
  details = differences(saved, sizes)
  history.record(edit db, edit tx, day_id, "entered mob sizes", details)
  sizes
}

fn save_sizes(
  edit saved: store.Table<(Text, Text), Private<Count>>,
  day_id: Str,
  sizes: [MobFigure],
) {
  proved require sizes.all_distinct(size => size.mob_id)
  claim every size in sizes { opened(saved.row((day_id, size.mob_id))) == size.sheep }
  claim every key: (Text, Text) { key.0 == day_id or saved.row(key) == (old saved).row(key) }

  for size in sizes {
    match size.sheep {
      some(sheep) => saved.put((day_id, size.mob_id), Private(day_id, sheep))
      none => saved.remove((day_id, size.mob_id))
    }
  }
}

// The page sends one line for each mob, but anyone can send anything.
fn check_mobs(db: State, day_id: Str, saved: [MobFigure], lines: [MobFigure]) {
  claim if succeeds { lines.all_distinct(line => line.mob_id) }
  claim if succeeds { are_for_saved_mobs(lines, db, day_id) }

  if lines.map(line => copy line.mob_id) != db.mob_ids(day_id)
      or lines.any(line => line.mob != label_of(db, day_id, line.mob_id))
      or lines.map(line => copy line.linked) != saved.map(line => copy line.linked) {
    fail calls.invalid("Those aren't this day's mobs. Reload the page, and try again.")
  }
}

// Each figure's mob has the name and the kind that the form had for it.
spec fn are_for_saved_mobs(lines: [MobFigure], db: State, day_id: Str) -> Bool {
  every line in lines {
    db.mobs.row((day_id, line.mob_id)) is some(mob)
      and (mob.name, mob.kind) == (line.mob.name, line.mob.kind)
  }
}

// Both lists have a line for each mob, in the same order.
fn differences(was: [MobFigure], now: [MobFigure]) -> List<Text> {
  var found = List<Text>()
  for i, line in now {
    if line != was[i] {
      found.push(difference(line.mob.name, was[i].sheep, line.sheep))
    }
  }

  found
}

fn difference(label: Str, was: Count?, now: Count?) -> Text {
  var text: Text = if now is some(sheep) { "{label}: {sheep}" } else { "{label}: blank" }
  if was is some(sheep) { text.add(", was {sheep}") }
  text
}
