// The figures that people hand in: each shearer's tally, and the farmer's mob sizes. Neither
// mutation is told whose figures to change, so each can only change its caller's.
import calls { Edit }
import server/backend { Tx }
import server/private_rows { Private }
import ../share/sheet { Count }
import ./access
import ./access { Viewer }
import ./state { Card, State }

// A number of sheep for one mob, or none if it's blank.
pub data MobFigure { key mob_id: Text, sheep: Count? }

pub data Tally { counts: List<MobFigure>, total: Count? }

// The viewer's own tally, with a line for every mob.
pub fn tally_of(db: State, viewer: Viewer) -> Tally {
  card = viewer.own_card(db)
  counts = db.mob_ids(viewer.day_id).map(id => MobFigure { mob_id: id, sheep: card.counts.get(id) })
  Tally { counts, total: card.total }
}

pub fn sizes_of(db: State, viewer: Viewer) -> List<MobFigure> {
  db.mob_ids(viewer.day_id).map(id => MobFigure { mob_id: id, sheep: viewer.mob_size(db, id) })
}

export mutation hand_in(edit db: State, edit tx: Tx, day_id: Text, change: Edit<Tally>) -> Tally {
  shearer = access.writer(db, tx, day_id, :hand_in)
  tally = change.over(tally_of(db, shearer))
  check_mobs(db, day_id, tally.counts)

  var card = Card { total: tally.total }
  for line in tally.counts {
    if line.sheep is some(sheep) { card.counts[line.mob_id] = sheep }
  }

  // A shearer who clears everything can be taken off the day again.
  key = (day_id, shearer.id)
  if card == Card {} { db.cards.remove(key) } else { db.cards.put(key, Private(day_id, card)) }
  tally
}

export mutation set_sizes(
  edit db: State,
  edit tx: Tx,
  day_id: Text,
  change: Edit<List<MobFigure>>,
) -> List<MobFigure> {
  farmer = access.writer(db, tx, day_id, :size_mobs)
  sizes = change.over(sizes_of(db, farmer))
  check_mobs(db, day_id, sizes)
  for size in sizes {
    match size.sheep {
      some(sheep) => db.sizes.put((day_id, size.mob_id), Private(day_id, sheep))
      none => db.sizes.remove((day_id, size.mob_id))
    }
  }

  sizes
}

// The page sends one line for each mob, but anyone can send anything.
fn check_mobs(db: State, day_id: Str, lines: [MobFigure]) {
  if lines.map(line => copy line.mob_id) != db.mob_ids(day_id) {
    fail calls.invalid("Those aren't this day's mobs. Reload the page, and try again.")
  }
}
