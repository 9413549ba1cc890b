// A day's history, which has every change that was made to it, and the notes that people leave.
import server/backend { Tx, User }
import server/private_rows
import server/private_rows { Private }
import ../share/wages { Amount, cents_listed }
import ./access
import ./access { Viewer }
import ./account
import ./owed { may_see_pay }
import ./saved_figures { opened }
import ./state { Entry, State }

pub type Note = Text
  where not it.is_blank() and it.char_count() <= 500, "Write something, in up to 500 characters."

// Everyone on the day can read this, so `details` mustn't have a rate or any pay in it. Returns the
// entry's id.
pub fn record(
  edit db: State,
  edit tx: Tx,
  day_id: Str,
  action: Str,
  details: List<Text> = [],
) -> ignorable Text {
  claim (tx.user_id, tx.role, tx.now) == old (tx.user_id, tx.role, tx.now)
  claim every key: (Text, Text) {
    identical(db.history.row(key), (old db).history.row(key))
      or ((old db).history.row(key) is none
        and db.history.row(key) is some(stored)
        and stored.read(private_rows.read_as(key.0)) is some(added)
        and (added.author_id, added.at) == (tx.user_id, tx.now))
  }

  entry = Entry { at: tx.now, author_id: tx.user_id, action, details }
  id = tx.new_id()
  db.history.insert((day_id, id), Private(day_id, entry))
  access.check_daily_limit(db, tx)
  id
}

export mutation add_note(edit db: State, edit tx: Tx, day_id: Text, note: Note) {
  _ = access.writer(db, tx, day_id, :leave_note)
  record(edit db, edit tx, day_id, "left a note", [note])
}

pub data ShownChange {
  key shearer_id: Text,
  shearer: Text,
  now: Amount,
  was: Amount,
  difference: Amount,
}

pub type ShownPay = changes(List<ShownChange>) | earlier_unknown

// Only an entry that accepted the day again has `pay`, and never for the farmer.
pub data ShownEntry {
  key id: Text,
  at: Moment,
  author: Text,
  action: Text,
  details: List<Text>,
  pay: ShownPay?,
}

pub data Recent { entries: List<ShownEntry>, has_more: Bool }

pub type Limit = Int where it >= 1

// The newest come first.
export query recent(user: User, db: State, day_id: Text, limit: Limit) -> Recent {
  claim succeeds == access.has_part_in(db, user.id, user.role, day_id)

  // Only the day's crew hear of its pay, and only a boss of someone else's.
  claim if succeeds {
    every entry in result.entries {
      (entry.pay is none or access.is_in_crew(db, user.id, user.role, day_id))
        and if entry.pay is some(:changes(changes)) {
          every change in changes { may_see_pay(user.id, user.role, change.shearer_id) }
        }
    }
  }

  viewer = access.viewer(db, user, day_id)
  entries = viewer.latest_entries(db, limit).map(((id, entry)) => ShownEntry {
    id,
    at: entry.at,
    author: account.name_of(db, entry.author_id),
    action: entry.action,
    details: entry.details,
    pay: shown_pay(db, viewer, id),
  })

  Recent { entries, has_more: db.history.count_under(day_id) > limit }
}

fn shown_pay(db: State, viewer: Viewer, entry_id: Str) -> ShownPay? {
  claim viewer.is_crew() or result is none

  // They're sent the whole of each saved difference that they may see.
  claim if viewer.is_crew()
      and opened(db.comparisons.row((viewer.day_id, entry_id))) is some(:changes(saved)) {
    result is some(:changes(sent)) and every id: Text {
      if viewer.may_see_pay_of(id) {
        sent.sum(it => if it.shearer_id == id { it.difference.dollars.units } else { 0 })
          == cents_listed(saved, id)
      }
    }
  }

  :changes(changes) = try viewer.comparison(db, entry_id) else return :earlier_unknown
  :changes(changes.map(change => ShownChange {
    shearer_id: change.shearer_id,

    // Someone whose invitation was withdrawn has no name now.
    shearer: db.names.get(change.shearer_id) else change.name,
    now: change.now,
    was: change.was,
    difference: change.difference(),
  }))
}
