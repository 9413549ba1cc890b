// A day's history, which has every change that was made to it, and the notes that people leave.
import server/backend { Tx, User }
import server/private_rows
import server/private_rows { Private }
import ./access
import ./account
import ./state { Entry, State }

pub type Note = Text
  where not it.is_blank() and it.char_count() <= 500, "Write something, in up to 500 characters."

// Everyone on the day can read this, so `details` mustn't have a rate in it.
pub fn record(edit db: State, edit tx: Tx, day_id: Str, action: Str, details: List<Text> = []) {
  claim (tx.user_id, tx.role, tx.now) == old (tx.user_id, tx.role, tx.now)
  claim every key: (Text, Text) {
    identical(db.history.row(key), (old db).history.row(key))
      or ((old db).history.row(key) is none
        and db.history.row(key) is some(stored)
        and stored.read(private_rows.read_as(key.0)) is some(added)
        and (added.author_id, added.at) == (tx.user_id, tx.now))
  }

  entry = Entry { at: tx.now, author_id: tx.user_id, action, details }
  db.history.insert((day_id, tx.new_id()), Private(day_id, entry))
  access.check_daily_limit(db, tx)
}

export mutation add_note(edit db: State, edit tx: Tx, day_id: Text, note: Note) {
  _ = access.writer(db, tx, day_id, :leave_note)
  record(edit db, edit tx, day_id, "left a note", [note])
}

pub data ShownEntry { key id: Text, at: Moment, author: Text, action: Text, details: List<Text> }

pub data Recent { entries: List<ShownEntry>, has_more: Bool }

pub type Limit = Int where it >= 1

// The newest come first.
export query recent(user: User, db: State, day_id: Text, limit: Limit) -> Recent {
  claim succeeds == access.has_part_in(db, user.id, user.role, day_id)

  viewer = access.viewer(db, user, day_id)
  entries = viewer.latest_entries(db, limit).map(((id, entry)) => ShownEntry {
    id,
    at: entry.at,
    author: account.name_of(db, entry.author_id),
    action: entry.action,
    details: entry.details,
  })

  Recent { entries, has_more: db.history.count_under(day_id) > limit }
}
