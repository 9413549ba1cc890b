// What the server saves. Rows are held in memory, and each change is synced to a log on disk before
// the reply is sent. rules.stet has the rules that every change has to follow.
part invariants
part rules

import time
import unicode
import server/members
import server/members { Members }
import server/private_rows
import server/private_rows { Private }
import server/saved_state
import server/saved_state { Tx }
import server/store
import ../share/checking { adds_up_by_itself }
import ../share/rates { Kind, Rates }
import ../share/sheet { Count }
import ../share/sizing { Sizing }
import ../share/wages { Comparison, Wage }
import ./day_sheet
import ./links
import ./revisions
import ./roles { Role }
import ./saved_figures { has_count, has_total, opened }
import ./shares

// A form shows the message that follows each `where`.
pub type UserName = Text
  where not it.is_blank() and it.char_count() <= 60, "Enter a name of up to 60 characters."

pub data NameIndexes { name_key: store.Index<Text> }

// This isn't unique. A stranger may join under any name, and older data may have one twice.
pub NameIndexes is store.Indexes<Text, UserName> {
  fn add_keys(edit self, _id: Text, name: UserName) { @name_key.add(unicode.name_key(name)) }
}

pub type FarmName = Text
  where not it.is_blank() and it.char_count() <= 60, "Name the farm, in up to 60 characters."

pub type MobName = Text
  where not it.is_blank() and it.char_count() <= 40, "Name the mob, in up to 40 characters."

// One day's shearing at one farm. `shearers` has the account ids of those who have a stand.
pub data Day {
  date: time.Date,
  farm: FarmName,
  farmer_id: Text,
  shearers: List<Text>,
  acceptance: Acceptance? = none,
}

// Other modules can only make one with `new`, and main.stet says who may call that.
pub type Acceptance {
  pub readonly boss_id: Text,
  pub readonly at: Moment,

  // All that the sheet took from other days, so that nothing done on those can change it now.
  pub readonly sizings: List<Sizing> = [],
}

pub Acceptance is store.Row

pub fn Acceptance.new(boss_id: Str, at: Moment, sizings: List<Sizing> = []) -> Acceptance {
  Acceptance { boss_id, at, sizings }
}

// The server doesn't know the shed's time zone, so this goes by the first zone to reach the date.
pub fn Day.has_begun(self, now: Moment) -> Bool { @date <= time.date(now + 14h) }

pub data DayIndexes { person: store.Index<Text>, place: store.Index<(time.Date, Text)> }

pub DayIndexes is store.Indexes<Text, Day> {
  fn add_keys(edit self, _id: Text, day: Day) {
    claim every id: Text {
      @person.has(id) == ((old @person).has(id) or id == day.farmer_id or day.shearers.has(id))
    }

    @place.add_unique(day.place())
    @person.add(day.farmer_id)
    for shearer_id in day.shearers { @person.add(shearer_id) }
  }
}

// A farm has one sheet for each date, so that a day's work isn't paid twice.
pub fn Day.place(self) -> (time.Date, Text) { (@date, unicode.name_key(@farm)) }

// What the crew is paid for a day. It's kept apart from the Day, which the farmer sees.
pub data Terms { rates: Rates }

// The id of a mob's day, and then its own.
pub type MobKey = (Text, Text)

// A separate group of sheep, on one day. `carries_on` is the same group on its previous day.
pub data Mob { name: MobName, kind: Kind, carries_on: MobKey? = none }

pub data MobIndexes { earlier: store.Index<MobKey> }

pub MobIndexes is store.Indexes<MobKey, Mob> {
  fn add_keys(edit self, _key: MobKey, mob: Mob) {
    if mob.carries_on is some(earlier) { @earlier.add_unique(earlier) }
  }
}

// What one shearer has handed in for a day. `counts` is by mob id, and leaves out their blanks.
// Worked-out counts are never saved, so they can't get mixed up with these.
pub data Card { counts: Map<Text, Count> = Map(), total: Count? = none }

pub data CardIndexes { mob: store.Index<Text>, day_with_total: store.Index<Text> }

pub CardIndexes is store.Indexes<(Text, Text), Private<Card>> {
  fn add_keys(edit self, key: (Text, Text), stored: Private<Card>) {
    claim every id: Text {
      @mob.has(id) == ((old @mob).has(id) or has_count(stored, id))
    }

    claim every id: Text {
      @day_with_total.has(id)
        == ((old @day_with_total).has(id) or (id == key.0 and has_total(stored)))
    }

    for mob_id in stored.read_for_index(@mob).counts.keys() { @mob.add(mob_id) }
    if stored.read_for_index(@day_with_total).total is not none { @day_with_total.add(key.0) }
  }
}

// One thing that someone did to a day. `action` follows their name, as in "added a mob".
pub data Entry { at: Moment, author_id: Text, action: Text, details: List<Text> }

pub data EntryIndexes { author_and_date: store.Index<(Text, time.Date)> }

pub EntryIndexes is store.Indexes<(Text, Text), Private<Entry>> {
  fn add_keys(edit self, _key: (Text, Text), stored: Private<Entry>) {
    claim every key: (Text, time.Date) {
      @author_and_date.has(key)
        == ((old @author_and_date).has(key)
          or (opened(stored) is some(entry) and key == (entry.author_id, time.date(entry.at))))
    }

    entry = stored.read_for_index(@author_and_date)
    @author_and_date.add((entry.author_id, time.date(entry.at)))
  }
}

// How many entries anyone but a boss may add on one date, in UTC. Entries are never freed, so with
// no limit one account could fill the server. A farmer who adds, corrects and sizes each mob of a
// full sheet one at a time makes 120.
pub const max_daily_entries = 1000

// A private row is owned by its day, and is opened in access.stet for those who are on that day.
pub type State {
  // By account id. Show these to others, and not email addresses.
  pub names: store.Table<Text, UserName, store.InMemory, NameIndexes> = store.Table(),
  pub days: store.Table<Text, Day, store.InMemory, DayIndexes> = store.Table(),    // by id
  pub terms: store.Table<Text, Private<Terms>> = store.Table(),                    // by day
  pub mobs: store.Table<MobKey, Mob, store.InMemory, MobIndexes> = store.Table(),  // by day and id
  pub sizes: store.Table<(Text, Text), Private<Count>> = store.Table(),            // by day and mob

  // By day and id.
  pub history: store.Table<(Text, Text), Private<Entry>, store.InMemory, EntryIndexes> =
    store.Table(),

  // By day and shearer.
  pub cards: store.Table<(Text, Text), Private<Card>, store.InMemory, CardIndexes> = store.Table(),

  // By day: how often another day's being accepted or reopened has given it a share, or taken one
  // away. That can't go in its history, where its shearers would see who did it and when.
  pub share_changes: store.Table<Text, Int> = store.Table(),

  // By day: what it paid when it was last accepted. Only a reopened day has this, since an accepted
  // one can still be worked out from its rows.
  pub earlier_pay: store.Table<Text, Private<List<Wage>>> = store.Table(),

  // How the pay changed, under the key of each entry that accepted a day again. It's kept apart
  // from the Entry, which everyone on the day sees.
  pub comparisons: store.Table<(Text, Text), Private<Comparison>> = store.Table(),
}

pub State is store.Tables

pub fn State.is_open(self, day_id: Str) -> Bool { @days.get(day_id)?.acceptance is none }

fn State.is_shearer(self, day_id: Str, user_id: Str) -> Bool {
  @days.get(day_id) is some(day) and day.shearers.has(user_id)
}

fn State.is_farmer(self, day_id: Str, user_id: Str) -> Bool {
  @days.get(day_id) is some(day) and day.farmer_id == user_id
}

// Whether they're the farmer or a shearer of any day.
pub fn State.is_on_a_sheet(self, id: Str) -> Bool { @days.count_by(it => it.person, id) > 0 }

// Whether their name is kept from everyone else. Being invited or disabled makes no difference.
pub fn State.holds_name(self, accounts: Members, id: Str) -> Bool {
  claim result
    == (has_role(accounts, id) or any day_id: Text {
      @days.row(day_id) is some(day) and (day.farmer_id == id or day.shearers.has(id))
    })

  has_role(accounts, id) or @is_on_a_sheet(id)
}

fn has_role(accounts: Members, id: Str) -> Bool {
  accounts.get(id) is some(member) and member.role > Role.waiting.rank()
}

// Whether anyone but `asker_id` holds this name.
pub fn State.is_name_taken(self, accounts: Members, name: Str, asker_id: Str) -> Bool {
  claim result == any id: Text {
    id != asker_id
      and @holds_name(accounts, id)
      and @names.row(id) is some(theirs)
      and is_same_name(theirs, name)
  }

  namesakes = @names.all_with_key(it => it.name_key, unicode.name_key(name)).keys()
  namesakes.any(id => id != asker_id and @holds_name(accounts, id))
}

pub fn State.has_taken_name(self, accounts: Members, id: Str) -> Bool {
  @names.get(id) is some(name) and @is_name_taken(accounts, name, id)
}

pub fn is_same_name(one: Str, other: Str) -> Bool {
  unicode.name_key(one) == unicode.name_key(other)
}

// They're in the order that the mobs were added.
pub fn State.mob_ids(self, day_id: Str) -> List<Text> {
  claim every id: Text { result.has(id) == (@mobs.row((day_id, id)) is not none) }
  claim result.all_distinct(id => id) and result.strictly_sorted((a, b) => a < b)

  @mobs.all().under(day_id).keys().map(key => copy key.1)
}

pub fn State.has_figures(self, day_id: Str) -> Bool {
  @cards.count_under(day_id) > 0 or @sizes.count_under(day_id) > 0
}

// Whether any shearer has handed in a count for this mob, even if it's 0.
pub fn State.is_counted(self, mob_id: Str) -> Bool {
  claim result == any key: (Text, Text) { has_count(@cards.row(key), mob_id) }

  @cards.count_by(it => it.mob, mob_id) > 0
}

// Whether any shearer has handed in a total for this day, even if it's 0.
pub fn State.has_day_total(self, day_id: Str) -> Bool {
  claim result == any key: (Text, Text) { key.0 == day_id and has_total(@cards.row(key)) }

  @cards.count_by(it => it.day_with_total, day_id) > 0
}

// Whether any shearer's figures have a say in this mob's counts. A day total covers every mob,
// since any of its counts may be worked out from it. What's worked out just now is no guide, since
// the farmer could turn that back into a blank by clearing a size.
pub fn State.is_in_a_tally(self, day_id: Str, mob_id: Str) -> Bool {
  claim result == any key: (Text, Text) {
    has_count(@cards.row(key), mob_id) or (key.0 == day_id and has_total(@cards.row(key)))
  }

  @is_counted(mob_id) or @has_day_total(day_id)
}

// How many entries someone has added on this date, to the history of any day.
pub fn State.entries_by(self, user_id: Str, date: time.Date) -> Int {
  @history.count_by(it => it.author_and_date, (user_id, date))
}

pub const database = saved_state.Database<State>.new()

// Users sign in with an email address that they've shown is theirs. Their session is in a cookie.
pub const store_options: saved_state.Options = saved_state.Options {
  members: members.Options {
    token_transport: :cookie,
    names: :confirmed_emails,
    top_role: Role.boss.rank(),  // so that a boss who leaves can be removed by another
  },
}
