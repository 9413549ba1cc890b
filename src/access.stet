// Who may see and do what. Queries and mutations get their rows from these functions, and don't
// test the caller themselves.
import calls
import calls { CallError }
import time
import server/backend { Tx, User }
import server/private_rows { Reader }
import ../share/obstacles
import ../share/obstacles { Obstacles }
import ../share/rates { Rates }
import ../share/sheet { Count, Sheet }
import ../share/sizing { Overrun, Sizing }
import ../share/wages { Comparison, Wage }
import ../share/working { Working }
import ./day_sheet
import ./links
import ./roles { Role }
import ./shares
import ./state { Card, Day, Entry, max_daily_entries, MobKey, State }

// Someone who has a part in one day. Only this module can make one, so no export can skip the
// check, and only it holds the Reader that opens the day's private rows.
pub check Viewer {
  pub readonly id: Text,
  pub readonly day_id: Text,
  pub readonly day: Day,
  is_boss: Bool,
  reader: Reader,
}

// A stranger gets the same answer whether or not the day exists.
pub fn viewer_for(db: State, user_id: Str, rank: Int, day_id: Str) -> Viewer {
  claim succeeds == has_part_in(db, user_id, rank, day_id)
  claim if succeeds {
    result.day_id == day_id and result.stands_for(db, user_id, rank)
  }

  is_boss = rank >= Role.boss.rank()
  if db.days.get(day_id) is some(day) and rank > Role.waiting.rank() {
    if is_boss or day.farmer_id == user_id or day.shearers.has(user_id) {
      return Viewer { id: user_id, day_id, day, is_boss, reader: private_rows.read_as(day_id) }
    }
  }

  fail calls.not_found("That day has been deleted, or you aren't on it.")
}

pub spec fn has_part_in(db: State, user_id: Str, rank: Int, day_id: Str) -> Bool {
  db.days.row(day_id) is some(day)
    and (rank >= Role.boss.rank()
      or (rank > Role.waiting.rank() and (day.farmer_id == user_id or day.shearers.has(user_id))))
}

pub spec fn is_in_crew(db: State, user_id: Str, rank: Int, day_id: Str) -> Bool {
  db.days.row(day_id) is some(day)
    and (rank >= Role.boss.rank() or (rank > Role.waiting.rank() and day.shearers.has(user_id)))
}

// The viewer is that user, on a day that they have a part in, as it's saved now.
pub spec fn Viewer.stands_for(self, db: State, user_id: Str, rank: Int) -> Bool {
  has_part_in(db, user_id, rank, @day_id)
    and @id == user_id
    and @is_boss == (rank >= Role.boss.rank())
    and @is_current(db)
}

pub spec fn Viewer.is_current(self, db: State) -> Bool {
  db.days.row(@day_id) == @day and @reader.owner == @day_id
}

// For a query.
pub fn viewer(db: State, user: User, day_id: Str) -> Viewer {
  viewer_for(db, user.id, user.role, day_id)
}

// For a mutation, which is refused with the reason if its caller may not do `action`.
pub fn writer(db: State, tx: Tx, day_id: Str, action: Action) -> Viewer {
  claim if succeeds {
    result.day_id == day_id and result.stands_for(db, tx.user_id, tx.role)
  }

  // Their owner may enter figures whenever the day is open and has begun, and never else.
  claim if action is (:hand_in | :size_mobs) {
    succeeds
      == (tx.role > Role.waiting.rank()
        and db.days.row(day_id) is some(day)
        and day.acceptance is none
        and day.has_begun(tx.now)
        and if action is :hand_in {
          day.shearers.has(tx.user_id)
        } else {
          day.farmer_id == tx.user_id
        })
  }

  caller = viewer_for(db, tx.user_id, tx.role, day_id)
  if caller.refusal(action, tx.now) is some(refusal) { fail refusal }
  caller
}

// Each day that the user may see, with the newest first.
pub fn visible_days(db: State, user: User) -> List<Viewer> {
  claim succeeds and every it in result { it.stands_for(db, user.id, user.role) }
  claim succeeds and result.all_distinct(it => it.day_id)
  claim succeeds and every id: Text {
    if has_part_in(db, user.id, user.role, id) {
      any it in result { it.day_id == id }
    }
  }

  var found = visible_ids(db, user).reversed().map(id => viewer(db, user, id))
  found.sort_by(it => -Int(it.day.date.day_number()))
  found
}

fn visible_ids(db: State, user: User) -> List<Text> {
  claim every id: Text { result.has(id) == has_part_in(db, user.id, user.role, id) }
  claim result.all_distinct(id => id)

  match roles.with_rank(user.role) {
    :boss => db.days.all().keys()
    :farmer | :shearer => db.days.all_with_key(it => it.person, user.id).keys()
    :waiting => []
  }
}

// The same, for the days whose pay they may see some of.
pub fn paid_days(db: State, user: User) -> List<Viewer> {
  claim succeeds and every it in result { it.stands_for(db, user.id, user.role) }
  claim succeeds and result.all_distinct(it => it.day_id)
  claim succeeds and every id: Text {
    (any it in result { it.day_id == id }) == is_in_crew(db, user.id, user.role, id)
  }

  visible_days(db, user).filter(it => it.is_boss or it.is_shearer())
}

fn Viewer.is_farmer(self) -> Bool { @day.farmer_id == @id }
fn Viewer.is_shearer(self) -> Bool { @day.shearers.has(@id) }
pub fn Viewer.is_crew(self) -> Bool { @is_boss or @is_shearer() }

// ## What they may do

pub type Action = set_up | list_mobs | hand_in | size_mobs | leave_note | accept | reopen

// The page offers just these, which are what the server would allow.
pub fn Viewer.allowed(self, now: Moment) -> List<Action> {
  Action.all.filter(action => @refusal(action, now) is none)
}

// Returns why the viewer may not do `action`, or none if they may.
fn Viewer.refusal(self, action: Action, now: Moment) -> CallError? {
  if wrong_person(action, @is_boss, @is_farmer(), @is_shearer()) is some(reason) {
    return calls.forbidden(reason)
  }

  is_accepted = @day.acceptance is not none
  calls.invalid(try wrong_time(action, is_accepted, @day.has_begun(now)))
}

// In these tables, the first row that matches wins.
table wrong_person(action: Action, is_boss: Bool, is_farmer: Bool, is_shearer: Bool) -> Str? {
  :set_up or :accept or :reopen | false | _     | _     => "Only the crew boss can do that."
  :list_mobs                    | false | false | _     => "Only the farmer or the crew boss can change the mobs."
  :size_mobs                    | _     | false | _     => "Only the farmer can enter a mob's size."
  :hand_in                      | _     | _     | false => "Only a shearer who is on this day can hand in a tally."
  _                             | _     | _     | _     => none
}

table wrong_time(action: Action, is_accepted: Bool, has_begun: Bool) -> Str? {
  :leave_note                       | _     | _     => none
  :reopen                           | true  | _     => none
  :reopen                           | false | _     => "This day is already open."
  :accept                           | true  | _     => "This day has already been accepted."
  _                                 | true  | _     => "This day has been accepted. The crew boss has to reopen it first."
  :hand_in or :size_mobs or :accept | _     | false => "That day hasn't come yet."
  _                                 | _     | _     => none
}

// A new name or kind would change what the shearers' counts mean, and what they're paid for them.
// Removing a mob would move the sheep that are worked out for it into another.
pub fn Viewer.may_edit_mob(self, db: State, mob_id: Str) -> Bool {
  @is_boss or not db.is_in_a_tally(@day_id, mob_id)
}

// Returns why someone who lists the mobs may not add one, or none if they may. A new mob's size
// would draw sheep out of the counts that are worked out from a day total.
pub fn Viewer.new_mob_refusal(self, db: State) -> Text? {
  if @is_boss or not db.has_day_total(@day_id) { return none }
  "A shearer's day total is in, so a new mob could change their counts. Ask the crew boss to add it."
}

// This is for after an entry has been added. If it fails, nothing is saved.
pub fn check_daily_limit(db: State, tx: Tx) {
  if tx.role < Role.boss.rank()
      and db.entries_by(tx.user_id, time.date(tx.now)) > max_daily_entries {
    limit = max_daily_entries.with_commas()
    fail calls.invalid("You've made {limit} changes today, which is the limit. Try again tomorrow.")
  }
}

// ## What they may read

// Returns none for the farmer, since what the crew is paid is the crew's business.
pub fn Viewer.rates(self, db: State) -> Rates? {
  claim if result is not none { @is_boss or @day.shearers.has(@id) }

  if not @is_crew() { return none }
  stored = try db.terms.get(@day_id)
  stored.read(@reader)?.rates
}

// Whether they have a part in another day too. If not, they mustn't be sent even its id, or the id
// of one of its mobs, since an id says when it was made.
pub fn Viewer.may_see_day(self, db: State, day_id: Str) -> Bool {
  db.days.get(day_id) is some(day) and (@is_boss or day.farmer_id == @id or day.shearers.has(@id))
}

// One of this day's mobs, on each of its other days that they may see.
pub fn Viewer.other_days_of(self, db: State, mob_id: Str) -> List<MobKey> {
  links.others(db, (@day_id, mob_id)).filter(key => @may_see_day(db, key.0))
}

pub fn Viewer.may_see_pay_of(self, shearer_id: Str) -> Bool { @is_boss or shearer_id == @id }

// This has the whole crew's pay, so it's only for a boss.
pub fn Viewer.earlier_pay(self, db: State) -> List<Wage>? {
  if not @is_boss { return none }
  stored = try db.earlier_pay.get(@day_id)
  stored.read(@reader) else panic("a day's earlier pay belongs to it")
}

// How an entry's acceptance changed the pay that they may see. The farmer gets none, since even
// knowing that nothing changed would tell them something about the rates.
pub fn Viewer.comparison(self, db: State, entry_id: Str) -> Comparison? {
  if not @is_crew() { return none }
  stored = try db.comparisons.get((@day_id, entry_id))
  match stored.read(@reader) else panic("a comparison belongs to its day") {
    :changes(changes) => :changes(changes.filter(it => @may_see_pay_of(it.shearer_id)))
    :earlier_unknown => :earlier_unknown
  }
}

// Everyone on a day sees all of its sheet, as they would the board on the shed's wall.
pub fn Viewer.working(self, db: State) -> Working {
  day_sheet.worked_out(db, @day_id, @day.shearers, @sizings(db), @reader)
}

pub fn Viewer.sizings(self, db: State) -> List<Sizing> { shares.sizings_of(db, @reader) }

// `sheet` is their day's, worked out.
pub fn Viewer.overruns(self, db: State, sheet: Sheet) -> List<Overrun> {
  shares.overruns_of(db, @reader, sheet.cells)
}

pub fn Viewer.obstacles(self, db: State, sheet: Sheet) -> Obstacles {
  obstacles.of(sheet, @overruns(db, sheet))
}

// This tells how often other days were reopened, and only a boss needs it.
pub fn Viewer.share_changes(self, db: State) -> Int? {
  if @is_boss { db.share_changes.get(@day_id) } else { none }
}

pub fn Viewer.own_card(self, db: State) -> Card { day_sheet.card_of(db, @day_id, @id, @reader) }

pub fn Viewer.mob_size(self, db: State, mob_id: Str) -> Count? {
  day_sheet.size_of(db, @day_id, mob_id, @reader)
}

// Each entry comes with its id.
pub fn Viewer.latest_entries(self, db: State, limit: Int) -> List<(Text, Entry)> {
  rows = db.history.all().under(@day_id).reversed().limit(limit).to_list()
  rows.filter_map(((key, stored)) => (copy key.1, copy (try stored.read(@reader))))
}

pub fn Viewer.history_has(self, db: State, action: Str) -> Bool {
  for row in db.history.all().under(@day_id) {
    if row.value().read(@reader)?.action == action { return true }
  }

  false
}
