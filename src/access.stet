// Who may see and do what. Queries and mutations get their rows from these functions, and don't
// test the caller themselves.
import calls
import server/backend { Tx, User }
import server/private_rows { Reader }
import ../share/rates { Rates }
import ../share/sheet { Count }
import ../share/working { Working }
import ./day_sheet
import ./roles { Role }
import ./state { Card, Day, Entry, State }

// Someone who has a part in one day. Only this module can make one, so no export can skip the
// check, and only it holds the Reader that opens the day's private rows.
pub check Viewer {
  pub readonly id: Text,
  pub readonly day_id: Text,
  pub readonly day: Day,
  is_boss: Bool,
  reader: Reader,
}

// A stranger gets the same answer whether or not the day exists.
pub fn viewer_for(db: State, user_id: Str, rank: Int, day_id: Str) -> Viewer {
  claim if succeeds {
    result.reader.owner == day_id and db.days.row(day_id) == result.day
  }

  claim succeeds
    == (db.days.row(day_id) is some(saved)
      and (rank >= Role.boss.rank()
        or (rank > Role.waiting.rank()
          and (saved.farmer_id == user_id or saved.shearers.has(user_id)))))

  is_boss = rank >= Role.boss.rank()
  if db.days.get(day_id) is some(day) and rank > Role.waiting.rank() {
    if is_boss or day.farmer_id == user_id or day.shearers.has(user_id) {
      return Viewer { id: user_id, day_id, day, is_boss, reader: private_rows.read_as(day_id) }
    }
  }

  fail calls.not_found("That day has been deleted, or you aren't on it.")
}

// For a query.
pub fn viewer(db: State, user: User, day_id: Str) -> Viewer {
  viewer_for(db, user.id, user.role, day_id)
}

// For a mutation, which is refused with the reason if its caller may not do `action`.
pub fn writer(db: State, tx: Tx, day_id: Str, action: Action) -> Viewer {
  caller = viewer_for(db, tx.user_id, tx.role, day_id)
  caller.permit(action)
  caller
}

// Each day that the user may see, with the newest first.
pub fn visible_days(db: State, user: User) -> List<Viewer> {
  ids: List<Text> = match roles.with_rank(user.role) {
    :boss => db.days.all().keys()
    :farmer | :shearer => db.days.all_with_key(it => it.person, user.id).keys()
    :waiting => []
  }

  var found = List<Viewer>()
  for id in ids.reversed() { found.push(viewer(db, user, id)) }
  found.sort_by(it => -Int(it.day.date.day_number()))
  found
}

fn Viewer.is_farmer(self) -> Bool { @day.farmer_id == @id }
fn Viewer.is_shearer(self) -> Bool { @day.shearers.has(@id) }

// ## What they may do

pub type Action = set_up | list_mobs | edit_counted_mob | hand_in | size_mobs | leave_note

// Returns why the viewer may not do `action`, or none if they may.
fn Viewer.refusal(self, action: Action) -> Str? {
  match action {
    :set_up if not @is_boss => "Only the crew boss can change how a day is set up."
    :list_mobs if not (@is_boss or @is_farmer()) =>
      "Only the farmer or the crew boss can change the mobs."
    :edit_counted_mob if not @is_boss =>
      "Shearers have counts for that mob, so only the crew boss can change it now."
    :hand_in if not @is_shearer() => "Only a shearer who is on this day can hand in a tally."
    :size_mobs if not @is_farmer() => "Only the farmer can enter a mob's size."
    else => none
  }
}

pub fn Viewer.permit(self, action: Action) {
  if @refusal(action) is some(reason) { fail calls.forbidden(reason) }
}

// The page offers just these, which are what the server would allow.
pub fn Viewer.allowed(self) -> List<Action> { Action.all.filter(it => @refusal(it) is none) }

// ## What they may read

// Returns none for the farmer, since what the crew is paid is the crew's business.
pub fn Viewer.rates(self, db: State) -> Rates? {
  claim if result is not none { @is_boss or @day.shearers.has(@id) }

  if not (@is_boss or @is_shearer()) { return none }
  stored = try db.terms.get(@day_id)
  stored.read(@reader)?.rates
}

// Everyone on a day sees all of its sheet, as they would the board on the shed's wall.
pub fn Viewer.working(self, db: State) -> Working {
  day_sheet.worked_out(db, @day_id, @day.shearers, @reader)
}

pub fn Viewer.own_card(self, db: State) -> Card { day_sheet.card_of(db, @day_id, @id, @reader) }

pub fn Viewer.mob_size(self, db: State, mob_id: Str) -> Count? {
  day_sheet.size_of(db, @day_id, mob_id, @reader)
}

// Each entry comes with its id.
pub fn Viewer.latest_entries(self, db: State, limit: Int) -> List<(Text, Entry)> {
  rows = db.history.all().under(@day_id).reversed().limit(limit).to_list()
  rows.filter_map(((key, stored)) => (copy key.1, copy (try stored.read(@reader))))
}
