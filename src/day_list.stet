// The list of days on the first screen, and what each is waiting for from the person who's looking.
import time
import server/backend { Now, User }
import ../share/obstacles { Obstacles }
import ../share/sheet { blanks_in, Line, Sheet, Sum, sum_of }
import ./acceptance
import ./acceptance { Status }
import ./access
import ./access { Viewer }
import ./account
import ./links
import ./state { State }

pub table Task  | label: Str {
  check_figures | "Check your figures"
  add_mobs      | "Add the mobs"
  hand_in       | "Hand in your tally"
  size_mobs     | "Enter the mob sizes"
  accept        | "Read the reasoning and accept"
}

// How many of the figures that are expected have come in.
pub data Progress { done: Int, of: Int }

pub data ListedDay {
  key id: Text,
  date: time.Date,
  farm: Text,
  farmer: Text,
  status: Status,
  shorn: Sum,
  tallies: Progress,
  sizes: Progress,
  task: Task?,
}

// The newest come first.
export query all(user: User, db: State, now: Now) -> List<ListedDay> {
  claim succeeds and every id: Text {
    (any day in result { day.id == id }) == access.has_part_in(db, user.id, user.role, id)
  }

  access.visible_days(db, user).map(viewer => listed(db, viewer, now))
}

fn listed(db: State, viewer: Viewer, now: Moment) -> ListedDay {
  (id, day, sheet) = (viewer.day_id, viewer.day, viewer.working(db).sheet)
  obstacles = viewer.obstacles(db, sheet)
  status = acceptance.status_of(day, obstacles, now)
  ListedDay {
    id,
    date: day.date,
    farm: day.farm,
    farmer: account.name_of(db, day.farmer_id),
    status,
    shorn: sum_of(sheet.cells),
    tallies: Progress { done: db.cards.count_under(id), of: day.shearers.size },
    sizes: sizes_in(db, id),
    task: task_for(db, viewer, sheet, obstacles, status, now),
  }
}

// A mob that carries on takes no size until its last day.
fn sizes_in(db: State, day_id: Str) -> Progress {
  Progress {
    done: db.sizes.count_under(day_id),
    of: db.mobs.count_under(day_id) - links.count_carried_on(db, day_id),
  }
}

fn task_for(
  db: State,
  viewer: Viewer,
  sheet: Sheet,
  obstacles: Obstacles,
  status: Status,
  now: Moment,
) -> Task? {
  allowed = viewer.allowed(now)
  if obstacles.has_no_mobs {
    may_add = allowed.has(:list_mobs) and viewer.new_mob_refusal(db) is none
    return if may_add { :add_mobs } else { none }
  }

  if allowed.has(:hand_in) {
    own_row = Line.shearer(viewer.id)
    if obstacles.conflict_in(own_row) is not none { return :check_figures }
    has_handed_in = db.cards.has((viewer.day_id, viewer.id))
    if not has_handed_in or blanks_in(sheet.cells, own_row) > 0 { return :hand_in }
  }

  if allowed.has(:size_mobs) {
    if obstacles.conflicts.any(it => it.line() is :mob(_)) { return :check_figures }
    sizes = sizes_in(db, viewer.day_id)
    if sizes.done < sizes.of { return :size_mobs }
  }

  if allowed.has(:accept) and status is :ready { :accept } else { none }
}
