// One day, as someone who has a part in it sees it.
import time
import server/backend { Now, User }
import server/private_rows
import ../share/board { Board, Heading }
import ../share/earnings { PayLine }
import ../share/rates { Rates }
import ./acceptance
import ./acceptance { Status, Version }
import ./access
import ./access { Viewer }
import ./account
import ./figures
import ./figures { MobFigure, Tally }
import ./linked_mobs
import ./linked_mobs { LinkedMob }
import ./mobs
import ./mobs { EarlierMob, ShownMob }
import ./owed { is_on_sheet, is_right, may_see_pay, times_paid, Work }
import ./pay
import ./revisions { revision_of }
import ./shares
import ./state { State }

pub type Action = access.Action

pub data Accepted { boss: Text, at: Moment }

pub data ShownDay {
  id: Text,
  date: time.Date,
  farm: Text,
  farmer: Text,
  viewer_id: Text,
  version: Version,
  status: Status,
  accepted: Accepted?,
  mobs: List<ShownMob>,
  linked_mobs: List<LinkedMob>,
  earlier_mobs: List<EarlierMob>,
  new_mob_refusal: Text?,
  has_figures: Bool,
  board: Board,
  rates: Rates?,
  pay: List<PayLine>,
  own_tally: Tally,
  sizes: List<MobFigure>,
  allowed: List<Action>,
}

export query one(user: User, db: State, now: Now, day_id: Text) -> ShownDay {
  claim succeeds == access.has_part_in(db, user.id, user.role, day_id)

  // The sheet comes with the version that it was made from.
  claim if succeeds {
    result.version.day_id == day_id
      and result.version.revision == revision_of(db, day_id)
      and result.version.sizings == result.board.sizings
      and result.board.sizings == shares.sizings_of(db, private_rows.read_as(day_id))
      and db.days.row(day_id) is some(day)
      and result.board.working == shares.working_of(db, day_id, day)
      and result.board.overruns
        == shares.overruns_of(db, private_rows.read_as(day_id), result.board.working.sheet.cells)
  }

  // A linked mob only lists days that they have a part in.
  claim if succeeds {
    every mob in result.linked_mobs {
      every other in mob.days { access.has_part_in(db, user.id, user.role, other.id) }
    }
  }

  // A day's own screen pays as a statement does, once it's fit to accept.
  claim if succeeds {
    every line in result.pay { is_right(line, db) }
  }

  claim if succeeds and db.is_valid() and result.board.obstacles().is_empty() {
    every work: Work {
      times_paid(work, result.pay) == Int(
        work.day_id == day_id
          and is_on_sheet(work, db)
          and may_see_pay(user.id, user.role, work.shearer_id)
      )
    }
  }

  viewer = access.viewer(db, user, day_id)
  board = board_of(db, viewer)
  sheet = copy board.working.sheet
  obstacles = board.obstacles()
  allowed = viewer.allowed(now)
  ShownDay {
    id: day_id,
    date: viewer.day.date,
    farm: viewer.day.farm,
    farmer: account.name_of(db, viewer.day.farmer_id),
    viewer_id: viewer.id,
    version: acceptance.version_of(db, viewer),
    status: acceptance.status_of(viewer.day, obstacles, now),
    accepted: viewer.day.acceptance.map(it => Accepted {
      boss: account.name_of(db, it.boss_id),
      at: it.at,
    }),
    mobs: mobs.of_day(db, viewer),
    linked_mobs: linked_mobs.of_day(db, viewer),
    earlier_mobs: if allowed.has(:list_mobs) { mobs.offered_for(db, viewer.day) } else { [] },
    new_mob_refusal: viewer.new_mob_refusal(db),
    has_figures: db.has_figures(day_id),
    board,
    rates: viewer.rates(db),
    pay: if obstacles.is_empty() { pay.lines_of(db, viewer, sheet) } else { [] },
    own_tally: figures.tally_of(db, viewer),
    sizes: figures.sizes_of(db, viewer),
    allowed,
  }
}

fn board_of(db: State, viewer: Viewer) -> Board {
  working = viewer.working(db)
  overruns = viewer.overruns(db, working.sheet)
  Board {
    shearers: viewer.day.shearers.map(id => Heading { id, name: account.name_of(db, id) }),
    mobs: mobs.of_day(db, viewer).map(mob => Heading { id: mob.id, name: mob.details.name }),
    working,
    sizings: viewer.sizings(db),
    overruns,
  }
}
