// Proves that a revision stands for one state of a day, so that a boss who sends the revision that
// they saw is deciding on just what they saw. Nothing here runs.
import server/private_rows
import ../share/sizing { Sizing }
import ./day_sheet { worked_out }
import ./saved_figures { saved_cells, saved_totals }
import ./shares
import ./state { Day, State }

pub spec fn revision_of(db: State, day_id: Str) -> Int { db.history.count_in(:under(day_id)) }

// The day has the same set-up, rates, mobs and figures in both.
pub spec fn is_same_day(seen: State, now: State, day_id: Str) -> Bool {
  identical(seen.days.row(day_id), now.days.row(day_id))
    and identical(seen.terms.row(day_id), now.terms.row(day_id))
    and every id: Text {
      identical(seen.mobs.row((day_id, id)), now.mobs.row((day_id, id)))
        and identical(seen.sizes.row((day_id, id)), now.sizes.row((day_id, id)))
        and identical(seen.cards.row((day_id, id)), now.cards.row((day_id, id)))
    }
}

// The day is at a later revision, or else it's at the same one and nothing on it has changed.
// rules.stet proves this of each change that leaves the day in being.
pub spec fn is_later_or_same(seen: State, now: State, day_id: Str) -> Bool {
  revision_of(now, day_id) > revision_of(seen, day_id)
    or (revision_of(now, day_id) == revision_of(seen, day_id) and is_same_day(seen, now, day_id))
}

// So it holds however many changes there have been, even if one of them undid another.
pub proof fn holds_over_many_changes(seen: State, between: State, now: State, day_id: Str) {
  require is_later_or_same(seen, between, day_id) and is_later_or_same(between, now, day_id)
  claim is_later_or_same(seen, now, day_id)
}

// The sheet, and so its reasoning, comes from nothing but those rows and its sizings.
pub proof fn same_day_has_same_sheet(
  seen: State,
  now: State,
  day_id: Str,
  shearers: [Text],
  sizings: [Sizing],
) {
  require is_same_day(seen, now, day_id)
  require seen.mob_ids(day_id) returns _ and now.mob_ids(day_id) returns _
  claim saved_cells(seen, day_id, shearers) == saved_cells(now, day_id, shearers)
  claim saved_totals(seen, day_id, shearers, sizings)
    == saved_totals(now, day_id, shearers, sizings)

  same_members_sorted(seen.mob_ids(day_id), now.mob_ids(day_id), (a, b) => a < b)
}

// So whatever has been done on other days, an accepted day has the same counts and steps.
pub proof fn accepted_day_stands_alone(
  seen: State,
  now: State,
  day_id: Str,
  day: Day,
  sizings: [Sizing],
) {
  require is_same_day(seen, now, day_id)
    and seen.days.row(day_id) == day
    and day.acceptance is some(acceptance)
    and acceptance.sizings == sizings
  require seen.mob_ids(day_id) returns _ and now.mob_ids(day_id) returns _
  require worked_out(seen, day_id, day.shearers, sizings, private_rows.read_as(day_id)) returns _
  require worked_out(now, day_id, day.shearers, sizings, private_rows.read_as(day_id)) returns _
  claim shares.working_of(seen, day_id, day) == shares.working_of(now, day_id, day)

  same_day_has_same_sheet(seen, now, day_id, day.shearers, sizings)
}
