// The rules that every change has to follow, whichever mutation, job or sign-up made it. A change
// that breaks one saves nothing, and `stet prove` shows that no mutation can break one that has a
// `proved require`. Each section names its rules, and then has a function for each.
part of state

pub State is saved_state.Stored {
  keeps_members = true
  keeps_jobs = true
  staff_role = Role.boss.rank()  // The lowest rank for an export that takes `Staff`.

  fn rules(before: State, after: State, edit tx: Tx) {
    // A new table won't compile until it's listed here, so that it isn't left without rules.
    State {
      names: _,
      days: _,
      terms: _,
      mobs: _,
      sizes: _,
      cards: _,
      history: _,
      share_changes: _,
      earlier_pay: _,
      comparisons: _,
    } = after

    // If a change breaks several rules, the log names the first.
    name_rules(before, after, edit tx)
    ownership_rules(before, after, edit tx)
    history_rules(before, after, edit tx)
    acceptance_rules(before, after, edit tx)
    link_and_share_rules(before, after, edit tx)
    adding_up_rules(before, after, edit tx)
    deletion_rules(before, after, edit tx)
    pay_rules(before, after, edit tx)

    // So a boss who has seen a day at its present revision has seen it as it is. The sections'
    // `proved require` lines only go on to the mutations because this function has one too.
    if not tx.skips_proof {
      proved require every day_id: Text {
        after.days.row(day_id) is none or revisions.is_later_or_same(before, after, day_id)
      }
    }
  }

  // invariants.stet has what these mean.
  fn invariants(before: State, after: State, edit checks: saved_state.Checks) {
    kept_once = checks.keeps_rule("nobody is on a day twice", has_nobody_twice(before, after))
    proved require kept_once

    kept_rates = checks.keeps_rule("every day has its rates", days_have_rates(before, after))
    proved require kept_rates

    kept_on_sheets =
      checks.keeps_rule("every figure is on its day's sheet", figures_are_on_sheets(before, after))
    proved require kept_on_sheets

    checks.guard_rule(
      "every link is to a mob on an earlier day of its farmer's",
      links_go_back(before, after),
    )

    checks.guard_rule("only a mob's last day has its size", sizes_come_last(before, after))

    // The rows stay valid. It's proved a table at a time, since the whole is too long a search.
    spec was_valid = before.is_valid() and checks.have_passed()
    proved require if was_valid {
      every day_id: Text { after.is_valid_day(day_id) }
    }

    proved require if was_valid {
      every key: (Text, Text) { after.is_valid_size(key) }
    }

    proved require if was_valid {
      every key: (Text, Text) { after.is_valid_card(key) }
    }
  }
}

fn is_boss(tx: Tx) -> Bool { tx.role >= Role.boss.rank() }

// ## Names

fn name_rules(before: State, after: State, edit tx: Tx) {
  tx.guard_rule("only a boss can set someone else's name", sets_own_name(before, after, tx))

  // Rules can't see the roles that people had before, so people.set_role answers for new ones.
  tx.guard_rule("nobody takes a name that's taken", keeps_names_apart(before, after, tx.members))
}

fn sets_own_name(before: State, after: State, tx: Tx) -> Bool {
  after.names.all_changes(before.names, (member_id, _, _) => member_id == tx.user_id or is_boss(tx))
}

// Older data may have two people with one name, so this only looks at those who have just come to
// hold theirs: by getting a new name, or by going on a sheet with no role.
fn keeps_names_apart(before: State, after: State, accounts: Members) -> Bool {
  new_names_are_free = after.names.all_changes(before.names, (id, old_name, new_name) => {
    name = new_name else return true
    (old_name is some(was) and is_same_name(was, name))
      or not (after.holds_name(accounts, id) and after.has_taken_name(accounts, id))
  })

  newcomers_names_are_free = after.days.all_changes(before.days, (_, _, new_day) => {
    day = new_day else return true
    (day.shearers + [copy day.farmer_id]).all(
      id => before.holds_name(accounts, id) or not after.has_taken_name(accounts, id)
    )
  })

  new_names_are_free and newcomers_names_are_free
}

// ## Who may change what

fn ownership_rules(before: State, after: State, edit tx: Tx) {
  kept_set_up =
    tx.keeps_rule("only a boss sets up, accepts or reopens a day", boss_sets_up(before, after, tx))
  proved require kept_set_up

  kept_lister =
    tx.keeps_rule("only the farmer or a boss lists the mobs", has_right_lister(before, after, tx))
  proved require kept_lister

  kept_cards = tx.keeps_rule(
    "only a shearer can change their own figures",
    changes_own_cards(before, after, tx),
  )
  proved require kept_cards

  kept_sizes = tx.keeps_rule(
    "only the day's farmer can change a mob's size",
    changes_own_sizes(before, after, tx),
  )
  proved require kept_sizes

  kept_figures = tx.keeps_rule("nobody's figures are dropped", keeps_figures(before, after))
  proved require kept_figures

  kept_tallied = tx.keeps_rule(
    "only a boss can change a mob that's in a tally",
    tallied_mobs_stay(before, after, tx),
  )
  proved require kept_tallied
}

fn boss_sets_up(before: State, after: State, tx: Tx) -> Bool {
  after.days.all_changes(before.days, (_, _, _) => is_boss(tx))
    and after.terms.all_changes(before.terms, (_, _, _) => is_boss(tx))
}

fn has_right_lister(before: State, after: State, tx: Tx) -> Bool {
  after.mobs.all_changes(before.mobs, (key, _, _) => {
    is_boss(tx) or before.is_farmer(key.0, tx.user_id)
  })
}

fn changes_own_cards(before: State, after: State, tx: Tx) -> Bool {
  after.cards.all_changes(before.cards, (key, _, _) => {
    key.1 == tx.user_id and before.is_shearer(key.0, tx.user_id)
  })
}

fn changes_own_sizes(before: State, after: State, tx: Tx) -> Bool {
  after.sizes.all_changes(before.sizes, (key, _, _) => before.is_farmer(key.0, tx.user_id))
}

// Whoever has handed in a figure stays on the day, and so does any mob that has one.
fn keeps_figures(before: State, after: State) -> Bool {
  people_stay = after.days.all_changes(before.days, (day_id, old_day, _) => {
    day = old_day else return true
    (after.sizes.count_under(day_id) == 0 or after.is_farmer(day_id, day.farmer_id))
      and day.shearers.all(id => not after.cards.has((day_id, id)) or after.is_shearer(day_id, id))
  })

  mobs_stay = after.mobs.all_changes(before.mobs, (key, _, new_mob) => {
    is_counted = after.cards.count_under(key.0) > 0 and after.is_counted(key.1)
    new_mob is not none or not (is_counted or after.sizes.has(key))
  })

  people_stay and mobs_stay
}

// A day total is shared out among all of its day's mobs, so it covers a new one too.
fn tallied_mobs_stay(before: State, after: State, tx: Tx) -> Bool {
  after.mobs.all_changes(before.mobs, (key, old_mob, _) => {
    is_covered = after.has_day_total(key.0) or (old_mob is not none and after.is_counted(key.1))
    is_boss(tx) or not is_covered
  })
}

// ## The history

fn history_rules(before: State, after: State, edit tx: Tx) {
  kept_recorded = tx.keeps_rule("every change is in its day's history", is_recorded(before, after))
  proved require kept_recorded

  kept_true =
    tx.keeps_rule("the history is never forged or rewritten", history_is_true(before, after, tx))
  proved require kept_true

  kept_sparing =
    tx.keeps_rule("only a boss can make changes without limit", is_sparing(before, after, tx))
  proved require kept_sparing
}

fn is_recorded(before: State, after: State) -> Bool {
  after.days.all_changes(before.days, (day_id, _, _) => has_new_entry(before, after, day_id))
    and after.terms.all_changes(
      before.terms,
      (day_id, _, _) => has_new_entry(before, after, day_id),
    )
    and after.mobs.all_changes(before.mobs, (key, _, _) => has_new_entry(before, after, key.0))
    and after.sizes.all_changes(before.sizes, (key, _, _) => has_new_entry(before, after, key.0))
    and after.cards.all_changes(before.cards, (key, _, _) => has_new_entry(before, after, key.0))
}

// A day that has been deleted has no history to add to.
fn has_new_entry(before: State, after: State, day_id: Str) -> Bool {
  after.history.count_under(day_id) > before.history.count_under(day_id)
    or not after.days.has(day_id)
}

// An entry only goes if its whole day does.
fn history_is_true(before: State, after: State, tx: Tx) -> Bool {
  after.history.all_changes(before.history, (key, old_entry, new_entry) => {
    stored = new_entry else return not after.days.has(key.0)
    entry = stored.read(private_rows.read_as(key.0)) else return false
    old_entry is none and entry.author_id == tx.user_id and entry.at == tx.now
  })
}

// Every change to a day adds an entry, so this limits all that one account can save.
fn is_sparing(before: State, after: State, tx: Tx) -> Bool {
  after.history.all_changes(before.history, (_, _, _) => {
    is_boss(tx) or after.entries_by(tx.user_id, time.date(tx.now)) <= max_daily_entries
  })
}

// ## Accepting

fn acceptance_rules(before: State, after: State, edit tx: Tx) {
  kept_locked = tx.keeps_rule("an accepted day is locked", keeps_accepted_days(before, after))
  proved require kept_locked

  kept_afresh =
    tx.keeps_rule("an acceptance is never forged or copied", accepts_afresh(before, after, tx))
  proved require kept_afresh
}

// All that can happen to an accepted day is that it's reopened.
fn keeps_accepted_days(before: State, after: State) -> Bool {
  only_reopened = after.days.all_changes(before.days, (_, old_day, new_day) => {
    day = old_day else return true
    day.acceptance is none or new_day == Day { ..day, acceptance: none }
  })

  only_reopened
    and after.terms.all_changes(before.terms, (day_id, _, _) => before.is_open(day_id))
    and after.mobs.all_changes(before.mobs, (key, _, _) => before.is_open(key.0))
    and after.sizes.all_changes(before.sizes, (key, _, _) => before.is_open(key.0))
    and after.cards.all_changes(before.cards, (key, _, _) => before.is_open(key.0))
}

// Only `accept` can make an Acceptance, and this stops other code from copying an earlier one.
fn accepts_afresh(before: State, after: State, tx: Tx) -> Bool {
  after.days.all_changes(before.days, (_, _, new_day) => {
    acceptance = new_day?.acceptance else return true
    acceptance.boss_id == tx.user_id and acceptance.at == tx.now
  })
}

// ## Links and shares

fn link_and_share_rules(before: State, after: State, edit tx: Tx) {
  tx.guard_rule(
    "no link is made or undone while its mob has a size",
    sized_links_stay(before, after),
  )

  kept_shares =
    tx.keeps_rule("a day is accepted with the shares that it had", keeps_shares(before, after))
  proved require kept_shares

  tx.guard_rule("a change of share is never forgotten", share_changes_count_up(before, after))

  kept_standing = tx.keeps_rule(
    "a day stays accepted while another's share rests on it",
    shares_stand(before, after),
  )
  proved require kept_standing
}

fn sized_links_stay(before: State, after: State) -> Bool {
  after.mobs.all_changes(before.mobs, (key, old_mob, new_mob) => {
    if old_mob?.carries_on == new_mob?.carries_on { return true }
    (old_mob is none or not links.has_size(before, key))
      and not (new_mob?.carries_on is some(earlier) and links.has_size(before, earlier))
  })
}

fn keeps_shares(before: State, after: State) -> Bool {
  after.days.all_changes(before.days, (day_id, _, new_day) => {
    acceptance = new_day?.acceptance else return true
    acceptance.sizings == shares.sizings_of(before, private_rows.read_as(day_id))
  })
}

fn share_changes_count_up(before: State, after: State) -> Bool {
  after.share_changes.all_changes(before.share_changes, (day_id, was, now) => {
    (now else 0) > (was else 0) or not after.days.has(day_id)
  })
}

fn shares_stand(before: State, after: State) -> Bool {
  after.days.all_changes(before.days, (day_id, _, _) => {
    before.is_open(day_id) or shares.days_resting_on(before, day_id).is_empty()
  })
}

// ## Adding up

fn adding_up_rules(before: State, after: State, edit tx: Tx) {
  kept_settled = tx.keeps_rule(
    "a day is only accepted with no blank and no conflict",
    accepted_sheets_add_up(before, after),
  )
  proved require kept_settled

  tx.guard_rule("a finished mob's counts add up to its size", finished_mobs_add_up(before, after))
  tx.guard_rule("no acceptance takes a mob over its size", mobs_stay_within_size(before, after))
}

// This works the sheet out again for itself, whatever the mutation did.
fn accepted_sheets_add_up(before: State, after: State) -> Bool {
  after.days.all_changes(before.days, (day_id, _, new_day) => {
    day = new_day else return true
    sizings = day.acceptance?.sizings else return true
    reader = private_rows.read_as(day_id)
    adds_up_by_itself(day_sheet.worked_out(after, day_id, day.shearers, sizings, reader).sheet)
  })
}

// This is the harm that the rules on shares are there to stop, so it doesn't look at the shares.
fn finished_mobs_add_up(before: State, after: State) -> Bool {
  after.days.all_changes(before.days, (day_id, _, _) => {
    finished = after.mob_ids(day_id)
      .map(id => links.others(after, (day_id, id)) + [(copy day_id, copy id)])
      .filter(whole => whole.size > 1 and not whole.any(key => after.is_open(key.0)))
    shorn = shares.accepted_sums(after, finished.flatten())
    finished.all(whole => {
      size = shares.whole_size(after, whole[0]) else return true
      size == whole.sum(key => shorn.get(key)?.sheep else panic("its days are all accepted"))
    })
  })
}

// Older data may have a mob that's over already, so this only looks at a day that's being accepted.
fn mobs_stay_within_size(before: State, after: State) -> Bool {
  after.days.all_changes(before.days, (day_id, _, _) => {
    if after.is_open(day_id) { return true }
    sized = after.mob_ids(day_id)
      .filter(id => links.has_size(after, (day_id, id)))
      .map(id => links.others(after, (day_id, id)) + [(copy day_id, copy id)])
    shorn = shares.accepted_sums(after, sized.flatten())
    sized.all(whole => {
      size = shares.whole_size(after, whole[0]) else panic("it has a size")
      whole.filter_map(key => shorn.get(key)?.sheep).sum() <= size
    })
  })
}

// ## Deleting

fn deletion_rules(before: State, after: State, edit tx: Tx) {
  tx.guard_rule("a day that's deleted leaves no rows behind", leaves_no_rows(before, after))
}

fn leaves_no_rows(before: State, after: State) -> Bool {
  after.days.all_changes(before.days, (day_id, _, new_day) => {
    new_day is not none
      or not (after.terms.has(day_id)
        or after.share_changes.has(day_id)
        or after.earlier_pay.has(day_id)
        or after.comparisons.count_under(day_id) > 0
        or after.mobs.count_under(day_id) + after.history.count_under(day_id) > 0)
  })
}

// ## How the pay changed

fn pay_rules(before: State, after: State, edit tx: Tx) {
  kept_earlier_pay =
    tx.keeps_rule("a reopened day keeps its earlier pay", keeps_earlier_pay(before, after))
  proved require kept_earlier_pay

  kept_amounts = tx.keeps_rule("an entry's amounts never change", amounts_stay(before, after))
  proved require kept_amounts
}

// It's saved when the day is reopened, and stays as it is for just as long as the day is open.
fn keeps_earlier_pay(before: State, after: State) -> Bool {
  comes_and_goes = after.days.all_changes(before.days, (day_id, old_day, new_day) => {
    day = new_day else return true
    if day.acceptance is not none { return not after.earlier_pay.has(day_id) }
    old_day?.acceptance is none or after.earlier_pay.has(day_id)
  })

  comes_and_goes and after.earlier_pay.all_changes(before.earlier_pay, (day_id, _, new_pay) => {
    is_open = after.days.has(day_id) and after.is_open(day_id)
    if new_pay is none { not is_open } else { is_open and not before.is_open(day_id) }
  })
}

// They come with their entry, and only go if their whole day does.
fn amounts_stay(before: State, after: State) -> Bool {
  after.comparisons.all_changes(before.comparisons, (key, old_row, new_row) => {
    if new_row is none { return not after.days.has(key.0) }
    old_row is none and after.history.has(key) and not before.history.has(key)
  })
}
