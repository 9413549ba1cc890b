// The rules that every change has to follow, whichever mutation, job or sign-up made it. A change
// that breaks one saves nothing, and `stet prove` shows that no mutation can break one that has a
// `proved require`.
part of state

pub State is saved_state.Stored {
  keeps_members = true
  keeps_jobs = true
  staff_role = Role.boss.rank()  // The lowest rank for an export that takes `Staff`.

  fn rules(before: State, after: State, edit tx: saved_state.Tx) {
    // A new table won't compile until it's listed here.
    State { names, days, terms, mobs } = after
    is_boss = tx.role >= Role.boss.rank()

    only_own_name = names.all_changes(before.names, (member_id, _, _) => member_id == tx.user_id)
    tx.guard_rule("only a boss can set someone else's name", only_own_name or is_boss)

    boss_sets_up = days.all_changes(before.days, (_, _, _) => is_boss)
      and terms.all_changes(before.terms, (_, _, _) => is_boss)
    kept_boss_sets_up = tx.keeps_rule("only a boss sets up a day", boss_sets_up)
    proved require kept_boss_sets_up

    right_lister = mobs.all_changes(before.mobs, (key, _, _) => {
      is_boss or before.is_farmer(key.0, tx.user_id)
    })

    kept_right_lister = tx.keeps_rule("only the farmer or a boss lists the mobs", right_lister)
    proved require kept_right_lister
  }
}

fn State.is_farmer(self, day_id: Str, user_id: Str) -> Bool {
  @days.get(day_id) is some(day) and day.farmer_id == user_id
}
