// How a day's rows agree with one another. The sheet and the pay rest on these: a figure for a
// shearer or a mob that isn't on its day would go unpaid, and a shearer who's on it twice would be
// paid twice. They're checked at each change, and on the rows that another release saved.
part of state

// ## What's true of all the rows

pub spec fn State.is_valid(self) -> Bool {
  (every day_id: Text { @is_valid_day(day_id) })
    and (every key: (Text, Text) { @is_valid_size(key) })
    and (every key: (Text, Text) { @is_valid_card(key) })
}

pub spec fn State.is_valid_day(self, day_id: Str) -> Bool {
  if @days.row(day_id) is some(day) {
    @terms.row(day_id)?.owner == day_id and every id in day.shearers {
      id != day.farmer_id and day.shearers.count(it => it == id) == 1
    }
  }
}

spec fn State.is_valid_size(self, key: (Text, Text)) -> Bool {
  @sizes.row(key) is none or @mobs.row(key) is not none
}

pub spec fn State.is_valid_card(self, key: (Text, Text)) -> Bool {
  (@cards.row(key) is none or (@days.row(key.0) is some(day) and day.shearers.has(key.1)))
    and every mob_id: Text {
      if has_count(@cards.row(key), mob_id) { @mobs.row((key.0, mob_id)) is not none }
    }
}

pub proof fn new_state_is_valid() { claim State {}.is_valid() }

// ## How each change is checked

fn has_nobody_twice(before: State, after: State) -> Bool {
  after.days.all_new_values(
    before.days,
    day => (copy day.farmer_id, copy day.shearers),
    ((farmer_id, shearers)) => {
      shearers.all(id => id != farmer_id and shearers.count(other => other == id) == 1)
    },
  )
}

fn days_have_rates(before: State, after: State) -> Bool {
  new_days_have_them = after.days.all_changes(before.days, (day_id, old_day, _) => {
    old_day is not none or after.terms.get(day_id)?.owner == day_id
  })

  rates_stay = after.terms.all_changes(before.terms, (day_id, _, new_terms) => {
    new_terms?.owner == day_id or not after.days.has(day_id)
  })

  new_days_have_them and rates_stay
}

fn figures_are_on_sheets(before: State, after: State) -> Bool {
  new_cards_fit = after.cards.all_changes(before.cards, (key, _, new_card) => {
    stored = new_card else return true
    card = stored.read(private_rows.read_as(key.0)) else return false
    after.is_shearer(key.0, key.1) and card.counts.keys().all(id => after.mobs.has((key.0, id)))
  })

  new_sizes_fit = after.sizes.all_changes(before.sizes, (key, _, new_size) => {
    new_size is none or after.mobs.has(key)
  })

  new_cards_fit and new_sizes_fit and keeps_figures(before, after)
}

// A link can be broken by a change to either of its mobs, or to either of their days.
fn links_go_back(before: State, after: State) -> Bool {
  after.mobs.all_changes(before.mobs, (key, _, _) => after.has_sound_links(key))
    and after.days.all_changes(before.days, (day_id, _, _) => {
      after.mob_ids(day_id).all(mob_id => after.has_sound_links((day_id, mob_id)))
    })
}

fn State.has_sound_links(self, key: MobKey) -> Bool {
  (links.earlier(self, key).map(earlier => @comes_before(earlier, key)) else true)
    and (links.later(self, key).map(later => @comes_before(key, later)) else true)
}

fn State.comes_before(self, earlier: MobKey, later: MobKey) -> Bool {
  @mobs.has(earlier)
    and @days.get(earlier.0) is some(first)
    and @days.get(later.0) is some(next)
    and first.date < next.date
    and first.farmer_id == next.farmer_id
}

fn sizes_come_last(before: State, after: State) -> Bool {
  new_sizes_do = after.sizes.all_changes(before.sizes, (key, _, new_size) => {
    new_size is none or not links.is_carried_on(after, key)
  })

  new_sizes_do and after.mobs.all_changes(before.mobs, (_, old_mob, new_mob) => {
    earlier = new_mob?.carries_on else return true
    old_mob?.carries_on == earlier or not after.sizes.has(earlier)
  })
}
