// What one day pays each of its shearers, and how that differs between two acceptances.
import ./rates { Dollars }

// Some pay, which says whether any of the counts behind it was worked out.
pub data Amount { dollars: Dollars, is_worked_out: Bool }

// One shearer's pay for one day.
pub data Wage { shearer_id: Text, name: Text, amount: Amount }

pub data PayChange { shearer_id: Text, name: Text, was: Amount, now: Amount }

pub fn PayChange.difference(self) -> Amount {
  Amount {
    dollars: @now.dollars - @was.dollars,
    is_worked_out: @was.is_worked_out or @now.is_worked_out,
  }
}

// Earlier releases didn't keep a day's pay when they reopened it.
pub type Comparison = changes(List<PayChange>) | earlier_unknown

// They're in the order of `now`, and then come those who are only in `was`.
pub fn changes_between(was: [Wage], now: [Wage]) -> List<PayChange> {
  // Each line has its shearer's two amounts with their stars, and they differ.
  claim every change in result {
    is_amount_in(was, change.shearer_id, change.was)
      and is_amount_in(now, change.shearer_id, change.now)
      and change.was.dollars != change.now.dollars
  }

  // Whoever they are, no cent of their change is left out or listed twice.
  claim if was.all_distinct(it => it.shearer_id) and now.all_distinct(it => it.shearer_id) {
    every id: Text {
      cents_in(was, id) + cents_listed(result, id) == cents_in(now, id)
    }
  }

  taken_off = was.filter(wage => not now.any(it => it.shearer_id == wage.shearer_id))
  everyone = (now + taken_off).map(wage => PayChange {
    shearer_id: wage.shearer_id,
    name: wage.name,
    was: amount_for(wage.shearer_id, was),
    now: amount_for(wage.shearer_id, now),
  })

  changes = everyone.filter(change => change.now.dollars != change.was.dollars)
  prove every id: Text { cents_listed(changes, id) == cents_listed(everyone, id) }
  prove if was.all_distinct(it => it.shearer_id) and now.all_distinct(it => it.shearer_id) {
    everyone.all_distinct(it => it.shearer_id)
  }

  prove every id: Text {
    if was.all_distinct(it => it.shearer_id) and now.all_distinct(it => it.shearer_id) {
      cents_in(was, id) + cents_listed(everyone, id) == cents_in(now, id)
    }
  } by {
    has_one_wage(was, id)
    has_one_wage(now, id)
    has_one_change(everyone, id)
  }

  changes
}

// A day pays nothing to someone who isn't on it.
fn amount_for(shearer_id: Str, wages: [Wage]) -> Amount {
  wages.first_where(it => it.shearer_id == shearer_id)?.amount
    else Amount { dollars: 0.00, is_worked_out: false }
}

// ## What the claims mean

pub spec fn cents_in(wages: [Wage], shearer_id: Str) -> Int {
  wages.sum(wage => if wage.shearer_id == shearer_id { wage.amount.dollars.units } else { 0 })
}

pub spec fn cents_listed(changes: [PayChange], shearer_id: Str) -> Int {
  changes.sum(change => {
    if change.shearer_id != shearer_id { return 0 }
    change.now.dollars.units - change.was.dollars.units
  })
}

spec fn is_amount_in(wages: [Wage], shearer_id: Str, amount: Amount) -> Bool {
  if any wage in wages { wage.shearer_id == shearer_id } {
    any wage in wages { wage.shearer_id == shearer_id and wage.amount == amount }
  } else {
    amount.dollars.units == 0 and not amount.is_worked_out
  }
}

pub proof fn has_one_wage(wages: [Wage], shearer_id: Str) {
  claim if wages.all_distinct(it => it.shearer_id) {
    every wage in wages {
      if wage.shearer_id == shearer_id { cents_in(wages, shearer_id) == wage.amount.dollars.units }
    }
  }

  claim (any wage in wages { wage.shearer_id == shearer_id }) or cents_in(wages, shearer_id) == 0

  if wages.size > 0 { has_one_wage(wages[..wages.size - 1], shearer_id) }
}

proof fn has_one_change(changes: [PayChange], shearer_id: Str) {
  claim if changes.all_distinct(it => it.shearer_id) {
    every it in changes {
      if it.shearer_id == shearer_id {
        cents_listed(changes, shearer_id) == it.now.dollars.units - it.was.dollars.units
      }
    }
  }

  claim (any it in changes { it.shearer_id == shearer_id })
    or cents_listed(changes, shearer_id) == 0

  if changes.size > 0 { has_one_change(changes[..changes.size - 1], shearer_id) }
}
