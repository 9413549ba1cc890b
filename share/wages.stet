// What one day pays each of its shearers, and how that differs between two acceptances.
import ./rates { Dollars }

// Some pay, which says whether any of the counts behind it was worked out.
pub data Amount { dollars: Dollars, is_worked_out: Bool }

// One shearer's pay for one day.
pub data Wage { shearer_id: Text, name: Text, amount: Amount }

pub data PayChange { shearer_id: Text, name: Text, was: Amount, now: Amount }

pub fn PayChange.difference(self) -> Amount {
  Amount {
    dollars: @now.dollars - @was.dollars,
    is_worked_out: @was.is_worked_out or @now.is_worked_out,
  }
}

// Earlier releases didn't keep a day's pay when they reopened it.
pub type Comparison = changes(List<PayChange>) | earlier_unknown

// They're in the order of `now`, and then come those who are only in `was`.
pub fn changes_between(was: [Wage], now: [Wage]) -> List<PayChange> {
  taken_off = was.filter(wage => not now.any(it => it.shearer_id == wage.shearer_id))
  everyone = (now + taken_off).map(wage => PayChange {
    shearer_id: wage.shearer_id,
    name: wage.name,
    was: amount_for(wage.shearer_id, was),
    now: amount_for(wage.shearer_id, now),
  })

  everyone.filter(change => change.now.dollars != change.was.dollars)
}

// A day pays nothing to someone who isn't on it.
fn amount_for(shearer_id: Str, wages: [Wage]) -> Amount {
  wages.first_where(it => it.shearer_id == shearer_id)?.amount
    else Amount { dollars: 0.00, is_worked_out: false }
}
