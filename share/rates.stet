// What a shearer is paid for each sheep.

pub type Dollars = Decimal(2)
pub type Rate = Dollars where 0 <= it <= 999.99, "Enter dollars and cents, from 0 to 999.99."

// A mob's kind decides its rate.
pub table Kind | label: Str {
  sheep        | "Grown sheep"
  lambs        | "Lambs"
  rams         | "Rams"
}

pub data Rates { sheep: Rate, lambs: Rate, rams: Rate }

pub fn Rates.of_kind(self, kind: Kind) -> Rate {
  match kind {
    :sheep => @sheep
    :lambs => @lambs
    :rams => @rams
  }
}
