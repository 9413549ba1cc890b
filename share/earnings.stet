// What shearers have earned, a count at a time.
import fields
import time
import ./rates { Dollars, Rate }
import ./sheet { Sum }
import ./wages { Amount }

// One shearer's count for one mob, and what it's worth.
pub data PayLine {
  key id: Text,
  day_id: Text,
  date: time.Date,
  farm: Text,
  shearer_id: Text,
  shearer: Text,
  mob_id: Text,
  mob: Text,
  rate: Rate,
  shorn: Sum,
}

pub PayLine is fields.Fields

// A sheep that was worked out is paid just as one that was handed in.
pub fn PayLine.pay(self) -> Dollars { Dollars(@rate) * @shorn.sheep }

pub data Earnings { shorn: Sum, pay: Amount, days: Int }

pub fn earnings_of(lines: [PayLine]) -> Earnings {
  claim adds_up(result, lines)

  is_worked_out = lines.any(line => line.shorn.is_worked_out)
  Earnings {
    shorn: Sum { sheep: lines.sum(line => line.shorn.sheep), is_worked_out },
    pay: Amount { dollars: lines.sum(line => line.pay()), is_worked_out },
    days: Set.of(lines.map(line => line.date)).size,
  }
}

pub data ShearerEarnings { key id: Text, name: Text, earned: Earnings }

pub ShearerEarnings is fields.Fields

// The shearers are in the order of their first lines.
pub fn by_shearer(lines: [PayLine]) -> List<ShearerEarnings> {
  // Each shearer has one row, which has all of their own lines and none of a namesake's.
  claim result.all_distinct(row => row.id)
  claim every line in lines {
    any row in result { row.id == line.shearer_id }
  }

  claim every row in result {
    adds_up(row.earned, lines.filter(line => line.shearer_id == row.id))
      and any line in lines { (line.shearer_id, line.shearer) == (row.id, row.name) }
  }

  // No cent is lost or paid twice.
  claim result.sum(row => row.earned.pay.dollars.units) == lines.sum(cents_for)

  own_lines = lines.group_by(line => copy line.shearer_id)
  proof sum_by_groups(lines, line => line.shearer_id, own_lines, cents_for)
  own_lines.map((id, own) => ShearerEarnings { id, name: own[0].shearer, earned: earnings_of(own) })
}

// ## What the claims mean

spec fn cents_for(line: PayLine) -> Int { line.rate.units * line.shorn.sheep }

spec fn adds_up(earned: Earnings, lines: [PayLine]) -> Bool {
  earned.pay.dollars.units == lines.sum(cents_for)
    and earned.shorn.sheep == lines.sum(line => line.shorn.sheep)
    and earned.shorn.is_worked_out == (any line in lines { line.shorn.is_worked_out })
    and earned.pay.is_worked_out == earned.shorn.is_worked_out
}
