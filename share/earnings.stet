// What shearers have earned, a count at a time.
import fields
import time
import ./rates { Dollars, Rate }
import ./sheet { Sum }

// One shearer's count for one mob, and what it's worth.
pub data PayLine {
  key id: Text,
  day_id: Text,
  date: time.Date,
  farm: Text,
  shearer_id: Text,
  shearer: Text,
  mob: Text,
  rate: Rate,
  shorn: Sum,
}

pub PayLine is fields.Fields

// A sheep that was worked out is paid just as one that was handed in.
pub fn PayLine.pay(self) -> Dollars { Dollars(@rate) * @shorn.sheep }

pub data Earnings { shorn: Sum, pay: Dollars, days: Int }

pub fn earnings_of(lines: [PayLine]) -> Earnings {
  claim result.shorn.is_worked_out == any line in lines { line.shorn.is_worked_out }

  Earnings {
    shorn: Sum {
      sheep: lines.sum(line => line.shorn.sheep),
      is_worked_out: lines.any(line => line.shorn.is_worked_out),
    },
    pay: lines.sum(line => line.pay()),
    days: Set.of(lines.map(line => line.date)).size,
  }
}

pub data ShearerEarnings { key id: Text, name: Text, earned: Earnings }

pub ShearerEarnings is fields.Fields

// The shearers are in the order of their first lines.
pub fn by_shearer(lines: [PayLine]) -> List<ShearerEarnings> {
  var own_lines = Map<Text, List<PayLine>>()
  for line in lines { own_lines.get_or_insert(line.shearer_id, []).push(line) }
  own_lines.map((id, own) => ShearerEarnings { id, name: own[0].shearer, earned: earnings_of(own) })
}
