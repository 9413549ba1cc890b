// How the size of a mob that takes several days bears on one of them.
import ./sheet { Count, Expected, Sum }

// `elsewhere` is the mob's counts on all of its other days.
pub data Share { size: Count, elsewhere: Sum } where elsewhere.sheep >= 0

// This is negative if the other days already have more than the whole mob.
pub fn Share.sheep(self) -> Expected { @size - @elsewhere.sheep }

// A share always comes from subtraction, even if every count in it was handed in.
pub fn Share.sum(self) -> Sum { Sum { sheep: @sheep(), is_worked_out: true } }

// A day has one of these for each linked mob that has a size. It has no share unless it is, or was
// accepted as, the mob's only open day.
pub data Sizing { key mob_id: Text, share: Share? }

// A size that's still waiting, which an open day's known counts already go over. `elsewhere` is the
// mob's counts on its accepted days.
pub data Overrun { key mob_id: Text, size: Count, here: Sum, elsewhere: Sum }

pub fn Overrun.excess(self) -> Sum {
  Sum {
    sheep: @here.sheep + @elsewhere.sheep - @size,
    is_worked_out: @here.is_worked_out or @elsewhere.is_worked_out,
  }
}
