// Reads wages that are written as in "a=472.00 b=354.00*". Everyone has the same name.
fn wages_in(text: Str) -> List<Wage> {
  text.words().list().map(word => {
    (shearer_id, some(pay)) = word.cut('=') else panic("a wage has an =")
    dollars = Dollars.read(pay.replace("*", "")) else panic("that's no amount")
    Wage { shearer_id, name: "Tom", amount: Amount { dollars, is_worked_out: pay.ends_with("*") } }
  })
}

fn written(amount: Amount) -> Text {
  "{amount.dollars}{if amount.is_worked_out { "*" } else { "" }}"
}

// Each change is its shearer, their new pay, their old pay and the difference.
fn compared(was: Str, now: Str) -> Text {
  changes = changes_between(wages_in(was), wages_in(now))
  changes
    .map(it => "{it.shearer_id} {written(it.now)} {written(it.was)} {written(it.difference())}")
    .join("; ")
}

test compared {
  "a=472.00 b=354.00", "a=497.00 b=354.00" => "a 497.00 472.00 25.00"
  "a=0.02", "a=0.01"                       => "a 0.01 0.02 -0.01"
  "", ""                                   => ""
}

test "the difference has a star if either amount does, but a star alone is no change" {
  expect compared("a=1.00* b=1.00 c=1.00*", "a=3.00 b=3.00* c=3.00*")
    == "a 3.00 1.00* 2.00*; b 3.00* 1.00 2.00*; c 3.00* 1.00* 2.00*"
  expect compared("a=1.00* b=1.00", "a=1.00 b=1.00*") == ""
}

test "someone who is added or taken off has $0.00 on the other side, which may be no change" {
  expect compared("a=5.00*", "b=5.00") == "b 5.00 0.00 5.00; a 0.00 5.00* -5.00*"
  expect compared("a=0.00* b=1.00", "b=1.00 c=0.00*") == ""
}

test "the changes are in the new order, and then those who were taken off are in the old one" {
  changes = changes_between(wages_in("z=1 a=1 m=1 b=1"), wages_in("b=2 n=2 a=2"))
  expect changes.map(it => copy it.shearer_id) == ["b", "n", "a", "z", "m"]
}
