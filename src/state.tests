// These tests break each rule and invariant on purpose. The mutations never do, so nothing else
// would notice if a rule were weakened or removed.

fn glenorchy() -> Day {
  Day {
    date: time.date(Moment.epoch()),
    farm: "Glenorchy",
    farmer_id: "fay",
    shearers: ["mere", "tom"],
  }
}

fn accepted() -> Day {
  Day { ..glenorchy(), acceptance: Acceptance { boss_id: "boss", at: Moment.epoch() } }
}

fn card_of(ewes: Count) -> Private<Card> {
  var card = Card {}
  card.counts["ewes"] = ewes
  Private("day", card)
}

fn terms_for(day_id: Str) -> Private<Terms> {
  Private(day_id, Terms { rates: Rates { sheep: 2.50, lambs: 2.15, rams: 5.00 } })
}

fn wages_for(day_id: Str, dollars: rates.Dollars = 300.00) -> Private<List<Wage>> {
  amount = wages.Amount { dollars, is_worked_out: false }
  Private(day_id, [Wage { shearer_id: "mere", name: "Mere", amount }])
}

fn no_change(day_id: Str) -> Private<Comparison> { Private(day_id, Comparison.changes([])) }

fn reopen_as(edit db: State, day_id: Str, day: Day) {
  db.days.put(day_id, day)
  db.earlier_pay.put(day_id, wages_for(day_id))
}

fn entry_by(author_id: Str, day_id: Str = "day") -> Private<Entry> {
  Private(day_id, Entry { at: Moment.epoch(), author_id, action: "did something", details: [] })
}

// Returns the name of the rule that stops this edit, or none. By default it's made by Fay, who is a
// boss too, and adds the entry "latest" to each day's history.
fn broken_from(
  before: State,
  user_id: Str = "fay",
  role: Role = :boss,
  is_logged: Bool = true,
  make_edit: fn(edit State),
) -> Text? {
  var after = copy before, tx = saved_state.fake_tx(user_id, Moment.epoch(), role.rank())
  make_edit(edit after)
  if is_logged {
    for id in after.days.all().keys() {
      after.history.insert((id, "latest"), entry_by(user_id, day_id: id))
    }
  }

  saved_state.run_rules(before, after, edit tx)
  tx.broken_rule.map(broken => "{broken.text()}")
}

// The same on one day, where Mere has a count for the ewes, and Fay has entered how many lambs
// there are. Only "boss" is a boss.
fn broken_rule(
  user_id: Str,
  is_logged: Bool = true,
  is_accepted: Bool = false,
  make_edit: fn(edit State),
) -> Text? {
  var before = State {}
  before.days.insert("day", if is_accepted { accepted() } else { glenorchy() })
  before.terms.insert("day", terms_for("day"))
  before.mobs.insert(("day", "ewes"), Mob { name: "Ewes", kind: :sheep })
  before.mobs.insert(("day", "lambs"), Mob { name: "Lambs", kind: :lambs })
  before.cards.insert(("day", "mere"), card_of(120))
  before.sizes.insert(("day", "lambs"), Private("day", Count(140)))
  before.history.insert(("day", "1"), entry_by("boss"))
  role: Role = if user_id == "boss" { :boss } else { :shearer }
  broken_from(before, user_id: user_id, role: role, is_logged: is_logged, make_edit)
}

test "only a boss can set someone else's name" {
  expect broken_rule(each("mere", "boss"), db => db.names.put("mere", "Mere")) is none
  expect broken_rule("tom", db => db.names.put("mere", "Mere"))
    == "only a boss can set someone else's name"
}

// Nobody has a role here, so it's being on the sheet that makes a name someone's.
test "nobody takes a name that's taken" {
  rule = "nobody takes a name that's taken"
  expect broken_rule("boss", db => name_people(edit db, "mere", "Mere")) is none
  expect broken_rule("boss", db => name_people(edit db, "sam", "Tom")) is none
  expect broken_rule("boss", db => name_people(edit db, each("mere", "fay"), " TOM")) == rule
}

fn name_people(edit db: State, id: Str, name: Str) {
  db.names.put("tom", "Tom")
  db.names.put(id, name)
}

test "someone whose name is taken can't go on a sheet, but one who is on it already can stay" {
  other_tom = each("sam", "mere")
  var before = State {}
  before.days.insert("day", glenorchy())
  name_people(edit before, other_tom, "Tom")
  broken = broken_from(before, user_id: "boss", db => {
    db.names.put("tom", "TOM")
    db.days.put("day", Day { ..glenorchy(), shearers: ["mere", "tom", "sam"] })
  })

  expect if other_tom == "sam" {
    broken == "nobody takes a name that's taken"
  } else {
    broken is none
  }
}

test "only a boss sets up, accepts or reopens a day" {
  moved = Day { ..glenorchy(), farm: "Kinloch" }
  expect broken_rule("boss", db => db.days.put("day", moved)) is none
  expect broken_rule(each("fay", "mere"), db => db.days.put("day", moved))
    == "only a boss sets up, accepts or reopens a day"
  raised = Private("day", Terms { rates: Rates { sheep: 9.00, lambs: 9.00, rams: 9.00 } })
  expect broken_rule("mere", db => db.terms.put("day", raised))
    == "only a boss sets up, accepts or reopens a day"
}

test "only the farmer or a boss lists the mobs" {
  rams = Mob { name: "Rams", kind: :rams }
  expect broken_rule(each("fay", "boss"), db => db.mobs.put(("day", "rams"), rams)) is none
  expect broken_rule(each("mere", "sam"), db => db.mobs.put(("day", "rams"), rams))
    == "only the farmer or a boss lists the mobs"
}

test "only a shearer can change their own figures" {
  rule = "only a shearer can change their own figures"
  expect broken_rule("mere", db => db.cards.put(("day", "mere"), card_of(121))) is none
  expect broken_rule("sam", db => db.cards.put(("day", "sam"), card_of(121))) == rule
  for other in ["fay", "tom", "boss"] {
    expect broken_rule(other, db => db.cards.put(("day", "mere"), card_of(121))) == rule
    expect broken_rule(other, db => db.cards.remove(("day", "mere"))) == rule
  }
}

test "only the day's farmer can change a mob's size" {
  expect broken_rule("fay", db => db.sizes.remove(("day", "lambs"))) is none
  expect broken_rule(each("mere", "boss"), db => db.sizes.remove(("day", "lambs")))
    == "only the day's farmer can change a mob's size"
}

test "nobody's figures are dropped" {
  rule = "nobody's figures are dropped"
  only_mere = Day { ..glenorchy(), shearers: ["mere"] }
  only_tom = Day { ..glenorchy(), shearers: ["tom"] }
  new_farmer = Day { ..glenorchy(), farmer_id: "flo" }
  expect broken_rule("boss", db => db.days.put("day", only_mere)) is none
  expect broken_rule("boss", db => db.days.put("day", only_tom)) == rule
  expect broken_rule("boss", db => db.days.put("day", new_farmer)) == rule
  expect broken_rule("boss", db => db.days.remove("day")) == rule
  for mob_id in ["ewes", "lambs"] {
    expect broken_rule("boss", db => db.mobs.remove(("day", mob_id))) == rule
  }
}

test "only a boss can change a mob that's in a tally" {
  rams = Mob { name: "Rams", kind: :rams }
  expect broken_rule("boss", db => db.mobs.put(("day", "ewes"), rams)) is none
  expect broken_rule("fay", db => db.mobs.put(("day", "lambs"), rams)) is none
  expect broken_rule("fay", db => db.mobs.put(("day", "ewes"), rams))
    == "only a boss can change a mob that's in a tally"
}

test "a day total puts each of its own day's mobs in a tally, even a new one and even if it's 0" {
  var before = State {}
  before.days.insert("day", glenorchy())
  before.mobs.insert(("day", "ewes"), Mob { name: "Ewes", kind: :sheep })
  day_id = each("day", "another day")
  before.cards.insert((day_id, "mere"), Private(day_id, Card { total: Count(each(0, 200)) }))
  broken = broken_from(before, role: :farmer, db => {
    if each(true, false) {
      db.mobs.put(("day", each("ewes", "new")), Mob { name: "Lambs", kind: :lambs })
    } else {
      db.mobs.remove(("day", "ewes"))
    }
  })

  expect if day_id == "day" {
    broken == "only a boss can change a mob that's in a tally"
  } else {
    broken is none
  }
}

test "every change is in its day's history" {
  rule = "every change is in its day's history"
  moved = Day { ..glenorchy(), farm: "Kinloch" }
  terms = Private("day", Terms { rates: Rates { sheep: 9.00, lambs: 9.00, rams: 9.00 } })
  rams = Mob { name: "Rams", kind: :rams }
  expect broken_rule("boss", is_logged: false, db => db.days.put("day", moved)) == rule
  expect broken_rule("boss", is_logged: false, db => db.terms.put("day", terms)) == rule
  expect broken_rule("fay", is_logged: false, db => db.mobs.put(("day", "rams"), rams)) == rule
  expect broken_rule("fay", is_logged: false, db => db.sizes.remove(("day", "lambs"))) == rule
  expect broken_rule("mere", is_logged: false, db => db.cards.remove(("day", "mere"))) == rule
}

test "the history is never forged or rewritten" {
  rule = "the history is never forged or rewritten"
  expect broken_rule("tom", db => db.history.put(("day", "2"), entry_by("tom"))) is none
  expect broken_rule("tom", db => db.history.put(("day", "2"), entry_by("mere"))) == rule
  expect broken_rule("tom", db => db.history.put(("day", "1"), entry_by("tom"))) == rule
  expect broken_rule("boss", db => db.history.remove(("day", "1"))) == rule
  postdated = Entry { at: Moment.epoch() + 24h, author_id: "tom", action: "did it", details: [] }
  expect broken_rule("tom", db => db.history.put(("day", "2"), Private("day", postdated))) == rule
}

test "only a boss can make changes without limit" {
  // `broken_rule` adds one more.
  (user_id, count) = each(("tom", 999), ("tom", 1000), ("boss", 1000))
  broken = broken_rule(user_id, db => {
    for number in 0..count { db.history.put(("day", "note {number}"), entry_by(user_id)) }
  })

  expect if (user_id, count) == ("tom", 1000) {
    broken == "only a boss can make changes without limit"
  } else {
    broken is none
  }
}

test "an accepted day is locked" {
  rule = "an accepted day is locked"
  moved = Day { ..each(glenorchy(), accepted()), farm: "Kinloch" }
  terms = Private("day", Terms { rates: Rates { sheep: 9.00, lambs: 9.00, rams: 9.00 } })
  rams = Mob { name: "Rams", kind: :rams }
  expect broken_rule("boss", is_accepted: true, db => reopen_as(edit db, "day", glenorchy()))
    is none
  expect broken_rule("boss", is_accepted: true, db => db.days.put("day", moved)) == rule
  expect broken_rule("boss", is_accepted: true, db => db.terms.put("day", terms)) == rule
  expect broken_rule("fay", is_accepted: true, db => db.mobs.put(("day", "rams"), rams)) == rule
  expect broken_rule("fay", is_accepted: true, db => db.sizes.remove(("day", "lambs"))) == rule
  expect broken_rule("mere", is_accepted: true, db => db.cards.remove(("day", "mere"))) == rule
}

test "an acceptance is never forged or copied" {
  acceptance = each(Acceptance("bea", Moment.epoch()), Acceptance("boss", Moment.epoch() + 1h))
  day = Day { ..glenorchy(), shearers: ["mere"], acceptance }
  expect broken_rule("boss", db => db.days.put("day", day))
    == "an acceptance is never forged or copied"
}

test "a day is only accepted with no blank and no conflict" {
  // Without Tom, the size of the mob settles Mere's lambs.
  only_mere = Day { ..accepted(), shearers: ["mere"] }
  expect broken_rule("boss", db => db.days.put("day", only_mere)) is none
  expect broken_rule("boss", db => db.days.put("day", accepted()))
    == "a day is only accepted with no blank and no conflict"
}

test "a day isn't accepted with counts against a day total or a mob size of 0" {
  (total, size) = each((Count(0), Count(120)), (Count(120), Count(0)), (Count(120), Count(120)))
  var before = State {}, card = Card { total }
  card.counts["ewes"] = 120
  before.days.insert("day", Day { ..glenorchy(), shearers: ["mere"] })
  before.mobs.insert(("day", "ewes"), Mob { name: "Ewes", kind: :sheep })
  before.cards.insert(("day", "mere"), Private("day", card))
  before.sizes.insert(("day", "ewes"), Private("day", size))
  only_mere = Day { ..accepted(), shearers: ["mere"] }
  broken = broken_from(before, user_id: "boss", db => db.days.put("day", only_mere))
  expect if total == size {
    broken is none
  } else {
    broken == "a day is only accepted with no blank and no conflict"
  }
}

test "a day that's deleted leaves no rows behind" {
  var before = State {}
  before.days.insert("day", glenorchy())
  match each("mob", "comparison", "earlier pay") {
    "comparison" => before.comparisons.insert(("day", "1"), no_change("day"))
    "mob" => before.mobs.insert(("day", "rams"), Mob { name: "Rams", kind: :rams })
    else => before.earlier_pay.insert("day", wages_for("day"))
  }

  expect broken_from(before, user_id: "boss", db => db.days.remove("day"))
    == "a day that's deleted leaves no rows behind"
}

// ## The invariants

test "nobody is on a day twice" {
  twice = Day { ..glenorchy(), shearers: ["mere", "tom", each("mere", "tom", "fay")] }
  expect broken_rule("boss", db => db.days.put("day", twice)) == "nobody is on a day twice"
}

test "every day has its rates" {
  rule = "every day has its rates"
  expect broken_rule("boss", db => db.terms.remove("day")) == rule
  expect broken_rule("boss", db => db.terms.put("day", terms_for("another day"))) == rule
  has_rates = each(true, false)
  broken = broken_rule("boss", db => {
    db.days.put("new", Day { ..glenorchy(), farm: "Kinloch" })
    if has_rates { db.terms.put("new", terms_for("new")) }
  })

  expect if has_rates { broken is none } else { broken == rule }
}

test "every figure is on its day's sheet" {
  rule = "every figure is on its day's sheet"
  var stray = Card {}
  stray.counts["rams"] = 0
  expect broken_rule("tom", db => db.cards.put(("day", "tom"), Private("day", stray))) == rule
  expect broken_rule("fay", db => db.sizes.put(("day", "rams"), Private("day", Count(0)))) == rule
}

// ## Mobs that take several days

fn day_on(number: Int) -> Day {
  Day { ..glenorchy(), date: time.date(Moment.epoch() + 24h * number), shearers: ["mere"] }
}

fn ewes_from(day_id: Str?) -> Mob {
  Mob { name: "Ewes", kind: :sheep, carries_on: day_id.map(id => (Text(id), Text("ewes"))) }
}

// Mere has 100 ewes on each of three days, and Wednesday's carry on Tuesday's.
fn linked_state() -> State {
  var db = State {}, card = Card {}
  card.counts["ewes"] = 100
  for number, id in ["mon", "tue", "wed"] {
    db.days.insert(id, day_on(number))
    db.terms.insert(id, terms_for(id))
    db.mobs.insert((id, "ewes"), ewes_from(if id == "wed" { "tue" } else { none }))
    db.cards.insert((id, "mere"), Private(id, card))
  }

  db
}

test "no link is made or undone while its mob has a size" {
  (sized, relinked, mob) = each(
    ("mon", "tue", ewes_from("mon")),
    ("wed", "tue", ewes_from("mon")),
    ("wed", "wed", ewes_from(none)),
  )
  var before = linked_state()
  expect broken_from(before, db => db.mobs.put((relinked, "ewes"), mob)) is none
  before.sizes.put((sized, "ewes"), Private(sized, Count(200)))
  expect broken_from(before, db => db.mobs.put((relinked, "ewes"), mob))
    == "no link is made or undone while its mob has a size"
}

test "every link is to a mob on an earlier day of its farmer's" {
  rule = "every link is to a mob on an earlier day of its farmer's"
  var before = linked_state()
  before.cards.clear()
  expect broken_from(before, db => db.days.put("wed", day_on(9))) is none
  expect broken_from(before, db => db.mobs.remove(("tue", "ewes"))) == rule
  for earlier in ["mon", "wed", "no day"] {
    expect broken_from(before, db => db.mobs.put(("mon", "ewes"), ewes_from(earlier))) == rule
  }

  for (id, day) in [
    ("tue", day_on(3)),
    ("wed", Day { ..day_on(1), farm: "Kinloch" }),
    ("tue", Day { ..day_on(1), farmer_id: "flo" }),
    ("wed", Day { ..day_on(2), farmer_id: "flo" }),
  ] {
    expect broken_from(before, db => db.days.put(id, day)) == rule
  }
}

test "only a mob's last day has its size" {
  size_on = each("tue", "wed")
  broken =
    broken_from(linked_state(), db => db.sizes.put((size_on, "ewes"), Private(size_on, Count(0))))
  expect if size_on == "tue" {
    broken == "only a mob's last day has its size"
  } else {
    broken is none
  }
}

fn accept_with(edit db: State, day_id: Str, sizings: List<Sizing>) {
  _ = db.days.update(day_id, day => { day.acceptance = Acceptance("fay", Moment.epoch(), sizings) })
}

fn ewes_share(size: Count, elsewhere: Count) -> List<Sizing> {
  share = sizing.Share { size, elsewhere: sheet.Sum { sheep: elsewhere, is_worked_out: false } }
  [Sizing { mob_id: "ewes", share }]
}

// Tuesday is accepted, so Wednesday has a share.
fn sized_state(size: Count) -> State {
  var db = linked_state()
  db.sizes.put(("wed", "ewes"), Private("wed", size))
  accept_with(edit db, "tue", [])
  db
}

test "a day is accepted with the shares that it had" {
  expect broken_from(sized_state(200), db => accept_with(edit db, "wed", ewes_share(200, 100)))
    is none
  wrong: List<List<Sizing>> = [[], [Sizing { mob_id: "ewes", share: none }], ewes_share(250, 150)]
  for sizings in wrong {
    expect broken_from(sized_state(250), db => accept_with(edit db, "wed", sizings))
      == "a day is accepted with the shares that it had"
  }
}

test "a day stays accepted while another's share rests on it" {
  var before = sized_state(200)
  expect broken_from(before, db => reopen_as(edit db, "tue", day_on(1))) is none
  accept_with(edit before, "wed", ewes_share(200, 100))
  expect broken_from(before, db => reopen_as(edit db, "wed", day_on(2))) is none
  expect broken_from(before, db => db.days.put("tue", day_on(1)))
    == "a day stays accepted while another's share rests on it"
}

// Accepting two days at once gets past the other rules, since neither of them had a share.
test "a finished mob's counts add up to its size" {
  var before = linked_state()
  size = Count(each(199, 200, 201))
  before.sizes.put(("wed", "ewes"), Private("wed", size))
  broken = broken_from(before, db => {
    for id in ["tue", "wed"] {
      accept_with(edit db, id, [Sizing { mob_id: "ewes", share: none }])
    }
  })

  expect if size == 200 {
    broken is none
  } else {
    broken == "a finished mob's counts add up to its size"
  }
}

test "no acceptance takes a mob over its size" {
  var before = linked_state()
  (size, is_monday_accepted) = (Count(each(99, 100, 199, 200)), each(false, true))
  before.mobs.put(("tue", "ewes"), ewes_from("mon"))
  before.sizes.put(("wed", "ewes"), Private("wed", size))
  if is_monday_accepted { accept_with(edit before, "mon", []) }
  waiting = Sizing { mob_id: "ewes", share: none }
  broken = broken_from(before, db => accept_with(edit db, "tue", [waiting]))
  expect if size < (if is_monday_accepted { 200 } else { 100 }) {
    broken == "no acceptance takes a mob over its size"
  } else {
    broken is none
  }
}

test "a mob that an earlier release left over its size can have its days reopened" {
  var before = linked_state()
  before.mobs.put(("tue", "ewes"), ewes_from("mon"))
  before.sizes.put(("wed", "ewes"), Private("wed", Count(50)))
  for id in ["mon", "tue"] {
    accept_with(edit before, id, [Sizing { mob_id: "ewes", share: none }])
  }

  expect broken_from(before, db => reopen_as(edit db, "tue", day_on(1))) is none
}

test "a change of share is never forgotten" {
  rule = "a change of share is never forgotten"
  var before = linked_state()
  before.share_changes.put("wed", 2)
  expect broken_from(before, db => db.share_changes.put("wed", 3)) is none
  expect broken_from(before, db => db.share_changes.put("wed", 1)) == rule
  expect broken_from(before, db => db.share_changes.remove("wed")) == rule
}

// ## How the pay changed

test "a reopened day keeps its earlier pay" {
  rule = "a reopened day keeps its earlier pay"
  var before = linked_state()
  accept_with(edit before, "mon", [])
  expect broken_from(before, db => db.days.put("mon", day_on(0))) == rule
  expect broken_from(before, db => db.earlier_pay.put("mon", wages_for("mon"))) == rule

  reopen_as(edit before, "mon", day_on(0))
  expect broken_from(before, db => db.earlier_pay.put("mon", wages_for("mon", 300.01))) == rule
  expect broken_from(before, db => db.earlier_pay.remove("mon")) == rule
  expect broken_from(before, db => accept_with(edit db, "mon", [])) == rule
}

test "an entry's amounts never change" {
  rule = "an entry's amounts never change"
  var before = linked_state()
  for id in ["a", "b"] {
    before.history.insert(("mon", id), entry_by("fay", day_id: "mon"))
  }

  before.comparisons.insert(("mon", "a"), no_change("mon"))
  unknown = Private("mon", Comparison.earlier_unknown)

  expect broken_from(before, db => db.comparisons.put(("mon", "latest"), unknown)) is none
  expect broken_from(before, db => db.comparisons.remove(("mon", "a"))) == rule
  for id in ["a", "b", "no entry"] {
    expect broken_from(before, db => db.comparisons.put(("mon", id), unknown)) == rule
  }
}
