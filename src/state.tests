// These tests break each rule in rules.stet on purpose. The mutations never do, so nothing else
// would notice if a rule were weakened or removed.

fn glenorchy() -> Day {
  Day {
    date: time.date(Moment.epoch()),
    farm: "Glenorchy",
    farmer_id: "fay",
    shearers: ["mere", "tom"],
  }
}

// Returns the name of the rule that stops `user_id` from making this edit, or none.
fn broken_rule(user_id: Str, make_edit: fn(edit State)) -> Text? {
  var before = State {}
  before.days.insert("day", glenorchy())
  role: Role = if user_id == "boss" { :boss } else { :shearer }
  var after = copy before, tx = saved_state.fake_tx(user_id, Moment.epoch(), role.rank())
  make_edit(edit after)
  saved_state.run_rules(before, after, edit tx)
  tx.broken_rule.map(broken => "{broken.text()}")
}

test "only a boss can set someone else's name" {
  expect broken_rule(each("mere", "boss"), db => db.names.put("mere", "Mere")) is none
  expect broken_rule("tom", db => db.names.put("mere", "Mere"))
    == "only a boss can set someone else's name"
}

test "only a boss sets up a day" {
  moved = Day { ..glenorchy(), farm: "Kinloch" }
  expect broken_rule("boss", db => db.days.put("day", moved)) is none
  expect broken_rule(each("fay", "mere"), db => db.days.put("day", moved))
    == "only a boss sets up a day"
  raised = Private("day", Terms { rates: Rates { sheep: 9.00, lambs: 9.00, rams: 9.00 } })
  expect broken_rule("mere", db => db.terms.put("day", raised)) == "only a boss sets up a day"
}

test "only the farmer or a boss lists the mobs" {
  rams = Mob { name: "Rams", kind: :rams }
  expect broken_rule(each("fay", "boss"), db => db.mobs.put(("day", "rams"), rams)) is none
  expect broken_rule(each("mere", "sam"), db => db.mobs.put(("day", "rams"), rams))
    == "only the farmer or a boss lists the mobs"
}
