// Runs generated actions on the real server and on a plain model of two days, and compares the
// sheets, what's allowed, the pay and its changes after each. The model shares no code with the
// server.
import calls { Seen }
import server/scenarios { kill, start, TestClient }
import ../share/earnings { by_shearer }
import ../share/rates { Kind, Rates }
import ../share/sheet
import ./history
import ./main { play }
import ./mobs
import ./pay
import ./setup { Setup }
import ./shed { Shed, shed_with_mobs }
import ../share/wages

// Two days, two shearers and two mobs, with counts so small that they're often 0 and often add up.
type Two = Int where 0 <= it <= 1
type Few = Int where 0 <= it <= 2

type Step =
  | hand_in(shearer: Two, ewes: Few?, lambs: Few?, total: Few?)
  | size_mobs(ewes: Few?, lambs: Few?)
  | set_kind(mob: Two, kind: Kind)
  | add_spare_mob(is_by_boss: Bool)
  | set_rates(cents: u8)
  | accept
  | reopen
  | crash

type Steps = List<(Two, Step)> where it.size <= 12

// `counts` has Mere's two and then Tom's. `totals` has Mere's and Tom's, and then the mobs' sizes.
data Paper {
  counts: List<Int?> = [none, none, none, none],
  totals: List<Int?> = [none, none, none, none],
  kinds: List<Kind> = [:sheep, :lambs],
  cents: List<Int> = [250, 215, 500],
  is_accepted: Bool = false,
  payslips: List<List<Slip>> = [],  // Mere's and Tom's, for each acceptance so far
}

// Some cents, and whether they have a star.
type Slip = (Int, Bool)

// A shearer's place on the sheet, their new pay, their old pay and the difference.
type Listed = (Int, Slip, Slip, Slip)

// The two counts that each total is made of.
const parts: [(Int, Int)] = [(0, 1), (2, 3), (0, 2), (1, 3)]

fn Paper.filled(self) -> List<Int?> {
  var counts = copy @counts
  while @next_fill(counts) is some((at, sheep)) { counts[at] = sheep }
  counts
}

fn Paper.next_fill(self, counts: [Int?]) -> (Int, Int)? {
  for i, (a, b) in parts {
    total = @totals[i] else continue
    for (blank, other) in [(a, b), (b, a)] {
      if counts[blank] is none and counts[other] is some(known) and known <= total {
        return (blank, total - known)
      }
    }
  }

  none
}

fn Paper.adds_up(self) -> Bool {
  counts = @filled()
  for i, (a, b) in parts {
    (some(first), some(second)) = (counts[a], counts[b]) else return false
    if @totals[i] is some(total) and total != first + second { return false }
  }

  true
}

fn Paper.cents_for(self, shearer: Int) -> Int {
  if not @is_accepted { return 0 }
  counts = @filled()
  [0, 1].sum(mob => {
    sheep = counts[2 * shearer + mob] else panic("an accepted day has no blanks")
    sheep * @cents[Int(@kinds[mob])]
  })
}

fn Paper.slip_for(self, shearer: Int) -> Slip {
  (@cents_for(shearer), @counts[2 * shearer] is none or @counts[2 * shearer + 1] is none)
}

// What each acceptance but the first lists for these shearers.
fn Paper.listed_for(self, shearers: [Int]) -> List<List<Listed>> {
  var entries = List<List<Listed>>()
  for at in 1..@payslips.size {
    var lines = List<Listed>()
    for shearer in shearers {
      (was, now) = (@payslips[at - 1][shearer], @payslips[at][shearer])
      if now.0 != was.0 {
        lines.push((shearer, now, was, (now.0 - was.0, now.1 or was.1)))
      }
    }

    entries.push(lines)
  }

  entries
}

fn Paper.text(self) -> Text {
  var figures = List<Text>()
  for at, count in @filled() {
    mark = if count is not none and @counts[at] is none { "*" } else { "" }
    figures.push("{written([count])}{mark}")
  }

  figures.join(" ")
}

fn written(figures: [Int?]) -> Text {
  words: List<Text> = figures.map(it => if it is some(sheep) { "{sheep}" } else { "?" })
  words.join(" ")
}

fn Paper.has_day_total(self) -> Bool { @totals[0] is not none or @totals[1] is not none }

// Returns whether the step is allowed, and only takes it if so.
fn Paper.try_step(edit self, step: Step) -> Bool {
  if @is_accepted and step is not (:reopen | :crash) { return false }
  match step {
    :hand_in(shearer, ewes, lambs, total) => {
      @counts[2 * shearer] = ewes
      @counts[2 * shearer + 1] = lambs
      @totals[shearer] = total
    }
    :size_mobs(ewes, lambs) => {
      @totals[2] = ewes
      @totals[3] = lambs
    }
    :set_kind(mob, kind) => {
      is_counted = @counts[mob] is not none or @counts[2 + mob] is not none
      if (is_counted or @has_day_total()) and kind != @kinds[mob] { return false }
      @kinds[mob] = kind
    }
    :add_spare_mob(is_by_boss) => return is_by_boss or not @has_day_total()
    :set_rates(cents) => @cents = [Int(cents), Int(cents) + 1, Int(cents) + 2]
    :accept => {
      if not @adds_up() { return false }
      @is_accepted = true
      @payslips.push([@slip_for(0), @slip_for(1)])
    }
    :reopen => return replace(edit @is_accepted, false)
    :crash => {}
  }

  true
}

fn send_step(shed: Shed, step: Step) {
  match step {
    :hand_in(0, ewes, lambs, total) => shed.enter(thomas: written([ewes, lambs, total]))
    :hand_in(_, ewes, lambs, total) => shed.enter(tom: written([ewes, lambs, total]))
    :size_mobs(ewes, lambs) => shed.enter(fay: written([ewes, lambs]))
    :set_kind(at, kind) => shed.edit_mob(shed.fay, at, shed.day().mobs[at].details.name, kind)
    :add_spare_mob(is_by_boss) => {
      adder = if is_by_boss { shed.boss } else { shed.fay }
      _ = adder.send(Server.mobs.add(shed.day_id, mobs.Details { name: "Spare", kind: :lambs }))

      // The paper only has room for two.
      shed.boss.send(Server.mobs.remove(shed.day_id, Seen.of(shed.day().mobs[2])))
    }
    :set_rates(cents) => {
      rate = rates.Dollars.units(cents)
      shed.set_up(Setup {
        ..shed.setup,
        rates: Rates { sheep: rate, lambs: rate + 0.01, rams: rate + 0.02 },
      })
    }
    :accept => shed.accept()
    :reopen => shed.reopen()
    :crash => {
      kill()
      start([])
    }
  }
}

fn slip_of(amount: wages.Amount) -> Slip { (amount.dollars.units, amount.is_worked_out) }

// The lines of each entry that speaks of pay, with the oldest first.
fn listed_for(shed: Shed, reader: TestClient) -> List<List<Listed>> {
  entries = reader.send(Server.history.recent(shed.day_id, 1000)).entries.reversed()
  entries.filter_map(entry => {
    :changes(changes) = try entry.pay else panic("this release reopened the day")
    changes.map(it => {
      place = shed.setup.shearers.find(it.shearer_id) else panic("nobody else is on the day")
      (Int(place), slip_of(it.now), slip_of(it.was), slip_of(it.difference))
    })
  })
}

fn compare_changes(shed: Shed, paper: Paper) {
  crews = listed_for(shed, shed.boss)
  expect crews == paper.listed_for([0, 1])
  expect listed_for(shed, shed.other("thomas")) == paper.listed_for([0])
  expect listed_for(shed, shed.tom) == paper.listed_for([1])
  expect listed_for(shed, shed.fay).is_empty()
  if not paper.is_accepted { return }

  // Their first pay and the differences since come to what the statement pays them.
  lines = shed.boss.send(Server.pay.statement(none, none)).lines
  for i, id in shed.setup.shearers {
    since = crews.flatten().filter(line => line.0 == i).sum(line => line.3.0)
    paid = lines.filter(line => line.day_id == shed.day_id and line.shearer_id == id)
    expect paper.payslips[0][i].0 + since == paid.sum(line => line.pay().units)
  }
}

// The two shearers have the same name, and both days the same date.
fn compare(steps: [(Two, Step)]) {
  first = shed_with_mobs().with_two_toms()
  second = first.another_day(Setup { ..first.setup, farm: "Kinloch" })
  _ = (second.add_mob("Ewes"), second.add_mob("Lambs", :lambs))
  sheds = [copy first, second]
  var papers = [Paper {}, Paper {}]
  for (day, step) in steps {
    if papers[day].try_step(step) {
      send_step(sheds[day], step)
    } else {
      expect send_step(sheds[day], step) fails e and e.kind is (:invalid | :forbidden)
    }

    for i, shed in sheds {
      expect sheet.counts_of(shed.day().board.working.sheet.cells) == papers[i].text()
      compare_changes(shed, papers[i])
    }

    crew = by_shearer(first.boss.send(Server.pay.statement(none, none)).lines)
    for i, shearer in [first.other("thomas"), copy first.tom] {
      owed = papers.sum(paper => paper.cents_for(i))
      own = shearer.send(Server.pay.statement(none, none)).lines
      expect own.sum(line => line.pay().units) == owed
      expect crew
          .filter(row => row.id == first.setup.shearers[i])
          .sum(row => row.earned.pay.dollars.units)
        == owed
    }
  }
}

test "the server agrees with a tally sheet that's kept on paper" (steps: Steps) with scenarios {
  set_time_limit(2m)
  play(() => compare(steps))
}

// Steps from an empty sheet seldom get as far as pay.
test "it still agrees once both days have been accepted" (steps: Steps) with scenarios {
  set_time_limit(2m)
  settling: List<(Two, Step)> = [
    (0, :hand_in(0, 2, none, 2)),
    (0, :hand_in(1, none, 1, 2)),
    (0, :accept),
    (1, :set_rates(77)),
    (1, :set_kind(1, :rams)),
    (1, :hand_in(1, 0, 1, none)),
    (1, :size_mobs(1, 2)),
    (1, :accept),
  ]

  play(() => compare(settling + steps))
}

// Tom's ewes are worked out from the size, unless he hands them in.
data Recount { ewes: (Few, Few), lambs: (Few, Few), is_handed_in: Bool, cents: u8?, crashes: Bool }

type Recounts = List<(Two, Recount)> where 2 <= it.size <= 5

// Nor do they often accept a day again.
test "it agrees on how the pay changed each time" (recounts: Recounts) with scenarios {
  set_time_limit(2m)
  var steps = List<(Two, Step)>()
  for (day, it) in recounts {
    size = Few.of(it.ewes.0 + it.ewes.1)
    toms_ewes: Few? = if it.is_handed_in or size is none { it.ewes.1 } else { none }
    steps.extend([
      (day, :reopen),
      (day, :hand_in(0, it.ewes.0, it.lambs.0, none)),
      (day, :hand_in(1, toms_ewes, it.lambs.1, none)),
      (day, :size_mobs(size, none)),
    ])

    if it.cents is some(cents) { steps.push((day, :set_rates(cents))) }
    if it.crashes { steps.push((day, :crash)) }
    steps.push((day, :accept))
  }

  play(() => compare(steps))
}
