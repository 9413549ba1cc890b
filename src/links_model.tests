// Runs generated links, figures and decisions on the real server and on a plain model of three
// days, and compares the sheets and what's allowed after each. The model is written from the rules
// in NOTES.md, and shares no code with the server.
import server/scenarios { kill, start }
import ./days { ShownDay }
import ./main { play }
import ./shares { sizings_in }
import ./shed { monday_shed, Shed }

type Three = Int where 0 <= it <= 2
type Whole = Int where 0 <= it <= 9

// Each day has one mob, of which Mere has handed in 1.
type Step = link(to: Three?) | size(Whole?) | toms_count(Three?) | accept | reopen | crash
type Steps = List<(Three, Step)> where it.size <= 16

// `kept` is the size and the other days' sum that it was accepted with.
data Paper {
  link: Int? = none,
  size: Int? = none,
  tom: Int? = none,
  is_accepted: Bool = false,
  kept: (Int, Int)? = none,
}

fn first_day(papers: [Paper], day: Int) -> Int {
  if papers[day].link is some(earlier) { first_day(papers, earlier) } else { day }
}

fn days_of(papers: [Paper], day: Int) -> List<Int> {
  [0, 1, 2].filter(other => first_day(papers, other) == first_day(papers, day))
}

fn size_of(papers: [Paper], day: Int) -> Int? {
  days_of(papers, day).filter_map(it => papers[it].size).first()
}

fn share_of(papers: [Paper], day: Int) -> (Int, Int)? {
  if papers[day].is_accepted { return papers[day].kept }
  others = days_of(papers, day).filter(other => other != day)
  if others.any(other => not papers[other].is_accepted) { return none }
  elsewhere = others.sum(other => 1 + (toms_of(papers, other) else panic("it was accepted")))
  (try size_of(papers, day), elsewhere)
}

fn toms_of(papers: [Paper], day: Int) -> Int? {
  if papers[day].tom is some(count) { return count }
  (size, elsewhere) = try share_of(papers, day)
  if size - elsewhere >= 1 { size - elsewhere - 1 } else { none }
}

// How far an open day's known counts and the accepted days' go over a size that's still waiting.
fn over_by(papers: [Paper], day: Int) -> Int? {
  if papers[day].is_accepted or share_of(papers, day) is not none { return none }
  counted = days_of(papers, day).filter(it => it == day or papers[it].is_accepted)
  over = counted.sum(it => 1 + (toms_of(papers, it) else 0)) - (try size_of(papers, day))
  if over > 0 { over } else { none }
}

// Returns whether the step is allowed, and only takes it if so.
fn try_step(edit papers: List<Paper>, day: Int, step: Step) -> Bool {
  if papers[day].is_accepted != (step is :reopen) { return step is :crash }
  match step {
    :link(to) => {
      if to == papers[day].link { return true }
      if size_of(papers, day) is not none { return false }
      if to is some(earlier) {
        is_taken = papers.any(it => it.link == earlier)
        if earlier >= day or is_taken or size_of(papers, earlier) is not none { return false }
      }

      papers[day].link = to
    }
    :size(sheep) => {
      if sheep is not none and papers.any(it => it.link == day) { return false }
      papers[day].size = sheep
    }
    :toms_count(sheep) => papers[day].tom = sheep
    :accept => {
      (count, share) = (toms_of(papers, day) else return false, share_of(papers, day))
      if share is some((size, elsewhere)) and 1 + count != size - elsewhere { return false }
      if over_by(papers, day) is not none { return false }
      papers[day].kept = share
      papers[day].is_accepted = true
    }
    :reopen => {
      others = days_of(papers, day).filter(other => other != day)
      if others.any(it => papers[it].is_accepted and papers[it].kept is not none) { return false }
      papers[day].is_accepted = false
    }
    :crash => {}
  }

  true
}

fn send_step(sheds: [Shed], day: Int, step: Step) {
  shed = sheds[day]
  match step {
    :link(to) => shed.link(shed.boss, to.map(it => copy sheds[it]))
    :size(sheep) => shed.enter(fay: written(sheep))
    :toms_count(sheep) => shed.enter(tom: "{written(sheep)} ?")
    :accept => shed.accept()
    :reopen => shed.reopen()
    :crash => {
      kill()
      start([])
    }
  }
}

fn written(figure: Int?) -> Text {
  if figure is some(sheep) { "{sheep}" } else { "?" }
}

fn compare_day(papers: [Paper], day: Int, shed: Shed) {
  count = toms_of(papers, day)
  mark = if count != papers[day].tom { "*" } else { "" }
  expect shed.counts() == "1 {written(count)}{mark}"

  others = days_of(papers, day).filter(other => other != day)
  var expected = List<Text>()
  if share_of(papers, day) is some((size, elsewhere)) and not others.is_empty() {
    star = if others.any(other => papers[other].tom is none) { "*" } else { "" }
    expected.push("{size} - {elsewhere}{star} = {size - elsewhere}")
  }

  expect sizings_in(shed).filter(it => it != "waiting") == expected
  expect shed.day().board.overruns.first().map(it => it.excess().sheep) == over_by(papers, day)
  if share_of(papers, day) is none {
    expect (shed.day().status is :conflict) == (over_by(papers, day) is not none)
  }
}

// The three harms, judged by what the server sends and not by the model.
fn check_harms(was: ShownDay, now: ShownDay, all: [ShownDay]) {
  if was.status is :accepted and now.status is :accepted {
    expect now.board == was.board and now.pay == was.pay
  }

  linked = now.linked_mobs.flat_map(mob => mob.days.map(it => copy it.id))
  whole = all.filter(it => it.id == now.id or linked.has(it.id))
  if now.sizes[0].sheep is some(size) and whole.all(it => it.status is :accepted) {
    expect whole.sum(it => it.pay.sum(line => line.shorn.sheep)) == size
  }

  if was.status is not :accepted and now.status is :accepted {
    paid = whole.filter(it => it.status is :accepted).flat_map(it => copy it.pay)
    for size in whole.filter_map(it => it.sizes[0].sheep) {
      expect paid.sum(line => line.shorn.sheep) <= size
    }
  }
}

fn compare(steps: [(Three, Step)]) {
  crew = monday_shed()
  sheds = [2, 3, 4].map(date => crew.on_march(date))
  for shed in sheds {
    _ = shed.add_mob("Ewes")
    shed.enter(mere: "1 ?")
  }

  var papers = List.filled(3, Paper {}), before = sheds.map(shed => shed.day())
  for (day, step) in steps {
    if try_step(edit papers, day, step) {
      send_step(sheds, day, step)
    } else {
      expect send_step(sheds, day, step) fails e and e.kind is :invalid
    }

    shown = sheds.map(shed => shed.day())
    for i, shed in sheds {
      compare_day(papers, i, shed)
      check_harms(before[i], shown[i], shown)
    }

    before = shown
  }
}

// Steps from three empty days seldom get as far as a share, so most runs start partway along these.
const finishing: List<(Three, Step)> = [
  (1, :link(0)),
  (2, :link(1)),
  (0, :toms_count(1)),
  (2, :toms_count(0)),
  (0, :accept),
  (2, :size(5)),
  (2, :accept),
  (1, :accept),
]

type Start = Int where 0 <= it <= 8

test "the server agrees with three days that are linked on paper" (start_at: Start, steps: Steps)
    with scenarios {
  set_time_limit(4m)
  play(() => compare(finishing[..8 - start_at] + steps))
}

test "the server agrees with the paper while a small size waits for two open days" (
  size: Whole,
  counts: [Three; 3],
  steps: Steps,
) with scenarios {
  set_time_limit(4m)
  var first: List<(Three, Step)> = [(1, :link(0)), (2, :link(1)), (2, :size(size))]
  for day, count in counts {
    first.extend([(Three(day), :toms_count(count)), (Three(day), :accept)])
  }

  play(() => compare(first + steps))
}
