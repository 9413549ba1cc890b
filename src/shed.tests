// The people and the day that most scenes start from.
import calls { Edit, ExportCall, Seen }
import time
import server/scenarios { TestClient, wait }
import ../share/rates { Kind, Rates }
import ../share/sheet { Count }
import ./acceptance
import ./account { joined, signed_in }
import ./days
import ./days { ShownDay }
import ./figures
import ./figures { MobFigure, Tally }
import ./main { let_all_in_unchecked }
import ./mobs
import ./people { id_of, invited }
import ./setup { Setup }

// Mere and Tom are shearing today at Glenorchy, which is Fay's farm. `others` has, by login, anyone
// else who has joined this crew.
pub data Shed {
  boss: TestClient,
  fay: TestClient,
  mere: TestClient,
  tom: TestClient,
  others: Map<Text, TestClient> = Map(),
  setup: Setup,
  day_id: Text,
}

pub fn Shed.other(self, login: Str) -> TestClient {
  @others.get(login) else panic("{login} isn't in this crew")
}

// Every scene starts on the first of March.
pub fn march(day: Int) -> time.Date { time.Date.of(2027, 3, day) else panic("that's no date") }

// `suffix` goes after each name, for a scene that has several sheds.
pub fn open_shed(suffix: Str = "") -> Shed {
  (fay, fay_id) = invited("Fay{suffix}", :farmer)
  ((mere, mere_id), (tom, tom_id)) =
    (invited("Mere{suffix}", :shearer), invited("Tom{suffix}", :shearer))
  setup = Setup {
    date: march(1),
    farm: "Glenorchy{suffix}",
    farmer_id: fay_id,
    shearers: [mere_id, tom_id],
    rates: Rates { sheep: 2.50, lambs: 2.15, rams: 5.00 },
  }

  boss = signed_in("boss")
  day_id = boss.send(Server.setup.create(setup))
  Shed { boss, fay, mere, tom, setup, day_id }
}

// The same people, on another sheet.
pub fn Shed.another_day(self, setup: Setup) -> Shed {
  Shed { ..self, setup, day_id: @boss.send(Server.setup.create(setup)) }
}

// An earlier release has let in "thomas", who is called Tom too. He shears in place of Mere.
pub fn Shed.with_two_toms(self) -> Shed {
  var shed = copy self
  shed.others["thomas"] = joined("thomas", called: "Tom")
  let_all_in_unchecked()
  shed.setup.shearers[0] = id_of(@boss, "thomas")
  shed.set_up(shed.setup)
  shed
}

// Invites another shearer, who isn't yet on the day. Returns their account's id.
pub fn Shed.hire(edit self, name: Str) -> Text {
  (shearer, id) = invited(name, :shearer)
  @others[name.lower_ascii()] = shearer
  id
}

pub fn Shed.path(self) -> Text { "/days/{@day_id}" }

pub fn Shed.set_up(self, changed: Setup) {
  saved = @boss.send(Server.setup.of_day(@day_id))
  _ = @boss.send(Server.setup.update(@day_id, Edit.of(saved, changed)))
}

pub fn Shed.add_mob(self, name: Str, kind: Kind = :sheep) -> Text {
  @fay.send(Server.mobs.add(@day_id, mobs.Details { name, kind }))
}

// The call that gives a mob these details. `at` counts the mobs from 0.
pub fn Shed.editing_mob(self, at: Int, details: mobs.Details) -> ExportCall<mobs.Details> {
  mob = copy @day().mobs[at]
  Server.mobs.update(@day_id, mob.id, Edit.of(mob.details, details))
}

// This leaves any link as it is.
pub fn Shed.edit_mob(self, editor: TestClient, at: Int, name: Str, kind: Kind) {
  _ = editor.send(@editing_mob(at, mobs.Details { ..@day().mobs[at].details, name, kind }))
}

// The day as the boss sees it.
pub fn Shed.day(self) -> ShownDay { @boss.send(Server.days.one(@day_id)) }

// Its counts row by row, with a * after each that was worked out.
pub fn Shed.counts(self) -> Text { sheet.counts_of(@day().board.working.sheet.cells) }

// Reads figures as they'd be written on paper, such as "120 ? 200", where a ? is a blank.
fn figures_in(text: Str) -> List<Count?> {
  text.words().list().map(word => Count.of(try word.to_int()))
}

fn refilled(lines: [MobFigure], figures: [Count?]) -> List<MobFigure> {
  List.filled_by(lines.size, i => MobFigure { ..lines[i], sheep: figures[i] })
}

// The call that hands in a count for each mob, and then a day total.
pub fn Shed.tally_call(self, shearer: TestClient, text: Str) -> ExportCall<Tally> {
  (saved, figures) = (shearer.send(Server.days.one(@day_id)).own_tally, figures_in(text))
  tally = Tally { counts: refilled(saved.counts, figures), total: figures[saved.counts.size] }
  Server.figures.hand_in(@day_id, Edit.of(saved, tally))
}

pub fn Shed.sizes_call(self, text: Str) -> ExportCall<List<MobFigure>> {
  saved = @day().sizes
  Server.figures.set_sizes(@day_id, Edit.of(saved, refilled(saved, figures_in(text))))
}

pub fn Shed.hand_in(self, shearer: TestClient, text: Str) {
  _ = shearer.send(@tally_call(shearer, text))
}

// Hands in each shearer's tally, and then Fay's sizes.
pub fn Shed.enter(
  self,
  mere: Str? = none,
  thomas: Str? = none,
  tom: Str? = none,
  hemi: Str? = none,
  fay: Str? = none,
) {
  if mere is some(text) { @hand_in(@mere, text) }
  if thomas is some(text) { @hand_in(@other("thomas"), text) }
  if tom is some(text) { @hand_in(@tom, text) }
  if hemi is some(text) { @hand_in(@other("hemi"), text) }
  if fay is some(text) { _ = @fay.send(@sizes_call(text)) }
}

// A day with two mobs, the ewes and the lambs, and no figures yet.
pub fn shed_with_mobs() -> Shed {
  shed = open_shed()
  _ = shed.add_mob("Ewes")
  _ = shed.add_mob("Lambs", :lambs)
  shed
}

// Three counts are worked out, so Mere has 120 ewes and 80 lambs, and Tom has 90 and 60.
pub fn settled_shed() -> Shed {
  shed = shed_with_mobs()
  shed.enter(mere: "? ? 200", tom: "90 ? 150", fay: "210 ?")
  shed
}

pub fn Shed.accepting(self) -> ExportCall<()> { Server.acceptance.accept(Seen.of(@day().version)) }

pub fn Shed.accept(self) { @boss.send(@accepting()) }

pub fn Shed.reopening(self, reason: Str = "A recount") -> ExportCall<()> {
  Server.acceptance.reopen(Seen.of(@day().version), reason)
}

pub fn Shed.reopen(self) { @boss.send(@reopening()) }

// Mere was paid $472.00 for 120 ewes and 80 lambs, and Tom $354.00 for 90 and 60.
pub fn reopened_shed(tom: Str = "90 60 ?", fay: Str = "? ?") -> Shed {
  shed = shed_with_mobs()
  shed.enter(mere: "120 80 ?", tom: tom, fay: fay)
  shed.accept()
  shed.reopen()
  shed
}

// A day of a realistic size, on which three counts have to be worked out in turn.
pub fn busy_shed() -> Shed {
  var shed = open_shed()
  (hemi_id, isla_id) = (shed.hire("Hemi"), shed.hire("Isla"))
  shed.setup.shearers.extend([hemi_id, isla_id])
  shed.set_up(shed.setup)
  _ = shed.add_mob("Two-tooth ewes")
  _ = shed.add_mob("Mixed-age ewes")
  _ = shed.add_mob("Works lambs", :lambs)
  _ = shed.add_mob("Rams", :rams)
  shed.enter(mere: "96 ? ? 6 291", tom: "84 102 ? 0 247", fay: "341 410 255 14")
  shed.enter(hemi: "91 110 70 8 279")
  shed.hand_in(shed.other("isla"), "70 83 50 0 ?")
  shed
}

// ## A mob that takes several days

// Mere and Hemi began the ewes on Monday, and have handed nothing in. It's now Thursday.
pub fn monday_shed() -> Shed {
  var shed = open_shed()
  hemi_id = shed.hire("Hemi")
  shed.setup.shearers[1] = hemi_id

  // It's a new day, so that Tom isn't in its history.
  shed.boss.send(Server.setup.delete(Seen.of(shed.day().version)))
  shed = shed.another_day(shed.setup)
  _ = shed.add_mob("Ewes")
  wait(72h)
  shed
}

// Mere has 200 and Hemi 180*, and the day is accepted.
pub fn Shed.settle_monday(self) {
  @enter(mere: "200 ?", hemi: "? 180")
  @accept()
}

// Mere and Tom, at the same farm on another date.
pub fn Shed.on_march(self, day: Int) -> Shed {
  shearers: List<Text> = [id_of(@boss, "mere"), id_of(@boss, "tom")]
  @another_day(Setup { ..@setup, date: march(day), shearers })
}

pub fn Shed.first_mob(self) -> Text { @day().mobs[0].id }

// The call that adds the ewes to this day, carrying on an earlier day's first mob.
pub fn Shed.carrying_on(self, earlier: Shed) -> ExportCall<Text> {
  Server.mobs.add(@day_id, mobs.Details {
    name: "Ewes",
    kind: :sheep,
    carries_on: earlier.first_mob(),
  })
}

pub fn Shed.carry_on(self, earlier: Shed) { _ = @fay.send(@carrying_on(earlier)) }

// Links this day's first mob to an earlier day's, or undoes its link.
pub fn Shed.link(self, editor: TestClient, earlier: Shed?) {
  carries_on = earlier.map(it => it.first_mob())
  _ = editor.send(@editing_mob(0, mobs.Details { ..@day().mobs[0].details, carries_on }))
}

// Monday's ewes are carried on to Tuesday, and neither day has figures.
pub fn linked_days() -> (Shed, Shed) {
  monday = monday_shed()
  tuesday = monday.on_march(2)
  tuesday.carry_on(monday)
  (monday, tuesday)
}

// Monday is accepted with 380* of the 670 ewes. On Tuesday Mere has 150, which leaves Tom 140*.
pub fn two_day_shed() -> (Shed, Shed) {
  (monday, tuesday) = linked_days()
  monday.settle_monday()
  tuesday.enter(mere: "150 ?", fay: "670")
  (monday, tuesday)
}

// 670 ewes were handed in and accepted on Monday and Tuesday. Thursday has the rest, with no size
// yet, and some lambs. Tom only knows his total.
pub fn thursday_shed() -> Shed {
  (monday, tuesday) = linked_days()
  monday.enter(mere: "200 ?", hemi: "180 ?")
  tuesday.enter(mere: "150 ?", tom: "140 ?")
  monday.accept()
  tuesday.accept()
  thursday = monday.on_march(4)
  thursday.carry_on(tuesday)
  _ = thursday.add_mob("Lambs", :lambs)
  thursday.enter(mere: "60 100 ?", tom: "? ? 170")
  thursday
}
