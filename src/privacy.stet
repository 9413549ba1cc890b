// Proves that the farmer can't learn the rates or pay, and that a stranger can't find a day by
// asking for it. Each function makes a call twice, with and without a secret, and compares what
// comes of it. Nothing calls them. A new export needs one of its own.
import calls { Edit, Seen }
import time
import server/backend { Now, Staff, Tx, User }
import server/private_rows { Private }
import server/store
import ../share/rates { Rates }
import ../share/wages { Comparison, Wage }
import ./acceptance
import ./acceptance { Version }
import ./access
import ./access { Viewer }
import ./account
import ./day_list
import ./days
import ./figures
import ./figures { MobFigure, Tally }
import ./history
import ./history { Limit, Note }
import ./mobs
import ./mobs { Details, ShownMob }
import ./pay
import ./roles { Role }
import ./setup
import ./setup { Setup }
import ./state { Day, State, Terms }

// Other rates for one day, other earlier pay, and another comparison for any one of its entries.
pub data Secret {
  day_id: Text,
  rates: Rates,
  earlier_pay: List<Wage>,
  entry_id: Text,
  comparison: Comparison,
}

fn with_secret(db: State, secret: Secret) -> State {
  var changed = copy db
  changed.terms.put(secret.day_id, Private(secret.day_id, Terms { rates: secret.rates }))
  changed.comparisons.put(
    (secret.day_id, secret.entry_id),
    Private(secret.day_id, secret.comparison),
  )
  changed.earlier_pay.put(secret.day_id, Private(secret.day_id, secret.earlier_pay))
  changed
}

// A refusal could give a rate away too, so it's compared like a reply.
type Outcome<T, E> = replied(T) | refused(E)

fn outcome<T, E>(call: fn() -> T fails E) -> Outcome<T, E> {
  :replied(call() catch failure { return :refused(failure) })
}

// ## Queries

// This doesn't ask access.stet, or a mistake there would change the rule along with the code.
fn may_know(db: State, user: User, secret: Secret) -> Bool {
  user.role >= Role.boss.rank()
    or (db.days.get(secret.day_id) is some(day) and day.shearers.has(user.id))
}

fn reads_alike<T, E>(db: State, secret: Secret, query: fn(State) -> T fails E) -> ProofOnly<Bool> {
  changed = with_secret(db, secret)
  first = outcome(() => query(db))
  second = outcome(() => query(changed))
  proof_only(identical(first, second))
}

pub fn day_hides_rates_and_pay(
  db: State,
  secret: Secret,
  user: User,
  now: Now,
  day_id: Text,
) -> ProofOnly<Bool> fails nothing {
  claim result

  if may_know(db, user, secret) { return proof_only(true) }
  reads_alike(db, secret, it => days.one(user, it, now, day_id))
}

pub fn statement_hides_rates_and_pay(
  db: State,
  secret: Secret,
  user: User,
  now: Now,
  from: time.Date?,
  to: time.Date?,
) -> ProofOnly<Bool> fails nothing {
  claim result

  if may_know(db, user, secret) { return proof_only(true) }

  // Both statements are made from the same days, and the secret's isn't one of them.
  changed = with_secret(db, secret)
  crew_days = access.paid_days(db, user) catch _ { return proof_only(false) }
  other_days = access.paid_days(changed, user) catch _ { return proof_only(false) }
  prove identical(crew_days, other_days)
  accepted = pay.accepted_in(pay.period_for(crew_days, now, from, to), crew_days)
  prove every it in accepted { it.day_id != secret.day_id and it.is_current(db) }
  _ = other_days_pay_alike(db, secret, accepted)

  reads_alike(db, secret, it => pay.statement(user, it, now, from, to))
}

fn other_days_pay_alike(db: State, secret: Secret, others: [Viewer]) -> ProofOnly<Bool> {
  proved require every it in others { it.is_current(db) and it.day_id != secret.day_id }
  claim identical(pay.lines_by_day(db, others), pay.lines_by_day(with_secret(db, secret), others))

  first = pay.lines_by_day(db, others)
  second = pay.lines_by_day(with_secret(db, secret), others)
  proof_only(identical(first, second))
}

pub fn list_hides_rates_and_pay(db: State, secret: Secret, user: User, now: Now) -> ProofOnly<Bool>
    fails nothing {
  claim result

  reads_alike(db, secret, it => day_list.all(user, it, now))
}

pub fn history_hides_rates_and_pay(
  db: State,
  secret: Secret,
  user: User,
  day_id: Text,
  limit: Limit,
) -> ProofOnly<Bool> fails nothing {
  claim result

  if may_know(db, user, secret) { return proof_only(true) }
  prove if day_id == secret.day_id and access.viewer(db, user, day_id) returns viewer {
    not viewer.is_crew()
  }

  reads_alike(db, secret, it => history.recent(user, it, day_id, limit))
}

pub fn account_hides_rates_and_pay(db: State, secret: Secret, user: User) -> ProofOnly<Bool>
    fails nothing {
  claim result

  reads_alike(db, secret, it => account.me(user, it))
}

// ## Mutations

data Run<T, E> { outcome: Outcome<T, E>, saved: State }

// Leaves the rates and pay out of what was saved, so that a copy of them anywhere else would show.
fn run<T, E>(db: State, tx: Tx, mutation: fn(edit State, edit Tx) -> T fails E) -> Run<T, E> {
  var saved = copy db, own_tx = copy tx

  // allow(lost-edit): it's a dry run.
  ended = outcome(() => mutation(edit saved, edit own_tx))
  saved.terms = store.Table()
  saved.earlier_pay = store.Table()
  saved.comparisons = store.Table()
  Run { outcome: ended, saved }
}

fn writes_alike<T, E>(
  db: State,
  secret: Secret,
  tx: Tx,
  mutation: fn(edit State, edit Tx) -> T fails E,
) -> ProofOnly<Bool> {
  first = run(db, tx, mutation)
  second = run(with_secret(db, secret), tx, mutation)
  proof_only(identical(first, second))
}

pub fn tally_hides_rates_and_pay(
  db: State,
  secret: Secret,
  tx: Tx,
  day_id: Text,
  change: Edit<Tally>,
) -> ProofOnly<Bool> fails nothing {
  claim result

  writes_alike(db, secret, tx, (d, t) => figures.hand_in(edit d, edit t, day_id, change))
}

pub fn sizing_hides_rates_and_pay(
  db: State,
  secret: Secret,
  tx: Tx,
  day_id: Text,
  change: Edit<List<MobFigure>>,
) -> ProofOnly<Bool> fails nothing {
  claim result

  writes_alike(db, secret, tx, (d, t) => figures.set_sizes(edit d, edit t, day_id, change))
}

pub fn new_mob_hides_rates_and_pay(
  db: State,
  secret: Secret,
  tx: Tx,
  day_id: Text,
  details: Details,
) -> ProofOnly<Bool> fails nothing {
  claim result

  writes_alike(db, secret, tx, (d, t) => mobs.add(edit d, edit t, day_id, details))
}

pub fn mob_edit_hides_rates_and_pay(
  db: State,
  secret: Secret,
  tx: Tx,
  day_id: Text,
  mob_id: Text,
  change: Edit<Details>,
) -> ProofOnly<Bool> fails nothing {
  claim result

  writes_alike(db, secret, tx, (d, t) => mobs.update(edit d, edit t, day_id, mob_id, change))
}

pub fn mob_removal_hides_rates_and_pay(
  db: State,
  secret: Secret,
  tx: Tx,
  day_id: Text,
  seen: Seen<ShownMob>,
) -> ProofOnly<Bool> fails nothing {
  claim result

  writes_alike(db, secret, tx, (d, t) => mobs.remove(edit d, edit t, day_id, seen))
}

pub fn note_hides_rates_and_pay(
  db: State,
  secret: Secret,
  tx: Tx,
  day_id: Text,
  note: Note,
) -> ProofOnly<Bool> fails nothing {
  claim result

  writes_alike(db, secret, tx, (d, t) => history.add_note(edit d, edit t, day_id, note))
}

pub fn accepting_hides_rates_and_pay(
  db: State,
  secret: Secret,
  tx: Tx,
  staff: Staff,
  seen: Seen<Version>,
) -> ProofOnly<Bool> fails nothing {
  claim result

  writes_alike(db, secret, tx, (d, t) => acceptance.accept(staff, edit d, edit t, seen))
}

pub fn reopening_hides_rates_and_pay(
  db: State,
  secret: Secret,
  tx: Tx,
  staff: Staff,
  seen: Seen<Version>,
  reason: Note,
) -> ProofOnly<Bool> fails nothing {
  claim result

  writes_alike(db, secret, tx, (d, t) => acceptance.reopen(staff, edit d, edit t, seen, reason))
}

pub fn deleting_hides_rates_and_pay(
  db: State,
  secret: Secret,
  tx: Tx,
  staff: Staff,
  seen: Seen<Version>,
) -> ProofOnly<Bool> fails nothing {
  claim result

  writes_alike(db, secret, tx, (d, t) => setup.delete(staff, edit d, edit t, seen))
}

pub fn new_day_hides_rates(
  db: State,
  tx: Tx,
  staff: Staff,
  new: Setup,
  rates: Rates,
) -> ProofOnly<Bool> fails nothing {
  claim result

  first = run(db, tx, (d, t) => setup.create(staff, edit d, edit t, new))
  second = run(db, tx, (d, t) => setup.create(staff, edit d, edit t, Setup { ..new, rates }))
  proof_only(identical(first, second))
}

// A change to the set-up goes in the history, which says whether there are new rates, but not what
// they are.
pub fn new_setup_hides_new_rates(
  db: State,
  tx: Tx,
  staff: Staff,
  day_id: Text,
  was: Setup,
  now: Setup,
  rates: Rates,
) -> ProofOnly<Bool> fails nothing {
  claim result

  if was.rates == now.rates or was.rates == rates { return proof_only(true) }
  other = Setup { ..now, rates }
  first = run(db, tx, (d, t) => setup.update(staff, edit d, edit t, day_id, Edit.of(was, now)))
  second = run(db, tx, (d, t) => setup.update(staff, edit d, edit t, day_id, Edit.of(was, other)))
  proof_only(identical(first.saved, second.saved))
}

// Nor does it say what they were, or anything about the pay.
pub fn new_setup_hides_old_rates_and_pay(
  db: State,
  secret: Secret,
  tx: Tx,
  boss: Viewer,
  day: Day,
  has_new_rates: Bool,
) -> ProofOnly<Bool> fails nothing {
  claim result

  writes_alike(db, secret, tx, (d, t) => setup.change_day(edit d, edit t, boss, day, has_new_rates))
}

// ## Strangers

// Asking for a day that you have no part in gets just what asking for one that doesn't exist does.
pub fn refusal_hides_day(
  db: State,
  user: User,
  now: Now,
  day_id: Text,
  limit: Limit,
) -> ProofOnly<Bool> fails nothing {
  claim result

  day = db.days.get(day_id) else return proof_only(true)
  is_on_it = day.farmer_id == user.id or day.shearers.has(user.id)
  if is_on_it or user.role >= Role.boss.rank() { return proof_only(true) }

  empty = State {}
  sheet = outcome(() => days.one(user, db, now, day_id))
  no_sheet = outcome(() => days.one(user, empty, now, day_id))
  entries = outcome(() => history.recent(user, db, day_id, limit))
  no_entries = outcome(() => history.recent(user, empty, day_id, limit))
  proof_only(identical(sheet, no_sheet) and identical(entries, no_entries))
}
