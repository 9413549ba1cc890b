// The boss's form for setting up a day, or changing how one is set up.
import calls
import editing { Draft }
import locale
import router
import widgets/dialog
import ../../src/days
import ../../src/people
import ../../src/people { Person }
import ../../src/setup
import ../../src/setup { Setup }
import ./layout { Field, Shell }

view NewDay() at "/new-day" in Shell {
  live everyone = await Server.people.list()
  live latest = await Server.setup.latest()
  var today = locale.local_date(Clock.now())
  var draft = Draft<Setup>.blank().preset((edit new) => {
    if @latest is some(last) { new.set(still_possible(last, @everyone)) }
    if @today is some(date) { new.date.set(date) }
  })

  <title>"New day"</title>
  <hgroup>
    <h1>"New day"</h1>
    if @latest is not none { <p>"This starts from the last day that you set up."</p> }
  </hgroup>
  <form
    class="card setup"
    edits={edit @draft}
    key={1}
    on.submit={
      day_id = await Server.setup.create(form)
      form.reset()
      router.push("/days/{day_id}")
    }
  >
    <SetupFields draft={edit @draft} everyone={@everyone} saved={none}/>
    <footer>
      <button class="primary">"Open the sheet"</button>
      <button type="button" on.click={router.push("/")}>"Cancel"</button>
    </footer>
  </form>
}

view EditDay(day_id: Text) at "/days/{day_id}/setup" in Shell {
  live everyone = await Server.people.list()
  live saved = await Server.setup.of_day(day_id)
  live day = await Server.days.one(day_id)
  live decision = calls.deciding_on(@day.version)
  var draft = Draft.of(@saved)

  <title>"Set up {@saved.farm}"</title>
  <h1>"Set up {@saved.farm}"</h1>
  <form
    class="card setup"
    edits={edit @draft}
    key={day_id}
    on.submit={
      await Server.setup.update(day_id, form)
      router.push("/days/{day_id}")
    }
  >
    <SetupFields draft={edit @draft} everyone={@everyone} saved={@saved}/>
    <footer>
      <button class="primary">"Save"</button>
      <button type="button" on.click={router.push("/days/{day_id}")}>"Cancel"</button>
      if not @day.has_figures and not @day.mobs.any(mob => mob.is_carried_on) {
        <button
          type="button"
          class="ghost danger end"
          on.click={
            if await dialog.confirm(
              "Delete this day?",
              detail: "Its mobs and notes go too.",
              accept: "Delete",
              is_destructive: true,
            ) {
              await Server.setup.delete(@decision.seen)
              router.replace("/")
            }
          }
        >
          "Delete day"
        </button>
      }
    </footer>
  </form>
}

fn can_farm(person: Person) -> Bool { person.role is :farmer and not person.is_disabled }

fn can_shear(person: Person) -> Bool {
  person.role is (:shearer | :boss) and not person.is_disabled
}

// Leaves out whoever has left since.
fn still_possible(last: Setup, everyone: [Person]) -> Setup {
  has_farmer = everyone.any(it => it.id == last.farmer_id and can_farm(it))
  Setup {
    ..last,
    farmer_id: if has_farmer { last.farmer_id } else { "" },
    shearers: last.shearers.filter(id => everyone.any(it => it.id == id and can_shear(it))),
  }
}

view SetupFields(edit draft: Draft<Setup>, everyone: List<Person>, saved: Setup?) {
  live farmers = everyone.filter(it => can_farm(it) or it.id == saved?.farmer_id)
  live crew =
    everyone.filter(it => can_shear(it) or (saved is some(day) and day.shearers.has(it.id)))

  if @farmers.is_empty() {
    <p class="alert warning">
      <span>"A day needs a farmer. " <a href="/people">"Invite one"</a> " first."</span>
    </p>
  }
  <div class="fields">
    <Field label="Date" type="date" value={edit @draft.date} required/>
    <Field label="Farm" value={edit @draft.farm} required/>
    <div>
      <label>
        "Farmer"
        <select value={edit @draft.farmer_id} required>
          <option value="">"Choose…"</option>
          for farmer in @farmers { <option value={farmer.id}>{farmer.name}</option> }
        </select>
      </label>
    </div>
  </div>
  <fieldset name="shearers">
    <legend>"Who is shearing?"</legend>
    <div class="choices">
      for person in @crew {
        <label>
          <input type="checkbox" value={person.id} checked={edit @draft.shearers}/>
          {person.name}
        </label>
      }
    </div>
  </fieldset>
  <fieldset>
    <legend>"Pay for each sheep, in dollars"</legend>
    <div class="fields">
      <Field label="Grown sheep" inputmode="decimal" value={edit @draft.rates.sheep} required/>
      <Field label="Lambs" inputmode="decimal" value={edit @draft.rates.lambs} required/>
      <Field label="Rams" inputmode="decimal" value={edit @draft.rates.rams} required/>
    </div>
    <small class="muted">"The farmer doesn't see these."</small>
  </fieldset>
}
