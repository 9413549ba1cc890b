// The list of a day's mobs, for the farmer and the boss to keep.
import calls
import editing { Draft }
import icons { Icon }
import locale
import ../../share/rates { Kind }
import ../../src/mobs
import ../../src/mobs { Details, EarlierMob, ShownMob }
import ./layout { Field }

pub view MobsCard(
  day_id: Text,
  listed: List<ShownMob>,
  earlier: List<EarlierMob>,
  new_mob_refusal: Text?,
) {
  <section class="card stack" aria-label="Mobs">
    <h2>"Mobs"</h2>
    if not listed.is_empty() {
      <ul class="list mobs">
        for mob in listed { <MobRow day_id={day_id} mob={mob} earlier={earlier}/> }
      </ul>
    }
    if new_mob_refusal is some(reason) {
      <p class="alert">{reason}</p>
    } else {
      <NewMobForm day_id={day_id} earlier={earlier}/>
    }
  </section>
}

view NewMobForm(day_id: Text, earlier: List<EarlierMob>) {
  var draft = Draft<Details>.blank().preset((edit new) => new.kind.set(:sheep))

  fn start_from_choice() {
    chosen = earlier.first_where(it => it.id == @draft.carries_on.text()) else return
    @draft.name.set(chosen.label.name)
    @draft.kind.set(chosen.label.kind)
  }

  <form
    class="mob-form"
    edits={edit @draft}
    key={day_id}
    on.submit={
      _ = await Server.mobs.add(day_id, form)
      form.reset()
    }
  >
    if not earlier.is_empty() or not @draft.carries_on.text().is_empty() {
      <label class="link-field">
        "Carries on"
        <select value={edit @draft.carries_on} on.change={start_from_choice()}>
          <EarlierOptions earlier={earlier} chosen={@draft.carries_on.text()}/>
        </select>
      </label>
    }
    <Field
      label="New mob"
      value={edit @draft.name}
      placeholder="Two-tooth ewes"
      autocomplete="off"
      required
    />
    <label>"Paid as" <select value={edit @draft.kind}><KindOptions/></select></label>
    <button><Icon name={icons.plus}/>"Add mob"</button>
  </form>
}

view KindOptions() {
  for kind in Kind.all { <option value={kind.name}>{kind.label}</option> }
}

// `present` is the mob that's carried on already, which is no longer among those on offer.
view EarlierOptions(earlier: List<EarlierMob>, chosen: Str, present: Text? = none) {
  <option value="">"No earlier mob"</option>
  if present is some(id) { <option value={id}>"The same earlier mob"</option> }
  if not chosen.is_empty() and present != chosen and not earlier.any(it => it.id == chosen) {
    <option value={chosen}>"A mob that's no longer on offer"</option>
  }
  for mob in earlier {
    <option value={mob.id}>"{mob.label.name}, {locale.date(mob.date)}"</option>
  }
}

view MobRow(day_id: Text, mob: ShownMob, earlier: List<EarlierMob>) {
  live decision = calls.deciding_on(mob)
  live name = mob.details.name
  var is_editing = false

  <li tabindex="-1">
    if @is_editing {
      <MobEditor day_id={day_id} mob={mob} earlier={earlier} on.close={@is_editing = false}/>
    } else {
      <div>{@name} <small>{mob.details.kind.label}</small></div>
      if mob.may_edit {
        <button class="ghost icon" aria-label="Edit {@name}" on.click={@is_editing = true}>
          <Icon name={icons.pencil}/>
        </button>
      }
      if mob.may_edit and not mob.has_figures and not mob.is_carried_on {
        <button
          class="ghost icon"
          aria-label="Remove {@name}"
          on.click={await Server.mobs.remove(day_id, @decision.seen)}
        >
          <Icon name={icons.x}/>
        </button>
      }
    }
  </li>
}

view MobEditor(day_id: Text, mob: ShownMob, earlier: List<EarlierMob>, on.close) {
  var draft = Draft.of(mob.details)

  <form
    class="mob-form editor"
    edits={edit @draft}
    key={mob.id}
    on.submit={
      await Server.mobs.update(day_id, mob.id, form)
      on.close()
    }
  >
    <Field label="Mob's name" value={edit @draft.name} required autofocus/>
    <label>"Now paid as" <select value={edit @draft.kind}><KindOptions/></select></label>
    if not earlier.is_empty()
        or mob.details.carries_on is not none
        or not @draft.carries_on.text().is_empty() {
      <label class="link-field">
        "Now carries on"
        <select value={edit @draft.carries_on}>
          <EarlierOptions
            earlier={earlier}
            chosen={@draft.carries_on.text()}
            present={mob.details.carries_on}
          />
        </select>
      </label>
    }
    <button>"Save mob"</button>
    <button type="button" class="ghost" on.click={on.close()}>"Cancel"</button>
  </form>
}
