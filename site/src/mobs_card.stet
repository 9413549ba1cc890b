// The list of a day's mobs, for the farmer and the boss to keep.
import calls
import editing { Draft }
import icons { Icon }
import ../../share/rates { Kind }
import ../../src/mobs
import ../../src/mobs { ShownMob }
import ./layout { Field }

pub view MobsCard(day_id: Text, listed: List<ShownMob>, new_mob_refusal: Text?) {
  <section class="card stack" aria-label="Mobs">
    <h2>"Mobs"</h2>
    if not listed.is_empty() {
      <ul class="list mobs">
        for mob in listed { <MobRow day_id={day_id} mob={mob}/> }
      </ul>
    }
    if new_mob_refusal is some(reason) {
      <p class="alert">{reason}</p>
    } else {
      <NewMobForm day_id={day_id}/>
    }
  </section>
}

view NewMobForm(day_id: Text) {
  <form
    class="mob-form"
    on.submit={
      _ = await Server.mobs.add(day_id, form)
      form.reset()
    }
  >
    <Field label="New mob" name="name" placeholder="Two-tooth ewes" autocomplete="off" required/>
    <label>"Paid as" <select name="kind" value="sheep"><KindOptions/></select></label>
    <button><Icon name={icons.plus}/>"Add mob"</button>
  </form>
}

view KindOptions() {
  for kind in Kind.all { <option value={kind.name}>{kind.label}</option> }
}

view MobRow(day_id: Text, mob: ShownMob) {
  live decision = calls.deciding_on(mob)
  live name = mob.details.name
  var is_editing = false

  <li tabindex="-1">
    if @is_editing {
      <MobEditor day_id={day_id} mob={mob} on.close={@is_editing = false}/>
    } else {
      <div>{@name} <small>{mob.details.kind.label}</small></div>
      if mob.may_edit {
        <button class="ghost icon" aria-label="Edit {@name}" on.click={@is_editing = true}>
          <Icon name={icons.pencil}/>
        </button>
      }
      if mob.may_edit and not mob.has_figures and not mob.is_carried_on {
        <button
          class="ghost icon"
          aria-label="Remove {@name}"
          on.click={await Server.mobs.remove(day_id, @decision.seen)}
        >
          <Icon name={icons.x}/>
        </button>
      }
    }
  </li>
}

view MobEditor(day_id: Text, mob: ShownMob, on.close) {
  var draft = Draft.of(mob.details)

  <form
    class="mob-form editor"
    edits={edit @draft}
    key={mob.id}
    on.submit={
      await Server.mobs.update(day_id, mob.id, form)
      on.close()
    }
  >
    <Field label="Mob's name" value={edit @draft.name} required autofocus/>
    <label>"Now paid as" <select value={edit @draft.kind}><KindOptions/></select></label>
    <button>"Save mob"</button>
    <button type="button" class="ghost" on.click={on.close()}>"Cancel"</button>
  </form>
}
