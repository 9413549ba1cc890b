// The forms in which a shearer hands in their tally, and the farmer the size of each mob.
import editing { Draft }
import widgets/toasts
import ../../share/sheet { Count }
import ../../src/days { ShownDay }
import ../../src/figures

pub view TallyForm(day: ShownDay) {
  var draft = Draft.of(day.own_tally)
  live typed = @draft.counts.sum(line => Int(line.sheep.value() else 0))

  <form
    class="card figures"
    aria-label="Your tally"
    edits={edit @draft}
    key={day.id}
    on.submit={
      await Server.figures.hand_in(day.id, form)
      toasts.show("Your tally is on the sheet.", kind: :success)
    }
  >
    <hgroup>
      <h2>"Your tally"</h2>
      <p>"Leave a count blank if you've lost it. Put 0 if you shore none of that mob."</p>
    </hgroup>
    for i, line in @draft.counts {
      <FigureField label={mob_name(day, line.mob_id.text())} sheep={edit @draft.counts[i].sheep}/>
    }
    <div class="day-total">
      <FigureField label="Your total for the day" sheep={edit @draft.total}/>
      <small class="muted">"The counts above come to {@typed.with_commas()}."</small>
    </div>
    <button class="primary">"Hand in tally"</button>
  </form>
}

pub view SizesForm(day: ShownDay) {
  var draft = Draft.of(day.sizes)

  <form
    class="card figures"
    aria-label="Mob sizes"
    edits={edit @draft}
    key={day.id}
    on.submit={
      await Server.figures.set_sizes(day.id, form)
      toasts.show("Your mob sizes are on the sheet.", kind: :success)
    }
  >
    <hgroup>
      <h2>"Mob sizes"</h2>
      <p>"Enter each mob's size once it's finished. Count only the sheep shorn on this day."</p>
    </hgroup>
    for i, line in @draft {
      <FigureField label={mob_name(day, line.mob_id.text())} sheep={edit @draft[i].sheep}/>
    }
    <button class="primary">"Save sizes"</button>
  </form>
}

view FigureField(label: Str, edit sheep: Draft<Count?>) {
  <div>
    <label class="figure-field">
      <span>{label}</span>
      <input inputmode="numeric" autocomplete="off" placeholder="?" value={edit @sheep}/>
    </label>
  </div>
}

// A draft can have a line for a mob that has only just been removed.
fn mob_name(day: ShownDay, mob_id: Str) -> Text {
  day.mobs.first_where(mob => mob.id == mob_id)?.details.name else "A mob that was removed"
}
