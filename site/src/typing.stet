// Stops a figure being saved if its form has changed since it was typed. A form makes one
// `typing_guard`, draws each box as a `FigureField`, and calls `check_press` before it saves.
//
// Stet's drafts already stop a press if the saved value has changed, but that misses two cases.
// After a reload, Back or a closed tab, Stet puts unsent text back into a fresh form, which has
// seen no change. And a change that's undone stops nothing, even if a figure was typed while it
// stood. So the guard gets Stet to quote stale text in a notice, in place of putting it back, and
// stops the first press after an undone change.
//
// The three parts marked "By experiment" go beyond what `stet doc WEB.typing` promises. After a
// toolchain update, try them again with `stet test --thorough --browser src/typing.tests`.
import calls
import editing { Draft }
import fnv
import form_state
import notices
import ../../share/sheet { Count }
import ../../src/figures { MobFigure }

// `lines` and `total` are the saved value of the form that has this id.
//
// By experiment: these vars can't move into the form's own view. Stet would then go on quoting that
// form's text even after the next save.
pub helper typing_guard(form_id: Str, lines: [MobFigure], total: Count? = none) {
  pub live stamp = stamp_of(lines, total)

  // The stamp that the form had when the typing began, and any others that it had at a keystroke.
  var begun_on = @stamp
  var also_typed_for = Set<Stamp>()

  // The form is back as it began, but has a figure that was typed while it wasn't.
  var was_typed_for_undone_change = false

  task start_afresh {
    run while not form_state.is_dirty(form_id)
    restart on @stamp

    @begun_on = @stamp
    @also_typed_for = Set()
  }

  task watch_for_undoing {
    restart on @stamp, @also_typed_for

    @was_typed_for_undone_change = @stamp == @begun_on and not @also_typed_for.is_empty()
  }

  // By experiment: this has to add to a Set, though a Bool looks like enough. Stet won't put a
  // form's text back once typing it has changed a collection, and that's what keeps these figures
  // from coming back when the change is undone and the page is then reloaded.
  pub fn note_typing() {
    if @stamp != @begun_on { @also_typed_for.add(@stamp) }
  }

  // Fails if this press mustn't save. `is_changed` says whether the form differs from what's saved.
  pub fn check_press(is_changed: Bool) {
    if @was_typed_for_undone_change {
      @was_typed_for_undone_change = false
      fail calls.invalid(
        "That wasn't saved, because this has changed since you typed it. Please check it and try again."
      )
    }

    // Someone whose figures were only quoted may press anyway, and mustn't think that those were
    // saved.
    if not is_changed and notices.all.any(it => not it.quote.is_empty()) {
      fail calls.invalid(
        "Nothing new was saved. Look again, and type in any figure that's missing."
      )
    }
  }
}

// By experiment: Stet only puts text back in a field that has the name that it was first typed
// under. So with the stamp in the name, any change gets the text quoted. A `key` wouldn't do, since
// changing one takes the focus away.
pub view FigureField(label: Str, guard: typing_guard, edit sheep: Draft<Count?>, children: view()) {
  <div>
    <label class="figure-field">
      <span>{label}</span>
      <input
        name="figure-{guard.stamp}"
        inputmode="numeric"
        autocomplete="off"
        placeholder="?"
        value={edit @sheep}
        on.input={guard.note_typing()}
      />
    </label>
    children()
  </div>
}

// Stands for all of a form's saved value, with each mob's name, kind and links.
pub type Stamp = u64

fn stamp_of(lines: [MobFigure], total: Count?) -> Stamp {
  parts = lines.map(line => {
    MobFigure { mob_id, mob, sheep, linked } = line  // A new field won't compile until it's here.
    "{mob_id} {mob.kind.name} {written(sheep)} {linked.join(",")} {mob.name}"
  })

  fnv.hash_64("{written(total)}\n{parts.join("\n")}")
}

fn written(figure: Count?) -> Text { figure.map(sheep => "{sheep}") else "?" }
