// Keeps track of what a form's figures were typed for. A form that edits a draft stops a press if
// its saved value has changed, but that alone misses two things. Text that's put back after the
// page was left goes into a fresh form, which has seen no change. And a change that's undone stops
// nothing, even if a figure was typed while it stood.
import calls
import fnv
import form_state
import notices
import ../../share/sheet { Count }
import ../../src/figures { MobFigure }

// Stands for all of a form's saved value, with each mob's name, kind and links.
pub type Stamp = u64

pub fn stamp_of(lines: [MobFigure], total: Count? = none) -> Stamp {
  parts = lines.map(line => {
    MobFigure { mob_id, mob, sheep, linked } = line  // A new field won't compile until it's here.
    "{mob_id} {mob.kind.name} {written(sheep)} {linked.join(",")} {mob.name}"
  })

  fnv.hash_64("{written(total)}\n{parts.join("\n")}")
}

fn written(figure: Count?) -> Text { figure.map(sheep => "{sheep}") else "?" }

// Goes round the boxes of the form that has this id. `is_overlooked` says that a figure was typed
// during a change which has since been undone, so that the form wouldn't stop a press by itself.
// These vars aren't the form's own, or its text would be quoted even after the next save.
pub view Boxes(form_id: Str, stamp: Stamp, edit is_overlooked: Bool, children: view()) {
  var begun_on = stamp
  var also_typed_for = Set<Stamp>()

  task start_afresh {
    run while not form_state.is_dirty(form_id)
    restart on stamp

    @begun_on = stamp
    @also_typed_for = Set()
  }

  task watch_for_undoing {
    restart on stamp, @also_typed_for

    @is_overlooked = stamp == @begun_on and not @also_typed_for.is_empty()
  }

  // Once a field's handler has added to a collection, the page only quotes its form's text.
  <div class="boxes" on.input={if stamp != @begun_on { @also_typed_for.add(stamp) }}>
    children()
  </div>
}

pub fn stop_once(edit is_overlooked: Bool) {
  is_overlooked = false
  fail calls.invalid(
    "That wasn't saved, because this has changed since you typed it. Please check it and try again."
  )
}

// Someone whose figures were only quoted may press anyway, and mustn't think that those were saved.
pub fn check_retyped(is_changed: Bool) {
  if not is_changed and notices.all.any(it => not it.quote.is_empty()) {
    fail calls.invalid("Nothing new was saved. Look again, and type in any figure that's missing.")
  }
}
