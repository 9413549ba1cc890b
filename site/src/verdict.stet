// Where a day stands, and the boss's decision on it. This follows the reasoning, so that a boss
// comes to the button only after reading that.
import calls
import icons { Icon }
import locale
import widgets/dialog
import ../../src/acceptance
import ../../src/acceptance { Status }
import ../../src/days { ShownDay }
import ./wording { gaps }

pub view StatusBadge(status: Status) {
  <span
    class="badge"
    class.success={status is :accepted}
    class.danger={status is :conflict}
    class.primary={status is :ready}
    class.warning={status is :counting}
  >
    {status.label}
  </span>
}

pub view Verdict(day: ShownDay) {
  live decision = calls.deciding_on(day.version)
  var is_reopening = false

  // The dialog is about one acceptance, so it doesn't carry over to the next.
  task close_reopening {
    restart on day.accepted

    @is_reopening = false
  }

  <section class="verdict" class.accepted={day.status is :accepted} aria-label="Acceptance">
    <p>{standing(day)}</p>
    if day.status is :ready and day.allowed.has(:accept) {
      <button
        class="primary"
        on.click={
          if await dialog.confirm("Accept this day?", detail: caution(day), accept: "Accept") {
            await Server.acceptance.accept(@decision.seen)
          }
        }
      >
        <Icon name={icons.check}/>
        "Accept the day"
      </button>
    }
    if day.allowed.has(:reopen) {
      <button on.click={@is_reopening = true}>"Reopen…"</button>
      if @is_reopening {
        <dialog.Dialog aria-label="Reopen this day" on.close={@is_reopening = false}>
          <form
            on.submit={
              await Server.acceptance.reopen(@decision.seen, form)
              @is_reopening = false
            }
          >
            <h2>"Reopen this day?"</h2>
            <p>
              "Its figures can then be changed, and it's left out of pay until you accept it again."
            </p>
            <label>"Why?" <textarea name="reason" required autofocus></textarea></label>
            <footer>
              <button class="primary">"Reopen"</button>
              <button type="button" on.click={@is_reopening = false}>"Cancel"</button>
            </footer>
          </form>
        </dialog.Dialog>
      }
    }
  </section>
}

fn standing(day: ShownDay) -> Text {
  if day.accepted is some(accepted) {
    return "{accepted.boss} accepted this day on {locale.moment_date(accepted.at)}. Its figures are locked."
  }

  match day.status {
    :upcoming => "This day hasn't come yet. Figures can be entered once it has."
    :conflict => {
      totals = day.board.obstacles().conflicts.size.with_noun("total", "totals")
      "This day can't be accepted, with {totals} in conflict."
    }
    :counting => {
      counts = day.board.obstacles().blanks.with_noun("count", "counts")
      "This day can't be accepted yet, with {counts} still unknown."
    }
    :ready | :accepted => "Every count is known and nothing conflicts, so this day can be accepted."
  }
}

// What a boss should know that they're agreeing to.
fn caution(day: ShownDay) -> Text {
  steps = day.board.working.steps.size
  var text = ""
  if steps > 0 {
    text.add("It has {steps.with_noun("worked-out count", "worked-out counts")}. ")
  }

  for gap in gaps(day.board) { text.add("{gap} ") }

  text + "Its figures will be locked, and will count toward pay."
}
