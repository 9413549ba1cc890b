// The forms in which a shearer hands in their tally, and the farmer the size of each mob.
import editing { Draft }
import widgets/toasts
import ../../share/sheet { Line, sum_of }
import ../../src/days { ShownDay }
import ../../src/figures
import ./marks { Sheep }
import ./typing { FigureField, typing_guard }

pub view TallyForm(day: ShownDay) {
  var draft = Draft.of(day.own_tally)
  live guard = typing_guard("tally", day.own_tally.counts, total: day.own_tally.total)
  live typed = @draft.counts.sum(line => Int(line.sheep.value() else 0))
  live own_row = Line.shearer(day.viewer_id)
  live worked_out = day.board.cells_in(@own_row).filter(cell => cell.figure is :worked_out(_))

  <form
    id="tally"
    class="card figures"
    aria-label="Your tally"
    edits={edit @draft}
    key={day.id}
    on.submit={
      @guard.check_press(is_changed: @draft.value() != day.own_tally)
      await Server.figures.hand_in(day.id, form)
      toasts.show("Your tally is on the sheet.", kind: :success)
    }
  >
    <hgroup>
      <h2>"Your tally"</h2>
      <p>"Leave a count blank if you've lost it. Put 0 if you shore none of that mob."</p>
    </hgroup>
    for i, line in @draft.counts {
      mob_id = line.mob_id.text()
      <FigureField label={mob_name(day, mob_id)} guard={@guard} sheep={edit @draft.counts[i].sheep}>
        if @worked_out.first_where(cell => cell.mob_id == mob_id) is some(cell) {
          <small class="found">"Worked out as " <Sheep sum={sum_of([copy cell])}/></small>
        }
      </FigureField>
    }
    <div class="day-total">
      <FigureField label="Your total for the day" guard={@guard} sheep={edit @draft.total}/>
      <small class="muted">"The counts you've typed come to {@typed.with_commas()}."</small>
    </div>
    if day.board.obstacles().conflict_in(@own_row) is not none {
      <p class="alert danger">
        "The tally that you handed in doesn't add up. The sheet shows why."
      </p>
    }
    <button class="primary">"Hand in tally"</button>
  </form>
}

pub view SizesForm(day: ShownDay) {
  var draft = Draft.of(day.sizes)
  live guard = typing_guard("sizes", day.sizes)
  live obstacles = day.board.obstacles()
  live carried_on = day.mobs.filter(mob => mob.is_carried_on).map(mob => copy mob.id)
  live linked = day.sizes.filter(line => not line.linked.is_empty()).map(line => copy line.mob_id)

  // A size that was left behind in a box that has gone would get the whole form refused.
  task clear_lost_boxes {
    restart on @carried_on

    for edit line in @draft {
      if @carried_on.has(line.mob_id.text()) { line.sheep.set(none) }
    }
  }

  <form
    id="sizes"
    class="card figures"
    aria-label="Mob sizes"
    edits={edit @draft}
    key={day.id}
    on.submit={
      @guard.check_press(is_changed: @draft.value() != day.sizes)
      await Server.figures.set_sizes(day.id, form)
      toasts.show("Your mob sizes are on the sheet.", kind: :success)
    }
  >
    <hgroup>
      <h2>"Mob sizes"</h2>
      <p>
        "Enter each mob's size once it's finished. "
        if @linked.is_empty() {
          "Count only the sheep shorn on this day."
        } else {
          "If it's carried on, enter the whole mob's size once, on its last day."
        }
      </p>
    </hgroup>
    for i, line in @draft {
      mob_id = line.mob_id.text()
      if @carried_on.has(mob_id) {
        <p class="muted">"{mob_name(day, mob_id)} carries on, so it takes no size on this day."</p>
        continue
      }

      <FigureField label={mob_name(day, mob_id)} guard={@guard} sheep={edit @draft[i].sheep}>
        if @linked.has(mob_id) {
          <small class="muted">"The whole mob, over all of its days."</small>
        }
        if @obstacles.conflict_in(:mob(mob_id)) is not none {
          <small class="danger">"The shearers' counts don't add up to this."</small>
        }
      </FigureField>
    }
    if @carried_on.size < day.mobs.size { <button class="primary">"Save sizes"</button> }
  </form>
}

// A draft can have a line for a mob that has only just been removed.
fn mob_name(day: ShownDay, mob_id: Str) -> Text {
  day.mobs.first_where(mob => mob.id == mob_id)?.details.name else "A mob that was removed"
}
