// Explains a sheet: what was worked out and how, what conflicts, and what's still unknown.
import icons { Icon }
import locale
import ../../share/board { Board }
import ../../share/checking { blank_cells, Mismatch, suspect }
import ../../share/obstacles { Obstacles }
import ../../share/sheet { blanks_in, Line, Sum }
import ../../share/sizing { Overrun }
import ../../share/working { Step }
import ./equations { Addition, OverrunSum, ShareSubtraction, Subtraction }
import ./marks { Sheep }
import ./wording { count_name, gaps, mob_of, shearer_of, total_name, total_names }

// `lit` is the row or column that the pointer is on the reasoning for, which the sheet lights up.
pub view Reasoning(board: Board, edit lit: Line?) {
  live obstacles = board.obstacles()

  if board.sizings.any(it => it.share is not none) { <Shares board={board} lit={edit @lit}/> }
  if not @obstacles.conflicts.is_empty() {
    <section class="part conflicts">
      <h2>"What doesn't add up"</h2>
      <ul>
        for conflict in @obstacles.conflicts key conflict.line() {
          <li on.pointerenter={@lit = conflict.line()} on.pointerleave={@lit = none}>
            <span class="marker"><Icon name={icons.triangle_alert}/></span>
            match conflict {
              :mismatch(mismatch) => <MismatchText board={board} mismatch={mismatch}/>
              :overrun(overrun) => <OverrunText board={board} overrun={overrun}/>
            }
          </li>
        }
      </ul>
      if @obstacles.conflicts.all(it => it is :mismatch(_)) { <Suggestion board={board}/> }
    </section>
  }
  if not board.working.steps.is_empty() {
    <section class="part steps">
      <h2>"How the blanks were worked out"</h2>
      <ol>
        for i, step in board.working.steps key i {
          <li on.pointerenter={@lit = step.total.line} on.pointerleave={@lit = none}>
            <span class="marker">"{i + 1}"</span>
            <StepText board={board} step={step}/>
          </li>
        }
      </ol>
    </section>
  }
  if @obstacles.blanks > 0 { <Unknowns board={board} obstacles={@obstacles}/> }
  if @obstacles.is_empty() { <Checks board={board}/> }
}

view Shares(board: Board, edit lit: Line?) {
  <section class="part shares">
    <h2>"This day's share"</h2>
    <ul>
      for sizing in board.sizings {
        share = sizing.share else continue
        <li on.pointerenter={@lit = :mob(sizing.mob_id)} on.pointerleave={@lit = none}>
          <span class="marker"><Icon name={icons.calendar_days}/></span>
          <div>
            <h3>{board.name_of(:mob(sizing.mob_id))}</h3>
            <p class="why">"Its other days are accepted, so what's left of it is for this one."</p>
            <ShareSubtraction share={share}/>
          </div>
        </li>
      }
    </ul>
  </section>
}

view StepText(board: Board, step: Step) {
  cell = board.working.sheet.cells[step.at]

  <div>
    <h3>{count_name(board, cell)}</h3>
    <p class="why">"It was the only blank left in {total_name(board, step.total.line)}."</p>
    <Subtraction board={board} total={step.total} unknown={cell} left={step.sheep}/>
  </div>
}

view MismatchText(board: Board, mismatch: Mismatch) {
  live line = mismatch.total.line
  live blanks = board.cells_in(@line).filter(cell => cell.figure is :blank)
  live name = total_name(board, @line)
  live total = Sum { sheep: mismatch.total.sheep, is_worked_out: board.share_of(@line) is not none }

  <div>
    if board.share_of(@line) is some(share) and share.sheep() < 0 {
      <h3>
        "{board.name_of(@line)}: the other days already have "
        <Sheep sum={Sum { ..share.elsewhere, sheep: -share.sheep() }}/>
        " more than the whole mob"
      </h3>
      <p class="why">"The mob's size is too small, or a count on another day is too large."</p>
    } else if @blanks is [unknown] {
      <h3>"{count_name(board, unknown)} would be negative"</h3>
      <p class="why">
        "The other counts already come to more than {@name}, which is " <Sheep sum={@total}/> "."
      </p>
      <Subtraction
        board={board}
        total={mismatch.total}
        unknown={unknown}
        left={-mismatch.excess()}
      />
    } else {
      gap = mismatch.excess().abs().with_commas()
      <h3>
        "{board.name_of(@line)}: the counts are {gap} "
        if mismatch.excess() > 0 { "over" } else { "short" }
      </h3>
      <p class="why">"They should add up to {@name}, which is " <Sheep sum={@total}/> "."</p>
      <Addition board={board} line={@line}/>
    }
  </div>
}

view OverrunText(board: Board, overrun: Overrun) {
  <div>
    <h3>
      "{board.name_of(:mob(overrun.mob_id))}: the counts are "
      <Sheep sum={overrun.excess()}/>
      " over"
    </h3>
    <p class="why">"With any accepted days, they already come to more than the whole mob."</p>
    <OverrunSum overrun={overrun}/>
  </div>
}

view Suggestion(board: Board) {
  found = suspect(board.working.sheet) else return

  <p class="suggestion">
    <strong>"Look here first. "</strong>
    "Both would add up if {count_name(board, found.cell)} were {found.would_fit}, and not {found.cell.figure.sheep()}. "
    "Only {shearer_of(board, found.cell)} can change it."
  </p>
}

view Unknowns(board: Board, obstacles: Obstacles) {
  live blanks = blank_cells(board.working.sheet)
  live helpful = board.missing_totals().filter(line => blanks_in(@blanks, line) == 1)
  live waiting = board.waiting_sizes().filter(line => obstacles.conflict_in(line) is none)

  <section class="part unknowns">
    <h2>"Still unknown"</h2>
    <dl>
      for shearer in board.shearers {
        mobs =
          @blanks.filter(cell => cell.shearer_id == shearer.id).map(cell => mob_of(board, cell))
        if mobs.is_empty() { continue }
        <dt>{shearer.name}</dt>
        <dd>{locale.list(mobs)}</dd>
      }
    </dl>
    <p class="why">
      if not @helpful.is_empty() {
        names = @helpful.map(line => total_name(board, line))
        "Subtraction could go further with {locale.list(names, :disjunction)}."
      } else if @waiting.any(line => blanks_in(@blanks, line) == 1) {
        "Subtraction could go further once a mob's other days are accepted."
      } else {
        "Subtraction can't settle these until another count is found, or a figure is corrected."
      }
    </p>
  </section>
}

view Checks(board: Board) {
  live spare = board.spare_totals()

  <section class="part checks">
    <h2>"How far it's been checked"</h2>
    if @spare.is_empty() {
      <p>"No total is left over to check the counts against, so a wrong figure wouldn't show."</p>
    } else if board.working.steps.is_empty() and not board.waiting_sizes().is_empty() {
      <p>"Every count was handed in, and they agree with {total_names(board, @spare)}."</p>
    } else if board.working.steps.is_empty() {
      <p>"Every count was handed in, and they agree with every total that was given."</p>
    } else {
      <p>"The counts also agree with {total_names(board, @spare)}, which no step used."</p>
    }
    if not @spare.is_empty() { <UncheckedCounts board={board}/> }
    for gap in gaps(board) { <p>{gap}</p> }
  </section>
}

view UncheckedCounts(board: Board) {
  live cells = board.unchecked_counts()

  for shearer in board.shearers {
    mobs = @cells.filter(cell => cell.shearer_id == shearer.id).map(cell => mob_of(board, cell))
    if mobs.is_empty() { continue }
    (counts, which) = if mobs.size == 1 { ("count", "It") } else { ("counts", "Any one") }
    <p>
      "Nothing checks {shearer.name}'s {counts} for {locale.list(mobs)}. "
      "{which} could be wrong, and every total would still add up."
    </p>
  }
}
