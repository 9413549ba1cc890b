// Explains a sheet: what was worked out and how, what conflicts, and what's still unknown.
import icons { Icon }
import locale
import ../../share/board { Board }
import ../../share/checking { blank_cells, Conflict, conflicts, is_settled, suspect }
import ../../share/sheet { blanks_in, Line }
import ../../share/working { Step }
import ./equations { Addition, Subtraction }
import ./wording { count_name, gaps, mob_of, shearer_of, total_name, total_names }

// `lit` is the row or column that the pointer is on the reasoning for, which the sheet lights up.
pub view Reasoning(board: Board, edit lit: Line?) {
  live sheet = board.working.sheet
  live found = conflicts(@sheet)

  if not @found.is_empty() {
    <section class="part conflicts">
      <h2>"What doesn't add up"</h2>
      <ul>
        for conflict in @found key conflict.total.line {
          <li on.pointerenter={@lit = conflict.total.line} on.pointerleave={@lit = none}>
            <span class="marker"><Icon name={icons.triangle_alert}/></span>
            <ConflictText board={board} conflict={conflict}/>
          </li>
        }
      </ul>
      <Suggestion board={board}/>
    </section>
  }
  if not board.working.steps.is_empty() {
    <section class="part steps">
      <h2>"How the blanks were worked out"</h2>
      <ol>
        for i, step in board.working.steps key i {
          <li on.pointerenter={@lit = step.total.line} on.pointerleave={@lit = none}>
            <span class="marker">"{i + 1}"</span>
            <StepText board={board} step={step}/>
          </li>
        }
      </ol>
    </section>
  }
  if not blank_cells(@sheet).is_empty() { <Unknowns board={board}/> }
  if is_settled(@sheet) { <Checks board={board}/> }
}

view StepText(board: Board, step: Step) {
  cell = board.working.sheet.cells[step.at]

  <div>
    <h3>{count_name(board, cell)}</h3>
    <p class="why">"It was the only blank left in {total_name(board, step.total.line)}."</p>
    <Subtraction board={board} total={step.total} unknown={cell} left={step.sheep}/>
  </div>
}

view ConflictText(board: Board, conflict: Conflict) {
  live line = conflict.total.line
  live blanks = board.cells_in(@line).filter(cell => cell.figure is :blank)
  live total = "{total_name(board, @line)}, which is {conflict.total.sheep.with_commas()}"

  <div>
    if @blanks is [unknown] {
      <h3>"{count_name(board, unknown)} would be negative"</h3>
      <p class="why">"The other counts already come to more than {@total}."</p>
      <Subtraction
        board={board}
        total={conflict.total}
        unknown={unknown}
        left={-conflict.excess()}
      />
    } else {
      gap = conflict.excess().abs().with_commas()
      <h3>
        "{board.name_of(@line)}: the counts are {gap} "
        if conflict.excess() > 0 { "over" } else { "short" }
      </h3>
      <p class="why">"They should add up to {@total}."</p>
      <Addition board={board} line={@line}/>
    }
  </div>
}

view Suggestion(board: Board) {
  found = suspect(board.working.sheet) else return

  <p class="suggestion">
    <strong>"Look here first. "</strong>
    "Both would add up if {count_name(board, found.cell)} were {found.would_fit}, and not {found.cell.figure.sheep()}. "
    "Only {shearer_of(board, found.cell)} can change it."
  </p>
}

view Unknowns(board: Board) {
  live blanks = blank_cells(board.working.sheet)
  live helpful = board.missing_totals().filter(line => blanks_in(@blanks, line) == 1)

  <section class="part unknowns">
    <h2>"Still unknown"</h2>
    <dl>
      for shearer in board.shearers {
        mobs =
          @blanks.filter(cell => cell.shearer_id == shearer.id).map(cell => mob_of(board, cell))
        if mobs.is_empty() { continue }
        <dt>{shearer.name}</dt>
        <dd>{locale.list(mobs)}</dd>
      }
    </dl>
    <p class="why">
      if not @helpful.is_empty() {
        names = @helpful.map(line => total_name(board, line))
        "Subtraction could go further with {locale.list(names, :disjunction)}."
      } else {
        "Subtraction can't settle these until another count is found, or a figure is corrected."
      }
    </p>
  </section>
}

view Checks(board: Board) {
  live spare = board.spare_totals()

  <section class="part checks">
    <h2>"How far it's been checked"</h2>
    if @spare.is_empty() {
      <p>"No total is left over to check the counts against, so a wrong figure wouldn't show."</p>
    } else if board.working.steps.is_empty() {
      <p>"Every count was handed in, and they agree with every total that was given."</p>
    } else {
      <p>"The counts also agree with {total_names(board, @spare)}, which no step used."</p>
    }
    for gap in gaps(board) { <p>{gap}</p> }
  </section>
}
