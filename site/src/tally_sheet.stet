// The tally sheet itself: a row for each shearer, a column for each mob, and their totals.
import ../../share/board { Board }
import ../../share/obstacles { Conflict }
import ../../share/sheet { blanks_in, Cell, Line, sum_of }
import ./marks { MarkKey, Sheep }

// `lit` is a row or a column to draw attention to, and `carried_on` has the mobs that go on to a
// later day.
pub view TallySheet(board: Board, lit: Line?, carried_on: List<Text> = []) {
  live obstacles = board.obstacles()

  <div class="stack sheet">
    <div class="paper" tabindex="0" role="region" aria-label="Tally sheet">
      <table>
        <thead>
          <tr>
            <th scope="col">"Shearer"</th>
            for mob in board.mobs { <th scope="col">{mob.name}</th> }
            <th scope="col" class="total">"Day total"</th>
          </tr>
        </thead>
        <tbody>
          for shearer in board.shearers {
            <tr>
              <th scope="row">{shearer.name}</th>
              for cell in board.cells_in(:shearer(shearer.id)) key cell.mob_id {
                <CountCell board={board} cell={cell} lit={lit}/>
              }
              <TotalCell
                board={board}
                line={:shearer(shearer.id)}
                conflict={@obstacles.conflict_in(:shearer(shearer.id))}
                lit={lit}
              />
            </tr>
          }
        </tbody>
        <tfoot>
          <tr>
            <th scope="row">"Mob size"</th>
            for mob in board.mobs {
              <TotalCell
                board={board}
                line={:mob(mob.id)}
                conflict={@obstacles.conflict_in(:mob(mob.id))}
                lit={lit}
                is_carried_on={carried_on.has(mob.id)}
              />
            }
            <td class="total">
              <Sheep sum={sum_of(board.working.sheet.cells)}/>
              <small>
                if @obstacles.blanks == 0 { "in all" } else { "so far" }
              </small>
            </td>
          </tr>
        </tfoot>
      </table>
    </div>
    <p class="key">
      <MarkKey/> if not board.waiting_sizes().is_empty() {
        <span>"( ) Added up, since there's no total for this day."</span>
      } else if not board.missing_totals().is_empty() {
        <span>"( ) Added up, since no total was given."</span>
      }
    </p>
  </div>
}

view CountCell(board: Board, cell: Cell, lit: Line?) {
  <td
    class.filled={cell.figure is :worked_out(_)}
    class.blank={cell.figure is :blank}
    class.lit={lit is some(line) and cell.is_in(line)}
  >
    if cell.figure is :blank { <span>"?"</span> } else { <Sheep sum={sum_of([copy cell])}/> }
    if board.step_for(cell) is some(number) { <small>"step {number}"</small> }
  </td>
}

view TotalCell(
  board: Board,
  line: Line,
  conflict: Conflict?,
  lit: Line?,
  is_carried_on: Bool = false,
) {
  live cells = board.cells_in(line)
  live total = board.total_of(line)
  live is_full = blanks_in(@cells, line) == 0

  <td class="total" class.conflict={conflict is not none} class.lit={lit == line}>
    if @total is some(sheep) {
      if board.share_of(line) is some(share) {
        <small>"{share.size.with_commas()} − " <Sheep sum={share.elsewhere}/> " = "</small>
        <Sheep sum={share.sum()}/>
      } else {
        <span>{sheep.with_commas()}</span>
      }
      if conflict is some(:mismatch(mismatch)) {
        excess = mismatch.excess()
        <small>
          if sheep < 0 {
            "other days {-sheep} over"
          } else if excess > 0 {
            "counts {excess} over"
          } else {
            "counts {-excess} short"
          }
        </small>
      } else if @is_full {
        <small class="success">"adds up"</small>
      }
    } else {
      <span class="added">
        if @is_full { "(" <Sheep sum={sum_of(@cells)}/> ")" } else { "–" }
      </span>
      <small>
        if conflict is some(:overrun(overrun)) {
          "counts " <Sheep sum={overrun.excess()}/> " over"
        } else if is_carried_on {
          "carries on"
        } else if board.waiting_sizes().has(line) {
          "not checked"
        } else {
          "not given"
        }
      </small>
    }
  </td>
}
