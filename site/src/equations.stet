// Sums that are written out, with a label under each number to say where it came from.
import ../../share/board { Board }
import ../../share/sheet { Cell, Line, Sum, sum_of, Total }
import ../../share/sizing { Overrun, Share }
import ./marks { Sheep }
import ./wording { label_in }

// Takes every count in the total's line away from it, apart from `unknown`.
pub view Subtraction(board: Board, total: Total, unknown: Cell, left: Int) {
  live others = board.cells_in(total.line).filter(cell => cell != unknown)

  <p class="equation">
    if board.share_of(total.line) is some(share) {
      <Term sum={share.sum()} label="this day's share"/>
    } else {
      <Term
        sum={Sum { sheep: total.sheep, is_worked_out: false }}
        label={if total.line is :shearer(_) { "day total" } else { "mob size" }}
      />
    }
    for cell in @others key (cell.shearer_id, cell.mob_id) {
      <Term sign="−" sum={sum_of([copy cell])} label={label_in(board, total.line, cell)}/>
    }
    <Term
      sign="="
      sum={Sum { sheep: left, is_worked_out: true }}
      label={label_in(board, total.line, unknown)}
    />
  </p>
}

pub view ShareSubtraction(share: Share) {
  <p class="equation">
    <Term sum={Sum { sheep: share.size, is_worked_out: false }} label="whole mob"/>
    <Term sign="−" sum={share.elsewhere} label="other days"/>
    <Term sign="=" sum={share.sum()} label="this day's share"/>
  </p>
}

pub view OverrunSum(overrun: Overrun) {
  <p class="equation">
    <Term sum={overrun.here} label="this day"/>
    if overrun.elsewhere != Sum { sheep: 0, is_worked_out: false } {
      <Term sign="+" sum={overrun.elsewhere} label="accepted days"/>
    }
    <Term sign="−" sum={Sum { sheep: overrun.size, is_worked_out: false }} label="whole mob"/>
    <Term sign="=" sum={overrun.excess()} label="over"/>
  </p>
}

// Adds up the counts that a line has.
pub view Addition(board: Board, line: Line) {
  live known = board.cells_in(line).filter(cell => cell.figure is not :blank)

  <p class="equation">
    for i, cell in @known key (cell.shearer_id, cell.mob_id) {
      <Term
        sign={if i == 0 { "" } else { "+" }}
        sum={sum_of([copy cell])}
        label={label_in(board, line, cell)}
      />
    }
    <Term sign="=" sum={sum_of(@known)} label="in all"/>
  </p>
}

view Term(sum: Sum, label: Str, sign: Str = "") {
  <span class="term">
    if not sign.is_empty() { <span class="sign">" {sign} "</span> }
    <span class="amount"><Sheep sum={sum}/> <small>" {label}"</small></span>
  </span>
}
