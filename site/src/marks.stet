// How a number of sheep is written, so that one that was worked out looks the same everywhere.
import ../../share/sheet { Sum }

// The star is real text, so it survives a black and white printout, and copying.
pub view Sheep(sum: Sum) {
  if sum.is_worked_out {
    <span class="worked-out" title="Worked out, in whole or in part">
      "{sum.sheep.with_commas()}*"
    </span>
  } else {
    <span>{sum.sheep.with_commas()}</span>
  }
}

pub view MarkKey() {
  <span>
    <span class="worked-out">"*"</span>
    " Worked out by subtraction, or includes a count that was."
  </span>
}
