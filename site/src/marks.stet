// How sheep and pay are written, so that whatever was worked out looks the same everywhere.
import locale
import ../../share/rates { Dollars }
import ../../share/sheet { Sum }
import ../../share/wages { Amount }

pub view Sheep(sum: Sum) {
  <Marked text={sum.sheep.with_commas()} is_worked_out={sum.is_worked_out}/>
}

pub view Pay(amount: Amount) {
  <Marked text={dollars(amount.dollars)} is_worked_out={amount.is_worked_out}/>
}

pub view Difference(amount: Amount) {
  sign = if amount.dollars < 0.00 { "−" } else { "+" }

  <Marked text="{sign}{dollars(amount.dollars.abs())}" is_worked_out={amount.is_worked_out}/>
}

// The crew's own dollars, so no country's currency is named.
pub fn dollars(amount: Dollars) -> Text { "${locale.number(amount, decimals: 2)}" }

// The star is real text, so it survives a black and white printout, and copying.
view Marked(text: Str, is_worked_out: Bool) {
  if is_worked_out {
    <span class="worked-out" title="Worked out, in whole or in part">"{text}*"</span>
  } else {
    <span>{text}</span>
  }
}

pub view MarkKey() {
  <span>
    <span class="worked-out">"*"</span>
    " Worked out by subtraction, or includes a count that was."
  </span>
}
