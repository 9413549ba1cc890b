// A day's rates, and what it comes to for each shearer whose pay the viewer may see.
import ../../share/earnings { by_shearer, PayLine }
import ../../share/rates { Kind, Rates }
import ./marks { dollars, Pay, Sheep }

pub view PayCard(rates: Rates, lines: List<PayLine>, is_accepted: Bool) {
  <section class="card stack pay" aria-label="Pay">
    <h2>
      if is_accepted { "Pay" } else { "Pay, once it's accepted" }
    </h2>
    if not lines.is_empty() {
      <ul class="list">
        for shearer in by_shearer(lines) {
          <li>
            <div>{shearer.name} <small><Sheep sum={shearer.earned.shorn}/> " sheep"</small></div>
            <strong><Pay amount={shearer.earned.pay}/></strong>
          </li>
        }
      </ul>
    }
    <p class="key">
      for kind in Kind.all { <span>"{kind.label} {dollars(rates.of_kind(kind))}"</span> }
    </p>
  </section>
}
