// The mobs on a sheet that take several days. This follows those days as they change, so it's kept
// apart from the reasoning, which on an accepted day never does.
import locale
import ../../src/days { ShownDay }
import ../../src/linked_mobs { LinkedMob }
import ./marks { Sheep }

pub view LinkedMobsCard(day: ShownDay) {
  <section class="card stack linked-mobs" aria-label="Mobs that take several days">
    <h2>"Mobs that take several days"</h2>
    for mob in day.linked_mobs {
      <div>
        <h3>{day.board.name_of(:mob(mob.id))}</h3>
        <p>{standing(day, mob)}</p>
        <ul>
          for other in mob.days {
            <li>
              <a href="/days/{other.id}">{locale.date(other.date, :full)}</a>
              if other.shorn is some(shorn) {
                ": " <Sheep sum={shorn}/> " sheep"
              } else {
                ": not yet accepted"
              }
            </li>
          }
          if mob.has_hidden_days { <li>"One or more days that you aren't on"</li> }
        </ul>
      </div>
    }
  </section>
}

fn standing(day: ShownDay, mob: LinkedMob) -> Text {
  is_carried_on = day.mobs.any(it => it.id == mob.id and it.is_carried_on)
  place = if is_carried_on { "It carries on after this day." } else { "This is its last day." }
  size = mob.size else return "{place} The whole mob's size hasn't been entered."
  var text: Text = "{place} The whole mob is {size.with_commas()} sheep."
  if day.accepted is none and day.board.waiting_sizes().has(:mob(mob.id)) {
    text.add(" That size is waiting for the mob's other days to be accepted.")
  }

  text
}
