// The first screen, which lists the days that someone has a part in.
import icons { Icon }
import locale
import ../../src/account
import ../../src/days
import ./layout { Shell }

view DaysScreen() at "/" in Shell {
  live me = await Server.account.me()
  live listed = await Server.days.list()

  <title>"Shearing days"</title>
  if @me.role is :waiting {
    <h1>"Nearly there, {@me.name}"</h1>
    <p>
      "Ask the crew boss to let you in as a shearer or a farmer. Your days will then show here."
    </p>
  } else {
    <header>
      <h1>"Shearing days"</h1>
      if @me.role is :boss {
        <a class="button primary" href="/new-day"><Icon name={icons.plus}/>"New day"</a>
      }
    </header>
    if @listed.is_empty() { <p class="empty">"No shearing days yet"</p> }
    <ul class="list">
      for day in @listed {
        <li><a href="/days/{day.id}">"{day.farm}, {locale.date(day.date)}"</a></li>
      }
    </ul>
  }
}
