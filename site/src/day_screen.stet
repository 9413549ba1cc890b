// One day's tally sheet, with each person's own part of it.
import icons { Icon }
import locale
import ../../src/days
import ./figure_forms { SizesForm, TallyForm }
import ./layout { Shell }
import ./mobs_card { MobsCard }

view DayScreen(day_id: Text) at "/days/{day_id}" in Shell {
  live day = await Server.days.one(day_id)

  <title>"{@day.farm}, {locale.date(@day.date)}"</title>
  <header>
    <hgroup>
      <h1>{@day.farm}</h1>
      <p>"{locale.date(@day.date, :full)}, for {@day.farmer}"</p>
    </hgroup>
    if @day.allowed.has(:set_up) {
      <a class="button" href="/days/{day_id}/setup"><Icon name={icons.settings_2}/>"Set up"</a>
    }
  </header>
  if @day.allowed.has(:hand_in) { <TallyForm day={@day}/> }
  if @day.allowed.has(:size_mobs) and not @day.mobs.is_empty() { <SizesForm day={@day}/> }
  if @day.allowed.has(:list_mobs) { <MobsCard day_id={day_id} listed={@day.mobs}/> }
}
