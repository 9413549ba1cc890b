// One day's tally sheet, with each person's own part of it.
import icons { Icon }
import locale
import ../../share/sheet { Line }
import ../../src/days
import ../../src/days { ShownDay }
import ../../src/history { Limit }
import ./figure_forms { SizesForm, TallyForm }
import ./history_card { HistoryCard }
import ./layout { Shell }
import ./linked_mobs_card { LinkedMobsCard }
import ./mobs_card { MobsCard }
import ./pay_card { PayCard }
import ./reasoning { Reasoning }
import ./tally_sheet { TallySheet }
import ./verdict { StatusBadge, Verdict }

// `entries` is how much of the history to show.
view DayScreen(day_id: Text, edit entries: Limit = 6) at "/days/{day_id}" in Shell {
  live day = await Server.days.one(day_id)
  live recent = await Server.history.recent(day_id, @entries)

  <title>"{@day.farm}, {locale.date(@day.date)}"</title>
  <header>
    <hgroup>
      <h1>{@day.farm}</h1>
      <p>"{locale.date(@day.date, :full)}, for {@day.farmer}"</p>
    </hgroup>
    <StatusBadge status={@day.status}/>
    if @day.allowed.has(:set_up) {
      <a class="button" href="/days/{day_id}/setup"><Icon name={icons.settings_2}/>"Set up"</a>
    }
  </header>
  <div class="day">
    <div class="column">
      <SheetPart day={@day}/>
      <div class="history-part">
        <HistoryCard day_id={day_id} recent={@recent} on.more={@entries += 50}/>
      </div>
    </div>
    <SideColumn day={@day}/>
  </div>
}

view SheetPart(day: ShownDay) {
  var lit: Line? = none
  live carried_on = day.mobs.filter(mob => mob.is_carried_on).map(mob => copy mob.id)

  <div class="sheet-part">
    if day.mobs.is_empty() {
      <p class="empty">"The sheet starts when the farmer or the crew boss adds the first mob."</p>
    } else {
      <TallySheet board={day.board} lit={@lit} carried_on={@carried_on}/>
      if not day.linked_mobs.is_empty() { <LinkedMobsCard day={day}/> }
      <Reasoning board={day.board} lit={edit @lit}/>
      <Verdict day={day}/>
    }
  </div>
}

view SideColumn(day: ShownDay) {
  <div class="column beside">
    if day.allowed.has(:hand_in) {
      <div class="own-part"><TallyForm day={day}/></div>
    } else if day.allowed.has(:size_mobs) and not day.mobs.is_empty() {
      <div class="own-part"><SizesForm day={day}/></div>
    }
    if day.allowed.has(:list_mobs) {
      <MobsCard
        day_id={day.id}
        listed={day.mobs}
        earlier={day.earlier_mobs}
        new_mob_refusal={day.new_mob_refusal}
      />
    }
    if day.rates is some(rates) {
      <PayCard rates={rates} lines={day.pay} is_accepted={day.status is :accepted}/>
    }
  </div>
}
