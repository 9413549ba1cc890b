// The first screen, which lists the days that someone has a part in.
import fields
import icons { Icon }
import locale
import time
import extra/data_table
import extra/data_table { DataTable }
import ../../share/sheet { Sum }
import ../../src/account
import ../../src/day_list
import ../../src/day_list { ListedDay }
import ../../src/people
import ../../src/roles { Role }
import ./layout { Shell }
import ./marks { MarkKey, Sheep }
import ./verdict { StatusBadge }

view DaysScreen() at "/" in Shell {
  live me = await Server.account.me()
  live listed = await Server.day_list.all()
  live open = @listed.filter(day => day.status is not :accepted).sorted_by(day => day.date)
  live accepted = @listed.filter(day => day.status is :accepted)

  <title>"Shearing days"</title>
  if @me.role is :waiting {
    <h1>"Nearly there, {@me.name}"</h1>
    <p>
      "Ask the crew boss to let you in as a shearer or a farmer. Your days will then show here."
    </p>
    return
  }

  <header>
    <h1>"Shearing days"</h1>
    if @me.role is :boss {
      <a class="button primary" href="/new-day"><Icon name={icons.plus}/>"New day"</a>
    }
  </header>
  if @me.role is :boss { <Newcomers/> }
  if @listed.is_empty() { <NoDays role={@me.role}/> }
  if not @open.is_empty() {
    <ul class="open-days">
      for day in @open { <DayCard day={day}/> }
    </ul>
  }
  if not @accepted.is_empty() { <AcceptedDays listed={@accepted}/> }
  if @listed.any(day => day.shorn.is_worked_out) { <p class="key"><MarkKey/></p> }
  <p><a href="/how-it-works">"How lost counts are worked out"</a></p>
}

view Newcomers() {
  live everyone = Server.people.list()
  live waiting =
    (@everyone else []).filter(person => person.role is :waiting and not person.is_disabled)

  if not @waiting.is_empty() {
    <p class="alert">
      <span>
        "Waiting to be let in: "
        <a href="/people">{locale.list(@waiting.map(it => Text(it.name)))}</a>
      </span>
    </p>
  }
}

view NoDays(role: Role) {
  <div class="empty">
    <h2>"No shearing days yet"</h2>
    if role is :boss {
      <p>
        <a href="/people">"Invite your shearers and a farmer"</a> ", and then set up a new day."
      </p>
    } else {
      <p>"When the crew boss puts you on a day, it will show here."</p>
    }
  </div>
}

view DayCard(day: ListedDay) {
  <li>
    <a class="card day-card" href="/days/{day.id}">
      <div class="row"><h2>{day.farm}</h2><StatusBadge status={day.status}/></div>
      <p class="muted">"{locale.date(day.date, :full)}, for {day.farmer}"</p>
      <dl>
        <div><dt>"Sheep"</dt><dd><Sheep sum={day.shorn}/></dd></div>
        <div><dt>"Tallies in"</dt><dd>"{day.tallies.done} of {day.tallies.of}"</dd></div>
        <div><dt>"Mobs sized"</dt><dd>"{day.sizes.done} of {day.sizes.of}"</dd></div>
      </dl>
      if day.task is some(task) {
        <p class="task">{task.label}<Icon name={icons.arrow_right}/></p>
      }
    </a>
  </li>
}

data AcceptedRow { id: Text, farm: Text, date: time.Date, farmer: Text, shorn: Sum }

AcceptedRow is fields.Fields

view AcceptedDays(listed: List<ListedDay>) {
  live rows = listed.map(day => AcceptedRow {
    id: day.id,
    farm: day.farm,
    date: day.date,
    farmer: day.farmer,
    shorn: day.shorn,
  })

  live columns = [
    data_table.column("farm", "Farm"),
    data_table.column("date", "Date"),
    data_table.column("farmer", "Farmer"),
    data_table.column("shorn.sheep", "Sheep"),
  ]

  live table = data_table.table(@rows, row => row.id, @columns, default_sort: "-date")

  <section class="accepted-days">
    <h2>"Accepted days"</h2>
    <DataTable table={@table} label="Accepted days">
      view cell(row, field) {
        match field {
          "farm" => <a class="row-link" href="/days/{row.id}">{row.farm}</a>
          "date" => "{locale.date(row.date)}"
          "shorn.sheep" => <Sheep sum={row.shorn}/>
          else => "{@table.cell_text(row, field)}"
        }
      }
    </DataTable>
  </section>
}
