// Pay for a week or any other period: the whole crew's for a boss, and their own for a shearer.
import calls
import icons { Icon }
import locale
import router
import time
import ../../share/earnings { earnings_of }
import ../../src/account
import ../../src/pay
import ../../src/pay { Period }
import ./layout { Field, Shell }
import ./marks { MarkKey, Pay, Sheep }
import ./pay_file
import ./pay_tables { CountsTable, ShearersTable }

view PayScreen(from: time.Date? = none, to: time.Date? = none) at "/pay" in Shell {
  live me = await Server.account.me()
  live statement = await Server.pay.statement(from, to)
  live period = @statement.period
  live earned = earnings_of(@statement.lines)
  live heading = if @me.role is :boss { "The crew's pay" } else { "Your pay" }

  <title>{@heading}</title>
  <header>
    <hgroup>
      <h1>{@heading}</h1>
      <p>"{locale.date(@period.from)} to {locale.date(@period.to)}"</p>
    </hgroup>
    if not @statement.lines.is_empty() {
      <button on.click={Files.download(pay_file.of(@statement))}>
        <Icon name={icons.download}/>
        "Download CSV"
      </button>
    }
  </header>
  <PeriodPicker period={@period} key={(@period.from, @period.to)}/>
  if @statement.open_days > 0 {
    <p class="alert warning">
      "This leaves out {@statement.open_days.with_noun("day", "days")} that the crew boss hasn't accepted."
    </p>
  }
  for name in @statement.shared_names {
    <p class="alert warning">
      <span>
        "More than one shearer here is called {name}, and the spreadsheet can't tell them apart. Rename one under "
        <a href="/people">"People"</a>
        " before you do the wages."
      </span>
    </p>
  }
  if @statement.lines.is_empty() {
    <p class="empty">"No days were accepted for these dates."</p>
    return
  }

  <dl class="stats">
    <div><dt>"Pay"</dt><dd><Pay amount={@earned.pay}/></dd></div>
    <div><dt>"Sheep"</dt><dd><Sheep sum={@earned.shorn}/></dd></div>
    <div><dt>"Days"</dt><dd>"{@earned.days}"</dd></div>
  </dl>
  if @earned.shorn.is_worked_out { <p class="key"><MarkKey/></p> }
  if @me.role is :boss { <ShearersTable lines={@statement.lines}/> }
  <CountsTable lines={@statement.lines} shows_shearer={@me.role is :boss}/>
}

view PeriodPicker(period: Period) {
  fn show(from: time.Date, to: time.Date) {
    if to < from {
      fail calls.invalid("This is before the first date.", field: "to")
    }

    router.push("/pay?from={from}&to={to}")
  }

  <div class="periods">
    <form on.submit={show(form)}>
      <Field label="From" name="from" type="date" value={period.from} required/>
      <Field label="To" name="to" type="date" value={period.to} required/>
      <button>"Show"</button>
    </form>
    <div class="row">
      if period.from.plus_days(-7) is some(start) {
        <a class="button ghost" href="/pay?from={start}">
          <Icon name={icons.chevron_left}/>
          "Week before"
        </a>
      }
      if period.to.plus_days(1) is some(start) {
        <a class="button ghost" href="/pay?from={start}">
          "Week after"
          <Icon name={icons.chevron_right}/>
        </a>
      }
    </div>
  </div>
}
