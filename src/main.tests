// Scenes run the real main on a simulated network, disk and clock.
import test_tabs { BrowserTab, css, open_tab }
import server/members
import server/rules
import server/scenarios { checkpoint, run_command, send_sigterm, start }
import ./account { mailed_code, sign_in_by_form }
import ./day_sheet { row }
import ./history
import ./roles { Role }
import ./shed { busy_shed }
import ./setup

// Starts the server and runs a scene.
pub fn play(scene: fn()) {
  settings: [Str] = [
    "ADMIN_EMAIL=boss@example.com",
    "ADMIN_PASSWORD=a-password",
    "SMTP={scenarios.mail_relay_address("smtp")}",
    "MAIL_FROM=app@example.com",
    "SITE_URL=https://app.example",
  ]

  scenarios.run(main, settings: settings, other_programs: name => earlier_release(name), scene)
}

// Earlier releases let people in whatever their names were, and their data still has to work. This
// makes everyone who is waiting a shearer as those did.
pub fn let_all_in_unchecked() { restart_after("let-in") }

// When they accepted a day and reopened it, all that they left was two entries. This gives those to
// each open day.
pub fn reopen_all_without_pay() { restart_after("reopen") }

fn restart_after(job: Str) {
  send_sigterm()
  expect run_command("", program: job).exit_code == 0
  start([])
}

fn earlier_release(job: Str) -> u8 {
  with saved_state.Store = database.open(state.store_options) {
    database.change(rules.no_caller(), (db, tx) => {
      if job == "let-in" {
        for it in tx.members.list().items.filter(it => it.role == Role.waiting.rank()) {
          members.set_role(edit tx, it.id, Role.shearer.rank(), members.allowed_by_app(), database)
        }
      } else {
        for id in db.days.all().keys().filter(id => db.is_open(id)) {
          history.record(edit db, edit tx, id, "accepted the day")
          history.record(edit db, edit tx, id, "reopened the day", ["A recount"])
        }
      }
    })
  }

  0
}

// Uses an invitation, which signs out whoever was there, and then opens the only day.
fn take_turn(tab: BrowserTab, login: Str, code: Str) {
  tab.visit("/reset#{code}")
  tab.type("Password", "a-password")
  tab.click("Set password")
  tab.click("Sign in with it")
  sign_in_by_form(tab, login, "a-password")
  tab.click(css(".day-card"))
}

fn fill_in(tab: BrowserTab, fields: [(Str, Str)], button: Str) {
  for (label, text) in fields { tab.type(label, text) }
  tab.click(button)
}

test "the example in README.md runs as it's shown" with scenarios, test_tabs {
  set_time_limit(2m)
  play(() => {
    (tab, since) = (open_tab("/"), checkpoint())
    sign_in_by_form(tab, "boss", "a-password")
    tab.click("People")
    for (name, role) in [("Fay", "farmer"), ("Mere", "shearer"), ("Tom", "shearer")] {
      email: Text = "{name.lower_ascii()}@example.com"
      fill_in(tab, [("Their name", name), ("Their email", email), ("Their role", role)], "Invite")
    }

    for target in ["Days", "New day", "Mere", "Tom"] { tab.click(target) }
    fill_in(
      tab,
      [
        ("Farm", "Glenorchy"), ("Farmer", "Fay"), ("Grown sheep", "2.50"), ("Lambs", "2.15"),
        ("Rams", "5.00"),
      ],
      "Open the sheet",
    )

    take_turn(tab, "fay", mailed_code("fay", since))
    fill_in(tab, [("New mob", "Ewes")], "Add mob")
    fill_in(tab, [("New mob", "Lambs"), ("Paid as", "lambs")], "Add mob")
    fill_in(tab, [("Ewes", "210"), ("Lambs", "140")], "Save sizes")

    take_turn(tab, "mere", mailed_code("mere", since))
    fill_in(tab, [("Ewes", "120"), ("Your total for the day", "200")], "Hand in tally")
    expect tab.texts(css(".found")) == ["Worked out as 80*"]

    take_turn(tab, "tom", mailed_code("tom", since))
    fill_in(
      tab,
      [("Ewes", "90"), ("Lambs", "60"), ("Your total for the day", "150")],
      "Hand in tally",
    )
    expect row(tab, 1) == ["120", "80*", "200"] and row(tab, 2) == ["90", "60", "150"]
    expect tab.texts(css(".paper tfoot td > span")) == ["210", "140", "350*"]
    expect tab.texts(css(".equation")) == ["200 day total − 120 Ewes = 80* Lambs"]

    tab.click(css("a[href='/account']"))
    tab.click("Sign out")
    sign_in_by_form(tab, "boss", "a-password")
    for target in [css(".day-card"), "Accept the day", "Accept", css("nav a", text: "Pay")] {
      tab.click(target)
    }

    expect tab.texts(css(".stats dd")) == ["$826.00*", "350*", "1"]
    expect tab.texts(css(".by-shearer td:last-child")) == ["$472.00*", "$354.00"]
    expect tab.is_visible("Download CSV")
  })
}

test "each screen fits a phone" with scenarios, test_tabs {
  set_time_limit(2m)
  play(() => {
    shed = busy_shed()
    shed.accept()
    wide = shed.another_day(setup.Setup { ..shed.setup, farm: "Kinloch" })
    for number in 1..=12 { _ = wide.add_mob("Mixed-age ewes {number}") }
    tab = shed.boss.open_tab("/")
    tab.resize(360, 740)
    for path in ["/", "/pay", "/people", "/new-day", "/how-it-works", shed.path(), wide.path()] {
      tab.visit(path)
      expect not tab.overflows_horizontally(css("html"))
    }
  })
}

test "nobody can break the page by clicking and typing at random" with scenarios, test_tabs {
  set_time_limit(3m)
  play(() => {
    shed = busy_shed()
    for person in [copy shed.mere, copy shed.fay, copy shed.boss] {
      person.open_tab(shed.path()).run_random_steps(40)
    }
  })
}
