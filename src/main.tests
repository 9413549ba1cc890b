// Scenes run the real main on a simulated network, disk and clock.
import test_tabs { css }
import server/members
import server/rules
import server/scenarios { run_command, send_sigterm, start }
import ./history
import ./roles { Role }
import ./shed { busy_shed }
import ./setup

// Starts the server and runs a scene.
pub fn play(scene: fn()) {
  settings: [Str] = [
    "ADMIN_EMAIL=boss@example.com",
    "ADMIN_PASSWORD=a-password",
    "SMTP={scenarios.mail_relay_address("smtp")}",
    "MAIL_FROM=app@example.com",
    "SITE_URL=https://app.example",
  ]

  scenarios.run(main, settings: settings, other_programs: name => earlier_release(name), scene)
}

// Earlier releases let people in whatever their names were, and their data still has to work. This
// makes everyone who is waiting a shearer as those did.
pub fn let_all_in_unchecked() { restart_after("let-in") }

// When they accepted a day and reopened it, all that they left was two entries. This gives those to
// each open day.
pub fn reopen_all_without_pay() { restart_after("reopen") }

fn restart_after(job: Str) {
  send_sigterm()
  expect run_command("", program: job).exit_code == 0
  start([])
}

fn earlier_release(job: Str) -> u8 {
  with saved_state.Store = database.open(state.store_options) {
    database.change(rules.no_caller(), (db, tx) => {
      if job == "let-in" {
        for it in tx.members.list().items.filter(it => it.role == Role.waiting.rank()) {
          members.set_role(edit tx, it.id, Role.shearer.rank(), members.allowed_by_app(), database)
        }
      } else {
        for id in db.days.all().keys().filter(id => db.is_open(id)) {
          history.record(edit db, edit tx, id, "accepted the day")
          history.record(edit db, edit tx, id, "reopened the day", ["A recount"])
        }
      }
    })
  }

  0
}

test "each screen fits a phone" with scenarios, test_tabs {
  set_time_limit(2m)
  play(() => {
    shed = busy_shed()
    shed.accept()
    wide = shed.another_day(setup.Setup { ..shed.setup, farm: "Kinloch" })
    for number in 1..=12 { _ = wide.add_mob("Mixed-age ewes {number}") }
    tab = shed.boss.open_tab("/")
    tab.resize(360, 740)
    for path in ["/", "/pay", "/people", "/new-day", "/how-it-works", shed.path(), wide.path()] {
      tab.visit(path)
      expect not tab.overflows_horizontally(css("html"))
    }
  })
}

test "nobody can break the page by clicking and typing at random" with scenarios, test_tabs {
  set_time_limit(3m)
  play(() => {
    shed = busy_shed()
    for person in [copy shed.mere, copy shed.fay, copy shed.boss] {
      person.open_tab(shed.path()).run_random_steps(40)
    }
  })
}
