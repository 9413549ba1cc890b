import tasks
import test_tabs { css }
import server/scenarios { becomes_true, kill, start, wait }
import ../share/rates { Rates }
import ./history { latest }
import ./main { play }
import ./setup { Setup }
import ./shed { march, open_shed, settled_shed, shed_with_mobs }
import ./days

with scenarios

test "a blank, a negative result or a conflict blocks acceptance" {
  play(() => {
    shed = shed_with_mobs()
    (mere, fay, refusal) = each(
      ("? ? 200", "? ?", "This day can't be accepted while a count is unknown."),
      ("120 ? 100", "? ?", "This day can't be accepted until its figures add up."),
      ("120 ? 100", "210 140", "This day can't be accepted until its figures add up."),
      ("120 ? 200", "210 141", "This day can't be accepted until its figures add up."),
      ("120 80 201", "210 140", "This day can't be accepted until its figures add up."),
    )
    shed.enter(mere: mere, tom: "90 60 150", fay: fay)
    expect shed.accept() fails e and e.message == refusal
  })
}

test "a day total or a mob size of 0 is a known total, and blocks counts that are over it" {
  play(() => {
    shed = shed_with_mobs()
    (mere, fay) = each(("120 80 0", "? ?"), ("120 80 200", "210 0"))
    shed.enter(mere: mere, tom: "90 60 150", fay: fay)
    expect shed.accept() fails e
      and e.message == "This day can't be accepted until its figures add up."
  })
}

test "a day with no mobs can't be accepted" {
  play(() => {
    expect open_shed().accept() fails e and e.message == "This day has no mobs yet."
  })
}

test "a day total with no mobs is a conflict, but the boss is first told of the mobs" {
  play(() => {
    shed = open_shed()
    shed.enter(mere: "200")
    expect shed.day().status is :conflict
    expect shed.accept() fails e and e.message == "This day has no mobs yet."
  })
}

test "only a boss accepts or reopens a day" {
  play(() => {
    shed = settled_shed()
    for person in [copy shed.fay, copy shed.mere] {
      expect person.send(shed.accepting()) fails e and e.kind is :forbidden
    }

    shed.accept()
    for person in [copy shed.fay, copy shed.mere] {
      expect person.send(shed.reopening()) fails e and e.kind is :forbidden
    }
  })
}

test "nothing on an accepted day changes, even after a restart, until it's reopened" {
  play(() => {
    shed = settled_shed()
    shed.accept()
    kill()
    start([])
    locked = "This day has been accepted. The crew boss has to reopen it first."
    expect shed.enter(mere: "120 80 200") fails e and e.message == locked
    expect shed.enter(fay: "210 140") fails e and e.message == locked
    expect shed.add_mob("Rams") fails e and e.message == locked
    expect shed.set_up(Setup { ..shed.setup, farm: "Kinloch" }) fails e and e.message == locked
    expect shed.edit_mob(shed.boss, 0, "Rams", :rams) fails e and e.message == locked

    shed.tom.send(Server.history.add_note(shed.day_id, "I've found my notebook."))
    shed.boss.send(shed.reopening("Tom found his notebook."))
    expect latest(shed, 1) == ["Crew boss reopened the day; Tom found his notebook."]
    shed.enter(tom: "90 60 150")
    expect shed.day().status is :ready
  })
}

test "an acceptance that arrives late doesn't undo a reopening" {
  play(() => {
    shed = settled_shed()
    late = shed.accepting()
    shed.accept()
    shed.reopen()
    expect shed.boss.send(late) fails e and e.code == "changed_elsewhere"
  })
}

type Change = count | size | rate | kind | note | count_and_back

test "whatever has changed on a day since the boss saw it, they have to look again" {
  play(() => {
    shed = settled_shed()
    stale = shed.accepting()
    match each(Change.all) {
      :count => shed.enter(tom: "91 ? 150")
      :size => shed.enter(fay: "211 ?")
      :rate => shed.set_up(Setup { ..shed.setup, rates: Rates { ..shed.setup.rates, lambs: 2.16 } })
      :kind => shed.edit_mob(shed.boss, 0, "Ewes", :rams)
      :note => shed.tom.send(Server.history.add_note(shed.day_id, "Wait, I'm recounting."))
      :count_and_back => {
        shed.enter(tom: "91 ? 150")
        shed.enter(tom: "90 ? 150")
      }
    }

    expect shed.boss.send(stale) fails e and e.code == "changed_elsewhere"
    shed.accept()
  })
}

test "a reopening that arrives late doesn't undo a newer acceptance" {
  play(() => {
    shed = settled_shed()
    shed.accept()
    late = shed.reopening()
    shed.reopen()
    shed.accept()
    expect shed.boss.send(late) fails e and e.code == "changed_elsewhere"
  })
}

test "if a correction races an acceptance, exactly one of them is saved" {
  play(() => {
    shed = settled_shed()
    (accepting, correcting) = (shed.accepting(), shed.tally_call(shed.mere, "? ? 205"))
    simulate(only: [], () => {
      replies = tasks.map_index(2, i => {
        if i == 0 { shed.boss.post_call(accepting) } else { shed.mere.post_call(correcting) }
      })

      expect replies.count(reply => reply.status() == 200) == 1
      has_correction = shed.mere.send(Server.days.one(shed.day_id)).own_tally.total == 205
      expect has_correction != (shed.day().status is :accepted)
    })
  })
}

test "a day is accepted once, even if the server crashes or its disk fails" {
  play(() => {
    shed = settled_shed()
    (same_call, accepting) = (shed.boss.with_header("idempotency-key", "k1"), shed.accepting())
    _ = simulate(() => same_call.post_call(accepting))
    same_call.send(accepting)
    expect latest(shed, 2) == ["Fay entered mob sizes; Ewes: 210", "Crew boss accepted the day"]
  })
}

test "a day that hasn't come takes no figures and no acceptance, but one that has passed does" {
  play(() => {
    shed = settled_shed()
    shed.set_up(Setup { ..shed.setup, date: march(3) })
    expect shed.day().status is :upcoming
    expect shed.enter(mere: "1 1 2") fails e and e.message == "That day hasn't come yet."
    expect shed.enter(fay: "1 1") fails e and e.message == "That day hasn't come yet."
    expect shed.accept() fails e and e.message == "That day hasn't come yet."
    wait(96h)
    shed.enter(tom: "90 60 150")
    shed.accept()
  })
}

test "a day opens in time for a shed on the other side of the date line" {
  play(() => {
    shed = shed_with_mobs()
    shed.set_up(Setup { ..shed.setup, date: march(2) })
    expect shed.day().status is :upcoming

    // It's now just past midnight on the second at UTC+14, and ten in the morning in UTC.
    wait(1h)
    expect shed.day().status is :counting
  })
}

// ## Through the page

test "the boss accepts a day, which takes away everyone's forms, and then reopens it"
    with test_tabs {
  play(() => {
    shed = settled_shed()
    (office, meres) = (shed.boss.open_tab(shed.path()), shed.mere.open_tab(shed.path()))
    expect meres.is_visible("Ready to accept") and not meres.is_visible("Accept the day")
    office.click("Accept the day")
    expect office.is_visible(
      "It has 3 worked-out counts. The sheet is without the mob size for Lambs. Its figures will be locked, and will count toward pay."
    )
    office.click("Accept")
    expect office.is_visible("Crew boss accepted this day on Mar 1, 2027. Its figures are locked.")
    expect becomes_true(15s, () => not meres.is_visible("Hand in tally"))
    expect meres.texts(css(".paper .worked-out")) == ["120*", "80*", "60*", "140*", "350*"]

    office.click("Reopen…")
    office.type("Why?", "Tom found his notebook.")
    office.click("Reopen")
    expect becomes_true(15s, () => meres.is_visible("Hand in tally"))
  })
}

test "a figure that changes while the boss is deciding stops the acceptance" with test_tabs {
  play(() => {
    shed = settled_shed()
    office = shed.boss.open_tab(shed.path())
    office.click("Accept the day")
    shed.enter(mere: "? ? 290")
    wait(each(0s, 15s))
    office.click("Accept")
    expect office.has_text(css("body"), "has changed since")
    expect shed.day().status is :ready
  })
}

test "a boss who accepts a day that was reopened under them isn't asked to reopen it"
    with test_tabs {
  play(() => {
    shed = settled_shed()
    shed.accept()
    office = shed.boss.open_tab(shed.path())
    office.click("Reopen…")
    shed.reopen()
    expect becomes_true(15s, () => office.is_visible("Accept the day"))
    office.click("Accept the day")
    office.click("Accept")
    expect shed.day().status is :accepted
    expect not office.is_visible("Reopen this day?")
  })
}

test "a question that no longer applies goes away, and stays away when it applies again"
    with test_tabs {
  play(() => {
    shed = settled_shed()
    button = each("Accept the day", "Delete day", "Reopen…")
    if button == "Delete day" { shed.enter(mere: "? ? ?", tom: "? ? ?", fay: "? ?") }
    if button == "Reopen…" { shed.accept() }
    path: Text = if button == "Delete day" { "{shed.path()}/setup" } else { shed.path() }
    office = shed.boss.open_tab(path)
    office.click(button)
    expect office.count(css("dialog[open]")) == 1

    if button == "Reopen…" { shed.reopen() } else { shed.enter(mere: "9 9 9") }
    expect becomes_true(15s, () => office.count(css("dialog[open]")) == 0)
    match button {
      "Accept the day" => shed.enter(mere: "? ? 200")
      "Delete day" => shed.enter(mere: "? ? ?")
      else => shed.accept()
    }

    wait(15s)
    expect office.count(css("dialog[open]")) == 0 and office.is_visible(button)
  })
}

test "a day that's blocked says why, and has no button to accept it" with test_tabs {
  play(() => {
    shed = shed_with_mobs()
    shed.enter(mere: "120 ? ?")
    office = shed.boss.open_tab(shed.path())
    expect office.texts(css(".verdict"))
      == ["This day can't be accepted yet, with 3 counts still unknown."]
    shed.enter(mere: "120 ? 100")
    office.reload()
    expect office.texts(css(".verdict"))
      == ["This day can't be accepted, with 1 total in conflict."]
    expect office.is_visible("Doesn't add up")
  })
}
