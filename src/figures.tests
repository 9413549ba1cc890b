import calls { Seen }
import test_tabs { css }
import server/scenarios { TestClient, becomes_true, kill, start, wait }
import ../share/rates { Kind }
import ./days
import ./main { play }
import ./mobs
import ./people
import ./setup { Setup }
import ./shed { open_shed, Shed, shed_with_mobs }

with scenarios

fn own_counts(shed: Shed, shearer: TestClient) -> List<Count?> {
  shearer.send(Server.days.one(shed.day_id)).own_tally.counts.map(line => line.sheep)
}

test "each shearer's tally is their own, a zero isn't a blank, and both outlast a restart" {
  play(() => {
    shed = shed_with_mobs()
    shed.enter(mere: "120 ? 200", tom: "0 60 ?", fay: "? 140")
    kill()
    start([])
    expect own_counts(shed, shed.mere) == [some(120), none]
    expect own_counts(shed, shed.tom) == [some(0), some(60)]
    expect shed.day().sizes.map(line => line.sheep) == [none, some(140)]
  })
}

test "the farmer and the boss can't hand in a tally, and only the farmer sizes a mob" {
  play(() => {
    shed = shed_with_mobs()
    for person in [copy shed.fay, copy shed.boss] {
      expect person.send(shed.tally_call(shed.mere, "1 1 2")) fails e
        and e.message == "Only a shearer who is on this day can hand in a tally."
    }

    for person in [copy shed.mere, copy shed.boss] {
      expect person.send(shed.sizes_call("1 1")) fails e
        and e.message == "Only the farmer can enter a mob's size."
    }
  })
}

test "a shearer who replays another's call only changes their own tally" {
  play(() => {
    shed = shed_with_mobs()
    _ = shed.tom.send(shed.tally_call(shed.mere, "1 1 2"))
    expect own_counts(shed, shed.mere) == [none, none]
  })
}

test "a tally from a screen that's out of date doesn't undo a newer one" {
  play(() => {
    shed = shed_with_mobs()
    late = shed.tally_call(shed.mere, "100 ? ?")
    shed.enter(mere: "120 80 200")
    expect shed.mere.send(late) fails e and e.code == "changed_elsewhere"
  })
}

test "a count can't be for a mob that isn't on the sheet, or under another name" {
  play(() => {
    shed = shed_with_mobs()
    saved = shed.day().own_tally
    made_up = MobFigure { mob_id: "other", mob: Label { name: "Rams", kind: :rams }, sheep: 5 }
    var tally = copy saved
    if each(true, false) {
      tally.counts.push(made_up)
    } else {
      tally.counts[0] = MobFigure { ..made_up, mob_id: saved.counts[0].mob_id }
    }

    expect shed.mere.send(Server.figures.hand_in(shed.day_id, Edit.of(saved, tally))) fails e
      and e.kind is :invalid
    sizing = Server.figures.set_sizes(shed.day_id, Edit.of(saved.counts, tally.counts))
    expect shed.fay.send(sizing) fails e and e.kind is :invalid
  })
}

test "someone who has entered figures stays on the day until they clear them" {
  play(() => {
    shed = shed_with_mobs()
    shed.enter(mere: "? ? 200", fay: "210 ?")
    only_tom = Setup { ..shed.setup, shearers: [copy shed.setup.shearers[1]] }
    expect shed.set_up(only_tom) fails e
      and e.message == "Mere has handed in a tally, so has to stay."
    (_, flo_id) = people.invited("Flo", :farmer)
    expect shed.set_up(Setup { ..shed.setup, farmer_id: flo_id }) fails e
      and e.message == "Fay has entered mob sizes, so has to stay."

    shed.enter(mere: "? ? ?", fay: "? ?")
    shed.set_up(Setup { ..only_tom, farmer_id: flo_id })
  })
}

test "a boss who takes a stand hands in their own tally, and nobody else's" {
  play(() => {
    shed = shed_with_mobs()
    boss_id = shed.boss.send(Server.days.one(shed.day_id)).viewer_id
    shed.set_up(Setup { ..shed.setup, shearers: shed.setup.shearers + [boss_id] })
    shed.hand_in(shed.boss, "30 ? 45")
    expect sheet.counts_of(shed.day().board.working.sheet.cells) == "? ? ? ? 30 15*"
  })
}

// ## Mobs that change while a form is open

type MobChange = nothing | rename_first | new_kind_for_last | add | remove_first

// A change that's made twice undoes itself where it can, and a mob that's added may take the name
// of one that has gone.
fn change_mobs(shed: Shed, editor: TestClient, change: MobChange) {
  listed = shed.day().mobs
  names: List<Text> = ["Ewes", "Lambs", "Rams", "Hoggets"]
  free_name = names.first_where(name => not listed.any(mob => mob.details.name == name))
    else panic("two changes leave a name free")
  (first, last) = (listed[0], listed[listed.size - 1])
  match change {
    :nothing => {}
    :rename_first => shed.edit_mob(editor, 0, free_name, first.details.kind)
    :new_kind_for_last => {
      kind: Kind = if last.details.kind is :lambs { :rams } else { :lambs }
      shed.edit_mob(editor, listed.size - 1, last.details.name, kind)
    }
    :add => _ = shed.add_mob(free_name)
    :remove_first => editor.send(Server.mobs.remove(shed.day_id, Seen.of(first)))
  }
}

// The figures are typed, then the mobs are changed, and then the figures arrive.
fn send_late(shed: Shed, is_tally: Bool, changes: [MobChange]) {
  on_form = shed.day().mobs.map(mob => (copy mob.id, copy mob.details))
  (tally, sizes) = (shed.tally_call(shed.mere, "120 8 ?"), shed.sizes_call("120 8"))
  for change in changes {
    change_mobs(shed, if is_tally { shed.fay } else { shed.boss }, change)
  }

  _ = if is_tally { shed.mere.post_call(tally) } else { shed.fay.post_call(sizes) }

  day = shed.mere.send(Server.days.one(shed.day_id))
  saved = (if is_tally { day.own_tally.counts } else { day.sizes }).filter_map(line => line.sheep)
  is_as_typed = day.mobs.map(mob => (copy mob.id, copy mob.details)) == on_form
  expect if is_as_typed { saved == [120, 8] } else { saved.is_empty() }
}

test "figures are saved just when the mobs are still those that they were typed for" {
  set_time_limit(2m)
  play(() => {
    (crew, is_tally) = (open_shed(), each(true, false))
    for first in MobChange.all {
      for second in MobChange.all {
        shed = crew.another_day(Setup { ..crew.setup, farm: "{first.name} {second.name}" })
        _ = (shed.add_mob("Ewes"), shed.add_mob("Lambs", :lambs))
        send_late(shed, is_tally, [first, second])
      }
    }
  })
}

// ## Through the page

test "a shearer hands in a tally with a blank, and is told of a figure that can't be right"
    with test_tabs {
  play(() => {
    shed = shed_with_mobs()
    tab = shed.mere.open_tab(shed.path())
    expect not tab.is_visible("Save sizes")
    tab.type("Ewes", "-120")
    tab.click("Hand in tally")
    expect tab.is_visible("Enter a whole number of sheep, from 0 to 99,999.")
    tab.type("Ewes", "120")
    tab.type("Your total for the day", "200")
    expect tab.is_visible("The counts you've typed come to 120.")
    tab.click("Hand in tally")
    expect tab.is_visible("Your tally is on the sheet.")
    expect own_counts(shed, shed.mere) == [some(120), none]
    expect shed.mere.send(Server.days.one(shed.day_id)).own_tally.total == 200
  })
}

test "a mob that's added while a shearer is typing joins their form, and loses nothing"
    with test_tabs {
  play(() => {
    shed = shed_with_mobs()
    tab = shed.mere.open_tab(shed.path())
    tab.type("Ewes", "120")
    _ = shed.add_mob("Rams", :rams)
    expect becomes_true(15s, () => tab.is_visible("Rams"))
    tab.type("Rams", "4")

    // The first press stops to point out that the form has changed.
    tab.click("Hand in tally")
    tab.click("Keep mine")
    tab.click("Hand in tally")
    expect own_counts(shed, shed.mere) == [some(120), none, some(4)]
  })
}

test "a shearer has to look again if the farmer swaps two mobs while they're typing"
    with test_tabs {
  play(() => {
    shed = shed_with_mobs()
    tab = shed.mere.open_tab(shed.path())
    tab.type("Ewes", "120")
    tab.type("Lambs", "8")
    shed.edit_mob(shed.fay, 0, "Spare", :lambs)
    shed.edit_mob(shed.fay, 1, "Ewes", :sheep)
    shed.edit_mob(shed.fay, 0, "Lambs", :lambs)

    // The server refuses it, or else the page has heard of the change and stops it first.
    (delay, refusal) = each((0s, "changed since you saw it"), (15s, "changed since you opened it"))
    wait(delay)
    tab.click("Hand in tally")
    expect own_counts(shed, shed.mere) == [none, none]
    expect tab.has_text(css(".figures"), refusal)

    // What she typed is still there, for her to put right.
    expect tab.value("Lambs") == "120"
    tab.type("Ewes", "120")
    tab.type("Lambs", "8")
    tab.click("Hand in tally")
    expect own_counts(shed, shed.mere) == [some(8), some(120)]
  })
}

test "a tally gets there, whatever the shed's signal does" with test_tabs {
  play(() => {
    shed = shed_with_mobs()
    tab = shed.mere.open_tab(shed.path())
    tab.type("Ewes", "120")
    tab.set_network(each(:lost_request(1), :lost_reply(1), :repeat(5s)))
    tab.click("Hand in tally")
    expect becomes_true(30s, () => tab.is_visible("Your tally is on the sheet."))
    wait(30s)
    expect own_counts(shed, shed.mere) == [some(120), none]
  })
}

test "a person's own form shows what was worked out for them, and what conflicts" with test_tabs {
  play(() => {
    shed = shed_with_mobs()
    shed.enter(mere: "120 ? 200", tom: "90 60 151", fay: "210 141")
    hints = css(".figures .found, .figures .danger")
    meres = shed.mere.open_tab(shed.path())
    expect meres.texts(hints) == ["Worked out as 80*"] and meres.value("Lambs") == ""
    expect shed.tom.open_tab(shed.path()).texts(hints)
      == ["The tally that you handed in doesn't add up. The sheet shows why."]
    expect shed.fay.open_tab(shed.path()).texts(hints)
      == ["The shearers' counts don't add up to this."]
  })
}
