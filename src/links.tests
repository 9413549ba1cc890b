import calls { Edit, Seen }
import tasks
import test_tabs { css }
import server/scenarios { becomes_true, kill, start, wait }
import ./day_list
import ./days
import ./history { latest }
import ./main { play }
import ./mobs
import ./people { invited }
import ./setup { Setup }
import ./shed { linked_days, march, monday_shed, Shed }

with scenarios

fn offered(shed: Shed) -> List<Text> {
  shed.fay.send(Server.days.one(shed.day_id)).earlier_mobs.map(it => "{it.label.name} {it.date}")
}

fn link_of(shed: Shed) -> Text? { shed.day().mobs[0].details.carries_on }

const not_offered =
  "That mob can't be carried on to this day. Look again at the ones that are offered."

const is_sized = "This mob has a size. The farmer has to clear it before a link is made or undone."

test "the farmer or a boss links a mob and undoes it, and the history doesn't say to which day" {
  play(() => {
    monday = monday_shed()
    monday.settle_monday()
    (tuesday, before) = (monday.on_march(2), monday.day().version)
    editor = if each(true, false) { tuesday.fay } else { tuesday.boss }
    _ = editor.send(tuesday.carrying_on(monday))
    kill()
    start([])
    expect link_of(tuesday) == monday.first_mob()
    tuesday.link(editor, none)
    expect link_of(tuesday) is none
    tuesday.link(editor, monday)
    expect link_of(tuesday) == monday.first_mob()
    expect latest(tuesday, 3).map(entry => entry.replace("Crew boss", "Fay")) == [
      "Fay added a mob; Ewes (Grown sheep); Carries on from an earlier day",
      "Fay changed a mob; Ewes (Grown sheep); No longer carries on from an earlier day",
      "Fay changed a mob; Ewes (Grown sheep); Carries on from an earlier day",
    ]
    expect monday.day().version == before
    expect tuesday.link(tuesday.mere, none) fails e and e.kind is :forbidden
  })
}

test "the newest day's mobs are offered first, and only to those who list the mobs" {
  play(() => {
    monday = monday_shed()
    wednesday = monday.another_day(Setup { ..monday.setup, date: march(3), farm: "GLENORCHY " })
    _ = (
      wednesday.add_mob("Rams"),
      wednesday.add_mob("Lambs"),
      monday.on_march(2).add_mob("Hoggets"),
    )
    thursday = monday.on_march(4)
    expect offered(thursday)
      == ["Rams 2027-03-03", "Lambs 2027-03-03", "Hoggets 2027-03-02", "Ewes 2027-03-01"]
    expect thursday.mere.send(Server.days.one(thursday.day_id)).earlier_mobs.is_empty()
  })
}

type Unfit = sized | carried_on | other_farm | other_farmer | same_day | later_day | made_up

test "a mob that isn't fit to carry on isn't offered, and asking for it is refused" {
  play(() => {
    monday = monday_shed()
    tuesday = monday.on_march(2)
    var id = monday.first_mob()
    spare = tuesday.add_mob("Spare")
    match each(Unfit.all) {
      :sized => monday.enter(fay: "0")
      :carried_on => monday.on_march(3).carry_on(monday)
      :other_farm => monday.set_up(Setup { ..monday.setup, farm: "Kinloch" })
      :other_farmer => monday.set_up(Setup { ..monday.setup, farmer_id: invited("Flo", :farmer).1 })
      :same_day => id = spare
      :later_day => monday.set_up(Setup { ..monday.setup, date: march(3) })
      :made_up => id = "made up"
    }

    expect not tuesday.day().earlier_mobs.any(it => it.id == id)
    details = mobs.Details { name: "Ewes", kind: :sheep, carries_on: id }
    for editor in [copy tuesday.fay, copy tuesday.boss] {
      expect editor.send(Server.mobs.add(tuesday.day_id, details)) fails e
        and e.message == not_offered
      expect editor.send(tuesday.editing_mob(0, details)) fails e and e.message == not_offered
    }
  })
}

test "once a day total is in, only the boss can add a mob that carries on" {
  play(() => {
    monday = monday_shed()
    tuesday = monday.on_march(2)
    tuesday.enter(tom: "140")
    expect tuesday.carry_on(monday) fails e and e.message.contains("Ask the crew boss")
    _ = tuesday.boss.send(tuesday.carrying_on(monday))
    expect tuesday.link(tuesday.fay, none) fails e and e.kind is :forbidden
  })
}

test "no link is made or undone while any of the mob's days has its size" {
  play(() => {
    monday = monday_shed()
    (tuesday, thursday) = (monday.on_march(2), monday.on_march(4))
    _ = tuesday.add_mob("Ewes")
    thursday.carry_on(tuesday)
    thursday.enter(fay: "800")
    expect tuesday.link(tuesday.boss, monday) fails e and e.message == is_sized
    thursday.enter(fay: "?")
    tuesday.link(tuesday.boss, monday)

    thursday.enter(fay: "0")
    for day in [copy tuesday, copy thursday] {
      expect day.link(day.boss, none) fails e and e.message == is_sized
    }
  })
}

test "a new name or kind is only for its own day, and keeps the link" {
  play(() => {
    monday = monday_shed()
    tuesday = monday.on_march(2)
    tuesday.carry_on(monday)
    tuesday.enter(fay: "670")
    tuesday.edit_mob(tuesday.fay, 0, "Rams", :rams)
    expect monday.day().mobs[0].details == mobs.Details { name: "Ewes", kind: :sheep }
    monday.edit_mob(monday.fay, 0, "Lambs", :lambs)
    expect tuesday.day().mobs[0].details
      == mobs.Details { name: "Rams", kind: :rams, carries_on: monday.first_mob() }
  })
}

test "the farmer picks an earlier mob, whose name and kind a new one starts with" with test_tabs {
  play(() => {
    monday = monday_shed()
    expect not monday.fay.open_tab(monday.path()).is_visible("Carries on")
    (rams, thursday) = (monday.on_march(2).add_mob("Old rams", :rams), monday.on_march(4))
    tab = thursday.fay.open_tab(thursday.path())
    expect tab.texts(css(".link-field option"))
      == ["No earlier mob", "Old rams, Mar 2, 2027", "Ewes, Mar 1, 2027"]
    tab.type("Carries on", rams)
    tab.click("Add mob")
    tab.type("New mob", "Hoggets")
    tab.click("Add mob")
    expect thursday.day().mobs.map(mob => copy mob.details) == [
      mobs.Details { name: "Old rams", kind: :rams, carries_on: rams },
      mobs.Details { name: "Hoggets", kind: :sheep },
    ]
  })
}

test "a mob's editor makes a link, keeps it through a renaming, and undoes it" with test_tabs {
  play(() => {
    monday = monday_shed()
    tuesday = monday.on_march(2)
    _ = tuesday.add_mob("The rest", :lambs)
    tab = tuesday.fay.open_tab(tuesday.path())
    tab.click("Edit The rest")
    tab.type("Now carries on", monday.first_mob())
    tab.click("Save mob")
    tab.click("Edit The rest")
    tab.type("Mob's name", "Ewes")
    tab.click("Save mob")
    expect tuesday.day().mobs[0].details
      == mobs.Details { name: "Ewes", kind: :lambs, carries_on: monday.first_mob() }
    tab.click("Edit Ewes")
    tab.type("Now carries on", "")
    tab.click("Save mob")
    expect link_of(tuesday) is none
  })
}

test "if the mob that was picked stops being offered, the new one isn't added without its link"
    with test_tabs {
  play(() => {
    monday = monday_shed()
    tuesday = monday.on_march(2)
    tab = tuesday.boss.open_tab(tuesday.path())
    tab.type("Carries on", monday.first_mob())
    monday.enter(fay: "380")
    wait(each(0s, 15s))
    tab.click("Add mob")
    expect tuesday.day().mobs.is_empty() and tab.count(css(".field-error, .form-error")) == 1
    tab.type("Carries on", "")
    tab.click("Add mob")
    expect link_of(tuesday) is none
  })
}

// ## What a link keeps in place

type Upset =
  | remove_mob
  | delete_day
  | move_later
  | move_onto
  | move_earlier
  | first_farmer
  | next_farmer

fn upset(monday: Shed, tuesday: Shed, how: Upset, flo_id: Str) {
  match how {
    :remove_mob =>
      monday.boss.send(Server.mobs.remove(monday.day_id, Seen.of(monday.day().mobs[0])))
    :delete_day => monday.boss.send(Server.setup.delete(Seen.of(monday.day().version)))
    :move_later => monday.set_up(Setup { ..monday.setup, date: march(3) })
    :move_onto => monday.set_up(Setup { ..monday.setup, date: march(2), farm: "Kinloch" })
    :move_earlier => tuesday.set_up(Setup { ..tuesday.setup, date: march(1), farm: "Kinloch" })
    :first_farmer => monday.set_up(Setup { ..monday.setup, farmer_id: flo_id })
    :next_farmer => tuesday.set_up(Setup { ..tuesday.setup, farmer_id: flo_id })
  }
}

table reason_against(how: Upset) -> Str {
  :remove_mob or :delete_day                 => "Undo that link first."
  :move_later or :move_onto or :move_earlier => "keep their order"
  :first_farmer or :next_farmer              => "keep their farmer"
}

test "until a link is undone, its earlier mob and day stay, and so do their order and farmer" {
  play(() => {
    (monday, tuesday) = linked_days()
    (how, (_, flo_id)) = (each(Upset.all), invited("Flo", :farmer))
    expect upset(monday, tuesday, how, flo_id) fails e and e.message.contains(reason_against(how))
    tuesday.link(tuesday.fay, none)
    upset(monday, tuesday, how, flo_id)
  })
}

test "the page doesn't offer to remove a mob that's carried on, or to delete its day"
    with test_tabs {
  play(() => {
    (monday, tuesday) = linked_days()
    for (day, is_offered) in [(monday, false), (tuesday, true)] {
      expect day.boss.open_tab(day.path()).is_visible("Remove Ewes") == is_offered
      expect day.boss.open_tab("{day.path()}/setup").is_visible("Delete day") == is_offered
    }
  })
}

test "a linked day can still be given another farm's name, or a date that keeps the order" {
  play(() => {
    (monday, tuesday) = linked_days()
    tuesday.set_up(Setup { ..tuesday.setup, date: march(9), farm: "Glenorchy Station" })
    monday.set_up(Setup { ..monday.setup, date: march(8) })
    tuesday.edit_mob(tuesday.fay, 0, "Old ewes", :sheep)
    expect link_of(tuesday) == monday.first_mob()
  })
}

test "removing the later mob, or deleting its day, undoes the link" {
  play(() => {
    (monday, tuesday) = linked_days()
    if each(true, false) {
      tuesday.fay.send(Server.mobs.remove(tuesday.day_id, Seen.of(tuesday.day().mobs[0])))
    } else {
      tuesday.boss.send(Server.setup.delete(Seen.of(tuesday.day().version)))
    }

    expect offered(monday.on_march(3)) == ["Ewes 2027-03-01"]
  })
}

// ## Entering the size

test "a mob's size is only asked for and taken on its last day" with test_tabs {
  play(() => {
    (monday, tuesday) = linked_days()
    expect monday.enter(fay: "380") fails e
      and e.message == "That mob carries on. Enter the whole mob's size on its last day."
    tab = monday.fay.open_tab("/")
    expect tab.texts(css(".day-card div:last-child > dd, .task"))
      == ["0 of 0", "0 of 1", "Enter the mob sizes"]
    tab.visit(monday.path())
    expect tab.count(css(".figures input, .figures button")) == 0
    expect tab.is_visible("Ewes carries on, so it takes no size on this day.")
    tab.visit(tuesday.path())
    expect tab.texts(css(".figures p, .figures small")) == [
      "Enter each mob's size once it's finished. If it's carried on, enter the whole mob's size once, on its last day.",
      "The whole mob, over all of its days.",
    ]

    tuesday.link(tuesday.fay, none)
    expect monday.fay.send(Server.day_list.all())[1].task == :size_mobs
    tab.visit(monday.path())
    tab.type("Ewes", "380")
    tab.click("Save sizes")
    expect monday.day().sizes[0].sheep == 380
  })
}

test "a size that was typed before its mob was linked isn't saved until the farmer looks again"
    with test_tabs {
  play(() => {
    monday = monday_shed()
    tuesday = monday.on_march(2)
    _ = tuesday.add_mob("Ewes")
    tab = tuesday.fay.open_tab(tuesday.path())
    tab.type("Ewes", "290")
    tuesday.link(tuesday.boss, monday)

    // The server refuses it, or else the page has heard of the change and stops it first.
    (delay, refusal) = each((0s, "changed since you saw it"), (15s, "changed since you opened it"))
    wait(delay)
    tab.click("Save sizes")
    expect tuesday.day().sizes[0].sheep is none and tab.has_text(css(".figures"), refusal)
    tab.type("Ewes", "670")
    tab.click("Save sizes")
    expect tuesday.day().sizes[0].sheep == 670
  })
}

test "a link on any of a mob's days puts a size that's on its way out of date, but not a tally" {
  play(() => {
    (monday, tuesday) = linked_days()
    thursday = monday.on_march(4)
    thursday.carry_on(tuesday)
    (size, tally) = (thursday.sizes_call("800"), thursday.tally_call(thursday.mere, "60 ?"))
    (if each(true, false) { tuesday } else { thursday }).link(monday.boss, none)
    expect thursday.fay.send(size) fails e and e.code == "changed_elsewhere"
    _ = thursday.mere.send(tally)
  })
}

test "a mob that's carried on while its size is being typed doesn't hold up the other sizes"
    with test_tabs {
  play(() => {
    monday = monday_shed()
    _ = monday.add_mob("Lambs", :lambs)
    tab = monday.fay.open_tab(monday.path())
    tab.type("Ewes", "380")
    tab.type("Lambs", "90")
    monday.on_march(2).carry_on(monday)
    expect becomes_true(15s, () => tab.count(css(".figures input")) == 1)
    tab.click("Save sizes")
    expect tab.has_text(css(".figures"), "changed since you opened it")
    tab.click("Save sizes")
    expect monday.day().sizes.map(line => line.sheep) == [none, some(90)]
  })
}

test "if a link races a size, or another link to the same mob, exactly one of them is saved" {
  play(() => {
    monday = monday_shed()
    (first, second) =
      (monday.on_march(2).carrying_on(monday), monday.on_march(3).carrying_on(monday))
    size = monday.sizes_call("380")
    simulate(only: [], () => {
      replies = tasks.map_index(3, i => match i {
        0 => monday.boss.post_call(first)
        1 => monday.boss.post_call(second)
        else => monday.fay.post_call(size)
      })

      expect replies.count(reply => reply.status() == 200) == 1
      expect replies.all(reply => reply.status() < 500)
    })
  })
}
