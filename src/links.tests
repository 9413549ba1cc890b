import calls { Edit }
import server/scenarios { kill, start }
import ./days
import ./history { latest }
import ./main { play }
import ./mobs
import ./people { invited }
import ./setup { Setup }
import ./shed { march, monday_shed, Shed }

with scenarios

fn offered(shed: Shed) -> List<Text> {
  shed.fay.send(Server.days.one(shed.day_id)).earlier_mobs.map(it => "{it.label.name} {it.date}")
}

fn link_of(shed: Shed) -> Text? { shed.day().mobs[0].details.carries_on }

const not_offered =
  "That mob can't be carried on to this day. Look again at the ones that are offered."

const is_sized = "This mob has a size. The farmer has to clear it before a link is made or undone."

test "the farmer or a boss links a mob and undoes it, and the history doesn't say to which day" {
  play(() => {
    monday = monday_shed()
    monday.settle_monday()
    (tuesday, before) = (monday.on_march(2), monday.day().version)
    editor = if each(true, false) { tuesday.fay } else { tuesday.boss }
    _ = editor.send(tuesday.carrying_on(monday))
    kill()
    start([])
    expect link_of(tuesday) == monday.first_mob()
    tuesday.link(editor, none)
    expect link_of(tuesday) is none
    tuesday.link(editor, monday)
    expect link_of(tuesday) == monday.first_mob()
    expect latest(tuesday, 3).map(entry => entry.replace("Crew boss", "Fay")) == [
      "Fay added a mob; Ewes (Grown sheep); Carries on from an earlier day",
      "Fay changed a mob; Ewes (Grown sheep); No longer carries on from an earlier day",
      "Fay changed a mob; Ewes (Grown sheep); Carries on from an earlier day",
    ]
    expect monday.day().version == before
    expect tuesday.link(tuesday.mere, none) fails e and e.kind is :forbidden
  })
}

test "the newest day's mobs are offered first, and only to those who list the mobs" {
  play(() => {
    monday = monday_shed()
    wednesday = monday.another_day(Setup { ..monday.setup, date: march(3), farm: "GLENORCHY " })
    _ = (
      wednesday.add_mob("Rams"),
      wednesday.add_mob("Lambs"),
      monday.on_march(2).add_mob("Hoggets"),
    )
    thursday = monday.on_march(4)
    expect offered(thursday)
      == ["Rams 2027-03-03", "Lambs 2027-03-03", "Hoggets 2027-03-02", "Ewes 2027-03-01"]
    expect thursday.mere.send(Server.days.one(thursday.day_id)).earlier_mobs.is_empty()
  })
}

type Unfit = sized | carried_on | other_farm | other_farmer | same_day | later_day | made_up

test "a mob that isn't fit to carry on isn't offered, and asking for it is refused" {
  play(() => {
    monday = monday_shed()
    tuesday = monday.on_march(2)
    var id = monday.first_mob()
    spare = tuesday.add_mob("Spare")
    match each(Unfit.all) {
      :sized => monday.enter(fay: "0")
      :carried_on => monday.on_march(3).carry_on(monday)
      :other_farm => monday.set_up(Setup { ..monday.setup, farm: "Kinloch" })
      :other_farmer => monday.set_up(Setup { ..monday.setup, farmer_id: invited("Flo", :farmer).1 })
      :same_day => id = spare
      :later_day => monday.set_up(Setup { ..monday.setup, date: march(3) })
      :made_up => id = "made up"
    }

    expect not tuesday.day().earlier_mobs.any(it => it.id == id)
    details = mobs.Details { name: "Ewes", kind: :sheep, carries_on: id }
    change = Edit.of(tuesday.day().mobs[0].details, details)
    for editor in [copy tuesday.fay, copy tuesday.boss] {
      expect editor.send(Server.mobs.add(tuesday.day_id, details)) fails e
        and e.message == not_offered
      expect editor.send(Server.mobs.update(tuesday.day_id, spare, change)) fails e
        and e.message == not_offered
    }
  })
}

test "once a day total is in, only the boss can add a mob that carries on" {
  play(() => {
    monday = monday_shed()
    tuesday = monday.on_march(2)
    tuesday.enter(tom: "140")
    expect tuesday.carry_on(monday) fails e and e.message.contains("Ask the crew boss")
    _ = tuesday.boss.send(tuesday.carrying_on(monday))
    expect tuesday.link(tuesday.fay, none) fails e and e.kind is :forbidden
  })
}

test "no link is made or undone while any of the mob's days has its size" {
  play(() => {
    monday = monday_shed()
    (tuesday, thursday) = (monday.on_march(2), monday.on_march(4))
    _ = tuesday.add_mob("Ewes")
    thursday.carry_on(tuesday)
    thursday.enter(fay: "800")
    expect tuesday.link(tuesday.boss, monday) fails e and e.message == is_sized
    thursday.enter(fay: "?")
    tuesday.link(tuesday.boss, monday)

    thursday.enter(fay: "0")
    for day in [copy tuesday, copy thursday] {
      expect day.link(day.boss, none) fails e and e.message == is_sized
    }
  })
}

test "a new name or kind is only for its own day, and keeps the link" {
  play(() => {
    monday = monday_shed()
    tuesday = monday.on_march(2)
    tuesday.carry_on(monday)
    tuesday.enter(fay: "670")
    tuesday.edit_mob(tuesday.fay, 0, "Rams", :rams)
    expect monday.day().mobs[0].details == mobs.Details { name: "Ewes", kind: :sheep }
    monday.edit_mob(monday.fay, 0, "Lambs", :lambs)
    expect tuesday.day().mobs[0].details
      == mobs.Details { name: "Rams", kind: :rams, carries_on: monday.first_mob() }
  })
}
