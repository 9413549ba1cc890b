import test_tabs { css, open_tab }
import server/scenarios
import ./account { join_by_form, signed_in }
import ./main { play }
import ./setup { Setup }
import ./shed { march, open_shed, settled_shed, Shed }

with scenarios, test_tabs

test "a new crew has no days" {
  play(() => {
    expect signed_in("boss").open_tab("/").is_visible("No shearing days yet")
  })
}

test "someone who has just joined is told to wait, and a sign-out clears every tab" {
  play(() => {
    tab = open_tab("/")
    join_by_form(tab, "ann")
    expect tab.texts(css("h1")) == ["Nearly there, ann"]
    open_tab("/account").click("Sign out")
    expect tab.is_visible("Sign in") and not tab.is_visible("Nearly there, ann")
  })
}

// What the day is waiting for from the boss, Fay, Mere and Tom.
fn tasks_of(shed: Shed) -> List<Task?> {
  everyone = [copy shed.boss, copy shed.fay, copy shed.mere, copy shed.tom]
  everyone.map(person => person.send(Server.day_list.all())[0].task)
}

test "each person is told what a day is waiting for from them" {
  play(() => {
    shed = open_shed()
    expect tasks_of(shed) == [some(:add_mobs), some(:add_mobs), none, none]
    _ = (shed.add_mob("Ewes"), shed.add_mob("Lambs"))
    expect tasks_of(shed) == [none, some(:size_mobs), some(:hand_in), some(:hand_in)]
    shed.enter(mere: "120 ? 100", tom: "90 ? 150")
    expect tasks_of(shed) == [none, some(:size_mobs), some(:check_figures), none]
    shed.enter(mere: "120 ? 200", fay: "210 141")
    expect tasks_of(shed) == [none, some(:check_figures), none, none]
    shed.enter(fay: "210 140")
    expect tasks_of(shed) == [some(:accept), none, none, none]
    shed.accept()
    expect tasks_of(shed) == [none, none, none, none]
  })
}

test "the farmer isn't asked to add the mobs once a day total stops them" {
  play(() => {
    shed = open_shed()
    shed.enter(mere: "200")
    expect tasks_of(shed) == [some(:add_mobs), none, none, none]
  })
}

test "an open day has a card with its progress, and an accepted one is in the table" {
  play(() => {
    shed = settled_shed()
    shed.accept()
    kinloch = shed.another_day(Setup { ..shed.setup, farm: "Kinloch" })
    _ = (kinloch.add_mob("Ewes"), kinloch.add_mob("Hoggets"), kinloch.add_mob("Rams"))
    kinloch.enter(mere: "40 30 ? ?", fay: "? 75 9")

    tab = shed.tom.open_tab("/")
    expect tab.texts(css(".day-card h2, .day-card .badge, .day-card dd, .task"))
      == ["Kinloch", "Counting", "115*", "1 of 2", "2 of 3", "Hand in your tally"]
    expect tab.texts(css(".accepted-days td")) == ["Glenorchy", "Mar 1, 2027", "Fay", "350*"]
    tab.click("Glenorchy")
    expect tab.address() == shed.path()
  })
}

test "the open day that has waited longest comes first" {
  play(() => {
    shed = open_shed()
    _ = shed.another_day(Setup { ..shed.setup, farm: "Kinloch", date: march(9) })
    _ = shed.another_day(Setup { ..shed.setup, farm: "Earnslaw", date: march(4) })
    expect shed.fay.open_tab("/").texts(css(".day-card h2")) == ["Glenorchy", "Earnslaw", "Kinloch"]
  })
}
