import test_tabs { css }
import server/scenarios { TestClient, anonymous, becomes_true, checkpoint }
import ./account { joined, mailed_code, signed_in }
import ./main { play }
import ./people
import ./reset
import ./roles { Role }
import ./setup { Setup }
import ./shed { open_shed }

// Returns someone whom the boss has invited, and their account's id.
pub fn invited(name: Str, role: Role) -> (TestClient, Text) {
  (boss, since) = (signed_in("boss"), checkpoint())
  boss.send(Server.people.invite(name, "{name.lower_ascii()}@example.com", role))
  anonymous().send(Server.reset.set_password(mailed_code(name, since), "a-password"))
  (signed_in(name), id_of(boss, name))
}

pub fn id_of(boss: TestClient, name: Str) -> Text {
  everyone = boss.send(Server.people.list())
  copy (everyone.first_where(it => it.email == "{name.lower_ascii()}@example.com")
    else panic("not listed")).id
}

test "a boss invites another, makes them a shearer, and disables them" with scenarios, test_tabs {
  play(() => {
    (office, since) = (signed_in("boss").open_tab("/"), checkpoint())
    office.click("People")
    office.type("Their name", "ann")
    office.type("Their email", "ann@example.com")
    office.type("Their role", "boss")
    office.click("Invite")
    anonymous().send(Server.reset.set_password(mailed_code("ann", since), "a-password"))

    ann = signed_in("ann")
    expect ann.send(Server.people.list()).size == 2
    office.click("Change ann@example.com")
    office.click("Make a shearer")
    expect ann.send(Server.people.list()) fails e and e.kind is :forbidden
    office.click("Change ann@example.com")
    office.click("Disable")
    expect ann.send(Server.people.list()) fails e and e.kind is :signed_out
  })
}

test "only a boss can invite someone, give a role or disable an account" with scenarios {
  play(() => {
    ((ann, ann_id), (_, bo_id)) =
      (invited("ann", each(:waiting, :farmer, :shearer)), invited("bo", :waiting))
    inviting = Server.people.invite("cy", "cy@example.com", :waiting)
    expect ann.send(inviting) fails e and e.kind is :forbidden
    for id in [ann_id, bo_id] {
      expect ann.send(Server.people.set_role(id, :boss)) fails e and e.kind is :forbidden
      expect ann.send(Server.people.set_disabled(id, true)) fails e and e.kind is :forbidden
    }
  })
}

test "a boss can disable another, even the first, but not themselves" with scenarios {
  play(() => {
    ((ann, ann_id), first) = (invited("ann", :boss), signed_in("boss"))
    ann.send(Server.people.set_disabled(id_of(ann, "boss"), true))
    expect first.send(Server.people.list()) fails e and e.kind is :signed_out
    expect ann.send(Server.people.set_disabled(ann_id, true)) fails e and e.kind is :forbidden
  })
}

test "a newcomer's screen opens up when the boss lets them in" with scenarios, test_tabs {
  play(() => {
    tab = joined("ann").open_tab("/")
    expect tab.is_visible("Nearly there, ann")
    office = signed_in("boss").open_tab("/")
    expect office.is_visible("Waiting to be let in: ann")
    office.click("ann")
    office.click("Let ann@example.com in as a shearer")
    expect becomes_true(15s, () => tab.is_visible("No shearing days yet") and tab.is_visible("Pay"))
  })
}

test "a boss changes the name that someone has on the sheet" with scenarios, test_tabs {
  play(() => {
    shed = open_shed()
    _ = shed.add_mob("Ewes")
    office = shed.boss.open_tab("/people")
    office.click("Change tom@example.com")
    office.click("Rename…")
    office.type("Name on the sheet", "Big Tom")
    office.click("Save")
    office.visit(shed.path())
    expect office.texts(css(".paper tbody th")) == ["Mere", "Big Tom"]
  })
}

test "an invitation can't be withdrawn while its person is on a sheet" with scenarios {
  play(() => {
    shed = open_shed()
    shed.boss.send(Server.people.invite("Sam", "sam@example.com", :shearer))
    sam_id = id_of(shed.boss, "Sam")
    shed.set_up(Setup { ..shed.setup, shearers: [copy sam_id] })
    expect shed.boss.send(Server.people.withdraw(sam_id)) fails e
      and e.message.starts_with("They're on a day's sheet.")
    shed.set_up(shed.setup)
    shed.boss.send(Server.people.withdraw(sam_id))
  })
}

// ## One name for each person

test "the boss can't invite a second Tom" with scenarios {
  play(() => {
    shed = open_shed()
    _ = shed.boss.post_call(Server.people.invite("Tom", "thomas@example.com", :shearer))
    expect shed.boss.send(Server.people.list()).count(it => it.name == "Tom") == 1
  })
}

test "a stranger who joins as the crew boss isn't let in under that name" with scenarios {
  play(() => {
    (_, boss) = (joined("sam", called: "Crew boss"), signed_in("boss"))
    _ = boss.post_call(Server.people.set_role(id_of(boss, "sam"), :shearer))
    crew = boss.send(Server.people.list()).filter(it => it.role is not :waiting)
    expect crew.count(it => it.name == "Crew boss") == 1
  })
}
