import tasks
import test_tabs { css }
import server/scenarios { TestClient, anonymous, becomes_true, checkpoint, start, wait }
import ./account { joined, mailed_code, Me, signed_in }
import ./main { let_all_in_unchecked, play }
import ./people
import ./reset
import ./roles { Role }
import ./setup { Setup }
import ./shed { open_shed, Shed, shed_with_mobs }

// Returns someone whom the boss has invited, and their account's id.
pub fn invited(name: Str, role: Role) -> (TestClient, Text) {
  (boss, since) = (signed_in("boss"), checkpoint())
  boss.send(Server.people.invite(name, "{name.lower_ascii()}@example.com", role))
  anonymous().send(Server.reset.set_password(mailed_code(name, since), "a-password"))
  (signed_in(name), id_of(boss, name))
}

pub fn id_of(boss: TestClient, name: Str) -> Text {
  everyone = boss.send(Server.people.list())
  copy (everyone.first_where(it => it.email == "{name.lower_ascii()}@example.com")
    else panic("not listed")).id
}

test "a boss invites another, makes them a shearer, and disables them" with scenarios, test_tabs {
  play(() => {
    (office, since) = (signed_in("boss").open_tab("/"), checkpoint())
    office.click("People")
    office.type("Their name", "ann")
    office.type("Their email", "ann@example.com")
    office.type("Their role", "boss")
    office.click("Invite")
    anonymous().send(Server.reset.set_password(mailed_code("ann", since), "a-password"))

    ann = signed_in("ann")
    expect ann.send(Server.people.list()).size == 2
    office.click("Change ann@example.com")
    office.click("Make a shearer")
    expect ann.send(Server.people.list()) fails e and e.kind is :forbidden
    office.click("Change ann@example.com")
    office.click("Disable")
    expect ann.send(Server.people.list()) fails e and e.kind is :signed_out
  })
}

test "only a boss can invite someone, give a role or disable an account" with scenarios {
  play(() => {
    ((ann, ann_id), (_, bo_id)) =
      (invited("ann", each(:waiting, :farmer, :shearer)), invited("bo", :waiting))
    inviting = Server.people.invite("cy", "cy@example.com", :waiting)
    expect ann.send(inviting) fails e and e.kind is :forbidden
    for id in [ann_id, bo_id] {
      expect ann.send(Server.people.set_role(id, :boss)) fails e and e.kind is :forbidden
      expect ann.send(Server.people.set_disabled(id, true)) fails e and e.kind is :forbidden
    }
  })
}

test "a boss can disable another, even the first, but not themselves" with scenarios {
  play(() => {
    ((ann, ann_id), first) = (invited("ann", :boss), signed_in("boss"))
    ann.send(Server.people.set_disabled(id_of(ann, "boss"), true))
    expect first.send(Server.people.list()) fails e and e.kind is :signed_out
    expect ann.send(Server.people.set_disabled(ann_id, true)) fails e and e.kind is :forbidden
  })
}

test "a newcomer's screen opens up when the boss lets them in" with scenarios, test_tabs {
  play(() => {
    tab = joined("ann").open_tab("/")
    expect tab.is_visible("Nearly there, ann")
    office = signed_in("boss").open_tab("/")
    expect office.is_visible("Waiting to be let in: ann")
    office.click("ann")
    office.click("Let ann@example.com in as a shearer")
    expect becomes_true(15s, () => tab.is_visible("No shearing days yet") and tab.is_visible("Pay"))
  })
}

test "a boss changes the name that someone has on the sheet" with scenarios, test_tabs {
  play(() => {
    shed = open_shed()
    _ = shed.add_mob("Ewes")
    office = shed.boss.open_tab("/people")
    office.click("Change tom@example.com")
    office.click("Rename…")
    office.type("Name on the sheet", "Big Tom")
    office.click("Save")
    office.visit(shed.path())
    expect office.texts(css(".paper tbody th")) == ["Mere", "Big Tom"]
  })
}

test "an invitation can't be withdrawn while its person is on a sheet" with scenarios {
  play(() => {
    shed = open_shed()
    shed.boss.send(Server.people.invite("Sam", "sam@example.com", :shearer))
    sam_id = id_of(shed.boss, "Sam")
    shed.set_up(Setup { ..shed.setup, shearers: [copy sam_id] })
    expect shed.boss.send(Server.people.withdraw(sam_id)) fails e
      and e.message.starts_with("They're on a day's sheet.")
    shed.set_up(shed.setup)
    shed.boss.send(Server.people.withdraw(sam_id))
  })
}

// ## One name for each person

const choose_another =
  "That name is already in use. Choose another, such as one with a surname or an initial."

fn rename_first(name: Str) -> Text {
  "The name {name} is already in use. Rename them, and then let them in."
}

// They're in the order that they joined.
fn names(boss: TestClient) -> List<Text> {
  boss.send(Server.people.list()).map(it => Text(it.name))
}

test "the boss can't invite a second Tom, even once the first is disabled" with scenarios {
  play(() => {
    shed = open_shed()
    shed.boss.send(Server.people.set_disabled(id_of(shed.boss, "Tom"), each(false, true)))
    since = checkpoint()
    inviting = Server.people.invite(" tom ", "thomas@example.com", each(:shearer, :farmer))
    expect shed.boss.send(inviting) fails e and e.message == choose_another
    wait(1m)
    expect since.outgoing_calls("MAIL").is_empty()
    expect names(shed.boss) == ["Crew boss", "Fay", "Mere", "Tom"]
  })
}

test "an invitation can be sent again, and holds its name until it's withdrawn" with scenarios {
  play(() => {
    boss = open_shed().boss
    for _ in 0..2 {
      since = checkpoint()
      boss.send(Server.people.invite("Tom B", "thomas@example.com", :shearer))
      _ = mailed_code("thomas", since)
    }

    elsewhere = Server.people.invite("Tom B", "tommy@example.com", :shearer)
    expect boss.send(elsewhere) fails e and e.message == choose_another
    boss.send(Server.people.withdraw(id_of(boss, "thomas")))
    boss.send(elsewhere)
  })
}

test "an invitation still works after the boss tries to send it again under a taken name"
    with scenarios {
  play(() => {
    (boss, since) = (open_shed().boss, checkpoint())
    boss.send(Server.people.invite("Tom B", "thomas@example.com", :shearer))
    code = mailed_code("thomas", since)
    expect boss.send(Server.people.invite("Tom", "thomas@example.com", :shearer)) fails e
      and e.message == held_by("Tom B", "as a shearer")
    anonymous().send(Server.reset.set_password(code, "a-password"))
    expect signed_in("thomas").send(Server.account.me()).name == "Tom B"
  })
}

test "a stranger whose name is taken is only let in once they've been renamed" with scenarios {
  play(() => {
    (boss, name) = (open_shed().boss, each("Tom", "Crew boss"))
    sam = joined("sam", called: name)
    letting_in = Server.people.set_role(id_of(boss, "sam"), each(:shearer, :farmer, :boss))
    expect boss.send(letting_in) fails e and e.message == rename_first(name)
    expect sam.send(Server.account.me()).role is :waiting
    _ = boss.send(Server.people.rename(id_of(boss, "sam"), Edit<UserName>.of(name, "Tom R")))
    boss.send(letting_in)
  })
}

test "a stranger who is only waiting takes no name from anyone" with scenarios {
  play(() => {
    (_, boss) = (joined("hemi", called: "Hemi"), signed_in("boss"))
    boss.send(Server.people.invite("Hemi", "james@example.com", :shearer))
    expect boss.send(Server.people.set_role(id_of(boss, "Hemi"), :shearer)) fails e
      and e.message == rename_first("Hemi")
  })
}

test "nobody is renamed to a taken name, but the capitals in their own can change" with scenarios {
  play(() => {
    shed = open_shed()
    (mere_id, tom_id) = (shed.setup.shearers[0], shed.setup.shearers[1])
    expect shed.boss.send(
      Server.people.rename(mere_id, Edit.of("Mere", each("TOM", "Crew boss")))
    ) fails e and e.message == choose_another
    _ = shed.boss.send(Server.people.rename(tom_id, Edit.of("Tom", "TOM")))
    expect names(shed.boss) == ["Crew boss", "Fay", "Mere", "TOM"]
  })
}

test "someone who has lost their role keeps their name while they're on a sheet" with scenarios {
  play(() => {
    shed = open_shed()
    (name, inviting) = (each("Tom", "Fay"), Server.people.invite("Flo", "flo@example.com", :farmer))
    shed.boss.send(inviting)
    shed.boss.send(Server.people.set_role(id_of(shed.boss, name), :waiting))
    namesake = Server.people.invite(name, "sam@example.com", :shearer)
    expect shed.boss.send(namesake) fails e and e.message == choose_another
    mere_id = shed.setup.shearers[0]
    shed.set_up(Setup { ..shed.setup, farmer_id: id_of(shed.boss, "Flo"), shearers: [mere_id] })
    shed.boss.send(namesake)
  })
}

test "a boss from the settings gets the first name that's free" with scenarios {
  play(() => {
    _ = joined("sam", called: "Crew boss 2")
    signed_in("boss").send(Server.people.invite("CREW BOSS 3", "cy@example.com", :shearer))
    for login in ["ann", "bo"] { start(["ADMIN_EMAIL={login}@example.com"]) }
    expect signed_in("ann").send(Server.account.me()) == Me { name: "Crew boss 2", role: :boss }
    expect signed_in("bo").send(Server.account.me()) == Me { name: "Crew boss 4", role: :boss }
  })
}

test "if two bosses give out one name at once, only one person gets it" with scenarios {
  play(() => {
    (first, (second, _), _) =
      (signed_in("boss"), invited("Ann", :boss), joined("hemi", called: "Hemi"))
    letting_in = Server.people.set_role(id_of(first, "Hemi"), :shearer)
    inviting = Server.people.invite("Hemi", "james@example.com", :shearer)
    simulate(only: [], () => {
      replies = tasks.map_index(2, i => {
        if i == 0 { first.post_call(letting_in) } else { second.post_call(inviting) }
      })

      expect replies.count(reply => reply.status() == 200) == 1
      expect first.send(Server.people.list()).count(it => it.role is :shearer) == 1
    })
  })
}

test "the boss is told that a name is in use, and what to do" with scenarios, test_tabs {
  play(() => {
    (shed, _) = (open_shed(), joined("sam", called: "Tom"))
    office = shed.boss.open_tab("/people")
    way = each("button", "menu", "invite", "rename")
    match way {
      "button" => office.click("Let sam@example.com in as a shearer")
      "menu" => {
        office.click("Change sam@example.com")
        office.click("Make a boss")
      }
      "invite" => {
        office.type("Their name", "Tom")
        office.type("Their email", "thomas@example.com")
        office.click("Invite")
      }
      else => {
        office.click("Change mere@example.com")
        office.click("Rename…")
        office.type("Name on the sheet", "Tom")
        office.click("Save")
      }
    }

    advice = if way is ("button" | "menu") { rename_first("Tom") } else { choose_another }
    expect office.screen().contains(advice)
  })
}

test "People points out two Toms from earlier data until one is renamed" with scenarios, test_tabs {
  play(() => {
    (shed, _) = (open_shed().with_two_toms(), joined("sam", called: "Tom"))
    shed.boss.send(Server.people.set_disabled(id_of(shed.boss, "Tom"), each(false, true)))
    office = shed.boss.open_tab("/people")
    expect office.texts(css("li:has(.badge.warning) small")).sorted()
      == ["thomas@example.com", "tom@example.com"]
    expect office.has_text(css(".alert"), "Rename them so that each has their own.")

    office.click("Change thomas@example.com")
    office.click("Rename…")
    office.type("Name on the sheet", "Tom B")
    office.click("Save")
    expect office.count(css(".alert, .badge.warning")) == 0
  })
}

test "two Toms from earlier data can go on working, and a third is refused" with scenarios {
  play(() => {
    shed = shed_with_mobs().with_two_toms()
    shed.enter(thomas: "100 0 100", tom: "60 0 60")
    id = shed.setup.shearers[each(0, 1)]
    for is_disabled in [true, false] { shed.boss.send(Server.people.set_disabled(id, is_disabled)) }
    for role in [Role.boss, Role.shearer] { shed.boss.send(Server.people.set_role(id, role)) }
    _ = shed.another_day(Setup { ..shed.setup, farm: "Kinloch" })
    shed.accept()
    expect shed.boss.send(Server.people.invite("Tom", "tommy@example.com", :shearer)) fails e
      and e.message == choose_another
  })
}

test "invitations from earlier data that share a name can be sent again" with scenarios {
  play(() => {
    (boss, emails) = (signed_in("boss"), ["tom@example.com", "thomas@example.com"])
    for email in emails { boss.send(Server.people.invite("Tom", email, :waiting)) }
    let_all_in_unchecked()
    for email in emails { boss.send(Server.people.invite("Tom", email, :shearer)) }
    expect boss.send(Server.people.list()).map(it => it.shares_name) == [false, true, true]
  })
}

// ## An address that's already invited

fn held_by(name: Str, role: Str) -> Text {
  "{name} is already invited at that address, {role}. To send a new link, give the same name and role. For someone else, use another address. To rename them or change their role, use their menu under People."
}

// Hemi hasn't used his link, which is returned too. He has Tom's stand on an accepted day.
fn shed_with_hemi() -> (Shed, Text) {
  (shed, since) = (shed_with_mobs(), checkpoint())
  shed.boss.send(Server.people.invite("Hemi", "family@example.com", :shearer))
  code = mailed_code("family", since)
  shearers = [copy shed.setup.shearers[0], id_of(shed.boss, "family")]
  shed.set_up(Setup { ..shed.setup, shearers })
  shed.enter(mere: "120 80 ?", fay: "210 140")
  shed.accept()
  (shed, code)
}

test "an invitation to Hemi's address doesn't give his pay or his place to anyone else"
    with scenarios, test_tabs {
  play(() => {
    ((shed, code), since) = (shed_with_hemi(), checkpoint())
    for (name, email, role) in [
      ("Wiremu", "family@example.com", Role.shearer),
      ("Wiremu", "FAMILY@Example.com", :shearer),
      ("Hemi", "family@example.com", :farmer),
    ] {
      expect shed.boss.send(Server.people.invite(name, email, role)) fails e
        and e.message == held_by("Hemi", "as a shearer")
    }

    wait(1m)
    expect since.outgoing_calls("MAIL").is_empty()
    office = shed.boss.open_tab("/pay")
    expect office.texts(css(".by-shearer td"))
      .chunks(4)
      .any(row => row == ["Hemi", "1", "150*", "$354.00*"])
    office.click("Download CSV")
    expect office.downloads()[0].text().replace("\"", "").lines()[3..] == [
      "2027-03-01,Glenorchy,Hemi,Ewes,90,Worked out,2.50,225.00",
      "2027-03-01,Glenorchy,Hemi,Lambs,60,Worked out,2.15,129.00",
    ]
    anonymous().send(Server.reset.set_password(code, "a-password"))
    expect signed_in("family").send(Server.account.me()) == Me { name: "Hemi", role: :shearer }
  })
}

test "an invitation to the address of someone who has used theirs is refused"
    with scenarios, test_tabs {
  play(() => {
    shed = shed_with_mobs()
    shed.enter(mere: "120 80 ?", tom: "90 60 ?")
    shed.accept()
    since = checkpoint()
    expect shed.boss.send(Server.people.invite("Wiremu", "mere@example.com", :shearer)) fails e
      and e.message == "That name or email address already has an account."
    wait(1m)
    expect since.outgoing_calls("MAIL").is_empty()
    expect shed.boss.open_tab("/pay").texts(css(".by-shearer td"))
      == ["Mere", "1", "200", "$472.00", "Tom", "1", "150", "$354.00"]
  })
}

test "an invited farmer isn't made a shearer by a form that was left as it was"
    with scenarios, test_tabs {
  play(() => {
    boss = signed_in("boss")
    boss.send(Server.people.invite("Flo", "flo@example.com", :farmer))
    boss.send(Server.people.set_disabled(id_of(boss, "Flo"), each(false, true)))
    office = boss.open_tab("/people")
    office.type("Their name", "Flo")
    office.type("Their email", "flo@example.com")
    office.click("Invite")
    expect office.is_visible(held_by("Flo", "as a farmer"))
    expect boss.send(Server.people.list())[1].role is :farmer
  })
}

test "Hemi can be sent a new link, be renamed and be given another role" with scenarios {
  play(() => {
    ((shed, _), since) = (shed_with_hemi(), checkpoint())
    name = each("Hemi", " HEMI")
    shed.boss.send(Server.people.invite(name, "Family@example.com", :shearer))
    (code, id) = (mailed_code("family", since), id_of(shed.boss, "family"))
    _ = shed.boss.send(Server.people.rename(id, Edit<UserName>.of(name, "Hemi T")))
    shed.boss.send(Server.people.set_role(id, :boss))
    anonymous().send(Server.reset.set_password(code, "a-password"))
    expect signed_in("family").send(Server.account.me()) == Me { name: "Hemi T", role: :boss }
  })
}

test "if two bosses invite different people to one address at once, only one is invited"
    with scenarios {
  play(() => {
    bosses = [signed_in("boss"), invited("Ann", :boss).0]
    racing = [
      Server.people.invite("Hemi", "family@example.com", :shearer),
      Server.people.invite("Wiremu", "family@example.com", :shearer),
    ]
    simulate(only: [], () => {
      replies = tasks.map_index(2, i => bosses[i].post_call(racing[i]).status())
      expect replies.sorted() == [200, 400]
      expect names(bosses[0]).last() == if replies[0] == 200 { "Hemi" } else { "Wiremu" }
    })
  })
}
