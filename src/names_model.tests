// Runs generated changes to people on the real server and on a plain list of them, and compares
// what's allowed and everyone's name after each. The list shares no code with the server.
import calls { Edit }
import server/scenarios { start }
import ./account { joined, UserName }
import ./main { play }
import ./people
import ./people { id_of }
import ./roles { Role }
import ./setup { Setup }
import ./shed { open_shed, Shed }

// There are so few that they often clash.
table Name   | typed: Str {
  tom        | "Tom"
  padded_tom | " TOM "
  hemi       | "Hemi"
  boss       | "crew boss"
  next_boss  | "Crew boss 2"
}

// `who` counts back from the newest person, and goes round. It's never the boss who is acting.
type Who = Int where 0 <= it <= 5

type Step =
  | invite(name: Name, role: Role)
  | join(name: Name)
  | add_boss_at_start
  | invite_again(who: Who, name: Name, role: Role)
  | withdraw(who: Who)
  | rename(who: Who, name: Name)
  | set_role(who: Who, role: Role)
  | set_disabled(who: Who, is_disabled: Bool)
  | give_only_stand(who: Who)

type Steps = List<Step> where it.size <= 16

// `login` makes their address.
data Listed {
  login: Text,
  name: Text,
  role: Role,
  is_invited: Bool = false,
  is_disabled: Bool = false,
  has_stand: Bool = false,
}

fn Listed.counts(self) -> Bool { @role is not :waiting or @has_stand or @login == "fay" }

fn plain(name: Str) -> Text { name.trim().lower_ascii() }

fn is_taken(name: Str, crew: [Listed], by_other_than: Str = "") -> Bool {
  crew.any(it => it.login != by_other_than and it.counts() and plain(it.name) == plain(name))
}

fn position(crew: [Listed], who: Who) -> Int { crew.size - 1 - who % (crew.size - 1) }

// Returns the list as the step would leave it, or none if it can't be taken, whatever the names.
fn stepped(crew: [Listed], step: Step, login: Str) -> List<Listed>? {
  var next: List<Listed> = crew
  match step {
    :invite(name, role) => next.push(Listed { login, name: name.typed, role, is_invited: true })
    :join(name) => next.push(Listed { login, name: name.typed, role: :waiting })
    :add_boss_at_start => {
      var name: Text = "Crew boss", number = 1
      while is_taken(name, crew) {
        number += 1
        name = "Crew boss {number}"
      }

      next.push(Listed { login, name, role: :boss })
    }
    :invite_again(who, name, role) => {
      edit person = next[position(crew, who)]
      if not person.is_invited { return none }
      if person.is_disabled and not is_for_someone_else(crew, step) { return none }
      person.name = name.typed
      person.role = role
    }
    :withdraw(who) => {
      person = next.remove(position(crew, who))
      if not person.is_invited or person.has_stand { return none }
    }
    :rename(who, name) => next[position(crew, who)].name = name.typed
    :set_role(who, role) => next[position(crew, who)].role = role
    :set_disabled(who, is_disabled) => next[position(crew, who)].is_disabled = is_disabled
    :give_only_stand(who) => {
      person = crew[position(crew, who)]
      can_shear = person.role is (:shearer | :boss) and not person.is_disabled
      if person.login == "fay" or not (can_shear or person.has_stand) { return none }
      for edit it in next { it.has_stand = it.login == person.login }
    }
  }

  next
}

// The harm: two people who count have one name, and didn't before.
fn has_new_namesakes(before: [Listed], after: [Listed]) -> Bool {
  earlier = namesakes(before)
  namesakes(after).any(pair => not earlier.has(pair))
}

fn namesakes(crew: [Listed]) -> List<(Text, Text)> {
  counted = crew.filter(it => it.counts())
  counted.flat_map(one => {
    others = counted.filter(it => it.login != one.login and plain(it.name) == plain(one.name))
    others.map(other => (copy one.login, copy other.login))
  })
}

// Nor may the boss give a taken name to someone who is only waiting.
fn gives_taken_name(crew: [Listed], step: Step) -> Bool {
  match step {
    :invite(name, _) => is_taken(name.typed, crew)
    :rename(who, name) => {
      plain(name.typed) != plain(crew[position(crew, who)].name) and is_taken(name.typed, crew)
    }
    else => false
  }
}

fn is_for_someone_else(crew: [Listed], step: Step) -> Bool {
  :invite_again(who, name, role) = step else return false
  person = crew[position(crew, who)]
  plain(name.typed) != plain(person.name) or role != person.role
}

fn send_step(shed: Shed, crew: [Listed], step: Step, login: Str) {
  boss = copy shed.boss
  match step {
    :invite(name, role) => boss.send(Server.people.invite(name.typed, "{login}@example.com", role))
    :join(name) => _ = joined(login, called: name.typed)
    :add_boss_at_start => start(["ADMIN_EMAIL={login}@example.com"])
    :invite_again(who, name, role) => {
      email: Text = "{crew[position(crew, who)].login}@example.com"
      boss.send(Server.people.invite(name.typed, email, role))
    }
    :withdraw(who) => boss.send(Server.people.withdraw(id_at(shed, crew, who)))
    :rename(who, name) => {
      change = Edit<UserName>.of(crew[position(crew, who)].name, name.typed)
      _ = boss.send(Server.people.rename(id_at(shed, crew, who), change))
    }
    :set_role(who, role) => boss.send(Server.people.set_role(id_at(shed, crew, who), role))
    :set_disabled(who, is_disabled) => {
      boss.send(Server.people.set_disabled(id_at(shed, crew, who), is_disabled))
    }
    :give_only_stand(who) => shed.set_up(Setup { ..shed.setup, shearers: [id_at(shed, crew, who)] })
  }
}

fn id_at(shed: Shed, crew: [Listed], who: Who) -> Text {
  id_of(shed.boss, crew[position(crew, who)].login)
}

fn compare(shed: Shed, take first: List<Listed>, steps: [Step]) {
  var crew = first
  for number, step in steps {
    login: Text = "person{number}"
    next = stepped(crew, step, login) else continue
    if is_for_someone_else(crew, step) {
      expect send_step(shed, crew, step, login) fails e and e.message.contains("is already invited")
    } else if has_new_namesakes(crew, next) or gives_taken_name(crew, step) {
      expect send_step(shed, crew, step, login) fails e and e.message.contains("is already in use")
    } else {
      send_step(shed, crew, step, login)
      crew = next
    }

    expect shed.boss.send(Server.people.list()).map(it => (Text(it.name), it.role))
      == crew.map(it => (copy it.name, it.role))
  }
}

fn first_crew(has_two_toms: Bool) -> List<Listed> {
  var crew: List<Listed> = [
    Listed { login: "boss", name: "Crew boss", role: :boss },
    Listed { login: "fay", name: "Fay", role: :farmer },
    Listed { login: "mere", name: "Mere", role: :shearer, has_stand: not has_two_toms },
    Listed { login: "tom", name: "Tom", role: :shearer, has_stand: true },
  ]

  if has_two_toms {
    crew.push(Listed { login: "thomas", name: "Tom", role: :shearer, has_stand: true })
  }

  crew
}

test "just the changes that would give out a taken name are refused" (steps: Steps) with scenarios {
  set_time_limit(2m)
  play(() => {
    has_two_toms = each(false, true)
    crew = first_crew(has_two_toms)
    compare(if has_two_toms { open_shed().with_two_toms() } else { open_shed() }, crew, steps)
  })
}

// Generated steps seldom invite one address twice.
test "a second invitation to an address only goes through for the same person" with scenarios {
  set_time_limit(2m)
  play(() => {
    var steps: List<Step> = [:invite(:hemi, each(Role.all))]
    for name in Name.all {
      for role in Role.all { steps.push(:invite_again(0, name, role)) }
    }

    compare(open_shed(), first_crew(false), steps)
  })
}
