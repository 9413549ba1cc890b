// What a crew boss does to other people's accounts. Bosses can demote or disable each other, but
// nobody can change their own role, so a boss is always left.
//
// Nothing here sets a password or an address, since whoever can do that can sign in as anyone, and
// read what's private to them. People choose their own passwords, by a link that's mailed to them.
import calls { Edit }
import server/backend { After, Staff, Tx }
import server/members
import server/password_reset
import ./account
import ./account { UserName }
import ./account_mail
import ./roles
import ./roles { Role }
import ./state { database, is_same_name, State }

// If the role went to whoever joined first, a stranger could take over a new server. If no boss
// can sign in, a new ADMIN_EMAIL adds another, who can then disable the old ones.
pub fn add_first_boss() {
  members.add_admin_from_env_with(
    "ADMIN_EMAIL",
    "ADMIN_PASSWORD",
    database,
    Role.boss.rank(),
    (draft, boss) => {
      var name: UserName = "Crew boss", number = 1
      while draft.state.is_name_taken(draft.tx.members, name, boss.id) {
        number += 1
        name = "Crew boss {number}"
      }

      draft.state.names.insert(boss.id, name)
    },
  )
}

pub data Person {
  key id: Text,
  name: UserName,
  email: Text,
  role: Role,
  is_invited: Bool,
  is_disabled: Bool,
  may_change: Bool,
  shares_name: Bool,  // Only data from an earlier release can have this.
}

export query list(staff: Staff) -> List<Person> {
  (db, accounts) = (database.state(), database.members())
  accounts.list().items.map(member => Person {
    id: member.id,
    name: db.names.get(member.id) else "Unnamed",
    email: member.name,
    role: roles.with_rank(member.role),
    is_invited: member.invited,
    is_disabled: member.disabled,
    may_change: member.id != staff.id,
    shares_name: db.holds_name(accounts, member.id) and db.has_taken_name(accounts, member.id),
  })
}

// Adds a member, and mails them a link. Until they've used it, inviting them again under the same
// name and role sends a new one. Checking the mail settings needs a port, which a transaction can't
// use. So this returns `After`, and Invitation's `save` is the transaction.
export mutation invite(_: Staff, name: UserName, email: Text, role: Role) -> After<Invitation, ()> {
  account_mail.check_can_send()
  After(Invitation { name, email, role })
}

data Invitation { name: UserName, email: Text, role: Role }

Invitation is backend.Change {
  fn save(self, staff: Staff, edit db: State, edit tx: Tx) {
    // Pay goes by who is on each day and what they're called, and an invitation changes neither.
    claim identical(db, State { ..old db, names: db.names })
    claim if succeeds {
      every id: Text {
        if (old db).names.row(id) is some(was) and db.names.row(id) != was {
          db.names.row(id) is some(now) and is_same_name(was, now)
        }
      }
    }

    // Everyone who was here already has a name, so only a newcomer is given a role.
    claim before set_role(_, _, _, id, _) { (old db).names.row(id) is none }

    if tx.members.by_name(@email) is some(holder) and holder.invited {
      @check_is_for(account.name_of(db, holder.id), roles.with_rank(holder.role))
      db.names.put(holder.id, @name)
      _ = password_reset.invite(edit tx, @email, members.as_staff(staff), database)
      return
    }

    member = password_reset.invite(edit tx, @email, members.as_staff(staff), database)
    check_name_is_free(db, tx, member.id, @name)
    db.names.insert(member.id, @name)
    set_role(staff, edit db, edit tx, member.id, @role)
  }
}

// Whoever has the address keeps their account, with their days and their pay.
fn Invitation.check_is_for(self, name: Str, role: Role) {
  if is_same_name(@name, name) and @role == role { return }
  part: Text = if role is :waiting { "with no role yet" } else { "as a {role.name}" }
  fail calls.invalid(
    "{name} is already invited at that address, {part}. To send a new link, give the same name and role. For someone else, use another address. To rename them or change their role, use their menu under People.",
    field: "email",
  )
}

// Removes someone who hasn't accepted, which ends their link and frees their address.
export mutation withdraw(staff: Staff, edit db: State, edit tx: Tx, id: Text) {
  if db.is_on_a_sheet(id) {
    fail calls.invalid("They're on a day's sheet. Take them off it first, or disable them instead.")
  }

  members.withdraw_invitation(edit tx, id, members.as_staff(staff), database)
  db.names.remove(id)
}

// People can't rename themselves, so they keep the name that the boss let them in under.
export mutation rename(
  _: Staff,
  edit db: State,
  edit tx: Tx,
  id: Text,
  change: Edit<UserName>,
) -> UserName {
  was = db.names.get(id) else fail calls.not_found()
  name = change.over(was)

  // Someone may keep the name that they have, even if it's taken, and change its capitals.
  if not is_same_name(was, name) { check_name_is_free(db, tx, id, name) }
  db.names.put(id, name)
  name
}

fn check_name_is_free(db: State, tx: Tx, id: Str, name: Str) {
  if db.is_name_taken(tx.members, name, id) {
    advice = "Choose another, such as one with a surname or an initial."
    fail calls.invalid("That name is already in use. {advice}", field: "name")
  }
}

export mutation set_role(staff: Staff, edit db: State, edit tx: Tx, id: Text, role: Role) {
  // Nobody comes to hold a name that someone else does.
  claim if succeeds and role is not :waiting and old db.has_taken_name(tx.members, id) {
    old db.holds_name(tx.members, id)
  }

  is_let_in = role is not :waiting and not db.holds_name(tx.members, id)
  if is_let_in and db.has_taken_name(tx.members, id) {
    name = account.name_of(db, id)
    fail calls.invalid("The name {name} is already in use. Rename them, and then let them in.")
  }

  members.set_role(edit tx, id, role.rank(), members.as_staff(staff), database)
}

// For someone who has left. They're signed out and can't sign in, and their rows stay.
export mutation set_disabled(
  staff: Staff,
  edit _db: State,
  edit tx: Tx,
  id: Text,
  is_disabled: Bool,
) {
  if is_disabled {
    members.disable(edit tx, id, members.as_staff(staff), database)
  } else {
    members.enable(edit tx, id, members.as_staff(staff), database)
  }
}
