// The boss's list of accounts. For anyone else the query is refused, and they get the error page.
import avatar { Avatar }
import editing { Draft }
import icons { Icon }
import widgets/dialog
import widgets/menus
import widgets/toasts
import ../../src/people
import ../../src/people { Person }
import ../../src/roles { Role }
import ./layout { Field, Shell }

const given_roles: List<Role> = [:shearer, :farmer, :boss]

table group_name(role: Role) -> Str {
  :waiting => "Waiting to be let in"
  :shearer => "Shearers"
  :farmer  => "Farmers"
  :boss    => "Crew bosses"
}

view PeopleScreen() at "/people" in Shell {
  live everyone = await Server.people.list()
  live present = @everyone.filter(person => not person.is_disabled)

  <title>"People"</title>
  <h1>"People"</h1>
  if @everyone.any(person => person.shares_name) {
    <p class="alert warning">
      "Sheets and the wages spreadsheet can't tell apart the people who are marked “Shared name”. Rename them so that each has their own."
    </p>
  }
  <div class="people">
    <div class="stack">
      for role in [Role.waiting, Role.shearer, Role.farmer, Role.boss] key role {
        <Group name={group_name(role)} members={@present.filter(person => person.role == role)}/>
      }
      <Group name="Disabled" members={@everyone.filter(person => person.is_disabled)}/>
    </div>
    <InviteForm/>
  </div>
}

view Group(name: Str, members: List<Person>) {
  if members.is_empty() { return }

  <section aria-label={name}>
    <h2>{name}</h2>
    <ul class="list">
      for person in members.sorted_by(it => copy it.name) { <PersonRow person={person}/> }
    </ul>
  </section>
}

view PersonRow(person: Person) {
  var is_renaming = false

  <li tabindex="-1">
    <Avatar name={person.name}/>
    <div>{person.name} <small>{person.email}</small></div>
    if person.shares_name { <span class="badge warning">"Shared name"</span> }
    if person.is_invited { <span class="badge">"Invited"</span> }
    if person.role is :waiting and not person.is_disabled {
      for role in [Role.shearer, Role.farmer] key role {
        <button
          aria-label="Let {person.email} in as a {role.name}"
          on.click={await Server.people.set_role(person.id, role)}
        >
          "Let in as {role.name}"
        </button>
      }
    }
    <menus.Menu class="ghost icon" aria-label="Change {person.email}">
      view label() { <Icon name={icons.ellipsis}/> }
      <menus.MenuItem on.click={@is_renaming = true}>"Rename…"</menus.MenuItem>
      if person.may_change { <AccountItems person={person}/> }
    </menus.Menu>
    if @is_renaming {
      <RenameDialog person={person} on.close={@is_renaming = false}/>
    }
  </li>
}

view AccountItems(person: Person) {
  for role in given_roles.filter(it => it != person.role) key role {
    <menus.MenuItem on.click={Server.people.set_role(person.id, role)}>
      "Make a {role.name}"
    </menus.MenuItem>
  }
  <menus.MenuItem on.click={Server.people.set_disabled(person.id, not person.is_disabled)}>
    if person.is_disabled { "Enable" } else { "Disable" }
  </menus.MenuItem>
  if person.is_invited {
    <menus.MenuItem on.click={Server.people.withdraw(person.id)}>
      "Withdraw invitation"
    </menus.MenuItem>
  }
}

view RenameDialog(person: Person, on.close) {
  var draft = Draft.of(person.name)

  <dialog.Dialog aria-label="Rename" on.close={on.close()}>
    <form
      edits={edit @draft}
      key={person.id}
      on.submit={
        await Server.people.rename(person.id, form)
        on.close()
      }
    >
      <Field label="Name on the sheet" value={edit @draft} required autofocus/>
      <footer>
        <button class="primary">"Save"</button>
        <button type="button" on.click={on.close()}>"Cancel"</button>
      </footer>
    </form>
  </dialog.Dialog>
}

view InviteForm() {
  <form
    class="card"
    on.submit={
      await Server.people.invite(form)
      form.reset()
      toasts.show("The invitation is on its way.", kind: :success)
    }
  >
    <hgroup>
      <h2>"Invite someone"</h2>
      <p>"You can put them on a day straight away."</p>
    </hgroup>
    <Field label="Their name" name="name" required autocomplete="off"/>
    <Field label="Their email" name="email" type="email" required autocomplete="off"/>
    <label>
      "Their role"
      <select name="role">
        for role in given_roles key role { <option value={role}>{role.name}</option> }
      </select>
    </label>
    <small class="muted">"A boss can demote or disable any other boss, including you."</small>
    <button class="primary">"Invite"</button>
  </form>
}
