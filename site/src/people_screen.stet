// The organizers' list of accounts. For anyone else the query is refused, and they get the error
// page.
import avatar { Avatar }
import icons { Icon }
import extra/data_table
import widgets/menus { Menu, MenuItem }
import ../../src/account
import ../../src/people { Person }
import ../../src/roles { Role }
import ./layout { Field, Shell }

view PeopleScreen() at "/people" in Shell {
  live everyone = await Server.people.list()
  live is_admin = await Server.account.is_admin()
  live newcomers = @everyone.filter(person => person.role is :waiting and not person.is_disabled)

  <title>"People"</title>
  <h1>"People"</h1>
  if not @newcomers.is_empty() {
    <div class="card stack">
      <h2>"Waiting to be let in"</h2>
      <ul class="list">
        for person in @newcomers { <NewcomerRow person={person}/> }
      </ul>
    </div>
  }
  <div class="columns">
    <PeopleTable everyone={@everyone} is_admin={@is_admin}/>
    <InviteForm is_admin={@is_admin}/>
  </div>
}

view NewcomerRow(person: Person) {
  <li tabindex="-1">
    <Avatar name={person.name}/>
    <div>{person.name}<small>{person.email}</small></div>
    <button
      class="ghost"
      aria-label="Turn {person.email} away"
      on.click={await Server.people.set_disabled(person.id, true)}
    >
      "Turn away"
    </button>
    <button
      class="primary"
      aria-label="Let {person.email} in"
      on.click={await Server.people.let_in(person.id)}
    >
      "Let in"
    </button>
  </li>
}

view PeopleTable(everyone: List<Person>, is_admin: Bool) {
  live columns = [
    data_table.column("name", "Name"),
    data_table.column("email", "Email"),
    data_table.column("role", "Role"),
    data_table.actions_column("Change"),
  ]
  live table = data_table.table(everyone, person => person.id, @columns, default_sort: "name")

  <div class="wide stack">
    <data_table.Search table={@table} label="Search people"/>
    <data_table.Table table={@table} label="Accounts">
      view cell(person, field) {
        match field {
          "role" => <RoleBadges person={person}/>
          "actions" => if person.may_change { <PersonMenu person={person} is_admin={is_admin}/> }
          else => "{@table.cell_text(person, field)}"
        }
      }
    </data_table.Table>
    if @table.page_count > 1 { <data_table.Footer table={@table}/> }
  </div>
}

view RoleBadges(person: Person) {
  "{person.role.name} "
  if person.is_invited { <span class="badge">"invited"</span> }
  if person.is_disabled { <span class="badge danger">"disabled"</span> }
}

view PersonMenu(person: Person, is_admin: Bool) {
  <Menu class="ghost icon" aria-label="Change {person.email}">
    view label() { <Icon name={icons.ellipsis}/> }
    for role in Role.all.filter(it => is_admin and it != person.role and it != :waiting) key role {
      <MenuItem on.click={await Server.people.set_role(person.id, role)}>
        "Make {role.name}"
      </MenuItem>
    }
    <MenuItem on.click={await Server.people.set_disabled(person.id, not person.is_disabled)}>
      if person.is_disabled { "Enable" } else { "Disable" }
    </MenuItem>
    if person.is_invited {
      <MenuItem on.click={await Server.people.withdraw(person.id)}>"Withdraw invitation"</MenuItem>
    }
  </Menu>
}

view InviteForm(is_admin: Bool) {
  <form
    class="card"
    on.submit={
      await Server.people.invite(form)
      form.reset()
    }
  >
    <h2>"Invite someone"</h2>
    <Field label="Their name" name="name" required autocomplete="off"/>
    <Field label="Their email" name="email" type="email" required autocomplete="off"/>
    <label>
      "Their role"
      <select name="role">
        for role in Role.all.filter(it => it is :member or (is_admin and it != :waiting)) key role {
          <option value={role}>{role.name}</option>
        }
      </select>
    </label>
    if is_admin {
      <p class="muted">"An admin can demote or disable any other admin, including you."</p>
    }
    <button>"Invite"</button>
  </form>
}
