// The engineers' list of accounts. For anyone else the query is refused, and they get the error
// page.
import fields
import icons { Icon }
import extra/data_table { DataTable }
import widgets/menus
import ../../src/account
import ../../src/people { Person }
import ../../src/roles { Role }
import ./layout { Field, Shell }

view PeopleScreen() at "/people" in Shell {
  live everyone = await Server.people.list()
  live me = await Server.account.me()

  <title>"People"</title>
  <h1>"People"</h1>
  <div class="with-aside">
    <div><PeopleTable everyone={@everyone} is_admin={@me.is_admin}/></div>
    <InviteForm is_admin={@me.is_admin}/>
  </div>
}

data PersonRow { name: Text, email: Text, role: Role, person: Person }
PersonRow is fields.Fields

view PeopleTable(everyone: List<Person>, is_admin: Bool) {
  live columns = [
    data_table.column("name", "Name"),
    data_table.column("email", "Email"),
    data_table.column("role", "Role", filter: true),
    data_table.actions_column("Change"),
  ]
  live rows = everyone.map(person => PersonRow {
    name: person.name,
    email: person.email,
    role: person.role,
    person,
  })

  live table = data_table.table(@rows, row => row.person.id, @columns)

  <DataTable table={@table} label="People">
    view cell(row, field) {
      match field {
        "role" => <span class="row">
          {@table.cell_text(row, field)}
          if row.person.is_invited { <span class="badge">"Invited"</span> }
          if row.person.is_disabled { <span class="badge danger">"Disabled"</span> }
        </span>
        "actions" => if row.person.may_change {
          <PersonMenu person={row.person} is_admin={is_admin}/>
        }
        else => <span class="typed">{@table.cell_text(row, field)}</span>
      }
    }
  </DataTable>
}

view PersonMenu(person: Person, is_admin: Bool) {
  <menus.Menu class="ghost icon" aria-label="Change {person.email}">
    view label() { <Icon name={icons.ellipsis}/> }
    for role in Role.all.filter(it => is_admin and it != person.role) key role {
      <menus.MenuItem on.click={Server.people.set_role(person.id, role)}>
        "Make {role.name}"
      </menus.MenuItem>
    }
    <menus.MenuItem on.click={Server.people.set_disabled(person.id, not person.is_disabled)}>
      if person.is_disabled { "Enable" } else { "Disable" }
    </menus.MenuItem>
    if person.is_invited {
      <menus.MenuItem on.click={Server.people.withdraw(person.id)}>
        "Withdraw the invitation"
      </menus.MenuItem>
    }
  </menus.Menu>
}

view InviteForm(is_admin: Bool) {
  <form
    class="card"
    on.submit={
      await Server.people.invite(form)
      form.reset()
    }
  >
    <h2>"Invite someone"</h2>
    <Field label="Their name" name="name" required autocomplete="off"/>
    <Field label="Their email" name="email" type="email" required autocomplete="off"/>
    <label>
      "Their role"
      <select name="role">
        for role in Role.all.filter(it => is_admin or it is :player) key role {
          <option value={role}>{role.name}</option>
        }
      </select>
    </label>
    if is_admin {
      <p class="muted">"An admin can demote or disable any other admin, including you."</p>
    }
    <button class="primary">"Invite"</button>
  </form>
}
