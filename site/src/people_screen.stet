// The coordinators' list of accounts. For anyone else the query is refused, and they get the error
// page.
import fields
import icons { Icon }
import extra/data_table
import widgets/menus { Menu, MenuItem }
import widgets/toasts
import ../../src/account
import ../../src/people { Person }
import ../../src/roles { Role }
import ./layout { Field, Shell }

data Row { id: Text, name: Text, email: Text, role: Role, status: Text }

Row is fields.Fields

fn Row.new(person: Person) -> Row {
  status = if person.is_disabled {
    "Disabled"
  } else if person.is_invited {
    "Invited"
  } else {
    "Active"
  }

  Row { id: person.id, name: person.name, email: person.email, role: person.role, status }
}

table title(role: Role) -> Str {
  :volunteer   => "Volunteer"
  :coordinator => "Coordinator"
  :admin       => "Admin"
}

view PeopleScreen() at "/people" in Shell {
  live everyone = await Server.people.list()
  live is_admin = await Server.account.is_admin()
  live rows = @everyone.map(person => Row(person))
  live columns = [
    data_table.column("name", "Name"),
    data_table.column("email", "Email"),
    data_table.column("role", "Role"),
    data_table.column("status", "Status"),
    data_table.actions_column("Changes"),
  ]
  live table = data_table.table(@rows, row => row.id, @columns, default_sort: "name")

  <title>"People"</title>
  <header>
    <hgroup>
      <h1>"People"</h1>
      <p>
        "Volunteers use the directory and flag mistakes. Only coordinators and admins can change it."
      </p>
    </hgroup>
  </header>
  <data_table.Table table={@table} label="People">
    view cell(row, field) {
      match field {
        "role" => "{title(row.role)}"
        "actions" => if @everyone.first_where(it => it.id == row.id and it.may_change)
            is some(person) {
          <PersonMenu person={person} is_admin={@is_admin}/>
        }
        else => "{@table.cell_text(row, field)}"
      }
    }
  </data_table.Table>
  <data_table.Footer table={@table}/>
  <InvitationForm is_admin={@is_admin}/>
}

view PersonMenu(person: Person, is_admin: Bool) {
  <Menu class="ghost icon small" aria-label="Change {person.email}">
    view label() { <Icon name={icons.ellipsis}/> }
    for role in Role.all.filter(it => is_admin and it != person.role) key role {
      <MenuItem on.click={Server.people.set_role(person.id, role)}>"Make {role.name}"</MenuItem>
    }
    <MenuItem on.click={Server.people.set_disabled(person.id, not person.is_disabled)}>
      if person.is_disabled { "Enable" } else { "Disable" }
    </MenuItem>
    if person.is_invited {
      <MenuItem on.click={Server.people.withdraw(person.id)}>"Withdraw the invitation"</MenuItem>
    }
  </Menu>
}

view InvitationForm(is_admin: Bool) {
  <form
    class="card short-form"
    on.submit={
      await Server.people.invite(form)
      form.reset()
      toasts.show("They'll get an email with a link to choose a password.", kind: :success)
    }
  >
    <h2>"Invite someone"</h2>
    <Field label="Their name" name="name" required autocomplete="off"/>
    <Field label="Their email" name="email" type="email" required autocomplete="off"/>
    <label>
      "Their role"
      <select name="role">
        for role in Role.all.filter(it => is_admin or it is :volunteer) key role {
          <option value={role}>{title(role)}</option>
        }
      </select>
    </label>
    if is_admin {
      <p class="muted">"An admin can demote or disable any other admin, including you."</p>
    }
    <button class="primary">"Invite"</button>
  </form>
}
