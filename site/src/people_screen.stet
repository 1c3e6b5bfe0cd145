// The admins' list of accounts. For anyone else the query is refused, and they get the error page.
import avatar { Avatar }
import fields
import icons { Icon }
import extra/data_table { DataTable }
import widgets/dialog
import widgets/menus
import widgets/toasts
import ../../src/people { Person }
import ../../src/roles { Role }
import ./layout { Field, Shell }
import ./wording

data Row { person: Person, role: Text, status: Text }

Row is fields.Fields

fn Row.new(person: Person) -> Row {
  status = if person.is_disabled {
    "Disabled"
  } else if person.is_invited {
    "Invited"
  } else {
    "Active"
  }

  Row { person, role: wording.role(person.role), status }
}

view PeopleScreen() at "/people" in Shell {
  live everyone = await Server.people.list()
  live columns = [
    data_table.column("person.name", "Name"),
    data_table.column("person.email", "Email"),
    data_table.column("role", "Role", filter: true),
    data_table.column("status", "Status", filter: true),
    data_table.actions_column("Actions"),
  ]
  live rows = @everyone.map(person => Row(person))
  live table = data_table.table(@rows, row => row.person.id, @columns, default_sort: "person.name")
  var is_inviting = false

  <title>"People"</title>
  <header>
    <hgroup><h1>"People"</h1><p>"Nobody can sign in until you invite them."</p></hgroup>
    <button class="primary" on.click={@is_inviting = true}>
      <Icon name={icons.plus}/>"Invite someone"
    </button>
  </header>
  <DataTable table={@table} label="People">
    view cell(row, field) {
      match field {
        "person.name" => <span class="named">
          <Avatar name={row.person.name}/>{row.person.name}
        </span>
        "status" if row.person.customers_to_hand_over > 0 => <span>
          "{row.status} "
          <span class="badge warning">
            "{row.person.customers_to_hand_over.with_noun("customer", "customers")} to hand over"
          </span>
        </span>
        "actions" => if row.person.may_change { <PersonMenu person={row.person}/> }
        else => "{@table.cell_text(row, field)}"
      }
    }
  </DataTable>
  if @is_inviting { <InviteDialog on.close={@is_inviting = false}/> }
}

view PersonMenu(person: Person) {
  <menus.Menu aria-label="Change {person.name}" class="ghost icon small">
    view label() { <Icon name={icons.ellipsis}/> }
    for role in Role.all key role {
      <menus.RadioItem
        checked={role == person.role}
        on.click={await Server.people.set_role(person.id, role)}
      >
        {wording.role(role)}
      </menus.RadioItem>
    }
    <hr/>
    <menus.MenuItem on.click={await Server.people.set_disabled(person.id, not person.is_disabled)}>
      if person.is_disabled { "Enable" } else { "Disable" }
    </menus.MenuItem>
    if person.is_invited {
      <menus.MenuItem on.click={await Server.people.withdraw(person.id)}>
        "Withdraw invitation"
      </menus.MenuItem>
    }
  </menus.Menu>
}

view InviteDialog(on.close) {
  <dialog.Dialog aria-label="Invitation" on.close={on.close()}>
    <form
      on.submit={
        await Server.people.invite(form)
        toasts.show("The invitation is on its way.", kind: :success)
        on.close()
      }
    >
      <h2>"Invite someone"</h2>
      <Field label="Their name" name="name" required autocomplete="off"/>
      <Field label="Their email" name="email" type="email" required autocomplete="off"/>
      <label>
        "Their role"
        <select name="role">
          for role in Role.all key role { <option value={role}>{wording.role(role)}</option> }
        </select>
      </label>
      <p class="muted">
        "Salespeople request calls. Account managers also list customers and approve calls with them. An admin can demote or disable anyone, including you."
      </p>
      <footer>
        <button type="button" on.click={on.close()}>"Cancel"</button>
        <button class="primary">"Invite"</button>
      </footer>
    </form>
  </dialog.Dialog>
}
