// The coordinator's list of accounts.
import fields
import icons { Icon }
import extra/data_table { DataTable, column }
import widgets/dialog
import widgets/menus { MenuItem }
import widgets/toasts
import /src/families { ListedFamily }
import /src/people { Person }
import ./person_forms { InviteDialog, MoveDialog }
import ./setup_layout { SetupLayout }

data PersonRow { person: Person, family: Text }

PersonRow is fields.Fields

view PeopleScreen() at "/setup/people" in SetupLayout {
  live everyone = await Server.people.list()
  live choices = await Server.families.list()
  var is_inviting = false

  live rows = @everyone.map(person => PersonRow {
    person,
    family: @choices.first_where(family => family.id == person.family_id)?.details.name else "",
  })

  live columns = [
    column("person.name", "Name", cell_class: "card-top"),
    column("person.email", "Email"),
    column("family", "Family"),
    data_table.actions_column("Actions"),
  ]
  live table = data_table.table(@rows, row => row.person.id, @columns, default_sort: "person.name")

  <DataTable table={@table} label="People">
    view buttons() {
      <button class="primary" on.click={@is_inviting = true}>"Invite someone"</button>
    }
    view cell(row, field) {
      match field {
        "person.name" => <NameCell person={row.person}/>
        "actions" => if row.person.may_change { <PersonMenu person={row.person}/> }
        "family" => <FamilyCell row={row} choices={@choices}/>
        else => "{@table.cell_text(row, field)}"
      }
    }
  </DataTable>
  if @is_inviting {
    <InviteDialog choices={@choices} on.close={@is_inviting = false}/>
  }
}

view NameCell(person: Person) {
  <span class="with-badges">
    <strong>{person.name}</strong>
    if person.role is :coordinator { <span class="badge primary">"Coordinator"</span> }
    if person.is_invited { <span class="badge warning">"Invited"</span> }
    if person.is_disabled { <span class="badge">"Disabled"</span> }
  </span>
}

view FamilyCell(row: PersonRow, choices: List<ListedFamily>) {
  var is_moving = false

  <button class="link" aria-label="Change {row.person.name}'s family" on.click={@is_moving = true}>
    if row.family.is_empty() { "Choose…" } else { {row.family} }
  </button>
  if @is_moving {
    <MoveDialog person={row.person} choices={choices} on.close={@is_moving = false}/>
  }
}

view PersonMenu(person: Person) {
  action promote() {
    skip if running

    detail = "A coordinator sees who asked for help, and can demote or disable you."
    if await dialog.confirm("Make {person.name} a coordinator?", detail, accept: "Yes, promote") {
      await Server.people.set_role(person.id, :coordinator)
    }
  }

  action invite_again() {
    skip if running

    await Server.people.invite_again(person.id)
    toasts.show("A new invitation is on its way.", kind: :success)
  }

  <menus.Menu class="ghost icon small" aria-label="Actions for {person.name}">
    view label() { <Icon name={icons.ellipsis}/> }
    if person.role is :parent {
      <MenuItem on.click={promote()}>"Make a coordinator"</MenuItem>
    } else {
      <MenuItem on.click={await Server.people.set_role(person.id, :parent)}>
        "Make just a parent"
      </MenuItem>
    }
    <MenuItem on.click={await Server.people.set_disabled(person.id, not person.is_disabled)}>
      if person.is_disabled { "Enable" } else { "Disable" }
    </MenuItem>
    if person.is_invited {
      <MenuItem on.click={invite_again()}>"Invite again"</MenuItem>
      <MenuItem on.click={await Server.people.withdraw(person.id)}>"Withdraw invitation"</MenuItem>
    }
  </menus.Menu>
}
