// The administrator's list of everyone in the company.
import avatar { Avatar }
import fields
import icons { Icon }
import extra/data_table { DataTable }
import widgets/dialog
import widgets/toasts
import ../../src/groups { Group, GroupKind }
import ../../src/people { Person }
import ./layout { EmailField, Field, Shell }
import ./person_fields { GroupOptions, role_label, RoleOptions, status_label }

data Row {
  id: Text,
  name: Text,
  email: Text,
  department: Text,
  location: Text,
  role: Text,
  status: Text,
}

Row is fields.Fields

fn Row.new(person: Person) -> Row {
  Person { id, name, email, department, location, .. } = person
  Row {
    id,
    name,
    email,
    department,
    location,
    role: role_label(person.role),
    status: status_label(person),
  }
}

view PeopleScreen() at "/people" in Shell {
  live everyone = await Server.people.list()
  live all_groups = await Server.groups.list()
  live can_invite = GroupKind.all.all(kind => @all_groups.any(group => group.kind == kind))
  live columns = [
    data_table.column("name", "Name", also_shows: ["email"]),
    data_table.column("department", "Department", filter: true),
    data_table.column("location", "Location", filter: true),
    data_table.column("role", "Role", filter: true),
    data_table.column("status", "Status", filter: true),
  ]
  live rows = @everyone.map(person => Row(person))
  live table = data_table.table(@rows, row => row.id, @columns, default_sort: "name")
  var is_inviting = false

  <title>"People"</title>
  <header>
    <hgroup>
      <h1>"People"</h1><p>"Open someone's record to transfer them or change their role."</p>
    </hgroup>
    <button class="primary" disabled={not @can_invite} on.click={@is_inviting = true}>
      <Icon name={icons.user_plus}/>"Invite someone"
    </button>
  </header>
  if not @can_invite {
    <p class="alert primary">
      <span>
        "Before you invite anyone, "
        <a href="/organization">"add a department and a location"</a> "."
      </span>
    </p>
  }
  <DataTable table={@table} label="People">
    view cell(row, field) {
      match field {
        "name" => <NameCell row={row}/>
        "status" => <span class="status" class.success={row.status == "Active"}>{row.status}</span>
        else => "{@table.cell_text(row, field)}"
      }
    }
  </DataTable>
  if @is_inviting {
    <InviteDialog all_groups={@all_groups} on.close={@is_inviting = false}/>
  }
}

view NameCell(row: Row) {
  <div class="person">
    <Avatar name={row.name}/>
    <div class="titled">
      <a class="row-link" href="/people/{row.id}">{row.name}</a><small>{row.email}</small>
    </div>
  </div>
}

view InviteDialog(all_groups: [Group], on.close) {
  <dialog.Dialog aria-label="Invitation" on.close={on.close()}>
    <form
      on.submit={
        _ = await Server.people.invite(form)
        toasts.show("The invitation is on its way.", kind: :success)
        on.close()
      }
    >
      <h2>"Invite someone"</h2>
      <Field label="Their name" name="name" required autocomplete="off"/>
      // Only administrators may see an address, so it's kept off a device that may be shared. Stet
      // does that by itself for type="email", which EmailField isn't.
      <EmailField label="Their email" autocomplete="off" data-never-store=""/>
      <label>
        "Their department"
        <select name="department" required>
          <GroupOptions kind={:department} all_groups={all_groups}/>
        </select>
      </label>
      <label>
        "Their location"
        <select name="location" required>
          <GroupOptions kind={:location} all_groups={all_groups}/>
        </select>
      </label>
      <label>"Their role" <select name="role"><RoleOptions/></select></label>
      <footer>
        <button type="button" on.click={on.close()}>"Cancel"</button>
        <button class="primary">"Send invitation"</button>
      </footer>
    </form>
  </dialog.Dialog>
}
