// A report's two tables.
import avatar { Avatar }
import fields
import locale
import extra/data_table { DataTable }
import ../../src/reports { DepartmentTotal, Recipient }
import ./labels { DueBadge, has_passed, overdue_count }
import ./progress { audience_size, percent, Progress }

data DepartmentRow {
  name: Text,
  people: Int,
  acknowledged: Int,
  outstanding: Int,
  overdue: Int,
  share: Int?,
}

DepartmentRow is fields.Fields

fn DepartmentRow.new(department: DepartmentTotal) -> DepartmentRow {
  DepartmentTotal { name, total } = department
  DepartmentRow {
    name,
    people: audience_size(total),
    acknowledged: total.acknowledged,
    outstanding: total.outstanding,
    overdue: overdue_count(total),
    share: percent(total),
  }
}

pub view DepartmentTable(departments: [DepartmentTotal]) {
  live columns = [
    data_table.column("name", "Department"),
    data_table.column("people", "Audience"),
    data_table.column("acknowledged", "Acknowledged"),
    data_table.column("outstanding", "Outstanding"),
    data_table.column("overdue", "Overdue"),
    data_table.column("share", "Progress"),
  ]
  live rows = departments.map(department => DepartmentRow(department))
  live table = data_table.table(@rows, row => row.name, @columns, is_paged: false)

  <data_table.Table table={@table} label="Totals by department" style.max-height="40rem">
    view cell(row, field) {
      if field == "share" {
        <Progress share={row.share}/>
      } else {
        "{@table.cell_text(row, field)}"
      }
    }
  </data_table.Table>
}

data PersonRow { person: Recipient, status: Text }

PersonRow is fields.Fields

fn PersonRow.new(person: Recipient) -> PersonRow {
  PersonRow {
    person,
    status: if person.standing == :acknowledged { "Acknowledged" } else { "Outstanding" },
  }
}

// Those who are outstanding come first.
pub view PeopleTable(people: [Recipient]) {
  live columns = [
    data_table.column("person.name", "Name"),
    data_table.column("person.department", "Department", filter: true),
    data_table.column("person.location", "Location", filter: true),
    data_table.column("status", "Status", filter: true),
    data_table.column("person.due", "Due"),
    data_table.column("person.acknowledged_at", "Last acknowledged"),
  ]
  var query = data_table.Query {}
  live is_only_overdue = @query.filter_value("overdue") != ""
  live listed = people.filter(person => not @is_only_overdue or has_passed(person.due))
  live rows = @listed.map(person => PersonRow(person))
  live table = data_table.table(
    @rows,
    row => row.person.id,
    @columns,
    @query,
    default_sort: "-status,person.name",
    own_filters: ["overdue"],
    on.query: @query = value,
  )

  <DataTable table={@table} label="People in the audience">
    view filters() {
      <label>
        <input
          type="checkbox"
          checked={@is_only_overdue}
          on.change={@table.show(
            @query.with_filter_value("overdue", if checked { "yes" } else { "" })
          )}
        />
        "Only overdue"
      </label>
    }
    view cell(row, field) {
      match field {
        "person.name" => <span class="person">
          <Avatar name={row.person.name}/><strong>{row.person.name}</strong>
        </span>
        "status" if row.person.standing == :acknowledged => <span class="status success">
          {row.status}
        </span>
        "status" => <span class="status warning">{row.status}</span>
        "person.due" => <DueBadge due={row.person.due}/>
        "person.acknowledged_at" => <LastAcknowledged person={row.person}/>
        else => "{@table.cell_text(row, field)}"
      }
    }
  </DataTable>
}

view LastAcknowledged(person: Recipient) {
  <span class="last" class.muted={person.standing != :acknowledged}>
    if person.version is some(version) and person.acknowledged_at is some(at) {
      "Version {version}, {locale.moment_date(at)}"
      if person.standing == :outdated { " (superseded)" }
    } else {
      "Never"
    }
  </span>
}
