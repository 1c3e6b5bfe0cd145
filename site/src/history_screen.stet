// A person's calls that are over.
import fields
import locale
import time { Date }
import extra/data_table { DataTable }
import ../../src/account { NameAndAddress }
import ../../src/agenda
import ../../src/records { Status }
import ../../src/shown_calls { ShownCall }
import ./badges { StatusBadge }
import ./layout { Shell }
import ./salesperson { Salesperson }
import ./wording

// `salesperson_text` is what that column searches and sorts by.
data Row {
  id: Text,
  customer: Text,
  buyer: Text,
  salesperson: NameAndAddress,
  salesperson_text: Text,
  day: Date,
  status: Status,
}

Row is fields.Fields

fn Row.new(call: ShownCall) -> Row {
  terms = call.terms
  Row {
    id: terms.id,
    customer: call.customer,
    buyer: terms.pitch.buyer,
    salesperson: call.salesperson,
    salesperson_text: wording.person(call.salesperson),
    day: terms.day,
    status: terms.status,
  }
}

view HistoryScreen() at "/history" in Shell {
  live past = await Server.agenda.history()
  live outcomes = [Status.completed, Status.declined, Status.canceled].map(
    status => data_table.FilterOption { value: status.name, label: wording.status(status) }
  )
  live columns = [
    data_table.column("customer", "Customer", filter: true, cell_class: "typed"),
    data_table.column("buyer", "Buyer", cell_class: "typed"),
    data_table.column("salesperson_text", "Salesperson", cell_class: "typed"),
    data_table.column("day", "Day"),
    data_table.column("status", "Outcome", options: @outcomes),
  ]
  live rows = @past.map(call => Row(call))
  live table = data_table.table(@rows, row => row.id, @columns)

  <title>"Past calls"</title>
  <header>
    <hgroup>
      <h1>"Past calls"</h1><p>"Those of yours that were completed, declined or canceled."</p>
    </hgroup>
  </header>
  <DataTable table={@table} class="in-pane" label="Past calls" empty="You have no past calls yet.">
    view cell(row, field) {
      match field {
        "customer" => <a class="row-link named" href="/calls/{row.id}">{row.customer}</a>
        "salesperson_text" => <Salesperson person={row.salesperson}/>
        "day" => "{locale.date(row.day)}"
        "status" => <StatusBadge status={row.status}/>
        else => "{@table.cell_text(row, field)}"
      }
    }
  </DataTable>
}
