// The book: every customer who takes reference calls.
import avatar { Avatar }
import fields
import icons { Icon }
import extra/data_table { DataTable }
import ../../src/account
import ../../src/book { Entry }
import ./layout { Shell }

// An entry, flattened so that the table can sort, search and filter by each column.
data Row { id: Text, name: Text, industry: Text, product: Text, manager: Text }

Row is fields.Fields

fn Row.new(entry: Entry) -> Row {
  Row {
    id: entry.id,
    name: entry.profile.name,
    industry: entry.profile.industry,
    product: entry.profile.product,
    manager: entry.manager,
  }
}

view BookScreen() at "/" in Shell {
  live me = await Server.account.me()
  live entries = await Server.book.list()
  live columns = [
    data_table.column("name", "Customer"),
    data_table.column("industry", "Industry", filter: true),
    data_table.column("product", "Product", filter: true),
    data_table.column("manager", "Account manager", filter: true),
  ]
  live rows = @entries.map(entry => Row(entry))
  live table = data_table.table(@rows, row => row.id, @columns, default_sort: "name")

  <title>"Customers"</title>
  <header>
    <hgroup><h1>"Customers"</h1><p>"Everyone who has agreed to vouch for us."</p></hgroup>
    if @me.may_list_customers {
      <a class="button primary" href="/customers/new"><Icon name={icons.plus}/>"Add a customer"</a>
    }
  </header>
  <DataTable table={@table} label="Customers" empty="Nobody is in the book yet.">
    view cell(row, field) {
      match field {
        "name" => <a class="row-link named" href="/customers/{row.id}">
          <Avatar name={row.name}/><span>{row.name}</span>
        </a>
        else => "{@table.cell_text(row, field)}"
      }
    }
  </DataTable>
}
