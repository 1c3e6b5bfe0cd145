// The book: every customer who takes reference calls.
import fields
import extra/data_table { DataTable }
import ../../src/book { Entry }
import ./layout { Shell }

// An entry, flattened so that the table can sort, search and filter by each column.
data Row { id: Text, name: Text, industry: Text, product: Text, manager: Text }

Row is fields.Fields

fn Row.new(entry: Entry) -> Row {
  Row {
    id: entry.id,
    name: entry.profile.name,
    industry: entry.profile.industry,
    product: entry.profile.product,
    manager: entry.manager,
  }
}

view BookScreen() at "/" in Shell {
  live entries = await Server.book.list()
  live columns = [
    data_table.column("name", "Customer"),
    data_table.column("industry", "Industry", filter: true),
    data_table.column("product", "Product", filter: true),
    data_table.column("manager", "Account manager", filter: true),
  ]
  live rows = @entries.map(entry => Row(entry))
  live table = data_table.table(@rows, row => row.id, @columns, default_sort: "name")

  <title>"Customers"</title>
  <header>
    <hgroup><h1>"Customers"</h1><p>"Everyone who has agreed to vouch for us."</p></hgroup>
  </header>
  <DataTable table={@table} label="Customers" empty="Nobody is in the book yet."/>
}
