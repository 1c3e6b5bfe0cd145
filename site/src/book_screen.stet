// The book: every customer who takes reference calls.
import avatar { Avatar }
import fields
import icons { Icon }
import extra/data_table { DataTable }
import ../../src/account
import ../../src/book { Entry }
import ./handover_dialog { HandoverDialog }
import ./layout { Shell }
import ./places_meter { PlacesMeter }
import ./wording

// `left` and `rest` are what those two columns sort by.
data Row { entry: Entry, left: Int, rest: Int }

Row is fields.Fields

fn Row.new(entry: Entry) -> Row {
  Row {
    entry,
    left: if entry.is_paused { 0 } else { entry.workload.this_quarter.left },
    rest: entry.workload.days_rested else Int.max_value(),
  }
}

view BookScreen() at "/customers" in Shell {
  live me = await Server.account.me()
  live entries = await Server.book.list()
  live columns = [
    data_table.column("entry.profile.name", "Customer"),
    data_table.column("entry.profile.industry", "Industry", filter: true),
    data_table.column("entry.profile.product", "Product", filter: true),
    data_table.column("entry.manager", "Manager", filter: true),
    data_table.column("left", "This quarter", searchable: false),
    data_table.column("rest", "Rest", searchable: false),
  ]
  live rows = @entries.map(entry => Row(entry))
  live table = data_table.table(
    @rows,
    row => row.entry.id,
    @columns,
    default_sort: "entry.profile.name",
    selectable: @me.role is :admin,
  )
  var is_handing_over = false

  <title>"Customers"</title>
  <header>
    <hgroup>
      <h1>"Customers"</h1>
      <p>
        "Everyone who has agreed to vouch for us."
        if @me.role is :admin { " Tick some to hand them to another manager." }
      </p>
    </hgroup>
    if @me.may_list_customers {
      <a class="button primary" href="/customers/new"><Icon name={icons.plus}/>"Add a customer"</a>
    }
  </header>
  <DataTable table={@table} label="Customers" empty="Nobody is in the book yet.">
    view cell(row, field) {
      match field {
        "entry.profile.name" => <a class="row-link named" href="/customers/{row.entry.id}">
          <Avatar name={row.entry.profile.name}/><span>{row.entry.profile.name}</span>
        </a>
        "left" if row.entry.is_paused => <span class="badge warning">"Paused"</span>
        "left" => <PlacesMeter usage={row.entry.workload.this_quarter}/>
        "rest" => "{wording.rest(row.entry.workload.days_rested)}"
        else => "{@table.cell_text(row, field)}"
      }
    }
    view buttons() {
      if not @table.selected.is_empty() {
        <button on.click={@is_handing_over = true}>"Hand over…"</button>
      }
    }
  </DataTable>
  if @is_handing_over {
    <HandoverDialog
      chosen={@table.selected_rows().map(row => row.entry)}
      on.close={@is_handing_over = false}
      on.done={
        @is_handing_over = false
        @table.clear_selection()
      }
    />
  }
}
