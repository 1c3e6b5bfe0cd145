// The book: every customer who takes reference calls.
import avatar { Avatar }
import fields
import icons { Icon }
import extra/data_table { DataTable, Query }
import ../../src/account
import ../../src/book { Choice, Entry }
import ../../src/records { Contact }
import ./book_search { Searchable }
import ./handover_dialog { HandoverDialog }
import ./layout { Shell }
import ./places_meter { PlacesMeter }
import ./wording

// The four fields after `entry` are what their columns sort and filter by, and `search_text` is all
// that the table searches.
data Row {
  entry: Entry,
  industry: Text,
  product: Text,
  left: Int,
  rest: Int,
  contact_name: Text,
  searchable: Searchable,
  search_text: Text = "",
}

Row is fields.Fields

fn Row.new(entry: Entry, contact: Contact?) -> Row {
  Row {
    entry,
    industry: filter_value(entry.industry_key),
    product: filter_value(entry.product_key),
    left: if entry.is_paused { 0 } else { entry.workload.this_quarter.left },
    rest: entry.workload.days_rested else Int.max_value(),
    contact_name: contact?.name else "",
    searchable: Searchable(entry, contact),
  }
}

// The table can't filter by an empty value, and a spelling with nothing visible has an empty key.
fn filter_value(key: Str) -> Text { "={key}" }

fn category_column(field: Str, label: Str, choices: [Choice]) -> data_table.Column {
  options =
    choices.map(it => data_table.FilterOption { value: filter_value(it.key), label: it.label })
  data_table.column(field, label, options: options, searchable: false)
}

view BookScreen() at "/customers" in Shell {
  live me = await Server.account.me()
  live entries = await Server.book.list()
  live contacts = await Server.book.contacts()
  live categories = await Server.book.categories()
  live columns = [
    data_table.column("entry.profile.name", "Customer", searchable: false, also_shows: [
      "search_text",
    ]),
    category_column("industry", "Industry", @categories.industries),
    category_column("product", "Product", @categories.products),
    data_table.column("entry.manager", "Manager", filter: true, searchable: false),
    data_table.column("left", "This quarter", searchable: false),
    data_table.column("rest", "Rest", searchable: false),
  ]
  live contact_by_id = Map.of(@contacts, it => (it.customer_id, it.contact))
  live rows = @entries.map(entry => Row(entry, @contact_by_id.get(entry.id)))
  var query = Query {}

  // These are kept apart from the query, so that typing any other word doesn't rebuild the rows.
  live punctuated = book_search.punctuated_words(@query)
  live searched_rows =
    @rows.map(row => Row { ..row, search_text: row.searchable.text_for_table(@punctuated) })
  live table = data_table.table(
    @searched_rows,
    row => row.entry.id,
    @columns,
    @query,
    default_sort: "entry.profile.name",
    selectable: @me.role is :admin,
    on.query: @query = value,
  )
  live words = book_search.words(@table.shown_query)
  var is_handing_over = false

  <title>"Customers"</title>
  <header>
    <hgroup>
      <h1>"Customers"</h1>
      <p>
        "Everyone who has agreed to vouch for us."
        if @me.role is :admin { " Tick some to hand them to another manager." }
      </p>
    </hgroup>
    if @me.may_list_customers {
      <a class="button primary" href="/customers/new"><Icon name={icons.plus}/>"Add a customer"</a>
    }
  </header>
  <DataTable table={@table} label="Customers" empty="Nobody is in the book yet.">
    view cell(row, field) {
      match field {
        "entry.profile.name" => <a class="row-link named" href="/customers/{row.entry.id}">
          <Avatar name={row.entry.profile.name}/>
          <span>
            {row.entry.profile.name}
            if row.searchable.is_found_by_contact(@words) {
              <small class="found-contact">{row.contact_name}</small>
            }
          </span>
        </a>
        "industry" => "{row.entry.profile.industry}"
        "product" => "{row.entry.profile.product}"
        "left" if row.entry.is_paused => <span class="badge warning">"Paused"</span>
        "left" => <PlacesMeter usage={row.entry.workload.this_quarter}/>
        "rest" => "{wording.rest(row.entry.workload.days_rested)}"
        else => "{@table.cell_text(row, field)}"
      }
    }
    view buttons() {
      if not @table.selected.is_empty() {
        <button on.click={@is_handing_over = true}>"Hand over…"</button>
      }
    }
  </DataTable>
  if @is_handing_over {
    <HandoverDialog
      chosen={@table.selected_rows().map(row => row.entry)}
      on.close={@is_handing_over = false}
      on.done={
        @is_handing_over = false
        @table.clear_selection()
      }
    />
  }
}
