// The book: every customer who takes reference calls.
import avatar { Avatar }
import fields
import icons { Icon }
import text_search
import extra/data_table { DataTable, Query }
import ../../share/choices { Spelling }
import ../../src/account
import ../../src/book { Entry }
import ../../src/records { Contact }
import ./handover_dialog { HandoverDialog }
import ./layout { Shell }
import ./places_meter { PlacesMeter }
import ./wording

// `left` and `rest` are what those two columns sort by. The contact's fields are empty for anyone
// who may not see it.
data Row {
  entry: Entry,
  left: Int,
  rest: Int,
  contact_name: Text,
  contact_text: Text,
  phone_digits: Text,
}

Row is fields.Fields

fn Row.new(entry: Entry, contact: Contact?) -> Row {
  // Folding turns digits such as ３ into 3.
  phone_digits = digits_of(text_search.fold(contact?.phone else ""))
  Row {
    entry,
    left: if entry.is_paused { 0 } else { entry.workload.this_quarter.left },
    rest: entry.workload.days_rested else Int.max_value(),
    contact_name: contact?.name else "",

    // A word has no spaces, so it can't match across two parts.
    contact_text: contact.map(it => Text("{it.name} {it.email} {it.phone} {phone_digits}")) else "",
    phone_digits,
  }
}

fn digits_of(text: Str) -> Text {
  var digits = ""
  for byte in text.bytes {
    if byte.is_digit() { digits.push(byte) }
  }

  digits
}

const number_characters = ascii_set("0123456789+-./()")

// Digits alone don't count, since the table finds those by itself.
fn is_punctuated(word: Str) -> Bool {
  word.bytes.all(byte => number_characters.has(byte)) and digits_of(word) != word
}

// The table looks for a word as it was typed. So if the phone number has the digits of one of these
// `parts`, that part is added to the row's text.
fn Row.with_number_as(self, parts: [Text]) -> Row {
  var row = copy self
  for part in parts {
    digits = digits_of(part)
    if digits.is_empty() {
      // A word such as "-" has to be in the row itself, and not just in a part that's added.
      if not @has_word(part) { return copy self }
    } else if @phone_digits.contains(digits) {
      row.contact_text.add(" {part}")
    }
  }

  row
}

fn Row.has_word(self, word: Str) -> Bool {
  profile = @entry.profile
  texts: [Str] = [profile.name, profile.industry, profile.product, @entry.manager, @contact_text]
  texts.any(text => text_search.contains(text, word))
}

// The filter goes by a spelling's key, and the search by its text.
fn category_column(field: Str, label: Str, spellings: [Spelling]) -> data_table.Column {
  options =
    choices.distinct(spellings).map(it => data_table.FilterOption { value: it.key, label: it.text })
  data_table.column("{field}.key", label, options: options, searchable: false, also_shows: [
    "{field}.text",
  ])
}

view BookScreen() at "/customers" in Shell {
  live me = await Server.account.me()
  live entries = await Server.book.list()
  live contacts = await Server.book.contacts()
  live columns = [
    data_table.column("entry.profile.name", "Customer", also_shows: ["contact_text"]),
    category_column("entry.industry", "Industry", @entries.map(entry => entry.industry)),
    category_column("entry.product", "Product", @entries.map(entry => entry.product)),
    data_table.column("entry.manager", "Manager", filter: true),
    data_table.column("left", "This quarter", searchable: false),
    data_table.column("rest", "Rest", searchable: false),
  ]
  live contact_by_id = Map.of(@contacts, it => (it.customer_id, it.contact))
  live rows = @entries.map(entry => Row(entry, @contact_by_id.get(entry.id)))
  var query = Query {}

  // These are kept apart from the table, so that typing any other word doesn't rebuild the rows.
  live punctuated = @query.search_words().filter(word => is_punctuated(word))
  live searched_rows = @rows.map(row => row.with_number_as(@punctuated))
  live table = data_table.table(
    @searched_rows,
    row => row.entry.id,
    @columns,
    @query,
    default_sort: "entry.profile.name",
    selectable: @me.role is :admin,
    on.query: @query = value,
  )

  // The table also finds a word such as 415.555.0142 as a plain number, and doesn't say where. So
  // this asks it which of the rows on this page it would find without their contacts.
  live without_contacts = data_table.table(
    @table.page.map(row => Row(row.record.entry, none)),
    row => row.entry.id,
    @table.all_columns,
    Query { search: @table.shown_query.search },
  )
  live found_anyway = Set.of(@without_contacts.matching_rows().map(row => row.entry.id))
  live words = @table.shown_query.search_words()
  var is_handing_over = false

  fn is_found_in_contact(row: Row) -> Bool {
    @words.any(word => text_search.contains(row.contact_text, word))
      or not @found_anyway.has(row.entry.id)
  }

  <title>"Customers"</title>
  <header>
    <hgroup>
      <h1>"Customers"</h1>
      <p>
        "Everyone who has agreed to vouch for us."
        if @me.role is :admin { " Tick some to hand them to another manager." }
      </p>
    </hgroup>
    if @me.may_list_customers {
      <a class="button primary" href="/customers/new"><Icon name={icons.plus}/>"Add a customer"</a>
    }
  </header>
  <DataTable table={@table} label="Customers" empty="Nobody is in the book yet.">
    view cell(row, field) {
      match field {
        "entry.profile.name" => <a class="row-link named" href="/customers/{row.entry.id}">
          <Avatar name={row.entry.profile.name}/>
          <span>
            {row.entry.profile.name}
            if is_found_in_contact(row) {
              <small class="found-contact">{row.contact_name}</small>
            }
          </span>
        </a>
        "entry.industry.key" => "{row.entry.industry.text}"
        "entry.product.key" => "{row.entry.product.text}"
        "left" if row.entry.is_paused => <span class="badge warning">"Paused"</span>
        "left" => <PlacesMeter usage={row.entry.workload.this_quarter}/>
        "rest" => "{wording.rest(row.entry.workload.days_rested)}"
        else => "{@table.cell_text(row, field)}"
      }
    }
    view buttons() {
      if not @table.selected.is_empty() {
        <button on.click={@is_handing_over = true}>"Hand over…"</button>
      }
    }
  </DataTable>
  if @is_handing_over {
    <HandoverDialog
      chosen={@table.selected_rows().map(row => row.entry)}
      on.close={@is_handing_over = false}
      on.done={
        @is_handing_over = false
        @table.clear_selection()
      }
    />
  }
}
