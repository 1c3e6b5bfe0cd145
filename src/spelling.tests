// Names that read the same on a screen have to count as the same, wherever they're compared.
import calls { Edit }
import server/backend { fake_user }
import server/private_rows { Private }
import ./book
import ./customers { Listing }
import ./helpers { listing, matches_in }
import ./matching
import ./records { Customer, Deal, Pitch }
import ./state { State }

// What typing or pasting can leave in a name.
pub table Gap | text: Str {
  space       | " "
  two_spaces  | "  "
  tab         | "\t"
  no_break    | "\u{a0}"
  narrow      | "\u{202f}"
}

pub table Unseen  | text: Str {
  nothing         | ""
  zero_width      | "\u{200b}"
  soft_hyphen     | "\u{ad}"
  direction_mark  | "\u{200e}"
  byte_order_mark | "\u{feff}"
}

pub data Typing {
  gap: Gap,
  unseen: Unseen,
  is_padded: Bool,
  is_upper: Bool,
  has_loose_accent: Bool,
}

// One way to type "café bar".
pub fn Typing.text(self) -> Text {
  (gap, unseen) = (@gap.text, @unseen.text)
  padding = if @is_padded { gap } else { "" }
  accented = if @has_loose_accent { "e\u{301}" } else { "é" }
  typed: Text = "{unseen}{padding}ca{unseen}f{accented}{gap}{unseen}bar{padding}{unseen}"
  if @is_upper { typed.upper_ascii() } else { typed }
}

const now = Moment.epoch()

// Mia manages them all, and their ids are "0", "1" and so on.
fn book_of(listings: [Listing]) -> State {
  var db = State {}
  for number, one in listings {
    db.customers.insert("{number}", Customer { profile: one.profile, manager_id: "mia" })
    db.contacts.insert("{number}", Private("{number}", one.contact))
  }

  db
}

fn edit_first(edit db: State, was: Listing, wanted: Listing) {
  _ = customers.update(fake_user("mia"), edit db, now, "0", Edit.of(was, wanted))
}

fn matches_today(db: State, deal_id: Str) -> matching.Matches {
  matches_in(matching.for_deal(fake_user("sam"), db, now, deal_id, db.today(now), db.today(now)))
}

test "a customer's name is taken, however it's typed" (first: Typing, second: Typing) {
  var db = book_of([listing("Acme"), listing(first.text())])
  expect edit_first(edit db, listing("Acme"), listing(second.text())) fails calls.CallError(e)
    and e.field == "profile.name"
  edit_first(edit db, listing("Acme"), listing(each("cafébar", "cafe bar", "café bars")))
}

test "an industry and a product match, however they're typed" (first: Typing, second: Typing) {
  var db = book_of([
    listing("Acme", industry: first.text(), product: first.text()),
    listing("Birch", industry: "cafébar", product: "cafe bar"),
  ])

  pitch = Pitch { buyer: "Globex", industry: second.text(), product: second.text(), value: 1 }
  db.deals.insert("globex", Deal { pitch, owner_id: "sam" })
  found = matches_today(db, "globex")
  expect found.suggested.map(it => it.fit) == [:both]
}

test "the buyer isn't suggested, however it's typed" (first: Typing, second: Typing) {
  var db = book_of([listing(first.text()), listing("cafe bar"), listing("café bar inc")])
  db.deals.insert("cafe", Deal { pitch: helpers.pitch(second.text()), owner_id: "sam" })
  found = matches_today(db, "cafe")
  expect found.suggested.map(it => it.entry.id) == ["1", "2"] and found.spared.is_empty()
}

test "the forms offer an industry once, however it's typed" (first: Typing, second: Typing) {
  db = book_of([listing("Acme", industry: first.text()), listing("Birch", industry: second.text())])
  expect book.categories(fake_user("mia"), db).industries.size == 1
}

test "a customer who is already in the book twice can still be edited, and renamed" {
  var db = book_of([listing("Acme  Corp"), listing("Acme Corp")])
  edit_first(edit db, listing("Acme  Corp"), listing("Acme  Corp", limit: 1))
  edit_first(edit db, listing("Acme  Corp", limit: 1), listing("Acme Corp (old)"))
}
