// Anyone can add calls, and none is ever erased. So no query's work may grow faster than they do,
// however they're spread among customers and deals.
import sim
import server/backend { User, fake_user }
import server/private_rows { Private }
import ./agenda
import ./book
import ./deals
import ./helpers { dana, date, listing, pitch }
import ./matching
import ./records { Call, Customer, Deal, Status }
import ./references
import ./state { State }
import ./thanks

type Query =
  | agenda
  | history
  | book
  | contacts
  | customer_page
  | deals
  | matches
  | calls_for_deal
  | calls_with_customer
  | thanks
  | thanks_owed

test "four times the calls take about four times the work, in every query that lists any" {
  (query, user) = (each(Query.all), fake_user(each("mia", "sam")))
  (has_one_customer, has_one_deal) = (each(true, false), each(true, false))

  // The store copies each row that's read, so the memory that's asked for stands for the work.
  work = [50, 200].map(count => {
    db = with_calls(count, has_one_customer, has_one_deal)
    sim.bytes_allocated(() => ask(query, user, db))
  })

  expect work[1] <= 5 * work[0]
}

// Mia manages every customer, and Sam has won every deal. The ids of each are "0", "1" and so on.
fn with_calls(count: Int, has_one_customer: Bool, has_one_deal: Bool) -> State {
  var db = State {}
  for number in 0..count {
    customer_id: Text = if has_one_customer { "0" } else { "{number}" }
    deal_id: Text = if has_one_deal { "0" } else { "{number}" }
    profile = listing("Customer {customer_id}", limit: 99).profile
    db.customers.put(customer_id, Customer { profile, manager_id: "mia" })
    db.contacts.put(customer_id, Private(customer_id, dana()))
    db.deals.put(deal_id, Deal { pitch: pitch("Globex"), owner_id: "sam", stage: :won })

    (day, status) = (date("2027-03-01"), Status.all[number % Status.all.size])
    db.calls.insert("{number}", Call {
      deal_id,
      customer_id,
      day,
      topic: "Why? ".repeat(20),
      status,
    })
  }

  db
}

fn ask(query: Query, user: User, db: State) {
  today = date("2027-03-01")
  now = today.start_of_day()
  match query {
    :agenda => _ = agenda.current(user, db, now)
    :history => _ = agenda.history(user, db, now)
    :book => _ = book.list(user, db, now)
    :contacts => _ = book.contacts(user, db, now)
    :customer_page => _ = book.page(user, db, now, "0")
    :deals => _ = deals.list(user, db)
    :matches => if user.id == "sam" { _ = matching.for_deal(user, db, now, "0", today, today) }
    :calls_for_deal => if user.id == "sam" { _ = references.for_deal(user, db, now, "0") }
    :calls_with_customer => _ = references.with_customer(user, db, now, "0")
    :thanks => _ = thanks.board(user, db)
    :thanks_owed => _ = thanks.count_owed(user, db)
  }
}
