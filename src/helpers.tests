// The people and the steps that scenes share. A scene starts on Monday, March 1, 2027.
import calls { Edit, Seen }
import email { Email }
import time { Date }
import server/scenarios { TestClient, checkpoint, move_clock }
import ./book
import ./customers { Listing }
import ./deals
import ./matching { Matches }
import ./people { invited }
import ./records { Contact, Gap, Pitch, Profile, Stage, Status }
import ./references
import ./shown_calls { Terms }
import ./time_off

pub fn manager(name: Str) -> TestClient { invited(name, :account_manager).0 }
pub fn salesperson(name: Str) -> TestClient { invited(name).0 }

pub fn date(text: Str) -> Date { Date.parse(text) else panic("that's a date") }

// Sets the server's clock to that hour in UTC. Whoever signed in 30 days before has to do so again.
pub fn go_to(day: Str, hour: Int = 9) {
  move_clock(Duration.from_ms((date(day).start_of_day() + hour * 1h).ms() - checkpoint().at))
}

pub fn listing(
  name: Str,
  limit: Int = 2,
  industry: Str = "Retail",
  product: Str = "Payroll",
) -> Listing {
  Listing { profile: Profile { name, industry, product, limit }, contact: dana() }
}

pub fn dana() -> Contact {
  address = Email.read("dana@customer.example") else panic("that's an address")
  Contact { name: "Dana Reyes", job_title: "CFO", email: address, phone: "555-0142" }
}

// Returns the new customer's id.
pub fn add_customer(
  by: TestClient,
  name: Str,
  limit: Int = 2,
  industry: Str = "Retail",
  product: Str = "Payroll",
) -> Text {
  by.send(Server.customers.add(listing(name, limit, industry, product)))
}

pub fn set_gap(by: TestClient, customer_id: Str, gap: Gap) {
  was = by.send(Server.book.page(customer_id)).time_off.gap
  _ = by.send(Server.time_off.set_gap(customer_id, Edit.of(was, gap)))
}

// Returns the new period's id.
pub fn add_away(by: TestClient, customer_id: Str, first: Str, last: Str) -> Text {
  by.send(Server.time_off.add_away(customer_id, date(first), date(last)))
}

pub fn pitch(buyer: Str, value: Int = 50_000) -> Pitch {
  Pitch { buyer, industry: "Retail", product: "Payroll", value }
}

// Returns the new deal's id.
pub fn add_deal(by: TestClient, buyer: Str, value: Int = 50_000) -> Text {
  by.send(Server.deals.add(pitch(buyer, value)))
}

pub fn close_deal(by: TestClient, id: Str, stage: Stage) {
  by.send(Server.deals.set_stage(id, Seen.of(Stage.open), stage))
}

pub fn matches(
  by: TestClient,
  deal_id: Str,
  first: Str = "2027-03-08",
  last: Str = "2027-03-31",
) -> Matches {
  by.send(Server.matching.for_deal(deal_id, date(first), date(last)))
}

// Returns the new call's id.
pub fn request_call(
  by: TestClient,
  deal_id: Str,
  customer_id: Str,
  day: Str = "2027-03-10",
) -> Text {
  by.send(Server.references.request(deal_id, customer_id, date(day), ""))
}

// The call as this person's screen would show it now.
pub fn seen_by(viewer: TestClient, call_id: Str) -> Seen<Terms> {
  Seen.of(viewer.send(Server.references.get(call_id)).terms)
}

pub fn approve_call(by: TestClient, id: Str) {
  seen = seen_by(by, id)
  by.send(Server.references.approve(seen, seen.value.day, ""))
}

pub fn move_call(by: TestClient, id: Str, day: Str) {
  by.send(Server.references.move(seen_by(by, id), date(day), ""))
}

pub fn complete_call(by: TestClient, id: Str) {
  by.send(Server.references.complete(seen_by(by, id)))
}

pub fn cancel_call(by: TestClient, id: Str) {
  by.send(Server.references.cancel(seen_by(by, id), ""))
}

// Mia manages the customer Acme, and Sam sells.
pub data Office { mia: TestClient, sam: TestClient, acme: Text }

pub fn Office.new(limit: Int = 2) -> Office {
  mia = manager("Mia")
  Office { acme: add_customer(mia, "Acme", limit), mia, sam: salesperson("Sam") }
}

// Goes back to January 8, 2027, and gives Acme a higher limit.
pub fn Office.in_january(limit: Int = 4) -> Office {
  go_to("2027-01-08")
  Office(limit)
}

// Has Sam add a deal and request a call for it, with Acme by default. Returns the call's id.
pub fn Office.requested(
  self,
  day: Str = "2027-03-10",
  buyer: Str = "Globex",
  customer_id: Str? = none,
) -> Text {
  request_call(@sam, add_deal(@sam, buyer), customer_id else @acme, day)
}

// Does the same, and has Mia approve it.
pub fn Office.approved(
  self,
  day: Str = "2027-03-10",
  buyer: Str = "Globex",
  customer_id: Str? = none,
) -> Text {
  id = @requested(day, buyer, customer_id)
  approve_call(@mia, id)
  id
}

pub fn Office.status_of(self, call_id: Str) -> Status { seen_by(@sam, call_id).value.status }

pub fn Office.deal_of(self, call_id: Str) -> Text {
  @sam.send(Server.references.get(call_id)).deal_id
}
