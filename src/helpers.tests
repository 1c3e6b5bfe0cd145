// The people and the steps that scenes share. A scene starts on Monday, March 1, 2027.
import calls { Edit, ExportCall, Seen }
import email { Email }
import test_tabs { BrowserTab, css }
import time { Date }
import server/scenarios {
  Checkpoint, Reply, TestClient, anonymous, as_user, becomes_true, checkpoint, last_as_reply,
  move_clock, stored_rows, wait,
}
import ./account
import ./book
import ./customers { Listing }
import ./deals
import ./handover { Assignment }
import ./matching { Answer, Matches }
import ./people
import ./records { Contact, Gap, Pitch, Profile, Stage, Status }
import ./references
import ./reset
import ./roles { Role }
import ./shown_calls { Terms }
import ./time_off

// ## People

// Someone who is signed in. `Server.FILE.NAME(…)` makes the call that their page would.
pub data Account { id: Text, client: TestClient }

// Returns the call's result, or fails as it would on the page.
pub fn Account.send<T: Owned>(self, call: ExportCall<T>) -> T { @client.send(call) }

// Returns the whole reply.
pub fn Account.post_call<T: Owned>(self, call: ExportCall<T>) -> Reply { @client.post_call(call) }

pub fn Account.open_tab(self, address: Str, browser: Str = "") -> BrowserTab {
  @client.open_tab(address, browser)
}

pub fn salesperson(name: Str) -> Account { new_account(name, :salesperson) }
pub fn manager(name: Str) -> Account { new_account(name, :account_manager) }

// The first admin invites them, and they accept.
pub fn new_account(name: Str, role: Role) -> Account {
  expect joins(invite(signed_in("admin"), name, role))
  signed_in(name)
}

// The settings in `play` add the first admin, who is `signed_in("admin")`.
pub fn signed_in(name: Str) -> Account {
  reply = anonymous().post_call(Server.account.sign_in(address_of(name), "a-password"))
  Account { id: id_of(name), client: as_user(name).with_login(reply) }
}

pub fn sign_in_by_form(tab: BrowserTab, name: Str, password: Str) {
  tab.type("Email", address_of(name))
  tab.type("Password", password)
  tab.click("Sign in")
}

// This reads the store, so it also works for someone who can't sign in.
pub fn id_of(name: Str) -> Text {
  row = stored_rows("roster").first_where(it => it.value.contains("\"{address_of(name)}\""))
  row?.key else panic("they have no account")
}

fn address_of(name: Str) -> Text { "{name.lower_ascii()}@example.com" }

// Returns the code in the link that they're mailed.
pub fn invite(by: Account, name: Str, role: Role = :salesperson) -> Text {
  since = checkpoint()
  by.send(Server.people.invite(name, address_of(name), role))
  mailed_code(name, since)
}

// Follows an invitation's link, and returns whether that worked.
pub fn joins(code: Str) -> Bool {
  anonymous().post_call(Server.reset.set_password(code, "a-password")).status() == 200
}

// Everyone under People, by the first part of their address.
pub fn people_listed(admin: Account) -> List<Text> {
  admin.send(Server.people.list()).map(person => person.email.replace("@example.com", "")).sorted()
}

// ## Mail

// Lets the mail go out, and returns each one to them with no blank lines. The newest comes last.
pub fn mail_to(name: Str, since: Checkpoint) -> List<Text> {
  wait(20s)
  sent_to(name, since)
}

// Returns the code in the link that their newest mail starts with, as soon as there is one.
pub fn mailed_code(name: Str, since: Checkpoint) -> Text {
  expect becomes_true(20s, () => not sent_to(name, since).is_empty())
  link = sent_to(name, since).last()?.lines()[0] else panic("there's a mail")
  Text(link.cut('#').1 else panic("that mail has no link"))
}

fn sent_to(name: Str, since: Checkpoint) -> List<Text> {
  since.outgoing_calls("MAIL {address_of(name)}")
    .map(sent => last_as_reply([sent]).body.lines().filter(line => not line.is_blank()).join("\n"))
}

// ## Days

pub fn date(text: Str) -> Date { Date.parse(text) else panic("that's a date") }

// Sets the server's clock to that hour in UTC. Whoever signed in 30 days before has to do so again.
pub fn go_to(day: Str, hour: Int = 9) {
  move_clock(Duration.from_ms((date(day).start_of_day() + hour * 1h).ms() - checkpoint().at))
}

// ## Customers

pub fn listing(
  name: Str,
  limit: Int = 2,
  industry: Str = "Retail",
  product: Str = "Payroll",
  contact: Contact = dana(),
) -> Listing {
  Listing { profile: Profile { name, industry, product, limit }, contact }
}

pub fn contact_of(name: Str, job_title: Str, address: Str, phone: Str) -> Contact {
  Contact { name, job_title, email: Email.read(address) else panic("that's an address"), phone }
}

pub fn dana() -> Contact {
  contact_of("Dana Reyes", "CFO", "dana@customer.example", "555-0142")
}

// Returns the new customer's id.
pub fn add_customer(
  by: Account,
  name: Str,
  limit: Int = 2,
  industry: Str = "Retail",
  product: Str = "Payroll",
) -> Text {
  by.send(Server.customers.add(listing(name, limit, industry, product)))
}

// Each row on Customers: the customer's name, followed by their contact's if that's shown.
pub fn book_rows(tab: BrowserTab) -> List<Text> { tab.texts(css("tbody .named > :last-child")) }

pub fn set_gap(by: Account, customer_id: Str, gap: Gap) {
  was = by.send(Server.book.page(customer_id)).time_off.gap
  _ = by.send(Server.time_off.set_gap(customer_id, Edit.of(was, gap)))
}

// Returns the new period's id.
pub fn add_away(by: Account, customer_id: Str, first: Str, last: Str) -> Text {
  by.send(Server.time_off.add_away(customer_id, date(first), date(last)))
}

// The call that gives these customers to `to_id`, from the managers that `viewer` now sees.
pub fn handover_of(viewer: Account, customer_ids: [Text], to_id: Str) -> ExportCall<()> {
  chosen = viewer.send(Server.book.list()).filter(entry => customer_ids.has(entry.id))
  seen = chosen.map(entry => Assignment { customer_id: entry.id, manager_id: entry.manager_id })
  Server.handover.give(Seen.of(seen), to_id)
}

pub fn hand_over(by: Account, customer_ids: [Text], to: Account) {
  by.send(handover_of(by, customer_ids, to.id))
}

// Hands over the rows that are ticked on Customers. `to` is the choice's label.
pub fn hand_over_by_form(tab: BrowserTab, to: Str) {
  tab.click("Hand over…")
  tab.type("New account manager", to)
  tab.click("Hand over")
}

// ## Deals

pub fn pitch(buyer: Str, value: Int = 50_000) -> Pitch {
  Pitch { buyer, industry: "Retail", product: "Payroll", value }
}

// Returns the new deal's id.
pub fn add_deal(by: Account, buyer: Str, value: Int = 50_000) -> Text {
  by.send(Server.deals.add(pitch(buyer, value)))
}

pub fn close_deal(by: Account, id: Str, stage: Stage) {
  by.send(Server.deals.set_stage(id, Seen.of(Stage.open), stage))
}

pub fn matches(
  by: Account,
  deal_id: Str,
  first: Str = "2027-03-08",
  last: Str = "2027-03-31",
) -> Matches {
  matches_in(by.send(Server.matching.for_deal(deal_id, date(first), date(last))))
}

pub fn matches_in(answer: Answer) -> Matches {
  match answer {
    :found(found) => found
    :refused(why) => panic("the buyer's days were refused: {why}")
  }
}

// ## Calls

// Returns the new call's id.
pub fn request_call(by: Account, deal_id: Str, customer_id: Str, day: Str = "2027-03-10") -> Text {
  by.send(Server.references.request(deal_id, customer_id, date(day), ""))
}

// The call as this person's screen would show it now.
pub fn seen_by(viewer: Account, call_id: Str) -> Seen<Terms> {
  Seen.of(viewer.send(Server.references.get(call_id)).terms)
}

pub fn approve_call(by: Account, id: Str) {
  seen = seen_by(by, id)
  by.send(Server.references.approve(seen, seen.value.day, ""))
}

pub fn move_call(by: Account, id: Str, day: Str) {
  by.send(Server.references.move(seen_by(by, id), date(day), ""))
}

pub fn complete_call(by: Account, id: Str) { by.send(Server.references.complete(seen_by(by, id))) }

pub fn cancel_call(by: Account, id: Str) { by.send(Server.references.cancel(seen_by(by, id), "")) }

// ## An office to start from

// Mia manages the customer Acme, and Sam sells.
pub data Office { mia: Account, sam: Account, acme: Text }

pub fn Office.new(limit: Int = 2) -> Office {
  mia = manager("Mia")
  Office { acme: add_customer(mia, "Acme", limit), mia, sam: salesperson("Sam") }
}

// The same office, on January 8, 2027.
pub fn Office.in_january(limit: Int = 2) -> Office {
  go_to("2027-01-08")
  Office(limit)
}

// Has Sam add a deal and request a call for it, with Acme by default. Returns the call's id.
pub fn Office.requested(
  self,
  day: Str = "2027-03-10",
  buyer: Str = "Globex",
  customer_id: Str? = none,
) -> Text {
  request_call(@sam, add_deal(@sam, buyer), customer_id else @acme, day)
}

// Does the same, and has Mia approve it.
pub fn Office.approved(
  self,
  day: Str = "2027-03-10",
  buyer: Str = "Globex",
  customer_id: Str? = none,
) -> Text {
  id = @requested(day, buyer, customer_id)
  approve_call(@mia, id)
  id
}

pub fn Office.status_of(self, call_id: Str) -> Status { seen_by(@sam, call_id).value.status }

pub fn Office.deal_of(self, call_id: Str) -> Text {
  @sam.send(Server.references.get(call_id)).deal_id
}
