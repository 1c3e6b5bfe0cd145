// These tests break each rule in `State.rules` on purpose. The mutations never do, so nothing else
// would notice if a rule were weakened or removed.
import server/members
import server/private_rows { Private }
import server/saved_state
import ./helpers { dana, date, listing, pitch }
import ./records { Away, Call, Colleague, Contact, Customer, Deal, Gap, Stage, ThankYou }
import ./roles { Role }
import ./roster
import ./state { database }

table role_of(user_id: Str) -> Role {
  "admin"        => :admin
  "mia" or "max" => :account_manager
  else           => :salesperson
}

// Mia manages Acme, who take one call a quarter. Sam is selling to Globex.
fn sample() -> State {
  var db = State {}
  add_to_book(edit db, "acme", customer("Acme", "mia"))
  db.deals.insert("globex", deal("sam"))
  db
}

fn add_to_book(edit db: State, id: Str, added: Customer) {
  db.customers.insert(id, added)
  db.contacts.insert(id, Private(id, dana()))
}

fn remove_from_book(edit db: State, id: Str) {
  db.customers.remove(id)
  db.contacts.remove(id)
}

fn deal(owner_id: Str) -> Deal { Deal { pitch: pitch("Globex"), owner_id } }

fn customer(name: Str, manager_id: Str, limit: Int = 1) -> Customer {
  Customer { profile: listing(name, limit).profile, manager_id }
}

// Returns everyone whom the rules would let make this edit, just as the day `on` begins in UTC.
fn who_may(before: State, make_edit: fn(edit State), on: Str = "2027-03-01") -> List<Text> {
  everyone: List<Text> = ["admin", "max", "mia", "sam", "sue"]
  everyone.filter(user_id => {
    var tx = change_by(user_id, on)
    is_allowed(before, edit tx, make_edit)
  })
}

// Returns the new account's id.
fn add_member(edit tx: saved_state.Tx, role: Role, is_disabled: Bool = false) -> Text {
  id = copy members.add_account(edit tx, "ada", members.no_password(), database).id
  members.set_role(edit tx, id, role.rank(), members.allowed_by_app(), database)
  if is_disabled {
    members.disable(edit tx, id, members.allowed_by_app(), database)
  }

  id
}

fn change_by(user_id: Str, on: Str = "2027-03-01") -> saved_state.Tx {
  saved_state.fake_tx(user_id, date(on).start_of_day(), role_of(user_id).rank())
}

fn is_allowed(before: State, edit tx: saved_state.Tx, make_edit: fn(edit State)) -> Bool {
  var after = copy before
  make_edit(edit after)
  saved_state.run_rules(before, after, edit tx)
  tx.broken_rule is none
}

test "only an admin sets someone else's name" {
  expect who_may(sample(), db => db.names.put("sam", "Sam")) == ["admin", "sam"]
}

test "only an admin removes the name of someone who still has an account" {
  var tx = change_by(each("admin", "sam", "")), before = sample()
  id = add_member(edit tx, :salesperson)
  before.names.put(id, "Ada")
  roster.refresh(edit before, tx, id)
  expect is_allowed(before, edit tx, db => db.names.remove(id)) == (tx.user_id == "admin")
}

test "a name whose account has gone is removed only by an admin, or as the server starts" {
  var before = sample(), at_start = change_by("")
  before.names.put("gus", "Gus")
  expect who_may(before, db => db.names.remove("gus")) == ["admin"]
  expect is_allowed(before, edit at_start, db => db.names.remove("gus"))
  expect not is_allowed(before, edit at_start, db => db.names.put("gus", "Sam"))
}

test "an invitation is left open only if its sender is an admin who isn't disabled" {
  (role, is_disabled) = (each(Role.all), each(false, true))
  var tx = change_by("admin"), before = sample()
  id = add_member(edit tx, role, is_disabled)
  roster.refresh(edit before, tx, id)
  expect is_allowed(before, edit tx, db => db.inviters.put("gus", id))
    == (role is :admin and not is_disabled)
}

test "the roster can't say anything else than the accounts do" {
  is_disabled = each(false, true)
  listed = Colleague { email: each("ada", "eve"), is_disabled: each(false, true) }
  var tx = change_by(each("admin", "sam", ""))
  id = add_member(edit tx, :account_manager, is_disabled)
  expect is_allowed(sample(), edit tx, db => db.roster.put(id, listed))
    == (listed == Colleague { email: "ada", is_disabled })
}

test "an admin can't disable someone and leave the roster as it was" {
  var tx = change_by("admin"), before = sample()
  id = add_member(edit tx, :account_manager, is_disabled: true)
  before.roster.put(id, Colleague { email: "ada", is_disabled: false })
  expect not is_allowed(before, edit tx, _ => {})
}

test "only an admin sets the time zone" {
  expect who_may(sample(), db => { db.time_zone = "Asia/Tokyo" }) == ["admin"]
}

test "only an account manager lists a customer, and only as their own" {
  expect who_may(sample(), db => add_to_book(edit db, "birch", customer("Birch", "max"))) == ["max"]
  expect who_may(sample(), db => add_to_book(edit db, "birch", customer("Birch", "sam"))).is_empty()
}

test "only its account manager changes a customer or its contact" {
  expect who_may(sample(), db => db.customers.put("acme", customer("Acme", "mia", 9))) == ["mia"]
  expect who_may(sample(), db => remove_from_book(edit db, "acme")) == ["mia"]
  edited = Private("acme", Contact { ..dana(), phone: "555-0199" })
  expect who_may(sample(), db => db.contacts.put("acme", edited)) == ["mia"]
}

test "no customer is added or renamed to have another's name" {
  expect who_may(sample(), db => add_to_book(edit db, "twin", customer("ACME", "max"))).is_empty()

  var before = sample()
  add_to_book(edit before, "birch", customer("Birch", "max"))
  expect who_may(before, db => db.customers.put("birch", customer("ACME", "max"))).is_empty()
  expect who_may(before, db => db.customers.put("birch", customer("BIRCH", "max"))) == ["max"]
}

test "a customer always has a contact of their own, which is deleted with them" {
  expect who_may(sample(), db => db.customers.put("birch", customer("Birch", "max"))).is_empty()
  expect who_may(sample(), db => db.contacts.remove("acme")).is_empty()
  expect who_may(sample(), db => db.contacts.put("acme", Private("birch", dana()))).is_empty()
  expect who_may(sample(), db => db.customers.remove("acme")).is_empty()
}

test "only an admin hands a customer over, and can't change them on the way" {
  expect who_may(sample(), db => db.customers.put("acme", customer("Acme", "max"))) == ["admin"]
  expect who_may(sample(), db => db.customers.put("acme", customer("Acme", "max", 9))).is_empty()
}

test "only its salesperson changes a deal, though an admin can close it" {
  expect who_may(sample(), db => db.deals.put("new", deal("sue"))) == ["sue"]
  expect who_may(sample(), db => db.deals.put("globex", deal("sue"))).is_empty()
  expect who_may(sample(), db => db.deals.remove("globex")) == ["sam"]

  (renamed, won) =
    (Deal { ..deal("sam"), pitch: pitch("Hooli") }, Deal { ..deal("sam"), stage: :won })
  expect who_may(sample(), db => db.deals.put("globex", renamed)) == ["sam"]
  expect who_may(sample(), db => db.deals.put("globex", won)) == ["admin", "sam"]
}

// ## Calls

fn call(status: Status, day: Str = "2027-03-10") -> Call {
  Call { deal_id: "globex", customer_id: "acme", day: date(day), topic: "", status }
}

// The calls get the ids "0", "1" and so on.
fn with_calls(saved: [Call]) -> State {
  var db = sample()
  for number, one in saved { db.calls.insert("{number}", one) }
  db
}

test "a call begins as a request from its deal's salesperson" {
  status = each(Status.all)
  expect who_may(sample(), db => db.calls.put("0", call(status))).join(" ")
    == if status is :requested { "sam" } else { "" }
}

test "each step of a call is open to just the right people" {
  (from, to) = (each(Status.all), each(Status.all))
  if from == to { return }
  expected = match (from, to) {
    (:requested, :approved | :declined) => "mia"
    (:requested | :approved, :canceled) | (:approved, :completed) => "mia sam"
    else => ""
  }

  expect who_may(with_calls([call(from)]), db => db.calls.put("0", call(to))).join(" ") == expected
}

test "only the manager changes a booked call's day, even as it's completed" {
  moved = call(each(Status.approved, Status.completed), "2027-03-11")
  expect who_may(with_calls([call(:approved)]), db => db.calls.put("0", moved)) == ["mia"]
}

test "from a call's day on, only the manager frees its place, even if its deal has closed" {
  day = each("2027-02-28", "2027-03-01", "2027-03-02")
  var before = with_calls([call(:approved, day)])
  before.deals.put("globex", Deal { ..deal("sam"), stage: :lost })
  expect who_may(before, db => db.calls.put("0", call(:canceled, day))).join(" ")
    == if day == "2027-03-02" { "admin mia sam" } else { "mia" }
}

test "a call isn't erased or given to another deal, and keeps its customer and its deal" {
  before = with_calls([call(:approved)])
  expect who_may(before, db => db.calls.remove("0")).is_empty()
  expect who_may(before, db => db.calls.put("0", Call { ..call(:approved), deal_id: "other" }))
    .is_empty()
  expect who_may(before, db => remove_from_book(edit db, "acme")).is_empty()
  expect who_may(before, db => db.deals.remove("globex")).is_empty()
}

test "a paused customer is neither asked nor booked, though their approved calls go on" {
  var before = with_calls([call(:requested), call(:approved, "2027-04-01")])
  before.customers.put("acme", Customer { ..customer("Acme", "mia"), is_paused: true })
  expect who_may(before, db => db.calls.put("new", call(:requested))).is_empty()
  expect who_may(before, db => db.calls.put("0", call(:approved))).is_empty()
  expect who_may(before, db => db.calls.put("0", call(:declined))) == ["mia"]
  expect who_may(before, db => db.calls.put("1", call(:approved))) == ["mia"]
}

test "a disabled manager's customer gets no new request, though a waiting one can be canceled" {
  is_disabled = each(false, true)
  var tx = change_by("sam"), before = with_calls([call(:requested)])
  before.customers.put("acme", customer("Acme", add_member(edit tx, :account_manager, is_disabled)))
  expect is_allowed(before, edit tx, db => db.calls.put("0", call(:canceled)))
  expect is_allowed(before, edit tx, db => db.calls.put("new", call(:requested))) != is_disabled
}

test "the buyer gets no new request, though one that's waiting goes on" {
  buyer = each("Acme", " ACME ", "Acme Inc")
  var before = with_calls([call(:requested)])
  before.deals.put("globex", Deal { ..deal("sam"), pitch: pitch(buyer) })
  expect who_may(before, db => db.calls.put("new", call(:requested))).join(" ")
    == if buyer == "Acme Inc" { "sam" } else { "" }
  expect who_may(before, db => db.calls.put("0", call(:approved))) == ["mia"]
}

test "a deal's buyer is fixed while it has a booked call, and its value isn't" {
  status = each(Status.all)
  before = with_calls([call(status)])
  renamed = Deal { ..deal("sam"), pitch: pitch("Hooli") }
  expect who_may(before, db => db.deals.put("globex", renamed)).join(" ")
    == if status is :approved | :completed { "" } else { "sam" }
  repriced = Deal { ..deal("sam"), pitch: pitch("Globex", 7) }
  expect who_may(before, db => db.deals.put("globex", repriced)) == ["sam"]
}

test "just the approved and completed calls in the same quarter count toward a limit" {
  (status, day) = (each(Status.all), each("2026-03-10", "2026-12-31", "2027-01-01", "2027-04-01"))
  before = with_calls([call(:requested), call(status, day)])
  is_full = status is :approved | :completed and day == "2027-01-01"
  expect who_may(before, db => db.calls.put("0", call(:approved))).is_empty() == is_full
}

test "a call isn't moved into a full quarter" {
  before = with_calls([call(:approved, "2027-04-01"), call(:approved)])
  expect who_may(before, db => db.calls.put("0", call(:approved))).is_empty()
}

test "a limit isn't lowered below what's booked, unless that quarter has ended" {
  day = each("2026-12-31", "2027-01-01", "2027-04-01", "2999-01-01")
  var before = with_calls([call(:approved, day), call(:completed, day)])
  before.customers.put("acme", customer("Acme", "mia", limit: 3))
  expect who_may(before, db => db.customers.put("acme", customer("Acme", "mia", limit: 2)))
    == ["mia"]
  lowered_too_far =
    who_may(before, db => db.customers.put("acme", customer("Acme", "mia", limit: 1)))
  expect lowered_too_far.is_empty() == (day != "2026-12-31")
}

test "a call is approved for or moved to today or later, though it's completed afterward" {
  (status, day) =
    (each(Status.requested, Status.approved), each("2026-12-31", "2027-02-28", "2027-03-01"))
  expect who_may(with_calls([call(status)]), db => db.calls.put("0", call(:approved, day)))
      .join(" ")
    == if day == "2027-03-01" { "mia" } else { "" }
  expect who_may(with_calls([call(:approved, day)]), db => db.calls.put("0", call(:completed, day)))
    == ["mia", "sam"]
}

test "a quarter is brought back only if its calls are within today's limits" {
  (status, zone) = (each(Status.all), each("Pacific/Honolulu", "Asia/Tokyo"))
  before = with_calls([call(:completed), call(status)])
  is_over = status is :approved | :completed and zone == "Pacific/Honolulu"
  expect who_may(before, db => { db.time_zone = zone }, on: "2027-04-01").join(" ")
    == if is_over { "" } else { "admin" }
}

test "thanks are for a completed call on a won deal, by the manager, and stay as they are" {
  (status, stage) = (each(Status.all), each(Stage.all))
  var before = with_calls([call(status)])
  before.deals.put("globex", Deal { ..deal("sam"), stage })
  card = ThankYou { by_id: "mia", day: date("2027-03-01"), note: "A card" }
  expected = if status is :completed and stage is :won { "mia" } else { "" }
  expect who_may(before, db => db.thanks.put("0", card)).join(" ") == expected
  expect who_may(before, db => db.thanks.put("0", ThankYou { ..card, by_id: "max" })).is_empty()

  before.thanks.put("0", card)
  expect who_may(before, db => db.thanks.put("0", ThankYou { ..card, note: "Again" })).is_empty()
  expect who_may(before, db => db.thanks.remove("0")).is_empty()
}

// ## Time off

fn away(first: Str, last: Str) -> Away {
  Away { customer_id: "acme", first: date(first), last: date(last) }
}

fn acme_with_gap(gap: Gap, manager_id: Str = "mia") -> Customer {
  Customer { ..customer("Acme", manager_id, limit: 4), gap }
}

test "only its account manager changes a customer's time off, even in a handover" {
  var before = sample()
  before.customers.put("acme", acme_with_gap(7))
  before.away.put("may", away("2027-05-01", "2027-05-31"))
  expect who_may(before, db => db.customers.put("acme", acme_with_gap(8))) == ["mia"]
  expect who_may(before, db => db.customers.put("acme", acme_with_gap(7, "max"))) == ["admin"]
  expect who_may(before, db => db.customers.put("acme", acme_with_gap(0, "max"))).is_empty()
  expect who_may(before, db => db.away.put("june", away("2027-06-01", "2027-06-30"))) == ["mia"]
  expect who_may(before, db => db.away.remove("may")) == ["mia"]
  expect who_may(before, db => db.away.put("may", away("2027-05-01", "2027-05-02"))).is_empty()
}

test "a new period covers no call that's approved for today or later" {
  (status, day) = (each(Status.all), each("2027-02-28", "2027-03-01", "2027-03-05", "2027-03-06"))
  period = away(each("2027-02-01", "2027-03-01"), "2027-03-05")
  is_clash = status is :approved and day is "2027-03-01" | "2027-03-05"
  expect who_may(with_calls([call(status, day)]), db => db.away.put("new", period)).is_empty()
    == is_clash
}

test "a larger gap fits around each call that's approved for today or later" {
  (status, day) = (each(Status.all), each("2027-02-28", "2027-03-01"))
  var before = with_calls([call(status, day), call(:completed, "2027-02-20")])
  before.customers.put("acme", acme_with_gap(each(0, 20)))
  gap: Gap = each(9, 10)
  is_larger = before.customers.get("acme")?.gap == 0
  is_clash = status is :approved and day == "2027-03-01" and gap == 10 and is_larger
  expect who_may(before, db => db.customers.put("acme", acme_with_gap(gap))).is_empty() == is_clash
}

test "a call isn't approved for or moved to a day when its customer is away" {
  status = each(Status.requested, Status.approved)
  day = each("2027-04-30", "2027-05-01", "2027-05-31", "2027-06-01")
  var before = with_calls([call(status)])
  before.away.put("may", away("2027-05-01", "2027-05-31"))
  expect who_may(before, db => db.calls.put("0", call(:approved, day))).is_empty()
    == day.starts_with("2027-05")
}

test "a call isn't approved or moved within the gap of another that's approved or completed" {
  (status, other) = (each(Status.requested, Status.approved), each(Status.all))
  day = each("2027-03-18", "2027-03-19", "2027-04-14", "2027-04-15")
  var before = with_calls([call(status), call(other, "2027-04-01")])
  before.customers.put("acme", acme_with_gap(14))
  expect who_may(before, db => db.calls.put("0", call(:approved, day))).is_empty()
    == (other is :approved | :completed and day is "2027-03-19" | "2027-04-14")
}
