// Who may see and do what. Queries and mutations get their rows from these functions, and don't
// test the user themselves.
import calls
import time { Date }
import server/backend { User }
import server/private_rows
import ../share/contact_window { contact_days }
import ./records { Away, Call, Contact, Customer, Deal, Status }
import ./roles
import ./state { State }

// ## Customers

// Everyone who is signed in may read the whole book. Each customer comes with its id.
pub fn customers(db: State, _user: User) -> List<(Text, Customer)> { db.customers.all().to_list() }

pub fn customer(db: State, _user: User, id: Str) -> Customer {
  db.customers.get(id) else fail calls.not_found("That customer isn't in the book.")
}

pub fn own_customer(db: State, user: User, id: Str) -> Customer {
  saved = customer(db, user, id)
  if not manages(user, saved) {
    fail calls.forbidden("Only this customer's account manager can do that.")
  }

  saved
}

pub fn own_away(db: State, user: User, id: Str) -> Away {
  saved = db.away.get(id) else fail calls.not_found("That period has already been removed.")
  _ = own_customer(db, user, saved.customer_id)
  saved
}

pub fn own_customer_ids(db: State, user: User) -> List<Text> {
  db.customers.all_with_key(it => it.manager, user.id).keys()
}

pub fn manages(user: User, saved: Customer) -> Bool { saved.manager_id == user.id }

pub fn may_list_customers(user: User) -> Bool { roles.may_have_customers(user.role) }

pub fn check_may_list_customers(user: User) {
  if not may_list_customers(user) {
    fail calls.forbidden("Only an account manager can add a customer.")
  }
}

// Returns none if the user may not see this customer's contact details.
pub fn contact(db: State, user: User, customer_id: Str, today: Date) -> Contact? {
  claim if result is not none { may_see_contact(db, user.id, customer_id, today) }
  claim if may_see_contact(db, user.id, customer_id, today) and db.has_contact(customer_id) {
    result is not none
  }

  // They're that customer's details, as they were saved.
  claim if result is some(shown) {
    db.contacts.row(customer_id) is some(saved)
      and saved == private_rows.Private(customer_id, shown)
  }

  is_manager = manages(user, try db.customers.get(customer_id))
  if not is_manager and not has_recent_call(db, user, customer_id, today) { return none }
  stored = try db.contacts.get(customer_id)
  stored.read(private_rows.read_as(customer_id))
}

// This spells the rule out, so that a slip in one of the helpers can't change it too.
pub spec fn may_see_contact(db: State, user_id: Text, customer_id: Text, today: Date) -> Bool {
  customer = db.customers.row(customer_id) else return false
  customer.manager_id == user_id or any call_id: Text {
    db.calls.row(call_id) is some(booked)
      and booked.customer_id == customer_id
      and booked.status is :approved | :completed
      and Int(today.day_number()) <= Int(booked.day.day_number()) + 30
      and db.deals.row(booked.deal_id)?.owner_id == user_id
  }
}

fn has_recent_call(db: State, user: User, customer_id: Str, today: Date) -> Bool {
  db.calls.all_with_key(it => it.customer, customer_id).values().any(saved => {
    days_past = Int(today.day_number()) - saved.day.day_number()
    saved.is_booked() and days_past <= contact_days and requested(db, user, saved)
  })
}

// Whether the user has an approved or completed call with this customer, however old.
pub fn has_booked_call(db: State, user: User, customer_id: Str) -> Bool {
  db.calls
    .all_with_key(it => it.customer, customer_id)
    .values()
    .any(saved => saved.is_booked() and requested(db, user, saved))
}

// ## Deals

// The deals that the user may see, oldest first. Each comes with its id.
pub fn deals(db: State, user: User) -> List<(Text, Deal)> {
  claim roles.is_admin(user.role) or every (_, listed) in result { listed.owner_id == user.id }

  if roles.is_admin(user.role) { return db.deals.all().to_list() }
  db.deals.all_with_key(it => it.owner, user.id).to_list()
}

// Returns a deal that the user may see, and close or reopen.
pub fn deal(db: State, user: User, id: Str) -> Deal {
  claim succeeds
    == (db.deals.row(id) is some(row) and (row.owner_id == user.id or roles.is_admin(user.role)))

  if db.deals.get(id) is some(saved) and (owns(user, saved) or roles.is_admin(user.role)) {
    return saved
  }

  fail calls.not_found("That isn't one of your deals.")
}

pub fn own_deal(db: State, user: User, id: Str) -> Deal {
  saved = deal(db, user, id)
  if not owns(user, saved) {
    fail calls.forbidden("Only this deal's salesperson can do that.")
  }

  saved
}

pub fn owns(user: User, saved: Deal) -> Bool { saved.owner_id == user.id }

// ## Calls

pub type CallAction = approve | decline | complete | move | cancel

// A call is due from the start of its day, and from then on it may have been held.
type Timing = due | future

// Whether the call is for one of the user's deals.
pub fn requested(db: State, user: User, saved: Call) -> Bool {
  db.deals.get(saved.deal_id) is some(its_deal) and owns(user, its_deal)
}

// Whether the call is with one of the user's customers.
pub fn answers_for(db: State, user: User, saved: Call) -> Bool {
  db.customers.get(saved.customer_id) is some(its_customer) and manages(user, its_customer)
}

pub fn may_see_call(db: State, user: User, saved: Call) -> Bool {
  claim result
    == (db.deals.row(saved.deal_id)?.owner_id == user.id
      or db.customers.row(saved.customer_id)?.manager_id == user.id
      or roles.is_admin(user.role))

  requested(db, user, saved) or answers_for(db, user, saved) or roles.is_admin(user.role)
}

pub fn call(db: State, user: User, id: Str) -> Call {
  if db.calls.get(id) is some(saved) and may_see_call(db, user, saved) { return saved }
  fail calls.not_found("That isn't one of your calls.")
}

pub fn calls_for_deal(db: State, user: User, deal_id: Str) -> List<(Text, Call)> {
  _ = deal(db, user, deal_id)
  db.calls.all_with_key(it => it.deal, deal_id).to_list()
}

// Those of a customer's calls that the user may see, in order of their days.
pub fn calls_with_customer(db: State, user: User, customer_id: Str) -> List<(Text, Call)> {
  all = db.calls.all_with_key(it => it.customer, customer_id).to_list()
  by_day(all.filter(((_, saved)) => may_see_call(db, user, saved)))
}

// The calls for the user's deals and with the user's customers, in order of their days.
pub fn own_calls(db: State, user: User) -> List<(Text, Call)> {
  deal_ids = db.deals.all_with_key(it => it.owner, user.id).keys()
  customer_ids = own_customer_ids(db, user)
  as_salesperson = deal_ids.flat_map(id => db.calls.all_with_key(it => it.deal, id).to_list())
  as_manager = customer_ids.flat_map(id => db.calls.all_with_key(it => it.customer, id).to_list())
  by_day(as_salesperson + as_manager.filter(((_, saved)) => not requested(db, user, saved)))
}

// A customer's completed calls on deals that were won. Everyone may know of these.
pub fn winning_calls(db: State, _user: User, customer_id: Str) -> List<(Text, Call)> {
  all = db.calls.all_with_key(it => it.customer, customer_id).to_list()
  all.filter(
    ((_, saved)) => saved.status is :completed and db.deals.get(saved.deal_id)?.stage == :won
  )
}

fn by_day(unsorted: [(Text, Call)]) -> List<(Text, Call)> {
  unsorted.sorted_by(((id, saved)) => (saved.day, id[..]))
}

// Returns why the user may not do `action` to this call, or none if they may. The page's buttons
// come from this too.
pub fn call_refusal(db: State, user: User, saved: Call, action: CallAction, today: Date) -> Text? {
  // The rules would all hold if nobody could approve anything, so this says just who can.
  claim if action is :approve {
    (result is none)
      == (saved.status is :requested and db.customers.row(saved.customer_id)?.manager_id == user.id)
  }

  timing: Timing = if saved.day <= today { :due } else { :future }
  refusal_by_person(
    action,
    timing,
    saved.status,
    answers_for(db, user, saved),
    requested(db, user, saved),
  ) else refusal_by_status(action, timing, saved.status)
}

// In these two tables, the first row that matches wins.
table refusal_by_person(
  action: CallAction,
  timing: Timing,
  status: Status,
  is_manager: Bool,
  is_salesperson: Bool,
) -> Str? {
  :cancel                       | _    | :requested | true | false => "To turn down a request, decline it."
  _                             | _    | _          | true | _     => none
  :approve or :decline or :move | _    | _          | _    | _     => "Only this customer's account manager can do that."
  _                             | _    | _          | _    | false => "Only this call's salesperson or account manager can do that."
  :cancel                       | :due | :approved  | _    | _     => "Its day has come, so ask the account manager to cancel it."
  _                             | _    | _          | _    | _     => none
}

table refusal_by_status(action: CallAction, timing: Timing, status: Status) -> Str? {
  _                    | _       | :completed => "That call has already been completed."
  _                    | _       | :declined  => "That request was declined."
  _                    | _       | :canceled  => "That call was canceled."
  :approve or :decline | _       | :approved  => "That call has already been approved."
  :move or :complete   | _       | :requested => "That call hasn't been approved yet."
  :complete            | :future | _          => "That call's day hasn't come yet."
  _                    | _       | _          => none
}
