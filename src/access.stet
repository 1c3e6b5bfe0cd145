// Who may see and do what. Queries and mutations get their rows from these functions, and don't
// test the user themselves.
import calls
import server/backend { User }
import server/private_rows
import ./records { Contact, Customer, Deal }
import ./roles
import ./state { State }

// ## Customers

// Everyone who is signed in may read the whole book. Each customer comes with its id.
pub fn customers(db: State, _user: User) -> List<(Text, Customer)> { db.customers.all().to_list() }

pub fn customer(db: State, _user: User, id: Str) -> Customer {
  db.customers.get(id) else fail calls.not_found("That customer isn't in the book.")
}

pub fn own_customer(db: State, user: User, id: Str) -> Customer {
  saved = customer(db, user, id)
  if not manages(user, saved) {
    fail calls.forbidden("Only this customer's account manager can do that.")
  }

  saved
}

pub fn manages(user: User, saved: Customer) -> Bool { saved.manager_id == user.id }

pub fn may_list_customers(user: User) -> Bool { roles.may_have_customers(user.role) }

pub fn check_may_list_customers(user: User) {
  if not may_list_customers(user) {
    fail calls.forbidden("Only an account manager can add a customer.")
  }
}

// Returns none if the user may not see this customer's contact details.
pub fn contact(db: State, user: User, customer_id: Str) -> Contact? {
  if not manages(user, try db.customers.get(customer_id)) { return none }
  stored = try db.contacts.get(customer_id)
  stored.read(private_rows.read_as(customer_id))
}

// ## Deals

// The deals that the user may see, oldest first. Each comes with its id.
pub fn deals(db: State, user: User) -> List<(Text, Deal)> {
  if roles.is_admin(user.role) { return db.deals.all().to_list() }
  db.deals.all_with_key(it => it.owner, user.id).to_list()
}

// Returns a deal that the user may see, and close or reopen.
pub fn deal(db: State, user: User, id: Str) -> Deal {
  if db.deals.get(id) is some(saved) and (owns(user, saved) or roles.is_admin(user.role)) {
    return saved
  }

  fail calls.not_found("That isn't one of your deals.")
}

pub fn own_deal(db: State, user: User, id: Str) -> Deal {
  saved = deal(db, user, id)
  if not owns(user, saved) {
    fail calls.forbidden("Only this deal's salesperson can do that.")
  }

  saved
}

pub fn owns(user: User, saved: Deal) -> Bool { saved.owner_id == user.id }
