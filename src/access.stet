// Who may see and do what. Queries and mutations get their rows from these functions, and don't
// test the user themselves.
import calls
import server/backend { User }
import server/private_rows
import ./records { Contact, Customer }
import ./roles
import ./state { State }

// ## Customers

// Everyone who is signed in may read the whole book. Each customer comes with its id.
pub fn customers(db: State, _user: User) -> List<(Text, Customer)> { db.customers.all().to_list() }

pub fn customer(db: State, _user: User, id: Str) -> Customer {
  db.customers.get(id) else fail calls.not_found("That customer isn't in the book.")
}

pub fn own_customer(db: State, user: User, id: Str) -> Customer {
  saved = customer(db, user, id)
  if not manages(user, saved) {
    fail calls.forbidden("Only this customer's account manager can do that.")
  }

  saved
}

pub fn manages(user: User, saved: Customer) -> Bool { saved.manager_id == user.id }

pub fn may_list_customers(user: User) -> Bool { roles.may_have_customers(user.role) }

pub fn check_may_list_customers(user: User) {
  if not may_list_customers(user) {
    fail calls.forbidden("Only an account manager can add a customer.")
  }
}

// Returns none if the user may not see this customer's contact details.
pub fn contact(db: State, user: User, customer_id: Str) -> Contact? {
  if not manages(user, try db.customers.get(customer_id)) { return none }
  stored = try db.contacts.get(customer_id)
  stored.read(private_rows.read_as(customer_id))
}
