// The people and the steps that scenes share. A scene starts on Monday, March 1, 2027.
import email { Email }
import server/scenarios { TestClient }
import ./customers { Listing }
import ./people { invited }
import ./records { Contact, Profile }

pub fn manager(name: Str) -> TestClient { invited(name, :account_manager).0 }
pub fn salesperson(name: Str) -> TestClient { invited(name).0 }

pub fn listing(
  name: Str,
  limit: Int = 2,
  industry: Str = "Retail",
  product: Str = "Payroll",
) -> Listing {
  Listing { profile: Profile { name, industry, product, limit }, contact: dana() }
}

pub fn dana() -> Contact {
  address = Email.read("dana@customer.example") else panic("that's an address")
  Contact { name: "Dana Reyes", job_title: "CFO", email: address, phone: "555-0142" }
}

// Returns the new customer's id.
pub fn add_customer(
  by: TestClient,
  name: Str,
  limit: Int = 2,
  industry: Str = "Retail",
  product: Str = "Payroll",
) -> Text {
  by.send(Server.customers.add(listing(name, limit, industry, product)))
}
