// The people and the steps that scenes share. A scene starts on Monday, March 1, 2027.
import calls { Seen }
import email { Email }
import time { Date }
import server/scenarios { TestClient }
import ./customers { Listing }
import ./deals
import ./people { invited }
import ./records { Contact, Pitch, Profile, Stage }

pub fn manager(name: Str) -> TestClient { invited(name, :account_manager).0 }
pub fn salesperson(name: Str) -> TestClient { invited(name).0 }

pub fn date(text: Str) -> Date { Date.parse(text) else panic("that's a date") }

pub fn listing(
  name: Str,
  limit: Int = 2,
  industry: Str = "Retail",
  product: Str = "Payroll",
) -> Listing {
  Listing { profile: Profile { name, industry, product, limit }, contact: dana() }
}

pub fn dana() -> Contact {
  address = Email.read("dana@customer.example") else panic("that's an address")
  Contact { name: "Dana Reyes", job_title: "CFO", email: address, phone: "555-0142" }
}

// Returns the new customer's id.
pub fn add_customer(
  by: TestClient,
  name: Str,
  limit: Int = 2,
  industry: Str = "Retail",
  product: Str = "Payroll",
) -> Text {
  by.send(Server.customers.add(listing(name, limit, industry, product)))
}

pub fn pitch(buyer: Str, value: Int = 50_000) -> Pitch {
  Pitch { buyer, industry: "Retail", product: "Payroll", value }
}

// Returns the new deal's id.
pub fn add_deal(by: TestClient, buyer: Str, value: Int = 50_000) -> Text {
  by.send(Server.deals.add(pitch(buyer, value)))
}

pub fn close_deal(by: TestClient, id: Str, stage: Stage) {
  by.send(Server.deals.set_stage(id, Seen.of(Stage.open), stage))
}
