// The book of customers, as everyone in the company reads it.
import time { Date }
import unicode
import server/backend { Now, User }
import server/private_rows { Private }
import ./access
import ./account
import ./records { Contact, Customer, Profile }
import ./spelling
import ./state { State }
import ./time_off { TimeOff }
import ./workload { Workload }

// The two keys say which of the `Categories` the customer is in, however those were typed.
pub data Entry {
  key id: Text,
  profile: Profile,
  industry_key: Text,
  product_key: Text,
  manager_id: Text,
  manager: Text,
  is_mine: Bool,
  is_paused: Bool,
  workload: Workload,
}

export query list(user: User, db: State, now: Now) -> List<Entry> {
  today = db.today(now)
  access.customers(db, user).map(((id, customer)) => entry(db, user, id, customer, today))
}

pub data CustomerContact { customer_id: Text, contact: Contact }

// The contact details that the user may see, for the search to look in. They aren't in an Entry,
// since suggestions have those too.
export query contacts(user: User, db: State, now: Now) -> List<CustomerContact> {
  // Whoever may see a contact can search it.
  claim succeeds and every id: Text {
    if access.may_see_contact(db, user.id, id, db.today(now)) and db.has_contact(id) {
      any sent in result { sent.customer_id == id }
    }
  }

  // Each is that customer's, as it's saved now, so none has been replaced.
  claim succeeds and every sent in result {
    access.may_see_contact(db, user.id, sent.customer_id, db.today(now))
      and db.contacts.row(sent.customer_id) == some(Private(sent.customer_id, sent.contact))
  }

  today = db.today(now)
  access.customers(db, user).filter_map(((id, _)) => contact_of(db, user, id, today))
}

pub fn contact_of(db: State, user: User, id: Str, today: Date) -> CustomerContact? {
  CustomerContact { customer_id: id, contact: try access.contact(db, user, id, today) }
}

// `contact` is none for anyone who may not see it. It has expired if all their calls are too old.
pub data CustomerPage {
  entry: Entry,
  time_off: TimeOff,
  contact: Contact?,
  has_contact_expired: Bool,
}

export query page(user: User, db: State, now: Now, id: Text) -> CustomerPage {
  claim if access.may_see_contact(db, user.id, id, db.today(now)) and db.has_contact(id) {
    succeeds
      and result.contact is not none
      and result.contact == access.contact(db, user, id, db.today(now))
  }

  today = db.today(now)
  contact = access.contact(db, user, id, today)
  customer = access.customer(db, user, id)
  CustomerPage {
    entry: entry(db, user, id, customer, today),
    time_off: time_off.of(db, id, customer, today),
    has_contact_expired: contact is none and access.has_booked_call(db, user, id),
    contact,
  }
}

// An industry or a product. It stands for all the spellings that have this key.
pub data Choice { key: Text, label: Text }

pub data Categories { industries: List<Choice>, products: List<Choice> }

// The filters offer these. So do the forms, so that a deal and a customer are likely to use the
// same words.
export query categories(user: User, db: State) -> Categories {
  profiles = access.customers(db, user).map(((_, customer)) => customer.profile)
  Categories {
    industries: choices(profiles.map(profile => profile.industry)),
    products: choices(profiles.map(profile => profile.product)),
  }
}

// Each is labeled with its first spelling, and they're in alphabetical order.
fn choices(spellings: [Text]) -> List<Choice> {
  var labels = Map<Text, Text>()
  for typed in Set.of(spellings) {
    _ = labels.get_or_insert(spelling.key(typed), unicode.trim(typed))
  }

  labels.map((key, label) => Choice { key, label }).sorted_by(it => it.key[..])
}

pub fn entry(db: State, user: User, id: Str, customer: Customer, today: Date) -> Entry {
  Entry {
    id,
    profile: customer.profile,
    industry_key: spelling.key(customer.profile.industry),
    product_key: spelling.key(customer.profile.product),
    manager_id: customer.manager_id,
    manager: account.name_of(db, customer.manager_id),
    is_mine: access.manages(user, customer),
    is_paused: customer.is_paused,
    workload: workload.of(db, id, customer.profile.limit, today),
  }
}
