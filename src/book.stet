// The book of customers, as everyone in the company reads it.
import server/backend { User }
import ./access
import ./account
import ./records { Customer, Profile }
import ./state { State }

pub data Entry { key id: Text, profile: Profile, manager: Text, is_mine: Bool, is_paused: Bool }

export query list(user: User, db: State) -> List<Entry> {
  access.customers(db, user).map(((id, customer)) => entry(db, user, id, customer))
}

pub fn entry(db: State, user: User, id: Str, customer: Customer) -> Entry {
  Entry {
    id,
    profile: customer.profile,
    manager: account.name_of(db, customer.manager_id),
    is_mine: access.manages(user, customer),
    is_paused: customer.is_paused,
  }
}
