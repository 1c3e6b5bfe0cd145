// What the server saves, and the rules that every change has to keep. Rows are held in memory, and
// each change is synced to a log on disk before the reply is sent.
import time { Date }
import tzdata
import unicode
import server/members
import server/private_rows { Private }
import server/saved_state
import server/store
import ./records { Contact, Customer, Deal, Name }
import ./roles { Role }
import ./rules

pub type State {
  pub time_zone: Text = "UTC",

  // By user id. Show these to others, and not email addresses.
  pub names: store.Table<Text, Name> = store.Table(),
  pub customers: store.Table<Text, Customer, store.InMemory, CustomerIndexes> = store.Table(),

  // The key and the owner are both the customer's id. Only `access.contact` can look inside one.
  pub contacts: store.Table<Text, Private<Contact>> = store.Table(),
  pub deals: store.Table<Text, Deal, store.InMemory, DealIndexes> = store.Table(),
}

pub State is store.Tables

// The date where the company is.
pub fn State.today(self, now: Moment) -> Date { date_in(@time_zone, now) }

fn date_in(time_zone: Str, now: Moment) -> Date {
  tzdata.load(time_zone)?.to_local(now).date else panic("only a known time zone is saved")
}

pub data CustomerIndexes { name: store.Index<Text>, manager: store.Index<Text> }

pub CustomerIndexes is store.Indexes<Text, Customer> {
  fn add_keys(edit self, _id: Text, customer: Customer) {
    @name.add_unique(unicode.name_key(customer.profile.name))
    @manager.add(customer.manager_id)
  }
}

pub data DealIndexes { owner: store.Index<Text> }

pub DealIndexes is store.Indexes<Text, Deal> {
  fn add_keys(edit self, _id: Text, deal: Deal) { @owner.add(deal.owner_id) }
}

pub const database = saved_state.Database<State>.new()

// Users sign in with an email address that they've shown is theirs. Their session is in a cookie.
pub const store_options: saved_state.Options = saved_state.Options {
  members: members.Options {
    token_transport: :cookie,
    names: :confirmed_emails,
    // This lets an admin who leaves be disabled by another.
    top_role: Role.admin.rank(),
  },
}

pub State is saved_state.Stored {
  keeps_members = true
  keeps_jobs = true
  staff_role = Role.admin.rank()  // The lowest rank for an export that takes `Staff`.

  // This runs after every change, and if a rule is broken, nothing is saved. Each `proved require`
  // also has `stet prove` show that no mutation can break that rule.
  fn rules(before: State, after: State, edit tx: saved_state.Tx) {
    // A new table won't compile until it's listed here, which is the time to give it a rule.
    State { time_zone, names: _, customers: _, contacts: _, deals: _ } = after
    by = rules.Author { id: tx.user_id, rank: tx.role }

    tx.guard_rule(
      "only an admin sets the time zone",
      time_zone == before.time_zone or roles.is_admin(by.rank),
    )
    tx.guard_rule("only an admin sets someone else's name", rules.own_name(before, after, by))

    kept_customers = tx.keeps_rule(
      "only its account manager changes a customer",
      rules.own_customers(before, after, by) and rules.own_contacts(before, after, by),
    )
    proved require kept_customers

    kept_deals =
      tx.keeps_rule("only its salesperson changes a deal", rules.own_deals(before, after, by))
    proved require kept_deals
  }
}
