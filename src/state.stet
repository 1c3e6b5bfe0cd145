// What the server saves, and the rules that every change has to keep. Rows are held in memory, and
// each change is synced to a log on disk before the reply is sent.
import time { Date }
import tzdata
import server/members
import server/private_rows { Private }
import server/saved_state
import server/store
import ../share/quarters { Quarter }
import ./disturbance
import ./overbooking
import ./records { Away, Call, Colleague, Contact, Customer, Deal, Name, ThankYou }
import ./roles { Role }
import ./rules
import ./spelling

pub type State {
  pub time_zone: Text = "UTC",

  // By user id. Show these to others, and not email addresses, except that a call has its
  // salesperson's too.
  pub names: store.Table<Text, Name> = store.Table(),
  pub roster: store.Table<Text, Colleague> = store.Table(),  // by user id

  // The id of the admin who last sent each open invitation, by the invitee's id. One that an
  // earlier release sent has no row.
  pub inviters: store.Table<Text, Text> = store.Table(),
  pub customers: store.Table<Text, Customer, store.InMemory, CustomerIndexes> = store.Table(),
  pub away: AwayPeriods = store.Table(),

  // The key and the owner are both the customer's id. Only `access.contact` can look inside one.
  pub contacts: store.Table<Text, Private<Contact>> = store.Table(),
  pub deals: store.Table<Text, Deal, store.InMemory, DealIndexes> = store.Table(),
  pub calls: Calls = store.Table(),
  pub thanks: store.Table<Text, ThankYou> = store.Table(),  // by call id
}

pub State is store.Tables

pub fn State.customer_of(self, call: Call) -> Customer {
  @customers.get(call.customer_id) else panic("a customer that has calls isn't removed")
}

pub fn State.deal_of(self, call: Call) -> Deal {
  @deals.get(call.deal_id) else panic("a deal that has calls isn't removed")
}

pub spec fn State.has_contact(self, customer_id: Text) -> Bool {
  @contacts.row(customer_id)?.owner == customer_id
}

// The date where the company is.
pub fn State.today(self, now: Moment) -> Date { date_in(@time_zone, now) }
pub fn State.this_quarter(self, now: Moment) -> Quarter { quarter_in(@time_zone, now) }

pub fn quarter_in(time_zone: Str, now: Moment) -> Quarter { quarters.of(date_in(time_zone, now)) }

fn date_in(time_zone: Str, now: Moment) -> Date {
  tzdata.load(time_zone)?.to_local(now).date else panic("only a known time zone is saved")
}

pub data CustomerIndexes { name: store.Index<Text>, manager: store.Index<Text> }

pub CustomerIndexes is store.Indexes<Text, Customer> {
  fn add_keys(edit self, _id: Text, customer: Customer) {
    // With `add_unique`, a book that already had two names with one key wouldn't open.
    @name.add(spelling.key(customer.profile.name))
    @manager.add(customer.manager_id)
  }
}

pub type AwayPeriods = store.Table<Text, Away, store.InMemory, AwayIndexes>

pub data AwayIndexes { customer: store.Index<Text> }

pub AwayIndexes is store.Indexes<Text, Away> {
  fn add_keys(edit self, _id: Text, away: Away) { @customer.add(away.customer_id) }
}

pub data DealIndexes { owner: store.Index<Text> }

pub DealIndexes is store.Indexes<Text, Deal> {
  fn add_keys(edit self, _id: Text, deal: Deal) { @owner.add(deal.owner_id) }
}

pub type Calls = store.Table<Text, Call, store.InMemory, CallIndexes>

pub data CallIndexes {
  customer: store.Index<Text>,
  deal: store.Index<Text>,
  place: store.Index<(Text, Quarter)>,
  booked: store.Index<Text>,  // by customer, since their requests aren't capped and these are
}

pub CallIndexes is store.Indexes<Text, Call> {
  fn add_keys(edit self, _id: Text, call: Call) {
    @customer.add(call.customer_id)
    @deal.add(call.deal_id)
    if call.place() is some(place) { @place.add(place) }
    if call.is_booked() { @booked.add(call.customer_id) }
  }
}

pub const database = saved_state.Database<State>.new()

// Users sign in with an email address that they've shown is theirs. Their session is in a cookie.
pub const store_options: saved_state.Options = saved_state.Options {
  members: members.Options {
    token_transport: :cookie,
    names: :confirmed_emails,
    // This lets an admin who leaves be disabled by another.
    top_role: Role.admin.rank(),
  },
}

pub State is saved_state.Stored {
  keeps_members = true
  keeps_jobs = true
  staff_role = Role.admin.rank()  // The lowest rank for an export that takes `Staff`.

  // This runs after every change, and if a rule is broken, nothing is saved. A `guard_rule` is only
  // checked then. A `keeps_rule` also has `stet prove` show that no change can break it, by the
  // `proved require` that follows. rules.stet has their code, under the same headings.
  fn rules(before: State, after: State, edit tx: saved_state.Tx) {
    // A new table won't compile until it's listed here, which is the time to give it a rule.
    State {
      time_zone: _,
      names: _,
      roster: _,
      inviters: _,
      customers: _,
      away: _,
      contacts: _,
      deals: _,
      calls: _,
      thanks: _,
    } = after

    by = rules.Author { id: tx.user_id, rank: tx.role }

    // ## The company and its people

    admin_sets_zone =
      tx.keeps_rule("only an admin sets the time zone", rules.admin_sets_zone(before, after, by))
    proved require admin_sets_zone

    tx.guard_rule(
      "only an admin sets someone else's name",
      rules.own_name(before, after, tx.members, by),
    )

    tx.guard_rule(
      "an open invitation is from an admin who can sign in",
      rules.inviters_are_admins(after, tx.members, by),
    )

    tx.guard_rule(
      "the roster agrees with the accounts",
      rules.roster_is_true(before, after, tx.members, by),
    )

    // ## Customers

    own_customers_and_contacts = tx.keeps_rule(
      "only its account manager changes a customer",
      rules.own_customers(before, after, by) and rules.own_contacts(before, after, by),
    )
    proved require own_customers_and_contacts

    contacts_go_with_customers = tx.keeps_rule(
      "a contact is kept for just as long as its customer",
      rules.contacts_go_with_customers(before, after),
    )
    proved require contacts_go_with_customers

    tx.guard_rule("no customer is given another's name", rules.new_names_are_free(before, after))

    // ## Deals

    own_deals =
      tx.keeps_rule("only its salesperson changes a deal", rules.own_deals(before, after, by))
    proved require own_deals

    approved_buyers_stay =
      tx.keeps_rule("an approved call keeps its buyer", rules.approved_buyers_stay(before, after))
    proved require approved_buyers_stay

    // ## Calls

    calls_in_order = tx.keeps_rule(
      "a call goes by steps, each taken by the right person",
      rules.calls_in_order(before, after, by),
    )
    proved require calls_in_order

    booked_by_manager = tx.keeps_rule(
      "only a customer's account manager approves a call",
      rules.booked_by_manager(before, after, by),
    )
    proved require booked_by_manager

    used_places_stay = tx.keeps_rule(
      "only the account manager frees the place of a call whose day has come",
      rules.used_places_stay(before, after, by, tx.now),
    )
    proved require used_places_stay

    calls_keep_their_parties = tx.keeps_rule(
      "a customer or a deal that has calls isn't removed",
      rules.calls_keep_their_parties(before, after),
    )
    proved require calls_keep_their_parties

    // ## Who is asked

    paused_are_spared = tx.keeps_rule(
      "a paused customer is neither asked nor booked",
      rules.paused_are_spared(before, after),
    )
    proved require paused_are_spared

    requests_can_be_answered = tx.keeps_rule(
      "no call is requested with a customer whose manager is disabled",
      rules.requests_can_be_answered(before, after, tx.members),
    )
    proved require requests_can_be_answered

    buyer_is_not_asked = tx.keeps_rule(
      "no call is requested with a customer who has the name of its deal's buyer",
      rules.buyer_is_not_asked(before, after),
    )
    proved require buyer_is_not_asked

    // ## Limits

    booked_within_limit =
      tx.keeps_rule("no call is booked past a limit", rules.booked_within_limit(before, after))
    proved require booked_within_limit

    limit_covers_bookings = tx.keeps_rule(
      "no limit is lowered below what's booked",
      rules.limit_covers_bookings(before, after, tx.now),
    )
    proved require limit_covers_bookings

    reopened_within_limit = tx.keeps_rule(
      "no quarter is brought back in which a customer is over their limit",
      rules.reopened_within_limit(before, after, tx.now),
    )
    proved require reopened_within_limit

    booked_ahead = tx.keeps_rule(
      "no call is booked for a day that has passed",
      rules.booked_ahead(before, after, tx.now),
    )
    proved require booked_ahead

    // ## Time off

    own_away = tx.keeps_rule(
      "only its account manager changes when a customer is away",
      rules.own_away(before, after, by),
    )
    proved require own_away

    time_off_spares_calls = tx.keeps_rule(
      "no time off is added that clashes with a call that's still to come",
      rules.time_off_spares_calls(before, after, tx.now),
    )
    proved require time_off_spares_calls

    booked_around_time_off = tx.keeps_rule(
      "no call is booked while its customer is away, or within their gap of another",
      rules.booked_around_time_off(before, after),
    )
    proved require booked_around_time_off

    // ## Thanks

    thanks_are_earned = tx.keeps_rule(
      "a manager thanks a customer once for each win",
      rules.thanks_are_earned(before, after, by),
    )
    proved require thanks_are_earned

    // ## What the rules about limits and time off are for

    // These two never run, and are proved in case those rules leave a way open. The `if` leaves out
    // the tests that break a rule on purpose. package.stet lets no real change skip its proof.
    if not tx.skips_proof {
      proved require overbooking.keeps_limits(before, after, tx.now)
      proved require disturbance.disturbs_nobody(before, after, tx.now)
    }
  }
}
