// The rules that `State.rules` holds every change to. Each compares the State before a change with
// the State after it. They share no test of who may do what with access.stet, so that one slip
// can't get past both.
import time { Date }
import server/members { Member, Members }
import ./places
import ./records { Away, Call, Colleague, Status }
import ./roles
import ./spelling
import ./state { AwayPeriods, Calls, State }

// The person who made the change.
pub data Author { id: Text, rank: Int }

fn Author.manages(self, db: State, customer_id: Str) -> Bool {
  db.customers.get(customer_id) is some(customer) and customer.manager_id == @id
}

fn Author.owns(self, db: State, deal_id: Str) -> Bool {
  db.deals.get(deal_id) is some(deal) and deal.owner_id == @id
}

// ## The company and its people

pub fn admin_sets_zone(before: State, after: State, by: Author) -> Bool {
  after.time_zone == before.time_zone or roles.is_admin(by.rank)
}

// The server withdraws some invitations as it starts, when nobody is signed in. Only a change like
// that may remove a name along with its account.
pub fn own_name(before: State, after: State, members: Members, by: Author) -> Bool {
  roles.is_admin(by.rank) or after.names.all_changes(before.names, (id, _, now) => {
    id == by.id or (by.id == "" and now is none and members.get(id) is none)
  })
}

// Only an admin can invite, disable or demote anyone, so other people's changes skip the walk.
pub fn inviters_are_admins(after: State, members: Members, by: Author) -> Bool {
  not roles.is_admin(by.rank)
    or after.inviters.all()
      .values()
      .all(
        id => members.get(id) is some(sender)
          and roles.is_admin(sender.role)
          and not sender.disabled
      )
}

// An admin may change an account and leave its row alone, so every account is checked then.
pub fn roster_is_true(before: State, after: State, members: Members, by: Author) -> Bool {
  wrote_the_truth = after.roster.all_changes(before.roster, (id, _, row) => {
    row is none or (members.get(id) is some(member) and is_copy(row, member))
  })

  if not roles.is_admin(by.rank) { return wrote_the_truth }
  wrote_the_truth and members.list().items.all(it => is_copy(after.roster.get(it.id), it))
}

fn is_copy(row: Colleague?, member: Member) -> Bool {
  row?.email == member.name and row?.is_disabled == member.disabled
}

// ## Customers

// An admin may change who manages a customer, and nothing else about them.
pub fn own_customers(before: State, after: State, by: Author) -> Bool {
  after.customers.all_changes(before.customers, (_, was, now) => match (was, now) {
    (none, some(added)) => added.manager_id == by.id and roles.may_have_customers(by.rank)
    (some(saved), some(edited)) => (saved.manager_id == by.id and edited.manager_id == by.id)
      or (roles.is_admin(by.rank)
        and edited.profile == saved.profile
        and edited.is_paused == saved.is_paused
        and edited.gap == saved.gap)
    (some(removed), none) => removed.manager_id == by.id
    (none, none) => true
  })
}

pub fn own_contacts(before: State, after: State, by: Author) -> Bool {
  after.contacts.all_changes(before.contacts, (id, _, _) => {
    if before.customers.has(id) { by.manages(before, id) } else { by.manages(after, id) }
  })
}

// Otherwise a salesperson's call could be approved, and leave them with nobody to get in touch
// with.
pub fn contacts_go_with_customers(before: State, after: State) -> Bool {
  come_and_go = after.customers.all_changes(before.customers, (id, was, now) => {
    (was is not none and now is not none) or after.contacts.has(id) == (now is not none)
  })

  come_and_go and after.contacts.all_changes(before.contacts, (id, _, now) => {
    if after.customers.has(id) { now?.owner == id } else { now is none }
  })
}

pub fn new_names_are_free(before: State, after: State) -> Bool {
  after.customers.all_new_values(
    before.customers,
    customer => customer.profile.name,
    name => after.customers.count_by(it => it.name, spelling.key(name)) == 1,
  )
}

// ## Deals

// An admin may record how a deal ended, as when its salesperson has left.
pub fn own_deals(before: State, after: State, by: Author) -> Bool {
  after.deals.all_changes(before.deals, (_, was, now) => match (was, now) {
    (some(deal), none) | (none, some(deal)) => deal.owner_id == by.id
    (some(saved), some(edited)) => edited.owner_id == saved.owner_id
      and (saved.owner_id == by.id or (roles.is_admin(by.rank) and edited.pitch == saved.pitch))
    (none, none) => true
  })
}

// Otherwise a salesperson could turn an approved call into one that the manager never approved.
pub fn approved_buyers_stay(before: State, after: State) -> Bool {
  after.deals.all_changes(before.deals, (id, was, now) => {
    (some(saved), some(edited)) = (was, now) else return true
    edited.pitch.buyer == saved.pitch.buyer
      or after.calls
        .all_with_key(it => it.deal, id)
        .to_list()
        .all(((_, call)) => call.status is not :approved | :completed)
  })
}

// ## Calls

pub fn calls_in_order(before: State, after: State, by: Author) -> Bool {
  after.calls.all_changes(before.calls, (_, was, now) => match (was, now) {
    (none, some(added)) => added.status is :requested and by.owns(before, added.deal_id)
    (some(saved), some(edited)) => edited.deal_id == saved.deal_id
      and edited.customer_id == saved.customer_id
      and is_step(
        saved.status,
        edited.status,
        by.manages(before, saved.customer_id),
        by.owns(before, saved.deal_id) or by.is_closing_deal_of(after, edited),
      )
    (_, none) => false
  })
}

// An admin who closes someone's deal cancels its calls, as its salesperson would.
fn Author.is_closing_deal_of(self, after: State, call: Call) -> Bool {
  roles.is_admin(@rank)
    and call.status is :canceled
    and after.deals.get(call.deal_id)?.stage != :open
}

table is_step(from: Status, to: Status, is_manager: Bool, is_salesperson: Bool) -> Bool {
  :requested              | :approved or :declined | true | _    => true
  :approved               | :approved              | true | _    => true
  :approved               | :completed             | true | _    => true
  :approved               | :completed             | _    | true => true
  :requested or :approved | :canceled              | true | _    => true
  :requested or :approved | :canceled              | _    | true => true
  _                       | _                      | _    | _    => false
}

// Whatever the steps allow, a customer is never committed to a day unless their manager does it.
pub fn booked_by_manager(before: State, after: State, by: Author) -> Bool {
  after.calls.all_new_values(
    before.calls,
    call => (call.status is :approved | :completed, call.customer_id, call.day),
    ((is_booked, customer_id, _)) => not is_booked or by.manages(before, customer_id),
  )
}

// A call whose day has come may have been held. If anyone else could free its place, by whatever
// step, the customer could be called more often than their limit.
pub fn used_places_stay(before: State, after: State, by: Author, at: Moment) -> Bool {
  after.calls.all_changes(before.calls, (_, was, now) => {
    saved = was else return true
    saved.status is not :approved | :completed
      or (now is some(edited) and edited.status is :approved | :completed)
      or by.manages(before, saved.customer_id)
      or saved.day > before.today(at)
  })
}

pub fn calls_keep_their_parties(before: State, after: State) -> Bool {
  keeps_customers = after.customers.all_changes(before.customers, (id, _, now) => {
    now is not none or after.calls.count_by(it => it.customer, id) == 0
  })

  keeps_deals = after.deals.all_changes(before.deals, (id, _, now) => {
    now is not none or after.calls.count_by(it => it.deal, id) == 0
  })

  keeps_customers and keeps_deals
}

// ## Who is asked

// Calls that were approved before the pause stand.
pub fn paused_are_spared(before: State, after: State) -> Bool {
  after.calls.all_new_values(
    before.calls,
    call => (call.status, call.customer_id),
    ((status, customer_id)) => status is not :requested | :approved
      or before.customers.get(customer_id)?.is_paused == false,
  )
}

// Requests that were waiting before the manager was disabled stay.
pub fn requests_can_be_answered(before: State, after: State, members: Members) -> Bool {
  after.calls.all_changes(before.calls, (_, was, now) => {
    (none, some(added)) = (was, now) else return true
    customer = after.customers.get(added.customer_id) else return false
    members.get(customer.manager_id)?.disabled != true
  })
}

// A call stays if the names come to match later.
pub fn buyer_is_not_asked(before: State, after: State) -> Bool {
  after.calls.all_changes(before.calls, (_, was, now) => {
    (none, some(added)) = (was, now) else return true
    customer = after.customers.get(added.customer_id) else return false
    deal = after.deals.get(added.deal_id) else return false
    spelling.key(customer.profile.name) != spelling.key(deal.pitch.buyer)
  })
}

// ## Limits

// A limit could be broken by booking a call, by lowering the limit, or by going back to a quarter
// that had a higher one. So each of those has a rule.
pub fn booked_within_limit(before: State, after: State) -> Bool {
  after.calls.all_new_values(
    before.calls,
    call => call.place(),
    place => {
      (customer_id, quarter) = place else return true
      customer = after.customers.get(customer_id) else return false
      places.taken(after.calls, customer_id, quarter) <= customer.profile.limit
    },
  )
}

pub fn limit_covers_bookings(before: State, after: State, at: Moment) -> Bool {
  after.customers.all_changes(before.customers, (id, was, now) => {
    (some(saved), some(edited)) = (was, now) else return true
    limit = edited.profile.limit
    limit >= saved.profile.limit
      or places.quarter_over(after.calls, id, limit, from: before.this_quarter(at)) is none
  })
}

pub fn reopened_within_limit(before: State, after: State, at: Moment) -> Bool {
  if after.time_zone == before.time_zone { return true }
  quarter = after.this_quarter(at)
  quarter >= before.this_quarter(at)
    or after.customers.all()
      .to_list()
      .all(
        ((id, it)) => places.quarter_over(after.calls, id, it.profile.limit, from: quarter) is none
      )
}

// Otherwise a quarter that has ended could be filled up to a limit that was raised since.
pub fn booked_ahead(before: State, after: State, at: Moment) -> Bool {
  after.calls.all_new_values(
    before.calls,
    call => (call.status is :approved | :completed, call.day),
    ((is_booked, day)) => not is_booked or day >= after.today(at),
  )
}

// ## Time off

pub fn own_away(before: State, after: State, by: Author) -> Bool {
  after.away.all_changes(before.away, (_, was, now) => match (was, now) {
    (some(period), none) | (none, some(period)) => by.manages(before, period.customer_id)
    (some(_), some(_)) => false
    (none, none) => true
  })
}

// Only what's added is tested, since a change of zone can bring back a call that clashes.
pub fn time_off_spares_calls(before: State, after: State, at: Moment) -> Bool {
  gaps_fit = after.customers.all_changes(before.customers, (id, was, now) => {
    (some(saved), some(edited)) = (was, now) else return true
    edited.gap <= saved.gap or gap_fits(after.calls, id, edited.gap, after.today(at))
  })

  gaps_fit and after.away.all_changes(before.away, (_, _, now) => {
    period = now else return true
    today = after.today(at)
    after.calls
      .all_with_key(it => it.booked, period.customer_id)
      .values()
      .all(call => call.status is not :approved or call.day < today or is_outside(period, call))
  })
}

fn gap_fits(saved: Calls, customer_id: Str, gap: Int, today: Date) -> Bool {
  claim result == every id: Text, other_id: Text {
    if saved.row(id) is some(call)
        and saved.row(other_id) is some(other)
        and id != other_id
        and call.customer_id == customer_id
        and other.customer_id == customer_id
        and call.status is :approved
        and other.status is :approved | :completed
        and call.day >= today {
      are_apart(call, other, gap)
    }
  }

  booked = saved.all_with_key(it => it.booked, customer_id).to_list()
  prove every (id, call) in booked {
    identical(saved.row(id), some(call)) and call.customer_id == customer_id and call.is_booked()
  }

  booked.all(
    ((id, call)) => call.status is not :approved
      or call.day < today
      or booked.all(((other_id, other)) => other_id == id or are_apart(call, other, gap))
  )
}

// A call that keeps its day, as when it's completed, isn't tested again.
pub fn booked_around_time_off(before: State, after: State) -> Bool {
  after.calls.all_changes(before.calls, (id, was, now) => {
    call = now else return true
    if call.status is not :approved | :completed { return true }
    if was is some(saved) and saved.status is :approved | :completed and saved.day == call.day {
      return true
    }

    customer = after.customers.get(call.customer_id) else return false
    misses_periods(after.away, call) and keeps_gap(after.calls, id, call, customer.gap)
  })
}

fn misses_periods(away: AwayPeriods, call: Call) -> Bool {
  claim result == every id: Text {
    if away.row(id) is some(period) and period.customer_id == call.customer_id {
      is_outside(period, call)
    }
  }

  away.all_with_key(it => it.customer, call.customer_id).values().all(it => is_outside(it, call))
}

fn keeps_gap(saved: Calls, id: Str, call: Call, gap: Int) -> Bool {
  claim result == every other_id: Text {
    if saved.row(other_id) is some(other)
        and other_id != id
        and other.customer_id == call.customer_id
        and other.status is :approved | :completed {
      are_apart(call, other, gap)
    }
  }

  booked = saved.all_with_key(it => it.booked, call.customer_id).to_list()
  booked.all(((other_id, other)) => other_id == id or are_apart(call, other, gap))
}

fn is_outside(period: Away, call: Call) -> Bool {
  call.day < period.first or call.day > period.last
}

fn are_apart(one: Call, other: Call, gap: Int) -> Bool {
  days_later = Int(other.day.day_number()) - one.day.day_number()
  days_later >= gap or -days_later >= gap
}

// ## Thanks

pub fn thanks_are_earned(before: State, after: State, by: Author) -> Bool {
  after.thanks.all_changes(before.thanks, (call_id, was, now) => {
    call = before.calls.get(call_id) else return false
    was is none
      and now?.by_id == by.id
      and call.status is :completed
      and before.deals.get(call.deal_id)?.stage == :won
      and by.manages(before, call.customer_id)
  })
}
