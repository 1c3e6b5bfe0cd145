// Which customers to suggest for a deal, and in what order.
import time { Date }
import server/backend { Now, User }
import ../share/quarters
import ./access
import ./book { Entry }
import ./exclusions
import ./free_days
import ./records { Call, Customer, Pitch, Profile }
import ./roster
import ./spelling
import ./state { State }
import ./workload { Usage }

// What a customer has in common with a buyer. The best comes first.
pub type Fit = both | product | industry

// A customer's first free day from the buyer's first day on, and the places in its quarter. They're
// spoken for if the requests that are waiting could fill those.
pub data Opening { day: Date, usage: Usage, is_spoken_for: Bool }

pub data Suggested { entry: Entry, fit: Fit, opening: Opening, has_declined: Bool }

// Why a customer who would fit is spared. They're given the first of these that applies.
pub type Reason = needs_manager | paused | not_free_until(Date) | no_free_day

pub data Spared { key id: Text, name: Text, reason: Reason }

pub data Matches { suggested: List<Suggested>, spared: List<Spared> }

// A refusal says what's wrong with the buyer's days. Those can go wrong while a page is open, and a
// query that failed then would leave its last answer on the screen.
pub type Answer = found(Matches) | refused(Text)

// `first` and `last` are the first and last day that suit the buyer.
export query for_deal(
  user: User,
  db: State,
  now: Now,
  id: Text,
  first: Date,
  last: Date,
) -> Answer {
  claim if db.deals.row(id)?.owner_id == user.id {
    succeeds
      and (result is :found(_))
        == (db.today(now) <= first <= last and quarters.of(last) <= quarters.of(db.today(now)) + 1)
  }

  claim if succeeds and result is :found(matches) {
    db.deals.row(id) is some(deal) and are_matches(matches, db, Wanted {
      deal_id: id,
      pitch: deal.pitch,
      today: db.today(now),
      first,
      last,
    })
  }

  // The buyer is in neither list.
  claim if succeeds and result is :found(matches) {
    db.deals.row(id) is some(deal) and leaves_out(matches, deal.pitch.buyer)
  }

  pitch = access.deal(db, user, id).pitch
  wanted = Wanted { deal_id: id, pitch, today: db.today(now), first, last }
  if refusal_of_days(wanted) is some(refusal) { return :refused(refusal) }
  :found(ranked_matches(db, user, wanted))
}

// What a salesperson wants a reference for, and when.
data Wanted { deal_id: Text, pitch: Pitch, today: Date, first: Date, last: Date }

fn refusal_of_days(wanted: Wanted) -> Text? {
  if wanted.last < wanted.first { return "The last day can't be before the first." }
  if wanted.first < wanted.today { return "The first day has passed. Choose today or later." }
  if quarters.of(wanted.last) > quarters.of(wanted.today) + 1 {
    return "Choose days in this quarter or the next."
  }

  none
}

fn ranked_matches(db: State, user: User, wanted: Wanted) -> Matches {
  claim if db.deals.row(wanted.deal_id)?.owner_id == user.id { succeeds }
  claim if succeeds { are_matches(result, db, wanted) }

  // The two steps tell the prover that neither sort adds or loses anyone.
  var matches = all_matches(db, user, wanted)
  matches.suggested.sort_by(it => spelling.key(it.entry.profile.name))
  matches.spared.sort_by(it => spelling.key(it.name))
  prove are_true_to_the_book(matches, db, wanted) and miss_nobody(matches, db, wanted)

  matches.suggested = best_first(matches.suggested)
  prove are_true_to_the_book(matches, db, wanted) and miss_nobody(matches, db, wanted)

  matches
}

fn all_matches(db: State, user: User, wanted: Wanted) -> Matches {
  claim if db.deals.row(wanted.deal_id)?.owner_id == user.id { succeeds }
  claim if succeeds {
    are_true_to_the_book(result, db, wanted) and miss_nobody(result, db, wanted)
  }

  its_calls = access.calls_for_deal(db, user, wanted.deal_id)
  customers = access.customers(db, user)
  var matches = Matches { suggested: [], spared: [] }
  for done, (id, customer) in customers {
    invariant are_true_to_the_book(matches, db, wanted)
    invariant every i in 0..done {
      if is_candidate(db, customers[i].0, wanted) { is_listed(matches, db, customers[i].0, wanted) }
    }

    match match_for(db, user, wanted, its_calls, id, customer) {
      some(:suggested(one)) => matches.suggested.push(one)
      some(:spared(one)) => matches.spared.push(one)
      none => {}
    }
  }

  matches
}

type Match = suggested(Suggested) | spared(Spared)

// Returns none if the customer belongs in neither list. `its_calls` are the deal's.
fn match_for(
  db: State,
  user: User,
  wanted: Wanted,
  its_calls: [(Text, Call)],
  id: Str,
  customer: Customer,
) -> Match? {
  proved require identical(db.customers.row(id), some(customer))
  proved require are_calls_for(its_calls, db, wanted.deal_id)
  claim (result is not none) == is_candidate(db, id, wanted)
  claim if result is some(:suggested(one)) {
    one.entry.id == id and is_rightly_suggested(one, db, wanted)
  }

  claim if result is some(:spared(one)) { one.id == id and is_rightly_spared(one, db, wanted) }

  fit = try fit_of(customer.profile, wanted.pitch)
  if exclusions.of(id, customer, wanted.pitch, its_calls) is not none { return none }

  if roster.is_disabled(db, customer.manager_id) { return spare(id, customer, :needs_manager) }
  if customer.is_paused { return spare(id, customer, :paused) }

  entry = book.entry(db, user, id, customer, wanted.today)
  opening = opening_of(db, entry, customer, wanted) else return spare(id, customer, :no_free_day)
  if opening.day > wanted.last { return spare(id, customer, :not_free_until(opening.day)) }

  has_declined = its_calls.any(((_, call)) => call.customer_id == id and call.status is :declined)
  :suggested(Suggested { entry, fit, opening, has_declined })
}

fn spare(id: Str, customer: Customer, reason: Reason) -> Match {
  :spared(Spared { id, name: customer.profile.name, reason })
}

fn opening_of(db: State, entry: Entry, customer: Customer, wanted: Wanted) -> Opening? {
  proved require identical(db.customers.row(entry.id), some(customer))
  proved require workload.is_usage(
    entry.workload.this_quarter,
    db.calls,
    entry.id,
    customer.profile.limit,
    quarters.of(wanted.today),
  )
  proved require workload.is_usage(
    entry.workload.next_quarter,
    db.calls,
    entry.id,
    customer.profile.limit,
    quarters.of(wanted.today) + 1,
  )
  claim is_opening(result, db, entry.id, customer.profile.limit, wanted)

  day = try free_days.diary(db, entry.id, customer, wanted.today).first_free(wanted.first)
  load = entry.workload
  usage = if quarters.of(day) == load.this_quarter.quarter {
    load.this_quarter
  } else {
    load.next_quarter
  }

  Opening {
    day,
    usage,
    is_spoken_for: waiting_in(db, entry.id, usage.quarter, wanted.today) >= usage.left,
  }
}

// A request whose day has passed doesn't count.
fn waiting_in(db: State, customer_id: Str, quarter: Int, today: Date) -> Int {
  db.calls
    .all_with_key(it => it.customer, customer_id)
    .values()
    .count(
      call => call.status is :requested and call.day >= today and quarters.of(call.day) == quarter
    )
}

fn fit_of(profile: Profile, pitch: Pitch) -> Fit? {
  has_product = spelling.is_same(profile.product, pitch.product)
  match (has_product, spelling.is_same(profile.industry, pitch.industry)) {
    (true, true) => :both
    (true, false) => :product
    (false, true) => :industry
    (false, false) => none
  }
}

// Those who tie stay in the order that they came in.
fn best_first(suggested: [Suggested]) -> List<Suggested> {
  // Those who are spoken for go last. Then a better fit comes first, and then a longer rest.
  claim every i in 1..result.size { may_come_before(result[i - 1], result[i]) }
  claim is_permutation(result, suggested)

  suggested.sorted_by(it => {
    load = it.entry.workload
    (
      it.opening.is_spoken_for,
      Int(it.fit),
      load.days_rested is not none,
      -(load.days_rested else 0),
      load.waiting,
    )
  })
}

// ## What the matches have to be, in terms of the saved rows

spec fn are_matches(matches: Matches, db: State, wanted: Wanted) -> Bool {
  suggested = matches.suggested
  are_in_order = every i in 1..suggested.size { may_come_before(suggested[i - 1], suggested[i]) }
  are_true_to_the_book(matches, db, wanted) and miss_nobody(matches, db, wanted) and are_in_order
}

spec fn are_true_to_the_book(matches: Matches, db: State, wanted: Wanted) -> Bool {
  (every one in matches.suggested { is_rightly_suggested(one, db, wanted) })
    and every one in matches.spared { is_rightly_spared(one, db, wanted) }
}

spec fn miss_nobody(matches: Matches, db: State, wanted: Wanted) -> Bool {
  every id: Text {
    if is_candidate(db, id, wanted) { is_listed(matches, db, id, wanted) }
  }
}

spec fn is_listed(matches: Matches, db: State, id: Text, wanted: Wanted) -> Bool {
  if can_take_a_call(db, id, wanted) {
    any one in matches.suggested { one.entry.id == id }
  } else {
    any one in matches.spared { one.id == id }
  }
}

spec fn leaves_out(matches: Matches, name: Text) -> Bool {
  (every one in matches.suggested { spelling.key(one.entry.profile.name) != spelling.key(name) })
    and every one in matches.spared { spelling.key(one.name) != spelling.key(name) }
}

// The customer has something in common with the buyer, isn't the buyer, and hasn't been asked about
// this deal.
spec fn is_candidate(db: State, id: Text, wanted: Wanted) -> Bool {
  db.customers.row(id) is some(customer)
    and true_fit(customer.profile, wanted.pitch) is not none
    and spelling.key(customer.profile.name) != spelling.key(wanted.pitch.buyer)
    and every call_id: Text {
      if db.calls.row(call_id) is some(call)
          and call.deal_id == wanted.deal_id
          and call.customer_id == id {
        call.status is :declined | :canceled
      }
    }
}

spec fn can_take_a_call(db: State, id: Text, wanted: Wanted) -> Bool {
  db.customers.row(id) is some(customer)
    and db.roster.row(customer.manager_id)?.is_disabled != true
    and not customer.is_paused
    and any day: Date {
      wanted.first <= day <= wanted.last and free_days.is_free(db, id, day, wanted.today, none)
    }
}

spec fn is_rightly_suggested(one: Suggested, db: State, wanted: Wanted) -> Bool {
  id = one.entry.id
  is_candidate(db, id, wanted)
    and can_take_a_call(db, id, wanted)
    and db.customers.row(id) is some(customer)
    and one.entry.profile == customer.profile
    and one.entry.is_paused == customer.is_paused
    and true_fit(customer.profile, wanted.pitch) == one.fit
    and is_opening(one.opening, db, id, customer.profile.limit, wanted)
    and workload.is_rest(one.entry.workload.days_rested, db.calls, id, wanted.today)
}

spec fn is_rightly_spared(one: Spared, db: State, wanted: Wanted) -> Bool {
  customer = db.customers.row(one.id) else return false
  needs_manager = db.roster.row(customer.manager_id)?.is_disabled == true
  takes_calls = not needs_manager and not customer.is_paused
  is_the_reason = match one.reason {
    :needs_manager => needs_manager
    :paused => customer.is_paused and not needs_manager
    :not_free_until(day) =>
      takes_calls and free_days.is_first_free(day, db, one.id, wanted.first, wanted.today)
    :no_free_day =>
      takes_calls and free_days.is_first_free(none, db, one.id, wanted.first, wanted.today)
  }

  is_candidate(db, one.id, wanted)
    and not can_take_a_call(db, one.id, wanted)
    and one.name == customer.profile.name
    and is_the_reason
}

spec fn is_opening(shown: Opening?, db: State, id: Text, limit: Int, wanted: Wanted) -> Bool {
  free_days.is_first_free(shown?.day, db, id, wanted.first, wanted.today)
    and if shown is some(open) {
      workload.is_usage(open.usage, db.calls, id, limit, quarters.of(open.day))
    }
}

spec fn true_fit(profile: Profile, pitch: Pitch) -> Fit? {
  has_industry = spelling.key(profile.industry) == spelling.key(pitch.industry)
  if spelling.key(profile.product) == spelling.key(pitch.product) {
    if has_industry { :both } else { :product }
  } else {
    if has_industry { :industry } else { none }
  }
}

spec fn are_calls_for(listed: [(Text, Call)], db: State, deal_id: Text) -> Bool {
  (every (id, call) in listed {
    call.deal_id == deal_id and identical(db.calls.row(id), some(call))
  })
    and every id: Text {
      if db.calls.row(id)?.deal_id == deal_id {
        any one in listed { one.0 == id }
      }
    }
}

spec fn may_come_before(first: Suggested, second: Suggested) -> Bool {
  if first.opening.is_spoken_for != second.opening.is_spoken_for {
    return second.opening.is_spoken_for
  }

  if first.fit != second.fit { return first.fit is :both or second.fit is :industry }
  match (first.entry.workload.days_rested, second.entry.workload.days_rested) {
    (none, _) => true
    (some(_), none) => false
    (some(first_days), some(second_days)) => first_days >= second_days
  }
}
