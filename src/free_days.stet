// Which days a customer can take a call on.
import time { Date }
import ../share/days
import ../share/quarters { Quarter }
import ./places
import ./records { Away, Customer }
import ./state { State }

// All that decides whether a day is free for one customer. `booked` has their calls' days.
pub type Diary {
  today: Date,
  left_this_quarter: Int,
  left_next_quarter: Int,
  away: List<Away>,
  gap: Int,
  booked: List<Date>,
}

// `moving` is the id of a call of theirs that's being moved, which is left out.
pub fn diary(
  db: State,
  customer_id: Str,
  customer: Customer,
  today: Date,
  moving: Str? = none,
) -> Diary {
  proved require identical(db.customers.row(customer_id), some(customer))
  claim every day: Date {
    (result.obstacle(day) is none) == is_free(db, customer_id, day, today, moving)
  }

  (limit, quarter) = (customer.profile.limit, quarters.of(today))
  Diary {
    today,
    left_this_quarter: limit - taken_by_others(db, customer_id, quarter, moving),
    left_next_quarter: limit - taken_by_others(db, customer_id, quarter + 1, moving),
    away: periods_of(db, customer_id),
    gap: customer.gap,
    booked: booked_days(db, customer_id, moving),
  }
}

fn periods_of(db: State, customer_id: Str) -> List<Away> {
  claim every period in result {
    period.customer_id == customer_id and any id: Text { db.away.row(id) == period }
  }

  claim every id: Text {
    if db.away.row(id) is some(period) and period.customer_id == customer_id { result.has(period) }
  }

  db.away.all_with_key(it => it.customer, customer_id).values()
}

// The days of the customer's approved and completed calls, but for the one with the id `except`.
pub fn booked_days(db: State, customer_id: Str, except: Str?) -> List<Date> {
  claim every day in result {
    any id: Text { other_day(db, id, customer_id, except) == day }
  }

  claim every id: Text {
    if other_day(db, id, customer_id, except) is some(day) { result.has(day) }
  }

  booked = db.calls.all_with_key(it => it.booked, customer_id).to_list()
  booked.filter(((id, _)) => except != id).map(((_, call)) => call.day)
}

fn taken_by_others(db: State, customer_id: Str, quarter: Quarter, moving: Str?) -> Int {
  has_a_place = moving is some(id)
    and db.calls.get(id) is some(call)
    and call.place() == (Text(customer_id), quarter)
  places.taken(db.calls, customer_id, quarter) - Int(has_a_place)
}

pub type Obstacle = passed | too_far | full | away | too_near

// Returns the first reason why the day isn't free, or none if it is.
pub fn Diary.obstacle(self, day: Date) -> Obstacle? {
  // A call that could be booked in the past could use a place that was left from an old quarter.
  if day < @today { return :passed }
  quarters_ahead = quarters.of(day) - quarters.of(@today)
  if quarters_ahead > 1 { return :too_far }
  left = if quarters_ahead == 0 { @left_this_quarter } else { @left_next_quarter }
  if left <= 0 { return :full }
  if @away.any(period => period.first <= day <= period.last) { return :away }
  if @booked.any(other => days.apart(day, other) < @gap) { return :too_near }
  none
}

// The first free day that's `from` or later.
pub fn Diary.first_free(self, from: Date) -> Date? {
  claim if result is some(first) { first >= from and @obstacle(first) is none }
  claim every day: Date {
    if day >= from and @obstacle(day) is none { result is some(first) and first <= day }
  }

  from.through(days.last_bookable(@today)).first_where(day => @obstacle(day) is none)
}

// Every free day, in order.
pub fn Diary.all_free(self) -> List<Date> {
  claim every day: Date { result.has(day) == (@obstacle(day) is none) }

  @today.through(days.last_bookable(@today)).filter(day => @obstacle(day) is none)
}

// ## What a free day is, in terms of the saved rows

pub spec fn is_free(db: State, customer_id: Text, day: Date, today: Date, moving: Str?) -> Bool {
  customer = db.customers.row(customer_id) else return false
  is_at_work = every id: Text {
    if db.away.row(id) is some(period) and period.customer_id == customer_id {
      day < period.first or day > period.last
    }
  }

  is_rested = every id: Text {
    if other_day(db, id, customer_id, moving) is some(other) {
      Int(other.day_number()) + customer.gap <= day.day_number()
        or Int(day.day_number()) + customer.gap <= other.day_number()
    }
  }

  left = places.left(db.calls, customer_id, customer.profile.limit, quarters.of(day))
  brings_its_place = moving is some(id)
    and db.calls.row(id) is some(call)
    and call.place() == (customer_id, quarters.of(day))
  day >= today
    and quarters.of(day) <= quarters.of(today) + 1
    and left + Int(brings_its_place) > 0
    and is_at_work
    and is_rested
}

// This is none unless the call is approved or completed, is with that customer and isn't `except`.
spec fn other_day(db: State, id: Text, customer_id: Text, except: Str?) -> Date? {
  call = try db.calls.row(id)
  is_theirs = call.customer_id == customer_id and call.status is :approved | :completed
  if is_theirs and except != id { call.day } else { none }
}

// Whether `found` is the first free day that's `from` or later. It's none if there isn't one.
pub spec fn is_first_free(
  found: Date?,
  db: State,
  customer_id: Text,
  from: Date,
  today: Date,
) -> Bool {
  is_none_earlier = every day: Date {
    if day >= from and is_free(db, customer_id, day, today, none) {
      found is some(first) and first <= day
    }
  }

  is_none_earlier
    and if found is some(first) {
      first >= from and is_free(db, customer_id, first, today, none)
    }
}
