// How much has been asked of a customer: the places that they have left, and how long they've
// rested.
import time { Date }
import ../share/quarters { Quarter }
import ./places
import ./records { Call }
import ./state { Calls, State }

pub data Usage { quarter: Quarter, limit: Int, completed: Int, approved: Int, left: Int }

// `days_rested` is none if they've never had a call booked, and negative if one is still to come.
pub data Workload { this_quarter: Usage, next_quarter: Usage, days_rested: Int?, waiting: Int }

// Everyone may see this, since it names no deal.
pub fn of(db: State, customer_id: Str, limit: Int, today: Date) -> Workload {
  claim is_usage(result.this_quarter, db.calls, customer_id, limit, quarters.of(today))
  claim is_usage(result.next_quarter, db.calls, customer_id, limit, quarters.of(today) + 1)
  claim is_rest(result.days_rested, db.calls, customer_id, today)

  calls = db.calls.all_with_key(it => it.customer, customer_id).values()
  prove every call in calls {
    call.customer_id == customer_id and any id: Text { identical(db.calls.row(id), some(call)) }
  }

  (current, next) = (quarters.of(today), quarters.of(today) + 1)
  Workload {
    this_quarter: usage(calls, limit, current, places.taken(db.calls, customer_id, current)),
    next_quarter: usage(calls, limit, next, places.taken(db.calls, customer_id, next)),
    days_rested: days_rested(calls, today),
    waiting: calls.count(call => call.status is :requested),
  }
}

// `taken` is the count that an approval goes by, so the places that are shown can't differ from it.
fn usage(calls: [Call], limit: Int, quarter: Quarter, taken: Int) -> Usage {
  completed = calls.count(call => call.status is :completed and quarters.of(call.day) == quarter)
  Usage { quarter, limit, completed, approved: taken - completed, left: limit - taken }
}

fn days_rested(calls: [Call], today: Date) -> Int? {
  claim result is none or any call in calls {
    call.is_booked() and result == Int(today.day_number()) - call.day.day_number()
  }

  latest = try calls.filter(call => call.is_booked()).map(call => call.day.day_number()).max()
  Int(today.day_number()) - latest
}

pub spec fn is_usage(
  shown: Usage,
  saved: Calls,
  customer_id: Text,
  limit: Int,
  quarter: Quarter,
) -> Bool {
  shown.quarter == quarter
    and shown.limit == limit
    and shown.left == places.left(saved, customer_id, limit, shown.quarter)
}

// Whether `days` have passed since the customer's latest approved or completed call.
pub spec fn is_rest(days: Int?, saved: Calls, customer_id: Text, today: Date) -> Bool {
  is_none_later = every id: Text {
    if days_since(saved.row(id), customer_id, today) is some(since) {
      days is some(rest) and rest <= since
    }
  }

  is_none_later
    and (days is none or any id: Text { days_since(saved.row(id), customer_id, today) == days })
}

// This is none unless the row is an approved or completed call with that customer.
spec fn days_since(row: Call?, customer_id: Text, today: Date) -> Int? {
  call = try row
  if call.customer_id != customer_id or call.status is not :approved | :completed { return none }
  Int(today.day_number()) - call.day.day_number()
}
