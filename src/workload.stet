// How much has been asked of a customer: the places that they have left, and how long they've
// rested.
import time { Date }
import ../share/quarters { Quarter }
import ./records { Call }
import ./state { State }

pub data Usage { quarter: Quarter, limit: Int, completed: Int, approved: Int, left: Int }

// `days_rested` is none if they've never had a call booked, and negative if one is still to come.
pub data Workload { this_quarter: Usage, next_quarter: Usage, days_rested: Int?, waiting: Int }

// Everyone may see this, since it names no deal.
pub fn of(db: State, customer_id: Str, limit: Int, today: Date) -> Workload {
  calls = db.calls.all_with_key(it => it.customer, customer_id).values()
  Workload {
    this_quarter: usage(calls, limit, quarters.of(today)),
    next_quarter: usage(calls, limit, quarters.of(today) + 1),
    days_rested: days_rested(calls, today),
    waiting: calls.count(call => call.status is :requested),
  }
}

fn usage(calls: [Call], limit: Int, quarter: Quarter) -> Usage {
  completed = calls.count(call => call.status is :completed and quarters.of(call.day) == quarter)
  approved = calls.count(call => call.status is :approved and quarters.of(call.day) == quarter)
  Usage { quarter, limit, completed, approved, left: limit - completed - approved }
}

fn days_rested(calls: [Call], today: Date) -> Int? {
  latest = try calls.filter(call => call.is_booked()).map(call => call.day).max()
  Int(today.day_number()) - latest.day_number()
}
