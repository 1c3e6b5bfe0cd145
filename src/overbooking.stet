// That nobody is ever over their limit, as one statement. It's true of a new server, every change
// keeps it true, and so does the passing of time. None of this runs.
import time { Date }
import ../share/quarters { Quarter }
import ./places
import ./records { Customer }
import ./state { State }

// Whether a customer may have `taken` calls booked in `quarter`, when it's now the quarter
// `current`. Someone who isn't in the book has agreed to none.
spec fn is_within_limit(
  taken: Int,
  customer: Customer?,
  quarter: Quarter,
  current: Quarter,
) -> Bool {
  if customer is some(listed) {
    quarter < current or taken <= listed.profile.limit
  } else {
    taken == 0
  }
}

// `State.rules` proves this of every change.
pub spec fn keeps_limits(before: State, after: State, now: Moment) -> Bool {
  if state.quarter_in(before.time_zone, now) returns was_current
      and state.quarter_in(after.time_zone, now) returns current {
    every id: Text, quarter: Quarter {
      if places.taken(before.calls, id, quarter) returns was_taken
          and places.taken(after.calls, id, quarter) returns taken {
        was_within = is_within_limit(was_taken, before.customers.row(id), quarter, was_current)
        is_within = is_within_limit(taken, after.customers.row(id), quarter, current)

        // A quarter that has ended gains no calls, so it stays within the limit that it ended with.
        (is_within or not was_within) and (quarter >= current or taken <= was_taken)
      }
    }
  }
}

pub proof fn a_new_server_is_within_limits(id: Text, quarter: Quarter, current: Quarter) {
  claim is_within_limit(
    places.taken(State {}.calls, id, quarter),
    State {}.customers.row(id),
    quarter,
    current,
  )
}

pub proof fn time_keeps_limits(
  taken: Int,
  customer: Customer?,
  quarter: Quarter,
  today: Date,
  later: Date,
) {
  claim if today <= later and is_within_limit(taken, customer, quarter, quarters.of(today)) {
    is_within_limit(taken, customer, quarter, quarters.of(later))
  }
}
