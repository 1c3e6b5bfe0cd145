// That no customer is left expecting a call in their time off, as one statement about every change,
// whichever of the call and the time off came first. None of this runs.
import time { Date }
import ./state { State }

// Whether the call is approved for today or later, while its customer is away or still resting.
spec fn disturbs(db: State, id: Text, today: Date) -> Bool {
  call = db.calls.row(id) else return false
  gap: Int = db.customers.row(call.customer_id)?.gap else 0
  is_away = any away_id: Text {
    db.away.row(away_id) is some(period)
      and period.customer_id == call.customer_id
      and period.first <= call.day <= period.last
  }

  is_too_near = any other_id: Text {
    other_id != id
      and db.calls.row(other_id) is some(other)
      and other.customer_id == call.customer_id
      and other.status is :approved | :completed
      and -gap < Int(call.day.day_number()) - other.day.day_number() < gap
  }

  call.status is :approved and call.day >= today and (is_away or is_too_near)
}

// `State.rules` proves this of every change. Both sides go by the date before it, since a change of
// zone is allowed to bring back yesterday's calls.
pub spec fn disturbs_nobody(before: State, after: State, now: Moment) -> Bool {
  if before.today(now) returns today {
    every id: Text {
      not disturbs(after, id, today) or disturbs(before, id, today)
    }
  }
}
