// A customer's time off: the gap between their calls, and the periods when they're away.
import calls { Edit }
import time { Date }
import server/backend { Now, Tx, User }
import ../share/days
import ./access
import ./free_days
import ./records { Away, Call, Customer, Gap }
import ./state { State }

pub data Period { key id: Text, first: Date, last: Date }

// Everyone may see this. It has the periods that haven't ended, with the earliest first.
pub data TimeOff { gap: Gap, away: List<Period> }

pub fn of(db: State, customer_id: Str, customer: Customer, today: Date) -> TimeOff {
  saved = db.away.all_with_key(it => it.customer, customer_id).to_list()
  periods = saved.map(((id, away)) => Period { id, first: away.first, last: away.last })
  TimeOff {
    gap: customer.gap,
    away: periods.filter(it => it.last >= today).sorted_by(it => (it.first, it.last)),
  }
}

export mutation set_gap(user: User, edit db: State, now: Now, id: Text, change: Edit<Gap>) -> Gap {
  saved = access.own_customer(db, user, id)
  gap = change.over(saved.gap)
  if gap > saved.gap { check_calls_keep_gap(db, id, gap, db.today(now)) }
  db.customers.put(id, Customer { ..saved, gap })
  gap
}

// Returns the new period's id.
export mutation add_away(
  user: User,
  edit db: State,
  edit tx: Tx,
  customer_id: Text,
  first: Date,
  last: Date,
) -> Text {
  _ = access.own_customer(db, user, customer_id)
  today = db.today(tx.now)
  if last < first {
    fail calls.invalid("The last day can't be before the first.", field: "last")
  }

  if last < today {
    fail calls.invalid("That period has already ended.", field: "last")
  }

  booked = db.calls.all_with_key(it => it.booked, customer_id).values()
  clashes = booked.filter(call => is_to_come(call, today) and first <= call.day <= last)
  if clashes.min_by(call => call.day) is some(call) {
    fail calls.invalid("A call is approved for {days.label(call.day)}. Move or cancel it first.")
  }

  id = tx.new_id()
  db.away.insert(id, Away { customer_id, first, last })
  id
}

// A period is never edited, so its id says all that the manager saw.
export mutation remove_away(user: User, edit db: State, id: Text) {
  _ = access.own_away(db, user, id)
  db.away.remove(id)
}

fn check_calls_keep_gap(db: State, customer_id: Str, gap: Int, today: Date) {
  claim fails == any id: Text {
    db.calls.row(id) is some(call)
      and call.customer_id == customer_id
      and call.status is :approved
      and call.day >= today
      and is_near_another(db, id, call, gap)
  }

  booked = db.calls.all_with_key(it => it.booked, customer_id).to_list()
  in_order = booked.sorted_by(((_, it)) => it.day)
  for done, (id, call) in in_order {
    invariant every (earlier_id, earlier) in in_order[..done] {
      not is_to_come(earlier, today) or not is_near_another(db, earlier_id, earlier, gap)
    }

    if is_to_come(call, today) and is_crowded(db, id, call, gap) {
      fail calls.invalid(
        "The call that's approved for {days.label(call.day)} is less than {gap.with_noun("day", "days")} from another. Move or cancel it first."
      )
    }
  }
}

fn is_crowded(db: State, id: Str, call: Call, gap: Int) -> Bool {
  claim result == is_near_another(db, id, call, gap)

  free_days.booked_days(db, call.customer_id, id).any(other => days.apart(call.day, other) < gap)
}

// Only these stand in the way of time off, since the rest have been held or should have been.
fn is_to_come(call: Call, today: Date) -> Bool { call.status is :approved and call.day >= today }

spec fn is_near_another(db: State, id: Text, call: Call, gap: Int) -> Bool {
  any other_id: Text {
    db.calls.row(other_id) is some(other)
      and other_id != id
      and other.customer_id == call.customer_id
      and other.status is :approved | :completed
      and -gap < Int(call.day.day_number()) - other.day.day_number() < gap
  }
}
