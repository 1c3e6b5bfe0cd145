// The life of a reference call, from a salesperson's request until it's completed or called off.
import calls { Seen }
import time { Date }
import server/backend { Now, Tx, User }
import ../share/days
import ../share/quarters
import ./access { CallAction }
import ./call_mail
import ./exclusions
import ./free_days
import ./places
import ./records { Call, Customer, Note }
import ./shown_calls { ShownCall, Terms }
import ./state { State }

export query get(user: User, db: State, now: Now, id: Text) -> ShownCall {
  // Once a call is approved, its salesperson gets the contact details until 30 days after its day.
  claim if db.calls.row(id) is some(call)
      and call.status is :approved | :completed
      and Int(db.today(now).day_number()) <= Int(call.day.day_number()) + 30
      and db.deals.row(call.deal_id)?.owner_id == user.id
      and db.has_contact(call.customer_id) {
    succeeds
      and result.contact is not none
      and result.contact == access.contact(db, user, call.customer_id, db.today(now))
  }

  shown_calls.shown(db, user, id, access.call(db, user, id), db.today(now))
}

// The newest come first, but those that were called off go last.
export query for_deal(user: User, db: State, now: Now, id: Text) -> List<ShownCall> {
  newest_first = access.calls_for_deal(db, user, id).reversed()
  shown_calls.all(db, user, newest_first.sorted_by(((_, it)) => it.is_called_off()), db.today(now))
}

// The latest day comes first.
export query with_customer(user: User, db: State, now: Now, id: Text) -> List<ShownCall> {
  shown_calls.all(db, user, access.calls_with_customer(db, user, id).reversed(), db.today(now))
}

export mutation request(
  user: User,
  edit db: State,
  edit tx: Tx,
  deal_id: Text,
  customer_id: Text,
  day: Date,
  topic: Note,
) -> Text {
  claim if succeeds {
    free_days.is_free(old db, customer_id, day, (old db).today(old tx.now), none)
  }

  deal = access.own_deal(db, user, deal_id)
  customer = access.customer(db, user, customer_id)
  if deal.stage is not :open { fail calls.invalid(deal_is_closed) }

  name = customer.profile.name
  its_calls = access.calls_for_deal(db, user, deal_id)
  if exclusions.of(customer_id, customer, deal.pitch, its_calls) is some(exclusion) {
    fail calls.invalid(match exclusion {
      :is_buyer => "{name} is this deal's buyer, and can't be its own reference."
      :already_asked => "{name} has already been asked about this deal."
    })
  }

  if tx.members.get(customer.manager_id)?.disabled == true {
    fail calls.invalid("{name} is waiting for a new account manager.")
  }

  check_not_paused(customer)
  check_free(db, customer_id, customer, day, db.today(tx.now))

  id = tx.new_id()
  call = Call { deal_id, customer_id, day, topic }
  db.calls.insert(id, call)
  call_mail.announce(db, edit tx, :requested, id, call)
  id
}

// The manager may approve it for another day than the one that was asked for.
export mutation approve(
  user: User,
  edit db: State,
  edit tx: Tx,
  seen: Seen<Terms>,
  day: Date,
  note: Note,
) {
  claim succeeds == can_approve(old db, user, seen.value, day, (old db).today(old tx.now))
  claim if succeeds {
    db.calls.row(seen.value.id) is some(saved) and saved.status is :approved and saved.day == day
  }

  today = db.today(tx.now)
  call = call_to(:approve, db, user, seen, today)
  customer = db.customer_of(call)
  check_not_paused(customer)
  check_free(db, call.customer_id, customer, day, today)
  save(edit db, edit tx, :approved, seen.value.id, Call { ..call, status: :approved, day, note })
}

// The rules would all hold if every approval were refused, so this says just which are accepted.
spec fn can_approve(db: State, user: User, seen: Terms, day: Date, today: Date) -> Bool {
  call = db.calls.row(seen.id) else return false
  customer = db.customers.row(call.customer_id) else return false
  customer.manager_id == user.id
    and call.status is :requested
    and seen == shown_calls.terms(db, seen.id, call)
    and not customer.is_paused
    and free_days.is_free(db, call.customer_id, day, today, none)
}

export mutation move(
  user: User,
  edit db: State,
  edit tx: Tx,
  seen: Seen<Terms>,
  day: Date,
  note: Note,
) {
  claim if succeeds {
    (old db.calls).row(seen.value.id) is some(was)
      and free_days.is_free(old db, was.customer_id, day, (old db).today(old tx.now), seen.value.id)
  }

  today = db.today(tx.now)
  call = call_to(:move, db, user, seen, today)
  if db.deal_of(call).stage is not :open { fail calls.invalid(deal_is_closed) }
  check_free(db, call.customer_id, db.customer_of(call), day, today, moving: seen.value.id)
  save(edit db, edit tx, :moved, seen.value.id, Call { ..call, day, note })
}

export mutation decline(user: User, edit db: State, edit tx: Tx, seen: Seen<Terms>, note: Note) {
  call = call_to(:decline, db, user, seen, db.today(tx.now))
  save(edit db, edit tx, :declined, seen.value.id, Call { ..call, status: :declined, note })
}

export mutation cancel(user: User, edit db: State, edit tx: Tx, seen: Seen<Terms>, note: Note) {
  // Canceling a booked call gives exactly one place back. The store counts only up to 2^50.
  claim if succeeds
      and (old db.calls).row(seen.value.id) is some(was)
      and was.place() is some(place)
      and places.taken(old db.calls, place.0, place.1) < 1 << 50 {
    places.taken(db.calls, place.0, place.1) == places.taken(old db.calls, place.0, place.1) - 1
  }

  call = call_to(:cancel, db, user, seen, db.today(tx.now))
  save(edit db, edit tx, :canceled, seen.value.id, Call { ..call, status: :canceled, note })
}

export mutation complete(user: User, edit db: State, now: Now, seen: Seen<Terms>) {
  // The manager can no longer cancel a call that's completed, so that can't be early.
  claim if succeeds {
    db.calls.row(seen.value.id) is some(held)
      and held.status is :completed
      and held.day <= db.today(now)
  }

  // It keeps the place that it had.
  claim every customer_id: Text, quarter: Int {
    places.booked(db.calls, customer_id, quarter)
      == places.booked(old db.calls, customer_id, quarter)
  }

  call = call_to(:complete, db, user, seen, db.today(now))
  db.calls.put(seen.value.id, Call { ..call, status: :completed })
}

const deal_is_closed = "This deal has closed, so it needs no more calls."

// Returns the call, if the user may do `action` to it and it's still as they saw it.
fn call_to(action: CallAction, db: State, user: User, seen: Seen<Terms>, today: Date) -> Call {
  claim if succeeds {
    db.calls.row(seen.value.id) is some(saved) and identical(saved, result)
  }

  call = access.call(db, user, seen.value.id)
  if access.call_refusal(db, user, call, action, today) is some(reason) {
    fail calls.forbidden(reason)
  }

  seen.check_unchanged(shown_calls.terms(db, seen.value.id, call))
  call
}

// Saves the call with its note signed, and tells the other side.
fn save(edit db: State, edit tx: Tx, event: call_mail.Event, id: Str, call: Call) {
  claim db.calls.row(id) is some(saved) and saved.status == call.status and saved.day == call.day
  claim if call.place() is none
      and (old db.calls).row(id) is some(was)
      and was.place() is some(place)
      and places.taken(old db.calls, place.0, place.1) < 1 << 50 {
    places.taken(db.calls, place.0, place.1) == places.taken(old db.calls, place.0, place.1) - 1
  }

  db.calls.put(id, Call { ..call, note_by_id: tx.user_id })
  call_mail.announce(db, edit tx, event, id, call)
}

fn check_not_paused(customer: Customer) {
  if customer.is_paused {
    fail calls.invalid("{customer.profile.name} is paused, and isn't taking calls.")
  }
}

// The refusal gives no other call's day, since that may be for someone else's deal.
fn check_free(
  db: State,
  customer_id: Str,
  customer: Customer,
  day: Date,
  today: Date,
  moving: Str? = none,
) {
  proved require identical(db.customers.row(customer_id), some(customer))
  claim succeeds == free_days.is_free(db, customer_id, day, today, moving)

  diary = free_days.diary(db, customer_id, customer, today, moving)
  obstacle = diary.obstacle(day) else return
  name = customer.profile.name
  why: Text = match obstacle {
    :passed => fail calls.invalid("That day has passed. Choose today or later.", field: "day")
    :too_far => fail calls.invalid("Choose a day in this quarter or the next.", field: "day")
    :full => "{name} has no calls left in {quarters.label(quarters.of(day))}."
    :away => "{name} is away on that day."
    :too_near => "{name} needs {customer.gap.with_noun("day", "days")} between calls, and has another too near that day."
  }

  fail calls.invalid("{why} {days.next_free(diary.first_free(day))}", field: "day")
}
