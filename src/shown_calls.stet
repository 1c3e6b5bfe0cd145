// A call as one person is shown it, with what they can do about it.
import time { Date }
import server/backend { User }
import ./access { CallAction }
import ./account { NameAndAddress }
import ./free_days
import ./records { Call, Contact, Pitch, Status }
import ./roster
import ./state { State }
import ./workload { Workload }

// What a decision about a call rests on. The page passes this back in place of an id, and the
// mutation refuses if any of it has changed since the person saw it.
pub data Terms { key id: Text, status: Status, day: Date, pitch: Pitch }

// That a waiting request's day isn't free, and the next one that is.
pub data Hitch { has_passed: Bool, next_free: Date? }

pub data ShownCall {
  terms: Terms,
  deal_id: Text,
  customer_id: Text,
  customer: Text,
  manager: Text,
  workload: Workload,
  salesperson: NameAndAddress,
  topic: Text,
  note: Text,
  note_by: Text,
  is_note_by_salesperson: Bool,
  contact: Contact?,
  is_my_request: Bool,
  awaits_new_manager: Bool,
  hitch: Hitch?,
  actions: List<CallAction>,
}

pub fn terms(db: State, id: Str, call: Call) -> Terms {
  // An approval and its claim both call this, so only this claim would notice a slip in it.
  claim result.id == id and result.status == call.status and result.day == call.day
  claim db.deals.row(call.deal_id)?.pitch == result.pitch

  Terms { id, status: call.status, day: call.day, pitch: db.deal_of(call).pitch }
}

// Get the call from access.stet, since this doesn't ask whether the user may see it.
pub fn shown(db: State, user: User, id: Str, call: Call, today: Date) -> ShownCall {
  card(db, user, id, call, background(db, user, call.customer_id, today), today)
}

pub fn all(db: State, user: User, calls: [(Text, Call)], today: Date) -> List<ShownCall> {
  // Each call is just as it would be by itself, so none gets another customer's contact or places.
  claim result.size == calls.size
  claim every i, (id, call) in calls {
    shown(db, user, id, call, today) returns _
      and identical(result[i], shown(db, user, id, call, today))
  }

  var backgrounds = Map<Text, Background>()
  for (_, call) in calls {
    invariant every id, known in backgrounds {
      background(db, user, id, today) returns _
        and identical(known, background(db, user, id, today))
    }

    if backgrounds.has(call.customer_id) { continue }
    backgrounds[call.customer_id] = background(db, user, call.customer_id, today)
  }

  calls.map(((id, call)) => card(db, user, id, call, backgrounds[call.customer_id], today))
}

// What's the same on all of a customer's cards. It takes a pass over their calls to work out, so a
// list does that once for each customer. Only a waiting request needs the days that are `free`.
data Background { workload: Workload, contact: Contact?, free: List<Date> }

fn background(db: State, user: User, customer_id: Str, today: Date) -> Background {
  customer = db.customers.get(customer_id) else panic("a customer that has calls isn't removed")
  load = workload.of(db, customer_id, customer.profile.limit, today)
  Background {
    workload: load,
    contact: access.contact(db, user, customer_id, today),
    free: if load.waiting > 0 {
      free_days.diary(db, customer_id, customer, today).all_free()
    } else {
      []
    },
  }
}

fn card(db: State, user: User, id: Str, call: Call, known: Background, today: Date) -> ShownCall {
  (customer, deal) = (db.customer_of(call), db.deal_of(call))
  ShownCall {
    terms: terms(db, id, call),
    deal_id: call.deal_id,
    customer_id: call.customer_id,
    customer: customer.profile.name,
    manager: account.name_of(db, customer.manager_id),
    workload: known.workload,
    salesperson: account.name_and_address(db, deal.owner_id),
    topic: call.topic,
    note: call.note,
    note_by: account.name_of(db, call.note_by_id),
    is_note_by_salesperson: call.note_by_id == deal.owner_id,
    contact: if call.is_booked() { known.contact } else { none },
    is_my_request: access.requested(db, user, call),
    awaits_new_manager: call.status is :requested and roster.is_disabled(db, customer.manager_id),
    hitch: hitch(call, known.free, today),
    actions: CallAction.all.filter(
      action => access.call_refusal(db, user, call, action, today) is none
    ),
  }
}

fn hitch(call: Call, free: [Date], today: Date) -> Hitch? {
  if call.status is not :requested { return none }
  next_free = free.first_where(day => day >= call.day)
  if next_free == call.day { none } else { Hitch { has_passed: call.day < today, next_free } }
}
