// A call as one person is shown it, with what they can do about it.
import time { Date }
import server/backend { User }
import ./access { CallAction }
import ./account
import ./records { Call, Contact, Pitch, Status }
import ./state { State }
import ./workload { Workload }

// What a decision about a call rests on. The page passes this back in place of an id, and the
// mutation refuses if any of it has changed since the person saw it.
pub data Terms { key id: Text, status: Status, day: Date, pitch: Pitch }

pub data ShownCall {
  terms: Terms,
  deal_id: Text,
  customer_id: Text,
  customer: Text,
  manager: Text,
  workload: Workload,
  salesperson: Text,
  topic: Text,
  note: Text,
  note_by: Text,
  contact: Contact?,
  is_my_request: Bool,
  actions: List<CallAction>,
}

pub fn terms(db: State, id: Str, call: Call) -> Terms {
  Terms { id, status: call.status, day: call.day, pitch: db.deal_of(call).pitch }
}

// Get the call from access.stet, since this doesn't ask whether the user may see it.
pub fn shown(db: State, user: User, id: Str, call: Call, today: Date) -> ShownCall {
  customer = db.customer_of(call)
  ShownCall {
    terms: terms(db, id, call),
    deal_id: call.deal_id,
    customer_id: call.customer_id,
    customer: customer.profile.name,
    manager: account.name_of(db, customer.manager_id),
    workload: workload.of(db, call.customer_id, customer.profile.limit, today),
    salesperson: account.name_of(db, db.deal_of(call).owner_id),
    topic: call.topic,
    note: call.note,
    note_by: account.name_of(db, call.note_by_id),
    contact: if call.is_booked() { access.contact(db, user, call.customer_id) } else { none },
    is_my_request: access.requested(db, user, call),
    actions: CallAction.all.filter(
      action => access.call_refusal(db, user, call, action, today) is none
    ),
  }
}

pub fn all(db: State, user: User, calls: [(Text, Call)], today: Date) -> List<ShownCall> {
  calls.map(((id, call)) => shown(db, user, id, call, today))
}
