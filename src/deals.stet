// The deals that salespeople are working on, and how they ended.
import calls { Edit, Seen }
import time { Date }
import server/backend { Tx, User }
import ./access
import ./account
import ./call_mail
import ./places
import ./records { Call, Deal, Pitch, Stage }
import ./state { Calls, State }

pub data ShownDeal { key id: Text, pitch: Pitch, stage: Stage, salesperson: Text, is_mine: Bool }

// The newest come first.
export query list(user: User, db: State) -> List<ShownDeal> {
  access.deals(db, user).reversed().map(((id, deal)) => shown(db, user, id, deal))
}

export query get(user: User, db: State, id: Text) -> ShownDeal {
  shown(db, user, id, access.deal(db, user, id))
}

fn shown(db: State, user: User, id: Str, deal: Deal) -> ShownDeal {
  ShownDeal {
    id,
    pitch: deal.pitch,
    stage: deal.stage,
    salesperson: account.name_of(db, deal.owner_id),
    is_mine: access.owns(user, deal),
  }
}

export mutation add(user: User, edit db: State, edit tx: Tx, pitch: Pitch) -> Text {
  id = tx.new_id()
  db.deals.insert(id, Deal { pitch, owner_id: user.id })
  id
}

export mutation update(user: User, edit db: State, id: Text, change: Edit<Pitch>) -> Pitch {
  saved = access.own_deal(db, user, id)
  pitch = change.over(saved.pitch)
  is_promised = access.calls_for_deal(db, user, id).any(((_, call)) => call.is_booked())
  if is_promised and pitch.buyer != saved.pitch.buyer {
    fail calls.invalid(
      "A call with this buyer has been approved. Add a new deal for another.",
      field: "buyer",
    )
  }

  db.deals.put(id, Deal { ..saved, pitch })
  pitch
}

export mutation set_stage(
  user: User,
  edit db: State,
  edit tx: Tx,
  id: Text,
  seen: Seen<Stage>,
  stage: Stage,
) {
  // No customer is left to spend a call on a deal that's over.
  claim if succeeds and stage is not :open {
    every call_id: Text {
      if db.calls.row(call_id) is some(call) and call.deal_id == id {
        call.status is not :requested
          and (call.status is not :approved or call.day <= db.today(old tx.now))
      }
    }
  }

  saved = access.deal(db, user, id)
  seen.check_unchanged(saved.stage)
  db.deals.put(id, Deal { ..saved, stage })
  if stage is :open { return }

  today = db.today(tx.now)
  for (call_id, call) in access.calls_for_deal(db, user, id) {
    if ends_with_deal(call, today) { call_mail.announce(db, edit tx, :canceled, call_id, call) }
  }

  cancel_unneeded_calls(edit db.calls, user, id, today)
}

// A call that's approved for today or earlier may have been held, so it keeps its place.
fn ends_with_deal(call: Call, today: Date) -> Bool {
  call.status is :requested or (call.status is :approved and call.day > today)
}

fn cancel_unneeded_calls(edit saved: Calls, user: User, deal_id: Str, today: Date) {
  claim only_cancels(old saved, saved, deal_id, today)
  claim takes_no_place(old saved, saved)
  claim every id: Text {
    if saved.row(id) is some(call) and call.deal_id == deal_id { not ends_with_deal(call, today) }
  }

  ids = saved.all_with_key(it => it.deal, deal_id).keys()
  for done, id in ids {
    invariant every i in 0..done {
      if saved.row(ids[i]) is some(call) { not ends_with_deal(call, today) }
    }

    invariant only_cancels(old saved, saved, deal_id, today)
    invariant takes_no_place(old saved, saved)

    call = saved.get(id) else continue
    if ends_with_deal(call, today) {
      saved.put(id, Call {
        ..call,
        status: :canceled,
        note: "The deal has closed.",
        note_by_id: user.id,
      })
    }
  }
}

// Each call is as it was, or else it ends with this deal and is now canceled.
spec fn only_cancels(before: Calls, after: Calls, deal_id: Str, today: Date) -> Bool {
  every id: Text {
    identical(after.row(id), before.row(id))
      or (before.row(id) is some(was)
        and after.row(id) is some(now)
        and was.deal_id == deal_id
        and ends_with_deal(was, today)
        and now.status is :canceled
        and now.deal_id == deal_id
        and now.customer_id == was.customer_id)
  }
}

spec fn takes_no_place(before: Calls, after: Calls) -> Bool {
  every customer_id: Text, quarter: Int {
    places.booked(after, customer_id, quarter) <= places.booked(before, customer_id, quarter)
  }
}

export mutation delete(user: User, edit db: State, id: Text, seen: Seen<Pitch>) {
  seen.check_unchanged(access.own_deal(db, user, id).pitch)
  if db.calls.count_by(it => it.deal, id) > 0 {
    fail calls.invalid("A deal with a history of calls can't be deleted. Mark it as lost instead.")
  }

  db.deals.remove(id)
}
