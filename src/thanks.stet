// The customers who helped win business, and whether they've been thanked.
import calls { Seen }
import time { Date }
import server/backend { Now, User }
import ./access
import ./account
import ./records { Call, Note, ThankYou }
import ./spelling
import ./state { State }

pub data Thanked { by_name: Text, day: Date, note: Text }
pub data Win { key call_id: Text, buyer: Text, value: Int, thanked: Thanked? }

// `owed` has the ids of the calls that they haven't been thanked for.
pub data Champion {
  key id: Text,
  name: Text,
  manager: Text,
  is_mine: Bool,
  value_won: Int,
  wins: List<Win>,
  owed: List<Text>,
}

// The totals count a deal once, however many customers helped with it.
pub data Board { champions: List<Champion>, deals_won: Int, value_won: Int }

// Whoever has helped win the most comes first.
export query board(user: User, db: State) -> Board {
  var champions = List<Champion>(), values = Map<Text, Int>()
  for (id, customer) in access.customers(db, user) {
    winning = access.winning_calls(db, user, id)
    if winning.is_empty() { continue }
    for (_, call) in winning { values[call.deal_id] = db.deal_of(call).pitch.value }

    wins = winning.reversed().map(((call_id, call)) => win(db, call_id, call))
    champions.push(Champion {
      id,
      name: customer.profile.name,
      manager: account.name_of(db, customer.manager_id),
      is_mine: access.manages(user, customer),
      value_won: wins.sum(it => it.value),
      wins,
      owed: owed(db, user, id),
    })
  }

  champions.sort_by(it => (-it.value_won, spelling.key(it.name)))
  Board { champions, deals_won: values.size, value_won: values.values().sum() }
}

// How many of the user's own customers are waiting to be thanked.
export query count_owed(user: User, db: State) -> Int {
  access.own_customer_ids(db, user).count(id => not owed(db, user, id).is_empty())
}

// `seen` is what was owed, so a win that the manager hasn't heard of isn't marked as thanked.
export mutation record(
  user: User,
  edit db: State,
  now: Now,
  id: Text,
  seen: Seen<List<Text>>,
  note: Note,
) {
  _ = access.own_customer(db, user, id)
  call_ids = owed(db, user, id)
  if call_ids.is_empty() {
    fail calls.invalid("No thanks are owed to this customer just now.")
  }

  seen.check_unchanged(call_ids)

  thank_you = ThankYou { by_id: user.id, day: db.today(now), note }
  for call_id in call_ids {
    invariant every other: Text {
      (call_ids.has(other) and db.thanks.row(other)?.by_id == user.id)
        or identical(db.thanks.row(other), (old db.thanks).row(other))
    }

    db.thanks.insert(call_id, thank_you)
  }
}

fn owed(db: State, user: User, customer_id: Str) -> List<Text> {
  claim every id in result {
    db.calls.row(id) is some(call)
      and call.customer_id == customer_id
      and call.status is :completed
      and db.deals.row(call.deal_id)?.stage == :won
      and db.thanks.row(id) is none
  }

  access.winning_calls(db, user, customer_id)
    .map(((id, _)) => id)
    .filter(id => not db.thanks.has(id))
}

fn win(db: State, call_id: Str, call: Call) -> Win {
  pitch = db.deal_of(call).pitch
  thanked = db.thanks.get(call_id)
    .map(it => Thanked { by_name: account.name_of(db, it.by_id), day: it.day, note: it.note })
  Win { call_id, buyer: pitch.buyer, value: pitch.value, thanked }
}
