// Proves that no reply depends on contact details that its caller may not see. There's a function
// here for each export that main.stet lets open a contact. None of this runs.
import calls { Edit }
import time { Date }
import server/backend { Now, User }
import server/private_rows { Private }
import ./access { may_see_contact }
import ./agenda
import ./book
import ./customers { Listing }
import ./records { Call, Contact }
import ./references
import ./shown_calls
import ./state { State }

// Any other details for one customer.
pub data Swap { customer_id: Text, contact: Contact }

fn swapped(db: State, swap: Swap) -> State {
  var other = copy db
  other.contacts.put(swap.customer_id, Private(swap.customer_id, swap.contact))
  other
}

// A refusal can give a secret away too, so it's compared as a reply is.
type Outcome<T, E> = replied(T) | refused(E)

fn outcome<T, E>(db: State, ask: fn(State) -> T fails E) -> Outcome<T, E> {
  :replied(ask(db) catch refusal { return :refused(refusal) })
}

// Whether `ask` ends in just the same way with the swap as without it.
fn goes_unnoticed<T, E>(db: State, swap: Swap, ask: fn(State) -> T fails E) -> ProofOnly<Bool>
    fails nothing {
  (before, after) = (outcome(db, ask), outcome(swapped(db, swap), ask))
  proof_only(identical(before, after))
}

pub fn customer_page(db: State, swap: Swap, user: User, now: Now, id: Text) -> ProofOnly<Bool> {
  claim result or may_see_contact(db, user.id, swap.customer_id, db.today(now))

  goes_unnoticed(db, swap, it => book.page(user, it, now, id))
}

pub fn contacts_to_search(db: State, swap: Swap, user: User, now: Now) -> ProofOnly<Bool> {
  claim result or may_see_contact(db, user.id, swap.customer_id, db.today(now))

  proof if access.customers(db, user) returns listed
      and db.today(now) returns today
      and swapped(db, swap) returns other
      and book.contacts(user, db, now) returns _
      and book.contacts(user, other, now) returns _
      and not may_see_contact(db, user.id, swap.customer_id, today) {
    prove identical(
      listed.filter_map(((id, _)) => book.contact_of(db, user, id, today)),
      listed.filter_map(((id, _)) => book.contact_of(other, user, id, today)),
    )
  }

  goes_unnoticed(db, swap, it => book.contacts(user, it, now))
}

pub fn customer_form(db: State, swap: Swap, user: User, now: Now, id: Text) -> ProofOnly<Bool> {
  claim result or may_see_contact(db, user.id, swap.customer_id, db.today(now))

  goes_unnoticed(db, swap, it => customers.get(user, it, now, id))
}

pub fn customer_update(
  db: State,
  swap: Swap,
  user: User,
  now: Now,
  id: Text,
  change: Edit<Listing>,
) -> ProofOnly<Bool> {
  claim result or may_see_contact(db, user.id, swap.customer_id, db.today(now))

  goes_unnoticed(db, swap, it => {
    var draft = copy it

    // allow(lost-edit): Only its reply is compared.
    customers.update(user, edit draft, now, id, change)
  })
}

pub fn one_call(db: State, swap: Swap, user: User, now: Now, id: Text) -> ProofOnly<Bool> {
  claim result or may_see_contact(db, user.id, swap.customer_id, db.today(now))

  goes_unnoticed(db, swap, it => references.get(user, it, now, id))
}

pub fn calls_for_deal(db: State, swap: Swap, user: User, now: Now, id: Text) -> ProofOnly<Bool> {
  claim result or may_see_contact(db, user.id, swap.customer_id, db.today(now))

  proof if access.calls_for_deal(db, user, id) returns listed and db.today(now) returns today {
    cards_agree(db, swap, user, listed.reversed().sorted_by(((_, it)) => it.is_called_off()), today)
  }

  goes_unnoticed(db, swap, it => references.for_deal(user, it, now, id))
}

pub fn calls_with_customer(
  db: State,
  swap: Swap,
  user: User,
  now: Now,
  id: Text,
) -> ProofOnly<Bool> {
  claim result or may_see_contact(db, user.id, swap.customer_id, db.today(now))

  proof if access.calls_with_customer(db, user, id) returns listed and db.today(now) returns today {
    cards_agree(db, swap, user, listed.reversed(), today)
  }

  goes_unnoticed(db, swap, it => references.with_customer(user, it, now, id))
}

pub fn current_agenda(db: State, swap: Swap, user: User, now: Now) -> ProofOnly<Bool> {
  claim result or may_see_contact(db, user.id, swap.customer_id, db.today(now))

  proof if access.own_calls(db, user) returns listed and db.today(now) returns today {
    cards_agree(db, swap, user, listed.filter(((_, call)) => not call.is_finished()), today)
  }

  goes_unnoticed(db, swap, it => agenda.current(user, it, now))
}

pub fn past_calls(db: State, swap: Swap, user: User, now: Now) -> ProofOnly<Bool> {
  claim result or may_see_contact(db, user.id, swap.customer_id, db.today(now))

  proof if access.own_calls(db, user) returns listed and db.today(now) returns today {
    cards_agree(db, swap, user, listed.filter(((_, call)) => call.is_finished()).reversed(), today)
  }

  goes_unnoticed(db, swap, it => agenda.history(user, it, now))
}

// Any list of calls is shown in the same way. Each step above says which list its query shows.
proof fn cards_agree(db: State, swap: Swap, user: User, listed: [(Text, Call)], today: Date) {
  claim if shown_calls.all(db, user, listed, today) returns before
      and swapped(db, swap) returns other
      and shown_calls.all(other, user, listed, today) returns after {
    identical(before, after) or may_see_contact(db, user.id, swap.customer_id, today)
  }
}
