// What account managers do to the book of customers.
import calls { Edit, Seen }
import server/backend { Now, Tx, User }
import server/private_rows { Private }
import ../share/quarters
import ./access
import ./places
import ./records { Contact, Customer, Profile }
import ./spelling
import ./state { State }

// All that an account manager types about a customer.
pub data Listing { profile: Profile, contact: Contact }

// allow(mass-assignment): The account manager types every field of a contact.
export mutation add(user: User, edit db: State, edit tx: Tx, listing: Listing) -> Text {
  access.check_may_list_customers(user)
  id = tx.new_id()
  check_name_is_free(db, id, listing.profile.name)
  db.customers.insert(id, Customer { profile: listing.profile, manager_id: user.id })
  db.contacts.insert(id, Private(id, listing.contact))
  id
}

export query get(user: User, db: State, now: Now, id: Text) -> Listing {
  own_listing(db, user, id, now)
}

// allow(mass-assignment): The account manager types every field of a contact.
export mutation update(
  user: User,
  edit db: State,
  now: Now,
  id: Text,
  change: Edit<Listing>,
) -> Listing {
  // Whatever else is in the book, its manager's edit is only refused for a new name or a lower
  // limit.
  claim if own_listing(old db, user, id, now) returns was
      and change.over(was) returns wanted
      and wanted.profile.name == was.profile.name
      and wanted.profile.limit >= was.profile.limit {
    succeeds
  }

  saved = access.own_customer(db, user, id)
  listing = change.over(own_listing(db, user, id, now))
  profile = listing.profile
  if profile.name != saved.profile.name { check_name_is_free(db, id, profile.name) }
  if profile.limit < saved.profile.limit { check_limit_covers_bookings(db, id, profile.limit, now) }
  db.customers.put(id, Customer { ..saved, profile })
  db.contacts.put(id, Private(id, listing.contact))
  listing
}

export mutation set_paused(user: User, edit db: State, id: Text, is_paused: Bool) {
  saved = access.own_customer(db, user, id)
  db.customers.put(id, Customer { ..saved, is_paused })
}

export mutation delete(user: User, edit db: State, id: Text, seen: Seen<Profile>) {
  seen.check_unchanged(access.own_customer(db, user, id).profile)
  if places.was_ever_asked(db.calls, id) {
    fail calls.invalid("A customer with a history of calls can't be deleted. Pause them instead.")
  }

  db.customers.remove(id)
  db.contacts.remove(id)
  for away_id in db.away.all_with_key(it => it.customer, id).keys() {
    invariant every other: Text {
      identical(db.away.row(other), (old db.away).row(other))
        or (db.away.row(other) is none and (old db.away).row(other)?.customer_id == id)
    }

    db.away.remove(away_id)
  }
}

fn own_listing(db: State, user: User, id: Str, now: Moment) -> Listing {
  saved = access.own_customer(db, user, id)
  contact = access.contact(db, user, id, db.today(now)) else panic("every customer has a contact")
  Listing { profile: saved.profile, contact }
}

// A customer who was listed twice would have two limits, and could be called twice as often.
fn check_name_is_free(db: State, id: Str, name: Str) {
  namesakes = db.customers.all_with_key(it => it.name, spelling.key(name)).to_list()
  (_, other) = namesakes.first_where(((other_id, _)) => other_id != id) else return
  fail calls.invalid("{other.profile.name} is already in the book.", field: "profile.name")
}

fn check_limit_covers_bookings(db: State, id: Str, limit: Int, now: Moment) {
  quarter = places.quarter_over(db.calls, id, limit, from: db.this_quarter(now)) else return
  booked = places.taken(db.calls, id, quarter)
  fail calls.invalid(
    "{booked} calls are already approved or completed in {quarters.label(quarter)}. Cancel some first, or pause this customer.",
    field: "profile.limit",
  )
}
