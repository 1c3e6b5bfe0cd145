// A customer has as many places in each quarter as their limit, and each booked call takes one.
import ../share/quarters { Quarter }
import ./state { Calls }

// The store counts these from the calls themselves, so there's no total that could drift.
pub fn taken(saved: Calls, customer_id: Str, quarter: Quarter) -> Int {
  claim result == min(booked(saved, customer_id, quarter), 1 << 50)

  saved.count_by(it => it.place, (customer_id, quarter))
}

// The same number for claims, which can count past the store's 2^50.
pub spec fn booked(saved: Calls, customer_id: Text, quarter: Quarter) -> Int {
  saved.rows_with(it => it.place, (customer_id, quarter)).size()
}

// The claims on what's shown and on what's approved both use this, so those two agree.
pub spec fn left(saved: Calls, customer_id: Text, limit: Int, quarter: Quarter) -> Int {
  limit - min(booked(saved, customer_id, quarter), 1 << 50)
}

// Returns a quarter, `from` or later, in which the customer has more than `limit` calls booked.
pub fn quarter_over(saved: Calls, customer_id: Str, limit: Int, from: Quarter) -> Quarter? {
  claim if result is none and limit >= 0 {
    every quarter: Quarter {
      quarter < from or taken(saved, customer_id, quarter) <= limit
    }
  }

  theirs = saved.all_with_key(it => it.customer, customer_id).values()
  theirs
    .map(call => quarters.of(call.day))
    .first_where(quarter => quarter >= from and taken(saved, customer_id, quarter) > limit)
}

// Whether any call with the customer has been requested, whatever became of it.
pub fn was_ever_asked(saved: Calls, customer_id: Str) -> Bool {
  claim result or every quarter: Quarter { taken(saved, customer_id, quarter) == 0 }

  not saved.all_with_key(it => it.customer, customer_id).keys().is_empty()
}
