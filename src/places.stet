// A customer has as many places in each quarter as their limit, and each booked call takes one.
import ../share/quarters { Quarter }
import ./state { Calls }

// The store counts these from the calls themselves, so there's no total that could drift.
pub fn taken(saved: Calls, customer_id: Str, quarter: Quarter) -> Int {
  saved.count_by(it => it.place, (customer_id, quarter))
}

// Returns a quarter, `from` or later, in which the customer has more than `limit` calls booked.
pub fn quarter_over(saved: Calls, customer_id: Str, limit: Int, from: Quarter) -> Quarter? {
  claim if result is none and limit >= 0 {
    every quarter: Quarter {
      quarter < from or taken(saved, customer_id, quarter) <= limit
    }
  }

  theirs = saved.all_with_key(it => it.customer, customer_id).values()
  theirs
    .map(call => quarters.of(call.day))
    .first_where(quarter => quarter >= from and taken(saved, customer_id, quarter) > limit)
}
