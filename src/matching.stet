// Which customers to suggest for a deal, and in what order.
import unicode
import server/backend { Now, User }
import ./access
import ./book { Entry }
import ./records { Pitch, Profile }
import ./state { State }
import ./workload { Usage }

// What a customer has in common with a buyer. The best comes first.
pub type Fit = both | product | industry

// `usage` is for the quarter in which the call is wanted.
pub data Match { entry: Entry, fit: Fit, usage: Usage, has_declined: Bool }

// Those who are `spared` would fit, but are paused or have no calls left.
pub data Matches { suggested: List<Match>, spared: List<Match> }

export query for_deal(user: User, db: State, now: Now, id: Text, is_next_quarter: Bool) -> Matches {
  (pitch, today) = (access.deal(db, user, id).pitch, db.today(now))
  its_calls = access.calls_for_deal(db, user, id).map(((_, call)) => call)

  var matches = List<Match>()
  for (customer_id, customer) in access.customers(db, user) {
    earlier = its_calls.filter(call => call.customer_id == customer_id)
    if earlier.any(call => not call.is_called_off()) { continue }
    fit = fit_of(customer.profile, pitch) else continue
    entry = book.entry(db, user, customer_id, customer, today)
    usage = if is_next_quarter { entry.workload.next_quarter } else { entry.workload.this_quarter }
    has_declined = earlier.any(call => call.status is :declined)
    matches.push(Match { entry, fit, usage, has_declined })
  }

  matches.sort_by(it => unicode.name_key(it.entry.profile.name))
  Matches { suggested: shortlist(matches), spared: matches.filter(it => not it.is_available()) }
}

fn fit_of(profile: Profile, pitch: Pitch) -> Fit? {
  match (is_same(profile.product, pitch.product), is_same(profile.industry, pitch.industry)) {
    (true, true) => :both
    (true, false) => :product
    (false, true) => :industry
    (false, false) => none
  }
}

fn is_same(first: Str, second: Str) -> Bool { unicode.name_key(first) == unicode.name_key(second) }

fn Match.is_available(self) -> Bool { not @entry.is_paused and @usage.left > 0 }

// Puts those who can take a call in order. Those who tie stay in the order that they came in.
fn shortlist(matches: [Match]) -> List<Match> {
  // A better fit comes first, and then whoever has rested longer.
  claim every i in 1..result.size { may_come_before(result[i - 1], result[i]) }

  // Nobody who needs sparing is suggested, and nobody else is overlooked.
  claim every one in result { not one.entry.is_paused and one.usage.left > 0 }
  claim is_permutation(result, matches.filter(it => not it.entry.is_paused and it.usage.left > 0))

  matches.filter(it => it.is_available()).sorted_by(it => {
    load = it.entry.workload
    (Int(it.fit), load.days_rested is not none, -(load.days_rested else 0), load.waiting)
  })
}

spec fn may_come_before(first: Match, second: Match) -> Bool {
  if first.fit != second.fit { return Int(first.fit) < Int(second.fit) }
  match (first.entry.workload.days_rested, second.entry.workload.days_rested) {
    (none, _) => true
    (some(_), none) => false
    (some(first_days), some(second_days)) => first_days >= second_days
  }
}
