// The customers who are out of the question for one deal. They're left out of its suggestions, and
// a request for them is refused.
import ./records { Call, Customer, Pitch }
import ./spelling

pub type Exclusion = is_buyer | already_asked

// Returns the first that applies to this customer, if either does. `its_calls` are the deal's.
pub fn of(id: Str, customer: Customer, pitch: Pitch, its_calls: [(Text, Call)]) -> Exclusion? {
  if spelling.is_same(customer.profile.name, pitch.buyer) { return :is_buyer }
  if its_calls.any(((_, call)) => call.customer_id == id and not call.is_called_off()) {
    return :already_asked
  }

  none
}
