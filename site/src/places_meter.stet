// A customer's places in a quarter, as a row of dots and in words.
import ../../src/workload { Usage }

// More dots than this can't be counted at a glance, so only the words are shown.
const most_dots = 10

pub view PlacesMeter(usage: Usage) {
  <span class="places" class.full={usage.left <= 0}>
    if usage.limit <= most_dots {
      <span
        class="pips"
        aria-hidden="true"
        data-tip="{usage.completed} completed, {usage.approved} approved"
      >
        for place in 0..usage.limit { <i class={kind_of(place, usage)}></i> }
      </span>
    }
    // A customer is only over their limit if the server's clock has been set back.
    if usage.left < 0 {
      "{-usage.left} over the limit of {usage.limit}"
    } else {
      "{usage.left} of {usage.limit} left"
    }
  </span>
}

fn kind_of(place: Int, usage: Usage) -> Literal {
  if place < usage.completed { return "completed" }
  if place < usage.completed + usage.approved { "approved" } else { "free" }
}
