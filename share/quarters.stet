// Calendar quarters, in which a customer's calls are counted.
import time { Date }

// Quarters are numbered one after another from the year 0, so the next one is always one more.
pub type Quarter = Int

pub fn of(day: Date) -> Quarter { Int(day.year) * 4 + (Int(day.month) - 1) / 3 }

// Such as "Q1 2027".
pub fn label(quarter: Quarter) -> Text { "Q{quarter.floor_mod(4) + 1} {quarter.floor_div(4)}" }

pub fn first_day(quarter: Quarter) -> Date {
  Date.of(quarter.floor_div(4), quarter.floor_mod(4) * 3 + 1, 1)
    else panic("only quarters near today's are asked for")
}

pub fn last_day(quarter: Quarter) -> Date {
  first_day(quarter + 1).plus_days(-1) else panic("only quarters near today's are asked for")
}

pub proof fn counts_calendar_quarters(first: Date, second: Date) {
  claim (of(first) == of(second))
    == (first.year == second.year and every last_month in [3, 6, 9] {
      (first.month <= last_month) == (second.month <= last_month)
    })
}

pub proof fn the_next_is_one_more(earlier: Date, later: Date) {
  claim if earlier.month is 3 | 6 | 9
      and later.year == earlier.year
      and later.month == earlier.month + 1 {
    of(later) == of(earlier) + 1
  }

  claim if earlier.month == 12 and later.year == earlier.year + 1 and later.month == 1 {
    of(later) == of(earlier) + 1
  }
}
