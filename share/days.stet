// Days of the calendar, as both the server and the page count and name them.
import time { Date }
import zone
import ./quarters

// How many days it is from the earlier of the two to the later.
pub fn apart(one: Date, other: Date) -> Int { (Int(one.day_number()) - other.day_number()).abs() }

// Calls are booked until the end of next quarter.
pub fn last_bookable(today: Date) -> Date {
  claim every day: Date {
    (day <= result) == (quarters.of(day) <= quarters.of(today) + 1)
  }

  quarters.last_day(quarters.of(today) + 1)
}

// Such as "February 8". That's enough for a day that's less than a year ahead.
pub fn label(day: Date) -> Text { zone.format("%B %-d", day.start_of_day()) }

// What to say after saying that a day isn't free.
pub fn next_free(day: Date?) -> Text {
  next = day else return "There's no free day from then to the end of next quarter."
  "The next free day is {label(next)}."
}
