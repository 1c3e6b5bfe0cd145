// Days of the calendar, as both the server and the page count and name them.
import time { Date }
import zone

// How many days it is from the earlier of the two to the later.
pub fn apart(one: Date, other: Date) -> Int { (Int(one.day_number()) - other.day_number()).abs() }

// Such as "February 8". That's enough for a day that's less than a year ahead.
pub fn label(day: Date) -> Text { zone.format("%B %-d", day.start_of_day()) }
