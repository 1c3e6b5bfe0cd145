// The field for a call's day, which offers only the days that can be booked.
import time { Date }
import ../../share/days
import ./layout { Field }

pub view DayField(initial: Date, today: Date) {
  <Field
    label="Day of the call"
    name="day"
    type="date"
    value={max(initial, today)}
    min={today}
    max={days.last_bookable(today)}
    required
  />
}
