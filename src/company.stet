// The company's calendar. Its time zone decides when a day ends, and so when a quarter does.
import calls
import time { Date }
import tzdata
import server/backend { Now, Staff, User }
import ../share/quarters { Quarter }
import ./places
import ./state { State }

pub data Calendar { today: Date, time_zone: Text }

export query calendar(_user: User, db: State, now: Now) -> Calendar {
  Calendar { today: db.today(now), time_zone: db.time_zone }
}

export query time_zones(_staff: Staff) -> List<Text> { tzdata.names() }

export mutation set_time_zone(_staff: Staff, edit db: State, now: Now, name: Text) {
  if tzdata.load(name) is none {
    fail calls.invalid("Choose one of the time zones.", field: "name")
  }

  quarter_was = db.this_quarter(now)
  db.time_zone = name
  if db.this_quarter(now) < quarter_was { check_can_reopen(db, db.this_quarter(now)) }
}

// A zone that's further behind can bring back a quarter that had ended, and a limit may have been
// lowered since.
fn check_can_reopen(db: State, quarter: Quarter) {
  (_, customer) = db.customers.all()
      .to_list()
      .first_where(
        ((id, it)) => places.quarter_over(db.calls, id, it.profile.limit, from: quarter) is not none
      )
    else return

  fail calls.invalid(
    "It's still {quarters.label(quarter)} there, which would put {customer.profile.name} over their limit. Try again once that quarter has ended there.",
    field: "name",
  )
}
