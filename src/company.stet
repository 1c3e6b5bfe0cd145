// The company's calendar. Its time zone decides when a day ends, and so when a quarter does.
import calls
import time { Date }
import tzdata
import server/backend { Now, Staff, User }
import ./state { State }

pub data Calendar { today: Date, time_zone: Text }

export query calendar(_user: User, db: State, now: Now) -> Calendar {
  Calendar { today: db.today(now), time_zone: db.time_zone }
}

export query time_zones(_staff: Staff) -> List<Text> { tzdata.names() }

export mutation set_time_zone(_staff: Staff, edit db: State, name: Text) {
  if tzdata.load(name) is none {
    fail calls.invalid("Choose one of the time zones.", field: "name")
  }

  db.time_zone = name
}
