// Requesting, approving and moving each need a free day. Each scene begins on January 8, 2027.
import tasks
import server/scenarios
import ./customers
import ./helpers {
  Office, add_away, add_deal, approve_call, cancel_call, complete_call, date, go_to, move_call,
  request_call, salesperson, seen_by, set_gap, signed_in,
}
import ./main { play }
import ./references
import ./time_off

with scenarios

const too_near = "Acme needs 14 days between calls, and has another too near that day."
const is_away = "Acme is away on that day."

fn office_with_gap() -> Office {
  office = Office.in_january(limit: 4)
  set_gap(office.mia, office.acme, 14)
  office
}

test "a request keeps the gap on both sides of someone else's call, until that's canceled" {
  play(() => {
    (office, sue) = (office_with_gap(), salesperson("Sue"))
    hers = request_call(sue, add_deal(sue, "Hooli"), office.acme, "2027-01-25")
    approve_call(office.mia, hers)
    _ = (office.requested("2027-01-11"), office.requested("2027-02-08"))
    for day in ["2027-01-12", "2027-02-07"] {
      expect office.requested(day) fails e
        and e.message == "{too_near} The next free day is February 8."
        and e.field == "day"
    }

    cancel_call(sue, hers)
    _ = office.requested("2027-01-12")
  })
}

test "an approval keeps the gap across the end of a quarter" {
  play(() => {
    office = office_with_gap()
    (march, april) = (office.requested("2027-03-25"), office.requested("2027-04-01"))
    approve_call(office.mia, march)
    seen = seen_by(office.mia, april)
    expect office.mia.send(Server.references.approve(seen, date("2027-04-07"), "")) fails e
      and e.message == "{too_near} The next free day is April 8."
    office.mia.send(Server.references.approve(seen, date("2027-04-08"), ""))
  })
}

test "of two approvals that are too near each other and sent at once, exactly one succeeds" {
  set_time_limit(3m)
  play(() => {
    office = office_with_gap()
    approvals = ["2027-03-25", "2027-04-01"].map(
      day => Server.references.approve(seen_by(office.mia, office.requested(day)), date(day), "")
    )
    replies = simulate(only: [], () => tasks.map_index(2, i => office.mia.post_call(approvals[i])))
    expect replies.count(reply => reply.status() == 200) == 1
    expect replies.count(reply => reply.contains(too_near)) == 1
  })
}

test "of an approval and a period over its day that are sent at once, exactly one succeeds" {
  set_time_limit(3m)
  play(() => {
    (office, day) = (Office.in_january(), date("2027-03-03"))
    seen = seen_by(office.mia, office.requested("2027-03-03"))
    statuses = simulate(only: [], () => tasks.map_index(2, i => {
      if i == 0 {
        return office.mia.post_call(Server.references.approve(seen, day, "")).status()
      }

      office.mia.post_call(Server.time_off.add_away(office.acme, day, day)).status()
    }))

    expect statuses.sorted() == [200, 400]
  })
}

test "a call that's being moved isn't in its own way, and a completed one is in a request's" {
  play(() => {
    office = office_with_gap()
    mia = office.mia
    ids = [office.approved("2027-01-11"), office.approved("2027-01-25")]
    expect move_call(mia, ids[1], "2027-01-24") fails e
      and e.message == "{too_near} The next free day is January 25."
    move_call(mia, ids[1], "2027-01-26")
    expect set_gap(mia, office.acme, 16) fails e and e.message.contains("January 11")
    set_gap(mia, office.acme, 15)

    go_to("2027-01-26")
    for id in ids { complete_call(mia, id) }
    set_gap(mia, office.acme, 90)
    expect office.requested("2027-01-27") fails e
      and e.message.ends_with("The next free day is April 26.")
  })
}

test "the next free day for a call that's being moved may use the place that it has" {
  play(() => {
    office = Office.in_january(limit: 1)
    id = office.approved("2027-01-11")
    _ = add_away(office.mia, office.acme, "2027-02-01", "2027-02-10")
    expect move_call(office.mia, id, "2027-02-01") fails e
      and e.message == "{is_away} The next free day is February 11."
    expect office.requested("2027-02-01") fails e
      and e.message == "Acme has no calls left in Q1 2027. The next free day is April 1."
  })
}

test "no call is requested or approved while the customer is away, in periods that overlap" {
  play(() => {
    office = Office.in_january()
    waiting = office.requested("2027-02-14")
    first = add_away(office.mia, office.acme, "2027-02-01", "2027-02-10")
    _ = add_away(office.mia, office.acme, "2027-02-08", "2027-02-14")
    _ = office.requested("2027-01-31")
    refusal = "{is_away} The next free day is February 15."
    for day in ["2027-02-01", "2027-02-14"] {
      expect office.requested(day) fails e and e.message == refusal
    }

    expect approve_call(office.mia, waiting) fails e and e.message == refusal
    office.mia.send(Server.time_off.remove_away(first))
    _ = office.requested("2027-02-07")
    expect office.requested("2027-02-08") fails e and e.message == refusal
  })
}

test "a refusal says if there's no free day, and any other refusal comes first" {
  play(() => {
    office = Office.in_january()
    _ = add_away(office.mia, office.acme, "2027-01-08", "2027-06-30")
    expect office.requested("2027-02-01") fails e
      and e.message == "{is_away} There's no free day from then to the end of next quarter."

    go_to("2027-04-01")
    later = Office { ..office, mia: signed_in("Mia"), sam: signed_in("Sam") }
    expect later.requested("2027-05-03") fails e
      and e.message == "{is_away} The next free day is July 1."
    expect later.requested("2027-03-31") fails e
      and e.message == "That day has passed. Choose today or later."
    later.mia.send(Server.customers.set_paused(office.acme, true))
    expect later.requested("2027-05-03") fails e
      and e.message == "Acme is paused, and isn't taking calls."
  })
}
