import tasks
import test_tabs { css }
import server/scenarios { move_clock, wait }
import ./book
import ./customers
import ./helpers { Office, cancel_call, listing, manager, signed_in }
import ./main { play }

with scenarios

test "an admin sets the time zone, which decides what day it is" with test_tabs {
  play(() => {
    tab = signed_in("admin").open_tab("/settings")
    expect tab.has_text(css("main"), "It's now Mar 1, 2027.")
    tab.type("The company's time zone", "Pacific/Honolulu")
    tab.click("Save")
    expect tab.has_text(css("main"), "It's now Feb 28, 2027.")
  })
}

test "only an admin sets the time zone, and only to one that exists" {
  play(() => {
    expect manager("Mia").send(Server.company.set_time_zone("Asia/Tokyo")) fails e
      and e.kind is :forbidden
    expect signed_in("admin").send(Server.company.set_time_zone("Mars/Olympus")) fails e
      and e.message == "Choose one of the time zones."
  })
}

// Fills Acme's two places on March 31, and waits until about noon that day, in UTC. It's then April
// in Kiritimati, which is 14 hours ahead, and the admin sets that zone. Returns Acme's id and a
// call's.
fn end_a_full_quarter_early() -> (Text, Text) {
  office = Office(limit: 2)
  (call_id, _) = (office.approved("2027-03-31"), office.approved("2027-03-31"))
  wait(30 * 24h + 3h)
  signed_in("admin").send(Server.company.set_time_zone("Pacific/Kiritimati"))
  (office.acme, call_id)
}

fn lowering(acme: Str) -> calls.ExportCall<customers.Listing> {
  Server.customers.update(acme, calls.Edit.of(listing("Acme", 2), listing("Acme", 1)))
}

// What the book says of Acme's places in this quarter.
fn places_shown() -> Text {
  usage = signed_in("Sam").send(Server.book.list())[0].workload.this_quarter
  "{quarters.label(usage.quarter)}: {usage.left} of {usage.limit} left"
}

test "the time zone doesn't bring back a quarter that has more calls than a limit now allows" {
  play(() => {
    (acme, call_id) = end_a_full_quarter_early()
    (admin, mia, going_back) =
      (signed_in("admin"), signed_in("Mia"), Server.company.set_time_zone("UTC"))
    _ = mia.send(lowering(acme))
    expect admin.send(going_back) fails e
      and e.field == "name"
      and e.message.starts_with("It's still Q1 2027 there, which would put Acme over their limit.")
    expect places_shown() == "Q2 2027: 1 of 1 left"

    is_patient = each(true, false)
    if is_patient { wait(12h) } else { cancel_call(mia, call_id) }
    admin.send(going_back)
    expect places_shown()
      == if is_patient { "Q2 2027: 1 of 1 left" } else { "Q1 2027: 0 of 1 left" }
  })
}

test "a time zone that ended the quarter by mistake can be put back, and its calls count again" {
  play(() => {
    (acme, _) = end_a_full_quarter_early()
    signed_in("admin").send(Server.company.set_time_zone("UTC"))
    expect places_shown() == "Q1 2027: 0 of 2 left"
    expect signed_in("Mia").send(lowering(acme)) fails e and e.field == "profile.limit"
  })
}

test "when a lower limit races with putting the time zone back, just one is saved" {
  set_time_limit(3m)
  play(() => {
    (acme, _) = end_a_full_quarter_early()
    (admin, mia) = (signed_in("admin"), signed_in("Mia"))
    statuses = simulate(only: [], () => tasks.map_index(2, i => {
      if i == 0 { return mia.post_call(lowering(acme)).status() }
      admin.post_call(Server.company.set_time_zone("UTC")).status()
    }))

    expect statuses.count(status => status == 200) == 1
    expect places_shown()
      == if statuses[0] == 200 { "Q2 2027: 1 of 1 left" } else { "Q1 2027: 0 of 2 left" }
  })
}

// The server's clock runs into April, Mia lowers Acme's limit, and the clock is put right. Acme
// then have two calls this quarter, and a limit of one. Returns their id.
fn lower_a_limit_while_the_clock_is_fast() -> Text {
  office = Office(limit: 2)
  _ = (office.approved(), office.approved())
  move_clock(32 * 24h)
  _ = signed_in("Mia").send(lowering(office.acme))
  move_clock(-32 * 24h)
  office.acme
}

test "a customer whom a wrong clock left over their limit can still be edited" {
  play(() => {
    acme = lower_a_limit_while_the_clock_is_fast()
    var wanted = listing("Acme", 1)
    wanted.contact.phone = "555-0199"
    change = calls.Edit.of(listing("Acme", 1), wanted)
    expect signed_in("Mia").send(Server.customers.update(acme, change)) == wanted
  })
}

test "the book says so if a wrong clock left a customer over their limit" with test_tabs {
  play(() => {
    _ = lower_a_limit_while_the_clock_is_fast()
    expect signed_in("Sam").open_tab("/customers").texts(css(".places"))
      == ["1 over the limit of 1"]
  })
}
