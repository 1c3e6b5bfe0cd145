// Who sets a customer's time off, and when that's refused.
import calls { Seen }
import test_tabs { css }
import server/scenarios
import ./book
import ./company
import ./customers
import ./helpers {
  Account, Office, add_away, add_customer, cancel_call, complete_call, go_to, hand_over, listing,
  manager, move_call, set_gap, signed_in,
}
import ./main { play }

with scenarios

// The gap and the periods, as this person is shown them.
fn shown_to(viewer: Account, customer_id: Str) -> Text {
  shown = viewer.send(Server.book.page(customer_id)).time_off
  "{shown.gap}" + shown.away.map(it => ", {it.first} to {it.last}").join("")
}

test "everyone sees a customer's time off, and only their manager changes it" {
  play(() => {
    office = Office.in_january()
    (mia, acme) = (office.mia, office.acme)
    expect shown_to(mia, acme) == "0"
    set_gap(mia, acme, 14)
    _ = add_away(mia, acme, "2027-02-08", "2027-02-14")
    id = add_away(mia, acme, "2027-02-01", "2027-02-10")
    for other in [office.sam, manager("Max"), signed_in("admin")] {
      expect set_gap(other, acme, 7) fails e and e.kind is :forbidden
      expect add_away(other, acme, "2027-05-01", "2027-05-02") fails e and e.kind is :forbidden
      expect other.send(Server.time_off.remove_away(id)) fails e and e.kind is :forbidden
      expect shown_to(other, acme) == "14, 2027-02-01 to 2027-02-10, 2027-02-08 to 2027-02-14"
    }

    mia.send(Server.time_off.remove_away(id))
    expect shown_to(office.sam, acme) == "14, 2027-02-08 to 2027-02-14"
    expect mia.send(Server.time_off.remove_away(id)) fails e and e.kind is :not_found
  })
}

test "a period can't end before it begins or before today, and isn't shown once it has ended" {
  play(() => {
    office = Office.in_january()
    (mia, acme) = (office.mia, office.acme)
    expect add_away(mia, acme, "2027-05-02", "2027-05-01") fails e
      and e.message == "The last day can't be before the first."
    expect add_away(mia, acme, "2027-01-01", "2027-01-07") fails e
      and e.message == "That period has already ended."
    _ = add_away(mia, acme, "2027-01-01", "2027-01-08")
    _ = add_away(mia, acme, "2027-01-09", "9999-12-31")
    expect shown_to(mia, acme) == "0, 2027-01-01 to 2027-01-08, 2027-01-09 to 9999-12-31"
    go_to("2027-01-09")
    expect shown_to(mia, acme) == "0, 2027-01-09 to 9999-12-31"
  })
}

test "a period can't cover an approved call, until that's moved" {
  play(() => {
    office = Office.in_january(limit: 4)
    (mia, acme) = (office.mia, office.acme)
    (_, id) = (office.approved("2027-03-20"), office.approved("2027-03-03"))
    for (first, last) in [("03-01", "03-03"), ("03-03", "03-03"), ("03-03", "03-31")] {
      expect add_away(mia, acme, "2027-{first}", "2027-{last}") fails e
        and e.message == "A call is approved for March 3. Move or cancel it first."
    }

    move_call(mia, id, "2027-03-04")
    _ = add_away(mia, acme, "2027-03-01", "2027-03-03")
  })
}

test "a gap can't grow past the days between an approved call and another" {
  play(() => {
    office = Office.in_january(limit: 4)
    (mia, acme) = (office.mia, office.acme)
    ids = [office.approved("2027-01-26"), office.approved("2027-01-11")]
    expect set_gap(mia, acme, 16) fails e
      and e.message
        == "The call that's approved for January 11 is less than 16 days from another. Move or cancel it first."
    set_gap(mia, acme, 15)

    go_to("2027-01-26")
    complete_call(mia, ids[1])
    expect set_gap(mia, acme, 16) fails e and e.message.contains("approved for January 26")
    complete_call(mia, ids[0])
    set_gap(mia, acme, 90)
  })
}

test "no other call stands in the way of time off" {
  play(() => {
    office = Office.in_january(limit: 4)
    (mia, acme) = (office.mia, office.acme)
    _ = (office.approved("2027-01-08"), office.requested("2027-01-10"))
    _ = office.approved("2027-01-10", customer_id: add_customer(mia, "Birch"))
    cancel_call(mia, office.approved("2027-01-10"))
    go_to("2027-01-09")
    complete_call(mia, office.approved("2027-01-09"))
    set_gap(mia, acme, 90)
    _ = add_away(mia, acme, "2027-01-01", "2027-01-31")
  })
}

test "time off blocks no change of zone and no edit, even if that brings back a clash" {
  play(() => {
    office = Office.in_january(limit: 4)
    (mia, acme) = (office.mia, office.acme)
    (id, _) = (office.approved("2027-01-08"), office.approved("2027-01-08"))
    go_to("2027-01-09", hour: 1)
    set_gap(mia, acme, 30)
    _ = add_away(mia, acme, "2027-01-08", "2027-01-09")
    signed_in("admin").send(Server.company.set_time_zone("Pacific/Honolulu"))

    _ = mia.send(Server.customers.update(acme, Edit.of(listing("Acme", 4), listing("Acme", 3))))
    mia.send(Server.customers.set_paused(acme, true))
    for gap in [30, 29] { set_gap(mia, acme, Gap(gap)) }
    expect set_gap(mia, acme, 30) fails e and e.message.contains("January 8")
    _ = add_away(mia, acme, "2027-02-01", "2027-02-02")
    complete_call(mia, id)
  })
}

test "a handover keeps time off, and gives it to the new manager" {
  play(() => {
    (office, admin, max) = (Office.in_january(), signed_in("admin"), manager("Max"))
    (mia, acme) = (office.mia, office.acme)
    set_gap(mia, acme, 14)
    id = add_away(mia, acme, "2027-02-01", "2027-02-10")
    hand_over(admin, [acme], max)
    expect shown_to(max, acme) == "14, 2027-02-01 to 2027-02-10"
    expect mia.send(Server.time_off.remove_away(id)) fails e and e.kind is :forbidden
    max.send(Server.time_off.remove_away(id))
  })
}

test "a customer's periods are deleted with them" {
  play(() => {
    office = Office.in_january()
    (mia, birch) = (office.mia, add_customer(office.mia, "Birch"))
    ids = [office.acme, birch].map(id => add_away(mia, id, "2027-02-01", "2027-02-10"))
    mia.send(Server.customers.delete(birch, Seen.of(listing("Birch").profile)))
    expect mia.send(Server.time_off.remove_away(ids[1])) fails e
      and e.message == "That period has already been removed."
    expect shown_to(mia, office.acme) == "0, 2027-02-01 to 2027-02-10"
  })
}

// ## The customer's page

test "the manager sets a gap on the customer's page, and each refusal is explained" with test_tabs {
  play(() => {
    office = Office.in_january(limit: 4)
    _ = (office.approved("2027-01-11"), office.approved("2027-01-26"))
    tab = office.mia.open_tab("/customers/{office.acme}")
    expect tab.texts(css(".time-off p"))
      == ["No gap is needed between calls.", "No time away is planned."]
    tab.click("Change the gap")
    for (typed, refusal) in [
      ("91", "Choose a number from 0 to 90."),
      ("-1", "Choose a number from 0 to 90."),
      ("16", "approved for January 11"),
    ] {
      tab.type("Fewest days from one call to the next", typed)
      tab.click("Save")
      expect tab.has_text(css("dialog"), refusal)
    }

    tab.type("Fewest days from one call to the next", "15")
    tab.click("Save")
    expect tab.is_visible("At least 15 days from one call to the next.")
  })
}

test "the manager adds and removes a period, which the others can only read" with test_tabs {
  play(() => {
    office = Office.in_january()
    _ = office.approved("2027-03-03")
    _ = add_away(office.mia, office.acme, "2027-05-01", "2027-05-01")
    tab = office.mia.open_tab("/customers/{office.acme}")
    tab.click("Add time away")
    tab.type("First day", "2027-03-01")
    tab.type("Last day", "2027-03-03")
    tab.click("Add")
    expect tab.has_text(css("dialog"), "A call is approved for March 3.")
    tab.type("Last day", "2027-03-02")
    tab.click("Add")
    for other in [office.sam, manager("Max"), signed_in("admin")] {
      theirs = other.open_tab("/customers/{office.acme}")
      expect theirs.texts(css(".time-off li"))
        == ["Away Mar 1, 2027 to Mar 2, 2027", "Away May 1, 2027"]
      expect theirs.count(css(".time-off button")) == 0
    }

    tab.click("Remove May 1, 2027")
    expect shown_to(office.sam, office.acme) == "0, 2027-03-01 to 2027-03-02"
  })
}

test "the server refuses a gap over 90 too" {
  play(() => {
    office = Office.in_january()
    statuses = [91, 90].map(gap => {
      body = `{"id":"` + office.acme + `","change":{"was":0,"now":` + "{gap}" + "}}"
      office.mia.client.post("/_calls/time_off/set_gap", body).status()
    })

    expect statuses == [400, 200]
  })
}
