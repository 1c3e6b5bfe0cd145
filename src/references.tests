import calls { Edit }
import server/scenarios { wait }
import ./book
import ./helpers {
  Office, add_deal, approve_call, cancel_call, close_deal, complete_call, dana, date, listing,
  manager, pitch, request_call, salesperson, seen_by, signed_in,
}
import ./main { play }
import ./customers
import ./deals
import ./people

with scenarios

const acme_is_full = "Acme has no calls left in Q1 2027. The next free day is April 1."

test "only the customer's account manager approves, declines or moves a call" {
  play(() => {
    office = Office()
    (waiting, booked) =
      (seen_by(office.sam, office.requested()), seen_by(office.sam, office.approved()))
    (admin, max, sue) = (signed_in("admin"), manager("Max"), salesperson("Sue"))
    for attempt in [
      Server.references.approve(waiting, date("2027-03-10"), ""),
      Server.references.decline(waiting, ""),
      Server.references.move(booked, date("2027-03-11"), ""),
    ] {
      for insider in [office.sam, admin] {
        expect insider.send(attempt) fails e
          and e.message == "Only this customer's account manager can do that."
      }

      for outsider in [max, sue] {
        expect outsider.send(attempt) fails e and e.kind is :not_found
      }
    }

    expect admin.send(Server.references.cancel(booked, "")) fails e and e.kind is :forbidden
  })
}

test "the salesperson has the contact only while their call is approved or completed" {
  play(() => {
    (office, sue) = (Office(), salesperson("Sue"))
    page = Server.book.page(office.acme)
    id = office.requested()
    expect office.sam.send(page).contact is none
    expect office.sam.send(Server.references.get(id)).contact is none
    approve_call(office.mia, id)
    expect office.sam.send(page).contact == dana() and sue.send(page).contact is none
    expect office.sam.send(Server.references.get(id)).contact == dana()
    cancel_call(office.mia, id)
    expect office.sam.send(page).contact is none
    complete_call(office.sam, office.approved("2027-03-01"))
    expect office.sam.send(page).contact == dana()
  })
}

test "approved and completed calls fill a quarter, and a canceled one gives its place back" {
  play(() => {
    office = Office(limit: 2)
    waiting = office.requested()
    complete_call(office.sam, office.approved("2027-03-01"))
    booked = office.approved("2027-03-31")
    expect approve_call(office.mia, waiting) fails e and e.message == acme_is_full
    expect office.requested() fails e and e.message == acme_is_full
    _ = office.approved("2027-04-01")

    cancel_call(office.sam, booked)
    approve_call(office.mia, waiting)
    expect approve_call(office.mia, booked) fails e and e.message == "That call was canceled."
  })
}

test "a call moves freely within its quarter, and needs a place to move to another" {
  play(() => {
    office = Office(limit: 1)
    (mia, march, april) = (office.mia, office.approved(), office.approved("2027-04-10"))
    mia.send(Server.references.move(seen_by(mia, march), date("2027-03-20"), ""))
    into_march = Server.references.move(seen_by(mia, april), date("2027-03-25"), "")
    expect mia.send(into_march) fails e and e.message == acme_is_full
    cancel_call(mia, march)
    mia.send(into_march)
    _ = office.approved("2027-04-10")
  })
}

test "a limit is lowered below what's booked only once that quarter has ended" {
  play(() => {
    office = Office(limit: 2)
    _ = (office.approved(), office.approved())
    lowering = Server.customers.update(office.acme, Edit.of(listing("Acme", 2), listing("Acme", 1)))
    expect office.mia.send(lowering) fails e
      and e.message.starts_with("2 calls are already approved or completed in Q1 2027.")
    wait(31 * 24h)
    _ = signed_in("Mia").send(lowering)
  })
}

test "a call is booked for a day from today until the end of next quarter" {
  play(() => {
    office = Office()
    expect office.requested("2027-02-28") fails e and e.message.starts_with("That day has passed.")
    for day in ["2027-07-01", "9999-12-31"] {
      expect office.requested(day) fails e
        and e.message == "Choose a day in this quarter or the next."
    }

    _ = office.approved("2027-06-30")
    stale = office.requested("2027-03-01")
    wait(24h)
    expect approve_call(office.mia, stale) fails e and e.message.starts_with("That day has passed.")
    office.mia.send(Server.references.approve(seen_by(office.mia, stale), date("2027-03-02"), ""))
  })
}

test "a call is completed only once it's approved and its day has come, and that's final" {
  play(() => {
    office = Office()
    id = office.requested("2027-03-02")
    expect complete_call(office.sam, id) fails e
      and e.message == "That call hasn't been approved yet."
    approve_call(office.mia, id)
    expect complete_call(office.sam, id) fails e and e.message == "That call's day hasn't come yet."
    wait(24h)
    complete_call(office.sam, id)
    expect cancel_call(office.mia, id) fails e
      and e.message == "That call has already been completed."
  })
}

test "once a call's day has come, only the manager can cancel it" {
  play(() => {
    office = Office(limit: 3)
    (waiting, tomorrow) = (office.requested("2027-03-01"), office.approved("2027-03-03"))
    due = [office.approved("2027-03-01"), office.approved("2027-03-02")]
    wait(24h)
    for id in due {
      expect cancel_call(office.sam, id) fails e and e.message.starts_with("Its day has come")
      cancel_call(office.mia, id)
    }

    cancel_call(office.sam, tomorrow)
    cancel_call(office.sam, waiting)
  })
}

test "a salesperson can't take back the place of a call that they've just held" {
  play(() => {
    office = Office(limit: 1)
    held = office.approved("2027-03-01")
    wait(8h)
    expect cancel_call(office.sam, held) fails e and e.kind is :forbidden
    expect office.requested() fails e and e.message == acme_is_full
  })
}

test "a paused customer is neither asked nor booked" {
  play(() => {
    office = Office()
    waiting = office.requested()
    office.mia.send(Server.customers.set_paused(office.acme, true))
    expect office.requested() fails e and e.message == "Acme is paused, and isn't taking calls."
    expect approve_call(office.mia, waiting) fails e and e.message.starts_with("Acme is paused")
  })
}

test "a customer is asked about a deal again only if the first call was called off" {
  play(() => {
    office = Office()
    id = office.requested()
    expect request_call(office.sam, office.deal_of(id), office.acme) fails e
      and e.message == "Acme has already been asked about this deal."
    office.mia.send(Server.references.decline(seen_by(office.mia, id), "Try April."))
    _ = request_call(office.sam, office.deal_of(id), office.acme, "2027-04-05")
  })
}

test "a request with several things wrong is refused for the first of them" {
  play(() => {
    (office, admin) = (Office.in_january(), signed_in("admin"))
    (sam, acme, yesterday) = (office.sam, office.acme, "2027-01-07")
    (initech, hooli) = (office.deal_of(office.requested(buyer: "Initech")), add_deal(sam, "Hooli"))
    office.mia.send(Server.customers.set_paused(acme, true))
    admin.send(Server.people.set_disabled(office.mia.id, true))
    expect request_call(sam, hooli, acme, yesterday) fails e
      and e.message == "Acme is waiting for a new account manager."
    expect request_call(sam, initech, acme, yesterday) fails e
      and e.message == "Acme has already been asked about this deal."

    _ = sam.send(Server.deals.update(initech, Edit.of(pitch("Initech"), pitch("acme"))))
    expect request_call(sam, initech, acme, yesterday) fails e
      and e.message == "Acme is this deal's buyer, and can't be its own reference."
    close_deal(sam, initech, :lost)
    expect request_call(sam, initech, acme, yesterday) fails e
      and e.message == "This deal has closed, so it needs no more calls."
  })
}

test "closing a deal cancels its requests and later calls, but not today's" {
  play(() => {
    office = Office(limit: 3)
    closer = each(office.sam, signed_in("admin"))
    ids = [
      office.requested("2027-03-01"), office.approved("2027-03-02"), office.approved("2027-03-01"),
    ]
    for id in ids { close_deal(closer, office.deal_of(id), :lost) }
    expect ids.map(id => office.status_of(id)) == [:canceled, :canceled, :approved]
    expect request_call(office.sam, office.deal_of(ids[0]), office.acme) fails e
      and e.message == deal_is_closed
    postponing = Server.references.move(seen_by(office.mia, ids[2]), date("2027-03-09"), "")
    expect office.mia.send(postponing) fails e and e.message == deal_is_closed
  })
}

test "a buyer can't be swapped behind the manager's back, before approval or after" {
  play(() => {
    office = Office()
    id = office.requested()
    (deal_id, seen) = (office.deal_of(id), seen_by(office.mia, id))
    _ = office.sam.send(Server.deals.update(deal_id, Edit.of(pitch("Globex"), pitch("Hooli"))))
    expect office.mia.send(Server.references.approve(seen, seen.value.day, "")) fails e
      and e.code == "changed_elsewhere"
    approve_call(office.mia, id)
    expect office.sam.send(
      Server.deals.update(deal_id, Edit.of(pitch("Hooli"), pitch("Globex")))
    ) fails e and e.field == "buyer"
  })
}

test "a customer or a deal that has had a request can't be deleted" {
  play(() => {
    office = Office()
    deal_id = office.deal_of(office.requested())
    expect office.sam.send(Server.deals.delete(deal_id, Seen.of(pitch("Globex")))) fails e
      and e.message.ends_with("Mark it as lost instead.")
    expect office.mia.send(
      Server.customers.delete(office.acme, Seen.of(listing("Acme").profile))
    ) fails e and e.message.ends_with("Pause them instead.")
  })
}
