// These read a call's card, and press its buttons.
import calls { Edit }
import test_tabs { BrowserTab, css }
import server/scenarios { becomes_true }
import ./account
import ./helpers {
  Account, Office, add_away, add_customer, add_deal, approve_call, cancel_call, close_deal,
  complete_call, date, go_to, new_account, request_call, salesperson, seen_by, set_gap, signed_in,
}
import ./main { play }
import ./references

with scenarios, test_tabs

fn buttons(tab: BrowserTab) -> List<Text> { tab.texts(css(".call-buttons button")) }

test "the manager approves a request, and the contact appears on the salesperson's open page" {
  play(() => {
    office = Office(limit: 3)
    _ = office.approved("2027-04-05", buyer: "Hooli")
    id = office.requested("2027-03-10")
    (mia, sam) =
      (office.mia.open_tab("/calls/{id}"), office.sam.open_tab("/deals/{office.deal_of(id)}"))
    expect sam.texts(css(".call")) == [
      "Mar 10 Wed Acme with Globex Requested Payroll · $50,000 · Requested by Sam (sam@example.com) · Managed by Mia Cancel",
    ]
    expect buttons(mia) == ["Approve", "Decline"]
    expect buttons(signed_in("admin").open_tab("/calls/{id}")).is_empty()
    expect mia.texts(css(".burden"))
      == ["Has a call in 35 days Q1 2027: 3 of 3 left Q2 2027: 2 of 3 left"]

    mia.click("Approve")
    mia.type("Add a note, if you like", "Mornings are best.")
    mia.click("Yes, approve it")
    expect becomes_true(15s, () => sam.is_visible("dana@customer.example"))
    expect sam.texts(css(".note")) == ["Mia: Mornings are best."]
    expect buttons(mia) == ["Move", "Cancel"] and buttons(sam) == ["Cancel"]
  })
}

test "the manager moves a call to today, and the salesperson completes it" {
  play(() => {
    office = Office()
    id = office.approved("2027-03-10")
    mia = office.mia.open_tab("/calls/{id}")
    mia.click("Move")
    mia.type("Day of the call", "2027-03-01")
    mia.click("Yes, move it")
    sam = office.sam.open_tab("/calls/{id}")
    expect sam.texts(css(".day-tile")) == ["Mar 1 Mon"]
    sam.click("Mark completed")
    sam.click("Yes, complete it")
    expect sam.texts(css(".call .badge")) == ["Completed"] and buttons(sam).is_empty()
  })
}

test "one request is declined, and a call is canceled, which hides the contact" {
  play(() => {
    office = Office()
    mia = office.mia.open_tab("/calls/{office.requested()}")
    mia.click("Decline")
    mia.click("Yes, decline it")
    expect mia.texts(css(".call .badge")) == ["Declined"]

    sam = office.sam.open_tab("/calls/{office.approved()}")
    expect sam.is_visible("555-0142")
    sam.click("Cancel")
    sam.click("Yes, cancel it")
    expect sam.texts(css(".call .badge")) == ["Canceled"] and not sam.is_visible("555-0142")
  })
}

test "a request that's withdrawn while the manager is approving it stays canceled" {
  play(() => {
    office = Office()
    id = office.requested()
    (mia, sam) = (office.mia.open_tab("/calls/{id}"), office.sam.open_tab("/calls/{id}"))
    mia.click("Approve")
    sam.click("Cancel")
    mia.set_network(:late_request(2s))
    mia.click("Yes, approve it")
    sam.click("Yes, cancel it")
    expect becomes_true(10s, () => mia.has_text(css("dialog"), "That call was canceled."))
    expect office.status_of(id) is :canceled
  })
}

test "a deal's calls that were called off go below the rest" {
  play(() => {
    office = Office()
    deal_id = office.deal_of(office.approved())
    cancel_call(office.sam, request_call(office.sam, deal_id, add_customer(office.mia, "Birch")))
    expect office.sam.open_tab("/deals/{deal_id}").texts(css(".call .badge"))
      == ["Approved", "Canceled"]
  })
}

// ## A request whose day isn't free

test "a request that another call has crowded out says so on every screen, and keeps waiting" {
  play(() => {
    (office, sue) = (Office.in_january(), salesperson("Sue"))
    set_gap(office.mia, office.acme, 14)
    (his, deal_id) = (office.requested("2027-03-25"), add_deal(sue, "Hooli"))
    hers = request_call(sue, deal_id, office.acme, "2027-04-01")
    expect office.mia.open_tab("/").count(css(".hitch")) == 0
    approve_call(office.mia, his)

    shared: List<Text> = ["/", "/customers/{office.acme}", "/calls/{hers}"]
    for (viewer, addresses) in [(office.mia, shared), (sue, shared + [Text("/deals/{deal_id}")])] {
      for address in addresses {
        expect viewer.open_tab(address).texts(css(".hitch"))
          == ["April 1 isn't free. The next free day is April 8."]
      }
    }

    tab = office.mia.open_tab("/calls/{hers}")
    tab.click("Approve")
    expect tab.has_text(css("dialog"), "April 1 isn't free.")
    expect tab.value("Day of the call") == "2027-04-08"
    tab.click("Yes, approve it")
    expect seen_by(sue, hers).value.day == date("2027-04-08") and tab.count(css(".hitch")) == 0
  })
}

test "a request says that its day has passed, and if no day is free" {
  play(() => {
    office = Office.in_january()
    id = office.requested("2027-01-15")
    go_to("2027-01-16")
    expect office.sam.open_tab("/").texts(css(".hitch"))
      == ["January 15 has passed. The next free day is January 16."]
    _ = add_away(office.mia, office.acme, "2027-01-16", "2027-06-30")
    tab = office.mia.open_tab("/")
    expect tab.texts(css(".hitch"))
      == ["January 15 has passed. There's no free day from then to the end of next quarter."]
    tab.click("Approve")
    expect tab.value("Day of the call") == "2027-01-16" and office.status_of(id) is :requested
  })
}

test "the day in an open approval form stays, if it stops being free" {
  play(() => {
    office = Office.in_january(limit: 1)
    tab = office.mia.open_tab("/calls/{office.requested("2027-01-15")}")
    tab.click("Approve")
    _ = office.approved("2027-02-01")
    expect becomes_true(15s, () => tab.has_text(css("dialog"), "The next free day is April 1."))
    expect tab.value("Day of the call") == "2027-01-15"
    tab.click("Yes, approve it")
    expect tab.has_text(css("dialog"), "Acme has no calls left in Q1 2027.")
  })
}

// ## Two salespeople with one name

test "the manager can tell a request from that of a colleague with the same name" {
  play(() => {
    (office, sue) = (Office.in_january(), salesperson("Sue"))
    expect office.sam.send(Server.account.rename(Edit.of("Sam", "Sue"))) == "Sue"
    _ = (office.requested(), request_call(sue, add_deal(sue, "Globex"), office.acme))
    expect office.mia.open_tab("/").texts(css(".call p.muted")) == [
      "Payroll · $50,000 · Requested by Sue (sam@example.com) · Managed by Mia",
      "Payroll · $50,000 · Requested by Sue (sue@example.com) · Managed by Mia",
    ]
  })
}

test "on every screen, a call at any step names its salesperson only with their address" {
  play(() => {
    office = Office(limit: 9)
    (mia, sam, admin) = (office.mia, office.sam, signed_in("admin"))
    _ = sam.send(Server.account.rename(Edit.of("Sam", "Zed")))
    _ = (office.requested(), office.approved())
    complete_call(sam, office.approved("2027-03-01"))
    mia.send(Server.references.decline(seen_by(mia, office.requested()), "Not now."))
    id = office.requested()
    sam.send(Server.references.cancel(seen_by(sam, id), "Never mind."))

    (customer, call, deal) =
      (Text("/customers/{office.acme}"), Text("/calls/{id}"), Text("/deals/{office.deal_of(id)}"))
    screens: List<(Account, List<Text>)> = [
      (mia, ["/", "/history", customer, call]),
      (sam, ["/", "/history", customer, call, deal]),
      (admin, [customer, call, deal]),
    ]
    for (viewer, addresses) in screens {
      tab = viewer.open_tab("/")
      for address in addresses {
        tab.visit(address)
        shown = tab.texts(css(".call, tbody tr")).join(" ")
        expect shown.contains("Zed (sam@example.com)")
        expect not shown.replace("Zed (sam@example.com)", "").contains("Zed")
        expect not shown.contains("mia@example.com")
      }
    }
  })
}

test "a note has an address only if it's the salesperson's, and past calls go by name and address" {
  play(() => {
    (office, sue, ada) = (Office.in_january(), salesperson("Sue"), new_account("Ada", :admin))
    _ = office.sam.send(Server.account.rename(Edit.of("Sam", "Zed")))
    (his, her_deal) = (office.requested("2027-01-21"), add_deal(sue, "Hooli"))
    hers = request_call(sue, her_deal, office.acme, "2027-01-20")
    close_deal(office.sam, office.deal_of(his), :lost)
    close_deal(ada, her_deal, :lost)

    tab = office.mia.open_tab("/calls/{his}")
    expect tab.texts(css(".note")) == ["Zed (sam@example.com): The deal has closed."]
    tab.visit("/calls/{hers}")
    expect tab.texts(css(".note")) == ["Ada: The deal has closed."]

    tab.visit("/history")
    salespeople = css("tbody .salesperson")
    expect tab.texts(salespeople) == ["Zed (sam@example.com)", "Sue (sue@example.com)"]
    tab.click("Salesperson")
    expect tab.texts(salespeople) == ["Sue (sue@example.com)", "Zed (sam@example.com)"]
    for word in ["sam@", "zed"] {
      tab.type("Search", word)
      expect tab.texts(salespeople) == ["Zed (sam@example.com)"]
    }
  })
}

test "a name can't turn the address after it backward" {
  play(() => {
    office = Office()
    _ = office.sam.send(Server.account.rename(Edit.of("Sam", "Zoë\u{2067}\u{202E}")))
    tab = office.mia.open_tab("/calls/{office.requested()}")
    expect tab.has_text(css(".call"), "Requested by Zoë (sam@example.com)")
  })
}
