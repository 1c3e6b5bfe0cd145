// For how long a call shows its salesperson the customer's contact details.
import calls { Edit }
import test_tabs { css }
import server/scenarios { wait }
import ./agenda
import ./book
import ./company
import ./customers
import ./helpers {
  Account, Office, add_deal, approve_call, cancel_call, complete_call, go_to, listing, request_call,
  signed_in,
}
import ./main { play }
import ./references

with scenarios

// Sam's call with Acme is approved for January 8, which is today. Returns the call's id too.
fn office_with_call() -> (Office, Text) {
  office = Office.in_january()
  id = office.approved("2027-01-08")
  (office, id)
}

// Which of the replies about this call and its customer have any of the contact details.
fn shown_in(viewer: Account, call_id: Str) -> Text {
  call = viewer.send(Server.references.get(call_id))
  replies = [
    ("page", viewer.post_call(Server.book.page(call.customer_id))),
    ("search", viewer.post_call(Server.book.contacts())),
    ("call", viewer.post_call(Server.references.get(call_id))),
    ("deal", viewer.post_call(Server.references.for_deal(call.deal_id))),
    ("customer", viewer.post_call(Server.references.with_customer(call.customer_id))),
    ("own", viewer.post_call(Server.agenda.current())),
    ("own", viewer.post_call(Server.agenda.history())),
  ]
  details = ["Dana", "CFO", "dana@", "555-0142"]
  replies.filter(it => details.any(detail => it.1.contains(detail))).map(it => it.0).join(" ")
}

const everywhere = "page search call deal customer own"

test "a call shows the contact through the 30th day after its own, whether or not it's completed" {
  play(() => {
    (office, id) = office_with_call()
    is_completed = each(false, true)
    if is_completed { complete_call(office.sam, id) }
    go_to("2027-02-07", hour: 23)
    (sam, mia) = (signed_in("Sam"), signed_in("Mia"))
    expect shown_in(sam, id) == everywhere

    go_to("2027-02-08", hour: 0)
    expect shown_in(sam, id) == ""
    expect shown_in(mia, id) == "page search call customer own"  // The deal isn't hers.
    if not is_completed { complete_call(sam, id) }
    expect shown_in(sam, id) == ""
  })
}

test "the 30th day ends in the company's time zone" {
  play(() => {
    (_, id) = office_with_call()
    (zone, day, midnight) =
      each(("Pacific/Honolulu", "2027-02-08", 10), ("Asia/Tokyo", "2027-02-07", 15))
    signed_in("admin").send(Server.company.set_time_zone(zone))
    go_to(day, hour: midnight - 1)
    sam = signed_in("Sam")
    expect shown_in(sam, id) == everywhere
    go_to(day, hour: midnight)
    expect shown_in(sam, id) == ""
  })
}

test "a new call shows the contact again, but only while it's approved" {
  play(() => {
    (office, first) = office_with_call()
    go_to("2027-02-08")
    (sam, mia) = (signed_in("Sam"), signed_in("Mia"))
    second = request_call(sam, add_deal(sam, "Hooli"), office.acme, "2027-02-10")
    expect shown_in(sam, first) == "" and shown_in(sam, second) == ""
    approve_call(mia, second)
    expect shown_in(sam, second) == everywhere
    cancel_call(sam, second)
    expect shown_in(sam, first) == "" and shown_in(sam, second) == ""
  })
}

test "an open page has the latest contact, and then says that it takes a new call" with test_tabs {
  play(() => {
    (office, _) = office_with_call()
    var with_eli = listing("Acme")
    with_eli.contact.name = "Eli"
    _ = office.mia.send(Server.customers.update(office.acme, Edit.of(listing("Acme"), with_eli)))
    go_to("2027-02-07", hour: 23)
    address: Text = "/customers/{office.acme}"
    (sam, admin) = (signed_in("Sam").open_tab(address), signed_in("admin").open_tab(address))
    expect sam.texts(css(".contact strong")) == ["Eli", "Eli"]

    go_to("2027-02-08", hour: 0)
    wait(5s)
    expect sam.count(css(".contact")) == 0
    expect sam.is_visible(
      "Your last call was over 30 days ago, so it takes a new approved call to see this."
    )
    expect admin.is_visible("You'll see this once Mia approves a call for you.")
  })
}
