import calls { Seen }
import server/access_test
import server/scenarios { TestClient, anonymous }
import server/two_worlds
import ./account
import ./helpers {
  Account, Office, add_away, add_customer, add_deal, approve_call, cancel_call, close_deal,
  complete_call, contact_of, date, handover_of, listing, manager, new_account, pitch, request_call,
  salesperson, seen_by, set_gap, signed_in,
}
import ./main { play }
import ./matching
import ./people
import ./records { Contact }
import ./references
import ./customers
import ./thanks
import ./deals
import ./company
import ./time_off

// This fails if a user can see or change what's another's, or use what's only for admins. It finds
// each export by itself, so only what's meant for everyone is listed.
test "each route keeps users apart" with scenarios {
  set_time_limit(5m)
  access_test.run(play, set_up_users, [
    :shared("/_calls/reset/*"),
    :shared("/_calls/book/*"),
    :shared("/_calls/thanks/board"),

    // Anyone may ask for any customer, and their call then shows that customer's name.
    :shared_input("/_calls/references/request", "customer_id"),
    :shared_input("/_calls/references/with_customer", "id"),
    :shared_reply("/_calls/agenda/* /_calls/references/with_customer"),
    :shared_reply("/_calls/matching/for_deal /_calls/references/get /_calls/references/for_deal"),
  ])
}

// The test above lets a `:shared` route send anything. This one plays a scene twice, changing only
// a secret, and fails if any route then sends an outsider something different.
test "only an admin can tell the email address of a colleague who has no calls" with scenarios {
  set_time_limit(5m)
  two_worlds.run(play, worlds => {
    (admin, bo) = (signed_in("admin"), salesperson("bo"))
    outsiders = [bo.client, anonymous()]
    _ = worlds.secretly_either(
      owner: admin.client,
      outsiders: outsiders,
      () => admin.post_call(Server.people.invite("Ann", "ann@example.com", :salesperson)),
      () => admin.post_call(Server.people.invite("Ann", "amy@example.com", :salesperson)),
    )
    try_handover(bo, [])
    deal_id = add_deal(bo, "Hooli")
    for outsider in outsiders { try_matching(outsider, deal_id) }
  })
}

test "nobody without a booked call can tell anything about a contact" with scenarios {
  set_time_limit(8m)
  two_worlds.run(play, worlds => {
    (office, max, admin) = (Office(), manager("Max"), signed_in("admin"))
    (mia, sam) = (office.mia, office.sam)
    _ = office.requested()
    _ = office.approved(customer_id: add_customer(mia, "Birch"))
    cancel_call(mia, office.approved())
    _ = worlds.secretly_either(
      owner: mia.client,
      outsiders: [sam.client, max.client, admin.client],
      () => mia.post_call(new_contact(office.acme, "ann")),
      () => mia.post_call(new_contact(office.acme, "amy")),
    )

    // A right guess mustn't get a different answer from a wrong one.
    _ = max.post_call(Server.customers.add(listing("Guess", contact: details_of("ann"))))

    // two_worlds can't make up these calls by itself.
    for outsider in [sam, max, admin] {
      _ = outsider.post_call(Server.company.set_time_zone("UTC"))
      _ = outsider.post_call(Server.customers.delete(office.acme, Seen.of(listing("Acme").profile)))
      _ = outsider.post_call(handover_of(outsider, [], max.id))
      name = outsider.send(Server.account.me()).name
      _ = outsider.post_call(Server.account.rename(calls.Edit.of(name, "ann")))
      try_matching(outsider.client, add_deal(outsider, "Hooli"))
    }
  })
}

fn new_contact(acme_id: Str, person: Str) -> calls.ExportCall<customers.Listing> {
  wanted = listing("Acme", contact: details_of(person))
  Server.customers.update(acme_id, calls.Edit.of(listing("Acme"), wanted))
}

// Every one of the details depends on `person`.
fn details_of(person: Str) -> Contact {
  contact_of(person, person, "{person}@customer.example", person)
}

test "a colleague can't tell who an open deal is with, or what it's worth" with scenarios {
  set_time_limit(5m)
  two_worlds.run(play, worlds => {
    (office, max) = (Office(limit: 5), manager("Max"))
    id = office.approved("2027-03-01")
    complete_call(office.sam, id)
    approve_call(office.mia, request_call(max, add_deal(max, "Hooli"), office.acme))
    (held, waiting) = (office.deal_of(id), office.deal_of(office.requested()))
    _ = worlds.secretly(owner: office.sam.client, outsiders: [max.client], () => {
      _ = office.sam.send(
        Server.deals.update(held, calls.Edit.of(pitch("Globex"), pitch("Globex", 7)))
      )
      office.sam.post_call(
        Server.deals.update(waiting, calls.Edit.of(pitch("Globex"), pitch("Initech")))
      )
    })

    try_handover(max, [office.acme])
    for deal_id in [held, waiting, add_deal(max, "Umbrella")] { try_matching(max.client, deal_id) }
  })
}

// two_worlds can't make up this call by itself. It compares the replies.
fn try_handover(outsider: Account, customer_ids: [Text]) {
  _ = outsider.post_call(handover_of(outsider, customer_ids, "nobody"))
}

// There are too many pairs of days for two_worlds to try them all, so this asks about every day.
fn try_matching(outsider: TestClient, deal_id: Str) {
  _ = outsider.post_call(Server.matching.for_deal(deal_id, date("2027-03-01"), date("2027-06-30")))
}

// This is called for each of two users, on one server. Each is an account manager, since they can
// do all that a salesperson can too. (`Customer` is the test's own word for such a user.)
fn set_up_users(name: Str) -> access_test.Customer {
  (user, signed_out, admin) = (manager(name), salesperson("old-{name}"), signed_in("admin"))
  expect signed_out.client.post("/_calls/sign_out", "").status() == 204
  leaver = new_account("left-{name}", :admin)
  add_records(user, name)

  access_test.Customer {
    people: [user.client],
    staff: [copy admin.client],
    staff_only: [
      "/_calls/people/*", "/_calls/handover/*", "/_calls/company/time_zones",
      "/_calls/company/set_time_zone",
    ],
    refused: [(signed_out.client, "/_calls/account/me")],
    leavers: [(leaver.client, admin.client.new_call(Server.people.set_disabled(leaver.id, true)))],
  }
}

// Leaves a record for each export to work on, and sends the calls that the test can't make up.
fn add_records(user: Account, name: Str) {
  customer_id = add_customer(user, "Customer of {name}", limit: 9)
  deal_ids =
    ["Waiting", "Booked", "Held", "New"].map(kind => add_deal(user, "{kind} buyer of {name}"))
  call_ids = deal_ids[..3].map(deal_id => request_call(user, deal_id, customer_id, "2027-03-01"))
  for id in call_ids[1..] { approve_call(user, id) }
  user.send(Server.references.move(seen_by(user, call_ids[1]), date("2027-03-01"), ""))
  complete_call(user, call_ids[2])
  close_deal(user, deal_ids[2], :won)
  user.send(Server.thanks.record(customer_id, Seen.of(List.filled(1, call_ids[2])), ""))

  to_thank = add_deal(user, "Happy buyer of {name}")
  call_id = request_call(user, to_thank, customer_id, "2027-03-01")
  approve_call(user, call_id)
  complete_call(user, call_id)
  close_deal(user, to_thank, :won)

  set_gap(user, customer_id, 0)
  _ = add_away(user, customer_id, "2027-05-01", "2027-05-02")
  user.send(Server.time_off.remove_away(add_away(user, customer_id, "2027-06-01", "2027-06-02")))

  stray = pitch("Stray buyer of {name}")
  user.send(Server.deals.delete(user.send(Server.deals.add(stray)), Seen.of(stray)))
  mistake = listing("Mistake of {name}")
  user.send(
    Server.customers.delete(user.send(Server.customers.add(mistake)), Seen.of(mistake.profile))
  )
}
