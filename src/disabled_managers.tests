// What becomes of a customer while their account manager is disabled.
import server/scenarios { TestClient }
import ./account { signed_in }
import ./handover
import ./helpers { Office, add_deal, approve_call, go_to, request_call, salesperson }
import ./main { play }
import ./matching
import ./people { id_of, invited }

with scenarios

const acme_is_waiting = "Acme is waiting for a new account manager."

// How many customers are suggested for the deal, and how many are spared.
fn match_counts(by: TestClient, deal_id: Str) -> (Int, Int) {
  found = by.send(Server.matching.for_deal(deal_id, false))
  (found.suggested.size, found.spared.size)
}

test "a customer is spared until they're handed over, or their manager is enabled" {
  play(() => {
    go_to("2027-01-08")
    (office, admin, sue) = (Office(), signed_in("admin"), salesperson("Sue"))
    (mia_id, max_id) = (id_of(admin, "mia"), invited("Max", :account_manager).1)
    (waiting, booked, deal_id) = (office.requested(), office.approved(), add_deal(sue, "Hooli"))
    admin.send(Server.people.set_disabled(mia_id, true))
    expect request_call(sue, deal_id, office.acme) fails e and e.message == acme_is_waiting
    expect match_counts(sue, deal_id) == (0, 1)
    expect office.status_of(waiting) is :requested and office.status_of(booked) is :approved

    (ending, manager) = each(
      (Server.handover.give(handover.everyone(admin), max_id), "Max"),
      (Server.people.set_disabled(mia_id, false), "Mia"),
    )
    admin.send(ending)
    expect match_counts(sue, deal_id) == (1, 0)
    _ = request_call(sue, deal_id, office.acme)
    approve_call(signed_in(manager), waiting)
  })
}
