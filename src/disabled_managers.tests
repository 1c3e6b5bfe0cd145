// What becomes of a customer while their account manager is disabled.
import tasks
import test_tabs { css }
import server/scenarios { wait }
import ./customers
import ./helpers {
  Account, Office, add_customer, add_deal, approve_call, date, hand_over, handover_of, manager,
  matches, request_call, salesperson, signed_in,
}
import ./main { play }
import ./people
import ./references

with scenarios

const acme_is_waiting = "Acme is waiting for a new account manager."

// How many customers are suggested for the deal, and how many are spared.
fn match_counts(by: Account, deal_id: Str) -> (Int, Int) {
  found = matches(by, deal_id)
  (found.suggested.size, found.spared.size)
}

test "a customer is spared until they're handed over, or their manager is enabled" {
  play(() => {
    (office, admin, sue) = (Office.in_january(), signed_in("admin"), salesperson("Sue"))
    (mia, max) = (office.mia, manager("Max"))
    (waiting, booked, deal_id) = (office.requested(), office.approved(), add_deal(sue, "Hooli"))
    admin.send(Server.people.set_disabled(mia.id, true))
    expect request_call(sue, deal_id, office.acme) fails e and e.message == acme_is_waiting
    expect match_counts(sue, deal_id) == (0, 1)
    expect office.status_of(waiting) is :requested and office.status_of(booked) is :approved

    (ending, in_charge) = each(
      (handover_of(admin, [office.acme], max.id), "Max"),
      (Server.people.set_disabled(mia.id, false), "Mia"),
    )
    admin.send(ending)
    expect match_counts(sue, deal_id) == (1, 0)
    _ = request_call(sue, deal_id, office.acme)
    approve_call(signed_in(in_charge), waiting)
  })
}

test "the screens say who is waiting for a new manager, until that's over" with test_tabs {
  play(() => {
    (office, admin, max) = (Office(), signed_in("admin"), manager("Max"))
    office.mia.send(Server.customers.set_paused(add_customer(office.mia, "Birch"), true))
    _ = (office.requested(), office.approved())
    admin.send(Server.people.set_disabled(office.mia.id, true))
    (everyone, agenda) = (admin.open_tab("/people"), office.sam.open_tab("/"))
    deal = office.sam.open_tab("/deals/{add_deal(office.sam, "Hooli")}", browser: "laptop")
    statuses = css("tbody tr > :nth-child(4)")
    expect everyone.texts(statuses)
      == ["Active", "Active", "Disabled 2 customers to hand over", "Active"]
    expect deal.texts(css(".spared li"))
      == [acme_is_waiting, "Birch is waiting for a new account manager."]
    expect agenda.texts(css(".call .alert"))
      == ["Nobody can answer this yet, since Mia's account is disabled. {acme_is_waiting}"]

    hand_over(admin, [office.acme], max)
    wait(5s)
    expect everyone.texts(statuses)
      == ["Active", "Active", "Disabled 1 customer to hand over", "Active"]
    expect deal.texts(css(".suggestion h3 a")) == ["Acme"]
      and agenda.count(css(".call .alert")) == 0

    admin.send(Server.people.set_disabled(office.mia.id, false))
    wait(5s)
    expect everyone.texts(statuses).all(status => status == "Active")
    expect deal.texts(css(".spared li")) == ["Birch is paused."]
  })
}

test "a request that races with disabling the manager is refused, or says why it waits" {
  set_time_limit(3m)
  play(() => {
    (office, admin) = (Office(), signed_in("admin"))
    deal_id = add_deal(office.sam, "Hooli")
    replies = simulate(only: [], () => tasks.map_index(2, i => if i == 0 {
      admin.post_call(Server.people.set_disabled(office.mia.id, true))
    } else {
      office.sam.post_call(Server.references.request(deal_id, office.acme, date("2027-03-10"), ""))
    }))

    saved = office.sam.send(Server.references.for_deal(deal_id))
    expect replies[0].status() == 200 and saved.all(call => call.awaits_new_manager)
    expect saved.is_empty() == replies[1].contains(acme_is_waiting)
  })
}
