import test_tabs { BrowserTab, css }
import server/scenarios
import ./helpers { Office, add_deal, cancel_call, complete_call, request_call, salesperson }
import ./main { play }

with scenarios, test_tabs

// Sam has calls with Acme at every step, requested out of order.
fn busy_office() -> Office {
  office = Office(limit: 9)
  _ = office.requested("2027-03-20", "Later")
  _ = office.requested("2027-03-05", "Sooner")
  _ = office.approved("2027-03-02", "Tomorrow")
  _ = office.approved("2027-03-01", "Today")
  cancel_call(office.sam, office.approved("2027-03-09", "Dropped"))
  complete_call(office.sam, office.approved("2027-03-01", "Held"))
  office
}

fn outline(tab: BrowserTab) -> Text {
  tab.texts(css("section > h2, .call h3 > span:first-child")).join(", ").replace("Acme with ", "")
}

test "each person's calls are grouped by what they have to do" {
  play(() => {
    office = busy_office()
    (mia, sam) = (office.mia.open_tab("/"), office.sam.open_tab("/"))
    booked = "Mark these once they're held (1), Today, Coming up (1), Tomorrow"
    expect outline(mia) == "Needs your answer (2), Sooner, Later, {booked}"
    expect outline(sam) == "{booked}, Waiting for approval (2), Sooner, Later"
    expect mia.texts(css("nav .badge")) == ["3"] and sam.texts(css("nav .badge")) == ["1"]
    expect salesperson("Sue").open_tab("/").is_visible("All quiet")
  })
}

test "past calls are those that are over, with the latest first" {
  play(() => {
    expect busy_office().mia.open_tab("/history").texts(css("tbody tr")) == [
      "Acme Dropped Sam (sam@example.com) Mar 9, 2027 Canceled",
      "Acme Held Sam (sam@example.com) Mar 1, 2027 Completed",
    ]
    expect salesperson("Sue").open_tab("/history").is_visible("You have no past calls yet.")
  })
}

test "a customer's page lists only the calls that its reader is part of" {
  play(() => {
    office = busy_office()
    expect outline(office.mia.open_tab("/customers/{office.acme}"))
      == "Calls, Later, Dropped, Sooner, Tomorrow, Held, Today"
    expect outline(salesperson("Sue").open_tab("/customers/{office.acme}")) == ""
  })
}

test "a manager's request to their own customer is listed once" {
  play(() => {
    office = Office()
    _ = request_call(office.mia, add_deal(office.mia, "Upsell"), office.acme)
    expect outline(office.mia.open_tab("/")) == "Needs your answer (1), Upsell"
  })
}
