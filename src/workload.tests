import test_tabs { css }
import server/scenarios { wait }
import ./helpers { Office, add_customer, cancel_call, complete_call, date, signed_in }
import ./main { play }
import ./records { Status }

fn call(status: Status, day: Str) -> Call {
  Call { deal_id: "", customer_id: "", day: date(day), topic: "", status }
}

test "rest is counted from the latest booked call, in whatever order they were saved" {
  today = date("2027-03-01")
  calls = [
    call(:completed, "2026-11-01"),
    call(:approved, "2027-01-30"),
    call(:completed, "2026-12-01"),
    call(each(Status.requested, Status.declined, Status.canceled), "2027-02-20"),
  ]

  expect days_rested(calls, today) == 30
  expect days_rested(calls[3..], today) is none and days_rested([], today) is none
  expect days_rested([call(:approved, "2027-03-04")], today) == -3
}

test "the book and the customer's page show each quarter's places, and roll over"
    with scenarios, test_tabs {
  play(() => {
    office = Office(limit: 4)
    _ = add_customer(office.mia, "Birch", limit: 1)
    complete_call(office.sam, office.approved("2027-03-01"))
    _ = (office.approved(), office.approved(), office.approved("2027-04-01"), office.requested())
    cancel_call(office.mia, office.approved("2027-04-20"))

    tab = office.sam.open_tab("/customers")
    expect tab.texts(css("tbody tr")) == [
      "A Acme Retail Payroll Mia 1 of 4 left Has a call in 31 days",
      "B Birch Retail Payroll Mia 1 of 1 left Never called",
    ]
    tab.visit("/customers/{office.acme}")
    expect tab.texts(css(".stats > div")) == [
      "Calls in Q1 2027 1 of 4 left 1 completed, 2 approved",
      "Calls in Q2 2027 3 of 4 left 0 completed, 1 approved",
      "Rest Has a call in 31 days 1 request waiting",
    ]
    expect [".completed", ".approved", ".free"].map(kind => tab.count(css(".stats .pips {kind}")))
      == [1, 3, 4]

    tab.close()
    wait(33 * 24h)
    expect signed_in("Sam")
      .open_tab("/customers", browser: "later")
      .texts(css("tbody tr"))[0]
      .ends_with("3 of 4 left Rested 2 days")
  })
}

test "sorting the book by rest counts someone who was never called as the most rested"
    with scenarios, test_tabs {
  play(() => {
    office = Office()
    _ = (office.approved("2027-03-01"), add_customer(office.mia, "Aardvark"))
    wait(48h)
    tab = office.sam.open_tab("/customers")
    tab.click("Rest")
    expect tab.texts(css("tbody td:last-child")) == ["Rested 2 days", "Never called"]
  })
}
