import test_tabs { css }
import server/scenarios { wait }
import ./account { signed_in }
import ./customers
import ./helpers { Office, add_customer, add_deal, cancel_call, request_call, seen_by }
import ./main { play }
import ./references

with scenarios, test_tabs

const suggested_names = ".suggestion h3 a"

test "the best fits come first, and among them whoever has rested longest" {
  play(() => {
    office = Office()
    ids = ["Birch", "Cedar", "elm", "Fir"].map(
      name => add_customer(office.mia, name, industry: " retail")
    )
    _ = add_customer(office.mia, "Aspen", product: "Benefits")
    _ = add_customer(office.mia, "Zinnia", industry: "Health")
    _ = add_customer(office.mia, "Unrelated", industry: "Health", product: "Benefits")
    _ = office.approved("2027-03-03")
    _ = office.approved("2027-03-01", customer_id: ids[0])
    _ = office.requested(customer_id: ids[1])
    cancel_call(office.mia, office.approved(customer_id: ids[2]))
    _ = office.approved("2027-04-02", customer_id: add_customer(office.mia, "Alder"))
    wait(72h)

    tab = office.sam.open_tab("/deals/{add_deal(office.sam, "Hooli")}")
    tab.click("Show 3 more")
    expect tab.texts(css(suggested_names))
      == ["elm", "Fir", "Cedar", "Birch", "Acme", "Alder", "Zinnia", "Aspen"]
    expect tab.texts(css(".suggestion .workload"))[2..6] == [
      "Never called 2 of 2 left 1 request waiting",
      "Rested 3 days 1 of 2 left",
      "Rested 1 day 1 of 2 left",
      "Has a call in 29 days 2 of 2 left",
    ]
    expect tab.texts(css(".suggestion .badge"))[5..]
      == ["Same industry and product", "Same product", "Same industry"]
  })
}

test "those who are full or paused are spared, and the full ones are back next quarter" {
  play(() => {
    office = Office(limit: 1)
    _ = office.approved()
    office.mia.send(Server.customers.set_paused(add_customer(office.mia, "Birch"), true))
    tab = office.sam.open_tab("/deals/{add_deal(office.sam, "Hooli")}")
    expect tab.is_visible("Nobody else with this industry or product can take a call then.")
    expect tab.texts(css(".spared li"))
      == ["Acme has no calls left in Q1 2027.", "Birch is paused."]
    tab.click("Next quarter")
    expect tab.texts(css(suggested_names)) == ["Acme"]
    tab.click("Request a call with Acme")
    expect tab.value("Day of the call") == "2027-04-01"
  })
}

test "a customer who has been asked about a deal isn't suggested for it, until that's called off" {
  play(() => {
    office = Office()
    deal_id = add_deal(office.sam, "Hooli")
    id = request_call(office.sam, deal_id, office.acme)
    expect office.sam.send(Server.matching.for_deal(deal_id, false)).suggested.is_empty()
    cancel_call(office.sam, id)
    expect office.sam.send(Server.matching.for_deal(deal_id, false)).suggested.size == 1
  })
}

test "a customer who has declined can be asked again, but isn't the one that's recommended" {
  play(() => {
    office = Office()
    _ = add_customer(office.mia, "Birch")
    id = office.requested()
    office.mia.send(Server.references.decline(seen_by(office.mia, id), ""))
    tab = office.sam.open_tab("/deals/{office.deal_of(id)}")
    expect tab.texts(css(".suggestion h3"))[0]
      == "Acme Same industry and product Declined for this deal"
    expect tab.texts(css(".best h3 a")) == ["Birch"]
  })
}

test "if the last place goes while a request is being typed, the form says so and keeps the words" {
  play(() => {
    office = Office(limit: 1)
    tab = office.sam.open_tab("/deals/{add_deal(office.sam, "Hooli")}")
    tab.click("Request a call with Acme")
    tab.type("What does the buyer want to know?", "Support")
    _ = office.approved()
    wait(5s)
    tab.click("Send the request")
    expect tab.has_text(css("dialog"), "Acme has no calls left in Q1 2027.")
    expect tab.value("What does the buyer want to know?") == "Support"
    tab.type("Day of the call", "2027-04-06")
    tab.click("Send the request")
    expect tab.is_visible("Your request has gone to Mia.")
  })
}

test "the day that's proposed is a week away, but stays in the quarter" {
  play(() => {
    office = Office()
    (days_later, proposed) = each((0, "2027-03-08"), (27, "2027-03-31"))
    deal_id = add_deal(office.sam, "Hooli")
    wait(days_later * 24h)
    tab = signed_in("Sam").open_tab("/deals/{deal_id}")
    tab.click("Request a call with Acme")
    expect tab.value("Day of the call") == proposed
  })
}
