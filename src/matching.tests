import test_tabs { BrowserTab, css }
import server/scenarios { becomes_true, wait }
import ./company
import ./customers
import ./helpers {
  Office, add_away, add_customer, add_deal, cancel_call, complete_call, date, go_to, manager,
  matches, request_call, seen_by, set_gap, signed_in,
}
import ./main { play }
import ./people
import ./references

with scenarios, test_tabs

const suggested_names = ".suggestion h3 a"

test "the best fits come first, and among them whoever has rested longest" {
  play(() => {
    office = Office()
    ids = ["Birch", "Cedar", "elm", "Fir"].map(
      name => add_customer(office.mia, name, industry: " retail")
    )
    _ = add_customer(office.mia, "Aspen", product: "Benefits")
    _ = add_customer(office.mia, "Zinnia", industry: "Health")
    _ = add_customer(office.mia, "Unrelated", industry: "Health", product: "Benefits")
    _ = office.approved("2027-03-03")
    _ = office.approved("2027-03-01", customer_id: ids[0])
    _ = office.requested(customer_id: ids[1])
    cancel_call(office.mia, office.approved(customer_id: ids[2]))
    _ = office.approved("2027-04-02", customer_id: add_customer(office.mia, "Alder"))
    wait(72h)

    tab = office.sam.open_tab("/deals/{add_deal(office.sam, "Hooli")}")
    tab.click("Show 3 more")
    expect tab.texts(css(suggested_names))
      == ["elm", "Fir", "Cedar", "Birch", "Acme", "Alder", "Zinnia", "Aspen"]
    expect tab.texts(css(".suggestion .workload"))[2..6] == [
      "Never called Free on March 11 Q1 2027: 2 of 2 left 1 request waiting",
      "Rested 3 days Free on March 11 Q1 2027: 1 of 2 left",
      "Rested 1 day Free on March 11 Q1 2027: 1 of 2 left",
      "Has a call in 29 days Free on March 11 Q1 2027: 2 of 2 left",
    ]
    expect tab.texts(css(".suggestion .badge"))[5..]
      == ["Same industry and product", "Same product", "Same industry"]
  })
}

test "those who are full or paused are spared, and the full ones are back next quarter" {
  play(() => {
    office = Office(limit: 1)
    _ = office.approved()
    office.mia.send(Server.customers.set_paused(add_customer(office.mia, "Birch"), true))
    tab = office.sam.open_tab("/deals/{add_deal(office.sam, "Hooli")}")
    expect tab.is_visible("Nobody else with this industry or product can take a call then.")
    expect tab.texts(css(".spared li")) == ["Acme isn't free until April 1.", "Birch is paused."]
    choose_days(tab, "2027-04-01", "2027-06-30")
    expect tab.texts(css(suggested_names)) == ["Acme"]
    tab.click("Request a call with Acme")
    expect tab.value("Day of the call") == "2027-04-01"
  })
}

test "a customer who has been asked about a deal isn't suggested for it, until that's called off" {
  play(() => {
    office = Office()
    deal_id = add_deal(office.sam, "Hooli")
    id = request_call(office.sam, deal_id, office.acme)
    expect matches(office.sam, deal_id).suggested.is_empty()
    cancel_call(office.sam, id)
    expect matches(office.sam, deal_id).suggested.size == 1
  })
}

test "a customer who has declined can be asked again, but isn't the one that's recommended" {
  play(() => {
    office = Office()
    _ = add_customer(office.mia, "Birch")
    id = office.requested()
    office.mia.send(Server.references.decline(seen_by(office.mia, id), ""))
    tab = office.sam.open_tab("/deals/{office.deal_of(id)}")
    expect tab.texts(css(".suggestion h3"))[0]
      == "Acme Same industry and product Declined for this deal"
    expect tab.texts(css(".best h3 a")) == ["Birch"]
  })
}

test "if the last place goes while a request is being typed, the form says so and keeps the words" {
  play(() => {
    office = Office(limit: 1)
    tab = office.sam.open_tab("/deals/{add_deal(office.sam, "Hooli")}")
    tab.click("Request a call with Acme")
    tab.type("What does the buyer want to know?", "Support")
    _ = office.approved()
    wait(5s)
    tab.click("Send the request")
    expect tab.has_text(css("dialog"), "Acme has no calls left in Q1 2027.")
    expect tab.value("What does the buyer want to know?") == "Support"
    tab.type("Day of the call", "2027-04-06")
    tab.click("Send the request")
    expect tab.is_visible("Your request has gone to Mia.")
  })
}

test "the day that's proposed is a week away, even if that's in the next quarter" {
  play(() => {
    office = Office()
    (days_later, proposed) = each((0, "2027-03-08"), (27, "2027-04-04"))
    deal_id = add_deal(office.sam, "Hooli")
    wait(days_later * 24h)
    tab = signed_in("Sam").open_tab("/deals/{deal_id}")
    tab.click("Request a call with Acme")
    expect tab.value("Day of the call") == proposed
  })
}

// ## The days that suit the buyer

fn choose_days(tab: BrowserTab, first: Str, last: Str) {
  tab.type("Buyer's first day", first)
  tab.type("Buyer's last day", last)
  tab.click("Find who's free")
}

fn buyers_days(tab: BrowserTab) -> Text {
  "{tab.value("Buyer's first day")} to {tab.value("Buyer's last day")}"
}

test "a customer is suggested with their first free day, or else spared until their next" {
  set_time_limit(2m)
  play(() => {
    office = Office.in_january(limit: 4)
    (mia, sam) = (office.mia, office.sam)
    (birch, cedar) = (add_customer(mia, "Birch", limit: 4), add_customer(mia, "Cedar", limit: 1))
    _ = add_away(mia, office.acme, "2027-01-08", "2027-01-31")
    set_gap(mia, birch, 14)
    for id in [birch, cedar] {
      complete_call(sam, office.approved("2027-01-08", customer_id: id))
    }

    tab = sam.open_tab("/deals/{add_deal(sam, "Hooli")}")
    expect buyers_days(tab) == "2027-01-15 to 2027-02-07"
    expect tab.texts(css("{suggested_names}, .free-day"))
      == ["Acme", "Free on February 1", "Birch", "Free on January 22"]
    expect tab.texts(css(".spared li")) == ["Cedar isn't free until April 1."]

    choose_days(tab, "2027-01-08", "2027-01-21")
    expect tab.count(css(".suggestion")) == 0
      and tab.texts(css(".spared li")) == [
        "Acme isn't free until February 1.",
        "Birch isn't free until January 22.",
        "Cedar isn't free until April 1.",
      ]
    choose_days(tab, "2027-01-08", "2027-01-22")
    expect buyers_days(tab) == "2027-01-08 to 2027-01-22"
    expect tab.texts(css(suggested_names)) == ["Birch"]

    choose_days(tab, "2027-03-29", "2027-04-02")
    tab.reload()
    expect buyers_days(tab) == "2027-03-29 to 2027-04-02"
    expect tab.texts(css("{suggested_names}, .workload > span")) == [
      "Acme", "Free on March 29", "Q1 2027: 4 of 4 left",
      "Birch", "Free on March 29", "Q1 2027: 3 of 4 left",
      "Cedar", "Free on April 1", "Q2 2027: 1 of 1 left",
    ]
    tab.click("Request a call with Cedar")
    expect tab.value("Day of the call") == "2027-04-01"
  })
}

test "someone with no free day at all is spared, and a pause comes first as the reason" {
  play(() => {
    office = Office.in_january()
    _ = add_away(office.mia, office.acme, "2027-01-08", "2027-06-30")
    address = "/deals/{add_deal(office.sam, "Hooli")}"
    expect office.sam.open_tab(address).texts(css(".spared li"))
      == ["Acme has no free day from then to the end of next quarter."]
    go_to("2027-04-01")
    wait(2s)  // The date that the server shares among tabs may be a second old.
    sam = signed_in("Sam")
    expect sam.open_tab(address).texts(css(".spared li")) == ["Acme isn't free until July 1."]
    signed_in("Mia").send(Server.customers.set_paused(office.acme, true))
    expect sam.open_tab(address).texts(css(".spared li")) == ["Acme is paused."]
  })
}

test "those who are spared go by name, each with the first reason that applies" {
  play(() => {
    (office, max) = (Office.in_january(), manager("Max"))
    mia = office.mia
    _ = add_away(mia, office.acme, "2027-01-08", "2027-02-28")
    for (its_manager, name) in [(max, "Delta"), (mia, "cedar")] {
      id = add_customer(its_manager, name)
      _ = add_away(its_manager, id, "2027-01-08", "2027-02-28")
      its_manager.send(Server.customers.set_paused(id, true))
    }

    _ = add_away(mia, add_customer(mia, "Birch"), "2027-01-08", "2027-06-30")
    signed_in("admin").send(Server.people.set_disabled(max.id, true))

    tab = office.sam.open_tab("/deals/{add_deal(office.sam, "Hooli")}")
    expect tab.count(css(".suggestion")) == 0
    expect tab.texts(css(".spared li")) == [
      "Acme isn't free until March 1.",
      "Birch has no free day from then to the end of next quarter.",
      "cedar is paused.",
      "Delta is waiting for a new account manager.",
    ]
  })
}

test "if two things are wrong with the buyer's days, only the first is given" {
  play(() => {
    office = Office.in_january()
    deal_id = add_deal(office.sam, "Hooli")
    for (first, last, refusal) in [
      ("2027-01-07", "2027-01-06", "The last day can't be before the first."),
      ("2027-07-02", "2027-07-01", "The last day can't be before the first."),
      ("2027-01-07", "2027-07-01", "The first day has passed. Choose today or later."),
    ] {
      tab = office.sam.open_tab("/deals/{deal_id}?first={first}&last={last}")
      expect tab.texts(css("main .alert")) == [refusal]
    }
  })
}

test "days that are out of order, past or beyond next quarter are refused, and can be corrected" {
  set_time_limit(2m)
  play(() => {
    office = Office.in_january()
    deal_id = add_deal(office.sam, "Hooli")
    (first, last, refusal) = each(
      ("2027-02-02", "2027-02-01", "The last day can't be before the first."),
      ("2027-01-07", "2027-02-01", "The first day has passed. Choose today or later."),
      ("2027-02-01", "2027-07-01", "Choose days in this quarter or the next."),
    )
    answer = office.sam.send(Server.matching.for_deal(deal_id, date(first), date(last)))
    expect answer == :refused(refusal)

    tab = office.sam.open_tab("/deals/{deal_id}?first={first}&last={last}")
    expect tab.is_visible(refusal) and tab.is_visible("We won")
    expect tab.count(css(".suggestion")) == 0
    choose_days(tab, "2027-01-08", "2027-06-30")
    expect tab.texts(css(suggested_names)) == ["Acme"] and not tab.is_visible(refusal)
  })
}

test "overnight, the refusal takes the list's place, and new days bring back one that keeps up" {
  set_time_limit(2m)
  play(() => {
    office = Office.in_january()
    (birch, _) = (add_customer(office.mia, "Birch"), add_customer(office.mia, "Cedar"))
    tab = office.sam.open_tab("/deals/{add_deal(office.sam, "Hooli")}")
    choose_days(tab, "2027-01-08", "2027-01-08")
    expect tab.texts(css(suggested_names)) == ["Acme", "Birch", "Cedar"]

    go_to("2027-01-09", hour: 0)
    wait(5s)
    expect tab.count(css(".suggestion, .spared, .empty")) == 0
    office.mia.send(Server.customers.set_paused(office.acme, true))
    wait(5s)
    expect tab.count(css(".suggestion, .spared, .empty")) == 0 and not tab.is_visible("Dismiss")
    expect tab.texts(css("main .alert")) == ["The first day has passed. Choose today or later."]

    choose_days(tab, "2027-01-09", "2027-01-09")
    expect tab.texts(css("{suggested_names}, .free-day, .spared li, main .alert"))
      == ["Birch", "Free on January 9", "Cedar", "Free on January 9", "Acme is paused."]
    office.mia.send(Server.customers.set_paused(birch, true))
    expect becomes_true(15s, () => tab.texts(css(suggested_names)) == ["Cedar"])
  })
}

type Happening = next_day | zone_behind | zone_ahead | pause | resume | booking

// It starts on April 1 in UTC, so a zone that's behind brings back a day and a quarter.
test "a deal that's left open shows what a new tab does, whatever happens" (
  happenings: [Happening; 5],
  first: u8,
  last: u8,
) {
  set_time_limit(3m)
  play(() => {
    go_to("2027-04-01", hour: 5)
    (office, admin) = (Office(limit: 5), signed_in("admin"))
    days = ["2027-03-31", "2027-04-01", "2027-04-02", "2027-07-01"]
    address =
      "/deals/{add_deal(office.sam, "Hooli")}?first={days[first % 3]}&last={days[1 + last % 3]}"
    tab = office.sam.open_tab(address)
    var today = 1
    for happening in happenings {
      match happening {
        :next_day => {
          today += 1
          go_to("2027-04-0{today}", hour: 5)
        }
        :zone_behind => admin.send(Server.company.set_time_zone("Pacific/Honolulu"))
        :zone_ahead => admin.send(Server.company.set_time_zone("UTC"))
        :pause | :resume =>
          office.mia.send(Server.customers.set_paused(office.acme, happening is :pause))
        :booking => {
          office.mia.send(Server.customers.set_paused(office.acme, false))
          _ = office.approved("2027-04-20")
        }
      }

      wait(5s)
      fresh = office.sam.open_tab(address)
      expect tab.screen() == fresh.screen()
      fresh.close()
    }
  })
}

// ## Customers who are spoken for

test "deals in a row are spread over the customers who have room, until their requests' day passes" {
  play(() => {
    office = Office.in_january(limit: 1)
    (mia, sam) = (office.mia, office.sam)
    birch = add_customer(mia, "Birch", limit: 3)
    _ = add_customer(mia, "Cedar", limit: 4, industry: "Health")
    complete_call(sam, office.approved("2027-01-08", customer_id: birch))
    for name in ["Acme", "Birch", "Birch", "Cedar"] {
      deal_id = add_deal(sam, "Globex")
      best = matches(sam, deal_id, "2027-01-15", "2027-02-07").suggested[0].entry
      expect best.profile.name == name
      _ = request_call(sam, deal_id, best.id, "2027-01-15")
    }

    tab = sam.open_tab("/deals/{add_deal(sam, "Hooli")}")
    expect tab.texts(css(".suggestion h3")) == [
      "Cedar Same product",
      "Acme Same industry and product Spoken for",
      "Birch Same industry and product Spoken for",
    ]

    go_to("2027-01-16")
    wait(5s)
    expect tab.texts(css(suggested_names)) == ["Acme", "Birch", "Cedar"]
    expect not tab.is_visible("Spoken for")
    tab.visit("/")
    expect tab.texts(css(".hitch")).map(it => it[..])
      == ["January 15 has passed. The next free day is January 16."; 4]
  })
}

test "only the first free day's quarter counts, and someone who is spoken for can still be asked" {
  play(() => {
    office = Office.in_january(limit: 1)
    _ = office.requested("2027-01-08")
    tab = office.sam.open_tab("/deals/{add_deal(office.sam, "Hooli")}")
    choose_days(tab, "2027-04-01", "2027-04-02")
    expect tab.count(css(".suggestion")) == 1 and not tab.is_visible("Spoken for")
    choose_days(tab, "2027-03-31", "2027-04-02")
    expect tab.is_visible("Spoken for")
    tab.click("Request a call with Acme")
    tab.click("Send the request")
    expect tab.is_visible("Your request has gone to Mia.")
  })
}
