import test_tabs { css }
import server/scenarios
import ./deals
import ./helpers {
  Office, add_customer, add_deal, approve_call, close_deal, complete_call, manager, request_call,
  signed_in,
}
import ./main { play }
import ./records { Stage }

with scenarios

// Sam's buyer talks to each of these customers. Returns the deal's id.
fn after_calls(office: Office, buyer: Str, value: Int, customer_ids: [Text]) -> Text {
  deal_id = add_deal(office.sam, buyer, value)
  for customer_id in customer_ids {
    call_id = request_call(office.sam, deal_id, customer_id, "2027-03-01")
    approve_call(office.mia, call_id)
    complete_call(office.sam, call_id)
  }

  deal_id
}

fn owed_now(office: Office) -> Seen<List<Text>> {
  Seen.of(office.mia.send(Server.thanks.board()).champions[0].owed)
}

test "only completed calls on won deals count, and a shared deal is totaled once" with test_tabs {
  play(() => {
    office = Office(limit: 9)
    (sam, acme, birch) = (office.sam, office.acme, add_customer(office.mia, "Birch"))
    close_deal(sam, after_calls(office, "Shared", 1_000, [acme, birch]), :won)
    close_deal(sam, after_calls(office, "Solo", 200, [birch]), :won)
    close_deal(sam, after_calls(office, "Lost", 30, [acme]), :lost)
    _ = after_calls(office, "Open", 4, [acme])
    close_deal(sam, office.deal_of(office.approved("2027-03-01", buyer: "Not held")), :won)

    tab = sam.open_tab("/thanks")
    expect tab.texts(css(".stats dd")) == ["$1,200", "2", "2"]
    expect tab.texts(css(".champion")) == [
      "B Birch Helped win $1,200 · Managed by Mia Solo, $200 Shared, $1,000",
      "A Acme Helped win $1,000 · Managed by Mia Shared, $1,000",
    ]
  })
}

test "a manager records their thanks, and the next win is owed again" with test_tabs {
  play(() => {
    office = Office()
    close_deal(office.sam, after_calls(office, "Globex", 500, [office.acme]), :won)
    tab = office.mia.open_tab("/thanks")
    expect tab.texts(css("nav .badge")) == ["1"]
      and office.sam.send(Server.thanks.count_owed()) == 0
    tab.click("Record thanks to Acme")
    tab.type("How did you thank them?", "Flowers")
    tab.click("Yes, I have")
    expect tab.texts(css("section > h2")) == ["Already thanked"]
      and tab.count(css("nav .badge")) == 0
    expect tab.texts(css(".stats dd")) == ["$500", "1", "0"]

    close_deal(office.sam, after_calls(office, "Hooli", 70, [office.acme]), :won)
    tab.reload()
    expect tab.texts(css("section > h2")) == ["They deserve thanks"]
    expect tab.texts(css(".wins li"))
      == ["Hooli, $70", "Globex, $500 · Thanked by Mia on Mar 1, 2027: Flowers"]
  })
}

test "only the manager records thanks, only for the wins that they saw, and only once" {
  play(() => {
    office = Office()
    close_deal(office.sam, after_calls(office, "Globex", 500, [office.acme]), :won)
    stale = Server.thanks.record(office.acme, owed_now(office), "")
    for other in [office.sam, manager("Max"), signed_in("admin")] {
      expect other.send(stale) fails e and e.kind is :forbidden
    }

    close_deal(office.sam, after_calls(office, "Hooli", 70, [office.acme]), :won)
    expect office.mia.send(stale) fails e and e.code == "changed_elsewhere"
    fresh = Server.thanks.record(office.acme, owed_now(office), "")
    office.mia.send(fresh)
    expect office.mia.send(fresh) fails e and e.message.starts_with("No thanks are owed")
  })
}

test "a deal that's reopened is no longer a win" with test_tabs {
  play(() => {
    office = Office()
    deal_id = after_calls(office, "Globex", 500, [office.acme])
    close_deal(office.sam, deal_id, :won)
    office.sam.send(Server.deals.set_stage(deal_id, Seen.of(Stage.won), :open))
    expect office.sam.open_tab("/thanks").texts(css(".stats dd")) == ["$0", "0", "0"]
  })
}
