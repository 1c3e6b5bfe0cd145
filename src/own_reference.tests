// We also sell to our customers, and a buyer can't vouch for us to itself.
import calls { Edit }
import test_tabs { css }
import server/scenarios { becomes_true, checkpoint, wait }
import ./customers
import ./deals
import ./helpers {
  Office, add_customer, add_deal, approve_call, complete_call, listing, mail_to, move_call, pitch,
  request_call, seen_by,
}
import ./main { play }
import ./references

with scenarios, test_tabs

const is_buyer = "Acme is this deal's buyer, and can't be its own reference."

test "the buyer is neither suggested nor spared, though a customer with a similar name is" {
  play(() => {
    office = Office.in_january()
    _ = (add_customer(office.mia, "Birch"), add_customer(office.mia, "Cedar"))
    tab = office.sam.open_tab("/deals/{add_deal(office.sam, " ACME ")}")
    for is_paused in [true, false] {
      office.mia.send(Server.customers.set_paused(office.acme, is_paused))
      wait(5s)
      expect tab.texts(css(".suggestion h3 a")) == ["Birch", "Cedar"]
      expect tab.count(css(".spared")) == 0
    }

    tab.click("Edit")
    tab.type("Buyer's company", "Acme Inc")
    tab.click("Save")
    expect tab.texts(css(".suggestion h3 a")) == ["Acme", "Birch", "Cedar"]
  })
}

test "a request for the buyer is refused for that reason, and nobody is emailed" {
  play(() => {
    office = Office.in_january()
    office.mia.send(Server.customers.set_paused(office.acme, each(false, true)))
    (deal_id, since) = (add_deal(office.sam, " ACME "), checkpoint())
    expect request_call(office.sam, deal_id, office.acme, "2027-01-20") fails e
      and e.message == is_buyer
    expect mail_to("mia", since).is_empty()
    expect office.sam.send(Server.references.for_deal(deal_id)).is_empty()
  })
}

test "a request is refused if the customer takes the buyer's name while it's being typed" {
  play(() => {
    office = Office()
    tab = office.sam.open_tab("/deals/{add_deal(office.sam, "Hooli")}")
    tab.click("Request a call with Acme")
    _ = office.mia.send(
      Server.customers.update(office.acme, Edit.of(listing("Acme"), listing("hooli")))
    )
    expect becomes_true(15s, () => tab.count(css(".suggestion")) == 0)
    wait(1s)
    tab.click("Send the request")
    expect tab.has_text(css("dialog"), "hooli is this deal's buyer")
  })
}

test "a request goes on as usual if the names come to match later" {
  play(() => {
    office = Office.in_january()
    (mia, sam) = (office.mia, office.sam)
    id = office.requested("2027-01-20", buyer: "Initech")
    if each(true, false) {
      _ = sam.send(
        Server.deals.update(office.deal_of(id), Edit.of(pitch("Initech"), pitch("Acme")))
      )
    } else {
      _ = mia.send(
        Server.customers.update(office.acme, Edit.of(listing("Acme"), listing("Initech")))
      )
    }

    expect office.status_of(id) is :requested
    if each(true, false) {
      mia.send(Server.references.decline(seen_by(mia, id), ""))
      expect office.status_of(id) is :declined
    } else {
      approve_call(mia, id)
      move_call(mia, id, "2027-01-08")
      complete_call(sam, id)
      expect office.status_of(id) is :completed
    }
  })
}
