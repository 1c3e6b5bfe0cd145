import test_tabs { css }
import server/scenarios { anonymous }
import ./book
import ./helpers { add_customer, listing, manager, salesperson, signed_in }
import ./main { play }

with scenarios

test "an account manager lists a customer, and a salesperson can't" {
  play(() => {
    (mia, sam) = (manager("Mia"), salesperson("Sam"))
    _ = add_customer(mia, "Acme")
    expect add_customer(sam, "Birch") fails e
      and e.message == "Only an account manager can add a customer."
    expect sam.send(Server.book.list()).map(entry => entry.profile.name) == ["Acme"]
    expect anonymous().send(Server.book.list()) fails e and e.kind is :signed_out
  })
}

test "a customer can't be listed twice, which would double their limit" {
  play(() => {
    _ = add_customer(manager("Mia"), "Acme")
    expect add_customer(manager("Max"), " ACME ") fails e
      and e.message == "Acme is already in the book."
  })
}

test "a double space or an invisible character doesn't make a new customer" {
  play(() => {
    (_, max) = (add_customer(manager("Mia"), "Acme Corp"), manager("Max"))
    for name in ["Acme  Corp", "Acme\u{a0}Corp", "Acme Corp\u{200b}"] {
      expect add_customer(max, name) fails e and e.message == "Acme Corp is already in the book."
    }
  })
}

test "the book lists customers by name" with test_tabs {
  play(() => {
    _ = add_customer(manager("Mia"), "Birch", industry: "Health")
    _ = add_customer(manager("Max"), "Acme")
    tab = salesperson("Sam").open_tab("/customers")
    expect tab.texts(css("tbody tr")) == [
      "A Acme Retail Payroll Max 2 of 2 left Never called",
      "B Birch Health Payroll Mia 2 of 2 left Never called",
    ]
  })
}

test "nobody but its account manager edits, pauses or deletes a customer, or sees its contact" {
  play(() => {
    id = add_customer(manager("Mia"), "Acme")
    for other in [manager("Max"), salesperson("Sam"), signed_in("admin")] {
      change = Edit.of(listing("Acme"), listing("Acme", limit: 9))
      expect other.send(Server.customers.update(id, change)) fails e and e.kind is :forbidden
      expect other.send(Server.customers.set_paused(id, true)) fails e and e.kind is :forbidden
      expect other.send(Server.customers.delete(id, Seen.of(listing("Acme").profile))) fails e
        and e.kind is :forbidden
      expect other.send(Server.customers.get(id)) fails e and e.kind is :forbidden
      expect other.send(Server.book.page(id)).contact is none
    }
  })
}

test "a manager adds a customer, and each mistake is explained" with test_tabs {
  play(() => {
    mia = manager("Mia")
    _ = add_customer(mia, "Acme")
    tab = mia.open_tab("/customers/new")
    tab.type("Company", "acme")
    tab.type("Industry", "ret")
    tab.click("Retail")
    tab.type("Product", "Benefits")
    tab.type("Calls per quarter", "0")
    tab.type("Name", "Lee Park")
    tab.type("Email", "lee@birch.example")
    tab.click("Add to the book")
    expect tab.is_visible("Choose a number from 1 to 99.")
    tab.type("Calls per quarter", "3")
    tab.click("Add to the book")
    expect tab.is_visible("Acme is already in the book.")
    tab.type("Company", "Birch")
    tab.click("Add to the book")
    expect tab.texts(css("hgroup")) == ["Birch Retail · Benefits · Managed by Mia"]
    expect tab.texts(css(".contact")) == ["Lee Park lee@birch.example"]
  })
}

test "a manager edits, pauses and deletes a customer" with test_tabs {
  play(() => {
    mia = manager("Mia")
    tab = mia.open_tab("/customers/{add_customer(mia, "Acme")}")
    tab.click("Edit")
    tab.type("Phone", "555-0199")
    tab.click("Save")
    expect tab.texts(css(".contact")) == ["Dana Reyes, CFO dana@customer.example 555-0199"]
    tab.click("Pause")
    expect mia.send(Server.book.list())[0].is_paused
    tab.click("Resume")
    expect not mia.send(Server.book.list())[0].is_paused
    tab.click("Delete Acme")
    tab.click("Delete")
    expect tab.is_visible("Nobody is in the book yet.")
  })
}

test "the forms offer each industry once, however it was typed" {
  play(() => {
    mia = manager("Mia")
    _ = add_customer(mia, "Acme", industry: "Retail ")
    _ = add_customer(mia, "Birch", industry: "retail")
    _ = add_customer(mia, "Cedar", industry: "health")
    expect mia.send(Server.book.categories()).industries.map(it => it.label) == ["health", "Retail"]
  })
}
