import test_tabs { css }
import server/scenarios { anonymous }
import ./book
import ./helpers { add_customer, manager, salesperson }
import ./main { play }

with scenarios

test "an account manager lists a customer, and a salesperson can't" {
  play(() => {
    (mia, sam) = (manager("Mia"), salesperson("Sam"))
    _ = add_customer(mia, "Acme")
    expect add_customer(sam, "Birch") fails e
      and e.message == "Only an account manager can add a customer."
    expect sam.send(Server.book.list()).map(entry => entry.profile.name) == ["Acme"]
    expect anonymous().send(Server.book.list()) fails e and e.kind is :signed_out
  })
}

test "a customer can't be listed twice, which would double their limit" {
  play(() => {
    _ = add_customer(manager("Mia"), "Acme")
    expect add_customer(manager("Max"), " ACME ") fails e
      and e.message == "Acme is already in the book."
  })
}

test "the book lists customers by name" with test_tabs {
  play(() => {
    _ = add_customer(manager("Mia"), "Birch", industry: "Health")
    _ = add_customer(manager("Max"), "Acme")
    tab = salesperson("Sam").open_tab("/")
    expect tab.texts(css("tbody tr")) == ["Acme Retail Payroll Max", "Birch Health Payroll Mia"]
  })
}
