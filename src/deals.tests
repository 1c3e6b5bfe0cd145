import test_tabs { css }
import server/scenarios
import ./helpers { add_deal, close_deal, manager, pitch, salesperson, signed_in }
import ./main { play }

with scenarios

test "a salesperson adds, edits, wins, reopens and deletes a deal" with test_tabs {
  play(() => {
    tab = salesperson("Sam").open_tab("/deals")
    tab.click("Add a deal")
    tab.type("Buyer's company", "Globex")
    tab.type("Their industry", "Retail")
    tab.type("Product they want", "Payroll")
    tab.type("Value in dollars", "48000")
    tab.click("Find a reference")
    tab.click("Edit")
    tab.type("Value in dollars", "52,500")
    tab.click("Save")
    tab.click("We won")
    tab.click("Mark as won")
    expect tab.texts(css("main > header hgroup")) == ["Globex Won Retail · Payroll · $52,500 · Sam"]
    tab.click("Reopen")
    expect tab.texts(css("h1")) == ["Globex Open"]
    tab.click("Delete Globex")
    tab.click("Delete")
    expect tab.is_visible("Add a deal to see who could vouch for us.")
  })
}

test "a salesperson's list has only their deals, and an admin's has everyone's" with test_tabs {
  play(() => {
    (sam, sue) = (salesperson("Sam"), salesperson("Sue"))
    close_deal(sam, add_deal(sam, "Globex", 1_200), :lost)
    _ = add_deal(sue, "Hooli")
    _ = add_deal(sam, "Initech", 90_000)
    expect sam.open_tab("/deals").texts(css("tbody tr"))
      == ["Initech Retail Payroll Open $90,000", "Globex Retail Payroll Lost $1,200"]
    expect signed_in("admin").send(Server.deals.list()).map(deal => deal.salesperson)
      == ["Sam", "Sue", "Sam"]
  })
}

test "a colleague can't find a deal, and an admin can only close it" {
  play(() => {
    (sam, admin) = (salesperson("Sam"), signed_in("admin"))
    id = add_deal(sam, "Globex")
    renaming = Server.deals.update(id, Edit.of(pitch("Globex"), pitch("Hooli")))
    deleting = Server.deals.delete(id, Seen.of(pitch("Globex")))
    for other in [salesperson("Sue"), manager("Mia")] {
      expect other.send(Server.deals.get(id)) fails e and e.kind is :not_found
      expect other.send(renaming) fails e and e.kind is :not_found
      expect other.send(deleting) fails e and e.kind is :not_found
      expect close_deal(other, id, :lost) fails e and e.kind is :not_found
    }

    expect admin.send(renaming) fails e and e.kind is :forbidden
    expect admin.send(deleting) fails e and e.kind is :forbidden
    close_deal(admin, id, :won)
    expect close_deal(sam, id, :lost) fails e and e.code == "changed_elsewhere"
  })
}
