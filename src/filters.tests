// The Industry and Product filters on Customers.
import test_tabs { BrowserTab, css }
import server/scenarios
import ./account { signed_in }
import ./book
import ./helpers { add_customer, manager }
import ./main { play }

with scenarios, test_tabs

fn names(tab: BrowserTab) -> List<Text> { tab.texts(css("tbody .named > :last-child")) }

// Opens a filter, and returns each of its choices with its count.
fn open_filter(tab: BrowserTab, column: Str) -> List<Text> {
  tab.click("Filter by {column}")
  tab.texts(css("[popover] label"))
}

test "a filter has one choice for all spellings, and an admin hands over everyone that it lists" {
  play(() => {
    (mia, max) = (manager("Mia"), manager("Max"))
    _ = add_customer(mia, "Acme")
    _ = add_customer(mia, "Birch", industry: "retail", product: "payroll")
    _ = add_customer(mia, "Cedar", industry: "Retail ", product: "Payroll ")
    _ = add_customer(mia, "Delta", industry: "Health", product: "Billing")
    (column, other, wanted) =
      each(("Industry", "Health 1", "Retail 3"), ("Product", "Billing 1", "Payroll 3"))
    tab = signed_in("admin").open_tab("/customers")
    expect open_filter(tab, column) == [other, wanted]
    tab.click(css("label", text: wanted))
    tab.press("escape")
    expect names(tab) == ["Acme", "Birch", "Cedar"]

    tab.click(css("thead input"))
    tab.click("Hand over…")
    tab.type("New account manager", "Max (max@example.com)")
    tab.click("Hand over")
    expect max.send(Server.book.list()).map(it => it.manager) == ["Max", "Max", "Max", "Mia"]
  })
}
