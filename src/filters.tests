// The Industry and Product filters on Customers.
import calls { Edit }
import test_tabs { BrowserTab, css }
import unicode
import server/scenarios { becomes_true }
import ./book
import ./customers
import ./helpers { add_customer, book_rows, go_to, hand_over_by_form, listing, manager, signed_in }
import ./main { play }
import ./spelling { Typing }

with scenarios, test_tabs

// Opens a filter, and returns each of its choices with its count.
fn open_filter(tab: BrowserTab, column: Str) -> List<Text> {
  tab.click("Filter by {column}")
  tab.texts(css("[popover] label"))
}

test "a filter has one choice for all spellings, and an admin hands over everyone that it lists" {
  play(() => {
    (mia, max) = (manager("Mia"), manager("Max"))
    _ = add_customer(mia, "Acme")
    _ = add_customer(mia, "Birch", industry: "retail", product: "payroll")
    _ = add_customer(mia, "Cedar", industry: "Retail ", product: "Payroll ")
    _ = add_customer(mia, "Delta", industry: "Health", product: "Billing")
    (column, other, wanted) =
      each(("Industry", "Health 1", "Retail 3"), ("Product", "Billing 1", "Payroll 3"))
    tab = signed_in("admin").open_tab("/customers")
    expect open_filter(tab, column) == [other, wanted]
    tab.click(css("label", text: wanted))
    tab.press("escape")
    expect book_rows(tab) == ["Acme", "Birch", "Cedar"]

    tab.click(css("thead input"))
    hand_over_by_form(tab, "Max (max@example.com)")
    expect max.send(Server.book.list()).map(it => it.manager) == ["Max", "Max", "Max", "Mia"]
  })
}

test "an industry sorts by what it counts as, and that isn't searched" {
  play(() => {
    go_to("2027-01-08")
    mia = manager("Mia")
    for (name, industry) in [
      ("Acme", "retail"), ("Birch", " Retail"), ("Cedar", "Travel"), ("Delta", "health"),
    ] {
      _ = add_customer(mia, name, industry: industry)
    }

    tab = mia.open_tab("/customers")
    tab.click("Industry")
    expect book_rows(tab) == ["Delta", "Acme", "Birch", "Cedar"]
    tab.click("Industry")
    expect book_rows(tab) == ["Cedar", "Acme", "Birch", "Delta"]
    expect open_filter(tab, "Industry") == ["health 1", "retail 2", "Travel 1"]
    tab.type("Search", "=")
    expect book_rows(tab).is_empty()
  })
}

test "the choices are those of the forms, and each lists just its customers, however it's typed" (
  first: Typing,
  second: Typing,
  is_product: Bool,
) {
  set_time_limit(3m)

  // Each group is one choice. The first has nothing that can be seen.
  groups: List<List<Text>> = [
    ["\u{ad}", "\u{200e}"],
    ["50%, or: more"],
    ["cafe bar"],
    [first.text(), second.text(), "Café Bar"],
  ]
  play(() => {
    mia = manager("Mia")
    for number, spellings in groups {
      for i, typed in spellings {
        (industry, product) = if is_product {
          ("Retail", typed[..])
        } else {
          (typed[..], "Payroll")
        }

        _ = add_customer(mia, "Shop {number}{i}", industry: industry, product: product)
      }
    }

    known = mia.send(Server.book.categories())
    offered = if is_product { known.products } else { known.industries }
    tab = mia.open_tab("/customers")
    choices = open_filter(tab, if is_product { "Product" } else { "Industry" })
    expect choices.size == groups.size
    for number, spellings in groups {
      expect unicode.words(choices[number])
        == unicode.words("{offered[number].label} {spellings.size}")
      choice = css("[popover] label:nth-of-type({number + 1})")
      tab.click(choice)
      expect book_rows(tab) == List.filled_by(spellings.size, i => Text("Shop {number}{i}"))
      tab.click(choice)
    }
  })
}

test "a customer is still shown and found as they were typed, and a filter outlasts its spelling" {
  play(() => {
    mia = manager("Mia")
    acme = add_customer(mia, "Acme", industry: "Fußball")
    _ = (
      add_customer(mia, "Birch", industry: "FUSSBALL"),
      add_customer(mia, "Cedar", industry: "ＩＴ™"),
    )
    tab = mia.open_tab("/customers")
    expect tab.texts(css("tbody td:nth-child(2)")) == ["Fußball", "FUSSBALL", "ＩＴ™"]
    tab.type("Search", "ＩＴ™")
    expect book_rows(tab) == ["Cedar"]
    tab.type("Search", "")

    expect open_filter(tab, "Industry") == ["Fußball 2", "ＩＴ™ 1"]
    tab.click(css("label", text: "Fußball 2"))
    change = Edit.of(listing("Acme", industry: "Fußball"), listing("Acme", industry: "Health"))
    _ = mia.send(Server.customers.update(acme, change))
    expect becomes_true(15s, () => book_rows(tab) == ["Birch"])
    expect tab.texts(css("[popover] label")) == ["FUSSBALL 1", "Health 1", "ＩＴ™ 1"]
  })
}
