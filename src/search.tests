// Searching the book of customers, by their own columns and by their contacts.
import calls { Edit }
import email { Email }
import test_tabs { BrowserTab, css }
import server/scenarios { TestClient, becomes_true }
import ./customers { Listing }
import ./helpers { add_deal, approve_call, go_to, listing, manager, request_call, salesperson }
import ./main { play }
import ./records { Contact }

with scenarios, test_tabs

fn listed(
  customer: Str,
  industry: Str,
  name: Str,
  job_title: Str,
  address: Str,
  phone: Str,
) -> Listing {
  email = Email.read(address) else panic("that's an address")
  Listing {
    ..listing(customer, industry: industry),
    contact: Contact { name, job_title, email, phone },
  }
}

fn acme() -> Listing {
  listed("Acme", "Retail", "Dana Reyes", "CFO", "dana@north.example", "(415) 555-0142")
}

// Mia manages all three customers.
data Book { mia: TestClient, acme: Text, birch: Text, cedar: Text }

fn Book.new() -> Book {
  go_to("2027-01-08")
  mia = manager("Mia")
  birch = listed("Birch", "Health", "Dana Muñoz", "Controller", "dm@south.example", "020 7946 0958")
  cedar = listed("Cedar", "Retail", "Eli Stone", "CFO", "eli@north.example", "")
  Book {
    cedar: mia.send(Server.customers.add(cedar)),
    birch: mia.send(Server.customers.add(birch)),
    acme: mia.send(Server.customers.add(acme())),
    mia,
  }
}

// Each row's customer, followed by the contact's name if that's shown.
fn rows(tab: BrowserTab) -> List<Text> { tab.texts(css("tbody .named > :last-child")) }

fn search(tab: BrowserTab, words: Str) -> List<Text> {
  tab.type("Search", words)
  rows(tab)
}

test "a customer is found by their contact's name, whatever its case or accents" {
  play(() => {
    tab = Book().mia.open_tab("/customers")
    expect search(tab, "dana") == ["Acme Dana Reyes", "Birch Dana Muñoz"]
    expect search(tab, "REYES") == ["Acme Dana Reyes"]
    expect search(tab, "munoz") == ["Birch Dana Muñoz"]
    expect search(tab, "Éli") == ["Cedar Eli Stone"]
    expect search(tab, "dana stone").is_empty()
  })
}

test "a customer is found by their contact's address, but not by their job title" {
  play(() => {
    tab = Book().mia.open_tab("/customers")
    expect search(tab, "@north.example") == ["Acme Dana Reyes", "Cedar Eli Stone"]
    expect search(tab, "dm@south") == ["Birch Dana Muñoz"]
    expect search(tab, "CFO").is_empty()
  })
}

test "a phone number is found as it was written, and as its digits run together" {
  play(() => {
    book = Book()
    dune = listed("Dune", "Retail", "Kei Sato", "", "kei@east.example", "０３-１２３４")
    _ = book.mia.send(Server.customers.add(dune))
    tab = book.mia.open_tab("/customers")
    for number in ["555-0142", "4155550142", "0142", "(415)"] {
      expect search(tab, number) == ["Acme Dana Reyes"]
    }

    for number in ["020 7946 0958", "79460958"] {
      expect search(tab, number) == ["Birch Dana Muñoz"]
    }

    expect search(tab, "031234") == ["Dune Kei Sato"]
    expect search(tab, "5550143").is_empty() and search(tab, "415-555-0142").is_empty()
  })
}

test "a word isn't found across two of the details" {
  play(() => {
    tab = Book().mia.open_tab("/customers")
    for word in ["acmedana", "reyesdana", "example(415", "01424155"] {
      expect search(tab, word).is_empty()
    }
  })
}

test "the contact's name is shown just when one of the words is in the contact" {
  play(() => {
    tab = Book().mia.open_tab("/customers")
    expect search(tab, "dana retail") == ["Acme Dana Reyes"]
    expect search(tab, "retail") == ["Acme", "Cedar"]
    expect search(tab, "retail re") == ["Acme Dana Reyes", "Cedar"]
    expect search(tab, "") == ["Acme", "Birch", "Cedar"]
    expect search(tab, "  ") == ["Acme", "Birch", "Cedar"]
  })
}

test "a number that's typed with separators shows the name only if it was found in the contact" {
  play(() => {
    book = Book()
    _ = book.mia.send(Server.customers.add(listing("Studio 1000")))
    tab = book.mia.open_tab("/customers")
    expect search(tab, "415.555.0142") == ["Acme Dana Reyes"]
    expect search(tab, "1,000") == ["Studio 1000"]
  })
}

test "an open search goes by the latest details, and finds a paused customer" {
  play(() => {
    book = Book()
    tab = book.mia.open_tab("/customers")
    expect search(tab, "reyes") == ["Acme Dana Reyes"]
    with_farah = listed("Acme", "Retail", "Farah Khan", "CFO", "fk@north.example", "")
    _ = book.mia.send(Server.customers.update(book.acme, Edit.of(acme(), with_farah)))
    expect becomes_true(15s, () => rows(tab).is_empty())

    book.mia.send(Server.customers.set_paused(book.acme, true))
    expect search(tab, "farah") == ["Acme Farah Khan"]
    expect becomes_true(15s, () => tab.texts(css("tbody .badge")) == ["Paused"])
    for word in ["reyes", "0142", "dana@north"] { expect search(tab, word).is_empty() }
  })
}

test "on a phone, a salesperson finds the customer of their approved call, and opens its page" {
  set_time_limit(2m)
  play(() => {
    (book, sam) = (Book(), salesperson("Sam"))
    approve_call(book.mia, request_call(sam, add_deal(sam, "Globex"), book.cedar, "2027-01-15"))
    tab = sam.open_tab("/customers")
    tab.resize(360, 800)
    expect search(tab, "stone") == ["Cedar Eli Stone"]
    expect tab.is_visible("Eli Stone") and not tab.overflows_horizontally(css("html"))
    tab.click(css("tbody tr"))
    expect tab.address() == "/customers/{book.cedar}"
  })
}
