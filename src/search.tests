// Searching the book of customers, by their own columns and by their contacts.
import calls { Edit }
import random
import test_tabs { BrowserTab, css }
import server/scenarios { becomes_true, wait }
import ./customers { Listing }
import ./helpers {
  Account, add_customer, add_deal, approve_call, book_rows, cancel_call, contact_of, go_to,
  hand_over, hand_over_by_form, listing, manager, request_call, salesperson, signed_in,
}
import ./main { play }

with scenarios, test_tabs

fn acme() -> Listing {
  listing("Acme", contact: contact_of("Dana Reyes", "CFO", "dana@north.example", "(415) 555-0142"))
}

fn birch() -> Listing {
  listing(
    "Birch",
    industry: "Health",
    contact: contact_of("Dana Muñoz", "Controller", "dm@south.example", "020 7946 0958"),
  )
}

// Mia manages all three customers.
data Book { mia: Account, acme: Text, birch: Text, cedar: Text }

fn Book.new() -> Book {
  go_to("2027-01-08")
  mia = manager("Mia")
  cedar = listing("Cedar", contact: contact_of("Eli Stone", "CFO", "eli@north.example", ""))
  Book {
    cedar: mia.send(Server.customers.add(cedar)),
    birch: mia.send(Server.customers.add(birch())),
    acme: mia.send(Server.customers.add(acme())),
    mia,
  }
}

fn search(tab: BrowserTab, words: Str) -> List<Text> {
  tab.type("Search", words)
  book_rows(tab)
}

test "a customer is found by their contact's name, whatever its case or accents" {
  play(() => {
    tab = Book().mia.open_tab("/customers")
    expect search(tab, "dana") == ["Acme Dana Reyes", "Birch Dana Muñoz"]
    expect search(tab, "REYES") == ["Acme Dana Reyes"]
    expect search(tab, "munoz") == ["Birch Dana Muñoz"]
    expect search(tab, "Éli") == ["Cedar Eli Stone"]
    expect search(tab, "dana stone").is_empty()
  })
}

test "a customer is found by their contact's address, but not by their job title" {
  play(() => {
    tab = Book().mia.open_tab("/customers")
    expect search(tab, "@north.example") == ["Acme Dana Reyes", "Cedar Eli Stone"]
    expect search(tab, "dm@south") == ["Birch Dana Muñoz"]
    expect search(tab, "CFO").is_empty()
  })
}

test "a phone number is found as it was written, and as its digits run together" {
  play(() => {
    book = Book()
    dune = listing("Dune", contact: contact_of("Kei Sato", "", "kei@east.example", "０３-１２３４"))
    _ = book.mia.send(Server.customers.add(dune))
    tab = book.mia.open_tab("/customers")
    for number in ["555-0142", "4155550142", "0142", "(415)"] {
      expect search(tab, number) == ["Acme Dana Reyes"]
    }

    for number in ["020 7946 0958", "79460958"] {
      expect search(tab, number) == ["Birch Dana Muñoz"]
    }

    expect search(tab, "031234") == ["Dune Kei Sato"]
    expect search(tab, "5550143").is_empty()
  })
}

test "a phone number is found however it's punctuated, by those who may see it" {
  play(() => {
    (book, sam) = (Book(), salesperson("Sam"))
    with_eli = listing(
      "Birch",
      contact: contact_of("Eli Stone", "", "eli@south.example", "+1 (212) 555-0199"),
    )
    _ = book.mia.send(Server.customers.update(book.birch, Edit.of(birch(), with_eli)))
    (mia, outsider) = (book.mia.open_tab("/customers"), sam.open_tab("/customers"))
    for (typed, found) in [
      ("415-555-0142", "Acme Dana Reyes"),
      ("(415)555-0142", "Acme Dana Reyes"),
      ("415/555.0142", "Acme Dana Reyes"),
      ("retail 415-555-0142", "Acme Dana Reyes"),
      ("+12125550199", "Birch Eli Stone"),
      ("212-555-0199", "Birch Eli Stone"),
      ("415-555-0143", ""),
      ("+14155550142", ""),
    ] {
      expect search(mia, typed).join(", ") == found
      expect search(outsider, typed).is_empty()
    }
  })
}

test "a punctuated word may be in a customer's name, their number or both" {
  play(() => {
    go_to("2027-01-08")
    freight =
      listing("24/7 Freight", contact: contact_of("Kei Sato", "", "kei@east.example", "555-2470"))
    (mia, sam) = (manager("Mia"), salesperson("Sam"))
    _ = mia.send(Server.customers.add(freight))
    (hers, his) = (mia.open_tab("/customers"), sam.open_tab("/customers"))
    for word in ["24/7", "24-7"] { expect search(hers, word) == ["24/7 Freight Kei Sato"] }
    expect search(hers, "/") == ["24/7 Freight"]
    for word in ["24/7", "/"] { expect search(his, word) == ["24/7 Freight"] }
    expect search(his, "24-7").is_empty()
  })
}

test "a number is found with any dashes or digits, but a mark by itself has to be in the row" {
  play(() => {
    tab = Book().mia.open_tab("/customers")
    expect search(tab, "415–555–0142") == ["Acme Dana Reyes"]
    expect search(tab, "７９４６-０９５８") == ["Birch Dana Muñoz"]
    expect search(tab, "7946-0958 -").is_empty()
  })
}

test "a word isn't found across two of the details" {
  play(() => {
    tab = Book().mia.open_tab("/customers")
    for word in ["acmedana", "reyesdana", "example(415", "01424155"] {
      expect search(tab, word).is_empty()
    }
  })
}

test "the contact's name is shown just when one of the words is in the contact" {
  play(() => {
    tab = Book().mia.open_tab("/customers")
    expect search(tab, "dana retail") == ["Acme Dana Reyes"]
    expect search(tab, "retail") == ["Acme", "Cedar"]
    expect search(tab, "retail re") == ["Acme Dana Reyes", "Cedar"]
    expect search(tab, "") == ["Acme", "Birch", "Cedar"]
    expect search(tab, "  ") == ["Acme", "Birch", "Cedar"]
  })
}

test "a number that's typed with separators shows the name only if it was found in the contact" {
  play(() => {
    book = Book()
    _ = book.mia.send(Server.customers.add(listing("Studio 1000")))
    tab = book.mia.open_tab("/customers")
    expect search(tab, "415.555.0142") == ["Acme Dana Reyes"]
    expect search(tab, "1,000") == ["Studio 1000"]
  })
}

test "a word with a comma is also found as a plain number, and in the customer's columns first" {
  play(() => {
    mia = manager("Mia")
    for name in ["Shop 1000", "Shop 1.5", "Shop 15", "Shop 0.250", "Shop 2000.5"] {
      phone = "1000 1.5 0.250 2000.5"
      _ = mia.send(
        Server.customers.add(listing(name, contact: contact_of("Kei", "", "k@east.example", phone)))
      )
    }

    tab = mia.open_tab("/customers")
    for (word, own) in [
      ("1,000", "Shop 1000"),
      ("1,5", "Shop 1.5"),
      ("0,250", "Shop 0.250"),
      ("2,000.5", "Shop 2000.5"),
      ("2.000,5", "Shop 2000.5"),
    ] {
      found = search(tab, word)
      expect found.size == 5 and found.filter(row => not row.ends_with(" Kei")) == [own]
    }
  })
}

test "an open search goes by the latest details, and finds a paused customer" {
  play(() => {
    book = Book()
    tab = book.mia.open_tab("/customers")
    expect search(tab, "reyes") == ["Acme Dana Reyes"]
    with_farah = listing("Acme", contact: contact_of("Farah Khan", "CFO", "fk@north.example", ""))
    _ = book.mia.send(Server.customers.update(book.acme, Edit.of(acme(), with_farah)))
    expect becomes_true(15s, () => book_rows(tab).is_empty())

    book.mia.send(Server.customers.set_paused(book.acme, true))
    expect search(tab, "farah") == ["Acme Farah Khan"]
    expect becomes_true(15s, () => tab.texts(css("tbody .badge")) == ["Paused"])
    for word in ["reyes", "0142", "dana@north"] { expect search(tab, word).is_empty() }
  })
}

test "on a phone, a salesperson finds the customer of their approved call, and opens its page" {
  set_time_limit(2m)
  play(() => {
    (book, sam) = (Book(), salesperson("Sam"))
    approve_call(book.mia, request_call(sam, add_deal(sam, "Globex"), book.cedar, "2027-01-15"))
    tab = sam.open_tab("/customers")
    tab.resize(360, 800)
    expect search(tab, "stone") == ["Cedar Eli Stone"]
    expect tab.is_visible("Eli Stone") and not tab.overflows_horizontally(css("html"))
    tab.click(css("tbody tr"))
    expect tab.address() == "/customers/{book.cedar}"
  })
}

// ## Whose contacts are searched

test "a search tells nothing of a contact that the searcher may not see" {
  play(() => {
    (book, sam) = (Book(), salesperson("Sam"))
    _ = request_call(sam, add_deal(sam, "Globex"), book.acme, "2027-01-15")
    for outsider in [sam, manager("Max"), signed_in("admin")] {
      tab = outsider.open_tab("/customers")
      for word in ["dana", "@north", "0142"] { expect search(tab, word).is_empty() }
      expect search(tab, "a") == ["Acme", "Birch", "Cedar"]
      received = tab.received_text()
      expect received.contains("Acme")
      for detail in ["Reyes", "north.example", "555-0142"] { expect not received.contains(detail) }
    }
  })
}

test "a salesperson's open search finds a contact only while their call shows it" {
  play(() => {
    (book, sam) = (Book(), salesperson("Sam"))
    id = request_call(sam, add_deal(sam, "Globex"), book.birch, "2027-01-08")
    tab = sam.open_tab("/customers")
    expect search(tab, "dana").is_empty()
    approve_call(book.mia, id)
    expect becomes_true(15s, () => book_rows(tab) == ["Birch Dana Muñoz"])
    cancel_call(book.mia, id)
    expect becomes_true(15s, () => book_rows(tab).is_empty())

    approve_call(book.mia, request_call(sam, add_deal(sam, "Hooli"), book.acme, "2027-01-08"))
    go_to("2027-02-07", hour: 23)
    later = signed_in("Sam").open_tab("/customers")
    expect search(later, "dana") == ["Acme Dana Reyes"]
    go_to("2027-02-08", hour: 0)
    wait(5s)
    expect book_rows(later).is_empty() and search(later, "acme") == ["Acme"]
  })
}

// ## The rest of the table

test "filters and sorting work on what's found" {
  play(() => {
    tab = Book().mia.open_tab("/customers")
    _ = search(tab, "dana")
    tab.click("Industry")
    expect book_rows(tab) == ["Birch Dana Muñoz", "Acme Dana Reyes"]
    tab.click("Filter by Industry")
    tab.click(css("label", showing: "Health"))
    expect book_rows(tab) == ["Birch Dana Muñoz"]
  })
}

test "while a number is typed, a filter keeps every choice and counts what's found" {
  play(() => {
    tab = Book().mia.open_tab("/customers")
    _ = search(tab, "415-555-0142")
    tab.click("Filter by Industry")
    expect tab.texts(css("[popover] label")) == ["Health 0", "Retail 1"]
  })
}

test "a column that's hidden is still searched" {
  play(() => {
    tab = Book().mia.open_tab("/customers")
    tab.click("Columns")
    tab.click(css("[popover] label", text: "Industry"))
    expect not tab.is_visible("Health") and search(tab, "health") == ["Birch"]
  })
}

test "each page of what's found shows the names, and only where they're the reason" {
  play(() => {
    mia = manager("Mia")
    names = List.filled_by(30, i => Text("Shop {i + 10}"))
    for name in names { _ = add_customer(mia, name) }
    with_dana = names.map(name => Text("{name} Dana Reyes"))
    tab = mia.open_tab("/customers")
    expect search(tab, "dana") == with_dana[..25]
    tab.click("Next page")
    expect book_rows(tab) == with_dana[25..]
    tab.type("Rows per page", "50")
    expect book_rows(tab) == with_dana and search(tab, "shop") == names
  })
}

test "an admin ticks what's found and hands it over, and then only its new manager finds it" {
  play(() => {
    (book, admin, max) = (Book(), signed_in("admin"), manager("Max"))
    hand_over(admin, [book.acme, book.birch, book.cedar], admin)
    tab = admin.open_tab("/customers")
    expect search(tab, "north") == ["Acme Dana Reyes", "Cedar Eli Stone"]
    tab.click(css("thead input"))
    hand_over_by_form(tab, "Max (max@example.com)")

    expect book_rows(tab).is_empty() and search(tab, "dana") == ["Birch Dana Muñoz"]
    expect search(max.open_tab("/customers"), ".example") == ["Acme Dana Reyes", "Cedar Eli Stone"]
    expect search(book.mia.open_tab("/customers"), ".example").is_empty()
  })
}

// ## A plain model

// The texts are in lower case and without accents. `contact` is empty if Mia may not see it, and so
// are the number's `digits`.
data Plain { name: Text, own: List<Text>, person: Text, contact: List<Text>, digits: Text = "" }

const plain_book: List<Plain> = [
  Plain {
    name: "Acme",
    own: ["acme", "retail", "payroll", "mia"],
    person: "Dana Reyes",
    contact: ["dana reyes", "dana@north.example", "(415) 555-0142", "4155550142"],
    digits: "4155550142",
  },
  Plain {
    name: "Birch",
    own: ["birch", "health", "payroll", "mia"],
    person: "Dana Muñoz",
    contact: ["dana munoz", "dm@south.example", "020 7946 0958", "02079460958"],
    digits: "02079460958",
  },
  Plain {
    name: "Cedar",
    own: ["cedar", "retail", "payroll", "mia"],
    person: "Eli Stone",
    contact: ["eli stone", "eli@north.example"],
  },
  Plain { name: "Dune", own: ["dune", "retail", "payroll", "max"], person: "", contact: [] },
]

fn Plain.contact_has(self, word: Str) -> Bool {
  var bare: Text = word
  for mark in ["+", "-", ".", "/", "(", ")"] { bare = bare.replace(mark, "") }
  @contact.any(text => text.contains(word)) or (bare != "" and @digits.contains(bare))
}

fn plain_search(typed: Str) -> List<Text> {
  words = typed.words().list()
  plain_book
    .filter(
      it => words.all(word => it.own.any(text => text.contains(word)) or it.contact_has(word))
    )
    .map(it => {
      if words.any(word => it.contact_has(word)) { Text("{it.name} {it.person}") } else { it.name }
    })
}

test "the search agrees with a plain model, on pieces of what's in the book" (seed: u32) {
  set_time_limit(3m)
  play(() => {
    (book, _) = (Book(), add_customer(manager("Max"), "Dune"))
    tab = book.mia.open_tab("/customers")
    texts = plain_book.flat_map(it => it.own + it.contact) + [Text("cfo"), Text("controller")]
    var dice = random.new(seed)
    for _ in 0..20 {
      var typed = ""
      for _ in 0..=dice.below(3) {
        text = texts[dice.below(texts.size)]
        start = dice.below(text.size)
        typed.add("{text[start..].first_bytes(1 + dice.below(5))} ")
      }

      expect search(tab, typed) == plain_search(typed)
    }
  })
}

test "the search agrees with a plain model, on numbers with any punctuation" (seed: u32) {
  set_time_limit(3m)
  play(() => {
    (book, _) = (Book(), add_customer(manager("Max"), "Dune"))
    tab = book.mia.open_tab("/customers")
    var dice = random.new(seed)
    for _ in 0..8 {
      // These are Acme's, Birch's, and Dune's, which Mia may not see.
      number = ["4155550142", "02079460958", "5550142"][dice.below(3)]
      var typed = ""
      for digit in number[dice.below(number.size)..].first_bytes(1 + dice.below(6)).chars {
        marks = ["", "", "", "", "+", "-", ".", "/", "(", ")", " ", " - ", " / ", "x", "_"]
        typed.add("{marks[dice.below(marks.size)]}{digit}")
      }

      typed.add(["", "", ")", " retail", " +", " ."][dice.below(6)])
      expect search(tab, typed) == plain_search(typed)
    }
  })
}
