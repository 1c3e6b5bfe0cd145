import calls { Edit, Seen }
import server/scenarios { checkpoint, kill, set_peer, start, wait }
import ./account
import ./customers
import ./handover
import ./helpers {
  Office, add_customer, hand_over, listing, mail_to, manager, new_account, signed_in,
}
import ./main { play }
import ./people

with scenarios

const ending = "See who has them now: https://app.example/customers"

test "a manager hears that their customers were borrowed, even once they're back" {
  play(() => {
    (office, ada) = (Office.in_january(), new_account("Ada", :admin))
    (birch, cedar) = (add_customer(office.mia, "Birch"), add_customer(manager("Max"), "Cedar"))
    set_peer("smtp", :down)
    hand_over(ada, [office.acme, birch, cedar], ada)
    hand_over(ada, [office.acme, birch], office.mia)
    wait(20m)
    since = checkpoint()
    set_peer("smtp", :ok)
    wait(15m)

    // Mail that's held up comes in any order.
    expect mail_to("mia", since).sorted() == [
      "Ada handed 2 customers to Ada.\nYou lost:\n- Acme\n- Birch\n{ending}",
      "Ada handed 2 customers to Mia.\nYou gained:\n- Acme\n- Birch\n{ending}",
    ]
    expect mail_to("max", since) == ["Ada handed 1 customer to Ada.\nYou lost:\n- Cedar\n{ending}"]
    expect mail_to("ada", since).is_empty()
  })
}

test "the new manager hears of a handover, and a disabled one doesn't" {
  play(() => {
    (office, admin, max) = (Office.in_january(), signed_in("admin"), manager("Max"))
    admin.send(Server.people.set_disabled(office.mia.id, true))
    since = checkpoint()
    hand_over(admin, [office.acme], max)
    expect mail_to("max", since)
      == ["Admin handed 1 customer to Max.\nYou gained:\n- Acme\n{ending}"]
    expect mail_to("mia", since).is_empty()
  })
}

test "no outage, restart, odd name or deleted customer stops the mail" {
  set_time_limit(3m)
  play(() => {
    (office, admin) = (Office(), signed_in("admin"))
    _ = admin.send(Server.account.rename(Edit.of("Admin", "Ada\r\nBcc: eve@example.com")))
    set_peer("smtp", :down)
    hand_over(admin, [office.acme], admin)
    admin.send(Server.customers.delete(office.acme, Seen.of(listing("Acme").profile)))
    wait(5 * 24h)
    kill()
    set_peer("smtp", :ok)
    since = checkpoint()
    start([])
    wait(15m)
    expect mail_to("mia", since).map(it => it.ends_with("You lost:\n- Acme\n{ending}")) == [true]
    expect mail_to("eve", since).is_empty()
  })
}

// ## Whoever hands over whatever, while the mail is down

type Person = mia | max | ada | abe
type Customer = acme | birch | cedar

// Ada and Abe are the admins. A customer may be chosen more than once.
data Handover { is_by_ada: Bool, chosen: [Customer; 3], to: Person }

test "everyone hears once of just what someone else has taken from them or given them" (
  first_managers: [Person; 3],
  handovers: [Handover; 3],
  leaver: Person?,
) {
  set_time_limit(5m)
  play(() => {
    accounts = Person.all.map(
      it => new_account(it.name, if it is :ada | :abe { :admin } else { :account_manager })
    )
    ids = Customer.all.map(it => add_customer(accounts[Int(first_managers[Int(it)])], it.name))
    var managers = first_managers.list(), expected = List<(Person, Text)>()
    set_peer("smtp", :down)
    for Handover { is_by_ada, chosen, to } in handovers {
      by: Person = if is_by_ada { :ada } else { :abe }

      // Unlike `hand_over`, this repeats a customer who is chosen twice.
      seen = chosen.map(it => handover.Assignment {
        customer_id: ids[Int(it)],
        manager_id: accounts[Int(managers[Int(it)])].id,
      })

      accounts[Int(by)].send(Server.handover.give(Seen.of(seen), accounts[Int(to)].id))

      before = copy managers
      for customer in chosen { managers[Int(customer)] = to }
      for reader in Person.all {
        changed =
          Customer.all.filter(it => (before[Int(it)] == reader) != (managers[Int(it)] == reader))
        if changed.is_empty() or reader == by or reader == leaver { continue }
        news = "{by.name} handed {changed.size.with_noun("customer", "customers")} to {to.name}."
        listed = changed.map(it => Text("- {it.name}")).join("\n")
        expected.push(
          (
            reader,
            "{news}\nYou {if reader == to { "gained" } else { "lost" }}:\n{listed}\n{ending}",
          )
        )
      }
    }

    if leaver is some(person) {
      signed_in("admin").send(Server.people.set_disabled(accounts[Int(person)].id, true))
    }

    wait(1s)
    since = checkpoint()
    set_peer("smtp", :ok)
    wait(15m)
    for reader in Person.all {
      expect mail_to(reader.name, since).sorted()
        == expected.filter(it => it.0 == reader).map(it => it.1).sorted()
    }
  })
}
