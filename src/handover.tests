import test_tabs { css }
import server/scenarios
import ./account
import ./book
import ./helpers {
  Office, add_customer, approve_call, dana, hand_over, hand_over_by_form, handover_of, manager,
  salesperson, seen_by, signed_in,
}
import ./main { play }
import ./people
import ./references

with scenarios

test "a customer's requests and contact go with them to their new manager" with test_tabs {
  play(() => {
    (office, max) = (Office(), manager("Max"))
    _ = add_customer(office.mia, "Birch")
    id = office.requested()
    seen = seen_by(office.mia, id)
    tab = signed_in("admin").open_tab("/customers")
    tab.click(css("tbody tr:first-child input"))
    hand_over_by_form(tab, "Max (max@example.com)")

    expect max.send(Server.book.list()).map(entry => entry.manager) == ["Max", "Mia"]
    expect office.mia.send(Server.references.approve(seen, seen.value.day, "")) fails e
      and e.message == "That isn't one of your calls."
    page = Server.book.page(office.acme)
    expect office.mia.send(page).contact is none and max.send(page).contact == dana()
    approve_call(max, id)
  })
}

test "only an admin hands over, only to a manager who can sign in, and not from a stale screen" {
  play(() => {
    (acme, admin) = (Office().acme, signed_in("admin"))
    (max, sue, gone) = (manager("Max"), salesperson("Sue"), manager("Gus"))
    admin.send(Server.people.set_disabled(gone.id, true))
    for id in [sue.id, gone.id, "nobody"] {
      expect admin.send(handover_of(admin, [acme], id)) fails e and e.field == "to_id"
    }

    to_max = handover_of(admin, [acme], max.id)
    expect max.send(to_max) fails e and e.kind is :forbidden
    admin.send(to_max)
    expect admin.send(to_max) fails e and e.code == "changed_elsewhere"
  })
}

test "a manager is made a salesperson only once they have no customers" {
  play(() => {
    (admin, mia) = (signed_in("admin"), manager("Mia"))
    acme = add_customer(mia, "Acme")
    demoting = Server.people.set_role(mia.id, :salesperson)
    expect admin.send(demoting) fails e and e.message.starts_with("They still have customers.")

    // An invitation gives a role too, and mustn't be a way around that.
    expect admin.send(Server.people.invite("Mia", "mia@example.com", :salesperson)) fails e
      and e.kind is :invalid
    expect mia.send(Server.account.me()).role is :account_manager

    hand_over(admin, [acme], manager("Max"))
    admin.send(demoting)
  })
}

test "a manager's name can't turn their address backward among the choices" with test_tabs {
  play(() => {
    mia = Office().mia
    _ = mia.send(Server.account.rename(calls.Edit.of("Mia", "Max\u{2067}\u{202E}")))
    tab = signed_in("admin").open_tab("/customers")
    tab.click(css("thead input"))
    tab.click("Hand over…")
    tab.type("New account manager", mia.id)
    expect tab.texts(css("dialog select")) == ["Max (mia@example.com)"]
  })
}
