// These start the server on data as an earlier release would have left it.
import calls { Edit }
import server/rules
import server/saved_state
import server/scenarios { start }
import ./book
import ./customers
import ./helpers {
  Office, add_deal, id_of, invite, joins, listing, manager, matches, move_call, new_account,
  people_listed, set_gap, signed_in,
}
import ./main { play_with }
import ./people
import ./references
import ./state { database }

with scenarios

fn play_upgrade(scene: fn()) {
  play_with(() => empty_new_tables() catch _ { panic("the store opens") }, scene)
}

fn empty_new_tables() {
  with saved_state.Store = database.open(state.store_options) {
    database.change(rules.no_caller(), (db, _) => {
      db.inviters.clear()
      db.roster.clear()
    })

    database.close()
  }
}

test "an invitation whose sender is unknown goes when any admin is disabled or demoted" {
  play_upgrade(() => {
    (me, ada, mia) = (signed_in("admin"), new_account("ada", :admin), manager("mia"))
    (kept, lost) = (invite(me, "kept"), invite(me, "lost"))
    start([])
    _ = invite(me, "new", :admin)

    // None of these takes away an admin.
    me.send(Server.people.set_role(mia.id, :salesperson))
    me.send(Server.people.set_disabled(mia.id, true))
    me.send(Server.people.set_role(ada.id, :admin))
    me.send(Server.people.set_disabled(ada.id, false))
    me.send(Server.people.set_role(id_of("new"), :salesperson))
    expect joins(kept)

    me.send(
      each(Server.people.set_disabled(ada.id, true), Server.people.set_role(ada.id, :salesperson))
    )
    expect people_listed(me) == ["ada", "admin", "kept", "mia", "new"] and not joins(lost)
  })
}

test "an admin who was disabled before the upgrade can't get back in either" {
  play_upgrade(() => {
    me = signed_in("admin")
    me.send(Server.people.set_disabled(new_account("ada", :admin).id, true))
    code = invite(me, "ada2", :admin)
    start([])
    expect people_listed(me) == ["ada", "admin"] and not joins(code)
  })
}

test "the customers of a manager who was disabled before the upgrade are spared" {
  play_upgrade(() => {
    (office, admin) = (Office(), signed_in("admin"))
    id = office.requested()
    admin.send(Server.people.set_disabled(office.mia.id, true))
    start(["ADMIN_EMAIL={each("admin", "another")}@example.com"])
    expect office.sam.send(Server.references.get(id)).awaits_new_manager
    found = matches(office.sam, add_deal(office.sam, "Hooli"))
    expect found.suggested.is_empty() and found.spared.map(it => it.reason) == [:needs_manager]
  })
}

test "a call from before the upgrade has its salesperson's address" {
  play_upgrade(() => {
    office = Office()
    id = office.requested()
    start([])
    expect office.mia.send(Server.references.get(id)).salesperson.address == "sam@example.com"
  })
}

test "two calls on one day from before there were gaps both stay, and block only a gap" {
  play_upgrade(() => {
    office = Office.in_january(limit: 4)
    (mia, acme) = (office.mia, office.acme)
    ids = [office.approved("2027-01-20"), office.approved("2027-01-20")]
    start([])
    shown = mia.send(Server.book.page(acme)).time_off
    expect shown.gap == 0 and shown.away.is_empty()
    expect ids.all(id => office.status_of(id) is :approved)

    var wanted = listing("Acme", 4)
    wanted.profile.talking_points = "Support"
    expect mia.send(Server.customers.update(acme, Edit.of(listing("Acme", 4), wanted))) == wanted
    expect set_gap(mia, acme, 1) fails e and e.message.contains("January 20")
    move_call(mia, ids[1], "2027-01-21")
    set_gap(mia, acme, 1)
  })
}
