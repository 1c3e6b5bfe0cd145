import test_tabs { css }
import server/scenarios { checkpoint }
import ./helpers { joins, mailed_code, manager, new_account, salesperson, signed_in }
import ./main { play }

test "an admin invites someone as an admin, demotes them, and disables them"
    with scenarios, test_tabs {
  play(() => {
    (office, since) = (signed_in("admin").open_tab("/account"), checkpoint())
    office.click("People")
    office.click("Invite someone")
    office.type("Their name", "ann")
    office.type("Their email", "ann@example.com")
    office.type("Their role", "Admin")
    office.click("Invite")
    expect joins(mailed_code("ann", since))

    ann = signed_in("ann")
    expect ann.send(Server.people.list()).size == 2
    office.click("Change ann")
    office.click("Salesperson")
    expect ann.send(Server.people.list()) fails e and e.kind is :forbidden
    office.click("Change ann")
    office.click("Disable")
    expect office.texts(css("tbody tr"))[1].ends_with("ann@example.com Salesperson Disabled")
    expect ann.send(Server.people.list()) fails e and e.kind is :signed_out
  })
}

test "only an admin can invite, promote or disable someone" with scenarios {
  play(() => {
    (ann, bo) = (manager("ann"), salesperson("bo"))
    inviting = Server.people.invite("cy", "cy@example.com", :salesperson)
    expect ann.send(inviting) fails e and e.kind is :forbidden
    expect ann.send(Server.people.set_role(ann.id, :admin)) fails e and e.kind is :forbidden
    expect ann.send(Server.people.set_disabled(bo.id, true)) fails e and e.kind is :forbidden
  })
}

test "an admin can disable another, even the first, but not themselves" with scenarios {
  play(() => {
    (ann, first) = (new_account("ann", :admin), signed_in("admin"))
    ann.send(Server.people.set_disabled(first.id, true))
    expect first.send(Server.people.list()) fails e and e.kind is :signed_out
    expect ann.send(Server.people.set_disabled(ann.id, true)) fails e and e.kind is :forbidden
  })
}
