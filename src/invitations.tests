import server/scenarios { TestClient, anonymous, checkpoint, wait }
import ./account { mailed_code, signed_in }
import ./helpers { go_to }
import ./main { play }
import ./people { invited }
import ./reset
import ./roles { Role }

with scenarios

// Returns the code in the link that they're mailed.
fn invite(by: TestClient, name: Str, role: Role = :salesperson) -> Text {
  since = checkpoint()
  by.send(Server.people.invite(name, "{name}@example.com", role))
  mailed_code(name, since)
}

fn joins(code: Str) -> Bool {
  anonymous().post_call(Server.reset.set_password(code, "a-password")).status() == 200
}

fn listed(admin: TestClient) -> List<Text> {
  admin.send(Server.people.list()).map(person => person.email.replace("@example.com", "")).sorted()
}

test "an admin who is disabled or demoted can't get back in by their own invitation" {
  play(() => {
    go_to("2027-01-08")
    (me, (ada, ada_id)) = (signed_in("admin"), invited("ada", :admin))
    (hers, mine) = (invite(ada, "ada2", :admin), invite(me, "new"))
    removing_and_restoring = each(
      [Server.people.set_disabled(ada_id, true), Server.people.set_disabled(ada_id, false)],
      [Server.people.set_role(ada_id, :account_manager), Server.people.set_role(ada_id, :admin)],
    )

    for step in removing_and_restoring {
      me.send(step)
      expect listed(me) == ["ada", "admin", "new"]
      expect not joins(hers)

      wait(11m)  // Nobody is mailed two links within ten minutes.
      since = checkpoint()
      anonymous().send(Server.reset.send_link("ada2@example.com"))
      wait(20s)
      expect since.outgoing_calls("MAIL ada2@example.com").is_empty()
    }

    expect joins(mine)
  })
}

test "an invitation is that of the admin who last sent it" {
  play(() => {
    go_to("2027-01-08")
    (me, (ada, ada_id)) = (signed_in("admin"), invited("ada", :admin))
    (hers, mine) = (invite(ada, "new"), invite(me, "new"))
    me.send(Server.people.set_disabled(ada_id, true))
    expect not joins(hers) and joins(mine)
  })
}
