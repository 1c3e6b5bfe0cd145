import tasks
import server/scenarios { anonymous, checkpoint, wait }
import ./helpers { go_to, id_of, invite, joins, mail_to, new_account, people_listed, signed_in }
import ./main { play }
import ./people
import ./reset
import ./roles { Role }

with scenarios

test "an admin who is disabled or demoted can't get back in by their own invitation" {
  play(() => {
    go_to("2027-01-08")
    (me, ada) = (signed_in("admin"), new_account("ada", :admin))
    (hers, mine) = (invite(ada, "ada2", :admin), invite(me, "new"))
    removing_and_restoring = each(
      [Server.people.set_disabled(ada.id, true), Server.people.set_disabled(ada.id, false)],
      [Server.people.set_role(ada.id, :account_manager), Server.people.set_role(ada.id, :admin)],
    )

    for step in removing_and_restoring {
      me.send(step)
      expect people_listed(me) == ["ada", "admin", "new"]
      expect not joins(hers)

      wait(11m)  // Nobody is mailed two links within ten minutes.
      since = checkpoint()
      anonymous().send(Server.reset.send_link("ada2@example.com"))
      expect mail_to("ada2", since).is_empty()
    }

    expect joins(mine)
  })
}

test "an invitation is that of the admin who last sent it" {
  play(() => {
    go_to("2027-01-08")
    (me, ada) = (signed_in("admin"), new_account("ada", :admin))
    (hers, mine) = (invite(ada, "new"), invite(me, "new"))
    me.send(Server.people.set_disabled(ada.id, true))
    expect not joins(hers) and joins(mine)
  })
}

test "an invitation that's sent or accepted just as its sender is disabled isn't left open" {
  set_time_limit(3m)
  play(() => {
    (me, ada) = (signed_in("admin"), new_account("ada", :admin))
    racing = [
      (anonymous(), Server.reset.set_password(invite(ada, "early"), "a-password")),
      (ada.client, Server.people.invite("late", "late@example.com", :admin)),
      (me.client, Server.people.set_disabled(ada.id, true)),
    ]
    replies = simulate(only: [], () => tasks.map_index(3, i => racing[i].0.post_call(racing[i].1)))
    expect replies[2].status() == 200
    expect people_listed(me).join(" ")
      == if replies[0].status() == 200 { "ada admin early" } else { "ada admin" }
  })
}

// ## Whatever becomes of the admins while their invitations wait

type Sender = ada | abe
type Guest = gus | gwen

type Step =
  | send(Sender, Guest, Role)
  | withdraw(Guest)
  | accept(Guest)
  | set_disabled(Sender, Bool)
  | set_role(Sender, Role)

type Standing = unlisted | invited_by(Sender) | joined

test "a link works until it's withdrawn, or its sender is disabled or demoted" (steps: [Step; 8]) {
  set_time_limit(5m)
  play(() => {
    me = signed_in("admin")
    ids = Sender.all.map(sender => new_account(sender.name, :admin).id)
    var codes = [invite(signed_in("ada"), "gus", :admin), invite(signed_in("abe"), "gwen")]
    var expected = [Standing.invited_by(:ada), Standing.invited_by(:abe)]
    for step in steps.list() + Guest.all.map(guest => Step.accept(guest)) {
      match step {
        :send(sender, guest, role) => {
          can_send = me.send(Server.people.list())
            .any(it => it.id == ids[Int(sender)] and it.role is :admin and not it.is_disabled)
          if not can_send or expected[Int(guest)] is :joined { continue }
          codes[Int(guest)] = invite(signed_in(sender.name), guest.name, role)
          expected[Int(guest)] = :invited_by(sender)
        }
        :withdraw(guest) => if expected[Int(guest)] is :invited_by(_) {
          me.send(Server.people.withdraw(id_of(guest.name)))
          expected[Int(guest)] = :unlisted
        }
        :accept(guest) => match expected[Int(guest)] {
          :unlisted => expect not joins(codes[Int(guest)])
          :invited_by(_) => {
            expect joins(codes[Int(guest)])
            expected[Int(guest)] = :joined
          }
          :joined => {}
        }
        :set_disabled(sender, is_disabled) =>
          me.send(Server.people.set_disabled(ids[Int(sender)], is_disabled))
        :set_role(sender, role) => me.send(Server.people.set_role(ids[Int(sender)], role))
      }

      if step is :set_disabled(sender, true) | :set_role(sender, :salesperson | :account_manager) {
        for edit standing in expected {
          if standing == :invited_by(sender) { standing = :unlisted }
        }
      }

      expect Guest.all.map(guest => people_listed(me).has(guest.name))
        == expected.map(it => it is not :unlisted)
    }
  })
}
