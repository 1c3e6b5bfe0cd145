// How an admin gives customers to another account manager, as when theirs has left.
import calls { Seen }
import server/backend { Staff, Tx }
import server/members
import ./account { NameAndAddress }
import ./handover_mail
import ./records { Customer }
import ./roles
import ./state { database, State }

pub data Manager { key id: Text, person: NameAndAddress }

// A customer, and the manager that the admin saw them with.
pub data Assignment { customer_id: Text, manager_id: Text }

export query managers(_staff: Staff) -> List<Manager> {
  able = database.members().list().items.filter(member => can_take_customers(member))
  listed = able.map(member => Manager {
    id: member.id,
    person: account.name_and_address(database.state(), member.id),
  })

  listed.sorted_by(manager => manager.person.name[..])
}

export mutation give(
  _staff: Staff,
  edit db: State,
  edit tx: Tx,
  seen: Seen<List<Assignment>>,
  to_id: Text,
) {
  if not (tx.members.get(to_id) is some(member) and can_take_customers(member)) {
    fail calls.invalid("Choose an account manager who can sign in.", field: "to_id")
  }

  ids = seen.value.map(it => it.customer_id)
  seen.check_unchanged(ids.filter_map(id => assignment(db, id)))
  handover_mail.announce(db, edit tx, ids, to_id)
  for id in ids {
    invariant every other: Text {
      db.customers.row(other)?.profile == (old db.customers).row(other)?.profile
        and db.customers.row(other)?.is_paused == (old db.customers).row(other)?.is_paused
        and db.customers.row(other)?.gap == (old db.customers).row(other)?.gap
    }

    customer = db.customers.get(id) else panic("the check above has found it")
    db.customers.put(id, Customer { ..customer, manager_id: to_id })
  }
}

fn assignment(db: State, customer_id: Str) -> Assignment? {
  customer = try db.customers.get(customer_id)
  Assignment { customer_id, manager_id: customer.manager_id }
}

fn can_take_customers(member: members.Member) -> Bool {
  roles.may_have_customers(member.role) and not member.disabled and not member.invited
}
