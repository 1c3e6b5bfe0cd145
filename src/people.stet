// What admins do to other people's accounts. They can demote or disable each other too. Nobody can
// change their own, so an admin is always left.
//
// Nothing here sets a password or an address, since whoever can do that can sign in as anyone, and
// read what's private to them. People choose their own passwords, by a link that's mailed to them.
import calls
import server/backend { After, Staff, Tx }
import server/members
import server/password_reset
import server/rules
import ./account
import ./account { UserName }
import ./account_mail
import ./invitations
import ./roles
import ./roles { Role }
import ./roster
import ./state { database, State }

// The first admin has nobody to invite them, so they come from the settings. If no admin can sign
// in, a new ADMIN_EMAIL adds another, who can then disable the old ones.
pub fn add_first_admin() {
  members.add_admin_from_env_with(
    "ADMIN_EMAIL",
    "ADMIN_PASSWORD",
    database,
    Role.admin.rank(),
    (draft, admin) => {
      draft.state.names.insert(admin.id, "Admin")
      roster.refresh(edit draft.state, draft.tx, admin.id)
    },
  )
}

// Earlier releases kept no roster, and left a disabled admin's invitations open.
pub fn catch_up() {
  database.change(rules.no_caller(), (db, tx) => {
    for member in tx.members.list().items {
      roster.refresh(edit db, tx, member.id)
      if member.disabled {
        invitations.withdraw_all_from(edit db, edit tx, member.id, members.allowed_by_app())
      }
    }
  })
}

pub data Person {
  key id: Text,
  name: Text,
  email: Text,
  role: Role,
  is_invited: Bool,
  is_disabled: Bool,
  customers_to_hand_over: Int,
  may_change: Bool,
}

export query list(staff: Staff) -> List<Person> {
  db = database.state()
  database.members().list().items.map(member => Person {
    id: member.id,
    name: account.name_of(db, member.id),
    email: member.name,
    role: roles.with_rank(member.role),
    is_invited: member.invited,
    is_disabled: member.disabled,
    customers_to_hand_over: if member.disabled {
      db.customers.count_by(it => it.manager, member.id)
    } else {
      0
    },
    may_change: member.id != staff.id,
  })
}

// Adds a member, and mails them a link. Until they've used it, inviting them again sends a new one.
// Checking the mail settings needs a port, which a transaction can't use. So this returns `After`,
// and Invitation's `save` is the transaction.
export mutation invite(_: Staff, name: UserName, email: Text, role: Role) -> After<Invitation, ()> {
  account_mail.check_can_send()
  After(Invitation { name, email, role })
}

data Invitation { name: UserName, email: Text, role: Role }

Invitation is backend.Change {
  fn save(self, staff: Staff, edit db: State, edit tx: Tx) {
    member = password_reset.invite(edit tx, @email, members.as_staff(staff), database)
    members.set_role(edit tx, member.id, @role.rank(), members.as_staff(staff), database)
    db.names.put(member.id, @name)
    db.inviters.put(member.id, staff.id)
    roster.refresh(edit db, tx, member.id)
  }
}

export mutation withdraw(staff: Staff, edit db: State, edit tx: Tx, id: Text) {
  invitations.withdraw(edit db, edit tx, id, members.as_staff(staff))
}

export mutation set_role(staff: Staff, edit db: State, edit tx: Tx, id: Text, role: Role) {
  if role is :salesperson and db.customers.count_by(it => it.manager, id) > 0 {
    fail calls.invalid("They still have customers. Tick those in the book, and hand them over.")
  }

  if role is not :admin {
    invitations.withdraw_all_from(edit db, edit tx, id, members.as_staff(staff))
  }

  members.set_role(edit tx, id, role.rank(), members.as_staff(staff), database)
}

// For someone who has left. They're signed out and can't sign in, and their rows stay.
export mutation set_disabled(
  staff: Staff,
  edit db: State,
  edit tx: Tx,
  id: Text,
  is_disabled: Bool,
) {
  if is_disabled {
    invitations.withdraw_all_from(edit db, edit tx, id, members.as_staff(staff))
    members.disable(edit tx, id, members.as_staff(staff), database)
  } else {
    members.enable(edit tx, id, members.as_staff(staff), database)
  }

  roster.refresh(edit db, tx, id)
}
