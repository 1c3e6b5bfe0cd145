// The rules that `State.rules` holds every change to. Each compares the State before a change with
// the State after it. They share no test of who may do what with access.stet, so that one slip
// can't get past both.
import ./roles
import ./state { State }

// The person who made the change.
pub data Author { id: Text, rank: Int }

fn Author.manages(self, db: State, customer_id: Str) -> Bool {
  db.customers.get(customer_id) is some(customer) and customer.manager_id == @id
}

pub fn own_name(before: State, after: State, by: Author) -> Bool {
  roles.is_admin(by.rank) or after.names.all_changes(before.names, (id, _, _) => id == by.id)
}

pub fn own_customers(before: State, after: State, by: Author) -> Bool {
  after.customers.all_changes(before.customers, (_, was, now) => match (was, now) {
    (none, some(added)) => added.manager_id == by.id and roles.may_have_customers(by.rank)
    (some(saved), some(edited)) => saved.manager_id == by.id and edited.manager_id == by.id
    (some(removed), none) => removed.manager_id == by.id
    (none, none) => true
  })
}

pub fn own_contacts(before: State, after: State, by: Author) -> Bool {
  after.contacts.all_changes(before.contacts, (id, _, _) => {
    if before.customers.has(id) { by.manages(before, id) } else { by.manages(after, id) }
  })
}

// An admin may record how a deal ended, as when its salesperson has left.
pub fn own_deals(before: State, after: State, by: Author) -> Bool {
  after.deals.all_changes(before.deals, (_, was, now) => match (was, now) {
    (some(deal), none) | (none, some(deal)) => deal.owner_id == by.id
    (some(saved), some(edited)) => edited.owner_id == saved.owner_id
      and (saved.owner_id == by.id or (roles.is_admin(by.rank) and edited.pitch == saved.pitch))
    (none, none) => true
  })
}
