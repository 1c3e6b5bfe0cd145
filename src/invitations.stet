// An invitation lasts only while its sender is an admin. Otherwise one who has left could come back
// by a link that they'd sent to themselves.
import server/backend { Tx }
import server/members { Permission }
import ./roles
import ./roster
import ./state { database, State }

// Removes someone who hasn't accepted, which ends their link and frees their address.
pub fn withdraw(edit db: State, edit tx: Tx, id: Str, permission: Permission) {
  members.withdraw_invitation(edit tx, id, permission, database)
  db.names.remove(id)
  db.inviters.remove(id)
  roster.refresh(edit db, tx, id)
}

// An invitation whose sender is unknown may be any admin's, so it goes too. This does nothing for
// someone who isn't an admin, so call it before demoting them.
pub fn withdraw_all_from(edit db: State, edit tx: Tx, sender_id: Str, permission: Permission) {
  sender = tx.members.get(sender_id) else return
  if not roles.is_admin(sender.role) or sender.invited { return }
  for invitee in tx.members.list().items.filter(member => member.invited) {
    inviter_id = db.inviters.get(invitee.id)
    if inviter_id is none or inviter_id == sender_id {
      withdraw(edit db, edit tx, invitee.id, permission)
    }
  }
}
