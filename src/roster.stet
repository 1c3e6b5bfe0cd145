// A query that reads the State can't read the accounts, so the State has a copy of what the screens
// need from them. `rules.roster_is_true` keeps the two from drifting apart.
import server/backend { Tx }
import ./records { Colleague }
import ./state { State }

// Call this in any change that adds, removes, disables or enables an account.
pub fn refresh(edit db: State, tx: Tx, user_id: Str) {
  if tx.members.get(user_id) is some(member) {
    db.roster.put(user_id, Colleague { email: member.name, is_disabled: member.disabled })
  } else {
    db.roster.remove(user_id)
  }
}

// The address that they sign in with.
pub fn email_of(db: State, user_id: Str) -> Text { db.roster.get(user_id)?.email else "" }

pub fn is_disabled(db: State, user_id: Str) -> Bool { db.roster.get(user_id)?.is_disabled == true }
