// These tests break each rule in `State.rules` on purpose. The mutations never do, so nothing else
// would notice if a rule were weakened or removed.
import server/private_rows { Private }
import server/saved_state
import ./helpers { dana, listing, pitch }
import ./records { Customer, Deal }
import ./roles { Role }

table role_of(user_id: Str) -> Role {
  "admin"        => :admin
  "mia" or "max" => :account_manager
  else           => :salesperson
}

// Mia manages Acme, who take one call a quarter. Sam is selling to Globex.
fn sample() -> State {
  var db = State {}
  db.customers.insert("acme", customer("Acme", "mia"))
  db.contacts.insert("acme", Private("acme", dana()))
  db.deals.insert("globex", deal("sam"))
  db
}

fn deal(owner_id: Str) -> Deal { Deal { pitch: pitch("Globex"), owner_id } }

fn customer(name: Str, manager_id: Str, limit: Int = 1) -> Customer {
  Customer { profile: listing(name, limit).profile, manager_id }
}

// Returns everyone whom the rules would let make this edit.
fn who_may(before: State, make_edit: fn(edit State)) -> List<Text> {
  everyone: List<Text> = ["admin", "max", "mia", "sam", "sue"]
  everyone.filter(user_id => {
    var after = copy before
    var tx = saved_state.fake_tx(user_id, Moment.epoch(), role_of(user_id).rank())
    make_edit(edit after)
    saved_state.run_rules(before, after, edit tx)
    tx.broken_rule is none
  })
}

test "only an admin sets someone else's name" {
  expect who_may(sample(), db => db.names.put("sam", "Sam")) == ["admin", "sam"]
}

test "only an admin sets the time zone" {
  expect who_may(sample(), db => { db.time_zone = "Asia/Tokyo" }) == ["admin"]
}

test "only an account manager lists a customer, and only as their own" {
  expect who_may(sample(), db => db.customers.put("birch", customer("Birch", "max"))) == ["max"]
  expect who_may(sample(), db => db.customers.put("birch", customer("Birch", "sam"))).is_empty()
}

test "only its account manager changes a customer or its contact" {
  expect who_may(sample(), db => db.customers.put("acme", customer("Acme", "mia", 9))) == ["mia"]
  expect who_may(sample(), db => db.customers.remove("acme")) == ["mia"]
  expect who_may(sample(), db => db.contacts.remove("acme")) == ["mia"]
}

test "only its salesperson changes a deal, though an admin can close it" {
  expect who_may(sample(), db => db.deals.put("new", deal("sue"))) == ["sue"]
  expect who_may(sample(), db => db.deals.put("globex", deal("sue"))).is_empty()
  expect who_may(sample(), db => db.deals.remove("globex")) == ["sam"]

  (renamed, won) =
    (Deal { ..deal("sam"), pitch: pitch("Hooli") }, Deal { ..deal("sam"), stage: :won })
  expect who_may(sample(), db => db.deals.put("globex", renamed)) == ["sam"]
  expect who_may(sample(), db => db.deals.put("globex", won)) == ["admin", "sam"]
}
