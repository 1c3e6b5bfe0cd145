// Emails account managers about the customers that an admin has taken from them or given them.
import json { Json }
import server/backend { Tx }
import server/jobs
import ./account
import ./colleague_mail
import ./mail_settings { Mailer }
import ./spelling
import ./state { database, State }

// This holds the names as they were, so nothing that's done afterward can hide a handover. It has
// no contact details.
data Notice { to_id: Text, admin: Text, new_manager: Text, is_gain: Bool, customers: List<Text> }

Notice is Json { is_saved = true }

data Notices {}

Notices is jobs.Queue {
  name = "handover_notices"
  Value = Notice
}

// Call this in the handover's change, while the customers still have their former managers.
pub fn announce(db: State, edit tx: Tx, customer_ids: [Text], new_manager_id: Str) {
  var names_by_reader = Map<Text, List<Text>>()
  for id in Set.of(customer_ids) {
    customer = db.customers.get(id) else panic("only a listed customer is handed over")
    if customer.manager_id == new_manager_id { continue }
    names_by_reader.get_or_insert(customer.manager_id, []).push(customer.profile.name)
    names_by_reader.get_or_insert(new_manager_id, []).push(customer.profile.name)
  }

  for to_id, names in names_by_reader {
    if to_id == tx.user_id { continue }
    notice = Notice {
      to_id,
      admin: account.name_of(db, tx.user_id),
      new_manager: account.name_of(db, new_manager_id),
      is_gain: to_id == new_manager_id,
      customers: names.sorted_by(name => spelling.key(name)),
    }

    Notices {}.add(edit tx, to_id, notice)
  }
}

// Sends notices until the server stops. account_mail.stet logs what's wrong with the settings.
pub fn send_notices() {
  (mailer, site_url) = (mail_settings.mailer(), mail_settings.site_url()) catch _ { return }

  // No screen shows that a customer was borrowed, so this mail has to outlast any outage.
  options = jobs.Options { give_up: :not_ever }
  Notices {}.run_calls(database, :one_peer, job => send(mailer, site_url, job), options)
}

// If this fails, it's called again later.
fn send(mailer: Mailer, site_url: Href, job: jobs.Job<Notice>) {
  notice = job.value
  count = notice.customers.size.with_noun("customer", "customers")
  news = "{notice.admin} handed {count} to {notice.new_manager}"
  heading = if notice.is_gain { "You gained:" } else { "You lost:" }
  names = notice.customers.join("\n- ")
  link: Href = "{site_url}/customers"
  text = "{news}.\n\n{heading}\n- {names}\n\nSee who has them now: {link}\n"
  colleague_mail.send(mailer, job.idempotency_key, notice.to_id, news, text)
}
