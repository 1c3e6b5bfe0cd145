// Emails a call's salesperson and account manager about what the other has done to it.
import json { Json }
import time { Date }
import zone
import server/backend { Tx }
import server/jobs
import ./account
import ./colleague_mail
import ./mail_settings { Mailer }
import ./records { Call, Status }
import ./state { database, State }

pub type Event = requested | approved | moved | declined | canceled

pub Event is Json

// A notice has no contact details and nobody's note, since mail gets forwarded. Its link leads to
// those. One that an earlier release saved has no event or day.
data Notice { to_id: Text, call_id: Text, news: Text, event: Event? = none, day: Date? = none }

Notice is Json { is_saved = true }

data Notices {}

Notices is jobs.Queue {
  name = "call_notices"
  Value = Notice
}

// Call this in the change that it tells of, so that both are saved or neither is.
pub fn announce(db: State, edit tx: Tx, event: Event, call_id: Str, call: Call) {
  (customer, deal) = (db.customer_of(call), db.deal_of(call))
  who = account.name_of(db, tx.user_id)
  day = zone.format("%b %-d", call.day.start_of_day())
  news = "{who} {event.name} a call: {customer.profile.name} with {deal.pitch.buyer} on {day}"
  for to_id in Set.of([customer.manager_id, deal.owner_id]) {
    if to_id != tx.user_id {
      Notices {}.add(edit tx, to_id, Notice { to_id, call_id, news, event, day: call.day })
    }
  }
}

// Sends notices until the server stops. account_mail.stet logs what's wrong with the settings.
pub fn send_notices() {
  (mailer, site_url) = (mail_settings.mailer(), mail_settings.site_url()) catch _ { return }
  Notices {}.run_calls(database, :one_peer, job => send(mailer, site_url, job))
}

// If this fails, it's called again later.
fn send(mailer: Mailer, site_url: Href, job: jobs.Job<Notice>) {
  notice = job.value
  to_id = notice.recipient(database.state()) else return
  link: Href = "{site_url}/calls/{notice.call_id}"
  colleague_mail.send(mailer, job.idempotency_key, to_id, notice.news, "{notice.news}.\n\n{link}\n")
}

// A notice can wait for days, and be overtaken by a later one. So this returns none if its news is
// out of date, and a notice for the account manager goes to whoever that is now.
fn Notice.recipient(self, db: State) -> Text? {
  call = db.calls.get(@call_id) else panic("a call is never erased")
  if @event is some(event) and not (still_stands(event, call.status) and @day == call.day) {
    return none
  }

  if @to_id == db.deal_of(call).owner_id { @to_id } else { db.customer_of(call).manager_id }
}

table still_stands(event: Event, status: Status) -> Bool {
  :requested          | :requested              => true
  :approved or :moved | :approved or :completed => true
  :declined           | :declined               => true
  :canceled           | :canceled               => true
  _                   | _                       => false
}
