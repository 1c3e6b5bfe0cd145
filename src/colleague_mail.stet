// Sends a job's email to someone in the company.
import error
import smtp
import server/jobs
import server/mail
import ./mail_settings { Mailer }
import ./state { database }

// Sends nothing to someone who is disabled. `key` is the job's idempotency key.
pub fn send(mailer: Mailer, key: Str, to_id: Str, subject: Str, text: Str) {
  member = database.members().get(to_id) else return
  if member.disabled { return }

  address =
    smtp.Address.parse_international(member.name) else fail jobs.give_up(error.other("bad address"))
  message = smtp.Mail {
    sender: smtp.Mailbox { name: "Spare Our Happy Customers", address: mailer.sender },
    to: [smtp.Mailbox { name: "", address }],
    subject,
    text,
  }

  jobs.require_sent(mail.try_send_smtp(mailer.relay, key, message))
}
