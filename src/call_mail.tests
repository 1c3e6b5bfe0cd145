import server/scenarios { Checkpoint, checkpoint, kill, set_peer, start, wait }
import ./helpers {
  Office, approve_call, cancel_call, close_deal, date, handover_of, mail_to, manager, seen_by,
  signed_in,
}
import ./main { play }
import ./people
import ./references

with scenarios

// The first line of their newest mail.
fn latest_news(name: Str, since: Checkpoint) -> Text {
  news_in(mail_to(name, since).last() else "")
}

fn news_in(mail: Str) -> Text { mail.cut('\n').0 }

test "each side hears what the other did, with a link and no contact details" {
  play(() => {
    (office, since) = (Office(), checkpoint())
    id = office.requested()
    link = "https://app.example/calls/{id}"
    expect mail_to("mia", since) == ["Sam requested a call: Acme with Globex on Mar 10.\n{link}"]
    expect mail_to("sam", since).is_empty()
    approve_call(office.mia, id)
    expect mail_to("sam", since) == ["Mia approved a call: Acme with Globex on Mar 10.\n{link}"]
    office.mia.send(Server.references.move(seen_by(office.mia, id), date("2027-03-12"), ""))
    expect latest_news("sam", since) == "Mia moved a call: Acme with Globex on Mar 12."
    cancel_call(office.sam, id)
    expect latest_news("mia", since).starts_with("Sam canceled")
    office.mia.send(Server.references.decline(seen_by(office.mia, office.requested()), ""))
    expect latest_news("sam", since).starts_with("Mia declined")
  })
}

test "the manager hears of a call that's canceled because its deal closed" {
  play(() => {
    (office, since) = (Office(), checkpoint())
    id = office.approved()
    wait(20s)
    close_deal(office.sam, office.deal_of(id), :won)
    expect latest_news("mia", since) == "Sam canceled a call: Acme with Globex on Mar 10."
  })
}

test "a notice outlasts a mail outage and a restart" {
  play(() => {
    office = Office()
    set_peer("smtp", :down)
    _ = office.requested()
    wait(5s)
    kill()
    set_peer("smtp", :ok)
    since = checkpoint()
    start([])
    wait(15m)
    expect latest_news("mia", since).starts_with("Sam requested")
  })
}

test "after an outage, the last word on a canceled call isn't that it was approved" {
  play(() => {
    office = Office()
    set_peer("smtp", :down)
    id = office.approved()
    wait(20m)
    cancel_call(office.mia, id)
    set_peer("smtp", :ok)
    since = checkpoint()
    wait(15m)
    expect latest_news("sam", since).starts_with("Mia canceled")
  })
}

test "someone who has left gets no mail" {
  play(() => {
    (office, admin) = (Office(), signed_in("admin"))
    id = office.requested()
    wait(20s)
    since = checkpoint()
    admin.send(Server.people.set_disabled(office.mia.id, true))
    cancel_call(office.sam, id)
    expect mail_to("mia", since).is_empty()
  })
}

test "a line break in a buyer's name doesn't stop the mail" {
  play(() => {
    (office, since) = (Office(), checkpoint())
    _ = office.requested(buyer: "Globex\r\nBcc: eve@example.com")
    expect latest_news("mia", since).starts_with("Sam requested")
    expect mail_to("eve", since).is_empty()
  })
}

// ## Whatever happens to a call while its mail waits

type Step = approve | move | decline | cancel | withdraw | complete | hand_over

test "late mail is still true, and goes to someone who can open its call" (steps: [Step; 5]) {
  set_time_limit(5m)
  play(() => {
    (office, admin, max) = (Office(), signed_in("admin"), manager("Max"))
    var its_manager = copy office.mia
    set_peer("smtp", :down)
    id = office.requested("2027-03-01")
    for number, step in steps {
      wait(2m)
      seen = seen_by(admin, id)

      // A step that's out of turn is just refused.
      _ = match step {
        :approve => its_manager.post_call(Server.references.approve(seen, seen.value.day, ""))
        :move => its_manager.post_call(Server.references.move(seen, date("2027-03-1{number}"), ""))
        :decline => its_manager.post_call(Server.references.decline(seen, ""))
        :cancel => its_manager.post_call(Server.references.cancel(seen, ""))
        :withdraw => office.sam.post_call(Server.references.cancel(seen, ""))
        :complete => office.sam.post_call(Server.references.complete(seen))
        :hand_over => admin.post_call(handover_of(admin, [office.acme], max.id))
      }

      if step is :hand_over { its_manager = copy max }
    }

    wait(1s)
    since = checkpoint()
    set_peer("smtp", :ok)
    wait(15m)
    call = seen_by(admin, id).value
    var mail_count = 0, handover_mail_count = 0
    for (name, reader) in [("mia", office.mia), ("max", max), ("sam", office.sam)] {
      for news in mail_to(name, since).map(news_in) {
        if news == "Admin handed 1 customer to Max." {
          handover_mail_count += 1
          continue
        }

        expect seen_by(reader, id).value == call
        expect news.ends_with("on Mar {call.day.day}.")
        expect if call.status is :approved | :completed {
          news.contains("approved") or news.contains("moved")
        } else {
          news.contains(call.status.name)
        }

        mail_count += 1
      }
    }

    expect mail_count == 1
    expect handover_mail_count == if steps.has(:hand_over) { 2 } else { 0 }
  })
}
