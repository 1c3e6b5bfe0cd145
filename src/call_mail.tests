import server/scenarios { Checkpoint, checkpoint, kill, last_as_reply, set_peer, start, wait }
import ./account { signed_in }
import ./helpers { Office, approve_call, cancel_call, close_deal, date, seen_by }
import ./main { play }
import ./people { id_of }
import ./references

with scenarios

// Returns the lines of the newest mail to them that aren't blank.
fn last_mail(name: Str, since: Checkpoint) -> List<Text> {
  wait(20s)
  sent = since.outgoing_calls("MAIL {name}@example.com")
  if sent.is_empty() { return [] }
  last_as_reply(sent).body.lines().filter(line => not line.is_blank()).map(line => Text(line))
}

test "each side hears what the other did, with a link and no contact details" {
  play(() => {
    (office, since) = (Office(), checkpoint())
    id = office.requested()
    link = "https://app.example/calls/{id}"
    expect last_mail("mia", since) == ["Sam requested a call: Acme with Globex on Mar 10.", link]
    expect last_mail("sam", since).is_empty()
    approve_call(office.mia, id)
    expect last_mail("sam", since) == ["Mia approved a call: Acme with Globex on Mar 10.", link]
    office.mia.send(Server.references.move(seen_by(office.mia, id), date("2027-03-12"), ""))
    expect last_mail("sam", since)[0] == "Mia moved a call: Acme with Globex on Mar 12."
    cancel_call(office.sam, id)
    expect last_mail("mia", since)[0].starts_with("Sam canceled")
    office.mia.send(Server.references.decline(seen_by(office.mia, office.requested()), ""))
    expect last_mail("sam", since)[0].starts_with("Mia declined")
  })
}

test "the manager hears of a call that's canceled because its deal closed" {
  play(() => {
    (office, since) = (Office(), checkpoint())
    id = office.approved()
    wait(20s)
    close_deal(office.sam, office.deal_of(id), :won)
    expect last_mail("mia", since)[0] == "Sam canceled a call: Acme with Globex on Mar 10."
  })
}

test "a notice outlasts a mail outage and a restart" {
  play(() => {
    office = Office()
    set_peer("smtp", :down)
    _ = office.requested()
    wait(5s)
    kill()
    set_peer("smtp", :ok)
    since = checkpoint()
    start([])
    wait(15m)
    expect last_mail("mia", since)[0].starts_with("Sam requested")
  })
}

test "after an outage, the last word on a canceled call isn't that it was approved" {
  play(() => {
    office = Office()
    set_peer("smtp", :down)
    id = office.approved()
    wait(20m)
    cancel_call(office.mia, id)
    set_peer("smtp", :ok)
    since = checkpoint()
    wait(15m)
    expect last_mail("sam", since)[0].starts_with("Mia canceled")
  })
}

test "someone who has left gets no mail" {
  play(() => {
    (office, admin, since) = (Office(), signed_in("admin"), checkpoint())
    admin.send(Server.people.set_disabled(id_of(admin, "mia"), true))
    _ = office.requested()
    expect last_mail("mia", since).is_empty()
  })
}

test "a line break in a buyer's name doesn't stop the mail" {
  play(() => {
    (office, since) = (Office(), checkpoint())
    _ = office.requested(buyer: "Globex\r\nBcc: eve@example.com")
    expect last_mail("mia", since)[0].starts_with("Sam requested")
    expect last_mail("eve", since).is_empty()
  })
}
