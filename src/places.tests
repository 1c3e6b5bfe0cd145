// These try to get past a limit: by racing, by repeating, by crashing and by any order of steps.
import calls
import tasks
import test_tabs { css }
import time
import server/scenarios { kill, start, wait }
import ./book
import ./customers
import ./helpers { Office, approve_call, cancel_call, complete_call, date, listing, seen_by }
import ./main { play }
import ./records { Status }
import ./references

with scenarios

fn approval(office: Office, id: Str) -> calls.ExportCall<()> {
  Server.references.approve(seen_by(office.mia, id), date("2027-03-10"), "")
}

// What Acme has left in this quarter and the next.
fn left(office: Office) -> (Int, Int) {
  load = office.sam.send(Server.book.page(office.acme)).entry.workload
  (load.this_quarter.left, load.next_quarter.left)
}

test "five approvals race for two places, and exactly two succeed" {
  set_time_limit(3m)
  play(() => {
    office = Office(limit: 2)
    approvals = List.filled_by(5, _ => approval(office, office.requested()))
    replies = simulate(only: [], () => tasks.map_index(5, i => office.mia.post_call(approvals[i])))
    expect replies.count(reply => reply.status() == 200) == 2
    expect replies.count(reply => reply.contains("Acme has no calls left")) == 3
    expect left(office) == (0, 2)
  })
}

test "when both sides cancel at once, one place comes back" {
  set_time_limit(3m)
  play(() => {
    office = Office(limit: 2)
    _ = office.approved()
    canceling = Server.references.cancel(seen_by(office.mia, office.approved()), "")
    both = [office.mia, office.sam]
    replies = simulate(only: [], () => tasks.map_index(2, i => both[i].post_call(canceling)))
    expect replies.count(reply => reply.status() == 200) == 1 and left(office) == (1, 2)
  })
}

test "an approval takes one place, even if the server crashes or its disk fails" {
  set_time_limit(5m)
  play(() => {
    office = Office(limit: 1)
    (first, second) = (approval(office, office.requested()), office.requested())
    same_call = office.mia.client.with_header("idempotency-key", "first")
    _ = simulate(() => same_call.post_call(first))
    same_call.send(first)
    kill()
    start([])
    expect left(office) == (0, 1)
    expect approve_call(office.mia, second) fails e and e.message.contains("no calls left")
  })
}

test "an approval from the page is saved once, whatever the network does" with test_tabs {
  play(() => {
    office = Office(limit: 2)
    _ = office.requested()
    tab = office.mia.open_tab("/")
    tab.click("Approve")
    tab.set_network(each(:lost_request(1), :lost_reply(1), :repeat(5s)))
    tab.click("Yes, approve it")
    wait(45s)
    expect tab.texts(css("section > h2")) == ["Coming up (1)"] and tab.count(css("dialog")) == 0
    expect left(office) == (1, 2)
  })
}

// ## Against a plain model

type Which = Int where 0 <= it <= 3
type SmallLimit = Int where 1 <= it <= 3

type Step =
  | approve(which: Which, is_april: Bool)
  | move(which: Which, is_april: Bool)
  | complete(which: Which)
  | cancel(which: Which, is_by_manager: Bool)
  | set_limit(SmallLimit)

// Each call is its status, and whether it's in April and not today.
data Model {
  limit: Int = 2,
  calls: List<(Status, Bool)> = List.filled(4, (Status.requested, false)),
}

fn Model.left(self) -> (Int, Int) {
  booked = @calls.filter(call => call.0 is :approved | :completed)
  (@limit - booked.count(call => not call.1), @limit - booked.count(call => call.1))
}

// Takes the step, and returns none if it's out of turn or leaves the customer over their limit.
fn Model.after(self, step: Step) -> Model? {
  var next = copy self
  match step {
    :approve(i, is_april) if @calls[i].0 is :requested => next.calls[i] = (:approved, is_april)
    :move(i, is_april) if @calls[i].0 is :approved => next.calls[i].1 = is_april
    :complete(i) if @calls[i] == (:approved, false) => next.calls[i].0 = :completed
    :cancel(i, true) if @calls[i].0 is :approved => next.calls[i].0 = :canceled
    :cancel(i, false) if @calls[i] is (:requested, _) | (:approved, true) =>
      next.calls[i].0 = :canceled
    :set_limit(limit) => next.limit = limit
    else => return none
  }

  if next.left().0 < 0 or next.left().1 < 0 { none } else { next }
}

fn send_step(office: Office, ids: [Text], limit: Int, step: Step) {
  mia = office.mia
  match step {
    :approve(i, is_april) =>
      mia.send(Server.references.approve(seen_by(mia, ids[i]), day_for(is_april), ""))
    :move(i, is_april) =>
      mia.send(Server.references.move(seen_by(mia, ids[i]), day_for(is_april), ""))
    :complete(i) => complete_call(mia, ids[i])
    :cancel(i, is_by_manager) => cancel_call(if is_by_manager { mia } else { office.sam }, ids[i])
    :set_limit(wanted) => {
      change = calls.Edit.of(listing("Acme", limit), listing("Acme", wanted))
      _ = mia.send(Server.customers.update(office.acme, change))
    }
  }
}

fn day_for(is_april: Bool) -> time.Date {
  date(if is_april { "2027-04-01" } else { "2027-03-01" })
}

test "a step is accepted just when a plain model of the limit accepts it" (steps: [Step; 14]) {
  set_time_limit(5m)
  play(() => {
    office = Office(limit: 2)
    ids = List.filled_by(4, _ => office.requested("2027-03-01"))
    var model = Model {}
    for step in steps {
      if model.after(step) is some(next) {
        send_step(office, ids, model.limit, step)
        model = next
      } else {
        expect send_step(office, ids, model.limit, step) fails e and e.kind is :invalid | :forbidden
      }

      expect left(office) == model.left()
    }
  })
}
