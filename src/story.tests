// Plays made-up stories on both the server and the plain model in model.tests. They have to accept
// the same steps, and show each person the same things.
import calls { Edit, Seen }
import random
import server/scenarios { wait }
import ../share/days
import ./agenda
import ./book
import ./company
import ./customers { Listing }
import ./deals
import ./helpers {
  Account, add_deal, handover_of, listing, manager, matches_in, pitch, salesperson, seen_by,
  signed_in,
}
import ./main { play }
import ./matching
import ./model { Customer, Model, Offer, Person, Step, Zone, quarter_of }
import ./people
import ./records { Gap, Stage, Status }
import ./references
import ./shown_calls
import ./thanks
import ./time_off
import ./workload { Usage, Workload }

const story_length = 92

test "the server agrees with a plain model of the company" (seed: u32) with scenarios {
  set_time_limit(10m)
  play(() => {
    var model = Model {}, dice = random.new(seed)
    var real = Real(model)
    for (by, step) in story(edit dice) {
      if model.after(by, step) is some(next) {
        real.take_step(model, by, step)
        model = next
        real.compare(model, one_of(edit dice, Person.all))
      } else {
        expect real.take_step(model, by, step) fails e
          and if model.disabled.has(by) {
            e.kind is :signed_out
          } else {
            e.kind is :invalid | :forbidden | :not_found
              and gives_next_free(e.message, model, by, step)
          }
      }
    }

    for viewer in Person.all { real.compare(model, viewer) }
  })
}

// A refusal tells of the next free day just when nothing else is wrong with the step.
fn gives_next_free(refusal: Str, model: Model, by: Person, step: Step) -> Bool {
  if model.allows(by, step) and model.wanted_day(step) is some((_, free)) {
    refusal.ends_with(days.next_free(free))
  } else {
    not refusal.contains("free day")
  }
}

// Otherwise the test above could pass on stories in which nothing happens.
test "a few stories have each kind of step both accepted and refused" {
  var outcomes = Set<(Text, Bool)>(), dice = random.new(1)
  for _ in 0..8 {
    var model = Model {}
    for (by, step) in story(edit dice) {
      next = model.after(by, step)
      outcomes.add((Text(step.name), next is not none))
      model = next else continue
    }
  }

  expect outcomes.size == 18 * 2 - 1  // A wait is never refused.
}

// ## Making up a story

// It begins on March 31 at 15:00 UTC, when the time zone decides which quarter it is. Most steps
// are taken by the right person, or few calls would get as far as being thanked for.
fn story(edit dice: random.Rng) -> List<(Person, Step)> {
  var model = Model {}, steps = List<(Person, Step)>()
  lingering_steps = one_of(edit dice, [0, 0, story_length / 2])
  for number in 0..story_length {
    step = if number == 0 {
      Step.wait(30 * 24 + 6)
    } else if number < lingering_steps {
      lingering_step(edit dice, model)
    } else {
      any_step(edit dice, model)
    }

    by = if dice.below(4) == 0 { one_of(edit dice, Person.all) } else { right_person(model, step) }
    steps.push((by, step))
    model = model.after(by, step) else continue
  }

  steps
}

// These fill Acme's places and change their limit, while the quarter ends and comes back. Steps of
// every kind seldom do all of that before time moves on.
fn lingering_step(edit dice: random.Rng, model: Model) -> Step {
  request = Step.request(dice.below(model.deals.size), 0, model.today())
  match dice.below(6) {
    0..=3 => :approve(any_call(edit dice, model, :requested) else return request, model.today())
    4 => :set_limit(0, one_of(edit dice, [1, 3]))
    else => :set_zone(if model.zone is :utc { :kiritimati } else { :utc })
  }
}

fn any_step(edit dice: random.Rng, model: Model) -> Step {
  (deal, customer) = (dice.below(model.deals.size), one_of(edit dice, [0, 0, 0, 1, 1, 2]))
  day = model.in_days(one_of(edit dice, [-1, 0, 0, 0, 0, 0, 1, 1, 91, 183]))
  request = Step.request(deal, customer, day)
  if not model.wins(customer).is_empty() and dice.below(6) == 0 { return :thank(customer) }
  if model.disabled.first() is some(away) and dice.below(6) == 0 {
    return :set_disabled(away, false)
  }

  match dice.below(40) {
    0..=6 => request
    7..=12 => :approve(any_call(edit dice, model, :requested) else return request, day)
    13..=14 => :move(any_call(edit dice, model, :approved) else return request, day)
    15 => :decline(any_call(edit dice, model, :requested) else return request)
    16..=17 => :cancel(any_call(edit dice, model, :approved) else return request)
    18..=19 => :complete(any_call(edit dice, model, :approved) else return request)
    20 => :set_stage(
      model.calls[any_call(edit dice, model, :completed) else return request].deal,
      :won,
    )
    21..=22 => :set_stage(deal, one_of(edit dice, [Stage.open, :open, :lost]))
    23 => :thank(customer)
    24..=25 => :set_limit(customer, one_of(edit dice, [1, 1, 2, 3]))
    26 => :set_paused(customer, dice.below(3) == 0)
    27 => :hand_over(customer, one_of(edit dice, Person.all))
    28..=30 => :set_zone(one_of(edit dice, Zone.all))
    31 => :set_disabled(one_of(edit dice, [Person.mia, :mia, :max, :sam, :admin]), true)
    32..=33 => :set_gap(customer, one_of(edit dice, [0, 1, 2, 90]))
    34..=35 => :add_away(customer, day, model.in_days(one_of(edit dice, [-1, 0, 1, 1, 30, 200])))
    36 => if model.away.is_empty() { request } else { :remove_away(dice.below(model.away.size)) }
    37..=38 => :set_buyer(deal, one_of(edit dice, [" ACME ", "Acme Inc", "birch"]))
    else => :wait(one_of(edit dice, [6, 6, 24, 30 * 24, 31 * 24, 91 * 24]))
  }
}

// Usually picks a call that has the status `likely`.
fn any_call(edit dice: random.Rng, model: Model, likely: Status) -> Int? {
  takes_any = dice.below(4) == 0
  choices = List
    .filled_by(model.calls.size, i => Int(i))
    .filter(i => takes_any or model.calls[i].status == likely)
  if choices.is_empty() { none } else { one_of(edit dice, choices) }
}

fn one_of<T: Copy + Owned>(edit dice: random.Rng, choices: [T]) -> T {
  choices[dice.below(choices.size)]
}

fn right_person(model: Model, step: Step) -> Person {
  match step {
    :request(deal, _, _) | :set_stage(deal, _) | :set_buyer(deal, _) => model.deals[deal].owner
    :cancel(i) | :complete(i) => model.deals[model.calls[i].deal].owner
    :approve(i, _) | :move(i, _) | :decline(i) => model.customers[model.calls[i].customer].manager
    :thank(i) | :set_limit(i, _) | :set_paused(i, _) | :set_gap(i, _) | :add_away(i, _, _) =>
      model.customers[i].manager
    :remove_away(i) => model.customers[model.away[i].customer].manager
    :hand_over(_, _) | :set_disabled(_, _) | :set_zone(_) | :wait(_) => :admin
  }
}

// ## The real server

// Each person's client, and the server's ids for what the model knows by position.
data Real {
  clients: List<Account>,
  customer_ids: List<Text>,
  deal_ids: List<Text>,
  call_ids: List<Text> = [],
  away_ids: List<Text> = [],
}

fn Real.new(model: Model) -> Real {
  _ = (manager("mia"), manager("max"), salesperson("sam"))
  clients = Person.all.map(person => signed_in(person.name))
  Real {
    customer_ids: model.customers.map(
      it => clients[Int(it.manager)].send(Server.customers.add(listing_of(it)))
    ),
    deal_ids: model.deals.map(it => add_deal(clients[Int(it.owner)], it.buyer, it.value)),
    clients,
  }
}

// Each customer has a different contact, so that a mix-up would show.
fn listing_of(customer: Customer) -> Listing {
  var typed = listing(customer.name, customer.limit, customer.industry)
  typed.contact.name = "Dana of {customer.name}"
  typed
}

// Even someone who can't see a call sends its true terms.
fn Real.seen(self, call: Int) -> Seen<shown_calls.Terms> {
  seen_by(@clients[Int(Person.admin)], @call_ids[call])
}

fn Real.take_step(edit self, model: Model, by: Person, step: Step) {
  client = @clients[Int(by)]
  match step {
    :request(deal, i, day) => @call_ids.push(
      client.send(Server.references.request(@deal_ids[deal], @customer_ids[i], day, ""))
    )
    :approve(i, day) => client.send(Server.references.approve(@seen(i), day, ""))
    :move(i, day) => client.send(Server.references.move(@seen(i), day, ""))
    :decline(i) => client.send(Server.references.decline(@seen(i), ""))
    :cancel(i) => client.send(Server.references.cancel(@seen(i), ""))
    :complete(i) => client.send(Server.references.complete(@seen(i)))
    :set_stage(i, stage) =>
      client.send(Server.deals.set_stage(@deal_ids[i], Seen.of(model.deals[i].stage), stage))
    :set_buyer(i, buyer) => {
      deal = model.deals[i]
      change = Edit.of(pitch(deal.buyer, deal.value), pitch(buyer, deal.value))
      _ = client.send(Server.deals.update(@deal_ids[i], change))
    }
    :thank(i) => {
      champions = client.send(Server.thanks.board()).champions
      owed = champions.filter(it => it.id == @customer_ids[i]).flat_map(it => it.owed)
      client.send(Server.thanks.record(@customer_ids[i], Seen.of(owed), ""))
    }
    :set_limit(i, limit) => {
      var wanted = listing_of(model.customers[i])
      wanted.profile.limit = limit
      change = Edit.of(listing_of(model.customers[i]), wanted)
      _ = client.send(Server.customers.update(@customer_ids[i], change))
    }
    :set_paused(i, is_paused) =>
      client.send(Server.customers.set_paused(@customer_ids[i], is_paused))
    :set_gap(i, gap) => {
      change = Edit.of(Gap(model.customers[i].gap), Gap(gap))
      _ = client.send(Server.time_off.set_gap(@customer_ids[i], change))
    }
    :add_away(i, first, last) =>
      @away_ids.push(client.send(Server.time_off.add_away(@customer_ids[i], first, last)))
    :remove_away(i) => client.send(Server.time_off.remove_away(@away_ids[i]))
    :hand_over(i, to) => client.send(
      handover_of(@clients[Int(Person.admin)], [@customer_ids[i]], @clients[Int(to)].id)
    )
    :set_disabled(person, is_disabled) => {
      client.send(Server.people.set_disabled(@clients[Int(person)].id, is_disabled))
      if not is_disabled { @clients[Int(person)] = signed_in(person.name) }
    }
    :set_zone(zone) => client.send(Server.company.set_time_zone(zone.id))
    :wait(hours) => {
      wait(hours * 1h)

      // Their sessions may have run out.
      for person in Person.all.filter(it => not model.disabled.has(it)) {
        @clients[Int(person)] = signed_in(person.name)
      }
    }
  }
}

fn Real.compare(self, model: Model, viewer: Person) {
  if model.disabled.has(viewer) {
    expect @clients[Int(viewer)].send(Server.book.list()) fails e and e.kind is :signed_out
    return
  }

  @compare_book(model, viewer)
  @compare_calls(model, viewer)
  @compare_deals(model, viewer)
  @compare_thanks(model, viewer)
}

fn Real.compare_book(self, model: Model, viewer: Person) {
  searched = @clients[Int(viewer)].send(Server.book.contacts())
  for i, customer in model.customers {
    page = @clients[Int(viewer)].send(Server.book.page(@customer_ids[i]))
    expect page.entry.manager.lower_ascii() == customer.manager.name
    expect page.entry.is_paused == customer.is_paused
    expect page.time_off.gap == customer.gap
    expect page.time_off.away.map(it => (it.first, it.last)) == model.periods(i)
    expect page.contact
      == if model.sees_contact(viewer, i) { some(listing_of(customer).contact) } else { none }
    expect searched.first_where(it => it.customer_id == @customer_ids[i])?.contact == page.contact
    expect page.entry.workload == Workload {
      this_quarter: usage(model, i, quarter_of(model.today())),
      next_quarter: usage(model, i, quarter_of(model.today()) + 1),
      days_rested: model.days_rested(i),
      waiting: model.waiting(i),
    }
  }
}

fn usage(model: Model, customer: Int, quarter: Int) -> Usage {
  Usage {
    quarter,
    limit: model.customers[customer].limit,
    completed: model.count(customer, quarter, :completed),
    approved: model.count(customer, quarter, :approved),
    left: model.left(customer, quarter),
  }
}

fn Real.compare_calls(self, model: Model, viewer: Person) {
  client = @clients[Int(viewer)]
  visible = @customer_ids.flat_map(id => client.send(Server.references.with_customer(id)))
  to_do = client.send(Server.agenda.current())
  own = to_do.to_answer
    + to_do.to_complete
    + to_do.coming_up
    + to_do.waiting
    + client.send(Server.agenda.history())
  for i, call in model.calls {
    is_party = model.is_party(viewer, call)
    expect own.count(it => it.terms.id == @call_ids[i]) == Int(is_party)
    expect visible.count(it => it.terms.id == @call_ids[i]) == Int(is_party or viewer is :admin)
    shown = visible.first_where(it => it.terms.id == @call_ids[i]) else continue
    expect (shown.terms.status, shown.terms.day) == (call.status, call.day)
    next_free = model.first_free(call.customer, call.day)
    expect shown.hitch
      == if call.status is :requested and next_free != call.day {
        some(shown_calls.Hitch { has_passed: call.day < model.today(), next_free })
      } else {
        none
      }

    expect (shown.contact is not none)
      == (call.status is :approved | :completed and model.sees_contact(viewer, call.customer))
  }
}

fn Real.compare_deals(self, model: Model, viewer: Person) {
  client = @clients[Int(viewer)]
  visible = client.send(Server.deals.list())
  for i, deal in model.deals {
    expect visible.first_where(it => it.id == @deal_ids[i])?.stage
      == if deal.owner == viewer or viewer is :admin { some(deal.stage) } else { none }
    if deal.owner != viewer { continue }
    for (from, to) in [(0, 1), (7, 90)] {
      (first, last) = (model.in_days(from), model.in_days(to))
      found = matches_in(client.send(Server.matching.for_deal(@deal_ids[i], first, last)))
      spared = found.spared.map(it => (it.name, it.reason))
      expect (offers(found.suggested), spared) == model.matches(i, first, last)
    }
  }
}

fn offers(suggested: [matching.Suggested]) -> List<Offer> {
  suggested.map(it => Offer {
    name: it.entry.profile.name,
    day: it.opening.day,
    left: it.opening.usage.left,
    is_spoken_for: it.opening.is_spoken_for,
  })
}

fn Real.compare_thanks(self, model: Model, viewer: Person) {
  board = @clients[Int(viewer)].send(Server.thanks.board())
  for i, id in @customer_ids {
    shown = board.champions.filter(it => it.id == id)
    expect shown.sum(it => it.value_won) == model.wins(i).sum(call => model.deals[call.deal].value)
    expect shown.sum(it => it.owed.size) == model.wins(i).count(call => not call.is_thanked)
  }
}
