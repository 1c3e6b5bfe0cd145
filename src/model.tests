// A plain model of the company, written from NOTES.md, for story.tests to compare the server with.
// It shares types with the server, and no logic. Customers, deals and calls go by their positions.
import time { Date }
import ./helpers { date }
import ./records { Stage, Status }

// Mia and Max are account managers, and Sam is a salesperson.
pub type Person = mia | max | sam | admin

// None of these has summer time.
pub table Zone | id: Str              | hours_ahead: Int {
  utc          | "UTC"                | 0
  honolulu     | "Pacific/Honolulu"   | -10
  kiritimati   | "Pacific/Kiritimati" | 14
}

pub data Customer {
  name: Text,
  industry: Text,
  manager: Person,
  limit: Int = 2,
  is_paused: Bool = false,
}

pub data Deal { owner: Person, value: Int, stage: Stage = :open }

pub data Call {
  deal: Int,
  customer: Int,
  day: Date,
  status: Status = :requested,
  is_thanked: Bool = false,
}

// Every customer has the same product, and every buyer is in retail.
pub data Model {
  hours: Int = 9,  // since March 1 began in UTC
  zone: Zone = :utc,
  customers: List<Customer> = [
    Customer { name: "Acme", industry: "Retail", manager: :mia },
    Customer { name: "Birch", industry: "Retail", manager: :max, limit: 1 },
    Customer { name: "Alder", industry: "Health", manager: :mia },
  ],
  deals: List<Deal> = [
    Deal { owner: :sam, value: 1 },
    Deal { owner: :sam, value: 10 },
    Deal { owner: :sam, value: 100 },
    Deal { owner: :max, value: 1_000 },
    Deal { owner: :max, value: 10_000 },
  ],
  calls: List<Call> = [],
  disabled: List<Person> = [],
}

pub type Step =
  | request(deal: Int, customer: Int, day: Date)
  | approve(call: Int, day: Date)
  | move(call: Int, day: Date)
  | decline(call: Int)
  | cancel(call: Int)
  | complete(call: Int)
  | set_stage(deal: Int, stage: Stage)
  | thank(customer: Int)
  | set_limit(customer: Int, limit: Int)
  | set_paused(customer: Int, is_paused: Bool)
  | hand_over(customer: Int, to: Person)
  | set_disabled(Person, Bool)
  | set_zone(Zone)
  | wait(hours: Int)

pub fn quarter_of(day: Date) -> Int {
  Int(day.year) * 4 + [4, 7, 10].count(month => day.month >= month)
}

pub fn Model.today(self) -> Date { @in_days(0) }

pub fn Model.in_days(self, days: Int) -> Date {
  date("2027-03-01").plus_days((@hours + @zone.hours_ahead).floor_div(24) + days)
    else panic("a story is short")
}

fn Call.is_booked(self) -> Bool { @status is :approved | :completed }

// ## What's allowed

// Takes the step, and returns none if it isn't allowed or leaves a customer over their limit.
pub fn Model.after(self, by: Person, step: Step) -> Model? {
  if not @allows(by, step) { return none }
  var next = copy self
  next.apply(step)
  is_overbooked = next.calls.any(call => {
    quarter = quarter_of(call.day)
    quarter >= quarter_of(next.today()) and next.left(call.customer, quarter) < 0
  })

  if is_overbooked { none } else { next }
}

fn Model.allows(self, by: Person, step: Step) -> Bool {
  if @disabled.has(by) and step is not :wait(_) { return false }
  match step {
    :request(deal, customer, day) => @deals[deal].owner == by
      and @deals[deal].stage is :open
      and not @was_asked(customer, deal)
      and not @customers[customer].is_paused
      and not @disabled.has(@customers[customer].manager)
      and @is_bookable(day)
      and @left(customer, quarter_of(day)) > 0
    :approve(i, _) | :move(i, _) | :decline(i) | :cancel(i) | :complete(i) =>
      @allows_for_call(by, step, @calls[i])
    :set_stage(deal, _) => @deals[deal].owner == by or by is :admin
    :thank(customer) =>
      @customers[customer].manager == by and @wins(customer).any(call => not call.is_thanked)
    :set_limit(customer, _) | :set_paused(customer, _) => @customers[customer].manager == by
    :hand_over(_, to) => by is :admin and to is not :sam and not @disabled.has(to)
    :set_disabled(person, _) => by is :admin and person != by
    :set_zone(_) => by is :admin
    :wait(_) => true
  }
}

fn Model.allows_for_call(self, by: Person, step: Step, call: Call) -> Bool {
  (customer, deal) = (@customers[call.customer], @deals[call.deal])
  (manages, sells) = (customer.manager == by, deal.owner == by)
  match (step, call.status) {
    (:approve(_, day), :requested) => manages and not customer.is_paused and @is_bookable(day)
    (:decline(_), :requested) => manages
    (:cancel(_), :requested) => sells
    (:move(_, day), :approved) => manages and deal.stage is :open and @is_bookable(day)
    (:cancel(_), :approved) => manages or (sells and call.day > @today())
    (:complete(_), :approved) => (manages or sells) and call.day <= @today()
    else => false
  }
}

fn Model.is_bookable(self, day: Date) -> Bool {
  day >= @today() and quarter_of(day) <= quarter_of(@today()) + 1
}

fn Model.was_asked(self, customer: Int, deal: Int) -> Bool {
  @calls_with(customer).any(call => call.deal == deal and call.status is not :declined | :canceled)
}

fn Model.apply(edit self, step: Step) {
  today = @today()
  match step {
    :request(deal, customer, day) => @calls.push(Call { deal, customer, day })
    :approve(i, day) | :move(i, day) => @calls[i] = Call { ..@calls[i], status: :approved, day }
    :decline(i) => @calls[i].status = :declined
    :cancel(i) => @calls[i].status = :canceled
    :complete(i) => @calls[i].status = :completed
    :set_stage(deal, stage) => {
      @deals[deal].stage = stage
      for edit call in @calls {
        is_to_come = call.status is :requested or (call.status is :approved and call.day > today)
        if call.deal == deal and stage is not :open and is_to_come { call.status = :canceled }
      }
    }
    :thank(customer) => for i in 0..@calls.size {
      if @calls[i].customer == customer and @is_win(@calls[i]) { @calls[i].is_thanked = true }
    }
    :set_limit(customer, limit) => @customers[customer].limit = limit
    :set_paused(customer, is_paused) => @customers[customer].is_paused = is_paused
    :hand_over(customer, to) => @customers[customer].manager = to
    :set_disabled(person, true) => @disabled.push(person)
    :set_disabled(person, false) => @disabled.retain(other => other != person)
    :set_zone(zone) => @zone = zone
    :wait(hours) => @hours += hours
  }
}

// ## What's shown

pub fn Model.calls_with(self, customer: Int) -> List<Call> {
  @calls.filter(call => call.customer == customer)
}

pub fn Model.count(self, customer: Int, quarter: Int, status: Status) -> Int {
  @calls_with(customer).count(call => call.status == status and quarter_of(call.day) == quarter)
}

pub fn Model.left(self, customer: Int, quarter: Int) -> Int {
  @customers[customer].limit
    - @count(customer, quarter, :approved)
    - @count(customer, quarter, :completed)
}

pub fn Model.days_rested(self, customer: Int) -> Int? {
  booked = @calls_with(customer).filter(call => call.is_booked())
  booked.map(call => Int(@today().day_number()) - call.day.day_number()).min()
}

pub fn Model.waiting(self, customer: Int) -> Int {
  @calls_with(customer).count(call => call.status is :requested)
}

fn Model.is_free(self, customer: Int, day: Date) -> Bool {
  @is_bookable(day) and @left(customer, quarter_of(day)) > 0
}

pub fn Model.first_free(self, customer: Int, from: Date) -> Date? {
  from.through(@in_days(200)).first_where(day => @is_free(customer, day))
}

fn Model.is_spoken_for(self, customer: Int, quarter: Int) -> Bool {
  to_come = @calls_with(customer).filter(call => call.status is :requested and call.day >= @today())
  to_come.count(call => quarter_of(call.day) == quarter) >= @left(customer, quarter)
}

// A customer's first free day, and the places that are left in its quarter.
pub data Offer { name: Text, day: Date?, left: Int?, is_spoken_for: Bool }

// Those who are suggested for the deal, and those who are spared.
pub fn Model.matches(self, deal: Int, first: Date, last: Date) -> (List<Offer>, List<Offer>) {
  var ranked = List<((Bool, Bool, Int, Int, Text), Offer)>(), spared = List<Offer>()
  for i, customer in @customers {
    if @was_asked(i, deal) { continue }
    day = @first_free(i, first)
    offer = Offer { name: customer.name, day, left: day.map(it => @left(i, quarter_of(it))), is_spoken_for: day is some(free) and @is_spoken_for(i, quarter_of(free)) }
    has_a_day = first.through(last).any(it => @is_free(i, it))
    if customer.is_paused or @disabled.has(customer.manager) or not has_a_day {
      spared.push(offer)
    } else {
      rest = @days_rested(i) else Int.max_value()
      rank = (offer.is_spoken_for, customer.industry != "Retail", -rest, @waiting(i), customer.name)
      ranked.push((rank, offer))
    }
  }

  (ranked.sorted_by(it => it.0).map(it => it.1), spared.sorted_by(it => it.name[..]))
}

pub fn Model.sees_contact(self, viewer: Person, customer: Int) -> Bool {
  @customers[customer].manager == viewer
    or @calls_with(customer).any(
      call => call.is_booked() and @deals[call.deal].owner == viewer and call.day >= @in_days(-30)
    )
}

pub fn Model.is_party(self, viewer: Person, call: Call) -> Bool {
  @customers[call.customer].manager == viewer or @deals[call.deal].owner == viewer
}

pub fn Model.wins(self, customer: Int) -> List<Call> {
  @calls_with(customer).filter(call => @is_win(call))
}

fn Model.is_win(self, call: Call) -> Bool {
  call.status is :completed and @deals[call.deal].stage is :won
}
