// A plain model of the company, written from NOTES.md and README.md, for story.tests to compare
// the server with. It shares types with the server, and no logic. Each row goes by its position.
import time { Date }
import ./helpers { date }
import ./matching { Reason }
import ./records { Stage, Status }

// Mia and Max are account managers, and Sam is a salesperson.
pub type Person = mia | max | sam | admin

// None of these has summer time.
pub table Zone | id: Str              | hours_ahead: Int {
  utc          | "UTC"                | 0
  honolulu     | "Pacific/Honolulu"   | -10
  kiritimati   | "Pacific/Kiritimati" | 14
}

pub data Customer {
  name: Text,
  industry: Text,
  manager: Person,
  limit: Int = 2,
  is_paused: Bool = false,
  gap: Int = 0,
}

pub data Away { customer: Int, first: Date, last: Date, is_removed: Bool = false }

pub data Deal { owner: Person, value: Int, stage: Stage = :open, buyer: Text = "Globex" }

pub data Call {
  deal: Int,
  customer: Int,
  day: Date,
  status: Status = :requested,
  is_thanked: Bool = false,
}

// Every customer has the same product, and every buyer is in retail.
pub data Model {
  hours: Int = 9,  // since March 1 began in UTC
  zone: Zone = :utc,
  customers: List<Customer> = [
    Customer { name: "Acme", industry: "Retail", manager: :mia },
    Customer { name: "Birch", industry: "Retail", manager: :max, limit: 1 },
    Customer { name: "Alder", industry: "Health", manager: :mia },
  ],
  deals: List<Deal> = [
    Deal { owner: :sam, value: 1 },
    Deal { owner: :sam, value: 10 },
    Deal { owner: :sam, value: 100 },
    Deal { owner: :max, value: 1_000 },
    Deal { owner: :max, value: 10_000 },
  ],
  calls: List<Call> = [],
  away: List<Away> = [],
  disabled: List<Person> = [],
}

pub type Step =
  | request(deal: Int, customer: Int, day: Date)
  | approve(call: Int, day: Date)
  | move(call: Int, day: Date)
  | decline(call: Int)
  | cancel(call: Int)
  | complete(call: Int)
  | set_stage(deal: Int, stage: Stage)
  | set_buyer(deal: Int, buyer: Text)
  | thank(customer: Int)
  | set_limit(customer: Int, limit: Int)
  | set_paused(customer: Int, is_paused: Bool)
  | set_gap(customer: Int, gap: Int)
  | add_away(customer: Int, first: Date, last: Date)
  | remove_away(period: Int)
  | hand_over(customer: Int, to: Person)
  | set_disabled(Person, Bool)
  | set_zone(Zone)
  | wait(hours: Int)

pub fn quarter_of(day: Date) -> Int {
  Int(day.year) * 4 + [4, 7, 10].count(month => day.month >= month)
}

pub fn Model.today(self) -> Date { @in_days(0) }

pub fn Model.in_days(self, days: Int) -> Date {
  date("2027-03-01").plus_days((@hours + @zone.hours_ahead).floor_div(24) + days)
    else panic("a story is short")
}

fn Call.is_booked(self) -> Bool { @status is :approved | :completed }

// ## What's allowed

// Takes the step, and returns none if it isn't allowed or leaves a customer over their limit.
pub fn Model.after(self, by: Person, step: Step) -> Model? {
  if not @allows(by, step) or (@wanted_day(step) is some((day, free)) and free != day) {
    return none
  }

  var next = copy self
  next.apply(step)
  is_overbooked = next.calls.any(call => {
    quarter = quarter_of(call.day)
    quarter >= quarter_of(next.today()) and next.left(call.customer, quarter) < 0
  })

  if is_overbooked { none } else { next }
}

// The day that a step asks for, and the first free day from then on.
pub fn Model.wanted_day(self, step: Step) -> (Date, Date?)? {
  match step {
    :request(_, customer, day) => (day, @first_free(customer, day))
    :approve(i, day) | :move(i, day) => (day, @without(i).first_free(@calls[i].customer, day))
    else => none
  }
}

fn Model.without(self, call: Int) -> Model {
  var rest = copy self
  _ = rest.calls.remove(call)
  rest
}

// Whether nothing stands in the step's way, apart from a limit or a day that isn't free.
pub fn Model.allows(self, by: Person, step: Step) -> Bool {
  if @disabled.has(by) and step is not :wait(_) { return false }
  match step {
    :request(deal, customer, day) => @deals[deal].owner == by
      and @deals[deal].stage is :open
      and not @is_buyer(customer, deal)
      and not @was_asked(customer, deal)
      and not @customers[customer].is_paused
      and not @disabled.has(@customers[customer].manager)
      and @is_bookable(day)
    :approve(i, _) | :move(i, _) | :decline(i) | :cancel(i) | :complete(i) =>
      @allows_for_call(by, step, @calls[i])
    :set_stage(deal, _) => @deals[deal].owner == by or by is :admin
    :set_buyer(deal, buyer) => @deals[deal].owner == by
      and (@deals[deal].buyer == buyer
        or not @calls.any(call => call.deal == deal and call.is_booked()))
    :thank(customer) =>
      @customers[customer].manager == by and @wins(customer).any(call => not call.is_thanked)
    :set_limit(customer, _) | :set_paused(customer, _) => @customers[customer].manager == by
    :set_gap(customer, gap) => @customers[customer].manager == by
      and (gap <= @customers[customer].gap
        or @to_come(customer).all(i => @without(i).keeps_gap(customer, @calls[i].day, gap)))
    :add_away(customer, first, last) => @customers[customer].manager == by
      and first.through(last).any(day => day >= @today())
      and not @to_come(customer).any(i => first.through(last).has(@calls[i].day))
    :remove_away(i) => @customers[@away[i].customer].manager == by and not @away[i].is_removed
    :hand_over(_, to) => by is :admin and to is not :sam and not @disabled.has(to)
    :set_disabled(person, _) => by is :admin and person != by
    :set_zone(_) => by is :admin
    :wait(_) => true
  }
}

fn Model.allows_for_call(self, by: Person, step: Step, call: Call) -> Bool {
  (customer, deal) = (@customers[call.customer], @deals[call.deal])
  (manages, sells) = (customer.manager == by, deal.owner == by)
  match (step, call.status) {
    (:approve(_, day), :requested) => manages and not customer.is_paused and @is_bookable(day)
    (:decline(_), :requested) => manages
    (:cancel(_), :requested) => sells
    (:move(_, day), :approved) => manages and deal.stage is :open and @is_bookable(day)
    (:cancel(_), :approved) => manages or (sells and call.day > @today())
    (:complete(_), :approved) => (manages or sells) and call.day <= @today()
    else => false
  }
}

fn Model.is_bookable(self, day: Date) -> Bool {
  day >= @today() and quarter_of(day) <= quarter_of(@today()) + 1
}

// The customer's calls that are approved for today or later.
fn Model.to_come(self, customer: Int) -> List<Int> {
  List
    .filled_by(@calls.size, i => Int(i))
    .filter(
      i => @calls[i].customer == customer
        and @calls[i].status is :approved
        and @calls[i].day >= @today()
    )
}

fn Model.keeps_gap(self, customer: Int, day: Date, gap: Int) -> Bool {
  @calls_with(customer)
    .filter(call => call.is_booked())
    .all(call => min(day, call.day).plus_days(gap) is some(rested) and rested <= max(day, call.day))
}

fn Model.is_buyer(self, customer: Int, deal: Int) -> Bool {
  @customers[customer].name.equals_no_case_ascii(@deals[deal].buyer.trim())
}

fn Model.was_asked(self, customer: Int, deal: Int) -> Bool {
  @calls_with(customer).any(call => call.deal == deal and call.status is not :declined | :canceled)
}

fn Model.apply(edit self, step: Step) {
  today = @today()
  match step {
    :request(deal, customer, day) => @calls.push(Call { deal, customer, day })
    :approve(i, day) | :move(i, day) => @calls[i] = Call { ..@calls[i], status: :approved, day }
    :decline(i) => @calls[i].status = :declined
    :cancel(i) => @calls[i].status = :canceled
    :complete(i) => @calls[i].status = :completed
    :set_stage(deal, stage) => {
      @deals[deal].stage = stage
      for edit call in @calls {
        is_to_come = call.status is :requested or (call.status is :approved and call.day > today)
        if call.deal == deal and stage is not :open and is_to_come { call.status = :canceled }
      }
    }
    :set_buyer(deal, buyer) => @deals[deal].buyer = buyer
    :thank(customer) => for i in 0..@calls.size {
      if @calls[i].customer == customer and @is_win(@calls[i]) { @calls[i].is_thanked = true }
    }
    :set_limit(customer, limit) => @customers[customer].limit = limit
    :set_paused(customer, is_paused) => @customers[customer].is_paused = is_paused
    :set_gap(customer, gap) => @customers[customer].gap = gap
    :add_away(customer, first, last) => @away.push(Away { customer, first, last })
    :remove_away(i) => @away[i].is_removed = true
    :hand_over(customer, to) => @customers[customer].manager = to
    :set_disabled(person, true) => @disabled.push(person)
    :set_disabled(person, false) => @disabled.retain(other => other != person)
    :set_zone(zone) => @zone = zone
    :wait(hours) => @hours += hours
  }
}

// ## What's shown

pub fn Model.calls_with(self, customer: Int) -> List<Call> {
  @calls.filter(call => call.customer == customer)
}

pub fn Model.count(self, customer: Int, quarter: Int, status: Status) -> Int {
  @calls_with(customer).count(call => call.status == status and quarter_of(call.day) == quarter)
}

pub fn Model.left(self, customer: Int, quarter: Int) -> Int {
  @customers[customer].limit
    - @count(customer, quarter, :approved)
    - @count(customer, quarter, :completed)
}

pub fn Model.days_rested(self, customer: Int) -> Int? {
  booked = @calls_with(customer).filter(call => call.is_booked())
  booked.map(call => Int(@today().day_number()) - call.day.day_number()).min()
}

pub fn Model.waiting(self, customer: Int) -> Int {
  @calls_with(customer).count(call => call.status is :requested)
}

// The periods that haven't ended, in order.
pub fn Model.periods(self, customer: Int) -> List<(Date, Date)> {
  theirs = @away.filter(it => it.customer == customer and not it.is_removed and it.last >= @today())
  theirs.map(it => (it.first, it.last)).sorted()
}

fn Model.is_free(self, customer: Int, day: Date) -> Bool {
  @is_bookable(day)
    and @left(customer, quarter_of(day)) > 0
    and @periods(customer).all(((first, last)) => day < first or last < day)
    and @keeps_gap(customer, day, @customers[customer].gap)
}

pub fn Model.first_free(self, customer: Int, from: Date) -> Date? {
  from.through(@in_days(200)).first_where(day => @is_free(customer, day))
}

fn Model.is_spoken_for(self, customer: Int, quarter: Int) -> Bool {
  to_come = @calls_with(customer).filter(call => call.status is :requested and call.day >= @today())
  to_come.count(call => quarter_of(call.day) == quarter) >= @left(customer, quarter)
}

// A customer's first free day, and the places that are left in its quarter.
pub data Offer { name: Text, day: Date, left: Int, is_spoken_for: Bool }

// Those who are suggested for the deal, and the names of those who are spared, with the reason.
pub fn Model.matches(
  self,
  deal: Int,
  first: Date,
  last: Date,
) -> (List<Offer>, List<(Text, Reason)>) {
  var ranked = List<((Bool, Bool, Int, Int, Text), Offer)>(), spared = List<(Text, Reason)>()
  for i, customer in @customers {
    if @is_buyer(i, deal) or @was_asked(i, deal) { continue }
    if @disabled.has(customer.manager) {
      spared.push((customer.name, :needs_manager))
    } else if customer.is_paused {
      spared.push((customer.name, :paused))
    } else if first.through(last).first_where(it => @is_free(i, it)) is some(day) {
      offer = Offer {
        name: customer.name,
        day,
        left: @left(i, quarter_of(day)),
        is_spoken_for: @is_spoken_for(i, quarter_of(day)),
      }

      rest = @days_rested(i) else Int.max_value()
      rank = (offer.is_spoken_for, customer.industry != "Retail", -rest, @waiting(i), customer.name)
      ranked.push((rank, offer))
    } else if @first_free(i, last) is some(later) {
      spared.push((customer.name, :not_free_until(later)))
    } else {
      spared.push((customer.name, :no_free_day))
    }
  }

  (ranked.sorted_by(it => it.0).map(it => it.1), spared.sorted_by(it => it.0[..]))
}

pub fn Model.sees_contact(self, viewer: Person, customer: Int) -> Bool {
  @customers[customer].manager == viewer
    or @calls_with(customer).any(
      call => call.is_booked() and @deals[call.deal].owner == viewer and call.day >= @in_days(-30)
    )
}

pub fn Model.is_party(self, viewer: Person, call: Call) -> Bool {
  @customers[call.customer].manager == viewer or @deals[call.deal].owner == viewer
}

pub fn Model.wins(self, customer: Int) -> List<Call> {
  @calls_with(customer).filter(call => @is_win(call))
}

fn Model.is_win(self, call: Call) -> Bool {
  call.status is :completed and @deals[call.deal].stage is :won
}
