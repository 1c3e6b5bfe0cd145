// A company that has used the app for a while, for tests of whole screens and for screenshots.
import calls { Seen }
import server/scenarios { wait }
import ./customers
import ./helpers {
  Account, add_away, add_deal, approve_call, close_deal, complete_call, date, listing, manager,
  salesperson, seen_by, set_gap,
}
import ./references
import ./thanks

pub data Company { mia: Account, sam: Account, customer_id: Text, deal_id: Text }

pub fn create() -> Company {
  (mia, omar, sam) = (manager("Mia"), manager("Omar"), salesperson("Sam"))
  harbor = customer(
    mia,
    "Harbor & Pine Outfitters",
    4,
    "Retail",
    "Payroll",
    "Moving 42 stores off spreadsheets in six weeks, and seasonal hiring.",
  )
  juniper = customer(mia, "Juniper Grocers", 1, "Retail", "Payroll", "Union pay rules.")
  northfield = customer(
    omar,
    "Northfield Clinics",
    3,
    "Healthcare",
    "Payroll",
    "Audits, and our support team.",
  )
  _ = customer(
    omar,
    "Marlowe Books",
    2,
    "Retail",
    "Payroll",
    "Running payroll with a finance team of two.",
  )
  _ = customer(mia, "Copperline Hardware", 2, "Retail", "Scheduling", "")
  mia.send(
    Server.customers.set_paused(
      customer(mia, "Tidewater Freight", 2, "Logistics", "Payroll", ""),
      true,
    )
  )

  for (buyer, value, asked) in [
    ("Bellwether Markets", 84_000, [harbor, juniper]),
    ("Oakhurst Home", 36_500, [harbor, northfield]),
  ] {
    won_id = add_deal(sam, buyer, value)
    for customer_id in asked {
      call_id = request(sam, won_id, customer_id, "2027-03-01")
      approve_call(if customer_id == northfield { omar } else { mia }, call_id)
      complete_call(sam, call_id)
    }

    close_deal(sam, won_id, :won)
  }

  owed =
    omar.send(Server.thanks.board()).champions.flat_map(it => if it.is_mine { it.owed } else { [] })
  omar.send(Server.thanks.record(northfield, Seen.of(owed), "Sent lunch for the team"))

  deal_id = add_deal(sam, "Lantern Department Stores", 120_000)
  approve_call(mia, request(sam, deal_id, harbor, "2027-03-12"))
  declined = request(sam, deal_id, northfield, "2027-03-09")
  omar.send(Server.references.decline(seen_by(omar, declined), "They have an audit that week."))
  _ = request(sam, add_deal(sam, "Fenwick Cycles", 18_000), harbor, "2027-03-17")
  set_gap(mia, harbor, 7)
  _ = add_away(mia, harbor, "2027-03-22", "2027-04-02")
  _ = add_away(mia, harbor, "2027-12-20", "2028-01-03")
  wait(72h)
  Company { mia, sam, customer_id: harbor, deal_id }
}

fn customer(
  by: Account,
  name: Str,
  limit: Int,
  industry: Str,
  product: Str,
  talking_points: Str,
) -> Text {
  var new = listing(name, limit, industry, product)
  new.profile.talking_points = talking_points
  by.send(Server.customers.add(new))
}

fn request(by: Account, deal_id: Str, customer_id: Str, day: Str) -> Text {
  topic = "Their CFO wants to hear how long the switch really took."
  by.send(Server.references.request(deal_id, customer_id, date(day), topic))
}
