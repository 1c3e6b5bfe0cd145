// The rows that the server saves. A form shows the message that follows each `where`.
import email { Email }
import json { Json }
import time { Date }
import ../share/quarters { Quarter }

pub type Name = Text
  where not it.is_blank() and it.char_count() <= 100, "Enter a name of up to 100 characters."

// An industry or a product.
pub type Category = Text
  where not it.is_blank() and it.char_count() <= 50, "Choose one, or type up to 50 characters."

pub type Line = Text where it.char_count() <= 100, "Keep this to 100 characters."
pub type Note = Text where it.char_count() <= 1_000, "Keep this to 1,000 characters."
pub type CallLimit = Int where 1 <= it <= 99, "Choose a number from 1 to 99."

// The fewest days from one of a customer's calls to the next.
pub type Gap = Int where 0 <= it <= 90, "Choose a number from 0 to 90."

pub type Dollars = Int
  where 0 <= it <= 1_000_000_000_000, "Enter whole dollars, from 0 to a trillion."

// What roster.stet copies from someone's account.
pub data Colleague { email: Text, is_disabled: Bool }

// What everyone in the company may know about a customer.
pub data Profile {
  name: Name,
  industry: Category,
  product: Category,
  limit: CallLimit = 2,
  talking_points: Note = "",
}

pub data Customer { profile: Profile, manager_id: Text, is_paused: Bool = false, gap: Gap = 0 }

// A period when a customer takes no calls. It includes both of its days.
pub data Away { customer_id: Text, first: Date, last: Date } where first <= last

// The person at a customer who takes the calls.
pub data Contact { name: Name, job_title: Line = "", email: Email, phone: Line = "" }

// Whoever may see any of a contact may see all of it.
pub Contact is Json

// What a salesperson is selling, and to whom.
pub data Pitch { buyer: Name, industry: Category, product: Category, value: Dollars }

pub type Stage = open | won | lost

pub data Deal { pitch: Pitch, owner_id: Text, stage: Stage = :open }

pub type Status = requested | approved | completed | declined | canceled

// A reference call between a deal's buyer and a customer. `note` is what the last person to
// approve, move, decline or cancel it had to say, and `note_by_id` is who that was.
pub data Call {
  deal_id: Text,
  customer_id: Text,
  day: Date,
  topic: Note,
  status: Status = :requested,
  note: Note = "",
  note_by_id: Text = "",
}

pub fn Call.is_booked(self) -> Bool { @status is :approved | :completed }
pub fn Call.is_called_off(self) -> Bool { @status is :declined | :canceled }
pub fn Call.is_finished(self) -> Bool { @status is :completed or @is_called_off() }

// The customer and the quarter whose limit this call counts toward, if it counts.
pub fn Call.place(self) -> (Text, Quarter)? {
  // The index and the rules both call this, so only this claim would notice a slip in it.
  claim if @status is :approved | :completed {
    result == (@customer_id, quarters.of(@day))
  } else {
    result is none
  }

  if @is_booked() { (@customer_id, quarters.of(@day)) } else { none }
}

// That a customer has been thanked for a call, and how.
pub data ThankYou { by_id: Text, day: Date, note: Note }
