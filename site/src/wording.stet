// The words that several screens use for the same thing.
import locale
import time { Date }
import ../../share/days
import ../../src/account { NameAndAddress }
import ../../src/records { Stage, Status }
import ../../src/roles { Role }
import ../../src/shown_calls { Hitch }

pub table role(of: Role) -> Str {
  :salesperson     => "Salesperson"
  :account_manager => "Account manager"
  :admin           => "Admin"
}

pub table stage(of: Stage) -> Str {
  :open => "Open"
  :won  => "Won"
  :lost => "Lost"
}

pub table status(of: Status) -> Str {
  :requested => "Requested"
  :approved  => "Approved"
  :completed => "Completed"
  :declined  => "Declined"
  :canceled  => "Canceled"
}

// For where only plain text will do. A call's salesperson is drawn by the `Salesperson` view.
pub fn person(of: NameAndAddress) -> Text { "{without_direction_marks(of.name)} ({of.address})" }

// These could have a name, or an address that follows it, drawn backward.
pub fn without_direction_marks(name: Str) -> Text {
  var plain = ""
  for char in name.chars {
    if char is not '\u{202A}'..='\u{202E}' | '\u{2066}'..='\u{2069}' { plain.push_char(char) }
  }

  plain
}

// Why a request can't be approved for the day that it asks for.
pub fn hitch(asked: Date, of: Hitch) -> Text {
  problem = if of.has_passed { "has passed" } else { "isn't free" }
  "{days.label(asked)} {problem}. {days.next_free(of.next_free)}"
}

pub fn dollars(amount: Int) -> Text { locale.money(amount, "USD", decimals: 0) }

pub fn rest(days_rested: Int?) -> Text {
  days = days_rested else return "Never called"
  if days == 0 { return "Has a call today" }
  if days < 0 { return "Has a call in {(-days).with_noun("day", "days")}" }
  "Rested {days.with_noun("day", "days")}"
}
