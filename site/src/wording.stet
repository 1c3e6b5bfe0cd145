// The words that several screens use for the same thing.
import locale
import ../../src/records { Stage }
import ../../src/roles { Role }

pub table role(of: Role) -> Str {
  :salesperson     => "Salesperson"
  :account_manager => "Account manager"
  :admin           => "Admin"
}

pub table stage(of: Stage) -> Str {
  :open => "Open"
  :won  => "Won"
  :lost => "Lost"
}

pub fn dollars(amount: Int) -> Text { locale.money(amount, "USD", decimals: 0) }
