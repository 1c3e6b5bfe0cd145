// The words that several screens use for the same thing.
import ../../src/roles { Role }

pub table role(of: Role) -> Str {
  :salesperson     => "Salesperson"
  :account_manager => "Account manager"
  :admin           => "Admin"
}
