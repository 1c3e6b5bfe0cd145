// A call shows its salesperson the contact details through this many days after its own.
pub const contact_days = 30
