// Amounts of money, which have no currency. A form shows the message that follows each `where`.

pub type Money = Decimal(2)

pub type Amount = Money where 0 <= it <= 99_999.99, "Enter an amount from 0.00 to 99,999.99."

// What an organizer may type for a payment or a refund.
pub type Cash = Money where 0 < it <= 99_999.99, "Enter an amount from 0.01 to 99,999.99."

pub type EntryKind = payment | refund

pub const choose_a_kind = "Choose “Record a payment” or “Record a refund”."
