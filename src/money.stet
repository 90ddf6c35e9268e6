pub type Money = Decimal(2)

// The limit keeps every total, and every difference of totals, well inside 64 bits.
pub const max_amount: Money = 1_000_000_000_000_000

pub type Amount = Money where 0 <= it <= max_amount
