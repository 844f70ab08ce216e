// Exact amounts of money, in a currency with two decimal places.

pub type Money = Decimal(2)

// An amount that comes in. With this limit, the totals fit in a Money even if every day of the
// calendar is a pay period.
pub type Amount = Money where 0 <= it <= 10_000_000_000

// An amount that was paid, or below 0, taken back.
pub type Adjustment = Money where -10_000_000_000 <= it <= 10_000_000_000

// Divides a number of cents, which is at least 0, to the nearest cent. Half a cent rounds up.
pub fn nearest_cent(cents: i128, divisor: i128) -> Money {
  Money.units(Int((2 * cents + divisor) / (2 * divisor)))
}
