// Exact amounts of money, in the contract's one currency, and shares of them.

pub type Cash = Decimal(2)
pub type Money = Cash where it >= 0
pub type PositiveMoney = Cash where it > 0

pub type Hundredths = Decimal(2)
pub type Percent = Hundredths where 0 <= it <= 100

// The `units` of a Percent that's 100.
const whole = 10_000

// Returns this share of an amount, without any fraction of a cent.
pub fn share(amount: Money, percent: Percent) -> Money {
  claim result.units * whole <= amount.units * percent.units < (result.units + 1) * whole

  amount.mul_div(percent.units, whole, :floor) else never
}

// Returns whether `part` is at least this share of `amount`, with no rounding.
pub fn reaches_share(part: Money, amount: Money, percent: Percent) -> Bool {
  claim result == (part.units * whole >= amount.units * percent.units)

  part >= (amount.mul_div(percent.units, whole, :ceiling) else never)
}

// Cents, multiplied by the days for which they bore interest.
pub type CentDays = i128 where it >= 0

// Returns simple interest at a yearly rate, without any fraction of a cent, or none if it's more
// than can be counted.
pub fn interest_on(cent_days: CentDays, rate: Percent) -> Money? {
  claim if result is some(interest) { interest.units == cent_days * rate.units / (365 * 10_000) }

  Cash.units(try Int.of(cent_days * rate.units / (365 * whole)))
}

// Returns what's left to pay of `owed`.
pub fn shortfall(owed: Money, paid: Money) -> Money {
  if owed > paid { owed - paid } else { 0 }
}
