// Money and electricity. A range is part of a type, so it's checked once, where it's read.

pub type Rand = Decimal(2)
pub type Kwh = Decimal(1)  // A voucher is for a whole number of tenths of a kWh.
pub type RandPerKwh = Decimal(4)

pub type Money = Rand where it >= 0
pub type Energy = Kwh where it >= 0

// These limits are far above what a household meets.
pub type Payment = Rand where 0 <= it <= 100_000
pub type Price = RandPerKwh where 0.01 <= it <= 100
pub type StepLimit = Kwh where 0 < it <= 1_000_000
pub type Allowance = Kwh where 0 <= it <= 1_000
pub type DailyCharge = Rand where 0 <= it <= 1_000
pub type Debt = Rand where 0 <= it <= 10_000_000
pub type DepositAmount = Rand where 0.01 <= it <= 10_000_000
pub type CreditLimit = Rand where 0 <= it <= 10_000_000
pub type Percent = Int where 0 <= it <= 100
