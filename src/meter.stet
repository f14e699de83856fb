// A household's account with the supplier, and how a payment is divided up.
import time { Date, YearMonth }
import server/store
import ./amounts { Allowance, DailyCharge, Debt, Energy, Money, Payment, Percent, Rand }
import ./tariff { cents_between, is_best_buy, is_itemized, Purchase, Tariff }

pub type MeterNumber = Text where is_meter_number(it)

fn is_meter_number(text: Str) -> Bool { text.size is 11 | 13 and text.bytes.all(c => c.is_digit()) }

// A household's account, which its meter in service leads to. It outlasts a meter that's replaced.
pub type Meter {
  pub readonly day: Date,                 // The account is up to date as of this day.
  pub readonly bought: Energy = 0,        // What was paid for in that day's month.
  pub readonly allowance: Allowance = 0,  // What's free each month.
  last_free_month: YearMonth? = none,
  pub readonly daily_charge: DailyCharge = 0,
  pub readonly charges_owed: Money = 0,  // The unpaid daily charges, including that day's.
  pub readonly arrears: Money = 0,
  pub readonly share: Percent = 0,  // How much of each payment goes to the arrears.
}
  // Nothing makes a meter forget that it has had a month's allowance.
  claim every method {
    if old @last_free_month is some(was) { @last_free_month is some(now) and now >= was }
  }

pub Meter is store.Row

pub data Repayment { paid: Payment, still_owed: Money }

// Where a payment goes. It's shown first as a quote, and then as a receipt.
pub data Bill {
  month: YearMonth,
  paid: Payment,
  arrears: Repayment,
  share: Percent,
  charges: Repayment,
  purchase: Purchase,
  change: Payment,
  free: Allowance,
  // These explain a late purchase: what the month had already used of the steps, and what the same
  // money for electricity would have bought as the month's first purchase.
  bought_before: Energy,
  energy_if_first: Energy,
  // Whether an earlier sale issued the month's allowance. It's none if an earlier version made the
  // bill.
  had_allowance: Bool? = none,
}

// A quote that an earlier version left open isn't stale just because it lacks the allowance's note.
pub fn Bill.is_as_quoted(self, quoted: Bill) -> Bool {
  claim if quoted.had_allowance is none {
    result == (Bill { ..quoted, had_allowance: @had_allowance } == self)
  } else {
    result == (quoted == self)
  }

  quoted == self or quoted == Bill { ..self, had_allowance: none }
}

pub fn Bill.is_empty(self) -> Bool { @change == @paid and @free == 0 }

// What the vendor keeps for the supplier.
pub fn Bill.takings(self) -> Payment {
  claim result.units == @paid.units - @change.units

  @paid - @change
}

// What was left after arrears and daily charges.
pub fn Bill.for_energy(self) -> Payment {
  claim result.units + @arrears.paid.units + @charges.paid.units == @paid.units

  @paid - @arrears.paid - @charges.paid
}

// What the voucher is for.
pub fn Bill.energy(self) -> Energy {
  claim result.units == @purchase.energy.units + @free.units

  @purchase.energy + @free
}

pub fn Meter.new(today: Date) -> Meter {
  // It has bought nothing, owes nothing and has no terms yet.
  claim result.day == today and result.bought == 0 and result.last_free_month is none
  claim result.charges_owed == 0 and result.arrears == 0
  claim result.allowance == 0 and result.daily_charge == 0 and result.share == 0

  Meter { day: today }
}

// South Africa is two hours ahead of UTC all year.
const utc_offset = 2h

pub fn local_date(now: Moment) -> Date {
  // A day begins at 22:00 UTC on the day before. Dates only cover the years 0 to 9999.
  spec hours_in = (now.micros() - time.epoch_day(result) * 86_400_000_000).floor_div(3_600_000_000)
  claim if 0 < time.date(now).year < 9999 { -2 <= hours_in < 22 }

  time.date(now + utc_offset)
}

pub fn local_time(now: Moment) -> time.TimeOfDay { time.time_of_day(now + utc_offset) }

// Brings the account up to date. It never goes back, so setting the clock back can't start a month
// over again, or charge for a day twice.
pub fn Meter.advance_to(edit self, today: Date) {
  claim @is_advanced_from(old self, today)

  if today <= @day { return }
  if today.year_month() != @day.year_month() { @bought = 0 }
  @charges_owed += @daily_charge * time.days_between(@day, today)
  @day = today
}

pub fn Meter.set_allowance(edit self, allowance: Allowance) {
  claim @is_with_allowance(old self, allowance)

  @allowance = allowance
}

// The new charge applies from tomorrow.
pub fn Meter.set_daily_charge(edit self, today: Date, charge: DailyCharge) {
  claim @is_with_daily_charge(old self, today, charge)

  @advance_to(today)
  @daily_charge = charge
}

pub fn Meter.lower_charges(edit self, owed: Debt) {
  proved require owed <= @charges_owed
  claim self == Meter { ..old self, charges_owed: owed }

  @charges_owed = owed
}

pub fn Meter.set_arrears(edit self, debt: Debt, share: Percent) {
  claim @is_with_arrears(old self, debt, share)

  @arrears = debt
  @share = share
}

pub fn Meter.allowance_due(self) -> Allowance {
  if @last_free_month is some(last) and last >= @day.year_month() { 0 } else { @allowance }
}

// It's given nothing and owes nothing, however much time passes.
pub fn Meter.is_blank(self) -> Bool {
  @allowance == 0 and @daily_charge == 0 and @charges_owed == 0 and @arrears == 0
}

// To get a quote, pay on a copy of the meter.
pub fn Meter.pay(edit self, tariff: Tariff, today: Date, paid: Payment) -> Bill {
  // **Every cent** is in exactly one part.
  claim result.paid == paid
  claim paid.units
    == result.arrears.paid.units
      + result.charges.paid.units
      + result.purchase.lines.sum(line => line.cost.units)
      + result.change.units

  // **Arrears** go down by what's paid toward them, which is never more than is owed, or a cent
  // more than the agreed share. It's less than that share only if it clears them.
  claim result.arrears.paid + @arrears == old @arrears and result.arrears.still_owed == @arrears
  claim 100 * (result.arrears.paid.units - 1) < paid.units * old @share
  claim @arrears == 0 or 100 * result.arrears.paid.units >= paid.units * old @share

  // **Daily charges** are owed once for each day that has passed, and come before electricity.
  spec days = max(time.days_between(old @day, today), 0)
  claim result.charges.paid.units + @charges_owed.units
    == old @charges_owed.units + days * old @daily_charge.units
  claim result.charges.still_owed == @charges_owed and @day == max(old @day, today)
  claim if result.purchase.energy > 0 or result.change > 0 { @charges_owed == 0 }

  // **Electricity** is all that the rest can buy, from where the month's purchases had got to.
  claim result.month == @day.year_month()
  claim result.bought_before == if result.month == old @day.year_month() { old @bought } else { 0 }
  claim @bought == result.bought_before + result.purchase.energy
  claim is_best_buy(
    tariff.steps,
    tariff.top_price,
    result.bought_before,
    result.for_energy(),
    result.purchase,
  )
  claim is_itemized(
    tariff.steps, tariff.top_price, result.bought_before.units, result.purchase.lines,
  )

  // **The comparison** is with all that the same money would buy at the start of a month.
  spec if_first = result.energy_if_first.units
  claim cents_between(tariff.steps, tariff.top_price, 0, if_first)
    <= result.for_energy().units
    < cents_between(tariff.steps, tariff.top_price, 0, if_first + 1)

  // **The allowance** comes in full, but only in a month that's later than the last one that had
  // it.
  spec is_new_month =
    old @last_free_month is none or (old @last_free_month is some(last) and last < result.month)
  claim result.free == if is_new_month { old @allowance } else { 0 }
  claim @last_free_month == if result.free > 0 { some(result.month) } else { old @last_free_month }

  // **The note about the allowance** is for a month that has had it, and never comes beside it.
  claim result.had_allowance == (old @last_free_month == result.month)
  claim result.free == 0 or result.had_allowance == false

  // **The supplier's terms** aren't changed by a payment.
  claim @allowance == old @allowance and @daily_charge == old @daily_charge
  claim @share == old @share and result.share == @share

  @advance_to(today)
  month = @day.year_month()
  had_allowance = @last_free_month == month
  free = @allowance_due()
  if free > 0 { @last_free_month = month }

  // The share is rounded up, or many tiny payments would avoid it.
  arrears = repay(edit @arrears, Rand.units((paid.units * @share).ceil_div(100)))
  charges = repay(edit @charges_owed, paid - arrears.paid)
  for_energy = paid - arrears.paid - charges.paid
  bought_before = @bought
  purchase = tariff.buy(bought_before, for_energy)
  @bought += purchase.energy
  change = for_energy - purchase.cost

  Bill {
    month,
    paid,
    arrears,
    share: @share,
    charges,
    purchase,
    change,
    free,
    bought_before,
    energy_if_first: tariff.buy(0, for_energy).energy,
    had_allowance,
  }
}

fn repay(edit owed: Money, at_most: Payment) -> Repayment {
  paid = min(owed, at_most)
  owed -= paid
  Repayment { paid, still_owed: owed }
}

// ## The store's rules for an account that used to be `was`

// Nothing starts a month's steps or its allowance again.
pub fn Meter.remembers(self, was: Meter) -> Bool {
  @day >= was.day
    and (@day.year_month() != was.day.year_month() or @bought >= was.bought)
    and (was.last_free_month is none
      or (was.last_free_month is some(had) and @has_had_allowance(had)))
}

// The bill begins where the month had got to, and what it issues is counted against that month.
pub fn Meter.counts(self, was: Meter, bill: Bill) -> Bool {
  bill.month == @day.year_month()
    and bill.bought_before == (if bill.month == was.day.year_month() { was.bought } else { 0 })
    and @bought - bill.bought_before == bill.purchase.energy
    and (bill.free == 0
      or (@has_had_allowance(bill.month) and not was.has_had_allowance(bill.month)))
}

// Its date, its daily charges, and its month's steps and allowance are all as they were.
pub fn Meter.stands_still(self, was: Meter) -> Bool {
  self == Meter { ..was, allowance: @allowance, arrears: @arrears, share: @share }
}

pub fn Meter.has_had_allowance(self, month: YearMonth) -> Bool {
  @last_free_month is some(last) and last >= month
}

// ## What each change should do to the account `was`

// Nothing changes but what time changes by `today`.
pub spec fn Meter.is_advanced_from(self, was: Meter, today: Date) -> Bool {
  days = max(time.days_between(was.day, today), 0)
  is_same_month = @day.year == was.day.year and @day.month == was.day.month

  self == Meter { ..was, day: @day, bought: @bought, charges_owed: @charges_owed }
    and @day == max(was.day, today)
    and @bought == (if is_same_month { was.bought } else { 0 })
    and @charges_owed.units == was.charges_owed.units + days * was.daily_charge.units
}

pub spec fn Meter.is_with_allowance(self, was: Meter, allowance: Allowance) -> Bool {
  self == Meter { ..was, allowance }
}

// The days so far are charged at the old rate.
pub spec fn Meter.is_with_daily_charge(self, was: Meter, today: Date, charge: DailyCharge) -> Bool {
  @daily_charge == charge
    and Meter { ..self, daily_charge: was.daily_charge }.is_advanced_from(was, today)
}

// It's brought up to date, and then owes just that much in daily charges.
pub spec fn Meter.is_with_charges(self, was: Meter, today: Date, owed: Debt) -> Bool {
  @charges_owed == owed
    and @day == max(was.day, today)
    and @bought == (if @day.year_month() == was.day.year_month() { was.bought } else { 0 })
    and self == Meter { ..was, day: @day, bought: @bought, charges_owed: owed }
}

// What it owes in daily charges by `today`.
pub spec fn Meter.cents_charged_by(self, today: Date) -> Int {
  @charges_owed.units + max(time.days_between(@day, today), 0) * @daily_charge.units
}

pub spec fn Meter.is_with_arrears(self, was: Meter, debt: Debt, share: Percent) -> Bool {
  self == Meter { ..was, arrears: debt, share }
}

// The account after a payment, and its bill. `Meter.pay` has the claims about both.
pub spec fn Meter.after_paying(self, tariff: Tariff, today: Date, paid: Payment) -> (Meter, Bill) {
  var meter = self
  bill = meter.pay(tariff, today, paid)
  (meter, bill)
}
