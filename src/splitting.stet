// The proof that splitting a purchase never earns extra units. The server doesn't run this.
import time { Date }
import ./amounts { Payment, Price }
import ./meter { Meter }
import ./tariff { cents_between, Step, Tariff }

pub data Installment { day: Date, paid: Payment }

// Whether any number of installments, on any days of one month, get more electricity than a single
// payment of as much or more on `today`. Change isn't counted as spent, so the customer may use it
// for the next installment.
pub fn splitting_gains(
  saved: Meter,
  tariff: Tariff,
  today: Date,
  installments: [Installment],
  single: Payment,
) -> Bool {
  claim not result

  var meter = copy saved
  meter.advance_to(today)
  month = meter.day.year_month()

  var split = copy meter, tenths = 0, cents_spent = 0
  spec var for_charges = 0
  spec var for_energy = 0
  for installment in installments {
    invariant split.day.year_month() == month and split.share == meter.share
    invariant tenths
      == split.bought.units
        - meter.bought.units
        + meter.allowance_due().units
        - split.allowance_due().units
    invariant cents_spent == meter.arrears.units - split.arrears.units + for_charges + for_energy

    // Rounding only ever goes against the installments.
    invariant split.arrears == 0
      or 100 * (meter.arrears.units - split.arrears.units) >= cents_spent * meter.share
    invariant for_energy
      >= cents_between(tariff.steps, tariff.top_price, meter.bought.units, split.bought.units)

    // They can't buy anything until they've paid the charges that the single payment has to.
    invariant for_charges >= 0
      and for_charges + split.charges_owed.units >= meter.charges_owed.units
    invariant for_energy == 0 or for_charges >= meter.charges_owed.units

    spec bought_before = split.bought.units
    bill = split.pay(tariff, installment.day, installment.paid)
    if bill.month != month { return false }
    tenths += bill.energy().units
    cents_spent += (bill.paid - bill.change).units
    spec for_charges += bill.charges.paid.units
    spec for_energy += bill.purchase.cost.units
    proof two_cost_no_less(
      tariff.steps, tariff.top_price, meter.bought.units, bought_before, split.bought.units,
    )
  }

  if cents_spent > single.units { return false }
  spec start = meter.bought.units
  whole = meter.pay(tariff, today, single)
  proof more_costs_no_less(
    tariff.steps,
    tariff.top_price,
    start,
    meter.bought.units + 1,
    split.bought.units,
  )
  tenths > whole.energy().units
}

proof fn two_cost_no_less(steps: [Step], top_price: Price, from: Int, middle: Int, to: Int) {
  require from <= middle <= to
  claim cents_between(steps, top_price, from, to)
    <= cents_between(steps, top_price, from, middle) + cents_between(steps, top_price, middle, to)

  if steps.first() is some(step) {
    end = min(max(step.up_to.units, from), to)
    two_cost_no_less(steps[1..], top_price, end, max(end, middle), to)
  }
}

proof fn more_costs_no_less(steps: [Step], top_price: Price, from: Int, less: Int, more: Int) {
  claim if less <= more {
    cents_between(steps, top_price, from, less) <= cents_between(steps, top_price, from, more)
  }

  if steps.first() is some(step) {
    more_costs_no_less(steps[1..], top_price, max(step.up_to.units, from), less, more)
  }
}
