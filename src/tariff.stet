// The supplier's price steps, and how much electricity an amount of money buys under them.
import ./amounts { Energy, Kwh, Money, Payment, Price, Rand, StepLimit }

pub const max_steps = 10

// A tenth of a kWh at a ten-thousandth of a rand for each kWh costs a thousandth of a cent.
const parts_per_cent = 1_000

// This price applies until a meter has bought `up_to` in the month.
pub data Step { up_to: StepLimit, price: Price }

// `top_price` applies after the last step.
pub data Tariff { steps: List<Step>, top_price: Price } where is_rising(steps, top_price)

fn is_rising(steps: [Step], top_price: Price) -> Bool {
  steps.size < max_steps
    and steps.all(step => step.price <= top_price)
    and every i in 1..steps.size {
      steps[i - 1].up_to < steps[i].up_to and steps[i - 1].price <= steps[i].price
    }
}

pub fn Tariff.of(take steps: List<Step>, top_price: Price) -> Tariff? {
  if is_rising(steps, top_price) { Tariff { steps, top_price } } else { none }
}

// What was bought at one price.
pub data Line { energy: Energy, price: Price, cost: Payment }

pub data Purchase { lines: List<Line>, energy: Energy, cost: Payment }

// Buys as much as `money` pays for, for a meter that has already `bought` some this month.
pub fn Tariff.buy(self, bought: Energy, money: Payment) -> Purchase {
  claim is_best_buy(@steps, @top_price, bought, money, result)
  claim is_itemized(@steps, @top_price, bought.units, result.lines)

  buy_from(@steps, @top_price, bought, money)
}

fn buy_from(steps: [Step], top_price: Price, bought: Energy, money: Payment) -> Purchase {
  claim terminates
  claim is_best_buy(steps, top_price, bought, money, result)
  claim is_itemized(steps, top_price, bought.units, result.lines)

  step = steps.first() else return buy_at(top_price, affordable(top_price, money))

  if bought >= step.up_to {
    // allow(deep-input): a tariff has at most `max_steps` prices.
    later = buy_from(steps[1..], top_price, bought, money)
    proof used_step_is_skipped(steps, top_price, bought.units, later.lines)
    return later
  }

  room = step.up_to - bought
  wanted = affordable(step.price, money)
  if wanted < room { return buy_at(step.price, wanted) }

  first = buy_at(step.price, room)
  rest = buy_from(steps[1..], top_price, step.up_to, money - first.cost)
  Purchase {
    lines: first.lines + rest.lines,
    energy: first.energy + rest.energy,
    cost: first.cost + rest.cost,
  }
}

fn affordable(price: Price, money: Payment) -> Energy {
  Kwh.units(money.units * parts_per_cent / price.units)
}

// The cost is rounded up to a cent, or many tiny purchases would be cheaper than one large one.
fn buy_at(price: Price, energy: Energy) -> Purchase {
  cost = Rand.units((energy.units * price.units).ceil_div(parts_per_cent))
  Purchase { lines: if energy > 0 { [Line { energy, price, cost }] } else { [] }, energy, cost }
}

// ## What a purchase should be

// The cost in cents of taking a month's total from `from` to `to`, which are in tenths of a kWh.
pub spec fn cents_between(steps: [Step], top_price: Price, from: Int, to: Int) -> Int {
  claim result >= 0
  claim (result == 0) == (to <= from)

  if to <= from { return 0 }
  step = steps.first() else return cents_for(to - from, top_price)
  end = min(max(step.up_to.units, from), to)
  cents_for(end - from, step.price) + cents_between(steps[1..], top_price, end, to)
}

spec fn cents_for(tenths: Int, price: Price) -> Int { (tenths * price.units + 999) / 1_000 }

pub spec fn is_best_buy(
  steps: [Step],
  top_price: Price,
  bought: Energy,
  money: Payment,
  purchase: Purchase,
) -> Bool {
  total = bought.units + purchase.energy.units

  // Its lines add up, and it costs what the tariff asks.
  purchase.lines.sum(line => line.cost.units) == purchase.cost.units
    and purchase.lines.sum(line => line.energy.units) == purchase.energy.units
    and purchase.cost.units == cents_between(steps, top_price, bought.units, total)
    // The money covers it, and wouldn't cover another tenth of a kWh.
    and purchase.cost <= money
    and money.units < cents_between(steps, top_price, bought.units, total + 1)
}

// Whether there's one line for each step that a purchase reaches, in order, with that step's price
// and its own cost. The month had got to `from`, in tenths of a kWh.
pub spec fn is_itemized(steps: [Step], top_price: Price, from: Int, lines: [Line]) -> Bool {
  line = lines.first() else return true
  to = from + line.energy.units
  is_last = lines.size == 1

  // A line stays inside its step, and only the last may leave some of it unused.
  fits_step = match steps.find_where(step => from < step.up_to.units) {
    some(at) => line.price == steps[at].price
      and (to == steps[at].up_to.units or (is_last and to < steps[at].up_to.units))
    none => line.price == top_price and is_last
  }

  fits_step
    and line.energy > 0
    and line.cost.units == cents_for(line.energy.units, line.price)
    and is_itemized(steps, top_price, to, lines[1..])
}

proof fn used_step_is_skipped(steps: [Step], top_price: Price, from: Int, lines: [Line]) {
  require steps.size > 0, steps[0].up_to.units <= from
  require is_itemized(steps[1..], top_price, from, lines)
  claim is_itemized(steps, top_price, from, lines)

  if lines.first() is some(line) {
    used_step_is_skipped(steps, top_price, from + line.energy.units, lines[1..])
  }
}
