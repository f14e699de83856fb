fn sample() -> Tariff {
  Tariff {
    steps: [Step { up_to: 50, price: 2 }, Step { up_to: 350, price: 2.5 }],
    top_price: 3.3333,
  }
}

test "a purchase that crosses steps has a line for each" {
  expect sample().buy(40, 800).lines == [
    Line { energy: 10, price: 2, cost: 20 },
    Line { energy: 300, price: 2.5, cost: 750 },
    Line { energy: 9, price: 3.3333, cost: 30 },
  ]
}

test "a purchase that ends or begins exactly at a step's limit has no empty line" {
  expect sample().buy(0, 100).lines == [Line { energy: 50, price: 2, cost: 100 }]
  expect sample().buy(50, 100).lines == [Line { energy: 40, price: 2.5, cost: 100 }]
}

test "a cost is rounded up to a cent" {
  expect sample().buy(350, 0.33).lines == []
  expect sample().buy(350, 0.34).lines == [Line { energy: 0.1, price: 3.3333, cost: 0.34 }]
}

test "a tariff's limits have to rise, and its prices can't fall" {
  expect Tariff.of([], 1) is not none
  expect Tariff.of([Step { up_to: 5, price: 2 }], 1) is none
  expect Tariff.of([Step { up_to: 5, price: 1 }, Step { up_to: 5, price: 2 }], 3) is none
  expect Tariff.of([Step { up_to: 5, price: 2 }, Step { up_to: 6, price: 1 }], 3) is none
}

type FewCents = Int where 0 <= it <= 3_000
type FewTenths = Int where 1 <= it <= 40
type Rise = Int where 0 <= it <= 9_999

test "buying agrees with a model that adds a tenth of a kWh at a time" (
  rises: [(FewTenths, Rise); 3],
  bought_tenths: u8,
  cents: FewCents,
) {
  var steps = List<Step>(), limit = 0, price = 5_000
  for (width, rise) in rises {
    limit += width
    steps.push(Step { up_to: Kwh.units(limit), price: amounts.RandPerKwh.units(price) })
    price += rise
  }

  // Each step's exact cost so far, in thousandths of a cent.
  var exact = [0; 4], sold = [0; 4], tenths = 0, spent = 0
  loop {
    at = steps.count(step => step.up_to.units <= bought_tenths + tenths)
    exact[at] += steps.get(at)?.price.units else price
    total = exact.sum(parts => (parts + 999) / 1_000)
    if total > cents { break }
    sold[at] += 1
    tenths += 1
    spent = total
  }

  tariff = Tariff { steps, top_price: amounts.RandPerKwh.units(price) }
  purchase = tariff.buy(Kwh.units(Int(bought_tenths)), Rand.units(cents))
  expect (purchase.energy.units, purchase.cost.units) == (tenths, spent)

  var lines = List<(Int, Int, Int)>()
  for at, step_tenths in sold {
    step_price = steps.get(at)?.price.units else price
    if step_tenths > 0 {
      lines.push((step_tenths, step_price, (step_tenths * step_price + 999) / 1_000))
    }
  }

  expect purchase.lines.map(
    line => (Int(line.energy.units), Int(line.price.units), Int(line.cost.units))
  ) == lines
}
