test "a tariff that's malformed, out of range or doesn't rise is refused" {
  steps =
    each("", "0", "100.0001", "2.00001", "-2", "1e1", "50@2", "2 3", "0@1 2", "50@3 2", "5@1@1 2")
  expect parse("TARIFF {steps}", :supplier) fails :bad_tariff
}

test "a tariff has at most ten prices" {
  nine_steps = List.filled_by(9, i => "{i + 1}@1").join(" ")
  expect parse("TARIFF {nine_steps} 2", :supplier) is :supplier(:tariff(_))
  expect parse("TARIFF {nine_steps} 10@1 2", :supplier) fails :bad_tariff
}

test "whatever a vendor sends, it's never a supplier's command" (verb: Verb, rest: List<u8>) {
  request = parse(concat([verb.name, " ", rest]), :vendor) catch _ { return }
  expect request is not :supplier(_)
}

test "an amount is in rands and whole cents, and has a limit" {
  expect parse("AMOUNT 49.9", :vendor) == :amount(49.90)
  expect parse("AMOUNT 100000", :vendor) == :amount(100_000)

  amount = each("-5", "+5", "1e3", "1.005", "1,50", "100000.01", ".", "99999999999999999999")
  expect parse("AMOUNT {amount}", :vendor) fails :bad_amount
}
