const home: MeterNumber = "04123456789"
const voucher: Voucher = "01234567890123456789"

// A State in which spaza has sold `home` its allowance.
fn after_one_sale() -> State {
  var state = State {}
  state.set_tariff(Tariff { steps: [], top_price: 2 })
  state.register(home, local_date(Moment.epoch()))
  state.update_meter(home, meter => meter.set_allowance(50))
  _ = state.quote("spaza", home, 10, local_date(Moment.epoch()))
  _ = state.confirm("spaza", 1, Moment.epoch(), voucher)
  state
}

// These two break the store's rules on purpose, which the commands never do.
test "the store refuses to remove a receipt" {
  before = after_one_sale()
  var after = copy before, tx = saved_state.fake_tx("", Moment.epoch())
  after.receipts.remove(("spaza", 1))
  saved_state.run_rules(before, after, edit tx)
  expect tx.broken_rule is not none
}

test "the store refuses a second allowance in a month" {
  state = after_one_sale()
  receipt = state.receipts.get(("spaza", 1)) else panic("it was confirmed")
  expect state.receipts.has_conflict(("garage", 1), receipt)
}
