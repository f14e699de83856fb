const home: MeterNumber = "04123456789"
const voucher: Voucher = "01234567890123456789"

// A State with one price, in which `home` has an allowance.
fn with_home() -> State {
  var state = State {}
  state.carry_out(:tariff(Tariff { steps: [], top_price: 2 }), Moment.epoch())
  state.carry_out(:register(home), Moment.epoch())
  state.carry_out(:allowance(home, 50), Moment.epoch())
  state
}

// A State in which spaza has sold `home` its allowance.
fn after_one_sale() -> State {
  var state = with_home()
  _ = state.quote("spaza", home, 10, Moment.epoch())
  _ = state.confirm("spaza", 1, Moment.epoch(), voucher)
  state
}

// These two break the store's rules on purpose, which the commands never do.
test "the store refuses to remove a receipt" {
  before = after_one_sale()
  var after = copy before, tx = saved_state.fake_tx("", Moment.epoch())
  after.receipts.remove(("spaza", 1))
  saved_state.run_rules(before, after, edit tx)
  expect tx.broken_rule is not none
}

test "the store refuses a second allowance in a month" {
  state = after_one_sale()
  receipt = state.receipts.get(("spaza", 1)) else panic("it was confirmed")
  expect state.receipts.has_conflict(("garage", 1), receipt)
}

// ## A model of the dialogue

type Shop = spaza | garage
type FewSales = Int where 1 <= it <= 3

type Action =
  | quote(Shop)
  | confirm(Shop, FewSales)
  | cancel(Shop, FewSales)
  | done(Shop, FewSales)
  | next_month

// A quote holds until its month ends or the meter is sold anything, which both start a new `era`.
type Stage = open(era: Int) | canceled | issued(Receipt) | finished(Receipt)

fn is_unfinished(stage: Stage) -> Bool { stage is :open(_) | :issued(_) }

test "any order of commands agrees with a plain list of each vendor's sales" (
  actions: List<Action>,
) {
  var state = with_home(), now = Moment.epoch(), sales = [List<Stage>(), List<Stage>()]
  var era = 0, confirmations = 0, is_allowance_due = true
  state.carry_out(:arrears(home, 10_000, 10), now)

  for step, action in actions {
    match action {
      :next_month => {
        now += 24h * 31
        era += 1
        is_allowance_due = true
      }
      :quote(shop) => {
        if sales[Int(shop)].any(is_unfinished) {
          expect state.quote(shop.name, home, 10, now) fails :unfinished
        } else {
          sales[Int(shop)].push(:open(era))
          expect state.quote(shop.name, home, 10, now).number == sales[Int(shop)].size
        }
      }
      :confirm(shop, number) => {
        fresh: Voucher = step.zero_pad(20)
        match sales[Int(shop)].get(number - 1) {
          none => expect state.confirm(shop.name, number, now, fresh) fails :no_sale
          some(:canceled) => expect state.confirm(shop.name, number, now, fresh) fails :canceled
          some(:issued(first)) | some(:finished(first)) =>
            expect state.confirm(shop.name, number, now, fresh) == first
          some(:open(quoted_in)) if quoted_in != era =>
            expect state.confirm(shop.name, number, now, fresh) fails :stale
          some(:open(_)) => {
            receipt = state.confirm(shop.name, number, now, fresh)
            expect receipt.voucher == fresh and (receipt.quote.bill.free == 50) == is_allowance_due
            sales[Int(shop)][number - 1] = :issued(receipt)
            era += 1
            confirmations += 1
            is_allowance_due = false
          }
        }
      }
      :cancel(shop, number) => match sales[Int(shop)].get(number - 1) {
        none => expect state.cancel(shop.name, number) fails :no_sale
        some(:issued(_)) | some(:finished(_)) =>
          expect state.cancel(shop.name, number) fails :confirmed
        some(:open(_)) | some(:canceled) => {
          state.cancel(shop.name, number)
          sales[Int(shop)][number - 1] = :canceled
        }
      }
      :done(shop, number) => match sales[Int(shop)].get(number - 1) {
        none => expect state.finish(shop.name, number) fails :no_sale
        some(:canceled) => expect state.finish(shop.name, number) fails :canceled
        some(:open(_)) => expect state.finish(shop.name, number) fails :unconfirmed
        some(:issued(receipt)) | some(:finished(receipt)) => {
          state.finish(shop.name, number)
          sales[Int(shop)][number - 1] = :finished(receipt)
        }
      }
    }

    expect state.meter(home).arrears.units == 1_000_000 - 100 * confirmations
    for shop in Shop.all {
      expected = sales[Int(shop)].find_where(is_unfinished).map(at => at + 1)
      expect state.unfinished_sale(shop.name).map(it => Int(it.number())) == expected
    }
  }
}
