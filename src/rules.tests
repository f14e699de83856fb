// Changes that break the store's rules on purpose, which the commands never do.
import ./amounts { Rand }
import ./samples { fitted, home, neighbor, next_fitted }

const spare: MeterNumber = "04123456793"  // It's registered, and left idle.

fn date(text: Str) -> time.Date { time.Date.parse(text) else panic("that's a date") }

// The clock is at the trusted date, unless it's `days_out` from that.
fn broken_rule(before: State, change: fn(edit State) fails Refusal, days_out: Int = 0) -> Text {
  trusted = before.trusted_date?.start_of_day() else Moment.epoch()
  var after = copy before, tx = saved_state.fake_tx("", trusted + 24h * days_out)
  change(edit after)
  saved_state.run_rules(before, after, edit tx)
  if tx.broken_rule is some(rule) { "{rule}" } else { "none" }
}

test "the store refuses to remove a receipt" {
  expect broken_rule(after_one_sale(), state => state.receipts.remove(("spaza", 1)))
    == "a receipt is never changed or removed"
}

// The account that `home` would have after one payment, had it been registered on `day`.
fn account_after(day: Str, allowance: Allowance, paid: Payment) -> Meter {
  var meter = Meter(date(day))
  meter.set_allowance(allowance)
  _ = meter.pay(Tariff { steps: [], top_price: 2 }, date(day), paid)
  meter
}

const dropping_rule = "only a spare meter's account is dropped, as it's fitted"

test "the store refuses to give a meter its cheap units or its allowance again" {
  rule = "a meter never forgets what it has had"
  var before = State { trusted_date: date("2027-02-01") }
  before.meters_by_household.put(home, account_after("2027-01-09", 50, 10))
  expect broken_rule(before, state => state.meters_by_household.remove(home)) == dropping_rule

  for (account, broken) in [
    (account_after("2027-01-09", 50, 9), rule),
    (account_after("2027-01-08", 50, 10), rule),
    (account_after("2027-01-09", 0, 10), rule),
    (account_after("2027-02-01", 50, 0), "none"),
  ] {
    expect broken_rule(before, state => state.meters_by_household.put(home, account)) == broken
  }
}

test "the store refuses a receipt that wasn't quoted, or isn't counted on its meter" {
  var before = with_home()
  _ = before.quote("spaza", home, 10, Moment.epoch())
  var sold = copy before
  receipt = sold.confirm("spaza", 1, Moment.epoch(), voucher)

  for (vendor, account, is_allowed) in [
    ("spaza", account_after("1970-01-01", 50, 10), true),
    ("garage", account_after("1970-01-01", 50, 10), false),
    ("spaza", account_after("1970-01-01", 50, 9), false),
    ("spaza", account_after("1970-01-01", 0, 10), false),
  ] {
    broken = broken_rule(before, state => {
      state.meters_by_household.put(home, account)
      state.receipts.put((vendor, 1), receipt)
      state.unsold.remove(home)
      state.tills.put(vendor, sold.till("spaza"))
      state.vendor_accounts.put(vendor, sold.vendor_account("spaza"))
    })

    expect broken
      == if is_allowed { "none" } else { "a receipt was quoted, and is counted on its meter" }
  }
}

test "the store refuses to replace an unfinished sale, or to use a sale's number again" {
  rule = "a sale ends before the next begins"
  before = after_one_sale()
  receipt = before.receipts.get(("spaza", 1)) else panic("it was confirmed")
  expect broken_rule(before, state => state.tills.remove("spaza")) == rule

  for till in [
    Till { sales_begun: 2, unfinished: :quoted(Quote { ..receipt.quote, number: 2 }) },
    Till { sales_begun: 1, unfinished: :quoted(receipt.quote) },
    Till { sales_begun: 0 },
  ] {
    expect broken_rule(before, state => state.tills.put("spaza", till)) == rule
  }
}

test "the store refuses to move an account by a clock that isn't trusted" {
  rule = "only a trusted clock moves an account"
  var before = State { trusted_date: date("2027-01-09") }
  before.meters_by_household.put(home, account_after("2027-01-09", 50, 10))

  for (days_out, day, broken) in [
    (7, "2027-01-16", "none"),
    (8, "2027-01-17", rule),
    (0, "2027-01-10", rule),
  ] {
    account = account_after(day, 50, 10)
    number: MeterNumber = each(home, neighbor)
    expect broken_rule(before, state => state.meters_by_household.put(number, account), days_out)
      == broken
  }

  // A clock that's behind wouldn't change the date, but would still change what's charged.
  set_charge = broken_rule(before, days_out: -8, change: state => {
    var meter = state.meter(home)
    meter.set_daily_charge(date("2027-01-01"), 9)
    state.put_meter(home, meter)
  })

  expect set_charge == rule
  expect broken_rule(
    State {},
    state => state.meters_by_household.put(home, Meter(date("1970-01-01"))),
  ) == rule
}

test "the store refuses a second allowance in a month" {
  state = after_one_sale()
  receipt = state.receipts.get(("spaza", 1)) else panic("it was confirmed")
  expect state.receipts.has_conflict(("garage", 1), receipt)
}

test "the store refuses a sale that isn't counted just once, for its own vendor" {
  rule = "each sale is counted once for its vendor"
  var before = with_home()
  _ = before.quote("spaza", home, 10.05, Moment.epoch())
  (vendor, taken, broken) = each(
    ("spaza", 1_000, "none"),
    ("spaza", 0, rule),
    ("spaza", 1_005, rule),
    ("spaza", 2_000, rule),
    ("garage", 1_000, rule),
  )

  expect broken == broken_rule(before, state => {
    _ = state.confirm("spaza", 1, Moment.epoch(), voucher)
    state.vendor_accounts.put(vendor, VendorAccount {
      ..state.vendor_account(vendor),
      taken: Rand.units(taken),
    })
  })

  expect broken_rule(after_one_sale(), state => state.vendor_accounts.remove("spaza")) == rule
}

test "the store refuses a sale that leaves its vendor over its limit" {
  var before = with_home()
  _ = before.quote("spaza", home, 10, Moment.epoch())
  (cents, broken) = each((1_000, "none"), (999, "no takings leave a vendor over its limit"))
  expect broken == broken_rule(before, state => {
    _ = state.confirm("spaza", 1, Moment.epoch(), voucher)
    state.set_limit("spaza", Rand.units(cents), [])
  })
}

test "the store refuses to rewrite a deposit, or to count it wrongly" {
  var before = State {}
  before.deposit("spaza", "A", 5, ["spaza"])
  before.deposit("spaza", "B", 5, ["spaza"])
  before.void("B")

  fixed = "a deposit changes only by being voided"
  counted = "each deposit that stands is counted once"
  (reference, deposit, cents, broken) = each(
    ("A", Deposit { vendor: "spaza", amount: 5, is_void: true }, 0, "none"),
    ("A", Deposit { vendor: "spaza", amount: 5, is_void: true }, 500, counted),
    ("A", Deposit { vendor: "spaza", amount: 6 }, 600, fixed),
    ("B", Deposit { vendor: "spaza", amount: 5 }, 1_000, fixed),
    ("C", Deposit { vendor: "spaza", amount: 5 }, 1_500, counted),
    ("C", Deposit { vendor: "garage", amount: 5 }, 1_000, counted),
  )

  expect broken == broken_rule(before, state => {
    state.deposits.put(reference, deposit)
    state.vendor_accounts.put("spaza", VendorAccount { deposited: Rand.units(cents) })
  })

  expect broken_rule(before, state => state.deposits.remove("B")) == fixed
}

test "the store refuses to change a cash-up, or to leave a sale in two shifts or none" {
  rule = "each sale is in just one shift"
  var open = after_one_sale()
  open.finish("spaza", 1)
  account = open.vendor_account("spaza")
  emptied = VendorAccount { ..account, cashups: 1, shift: Shift {} }

  cases: List<(Shift?, VendorAccount, Text)> = [
    (some(account.shift), emptied, "none"),
    (some(account.shift), VendorAccount { ..account, cashups: 1 }, rule),
    (some(account.shift), account, rule),
    (some(Shift {}), emptied, rule),
    (none, emptied, rule),
    (none, VendorAccount { ..account, shift: Shift {} }, rule),
  ]
  for (saved, later, broken) in cases {
    expect broken == broken_rule(open, state => {
      if saved is some(shift) { state.cashups.put(("spaza", 1), shift) }
      state.vendor_accounts.put("spaza", later)
    })
  }

  _ = open.cash_up("spaza", 1)
  expect broken_rule(open, state => state.cashups.put(("spaza", 1), Shift {}))
    == "a cash-up is never changed or removed"
}

test "the store refuses a receipt for a meter that has been replaced" {
  var before = with_home()
  _ = before.quote("spaza", home, 10, Moment.epoch())
  before.replace_meter(home, fitted, Moment.epoch())
  broken = broken_rule(before, state => {
    state.replacements.remove(home)
    _ = state.confirm("spaza", 1, Moment.epoch(), voucher)
    state.replacements.put(home, fitted)
  })

  expect broken == "no receipt is issued for a replaced meter"
}

const undoing_rule = "a replacement changes only by being undone before any sale"

test "the store refuses to undo half of a replacement, or to use a meter's number again" {
  var before = with_home()
  before.register(spare, Moment.epoch())
  before.replace_meter(home, fitted, Moment.epoch())

  expect broken_rule(before, state => state.replacements.remove(home)) == undoing_rule
  expect broken_rule(before, state => state.replacements.put(home, spare)) == undoing_rule

  same_household = "a fitted meter keeps its household until that's undone"
  expect broken_rule(before, state => state.households.remove(fitted)) == same_household
  expect broken_rule(before, state => state.households.put(fitted, spare)) == same_household

  no_account = "a fitted meter has no account of its own"
  blank = Meter(date("1970-01-01"))
  expect broken_rule(before, state => state.households.put(spare, home)) == no_account
  expect broken_rule(before, state => state.meters_by_household.put(fitted, blank)) == no_account
}

fn State.sell_to(edit self, number: MeterNumber) {
  sale = @quote("spaza", number, 10, Moment.epoch()).number
  _ = @confirm("spaza", sale, Moment.epoch(), voucher)
}

test "the store refuses to undo a replacement after a sale or another, or to change its account" {
  rule = undoing_rule
  var before = with_home()
  before.replace_meter(home, fitted, Moment.epoch())
  expect broken_rule(before, state => state.undo_replacement(home, fitted), days_out: 8) == "none"
  expect rule == broken_rule(before, state => {
    state.undo_replacement(home, fitted)
    state.set_arrears(home, 5, 5)
  })

  if each(true, false) {
    before.sell_to(fitted)
  } else {
    before.replace_meter(fitted, next_fitted, Moment.epoch())
  }

  expect rule == broken_rule(before, state => {
    state.replacements.remove(home)
    state.households.remove(fitted)
  })
}

test "the store refuses to drop an account, except a spare meter's as it's fitted" {
  rule = dropping_rule
  var before = with_home()
  before.register(spare, Moment.epoch())
  for (days_out, broken) in [(0, "none"), (8, rule)] {
    expect broken
      == broken_rule(before, state => state.replace_meter(home, spare, Moment.epoch()), days_out)
  }

  expect broken_rule(before, state => state.meters_by_household.remove(spare)) == rule

  match each("sold", "owing", "replaced") {
    "sold" => before.sell_to(spare)
    "owing" => before.set_arrears(spare, 0.01, 0)
    else => before.replace_meter(spare, fitted, Moment.epoch())
  }

  expect rule == broken_rule(before, state => {
    state.meters_by_household.remove(spare)
    state.households.put(spare, home)
    state.replacements.put(home, spare)
  })
}

test "the store refuses to forget that a number has had a sale" {
  rule = "a number is unsold only until its first sale"
  var before = with_home()
  before.replace_meter(home, fitted, Moment.epoch())
  _ = before.quote("spaza", fitted, 10, Moment.epoch())
  expect rule == broken_rule(before, state => {
    _ = state.confirm("spaza", 1, Moment.epoch(), voucher)
    state.unsold.put(each(fitted, home), ())
  })

  expect broken_rule(after_one_sale(), state => state.unsold.put(home, ())) == rule
}

test "the store refuses a replacement that loses or changes the account, or has a wrong clock" {
  rule = "a new meter gets the old one's account as it was"
  var before = with_home()
  before.register(spare, Moment.epoch())

  for (days_out, broken) in [(7, "none"), (8, rule)] {
    expect broken
      == broken_rule(before, state => state.replace_meter(home, fitted, Moment.epoch()), days_out)
  }

  expect broken_rule(before, state => state.replacements.put(home, each(fitted, spare))) == rule
  expect rule == broken_rule(before, state => {
    state.replace_meter(home, fitted, Moment.epoch())
    state.households.put(fitted, spare)
  })

  expect rule == broken_rule(before, state => {
    state.replace_meter(home, fitted, Moment.epoch())
    state.set_arrears(fitted, 5, 5)
  })
}
