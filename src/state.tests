import ./amounts { Rand }
import ./protocol
import ./samples { FewDays, fitted, home, neighbor, next_fitted, Shop }

const spare: MeterNumber = "04123456793"  // It's registered, and left idle.
const voucher: Voucher = "01234567890123456789"

// The supplier sends TODAY.
fn State.trust(edit self, now: Moment) { @carry_out(:today(local_date(now)), now) }

// A State with one price, in which `home` has an allowance.
fn with_home() -> State {
  var state = State {}
  state.trust(Moment.epoch())
  state.carry_out(:tariff(Tariff { steps: [], top_price: 2 }), Moment.epoch())
  state.carry_out(:register(home), Moment.epoch())
  state.carry_out(:allowance(home, 50), Moment.epoch())
  state
}

// A State in which spaza has sold `home` its allowance.
fn after_one_sale() -> State {
  var state = with_home()
  _ = state.quote("spaza", home, 10, Moment.epoch())
  _ = state.confirm("spaza", 1, Moment.epoch(), voucher)
  state
}

test "a new sale moves the trusted date forward, and only TODAY moves it back" {
  var state = with_home()
  later = Moment.epoch() + 24h * 5
  state.carry_out(:daily(home, 1), later)
  _ = state.quote("spaza", home, 10, later)
  expect state.trusted_date == local_date(Moment.epoch())

  _ = state.confirm("spaza", 1, later, voucher)
  _ = state.confirm("spaza", 1, later + 24h, voucher)
  _ = state.quote("garage", home, 10, later - 24h)
  _ = state.confirm("garage", 1, later - 24h, voucher)
  expect state.trusted_date == local_date(later)

  state.trust(Moment.epoch())
  expect state.trusted_date == local_date(Moment.epoch())
}

test "a receipt is repeated at any time at all" (now: Moment) {
  var state = after_one_sale()
  expect state.confirm("spaza", 1, now, voucher).issued == Moment.epoch()
}

// ## Changes that break the store's rules on purpose, which the commands never do

fn date(text: Str) -> time.Date { time.Date.parse(text) else panic("that's a date") }

// The clock is at the trusted date, unless it's `days_out` from that.
fn broken_rule(before: State, change: fn(edit State) fails Refusal, days_out: Int = 0) -> Text {
  trusted = before.trusted_date?.start_of_day() else Moment.epoch()
  var after = copy before, tx = saved_state.fake_tx("", trusted + 24h * days_out)
  change(edit after)
  saved_state.run_rules(before, after, edit tx)
  if tx.broken_rule is some(rule) { "{rule}" } else { "none" }
}

test "the store refuses to remove a receipt" {
  expect broken_rule(after_one_sale(), state => state.receipts.remove(("spaza", 1)))
    == "a receipt is never changed or removed"
}

// The account that `home` would have after one payment, had it been registered on `day`.
fn account_after(day: Str, allowance: Allowance, paid: Payment) -> Meter {
  var meter = Meter(date(day))
  meter.set_allowance(allowance)
  _ = meter.pay(Tariff { steps: [], top_price: 2 }, date(day), paid)
  meter
}

test "the store refuses to give a meter its cheap units or its allowance again" {
  rule = "a meter never forgets what it has had"
  var before = State { trusted_date: date("2027-02-01") }
  before.meters_by_household.put(home, account_after("2027-01-09", 50, 10))
  expect broken_rule(before, state => state.meters_by_household.remove(home)) == rule

  for (account, broken) in [
    (account_after("2027-01-09", 50, 9), rule),
    (account_after("2027-01-08", 50, 10), rule),
    (account_after("2027-01-09", 0, 10), rule),
    (account_after("2027-02-01", 50, 0), "none"),
  ] {
    expect broken_rule(before, state => state.meters_by_household.put(home, account)) == broken
  }
}

test "the store refuses a receipt that wasn't quoted, or isn't counted on its meter" {
  var before = with_home()
  _ = before.quote("spaza", home, 10, Moment.epoch())
  var sold = copy before
  receipt = sold.confirm("spaza", 1, Moment.epoch(), voucher)

  for (vendor, account, is_allowed) in [
    ("spaza", account_after("1970-01-01", 50, 10), true),
    ("garage", account_after("1970-01-01", 50, 10), false),
    ("spaza", account_after("1970-01-01", 50, 9), false),
    ("spaza", account_after("1970-01-01", 0, 10), false),
  ] {
    broken = broken_rule(before, state => {
      state.meters_by_household.put(home, account)
      state.receipts.put((vendor, 1), receipt)
      state.unsold.remove(home)
      state.tills.put(vendor, sold.till("spaza"))
      state.vendor_accounts.put(vendor, sold.vendor_account("spaza"))
    })

    expect broken
      == if is_allowed { "none" } else { "a receipt was quoted, and is counted on its meter" }
  }
}

test "the store refuses to replace an unfinished sale, or to use a sale's number again" {
  rule = "a sale ends before the next begins"
  before = after_one_sale()
  receipt = before.receipts.get(("spaza", 1)) else panic("it was confirmed")
  expect broken_rule(before, state => state.tills.remove("spaza")) == rule

  for till in [
    Till { sales_begun: 2, unfinished: :quoted(Quote { ..receipt.quote, number: 2 }) },
    Till { sales_begun: 1, unfinished: :quoted(receipt.quote) },
    Till { sales_begun: 0 },
  ] {
    expect broken_rule(before, state => state.tills.put("spaza", till)) == rule
  }
}

test "the store refuses to move an account by a clock that isn't trusted" {
  rule = "only a trusted clock moves an account"
  var before = State { trusted_date: date("2027-01-09") }
  before.meters_by_household.put(home, account_after("2027-01-09", 50, 10))

  for (days_out, day, broken) in [
    (7, "2027-01-16", "none"),
    (8, "2027-01-17", rule),
    (0, "2027-01-10", rule),
  ] {
    account = account_after(day, 50, 10)
    number: MeterNumber = each(home, neighbor)
    expect broken_rule(before, state => state.meters_by_household.put(number, account), days_out)
      == broken
  }

  // A clock that's behind wouldn't change the date, but would still change what's charged.
  set_charge = broken_rule(before, days_out: -8, change: state => {
    state.update_meter(home, meter => meter.set_daily_charge(date("2027-01-01"), 9))
  })

  expect set_charge == rule
  expect broken_rule(
    State {},
    state => state.meters_by_household.put(home, Meter(date("1970-01-01"))),
  ) == rule
}

test "the store refuses a second allowance in a month" {
  state = after_one_sale()
  receipt = state.receipts.get(("spaza", 1)) else panic("it was confirmed")
  expect state.receipts.has_conflict(("garage", 1), receipt)
}

test "the store refuses a sale that isn't counted just once, for its own vendor" {
  rule = "each sale is counted once for its vendor"
  var before = with_home()
  _ = before.quote("spaza", home, 10.05, Moment.epoch())
  (vendor, taken, broken) = each(
    ("spaza", 1_000, "none"),
    ("spaza", 0, rule),
    ("spaza", 1_005, rule),
    ("spaza", 2_000, rule),
    ("garage", 1_000, rule),
  )

  expect broken == broken_rule(before, state => {
    _ = state.confirm("spaza", 1, Moment.epoch(), voucher)
    state.vendor_accounts.put(vendor, VendorAccount {
      ..state.vendor_account(vendor),
      taken: Rand.units(taken),
    })
  })

  expect broken_rule(after_one_sale(), state => state.vendor_accounts.remove("spaza")) == rule
}

test "the store refuses a sale that leaves its vendor over its limit" {
  var before = with_home()
  _ = before.quote("spaza", home, 10, Moment.epoch())
  (cents, broken) = each((1_000, "none"), (999, "no takings leave a vendor over its limit"))
  expect broken == broken_rule(before, state => {
    _ = state.confirm("spaza", 1, Moment.epoch(), voucher)
    state.set_limit("spaza", Rand.units(cents), [])
  })
}

test "the store refuses to rewrite a deposit, or to count it wrongly" {
  var before = State {}
  before.deposit("spaza", "A", 5, ["spaza"])
  before.deposit("spaza", "B", 5, ["spaza"])
  before.void("B")

  fixed = "a deposit changes only by being voided"
  counted = "each deposit that stands is counted once"
  (reference, deposit, cents, broken) = each(
    ("A", Deposit { vendor: "spaza", amount: 5, is_void: true }, 0, "none"),
    ("A", Deposit { vendor: "spaza", amount: 5, is_void: true }, 500, counted),
    ("A", Deposit { vendor: "spaza", amount: 6 }, 600, fixed),
    ("B", Deposit { vendor: "spaza", amount: 5 }, 1_000, fixed),
    ("C", Deposit { vendor: "spaza", amount: 5 }, 1_500, counted),
    ("C", Deposit { vendor: "garage", amount: 5 }, 1_000, counted),
  )

  expect broken == broken_rule(before, state => {
    state.deposits.put(reference, deposit)
    state.vendor_accounts.put("spaza", VendorAccount { deposited: Rand.units(cents) })
  })

  expect broken_rule(before, state => state.deposits.remove("B")) == fixed
}

test "the store refuses to change a cash-up, or to leave a sale in two shifts or none" {
  rule = "each sale is in just one shift"
  var open = after_one_sale()
  open.finish("spaza", 1)
  account = open.vendor_account("spaza")
  emptied = VendorAccount { ..account, cashups: 1, shift: Shift {} }

  cases: List<(Shift?, VendorAccount, Text)> = [
    (some(account.shift), emptied, "none"),
    (some(account.shift), VendorAccount { ..account, cashups: 1 }, rule),
    (some(account.shift), account, rule),
    (some(Shift {}), emptied, rule),
    (none, emptied, rule),
    (none, VendorAccount { ..account, shift: Shift {} }, rule),
  ]
  for (saved, later, broken) in cases {
    expect broken == broken_rule(open, state => {
      if saved is some(shift) { state.cashups.put(("spaza", 1), shift) }
      state.vendor_accounts.put("spaza", later)
    })
  }

  _ = open.cash_up("spaza", 1)
  expect broken_rule(open, state => state.cashups.put(("spaza", 1), Shift {}))
    == "a cash-up is never changed or removed"
}

test "the store refuses a receipt for a meter that has been replaced" {
  var before = with_home()
  _ = before.quote("spaza", home, 10, Moment.epoch())
  before.carry_out(:replace(home, fitted), Moment.epoch())
  broken = broken_rule(before, state => {
    state.replacements.remove(home)
    _ = state.confirm("spaza", 1, Moment.epoch(), voucher)
    state.replacements.put(home, fitted)
  })

  expect broken == "no receipt is issued for a replaced meter"
}

test "the store refuses to undo half of a replacement, or to use a meter's number again" {
  rule = "only an unsold number in service is used again"
  var before = with_home()
  before.carry_out(:register(spare), Moment.epoch())
  before.carry_out(:replace(home, fitted), Moment.epoch())

  expect broken_rule(before, state => state.replacements.remove(home)) == rule
  expect broken_rule(before, state => state.replacements.put(home, spare)) == rule
  expect broken_rule(before, state => state.households.remove(fitted)) == rule
  expect broken_rule(before, state => state.households.put(fitted, spare)) == rule
  expect broken_rule(before, state => state.households.put(spare, home)) == rule
  expect broken_rule(
    before,
    state => state.meters_by_household.put(fitted, Meter(date("1970-01-01"))),
  ) == rule
}

fn State.sell_to(edit self, number: MeterNumber) {
  sale = @quote("spaza", number, 10, Moment.epoch()).number
  _ = @confirm("spaza", sale, Moment.epoch(), voucher)
}

test "the store refuses to undo a replacement after a sale or another, or to change its account" {
  rule = "only an unsold number in service is used again"
  var before = with_home()
  before.carry_out(:replace(home, fitted), Moment.epoch())
  undo: SupplierCommand = :unreplace(home, fitted)
  expect broken_rule(before, state => state.carry_out(undo, Moment.epoch()), days_out: 8) == "none"
  expect rule == broken_rule(before, state => {
    state.carry_out(undo, Moment.epoch())
    state.carry_out(:arrears(home, 5, 5), Moment.epoch())
  })

  if each(true, false) {
    before.sell_to(fitted)
  } else {
    before.carry_out(:replace(fitted, next_fitted), Moment.epoch())
  }

  expect rule == broken_rule(before, state => {
    state.replacements.remove(home)
    state.households.remove(fitted)
  })
}

test "the store refuses to drop an account, except a spare meter's as it's fitted" {
  rule = "a meter never forgets what it has had"
  var before = with_home()
  before.carry_out(:register(spare), Moment.epoch())
  expect broken_rule(before, state => state.carry_out(:replace(home, spare), Moment.epoch()))
    == "none"
  expect broken_rule(before, state => state.meters_by_household.remove(spare)) == rule

  match each("sold", "owing", "replaced") {
    "sold" => before.sell_to(spare)
    "owing" => before.carry_out(:arrears(spare, 0.01, 0), Moment.epoch())
    else => before.carry_out(:replace(spare, fitted), Moment.epoch())
  }

  expect rule == broken_rule(before, state => {
    state.meters_by_household.remove(spare)
    state.households.put(spare, home)
    state.replacements.put(home, spare)
  })
}

test "the store refuses to forget that a number has had a sale" {
  rule = "a number is unsold only until its first sale"
  var before = with_home()
  before.carry_out(:replace(home, fitted), Moment.epoch())
  _ = before.quote("spaza", fitted, 10, Moment.epoch())
  expect rule == broken_rule(before, state => {
    _ = state.confirm("spaza", 1, Moment.epoch(), voucher)
    state.unsold.put(each(fitted, home), ())
  })

  expect broken_rule(after_one_sale(), state => state.unsold.put(home, ())) == rule
}

test "the store refuses a replacement that loses or changes the account, or has a wrong clock" {
  rule = "a new meter gets the old one's account as it was"
  var before = with_home()
  before.carry_out(:register(spare), Moment.epoch())
  replace_home: SupplierCommand = :replace(home, fitted)

  for (days_out, broken) in [(7, "none"), (8, rule)] {
    expect broken
      == broken_rule(before, state => state.carry_out(replace_home, Moment.epoch()), days_out)
  }

  expect broken_rule(before, state => state.replacements.put(home, each(fitted, spare))) == rule
  expect rule == broken_rule(before, state => {
    state.carry_out(replace_home, Moment.epoch())
    state.households.put(fitted, spare)
  })

  expect rule == broken_rule(before, state => {
    state.carry_out(replace_home, Moment.epoch())
    state.carry_out(:arrears(fitted, 5, 5), Moment.epoch())
  })
}

// ## A model of the dialogue

type FewSales = Int where 1 <= it <= 3

type Action =
  | quote(Shop)
  | confirm(Shop, FewSales)
  | cancel(Shop, FewSales)
  | done(Shop, FewSales)
  | next_month

// A quote holds until its month ends or the meter is sold anything, which both start a new `era`.
type Stage = open(era: Int) | canceled | issued(Receipt) | finished(Receipt)

fn is_unfinished(stage: Stage) -> Bool { stage is :open(_) | :issued(_) }

test "any order of commands agrees with a plain list of each vendor's sales" (
  actions: List<Action>,
) {
  var state = with_home(), now = Moment.epoch(), sales = [List<Stage>(), List<Stage>()]
  var era = 0, confirmations = 0, is_allowance_due = true
  state.carry_out(:arrears(home, 10_000, 10), now)

  for step, action in actions {
    match action {
      :next_month => {
        now += 24h * 31
        state.trust(now)
        era += 1
        is_allowance_due = true
      }
      :quote(shop) => {
        if sales[Int(shop)].any(is_unfinished) {
          expect state.quote(shop.name, home, 10, now) fails :unfinished
        } else {
          sales[Int(shop)].push(:open(era))
          expect state.quote(shop.name, home, 10, now).number == sales[Int(shop)].size
        }
      }
      :confirm(shop, number) => {
        fresh: Voucher = step.zero_pad(20)
        match sales[Int(shop)].get(number - 1) {
          none => expect state.confirm(shop.name, number, now, fresh) fails :no_sale
          some(:canceled) => expect state.confirm(shop.name, number, now, fresh) fails :canceled
          some(:issued(first)) | some(:finished(first)) =>
            expect state.confirm(shop.name, number, now, fresh) == first
          some(:open(quoted_in)) if quoted_in != era =>
            expect state.confirm(shop.name, number, now, fresh) fails :stale
          some(:open(_)) => {
            receipt = state.confirm(shop.name, number, now, fresh)
            expect receipt.voucher == fresh and (receipt.quote.bill.free == 50) == is_allowance_due
            expect receipt.quote.bill.had_allowance == not is_allowance_due
            sales[Int(shop)][number - 1] = :issued(receipt)
            era += 1
            confirmations += 1
            is_allowance_due = false
          }
        }
      }
      :cancel(shop, number) => match sales[Int(shop)].get(number - 1) {
        none => expect state.cancel(shop.name, number) fails :no_sale
        some(:issued(_)) | some(:finished(_)) =>
          expect state.cancel(shop.name, number) fails :confirmed
        some(:open(_)) | some(:canceled) => {
          state.cancel(shop.name, number)
          sales[Int(shop)][number - 1] = :canceled
        }
      }
      :done(shop, number) => match sales[Int(shop)].get(number - 1) {
        none => expect state.finish(shop.name, number) fails :no_sale
        some(:canceled) => expect state.finish(shop.name, number) fails :canceled
        some(:open(_)) => expect state.finish(shop.name, number) fails :unconfirmed
        some(:issued(receipt)) | some(:finished(receipt)) => {
          state.finish(shop.name, number)
          sales[Int(shop)][number - 1] = :finished(receipt)
        }
      }
    }

    expect state.meter(home).arrears.units == 1_000_000 - 100 * confirmations
    for shop in Shop.all {
      expected = sales[Int(shop)].find_where(is_unfinished).map(at => at + 1)
      expect state.unfinished_sale(shop.name).map(it => Int(it.number())) == expected
    }
  }
}

// ## A model of replacing meters, which moves each account to its new number

type FewMeters = Int where 0 <= it <= 4

type Term = allowance | daily_charge | arrears
data Terms { allowance: Allowance, charge: DailyCharge, debt: Debt, share: Percent }

type Job =
  | register(FewMeters)
  | replace(FewMeters, FewMeters)
  | unreplace(FewMeters, FewMeters)
  | unreplace_standing(which: u8)
  | set_terms(FewMeters, Terms)
  | clear_terms(FewMeters, but: Term?)
  | sell(FewMeters, Payment)
  | leave_quote_open(FewMeters, Payment)
  | confirm_open_quote
  | wait(FewDays)

const flat_tariff = Tariff { steps: [], top_price: 2 }

type Street {
  live: Map<MeterNumber, Meter> = Map(),
  replaced_by: Map<MeterNumber, MeterNumber> = Map(),
  sold: Set<MeterNumber> = Set(),
}

fn numbered(i: FewMeters) -> MeterNumber { i.zero_pad(11) }

fn Street.refusal_for(self, number: MeterNumber) -> Refusal? {
  if @replaced_by.has(number) { return :replaced }
  if @live.has(number) { none } else { :unregistered }
}

fn Street.refusal_for_new(self, number: MeterNumber) -> Refusal? {
  if @refusal_for(number) == Refusal.unregistered { none } else { :registered }
}

// Whether REGISTER added the number, and nobody would lose or gain anything if it were unused.
fn Street.is_spare(self, number: MeterNumber) -> Bool {
  meter = @live.get(number) else return false
  not @replaced_by.values().has(number)
    and not @sold.has(number)
    and (meter.allowance, meter.daily_charge, meter.charges_owed, meter.arrears) == (0, 0, 0, 0)
}

fn Street.move_account(edit self, from: MeterNumber, to: MeterNumber) {
  meter = @live.swap_remove(from) else panic("it's live")
  @live[to] = meter
}

fn Street.replace(edit self, broken: MeterNumber, new: MeterNumber) -> Refusal? {
  if @replaced_by.get(broken) == new { return none }
  if @refusal_for(broken) is some(refusal) { return refusal }
  if new == broken or (@refusal_for_new(new) is not none and not @is_spare(new)) {
    return :registered
  }

  @move_account(broken, new)
  @replaced_by[broken] = new
  none
}

fn Street.unreplace(edit self, broken: MeterNumber, new: MeterNumber) -> Refusal? {
  if @replaced_by.get(broken) != new { return :no_replacement }
  if @replaced_by.has(new) { return :replaced }
  if @sold.has(new) { return :sold }
  @move_account(new, broken)
  _ = @replaced_by.swap_remove(broken)
  none
}

fn Street.confirm(edit self, quote: Quote, today: time.Date) -> Refusal? {
  if @refusal_for(quote.meter) is some(refusal) { return refusal }
  var meter = @live.get(quote.meter) else panic("it's live")
  if meter.pay(flat_tariff, today, quote.bill.paid) != quote.bill { return :stale }
  @live[quote.meter] = meter
  @sold.add(quote.meter)
  none
}

fn refusal_of(command: fn() fails Refusal) -> Refusal? {
  command() catch refusal { return refusal }
  none
}

// The supplier sends a line.
fn State.refusal_for(edit self, line: Str, now: Moment) -> Refusal? {
  refusal_of(() => {
    :supplier(command) = protocol.parse(line, :supplier) else panic("it's about a meter")
    @carry_out(command, now)
  })
}

fn set_terms(
  edit state: State,
  edit street: Street,
  number: MeterNumber,
  terms: Terms,
  now: Moment,
) {
  for line in [
    "ALLOWANCE {number} {terms.allowance}",
    "DAILY {number} {terms.charge}",
    "ARREARS {number} {terms.debt} {terms.share}",
  ] {
    expect state.refusal_for(line, now) == street.refusal_for(number)
  }

  edit meter = street.live.get(number) else return
  meter.set_allowance(terms.allowance)
  meter.set_daily_charge(local_date(now), terms.charge)
  meter.set_arrears(terms.debt, terms.share)
}

// Confirms any quote that the vendor has open, and ends its sale.
fn end_sale(edit state: State, edit street: Street, vendor: Str, now: Moment) -> Refusal? {
  some(:quoted(quote)) = state.unfinished_sale(vendor) else return none
  refusal = street.confirm(quote, local_date(now))
  expect refusal == refusal_of(() => {
    receipt = state.confirm(vendor, quote.number, now, voucher)
    expect receipt.quote == quote
  })

  expect resolves_sale(edit state, vendor)
  refusal
}

// Ends the vendor's last sale first.
fn begin_sale(
  edit state: State,
  edit street: Street,
  vendor: Str,
  number: MeterNumber,
  rands: Payment,
  now: Moment,
) {
  _ = end_sale(edit state, edit street, vendor, now)
  paid = max(rands, 1)  // Less may be too little to buy anything.
  expect street.refusal_for(number) == refusal_of(() => {
    quote = state.quote(vendor, number, paid, now)
    expect quote.meter == number and quote.bill.paid == paid
  })
}

test "any order of replacements, terms and sales agrees with accounts that are moved by hand" (
  jobs: [Job; 60],
) {
  var state = State { tariff: flat_tariff }, street = Street {}, now = Moment.epoch()

  for job in jobs {
    if job is :wait(days) { now += 24h * days }
    state.trust(now)
    today = local_date(now)

    match job {
      :wait(_) => {}
      :register(i) => {
        refusal = street.refusal_for_new(numbered(i))
        expect state.refusal_for("REGISTER {numbered(i)}", now) == refusal
        if refusal is none { street.live[numbered(i)] = Meter(today) }
      }
      :replace(i, j) => expect state.refusal_for("REPLACE {numbered(i)} {numbered(j)}", now)
        == street.replace(numbered(i), numbered(j))
      :unreplace(i, j) => expect state.refusal_for("UNREPLACE {numbered(i)} {numbered(j)}", now)
        == street.unreplace(numbered(i), numbered(j))
      :unreplace_standing(which) => {
        standing = street.replaced_by.entry_list()
        if standing.is_empty() { continue }
        MapEntry { key: broken, value: new } = standing[Int(which) % standing.size]
        expect state.refusal_for("UNREPLACE {broken} {new}", now) == street.unreplace(broken, new)
      }
      :set_terms(i, terms) => set_terms(edit state, edit street, numbered(i), terms, now)
      :clear_terms(i, but) => {
        terms = Terms {
          allowance: if but == Term.allowance { 0.1 } else { 0 },
          charge: if but == Term.daily_charge { 0.01 } else { 0 },
          debt: if but == Term.arrears { 0.01 } else { 0 },
          share: 25,
        }

        set_terms(edit state, edit street, numbered(i), terms, now)
      }
      :sell(i, rands) => {
        begin_sale(edit state, edit street, "spaza", numbered(i), rands, now)
        expect end_sale(edit state, edit street, "spaza", now) is none
      }
      :leave_quote_open(i, rands) =>
        begin_sale(edit state, edit street, "garage", numbered(i), rands, now)
      :confirm_open_quote => _ = end_sale(edit state, edit street, "garage", now)
    }

    for i in 0..=4 {
      expect refusal_of(() => { _ = state.meter(numbered(i)) }) == street.refusal_for(numbered(i))
    }

    for number, meter in street.live { expect state.meter(number) == meter }
  }
}
