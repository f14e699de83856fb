import ./protocol
import ./samples { FewDays, home, Shop }

const voucher: Voucher = "01234567890123456789"

// The supplier sends TODAY.
fn State.trust(edit self, now: Moment) { @set_today(local_date(now), now) }

// A State with one price, in which `home` has an allowance.
fn with_home() -> State {
  var state = State {}
  state.trust(Moment.epoch())
  state.set_tariff(Tariff { steps: [], top_price: 2 })
  state.register(home, Moment.epoch())
  state.set_allowance(home, 50)
  state
}

// A State in which spaza has sold `home` its allowance.
fn after_one_sale() -> State {
  var state = with_home()
  _ = state.quote("spaza", home, 10, Moment.epoch())
  _ = state.confirm("spaza", 1, Moment.epoch(), voucher)
  state
}

test "a new sale moves the trusted date forward, and only TODAY moves it back" {
  var state = with_home()
  later = Moment.epoch() + 24h * 5
  state.set_daily_charge(home, 1, later)
  _ = state.quote("spaza", home, 10, later)
  expect state.trusted_date == local_date(Moment.epoch())

  _ = state.confirm("spaza", 1, later, voucher)
  _ = state.confirm("spaza", 1, later + 24h, voucher)
  _ = state.quote("garage", home, 10, later - 24h)
  _ = state.confirm("garage", 1, later - 24h, voucher)
  expect state.trusted_date == local_date(later)

  state.trust(Moment.epoch())
  expect state.trusted_date == local_date(Moment.epoch())
}

test "a receipt is repeated at any time at all" (now: Moment) {
  var state = after_one_sale()
  expect state.confirm("spaza", 1, now, voucher).issued == Moment.epoch()
}

// ## A model of the dialogue

type FewSales = Int where 1 <= it <= 3

type Action =
  | quote(Shop)
  | confirm(Shop, FewSales)
  | cancel(Shop, FewSales)
  | done(Shop, FewSales)
  | next_month

// A quote holds until its month ends or the meter is sold anything, which both start a new `era`.
type Stage = open(era: Int) | canceled | issued(Receipt) | finished(Receipt)

fn is_unfinished(stage: Stage) -> Bool { stage is :open(_) | :issued(_) }

test "any order of commands agrees with a plain list of each vendor's sales" (
  actions: List<Action>,
) {
  var state = with_home(), now = Moment.epoch(), sales = [List<Stage>(), List<Stage>()]
  var era = 0, confirmations = 0, is_allowance_due = true
  state.set_arrears(home, 10_000, 10)

  for step, action in actions {
    match action {
      :next_month => {
        now += 24h * 31
        state.trust(now)
        era += 1
        is_allowance_due = true
      }
      :quote(shop) => {
        if sales[Int(shop)].any(is_unfinished) {
          expect state.quote(shop.name, home, 10, now) fails :unfinished
        } else {
          sales[Int(shop)].push(:open(era))
          expect state.quote(shop.name, home, 10, now).number == sales[Int(shop)].size
        }
      }
      :confirm(shop, number) => {
        fresh: Voucher = step.zero_pad(20)
        match sales[Int(shop)].get(number - 1) {
          none => expect state.confirm(shop.name, number, now, fresh) fails :no_sale
          some(:canceled) => expect state.confirm(shop.name, number, now, fresh) fails :canceled
          some(:issued(first)) | some(:finished(first)) =>
            expect state.confirm(shop.name, number, now, fresh) == first
          some(:open(quoted_in)) if quoted_in != era =>
            expect state.confirm(shop.name, number, now, fresh) fails :stale
          some(:open(_)) => {
            receipt = state.confirm(shop.name, number, now, fresh)
            expect receipt.voucher == fresh and (receipt.quote.bill.free == 50) == is_allowance_due
            expect receipt.quote.bill.had_allowance == not is_allowance_due
            sales[Int(shop)][number - 1] = :issued(receipt)
            era += 1
            confirmations += 1
            is_allowance_due = false
          }
        }
      }
      :cancel(shop, number) => match sales[Int(shop)].get(number - 1) {
        none => expect state.cancel(shop.name, number) fails :no_sale
        some(:issued(_)) | some(:finished(_)) =>
          expect state.cancel(shop.name, number) fails :confirmed
        some(:open(_)) | some(:canceled) => {
          state.cancel(shop.name, number)
          sales[Int(shop)][number - 1] = :canceled
        }
      }
      :done(shop, number) => match sales[Int(shop)].get(number - 1) {
        none => expect state.finish(shop.name, number) fails :no_sale
        some(:canceled) => expect state.finish(shop.name, number) fails :canceled
        some(:open(_)) => expect state.finish(shop.name, number) fails :unconfirmed
        some(:issued(receipt)) | some(:finished(receipt)) => {
          state.finish(shop.name, number)
          sales[Int(shop)][number - 1] = :finished(receipt)
        }
      }
    }

    expect state.meter(home).arrears.units == 1_000_000 - 100 * confirmations
    for shop in Shop.all {
      expected = sales[Int(shop)].find_where(is_unfinished).map(at => at + 1)
      expect state.unfinished_sale(shop.name).map(it => Int(it.number())) == expected
    }
  }
}

// ## A model of replacing meters, which moves each account to its new number

type FewMeters = Int where 0 <= it <= 4

type Term = allowance | daily_charge | arrears
data Terms { allowance: Allowance, charge: DailyCharge, debt: Debt, share: Percent }

type Job =
  | register(FewMeters)
  | replace(FewMeters, FewMeters)
  | unreplace(FewMeters, FewMeters)
  | unreplace_standing(which: u8)
  | set_terms(FewMeters, Terms)
  | clear_terms(FewMeters, but: Term?)
  | sell(FewMeters, Payment)
  | leave_quote_open(FewMeters, Payment)
  | confirm_open_quote
  | wait(FewDays)

const flat_tariff = Tariff { steps: [], top_price: 2 }

type Street {
  live: Map<MeterNumber, Meter> = Map(),
  replaced_by: Map<MeterNumber, MeterNumber> = Map(),
  sold: Set<MeterNumber> = Set(),
}

fn numbered(i: FewMeters) -> MeterNumber { i.zero_pad(11) }

// How a command that names the number is refused, unless it's in service.
fn Street.lookup_refusal(self, number: MeterNumber) -> Refusal? {
  if @replaced_by.has(number) { return :replaced }
  if @live.has(number) { none } else { :unregistered }
}

fn Street.new_number_refusal(self, number: MeterNumber) -> Refusal? {
  if @lookup_refusal(number) == Refusal.unregistered { none } else { :registered }
}

// Whether REGISTER added the number, and nobody would lose or gain anything if it were unused.
fn Street.is_spare(self, number: MeterNumber) -> Bool {
  meter = @live.get(number) else return false
  not @replaced_by.values().has(number)
    and not @sold.has(number)
    and (meter.allowance, meter.daily_charge, meter.charges_owed, meter.arrears) == (0, 0, 0, 0)
}

fn Street.move_account(edit self, from: MeterNumber, to: MeterNumber) {
  meter = @live.swap_remove(from) else panic("it's live")
  @live[to] = meter
}

fn Street.replace(edit self, broken: MeterNumber, new: MeterNumber) -> Refusal? {
  if @replaced_by.get(broken) == new { return none }
  if @lookup_refusal(broken) is some(refusal) { return refusal }
  if new == broken or (@new_number_refusal(new) is not none and not @is_spare(new)) {
    return :registered
  }

  @move_account(broken, new)
  @replaced_by[broken] = new
  none
}

fn Street.unreplace(edit self, broken: MeterNumber, new: MeterNumber) -> Refusal? {
  if @replaced_by.get(broken) != new { return :no_replacement }
  if @replaced_by.has(new) { return :replaced }
  if @sold.has(new) { return :sold }
  @move_account(new, broken)
  _ = @replaced_by.swap_remove(broken)
  none
}

fn Street.confirm(edit self, quote: Quote, today: time.Date) -> Refusal? {
  if @lookup_refusal(quote.meter) is some(refusal) { return refusal }
  var meter = @live.get(quote.meter) else panic("it's live")
  if meter.pay(flat_tariff, today, quote.bill.paid) != quote.bill { return :stale }
  @live[quote.meter] = meter
  @sold.add(quote.meter)
  none
}

fn refusal_of(command: fn() fails Refusal) -> Refusal? {
  command() catch refusal { return refusal }
  none
}

// Carries out a line from the supplier, and returns its refusal if it had one.
fn State.send_line(edit self, line: Str, now: Moment) -> Refusal? {
  refusal_of(() => {
    :setup(command) = protocol.parse(line, :supplier) else panic("it's about a meter")
    @carry_out(command, now)
  })
}

fn set_terms(
  edit state: State,
  edit street: Street,
  number: MeterNumber,
  terms: Terms,
  now: Moment,
) {
  for line in [
    "ALLOWANCE {number} {terms.allowance}",
    "DAILY {number} {terms.charge}",
    "ARREARS {number} {terms.debt} {terms.share}",
  ] {
    expect state.send_line(line, now) == street.lookup_refusal(number)
  }

  edit meter = street.live.get(number) else return
  meter.set_allowance(terms.allowance)
  meter.set_daily_charge(local_date(now), terms.charge)
  meter.set_arrears(terms.debt, terms.share)
}

// Confirms any quote that the vendor has open, and ends its sale.
fn end_sale(edit state: State, edit street: Street, vendor: Str, now: Moment) -> Refusal? {
  some(:quoted(quote)) = state.unfinished_sale(vendor) else return none
  refusal = street.confirm(quote, local_date(now))
  expect refusal == refusal_of(() => {
    receipt = state.confirm(vendor, quote.number, now, voucher)
    expect receipt.quote == quote
  })

  expect resolves_sale(edit state, vendor)
  refusal
}

// Ends the vendor's last sale first.
fn begin_sale(
  edit state: State,
  edit street: Street,
  vendor: Str,
  number: MeterNumber,
  rands: Payment,
  now: Moment,
) {
  _ = end_sale(edit state, edit street, vendor, now)
  paid = max(rands, 1)  // Less may be too little to buy anything.
  expect street.lookup_refusal(number) == refusal_of(() => {
    quote = state.quote(vendor, number, paid, now)
    expect quote.meter == number and quote.bill.paid == paid
  })
}

test "any order of replacements, terms and sales agrees with accounts that are moved by hand" (
  jobs: [Job; 60],
) {
  var state = State { tariff: flat_tariff }, street = Street {}, now = Moment.epoch()

  for job in jobs {
    if job is :wait(days) { now += 24h * days }
    state.trust(now)
    today = local_date(now)

    match job {
      :wait(_) => {}
      :register(i) => {
        refusal = street.new_number_refusal(numbered(i))
        expect state.send_line("REGISTER {numbered(i)}", now) == refusal
        if refusal is none { street.live[numbered(i)] = Meter(today) }
      }
      :replace(i, j) => expect state.send_line("REPLACE {numbered(i)} {numbered(j)}", now)
        == street.replace(numbered(i), numbered(j))
      :unreplace(i, j) => expect state.send_line("UNREPLACE {numbered(i)} {numbered(j)}", now)
        == street.unreplace(numbered(i), numbered(j))
      :unreplace_standing(which) => {
        standing = street.replaced_by.entry_list()
        if standing.is_empty() { continue }
        MapEntry { key: broken, value: new } = standing[Int(which) % standing.size]
        expect state.send_line("UNREPLACE {broken} {new}", now) == street.unreplace(broken, new)
      }
      :set_terms(i, terms) => set_terms(edit state, edit street, numbered(i), terms, now)
      :clear_terms(i, but) => {
        terms = Terms {
          allowance: if but == Term.allowance { 0.1 } else { 0 },
          charge: if but == Term.daily_charge { 0.01 } else { 0 },
          debt: if but == Term.arrears { 0.01 } else { 0 },
          share: 25,
        }

        set_terms(edit state, edit street, numbered(i), terms, now)
      }
      :sell(i, rands) => {
        begin_sale(edit state, edit street, "spaza", numbered(i), rands, now)
        expect end_sale(edit state, edit street, "spaza", now) is none
      }
      :leave_quote_open(i, rands) =>
        begin_sale(edit state, edit street, "garage", numbered(i), rands, now)
      :confirm_open_quote => _ = end_sale(edit state, edit street, "garage", now)
    }

    for i in 0..=4 {
      expect refusal_of(() => { _ = state.meter(numbered(i)) })
        == street.lookup_refusal(numbered(i))
    }

    for number, meter in street.live { expect state.meter(number) == meter }
  }
}
