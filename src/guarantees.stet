// The proofs that replacing a meter, undoing that and correcting its charges harm no household, and
// that a vendor can always resolve its sale. The server doesn't run this.
part of state

type Lookup = found(Meter) | refused(Refusal)

fn shown(state: State, number: MeterNumber, now: Moment) -> Lookup {
  Lookup.found(state.current_meter(number, now)) catch refusal { :refused(refusal) }
}

// ## A household carries on under its new number

// At any time, the new number shows just what the old one would have shown, to the cent and the
// day. The old one shows nothing, and every other number shows what it did.
pub fn replacing_keeps_accounts(
  edit state: State,
  broken: MeterNumber,
  fitted: MeterNumber,
  now: Moment,
  other: MeterNumber,
  later: Moment,
) -> Bool fails nothing {
  claim if (old state).is_consistent() { result }

  was = copy state
  state.replace_meter(broken, fitted, now) catch _ { return true }
  if was.replacements.has(broken) {
    return shown(state, other, later) == shown(was, other, later)
  }

  shown(state, fitted, later) == shown(was, broken, later)
    and shown(state, broken, later) == :refused(:replaced)
    and (other == broken
      or other == fitted
      or shown(state, other, later) == shown(was, other, later))
}

// The old number shows just what the new one would have shown, and the new one is unregistered.
// Every other number shows what it did.
pub fn undoing_keeps_accounts(
  edit state: State,
  broken: MeterNumber,
  fitted: MeterNumber,
  other: MeterNumber,
  later: Moment,
) -> Bool fails nothing {
  claim if (old state).is_consistent() { result }

  was = copy state
  state.undo_replacement(broken, fitted) catch _ { return true }
  shown(state, broken, later) == shown(was, fitted, later)
    and not state.has_used(fitted)
    and shown(state, fitted, later) == :refused(:unregistered)
    and (other == broken
      or other == fitted
      or shown(state, other, later) == shown(was, other, later))
}

// A number that REPLACE takes over owed nothing, and no receipt was for it or for its account.
pub fn replacing_drops_nothing(
  edit state: State,
  broken: MeterNumber,
  fitted: MeterNumber,
  now: Moment,
  sale: (Text, SaleNumber),
  later: Moment,
) -> Bool fails nothing {
  claim if (old state).is_consistent() { result }

  was = copy state
  state.replace_meter(broken, fitted, now) catch _ { return true }
  if was.replacements.has(broken) { return true }
  if shown(was, fitted, later) is :found(meter) and (meter.charges_owed > 0 or meter.arrears > 0) {
    return false
  }

  receipt = was.receipts.get(sale) else return true
  receipt.quote.meter != fitted and was.household(receipt.quote.meter) != fitted
}

// ## Correcting charges raises nothing

// After CHARGES, no meter owes more than it would have, on that day or any later one.
pub fn correcting_raises_nothing(
  edit state: State,
  number: MeterNumber,
  owed: Debt,
  now: Moment,
  other: MeterNumber,
  later: Moment,
) -> Bool fails nothing {
  claim if local_date(later) >= local_date(now) { result }

  was = copy state
  state.correct_charges(number, owed, now) catch _ {}
  proof days_are_charged_alike(was.saved_meter(number), local_date(now), local_date(later))
  match (shown(was, other, later), shown(state, other, later)) {
    (:found(before), :found(after)) =>
      after.charges_owed <= before.charges_owed and after.arrears == before.arrears
    (before, after) => before == after
  }
}

// It makes no difference to what's owed later whether the account is brought up to date on the way.
proof fn days_are_charged_alike(saved: Meter?, today: time.Date, later: time.Date) {
  claim if saved is some(meter) and today <= later {
    days_left = max(time.days_between(max(meter.day, today), later), 0)
    meter.cents_charged_by(later)
      == meter.cents_charged_by(today) + days_left * meter.daily_charge.units
  }
}

// ## A vendor is never stuck

// A quote can be confirmed at once, for a new receipt with the same items, and then finished.
pub fn completes_sale(
  edit state: State,
  vendor: Str,
  meter: MeterNumber,
  paid: Payment,
  now: Moment,
  voucher: Voucher,
) -> Bool {
  claim if (old state).is_consistent() { succeeds and result }

  quote = state.quote(vendor, meter, paid, now) catch _ { return true }
  receipt = state.confirm(vendor, quote.number, now, voucher)
  state.finish(vendor, quote.number)
  receipt.quote == quote and receipt.issued == now and state.unfinished_sale(vendor) is none
}

// Whatever has happened since, an unfinished sale can be ended by CANCEL or DONE.
pub fn resolves_sale(edit state: State, vendor: Str) -> Bool {
  claim if (old state).is_consistent() { succeeds and result }

  match state.unfinished_sale(vendor) {
    some(:quoted(quote)) => state.cancel(vendor, quote.number)
    some(:confirmed(receipt)) => state.finish(vendor, receipt.quote.number)
    none => {}
  }

  state.unfinished_sale(vendor) is none
}
