// The rules that every save keeps, whichever command makes it. Each is proved, and is also checked
// before the save. They look only at the rows that changed.
part of state

// ## Households' accounts

inline fn keep_meter_rules(before: State, after: State, edit tx: saved_state.Tx) {
  // REPLACE drops a spare meter's own account, since its number then leads to the household's. That
  // loses nothing, because a spare meter has had no sale and owes nothing.
  only_spares_are_dropped = after.meters_by_household.all_changes(
    before.meters_by_household,
    (household, _, now) => now is not none or is_spare_fitted(before, after, tx.now, household),
  )

  kept_accounts = tx.keeps_rule(
    "only a spare meter's account is dropped, as it's fitted",
    only_spares_are_dropped,
  )
  proved require kept_accounts

  months_go_forward = after.meters_by_household.all_changes(
    before.meters_by_household,
    (_, was, now) => match (was, now) {
      (some(earlier), some(later)) => later.remembers(earlier)
      else => true
    },
  )

  kept_months = tx.keeps_rule("a meter never forgets what it has had", months_go_forward)
  proved require kept_months

  dates_are_trusted = after.meters_by_household.all_changes(
    before.meters_by_household,
    (_, was, now) => {
      now is none or (now is some(later) and is_moved_by_trusted_clock(before, tx.now, was, later))
    },
  )

  kept_dates = tx.keeps_rule("only a trusted clock moves an account", dates_are_trusted)
  proved require kept_dates
}

fn is_spare_fitted(before: State, after: State, now: Moment, number: MeterNumber) -> Bool {
  before.is_spare(number) and after.households.has(number) and before.trusts_clock(now)
}

// An account either stands still in time, or is brought up to the date of a trusted clock.
fn is_moved_by_trusted_clock(before: State, now: Moment, was: Meter?, meter: Meter) -> Bool {
  today = local_date(now)
  (was is some(earlier) and meter.stands_still(earlier))
    or (before.trusts_clock(now) and meter.day == max(was?.day else today, today))
}

// ## Sales and receipts

inline fn keep_sale_rules(before: State, after: State, edit tx: saved_state.Tx) {
  receipts_are_fixed = after.receipts.all_old_rows(before.receipts, _ => false)
  kept_receipts = tx.keeps_rule("a receipt is never changed or removed", receipts_are_fixed)
  proved require kept_receipts

  receipts_are_earned = after.receipts.all_changes(before.receipts, (key, _, now) => {
    now is none or (now is some(receipt) and is_earned(before, after, key.0, receipt))
  })

  kept_earned =
    tx.keeps_rule("a receipt was quoted, and is counted on its meter", receipts_are_earned)
  proved require kept_earned

  sales_are_in_order = after.tills.all_changes(before.tills, (_, was, now) => {
    now is some(till) and till.follows(was else Till {})
  })

  kept_order = tx.keeps_rule("a sale ends before the next begins", sales_are_in_order)
  proved require kept_order

  numbers_are_live = after.receipts.all_changes(before.receipts, (_, _, now) => {
    now is none or (now is some(receipt) and not after.replacements.has(receipt.quote.meter))
  })

  kept_live = tx.keeps_rule("no receipt is issued for a replaced meter", numbers_are_live)
  proved require kept_live
}

fn is_earned(before: State, after: State, vendor: Str, receipt: Receipt) -> Bool {
  quote = receipt.quote
  household = before.household(quote.meter)
  was = before.meters_by_household.get(household) else return false
  now = after.meters_by_household.get(household) else return false
  before.unfinished_sale(vendor) == :quoted(quote)
    and after.unfinished_sale(vendor) == :confirmed(receipt)
    and now.counts(was, quote.bill)
}

// ## Meters' numbers

inline fn keep_number_rules(before: State, after: State, edit tx: saved_state.Tx) {
  replacements_stand = after.replacements.all_changes(before.replacements, (broken, was, now) => {
    was is none
      or (was is some(fitted) and now is none and hands_back(before, after, broken, fitted))
  })

  kept_replacements =
    tx.keeps_rule("a replacement changes only by being undone before any sale", replacements_stand)
  proved require kept_replacements

  households_stand = after.households.all_changes(before.households, (fitted, was, now) => {
    if now is none { is_taken_out(before, after, fitted) } else { was is none }
  })

  kept_households =
    tx.keeps_rule("a fitted meter keeps its household until that's undone", households_stand)
  proved require kept_households

  fitted_have_no_account = after.households.all_changes(before.households, (fitted, _, now) => {
    now is none or not after.meters_by_household.has(fitted)
  })
    and after.meters_by_household.all_changes(before.meters_by_household, (household, was, _) => {
      was is not none or not after.households.has(household)
    })

  kept_fitted = tx.keeps_rule("a fitted meter has no account of its own", fitted_have_no_account)
  proved require kept_fitted

  accounts_are_handed_over = after.replacements.all_changes(
    before.replacements,
    (broken, _, now) => {
      now is none or (now is some(fitted) and hands_over(before, after, tx.now, broken, fitted))
    },
  )

  kept_handed_over =
    tx.keeps_rule("a new meter gets the old one's account as it was", accounts_are_handed_over)
  proved require kept_handed_over

  sales_are_remembered = after.receipts.all_changes(before.receipts, (_, _, now) => {
    now is none or (now is some(receipt) and after.remembers_sale_to(receipt.quote.meter))
  })
    and after.unsold.all_changes(before.unsold, (number, _, now) => {
      now is none or not before.has_used(number)
    })

  kept_sold = tx.keeps_rule("a number is unsold only until its first sale", sales_are_remembered)
  proved require kept_sold
}

// An unused or spare number takes over the account, which the same save leaves alone.
fn hands_over(
  before: State,
  after: State,
  now: Moment,
  broken: MeterNumber,
  fitted: MeterNumber,
) -> Bool {
  household = before.household(broken)
  meter = before.meters_by_household.get(household) else return false
  before.trusts_clock(now)
    and (not before.has_used(fitted) or before.is_spare(fitted))
    and after.households.get(fitted) == household
    and after.meters_by_household.get(household) == meter
}

// A new number that had no sale gives the account back, and the same save leaves that alone.
fn hands_back(before: State, after: State, broken: MeterNumber, fitted: MeterNumber) -> Bool {
  household = before.household(broken)
  before.unsold.has(fitted)
    and not before.replacements.has(fitted)
    and not after.households.has(fitted)
    and after.meters_by_household.get(household) == before.meters_by_household.get(household)
}

// Whether the save undoes the replacement that fitted this number.
fn is_taken_out(before: State, after: State, number: MeterNumber) -> Bool {
  not after.replacements.all_old_rows(before.replacements, fitted => fitted != number)
}

fn State.remembers_sale_to(self, number: MeterNumber) -> Bool {
  not @unsold.has(number) and not @unsold.has(@household(number))
}

// ## Vendors' accounts

inline fn keep_vendor_rules(before: State, after: State, edit tx: saved_state.Tx) {
  sales_are_counted = after.receipts.all_changes(
    before.receipts,
    (key, _, _) => counts_takings(before, after, key.0),
  )
    and after.vendor_accounts.all_changes(before.vendor_accounts, (vendor, _, now) => {
      now is not none and counts_takings(before, after, vendor)
    })

  kept_takings = tx.keeps_rule("each sale is counted once for its vendor", sales_are_counted)
  proved require kept_takings

  limits_are_kept = after.vendor_accounts.all_changes(before.vendor_accounts, (vendor, _, now) => {
    now is none or (now is some(account) and keeps_limit(before.vendor_account(vendor), account))
  })

  kept_limits = tx.keeps_rule("no takings leave a vendor over its limit", limits_are_kept)
  proved require kept_limits

  deposits_are_fixed = after.deposits.all_changes(before.deposits, (_, was, now) => {
    was is none or (was is some(deposit) and now == Deposit { ..deposit, is_void: true })
  })

  kept_deposits = tx.keeps_rule("a deposit changes only by being voided", deposits_are_fixed)
  proved require kept_deposits

  deposits_add_up = after.deposits.totals_match(
    before.deposits,
    key: deposit => deposit.vendor,
    amount: deposit => deposit.standing().units,
    totals: after.vendor_accounts,
    totals_before: before.vendor_accounts,
    total: account => account.deposited.units,
  )

  kept_deposited = tx.keeps_rule("each deposit that stands is counted once", deposits_add_up)
  proved require kept_deposited

  cashups_are_fixed = after.cashups.all_old_rows(before.cashups, _ => false)
  kept_cashups = tx.keeps_rule("a cash-up is never changed or removed", cashups_are_fixed)
  proved require kept_cashups

  shifts_are_whole = after.vendor_accounts.all_changes(
    before.vendor_accounts,
    (vendor, _, _) => keeps_shift(before, after, vendor),
  )
    and after.receipts.all_changes(
      before.receipts,
      (key, _, _) => keeps_shift(before, after, key.0),
    )
    and after.cashups.all_changes(before.cashups, (key, _, _) => {
      before.vendor_account(key.0).cashups < key.1 <= after.vendor_account(key.0).cashups
    })

  kept_shifts = tx.keeps_rule("each sale is in just one shift", shifts_are_whole)
  proved require kept_shifts
}

// The receipt that a change issued to this vendor, if it issued one.
fn new_receipt(before: State, after: State, vendor: Str) -> Receipt? {
  some(:confirmed(receipt)) = after.unfinished_sale(vendor) else return none
  key = (vendor, receipt.quote.number)
  if before.receipts.has(key) { none } else { after.receipts.get(key) }
}

// What a vendor has taken goes up by its new receipt's takings, and by nothing else.
fn counts_takings(before: State, after: State, vendor: Str) -> Bool {
  takings = new_receipt(before, after, vendor)?.quote.bill.takings() else 0
  after.vendor_account(vendor).taken - before.vendor_account(vendor).taken == takings
}

// LIMIT and VOID may leave a vendor over its limit, but new takings never do.
fn keeps_limit(was: VendorAccount, now: VendorAccount) -> Bool {
  limit = now.limit else return true
  now.taken == was.taken or now.taken - now.deposited <= limit
}

// A new sale joins the open shift, which otherwise changes only by becoming the next cash-up.
fn keeps_shift(before: State, after: State, vendor: Str) -> Bool {
  was = before.vendor_account(vendor)
  now = after.vendor_account(vendor)
  if new_receipt(before, after, vendor) is some(receipt) {
    now.cashups == was.cashups and now.shift == was.shift.with_sale(receipt)
  } else if now.cashups == was.cashups + 1 {
    after.cashups.get((vendor, now.cashups)) == was.shift and now.shift == Shift {}
  } else {
    now.cashups == was.cashups and now.shift == was.shift
  }
}
