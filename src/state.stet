// The saved data, and the changes that can be made to it.
part history, households, ledger, privacy, replacements, selling, supplier, trusted_date

import time
import server/saved_state
import server/store
import ./amounts { Allowance, CreditLimit, DailyCharge, Debt, DepositAmount, Payment, Percent }
import ./meter { Bill, local_date, Meter, MeterNumber }
import ./refusal { Refusal }
import ./sale { Quote, Receipt, Sale, SaleNumber, Till, Voucher }
import ./shift { CashupNumber, Shift }
import ./tariff { Tariff }
import ./vendor_account { Deposit, Reference, VendorAccount }

pub type State {
  tariff: Tariff? = none,
  // A fitted meter has no row of its own here. `State.household` gives the key for any number.
  meters_by_household: store.Table<Household, Meter> = store.Table(),
  tills: store.Table<Text, Till> = store.Table(),  // by vendor
  receipts: store.Table<(Text, SaleNumber), Receipt, store.OnDisk, ReceiptIndexes> = store.Table(),
  trusted_date: time.Date? = none,  // the supplier's last TODAY, or the day of a later sale
  // A row keeps a former vendor listed, so none is added until there's something in it.
  vendor_accounts: store.Table<Text, VendorAccount> = store.Table(),
  deposits: store.Table<Reference, Deposit, store.OnDisk> = store.Table(),
  cashups: store.Table<(Text, CashupNumber), Shift, store.OnDisk> = store.Table(),
  // For each meter that has been replaced, the one that was fitted in its place.
  replacements: store.Table<MeterNumber, MeterNumber> = store.Table(),
  // For each meter that was fitted, its household.
  households: store.Table<MeterNumber, Household> = store.Table(),
  // The numbers that have had no sale. One that an earlier version brought into use is never here.
  // A sale also counts for its household's number, since that holds the account.
  unsold: store.Table<MeterNumber, ()> = store.Table(),
}

// These tables were first saved under other names.
pub State is store.Tables {
  meters_by_household as "meters"
  vendor_accounts as "accounts"
}

data ReceiptIndexes { allowance: store.Index<(MeterNumber, time.Date)> }

// The store refuses to save a second receipt with free units for the same meter and month.
ReceiptIndexes is store.Indexes<(Text, SaleNumber), Receipt> {
  fn add_keys(edit self, _key: (Text, SaleNumber), receipt: Receipt) {
    bill = receipt.quote.bill
    if bill.free > 0 {
      @allowance.add_unique((receipt.quote.meter, bill.month.first_day()))
    }
  }
}

pub const database = saved_state.Database<State>.new()

pub State is saved_state.Stored {
  // This runs after every change, and nothing is saved if a rule is broken.
  fn rules(before: State, after: State, edit tx: saved_state.Tx) {
    receipts_are_fixed = after.receipts.all_old_rows(before.receipts, _ => false)
    kept_receipts = tx.keeps_rule("a receipt is never changed or removed", receipts_are_fixed)
    proved require kept_receipts

    months_go_forward = after.meters_by_household.all_changes(
      before.meters_by_household,
      (number, was, now) => {
        match (was, now) {
          (none, _) => true
          (some(earlier), some(later)) => later.remembers(earlier)
          (some(_), none) => before.is_spare(number) and after.households.has(number)
        }
      },
    )

    kept_months = tx.keeps_rule("a meter never forgets what it has had", months_go_forward)
    proved require kept_months

    receipts_are_earned = after.receipts.all_changes(before.receipts, (key, _, now) => {
      now is none or (now is some(receipt) and is_earned(before, after, key.0, receipt))
    })

    kept_earned =
      tx.keeps_rule("a receipt was quoted, and is counted on its meter", receipts_are_earned)
    proved require kept_earned

    sales_are_in_order = after.tills.all_changes(before.tills, (_, was, now) => {
      now is some(till) and till.follows(was else Till {})
    })

    kept_order = tx.keeps_rule("a sale ends before the next begins", sales_are_in_order)
    proved require kept_order

    dates_are_trusted = after.meters_by_household.all_changes(
      before.meters_by_household,
      (_, was, now) => {
        match now {
          some(later) => is_moved_by_trusted_clock(before, tx.now, was, later)
          none => before.trusts_clock(tx.now)
        }
      },
    )

    kept_dates = tx.keeps_rule("only a trusted clock moves an account", dates_are_trusted)
    proved require kept_dates

    numbers_are_live = after.receipts.all_changes(before.receipts, (_, _, now) => {
      now is none or (now is some(receipt) and not after.replacements.has(receipt.quote.meter))
    })

    kept_live = tx.keeps_rule("no receipt is issued for a replaced meter", numbers_are_live)
    proved require kept_live

    numbers_are_spent = after.replacements.all_changes(before.replacements, (broken, was, now) => {
      was is none
        or (was is some(fitted) and now is none and hands_back(before, after, broken, fitted))
    })
      and after.households.all_changes(before.households, (number, was, now) => {
        if now is none {
          is_taken_out(before, after, number)
        } else {
          was is none and not after.meters_by_household.has(number)
        }
      })
      and after.meters_by_household.all_changes(before.meters_by_household, (number, was, _) => {
        was is not none or not after.households.has(number)
      })

    kept_numbers =
      tx.keeps_rule("only an unsold number in service is used again", numbers_are_spent)
    proved require kept_numbers

    accounts_are_handed_over = after.replacements.all_changes(
      before.replacements,
      (broken, _, now) => {
        now is none or (now is some(fitted) and hands_over(before, after, tx.now, broken, fitted))
      },
    )

    kept_handed_over =
      tx.keeps_rule("a new meter gets the old one's account as it was", accounts_are_handed_over)
    proved require kept_handed_over

    sales_are_counted = after.receipts.all_changes(
      before.receipts,
      (key, _, _) => counts_takings(before, after, key.0),
    )
      and after.vendor_accounts.all_changes(before.vendor_accounts, (vendor, _, now) => {
        now is not none and counts_takings(before, after, vendor)
      })

    kept_takings = tx.keeps_rule("each sale is counted once for its vendor", sales_are_counted)
    proved require kept_takings

    limits_are_kept = after.vendor_accounts.all_changes(
      before.vendor_accounts,
      (vendor, _, now) => {
        now is none
          or (now is some(account) and keeps_limit(before.vendor_account(vendor), account))
      },
    )

    kept_limits = tx.keeps_rule("no takings leave a vendor over its limit", limits_are_kept)
    proved require kept_limits

    deposits_are_fixed = after.deposits.all_changes(before.deposits, (_, was, now) => {
      was is none or (was is some(deposit) and now == Deposit { ..deposit, is_void: true })
    })

    kept_deposits = tx.keeps_rule("a deposit changes only by being voided", deposits_are_fixed)
    proved require kept_deposits

    deposits_add_up = after.deposits.totals_match(
      before.deposits,
      key: deposit => deposit.vendor,
      amount: deposit => deposit.standing().units,
      totals: after.vendor_accounts,
      totals_before: before.vendor_accounts,
      total: account => account.deposited.units,
    )

    kept_deposited = tx.keeps_rule("each deposit that stands is counted once", deposits_add_up)
    proved require kept_deposited

    cashups_are_fixed = after.cashups.all_old_rows(before.cashups, _ => false)
    kept_cashups = tx.keeps_rule("a cash-up is never changed or removed", cashups_are_fixed)
    proved require kept_cashups

    shifts_are_whole = after.vendor_accounts.all_changes(
      before.vendor_accounts,
      (vendor, _, _) => keeps_shift(before, after, vendor),
    )
      and after.receipts.all_changes(
        before.receipts,
        (key, _, _) => keeps_shift(before, after, key.0),
      )
      and after.cashups.all_changes(before.cashups, (key, _, _) => {
        before.vendor_account(key.0).cashups < key.1 <= after.vendor_account(key.0).cashups
      })

    kept_shifts = tx.keeps_rule("each sale is in just one shift", shifts_are_whole)
    proved require kept_shifts

    sales_are_remembered = after.receipts.all_changes(before.receipts, (_, _, now) => {
      now is none or (now is some(receipt) and after.remembers_sale_to(receipt.quote.meter))
    })
      and after.unsold.all_changes(before.unsold, (number, _, now) => {
        now is none or not before.has_used(number)
      })

    kept_sold = tx.keeps_rule("a number is unsold only until its first sale", sales_are_remembered)
    proved require kept_sold

    if not tx.skips_proof {
      proved require if before.is_consistent() { after.is_consistent() }
      proof same_rows_add_up_alike(before, after)
      proved require if before.is_consistent() and before.is_balanced() { after.is_balanced() }
    }
  }
}

fn is_earned(before: State, after: State, vendor: Str, receipt: Receipt) -> Bool {
  quote = receipt.quote
  household = before.household(quote.meter)
  was = before.meters_by_household.get(household) else return false
  now = after.meters_by_household.get(household) else return false
  before.unfinished_sale(vendor) == :quoted(quote)
    and after.unfinished_sale(vendor) == :confirmed(receipt)
    and now.counts(was, quote.bill)
}

// An account either stands still in time, or is brought up to the date of a trusted clock.
fn is_moved_by_trusted_clock(before: State, now: Moment, was: Meter?, meter: Meter) -> Bool {
  today = local_date(now)
  (was is some(earlier) and meter.stands_still(earlier))
    or (before.trusts_clock(now) and meter.day == max(was?.day else today, today))
}

pub fn State.prices(self) -> Tariff { @tariff else fail Refusal.no_tariff }
