// The saved data, and the changes that can be made to it.
part history, households, ledger, privacy, selling

import time
import server/saved_state
import server/store
import ./account { Account, Deposit, Reference }
import ./amounts { Allowance, CreditLimit, DailyCharge, Debt, DepositAmount, Payment, Percent }
import ./meter { Bill, local_date, Meter, MeterNumber }
import ./refusal { Refusal }
import ./sale { Quote, Receipt, Sale, SaleNumber, Till, Voucher }
import ./shift { CashupNumber, Shift }
import ./tariff { Tariff }

pub type State {
  tariff: Tariff? = none,
  meters: store.Table<MeterNumber, Meter> = store.Table(),  // by household
  tills: store.Table<Text, Till> = store.Table(),           // by vendor
  receipts: store.Table<(Text, SaleNumber), Receipt, store.OnDisk, ReceiptIndexes> = store.Table(),
  trusted_date: time.Date? = none,  // the supplier's last TODAY, or the day of a later sale
  // By vendor. A row keeps a former vendor listed, so none is added until there's something in it.
  accounts: store.Table<Text, Account> = store.Table(),
  deposits: store.Table<Reference, Deposit, store.OnDisk> = store.Table(),
  cashups: store.Table<(Text, CashupNumber), Shift, store.OnDisk> = store.Table(),
  // For each meter that has been replaced, the one that was fitted in its place.
  replacements: store.Table<MeterNumber, MeterNumber> = store.Table(),
  // For each meter that was fitted, its household, which goes by the number of its first meter.
  households: store.Table<MeterNumber, MeterNumber> = store.Table(),
  // The numbers that have had no sale. One that an earlier version brought into use is never here.
  // A sale also counts for its household's number, since that holds the account.
  unsold: store.Table<MeterNumber, ()> = store.Table(),
}

pub State is store.Tables

data ReceiptIndexes { allowance: store.Index<(MeterNumber, time.Date)> }

// The store refuses to save a second receipt with free units for the same meter and month.
ReceiptIndexes is store.Indexes<(Text, SaleNumber), Receipt> {
  fn add_keys(edit self, _key: (Text, SaleNumber), receipt: Receipt) {
    bill = receipt.quote.bill
    if bill.free > 0 {
      @allowance.add_unique((receipt.quote.meter, bill.month.first_day()))
    }
  }
}

pub const database = saved_state.Database<State>.new()

pub State is saved_state.Stored {
  // This runs after every change, and nothing is saved if a rule is broken.
  fn rules(before: State, after: State, edit tx: saved_state.Tx) {
    receipts_are_fixed = after.receipts.all_old_rows(before.receipts, _ => false)
    kept_receipts = tx.keeps_rule("a receipt is never changed or removed", receipts_are_fixed)
    proved require kept_receipts

    months_go_forward = after.meters.all_changes(before.meters, (number, was, now) => {
      match (was, now) {
        (none, _) => true
        (some(earlier), some(later)) => later.remembers(earlier)
        (some(_), none) => before.is_spare(number) and after.households.has(number)
      }
    })

    kept_months = tx.keeps_rule("a meter never forgets what it has had", months_go_forward)
    proved require kept_months

    receipts_are_earned = after.receipts.all_changes(before.receipts, (key, _, now) => {
      now is none or (now is some(receipt) and is_earned(before, after, key.0, receipt))
    })

    kept_earned =
      tx.keeps_rule("a receipt was quoted, and is counted on its meter", receipts_are_earned)
    proved require kept_earned

    sales_are_in_order = after.tills.all_changes(before.tills, (_, was, now) => {
      now is some(till) and till.follows(was else Till {})
    })

    kept_order = tx.keeps_rule("a sale ends before the next begins", sales_are_in_order)
    proved require kept_order

    dates_are_trusted = after.meters.all_changes(before.meters, (_, was, now) => {
      match now {
        some(later) => is_moved_by_trusted_clock(before, tx.now, was, later)
        none => before.trusts_clock(tx.now)
      }
    })

    kept_dates = tx.keeps_rule("only a trusted clock moves an account", dates_are_trusted)
    proved require kept_dates

    numbers_are_live = after.receipts.all_changes(before.receipts, (_, _, now) => {
      now is none or (now is some(receipt) and not after.replacements.has(receipt.quote.meter))
    })

    kept_live = tx.keeps_rule("no receipt is issued for a replaced meter", numbers_are_live)
    proved require kept_live

    numbers_are_spent = after.replacements.all_changes(before.replacements, (broken, was, now) => {
      was is none
        or (was is some(fitted) and now is none and hands_back(before, after, broken, fitted))
    })
      and after.households.all_changes(before.households, (number, was, now) => {
        if now is none {
          is_taken_out(before, after, number)
        } else {
          was is none and not after.meters.has(number)
        }
      })
      and after.meters.all_changes(before.meters, (number, was, _) => {
        was is not none or not after.households.has(number)
      })

    kept_numbers =
      tx.keeps_rule("only an unsold number in service is used again", numbers_are_spent)
    proved require kept_numbers

    accounts_are_handed_over = after.replacements.all_changes(
      before.replacements,
      (broken, _, now) => {
        now is none or (now is some(fitted) and hands_over(before, after, tx.now, broken, fitted))
      },
    )

    kept_handed_over =
      tx.keeps_rule("a new meter gets the old one's account as it was", accounts_are_handed_over)
    proved require kept_handed_over

    sales_are_counted = after.receipts.all_changes(
      before.receipts,
      (key, _, _) => counts_takings(before, after, key.0),
    )
      and after.accounts.all_changes(before.accounts, (vendor, _, now) => {
        now is not none and counts_takings(before, after, vendor)
      })

    kept_takings = tx.keeps_rule("each sale is counted once for its vendor", sales_are_counted)
    proved require kept_takings

    limits_are_kept = after.accounts.all_changes(before.accounts, (vendor, _, now) => {
      now is none or (now is some(account) and keeps_limit(before.vendor_account(vendor), account))
    })

    kept_limits = tx.keeps_rule("no takings leave a vendor over its limit", limits_are_kept)
    proved require kept_limits

    deposits_are_fixed = after.deposits.all_changes(before.deposits, (_, was, now) => {
      was is none or (was is some(deposit) and now == Deposit { ..deposit, is_void: true })
    })

    kept_deposits = tx.keeps_rule("a deposit changes only by being voided", deposits_are_fixed)
    proved require kept_deposits

    deposits_add_up = after.deposits.totals_match(
      before.deposits,
      key: deposit => deposit.vendor,
      amount: deposit => deposit.standing().units,
      totals: after.accounts,
      totals_before: before.accounts,
      total: account => account.deposited.units,
    )

    kept_deposited = tx.keeps_rule("each deposit that stands is counted once", deposits_add_up)
    proved require kept_deposited

    cashups_are_fixed = after.cashups.all_old_rows(before.cashups, _ => false)
    kept_cashups = tx.keeps_rule("a cash-up is never changed or removed", cashups_are_fixed)
    proved require kept_cashups

    shifts_are_whole = after.accounts.all_changes(
      before.accounts,
      (vendor, _, _) => keeps_shift(before, after, vendor),
    )
      and after.receipts.all_changes(
        before.receipts,
        (key, _, _) => keeps_shift(before, after, key.0),
      )
      and after.cashups.all_changes(before.cashups, (key, _, _) => {
        before.vendor_account(key.0).cashups < key.1 <= after.vendor_account(key.0).cashups
      })

    kept_shifts = tx.keeps_rule("each sale is in just one shift", shifts_are_whole)
    proved require kept_shifts

    sales_are_remembered = after.receipts.all_changes(before.receipts, (_, _, now) => {
      now is none or (now is some(receipt) and after.remembers_sale_to(receipt.quote.meter))
    })
      and after.unsold.all_changes(before.unsold, (number, _, now) => {
        now is none or not before.has_used(number)
      })

    kept_sold = tx.keeps_rule("a number is unsold only until its first sale", sales_are_remembered)
    proved require kept_sold

    if not tx.skips_proof {
      proved require if before.is_consistent() { after.is_consistent() }
      proof same_rows_add_up_alike(before, after)
      proved require if before.is_consistent() and before.is_balanced() { after.is_balanced() }
    }
  }
}

fn is_earned(before: State, after: State, vendor: Str, receipt: Receipt) -> Bool {
  quote = receipt.quote
  household = before.household(quote.meter)
  was = before.meters.get(household) else return false
  now = after.meters.get(household) else return false
  before.unfinished_sale(vendor) == :quoted(quote)
    and after.unfinished_sale(vendor) == :confirmed(receipt)
    and now.counts(was, quote.bill)
}

// An account either stands still in time, or is brought up to the date of a trusted clock.
fn is_moved_by_trusted_clock(before: State, now: Moment, was: Meter?, meter: Meter) -> Bool {
  today = local_date(now)
  (was is some(earlier) and meter.stands_still(earlier))
    or (before.trusts_clock(now) and meter.day == max(was?.day else today, today))
}

// ## The clock

const max_days_from_trusted = 7

fn State.trusts_clock(self, now: Moment) -> Bool {
  claim result
    == (@trusted_date is some(date)
      and time.epoch_day(date) - 7 <= time.epoch_day(local_date(now)) <= time.epoch_day(date) + 7)

  trusted = @trusted_date else return false
  time.days_between(trusted, local_date(now)).abs() <= max_days_from_trusted
}

// The date that accounts go by.
fn State.today(self, now: Moment) -> time.Date {
  if not @trusts_clock(now) { fail Refusal.clock }
  local_date(now)
}

// ## Prices and meters

pub fn State.prices(self) -> Tariff { @tariff else fail Refusal.no_tariff }

fn State.meter(self, number: MeterNumber) -> Meter {
  @check_not_replaced(number)
  @meters.get(@household(number)) else fail Refusal.unregistered
}

// The account as METER shows it, which is brought up to date but not saved.
pub fn State.account(self, number: MeterNumber, now: Moment) -> Meter {
  claim if @is_replaced(number) {
    fails Refusal.replaced
  } else if @saved_meter(number) is some(saved) {
    if @trusts_clock(now) {
      succeeds and result.is_advanced_from(saved, local_date(now))
    } else {
      fails Refusal.clock
    }
  } else {
    fails Refusal.unregistered
  }

  var meter = @meter(number)
  meter.advance_to(@today(now))
  meter
}

pub type SupplierCommand =
  | today(time.Date)
  | tariff(Tariff)
  | register(MeterNumber)
  | replace(broken: MeterNumber, fitted: MeterNumber)
  | unreplace(broken: MeterNumber, fitted: MeterNumber)
  | allowance(MeterNumber, Allowance)
  | daily(MeterNumber, DailyCharge)
  | charges(MeterNumber, owed: Debt)
  | arrears(MeterNumber, Debt, Percent)

pub fn State.carry_out(edit self, command: SupplierCommand, now: Moment) {
  // **A supplier's command** sets what it names, and changes no other account, and no sale.
  claim identical(@tills, old @tills) and identical(@receipts, old @receipts)
  claim identical(@accounts, old @accounts) and identical(@deposits, old @deposits)
  claim identical(@cashups, old @cashups)
  claim command is :replace(_, _) | :unreplace(_, _) or @has_same_numbers(old self)
  claim command is :register(_) | :replace(_, _) | :unreplace(_, _)
    or identical(@unsold, old @unsold)
  claim @tariff == if command is :tariff(tariff) { some(tariff) } else { old @tariff }
  claim @trusted_date
    == if succeeds and command is :today(date) { some(date) } else { old @trusted_date }

  spec meters = old @meters
  spec is_trusted = (old self).trusts_clock(now)
  claim match command {
    :today(date) => identical(@meters, meters)
      and if date == local_date(now) { succeeds } else { fails Refusal.clock }
    :tariff(_) => succeeds and identical(@meters, meters)
    :register(number) => if (old self).has_used(number) {
      fails Refusal.registered and identical(@meters, meters)
    } else if not is_trusted {
      fails Refusal.clock and identical(@meters, meters)
    } else {
      succeeds
        and @meters.differs_only_at(meters, number)
        and @meters.row(number) == Meter(local_date(now))
        and @unsold.differs_only_at(old @unsold, number)
        and @is_unsold(number)
    }
    :replace(broken, fitted) => if (old @replacements).row(broken) == fitted {
      succeeds and identical(self, old self)
    } else if (old self).is_replaced(broken) {
      fails Refusal.replaced
    } else if (old self).saved_meter(broken) is none {
      fails Refusal.unregistered
    } else if fitted == (old self).household(broken) {
      fails Refusal.registered
    } else if (old self).has_used(fitted) and not (old self).is_spare(fitted) {
      fails Refusal.registered
    } else if not is_trusted {
      fails Refusal.clock
    } else {
      succeeds and @differs_only_by_replacement(old self, broken, fitted)
    }
    :unreplace(broken, fitted) => if (old @replacements).row(broken) != fitted {
      fails Refusal.no_replacement
    } else if (old self).is_replaced(fitted) {
      fails Refusal.replaced
    } else if not (old self).is_unsold(fitted) {
      fails Refusal.sold
    } else {
      succeeds and @differs_only_by_undoing(old self, broken, fitted)
    }
    :allowance(number, _)
      | :daily(number, _)
      | :charges(number, _)
      | :arrears(number, _, _) => match (old self).saved_meter(number) {
        _ if (old self).is_replaced(number) => fails Refusal.replaced
        none => fails Refusal.unregistered
        some(_) if command is :daily(_, _) | :charges(_, _) and not is_trusted =>
          fails Refusal.clock and identical(@meters, meters)
        some(was)
          if command is :charges(_, owed) and owed.units > was.cents_charged_by(local_date(now)) =>
            fails Refusal.too_much
        some(was) => succeeds
          and @meters.differs_only_at(meters, @household(number))
          and @saved_meter(number) is some(meter)
          and is_set_by(command, was, meter, local_date(now))
      }
  }

  claim if fails { identical(self, old self) }

  match command {
    :today(date) => {
      if date != local_date(now) { fail Refusal.clock }
      @trusted_date = date
    }
    :tariff(tariff) => @tariff = tariff
    :register(number) => {
      if @has_used(number) { fail Refusal.registered }
      @meters.insert(number, Meter(@today(now)))
      @unsold.put(number, ())
    }
    :replace(broken, fitted) => @replace_meter(broken, fitted, now)
    :unreplace(broken, fitted) => @undo_replacement(broken, fitted)
    :allowance(number, kwh) => @update_meter(number, meter => meter.set_allowance(kwh))
    :daily(number, charge) => {
      _ = @meter(number)
      today = @today(now)
      @update_meter(number, meter => meter.set_daily_charge(today, charge))
    }
    :charges(number, owed) => {
      var meter = @account(number, now)
      if owed > meter.charges_owed { fail Refusal.too_much }
      meter.lower_charges(owed)
      @meters.put(@household(number), meter)
    }
    :arrears(number, debt, share) => @update_meter(number, meter => meter.set_arrears(debt, share))
  }
}

spec fn is_set_by(command: SupplierCommand, was: Meter, meter: Meter, today: time.Date) -> Bool {
  match command {
    :allowance(_, allowance) => meter.is_with_allowance(was, allowance)
    :daily(_, charge) => meter.is_with_daily_charge(was, today, charge)
    :charges(_, owed) => meter.is_with_charges(was, today, owed)
    :arrears(_, debt, share) => meter.is_with_arrears(was, debt, share)
    :today(_) | :tariff(_) | :register(_) | :replace(_, _) | :unreplace(_, _) => false
  }
}

fn State.update_meter(edit self, number: MeterNumber, make_edit: fn(edit Meter)) {
  var meter = @meter(number)
  make_edit(edit meter)
  @meters.put(@household(number), meter)
}
