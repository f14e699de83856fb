// The saved data. The module's parts have the changes that can be made to it, the rules that every
// save keeps, and the proofs.
part guarantees
part history
part households
part ledger
part privacy
part replacements
part rules
part selling
part setup
part trusted_date

import time
import server/saved_state
import server/store
import ./amounts { Allowance, CreditLimit, DailyCharge, Debt, DepositAmount, Payment, Percent }
import ./meter { Bill, local_date, Meter, MeterNumber }
import ./refusal { Refusal }
import ./sale { Quote, Receipt, Sale, SaleNumber, Till, Voucher }
import ./shift { CashupNumber, Shift }
import ./tariff { Tariff }
import ./vendor_account { Deposit, Reference, VendorAccount }

pub type State {
  tariff: Tariff? = none,
  // A fitted meter has no row of its own here. `State.household` gives the key for any number.
  meters_by_household: store.Table<Household, Meter> = store.Table(),
  tills: store.Table<Text, Till> = store.Table(),  // by vendor
  receipts: store.Table<(Text, SaleNumber), Receipt, store.OnDisk, ReceiptIndexes> = store.Table(),
  trusted_date: time.Date? = none,  // the supplier's last TODAY, or the day of a later sale
  // A row keeps a former vendor listed, so none is added until there's something in it.
  vendor_accounts: store.Table<Text, VendorAccount> = store.Table(),
  deposits: store.Table<Reference, Deposit, store.OnDisk> = store.Table(),
  cashups: store.Table<(Text, CashupNumber), Shift, store.OnDisk> = store.Table(),
  // For each meter that has been replaced, the one that was fitted in its place.
  replacements: store.Table<MeterNumber, MeterNumber> = store.Table(),
  // For each meter that was fitted, its household.
  households: store.Table<MeterNumber, Household> = store.Table(),
  // The numbers that have had no sale. One that an earlier version brought into use is never here.
  // A sale also counts for its household's number, since that holds the account.
  unsold: store.Table<MeterNumber, ()> = store.Table(),
}

// These tables were first saved under other names.
pub State is store.Tables {
  meters_by_household as "meters"
  vendor_accounts as "accounts"
}

data ReceiptIndexes { allowance: store.Index<(MeterNumber, time.Date)> }

// The store refuses to save a second receipt with free units for the same meter and month.
ReceiptIndexes is store.Indexes<(Text, SaleNumber), Receipt> {
  fn add_keys(edit self, _key: (Text, SaleNumber), receipt: Receipt) {
    bill = receipt.quote.bill
    if bill.free > 0 {
      @allowance.add_unique((receipt.quote.meter, bill.month.first_day()))
    }
  }
}

pub const database = saved_state.Database<State>.new()

pub State is saved_state.Stored {
  // This runs after every change, and nothing is saved if a rule is broken.
  fn rules(before: State, after: State, edit tx: saved_state.Tx) {
    keep_meter_rules(before, after, edit tx)
    keep_sale_rules(before, after, edit tx)
    keep_number_rules(before, after, edit tx)
    keep_vendor_rules(before, after, edit tx)

    if not tx.skips_proof {
      proved require if before.is_consistent() { after.is_consistent() }
      proof same_rows_add_up_alike(before, after)
      proved require if before.is_consistent() and before.is_balanced() { after.is_balanced() }
    }
  }
}

pub fn State.prices(self) -> Tariff { @tariff else fail Refusal.no_tariff }

fn State.set_tariff(edit self, tariff: Tariff) {
  claim identical(self, State { ..old self, tariff })

  @tariff = tariff
}
