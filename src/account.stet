// One vendor's account with the supplier.
import ./amounts { Money, Rand }
import ./sale { Receipt }

// These are running totals, so that no command has to read the vendor's receipts.
pub data Account { taken: Money = 0 }

// It's negative for a vendor who has paid ahead.
pub fn Account.owed(self) -> Rand { @taken }

pub fn Account.with_sale(self, receipt: Receipt) -> Account {
  spec bill = receipt.quote.bill
  claim result.taken.units == @taken.units + bill.paid.units - bill.change.units

  Account { ..self, taken: @taken + receipt.quote.bill.takings() }
}
