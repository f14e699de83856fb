// One vendor's account with the supplier.
import ./amounts { CreditLimit, DepositAmount, Money, Payment, Rand }
import ./sale { Receipt }
import ./shift { Shift }

// These are running totals, so that no command has to read the vendor's receipts.
pub data VendorAccount {
  taken: Money = 0,
  deposited: Money = 0,  // the deposits that haven't been voided
  limit: CreditLimit? = none,
  cashups: Size = 0,
  shift: Shift = Shift {},  // the sales since the last cash-up
}

// It's negative for a vendor who has paid ahead.
pub fn VendorAccount.owed(self) -> Rand {
  claim result.units == @taken.units - @deposited.units

  @taken - @deposited
}

// A sale with no takings needs none, so customers can always collect their allowance.
pub fn VendorAccount.has_credit_for(self, takings: Payment) -> Bool {
  limit = @limit else return true
  takings == 0 or @owed() + takings <= limit
}

pub fn VendorAccount.with_sale(self, receipt: Receipt) -> VendorAccount {
  spec bill = receipt.quote.bill
  claim result.taken.units == @taken.units + bill.paid.units - bill.change.units
  claim result == VendorAccount { ..self, taken: result.taken, shift: @shift.with_sale(receipt) }

  VendorAccount {
    ..self,
    taken: @taken + receipt.quote.bill.takings(),
    shift: @shift.with_sale(receipt),
  }
}

// ## Deposits

// It's kept in capitals, since case is ignored.
pub type Reference = Text
  where 1 <= it.size <= 32 and it.bytes.all(c => c is 'A'..='Z' | '0'..='9' | '-')

// A voided deposit is kept, so that a late repeat can't record it again.
pub data Deposit { vendor: Text, amount: DepositAmount, is_void: Bool = false }

// How much it takes off what its vendor owes.
pub fn Deposit.standing(self) -> Money {
  if @is_void { 0 } else { @amount }
}
