// The totals of the sales that a vendor confirms between one cash-up and the next.
import ./amounts { Energy, Money }
import ./sale { Receipt, SaleNumber }

// Each vendor's cash-ups are numbered from 1.
pub type CashupNumber = Int where it >= 1

pub data SaleTime { number: SaleNumber, issued: Moment }

pub data Shift {
  sales: Size = 0,
  first: SaleTime? = none,
  last: SaleTime? = none,
  paid: Money = 0,
  arrears: Money = 0,
  charges: Money = 0,
  energy_cost: Money = 0,
  energy: Energy = 0,  // what was paid for
  change: Money = 0,
  free: Energy = 0,
  allowances: Size = 0,
}

pub fn Shift.taken(self) -> Money {
  claim result.units == @paid.units - @change.units

  @paid - @change
}

pub fn Shift.with_sale(self, receipt: Receipt) -> Shift {
  bill = receipt.quote.bill
  sale = SaleTime { number: receipt.quote.number, issued: receipt.issued }

  Shift {
    sales: @sales + 1,
    first: @first else sale,
    last: sale,
    paid: @paid + bill.paid,
    arrears: @arrears + bill.arrears.paid,
    charges: @charges + bill.charges.paid,
    energy_cost: @energy_cost + bill.purchase.cost,
    energy: @energy + bill.purchase.energy,
    change: @change + bill.change,
    free: @free + bill.free,
    allowances: @allowances + if bill.free > 0 { 1 } else { 0 },
  }
}
