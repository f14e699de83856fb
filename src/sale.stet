// A sale, from its quote until the vendor has finished with it.
import clock
import ./meter { Bill, MeterNumber }

// Each vendor's sales are numbered from 1.
pub type SaleNumber = Int where it >= 1

pub data Quote { number: SaleNumber, meter: MeterNumber, bill: Bill }

pub type Voucher = Text where it.size == 20 and it.bytes.all(c => c.is_digit())

// There's no voucher if the whole payment went to what was owed.
pub data Receipt { quote: Quote, issued: Moment, voucher: Voucher? }

// A confirmed sale is still unfinished, since only the vendor knows whether its receipt arrived.
pub type Sale = quoted(Quote) | confirmed(Receipt)

pub fn Sale.number(self) -> SaleNumber {
  match self {
    :quoted(quote) => quote.number
    :confirmed(receipt) => receipt.quote.number
  }
}

// One vendor's counter. It's saved, so an unfinished sale outlives the connection and the server.
pub data Till { sales_begun: Size = 0, unfinished: Sale? = none }

pub fn Till.open_sale(self, number: SaleNumber) -> Sale? {
  if @unfinished is some(sale) and sale.number() == number { sale } else { none }
}

// The store's rule for a till: a sale begins only when none is unfinished, and takes the next
// number.
pub fn Till.follows(self, was: Till) -> Bool {
  is_same_sale = @sales_begun == was.sales_begun
  match (was.unfinished, @unfinished) {
    (_, none) => is_same_sale
    (none, some(:quoted(quote))) =>
      quote.number == @sales_begun and @sales_begun - 1 == was.sales_begun
    (some(:quoted(quote)), some(:confirmed(receipt))) => is_same_sale and receipt.quote == quote
    else => self == was
  }
}

pub fn random_voucher() -> Voucher {
  // Each digit is a draw of its own, from all ten. `Random.below` would repeat in a copied process.
  claim before clock.random_id(choices) { choices == 10 }
  claim clock.random_id.calls.size == 20
  claim every i in 0..20 { clock.random_id.calls[i].result == result[i] - '0' }

  var digits = ""
  for done in 0..20 {
    invariant digits.size == done and clock.random_id.calls.size == done

    digits.push('0' + u8(clock.random_id(10)))
  }

  digits
}
