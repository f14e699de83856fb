// A sale, from its quote until the vendor has finished with it.
import ./meter { Bill, MeterNumber }

// Each vendor's sales are numbered from 1.
pub type SaleNumber = Int where it >= 1

pub data Quote { number: SaleNumber, meter: MeterNumber, bill: Bill }

pub type Sale = quoted(Quote)

// One vendor's counter. It's saved, so an unfinished sale outlives the connection and the server.
pub data Till { sales_begun: Size = 0, unfinished: Sale? = none }
