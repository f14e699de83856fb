// The wording of replies. Each is some lines that begin with a keyword, and then one that begins
// with OK.
import ./amounts { Kwh, Payment }
import ./meter { Bill, Meter, MeterNumber }
import ./sale { Quote, Sale }
import ./tariff { Tariff }

pub fn help(usages: [Text]) -> Text { usages.map(usage => "USAGE {usage}\n").join("") + "OK" }

pub fn prices(tariff: Tariff) -> Text {
  var text = "", from: Kwh = 0
  for step in tariff.steps {
    text.add("PRICE R{step.price} a kWh from {from} to {step.up_to} kWh in a month\n")
    from = step.up_to
  }

  text + "PRICE R{tariff.top_price} a kWh from {from} kWh in a month\nOK"
}

pub fn meter(number: MeterNumber, account: Meter) -> Text {
  "METER {number}\nBOUGHT {account.bought} kWh so far in {account.day.year_month()}\nOK"
}

pub fn status(unfinished: Sale?) -> Text {
  match unfinished {
    none => "OK Select a METER, and then enter an AMOUNT."
    some(:quoted(open)) => "UNFINISHED {open.number} has not been confirmed\n{quote(open)}"
  }
}

pub fn quote(offer: Quote) -> Text {
  "QUOTE {offer.number} for meter {offer.meter}\n"
    + items(offer.bill)
    + "OK CONFIRM {offer.number} or CANCEL {offer.number}"
}

// The amounts in the lines after PAID add up to it.
fn items(bill: Bill) -> Text {
  var text = item("PAID", bill.paid, "")
  for line in bill.purchase.lines {
    text.add(item("ENERGY", line.cost, "{line.energy} kWh at R{line.price}"))
  }

  if bill.change > 0 { text.add(item("CHANGE", bill.change, "to hand back")) }
  text + "UNITS {bill.purchase.energy} kWh\n"
}

fn item(keyword: Str, amount: Payment, detail: Str) -> Text {
  line = "{keyword.pad_end(8)}{"R{amount}".pad_start(10)}  {detail}"
  "{line.trim_end()}\n"
}
