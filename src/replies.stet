// The wording of replies. Each is some lines that begin with a keyword, and then one that begins
// with OK.
import ./amounts { Kwh, Payment }
import ./meter { Bill, local_date, local_time, Meter, MeterNumber }
import ./sale { Quote, Receipt, Sale, Voucher }
import ./shift { CashupNumber, Shift }
import ./tariff { Tariff }
import ./vendor_account { VendorAccount }

pub fn help(usages: [Text]) -> Text { usages.map(usage => "USAGE {usage}\n").join("") + "OK" }

pub fn prices(tariff: Tariff) -> Text {
  var text = "", from: Kwh = 0
  for step in tariff.steps {
    text.add("PRICE R{step.price} a kWh from {from} to {step.up_to} kWh in a month\n")
    from = step.up_to
  }

  text + "PRICE R{tariff.top_price} a kWh from {from} kWh in a month\nOK"
}

pub fn meter(number: MeterNumber, current: Meter) -> Text {
  var text = "METER {number}\nBOUGHT {current.bought} kWh so far in {current.day.year_month()}\n"
  if current.allowance > 0 {
    this_month = if current.allowance_due() > 0 { "not yet issued" } else { "already issued" }
    text.add("ALLOWANCE {current.allowance} kWh a month, {this_month}\n")
  }

  if current.daily_charge > 0 or current.charges_owed > 0 {
    text.add("CHARGES R{current.charges_owed} owed, at R{current.daily_charge} a day\n")
  }

  if current.arrears > 0 {
    text.add("ARREARS R{current.arrears} owed, at {current.share}% of each payment\n")
  }

  text + "OK"
}

// One of BALANCE's lines.
pub fn vendor_account(vendor: Str, account: VendorAccount) -> Text {
  owed = account.owed()
  position = if owed < 0 { "ahead R{-owed}" } else { "owes R{owed}" }
  limit: Text = if account.limit is some(rands) { "R{rands}" } else { "none" }

  "ACCOUNT {vendor} taken R{account.taken}, deposited R{account.deposited}, {position}, "
    + "limit {limit}, cash-ups {account.cashups}\n"
}

pub fn cashup(vendor: Str, number: CashupNumber, shift: Shift) -> Text {
  var text = "CASHUP {number} for {vendor}\nSALES {shift.sales}\n"
  if shift.first is some(sale) {
    text.add("FIRST sale {sale.number} on {minute(sale.issued)}\n")
  }

  if shift.last is some(sale) {
    text.add("LAST sale {sale.number} on {minute(sale.issued)}\n")
  }

  text + """
    PAID R{shift.paid}
    ARREARS R{shift.arrears}
    CHARGES R{shift.charges}
    ENERGY R{shift.energy_cost} for {shift.energy} kWh
    CHANGE R{shift.change}
    FREE {shift.free} kWh, allowances {shift.allowances}
    TAKEN R{shift.taken()}
    OK
    """
}

const useless_voucher_warning = "WARNING This voucher is for a meter that has since been replaced. Refer the customer to the supplier.\n"

pub fn status(unfinished: Sale?, has_useless_voucher: Bool) -> Text {
  match unfinished {
    none => "OK Select a METER, and then enter an AMOUNT."
    some(:quoted(open)) => "UNFINISHED {open.number} has not been confirmed\n{quote(open)}"
    some(:confirmed(sold)) => {
      warning = if has_useless_voucher { useless_voucher_warning } else { "" }
      "UNFINISHED {sold.quote.number} has been confirmed\n{warning}{receipt(sold)}"
    }
  }
}

pub fn quote(offer: Quote) -> Text {
  "QUOTE {offer.number} for meter {offer.meter}\n"
    + items(offer.bill)
    + explanation(offer.bill)
    + "OK CONFIRM {offer.number} or CANCEL {offer.number}"
}

pub fn receipt(sold: Receipt) -> Text {
  Quote { number, meter: meter_number, bill } = sold.quote
  voucher = if sold.voucher is some(digits) { in_groups(digits) } else { "none" }

  "RECEIPT {number} for meter {meter_number} on {minute(sold.issued)}\n"
    + items(bill)
    + explanation(bill)
    + "VOUCHER {voucher}\n"
    + "OK Hand over the receipt, and then send DONE {number}"
}

fn minute(moment: Moment) -> Text {
  clock = local_time(moment)
  "{local_date(moment)} {clock.hour.zero_pad(2)}:{clock.minute.zero_pad(2)}"
}

fn in_groups(voucher: Voucher) -> Text {
  List.filled_by(5, i => Text(voucher[4 * i..4 * i + 4])).join(" ")
}

// The amounts in the lines after PAID add up to it.
fn items(bill: Bill) -> Text {
  var text = item("PAID", bill.paid, "")
  if bill.arrears.paid > 0 {
    detail = "up to {bill.share}% of the payment, leaving R{bill.arrears.still_owed} owed"
    text.add(item("ARREARS", bill.arrears.paid, detail))
  }

  if bill.charges.paid > 0 {
    text.add(
      item("CHARGES", bill.charges.paid, "daily charges, leaving R{bill.charges.still_owed} owed")
    )
  }

  for line in bill.purchase.lines {
    text.add(item("ENERGY", line.cost, "{line.energy} kWh at R{line.price}"))
  }

  if bill.change > 0 { text.add(item("CHANGE", bill.change, "to hand back")) }
  if bill.free > 0 {
    text.add(item("FREE", 0, "{bill.free} kWh allowance for {bill.month}"))
  }

  text + "UNITS {bill.energy()} kWh\n"
}

fn item(keyword: Str, amount: Payment, detail: Str) -> Text {
  line = "{keyword.pad_end(8)}{"R{amount}".pad_start(10)}  {detail}"
  "{line.trim_end()}\n"
}

// Says why a payment bought less than the customer may have expected.
fn explanation(bill: Bill) -> Text {
  text: Text = if bill.energy_if_first > bill.purchase.energy {
    "NOTE Prices rise in steps, and this meter had already bought {bill.bought_before} kWh in {bill.month}.\n"
      + "NOTE R{bill.for_energy()} buys {bill.purchase.energy} kWh now, and {bill.energy_if_first} kWh when the steps start again on the 1st.\n"
  } else if bill.purchase.energy == 0 and bill.change < bill.paid {
    "NOTE This pays toward what is owed, and leaves too little to buy electricity.\n"
  } else {
    ""
  }

  if bill.had_allowance != true { return text }
  text + "NOTE This meter has already had its free allowance for {bill.month}.\n"
}
