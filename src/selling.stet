// A vendor's sale, from its quote until it's canceled or finished.
part of state

fn State.till(self, vendor: Str) -> Till { @tills.get(vendor) else Till {} }

fn State.till_with_sale(self, vendor: Str, number: SaleNumber) -> Till {
  till = @till(vendor)
  if number > till.sales_begun { fail Refusal.no_sale }
  till
}

pub fn State.unfinished_sale(self, vendor: Str) -> Sale? {
  claim result == if @tills.row(Text(vendor)) is some(till) { till.unfinished } else { none }

  @till(vendor).unfinished
}

// Whether the vendor's unfinished sale has a voucher for a meter that stands replaced.
pub fn State.has_useless_voucher(self, vendor: Str) -> Bool {
  claim result
    == (@unfinished_sale(vendor) is some(:confirmed(receipt))
      and receipt.voucher is not none
      and @is_replaced(receipt.quote.meter))

  some(:confirmed(receipt)) = @unfinished_sale(vendor) else return false
  receipt.voucher is not none and @replacements.has(receipt.quote.meter)
}

// Begins a sale. The meter isn't changed or held, so an abandoned quote costs its customer nothing.
pub fn State.quote(
  edit self,
  vendor: Str,
  number: MeterNumber,
  paid: Payment,
  now: Moment,
) -> Quote {
  // **An unfinished sale** has to be resolved first.
  claim if (old self).unfinished_sale(vendor) is not none { fails }
  claim if succeeds { @unfinished_sale(vendor) == :quoted(result) }

  // **Any other request is quoted** from the meter's saved account, if it hasn't been replaced, the
  // clock is trusted, the payment buys or pays something, and the vendor has the credit.
  spec sale = (old self).sale_at(number, paid, now)
  claim succeeds
    == ((old self).unfinished_sale(vendor) is none
      and not (old self).is_replaced(number)
      and (old self).trusts_clock(now)
      and sale is some((_, bill))
      and (bill.change < paid or bill.free > 0)
      and not (old self).breaks_limit(vendor, bill))
  claim if succeeds {
    sale is some((_, bill)) and result.bill == bill and result.meter == number
  }

  claim if succeeds {
    result.number == (old self).sales_begun(vendor) + 1 and @sales_begun(vendor) == result.number
  }

  // **Credit** is the reason only if nothing else is wrong.
  claim (fails Refusal.credit)
    == ((old self).unfinished_sale(vendor) is none
      and not (old self).is_replaced(number)
      and (old self).trusts_clock(now)
      and sale is some((_, bill))
      and (old self).breaks_limit(vendor, bill))

  // **A replaced meter** gets no quote.
  claim if (old self).unfinished_sale(vendor) is none and (old self).is_replaced(number) {
    fails Refusal.replaced
  }

  // **Nothing else changes.**
  claim identical(@meters_by_household, old @meters_by_household)
  claim if succeeds { @differs_only_in_till(old self, vendor) } else { identical(self, old self) }

  till = @till(vendor)
  if till.unfinished is not none { fail Refusal.unfinished }

  var meter = @meter(number)
  bill = meter.pay(@prices(), @today(now), paid)
  if bill.is_empty() { fail Refusal.too_little }
  @check_credit(vendor, bill)

  quote = Quote { number: till.sales_begun + 1, meter: number, bill }
  @tills.put(vendor, Till { sales_begun: quote.number, unfinished: :quoted(quote) })
  quote
}

// Charges the meter's account and issues a receipt. `voucher` is used only the first time.
pub fn State.confirm(
  edit self,
  vendor: Str,
  number: SaleNumber,
  now: Moment,
  voucher: Voucher,
) -> Receipt {
  spec earlier = (old @receipts).row((Text(vendor), number))

  // **Repeating a confirmation** gives the receipt that was saved the first time, and does no more.
  claim if succeeds { @receipts.row((Text(vendor), number)) == result }
  claim if earlier is some(receipt) { succeeds and result == receipt and identical(self, old self) }

  // **What's issued** is exactly what this vendor was quoted.
  claim if succeeds and earlier is none {
    (old self).unfinished_sale(vendor) == :quoted(result.quote) and result.quote.number == number
  }

  claim if succeeds and earlier is none {
    result.issued == now
      and result.voucher == if result.quote.bill.energy() > 0 { some(voucher) } else { none }
  }

  // **A quote is accepted** if it's still exactly right and the vendor has the credit, and is
  // refused as stale if it isn't right. A clock that isn't trusted can't tell which. If its meter
  // has been replaced, or is no longer in use, none of that matters.
  claim if earlier is none
      and (old self).unfinished_sale(vendor) is some(:quoted(quote))
      and quote.number == number
      and number <= (old self).sales_begun(vendor) {
    match (old self).sale_at(quote.meter, quote.bill.paid, now) {
      _ if (old self).is_replaced(quote.meter) => fails Refusal.replaced
      _ if (old self).saved_meter(quote.meter) is none => fails Refusal.unregistered
      none => fails Refusal.no_tariff
      some(_) if not (old self).trusts_clock(now) => fails Refusal.clock
      some((_, bill)) if not bill.is_as_quoted(quote.bill) => fails Refusal.stale
      some((_, bill)) if (old self).breaks_limit(vendor, bill) => fails Refusal.credit
      some(_) => succeeds
    }
  }

  // **The meter's new account is saved** with the receipt, and no other meter or sale changes.
  claim if succeeds and earlier is none {
    Quote { meter, bill, .. } = result.quote
    (old self).sale_at(meter, bill.paid, now) is some((charged, due))
      and due.is_as_quoted(bill)
      and @saved_meter(meter) == charged
      and @meters_by_household.differs_only_at(old @meters_by_household, @household(meter))
      and @receipts.differs_only_at(old @receipts, (Text(vendor), number))
      and @tills.differs_only_at(old @tills, Text(vendor))
      and @unfinished_sale(vendor) == :confirmed(result)
  }

  // **The sale is counted** in its own vendor's account, and in no other.
  claim if succeeds and earlier is none {
    @vendor_accounts.row(Text(vendor)) == (old self).vendor_account(vendor).with_sale(result)
      and @vendor_accounts.differs_only_at(old @vendor_accounts, Text(vendor))
  }

  // **The sale is remembered** for its number and its household's, and for no other.
  claim if succeeds and earlier is none {
    every other: MeterNumber {
      @is_unsold(other)
        == ((old self).is_unsold(other)
          and other != result.quote.meter
          and other != @household(result.quote.meter))
    }
  }

  // **A new sale** moves the trusted date forward to the clock's, and never back.
  claim if succeeds and earlier is none {
    @trusted_date == (old @trusted_date).map(date => max(date, local_date(now)))
  }

  claim @tariff == old @tariff and @sales_begun(vendor) == (old self).sales_begun(vendor)
  claim identical(@deposits, old @deposits) and identical(@cashups, old @cashups)
  claim @has_same_numbers(old self)
  claim if fails { identical(self, old self) }

  if @receipts.get((vendor, number)) is some(receipt) { return receipt }

  till = @till_with_sale(vendor, number)
  some(:quoted(quote)) = till.open_sale(number) else fail Refusal.canceled

  // Since the quote, another vendor may have sold the cheap units, or a new month may have begun.
  var meter = @meter(quote.meter)
  due = meter.pay(@prices(), @today(now), quote.bill.paid)
  if not due.is_as_quoted(quote.bill) { fail Refusal.stale }
  @check_credit(vendor, quote.bill)

  receipt = Receipt {
    quote,
    issued: now,
    voucher: if quote.bill.energy() > 0 { voucher } else { none },
  }

  household = @household(quote.meter)
  @meters_by_household.put(household, meter)
  @unsold.remove(household)
  @unsold.remove(quote.meter)
  @receipts.insert((vendor, number), receipt)
  @tills.put(vendor, Till { ..till, unfinished: :confirmed(receipt) })
  @vendor_accounts.put(vendor, @vendor_account(vendor).with_sale(receipt))
  @trusted_date = @trusted_date.map(date => max(date, local_date(now)))
  receipt
}

// Repeating this or `finish` does nothing, even if the vendor has begun another sale.
pub fn State.cancel(edit self, vendor: Str, number: SaleNumber) {
  spec is_confirmed = (old @receipts).row((Text(vendor), number)) is not none
  claim succeeds == (not is_confirmed and number <= (old self).sales_begun(vendor))
  claim if succeeds { @ends_only(old self, vendor, number) } else { identical(self, old self) }

  if @receipts.has((vendor, number)) { fail Refusal.confirmed }
  @close(vendor, number)
}

// The vendor has handed the receipt over.
pub fn State.finish(edit self, vendor: Str, number: SaleNumber) {
  spec is_confirmed = (old @receipts).row((Text(vendor), number)) is not none
  claim succeeds == (is_confirmed and number <= (old self).sales_begun(vendor))
  claim if succeeds { @ends_only(old self, vendor, number) } else { identical(self, old self) }

  if not @receipts.has((vendor, number)) {
    is_open = @till_with_sale(vendor, number).open_sale(number) is not none
    fail if is_open { Refusal.unconfirmed } else { Refusal.canceled }
  }

  @close(vendor, number)
}

fn State.close(edit self, vendor: Str, number: SaleNumber) {
  till = @till_with_sale(vendor, number)
  if till.open_sale(number) is not none { @tills.put(vendor, Till { ..till, unfinished: none }) }
}

// ## Terms for the claims

spec fn State.sales_begun(self, vendor: Str) -> Size {
  @tills.row(Text(vendor))?.sales_begun else 0
}

// The account and the bill that a payment would give, or none if there's no such meter or no
// tariff.
spec fn State.sale_at(self, number: MeterNumber, paid: Payment, now: Moment) -> (Meter, Bill)? {
  meter = @saved_meter(number) else return none
  tariff = @tariff else return none
  meter.after_paying(tariff, local_date(now), paid)
}

spec fn State.differs_only_in_till(self, was: State, vendor: Str) -> Bool {
  identical(self, State { ..was, tills: @tills })
    and @tills.differs_only_at(was.tills, Text(vendor))
}

// Whether this is `was` with that sale ended, if it was the vendor's unfinished one.
spec fn State.ends_only(self, was: State, vendor: Str, number: SaleNumber) -> Bool {
  is_named = match was.unfinished_sale(vendor) {
    some(:quoted(quote)) => quote.number == number
    some(:confirmed(receipt)) => receipt.quote.number == number
    none => false
  }

  if not is_named { return identical(self, was) }
  @differs_only_in_till(was, vendor)
    and @unfinished_sale(vendor) is none
    and @sales_begun(vendor) == was.sales_begun(vendor)
}
