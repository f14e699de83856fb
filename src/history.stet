// The proof of what holds among all that was ever saved, if the data began empty: of meters'
// numbers, sales and receipts, and vendors' accounts. The server doesn't run this.
part of state

// ## Numbers, sales and receipts

// A new server's data is consistent, and `State.rules` proves that every change keeps it so.
spec fn State.is_consistent(self) -> Bool {
  @has_sound_numbers()
    and @has_sound_replacements()
    and @has_sound_tills()
    and @has_counted_receipts()
    and @issues_nothing_twice()
}

pub proof fn new_state_is_consistent() { claim State {}.is_consistent() }

// A fitted meter has no account but its household's, which is there until the meter is replaced.
// **No two numbers that are in service** lead to one account.
spec fn State.has_sound_numbers(self) -> Bool {
  every number: MeterNumber {
    (@households.row(number) is none
        or (@meters_by_household.row(number) is none
          and (@is_replaced(number) or @saved_meter(number) is not none)))
      and every other: MeterNumber {
        if other != number and @is_in_service(number) and @is_in_service(other) {
          @household(other) != @household(number)
        }
      }
  }
}

// Only a number that was used is replaced, and by one that has its household and took over from no
// other. So undoing a replacement gives the account back to the number that had it.
spec fn State.has_sound_replacements(self) -> Bool {
  every broken: MeterNumber {
    if @replacements.row(broken) is some(fitted) {
      (@meters_by_household.row(broken) is not none or @households.row(broken) is not none)
        and @households.row(fitted) == @household(broken)
        and every other: MeterNumber { other == broken or @replacements.row(other) != fitted }
    }
  }
}

spec fn State.is_in_service(self, number: MeterNumber) -> Bool {
  @saved_meter(number) is not none and not @is_replaced(number)
}

// An unfinished sale is the vendor's latest, and it has a saved receipt just if it shows one.
spec fn State.has_sound_tills(self) -> Bool {
  every vendor: Text {
    if @tills.row(vendor) is some(till) {
      match till.unfinished {
        none => true
        some(:quoted(quote)) => quote.number == till.sales_begun
          and @receipts.row((vendor, quote.number)) is none
          and @tariff is not none
        some(:confirmed(receipt)) => receipt.quote.number == till.sales_begun
          and @receipts.row((vendor, receipt.quote.number)) == receipt
      }
    }
  }
}

// Each receipt's number has been used, its meter counts as sold, and remembers what it issued.
spec fn State.has_counted_receipts(self) -> Bool {
  every key: (Text, SaleNumber) {
    if @receipts.row(key) is some(receipt) {
      bill = receipt.quote.bill
      receipt.quote.number == key.1
        and key.1 <= @sales_begun(key.0)
        and not @is_unsold(receipt.quote.meter)
        and not @is_unsold(@household(receipt.quote.meter))
        and @saved_meter(receipt.quote.meter) is some(meter)
        and bill.month <= meter.day.year_month()
        and (bill.month != meter.day.year_month() or bought_after(bill) <= meter.bought.units)
        and (bill.free == 0 or meter.has_had_allowance(bill.month))
    }
  }
}

// Of any two receipts for one household and month, from any vendors and for any of its meters, at
// most one has **the allowance**, and they don't overlap in the steps, so no **cheap unit** is sold
// twice.
spec fn State.issues_nothing_twice(self) -> Bool {
  every one: (Text, SaleNumber) {
    every other: (Text, SaleNumber) {
      if one != other and @receipts.row(one) is some(a) and @receipts.row(other) is some(b) {
        @household(a.quote.meter) != @household(b.quote.meter)
          or are_apart(a.quote.bill, b.quote.bill)
      }
    }
  }
}

spec fn are_apart(a: Bill, b: Bill) -> Bool {
  if a.month != b.month { return true }
  (a.free == 0 or b.free == 0)
    and (bought_after(a) <= b.bought_before.units or bought_after(b) <= a.bought_before.units)
}

spec fn bought_after(bill: Bill) -> Int { bill.bought_before.units + bill.purchase.energy.units }

// ## The vendors' accounts

// A new server's accounts balance, and `State.rules` proves that every change keeps them so. This
// isn't so of older data, whose receipts count nowhere.
spec fn State.is_balanced(self) -> Bool {
  every vendor: Text { @balances(vendor) }
}

spec fn State.balances(self, vendor: Text) -> Bool {
  account = @vendor_accounts.row(vendor) else VendorAccount {}

  // **What's owed** is the receipts' takings, less the deposits that stand.
  account.taken.units == @cents_in_sales(vendor, @sales_begun(vendor))
    and account.deposited.units == @deposits.sum(deposit => cents_standing(deposit, vendor))
    // **The cash-ups and the open shift** have all of those takings between them, and no more.
    and account.taken.units
      == @cents_in_cashups(vendor, account.cashups) + cents_in_shift(account.shift)
}

pub proof fn new_state_is_balanced() { claim State {}.is_balanced() }

// The takings on the vendor's receipts, up to that number.
spec fn State.cents_in_sales(self, vendor: Text, last: Size) -> Int {
  if last == 0 { return 0 }
  earlier = @cents_in_sales(vendor, last - 1)
  receipt = @receipts.row((vendor, last)) else return earlier
  earlier + receipt.quote.bill.paid.units - receipt.quote.bill.change.units
}

spec fn State.cents_in_cashups(self, vendor: Text, last: Size) -> Int {
  if last == 0 { return 0 }
  earlier = @cents_in_cashups(vendor, last - 1)
  shift = @cashups.row((vendor, last)) else return earlier
  earlier + cents_in_shift(shift)
}

spec fn cents_in_shift(shift: Shift) -> Int { shift.paid.units - shift.change.units }

spec fn cents_standing(deposit: Deposit, vendor: Text) -> Int {
  if deposit.vendor == vendor and not deposit.is_void { deposit.amount.units } else { 0 }
}

// A total depends only on the rows that it adds up.
proof fn same_rows_add_up_alike(a: State, b: State) {
  claim every vendor: Text {
    every last: Size {
      if every n in 1..=last { a.receipts.row((vendor, n)) == b.receipts.row((vendor, n)) } {
        a.cents_in_sales(vendor, last) == b.cents_in_sales(vendor, last)
      }
    }
  }

  claim every vendor: Text {
    every last: Size {
      if every n in 1..=last { a.cashups.row((vendor, n)) == b.cashups.row((vendor, n)) } {
        a.cents_in_cashups(vendor, last) == b.cents_in_cashups(vendor, last)
      }
    }
  }
}
