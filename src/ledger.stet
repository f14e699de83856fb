// The vendors' accounts. Below, `current` is the names of the vendors who can sign in.
part of state

pub fn State.vendor_account(self, vendor: Str) -> VendorAccount {
  claim result == (@vendor_accounts.row(Text(vendor)) else VendorAccount {})

  @vendor_accounts.get(vendor) else VendorAccount {}
}

// Sorted by name.
pub fn State.vendors(self, current: [Text]) -> List<Text> {
  claim result.is_sorted()
  claim every name: Text { result.has(name) == @is_vendor(name, current) }

  var names = (@vendor_accounts.all().keys() + current).sorted()
  names.dedup()
  names
}

fn State.check_vendor(self, vendor: Str, current: [Text]) {
  if not @vendor_accounts.has(vendor) and not current.has(vendor) { fail Refusal.no_vendor }
}

// ## Deposits

pub fn State.deposit(
  edit self,
  vendor: Str,
  reference: Reference,
  amount: DepositAmount,
  current: [Text],
) {
  // **A reference is used once.** Repeating its deposit does nothing, and any other use is refused.
  spec earlier = (old @deposits).row(reference)
  spec recorded = Deposit { vendor, amount }
  claim if not (old self).is_vendor(vendor, current) {
    fails Refusal.no_vendor
  } else if earlier is none or earlier == recorded {
    succeeds and @deposits.row(reference) == recorded
  } else {
    fails Refusal.reference
  }

  claim if succeeds and earlier is none {
    @differs_only_by_deposit(old self, vendor, reference, amount.units)
  } else {
    identical(self, old self)
  }

  @check_vendor(vendor, current)
  deposit = Deposit { vendor, amount }
  if @deposits.get(reference) is some(saved) {
    if saved != deposit { fail Refusal.reference }
    return
  }

  account = @vendor_account(vendor)
  @vendor_accounts.put(vendor, VendorAccount { ..account, deposited: account.deposited + amount })
  @deposits.insert(reference, deposit)
}

pub fn State.void(edit self, reference: Reference) {
  // **A deposit is undone once,** however often that's repeated.
  spec earlier = (old @deposits).row(reference)
  claim if earlier is none { fails Refusal.no_deposit } else { succeeds }
  claim if earlier is some(deposit) and not deposit.is_void {
    @deposits.row(reference) == Deposit { ..deposit, is_void: true }
      and @differs_only_by_deposit(old self, deposit.vendor, reference, -deposit.amount.units)
  } else {
    identical(self, old self)
  }

  deposit = @deposits.get(reference) else fail Refusal.no_deposit
  if deposit.is_void { return }

  account = @vendor_account(deposit.vendor)
  @vendor_accounts.put(deposit.vendor, VendorAccount {
    ..account,
    deposited: account.deposited - deposit.amount,
  })

  @deposits.put(reference, Deposit { ..deposit, is_void: true })
}

// ## The limit

pub fn State.set_limit(edit self, vendor: Str, limit: CreditLimit?, current: [Text]) {
  // **Any limit can be set,** whatever the vendor owes, and nothing else changes.
  claim if (old self).is_vendor(vendor, current) { succeeds } else { fails Refusal.no_vendor }

  spec earlier = (old @vendor_accounts).row(Text(vendor)) else VendorAccount {}
  claim if succeeds and earlier.limit != limit {
    @vendor_accounts.row(Text(vendor)) == VendorAccount { ..earlier, limit }
      and @vendor_accounts.differs_only_at(old @vendor_accounts, Text(vendor))
      and identical(self, State { ..old self, vendor_accounts: @vendor_accounts })
  } else {
    identical(self, old self)
  }

  @check_vendor(vendor, current)
  account = @vendor_account(vendor)
  if account.limit != limit {
    @vendor_accounts.put(vendor, VendorAccount { ..account, limit })
  }
}

fn State.check_credit(self, vendor: Str, bill: Bill) {
  if not @vendor_account(vendor).has_credit_for(bill.takings()) { fail Refusal.credit }
}

// ## Cash-ups

pub fn State.closed_cashup(self, vendor: Str, number: CashupNumber, current: [Text]) -> Shift {
  claim if not @is_vendor(vendor, current) {
    fails Refusal.no_vendor
  } else if @cashups.row((Text(vendor), number)) is some(shift) {
    succeeds and result == shift
  } else {
    fails Refusal.no_cashup
  }

  @check_vendor(vendor, current)
  @cashups.get((vendor, number)) else fail Refusal.no_cashup
}

// The vendor's own CASHUP.
pub fn State.cash_up(edit self, vendor: Str, number: CashupNumber) -> Shift {
  // **An earlier number** repeats that cash-up, and only the next one closes the shift.
  spec earlier = (old @cashups).row((Text(vendor), number))
  spec was = (old @vendor_accounts).row(Text(vendor)) else VendorAccount {}
  claim if earlier is some(shift) {
    succeeds and result == shift
  } else if number != was.cashups + 1 {
    fails Refusal.no_cashup
  } else if (old self).unfinished_sale(vendor) is not none {
    fails Refusal.unfinished
  } else {
    succeeds and result == was.shift
  }

  // **Closing** saves the shift and begins an empty one. It doesn't change what's owed.
  claim if succeeds and earlier is none {
    @cashups.row((Text(vendor), number)) == result
      and @vendor_accounts.row(Text(vendor))
        == VendorAccount { ..was, cashups: number, shift: Shift {} }
      and @cashups.differs_only_at(old @cashups, (Text(vendor), number))
      and @vendor_accounts.differs_only_at(old @vendor_accounts, Text(vendor))
      and identical(self, State {
        ..old self,
        vendor_accounts: @vendor_accounts,
        cashups: @cashups,
      })
  } else {
    identical(self, old self)
  }

  if @cashups.get((vendor, number)) is some(closed) { return closed }

  account = @vendor_account(vendor)
  if number != account.cashups + 1 { fail Refusal.no_cashup }
  if @unfinished_sale(vendor) is not none { fail Refusal.unfinished }

  @cashups.insert((vendor, number), account.shift)
  @vendor_accounts.put(vendor, VendorAccount { ..account, cashups: number, shift: Shift {} })
  account.shift
}

// ## Terms for the claims

// Whether the bill has takings, and they'd leave the vendor owing more than its limit.
spec fn State.breaks_limit(self, vendor: Str, bill: Bill) -> Bool {
  account = @vendor_accounts.row(Text(vendor)) else return false
  limit = account.limit else return false
  takings = bill.paid.units - bill.change.units
  takings > 0 and account.taken.units + takings - account.deposited.units > limit.units
}

spec fn State.is_vendor(self, vendor: Str, current: [Text]) -> Bool {
  @vendor_accounts.row(Text(vendor)) is not none or current.has(Text(vendor))
}

// Whether this is `was` with that one deposit changed, and its vendor's total moved by `cents`.
spec fn State.differs_only_by_deposit(
  self,
  was: State,
  vendor: Str,
  reference: Reference,
  cents: Int,
) -> Bool {
  earlier = was.vendor_accounts.row(Text(vendor)) else VendorAccount {}
  identical(self, State { ..was, vendor_accounts: @vendor_accounts, deposits: @deposits })
    and @deposits.differs_only_at(was.deposits, reference)
    and @vendor_accounts.differs_only_at(was.vendor_accounts, Text(vendor))
    and @vendor_accounts.row(Text(vendor)) is some(account)
    and account == VendorAccount { ..earlier, deposited: account.deposited }
    and account.deposited.units == earlier.deposited.units + cents
}
