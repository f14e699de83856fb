// The proof that a vendor's sales, vouchers and account are its own. The server doesn't run this.
part of state

pub type SaleRequest =
  | status
  | quote(MeterNumber, Payment)
  | confirm(SaleNumber, Voucher)
  | cancel(SaleNumber)
  | finish(SaleNumber)
  | balance
  | cash_up(CashupNumber)

type Answer =
  | status(Sale?, has_warning: Bool)
  | shown(Sale)
  | account(VendorAccount)
  | cashup(Shift)
  | ended
  | refused(Refusal)

// Another vendor's till, receipts, account and cash-ups make no difference to what a vendor is
// given or refused, and nor do the records of deposits. The meters' accounts and the trusted date
// are the same in both, since all vendors share those.
pub fn hides_other_vendors(
  edit state: State,
  vendor: Str,
  request: SaleRequest,
  now: Moment,
  other: Str,
  other_till: Till,
  other_receipt: Receipt,
  other_account: VendorAccount,
  other_cashup: (CashupNumber, Shift),
  any_deposit: (Reference, Deposit),
) -> Bool fails nothing {
  claim result

  if other == vendor { return true }
  var changed = copy state

  // allow(lost-edit): this State exists only to be compared with the real one.
  changed.tills.put(other, other_till)
  changed.receipts.put((other, other_receipt.quote.number), other_receipt)
  changed.vendor_accounts.put(other, other_account)
  changed.cashups.put((other, other_cashup.0), other_cashup.1)
  changed.deposits.put(any_deposit.0, any_deposit.1)
  answer(edit state, vendor, request, now) == answer(edit changed, vendor, request, now)
}

fn answer(edit state: State, vendor: Str, request: SaleRequest, now: Moment) -> Answer {
  {
    match request {
      :status => :status(state.unfinished_sale(vendor), state.has_useless_voucher(vendor))
      :quote(meter, paid) => :shown(:quoted(state.quote(vendor, meter, paid, now)))
      :confirm(number, voucher) => :shown(:confirmed(state.confirm(vendor, number, now, voucher)))
      :balance => :account(state.vendor_account(vendor))
      :cash_up(number) => :cashup(state.cash_up(vendor, number))
      :cancel(number) => {
        state.cancel(vendor, number)
        :ended
      }
      :finish(number) => {
        state.finish(vendor, number)
        :ended
      }
    }
  } catch refusal {
    :refused(refusal)
  }
}
