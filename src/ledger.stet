// The vendors' accounts. Below, `current` is the names of the vendors who can sign in.
part of state

pub fn State.vendor_account(self, vendor: Str) -> Account {
  claim result == (@accounts.row(Text(vendor)) else Account {})

  @accounts.get(vendor) else Account {}
}

// Sorted by name.
pub fn State.vendors(self, current: [Text]) -> List<Text> {
  var names = (@accounts.all().keys() + current).sorted()
  names.dedup()
  names
}

// ## The store's rules

// The receipt that a change issued to this vendor, if it issued one.
fn new_receipt(before: State, after: State, vendor: Str) -> Receipt? {
  some(:confirmed(receipt)) = after.unfinished_sale(vendor) else return none
  key = (vendor, receipt.quote.number)
  if before.receipts.has(key) { none } else { after.receipts.get(key) }
}

// What a vendor has taken goes up by its new receipt's takings, and by nothing else.
fn counts_takings(before: State, after: State, vendor: Str) -> Bool {
  takings = new_receipt(before, after, vendor)?.quote.bill.takings() else 0
  after.vendor_account(vendor).taken - before.vendor_account(vendor).taken == takings
}
