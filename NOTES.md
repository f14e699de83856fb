# Notes

## Rules that must always hold
1. Every cent that I pay appears in exactly one part of my receipt.
2. My household gets its free allowance at most once a month, and splitting a purchase never earns it extra cheap units. That's so even if its meter is replaced, or that's undone.
3. No voucher is issued until its quote is confirmed, or for a number while it stands replaced, and I get exactly what was quoted.
4. Repeating a confirmation gives me the same receipt and voucher, whatever the clock says and whichever version issued it, and nobody is charged twice.
5. A vendor has to resolve its unfinished sale before starting another, even after a dropped connection or a crash, and can do so whatever the clock says.
6. I never pay more toward arrears than I owe, or than my agreed share rounded up to a cent.
7. No account's date, daily charges or month is moved by a clock that's more than 7 days from the trusted date.
8. Making or undoing a replacement neither loses nor doubles a cent that my household owes, or a day's charge.
9. Correcting my daily charges never raises what I owe, from the clock's date on.
10. A vendor owes exactly its receipts' takings, less each deposit that stands, counted once, whatever is repeated or interrupted. Sales that a version without accounts confirmed count nowhere.
11. Every counted sale is in exactly one cash-up or the open shift, and a closed cash-up never changes.
12. No sale with takings leaves its vendor owing more than its limit.
13. No vendor can see another's account or cash-ups.
14. No vendor has more than 20 connections signed in.

## Other rules
**Payments**
- A payment that buys no units can still be confirmed, and gets `VOUCHER none`. Its quote says so. One that would all come back as change, with no allowance due, is refused.
- The cost at each step is rounded up to a cent. Prices and charges include VAT, which isn't a part of the receipt.
- Only units that were paid for count toward the steps. A new tariff applies at once, and what the month has bought still counts.
- An allowance that isn't collected in its month is lost. It's issued even if the meter owes money, and changing it doesn't issue it again that month.
- If an earlier sale issued the allowance for a quote's month, the quote and its receipt say so in their last note, even if the allowance has since been changed or set to 0.
- A voucher is 20 digits, and not an STS token.

**Sales**
- A quote, a refused `METER` or a line that isn't understood clears the selected meter, so every sale begins with `METER`. Only a refused amount can be typed again without it.
- A quote holds neither its price nor any credit. It can be confirmed whenever its number is in service and it's exactly right, including its notes, for the account that the number then has. It's never moved to another number.
- A quote that an earlier version left open can still be confirmed, and its receipt has just the notes that it had.
- Each vendor's sales are numbered from 1, and it can fetch only its own receipts. All of its connections share one unfinished sale, which any of them can confirm.
- Vendors are trusted. Any vendor can look up any meter's account, including its arrears, and collect its allowance while the customer isn't there. The supplier sees each vendor's totals, but can't list its sales.

**Terms**
- `ARREARS` replaces the balance, and `CHARGES` sets the figure as of today, giving nothing back for charges that were paid. So look at `METER` before repeating either: a sale may have reduced the arrears, and a later `CHARGES` writes off the days between.
- A command with a malformed meter number and a malformed figure gets `ERR bad_meter`, except `CHARGES`.

**Replacements**
- A sale with no voucher or no takings is a sale like any other: it's refused for a replaced number, and once confirmed, its number has had a sale.
- `ERR replaced` doesn't give the new number.
- Nothing is given back for units that were left in a broken meter, or for a voucher that wasn't entered.
- A registered meter that has taken over an account no longer counts as one that `REGISTER` added. So it can't take over another, and `UNREPLACE` leaves it unregistered.
- An undone replacement is forgotten, so a late repeat of its `REPLACE` makes it again.

**The clock**
- A meter's date never goes back, so setting the clock back doesn't start its steps or its allowance again.
- If the clock steps back by a minute or less, changes, including `TODAY`, go by the time of the last change until it catches up.
- A command's other refusals come before `ERR clock`, except `stale`, `too_little`, `too_much` and `credit`.

**Vendors' accounts**
- A limit that was removed, a deposit that was voided, a sale with no takings and an empty cash-up all keep a former vendor listed. `LIMIT vendor none` for a vendor that has never had a limit doesn't.
- `BALANCE` sorts names by their bytes, so capitals come first.
- `DEPOSIT` gets `ERR no_vendor` before `ERR reference`. A malformed reference in `VOID` gets `ERR bad_deposit`.
- A cash-up's number that's 0 or isn't a number gets `ERR no_cashup`, whichever vendor is named. A number that would close nothing never gets `ERR unfinished`.
- A cash-up's `FIRST` and `LAST` go by the order of the sales, even if the clock was set back between them.

**Lines and connections**
- A client may send several lines at once. Each is answered before the next is carried out.
- Commands, and `none` in `LIMIT`, may be in either case. Amounts have a decimal point, and no sign, `R` or commas.
- The limits are R100,000 for a payment, R10,000,000 of arrears, R1,000 a day, 1,000 free kWh, and ten prices from R0.01 to R100 a kWh, with steps up to 1,000,000 kWh.
- A refused sign-in, a line over 1,024 bytes, a line that takes over 30 seconds to arrive, `ERR down` or 15 minutes of silence closes the connection.
