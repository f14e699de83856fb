# Notes

## Rules that must always hold
1. Every cent that I pay appears in exactly one part of my receipt.
2. My meter gets its free allowance at most once a month, even if it's replaced, or that's undone.
3. Splitting a purchase never earns extra cheap units, even between a meter and its replacement, or if that's undone.
4. Repeating a confirmation gives me the same voucher, and nobody is charged twice.
5. No voucher is issued until its quote is confirmed, and I get exactly what was quoted.
6. After a dropped connection or a crash, a vendor has to resolve the unfinished sale before starting another.
7. I never pay more toward arrears than I owe, or than my agreed share rounded up to a cent.
8. No account's date, daily charges or month is moved by a clock that's more than 7 days from the trusted date.
9. Whatever the clock says, I can resolve my unfinished sale and fetch any receipt of mine again.
10. No vendor has more than 20 connections signed in.
11. A vendor owes exactly its receipts' takings, less each deposit that stands, counted once, whatever is repeated or interrupted. Sales that a version without accounts confirmed count nowhere.
12. Every counted sale is in exactly one cash-up or the open shift, and a closed cash-up never changes.
13. No sale with takings leaves its vendor owing more than its limit.
14. No vendor can see another's account or cash-ups.
15. No new voucher is issued for a number while it stands replaced.
16. Making or undoing a replacement neither loses nor doubles a cent that my household owes, or a day's charge.
17. Correcting my daily charges never raises what I owe, from the clock's date on.

## Other rules
- Arrears take their agreed share of the whole payment, daily charges are paid from the rest, and what remains buys electricity. So a small payment may buy none. Its quote says so, and it can still be confirmed.
- Cents that can't buy another 0.1 kWh are change, which the vendor hands back.
- Only units that were paid for count toward the steps, so free units don't use up the cheapest one.
- A quote doesn't hold its price. It can be confirmed only while it's still exactly right, including its notes.
- A voucher is 20 random digits, and not an STS token. Vouchers are unique only by chance.
- VAT isn't a part of the receipt. Prices and charges include it.
- If an earlier sale issued the meter's allowance for a quote's month, the quote and its receipt say so in their last note, even if the allowance has since been changed or set to 0.
- A receipt is always repeated as it was first issued, even one from an earlier version. A quote that an earlier version left open can still be confirmed, and its receipt has just the notes that it had.
- Days and months are South African time, UTC+2.
- A meter's date never goes back. If the clock is set back, its steps and allowance don't start again, and no day is charged twice.
- A sale to a meter that has since been replaced is refused even if it would buy no units. Its quote stays open until it's canceled, and is never moved to the new number.
- `ERR replaced` doesn't give the new number.
- Nothing is given back for units that were left in a broken meter, or for a voucher that wasn't entered.
- Any confirmed sale counts as a sale to its number, even one that had no voucher or no takings.
- `REPLACE` and `UNREPLACE` leave open quotes alone. One can be confirmed whenever its number is in service and it's exactly right for the account that the number then has.
- A registered meter that has taken over an account no longer counts as one that `REGISTER` added. So it can't take over another, and `UNREPLACE` leaves it unregistered.
- An undone replacement is forgotten, so a late repeat of its `REPLACE` makes it again.
- A command's other refusals come before `ERR clock`, except `stale`, `too_little`, `too_much` and `credit`.
- If the clock steps back by a minute or less, changes, including `TODAY`, go by the time of the last change until it catches up.
- An allowance that isn't collected in its month is lost. It's issued even if the meter owes money, and changing it doesn't issue it again that month.
- The cost at each step is rounded up to a cent.
- A new tariff applies at once, and what a meter has bought that month still counts toward its steps.
- Changing the daily charge leaves the days so far at the old rate.
- `CHARGES` sets the figure as of today, and gives nothing back for charges that were paid. Repeating one on a later day writes off the days between, so look at `METER` first.
- If both of its arguments are malformed, `CHARGES` gets `ERR bad_owed`. The other commands check the meter's number first.
- `ARREARS` replaces the balance and doesn't add to it. So look at `METER` before repeating one, since a sale may have reduced it.
- A payment that buys no units gets `VOUCHER none`. One that would all come back as change, with no allowance due, is refused.
- A quote, a refused `METER` or a line that isn't understood clears the selected meter, so every sale begins with `METER`. Only a refused amount can be typed again without it.
- Each vendor's sales are numbered from 1, and it can fetch only its own receipts. All of a vendor's connections share one unfinished sale.
- Vendors are trusted. Any vendor can look up any meter's account, including its arrears, and collect its allowance while the customer isn't there. The supplier sees each vendor's totals, but can't list its sales.
- A quote doesn't reserve any credit, so a `LIMIT` or a `VOID` can stop it from being confirmed.
- `LIMIT vendor none` for a vendor that has never had a limit doesn't count as having had one. A limit that was removed, a deposit that was voided, a sale with no takings and an empty cash-up all keep a former vendor listed.
- `DEPOSIT` gets `ERR no_vendor` before `ERR reference`. A malformed reference in `VOID` gets `ERR bad_deposit`.
- A cash-up's number that's 0 or isn't a number gets `ERR no_cashup`, whichever vendor is named. A number that would close nothing never gets `ERR unfinished`.
- A cash-up's `FIRST` and `LAST` go by the order of the sales, even if the clock was set back between them.
- No command can name a former vendor whose name has a space, so its account can't be settled or moved to a new name. A name in `SUPPLIERS` may still have a space.
- `BALANCE` sorts names by their bytes, so capitals come first.
- A client may send several lines at once. Each is answered before the next is carried out.
- Commands, and `none` in `LIMIT`, may be in either case. Amounts have a decimal point, and no sign, `R` or commas.
- A refused sign-in, a line over 1,024 bytes, a line that takes over 30 seconds to arrive, `ERR down` or 15 minutes of silence closes the connection.
- The limits are R100,000 for a payment, R10,000,000 of arrears or in `CHARGES`, R1,000 a day, 1,000 free kWh, and ten prices from R0.01 to R100 a kWh, with steps up to 1,000,000 kWh.
