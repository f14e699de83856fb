# Notes

## Open questions
SPEC.md is a short brief. These are the choices made where it's silent, for the owner to confirm.
- **How should a wrong clock be put right?** The machine's clock is trusted, and no command corrects a meter's date or writes off daily charges. A sale, `REGISTER` or `DAILY` while it's a year ahead leaves that meter without new steps or another allowance for a year, and a sale also adds that year's daily charges. `DAILY` on a new meter while it's behind charges for every day in between. The alternatives are a supplier's command that corrects an account, which would be an exception to rules 2 and 3, or refusing changes after a large jump until the supplier confirms the date.
- **How far is a vendor trusted?** Fully. Any vendor can see any meter's arrears, and collect its allowance with `AMOUNT 0` while the customer isn't there. Only that vendor can then fetch the voucher. There's no limit on a vendor's sales or connections, so one can fill the disk, or take every connection and shut the rest out. The supplier can't list a vendor's sales. The alternatives are a credit limit and a connection limit for each vendor, and a command that shows the supplier receipts.
- **Should a quote say that the allowance has been used?** Its note only explains the price steps. `METER` says whether the allowance has been issued, but a later quote or receipt just has no `FREE` line.
- **In what order is a payment used?** Arrears take their agreed share of the whole payment, daily charges are paid from the rest, and what remains buys electricity. So a small payment may buy none. Its quote says so, and it can still be confirmed, so that a customer can pay off charges a little at a time.
- **What happens to cents that can't buy another 0.1 kWh?** They're change, which the vendor hands back.
- **Do free units use up the cheapest step?** No. Only units that were paid for count toward the steps.
- **Does a quote hold its price?** No, since one vendor's dropped connection would then keep a customer from buying elsewhere. A quote can be confirmed only while it's still exactly right.
- **Is a voucher a real STS token?** No. It's 20 random digits, since a real one needs the supplier's keys and security module.
- **Is VAT a part of the receipt?** No. Prices and charges are taken to include it.

## Rules that must always hold
1. Every cent that I pay appears in exactly one part of my receipt.
2. My meter gets its free allowance at most once a month.
3. Splitting a purchase never earns extra cheap units.
4. Repeating a confirmation gives me the same voucher, and nobody is charged twice.
5. No voucher is issued until its quote is confirmed, and I get exactly what was quoted.
6. After a dropped connection or a crash, a vendor has to resolve the unfinished sale before starting another.
7. I never pay more toward arrears than I owe, or than my agreed share rounded up to a cent.

## Other rules
- Days and months are South African time, UTC+2.
- A meter's date never goes back. If the clock is set back, its steps and allowance don't start again, and no day is charged twice.
- An allowance that isn't collected in its month is lost. It's issued even if the meter owes money, and changing it doesn't issue it again that month.
- The cost at each step is rounded up to a cent.
- A new tariff applies at once, and what a meter has bought that month still counts toward its steps.
- Changing the daily charge leaves the days so far at the old rate. No command writes off daily charges.
- `ARREARS` replaces the balance and doesn't add to it. So look at `METER` before repeating one, since a sale may have reduced it.
- A payment that buys no units gets `VOUCHER none`. One that would all come back as change, with no allowance due, is refused.
- A quote, a refused `METER` or a line that isn't understood clears the selected meter, so every sale begins with `METER`. Only a refused amount can be typed again without it.
- Each vendor's sales are numbered from 1, and it can fetch only its own receipts. All of a vendor's connections share one unfinished sale.
- Any vendor can look up any meter's account, including its arrears.
- A client may send several lines at once. Each is answered before the next is carried out.
- Commands may be in either case. Amounts have a decimal point, and no sign, `R` or commas.
- A refused sign-in, a line over 1,024 bytes, a line that takes over 30 seconds to arrive, `ERR down` or 15 minutes of silence closes the connection.
- The limits are R100,000 for a payment, R10,000,000 of arrears, R1,000 a day, 1,000 free kWh, and ten prices from R0.01 to R100 a kWh, with steps up to 1,000,000 kWh.
