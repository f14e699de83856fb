# Notes

## Open questions
SPEC.md is a short brief. These are the choices made where it's silent, for the owner to confirm.
- **In what order is a payment used?** Arrears take their agreed share of the whole payment, daily charges are paid from the rest, and what remains buys electricity. So a small payment may buy none. Its quote says so, and it can still be confirmed, so that a customer can pay off charges a little at a time.
- **What happens to cents that can't buy another 0.1 kWh?** They're change, which the vendor hands back.
- **Do free units use up the cheapest step?** No. Only units that were paid for count toward the steps.
- **Does a quote hold its price?** No, since one vendor's dropped connection would then keep a customer from buying elsewhere. A quote can be confirmed only while it's still exactly right.
- **Is a voucher a real STS token?** No. It's 20 random digits, since a real one needs the supplier's keys and security module.
- **Is VAT a part of the receipt?** No. Prices and charges are taken to include it.

## Rules that must always hold
1. Every cent that I pay appears in exactly one part of my receipt.
2. My meter gets its free allowance at most once a month.
3. Splitting a purchase never earns extra cheap units.
4. Repeating a confirmation gives me the same voucher, and nobody is charged twice.
5. No voucher is issued until its quote is confirmed, and I get exactly what was quoted.
6. After a dropped connection or a crash, a vendor has to resolve the unfinished sale before starting another.
7. I never pay more toward arrears than I owe, or than my agreed share rounded up to a cent.
