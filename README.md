# Prepaid Electricity Counter
A TCP server through which vendors sell prepaid electricity. It applies the supplier's monthly price steps, free allowances, daily charges and debt recovery, shows an itemized quote, and issues a voucher number once that's confirmed. NOTES.md has the choices that SPEC.md left open.

## Running it
    stet build
    export VENDORS="spaza:$(openssl rand -hex 16)" SUPPLIERS="office:$(openssl rand -hex 16)"
    echo "$VENDORS $SUPPLIERS"
    tmp/main --listen 127.0.0.1:9000

Each variable is a comma-separated list of `name:token`. A vendor's sales are saved under its name, so its token can be changed. The data goes in the folder that `DATA` names, or else in `data`. The connection isn't encrypted, so use a private network or a TLS tunnel.

## A sale
Connect with any client that sends lines, such as `nc`. First the supplier sets things up:

    SUPPLIER <office's token>
    TARIFF 50@2.10 350@2.65 3.80
    REGISTER 04123456789
    ALLOWANCE 04123456789 50
    ARREARS 04123456789 300 25

Then a vendor signs in with `VENDOR <spaza's token>`, and sells. Lines with `>` are the vendor's.

    > METER 04123456789
    METER 04123456789
    BOUGHT 0.0 kWh so far in 2027-01
    ALLOWANCE 50.0 kWh a month, not yet issued
    ARREARS R300.00 owed, at 25% of each payment
    OK
    > AMOUNT 200
    QUOTE 1 for meter 04123456789
    PAID       R200.00
    ARREARS     R50.00  up to 25% of the payment, leaving R250.00 owed
    ENERGY     R105.00  50.0 kWh at R2.1000
    ENERGY      R44.79  16.9 kWh at R2.6500
    CHANGE       R0.21  to hand back
    FREE         R0.00  50.0 kWh allowance for 2027-01
    UNITS 116.9 kWh
    OK CONFIRM 1 or CANCEL 1

`CONFIRM 1` returns the same items as a `RECEIPT`, with a line such as `VOUCHER 8536 7289 3613 3480 9346`, and `DONE 1` ends the sale. The next R200 that month buys less, and its quote says why:

    NOTE Prices rise in steps, and this meter had already bought 66.9 kWh in 2027-01.
    NOTE R150.00 buys 56.6 kWh now, and 66.9 kWh when the steps start again on the 1st.

## Commands
The greeting and every reply end with a line that begins with `OK` or `ERR word`. src/refusal.stet lists the words. A refused request saves nothing, but after `ERR down` or no reply, a change may or may not have been saved.

| Who | Command | What it does |
|-|-|-|
| Vendor | `AMOUNT rands` | Begins a sale to the selected meter, and quotes it. `AMOUNT 0` collects just the allowance. |
| | `CONFIRM sale` | Issues the voucher. Repeating it returns the same receipt, however much later. |
| | `CANCEL sale` | Drops a sale that hasn't been confirmed. |
| | `DONE sale` | Says that the receipt was handed over. |
| | `STATUS` | Shows the unfinished sale, if there is one. |
| Supplier | `TARIFF [kWh@price ...] price` | Sets the rands per kWh up to each monthly total, and then the price above them all. |
| | `REGISTER meter` | Adds a meter, whose number has 11 or 13 digits. |
| | `ALLOWANCE meter kWh` | Sets what's free each month. |
| | `DAILY meter rands` | Sets the daily charge, from tomorrow. |
| | `ARREARS meter rands percent` | Sets the debt, and the share of each payment that recovers it. |
| Both | `METER number` | Selects a meter, and shows its account. |
| | `PRICES`, `HELP`, `QUIT` | List the steps, list your commands, and disconnect. |

**Interrupted sales.** A sale is unfinished from its quote until `CANCEL` or `DONE`, even across a restart. Signing in shows it again, with its voucher if it was confirmed, and `METER` and `AMOUNT` get `ERR unfinished` until it's resolved. If the prices or the meter's account have changed the quote meanwhile, `CONFIRM` gets `ERR stale`: cancel it, and quote again.

## What's proved
About how a payment is divided up (src/meter.stet, src/tariff.stet and src/splitting.stet):
- Arrears, daily charges, electricity and change add up to exactly what was paid.
- The money for electricity buys as many tenths of a kWh as it can, at the steps that the month has reached.
- A meter's allowance is given in full, and only in a later month than the last one that had it.
- While the prices and the meter's terms stay the same, any number of payments in a month get no more electricity than one payment of their total on the first one's day.
- Arrears take the agreed share, rounded up to a cent, or what's owed if that's less.
- A payment adds one daily charge for each day since the account was last brought up to date, and buys electricity only once those are all paid.

About a vendor's sales (src/state.stet):
- Repeating a confirmation returns the saved receipt, and changes nothing.
- A first confirmation issues only what that vendor was quoted.
- No quote is given while the vendor has an unfinished sale, and quoting changes no meter.

The proofs cover calls that return, and assume that the store's tables work as documented.

**Checked on every save:** no receipt is changed or removed, and no meter has two receipts with free units for one month.

**Only tested:** how a purchase is divided into a line for each step, that a confirmation saves the meter's new account and refuses a stale quote, `CANCEL` and `DONE`, signing in, parsing, the printed quotes and receipts, the local date, vendors acting at once, and surviving crashes, power failures and a bad disk.
