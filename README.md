# Prepaid Electricity Counter
This is a TCP server through which vendors, such as shops and garages, sell prepaid electricity for a South African supplier. A vendor selects a meter, enters an amount and gets an itemized quote, which says why the same money buys less late in the month. Confirming the quote issues a voucher number. The server also keeps each household's account, and what each vendor owes the supplier.

Any arrears take their agreed share of the whole payment, and daily charges are paid from the rest. What remains buys electricity, at prices that rise in steps through the month, and cents that can't buy another 0.1 kWh are change. A household may also have a free allowance each month. Days and months go by South African time, which is UTC+2.

SPEC.md is the owner's brief. NOTES.md has the rules that must always hold, and the smaller ones that this page leaves out.

## Making a first sale
Run these commands in one bash shell, from the project's folder. The first ones build the server and start it on an empty temporary folder, with one vendor and one supplier. The function `talk` connects, sends each of its arguments as a line, and prints the replies.

```bash
stet build
vendor=$(openssl rand -hex 16) supplier=$(openssl rand -hex 16)
VENDORS="spaza:$vendor" SUPPLIERS="office:$supplier" DATA=$(mktemp -d) tmp/main --listen 127.0.0.1:9000 &
until (: < /dev/tcp/127.0.0.1/9000) 2> /dev/null; do sleep 0.1; done
talk() { { printf '%s\n' "$@" QUIT >&3; cat <&3; } 3<> /dev/tcp/127.0.0.1/9000; }
```

The supplier vouches for today's date, sets the prices, and registers a meter that gets 50 kWh free each month and owes R300. Each of those five commands gets `OK Saved.`

```bash
talk "SUPPLIER $supplier" "TODAY $(TZ=SAST-2 date +%F)" "TARIFF 50@2.10 350@2.65 3.80" \
  "REGISTER 04123456789" "ALLOWANCE 04123456789 50" "ARREARS 04123456789 300 25"
```

The vendor sells R200 of electricity. Your dates, times and voucher will differ from those shown.

```bash
talk "VENDOR $vendor" "METER 04123456789" "AMOUNT 200" "CONFIRM 1" "DONE 1"
```
```text
OK Prepaid electricity counter. Sign in with VENDOR and your token.
HELLO spaza
OK Select a METER, and then enter an AMOUNT.
METER 04123456789
BOUGHT 0.0 kWh so far in 2027-01
ALLOWANCE 50.0 kWh a month, not yet issued
ARREARS R300.00 owed, at 25% of each payment
OK
QUOTE 1 for meter 04123456789
PAID       R200.00
ARREARS     R50.00  up to 25% of the payment, leaving R250.00 owed
ENERGY     R105.00  50.0 kWh at R2.1000
ENERGY      R44.79  16.9 kWh at R2.6500
CHANGE       R0.21  to hand back
FREE         R0.00  50.0 kWh allowance for 2027-01
UNITS 116.9 kWh
OK CONFIRM 1 or CANCEL 1
RECEIPT 1 for meter 04123456789 on 2027-01-09 12:00
PAID       R200.00
ARREARS     R50.00  up to 25% of the payment, leaving R250.00 owed
ENERGY     R105.00  50.0 kWh at R2.1000
ENERGY      R44.79  16.9 kWh at R2.6500
CHANGE       R0.21  to hand back
FREE         R0.00  50.0 kWh allowance for 2027-01
UNITS 116.9 kWh
VOUCHER 8536 7289 3613 3480 9346
OK Hand over the receipt, and then send DONE 1
OK Sale 1 is finished.
OK Goodbye.
```

The next R200 that month buys less, and its quote says why.

```bash
talk "VENDOR $vendor" "METER 04123456789" "AMOUNT 200" "CANCEL 2" | grep NOTE
```
```text
NOTE Prices rise in steps, and this meter had already bought 66.9 kWh in 2027-01.
NOTE R150.00 buys 56.6 kWh now, and 66.9 kWh when the steps start again on the 1st.
NOTE This meter has already had its free allowance for 2027-01.
```

Last, the vendor cashes up and looks at what it owes, and you stop the server.

```bash
talk "VENDOR $vendor" "CASHUP 1" BALANCE | grep -v -e ^OK -e ^HELLO
kill $!
```
```text
CASHUP 1 for spaza
SALES 1
FIRST sale 1 on 2027-01-09 12:00
LAST sale 1 on 2027-01-09 12:00
PAID R200.00
ARREARS R50.00
CHARGES R0.00
ENERGY R149.79 for 66.9 kWh
CHANGE R0.21
FREE 50.0 kWh, allowances 1
TAKEN R199.79
ACCOUNT spaza taken R199.79, deposited R0.00, owes R199.79, limit none, cash-ups 1
```

## Running it for real
**Callers.** `VENDORS` and `SUPPLIERS` are each a comma-separated list of `name:token`. Any client that sends lines can connect, and signs in with `VENDOR token` or `SUPPLIER token`. The connection isn't encrypted, so use a private network or a TLS tunnel.
- No token may appear twice, in one list or across both. A vendor's name has to be one word, so that the supplier's commands can name it, or the server exits with status 2 before it listens.
- Nobody can sign in with a token that has a space in it, and the server doesn't warn of one.
- A vendor's sales and account are saved under its name, so its token can be changed. One name twice in `VENDORS` is one vendor with two tokens.
- A vendor should finish its sale, cash up and settle before it's removed or renamed. Nobody else can fetch its voucher or close its shift, and a new name starts with no debt and no limit.
- A former vendor whose name had a space stays in `BALANCE`, but no command can name it, so its account can't be settled.

**Data.** The data goes in the folder that `DATA` names, or else in `data`. After the first start, set `DATA_THERE=1`, so that the server won't start empty if that folder is missing. Nothing backs it up, but you can copy it while the server is stopped.
- Going back to a copy forgets the sales since then, so their numbers, allowances and cheap units can be issued again. It also forgets later deposits, limits, cash-ups, replacements and corrections.
- A log that's cut short after a crash, as by an incomplete copy, opens without its later sales.
- A restored copy keeps whatever file modes it was given, and has vouchers in it. So make sure that other users can't read it.
- An earlier version refuses to start on data that it can't keep in full, so don't count on going back to one.

## Commands
The greeting and every reply end with a line that begins with `OK` or `ERR word`. src/refusal.stet lists the words. A refused request saves nothing, but after `ERR down` or no reply, a change may or may not have been saved.

| Who | Command | What it does |
|-|-|-|
| Vendor | `AMOUNT rands` | Begins a sale to the selected meter, and quotes it. `AMOUNT 0` collects just the allowance. |
| | `CONFIRM sale` | Issues the voucher. Repeating it returns the same receipt, however much later. |
| | `CANCEL sale` | Drops a sale that hasn't been confirmed. |
| | `DONE sale` | Says that the receipt was handed over. |
| | `STATUS` | Shows the unfinished sale, if there is one. |
| | `CASHUP number` | Closes the shift, if that's the next number, and totals it. An earlier number repeats that cash-up. |
| Supplier | `TODAY YYYY-MM-DD` | Sets the trusted date, even to an earlier one. It gets `ERR clock` unless that's the clock's date in South Africa. |
| | `TARIFF [kWh@price ...] price` | Sets the rands per kWh up to each monthly total, and then the price above them all. |
| | `REGISTER meter` | Adds a meter, whose number has 11 or 13 digits. |
| | `REPLACE old new` | Moves a household to a new meter, which needs no `REGISTER`. Repeating it changes nothing. |
| | `UNREPLACE old new` | Undoes a replacement, unless there has been a sale to the new number. |
| | `ALLOWANCE meter kWh` | Sets what's free each month. |
| | `DAILY meter rands` | Sets the daily charge, from tomorrow. The days so far stay at the old rate. |
| | `CHARGES meter rands` | Lowers the unpaid daily charges to that figure, from 0 to R10,000,000. |
| | `ARREARS meter rands percent` | Sets the debt, and the share of each payment that recovers it. |
| | `DEPOSIT vendor reference rands` | Records R0.01 to R10,000,000 that a vendor has paid in. Repeating it changes nothing. |
| | `VOID reference` | Undoes a deposit. Its reference can't be used again. |
| | `LIMIT vendor rands` | Sets the most that a vendor may owe, from 0 to R10,000,000, or `none`. |
| | `CASHUP vendor number` | Reads a closed cash-up. |
| Both | `METER number` | Selects a meter, and shows its account. |
| | `BALANCE` | Shows a vendor its own account, and the supplier every vendor's. |
| | `PRICES`, `HELP`, `QUIT` | List the steps, list your commands, and disconnect. |

**Figures.** Rands and kWh may have at most two digits after the point, so `1.500` is refused, and not read as R1.50. Prices per kWh have up to four places, and may have more zeros.

**Interrupted sales.** A sale is unfinished from its quote until `CANCEL` or `DONE`, even across a restart. Signing in shows it again, with its voucher if it was confirmed, and `METER` and `AMOUNT` get `ERR unfinished` until it's resolved. If the prices or the meter's account have changed the quote meanwhile, `CONFIRM` gets `ERR stale`: cancel it, and quote again.

While the unfinished sale has a voucher for a number that stands replaced, signing in and `STATUS` add this after the `UNFINISHED` line. The receipt doesn't change.

    WARNING This voucher is for a meter that has since been replaced. Refer the customer to the supplier.

**A broken meter.** After `REPLACE`, the household carries on under the new number with its whole account: its allowance, its daily charge, its unpaid charges, and its arrears with their share. The month's steps and allowance don't start again. A new meter can be replaced in its turn.
- While the replacement stands, the old number is out of service. `METER`, `ALLOWANCE`, `DAILY`, `CHARGES` and `ARREARS` get `ERR replaced` for it, and `REGISTER` gets `ERR registered`.
- A sale to it that wasn't yet confirmed gets `ERR replaced` too: cancel any quote, and quote again for the new number. Earlier receipts keep the old number, and vendors' accounts and cash-ups don't change.
- The new number has to be unused, or else *spare*: another number that `REGISTER` added, which is in service, has never had a confirmed sale, and now has no allowance, daily charge, unpaid charges or arrears.
- Repeating a `REPLACE` that stands is accepted however much later, whatever the clock says. Any other gets, in this order, `ERR unregistered` if the old number isn't in use, `ERR replaced` if it has been replaced, `ERR registered` if the new number is neither unused nor spare, and `ERR clock`.

**A mistyped replacement.** `UNREPLACE` puts the old number back in service, with the account as it now stands, whatever the clock says. The new number is then as if it had never been used, so quoting or confirming for it gets `ERR unregistered`.
- **A replacement can't be undone after a sale to the new number.** So check it with `METER` before the customer buys.
- The refusals are, in this order, `ERR no_replacement` unless that replacement stands, `ERR replaced` if the new number has itself been replaced, and `ERR sold` if a sale to it was ever confirmed.
- A number that a version without `UNREPLACE` brought into use counts as having had a sale. So that version's replacements can't be undone, and none of its meters is spare.

**A mistyped daily charge.** Put the rate right with `DAILY`, and what's owed with `CHARGES`, which first brings the account up to date. It gets `ERR bad_owed` for a bad figure, then the same refusals as `DAILY` for the meter and the clock, and last `ERR too_much` if the figure is more than is owed.

**A vendor's account.** A sale's takings are what was paid, less its change, and count when it's first confirmed. A vendor owes its takings, less its deposits, or is `ahead` if those are more. Sales that a version without `BALANCE` confirmed count nowhere.
- The vendors are those in `VENDORS`, and any former ones who ever had a counted sale, a deposit, a limit or a cash-up. Names match exactly.
- A reference is 1 to 32 ASCII letters, digits or hyphens, ignoring case. It belongs to one deposit, among all vendors.
- Nobody has a limit until the supplier sets one. `AMOUNT` and a first `CONFIRM` then get `ERR credit` if the takings would leave the vendor owing more, and nothing else is wrong. The meter stays selected, or the quote open, so it can be tried again after a deposit. A sale with no takings is never refused for this.
- `LIMIT` and `VOID` may leave a vendor over its limit, which undoes no sale.

**Cash-ups.** Each vendor's are numbered from 1. One totals the sales since the last, and doesn't change what's owed. A shift can't be closed during an unfinished sale. An empty one can, and has no `FIRST` or `LAST` line.

**Connections.** A vendor may have 20 signed in at once. A further sign-in gets `ERR busy` and is closed, and the first 20 and any unfinished sale are untouched. A place is freed whenever a connection ends, which takes up to 15 minutes if the till vanishes without closing it. The supplier has no such limit.

**A wrong clock.** The server saves a trusted date, which `TODAY` sets and each newly confirmed sale moves forward to the clock's date. New data has none, and nor does data from a version without `TODAY`. While there's none, or the clock's date is more than 7 days before or after it, `METER`, `AMOUNT`, a first `CONFIRM`, `REGISTER`, a first `REPLACE`, `DAILY` and `CHARGES` get `ERR clock`, and everything else still works. The supplier then checks the clock, and sends `TODAY` with the date from a calendar, not from the server. This has limits:
- An error of 7 days or less goes unnoticed, and a sale then moves the trusted date with it.
- `DAILY` and `CHARGES` bring an account up to the clock's date. If a fast clock is then set back, those days are owed early, though none is charged twice. So `CHARGES` is sure to raise nothing only from the clock's date on.
- Over 7 days without a sale needs `TODAY` again.
- No account's date or month is corrected afterwards.

## What's proved
The compiler proves these rules for every input. A sentence that's marked † is proved only for data that began empty under this version, and isn't checked at startup.

- **Every cent.** Arrears, daily charges, electricity and change add up to exactly what was paid. Arrears take their agreed share, rounded up to a cent, or what's owed if that's less. Each day is charged once, and the rest buys all the electricity that it can, at the steps that the month has reached.
- **The allowance.** It's given in full, and only in a later month than the last one that had it. At most one of a household's receipts for a month has it, whichever of its meters they're for.†
- **Splitting a purchase.** While the prices and the terms stay the same, several payments in a month get no more electricity than one payment of their total on the first one's day. No household is sold the same part of a step twice in a month.†
- **Vouchers.** A first confirmation issues just what that vendor was quoted, and only while that's still exactly right. Repeating it returns the saved receipt, and no receipt is ever changed. Each digit of a voucher is drawn at random, so only chance keeps two from being equal.
- **Unfinished sales.** A vendor's next sale begins only once its last has ended. A new quote can be confirmed at once, and any unfinished sale can be resolved, whatever the clock says.†
- **The clock.** No account's date, daily charges or month is moved by a clock that's more than 7 days from the trusted date.
- **The supplier's commands.** Each changes only what it names, except that `DAILY` and `CHARGES` first bring the account up to date. After `CHARGES`, no meter owes more than it would have, from the clock's date on.
- **Replacements.** No voucher is issued for a number that stands replaced, and a replacement can't be undone after a sale to the new number. Making or undoing one gives the number that comes into service just the account that the other had, and a spare meter that takes over owed nothing.†
- **Vendors' accounts.** Each new sale and deposit is counted once, no takings leave a vendor over its limit, and a closed cash-up never changes. A vendor owes exactly its receipts' takings, less its deposits that stand, and its cash-ups and open shift add up to those takings.†
- **Callers.** A vendor can't use the supplier's commands, sells only under its own name, and has at most 20 places for connections. Other vendors' sales and accounts make no difference to its answers, except through the meters and the trusted date, which all vendors share. That doesn't cover timing.

The rules in src/rules.stet are also checked before every save, on any data, and the store refuses a second allowance in a month for one meter number. `stet prove --list-claims` lists every claim in full.

The proofs have these limits:
- They cover calls that return, and assume that the store and the random numbers work as documented. A command that's accepted can still fail to be saved.
- Apart from the rules about roles, they begin once a line has been read as a command, and end before its reply is printed.
- They take a trusted clock as right. A meter that was saved under a later date goes by that date, so nothing proves that its steps and allowance start again each real month.

## What's only tested
Only the tests check what follows. `stet test --scripts` runs them, along with this page's example.
- The server checks its settings, gives each token its name and role, and frees a place when its connection ends, and not before.
- It reads each line as the right command, with the right figures, and gives that command the current time and the right list of vendors.
- It prints quotes, receipts, notes, accounts and cash-ups correctly, and adds up a cash-up's lines other than `TAKEN`.
- `METER` shows the meter that it named, or is refused during a sale. Signing in and `STATUS` show an unfinished sale and any warning, and the supplier's `BALANCE` lists each vendor once.
- Each refusal has the right word, and comes in the right order. Only some of that is proved.
- An earlier version's data opens, its receipts are repeated word for word, and its numbers count as having had a sale.
- A change is on disk before its reply, which is sent before the next line is carried out. Other users of the machine can't read the files that the server creates.
- The rules survive callers who act at once, crashes, power failures and a bad disk.
