# Reviews

## 2027-01-09, at 9197809
**No bug found.** Everything below was run on the built server.

### What was tried
- 67,000 random commands against a separately written model, with replacements, kills, and a clock that jumped both ways. Every itemized amount, total and refusal agreed.
- 584,000 sales by 24 vendors at once to 500,000 meters, through 16 kills and shutdowns. No sale was lost or doubled, and no allowance came twice. Each restart took under a second.
- Odd and huge figures, dates, tariffs and references, bad UTF-8, lines at the size limit, lines cut off or stalled, and 27 odd values of `VENDORS`.
- 1,200 silent strangers, a vendor's 21st connection, and two servers on one data folder.
- Data files cut short, damaged, removed, replaced while in use and reached through a link, and writes that fail. Lost data was refused or logged, apart from question 8.
- A replacement on each of the three earlier versions' data.

### For the owner to decide
These could hurt a user, worst first. All but 7 and 8 follow from rules in README.md or NOTES.md.

1. **Should a `REPLACE` with the wrong old number be undoable?** B owes R5,000 at 50%, and the office types `REPLACE B C` for `REPLACE A C`. It gets just `OK Saved.`, and A's household then pays R100 of its R200 toward B's debt. B's working meter can never be sold to again: `REPLACE C B` and `REGISTER B` get `ERR registered`. So does the intended `REPLACE A C`.
2. **Should the office be able to correct daily charges?** `DAILY A 350`, typed for 3.50 and put right a week later, left R2,450 owed. A payment of R200 then bought nothing. No command writes that off.
3. **Should it be able to correct a meter's date?** With the clock five days fast on 25 February, a sale used March's allowance and cheap units, and February's allowance was lost. With it a year fast, and `TODAY` copied from it, one sale added R1,277.50 of charges and stopped the steps and allowance from restarting for a year. `REPLACE` carries all of that over.
4. **Should a vendor be warned of a voucher for a meter that has since been replaced?** A sale of R200 is confirmed, the connection drops, and the meter is replaced. Signing in says "Hand over the receipt", for a voucher that no meter will take. `CANCEL` is refused, and the month's cheap units stay used. This is a case of the open question in NOTES.md.
5. **Should the office be able to finish a former vendor's business?** Once a vendor is out of `VENDORS`, nobody can fetch the voucher of its unfinished sale, or cash up its last shift, until it's put back. A renamed vendor starts with no debt and no limit: spaza, over its limit, sold again at once as spaza2.
6. **Should `ARREARS` be safe to repeat?** After `ARREARS A 300 50` and a sale that pays off R100, the same line, as after a lost reply, puts the debt back to R300.
7. **Should a token with a space stop the server from starting, as such a name does?** Nobody can sign in with one. With `VENDORS="spaza:TOKEN garage:TOKEN"`, which has a space for its comma, the server starts with no warning, and both vendors get `ERR bad_token`.
8. **Should the server start on a log that was cut short after a crash?** With state.1 cut in half, as by an incomplete copy, it started with 10 of 30 sales, and confirmed sale 11 again with a new receipt. It logged only that it had removed 278 bytes. After a clean stop, the same cut is refused.
9. **Are vendors and the office still to be trusted this far?** Any vendor can collect any meter's allowance with `AMOUNT 0`, and only that vendor can fetch the voucher. And with `ulimit -n 1024`, 704 connections, nearly all the supplier's, gave every newcomer `ERR busy`.

## 2027-01-09, at 43fb5cd
**No bug found.** This review looked where the one above didn't. Everything below was run on the built server.

### What was tried
- Upgrades from builds of the three earlier versions, each killed with 160,000 sales and two unfinished ones, and then killed repeatedly while the new version started. Every receipt was repeated word for word, and after 20,000 replacements no allowance came twice.
- 800 days on one process, with its clock moved a day at a time: 20,000 sales, 594 replacements and 4,800 cash-ups. Daily charges, arrears, allowances and cash-ups all agreed with the printed receipts.
- A confirmation whose sync took 6 or 70 seconds, or failed, while another connection canceled it. No sale was both charged and canceled, even after a restart.
- A copy restored over newer data, folders that mixed two ages of data, an empty folder with `DATA_THERE`, and going back to each earlier version. Each opened whole or was refused.
- 1.7 million meters in 64 MB, until memory was full. New sales were refused, and unfinished ones could still be resolved.
- 3,500 vendors, and 400,000 of the largest deposit, with repeats, voids and a kill.
- Batches of 500,000 lines, clients that half-close or never read, 1,500 strangers that send one byte, and 300 wrong tokens. None held up another vendor.
- 20 silent tills, in real time. Their places came free after 15 minutes, with the unfinished sale intact.
- `VENDORS` as JSON, reversed, and with a token inside a name. No startup message showed a token.

README.md says that a version without `REPLACE` can't open data that this one has saved. The last version does open it until the first replacement, and loses nothing.

### For the owner to decide
These could hurt a user, worst first, and are numbered on from the list above.

10. **Should `REPLACE` accept a new number that's registered but has had no sale?** The office's habit is to register the new meter. After `REGISTER C`, `REPLACE A C` gets `ERR registered`, as the ticket asks, and nothing undoes that. The household then got a second allowance that month on C, its unpaid charges stayed on A, and A was still sold a voucher. Households that were moved by hand before this version are in the same position.
11. **Should a vendor whose name has a space be carried over to a new name?** On the last version, `joe spaza` confirmed a sale of R200 and didn't finish it. This version won't start with that name, and as `joe-spaza`, `CONFIRM 1` gets `ERR no_sale`. So the voucher can't be fetched, and the R199.87 can't be settled. Unlike in question 5, the vendor can't be put back. README.md doesn't say to finish and settle before upgrading.
12. **Should the office be able to reverse a confirmed sale?** With `AMOUNT 2000` confirmed in place of 200, `CANCEL` is refused and the vendor owes R1,999.72. Only a made-up `DEPOSIT` could take that off.
13. **Should one name twice in `VENDORS` be refused?** With two shops both entered as `spaza`, under different tokens, the server starts with no warning. The second fetched the first's voucher, and saw its takings as its own debt. It does let one vendor have two tokens.
14. **Should a third decimal place be refused in rands, even if it's 0?** `DEPOSIT spaza X1 1.500` saves R1.50, `LIMIT garage 10.000` saves R10, and `ARREARS B 5.000 25` saves R5. With its reference left out, `DEPOSIT spaza 2 500` saves R500 under the reference `2`. Each gets just `OK Saved.`, which doesn't show the figure.
15. **Should selling stop after a quiet week?** After 8 days without a sale, and with the clock right, vendors get `ERR clock` until the office sends `TODAY`.
16. **Should a corrected allowance be topped up?** `ALLOWANCE B 5`, typed for 50, was collected and then put right. The other 45 kWh can't be had that month, and `METER` says "50.0 kWh a month, already issued".
17. **Is a copy made by hand enough of a backup?** After going back to one, a meter that had since been replaced was sold a voucher, its allowance came again, and its new number was unregistered. README.md warns of that, but the server says nothing. It also starts without a warning on files that other users can read, as a restore may leave them, and writes new vouchers there in plain text.
