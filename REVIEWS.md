# Reviews

## 2027-01-09, at 9197809
**No bug found.** Everything below was run on the built server.

### What was tried
- 67,000 random commands against a separately written model, with replacements, kills, and a clock that jumped both ways. Every itemized amount, total and refusal agreed.
- 584,000 sales by 24 vendors at once to 500,000 meters, through 16 kills and shutdowns. No sale was lost or doubled, and no allowance came twice. Each restart took under a second.
- Odd and huge figures, dates, tariffs and references, bad UTF-8, lines at the size limit, lines cut off or stalled, and 27 odd values of `VENDORS`.
- 1,200 silent strangers, a vendor's 21st connection, and two servers on one data folder.
- Data files cut short, damaged, removed, replaced while in use and reached through a link, and writes that fail. Lost data was refused or logged, apart from question 8.
- A replacement on each of the three earlier versions' data.

### For the owner to decide
These could hurt a user, worst first. All but 7 and 8 follow from rules in README.md or NOTES.md.

1. **Should a `REPLACE` with the wrong old number be undoable?** B owes R5,000 at 50%, and the office types `REPLACE B C` for `REPLACE A C`. It gets just `OK Saved.`, and A's household then pays R100 of its R200 toward B's debt. B's working meter can never be sold to again: `REPLACE C B` and `REGISTER B` get `ERR registered`. So does the intended `REPLACE A C`.
2. **Should the office be able to correct daily charges?** `DAILY A 350`, typed for 3.50 and put right a week later, left R2,450 owed. A payment of R200 then bought nothing. No command writes that off.
3. **Should it be able to correct a meter's date?** With the clock five days fast on 25 February, a sale used March's allowance and cheap units, and February's allowance was lost. With it a year fast, and `TODAY` copied from it, one sale added R1,277.50 of charges and stopped the steps and allowance from restarting for a year. `REPLACE` carries all of that over.
4. **Should a vendor be warned of a voucher for a meter that has since been replaced?** A sale of R200 is confirmed, the connection drops, and the meter is replaced. Signing in says "Hand over the receipt", for a voucher that no meter will take. `CANCEL` is refused, and the month's cheap units stay used. This is a case of the open question in NOTES.md.
5. **Should the office be able to finish a former vendor's business?** Once a vendor is out of `VENDORS`, nobody can fetch the voucher of its unfinished sale, or cash up its last shift, until it's put back. A renamed vendor starts with no debt and no limit: spaza, over its limit, sold again at once as spaza2.
6. **Should `ARREARS` be safe to repeat?** After `ARREARS A 300 50` and a sale that pays off R100, the same line, as after a lost reply, puts the debt back to R300.
7. **Should a token with a space stop the server from starting, as such a name does?** Nobody can sign in with one. With `VENDORS="spaza:TOKEN garage:TOKEN"`, which has a space for its comma, the server starts with no warning, and both vendors get `ERR bad_token`.
8. **Should the server start on a log that was cut short after a crash?** With state.1 cut in half, as by an incomplete copy, it started with 10 of 30 sales, and confirmed sale 11 again with a new receipt. It logged only that it had removed 278 bytes. After a clean stop, the same cut is refused.
9. **Are vendors and the office still to be trusted this far?** Any vendor can collect any meter's allowance with `AMOUNT 0`, and only that vendor can fetch the voucher. And with `ulimit -n 1024`, 704 connections, nearly all the supplier's, gave every newcomer `ERR busy`.
