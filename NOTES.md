# Notes

## Rules that must always hold
1. Every number between the lowest and the highest seen in a series has exactly one status.
2. A range proposed for voiding never includes an issued number.
3. A range proposed for voiding never includes a number reserved by an offline register.
4. Different invoices that claim one number are both kept, and the number is flagged.
5. An event that was acknowledged is never lost, and sending it again changes nothing.
6. A register writes only to its own company's series, and only support staff read reports, or open and close filings.
7. Nothing is proposed in a series while a register's rejected line there is outstanding.
8. However events fall between pages, no listing shows a number twice, and `RANGES` shows every number that it would have shown when its first page was read.
9. A jump is never shown as explained while a number that it skipped is unexplained.
10. A filing opens only on numbers that are proposed at that moment, under any load.
11. No number is in two open filings, or is proposed while it's in one.
12. An acknowledged `FILE`, `CONFIRM` or `DROP` is never lost, and none removes or hides an invoice.
13. Only a register's own `BYE` signs it off, and only once every event that it sent before is saved.
14. A register is never signed off once it has signed in again, until its next `BYE`.
15. A `BYE` changes no number's status or age, and no position, refusal or filing.
16. An event that raises neither of a company's counts is never refused for its quota.

## Other rules
These are the ones that neither SPEC.md nor README.md gives.

### Events
- An `ISSUE` or a `CANCEL` is a repeat if that register has sent it for that invoice and number before, whatever its time. A `RESERVE` or a `VOID` is a repeat only if its time is the same too.
- A register's clock decides nothing else. A gap's age runs from when the server first missed it, or last heard that it was reserved.
- A cancellation is final, and counts even if its invoice arrives later or never.
- A reservation of a number ends only when the same register issues, cancels or voids that number, or when an uncontested filing of it is confirmed. So a dead register's numbers are released by signing in under its name and voiding them.
- The same invoice from two registers isn't a conflict. A `duplicate` or `void` conflict is never cleared, and a `reservation` conflict ends when the reservation does.
- Toward the 10,000 ranges that one event may cover, a range counts once for each register that holds it. The range that the event starts in isn't counted.
- A company's CNPJ or CPF is checked for its form, but not its check digits. An invoice's id isn't compared with its number.

### Jumps and restarts
- A register's last invoice is the one that `REGISTERS` shows as `issued=`. If it reserves from that number or below, it has none until its next, which is judged as a first invoice.
- A jump is a reservation, or an invoice that the register hadn't reserved, that skips enough unexplained numbers, directly below it and above the register's last claimed number. The alert goes from that number.
- For any invoice, the register's own pending numbers since its last invoice count too, if they're directly below it, or for an invoice that wasn't reserved, directly below the unexplained ones. If it takes those to make a jump, the alert goes from its last invoice. For a first invoice, it goes from where those reservations begin, traced back about 10,000 numbers at most.
- A restart is going back to a number that has another invoice, or to below the lowest seen with a hole in between. Going back is reserving or issuing below the register's last claimed number, which the alert goes from. An invoice isn't going back if the register holds its number, or if it's at or above the last invoice. A new register that begins at 1 is judged as if it came from the highest number seen.
- Otherwise, it's a restart if a register issues a second invoice for one of its own numbers, other than its last, below the highest that it has issued since its last restart. The alert goes from that highest number, whatever it has reserved. Only 100 of a number's invoices are looked at for this.
- A register that an earlier version saved without its highest number gets one at its next invoice. One that was saved without its latest reservation has none until its next.

### Registers and connections
- A register with several connections is online only if all of them have synced, and it has to sync again after one closes. Every register is offline after the server restarts.
- A `BYE` counts from when the server reaches its line, and only another connection that's open then prevents it. Its 24 hours run from the latest `BYE`, whatever the server's date is set to. `RETIRE` doesn't end a sign-off, and nor does a connection that breaks before the `OK` arrives.
- A retired register is back in use once it reserves or issues another number in that series.
- Only registers' open connections count toward `--max-connections`. A `REGISTER` beyond that changes nobody's online state.

### Listings
- `REGISTERS` only lists a register that has reserved or issued a number in the series. `GAPS` names one refused register at a time.
- Neighboring lines of `RANGES`, `GAPS` or `CONFLICTS` may have the same status, if they differ in age or in how many invoices they have.
- A page is read when it's asked for. It has up to 1,000 lines, counting those that a filing's edges add, and fewer if its ranges have many holders. It may end at such an edge, and a gap that it cuts is held back as the whole is.
- A cursor that's malformed, or from another kind of listing, gets the first page, but `GAPS` and `CANDIDATES` share theirs. With another company or series than it was asked with, a cursor may leave lines out.

### Filings
- Each series numbers its filings from 1, and a filing's number of 0 is malformed.
- A `FILE` waits for its company's changes that are under way, and is then judged on the data, and on who is online or signed off, at that moment. That company's later changes wait until it's saved. A sign-in or a hang-up after that moment doesn't stop it.
- A filing names the first register that contested it. A `VOID`, a repeat or a rejected event doesn't contest one.
