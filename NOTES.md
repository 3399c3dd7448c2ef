# Notes

## Rules that must always hold
1. Every number between the lowest and the highest seen in a series has exactly one status.
2. A range proposed for voiding never includes an issued number.
3. A range proposed for voiding never includes a number reserved by an offline register.
4. Different invoices that claim one number are both kept, and the number is flagged.
5. An event that was acknowledged is never lost, and sending it again changes nothing.
6. A register writes only to its own company's series, and only support staff read reports, or open and close filings.
7. Nothing is proposed in a series while a register's rejected line there is outstanding.
8. However events fall between pages, no listing shows a number twice, and `RANGES` shows every number that it would have shown when its first page was read.
9. A jump is never shown as explained while a number that it skipped is unexplained.
10. A filing opens only on numbers that are proposed at that moment, under any load.
11. No number is in two open filings, or is proposed while it's in one.
12. An acknowledged `FILE`, `CONFIRM` or `DROP` is never lost, and none removes or hides an invoice.
13. Only a register's own `BYE` signs it off, and only once every event that it sent before is saved.
14. A register is never signed off once it has signed in again, until its next `BYE`.
15. A `BYE` changes no number's status or age, and no position, refusal or filing.
16. An event that raises neither of a company's counts is never refused for its quota.

## Other rules
- A number is issued if any of its invoices isn't canceled. Otherwise it's canceled if it has an invoice, then voided if it was declared unused, then pending if it's reserved, and otherwise unexplained.
- A cancellation is final, and counts even if its invoice arrives later or never.
- A reservation of a number ends only when the same register issues, cancels or voids that number, or when an uncontested filing of it is confirmed. To release a dead register's other numbers, sign in under its name and void them, but only if no other register is using them.
- A `duplicate` or `void` conflict is never cleared. A `reservation` conflict ends when the reservation does.
- An ISSUE or a CANCEL is a repeat if that register has sent it for that invoice and number before, whatever its time. A RESERVE or a VOID is a repeat only if its time is the same too. The same invoice from two registers isn't a conflict.
- A register's clock decides nothing else. A gap's age runs from when the server first missed it, or last heard that it was reserved. A reservation that its register skips gets no fresh grace.
- By default, a gap is overdue after 24 hours, and a jump is 100 skipped numbers.
- An offline register that hasn't signed off holds back the whole of each series that it's known in, and no other. It's known in a series once it has reserved or issued a number there. One that's unknown there, or retired, is protected only by the overdue time and its saved reservations.
- A signed-off register's series are judged as if it were online, except that a gap which it has reserved, and which would then be voidable, is held back with `offline=`. Any other verdict on that gap stays.
- A sign-off's 24 hours run from its latest `BYE`, and setting the server's date doesn't move them. `RETIRE` doesn't end a sign-off, and nor does a connection that breaks before the `OK` arrives.
- A `BYE` counts from when the server reaches its line. A sign-in before then doesn't end it, and only prevents it if that connection is still open.
- An event that got an error on an earlier connection doesn't prevent a `BYE`. Any refusal stays outstanding.
- One invoice under two numbers isn't flagged, and both numbers show as issued.
- A jump is a reservation, or an invoice that the register hadn't reserved, that skips enough unexplained numbers, directly below it and above the register's last claimed number. The alert goes from that number.
- For any invoice, the register's own pending numbers since its last invoice are added to those, however many reservations they came from. They have to be directly below it, or for an invoice that wasn't reserved, below the unexplained ones. If the unexplained ones alone are too few, the alert goes from its last invoice.
- If a register's first invoice jumps over its own reservations, the alert goes from where those begin. They're traced back about 10,000 numbers at most.
- A jump is shown as explained exactly when no number strictly between the alert's two is unexplained, or pending for that register. A restart never is.
- A restart is a register going back to a number that has another invoice, or to below the lowest seen with a hole in between. A new register that begins at 1 is judged as if it came from the highest number. Going back to fill a gap isn't a restart, and nor is issuing a number that the register holds.
- Going back is reserving or issuing below the register's last claimed number, which the alert goes from. But an invoice at or above its last invoice isn't going back. Its last invoice is the one that `REGISTERS` shows as `issued=`, if any.
- It's a restart all the same if a register issues a second invoice for one of its own numbers, other than its last, below the highest that it has issued since its last restart. Unless it was going back, the alert goes from that highest number, whatever it has reserved. Only 100 of a number's invoices are looked at for this.
- An unexplained gap is upcoming if it follows an unretired register's last claimed number, the highest that it has issued since its last restart, or the end of its latest reservation unless its last invoice is above that end. Voided or canceled numbers may lie between.
- A position that was saved without its highest number gets one at the register's next invoice. One that was saved without its latest reservation has none until the register's next.
- A reserved gap is upcoming if its holder hasn't gone past it. It has gone past once its last invoice is higher, and so is either its last claimed number or the end of its latest reservation.
- When a register reserves from its last invoice's number or below, that invoice no longer says where it is. `REGISTERS` shows no `issued=` until its next, which is judged as a first invoice.
- A register with several connections is online only if all of them have synced, and it has to sync again after one closes. Every register is offline after the server restarts.
- A refusal is an event that got `ERR quota` or `ERR wide`, or any line from a signed-in register that got `ERR bad` or `ERR unknown`, isn't too long, and has a valid series as one of its words. Its series is the third word if that's valid, and otherwise the first that is.
- A refusal is outstanding until that register's next new event in the series is saved, or it's retired. A repeat or a `SYNC` doesn't end that.
- `REGISTERS` doesn't list a register whose only events in a series were refused. `GAPS` names one refused register at a time.
- A retired register is back in use once it reserves or issues another number in that series.
- Neighboring lines of `RANGES`, `GAPS` or `CONFLICTS` may have the same status, if they differ in age or in how many invoices they have.
- Each page of a listing is read when it's asked for. In `RANGES`, `GAPS`, `CANDIDATES` and `CONFLICTS`, it goes on from the number after the last that the previous page covered. A range that now straddles that point is shown from there on, and a gap that's cut is held back as the whole of it is.
- A page has up to 1,000 lines, and fewer if its ranges have many holders. Each line that a filing's edge adds to `GAPS` counts, and a page may end at such an edge.
- A cursor is only good for the company and series that it was asked with. With any other, lines may be left out.
- A cursor that's malformed, or from another kind of listing, gets the first page. `GAPS` and `CANDIDATES` share their cursors.
- An event gets `ERR quota` exactly if it raises the company's count of ranges or of registers, and leaves that same count over its limit.
- Toward the 10,000 ranges that one event may cover, a range counts once for each register that holds it, as it does toward the quota. The range that the event starts in isn't counted.
- A company may have `--max-connections` signed-in connections. A `REGISTER` beyond that changes nobody's online state, and a connection's end frees its place. Support connections aren't counted.
- When the server is full, a newcomer takes the place of a connection that hasn't signed in, however new that is. It's only turned away if all have signed in.
- Disk, time and connections that haven't signed in have no limit for each company. Retired registers still count toward `--max-registers`.
- A company's CNPJ or CPF is checked for its form, but not its check digits. An invoice's id isn't compared with its number.
- A filing has up to 10,000 numbers, and each series numbers its filings from 1. A filing's number of 0 is malformed.
- A `FILE` waits for its company's changes that are under way, and is then judged on the data, and on who is online or signed off, at that moment. That company's later events, refusals and staff changes wait until it's saved. A sign-in or a hang-up after that moment doesn't stop it.
- An open filing changes no status or age. Its overdue numbers are in `GAPS` with `filing=`, and the rest of their gap is held back as the whole of it would be.
- A new `RESERVE`, `ISSUE` or `CANCEL` contests every open filing that it touches, for good, and the first register to do so is kept. A `VOID`, a repeat or a rejected event doesn't.
- Confirming a filing voids all of its numbers. It ends every reservation of them, or none if the filing is contested. No contest, offline register, refusal or quota prevents it, so it may leave a company over its quota of ranges.
- A dropped filing holds nothing back. A filing is closed once, and only the same `CONFIRM` or `DROP` is then a repeat, whoever sends it.
- No request about a filing changes a register's position, refusal or online state.
