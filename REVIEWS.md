# Reviews

## 2027-01-07, at 93d7d63
Two bugs, both with registers that reserve blocks. None was found in `BYE` itself.

Every example was run on the built server, empty and with `--overdue-after 0s`. Events are one company's, in series 65-1, and every invoice has its own id. Lines are shown without the company, the series and times.

### Bugs
1. **The numbers that a register will use next are proposed, after it jumps and comes back to its block.**
   - **Input:** t1 reserves 1 to 3, issues 1, 5000, 2 and 3, and sends `SYNC` or `BYE`.
   - **Right answer:** `GAPS` is `4 4999 unexplained upcoming=t1`, and `FILE 4 4999` gets `ERR unsafe`. t1's last number is 3. README.md holds back a gap that a register "would count on into" from its last number, and says that its next number is never proposed, within limits that don't include this one. The server gives that answer for the same invoices without the reservation. NOTES.md says "last claimed number", which lets this case through, but a void can't be undone.
   - **What it did:** `GAPS` was `4 4999 unexplained voidable`. `FILE 4 4999` got `OK filing=1`, and `CONFIRM` got `OK`. t1's next invoice, 4, then had a lasting `conflict=void`, and every number from 5 to 4999 was voided ahead of it.
2. **A register that hasn't gone back gets a lasting restart alert.**
   - **Input:** t1 reserves 1 to 100, issues 1 and 2, and then issues a second invoice for 2. It goes on with 3 and 6, and sends `SYNC`.
   - **Right answer:** the second invoice for 2 gets `OK conflict`, as it does without the reservation, and `ALERTS` is empty. In NOTES.md a restart is "going back", or reusing one of its own numbers "other than its last". The skipped 4 and 5 are `voidable`, as they are without the duplicate.
   - **What it did:** it got `OK conflict restart`, and `ALERTS` was `restart t1 100 2`. `GAPS` had `4 5 pending reserved=t1 upcoming=t1`, though t1 had passed them, and `FILE 4 5` got `ERR unsafe`.
   - **Also when it goes straight on:** t1 reserves 1 to 2 and 5 to 6, t2 issues 3, and t1 issues 1, 2 and 3. That's only a duplicate, but it got `OK conflict restart`, and `ALERTS` was `restart t1 6 3`. README.md says that going straight on raises no alert.

### For the owner to decide
README.md or NOTES.md allows each of these, but each could hurt a user.

An issued number can be proposed. In these, t1 has issued 1 and 5, and 2 to 4 is proposed though 3 may have an invoice:
- **Any new event ends a refusal.** t1's invoice 3 gets `ERR bad`, and t1 gives up on it and sends 6.
- **Some rejected invoices record no refusal.** Invoice 3 has a space in its time (`2027-01-07 12:00:00Z`), a lowercase `issue`, or a Latin-1 byte in its id.
- **A signed-off till may be at work.** It was switched on with no network, or its sign-in got `ERR later` from `--max-connections`. In the second case the server has heard from it, with the right token.
- **A `BYE` can outlast a later sign-in.** It waits behind 30,000 events, while t1 signs in again and loses that connection. t1 is then signed off.
- **The register that issued 3 is retired, or isn't yet known in the series.**

A number that a register is about to use can be proposed:
- t1 reserves 1 to 999, and issues 1 and 700. Then 2 to 699 is voidable, though it may come back.
- t1 reserves 1 to 10 and 11 to 20, and begins with 11. Then 1 to 10 is voidable.
- t1 issues 1 and voids 3, and t2 issues 9. Then 4 to 8 is voidable.
- t1 issues 1, and t2 reserves 2 to 5 and issues 5. Then 2 to 4 is voidable, though t1 would count on into it.

Others:
- **A signed-off till's skipped reservations can't be filed,** so a shop that reserves its numbers gains little from `BYE`. This is the open question in NOTES.md.
- **A second jump can be missed.** After the input of bug 1, t1 goes from 3 to 3000 with no alert. Without the reservation it gets one.
- **A confirmation can stop a company's events.** With `--max-ranges 3`, t1 issues 1 and 9, and staff confirm 4 to 5. Invoice 10 then gets `ERR quota`, though it adds no range.
- **Another company's cursor can give an empty listing.** `GAPS` for one company, with a cursor from a company that sorts later, gets `OK 0` though it has gaps. A test expects this, but NOTES.md says that a cursor "from another listing" gets the first page.
- **One invoice under two numbers isn't flagged,** and **a new register that begins at 1** gets a restart alert if another has reported 50 first.

### What else was tried, and held
- 600 random histories of 70 steps, eight at a time, against a separate model: events, repeats, `SYNC`, `BYE`, hang-ups, `RETIRE` and filings. The saved data was the same after a kill, and nobody was signed off.
- 1,000 races of `BYE` with a new sign-in, `BYE` with 200,000 lines behind it, a second connection, wrong tokens and roles, and a `SYNC` left to expire.
- Lines that are cut short or at the size limit, CRLF, tabs, odd times, and the numbers 1 and 999,999,999.
- A million ranges with 500,000 jumps, where each whole listing took about two seconds, and 100,000 invoices for one number.
- A kill and a stop during six backlogs, which lost nothing that was acknowledged. A second server on the same data through a link was refused. With each data file cut or removed, the server either refused to start or had the same totals.

The 24 hours of a sign-off, a full disk and a full server weren't tried.
