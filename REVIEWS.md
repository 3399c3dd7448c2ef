# Reviews

## 2027-01-08, at 5fc6c7b
Two more bugs, both of which let staff file numbers that a register is using. The code hasn't changed since the review below, so its two are still open.

Examples were run on the built server, and are written as in that review.

### Bugs
1. **On a busy server, `FILE` opens on numbers that were never proposed, even ones that an offline register has reserved.**
   - **Input:** twelve registers of another company keep sending backlogs, 1,000 invoices at a time, each in its own series. Every connection is from one address, as behind a proxy. t1 reserves 1 to 100, issues 1 and sends `SYNC`, and `GAPS` is `2 100 pending reserved=t1 upcoming=t1`. Staff send `FILE 2 4`. A millisecond later t1 issues 5, and sends no `SYNC`.
   - **Right answer:** `ERR unsafe`, whichever comes first. Before the invoice the numbers are upcoming, and from then on t1 is offline. Rule 10 in NOTES.md opens a filing only on numbers that are proposed at that moment, and SPEC.md never proposes one that's reserved by an offline register.
   - **What it did:** 28 of 100 tries, each in a new series, got `OK filing=1`. `GAPS` was then `2 4 pending reserved=t1 filing=1` and `6 100 pending reserved=t1 offline=t1`. When t1 went on to report an invoice for 3, the filing was contested.
   - **When it happens:** also with no reservation (t1 issues 1, and t2 issues 1000 and signs off), in 26 of 100. With 100 backlogs and the invoice 20 ms later, it was 15 of 100. With an address for each connection, it was 4 of 100. It never happened on an idle server, or when the invoice was sent first or with no pause.
2. **A late invoice makes the numbers after a register's block voidable.**
   - **Input:** t1 issues 1 and 3, reserves 4 to 10, and issues 4. t2 issues 1000. Then t1 sends its late invoice for 2, and both send `SYNC`.
   - **Right answer:** `GAPS` still has `11 999 unexplained upcoming=t1`, as it did before the late invoice. README.md holds back what a register is likely to use next, and the owner has already called it a fault when a late invoice ends that (the ticket in f78995b). It does stay upcoming if 2 was in the block too. The wording in NOTES.md, which is that ticket's, lets this case through.
   - **What it did:** it was `11 999 unexplained voidable`. `FILE 11 999` and `CONFIRM` succeeded. t1 finished its block, reserved 11 to 20 and issued 11, which got a lasting `conflict=void`.
   - **Even its very next number:** t1 issues 1 and 3, and t2 issues 4 and 1000. t1 reserves 5 to 10, voids them, and sends its invoice for 2. Then 11 to 999 is voidable, though README.md says that the number a register will use next is never proposed.
   - **Also inside one block:** t1 reserves 1 to 100, and t2 issues 1000. t1 issues 1, reports the cancellation of 2 before its invoice, and issues 3 and 6. Then 101 to 999 is voidable, and the skipped 4 and 5 are upcoming. With the invoice before its cancellation, both verdicts are the other way around. An invoice for a number in a confirmed filing also makes the numbers after the block voidable.
   - This isn't bug 1 of the review below, where the gap directly follows the register's last invoice.

### For the owner to decide
README.md or NOTES.md allows each of these, but each could hurt a user.
- **A restart alert frees the numbers that a register would go on with.** t1 issues 100 and 101, t2 issues 1000, and t1 sends a late invoice for 98. That counts as a restart, so 102 to 999 can be filed until t1's next invoice. One second invoice for an old number does the same. README.md's "last or highest number" doesn't mention this.
- **A jump is missed if its first number is voided or only canceled.** t1 issues 1, voids 5000 and issues 5001. There's no alert, and 2 to 4999 is voidable.
- **A jump into another register's block is only a conflict.** t1 issues 1, t2 reserves 2 to 9999, and t1 issues 5000.
- **A reinstalled register's restart is missed if 1 has no invoice.** t1 voids 1 and issues 2 to 8, and a new name issues 1 to 8. There are seven duplicates, and no alert.
- **Releasing a dead register's block as NOTES.md says can void numbers in use.** t1 reserves 1 to 100 and dies, and t2 carries on in the block. Retiring t1 leaves its reservation. Voiding 2 to 100 under its name gives t2's invoices, past and future, a lasting `void` conflict.
- **A register that announces its block again, with a new time, gets a restart alert,** and a `reservation` conflict on each number that it has issued. Sending those invoices again doesn't clear them.
- **An old unexplained gap gives no fresh grace.** If t2 issued 1000 a day ago, the numbers that t1 skips on its way there are voidable at its next `SYNC`. README.md gives this limit only for reservations.
- **One protocol can confirm two filings,** so confirming the wrong one by mistake isn't noticed.
- **Data from the first version can have a register's next numbers proposed.** t1 issued up to 7 and t2 issued 1001. If t1's first invoice after the upgrade is a late one, 8 to 1000 is voidable.

### What else was tried, and held
- Data saved by four earlier versions, which had the same listings, repeats and count toward the quota after the upgrade.
- A disk that refused writes, by a limit on file size, and a data folder that was moved or removed. Writes got `ERR down` and reports went on. Once there was room, writes resumed, and every acknowledged event was there after a kill.
- 8,000 registers of 800 companies sending 2.4 million invoices at once, all saved in about a minute. A million ranges fit in 64 MB, also after a kill.
- Filings with a million reservations in them. With 1,990 holders on each range, one `FILE` took 6 seconds, which holds up every other write.
- The default overdue time with 200,000 recent gaps, ages across a restart, the extremes of `--min-jump`, and the years 0 and 9999.
- A CPF that begins another company's CNPJ, series `00-0` and `99-999`, two tokens for one company, and tokens that look like HTTP.
- A silent connection, which prevented its register's `BYE` for five minutes and no longer. Half a line is dropped after 30 seconds, and the connection closed.

A sign-off's 24 hours were only run in the project's own test, on a simulated clock. Memory never ran out.

## 2027-01-07, at 93d7d63
Two bugs, both with registers that reserve blocks. None was found in `BYE` itself.

Every example was run on the built server, empty and with `--overdue-after 0s`. Events are one company's, in series 65-1, and every invoice has its own id. Lines are shown without the company, the series and times.

### Bugs
1. **The numbers that a register will use next are proposed, after it jumps and comes back to its block.**
   - **Input:** t1 reserves 1 to 3, issues 1, 5000, 2 and 3, and sends `SYNC` or `BYE`.
   - **Right answer:** `GAPS` is `4 4999 unexplained upcoming=t1`, and `FILE 4 4999` gets `ERR unsafe`. t1's last number is 3. README.md holds back a gap that a register "would count on into" from its last number, and says that its next number is never proposed, within limits that don't include this one. The server gives that answer for the same invoices without the reservation. NOTES.md says "last claimed number", which lets this case through, but a void can't be undone.
   - **What it did:** `GAPS` was `4 4999 unexplained voidable`. `FILE 4 4999` got `OK filing=1`, and `CONFIRM` got `OK`. t1's next invoice, 4, then had a lasting `conflict=void`, and every number from 5 to 4999 was voided ahead of it.
2. **A register that hasn't gone back gets a lasting restart alert.**
   - **Input:** t1 reserves 1 to 100, issues 1 and 2, and then issues a second invoice for 2. It goes on with 3 and 6, and sends `SYNC`.
   - **Right answer:** the second invoice for 2 gets `OK conflict`, as it does without the reservation, and `ALERTS` is empty. In NOTES.md a restart is "going back", or reusing one of its own numbers "other than its last". The skipped 4 and 5 are `voidable`, as they are without the duplicate.
   - **What it did:** it got `OK conflict restart`, and `ALERTS` was `restart t1 100 2`. `GAPS` had `4 5 pending reserved=t1 upcoming=t1`, though t1 had passed them, and `FILE 4 5` got `ERR unsafe`.
   - **Also when it goes straight on:** t1 reserves 1 to 2 and 5 to 6, t2 issues 3, and t1 issues 1, 2 and 3. That's only a duplicate, but it got `OK conflict restart`, and `ALERTS` was `restart t1 6 3`. README.md says that going straight on raises no alert.

### For the owner to decide
README.md or NOTES.md allows each of these, but each could hurt a user.

An issued number can be proposed. In these, t1 has issued 1 and 5, and 2 to 4 is proposed though 3 may have an invoice:
- **Any new event ends a refusal.** t1's invoice 3 gets `ERR bad`, and t1 gives up on it and sends 6.
- **Some rejected invoices record no refusal.** Invoice 3 has a space in its time (`2027-01-07 12:00:00Z`), a lowercase `issue`, or a Latin-1 byte in its id.
- **A signed-off till may be at work.** It was switched on with no network, or its sign-in got `ERR later` from `--max-connections`. In the second case the server has heard from it, with the right token.
- **A `BYE` can outlast a later sign-in.** It waits behind 30,000 events, while t1 signs in again and loses that connection. t1 is then signed off.
- **The register that issued 3 is retired, or isn't yet known in the series.**

A number that a register is about to use can be proposed:
- t1 reserves 1 to 999, and issues 1 and 700. Then 2 to 699 is voidable, though it may come back.
- t1 reserves 1 to 10 and 11 to 20, and begins with 11. Then 1 to 10 is voidable.
- t1 issues 1 and voids 3, and t2 issues 9. Then 4 to 8 is voidable.
- t1 issues 1, and t2 reserves 2 to 5 and issues 5. Then 2 to 4 is voidable, though t1 would count on into it.

Others:
- **A signed-off till's skipped reservations can't be filed,** so a shop that reserves its numbers gains little from `BYE`. This is the open question in NOTES.md.
- **A second jump can be missed.** After the input of bug 1, t1 goes from 3 to 3000 with no alert. Without the reservation it gets one.
- **A confirmation can stop a company's events.** With `--max-ranges 3`, t1 issues 1 and 9, and staff confirm 4 to 5. Invoice 10 then gets `ERR quota`, though it adds no range.
- **Another company's cursor can give an empty listing.** `GAPS` for one company, with a cursor from a company that sorts later, gets `OK 0` though it has gaps. A test expects this, but NOTES.md says that a cursor "from another listing" gets the first page.
- **One invoice under two numbers isn't flagged,** and **a new register that begins at 1** gets a restart alert if another has reported 50 first.

### What else was tried, and held
- 600 random histories of 70 steps, eight at a time, against a separate model: events, repeats, `SYNC`, `BYE`, hang-ups, `RETIRE` and filings. The saved data was the same after a kill, and nobody was signed off.
- 1,000 races of `BYE` with a new sign-in, `BYE` with 200,000 lines behind it, a second connection, wrong tokens and roles, and a `SYNC` left to expire.
- Lines that are cut short or at the size limit, CRLF, tabs, odd times, and the numbers 1 and 999,999,999.
- A million ranges with 500,000 jumps, where each whole listing took about two seconds, and 100,000 invoices for one number.
- A kill and a stop during six backlogs, which lost nothing that was acknowledged. A second server on the same data through a link was refused. With each data file cut or removed, the server either refused to start or had the same totals.

The 24 hours of a sign-off, a full disk and a full server weren't tried.
