# Notes

## Open questions
- **How much should an offline register hold back?** The spec only protects the numbers that it reserved. But the server can't know what it has reserved or issued since it went offline, so nothing in its series is proposed for voiding until it's back, or support staff retire it.
- **Which registers belong to a series?** Those that have reserved or issued a number in it. A register that first uses a series while it's offline can't be known about. Only the time that a gap takes to become overdue protects its numbers.
- **When is a gap overdue?** The spec gives no deadline. It's a day after the server learned of the gap, unless the operator sets another time.
- **How far is a jump?** The spec gives no distance. It's 100 skipped numbers, unless the operator sets another count.

## Rules that must always hold
1. Every number between the lowest and the highest seen in a series has exactly one status.
2. A range proposed for voiding never includes an issued number.
3. A range proposed for voiding never includes a number reserved by an offline register.
4. Different invoices that claim one number are both kept, and the number is flagged.
5. An event that was acknowledged is never lost, and sending it again changes nothing.
6. A register writes only to its own company's series, and only support staff read reports.
