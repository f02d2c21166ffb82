# Reviews

## 2027-01-07, at f7fc8f6
**No bug found.** All of this was tried on a release of the crate, from a Rust caller.
- A million drawn years, in four threads at once, against a minimum-cost flow written for this review.
  Most were small, and some had up to 80 gifts and 300 expenses. They had many ties, late bills, the
  years 0 and 9999, and amounts and denominators up to 2^63 - 1. Each gift's spending in a fresh plan
  and the size of the corrections always agreed, and no call aborted.
- In each of those years: booking the corrections, shuffling the bookings, dropping the entry days
  that keep no bill open, and planning the open expenses alone. Each gave what README.md says.
- Dates that don't exist in every field, bad shares, a refund, odd ids (empty, with a NUL, alike but
  for case or accents, 5 MB long), a tree 200,000 deep on a 64 KB stack, and README's three samples.
- About 4,400 large years of many shapes, with one bill in ten late. The slowest closing took 0.2 s
  for 200 gifts and 5,000 expenses, and 2.4 s for 1,000 and 20,000.

### For the owner to decide
Each of these follows README.md or NOTES.md, but could hurt a treasurer. Dates are in 2026 unless a
year is given.
1. **A late bill at the year's end can be charged to its gift twice.** Grant is $1,000 with a share of
   1/2. Tents costs $640.25 on December 20, and is entered on January 8, 2027. Closed through
   December 31, Grant's `unspent` is $679.88, which already has $320.12 off for Tents. README says to
   pass `unspent` next year, and to book a late bill with the month when it was entered. Doing both in
   2027's records is accepted, and leaves Grant $359.76 where it really has $679.88. Closing 2026's
   records through January 31, 2027 gives the right figure. Which year should such a bill be in?
2. **A late bill can spend money that was reported as lapsed.** Roof is $1,000 and ends on June 30, and
   closing June says that it has all lapsed. A $600 bill of June 20 is entered on November 5. Closing
   October then has Roof pay it, and says that $400 has lapsed, with no correction to point that out.
   If the money went back to its donor, the caller has to remember to pass a smaller gift. This is the
   first open question in NOTES.md.
3. **A mistyped year gives no warning.** With the same Roof, a $600 bill of August 20 in the year 26 is
   paid in full, though the gift ended in June. If Roof's last day is in the year 26, it pays nothing
   and all lapses. An entry day in 2062 keeps a June bill open through December.
4. **A grant that's passed as two installments pays twice its share.** Two gifts like Grant pay
   $640.24 of the $640.25 for Tents.
5. **Booking only some of the corrections can cost money.** In the ticket's case 5, closed through
   February 28, booking just the first is accepted, and general funds go from $600 to $1,200. That
   closing does offer the other two again.
6. **Two limits show in years far larger than a church's.** Take a chain of 335 two-day gifts, 1,600
   gifts with a share of 1/2 and 49,000 expenses. Each call takes over a minute if 500 of those are for
   one cent, against 5 s to plan and 12 s to close if none is. And closing 2,000 gifts that may each
   pay 50,000 expenses takes 3 GB.
