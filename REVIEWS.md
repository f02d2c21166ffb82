# Reviews

## 2027-01-07, at f7fc8f6
**No bug found.** All of this was tried on a release of the crate, from a Rust caller.
- A million drawn years, in four threads at once, against a minimum-cost flow written for this review.
  Most were small, and some had up to 80 gifts and 300 expenses. They had many ties, late bills, the
  years 0 and 9999, and amounts and denominators up to 2^63 - 1. Each gift's spending in a fresh plan
  and the size of the corrections always agreed, and no call aborted.
- In each of those years: booking the corrections, shuffling the bookings, dropping the entry days
  that keep no bill open, and planning the open expenses alone. Each gave what README.md says.
- Dates that don't exist in every field, bad shares, a refund, odd ids (empty, with a NUL, alike but
  for case or accents, 5 MB long), a tree 200,000 deep on a 64 KB stack, and README's three samples.
- About 4,400 large years of many shapes, with one bill in ten late. The slowest closing took 0.2 s
  for 200 gifts and 5,000 expenses, and 2.4 s for 1,000 and 20,000.

### For the owner to decide
Each of these follows README.md or NOTES.md, but could hurt a treasurer. Dates are in 2026 unless a
year is given.
1. **A late bill at the year's end can be charged to its gift twice.** Grant is $1,000 with a share of
   1/2. Tents costs $640.25 on December 20, and is entered on January 8, 2027. Closed through
   December 31, Grant's `unspent` is $679.88, which already has $320.12 off for Tents. README says to
   pass `unspent` next year, and to book a late bill with the month when it was entered. Doing both in
   2027's records is accepted, and leaves Grant $359.76 where it really has $679.88. Closing 2026's
   records through January 31, 2027 gives the right figure. Which year should such a bill be in?
2. **A late bill can spend money that was reported as lapsed.** Roof is $1,000 and ends on June 30, and
   closing June says that it has all lapsed. A $600 bill of June 20 is entered on November 5. Closing
   October then has Roof pay it, and says that $400 has lapsed, with no correction to point that out.
   If the money went back to its donor, the caller has to remember to pass a smaller gift. This is the
   first open question in NOTES.md.
3. **A mistyped year gives no warning.** With the same Roof, a $600 bill of August 20 in the year 26 is
   paid in full, though the gift ended in June. If Roof's last day is in the year 26, it pays nothing
   and all lapses. An entry day in 2062 keeps a June bill open through December.
4. **A grant that's passed as two installments pays twice its share.** Two gifts like Grant pay
   $640.24 of the $640.25 for Tents.
5. **Booking only some of the corrections can cost money.** In the ticket's case 5, closed through
   February 28, booking just the first is accepted, and general funds go from $600 to $1,200. That
   closing does offer the other two again.
6. **Two limits show in years far larger than a church's.** Take a chain of 335 two-day gifts, 1,600
   gifts with a share of 1/2 and 49,000 expenses. Each call takes over a minute if 500 of those are for
   one cent, against 5 s to plan and 12 s to close if none is. And closing 2,000 gifts that may each
   pay 50,000 expenses takes 3 GB.

## 2027-01-07, a second review, at 3819294
**No bug found.** This looked where the review above didn't, again from a Rust caller on a release.
- 20,000 drawn years, each closed month by month into the next February, with late bills. Each month
  was booked from the library's own plan, and the corrections were taken in some years and ignored in
  others. No booking was refused, and booking a month never changed what a gift spends in the year.
- That a gift pays its earliest expenses first, against a greedy model, on 488,000 years that need no
  rearranging. Every payment agreed.
- Each Sunday's envelopes as separate gifts: 15,600 of them and 1,000 expenses closed within 0.7 s.
- A search for slow closings, which kept changing the slowest year that it had found. Of 11,400 years
  of 200 gifts and 5,000 expenses, none aborted, and the slowest took 1.6 s, with shares of 1/150.
- A program that stays running: 20,000 closings between refused calls and calls that were stopped by
  a memory limit, then 5,000 short threads, then 200 at once. No answer changed, and nothing leaked.
- The end of every month from the year 0 to 9999 as a closing day, empty lists, and the messages of
  refusals. An `InvalidArgument` names its place, as in `expenses[1].amount`.

### For the owner to decide
These are beside the six above. The first four follow the rules as they're written, and in each of the
first three a reported month is to be corrected for $0. Dates are in 2026.
1. **A correction that frees nothing can cost money later, and then be reversed.** Works is $500 for
   building and ends on June 30, and Roof is $500 for roof. Slates, $500 on January 10, is booked to
   Roof. Closing January says to move it to Works. Once that's booked, a $500 boiler bill of February
   12 falls to general funds, and the corrections say to move Slates back. A treasurer who ignored the
   advice pays nothing and corrects nothing. Of about 6,700 drawn years in which bills came in month by
   month and every correction was booked, 509 had one that a later one reversed, wholly or in part.
2. **A correction may only change whose money lapses.** Camp and Club are each $300 for youth, and end
   on March 31 and April 30. Hall, $300 on March 30, is booked to Club. Closing May says to move it to
   Camp. Then Club's $300 has lapsed in place of Camp's, though its donor was told that it was spent.
   README says that a correction which frees nothing saves a gift from expiring, but not that it may
   lose another. Should the order among gifts that have both expired be a reason to correct?
3. **A gift that arrives late reopens earlier months, as a late bill used to.** Slates is booked to
   Roof as in 1, with no Works, and there's nothing to correct through August. Then Appeal is given,
   $1,000 for roof with a last day of December 31 and no first day. Closing September says to move
   January's Slates to Appeal. A first day of September 1 prevents that, but README doesn't suggest it.
4. **A refund on a closed expense can stop every later closing.** Grant, with a share of 1/2, is booked
   for $320.12 of Tents, which cost $640.25. After a $40 refund is taken off Tents, as NOTES.md says to
   do, closing is refused as above the share. No correction is offered, so the treasurer has to work
   out the new payment by hand.
5. **README's times and memory for closing are too low for some years,** all far larger than a church's.
   - It gives 4 to 12 s for 2,000 gifts and 50,000 expenses, and says that closing is slowest where
     `allocate` is. A year of two-day gifts, each day's just enough for its bills, with half of the
     bills late, took 26 s when it was booked from a plan that missed one bill in ten. Another, with
     641,000 drawn payments booked, took 56 s. `allocate` took 0.5 s and 0.2 s for them.
   - It says that memory grows with the pairs of a gift and an expense. With just 12 expenses, 20,000
     gifts took 0.2 GB, 50,000 took 1 GB and 100,000 took 3.8 GB. That's about four times as much for
     twice the pairs. `allocate` took 69 MB for the last.
