# Notes

## Open questions about the spec
None.

## Rules that must always hold
1. My gift is spent only on my purpose or a part of it, and only on costs within my dates.
2. My gift never pays more than its permitted share of an expense.
3. No more is spent from my gift than I gave, and its report accounts for every cent.
4. Each expense is funded exactly once, to the cent.
5. No plan that keeps the donors' conditions, and leaves any closed months alone, uses less general
   money.
6. Gifts that expire soonest are used first: whatever day you pick, no such plan spends more of the
   gifts that expire by then.
7. Records that fit together always get a plan. Others are refused, for a fault that they really have.
8. A report lists each expense that its gift pays toward once, in order, and no payment of zero.
9. A closed expense is funded exactly as I booked it, and rules 1 to 4 hold over the whole year.
10. Once booked, the corrections are accepted and make my year as good as a fresh plan, counting
    gifts that have expired as expiring together. No smaller list would, counting every cent added
    and every cent taken off.
11. Corrections are only advice, and never alter the plan that they come with.
12. A bill that I enter after the closing day is never counted as closed, and is never in a correction.
13. With no late bills, every answer is the same as with no entry days.
14. No date with a year below 1000 is ever accepted.
15. The figure in a refusal is within the gift's share, and one cent more isn't.

## Other rules that a user would notice
- A share limits each expense, rounded down, and not their total. Different grants' shares add up.
- A refund is refused, like any negative amount. The caller takes it off the expense that it's for.
- A gift with no last day is used after all that have one.
- Among gifts that expire together, the one whose purpose is deeper in the tree is used first, since
  what's then left over is easier to use. After that, the one that's listed first is. A grant with a
  share gets no precedence.
- A gift pays its earliest unfunded expenses first, but may then be moved to make way for another.
- A gift has one purpose. For "the roof or the boiler", put both under one parent.
- An expense that's booked to "building" can't be paid by a gift for "roof".
- Every expense needs a listed purpose, even one that no gift is for, so that a misspelling can't
  quietly cost general money. There may be several purposes at the top.
- Names and ids are compared exactly, including their case. A gift and an expense may share an id.
- Amounts and shares of zero are accepted.
- A year is from 1000 to 9999. Any other is refused wherever it is, even in an entry day that would
  change nothing.
- A gift whose last day is before its first is refused, and so are expenses that add up to more than
  2^63 - 1 cents.
- `unspent` includes money that has expired. Closing the books also says how much of it has lapsed:
  all of it if the gift's last day is on or before the closing day, and otherwise none.
- `allocate` plans afresh, so adding an expense may change which gift pays for an earlier one.
- A bill is late if its entry day is after its date. Any other entry day changes nothing, and
  `allocate` ignores them all, but both calls refuse one that doesn't exist.
- A late bill keeps its own date, both for a gift's first and last days and for "earliest first".
- An expense is closed once its date, and its entry day if it has one, are on or before the closing
  day. General funds pay whatever wasn't booked for it, even if a gift could have.
- The other expenses are planned from what's left of each gift, just as `allocate` would plan them.
- Corrections list each pair once at most and none of zero, in the order of the expenses and then of
  the gifts. The same records give the same list, in whatever order the payments were booked.
- The order among gifts that expire together is never a reason to correct, and nor is the order among
  those whose last day is on or before the closing day. Otherwise, spending more of a gift that
  expires sooner is, even if it frees no general money.
- A correction may spend money that has lapsed, on an expense within the gift's dates. If some went
  back to its donor, the caller passes a smaller gift.
- A booked payment is refused if its gift or expense isn't listed, its expense isn't closed, its pair
  is booked twice, or it's outside its gift's purpose, dates or share. So are payments that add up to
  more than their gift or their expense. One that's more than its whole expense is refused for that,
  and not for its share, so it gets no figure.
- The figure in a refusal goes by the share alone, whatever is left of the gift or the expense.
- A payment of zero is excused from its gift's purpose, dates and share, and is refused for the rest.
