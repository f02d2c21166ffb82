# Notes

## Open questions about the spec
None.

## Rules that must always hold
1. My gift is spent only on my purpose or a part of it, only on costs within my dates, and never
   beyond its permitted share of an expense.
2. No more is spent from my gift than I gave. Its report accounts for every cent, and lists each
   expense that it pays toward once, in order, with no payment of zero.
3. Each expense is funded exactly once, to the cent.
4. No plan that keeps the donors' conditions, and leaves any closed months alone, uses less general
   money. Whatever day you pick, no such plan spends more of the gifts that expire by then.
5. Records that fit together always get a plan. Others are refused, for a fault that they really have.
6. A closed expense is funded exactly as I booked it, and rules 1 to 3 hold over the whole year.
7. Corrections are only advice, and never alter the plan that they come with. Once booked, they're
   accepted and make my year as good as a fresh plan, counting gifts that have expired as expiring
   together. No smaller list would, counting every cent added and every cent taken off.
8. A bill that I enter after the closing day is never counted as closed, and is never in a correction.
   An entry day that keeps no bill open changes no answer.
9. No date with a year below 1000 is ever accepted.
10. The figure in a refusal is within the gift's share, and one cent more isn't.

## Other rules that a user would notice
- A gift with no last day is used after all that have one.
- Among gifts that expire together, the one whose purpose is deeper in the tree is used first, since
  what's then left over is easier to use. After that, the one that's listed first is. A grant with a
  share gets no precedence. This order is never a reason to correct.
- A gift pays its earliest unfunded expenses first, but may then be moved to make way for another. A
  late bill takes its turn by its own date.
- A gift has one purpose, and can't pay for what's above it, so a gift for "roof" can't pay an expense
  for "building". For "the roof or the boiler", put both under one parent.
- Every expense needs a listed purpose, even one that no gift is for, so that a misspelling can't
  quietly cost general money. There may be several purposes at the top.
- Names and ids are compared exactly, including their case. A gift and an expense may share an id.
- Amounts and shares of zero are accepted.
- A booked payment that's more than its whole expense is refused for that, and not for its share. The
  figure for one that's above its share goes by the share alone, whatever is left of the gift or the
  expense.
