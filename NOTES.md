# Notes

## Open questions about the spec
- **Is a share a limit on each expense, or on their total?** "A grant pays half of youth expenses" is
  read as *at most half of each one*, rounded down to the cent. That also keeps the grant within half
  of the total, so it's safe under either reading. If a donor means only the total, the plan may use
  more general money than it had to. Say that there are two bills of $400, and another gift covers
  just the first. The grant pays $200 and general funds $200, where half of the total would cover it.
- **Do two grants' shares add up?** They do: two grants that each pay half may pay a whole expense
  between them. So one grant has to be passed as one gift, even if it came in installments.
  If it's passed as two, it pays the whole of an $800 bill, and nothing warns of that.
- **What about refunds?** The spec has none, and a negative amount is refused. The caller takes a
  refund off the expense that it belongs to.
- **In a tie, should a grant with a share be used before a gift with none?** It isn't: for the same
  last day and purpose, the one that's listed first is used. So an ordinary gift may pay a whole bill
  and leave the grant unspent, though the grant is harder to use next year. This year's general money
  is the same either way.

## Rules that must always hold
1. My gift is spent only on my purpose or a part of it, and only on costs within my dates.
2. My gift never pays more than its permitted share of an expense.
3. No more is spent from my gift than I gave, and its report accounts for every cent.
4. Each expense is funded exactly once, to the cent.
5. No plan that keeps the donors' conditions uses less general money.
6. Gifts that expire soonest are used first: whatever day you pick, no such plan spends more of the
   gifts that expire by then.
7. Records that fit together always get a plan. Others are refused, for a fault that they really have.
8. A report lists each expense that its gift pays toward once, in order, and no payment of zero.

## Other rules that a user would notice
- A gift with no last day is used after all that have one.
- Among gifts that expire together, the one whose purpose is deeper in the tree is used first, since
  what's then left over is easier to use. After that, the one that's listed first is.
- A gift pays its earliest unfunded expenses first, but may then be moved to make way for another.
- A gift has one purpose. For "the roof or the boiler", put both under one parent.
- An expense that's booked to "building" can't be paid by a gift for "roof".
- Every expense needs a listed purpose, even one that no gift is for, so that a misspelling can't
  quietly cost general money. There may be several purposes at the top.
- Names and ids are compared exactly, including their case. A gift and an expense may share an id.
- Amounts and shares of zero are accepted.
- A year is from 0 to 9999, and is taken as it's written, so a gift that ends in 26 expired long ago.
- A gift whose last day is before its first is refused, and so are expenses that add up to more than
  2^63 - 1 cents.
- The library doesn't know today's date, so `unspent` includes money that has expired. What becomes
  of that is for the caller's books.
- Each call plans afresh, so adding an expense may change which gift pays for an earlier one.
