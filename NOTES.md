# Notes

## Open questions about the spec
- **Is a share a limit on each expense, or on their total?** "A grant pays half of youth expenses" is
  read as *at most half of each one*, rounded down to the cent. That also keeps the grant within half
  of the total, so it's safe under either reading. If a donor means only the total, the plan may use
  more general money than it had to.
- **Do two grants' shares add up?** They do: two grants that each pay half may pay a whole expense
  between them. So one grant has to be passed as one gift, even if it came in installments.
- **What about refunds?** The spec has none, and a negative amount is refused. The caller takes a
  refund off the expense that it belongs to.

## Rules that must always hold
1. My gift is spent only on my purpose or a part of it, and only on costs within my dates.
2. My gift never pays more than its permitted share of an expense.
3. No more is spent from my gift than I gave, and its report accounts for every cent.
4. Each expense is funded exactly once, to the cent.
5. No plan that keeps the donors' conditions uses less general money.
6. Gifts that expire soonest are used first: whatever day you pick, no such plan spends more of the
   gifts that expire by then.
