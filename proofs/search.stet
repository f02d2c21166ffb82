// Why the search ends, and with a plan that its certificate fits.

part of search

// The most that the donor's conditions let the gift pay toward the expense.
spec fn limit_of(books: Books, g: Int, e: Int) -> Int {
  if 0 <= g < books.gifts.size and 0 <= e < books.expenses.size and is_eligible(books, g, e) {
    share_of(books, g, e)
  } else {
    0
  }
}

spec fn keeps_limits(books: Books, funding: Funding) -> Bool {
  every g in 0..books.gifts.size {
    every e in 0..books.expenses.size { funding.pays(g, e) <= limit_of(books, g, e) }
  }
}

// How much money can move from one node to the other.
spec fn capacity(books: Books, funding: Funding, from: Node, to: Node) -> Int {
  match (from, to) {
    (:gift(g), :expense(e)) if g < books.gifts.size and e < books.expenses.size =>
      limit_of(books, g, e) - funding.pays(g, e)
    (:expense(e), :gift(g)) if g < books.gifts.size and e < books.expenses.size =>
      funding.pays(g, e)
    else => 0
  }
}

spec fn is_above(heights: Heights, from: Node, to: Node) -> Bool {
  0 <= heights.level(to) < heights.level(from)
}

spec fn goes_down(books: Books, funding: Funding, heights: Heights, from: Node, to: Node) -> Bool {
  capacity(books, funding, from, to) > 0 and is_above(heights, from, to)
}

spec fn is_move_below(
  books: Books,
  funding: Funding,
  heights: Heights,
  g: Size,
  e: Size,
  limit: Size?,
) -> Bool {
  capacity(books, funding, :gift(g), :expense(e)) > 0 and heights.is_under(:expense(e), limit)
}

// A move never goes down by more than one, and never leads out of what's stuck.
spec fn allows(heights: Heights, from: Node, to: Node) -> Bool {
  heights.stuck_at(to) <= heights.stuck_at(from)
    and (heights.level(to) < 0 or heights.level(from) <= heights.level(to) + 1)
}

spec fn is_guided(books: Books, funding: Funding, heights: Heights) -> Bool {
  funding.unfunded.size == books.expenses.size
    and (every e in 0..books.expenses.size {
      funding.unfunded[e] == 0 or heights.level(:expense(e)) == 0
    })
    and every from: Node {
      every to: Node {
        if capacity(books, funding, from, to) > 0 { allows(heights, from, to) }
      }
    }
}

spec fn are_ruled_out(
  books: Books,
  funding: Funding,
  heights: Heights,
  g: Size,
  expenses: [Size],
  count: Int,
) -> Bool {
  every i in 0..min(count, expenses.size) {
    not goes_down(books, funding, heights, :gift(g), :expense(expenses[i]))
  }
}

spec fn are_asked(books: Books, funding: Funding, heights: Heights, e: Size, count: Int) -> Bool {
  every g: Size {
    g >= count or not goes_down(books, funding, heights, :expense(e), :gift(g))
  }
}

spec fn Search.is_dead_end(self, node: Node) -> Bool {
  (every to: Node { not goes_down(@books, @funding, @heights, node, to) }) and match node {
    :gift(g) => g < @tried.size and @tried[g] == 0
    :expense(e) => e < @asked.size and @asked[e] == 0
  }
}

spec fn is_path(books: Books, funding: Funding, heights: Heights, path: [Node]) -> Bool {
  (every node in path { heights.has(node) and heights.level(node) >= 0 })
    and (every i in 1..path.size { capacity(books, funding, path[i - 1], path[i]) > 0 })
    and every j in 0..path.size {
      every i in 0..j { heights.level(path[j]) < heights.level(path[i]) }
    }
}

spec fn is_reached(
  books: Books,
  funding: Funding,
  heights: Heights,
  from: Node,
  lowest: Size?,
) -> Bool {
  height = lowest else return true
  any to: Node {
    capacity(books, funding, from, to) > 0 and heights.level(to) == height
  }
}

spec fn is_no_lower(
  books: Books,
  funding: Funding,
  heights: Heights,
  from: Node,
  to: Node,
  lowest: Size?,
) -> Bool {
  capacity(books, funding, from, to) <= 0
    or heights.level(to) < 0
    or (lowest is some(height) and height <= heights.level(to))
}

spec fn is_lowest(
  books: Books,
  funding: Funding,
  heights: Heights,
  from: Node,
  lowest: Size?,
) -> Bool {
  is_reached(books, funding, heights, from, lowest)
    and every to: Node { is_no_lower(books, funding, heights, from, to, lowest) }
}

spec fn is_stuck_by(heights: Heights, deadline: Int) -> Bool {
  every node: Node {
    heights.stuck_at(node) == never_stuck or heights.stuck_at(node) <= deadline
  }
}

// What was stuck stays so, and whatever else is stuck became so at this deadline.
spec fn only_stuck_now(before: Heights, after: Heights, deadline: Int) -> Bool {
  every node: Node {
    after.stuck_at(node) == before.stuck_at(node)
      or (before.stuck_at(node) == never_stuck and after.stuck_at(node) == deadline)
  }
}

// No gift but this one has spent more or less, and nor has this one if it was stuck.
spec fn is_turn_of(before: Search, after: Search, gift: Size, deadline: Int) -> Bool {
  only_stuck_now(before.heights, after.heights, deadline)
    and after.funding.unspent.size == before.funding.unspent.size
    and every g in 0..after.funding.unspent.size {
      after.funding.unspent[g] == before.funding.unspent[g]
        or (g == gift
          and before.heights.level(:gift(gift)) >= 0
          and after.funding.unspent[g] < before.funding.unspent[g])
    }
}

// The gift is used up, or was stuck by its own deadline.
spec fn Search.has_had_turn(self, g: Size) -> Bool {
  g < @books.gifts.size
    and (@funding.unspent[g] == 0
      or @heights.stuck_at(:gift(g)) <= priority.deadline(@books.gifts[g]))
}

// Nothing of the gift was spent before its deadline's turn came, or after it was stuck.
spec fn Search.has_waited(self, g: Size, latest_deadline: Int) -> Bool {
  g < @books.gifts.size
    and (@funding.unspent[g] == @books.gifts[g].amount
      or priority.deadline(@books.gifts[g]) <= min(latest_deadline, @heights.stuck_at(:gift(g))))
}

// Money has only moved downward, and no expense needs more than it did.
spec fn went_down(books: Books, before: Funding, after: Funding, heights: Heights) -> Bool {
  after.is_for(books)
    and before.is_for(books)
    and keeps_limits(books, after)
    and (every e in 0..books.expenses.size { after.unfunded[e] <= before.unfunded[e] })
    and every g in 0..books.gifts.size {
      every e in 0..books.expenses.size {
        (after.pays(g, e) <= before.pays(g, e) or is_above(heights, :gift(g), :expense(e)))
          and (after.pays(g, e) >= before.pays(g, e) or is_above(heights, :expense(e), :gift(g)))
      }
    }
}

// The amount has gone from the path's first gift to the one at `reached`, or else all the way.
spec fn has_moved(
  books: Books,
  before: Funding,
  after: Funding,
  heights: Heights,
  path: [Node],
  amount: Int,
  reached: Int,
) -> Bool {
  went_down(books, before, after, heights)
    and 0 <= reached <= path.size
    and path.size > 0
    and (every g in 0..books.gifts.size {
      after.unspent[g]
        == before.unspent[g]
          - (if path[0] == :gift(g) { amount } else { 0 })
          + if reached < path.size and path[reached] == :gift(g) { amount } else { 0 }
    })
    and (reached == path.size
      or ((every e in 0..books.expenses.size { after.unfunded[e] == before.unfunded[e] })
        and every g in 0..books.gifts.size {
          every e in 0..books.expenses.size {
            after.pays(g, e) == before.pays(g, e)
              or heights.level(:expense(e)) > heights.level(path[reached])
          }
        }))
}

proof fn moving_keeps_guide(books: Books, before: Funding, after: Funding, heights: Heights) {
  require heights.gift_count == books.gifts.size, heights.expense_count() == books.expenses.size
  require is_guided(books, before, heights), went_down(books, before, after, heights)
  claim is_guided(books, after, heights)
  claim every from: Node {
    every to: Node {
      if goes_down(books, after, heights, from, to) { goes_down(books, before, heights, from, to) }
    }
  }

  // Any new move is the reverse of one that went down, so it goes up.
  prove every from: Node {
    every to: Node {
      capacity(books, after, from, to) <= capacity(books, before, from, to)
        or is_above(heights, to, from)
    }
  }
}

proof fn lifting_keeps_guide(
  books: Books,
  funding: Funding,
  before: Heights,
  after: Heights,
  node: Node,
  lowest: Size?,
  deadline: Int,
) {
  require before.gift_count == books.gifts.size, before.expense_count() == books.expenses.size
  require after.gift_count == books.gifts.size, after.expense_count() == books.expenses.size
  require is_guided(books, funding, before), is_stuck_by(before, deadline), deadline < never_stuck
  require before.has(node), before.level(node) >= 0, is_lowest(books, funding, before, node, lowest)
  require if lowest is some(height) { height >= before.level(node) }
  require if node is :expense(e) { funding.unfunded[e] == 0 }
  require every other: Node {
    if after.has(other) { is_lifted(before, after, node, lowest, deadline, other) }
  }

  claim is_guided(books, funding, after), only_stuck_now(before, after, deadline)
  claim every from: Node {
    every to: Node {
      if from != node and goes_down(books, funding, after, from, to) {
        goes_down(books, funding, before, from, to)
      }
    }
  }
}

// The search's shortcuts come to the same as the rule.
proof fn limit_is_the_rule(books: Books, g: Int, e: Int, cents: Int) {
  require 0 <= g < books.gifts.size, 0 <= e < books.expenses.size
  claim rules.is_allowed(books.tree.purposes, books.gifts[g], books.expenses[e], cents)
    == (0 <= cents <= limit_of(books, g, e))

  under_is_part_of(
    books.tree,
    books.expense_purposes[e],
    books.gift_purposes[g],
    books.tree.purposes.size,
  )
}

proof fn report_fits(
  search: Search,
  latest_deadline: Int,
  plan: Plan,
  certificate: Certificate,
  g: Size,
) {
  spec books = search.books

  require search.funding.is_written_as(books, plan), search.heights.is_written_as(certificate)
  require search.has_had_turn(g), search.has_waited(g, latest_deadline)

  claim rules.is_tidy(plan.gifts[g])
  claim rules.honors_gift(books.tree.purposes, books.gifts[g], books.expenses, plan.gifts[g])
  claim fits_report(
    books.tree.purposes,
    books.gifts[g],
    books.expenses,
    priority.deadline(books.gifts[g]),
    plan.gifts[g],
    certificate.gifts[g],
    certificate.expenses,
  )

  report = plan.gifts[g]
  prove every e in 0..books.expenses.size { rules.paid(report, e) == search.funding.pays(g, e) }
  prove every e in 0..books.expenses.size {
    rules.is_allowed(books.tree.purposes, books.gifts[g], books.expenses[e], rules.paid(report, e))
  } by {
    limit_is_the_rule(books, g, e, rules.paid(report, e))
  }

  // A payment could be taken back, and no move leads out of what was stuck earlier.
  prove every e in 0..books.expenses.size {
    certificate.expenses[e] >= certificate.gifts[g] or rules.paid(report, e) == 0
  }

  // In the same way, a stuck gift can't have room to pay more of what wasn't stuck by then.
  prove every e in 0..books.expenses.size {
    certificate.expenses[e] <= certificate.gifts[g]
      or not rules.is_allowed(
        books.tree.purposes,
        books.gifts[g],
        books.expenses[e],
        rules.paid(report, e) + 1,
      )
  }
}

proof fn ends_with_the_best(
  search: Search,
  latest_deadline: Int,
  plan: Plan,
  certificate: Certificate,
) {
  spec books = search.books

  require search.funding.is_written_as(books, plan), search.heights.is_written_as(certificate)
  require every g in 0..books.gifts.size {
    search.has_had_turn(g) and search.has_waited(g, latest_deadline)
  }

  claim certificate.fits(books, plan)

  prove every g in 0..books.gifts.size {
    rules.is_tidy(plan.gifts[g])
      and rules.honors_gift(books.tree.purposes, books.gifts[g], books.expenses, plan.gifts[g])
      and fits_report(
        books.tree.purposes,
        books.gifts[g],
        books.expenses,
        priority.deadline(books.gifts[g]),
        plan.gifts[g],
        certificate.gifts[g],
        certificate.expenses,
      )
  } by {
    report_fits(search, latest_deadline, plan, certificate, g)
  }
}
