// Why the best plan for what's left, added to what's booked, is the best that keeps the bookings.

part of closing

// A valid plan whose closed expenses are funded as booked.
pub spec fn is_valid_as_booked(
  books: Books,
  closing_day: Date,
  closed_part: Funding,
  plan: Plan,
) -> Bool {
  rules.is_valid(books.tree.purposes, books.gifts, books.expenses, plan)
    and every g in 0..books.gifts.size {
      every e in 0..books.expenses.size {
        if is_closed(books.expenses[e], closing_day) {
          rules.paid(plan.gifts[g], e) == closed_part.pays(g, e)
        }
      }
    }
}

// `left` has what remains of each gift, and nothing to pay for a closed expense.
spec fn is_left(books: Books, closing_day: Date, closed_part: Funding, left: Books) -> Bool {
  closed_part.is_for(books)
    and is_lawful(books, closing_day, closed_part)
    and left.tree.purposes == books.tree.purposes
    and left.gifts.size == books.gifts.size
    and left.expenses.size == books.expenses.size
    and (every g in 0..books.gifts.size {
      left.gifts[g] == Gift { ..books.gifts[g], amount: closed_part.unspent[g] }
    })
    and every e in 0..books.expenses.size {
      left.expenses[e] == Expense {
        ..books.expenses[e],
        amount: if is_closed(books.expenses[e], closing_day) {
          0
        } else {
          books.expenses[e].amount
        },
      }
    }
}

spec fn toward(payments: [Payment], e: Int) -> Int {
  payments.sum(payment => if payment.expense == e { payment.amount } else { 0 })
}

// Only this gift's payments have changed, and by these.
spec fn has_paid(before: Funding, after: Funding, gift: Int, payments: [Payment]) -> Bool {
  after.given == before.given
    and after.costs == before.costs
    and (every g in 0..after.given.size {
      after.unspent[g]
        == before.unspent[g] - if g == gift { payments.sum(payment => payment.amount) } else { 0 }
    })
    and (every e in 0..after.costs.size {
      after.unfunded[e] == before.unfunded[e] - toward(payments, e)
    })
    and every g in 0..after.given.size {
      every e in 0..after.costs.size {
        after.pays(g, e) == before.pays(g, e) + if g == gift { toward(payments, e) } else { 0 }
      }
    }
}

// The first few gifts have paid what these reports say, on top of what was booked.
spec fn has_added(
  books: Books,
  closed_part: Funding,
  funding: Funding,
  reports: [GiftReport],
) -> Bool {
  closed_part.is_for(books)
    and funding.is_for(books)
    and (every g in 0..books.gifts.size {
      funding.unspent[g]
        == closed_part.unspent[g] - if g < reports.size { reports[g].spent } else { 0 }
    })
    and (every e in 0..books.expenses.size {
      funding.unfunded[e] == closed_part.unfunded[e] - reports.sum(report => rules.paid(report, e))
    })
    and every g in 0..books.gifts.size {
      every e in 0..books.expenses.size {
        funding.pays(g, e)
          == closed_part.pays(g, e) + if g < reports.size { rules.paid(reports[g], e) } else { 0 }
      }
    }
}

proof fn fits_beside(
  books: Books,
  closing_day: Date,
  closed_part: Funding,
  left: Books,
  rest: Plan,
  g: Int,
) {
  require is_left(books, closing_day, closed_part, left), 0 <= g < books.gifts.size
  require rules.is_valid(left.tree.purposes, left.gifts, left.expenses, rest)
  claim every e in 0..books.expenses.size {
    rest.gifts[..g].sum(report => rules.paid(report, e)) + rules.paid(rest.gifts[g], e)
      <= closed_part.unfunded[e]
  }

  prove every e in 0..books.expenses.size {
    left.expenses[e].amount <= closed_part.unfunded[e]
  } by {
    adds_up_by_gift(closed_part, e)
  }

  prove every e in 0..books.expenses.size {
    rest.gifts[..g + 1].sum(report => rules.paid(report, e))
      <= rest.gifts.sum(report => rules.paid(report, e))
  }
}

proof fn whole_is_valid(
  books: Books,
  closing_day: Date,
  closed_part: Funding,
  left: Books,
  rest: Plan,
  funding: Funding,
  plan: Plan,
) {
  require is_left(books, closing_day, closed_part, left)
  require rules.is_valid(left.tree.purposes, left.gifts, left.expenses, rest)
  require has_added(books, closed_part, funding, rest.gifts), funding.is_written_as(books, plan)
  claim is_valid_as_booked(books, closing_day, closed_part, plan),
    spends_on_top(books, closed_part, rest, plan)
  claim every report in plan.gifts { rules.is_tidy(report) }
  claim funding.is_within_shares(books)

  reports_agree(funding, books, plan)
  prove every g in 0..books.gifts.size {
    every e in 0..books.expenses.size {
      if is_closed(books.expenses[e], closing_day) { rules.paid(rest.gifts[g], e) == 0 }
    }
  }

  prove every g in 0..books.gifts.size {
    every e in 0..books.expenses.size {
      rules.is_allowed(books.tree.purposes, books.gifts[g], books.expenses[e], funding.pays(g, e))
    }
  }
}

// Each gift spends what's booked more in the whole year than it does in the rest of it.
spec fn spends_on_top(books: Books, closed_part: Funding, rest: Plan, whole: Plan) -> Bool {
  closed_part.is_for(books)
    and rest.gifts.size == books.gifts.size
    and whole.gifts.size == books.gifts.size
    and every g in 0..books.gifts.size {
      whole.gifts[g].spent == rest.gifts[g].spent + books.gifts[g].amount - closed_part.unspent[g]
    }
}

spec fn is_open(books: Books, closing_day: Date, e: Int) -> Bool {
  0 <= e < books.expenses.size and not is_closed(books.expenses[e], closing_day)
}

spec fn open_report(books: Books, closing_day: Date, report: GiftReport) -> GiftReport {
  require report.spent == report.payments.sum(payment => payment.amount)
  claim result.id == report.id, result.unspent == report.unspent
  claim result.spent == result.payments.sum(payment => payment.amount)
  claim every payment in result.payments { payment.expense < books.expenses.size }
  claim every e in 0..books.expenses.size {
    rules.paid(result, e) == if is_open(books, closing_day, e) { rules.paid(report, e) } else { 0 }
  }

  payments = report.payments.filter(payment => is_open(books, closing_day, payment.expense))
  GiftReport { ..report, payments, spent: payments.sum(payment => payment.amount) }
}

// What a valid plan does about the open expenses.
spec fn open_part(books: Books, closing_day: Date, plan: Plan) -> Plan {
  require rules.is_valid(books.tree.purposes, books.gifts, books.expenses, plan)
  claim result.gifts.size == books.gifts.size, result.general.size == books.expenses.size
  claim result.general_total == result.general.sum()
  claim every g in 0..books.gifts.size {
    result.gifts[g] == open_report(books, closing_day, plan.gifts[g])
  }

  claim every e in 0..books.expenses.size {
    result.general[e] == if is_open(books, closing_day, e) { plan.general[e] } else { 0 }
  }

  general = List<Cents>.filled_by(books.expenses.size, e => if is_open(books, closing_day, e) {
    plan.general[e]
  } else {
    0
  })

  Plan {
    gifts: plan.gifts.map(report => open_report(books, closing_day, report)),
    general,
    general_total: general.sum(),
  }
}

proof fn open_report_honors(
  books: Books,
  closing_day: Date,
  closed_part: Funding,
  left: Books,
  plan: Plan,
  g: Int,
) {
  require is_left(books, closing_day, closed_part, left),
    is_valid_as_booked(books, closing_day, closed_part, plan)
  require 0 <= g < books.gifts.size

  spec open = open_report(books, closing_day, plan.gifts[g])

  claim plan.gifts[g].spent == open.spent + books.gifts[g].amount - closed_part.unspent[g]
  claim rules.honors_gift(left.tree.purposes, left.gifts[g], left.expenses, open)

  adds_up_by_expense(closed_part, g)
  prove every e in 0..books.expenses.size {
    if is_open(books, closing_day, e) { closed_part.pays(g, e) == 0 }
  }

  sum_by_expense(open.payments, books.expenses.size)
  sum_by_expense(plan.gifts[g].payments, books.expenses.size)
  prove every e in 0..books.expenses.size {
    rules.paid(plan.gifts[g], e) == rules.paid(open, e) + closed_part.pays(g, e)
  }

  prove range_list(0, books.expenses.size).sum(e => rules.paid(plan.gifts[g], e))
    == range_list(0, books.expenses.size).sum(e => rules.paid(open, e))
      + range_list(0, books.expenses.size).sum(e => closed_part.pays(g, e))
  prove open.spent == range_list(0, books.expenses.size).sum(e => rules.paid(open, e))
  prove plan.gifts[g].spent
    == range_list(0, books.expenses.size).sum(e => rules.paid(plan.gifts[g], e))
  prove closed_part.given[g] == books.gifts[g].amount, closed_part.costs.size == books.expenses.size
}

proof fn open_part_is_valid(
  books: Books,
  closing_day: Date,
  closed_part: Funding,
  left: Books,
  plan: Plan,
) {
  require is_left(books, closing_day, closed_part, left),
    is_valid_as_booked(books, closing_day, closed_part, plan)

  spec open = open_part(books, closing_day, plan)

  claim rules.is_valid(left.tree.purposes, left.gifts, left.expenses, open)
  claim spends_on_top(books, closed_part, open, plan)

  prove every g in 0..books.gifts.size {
    rules.honors_gift(left.tree.purposes, left.gifts[g], left.expenses, open.gifts[g])
      and plan.gifts[g].spent
        == open.gifts[g].spent + books.gifts[g].amount - closed_part.unspent[g]
  } by {
    open_report_honors(books, closing_day, closed_part, left, plan, g)
  }

  prove every e in 0..books.expenses.size {
    open.gifts.sum(report => rules.paid(report, e))
      == if is_open(books, closing_day, e) {
        plan.gifts.sum(report => rules.paid(report, e))
      } else {
        0
      }
  } by {
    prove every g in 0..books.gifts.size {
      rules.paid(open.gifts[g], e)
        == if is_open(books, closing_day, e) { rules.paid(plan.gifts[g], e) } else { 0 }
    }
  }
}

// The two plans differ by just as much as their open parts do.
proof fn beats_rival(
  books: Books,
  closing_day: Date,
  closed_part: Funding,
  left: Books,
  rest: Plan,
  plan: Plan,
  rival: Plan,
) {
  require is_left(books, closing_day, closed_part, left),
    spends_on_top(books, closed_part, rest, plan)
  require is_valid_as_booked(books, closing_day, closed_part, plan),
    is_valid_as_booked(books, closing_day, closed_part, rival)
  require rules.is_valid(left.tree.purposes, left.gifts, left.expenses, rest)
  require rules.is_cheapest(left.tree.purposes, left.gifts, left.expenses, rest)
  require rules.favors_expiring(left.tree.purposes, left.gifts, left.expenses, rest)
  claim does_as_well(books.gifts, plan, rival)

  open_part_is_valid(books, closing_day, closed_part, left, rival)
  open = open_part(books, closing_day, rival)
  prove every day: Int {
    spent_when_due(books.gifts, plan, day) - spent_when_due(books.gifts, rival, day)
      == spent_when_due(left.gifts, rest, day) - spent_when_due(left.gifts, open, day)
  } by {
    same_gap(books.gifts, left.gifts, plan, rival, rest, open, day)
  }

  books_balance(books.tree.purposes, books.gifts, books.expenses, plan)
  books_balance(books.tree.purposes, books.gifts, books.expenses, rival)
  books_balance(left.tree.purposes, left.gifts, left.expenses, rest)
  books_balance(left.tree.purposes, left.gifts, left.expenses, open)
  prove every day: Date {
    rules.spent_of_expiring(books.gifts, rival, day)
      <= rules.spent_of_expiring(books.gifts, plan, day)
  } by {
    deadlines_are_dates(left.gifts, rest, day)
    deadlines_are_dates(left.gifts, open, day)
  }
}

proof fn same_gap(
  gifts: [Gift],
  left: [Gift],
  plan: Plan,
  rival: Plan,
  rest: Plan,
  open: Plan,
  day: Int,
) {
  require left.size == gifts.size, plan.gifts.size == gifts.size, rival.gifts.size == gifts.size
  require rest.gifts.size == gifts.size, open.gifts.size == gifts.size
  require every g in 0..gifts.size {
    left[g].last_day == gifts[g].last_day
      and plan.gifts[g].spent - rival.gifts[g].spent == rest.gifts[g].spent - open.gifts[g].spent
  }

  claim spent_when_due(gifts, plan, day) - spent_when_due(gifts, rival, day)
    == spent_when_due(left, rest, day) - spent_when_due(left, open, day)
}
