// Why, of the plans that are as good as a fresh one, one that its prices fit is the nearest to
// what's booked.

part of prices

spec fn Prices.of_deadline(self, day: Int) -> Int { @deadlines.get(day) else 0 }

spec fn Prices.fit_gift(self, closing_day: Date, gift: Gift, g: Int, unspent: Int) -> Bool {
  0 <= g < @gifts.size
    and (unspent == 0 or @gifts[g] <= @of_deadline(deadline_as_of(gift, closing_day)))
    and (unspent >= gift.amount or @gifts[g] >= @of_deadline(deadline_as_of(gift, closing_day)))
}

spec fn Prices.fit_payment(
  self,
  books: Books,
  closing_day: Date,
  current: Funding,
  better: Funding,
  g: Int,
  e: Int,
) -> Bool {
  if not (0 <= g < min(@gifts.size, books.gifts.size)
      and 0 <= e < min(@expenses.size, books.expenses.size)) {
    return false
  }

  expense = books.expenses[e]
  paid = better.pays(g, e)
  rise = @expenses[e] - @gifts[g]
  (paid == 0 or -rise <= cost_of_cent(expense, closing_day, paid > current.pays(g, e)))
    and (rise <= cost_of_cent(expense, closing_day, paid < current.pays(g, e))
      or not rules.is_allowed(books.tree.purposes, books.gifts[g], expense, paid + 1))
}

spec fn Prices.fit_expense(
  self,
  books: Books,
  closing_day: Date,
  current: Funding,
  better: Funding,
  e: Int,
) -> Bool {
  0 <= e < min(min(@expenses.size, books.expenses.size), better.unfunded.size)
    and (better.unfunded[e] == 0 or @expenses[e] >= 0)
    and (better.unfunded[e] >= books.expenses[e].amount or @expenses[e] <= 0)
    and every g in 0..books.gifts.size { @fit_payment(books, closing_day, current, better, g, e) }
}

// What `show_nearest` finds out.
pub spec fn Prices.fit(
  self,
  books: Books,
  closing_day: Date,
  current: Funding,
  better: Funding,
) -> Bool {
  better.is_for(books)
    and @gifts.size == books.gifts.size
    and @expenses.size == books.expenses.size
    and (every g in 0..books.gifts.size {
      @fit_gift(closing_day, books.gifts[g], g, better.unspent[g])
    })
    and every e in 0..books.expenses.size { @fit_expense(books, closing_day, current, better, e) }
}

// How much more the rival has a gift pay toward an expense.
spec fn extra(ours: Plan, rival: Plan, g: Int, e: Int) -> Int {
  if 0 <= g < min(ours.gifts.size, rival.gifts.size) {
    rules.paid(rival.gifts[g], e) - rules.paid(ours.gifts[g], e)
  } else {
    0
  }
}

spec fn extra_spent(ours: Plan, rival: Plan, g: Int) -> Int {
  if 0 <= g < min(ours.gifts.size, rival.gifts.size) {
    rival.gifts[g].spent - ours.gifts[g].spent
  } else {
    0
  }
}

spec fn at_price(prices: [Int], at: Int, cents: Int) -> Int {
  if 0 <= at < prices.size { prices[at] * cents } else { 0 }
}

// The rival's extra spending of the gifts that expire by this day, at their deadlines' prices.
spec fn worth_by(
  prices: Prices,
  gifts: [Gift],
  closing_day: Date,
  ours: Plan,
  rival: Plan,
  day: Int,
) -> Int {
  range_list(0, gifts.size).sum(g => {
    if deadline_as_of(gifts[g], closing_day) <= day {
      prices.of_deadline(deadline_as_of(gifts[g], closing_day)) * extra_spent(ours, rival, g)
    } else {
      0
    }
  })
}

spec fn extra_by(gifts: [Gift], closing_day: Date, ours: Plan, rival: Plan, day: Int) -> Int {
  range_list(0, gifts.size).sum(g => if deadline_as_of(gifts[g], closing_day) <= day {
    extra_spent(ours, rival, g)
  } else {
    0
  })
}

// Two plans that are as good as a fresh one spend the same by each gift's deadline.
proof fn spend_alike(books: Books, closing_day: Date, ours: Plan, rival: Plan, g: Int) {
  require is_as_good_as_fresh(books.tree.purposes, books.gifts, books.expenses, closing_day, ours)
  require is_as_good_as_fresh(books.tree.purposes, books.gifts, books.expenses, closing_day, rival),
    0 <= g < books.gifts.size
  claim extra_by(books.gifts, closing_day, ours, rival, deadline_as_of(books.gifts[g], closing_day))
    == 0

  due = deadline_as_of(books.gifts[g], closing_day)
  prove extra_by(books.gifts, closing_day, ours, rival, due)
    == spent_when_due(books.gifts, rival, due) - spent_when_due(books.gifts, ours, due)
  if books.gifts[g].last_day is some(last) {
    day = if last < closing_day { closing_day } else { last }
    deadlines_are_dates(books.gifts, ours, day)
    deadlines_are_dates(books.gifts, rival, day)
  } else {
    // Both plans use the same general money, so they spend the same in all.
    books_balance(books.tree.purposes, books.gifts, books.expenses, ours)
    books_balance(books.tree.purposes, books.gifts, books.expenses, rival)
  }
}

// So the rival's extra spending is worth nothing at the deadlines' prices, one day after another.
proof fn is_worth_nothing(
  prices: Prices,
  gifts: [Gift],
  closing_day: Date,
  ours: Plan,
  rival: Plan,
  day: Int,
) {
  require every g in 0..gifts.size {
    extra_by(gifts, closing_day, ours, rival, deadline_as_of(gifts[g], closing_day)) == 0
  }

  claim extra_by(gifts, closing_day, ours, rival, day) == 0,
    worth_by(prices, gifts, closing_day, ours, rival, day) == 0
  decreases max(day + no_deadline, 0)

  if day > -no_deadline {
    is_worth_nothing(prices, gifts, closing_day, ours, rival, day - 1)
    one_more_day(prices, gifts, closing_day, ours, rival, day, gifts.size)
  }
}

proof fn one_more_day(
  prices: Prices,
  gifts: [Gift],
  closing_day: Date,
  ours: Plan,
  rival: Plan,
  day: Int,
  count: Int,
) {
  require count == gifts.size
  claim worth_by(prices, gifts, closing_day, ours, rival, day)
      - worth_by(prices, gifts, closing_day, ours, rival, day - 1)
    == prices.of_deadline(day) * (
      extra_by(gifts, closing_day, ours, rival, day)
        - extra_by(gifts, closing_day, ours, rival, day - 1)
    )

  sum_scaled(
    range_list(0, count),
    prices.of_deadline(day),
    g => if deadline_as_of(gifts[g], closing_day) == day { extra_spent(ours, rival, g) } else { 0 },
    g => if deadline_as_of(gifts[g], closing_day) == day {
      prices.of_deadline(day) * extra_spent(ours, rival, g)
    } else {
      0
    },
  )
  prove extra_by(gifts, closing_day, ours, rival, day)
      - extra_by(gifts, closing_day, ours, rival, day - 1)
    == range_list(0, count).sum(g => if deadline_as_of(gifts[g], closing_day) == day {
      extra_spent(ours, rival, g)
    } else {
      0
    })

  prove worth_by(prices, gifts, closing_day, ours, rival, day)
      - worth_by(prices, gifts, closing_day, ours, rival, day - 1)
    == range_list(0, count).sum(g => if deadline_as_of(gifts[g], closing_day) == day {
      prices.of_deadline(day) * extra_spent(ours, rival, g)
    } else {
      0
    })
}

// The prices fit, `plan` and `ours` say what `current` and `better` do, and `ours` and `rival` are
// valid.
spec fn can_compare_by_prices(
  prices: Prices,
  books: Books,
  closing_day: Date,
  current: Funding,
  better: Funding,
  plan: Plan,
  ours: Plan,
  rival: Plan,
) -> Bool {
  prices.fit(books, closing_day, current, better)
    and current.is_written_as(books, plan)
    and better.is_written_as(books, ours)
    and rules.is_valid(books.tree.purposes, books.gifts, books.expenses, ours)
    and rules.is_valid(books.tree.purposes, books.gifts, books.expenses, rival)
}

spec fn changed(books: Books, closing_day: Date, from: Plan, to: Plan, g: Int, e: Int) -> Int {
  if 0 <= g < min(from.gifts.size, to.gifts.size) and 0 <= e < books.expenses.size {
    cents_changed(
      books.expenses[e],
      closing_day,
      rules.paid(from.gifts[g], e),
      rules.paid(to.gifts[g], e),
    )
  } else {
    0
  }
}

// Changing one payment adds at least the rise in price for each cent.
proof fn payment_costs(
  prices: Prices,
  books: Books,
  closing_day: Date,
  current: Funding,
  better: Funding,
  plan: Plan,
  ours: Plan,
  rival: Plan,
  g: Int,
  e: Int,
) {
  require can_compare_by_prices(prices, books, closing_day, current, better, plan, ours, rival)
  require 0 <= g < books.gifts.size, 0 <= e < books.expenses.size
  claim changed(books, closing_day, plan, rival, g, e)
      - changed(books, closing_day, plan, ours, g, e)
    >= at_price(prices.expenses, e, extra(ours, rival, g, e))
      - at_price(prices.gifts, g, extra(ours, rival, g, e))

  reports_agree(better, books, ours)
  prove prices.fit_payment(books, closing_day, current, better, g, e)
  (booked_cents, paid, theirs) =
    (current.pays(g, e), better.pays(g, e), rules.paid(rival.gifts[g], e))
  cents_cost(
    books.expenses[e],
    closing_day,
    booked_cents,
    paid,
    theirs,
    prices.gifts[g],
    prices.expenses[e],
  )
}

proof fn cents_cost(
  expense: Expense,
  closing_day: Date,
  booked_cents: Int,
  paid: Int,
  theirs: Int,
  from: Int,
  to: Int,
) {
  require theirs >= paid or from - to <= cost_of_cent(expense, closing_day, paid > booked_cents)
  require theirs <= paid or to - from <= cost_of_cent(expense, closing_day, paid < booked_cents)
  claim cents_changed(expense, closing_day, booked_cents, theirs)
      - cents_changed(expense, closing_day, booked_cents, paid)
    >= to * (theirs - paid) - from * (theirs - paid)
}

// The rival's extra payments toward one expense are worth no less than nothing.
proof fn expense_gains(
  prices: Prices,
  books: Books,
  closing_day: Date,
  current: Funding,
  better: Funding,
  plan: Plan,
  ours: Plan,
  rival: Plan,
  e: Int,
) {
  require can_compare_by_prices(prices, books, closing_day, current, better, plan, ours, rival),
    0 <= e < books.expenses.size
  claim range_list(0, books.gifts.size)
      .sum(g => at_price(prices.expenses, e, extra(ours, rival, g, e)))
    >= 0

  gifts = range_list(0, books.gifts.size)
  sum_scaled(
    gifts,
    prices.expenses[e],
    g => extra(ours, rival, g, e),
    g => at_price(prices.expenses, e, extra(ours, rival, g, e)),
  )
  prove gifts.sum(g => extra(ours, rival, g, e))
    == rival.gifts.sum(report => rules.paid(report, e))
      - ours.gifts.sum(report => rules.paid(report, e))
  prove rival.general[e] <= books.expenses[e].amount
  prove prices.fit_expense(books, closing_day, current, better, e)
}

// And those from one gift are worth no more than they would be at its deadline's price.
proof fn gift_gains(
  prices: Prices,
  books: Books,
  closing_day: Date,
  current: Funding,
  better: Funding,
  plan: Plan,
  ours: Plan,
  rival: Plan,
  g: Int,
) {
  require can_compare_by_prices(prices, books, closing_day, current, better, plan, ours, rival),
    0 <= g < books.gifts.size
  claim range_list(0, books.expenses.size)
      .sum(e => at_price(prices.gifts, g, extra(ours, rival, g, e)))
    <= prices.of_deadline(deadline_as_of(books.gifts[g], closing_day)) * extra_spent(ours, rival, g)

  expenses = range_list(0, books.expenses.size)
  sum_scaled(
    expenses,
    prices.gifts[g],
    e => extra(ours, rival, g, e),
    e => at_price(prices.gifts, g, extra(ours, rival, g, e)),
  )
  spent_by_expense(books.tree.purposes, books.gifts[g], books.expenses, ours.gifts[g])
  spent_by_expense(books.tree.purposes, books.gifts[g], books.expenses, rival.gifts[g])
  prove expenses.sum(e => extra(ours, rival, g, e)) == extra_spent(ours, rival, g)
  prove prices.fit_gift(closing_day, books.gifts[g], g, ours.gifts[g].unspent)
  prove prices.gifts[g] * extra_spent(ours, rival, g)
    <= prices.of_deadline(deadline_as_of(books.gifts[g], closing_day)) * extra_spent(ours, rival, g)
}

spec fn changed_toward(books: Books, closing_day: Date, from: Plan, to: Plan, e: Int) -> Int {
  range_list(0, books.gifts.size).sum(g => changed(books, closing_day, from, to, g, e))
}

spec fn worth_toward(prices: Prices, ours: Plan, rival: Plan, e: Int) -> Int {
  range_list(0, prices.gifts.size).sum(g => at_price(prices.gifts, g, extra(ours, rival, g, e)))
}

proof fn expense_costs(
  prices: Prices,
  books: Books,
  closing_day: Date,
  current: Funding,
  better: Funding,
  plan: Plan,
  ours: Plan,
  rival: Plan,
  e: Int,
) {
  require can_compare_by_prices(prices, books, closing_day, current, better, plan, ours, rival),
    0 <= e < books.expenses.size
  claim changed_toward(books, closing_day, plan, ours, e)
    <= changed_toward(books, closing_day, plan, rival, e) + worth_toward(prices, ours, rival, e)

  expense_gains(prices, books, closing_day, current, better, plan, ours, rival, e)
  prove every g in 0..books.gifts.size {
    changed(books, closing_day, plan, rival, g, e) - changed(books, closing_day, plan, ours, g, e)
      >= at_price(prices.expenses, e, extra(ours, rival, g, e))
        - at_price(prices.gifts, g, extra(ours, rival, g, e))
  } by {
    payment_costs(prices, books, closing_day, current, better, plan, ours, rival, g, e)
  }

  prove every n in 0..=books.gifts.size {
    range_list(0, n).sum(g => changed(books, closing_day, plan, rival, g, e))
        - range_list(0, n).sum(g => changed(books, closing_day, plan, ours, g, e))
      >= range_list(0, n).sum(g => at_price(prices.expenses, e, extra(ours, rival, g, e)))
        - range_list(0, n).sum(g => at_price(prices.gifts, g, extra(ours, rival, g, e)))
  }
}

proof fn distance_by_expense(books: Books, closing_day: Date, from: Plan, to: Plan) {
  require from.gifts.size == books.gifts.size, to.gifts.size == books.gifts.size
  claim distance(books.expenses, closing_day, from, to)
    == range_list(0, books.expenses.size).sum(e => changed_toward(books, closing_day, from, to, e))
}

pub proof fn no_rival_is_nearer(
  prices: Prices,
  books: Books,
  closing_day: Date,
  current: Funding,
  better: Funding,
  plan: Plan,
  ours: Plan,
  rival: Plan,
) {
  require prices.fit(books, closing_day, current, better)
  require current.is_written_as(books, plan), better.is_written_as(books, ours)
  require is_as_good_as_fresh(books.tree.purposes, books.gifts, books.expenses, closing_day, ours)
  require is_as_good_as_fresh(books.tree.purposes, books.gifts, books.expenses, closing_day, rival)
  claim distance(books.expenses, closing_day, plan, ours)
    <= distance(books.expenses, closing_day, plan, rival)

  (gifts, expenses) = (range_list(0, books.gifts.size), range_list(0, books.expenses.size))
  prove every g in 0..books.gifts.size {
    extra_by(books.gifts, closing_day, ours, rival, deadline_as_of(books.gifts[g], closing_day))
      == 0
  } by {
    spend_alike(books, closing_day, ours, rival, g)
  }

  is_worth_nothing(prices, books.gifts, closing_day, ours, rival, no_deadline)
  prove every g in 0..books.gifts.size {
    expenses.sum(e => at_price(prices.gifts, g, extra(ours, rival, g, e)))
      <= prices.of_deadline(deadline_as_of(books.gifts[g], closing_day))
        * extra_spent(ours, rival, g)
  } by {
    gift_gains(prices, books, closing_day, current, better, plan, ours, rival, g)
  }

  sum_by_rows_or_columns(
    gifts,
    expenses,
    (g, e) => at_price(prices.gifts, g, extra(ours, rival, g, e)),
    g => expenses.sum(e => at_price(prices.gifts, g, extra(ours, rival, g, e))),
    e => worth_toward(prices, ours, rival, e),
  )
  prove expenses.sum(e => worth_toward(prices, ours, rival, e))
    <= worth_by(prices, books.gifts, closing_day, ours, rival, no_deadline)
  prove every e in 0..books.expenses.size {
    changed_toward(books, closing_day, plan, ours, e)
      <= changed_toward(books, closing_day, plan, rival, e) + worth_toward(prices, ours, rival, e)
  } by {
    expense_costs(prices, books, closing_day, current, better, plan, ours, rival, e)
  }

  prove expenses.sum(e => changed_toward(books, closing_day, plan, ours, e))
    <= expenses.sum(e => changed_toward(books, closing_day, plan, rival, e))
      + expenses.sum(e => worth_toward(prices, ours, rival, e))
  distance_by_expense(books, closing_day, plan, ours)
  distance_by_expense(books, closing_day, plan, rival)
}
