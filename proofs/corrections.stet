// Why the list of corrections is just the difference between two plans.

part of corrections

pub spec fn has_distinct_ids(books: Books) -> Bool {
  input_rules.are_sound_gifts(books.gifts) and input_rules.are_sound_expenses(books.expenses)
}

// The cents that change in the first few gifts' payments toward an expense.
spec fn changed_toward(
  books: Books,
  closing_day: Date,
  current: Funding,
  better: Funding,
  e: Int,
  count: Int,
) -> Int {
  if not (0 <= e < books.expenses.size) { return 0 }
  range_list(0, count)
    .sum(g => cents_changed(books.expenses[e], closing_day, current.pays(g, e), better.pays(g, e)))
}

// The list has the differences for each pair that comes before this expense and this gift.
spec fn are_listed(
  books: Books,
  closing_day: Date,
  current: Funding,
  better: Funding,
  list: [Correction],
  expense: Int,
  gift: Int,
) -> Bool {
  opaque

  are_tidy(books.gifts, books.expenses, closing_day, list)
    and (every correction in list {
      comes_before(books.gifts, books.expenses, correction, expense, gift)
    })
    and size_of(list)
      == range_list(0, expense)
          .sum(e => changed_toward(books, closing_day, current, better, e, books.gifts.size))
        + changed_toward(books, closing_day, current, better, expense, gift)
    and every g in 0..books.gifts.size {
      every e in 0..books.expenses.size {
        corrected_by(list, books.gifts[g], books.expenses[e])
          == if is_closed(books.expenses[e], closing_day)
              and (e < expense or (e == expense and g < gift)) {
                better.pays(g, e) - current.pays(g, e)
              } else {
                0
              }
      }
    }
}

proof fn one_more_gift(
  books: Books,
  closing_day: Date,
  current: Funding,
  better: Funding,
  before: [Correction],
  after: [Correction],
  e: Int,
  g: Int,
) {
  require has_distinct_ids(books), 0 <= e < books.expenses.size, 0 <= g < books.gifts.size
  require is_closed(books.expenses[e], closing_day),
    are_listed(books, closing_day, current, better, before, e, g)

  spec change = better.pays(g, e) - current.pays(g, e)

  require if change == 0 {
    after == before
  } else {
    after.size == before.size + 1
      and after[..before.size] == before
      and after[before.size].gift == books.gifts[g].id
      and after[before.size].expense == books.expenses[e].id
      and after[before.size].change == change
  }

  claim are_listed(books, closing_day, current, better, after, e, g + 1)

  if change != 0 {
    prove after == before + [after[before.size]]
    prove closing_rules.expense_of(books.expenses, after[before.size]) == e
    prove closing_rules.gift_of(books.gifts, after[before.size]) == g
    prove are_tidy(books.gifts, books.expenses, closing_day, after)
  }
}

proof fn one_more_expense(
  books: Books,
  closing_day: Date,
  current: Funding,
  better: Funding,
  list: [Correction],
  e: Int,
) {
  require 0 <= e < books.expenses.size
  require are_listed(
    books,
    closing_day,
    current,
    better,
    list,
    e,
    if is_closed(books.expenses[e], closing_day) { books.gifts.size } else { 0 },
  )
  claim are_listed(books, closing_day, current, better, list, e + 1, 0)
}

proof fn list_is_the_change(
  books: Books,
  closing_day: Date,
  current: Funding,
  better: Funding,
  plan: Plan,
  corrected: Plan,
  list: [Correction],
) {
  require current.is_written_as(books, plan), better.is_written_as(books, corrected)
  require are_listed(books, closing_day, current, better, list, books.expenses.size, 0)
  claim are_tidy(books.gifts, books.expenses, closing_day, list)
  claim closing_rules.lead_to(books.gifts, books.expenses, closing_day, plan, list, corrected)
  claim size_of(list) == distance(books.expenses, closing_day, plan, corrected)

  reports_agree(current, books, plan)
  reports_agree(better, books, corrected)
  prove every e in 0..books.expenses.size {
    changed_toward(books, closing_day, current, better, e, books.gifts.size)
      == range_list(0, plan.gifts.size).sum(g => {
        cents_changed(
          books.expenses[e],
          closing_day,
          rules.paid(plan.gifts[g], e),
          rules.paid(corrected.gifts[g], e),
        )
      })
  }
}
