// Evidence that no plan does better, which is much easier to check than the plan was to find.
//
// Pick a day. The gifts and expenses that were stuck by then form a bottleneck: those expenses are
// fully funded, all by gifts that expire by that day, and those gifts pay all that they may of
// every other expense. Any other gift that expires by then is used up. So no plan can spend more of
// the gifts that expire by that day. In the terms of network flows, it's a minimum cut for each
// day.

import time { Date }
import ./audit
import ./books { Books }
import ./closing_rules
import ./plan { GiftReport, Plan }
import ./priority { deadline, deadline_as_of, no_deadline }
import ./proofs/spending {
  books_balance, deadlines_are_dates, spent_by_expense, spent_if_due, spent_when_due,
}
import ./records { Cents, Expense, Gift, Purpose }
import ./rules

part proofs/certificate

// For each gift and expense, the deadline of the gift that was being spent when it became stuck, or
// else `never_stuck`.
pub data Certificate { gifts: List<Int>, expenses: List<Int> }

pub const never_stuck = no_deadline + 1

// Turns a fresh plan's certificate into one that fits every plan that's as good, counting the gifts
// that have expired by the closing day as expiring together.
pub fn Certificate.as_of(self, closing_day: Date) -> Certificate {
  Certificate {
    gifts: @gifts.map(stuck => max(stuck, closing_day.day_number())),
    expenses: @expenses.map(stuck => max(stuck, closing_day.day_number())),
  }
}

// What a search has to deliver. It knows of no closing day.
pub spec fn Certificate.fits(self, books: Books, plan: Plan) -> Bool {
  fits_plan(books.tree.purposes, books.gifts, books.expenses, none, plan, self)
    and every report in plan.gifts { rules.is_tidy(report) }
}

// Returns whether the plan is valid, and the certificate shows that it's the best. With a closing
// day it shows less, which is that the plan is as good as a fresh one.
pub fn Certificate.certifies(self, books: Books, plan: Plan, closing_day: Date? = none) -> Bool {
  claim if result {
    rules.is_valid(books.tree.purposes, books.gifts, books.expenses, plan)
      and rules.is_cheapest(books.tree.purposes, books.gifts, books.expenses, plan)
      and every report in plan.gifts { rules.is_tidy(report) }
  }

  claim if result and closing_day is none {
    rules.favors_expiring(books.tree.purposes, books.gifts, books.expenses, plan)
  }

  claim if result and closing_day is some(day) {
    closing_rules.favors_expiring_as_of(books.tree.purposes, books.gifts, books.expenses, day, plan)
  }

  claim result
    == (fits_plan(books.tree.purposes, books.gifts, books.expenses, closing_day, plan, self)
      and every report in plan.gifts { rules.is_tidy(report) })
  claim never panics

  if not audit.is_valid(books, plan) { return false }
  if @gifts.size != books.gifts.size or @expenses.size != books.expenses.size { return false }
  for e, cents in plan.general {
    if cents > 0 and @expenses[e] < never_stuck { return false }
  }

  for g, report in plan.gifts {
    if not @fits_gift(books, closing_day, g, report) { return false }
  }

  proof no_plan_does_better(
    books.tree.purposes, books.gifts, books.expenses, closing_day, plan, self,
  )
  true
}

fn Certificate.fits_gift(
  self,
  books: Books,
  closing_day: Date?,
  g: Size,
  report: GiftReport,
) -> Bool {
  require g < books.gifts.size, g < @gifts.size, @expenses.size == books.expenses.size
  proved require rules.honors_gift(books.tree.purposes, books.gifts[g], books.expenses, report)
  claim result == fits_report(
    books.tree.purposes,
    books.gifts[g],
    books.expenses,
    deadline_as_of(books.gifts[g], closing_day),
    report,
    @gifts[g],
    @expenses,
  )
  claim never panics

  (stuck, due) = (@gifts[g], deadline_as_of(books.gifts[g], closing_day))
  if report.unspent > 0 and stuck > due { return false }
  if report.spent > 0 and stuck < due { return false }

  var paid = List<Cents>.filled(books.expenses.size, 0)
  if not audit.add_payments(edit paid, report) { return false }
  for e, cents in paid {
    if @expenses[e] < stuck and cents > 0 { return false }
    if @expenses[e] > stuck and audit.is_allowed(books, g, e, i128(cents) + 1) { return false }
  }

  true
}
