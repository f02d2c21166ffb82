// Checks a finished plan against the rules. It's proved never to pass a bad one, so the search
// needs no proof of its own, and mustn't share its shortcuts with this.

import ./books { Books }
import ./plan { GiftReport, Plan }
import ./records { Cents, Expense }
import ./rules

pub fn is_valid(books: Books, plan: Plan) -> Bool {
  claim if result {
    rules.is_valid(books.tree.purposes, books.gifts, books.expenses, plan)
      and every report in plan.gifts { rules.is_tidy(report) }
  }

  if plan.gifts.size != books.gifts.size { return false }
  for g, report in plan.gifts {
    if not is_tidy(report) or not honors_gift(books, g, report) { return false }
  }

  funds_exactly(books.expenses, plan)
}

fn is_tidy(report: GiftReport) -> Bool {
  claim result == rules.is_tidy(report)

  for at, payment in report.payments {
    if payment.amount == 0 { return false }
    if at > 0 and report.payments[at - 1].expense >= payment.expense { return false }
  }

  true
}

fn honors_gift(books: Books, g: Size, report: GiftReport) -> Bool {
  require g < books.gifts.size
  claim if result {
    rules.honors_gift(books.tree.purposes, books.gifts[g], books.expenses, report)
  }

  gift = books.gifts[g]
  if report.id != gift.id or report.unspent != gift.amount - report.spent { return false }
  if report.spent != report.payments.sum(payment => payment.amount) { return false }
  if report.payments.any(payment => payment.expense >= books.expenses.size) { return false }

  var paid = List<Cents>.filled(books.expenses.size, 0)
  add_payments(edit paid, report)
  for e, cents in paid {
    if cents > 0 and not is_allowed(books, g, e, cents) { return false }
  }

  true
}

fn funds_exactly(expenses: [Expense], plan: Plan) -> Bool {
  claim if result { rules.funds_exactly(expenses, plan) }

  if plan.general.size != expenses.size or plan.general_total != plan.general.sum() { return false }
  var funded = copy plan.general
  for g, report in plan.gifts {
    invariant every e in 0..expenses.size {
      funded[e] == plan.gifts[..g].sum(earlier => rules.paid(earlier, e)) + plan.general[e]
    }

    add_payments(edit funded, report)
  }

  funded == expenses.map(expense => expense.amount)
}

// Adds what the gift pays toward each expense to that expense's total.
pub fn add_payments(edit totals: List<Cents>, report: GiftReport) {
  claim totals.size == old totals.size
  claim every e in 0..totals.size { totals[e] == (old totals)[e] + rules.paid(report, e) }

  for payment in report.payments { totals[payment.expense] += payment.amount }
}

pub fn is_allowed(books: Books, g: Size, e: Size, cents: i128) -> Bool {
  require g < books.gifts.size, e < books.expenses.size, cents > 0
  claim result == rules.is_allowed(books.tree.purposes, books.gifts[g], books.expenses[e], cents)

  gift = books.gifts[g]
  expense = books.expenses[e]
  if not books.tree.is_within(books.expense_purposes[e], books.gift_purposes[g]) { return false }
  if gift.first_day is some(first) and expense.date < first { return false }
  if gift.last_day is some(last) and last < expense.date { return false }
  cents * gift.share.denominator <= i128(expense.amount) * gift.share.numerator
}
