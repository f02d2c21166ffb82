// Checks a finished plan against the rules. It's proved to pass every good one and no bad one. It
// stands apart from the search and its proof, and mustn't share their shortcuts.

import ./books { Books }
import ./plan { GiftReport, Plan }
import ./records { Cents, Expense }
import ./rules

pub fn is_valid(books: Books, plan: Plan) -> Bool {
  claim result
    == (rules.is_valid(books.tree.purposes, books.gifts, books.expenses, plan)
      and every report in plan.gifts { rules.is_tidy(report) })
  claim never panics

  if plan.gifts.size != books.gifts.size { return false }
  for g, report in plan.gifts {
    if not is_tidy(report) or not honors_gift(books, g, report) { return false }
  }

  funds_exactly(books.expenses, plan)
}

fn is_tidy(report: GiftReport) -> Bool {
  claim result == rules.is_tidy(report)

  for at, payment in report.payments {
    if payment.amount == 0 { return false }
    if at > 0 and report.payments[at - 1].expense >= payment.expense { return false }
  }

  true
}

fn honors_gift(books: Books, g: Size, report: GiftReport) -> Bool {
  require g < books.gifts.size
  claim result == rules.honors_gift(books.tree.purposes, books.gifts[g], books.expenses, report)
  claim never panics

  gift = books.gifts[g]
  if report.id != gift.id or report.unspent != gift.amount - report.spent { return false }
  if report.spent != report.payments.sum(payment => i128(payment.amount)) { return false }

  var paid = List<Cents>.filled(books.expenses.size, 0)
  if not add_payments(edit paid, report) { return false }
  for e, cents in paid {
    if cents > 0 and not is_allowed(books, g, e, cents) { return false }
  }

  true
}

fn funds_exactly(expenses: [Expense], plan: Plan) -> Bool {
  proved require every report in plan.gifts {
    every payment in report.payments { payment.expense < expenses.size }
  }

  claim result == rules.funds_exactly(expenses, plan)
  claim never panics

  if plan.general.size != expenses.size { return false }
  if plan.general_total != plan.general.sum(cents => i128(cents)) { return false }
  var funded = copy plan.general
  for g, report in plan.gifts {
    invariant every e in 0..expenses.size {
      funded[e] == plan.gifts[..g].sum(earlier => rules.paid(earlier, e)) + plan.general[e]
    }

    if not add_payments(edit funded, report) { return false }
  }

  funded == expenses.map(expense => expense.amount)
}

// Adds what the gift pays toward each expense to that expense's total. Returns false if there's no
// such expense, or the total would overflow.
pub fn add_payments(edit totals: List<Cents>, report: GiftReport) -> Bool {
  claim totals.size == old totals.size
  claim result
    == ((every payment in report.payments { payment.expense < totals.size })
      and every e in 0..totals.size { (old totals)[e] + rules.paid(report, e) <= Int.max_value() })
  claim if result {
    every e in 0..totals.size { totals[e] == (old totals)[e] + rules.paid(report, e) }
  }

  claim never panics

  for payment in report.payments {
    total = totals.get(payment.expense) else return false
    totals[payment.expense] = total.checked_add(payment.amount) else return false
  }

  true
}

pub fn is_allowed(books: Books, g: Size, e: Size, cents: i128) -> Bool {
  require g < books.gifts.size, e < books.expenses.size, 0 < cents <= 1 << 63
  claim result == rules.is_allowed(books.tree.purposes, books.gifts[g], books.expenses[e], cents)
  claim never panics

  gift = books.gifts[g]
  expense = books.expenses[e]
  if not books.tree.is_within(books.expense_purposes[e], books.gift_purposes[g]) { return false }
  if gift.first_day is some(first) and expense.date < first { return false }
  if gift.last_day is some(last) and last < expense.date { return false }
  cents * gift.share.denominator <= i128(expense.amount) * gift.share.numerator
}
