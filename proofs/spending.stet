// How what a plan spends adds up, by expense and by deadline. Several modules' proofs use these.

import time { Date }
import ../plan { GiftReport, Payment, Plan }
import ../priority { deadline, no_deadline }
import ../records { Expense, Gift, Purpose }
import ../rules

pub spec fn spent_if_due(gift: Gift, report: GiftReport, day: Int) -> Int {
  if deadline(gift) <= day { report.spent } else { 0 }
}

pub spec fn spent_when_due(gifts: [Gift], plan: Plan, day: Int) -> Int {
  require plan.gifts.size == gifts.size

  range_list(0, gifts.size).sum(g => spent_if_due(gifts[g], plan.gifts[g], day))
}

// A report's payments add up to the same when they're taken expense by expense.
pub proof fn sum_by_expense(payments: [Payment], count: Int) {
  require count >= 0, every payment in payments { payment.expense < count }
  claim payments.sum(payment => payment.amount)
    == range_list(0, count)
      .sum(e => payments.sum(payment => if payment.expense == e { payment.amount } else { 0 }))

  prove every payment in payments {
    payment.amount
      == range_list(0, count).sum(e => if payment.expense == e { payment.amount } else { 0 })
  } by {
    single_term(count, payment.expense, payment.amount)
  }

  sum_by_rows_or_columns(
    payments,
    range_list(0, count),
    (payment, e) => if payment.expense == e { payment.amount } else { 0 },
    payment => payment.amount,
    e => payments.sum(payment => if payment.expense == e { payment.amount } else { 0 }),
  )
}

proof fn single_term(count: Int, at: Int, amount: Int) {
  require 0 <= at < count
  claim range_list(0, count).sum(e => if at == e { amount } else { 0 }) == amount
}

pub proof fn spent_by_expense(
  purposes: [Purpose],
  gift: Gift,
  expenses: [Expense],
  report: GiftReport,
) {
  require rules.honors_gift(purposes, gift, expenses, report)
  claim report.spent == range_list(0, expenses.size).sum(e => rules.paid(report, e))

  sum_by_expense(report.payments, expenses.size)
}

// Spending the most of all the gifts is the same as using the least general money.
pub proof fn books_balance(purposes: [Purpose], gifts: [Gift], expenses: [Expense], plan: Plan) {
  require rules.is_valid(purposes, gifts, expenses, plan)
  claim spent_when_due(gifts, plan, no_deadline) + plan.general_total
    == expenses.sum(expense => expense.amount)

  prove every g in 0..gifts.size {
    plan.gifts[g].spent == range_list(0, expenses.size).sum(e => rules.paid(plan.gifts[g], e))
  } by {
    spent_by_expense(purposes, gifts[g], expenses, plan.gifts[g])
  }

  sum_by_rows_or_columns(
    plan.gifts,
    range_list(0, expenses.size),
    (report, e) => rules.paid(report, e),
    report => report.spent,
    e => expenses[e].amount - plan.general[e],
  )
  prove spent_when_due(gifts, plan, no_deadline) == plan.gifts.sum(report => report.spent)
}

pub proof fn deadlines_are_dates(gifts: [Gift], plan: Plan, day: Date) {
  require plan.gifts.size == gifts.size
  claim rules.spent_of_expiring(gifts, plan, day) == spent_when_due(gifts, plan, day.day_number())
}
