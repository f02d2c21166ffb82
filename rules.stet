// The rules that a plan has to keep, in terms of just what the caller passes and gets back. Only
// claims use these.

import time { Date }
import ./plan { GiftReport, Plan }
import ./records { Expense, Gift, Purpose }

// Whether `outer` is `inner`, or is reached from it by going to a parent at most `steps` times.
pub spec fn is_part_of(purposes: [Purpose], inner: Str, outer: Str, steps: Int) -> Bool {
  decreases max(steps, 0)

  if inner == outer { return true }
  if steps <= 0 { return false }
  at = purposes.find_where(purpose => purpose.name == inner) else return false
  parent = purposes[at].parent else return false
  is_part_of(purposes, parent, outer, steps - 1)
}

// Whether the donor's conditions let the gift pay this many cents toward the expense.
pub spec fn is_allowed(purposes: [Purpose], gift: Gift, expense: Expense, cents: Int) -> Bool {
  cents == 0
    or (cents > 0
      and is_part_of(purposes, expense.purpose, gift.purpose, purposes.size)
      and (if gift.first_day is some(first) { first <= expense.date } else { true })
      and (if gift.last_day is some(last) { expense.date <= last } else { true })
      and cents * gift.share.denominator <= expense.amount * gift.share.numerator)
}

// What a gift pays toward the expense at this position.
pub spec fn paid(report: GiftReport, expense: Int) -> Int {
  report.payments.sum(payment => if payment.expense == expense { payment.amount } else { 0 })
}

// The report accounts for every cent of the gift, and keeps its donor's conditions.
pub spec fn honors_gift(
  purposes: [Purpose],
  gift: Gift,
  expenses: [Expense],
  report: GiftReport,
) -> Bool {
  report.id == gift.id
    and report.spent == report.payments.sum(payment => payment.amount)
    and report.spent + report.unspent == gift.amount
    and (every payment in report.payments { payment.expense < expenses.size })
    and (every e in 0..expenses.size { is_allowed(purposes, gift, expenses[e], paid(report, e)) })
}

// The gifts and general funds together pay each expense's exact amount.
pub spec fn funds_exactly(expenses: [Expense], plan: Plan) -> Bool {
  plan.general.size == expenses.size
    and plan.general_total == plan.general.sum()
    and every e in 0..expenses.size {
      plan.gifts.sum(report => paid(report, e)) + plan.general[e] == expenses[e].amount
    }
}

pub spec fn is_valid(purposes: [Purpose], gifts: [Gift], expenses: [Expense], plan: Plan) -> Bool {
  plan.gifts.size == gifts.size
    and (every g in 0..gifts.size { honors_gift(purposes, gifts[g], expenses, plan.gifts[g]) })
    and funds_exactly(expenses, plan)
}

// A report lists no payment of zero and no expense twice, and follows the order of the expenses.
// This isn't a part of `is_valid`, so the plan has to beat even a rival that's written untidily.
pub spec fn is_tidy(report: GiftReport) -> Bool {
  (every payment in report.payments { payment.amount > 0 })
    and every later in 0..report.payments.size {
      every earlier in 0..later {
        report.payments[earlier].expense < report.payments[later].expense
      }
    }
}

// No valid plan uses less general money.
pub spec fn is_cheapest(
  purposes: [Purpose],
  gifts: [Gift],
  expenses: [Expense],
  plan: Plan,
) -> Bool {
  every rival: Plan {
    if is_valid(purposes, gifts, expenses, rival) { plan.general_total <= rival.general_total }
  }
}

// Whatever day you pick, no valid plan spends more of the gifts that expire by then.
pub spec fn favors_expiring(
  purposes: [Purpose],
  gifts: [Gift],
  expenses: [Expense],
  plan: Plan,
) -> Bool {
  plan.gifts.size == gifts.size and every rival: Plan {
    if is_valid(purposes, gifts, expenses, rival) {
      every day: Date {
        spent_of_expiring(gifts, rival, day) <= spent_of_expiring(gifts, plan, day)
      }
    }
  }
}

pub spec fn spent_of_expiring(gifts: [Gift], plan: Plan, day: Date) -> Int {
  require plan.gifts.size == gifts.size

  range_list(0, gifts.size).sum(g => {
    if gifts[g].last_day is some(last) and last <= day { plan.gifts[g].spent } else { 0 }
  })
}
