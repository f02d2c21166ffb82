// Plans the rest of a year around the payments that are booked.

import time { Date }
import ./bookings { is_closed, is_lawful }
import ./books { Books }
import ./checked
import ./closing_rules { does_as_well }
import ./funding { Funding, adds_up_by_expense, adds_up_by_gift, reports_agree }
import ./plan { GiftClosing, GiftReport, Payment, Plan }
import ./proofs/spending { books_balance, deadlines_are_dates, spent_when_due, sum_by_expense }
import ./records { Cents, Expense, Gift }
import ./rules

part proofs/closing

// Adds the best plan for the open expenses to `closed_part`, which has just the booked payments.
pub fn complete(books: Books, closing_day: Date, closed_part: Funding) -> (Funding, Plan) {
  proved require closed_part.is_for(books), is_lawful(books, closing_day, closed_part)
  claim result.0.is_written_as(books, result.1), result.0.is_within_shares(books)
  claim is_valid_as_booked(books, closing_day, closed_part, result.1)
  claim every report in result.1.gifts { rules.is_tidy(report) }
  claim every rival: Plan {
    if is_valid_as_booked(books, closing_day, closed_part, rival) {
      does_as_well(books.gifts, result.1, rival)
    }
  }

  claim never panics
  claim terminates

  gifts =
    List.filled_by(books.gifts.size, g => Gift { ..books.gifts[g], amount: closed_part.unspent[g] })

  // A closed expense keeps its position, but has nothing left to pay.
  expenses = books.expenses.map(expense => {
    Expense { ..expense, amount: if is_closed(expense, closing_day) { 0 } else { expense.amount } }
  })

  left = books.with_amounts(gifts, expenses)
  rest = checked.best_plan(left)

  var funding = copy closed_part
  for g, report in rest.gifts {
    invariant has_added(books, closed_part, funding, rest.gifts[..g])

    proof fits_beside(books, closing_day, closed_part, left, rest, g)
    add_report(edit funding, g, report)
  }

  plan = funding.to_plan(books)
  proof whole_is_valid(books, closing_day, closed_part, left, rest, funding, plan)
  prove every rival: Plan {
    if is_valid_as_booked(books, closing_day, closed_part, rival) {
      does_as_well(books.gifts, plan, rival)
    }
  } by {
    beats_rival(books, closing_day, closed_part, left, rest, plan, rival)
  }

  (funding, plan)
}

fn add_report(edit funding: Funding, g: Size, report: GiftReport) {
  proved require g < funding.given.size, rules.is_tidy(report)
  proved require every payment in report.payments { payment.expense < funding.costs.size }
  proved require report.payments.sum(payment => payment.amount) <= funding.unspent[g]
  proved require every e in 0..funding.costs.size { rules.paid(report, e) <= funding.unfunded[e] }
  claim has_paid(old funding, funding, g, report.payments)
  claim never panics

  for at, payment in report.payments {
    invariant has_paid(old funding, funding, g, report.payments[..at])

    funding.pay(g, payment.expense, payment.amount)
  }
}

pub fn gift_closings(
  books: Books,
  closing_day: Date,
  closed_part: Funding,
  plan: Plan,
) -> List<GiftClosing> {
  List.filled_by(books.gifts.size, g => {
    gift = books.gifts[g]
    has_lapsed = gift.last_day is some(last) and last <= closing_day
    GiftClosing {
      id: gift.id,
      spent_on_closed: gift.amount - closed_part.unspent[g],
      lapsed: if has_lapsed { plan.gifts[g].unspent } else { 0 },
    }
  })
}
