// Plans the rest of a year around the payments that are booked.

import time { Date }
import ./bookings { is_closed }
import ./books { Books }
import ./funding { Funding }
import ./plan { GiftClosing, Plan }
import ./records { Expense, Gift }
import ./search

// Adds the best plan for the open expenses to what's booked.
pub fn complete(books: Books, closing_day: Date, booked: Funding) -> Funding {
  gifts =
    List.filled_by(books.gifts.size, g => Gift { ..books.gifts[g], amount: booked.unspent[g] })

  // A closed expense keeps its position, but has nothing left to pay.
  expenses = books.expenses.map(expense => {
    Expense { ..expense, amount: if is_closed(expense, closing_day) { 0 } else { expense.amount } }
  })

  left = books.with_amounts(gifts, expenses)
  (rest, certificate) = search.best_plan(left)
  if not certificate.shows_best(left, rest) { panic("the search made a plan that breaks a rule") }

  var funding = copy booked
  for g, report in rest.gifts {
    for payment in report.payments { funding.pay(g, payment.expense, payment.amount) }
  }

  funding
}

pub fn standings(
  books: Books,
  closing_day: Date,
  booked: Funding,
  plan: Plan,
) -> List<GiftClosing> {
  List.filled_by(books.gifts.size, g => {
    gift = books.gifts[g]
    has_lapsed = gift.last_day is some(last) and last <= closing_day
    GiftClosing {
      id: gift.id,
      spent_on_closed: gift.amount - booked.unspent[g],
      lapsed: if has_lapsed { plan.gifts[g].unspent } else { 0 },
    }
  })
}
