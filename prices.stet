// Evidence that no smaller corrections would do, which is much easier to check than they were to
// find.
//
// Each deadline, gift and expense has a price, and general funds have a price of zero. Wherever a
// cent could still be moved, the price rises by no more than that move would add to the
// corrections. Any plan that's as good spends the same for each deadline, so the moves that lead to
// it go round in circles, where the price can't rise or fall in all. So they take nothing off the
// corrections. In the terms of network flows, these are the potentials of a minimum-cost flow.
//
// Deadlines are as of the closing day, so all of the gifts that have expired share one.

import time { Date }
import ./audit
import ./bookings { is_closed }
import ./books { Books }
import ./closing_rules { cents_changed, distance, is_as_good_as_fresh }
import ./funding { Funding, reports_agree }
import ./plan { Plan }
import ./priority { deadline_as_of, no_deadline }
import ./proofs/spending { books_balance, deadlines_are_dates, spent_by_expense, spent_when_due }
import ./records { Expense, Gift }
import ./rules

part proofs/prices

pub data Prices { deadlines: Map<Int, Int>, gifts: List<Int>, expenses: List<Int> }

// Returns whether the prices show that no plan as good as `better` is nearer to `current`.
pub fn Prices.show_nearest(
  self,
  books: Books,
  closing_day: Date,
  current: Funding,
  better: Funding,
) -> Bool {
  proved require current.is_for(books), better.is_for(books)
  claim if result { @fit(books, closing_day, current, better) }
  claim never panics

  if @gifts.size != books.gifts.size or @expenses.size != books.expenses.size { return false }
  for g, gift in books.gifts {
    invariant every i in 0..g { @fit_gift(closing_day, books.gifts[i], i, better.unspent[i]) }

    due = @deadlines.get(deadline_as_of(gift, closing_day)) else return false
    if better.unspent[g] > 0 and @gifts[g] > due { return false }
    if better.unspent[g] < gift.amount and @gifts[g] < due { return false }
  }

  for e, expense in books.expenses {
    if better.unfunded[e] > 0 and @expenses[e] < 0 { return false }
    if better.unfunded[e] < expense.amount and @expenses[e] > 0 { return false }
    for g in 0..books.gifts.size {
      invariant every i in 0..g { @fit_payment(books, closing_day, current, better, i, e) }

      (booked_cents, paid) = (current.paid(g, e), better.paid(g, e))
      rise = i128(@expenses[e]) - @gifts[g]
      if paid > 0 and -rise > cost_of_cent(expense, closing_day, paid > booked_cents) {
        return false
      }

      if rise > cost_of_cent(expense, closing_day, paid < booked_cents)
          and audit.is_allowed(books, g, e, i128(paid) + 1) {
        return false
      }
    }
  }

  true
}

// What changing a payment by one cent adds to the corrections.
fn cost_of_cent(expense: Expense, closing_day: Date, is_toward_booked: Bool) -> Int {
  if not is_closed(expense, closing_day) { 0 } else if is_toward_booked { -1 } else { 1 }
}
