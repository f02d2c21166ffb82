// Works out the smallest changes to the booked payments that make a year as good as a fresh plan.

import time { Date }
import ./bookings { is_closed }
import ./books { Books }
import ./closing_rules {
  are_tidy, cents_changed, comes_before, corrected_by, distance, is_as_good_as_fresh, size_of,
}
import ./funding { Funding, reports_agree }
import ./input_rules
import ./nearest
import ./plan { Correction, Plan }
import ./prices { no_rival_is_nearer }
import ./records { Cents }
import ./rules
import ./search

part proofs/corrections

// Returns the corrections, and the general money that they'd free. `current` and `plan` are the
// year as it's booked, in its two forms.
pub fn smallest(
  books: Books,
  closing_day: Date,
  current: Funding,
  plan: Plan,
) -> (List<Correction>, Cents) {
  proved require has_distinct_ids(books),
    current.is_within_shares(books),
    current.is_written_as(books, plan)
  claim closing_rules.make_as_good_as_fresh(
    books.tree.purposes, books.gifts, books.expenses, closing_day, plan, result.0, result.1,
  )
  claim closing_rules.are_smallest(
    books.tree.purposes, books.gifts, books.expenses, closing_day, plan, result.0,
  )
  claim are_tidy(books.gifts, books.expenses, closing_day, result.0)

  // The order among gifts that have expired would only decide whose money lapses.
  (fresh, fresh_certificate) = search.best_plan(books)
  closing_certificate = fresh_certificate.as_of(closing_day)
  (better, prices) = nearest.find(books, closing_day, current, fresh, closing_certificate)

  // The search for `better` isn't proved, so the claims rest on these checks.
  corrected = better.to_plan(books)
  if not closing_certificate.certifies(books, corrected, closing_day)
      or not prices.show_nearest(books, closing_day, current, better) {
    panic("the search made corrections that break a rule")
  }

  corrections = differences(books, closing_day, current, better)
  proof list_is_the_change(books, closing_day, current, better, plan, corrected, corrections)
  prove every rival: Plan {
    if is_as_good_as_fresh(books.tree.purposes, books.gifts, books.expenses, closing_day, rival) {
      size_of(corrections) <= distance(books.expenses, closing_day, plan, rival)
    }
  } by {
    no_rival_is_nearer(prices, books, closing_day, current, better, plan, corrected, rival)
  }

  (corrections, plan.general_total - corrected.general_total)
}

fn differences(
  books: Books,
  closing_day: Date,
  current: Funding,
  better: Funding,
) -> List<Correction> {
  proved require has_distinct_ids(books), current.is_for(books), better.is_for(books)
  claim are_listed(books, closing_day, current, better, result, books.expenses.size, 0)
  claim never panics

  var corrections = List<Correction>()
  for e, expense in books.expenses {
    invariant are_listed(books, closing_day, current, better, corrections, e, 0)

    if is_closed(expense, closing_day) {
      for g, gift in books.gifts {
        spec before = corrections
        change = better.paid(g, e) - current.paid(g, e)
        if change != 0 {
          corrections.push(Correction { gift: gift.id, expense: expense.id, change })
        }

        proof one_more_gift(books, closing_day, current, better, before, corrections, e, g)
      }
    }

    proof one_more_expense(books, closing_day, current, better, corrections, e)
  }

  corrections
}
