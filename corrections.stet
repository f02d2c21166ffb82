// Works out the smallest changes to the booked payments that make a year as good as a fresh plan.

import time { Date }
import ./bookings { is_closed }
import ./books { Books }
import ./funding { Funding }
import ./nearest
import ./plan { Correction }
import ./records { Cents }
import ./search

pub data Advice {
  corrections: List<Correction>,
  // What general funds would pay with them all booked.
  general_total: Cents,
}

// `current` is any plan whose closed expenses are funded as they were booked.
pub fn smallest(books: Books, closing_day: Date, current: Funding) -> Advice {
  proved require nearest.is_within_shares(books, current)

  (fresh, certificate) = search.best_plan(books)
  (better, prices) = nearest.find(books, closing_day, current, fresh, certificate)

  // A certificate that fits one of the best plans fits them all.
  corrected = better.to_plan(books)
  if not certificate.shows_best(books, corrected)
      or not prices.show_nearest(books, closing_day, current, better) {
    panic("the search made corrections that break a rule")
  }

  Advice {
    corrections: differences(books, closing_day, current, better),
    general_total: corrected.general_total,
  }
}

fn differences(
  books: Books,
  closing_day: Date,
  current: Funding,
  better: Funding,
) -> List<Correction> {
  proved require current.is_for(books), better.is_for(books)

  var corrections = List<Correction>()
  for e, expense in books.expenses {
    if not is_closed(expense, closing_day) { continue }
    for g, gift in books.gifts {
      change = better.paid(g, e) - current.paid(g, e)
      if change != 0 {
        corrections.push(Correction { gift: gift.id, expense: expense.id, change })
      }
    }
  }

  corrections
}
