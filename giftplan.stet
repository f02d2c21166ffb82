// Matches expenses to gifts that were given for particular purposes.

import ./booking_rules
import ./bookings
import ./books { Books }
import ./checked
import ./closing
import ./closing_rules
import ./corrections
import ./input_rules
import ./plan { Closing, Plan }
import ./records { Booking, BookingProblem, Day, Expense, Gift, Problem, Purpose }
import ./rules

// Finds which gifts should cover which expenses. The plan uses the least general money that the
// gifts' conditions allow, and favors the gifts that expire soonest. Nothing is kept between calls.
export fn allocate(purposes: [Purpose], gifts: [Gift], expenses: [Expense]) -> Plan fails Problem {
  // Records are accepted just when they fit together, and a refusal names one that's at fault.
  claim succeeds == input_rules.fit_together(purposes, gifts, expenses)
  claim if fails problem { input_rules.records_have(purposes, gifts, expenses, problem) }

  // Every donor's conditions are kept, and each expense is funded exactly once.
  claim if succeeds { rules.is_valid(purposes, gifts, expenses, result) }

  // A report lists each expense that its gift pays toward once, in order, and no others.
  claim if succeeds {
    every report in result.gifts { rules.is_tidy(report) }
  }

  // No such plan uses less general money, or spends more of the gifts that expire soonest.
  claim if succeeds { rules.is_cheapest(purposes, gifts, expenses, result) }
  claim if succeeds { rules.favors_expiring(purposes, gifts, expenses, result) }

  // Every call ends with a plan or a Problem.
  claim terminates
  claim never panics

  checked.best_plan(Books(purposes, gifts, expenses))
}

// Plans a year whose expenses up to the closing day are already booked. Those are funded by just
// their booked payments and general funds, and the others as `allocate` would from what's left.
// A bill that was entered after the closing day is one of the others, whatever its date.
// It also offers the smallest corrections that would make the year as good as a fresh plan,
// counting the gifts that have expired by the closing day as expiring together.
// Pass each gift at its full amount, and all of the year's expenses.
export fn close_books(
  purposes: [Purpose],
  gifts: [Gift],
  expenses: [Expense],
  closing_day: Day,
  booked: [Booking],
) -> Closing fails Problem | BookingProblem {
  // Records and payments are accepted just when they're sound, and a refusal names a real fault.
  claim succeeds
    == (input_rules.fit_together(purposes, gifts, expenses)
      and booking_rules.can_be_booked(purposes, gifts, expenses, closing_day, booked))
  claim if fails Problem(problem) { input_rules.records_have(purposes, gifts, expenses, problem) }
  claim if fails BookingProblem(problem) {
    booking_rules.bookings_have(purposes, gifts, expenses, closing_day, booked, problem)
  }

  // Every donor's conditions hold over the whole year, and closed expenses are funded as booked.
  claim if succeeds {
    rules.is_valid(purposes, gifts, expenses, result.plan)
      and closing_rules.keeps_booked(gifts, expenses, closing_day, booked, result.plan)
      and every report in result.plan.gifts { rules.is_tidy(report) }
  }

  // No such plan uses less general money, or spends more of the gifts that expire by any day.
  claim if succeeds {
    closing_rules.is_best_as_booked(purposes, gifts, expenses, closing_day, booked, result.plan)
  }

  claim if succeeds {
    result.gifts.size == gifts.size and every g in 0..gifts.size {
      closing_rules.is_gift_closing(
        gifts[g],
        closing_day,
        booked,
        result.plan.gifts[g],
        result.gifts[g],
      )
    }
  }

  // The corrections lead to a plan that's as good as a fresh one, and no smaller list would. These
  // hold because each call checks its corrections, and would panic if they were wrong.
  claim if succeeds {
    closing_rules.make_as_good_as_fresh(
      purposes, gifts, expenses, closing_day, result.plan, result.corrections, result.freed,
    )
      and closing_rules.are_smallest(
        purposes, gifts, expenses, closing_day, result.plan, result.corrections,
      )
      and closing_rules.are_tidy(gifts, expenses, closing_day, result.corrections)
  }

  books = Books(purposes, gifts, expenses)
  closed_part = bookings.enter(books, closing_day, booked)
  (current, plan) = closing.complete(books, closing_day, closed_part)
  (changes, freed) = corrections.smallest(books, closing_day, current, plan)
  Closing {
    gifts: closing.gift_closings(books, closing_day, closed_part, plan),
    plan,
    corrections: changes,
    freed,
  }
}
