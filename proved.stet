// What follows from the claims of `close_books`, for one call or for two together.

import time { Date }
import ./booking_rules {
  booked_for, booked_from, booked_toward, can_be_booked, has_no_pair_twice, is_between, is_closed,
}
import ./closing_rules {
  corrected_by, distance, is_as_good_as_fresh, keeps_booked, lead_to, size_of,
}
import ./giftplan { close_books }
import ./input_rules
import ./plan { Closing, Correction, Plan }
import ./proofs/spending { spent_by_expense }
import ./records { Booking, Day, Expense, Gift, Purpose }
import ./rules

part proofs/proved

// `rebooked` is any way to write out the booked payments with the corrections made.
pub spec fn is_rebooked(
  gifts: [Gift],
  expenses: [Expense],
  closing_day: Date,
  booked: [Booking],
  corrections: [Correction],
  rebooked: [Booking],
) -> Bool {
  has_no_pair_twice(rebooked)
    and (every booking in rebooked {
      names_gift_and_closed_expense(gifts, expenses, closing_day, booking)
    })
    and every gift in gifts {
      every expense in expenses {
        if is_closed(expense, closing_day) {
          booked_for(rebooked, gift, expense)
            == booked_for(booked, gift, expense) + corrected_by(corrections, gift, expense)
        }
      }
    }
}

pub spec fn names_gift_and_closed_expense(
  gifts: [Gift],
  expenses: [Expense],
  closing_day: Date,
  booking: Booking,
) -> Bool {
  (any gift in gifts { gift.id == booking.gift }) and any expense in expenses {
    expense.id == booking.expense and is_closed(expense, closing_day)
  }
}

// Once booked, the corrections are accepted and make the year as good as a fresh plan. They free
// what they said that they would, and leave nothing more to correct.
pub proof fn corrections_can_be_booked(
  purposes: [Purpose],
  gifts: [Gift],
  expenses: [Expense],
  closing_day: Day,
  booked: [Booking],
  before: Closing,
  rebooked: [Booking],
) {
  require close_books(purposes, gifts, expenses, closing_day, booked) returns first
    and first == before
  require is_rebooked(gifts, expenses, closing_day, booked, before.corrections, rebooked)

  // `close_books` claims that these are all that it takes to be accepted.
  claim input_rules.fit_together(purposes, gifts, expenses)
  claim can_be_booked(purposes, gifts, expenses, closing_day, rebooked)

  claim if close_books(purposes, gifts, expenses, closing_day, rebooked) returns after {
    is_as_good_as_fresh(purposes, gifts, expenses, closing_day, after.plan)
      and after.plan.general_total == before.plan.general_total - before.freed
      and after.corrections.size == 0
  }

  // A reported month is never reopened for nothing, as it would be just to change whose money
  // lapses. Either general funds pay less, or more is spent of what expires by this day or a later
  // one.
  claim if close_books(purposes, gifts, expenses, closing_day, rebooked) returns after {
    before.corrections.size == 0 or before.freed > 0 or any day: Date {
      day >= closing_day
        and rules.spent_of_expiring(gifts, after.plan, day)
          > rules.spent_of_expiring(gifts, before.plan, day)
    }
  }

  prove every better: Plan {
    if is_as_good_as_fresh(purposes, gifts, expenses, closing_day, better)
        and lead_to(gifts, expenses, closing_day, before.plan, before.corrections, better) {
      keeps_booked(gifts, expenses, closing_day, rebooked, better)
        and can_be_booked(purposes, gifts, expenses, closing_day, rebooked)
    }
  } by {
    valid_plan_can_be_booked(purposes, gifts, expenses, closing_day, rebooked, better)
  }

  if close_books(purposes, gifts, expenses, closing_day, rebooked) returns after {
    prove every better: Plan {
      if is_as_good_as_fresh(purposes, gifts, expenses, closing_day, better)
          and keeps_booked(gifts, expenses, closing_day, rebooked, better) {
        is_as_good_as_fresh(purposes, gifts, expenses, closing_day, after.plan)
          and after.plan.general_total == better.general_total
      }
    } by {
      // A plan that does as well as `better` is as good as a fresh one too.
      doing_as_well_is_enough(purposes, gifts, expenses, closing_day, after.plan, better)
    }

    as_good_needs_none(purposes, gifts, expenses, closing_day, after.plan, after.corrections)
    if before.freed == 0 and before.corrections.size > 0 {
      some_day_gains(
        purposes, gifts, expenses, closing_day, before.plan, before.corrections, after.plan,
      )
    }
  }
}

// A bill that's entered after the closing day is never counted as closed, whatever its date. So no
// payment toward it is accepted, and it's in no correction.
pub proof fn later_entry_stays_open(
  purposes: [Purpose],
  gifts: [Gift],
  expenses: [Expense],
  closing_day: Day,
  booked: [Booking],
  bill: Expense,
) {
  require expenses.has(bill), bill.entry_day is some(entered) and entered > closing_day
  claim not is_closed(bill, closing_day)
  claim if close_books(purposes, gifts, expenses, closing_day, booked) returns year {
    (every booking in booked { booking.expense != bill.id })
      and every correction in year.corrections { correction.expense != bill.id }
  }
}
