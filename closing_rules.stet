// The rules for a year with closed months, in terms of just what the caller passes and gets back.
// Only claims use these.

import time { Date }
import ./booking_rules { booked_for, booked_from, is_closed }
import ./plan { GiftClosing, GiftReport, Plan }
import ./records { Booking, Expense, Gift, Purpose }
import ./rules

// Each gift pays just what's booked toward each closed expense.
pub spec fn keeps_booked(
  gifts: [Gift],
  expenses: [Expense],
  closing_day: Date,
  booked: [Booking],
  plan: Plan,
) -> Bool {
  plan.gifts.size == gifts.size and every g in 0..gifts.size {
    every e in 0..expenses.size {
      if is_closed(expenses[e], closing_day) {
        rules.paid(plan.gifts[g], e) == booked_for(booked, gifts[g], expenses[e])
      }
    }
  }
}

// It uses as little general money as the rival, and spends as much of the gifts that expire by any
// day.
pub spec fn does_as_well(gifts: [Gift], plan: Plan, rival: Plan) -> Bool {
  plan.gifts.size == gifts.size
    and rival.gifts.size == gifts.size
    and plan.general_total <= rival.general_total
    and every day: Date {
      rules.spent_of_expiring(gifts, rival, day) <= rules.spent_of_expiring(gifts, plan, day)
    }
}

// No valid plan that leaves the closed expenses alone does better.
pub spec fn is_best_as_booked(
  purposes: [Purpose],
  gifts: [Gift],
  expenses: [Expense],
  closing_day: Date,
  booked: [Booking],
  plan: Plan,
) -> Bool {
  every rival: Plan {
    if rules.is_valid(purposes, gifts, expenses, rival)
        and keeps_booked(gifts, expenses, closing_day, booked, rival) {
      does_as_well(gifts, plan, rival)
    }
  }
}

pub spec fn is_standing(
  gift: Gift,
  closing_day: Date,
  booked: [Booking],
  report: GiftReport,
  standing: GiftClosing,
) -> Bool {
  standing.id == gift.id
    and standing.spent_on_closed == booked_from(booked, gift)
    and standing.lapsed
      == if gift.last_day is some(last) and last <= closing_day { report.unspent } else { 0 }
}

// It's as good as what `allocate` returns.
pub spec fn is_best(purposes: [Purpose], gifts: [Gift], expenses: [Expense], plan: Plan) -> Bool {
  rules.is_valid(purposes, gifts, expenses, plan)
    and rules.is_cheapest(purposes, gifts, expenses, plan)
    and rules.favors_expiring(purposes, gifts, expenses, plan)
}

// Every cent that has to be added to a closed payment or taken off one, to get from one plan to the
// other.
pub spec fn distance(expenses: [Expense], closing_day: Date, from: Plan, to: Plan) -> Int {
  require from.gifts.size == to.gifts.size

  range_list(0, expenses.size).sum(e => {
    range_list(0, from.gifts.size).sum(g => {
      cents_changed(
        expenses[e],
        closing_day,
        rules.paid(from.gifts[g], e),
        rules.paid(to.gifts[g], e),
      )
    })
  })
}

pub spec fn cents_changed(expense: Expense, closing_day: Date, before: Int, after: Int) -> Int {
  if is_closed(expense, closing_day) { max(after - before, before - after) } else { 0 }
}
