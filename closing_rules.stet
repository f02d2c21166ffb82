// The rules for a year with closed months, in terms of just what the caller passes and gets back.
// Only claims use these.

import time { Date }
import ./booking_rules { booked_for, booked_from, is_closed }
import ./plan { Correction, GiftClosing, GiftReport, Plan }
import ./records { Booking, Expense, Gift, Purpose }
import ./rules

// Each gift pays just what's booked toward each closed expense.
pub spec fn keeps_booked(
  gifts: [Gift],
  expenses: [Expense],
  closing_day: Date,
  booked: [Booking],
  plan: Plan,
) -> Bool {
  plan.gifts.size == gifts.size and every g in 0..gifts.size {
    every e in 0..expenses.size {
      if is_closed(expenses[e], closing_day) {
        rules.paid(plan.gifts[g], e) == booked_for(booked, gifts[g], expenses[e])
      }
    }
  }
}

// It uses as little general money as the rival, and spends as much of the gifts that expire by any
// day.
pub spec fn does_as_well(gifts: [Gift], plan: Plan, rival: Plan) -> Bool {
  plan.gifts.size == gifts.size
    and rival.gifts.size == gifts.size
    and plan.general_total <= rival.general_total
    and every day: Date {
      rules.spent_of_expiring(gifts, rival, day) <= rules.spent_of_expiring(gifts, plan, day)
    }
}

// No valid plan that leaves the closed expenses alone does better.
pub spec fn is_best_as_booked(
  purposes: [Purpose],
  gifts: [Gift],
  expenses: [Expense],
  closing_day: Date,
  booked: [Booking],
  plan: Plan,
) -> Bool {
  every rival: Plan {
    if rules.is_valid(purposes, gifts, expenses, rival)
        and keeps_booked(gifts, expenses, closing_day, booked, rival) {
      does_as_well(gifts, plan, rival)
    }
  }
}

pub spec fn is_gift_closing(
  gift: Gift,
  closing_day: Date,
  booked: [Booking],
  report: GiftReport,
  gift_closing: GiftClosing,
) -> Bool {
  gift_closing.id == gift.id
    and gift_closing.spent_on_closed == booked_from(booked, gift)
    and gift_closing.lapsed
      == if gift.last_day is some(last) and last <= closing_day { report.unspent } else { 0 }
}

// This is `rules.favors_expiring` for just the closing day and each later day. So the gifts that
// have expired count as expiring together.
pub spec fn favors_expiring_as_of(
  purposes: [Purpose],
  gifts: [Gift],
  expenses: [Expense],
  closing_day: Date,
  plan: Plan,
) -> Bool {
  plan.gifts.size == gifts.size and every rival: Plan {
    if rules.is_valid(purposes, gifts, expenses, rival) {
      every day: Date {
        if day >= closing_day {
          rules.spent_of_expiring(gifts, rival, day) <= rules.spent_of_expiring(gifts, plan, day)
        }
      }
    }
  }
}

// It's as good as what `allocate` returns, counting gifts that have expired as expiring together.
// That's less than being the best, which always takes in the order among those gifts too.
pub spec fn is_as_good_as_fresh(
  purposes: [Purpose],
  gifts: [Gift],
  expenses: [Expense],
  closing_day: Date,
  plan: Plan,
) -> Bool {
  rules.is_valid(purposes, gifts, expenses, plan)
    and rules.is_cheapest(purposes, gifts, expenses, plan)
    and favors_expiring_as_of(purposes, gifts, expenses, closing_day, plan)
}

// Every cent that has to be added to a closed payment or taken off one, to get from one plan to the
// other.
pub spec fn distance(expenses: [Expense], closing_day: Date, from: Plan, to: Plan) -> Int {
  require from.gifts.size == to.gifts.size

  range_list(0, expenses.size).sum(e => {
    range_list(0, from.gifts.size).sum(g => {
      cents_changed(
        expenses[e],
        closing_day,
        rules.paid(from.gifts[g], e),
        rules.paid(to.gifts[g], e),
      )
    })
  })
}

pub spec fn cents_changed(expense: Expense, closing_day: Date, before: Int, after: Int) -> Int {
  if is_closed(expense, closing_day) { max(after - before, before - after) } else { 0 }
}

// What the corrections add to this gift's payment toward this expense.
pub spec fn corrected_by(corrections: [Correction], gift: Gift, expense: Expense) -> Int {
  corrections.sum(correction => {
    if correction.gift == gift.id and correction.expense == expense.id {
      correction.change
    } else {
      0
    }
  })
}

// The corrections turn one plan's closed payments into the other's.
pub spec fn lead_to(
  gifts: [Gift],
  expenses: [Expense],
  closing_day: Date,
  plan: Plan,
  corrections: [Correction],
  better: Plan,
) -> Bool {
  plan.gifts.size == gifts.size and better.gifts.size == gifts.size and every g in 0..gifts.size {
    every e in 0..expenses.size {
      if is_closed(expenses[e], closing_day) {
        rules.paid(better.gifts[g], e)
          == rules.paid(plan.gifts[g], e) + corrected_by(corrections, gifts[g], expenses[e])
      }
    }
  }
}

// They lead to a plan that's as good as a fresh one, and uses this much less general money.
pub spec fn make_as_good_as_fresh(
  purposes: [Purpose],
  gifts: [Gift],
  expenses: [Expense],
  closing_day: Date,
  plan: Plan,
  corrections: [Correction],
  freed: Int,
) -> Bool {
  any better: Plan {
    is_as_good_as_fresh(purposes, gifts, expenses, closing_day, better)
      and lead_to(gifts, expenses, closing_day, plan, corrections, better)
      and freed == plan.general_total - better.general_total
  }
}

pub spec fn size_of(corrections: [Correction]) -> Int {
  corrections.sum(correction => max(correction.change, -correction.change))
}

// No plan that's as good as a fresh one can be reached with fewer cents.
pub spec fn are_smallest(
  purposes: [Purpose],
  gifts: [Gift],
  expenses: [Expense],
  closing_day: Date,
  plan: Plan,
  corrections: [Correction],
) -> Bool {
  plan.gifts.size == gifts.size and every rival: Plan {
    if is_as_good_as_fresh(purposes, gifts, expenses, closing_day, rival) {
      size_of(corrections) <= distance(expenses, closing_day, plan, rival)
    }
  }
}

// The positions of a correction's expense and gift, or -1 for one that isn't listed.
pub spec fn expense_of(expenses: [Expense], correction: Correction) -> Int {
  expenses.find_where(expense => expense.id == correction.expense) else -1
}

pub spec fn gift_of(gifts: [Gift], correction: Correction) -> Int {
  gifts.find_where(gift => gift.id == correction.gift) else -1
}

pub spec fn comes_before(
  gifts: [Gift],
  expenses: [Expense],
  correction: Correction,
  e: Int,
  g: Int,
) -> Bool {
  expense_of(expenses, correction) < e
    or (expense_of(expenses, correction) == e and gift_of(gifts, correction) < g)
}

// Each is for a listed gift and a closed expense, and isn't zero. They follow the order of the
// expenses and then of the gifts, with no pair twice.
pub spec fn are_tidy(
  gifts: [Gift],
  expenses: [Expense],
  closing_day: Date,
  corrections: [Correction],
) -> Bool {
  (every correction in corrections {
    correction.change != 0
      and gift_of(gifts, correction) >= 0
      and expense_of(expenses, correction) >= 0
      and is_closed(expenses[expense_of(expenses, correction)], closing_day)
  })
    and every j in 0..corrections.size {
      every i in 0..j {
        comes_before(
          gifts,
          expenses,
          corrections[i],
          expense_of(expenses, corrections[j]),
          gift_of(gifts, corrections[j]),
        )
      }
    }
}
