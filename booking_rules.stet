// Which booked payments have to be accepted, and what each refusal has to mean. Only claims use
// these.

import time { Date }
import ./records { Booking, BookingProblem, Expense, Gift, Purpose }
import ./rules

// A late bill is closed by its entry day, and any other expense by its date.
pub spec fn is_closed(expense: Expense, closing_day: Date) -> Bool {
  if expense.entry_day is some(entered) and entered > expense.date {
    entered <= closing_day
  } else {
    expense.date <= closing_day
  }
}

pub spec fn is_between(booking: Booking, gift: Str, expense: Str) -> Bool {
  booking.gift == gift and booking.expense == expense
}

// What's booked from this gift toward this expense.
pub spec fn booked_for(booked: [Booking], gift: Gift, expense: Expense) -> Int {
  booked.sum(booking => if is_between(booking, gift.id, expense.id) { booking.amount } else { 0 })
}

pub spec fn booked_from(booked: [Booking], gift: Gift) -> Int {
  booked.sum(booking => if booking.gift == gift.id { booking.amount } else { 0 })
}

pub spec fn booked_toward(booked: [Booking], expense: Expense) -> Int {
  booked.sum(booking => if booking.expense == expense.id { booking.amount } else { 0 })
}

pub spec fn has_no_pair_twice(booked: [Booking]) -> Bool {
  every j in 0..booked.size {
    every i in 0..j { not is_between(booked[i], booked[j].gift, booked[j].expense) }
  }
}

// It's from a listed gift toward a closed expense, and keeps the donor's conditions.
pub spec fn is_sound(
  purposes: [Purpose],
  gifts: [Gift],
  expenses: [Expense],
  closing_day: Date,
  booking: Booking,
) -> Bool {
  any gift in gifts {
    any expense in expenses {
      is_between(booking, gift.id, expense.id)
        and is_closed(expense, closing_day)
        and rules.is_allowed(purposes, gift, expense, booking.amount)
    }
  }
}

pub spec fn can_be_booked(
  purposes: [Purpose],
  gifts: [Gift],
  expenses: [Expense],
  closing_day: Date,
  booked: [Booking],
) -> Bool {
  (every booking in booked { is_sound(purposes, gifts, expenses, closing_day, booking) })
    and has_no_pair_twice(booked)
    and (every gift in gifts { booked_from(booked, gift) <= gift.amount })
    and every expense in expenses { booked_toward(booked, expense) <= expense.amount }
}

// Whether the booked payments really have this problem, in the records that it names.
pub spec fn bookings_have(
  purposes: [Purpose],
  gifts: [Gift],
  expenses: [Expense],
  closing_day: Date,
  booked: [Booking],
  problem: BookingProblem,
) -> Bool {
  match problem {
    :unknown_gift(from, toward) => (every gift in gifts { gift.id != from })
      and any booking in booked { is_between(booking, from, toward) }
    :unknown_expense(from, toward) => (every expense in expenses { expense.id != toward })
      and any booking in booked { is_between(booking, from, toward) }
    :booked_twice(from, toward) => any j in 0..booked.size {
      is_between(booked[j], from, toward) and any i in 0..j { is_between(booked[i], from, toward) }
    }
    :more_than_gift(id) => any gift in gifts {
      gift.id == id and booked_from(booked, gift) > gift.amount
    }
    :more_than_expense(id) => any expense in expenses {
      expense.id == id and booked_toward(booked, expense) > expense.amount
    }
    :not_closed(from, toward)
      | :outside_purpose(from, toward)
      | :outside_dates(from, toward)
      | :above_share(from, toward, _) => any booking in booked {
        is_between(booking, from, toward) and any gift in gifts {
          gift.id == from and any expense in expenses {
            expense.id == toward
              and payment_has(purposes, gift, expense, closing_day, booking.amount, problem)
          }
        }
      }
  }
}

pub spec fn payment_has(
  purposes: [Purpose],
  gift: Gift,
  expense: Expense,
  closing_day: Date,
  cents: Int,
  problem: BookingProblem,
) -> Bool {
  match problem {
    :not_closed(_, _) => not is_closed(expense, closing_day)
    :outside_purpose(_, _) =>
      cents > 0 and not rules.is_part_of(purposes, expense.purpose, gift.purpose, purposes.size)
    :outside_dates(_, _) => cents > 0
      and ((gift.first_day is some(first) and expense.date < first)
        or (gift.last_day is some(last) and last < expense.date))
    // The figure is within the share, and neither one cent more nor the payment is.
    :above_share(_, _, most) => is_within_share(gift, expense, most)
      and not is_within_share(gift, expense, most + 1)
      and not is_within_share(gift, expense, cents)
    else => false
  }
}

pub spec fn is_within_share(gift: Gift, expense: Expense, cents: Int) -> Bool {
  cents * gift.share.denominator <= expense.amount * gift.share.numerator
}
