// Why the closed payments of any valid plan can be booked, and one that's as good as a fresh plan
// needs no corrections.

part of proved

proof fn valid_plan_can_be_booked(
  purposes: [Purpose],
  gifts: [Gift],
  expenses: [Expense],
  closing_day: Date,
  booked: [Booking],
  plan: Plan,
) {
  require input_rules.are_sound_gifts(gifts), input_rules.are_sound_expenses(expenses)
  require rules.is_valid(purposes, gifts, expenses, plan),
    keeps_booked(gifts, expenses, closing_day, booked, plan)
  require has_no_pair_twice(booked),
    every booking in booked {
      names_gift_and_closed_expense(gifts, expenses, closing_day, booking)
    }

  claim can_be_booked(purposes, gifts, expenses, closing_day, booked)

  prove every g in 0..gifts.size {
    every e in 0..expenses.size {
      booked_for(booked, gifts[g], expenses[e])
        == if is_closed(expenses[e], closing_day) { rules.paid(plan.gifts[g], e) } else { 0 }
    }
  }

  prove every g in 0..gifts.size { booked_from(booked, gifts[g]) <= gifts[g].amount } by {
    from_by_expense(booked, gifts[g], expenses)
    spent_by_expense(purposes, gifts[g], expenses, plan.gifts[g])
  }

  prove every e in 0..expenses.size {
    booked_toward(booked, expenses[e]) <= expenses[e].amount
  } by {
    toward_by_gift(booked, gifts, expenses[e])
    prove range_list(0, gifts.size).sum(g => booked_for(booked, gifts[g], expenses[e]))
      <= plan.gifts.sum(report => rules.paid(report, e))
  }
}

proof fn from_by_expense(booked: [Booking], gift: Gift, expenses: [Expense]) {
  require input_rules.are_sound_expenses(expenses)
  require every booking in booked {
    any expense in expenses { expense.id == booking.expense }
  }

  claim booked_from(booked, gift)
    == range_list(0, expenses.size).sum(e => booked_for(booked, gift, expenses[e]))

  if booked.last() is some(last)
      and expenses.find_where(expense => expense.id == last.expense) is some(at) {
    earlier = booked[..booked.size - 1]
    from_by_expense(earlier, gift, expenses)
    prove every n in 0..=expenses.size {
      range_list(0, n).sum(e => booked_for(booked, gift, expenses[e]))
        == range_list(0, n).sum(e => booked_for(earlier, gift, expenses[e]))
          + if at < n and last.gift == gift.id { last.amount } else { 0 }
    }
  }
}

proof fn toward_by_gift(booked: [Booking], gifts: [Gift], expense: Expense) {
  require input_rules.are_sound_gifts(gifts)
  require every booking in booked {
    any gift in gifts { gift.id == booking.gift }
  }

  claim booked_toward(booked, expense)
    == range_list(0, gifts.size).sum(g => booked_for(booked, gifts[g], expense))

  if booked.last() is some(last) and gifts.find_where(gift => gift.id == last.gift) is some(at) {
    earlier = booked[..booked.size - 1]
    toward_by_gift(earlier, gifts, expense)
    prove every n in 0..=gifts.size {
      range_list(0, n).sum(g => booked_for(booked, gifts[g], expense))
        == range_list(0, n).sum(g => booked_for(earlier, gifts[g], expense))
          + if at < n and last.expense == expense.id { last.amount } else { 0 }
    }
  }
}

proof fn doing_as_well_is_enough(
  purposes: [Purpose],
  gifts: [Gift],
  expenses: [Expense],
  closing_day: Date,
  plan: Plan,
  better: Plan,
) {
  require rules.is_valid(purposes, gifts, expenses, plan),
    is_as_good_as_fresh(purposes, gifts, expenses, closing_day, better)
  require closing_rules.does_as_well(gifts, plan, better)
  claim is_as_good_as_fresh(purposes, gifts, expenses, closing_day, plan),
    plan.general_total == better.general_total
}

proof fn as_good_needs_none(
  purposes: [Purpose],
  gifts: [Gift],
  expenses: [Expense],
  closing_day: Date,
  plan: Plan,
  corrections: [Correction],
) {
  require is_as_good_as_fresh(purposes, gifts, expenses, closing_day, plan)
  require closing_rules.are_smallest(purposes, gifts, expenses, closing_day, plan, corrections)
  require closing_rules.are_tidy(gifts, expenses, closing_day, corrections)
  claim corrections.size == 0

  prove distance(expenses, closing_day, plan, plan) == 0
}

// A plan that needs corrections, and is as cheap as a fresh one, has to fall short of it on some
// day.
proof fn some_day_gains(
  purposes: [Purpose],
  gifts: [Gift],
  expenses: [Expense],
  closing_day: Date,
  plan: Plan,
  corrections: [Correction],
  better: Plan,
) {
  require rules.is_valid(purposes, gifts, expenses, plan),
    plan.general_total == better.general_total
  require is_as_good_as_fresh(purposes, gifts, expenses, closing_day, better)
  require closing_rules.are_smallest(purposes, gifts, expenses, closing_day, plan, corrections)
  require closing_rules.are_tidy(gifts, expenses, closing_day, corrections), corrections.size > 0
  claim any day: Date {
    day >= closing_day
      and rules.spent_of_expiring(gifts, better, day) > rules.spent_of_expiring(gifts, plan, day)
  }

  if is_as_good_as_fresh(purposes, gifts, expenses, closing_day, plan) {
    as_good_needs_none(purposes, gifts, expenses, closing_day, plan, corrections)
  }
}
