// Why a plan that its certificate fits is the best.

part of certificate

// What `fits_gift` finds out about a gift that counts as expiring at `due`, and became stuck at
// `stuck`.
pub spec fn fits_report(
  purposes: [Purpose],
  gift: Gift,
  expenses: [Expense],
  due: Int,
  report: GiftReport,
  stuck: Int,
  expenses_stuck: [Int],
) -> Bool {
  expenses_stuck.size == expenses.size
    and (report.unspent == 0 or stuck <= due)
    and (report.spent == 0 or stuck >= due)
    and (every e in 0..expenses.size { expenses_stuck[e] >= stuck or rules.paid(report, e) == 0 })
    and every e in 0..expenses.size {
      expenses_stuck[e] <= stuck
        or not rules.is_allowed(purposes, gift, expenses[e], rules.paid(report, e) + 1)
    }
}

spec fn fits_plan(
  purposes: [Purpose],
  gifts: [Gift],
  expenses: [Expense],
  closing_day: Date?,
  plan: Plan,
  certificate: Certificate,
) -> Bool {
  rules.is_valid(purposes, gifts, expenses, plan)
    and certificate.gifts.size == gifts.size
    and certificate.expenses.size == expenses.size
    and (every e in 0..expenses.size {
      plan.general[e] == 0 or certificate.expenses[e] >= never_stuck
    })
    and every g in 0..gifts.size {
      fits_report(
        purposes,
        gifts[g],
        expenses,
        deadline_as_of(gifts[g], closing_day),
        plan.gifts[g],
        certificate.gifts[g],
        certificate.expenses,
      )
    }
}

// What a gift pays toward the expenses that were stuck by this day.
spec fn paid_inside(report: GiftReport, stuck: [Int], day: Int) -> Int {
  range_list(0, stuck.size).sum(e => if stuck[e] <= day { rules.paid(report, e) } else { 0 })
}

// A rival can only spend more of a gift by paying more inside the bottleneck.
proof fn gain_is_inside(
  purposes: [Purpose],
  gift: Gift,
  expenses: [Expense],
  due: Int,
  ours: GiftReport,
  theirs: GiftReport,
  stuck: Int,
  expenses_stuck: [Int],
  day: Int,
) {
  require rules.honors_gift(purposes, gift, expenses, ours)
  require rules.honors_gift(purposes, gift, expenses, theirs)
  require fits_report(purposes, gift, expenses, due, ours, stuck, expenses_stuck)
  require (due <= day) == (deadline(gift) <= day)
  claim spent_if_due(gift, theirs, day) - spent_if_due(gift, ours, day)
    <= paid_inside(theirs, expenses_stuck, day) - paid_inside(ours, expenses_stuck, day)

  spent_by_expense(purposes, gift, expenses, ours)
  spent_by_expense(purposes, gift, expenses, theirs)
  prove paid_inside(theirs, expenses_stuck, day) >= 0
  if stuck > day {
    prove paid_inside(ours, expenses_stuck, day) == 0
  } else if deadline(gift) > day {
    prove paid_inside(ours, expenses_stuck, day) <= ours.spent
  } else {
    prove every e in 0..expenses.size {
      expenses_stuck[e] <= day or rules.paid(theirs, e) <= rules.paid(ours, e)
    }

    prove theirs.spent - paid_inside(theirs, expenses_stuck, day)
      == range_list(0, expenses.size)
        .sum(e => if expenses_stuck[e] <= day { 0 } else { rules.paid(theirs, e) })
    prove ours.spent - paid_inside(ours, expenses_stuck, day)
      == range_list(0, expenses.size)
        .sum(e => if expenses_stuck[e] <= day { 0 } else { rules.paid(ours, e) })
  }
}

// Gifts pay whatever general funds don't.
proof fn total_inside(expenses: [Expense], plan: Plan, stuck: [Int], day: Int) {
  require rules.funds_exactly(expenses, plan), stuck.size == expenses.size
  claim plan.gifts.sum(report => paid_inside(report, stuck, day))
    == range_list(0, expenses.size)
      .sum(e => if stuck[e] <= day { expenses[e].amount - plan.general[e] } else { 0 })

  inside_by_expense(plan.gifts, stuck, day)
}

proof fn inside_by_expense(reports: [GiftReport], stuck: [Int], day: Int) {
  claim reports.sum(report => paid_inside(report, stuck, day))
    == range_list(0, stuck.size)
      .sum(e => if stuck[e] <= day { reports.sum(report => rules.paid(report, e)) } else { 0 })

  if reports.size > 0 {
    earlier = reports[..reports.size - 1]
    inside_by_expense(earlier, stuck, day)
  }
}

// The bottleneck's expenses are fully funded already, so a rival can't pay more inside it.
proof fn no_gain(
  purposes: [Purpose],
  gifts: [Gift],
  expenses: [Expense],
  closing_day: Date?,
  plan: Plan,
  certificate: Certificate,
  rival: Plan,
  day: Int,
) {
  require fits_plan(purposes, gifts, expenses, closing_day, plan, certificate)
  require rules.is_valid(purposes, gifts, expenses, rival), day <= no_deadline
  require if closing_day is some(closed) { closed.day_number() <= day }
  claim spent_when_due(gifts, rival, day) <= spent_when_due(gifts, plan, day)

  total_inside(expenses, plan, certificate.expenses, day)
  total_inside(expenses, rival, certificate.expenses, day)
  prove every g in 0..gifts.size {
    spent_if_due(gifts[g], rival.gifts[g], day) - spent_if_due(gifts[g], plan.gifts[g], day)
      <= paid_inside(rival.gifts[g], certificate.expenses, day)
        - paid_inside(plan.gifts[g], certificate.expenses, day)
  } by {
    gain_is_inside(
      purposes,
      gifts[g],
      expenses,
      deadline_as_of(gifts[g], closing_day),
      plan.gifts[g],
      rival.gifts[g],
      certificate.gifts[g],
      certificate.expenses,
      day,
    )
  }

  prove every n in 0..=gifts.size {
    range_list(0, n).sum(g => spent_if_due(gifts[g], rival.gifts[g], day))
        - range_list(0, n).sum(g => spent_if_due(gifts[g], plan.gifts[g], day))
      <= rival.gifts[..n].sum(report => paid_inside(report, certificate.expenses, day))
        - plan.gifts[..n].sum(report => paid_inside(report, certificate.expenses, day))
  }
}

proof fn no_plan_does_better(
  purposes: [Purpose],
  gifts: [Gift],
  expenses: [Expense],
  closing_day: Date?,
  plan: Plan,
  certificate: Certificate,
) {
  require fits_plan(purposes, gifts, expenses, closing_day, plan, certificate)
  claim rules.is_cheapest(purposes, gifts, expenses, plan)
  claim if closing_day is some(day) {
    closing_rules.favors_expiring_as_of(purposes, gifts, expenses, day, plan)
  } else {
    rules.favors_expiring(purposes, gifts, expenses, plan)
  }

  prove every rival: Plan {
    if rules.is_valid(purposes, gifts, expenses, rival) {
      plan.general_total <= rival.general_total
    }
  } by {
    no_gain(purposes, gifts, expenses, closing_day, plan, certificate, rival, no_deadline)
    books_balance(purposes, gifts, expenses, plan)
    books_balance(purposes, gifts, expenses, rival)
  }

  prove every rival: Plan {
    if rules.is_valid(purposes, gifts, expenses, rival) {
      every day: Date {
        if day >= (closing_day else day) {
          rules.spent_of_expiring(gifts, rival, day) <= rules.spent_of_expiring(gifts, plan, day)
        }
      }
    }
  } by {
    prove every day: Date {
      if day >= (closing_day else day) {
        rules.spent_of_expiring(gifts, rival, day) <= rules.spent_of_expiring(gifts, plan, day)
      }
    } by {
      no_gain(purposes, gifts, expenses, closing_day, plan, certificate, rival, day.day_number())

      // Both sides of the comparison go from day numbers back to dates.
      deadlines_are_dates(gifts, plan, day)
      deadlines_are_dates(gifts, rival, day)
    }
  }
}
