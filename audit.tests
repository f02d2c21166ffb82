import ./plan { Payment }
import ./records { Gift }
import ./samples { church, day, expense, gift, grant, plan_of }

test "a payment outside a gift's purpose, dates or share is caught" {
  gifts = [Gift { ..grant(900), first_day: day(3, 1), last_day: day(3, 1) }]
  expenses = [
    expense("bus", "camp", 101),
    expense("tar", "roof", 100),
    expense("early", "camp", 100, day(2, 28)),
    expense("late", "camp", 100, day(3, 2)),
  ]

  books = Books(church, gifts, expenses)
  expect is_valid(books, plan_of(books, [[(0, 50)]]))
  expect not is_valid(books, plan_of(books, [[(0, 51)]]))
  expect not is_valid(books, plan_of(books, [[(0, 50), (0, 1)]]))
  expect not is_valid(books, plan_of(books, [[(each(1, 2, 3), 1)]]))
}

test "a payment of zero, an expense listed twice and payments out of order are caught" {
  gifts = [gift("ann", "roof", 50)]
  expenses = [expense("tar", "roof", 10), expense("nails", "roof", 10), expense("lead", "roof", 10)]
  books = Books(church, gifts, expenses)
  expect is_valid(books, plan_of(books, [[(0, 4), (2, 6)]]))
  expect not is_valid(books, plan_of(books, [[(0, 4), (1, 0), (2, 6)]]))
  expect not is_valid(books, plan_of(books, [[(0, 4), (2, 5), (2, 1)]]))
  expect not is_valid(books, plan_of(books, [[(2, 6), (0, 4)]]))
}

test "a plan that's out by a cent, or has a record missing, is caught" {
  gifts = [gift("ann", "roof", 50)]
  expenses = [expense("tar", "roof", 100)]
  books = Books(church, gifts, expenses)
  var plan = plan_of(books, [[(0, 30)]])
  expect is_valid(books, plan)

  match each(0..8) {
    0 => plan.general_total += 1
    1 => plan = Plan { ..plan, general: [71], general_total: 71 }
    2 => plan.general.push(0)
    3 => plan.gifts[0].unspent += 1
    4 => plan.gifts[0] = GiftReport { ..plan.gifts[0], spent: 31, unspent: 19 }
    5 => plan.gifts[0].payments[0].expense = 1
    6 => plan.gifts[0].id = "bo"
    else => plan = Plan { gifts: [], general: [100], general_total: 100 }
  }

  expect not is_valid(books, plan)
}

test "a plan whose sums overflow is caught, without a panic" {
  most = Int.max_value()
  gifts = [gift("ann", "roof", most), gift("bo", "roof", most)]
  expenses = [expense("dome", "roof", most), expense("tar", "roof", 0)]
  books = Books(church, gifts, expenses)
  var plan = plan_of(books, [[(0, most)], []])
  expect is_valid(books, plan)

  match each(0..3) {
    0 => plan.gifts[0].payments.push(Payment { expense: 1, amount: most })
    1 => plan.gifts[1] = GiftReport { ..plan.gifts[0], id: "bo" }
    else => plan.general = [most, most]
  }

  expect not is_valid(books, plan)
}
