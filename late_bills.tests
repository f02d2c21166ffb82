// Closes years that have a bill which was entered after its date.

import time { Date }
import ./giftplan { allocate, close_books }
import ./plan { Closing }
import ./records { Booking, BookingProblem, Expense, Gift }
import ./samples { advice, booking, church, day, expense, gift, grant, payments, works_and_roof }

// The slates are booked in full, and the gutters are dated January 28.
fn close_roof(entry_day: Date?, closing_day: Date, also_booked: [Booking] = []) -> Closing {
  expenses = [
    expense("Slates", "roof", 300_00, day(1, 10)),
    Expense { ..expense("Gutters", "roof", 200_00, day(1, 28)), entry_day },
  ]

  var booked: List<Booking> = [booking("Roof", "Slates", 300_00)]
  booked.extend(also_booked)
  close_books(church, [gift("Roof", "roof", 1_000_00)], expenses, closing_day, booked)
}

test "a late bill is planned with the open expenses until its entry day is closed" {
  year = close_roof(day(2, 6), each(day(1, 31), day(2, 5)))
  expect payments(year.plan) == [[(0, 300_00), (1, 200_00)]]
  expect year.plan.gifts[0].spent == 500_00 and year.gifts[0].spent_on_closed == 300_00
  expect year.plan.general_total == 0 and advice(year) == ([], 0)
}

test "once its entry day is closed, a late bill is closed like one with no entry day" {
  year = close_roof(day(2, 6), day(2, 6))
  expect year.plan.general == [0, 200_00]
  expect advice(year) == ([("Roof", "Gutters", 200_00)], 200_00)
  expect close_roof(none, day(1, 31)) == year
}

test "a payment toward a late bill is refused until its entry day is closed, even if it's of zero" {
  early = [booking("Roof", "Gutters", each(0, 200_00))]
  expect close_roof(day(2, 6), day(2, 5), early) fails BookingProblem.not_closed("Roof", "Gutters")

  year = close_roof(day(2, 6), day(2, 6), [booking("Roof", "Gutters", 200_00)])
  expect year.plan.gifts[0].spent == 500_00 and year.gifts[0].spent_on_closed == 500_00
  expect advice(year) == ([], 0)
}

test "an entry day on or before the expense's date changes nothing" {
  entry_day = each(day(1, 5), day(1, 28))
  open = close_roof(entry_day, day(1, 15))
  expect payments(open.plan) == [[(0, 300_00), (1, 200_00)]] and advice(open) == ([], 0)

  closed = close_roof(entry_day, day(1, 28))
  expect closed.plan.general == [0, 200_00]
  expect advice(closed) == ([("Roof", "Gutters", 200_00)], 200_00)
}

test "corrections make way for a late bill, but name it only once it's closed" {
  expenses = [
    expense("Slates", "roof", 1_000_00, day(1, 10)),
    Expense { ..expense("Pump", "boiler", 600_00, day(1, 25)), entry_day: day(2, 12) },
  ]

  booked = [booking("Works", "Slates", 1_000_00)]
  january = close_books(church, works_and_roof(), expenses, day(1, 31), booked)
  expect january.plan.general == [0, 600_00]
  expect advice(january) == ([("Works", "Slates", -600_00), ("Roof", "Slates", 600_00)], 600_00)

  expect advice(close_books(church, works_and_roof(), expenses, day(2, 28), booked))
    == (
      [("Works", "Slates", -600_00), ("Roof", "Slates", 600_00), ("Works", "Pump", 600_00)],
      600_00,
    )
  expect payments(allocate(church, works_and_roof(), expenses))
    == [[(0, 400_00), (1, 600_00)], [(0, 600_00)]]
}

test "a grant pays its share of a bill that's entered in the next year, or in any later one" {
  gifts = [grant(1_000_00)]
  entry_day = Date.of(each(2027, 9999), 1, 8) else never
  expenses = [Expense { ..expense("Tents", "youth", 640_25, day(12, 20)), entry_day }]
  year = close_books(church, gifts, expenses, day(12, 31), [])
  expect payments(year.plan) == [[(0, 320_12)]] and year.gifts[0].spent_on_closed == 0
  expect year.plan.general_total == 320_13 and advice(year) == ([], 0)
}

test "a gift never pays a bill from before its first day, however late that's entered" {
  gifts = [Gift { ..gift("Roof", "roof", 1_000_00), first_day: day(2, 1) }]
  expenses = [Expense { ..expense("Gutters", "roof", 200_00, day(1, 28)), entry_day: day(2, 6) }]
  year = close_books(church, gifts, expenses, each(day(1, 31), day(2, 28)), [])
  expect year.plan.general_total == 200_00 and advice(year) == ([], 0)

  booked = [booking("Roof", "Gutters", 200_00)]
  expect close_books(
    church,
    gifts,
    expenses,
    day(2, 28),
    booked,
  ) fails BookingProblem.outside_dates("Roof", "Gutters")
}

test "a gift pays a bill from within its dates that's entered after them, and the rest lapses" {
  gifts = [Gift { ..gift("Camp", "youth", 300_00), last_day: day(6, 30) }]
  expenses = [Expense { ..expense("Bus", "youth", 200_00, day(6, 25)), entry_day: day(7, 5) }]
  june = close_books(church, gifts, expenses, day(6, 30), [])
  expect payments(june.plan) == [[(0, 200_00)]] and advice(june) == ([], 0)
  expect june.gifts[0].spent_on_closed == 0 and june.gifts[0].lapsed == 100_00

  unbooked = close_books(church, gifts, expenses, day(7, 31), [])
  expect advice(unbooked) == ([("Camp", "Bus", 200_00)], 200_00)

  july = close_books(church, gifts, expenses, day(7, 31), [booking("Camp", "Bus", 200_00)])
  expect july.plan == june.plan and advice(july) == ([], 0)
  expect july.gifts[0].spent_on_closed == 200_00 and july.gifts[0].lapsed == 100_00
}

test "a late bill takes back money that had lapsed, but none that went back to its donor" {
  works = works_and_roof(500_00)[0]
  expect close_books(church, [works], [], day(10, 31), []).gifts[0].lapsed == 500_00

  gutters = [Expense { ..expense("Gutters", "roof", 300_00, day(6, 20)), entry_day: day(11, 5) }]
  kept = close_books(church, [works], gutters, day(10, 31), [])
  expect kept.gifts[0].lapsed == 200_00 and kept.plan.general_total == 0
  expect advice(kept) == ([], 0)

  repaid = close_books(church, [Gift { ..works, amount: 100_00 }], gutters, day(10, 31), [])
  expect repaid.gifts[0].lapsed == 0 and repaid.plan.general_total == 200_00
  expect advice(repaid) == ([], 0)
}

test "a late bill keeps its turn among the open expenses" {
  expenses = [
    expense("Slates", "roof", 200_00, day(2, 3)),
    Expense { ..expense("Gutters", "roof", 200_00, day(1, 28)), entry_day: day(2, 6) },
  ]

  year = close_books(church, [gift("Roof", "roof", 200_00)], expenses, day(1, 31), [])
  expect year.plan.general == [200_00, 0]
}

test "a December bill that's entered in January is charged once, in the new year's records" {
  expiring = Gift { ..grant(1_000_00), last_day: day(12, 31) }
  bus = expense("Bus", "youth", 200_00, day(5, 1))
  old_year = close_books(church, [expiring], [bus], day(12, 31), [booking("Grant", "Bus", 100_00)])
  expect old_year.plan.gifts[0].unspent == 900_00 and old_year.gifts[0].lapsed == 900_00

  carried = [Gift { ..expiring, amount: old_year.plan.gifts[0].unspent }]
  entry_day = Date.of(2027, 1, 8) else never
  tents = [Expense { ..expense("Tents", "youth", 640_25, day(12, 20)), entry_day }]
  expect payments(close_books(church, carried, tents, day(12, 31), []).plan) == [[(0, 320_12)]]

  booked = [booking("Grant", "Tents", 320_12)]
  january = close_books(church, carried, tents, entry_day.with_day(31), booked)
  expect january.plan.gifts[0].unspent == 579_88 and january.gifts[0].lapsed == 579_88
  expect january.plan.general_total == 320_13 and advice(january) == ([], 0)
}
