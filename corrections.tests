import ./giftplan { allocate, close_books }
import ./plan { Closing }
import ./records { Booking, BookingProblem, Expense, Gift }
import ./samples {
  advice, booking, church, day, expense, gift, grant, slates_and_pump, works_and_roof,
}

test "a booked payment makes way, by no more than an open expense needs" {
  booked = [booking("Works", "Slates", 1_000_00)]
  expect advice(close_books(church, works_and_roof(), slates_and_pump(), day(1, 31), booked))
    == ([("Works", "Slates", -600_00), ("Roof", "Slates", 600_00)], 600_00)
}

test "once the corrections are booked, there are no more" {
  booked = [booking("Roof", "Slates", 600_00), booking("Works", "Slates", 400_00)]
  expect advice(close_books(church, works_and_roof(), slates_and_pump(), day(1, 31), booked))
    == ([], 0)
}

test "a grant is corrected up to its share" {
  gifts = [Gift { ..grant(1_000_00), last_day: day(6, 30) }]
  expenses = [
    expense("Bus", "youth", 200_00, day(5, 1)),
    expense("Tents", "youth", 640_25, day(4, 30)),
  ]
  short = close_books(church, gifts, expenses, day(4, 30), [booking("Grant", "Tents", 300_00)])
  expect advice(short) == ([("Grant", "Tents", 20_12)], 20_12)

  full = close_books(church, gifts, expenses, day(4, 30), [booking("Grant", "Tents", 320_12)])
  expect advice(full) == ([], 0)
}

test "a gift that expires is corrected in, though that frees nothing" {
  gifts = [
    gift("Fund", "youth", 500_00),
    Gift { ..gift("Camp", "youth", 300_00), last_day: day(3, 31) },
  ]
  expenses = [expense("Hall", "youth", 400_00, day(3, 30))]
  booked = [booking("Fund", "Hall", 400_00)]
  expect advice(close_books(church, gifts, expenses, day(3, each(30, 31)), booked))
    == ([("Fund", "Hall", -300_00), ("Camp", "Hall", 300_00)], 0)
}

fn camp_and_club() -> List<Gift> {
  [
    Gift { ..gift("Camp", "youth", 300_00), last_day: day(3, 31) },
    Gift { ..gift("Club", "youth", 300_00), last_day: day(4, 30) },
  ]
}

test "no correction only changes whose money lapses" {
  hall = [expense("Hall", "youth", 300_00, day(3, 30))]
  booked = [booking("Club", "Hall", 300_00)]
  year = close_books(church, camp_and_club(), hall, each(day(4, 30), day(5, 31)), booked)
  expect year.gifts.map(gift_closing => gift_closing.lapsed) == [300_00, 0]
  expect year.corrections == [] and year.freed == 0
}

test "a gift that has expired still goes before one that has a day left" {
  hall = [expense("Hall", "youth", 300_00, day(3, 30))]
  booked = [booking("Club", "Hall", 300_00)]
  expect advice(close_books(church, camp_and_club(), hall, day(4, 29), booked))
    == ([("Camp", "Hall", 300_00), ("Club", "Hall", -300_00)], 0)
  expect allocate(church, camp_and_club(), hall).gifts.map(report => report.spent) == [300_00, 0]
}

test "an expired gift takes over from general funds, and not from another expired gift" {
  hall = [expense("Hall", "youth", 500_00, day(3, 30))]
  booked = [booking("Club", "Hall", 300_00)]
  year = close_books(church, camp_and_club(), hall, day(5, 31), booked)
  expect year.plan.general_total == 200_00
  expect advice(year) == ([("Camp", "Hall", 200_00)], 200_00)
}

test "an expired gift makes way for another, by just enough that less lapses in all" {
  gifts = camp_and_club() + [gift("Fund", "youth", 500_00)]
  expenses = [
    expense("Hall", "youth", 300_00, day(3, 30)),
    expense("Bus", "youth", 100_00, day(4, 10)),
  ]

  booked = [booking("Club", "Hall", 300_00), booking("Fund", "Bus", 100_00)]
  expect advice(close_books(church, gifts, expenses, day(5, 31), booked))
    == (
      [
        ("Camp", "Hall", 100_00),
        ("Club", "Hall", -100_00),
        ("Club", "Bus", 100_00),
        ("Fund", "Bus", -100_00),
      ],
      0,
    )

  rebooked = [
    booking("Camp", "Hall", 100_00),
    booking("Club", "Hall", 200_00),
    booking("Club", "Bus", 100_00),
  ]

  year = close_books(church, gifts, expenses, day(5, 31), rebooked)
  expect year.gifts.map(gift_closing => gift_closing.lapsed) == [200_00, 0, 0]
  expect year.corrections == [] and year.freed == 0
}

test "the order among gifts that expire together is no reason to correct" {
  gifts = [gift("Works", "building", 500_00), gift("Roof", "roof", 500_00)]
  booked = [booking("Works", "Slates", 500_00)]
  var expenses: List<Expense> = [expense("Slates", "roof", 500_00, day(1, 10))]
  expect advice(close_books(church, gifts, expenses, day(1, 31), booked)) == ([], 0)

  expenses.push(expense("Gutters", "roof", 200_00, day(1, 20)))
  expenses.push(expense("Pump", "boiler", 100_00, day(2, 12)))
  expect advice(close_books(church, gifts, expenses, day(1, 31), booked))
    == (
      [("Works", "Slates", -100_00), ("Roof", "Slates", 100_00), ("Roof", "Gutters", 200_00)],
      300_00,
    )
}

test "with nothing booked, the corrections start every payment for a closed expense" {
  expect advice(close_books(church, works_and_roof(), slates_and_pump(), day(1, 9), [])) == ([], 0)
  expect advice(close_books(church, works_and_roof(), slates_and_pump(), day(12, 31), []))
    == (
      [("Works", "Slates", 400_00), ("Roof", "Slates", 600_00), ("Works", "Pump", 600_00)],
      1_600_00,
    )
}

test "a gift makes way on an open expense if it can, and on a closed one only if it must" {
  gifts = [gift("Works", "building", 10), gift("Roof", "roof", 5)]
  expenses = [
    expense("Slates", "roof", 5, day(1, 10)),
    expense("Pump", "boiler", 5, day(1, 12)),
    expense("Flue", "boiler", 5, day(2, 1)),
  ]

  // Roof can't take over the flue, so Works has to leave the slates.
  booked = [booking("Works", "Slates", 5)]
  expect advice(close_books(church, gifts, expenses, day(1, 31), booked))
    == ([("Works", "Slates", -5), ("Roof", "Slates", 5), ("Works", "Pump", 5)], 5)

  // Here it can leave an open expense, which changes nothing that's booked.
  expect advice(
    close_books(
      church,
      [Gift { ..gifts[0], last_day: day(6, 30) }, gifts[1]],
      [expenses[0], expenses[1], Expense { ..expenses[2], purpose: "roof" }],
      day(1, 31),
      booked,
    )
  ) == ([("Works", "Pump", 5)], 5)
}

test "corrections may add up to more than an Int holds" {
  most = Int.max_value()
  gifts = [gift("ann", "roof", most), Gift { ..gift("bo", "roof", most), last_day: day(6, 30) }]
  expenses = [expense("dome", "roof", most)]
  expect advice(close_books(church, gifts, expenses, day(12, 31), [booking("ann", "dome", most)]))
    == ([("ann", "dome", -most), ("bo", "dome", most)], 0)
  expect advice(close_books(church, gifts, expenses, day(12, 31), []))
    == ([("bo", "dome", most)], most)
}

fn slates() -> Expense { expense("Slates", "roof", 500_00, day(1, 10)) }

fn pump() -> Expense { expense("Pump", "boiler", 500_00, day(2, 12)) }

// Each gift is just enough for one of those two.
fn close_january(expenses: [Expense], booked: [Booking]) -> Closing {
  close_books(church, works_and_roof(500_00), expenses, day(1, 31), booked)
}

test "a correction that frees nothing may be reversed when a later bill comes in" {
  before = close_january([slates()], [booking("Roof", "Slates", 500_00)])
  expect advice(before) == ([("Works", "Slates", 500_00), ("Roof", "Slates", -500_00)], 0)

  after = close_january([slates(), pump()], [booking("Works", "Slates", 500_00)])
  expect after.plan.general_total == 500_00
  expect advice(after) == ([("Works", "Slates", -500_00), ("Roof", "Slates", 500_00)], 500_00)
}

test "booking a part of the corrections may free nothing, or be refused" {
  expenses = [slates(), pump()]
  (taken_off, added) = (booking("Works", "Slates", 0), booking("Roof", "Slates", 500_00))
  only_first = close_january(expenses, [taken_off])
  expect only_first.plan.general_total == 500_00
  expect advice(only_first) == ([("Roof", "Slates", 500_00)], 500_00)

  only_second = [booking("Works", "Slates", 500_00), added]
  expect close_january(expenses, only_second) fails BookingProblem.more_than_expense("Slates")

  both = close_january(expenses, [taken_off, added])
  expect both.plan.general_total == 0 and advice(both) == ([], 0)
}

test "a gift that arrives late brings corrections to earlier months, unless it has a first day" {
  var gifts = [
    gift("Roof", "roof", 500_00),
    Gift { ..gift("Appeal", "roof", 1_000_00), last_day: day(12, 31) },
  ]

  booked = [booking("Roof", "Slates", 500_00)]
  expect advice(close_books(church, gifts, [slates()], day(9, 30), booked))
    == ([("Roof", "Slates", -500_00), ("Appeal", "Slates", 500_00)], 0)

  gifts[1].first_day = day(9, 1)
  expect advice(close_books(church, gifts, [slates()], day(9, 30), booked)) == ([], 0)
}

test "on the last day that there is, a gift with no last day still hasn't expired" {
  end_of_time = Date.of(9999, 12, 31) else never
  year = close_books(church, works_and_roof(500_00), [slates()], end_of_time, [])
  expect year.gifts[0].lapsed == 500_00 and year.gifts[1].lapsed == 0
  expect advice(year) == ([("Works", "Slates", 500_00)], 500_00)
}
