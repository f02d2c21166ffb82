import ./giftplan { allocate, close_books }
import ./plan { Closing }
import ./records { Booking, BookingProblem, Problem }
import ./samples {
  booking, church, day, expense, gift, grant, payments, slates_and_pump, works_and_roof,
}

// Returns each gift's (spent on closed expenses, unspent, lapsed).
fn Closing.totals(self) -> List<(Int, Int, Int)> {
  List.filled_by(@gifts.size, g => {
    (Int(@gifts[g].spent_on_closed), Int(@plan.gifts[g].unspent), Int(@gifts[g].lapsed))
  })
}

fn close_building(closing_day: Date, booked: [Booking]) -> Closing {
  close_books(church, works_and_roof(), slates_and_pump(), closing_day, booked)
}

test "a closed month stays as booked, though that costs general money" {
  year = close_building(day(1, 31), [booking("Works", "Slates", 1_000_00)])
  expect payments(year.plan) == [[(0, 1_000_00)], []]
  expect year.plan.general == [0, 600_00] and year.plan.general_total == 600_00
  expect year.gifts.map(gift_closing => gift_closing.id) == ["Works", "Roof"]
  expect year.totals() == [(1_000_00, 0, 0), (0, 1_000_00, 0)]
}

test "open expenses are planned from what's left of each gift" {
  booked = [booking("Roof", "Slates", 600_00), booking("Works", "Slates", 400_00)]
  year = close_building(day(1, 31), booked)
  expect payments(year.plan)[0] == [(0, 400_00), (1, 600_00)]
    and year.plan.gifts[0].spent == 1_000_00
  expect year.totals() == [(400_00, 0, 0), (600_00, 400_00, 0)]
  expect year.plan.general_total == 0
}

test "a report follows the order of the expenses, whether they're closed or open" {
  gifts = [Gift { ..grant(1_000_00), last_day: day(6, 30) }]
  expenses = [
    expense("Bus", "youth", 200_00, day(5, 1)),
    expense("Tents", "youth", 640_25, day(4, 30)),
  ]
  year = close_books(church, gifts, expenses, day(4, 30), [booking("Grant", "Tents", 300_00)])
  expect payments(year.plan)[0] == [(0, 100_00), (1, 300_00)]
  expect year.plan.general == [100_00, 340_25]
}

test "unspent money lapses once its gift's last day is closed" {
  gifts = [
    gift("Fund", "youth", 500_00),
    Gift { ..gift("Camp", "youth", 300_00), last_day: day(3, 31) },
  ]
  expenses = [expense("Hall", "youth", 400_00, day(3, 30))]
  (closing_day, lapsed) = each((day(3, 31), 300_00), (day(3, 30), 0))
  year = close_books(church, gifts, expenses, closing_day, [booking("Fund", "Hall", 400_00)])
  expect year.plan.general_total == 0
  expect year.totals() == [(400_00, 100_00, 0), (0, 300_00, lapsed)]
}

test "general funds pay what wasn't booked for a closed expense, even if a gift could have" {
  gifts = [gift("Works", "building", 500_00), gift("Roof", "roof", 500_00)]
  expenses = [
    expense("Slates", "roof", 500_00, day(1, 10)),
    expense("Gutters", "roof", 200_00, day(1, 20)),
    expense("Pump", "boiler", 100_00, day(2, 12)),
  ]

  year = close_books(church, gifts, expenses, day(1, 31), [booking("Works", "Slates", 500_00)])
  expect year.plan.general == [0, 200_00, 100_00] and year.plan.general_total == 300_00
}

test "with nothing closed, the plan is the one that allocate gives" {
  year = close_building(day(1, 9), [])
  expect year.plan == allocate(church, works_and_roof(), slates_and_pump())
  expect payments(year.plan) == [[(0, 400_00), (1, 600_00)], [(0, 600_00)]]
}

test "with everything closed and nothing booked, general funds pay it all" {
  year = close_building(day(12, 31), [])
  expect year.plan.general_total == 1_600_00
  expect year.totals() == [(0, 1_000_00, 1_000_00), (0, 1_000_00, 0)]
}

test "a payment of zero is in no report" {
  year = close_building(day(2, 28), [booking("Roof", "Pump", 0)])
  expect year == close_building(day(2, 28), [])
  expect payments(year.plan)[1] == []
}

test "an empty year can be closed" {
  expect close_books([], [], [], day(1, 31), []).plan == allocate([], [], [])
}

test "faults in the records and in the bookings are both refused" {
  ann = gift("ann", "roof", 1)
  expect close_books(church, [ann, ann], [], day(1, 31), []) fails Problem.duplicate_gift("ann")
  expect close_building(day(1, 31), [
    booking("Works", "Pump", 1_00),
  ]) fails BookingProblem.not_closed("Works", "Pump")
}
