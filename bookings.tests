import ./records { Gift }
import ./samples { booking, church, day, expense, gift, grant, slates_and_pump, works_and_roof }

// Returns what's left of each gift.
fn left_after(
  closing_day: Date,
  booked: [Booking],
  gifts: [Gift],
  expenses: [Expense],
) -> List<Cents> {
  enter(Books(church, gifts, expenses), closing_day, booked).unspent
}

fn left_in_january(booked: [Booking]) -> List<Cents> {
  left_after(day(1, 31), booked, works_and_roof(), slates_and_pump())
}

fn left_in_february(booked: [Booking]) -> List<Cents> {
  left_after(day(2, 28), booked, works_and_roof(), slates_and_pump())
}

test "booked payments come off their gifts, in any order" {
  booked: List<Booking> = [
    booking("Works", "Pump", 600_00),
    booking("Roof", "Slates", 600_00),
    booking("Works", "Slates", 400_00),
  ]

  expect left_in_february(booked) == [0, 400_00]
  expect left_in_february(booked.reversed()) == [0, 400_00]
}

test "a payment has to be from a listed gift toward a closed expense, even if it's of zero" {
  cents = each(0, 1_00)
  expect left_in_january([booking("Wroks", "Slates", cents)]) fails :unknown_gift("Wroks", "Slates")
  expect left_in_january([booking("Works", "Slate", cents)]) fails :unknown_expense(
    "Works",
    "Slate",
  )
  expect left_in_january([booking("Works", "Pump", cents)]) fails :not_closed("Works", "Pump")
}

test "an expense on the closing day is closed" {
  booked = [booking("Works", "Pump", 1)]
  _ = left_after(day(2, 12), booked, works_and_roof(), slates_and_pump())
  expect left_after(day(2, 11), booked, works_and_roof(), slates_and_pump()) fails :not_closed(
    "Works",
    "Pump",
  )
}

test "a pair that's booked twice is refused, whatever the amounts" {
  first = booking("Works", "Slates", each(0, 1_00, 1_000_00))
  second = booking("Works", "Slates", each(0, 1_00, 1_000_00))
  expect left_in_january([first, booking("Roof", "Slates", 0), second]) fails :booked_twice(
    "Works",
    "Slates",
  )
}

test "a payment outside its gift's purpose is refused, unless it's of zero" {
  expect left_in_february([booking("Roof", "Pump", 1_00)]) fails :outside_purpose("Roof", "Pump")
  expect left_in_february([booking("Roof", "Pump", 0)]) == [1_000_00, 1_000_00]
}

test "a payment outside its gift's dates is refused, unless it's of zero" {
  gifts = [Gift { ..works_and_roof()[0], first_day: day(2, 1) }]
  within = [expense("Slates", "roof", 1_000_00, each(day(2, 1), day(6, 30)))]
  outside = [expense("Slates", "roof", 1_000_00, each(day(1, 31), day(7, 1)))]
  booked = [booking("Works", "Slates", 1_00)]
  expect left_after(day(7, 31), booked, gifts, within) == [999_00]
  expect left_after(day(7, 31), booked, gifts, outside) fails :outside_dates("Works", "Slates")
  expect left_after(day(7, 31), [booking("Works", "Slates", 0)], gifts, outside) == [1_000_00]
}

test "a payment may reach its share, rounded down, but not pass it" {
  gifts = [grant(1_000_00)]
  expenses = [expense("Tents", "youth", 640_25, day(4, 30))]
  expect left_after(day(4, 30), [booking("Grant", "Tents", 320_12)], gifts, expenses) == [679_88]
  expect left_after(
    day(4, 30),
    [booking("Grant", "Tents", 320_13)],
    gifts,
    expenses,
  ) fails :above_share("Grant", "Tents", 320_12)
}

test "payments can't add up to more than their expense or their gift" {
  expect left_in_january([
    booking("Works", "Slates", 600_00),
    booking("Roof", "Slates", 400_01),
  ]) fails :more_than_expense("Slates")
  expect left_in_february([booking("Works", "Pump", 600_01)]) fails :more_than_expense("Pump")
  expect left_in_february([
    booking("Works", "Slates", 1_000_00),
    booking("Works", "Pump", 1),
  ]) fails :more_than_gift("Works")
}

test "payments that add up to more than an Int holds are refused, without a panic" {
  most = Int.max_value()
  gifts = ["ann", "bo", "cy"].map(id => gift(id, "roof", most))
  booked = gifts.map(giver => booking(giver.id, "dome", most))
  expenses = [expense("dome", "roof", most)]
  expect left_after(day(12, 31), booked[..1], gifts, expenses) == [0, most, most]
  expect left_after(day(12, 31), booked, gifts, expenses) fails :more_than_expense("dome")
}

test "each problem's message names the records, and says what's wrong" {
  start = `the payment from "ann" toward "tar" is`
  expect "{BookingProblem.unknown_gift("ann", "tar")}" == "{start} from a gift that isn't listed"
  expect "{BookingProblem.unknown_expense("ann", "tar")}"
    == "{start} for an expense that isn't listed"
  expect "{BookingProblem.not_closed("ann", "tar")}" == "{start} for an expense that isn't closed"
  expect "{BookingProblem.booked_twice("ann", "tar")}" == "{start} booked twice"
  expect "{BookingProblem.outside_purpose("ann", "tar")}" == "{start} outside the gift's purpose"
  expect "{BookingProblem.outside_dates("ann", "tar")}" == "{start} outside the gift's dates"
  expect "{BookingProblem.above_share("ann", "tar", 1_234_05)}"
    == "{start} above the gift's share, which is at most $1234.05"
  expect "{BookingProblem.more_than_gift("ann")}"
    == `the payments from "ann" add up to more than the gift`
  expect "{BookingProblem.more_than_expense("tar")}"
    == `the payments toward "tar" add up to more than the expense`
}
