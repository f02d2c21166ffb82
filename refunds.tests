// What the treasurer is told after taking a refund off a closed expense.

import random
import ./giftplan { close_books }
import ./model { Year, limit, random_year }
import ./plan { Closing }
import ./records { Booking, BookingProblem, Cents, Gift, Share }
import ./samples { booking, church, day, expense, gift, grant }

// Closes May, with a grant that may pay half of the tents.
fn close_tents(cost: Cents, booked: Cents, given: Cents = 1_000_00) -> Closing {
  gifts = [grant(given)]
  expenses = [expense("Tents", "youth", cost, day(4, 18))]
  close_books(church, gifts, expenses, day(5, 31), [booking("Grant", "Tents", booked)])
}

fn refusal(cost: Cents, booked: Cents) -> Text {
  _ = close_tents(cost, booked) catch BookingProblem(problem) { return "{problem}" }
  "accepted"
}

test "a payment above the share is refused with the most that the gift may pay" {
  start = `the payment from "Grant" toward "Tents" is above the gift's share, which is at most`
  expect refusal(600_25, 320_12) == "{start} $300.12"
  expect refusal(1, 1) == "{start} $0.00"
  expect close_tents(600_25, 320_12) fails BookingProblem.above_share("Grant", "Tents", 300_12)
  expect close_tents(1, 1) fails BookingProblem.above_share("Grant", "Tents", 0)
}

test "once the payment is lowered to that figure, the month can be closed" {
  year = close_tents(600_25, 300_12)
  expect year.plan.general_total == 300_13 and year.corrections == []
}

test "a payment is compared with its expense, then with its share, and then with its gift" {
  expect close_tents(600_25, 600_26, given: 100_00) fails BookingProblem.more_than_expense("Tents")

  // The figure goes by the share alone, though the gift is smaller.
  expect close_tents(600_25, 600_25, given: 100_00) fails BookingProblem.above_share(
    "Grant",
    "Tents",
    300_12,
  )
  expect close_tents(600_25, 300_12, given: 100_00) fails BookingProblem.more_than_gift("Grant")
  expect close_tents(600_25, 100_00, given: 100_00).plan.general_total == 500_25
}

test "the figure is exact for the largest amounts and shares" {
  most = Int.max_value()
  share = Share { numerator: most - 1, denominator: most }
  gifts = [Gift { ..gift("ann", "roof", most), share }]
  expect close_books(church, gifts, [expense("dome", "roof", most)], day(12, 31), [
    booking("ann", "dome", most),
  ]) fails BookingProblem.above_share("ann", "dome", most - 1)
}

fn close_year(year: Year, booked: [Booking]) -> Closing {
  close_books(year.purposes, year.gifts, year.expenses, day(12, 31), booked)
}

fn year_end_refusal(year: Year, booked: [Booking]) -> BookingProblem? {
  _ = close_year(year, booked) catch BookingProblem(problem) { return problem }
  none
}

test "after any refunds, README's steps lead to a closing that's accepted" (seed: u64) {
  var rng = random.new(seed)
  (gift_count, expense_count) = (1 + rng.below(10), 1 + rng.below(10))
  most = [5, 1_000_00, 1_000_000_000_000][rng.below(3)]
  var year = random_year(edit rng, gift_count, expense_count, most)
  var booked = List<Booking>()
  for report in year.plan().gifts {
    for paid in report.payments {
      booked.push(booking(report.id, "{paid.expense}", paid.amount))
    }
  }

  rng.shuffle(edit booked)
  for edit bill in year.expenses {
    refund = rng.below(1 + bill.amount / (1 + rng.below(4)))
    bill.amount -= refund

    // Its payments are lowered until they add up to no more than it does.
    var left = copy bill.amount
    for edit paid in booked {
      if paid.expense != bill.id { continue }
      paid.amount = min(paid.amount, left)
      left -= paid.amount
    }
  }

  // Each refusal lowers its payment to just what the share allows, so none is refused twice.
  for _ in 0..booked.size {
    problem = year_end_refusal(year, booked) else break
    if problem is not :above_share(from, toward, figure) { panic("{problem}") }
    (g, e) = (from.to_int() else never, toward.to_int() else never)
    expect figure == limit(year.gifts[g], year.expenses[e])
    for edit paid in booked {
      if paid.gift == from and paid.expense == toward { paid.amount = figure }
    }
  }

  expect year_end_refusal(year, booked) is none
}
