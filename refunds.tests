// What the treasurer is told after taking a refund off a closed expense.

import ./giftplan { close_books }
import ./plan { Closing }
import ./records { BookingProblem, Cents, Gift, Share }
import ./samples { booking, church, day, expense, gift }

// Closes May, with a grant that may pay half of the tents.
fn close_tents(cost: Cents, booked: Cents) -> Closing {
  half = Share { numerator: 1, denominator: 2 }
  gifts = [Gift { ..gift("Grant", "youth", 1_000_00), share: half }]
  expenses = [expense("Tents", "youth", cost, day(4, 18))]
  close_books(church, gifts, expenses, day(5, 31), [booking("Grant", "Tents", booked)])
}

fn refusal(cost: Cents, booked: Cents) -> Text {
  _ = close_tents(cost, booked) catch BookingProblem(problem) { return "{problem}" }
  "accepted"
}

test "a payment above the share is refused with the most that the gift may pay" {
  start = `the payment from "Grant" toward "Tents" is above the gift's share, which is at most`
  expect refusal(600_25, 320_12) == "{start} $300.12"
  expect refusal(1, 1) == "{start} $0.00"
}

test "once the payment is lowered to that figure, the month can be closed" {
  year = close_tents(600_25, 300_12)
  expect year.plan.general_total == 300_13 and year.corrections == []
}
