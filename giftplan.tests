import time { Date }
import ./plan { GiftReport, Payment }
import ./records { Share }
import ./samples { church, day, expense, gift }

const half = Share { numerator: 1, denominator: 2 }

fn Plan.spent(self) -> List<Int> { @gifts.map(report => report.spent) }

// Returns what a gift pays, as (expense, amount).
fn Plan.payments(self, at: Size) -> List<(Int, Int)> {
  @gifts[at].payments.map(payment => (Int(payment.expense), Int(payment.amount)))
}

test "a plan reports on each gift, and leaves the rest to general funds" {
  gifts = [gift("ann", "roof", 500), gift("bo", "camp", 70)]
  expenses = [expense("gas", "boiler", 40), expense("tar", "roof", 300), expense("bus", "camp", 90)]
  expect allocate(church, gifts, expenses) == Plan {
    gifts: [
      GiftReport {
        id: "ann",
        spent: 300,
        unspent: 200,
        payments: [Payment { expense: 1, amount: 300 }],
      },
      GiftReport {
        id: "bo",
        spent: 70,
        unspent: 0,
        payments: [Payment { expense: 2, amount: 70 }],
      },
    ],
    general: [40, 0, 20],
    general_total: 60,
  }
}

test "there may be no purposes, no gifts, no expenses or no money" {
  expect allocate([], [], []) == Plan { gifts: [], general: [], general_total: 0 }
  expect allocate(church, [], [expense("tar", "roof", 3)]).general == [3]
  expect allocate(church, [gift("ann", "roof", 5)], []).gifts[0].unspent == 5
  expect allocate(church, [gift("ann", "roof", 0)], [expense("tar", "roof", 3)]).payments(0) == []
  expect allocate(church, [gift("ann", "roof", 5)], [expense("tar", "roof", 0)]).payments(0) == []
}

test "a gift pays for the parts of its purpose, but not for what's above or beside it" {
  expenses = church.map(purpose => expense(purpose.name, purpose.name, 1))
  expect allocate(church, [gift("ann", "building", 9)], expenses).general == [0, 0, 0, 1, 1]
  expect allocate(church, [gift("ann", "roof", 9)], expenses).general == [1, 0, 1, 1, 1]
}

test "a gift's first and last days both count" {
  spring = Gift { ..gift("ann", "roof", 9), first_day: day(4, 1), last_day: day(6, 30) }
  dates = [day(7, 1), day(4, 1), day(3, 31), day(6, 30)]
  expenses = dates.map(date => expense("{date}", "roof", 1, date))
  expect allocate(church, [spring], expenses).general == [1, 0, 1, 0]
}

test "a share is of each expense, and rounds down" {
  grant = Gift { ..gift("grant", "youth", 900), share: half }
  expenses = [expense("bus", "camp", 101), expense("pen", "youth", 1), expense("tent", "camp", 60)]
  expect allocate(church, [grant], expenses).payments(0) == [(0, 50), (2, 30)]
  expect allocate(church, [grant, Gift { ..grant, id: "other" }], expenses).general == [1, 1, 0]
}

test "a share of the largest amount is exact" {
  most = Int.max_value()
  grant = Gift {
    ..gift("grant", "roof", most),
    share: Share { numerator: most - 1, denominator: most },
  }

  plan = allocate(church, [grant, gift("ann", "roof", most)], [expense("dome", "roof", most)])
  expect plan.spent() == [most - 1, 1]
}

test "the gift that expires soonest is used first, and one that never expires last" {
  end_of_time = Date.of(9999, 12, 31) else panic("that's a date")
  gifts = [
    gift("never", "roof", 10),
    Gift { ..gift("far", "building", 10), last_day: end_of_time },
    Gift { ..gift("soon", "building", 10), last_day: day(6, 30) },
  ]

  expect allocate(church, gifts, [expense("tar", "roof", 15)]).spent() == [0, 5, 10]
}

test "in a tie the narrower gift is used first, and then the one that's listed first" {
  gifts = [gift("cy", "building", 10), gift("bo", "roof", 10), gift("ann", "roof", 10)]
  expect allocate(church, gifts, [expense("tar", "roof", 15)]).spent() == [0, 10, 5]
}
