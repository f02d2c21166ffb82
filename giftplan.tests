import time { Date }
import ./plan { GiftReport, Payment }
import ./records { Share }
import ./samples { church, day, expense, gift, grant, payments }

fn Plan.spent(self) -> List<Int> { @gifts.map(report => report.spent) }

test "a plan reports on each gift, and leaves the rest to general funds" {
  gifts = [gift("ann", "roof", 500), gift("bo", "camp", 70)]
  expenses = [expense("gas", "boiler", 40), expense("tar", "roof", 300), expense("bus", "camp", 90)]
  expect allocate(church, gifts, expenses) == Plan {
    gifts: [
      GiftReport {
        id: "ann",
        spent: 300,
        unspent: 200,
        payments: [Payment { expense: 1, amount: 300 }],
      },
      GiftReport {
        id: "bo",
        spent: 70,
        unspent: 0,
        payments: [Payment { expense: 2, amount: 70 }],
      },
    ],
    general: [40, 0, 20],
    general_total: 60,
  }
}

test "there may be no purposes, no gifts, no expenses or no money" {
  expect allocate([], [], []) == Plan { gifts: [], general: [], general_total: 0 }
  expect allocate(church, [], [expense("tar", "roof", 3)]).general == [3]
  expect allocate(church, [gift("ann", "roof", 5)], []).gifts[0].unspent == 5
  expect payments(allocate(church, [gift("ann", "roof", 0)], [expense("tar", "roof", 3)]))[0] == []
  expect payments(allocate(church, [gift("ann", "roof", 5)], [expense("tar", "roof", 0)]))[0] == []
}

test "a gift pays for the parts of its purpose, but not for what's above or beside it" {
  expenses = church.map(purpose => expense(purpose.name, purpose.name, 1))
  expect allocate(church, [gift("ann", "building", 9)], expenses).general == [0, 0, 0, 1, 1]
  expect allocate(church, [gift("ann", "roof", 9)], expenses).general == [1, 0, 1, 1, 1]
}

test "a gift's first and last days both count" {
  spring = Gift { ..gift("ann", "roof", 9), first_day: day(4, 1), last_day: day(6, 30) }
  dates = [day(7, 1), day(4, 1), day(3, 31), day(6, 30)]
  expenses = dates.map(date => expense("{date}", "roof", 1, date))
  expect allocate(church, [spring], expenses).general == [1, 0, 1, 0]
}

test "a share is of each expense, and rounds down" {
  grants = [grant(900), Gift { ..grant(900), id: "other" }]
  expenses = [expense("bus", "camp", 101), expense("pen", "youth", 1), expense("tent", "camp", 60)]
  expect payments(allocate(church, grants[..1], expenses))[0] == [(0, 50), (2, 30)]
  expect allocate(church, grants, expenses).general == [1, 1, 0]
}

test "a share of the largest amount is exact" {
  most = Int.max_value()
  nearly_all = Gift {
    ..gift("grant", "roof", most),
    share: Share { numerator: most - 1, denominator: most },
  }

  plan = allocate(church, [nearly_all, gift("ann", "roof", most)], [expense("dome", "roof", most)])
  expect plan.spent() == [most - 1, 1]
}

test "the gift that expires soonest is used first, and one that never expires last" {
  end_of_time = Date.of(9999, 12, 31) else panic("that's a date")
  gifts = [
    gift("never", "roof", 10),
    Gift { ..gift("far", "building", 10), last_day: end_of_time },
    Gift { ..gift("soon", "building", 10), last_day: day(6, 30) },
  ]

  expect allocate(church, gifts, [expense("tar", "roof", 15)]).spent() == [0, 5, 10]
}

test "in a tie the narrower gift is used first, and then the one that's listed first" {
  gifts = [gift("cy", "building", 10), gift("bo", "roof", 10), gift("ann", "roof", 10)]
  expect allocate(church, gifts, [expense("tar", "roof", 15)]).spent() == [0, 10, 5]
}

test "an earlier choice is rearranged when that covers more" {
  gifts = [Gift { ..gift("bo", "building", 100), last_day: day(12, 31) }, gift("ann", "roof", 100)]
  expenses = [expense("tar", "roof", 100, day(1, 5)), expense("gas", "boiler", 70, day(2, 5))]
  plan = allocate(church, gifts, expenses)
  expect plan.general_total == 0

  // Bo's gift expires, so it's still spent in full.
  expect payments(plan) == [[(0, 30), (1, 70)], [(0, 70)]]
}

test "a gift makes way for a grant that can only pay a share" {
  gifts = [
    Gift { ..gift("ann", "youth", 100), last_day: day(5, 31) },
    Gift { ..grant(900), last_day: day(6, 30) },
  ]

  plan = allocate(church, gifts, [expense("bus", "camp", 100), expense("tent", "camp", 100)])
  expect payments(plan)[0] == [(0, 50), (1, 50)] and plan.general_total == 0
}

test "a chain of a thousand gifts all move along by one" {
  dates = List.filled_by(1001, at => day(1, 1).plus_days(at) else panic("that's a date"))
  var gifts = List.filled_by(1000, at => {
    Gift { ..gift("{at}", "building", 5), first_day: dates[at], last_day: dates[at + 1] }
  })

  // Only the first expense is for the roof, and only the last is left when this gift's turn comes.
  gifts.push(gift("ann", "roof", 9))
  expenses = List.filled_by(1001, at => {
    expense("{at}", if at == 0 { "roof" } else { "boiler" }, 5, dates[at])
  })

  plan = allocate(church, gifts, expenses)
  paid = payments(plan)
  expect plan.general_total == 0 and paid[1000] == [(0, 5)]
  for at in 0..1000 { expect paid[at] == [(at + 1, 5)] }
}

test "a gift reaches the bottom of a very deep tree" {
  purposes = List.filled_by(20_000, at => {
    Purpose { name: "{at}", parent: if at == 0 { none } else { "{at - 1}" } }
  })

  plan = allocate(purposes, [gift("ann", "0", 9)], [expense("tar", "19999", 4)])
  expect payments(plan)[0] == [(0, 4)]
}

test "gifts may add up to more than an Int holds" {
  most = Int.max_value()
  gifts = [gift("ann", "roof", most), gift("bo", "building", most), gift("cy", "building", most)]
  expenses = [expense("dome", "roof", most - 1), expense("gas", "boiler", 1)]
  expect allocate(church, gifts, expenses).spent() == [most - 1, 1, 0]
}

test "a gift pays its earliest expenses first, if nothing needs rearranging" {
  expenses = [expense("tar", "roof", 10, day(9, 1)), expense("nails", "roof", 10, day(2, 1))]
  expect payments(allocate(church, [gift("ann", "roof", 13)], expenses))[0] == [(0, 3), (1, 10)]
}
