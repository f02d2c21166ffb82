import ./samples { church, day, expense, gift, plan_of }

// Tries every certificate for two gifts and two expenses. Only a number's place among the deadlines
// matters, so these are all that differ.
fn has_certificate(books: Books, plan: Plan) -> Bool {
  soon = day(6, 30).day_number()
  days = [soon - 1, soon, soon + 1, no_deadline, never_stuck]
  pairs = days.flat_map(first => days.map(second => [first, second]))
  pairs.any(
    gifts => pairs.any(
      expenses => Certificate { gifts: gifts[..], expenses: expenses[..] }.certifies(books, plan)
    )
  )
}

test "only the best plan has a certificate" {
  gifts = [Gift { ..gift("bo", "building", 10), last_day: day(6, 30) }, gift("ann", "roof", 10)]
  expenses = [expense("tar", "roof", 10), expense("gas", "boiler", 7)]
  books = Books(church, gifts, expenses)
  expect has_certificate(books, plan_of(books, [[(0, 3), (1, 7)], [(0, 7)]]))

  // This leaves a cent to general funds, though no gift could pay it without rearranging.
  expect not has_certificate(books, plan_of(books, [[(0, 4), (1, 6)], [(0, 6)]]))

  // This needs no general money, but lets a cent of Bo's gift expire.
  expect not has_certificate(books, plan_of(books, [[(0, 2), (1, 7)], [(0, 8)]]))
}

test "once two gifts have expired, the order between them no longer counts" {
  gifts = [
    Gift { ..gift("bo", "roof", 10), last_day: day(3, 31) },
    Gift { ..gift("cy", "roof", 10), last_day: day(4, 30) },
  ]

  books = Books(church, gifts, [expense("tar", "roof", 10)])
  (march, april) = (day(3, 31).day_number(), day(4, 30).day_number())
  fresh_certificate = Certificate { gifts: [march, april], expenses: [march] }
  expect fresh_certificate.certifies(books, plan_of(books, [[(0, 10)], []]))

  (closing_day, is_as_good) = each((day(4, 29), false), (day(4, 30), true), (day(5, 31), true))
  closing_certificate = fresh_certificate.as_of(closing_day)
  (swapped, short) = (plan_of(books, [[], [(0, 10)]]), plan_of(books, [[], [(0, 9)]]))
  expect closing_certificate.certifies(books, swapped, closing_day) == is_as_good
  expect not closing_certificate.certifies(books, short, closing_day)

  // With nothing closed, the order always counts.
  expect not closing_certificate.certifies(books, swapped)
}
