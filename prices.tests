import ./records { Cents }
import ./samples { church, day, expense, gift }

// Each gift has what it pays toward each expense.
fn funding_of(books: Books, payments: [[Cents; 2]]) -> Funding {
  var funding = Funding(books)
  for g, row in payments {
    for e, cents in row {
      if cents > 0 { funding.pay(g, e, cents) }
    }
  }

  funding
}

// Tries every price from -2 to 2 for two gifts, their one deadline and two expenses.
fn has_prices(books: Books, current: Funding, better: Funding) -> Bool {
  for choice in 0..5.pow(5) {
    drawn = List.filled_by(5, at => choice / 5.pow(at) % 5 - 2)
    prices = Prices {
      deadlines: Map.of_pairs([(no_deadline, drawn[0])]),
      gifts: drawn[1..3],
      expenses: drawn[3..],
    }

    if prices.show_nearest(books, day(1, 31), current, better) { return true }
  }

  false
}

test "of the plans that use no general money, only the nearest has prices" {
  gifts = [gift("Works", "building", 10), gift("Roof", "roof", 10)]
  expenses = [expense("Slates", "roof", 10, day(1, 10)), expense("Pump", "boiler", 6, day(2, 12))]
  books = Books(church, gifts, expenses)
  current = funding_of(books, [[10, 0], [0, 0]])
  expect has_prices(books, current, funding_of(books, [[4, 6], [6, 0]]))
  expect not has_prices(books, current, funding_of(books, [[3, 6], [7, 0]]))
  expect not has_prices(books, current, funding_of(books, [[0, 6], [10, 0]]))
}
