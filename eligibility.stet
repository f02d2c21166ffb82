// Finds the expenses that are within a gift's purpose and dates. Gifts for one purpose share a
// list, so the memory doesn't grow with the number of pairs.

import ./books { Books }
import ./records { Expense, Gift }

pub type Eligibility {
  // For each purpose that has a gift, the expenses within it, by date.
  by_purpose: List<List<Size>>,
  // For each gift, the part of its purpose's list that's within its dates.
  windows: List<Window>,
}

type Window { purpose: Size, start: Size, end: Size }

pub fn Eligibility.new(books: Books) -> Eligibility {
  by_purpose = expenses_by_purpose(books)
  var windows = List<Window>()
  for at, gift in books.gifts {
    purpose = books.gift_purposes[at]
    within = by_purpose[purpose]
    start = within.partition_point(expense => not has_started(gift, books.expenses[expense]))
    end = within.partition_point(expense => not has_expired(gift, books.expenses[expense]))
    windows.push(Window { purpose, start, end })
  }

  Eligibility { by_purpose, windows }
}

// Returns the expenses that a gift may pay toward, the earliest first.
pub fn Eligibility.expenses(self, gift: Size) -> [Size] {
  window = @windows[gift]
  @by_purpose[window.purpose][window.start..window.end]
}

fn has_started(gift: Gift, expense: Expense) -> Bool {
  if gift.first_day is some(first) { first <= expense.date } else { true }
}

fn has_expired(gift: Gift, expense: Expense) -> Bool {
  gift.last_day is some(last) and last < expense.date
}

fn expenses_by_purpose(books: Books) -> List<List<Size>> {
  parents = books.tree.parents
  var has_gift = List.filled(parents.size, false)
  for purpose in books.gift_purposes { has_gift[purpose] = true }

  var by_date = List<Size>.filled_by(books.expenses.size, at => at)
  by_date.sort_by(at => books.expenses[at].date)

  var lists = List.filled(parents.size, List<Size>())
  for expense in by_date {
    var next: Size? = books.expense_purposes[expense]
    while next is some(purpose) {
      if has_gift[purpose] { lists[purpose].push(expense) }
      next = parents[purpose]
    }
  }

  lists
}
