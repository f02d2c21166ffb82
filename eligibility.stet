// Finds the expenses that are within a gift's purpose and dates. Gifts for one purpose share a
// list, so the memory doesn't grow with the number of pairs.

import ./books { Books }
import ./records { Expense, Gift }

part proofs/eligibility

pub type Eligibility {
  // For each purpose that has a gift, the expenses within it that cost anything, by date.
  pub readonly by_purpose: List<List<Size>>,
  // For each gift, the part of its purpose's list that's within its dates.
  pub readonly windows: List<Window>,
}

pub data Window { purpose: Size, start: Size, end: Size }

pub spec fn is_eligible(books: Books, g: Int, e: Int) -> Bool {
  opaque

  0 <= g < books.gifts.size
    and 0 <= e < books.expenses.size
    and books.expenses[e].amount > 0
    and books.tree.is_under(books.expense_purposes[e], books.gift_purposes[g])
    and starts_by(books.gifts[g], books.expenses[e])
    and not ends_before(books.gifts[g], books.expenses[e])
}

// Each gift's window has all of the expenses that it's eligible for, and no others.
pub spec fn Eligibility.fits(self, books: Books) -> Bool {
  opaque

  @windows.size == books.gifts.size
    and every g in 0..@windows.size { fits_window(books, @by_purpose, g, @windows[g]) }
}

pub spec fn Eligibility.listed(self, gift: Int) -> [Size] {
  opaque

  window = @windows.get(gift) else return []
  if is_inside(@by_purpose, window) {
    @by_purpose[window.purpose][window.start..window.end]
  } else {
    []
  }
}

pub fn Eligibility.new(books: Books) -> Eligibility {
  claim result.fits(books)
  claim never panics
  claim terminates

  by_purpose = expenses_by_purpose(books)
  var windows = List<Window>()
  for at, gift in books.gifts {
    invariant windows.size == at

    purpose = books.gift_purposes[at]
    within = by_purpose[purpose]
    start = within.partition_point(expense => not starts_by(gift, books.expenses[expense]))
    end = within.partition_point(expense => not ends_before(gift, books.expenses[expense]))
    proof window_fits(books, by_purpose, at, Window { purpose, start, end })
    windows.push(Window { purpose, start, end })
  }

  Eligibility { by_purpose, windows }
}

// Returns the expenses that a gift may pay toward, the earliest first.
pub fn Eligibility.expenses(self, gift: Size) -> [Size] {
  proved require @knows(gift)
  claim result == @listed(gift)
  claim never panics

  window = @windows[gift]
  @by_purpose[window.purpose][window.start..window.end]
}

// These two go by the expense's date, and never by a closing day.
pub fn starts_by(gift: Gift, expense: Expense) -> Bool {
  if gift.first_day is some(first) { first <= expense.date } else { true }
}

pub fn ends_before(gift: Gift, expense: Expense) -> Bool {
  gift.last_day is some(last) and last < expense.date
}

fn expenses_by_purpose(books: Books) -> List<List<Size>> {
  claim result.size == books.tree.purposes.size
  claim every g in 0..books.gifts.size {
    has_all_under(books, books.gift_purposes[g], result[books.gift_purposes[g]])
  }

  claim never panics
  claim terminates

  parents = books.tree.parents
  var has_gift = List.filled(parents.size, false)
  for purpose in books.gift_purposes { has_gift[purpose] = true }

  var by_date = List<Size>.filled_by(books.expenses.size, at => at)
  by_date.sort_by(at => books.expenses[at].date)

  var lists = List.filled(parents.size, List<Size>())
  for done, expense in by_date {
    invariant every p in 0..parents.size {
      if has_gift[p] { lists[p] == those_under(books, p, by_date[..done]) }
    }

    // No gift would ever lift an expense of zero, so it would hold its block's floor down.
    if books.expenses[expense].amount == 0 { continue }

    spec before = lists
    spec own = books.expense_purposes[expense]
    var next: Size? = books.expense_purposes[expense]
    while next is some(purpose) {
      invariant every p in 0..parents.size {
        if is_ahead(books, next, p) { books.tree.is_under(own, p) }
      }

      invariant every p in 0..parents.size {
        lists[p]
          == if has_gift[p] and books.tree.is_under(own, p) and not is_ahead(books, next, p) {
            before[p] + [expense]
          } else {
            before[p]
          }
      }

      decreases if next is some(at) { books.tree.depths[at] + 1 } else { 0 }

      if has_gift[purpose] { lists[purpose].push(expense) }
      next = parents[purpose]
    }
  }

  prove every p in 0..parents.size {
    if has_gift[p] { has_all_under(books, p, lists[p]) }
  } by {
    filter_keeps_order(books, p, by_date)
  }

  lists
}
