// Why a gift's window has just the expenses that are within its purpose and dates.

part of eligibility

spec fn is_by_date(books: Books, list: [Size]) -> Bool {
  (every e in list { e < books.expenses.size }) and every j in 0..list.size {
    every i in 0..j { books.expenses[list[i]].date <= books.expenses[list[j]].date }
  }
}

spec fn is_for(books: Books, purpose: Int, e: Int) -> Bool {
  0 <= e < books.expenses.size
    and books.expenses[e].amount > 0
    and books.tree.is_under(books.expense_purposes[e], purpose)
}

spec fn those_under(books: Books, purpose: Int, list: [Size]) -> [Size] {
  list.filter(e => is_for(books, purpose, e))
}

spec fn has_all_under(books: Books, purpose: Int, list: [Size]) -> Bool {
  is_by_date(books, list)
    and (every e in list { is_for(books, purpose, e) })
    and every e in 0..books.expenses.size {
      if is_for(books, purpose, e) { list.has(e) }
    }
}

// Whether a climb that has got to `next` has yet to pass this purpose.
spec fn is_ahead(books: Books, next: Size?, purpose: Int) -> Bool {
  next is some(at) and at < books.tree.purposes.size and books.tree.is_under(at, purpose)
}

spec fn is_inside(by_purpose: [List<Size>], window: Window) -> Bool {
  window.purpose < by_purpose.size and window.start <= window.end <= by_purpose[window.purpose].size
}

pub spec fn Eligibility.knows(self, gift: Int) -> Bool {
  opaque

  0 <= gift < @windows.size and is_inside(@by_purpose, @windows[gift])
}

pub spec fn are_the_eligible(books: Books, g: Int, list: [Size]) -> Bool {
  (every e in list { e < books.expenses.size and is_eligible(books, g, e) })
    and every e in 0..books.expenses.size {
      if is_eligible(books, g, e) { list.has(e) }
    }
}

spec fn fits_window(books: Books, by_purpose: [List<Size>], g: Int, window: Window) -> Bool {
  opaque

  is_inside(by_purpose, window)
    and are_the_eligible(books, g, by_purpose[window.purpose][window.start..window.end])
}

proof fn filter_keeps_order(books: Books, purpose: Int, list: [Size]) {
  require is_by_date(books, list)
  claim is_by_date(books, those_under(books, purpose, list))
}

proof fn window_fits(books: Books, by_purpose: [List<Size>], g: Int, window: Window) {
  require 0 <= g < books.gifts.size,
    window.purpose == books.gift_purposes[g],
    window.purpose < by_purpose.size

  spec list = by_purpose[window.purpose]
  spec gift = books.gifts[g]

  require has_all_under(books, window.purpose, list),
    window.start <= list.size,
    window.end <= list.size
  require window.start == 0 or not starts_by(gift, books.expenses[list[window.start - 1]])
  require window.start == list.size or starts_by(gift, books.expenses[list[window.start]])
  require window.end == 0 or not ends_before(gift, books.expenses[list[window.end - 1]])
  require window.end == list.size or ends_before(gift, books.expenses[list[window.end]])

  claim fits_window(books, by_purpose, g, window)

  // The list is by date, so what's true at each edge of the window is true beyond it.
  prove every i in 0..list.size {
    is_eligible(books, g, list[i]) == (window.start <= i < window.end)
  }
}

pub proof fn lists_the_eligible(eligibility: Eligibility, books: Books, g: Int) {
  require eligibility.fits(books), 0 <= g < books.gifts.size
  claim eligibility.knows(g), are_the_eligible(books, g, eligibility.listed(g))
}
