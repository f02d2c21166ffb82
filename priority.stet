// The order in which gifts are favored.

import time { Date }
import ./books { Books }
import ./records { Gift }

// This is later than the number of any Date.
pub const no_deadline = 3_000_000

// Returns the number of the gift's last day.
pub fn deadline(gift: Gift) -> Int {
  if gift.last_day is some(last) { last.day_number() } else { no_deadline }
}

// The same, but with the closing day as the deadline of every gift that has expired by then.
// `closing_day` is none if nothing is closed.
pub fn deadline_as_of(gift: Gift, closing_day: Date?) -> Int {
  if closing_day is some(day) { max(deadline(gift), day.day_number()) } else { deadline(gift) }
}

// The gift that expires sooner goes first. In a tie the narrower purpose does, so that what's left
// over is the money that's easier to use. After that the caller's order decides.
spec fn goes_before(books: Books, a: Size, b: Size) -> Bool {
  require a < books.gifts.size, b < books.gifts.size

  if books.gifts[a].last_day != books.gifts[b].last_day {
    ours = books.gifts[a].last_day else return false
    theirs = books.gifts[b].last_day else return true
    return ours < theirs
  }

  deeper_by = books.tree.depths[books.gift_purposes[a]] - books.tree.depths[books.gift_purposes[b]]
  deeper_by > 0 or (deeper_by == 0 and a < b)
}

// Lists each gift once, in the order of their turns. This relies on the sort being stable.
pub fn most_urgent_first(books: Books) -> List<Size> {
  claim every g in result { g < books.gifts.size }
  claim every g in 0..books.gifts.size { result.has(g) }
  claim every j in 0..result.size {
    every i in 0..j {
      deadline(books.gifts[result[i]]) <= deadline(books.gifts[result[j]])
    }
  }

  claim every j in 0..result.size {
    every i in 0..j { goes_before(books, result[i], result[j]) }
  }

  claim never panics

  var order = List<Size>.filled_by(books.gifts.size, at => at)
  order.sort_by(at => (deadline(books.gifts[at]), -books.tree.depths[books.gift_purposes[at]]))
  order
}
