// The order in which gifts are favored.

import ./books { Books }
import ./records { Gift }

// This is later than the number of any Date.
pub const no_deadline = 3_000_000

// Returns the number of the gift's last day.
pub fn deadline(gift: Gift) -> Int {
  if gift.last_day is some(last) { last.day_number() } else { no_deadline }
}

// Lists the gifts, with the one that expires soonest first. In a tie, the narrower purpose goes
// first, so that what's left over is the money that's easier to use. After that the caller's order
// decides, since the sort is stable.
pub fn most_urgent_first(books: Books) -> List<Size> {
  claim every g in result { g < books.gifts.size }
  claim every g in 0..books.gifts.size { result.has(g) }
  claim every j in 0..result.size {
    every i in 0..j {
      deadline(books.gifts[result[i]]) <= deadline(books.gifts[result[j]])
    }
  }

  claim never panics

  var order = List<Size>.filled_by(books.gifts.size, at => at)
  order.sort_by(at => (deadline(books.gifts[at]), -books.tree.depths[books.gift_purposes[at]]))
  order
}
