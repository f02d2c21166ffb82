// Lets a gift pass over the expenses that are too high for it, a block at a time.
//
// Gifts that compete for the same expenses may all be lifted once for each link of the year's
// longest chain of gifts. If each looked at all of its expenses every time, that would take
// minutes.

import ./eligibility { Eligibility }
import ./heights { Heights, Node, is_lower }

part proofs/floors

// A larger block makes fewer to pass over, but more to look at in each one that's entered.
const block_size = 128

pub type Floors {
  // For each block of each purpose's expenses, a height that none of them is below, or none if
  // they're all stuck. Heights only rise, so a floor that's out of date is still true.
  by_purpose: List<List<Size?>>,
}

pub fn Floors.new(eligibility: Eligibility) -> Floors {
  claim every heights: Heights { result.hold(eligibility, heights) }
  claim never panics

  Floors {
    by_purpose: eligibility.by_purpose.map(expenses => {
      List<Size?>.filled(expenses.size / block_size + 1, 0)
    }),
  }
}

// Returns the first position among the gift's expenses, from `from` on, that's below the limit.
pub fn Floors.first_below(
  edit self,
  eligibility: Eligibility,
  heights: Heights,
  gift: Size,
  from: Size,
  limit: Size?,
) -> Size? {
  spec listed = eligibility.listed(gift)

  proved require eligibility.knows(gift), from <= listed.size, @hold(eligibility, heights)
  proved require every expense in listed { heights.has(:expense(expense)) }
  claim @hold(eligibility, heights)
  claim if result is some(at) {
    from <= at < listed.size and heights.is_under(:expense(listed[at]), limit)
  }

  claim every at in from..(result else listed.size) {
    not heights.is_under(:expense(listed[at]), limit)
  }

  claim never panics
  claim terminates

  window = eligibility.windows[gift]
  expenses = eligibility.by_purpose[window.purpose]
  found = try scan(
    edit @by_purpose[window.purpose],
    expenses,
    heights,
    window.start + from,
    window.end,
    limit,
  )
  found - window.start
}

fn scan(
  edit floors: List<Size?>,
  expenses: [Size],
  heights: Heights,
  start: Size,
  end: Size,
  limit: Size?,
) -> Size? {
  proved require start <= end <= expenses.size, are_floors(floors, expenses, heights)
  proved require every at in start..end { heights.has(:expense(expenses[at])) }
  claim are_floors(floors, expenses, heights)
  claim if result is some(at) {
    start <= at < end and heights.is_under(:expense(expenses[at]), limit)
  }

  claim every at in start..(result else end) { not heights.is_under(:expense(expenses[at]), limit) }
  claim never panics
  claim terminates

  var at = start
  while at < end {
    invariant start <= at <= end, are_floors(floors, expenses, heights)

    // Whatever was passed over is no lower than its floor, and so no lower than the limit.
    invariant every i in start..at { not heights.is_under(:expense(expenses[i]), limit) }
    decreases end - at

    block = at / block_size
    stop = min((block + 1) * block_size, end)
    if is_lower(floors[block], limit) {
      for i in at..stop {
        if heights.is_below(:expense(expenses[i]), limit) { return i }
      }

      // If that was the whole block, the next gift needn't look inside.
      if stop - at == block_size { floors[block] = limit }
    }

    at = stop
  }

  none
}
