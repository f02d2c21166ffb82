// Spends each gift as fully as it can be, rearranging what the earlier gifts pay for.
//
// This is a maximum flow by shortest augmenting paths. A path starts at the gift that's being
// spent. That takes over part of an expense from another gift, which takes over part of another,
// and so on, until one pays toward an expense that still needs money. Only the first gift's total
// changes. So a gift that's favored never loses anything to a later one, and favoring it costs
// general funds nothing.
//
// std's max_flow won't do here, since it has 32-bit capacities and can't carry on from a flow.

import ./books { Books }
import ./certificate { Certificate, fits_report, never_stuck }
import ./eligibility { Eligibility, is_eligible, lists_the_eligible }
import ./floors { Floors, rising_keeps_floors }
import ./funding { Funding, place_of, share_of }
import ./heights { Heights, Node, is_lifted }
import ./plan { Plan }
import ./priority
import ./purpose_tree { under_is_part_of }
import ./records { Cents }
import ./rules

part proofs/search

type Search {
  books: read Books,
  eligibility: Eligibility,
  funding: Funding,
  heights: Heights,
  floors: Floors,
  // For each gift, how many of its expenses have been ruled out at its present height.
  tried: List<Size>,
  // For each expense, how many of the gifts have been ruled out at its present height.
  asked: List<Size>,
}
  claim @eligibility.fits(@books), @funding.is_for(@books), @tried.size == @books.gifts.size
  claim @heights.gift_count == @books.gifts.size, @heights.expense_count() == @books.expenses.size
  claim keeps_limits(@books, @funding)
  claim is_guided(@books, @funding, @heights), @floors.hold(@eligibility, @heights)
  claim every g in 0..@tried.size { @tried[g] <= @eligibility.listed(g).size }
  claim every g in 0..@tried.size {
    are_ruled_out(@books, @funding, @heights, g, @eligibility.listed(g), @tried[g])
  }
  claim @asked.size == @books.expenses.size
  claim every e in 0..@asked.size { are_asked(@books, @funding, @heights, e, @asked[e]) }

pub fn best_plan(books: Books) -> (Plan, Certificate) {
  claim result.1.fits(books, result.0)
  claim never panics
  claim terminates

  eligibility = Eligibility(books)
  var search = Search {
    books,
    floors: Floors(eligibility),
    eligibility,
    funding: Funding(books),
    heights: Heights(books.gifts.size, books.expenses.size),
    tried: List.filled(books.gifts.size, 0),
    asked: List.filled(books.expenses.size, 0),
  }

  order = priority.most_urgent_first(books)

  // This is the deadline of the last gift that had its turn.
  spec var latest_deadline = -(1 << 64)
  for turn, gift in order {
    invariant every i in turn..order.size {
      latest_deadline <= priority.deadline(books.gifts[order[i]])
    }

    invariant every i in 0..turn { search.has_had_turn(order[i]) }
    invariant every g in 0..books.gifts.size { search.has_waited(g, latest_deadline) }

    search.spend(gift)
    spec latest_deadline = priority.deadline(books.gifts[gift])
  }

  prove every g in 0..books.gifts.size { search.has_had_turn(g) }
  plan = search.funding.to_plan(books)
  certificate = search.heights.certificate()
  proof ends_with_the_best(search, latest_deadline, plan, certificate)
  (plan, certificate)
}

fn Search.spend(edit self, gift: Size) {
  proved require gift < @books.gifts.size,
    is_stuck_by(@heights, priority.deadline(@books.gifts[gift]))
  claim identical(@books, old @books)
  claim @funding.unspent[gift] == 0 or @heights.level(:gift(gift)) < 0
  claim is_turn_of(old self, self, gift, priority.deadline(@books.gifts[gift]))
  claim never panics
  claim terminates

  deadline = priority.deadline(@books.gifts[gift])
  var path: List<Node> = [:gift(gift)]
  while @funding.unspent[gift] > 0 and @heights.get(:gift(gift)) is not none {
    invariant identical(@books, old @books), is_turn_of(old self, self, gift, deadline)
    invariant path.size > 0, path[0] == :gift(gift)
    invariant @heights.level(:gift(gift)) < 0 or is_path(@books, @funding, @heights, path)
    decreases (@funding.unspent[gift], @heights.headroom(), @heights.level(path[path.size - 1]) + 1)

    node = path[path.size - 1]
    if node is :expense(expense) and @funding.unfunded[expense] > 0 {
      @move_along(path, min(@funding.unspent[gift], @funding.unfunded[expense]))
      path.truncate(1)
    } else if @step_down(node) is some(next) {
      path.push(next)
    } else {
      @lift(node, deadline)
      if path.size > 1 { _ = path.pop() }
    }
  }
}

// Finds a move from this node to one that's just below it.
fn Search.step_down(edit self, node: Node) -> Node? {
  proved require @heights.level(node) >= 0, @heights.has(node)
  claim identical(self, Search { ..old self, tried: @tried, asked: @asked, floors: @floors })
  claim if result is some(next) { goes_down(@books, @funding, @heights, node, next) }
  claim if result is none { @is_dead_end(node) }
  claim never panics

  height = @heights.get(node) else panic("a stuck node is never visited")
  match node {
    :gift(gift) => {
      proof lists_the_eligible(@eligibility, @books, gift)
      if @first_move(gift, @tried[gift], height) is some(at) {
        @tried[gift] = at
        return :expense(@eligibility.expenses(gift)[at])
      }

      @tried[gift] = 0  // The gift is about to be lifted.
      none
    }
    :expense(expense) => {
      proof funding.lists_the_payers(@funding, expense)
      payers = @funding.payers[expense]
      for at in place_of(payers, @asked[expense])..payers.size {
        invariant every i in 0..at {
          not goes_down(@books, @funding, @heights, node, :gift(payers[i].gift))
        }

        gift = payers[at].gift
        if @heights.is_below(:gift(gift), height) {
          @asked[expense] = gift
          return :gift(gift)
        }
      }

      @asked[expense] = 0  // The expense is about to be lifted.
      none
    }
  }
}

fn Search.lift(edit self, node: Node, deadline: Int) {
  proved require @heights.level(node) >= 0, @heights.has(node), @is_dead_end(node)
  proved require if node is :expense(expense) { @funding.unfunded[expense] == 0 }
  proved require deadline < never_stuck, is_stuck_by(@heights, deadline)
  claim identical(self, Search { ..old self, heights: @heights, floors: @floors })
  claim @heights.headroom() < (old @heights).headroom()
  claim only_stuck_now(old @heights, @heights, deadline)
  claim every other: Node {
    if @heights.has(other) and (old @heights).level(other) > (old @heights).level(node) {
      @heights.level(other)
        == if (old @heights).is_alone(node) { -1 } else { (old @heights).level(other) }
    }
  }

  claim never panics

  lowest = @lowest_neighbor(node)
  @heights.lift(node, lowest, deadline)
  proof lifting_keeps_guide(@books, @funding, old @heights, @heights, node, lowest, deadline)
  proof rising_keeps_floors(@floors, @eligibility, old @heights, @heights)
}

// Returns the least height that one move from this node can reach.
fn Search.lowest_neighbor(edit self, node: Node) -> Size? {
  proved require @heights.has(node)
  claim identical(self, Search { ..old self, floors: @floors })
  claim is_lowest(@books, @funding, @heights, node, result)
  claim never panics
  claim terminates

  var lowest: Size? = none
  match node {
    :gift(gift) => {
      proof lists_the_eligible(@eligibility, @books, gift)
      spec listed = @eligibility.listed(gift)
      var next: Size = 0
      while @first_move(gift, next, lowest) is some(at) {
        invariant is_reached(@books, @funding, @heights, node, lowest)
        invariant every i in 0..next {
          is_no_lower(@books, @funding, @heights, node, :expense(listed[i]), lowest)
        }

        decreases listed.size - next

        lowest = @heights.get(:expense(@eligibility.expenses(gift)[at]))
        next = at + 1
      }
    }
    :expense(expense) => {
      payers = @funding.payers[expense]
      for at, payer in payers {
        invariant every i in 0..at {
          is_no_lower(@books, @funding, @heights, node, :gift(payers[i].gift), lowest)
        }

        if @heights.is_below(:gift(payer.gift), lowest) { lowest = @heights.get(:gift(payer.gift)) }
      }
    }
  }

  lowest
}

// Returns the first position among the gift's expenses, from `from` on, that's below the limit and
// that the gift has room to pay more of.
fn Search.first_move(edit self, gift: Size, from: Size, limit: Size?) -> Size? {
  spec listed = (old @eligibility).listed(gift)

  proved require gift < @books.gifts.size, from <= listed.size
  claim identical(self, Search { ..old self, floors: @floors })
  claim if result is some(at) {
    from <= at < listed.size and is_move_below(@books, @funding, @heights, gift, listed[at], limit)
  }

  claim every at in from..(result else listed.size) {
    not is_move_below(@books, @funding, @heights, gift, listed[at], limit)
  }

  claim never panics
  claim terminates

  proof lists_the_eligible(@eligibility, @books, gift)
  expenses = @eligibility.expenses(gift)
  var next = from
  while @floors.first_below(@eligibility, @heights, gift, next, limit) is some(at) {
    decreases listed.size - next

    if @funding.room(@books, gift, expenses[at]) > 0 { return at }
    next = at + 1
  }

  none
}

// Moves as much money along the path as each of its moves allows, up to `most`.
fn Search.move_along(edit self, path: [Node], most: Cents) {
  proved require path.size > 0, is_path(@books, @funding, @heights, path)
  proved require path[0] is :gift(gift) and 0 < most <= @funding.unspent[gift]
  proved require path[path.size - 1] is :expense(expense) and most <= @funding.unfunded[expense]
  claim identical(self, Search { ..old self, funding: @funding })
  claim every g in 0..@books.gifts.size {
    if path[0] == :gift(g) {
      @funding.unspent[g] < (old @funding).unspent[g]
    } else {
      @funding.unspent[g] == (old @funding).unspent[g]
    }
  }

  claim never panics

  var amount = most
  for at in 1..path.size {
    invariant 0 < amount <= most
    invariant every i in 1..at { amount <= capacity(@books, @funding, path[i - 1], path[i]) }

    amount = min(amount, match (path[at - 1], path[at]) {
      (:gift(gift), :expense(expense)) => @funding.room(@books, gift, expense)
      (:expense(expense), :gift(gift)) => @funding.paid(gift, expense)
      else => panic("gifts and expenses alternate in a path")
    })
  }

  // The next gift gives up its old payment first, so that nothing is ever overspent or overpaid.
  spec var reached = 0
  for at in 1..path.size {
    invariant reached == if path[at - 1] is :gift(_) { at - 1 } else { at }
    invariant has_moved(@books, old @funding, @funding, @heights, path, amount, reached)

    if (path[at - 1], path[at]) is (:gift(gift), :expense(expense)) {
      prove amount <= capacity(@books, old @funding, path[at - 1], path[at])
      prove if at + 1 < path.size {
        amount <= capacity(@books, old @funding, path[at], path[at + 1])
      }

      if path.get(at + 1) is some(:gift(next)) { @funding.take_back(next, expense, amount) }
      @funding.pay(gift, expense, amount)
      spec reached = at + 1
    }
  }

  // Money only went down, so the heights still hold, and so does what's been ruled out.
  proof moving_keeps_guide(@books, old @funding, @funding, @heights)
}
