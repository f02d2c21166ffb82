// Spends each gift as fully as it can be, rearranging what the earlier gifts pay for.
//
// This is a maximum flow by shortest augmenting paths. A path starts at the gift that's being
// spent. That takes over part of an expense from another gift, which takes over part of another,
// and so on, until one pays toward an expense that still needs money. Only the first gift's total
// changes. So a gift that's favored never loses anything to a later one, and favoring it costs
// general funds nothing.
//
// std's max_flow won't do here, since it has 32-bit capacities and can't carry on from a flow.

import ./books { Books }
import ./certificate { Certificate }
import ./eligibility { Eligibility }
import ./funding { Funding }
import ./heights { Heights, Node }
import ./plan { Plan }
import ./priority
import ./records { Cents }

type Search {
  books: read Books,
  eligibility: Eligibility,
  funding: Funding,
  heights: Heights,
  // For each gift, how many of its expenses have been ruled out at its present height.
  tried: List<Size>,
}

pub fn best_plan(books: Books) -> (Plan, Certificate) {
  var search = Search {
    books,
    eligibility: Eligibility(books),
    funding: Funding(books),
    heights: Heights(books.gifts.size, books.expenses.size),
    tried: List.filled(books.gifts.size, 0),
  }

  for gift in priority.most_urgent_first(books) { search.spend(gift) }
  (search.funding.to_plan(books), search.heights.certificate())
}

fn Search.spend(edit self, gift: Size) {
  deadline = priority.deadline(@books.gifts[gift])
  var path: List<Node> = [:gift(gift)]
  while @funding.unspent[gift] > 0 and @heights.get(:gift(gift)) is not none {
    node = path[path.size - 1]
    if node is :expense(expense) and @funding.unfunded[expense] > 0 {
      @move_along(path, min(@funding.unspent[gift], @funding.unfunded[expense]))
      path.truncate(1)
    } else if @step_down(node) is some(next) {
      path.push(next)
    } else {
      @heights.lift(node, @lowest_neighbor(node), deadline)
      if path.size > 1 { _ = path.pop() }
    }
  }
}

// Finds a move from this node to one that's just below it.
fn Search.step_down(edit self, node: Node) -> Node? {
  height = @heights.get(node) else panic("a stuck node is never visited")
  match node {
    :gift(gift) => {
      expenses = @eligibility.expenses(gift)
      for at in @tried[gift]..expenses.size {
        expense = expenses[at]
        if @is_below(:expense(expense), height) and @funding.room(@books, gift, expense) > 0 {
          @tried[gift] = at
          return :expense(expense)
        }
      }

      @tried[gift] = 0  // The gift is about to be lifted.
      none
    }
    :expense(expense) => {
      payer =
        try @funding.payers[expense].first_where(payer => @is_below(:gift(payer.gift), height))
      :gift(payer.gift)
    }
  }
}

// Returns the least height that one move from this node can reach.
fn Search.lowest_neighbor(self, node: Node) -> Size? {
  var lowest: Size? = none
  match node {
    :gift(gift) => for expense in @eligibility.expenses(gift) {
      if @is_below(:expense(expense), lowest) and @funding.room(@books, gift, expense) > 0 {
        lowest = @heights.get(:expense(expense))
      }
    }
    :expense(expense) => for payer in @funding.payers[expense] {
      if @is_below(:gift(payer.gift), lowest) { lowest = @heights.get(:gift(payer.gift)) }
    }
  }

  lowest
}

// A stuck node is below nothing, and any other is below a limit of none.
fn Search.is_below(self, node: Node, limit: Size?) -> Bool {
  height = @heights.get(node) else return false
  if limit is some(top) { height < top } else { true }
}

// Moves as much money along the path as each of its moves allows, up to `most`.
fn Search.move_along(edit self, path: [Node], most: Cents) {
  var amount = most
  for at in 1..path.size {
    amount = min(amount, match (path[at - 1], path[at]) {
      (:gift(gift), :expense(expense)) => @funding.room(@books, gift, expense)
      (:expense(expense), :gift(gift)) => @funding.paid(gift, expense)
      else => panic("gifts and expenses alternate in a path")
    })
  }

  // Each gift gives up its old payment first, so that nothing is ever overspent or overpaid.
  for at in 1..path.size {
    if (path[at - 1], path[at]) is (:expense(expense), :gift(gift)) {
      @funding.take_back(gift, expense, amount)
    }
  }

  for at in 1..path.size {
    if (path[at - 1], path[at]) is (:gift(gift), :expense(expense)) {
      @funding.pay(gift, expense, amount)
    }
  }
}
