// Numbers the nodes of the network that nearest.stet searches.

import time { Date }
import ./books { Books }
import ./priority { deadline_as_of }

// The gifts come first, then their deadlines, the node for all that's funded, and the expenses.
// Those are last so that each has its own links, and a set of its neighbors needs few bits. The
// order also decides among lists of corrections that are equally small.
pub type Nodes {
  // The node of each deadline, as of the closing day.
  pub readonly by_deadline: Map<Int, Size>,
  // For each gift, its deadline's node.
  deadline_nodes: List<Size>,
  pub readonly funded: Size,
  first_expense: Size,
  pub readonly count: Size,
}

pub fn Nodes.new(books: Books, closing_day: Date) -> Nodes {
  var by_deadline = Map<Int, Size>(), deadline_nodes = List<Size>()
  for gift in books.gifts {
    next = books.gifts.size + by_deadline.size
    deadline_nodes.push(by_deadline.get_or_insert(deadline_as_of(gift, closing_day), next))
  }

  funded = books.gifts.size + by_deadline.size
  first_expense = funded + 1
  count = first_expense + books.expenses.size
  Nodes { by_deadline, deadline_nodes, funded, first_expense, count }
}

pub fn Nodes.gift(self, g: Size) -> Size { g }

pub fn Nodes.deadline_of(self, g: Size) -> Size { @deadline_nodes[g] }

pub fn Nodes.expense(self, e: Size) -> Size { @first_expense + e }

// If one node is a gift's and the other is an expense's, returns their positions in the books.
pub fn Nodes.gift_and_expense(self, from: Size, to: Size) -> (Size, Size)? {
  if from < @deadline_nodes.size and to >= @first_expense {
    (from, to - @first_expense)
  } else {
    none
  }
}
