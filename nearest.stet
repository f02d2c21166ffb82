// Finds, among the plans that are as good as a fresh one, the nearest to what's booked.
//
// A plan is that good just when it spends as much as the fresh one does of the gifts with each
// deadline. So money flows from a node for each deadline, through its gifts and their expenses, to
// one node for all that's funded. The flow starts as the current plan, with each deadline's surplus
// being what it has yet to spend. Moving a cent costs 1 if it changes a booked payment, and
// otherwise nothing.

import time { Date }
import ./bookings { is_closed }
import ./books { Books }
import ./eligibility { Eligibility }
import ./funding { Funding }
import ./network { Network }
import ./plan { Plan }
import ./priority { deadline }
import ./records { Gift }

// The gifts' nodes come first, at their own positions, and then these in order.
type Nodes { first_expense: Size, funded: Size, by_deadline: Map<Int, Size> }

pub fn find(books: Books, closing_day: Date, current: Funding, fresh: Plan) -> Funding {
  nodes = Nodes(books)
  var network = Network(surpluses(books, nodes, current, fresh))
  link_all(edit network, books, nodes, closing_day, current)
  network.balance()

  // What a link carries is the room that there is to take it back.
  var funding = Funding(books)
  for e in 0..books.expenses.size {
    for arc in network.arcs[nodes.first_expense + e] {
      if arc.to != nodes.funded and arc.room > 0 { funding.pay(arc.to, e, arc.room) }
    }
  }

  funding
}

fn Nodes.new(books: Books) -> Nodes {
  funded = books.gifts.size + books.expenses.size
  var by_deadline = Map<Int, Size>()
  for gift in books.gifts {
    if not by_deadline.has(deadline(gift)) {
      by_deadline[deadline(gift)] = funded + 1 + by_deadline.size
    }
  }

  Nodes { first_expense: books.gifts.size, funded, by_deadline }
}

fn Nodes.deadline_of(self, gift: Gift) -> Size {
  @by_deadline.get(deadline(gift)) else panic("every gift's deadline has a node")
}

// Neither plan spends more than the expenses' total, so these sums fit.
fn surpluses(books: Books, nodes: Nodes, current: Funding, fresh: Plan) -> List<Int> {
  var surplus = List.filled(nodes.funded + 1 + nodes.by_deadline.size, 0)
  for g, gift in books.gifts {
    more = current.unspent[g] - fresh.gifts[g].unspent
    surplus[nodes.deadline_of(gift)] += more
    surplus[nodes.funded] -= more
  }

  surplus
}

fn link_all(
  edit network: Network,
  books: Books,
  nodes: Nodes,
  closing_day: Date,
  current: Funding,
) {
  for e, expense in books.expenses {
    unfunded = current.unfunded[e]
    network.link(nodes.first_expense + e, nodes.funded, expense.amount - unfunded, unfunded, 0)
  }

  eligibility = Eligibility(books)
  for g, gift in books.gifts {
    unspent = current.unspent[g]
    network.link(nodes.deadline_of(gift), g, gift.amount - unspent, unspent, 0)
    for e in eligibility.expenses(g) {
      node = nodes.first_expense + e
      paid = current.paid(g, e)
      room = current.room(books, g, e)
      if is_closed(books.expenses[e], closing_day) {
        // A cent costs 1 whether it's taken back from the first link or added to the second.
        network.link(g, node, paid, 0, -1)
        network.link(g, node, 0, room, 1)
      } else {
        network.link(g, node, paid, room, 0)
      }
    }
  }
}
