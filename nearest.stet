// Finds, among the plans that are as good as a fresh one, the nearest to what's booked.
//
// A plan is that good just when it spends as much as the fresh one does of the gifts with each
// deadline, where the closing day is the deadline of all that have expired. So money flows from a
// node for each deadline, through its gifts and their expenses, to one node for all that's funded.
// The flow starts as the current plan, with each deadline's surplus being what it has yet to spend.
// Moving a cent costs 1 if it changes a booked payment, and otherwise nothing.
//
// The fresh plan's certificate, as of the closing day, fits every plan that's as good. So they all
// agree on what a gift pays toward an expense that became stuck at another deadline, and only the
// rest is searched.

import time { Date }
import ./bookings { is_closed }
import ./books { Books }
import ./certificate { Certificate, never_stuck }
import ./eligibility { Eligibility }
import ./funding { Funding, share_of }
import ./network { Network }
import ./plan { Plan }
import ./prices { Prices }
import ./priority { deadline_as_of }
import ./records { Cents, Gift }

// The gifts' nodes come first, at their own positions, and then these in order. The expenses are
// last so that each has its own links, and a set of its neighbors needs few bits.
type Nodes { closing_day: Date, by_deadline: Map<Int, Size>, funded: Size, first_expense: Size }

pub spec fn is_within_shares(books: Books, funding: Funding) -> Bool {
  funding.is_for(books) and every g in 0..books.gifts.size {
    every e in 0..books.expenses.size { funding.pays(g, e) <= share_of(books, g, e) }
  }
}

pub fn find(
  books: Books,
  closing_day: Date,
  current: Funding,
  fresh: Plan,
  closing_certificate: Certificate,
) -> (Funding, Prices) {
  proved require is_within_shares(books, current)
  claim result.0.is_for(books)

  nodes = Nodes(books, closing_day)
  tiers = closing_certificate.gifts
    + nodes.by_deadline.keys()
    + [never_stuck]
    + closing_certificate.expenses
  var network = Network(surpluses(books, nodes, current, fresh), tiers)
  link_all(edit network, books, nodes, closing_day, current)
  network.balance()

  var funding = Funding(books)
  for g, report in fresh.gifts {
    for payment in report.payments {
      if closing_certificate.gifts[g] != closing_certificate.expenses[payment.expense] {
        pay(edit funding, g, payment.expense, payment.amount)
      }
    }
  }

  network.visit_flows((from, to, cents) => {
    if to >= nodes.first_expense { pay(edit funding, from, to - nodes.first_expense, cents) }
  })

  (funding, nodes.prices(network))
}

// Nothing is proved of the network, so what Funding relies on is tested here.
fn pay(edit funding: Funding, g: Size, e: Size, amount: Cents) {
  require g < funding.unspent.size, e < funding.unfunded.size
  require amount <= funding.unspent[g], amount <= funding.unfunded[e]
  claim funding.given == old funding.given, funding.costs == old funding.costs

  funding.pay(g, e, amount)
}

fn Nodes.new(books: Books, closing_day: Date) -> Nodes {
  var by_deadline = Map<Int, Size>()
  for gift in books.gifts {
    due = deadline_as_of(gift, closing_day)
    if not by_deadline.has(due) { by_deadline[due] = books.gifts.size + by_deadline.size }
  }

  funded = books.gifts.size + by_deadline.size
  Nodes { closing_day, by_deadline, funded, first_expense: funded + 1 }
}

fn Nodes.deadline_of(self, gift: Gift) -> Size {
  @by_deadline.get(deadline_as_of(gift, @closing_day))
    else panic("every gift's deadline has a node")
}

fn Nodes.prices(self, network: Network) -> Prices {
  all = network.final_prices()
  prices = all.map(price => price - all[@funded])
  Prices {
    deadlines: Map.of_pairs(@by_deadline.map((day, node) => (day, prices[node]))),
    gifts: prices[..@funded - @by_deadline.size],
    expenses: prices[@first_expense..],
  }
}

// Neither plan spends more than the expenses' total, so these sums fit.
fn surpluses(books: Books, nodes: Nodes, current: Funding, fresh: Plan) -> List<Int> {
  var surplus = List.filled(nodes.first_expense + books.expenses.size, 0)
  for g, gift in books.gifts {
    more = current.unspent[g] - fresh.gifts[g].unspent
    surplus[nodes.deadline_of(gift)] += more
    surplus[nodes.funded] -= more
  }

  surplus
}

fn link_all(
  edit network: Network,
  books: Books,
  nodes: Nodes,
  closing_day: Date,
  current: Funding,
) {
  proved require is_within_shares(books, current)

  eligibility = Eligibility(books)
  var eligible_gifts = List.filled(books.expenses.size, List<u32>())
  for g, gift in books.gifts {
    invariant every list in eligible_gifts {
      every listed in list { listed < books.gifts.size }
    }

    unspent = current.unspent[g]
    network.link(nodes.deadline_of(gift), g, gift.amount - unspent, unspent, 0)
    for e in eligibility.expenses(g) { eligible_gifts[e].push(u32(g)) }
  }

  // Payments are kept by expense, so it's much faster to go through them in that order.
  for e, expense in books.expenses {
    node = nodes.first_expense + e
    unfunded = current.unfunded[e]
    network.link(node, nodes.funded, expense.amount - unfunded, unfunded, 0)
    for g in eligible_gifts[e] {
      paid = current.paid(g, e)
      room = current.room(books, g, e)
      if is_closed(expense, closing_day) {
        // A cent costs 1 whether it's taken back from the first link or added to the second.
        network.link(g, node, paid, 0, -1)
        network.link(g, node, 0, room, 1)
      } else {
        network.link(g, node, paid, room, 0)
      }
    }
  }
}
