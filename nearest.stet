// Finds, among the plans that are as good as a fresh one, the nearest to what's booked.
//
// A plan is that good just when it spends as much as the fresh one does of the gifts with each
// deadline, where the closing day is the deadline of all that have expired. So money flows from a
// node for each deadline, through its gifts and their expenses, to one node for all that's funded.
// The flow starts as the current plan, with each deadline's surplus being what it has yet to spend.
// Moving a cent costs 1 if it changes a booked payment, and otherwise nothing.
//
// The fresh plan's certificate, as of the closing day, fits every plan that's as good. So they all
// agree on what a gift pays toward an expense that became stuck at another deadline, and only the
// rest is searched. The nodes that became stuck at the same deadline form a tier.

import time { Date }
import ./bookings { is_closed }
import ./books { Books }
import ./certificate { Certificate, never_stuck }
import ./eligibility { Eligibility }
import ./funding { Funding }
import ./network { Network }
import ./nodes { Nodes }
import ./plan { Plan }
import ./prices { Prices }
import ./records { Cents }

pub fn find(
  books: Books,
  closing_day: Date,
  current: Funding,
  fresh: Plan,
  closing_certificate: Certificate,
) -> (Funding, Prices) {
  proved require current.is_within_shares(books)
  claim result.0.is_for(books)

  nodes = Nodes(books, closing_day)
  var network = Network(surpluses(nodes, current, fresh), tiers(nodes, closing_certificate))
  link_all(edit network, books, nodes, closing_day, current)
  network.balance()

  var funding = settled_payments(books, fresh, closing_certificate)
  add_flows(edit funding, nodes, network)
  (funding, prices_of(books, nodes, network))
}

// Returns the fresh plan's payments between two tiers, which every plan that's as good has too.
fn settled_payments(books: Books, fresh: Plan, closing_certificate: Certificate) -> Funding {
  claim result.is_for(books)

  var funding = Funding(books)
  for g, report in fresh.gifts {
    for payment in report.payments {
      if closing_certificate.gifts[g] != closing_certificate.expenses[payment.expense] {
        pay(edit funding, g, payment.expense, payment.amount)
      }
    }
  }

  funding
}

// Adds the payments within each tier, which the network has found.
fn add_flows(edit funding: Funding, nodes: Nodes, network: Network) {
  claim funding.given == old funding.given, funding.costs == old funding.costs

  network.visit_flows((from, to, cents) => {
    if nodes.gift_and_expense(from, to) is some((g, e)) { pay(edit funding, g, e, cents) }
  })
}

// Nothing is proved of the network, so what Funding relies on is tested here.
fn pay(edit funding: Funding, g: Size, e: Size, amount: Cents) {
  require g < funding.unspent.size, e < funding.unfunded.size
  require amount <= funding.unspent[g], amount <= funding.unfunded[e]
  claim funding.given == old funding.given, funding.costs == old funding.costs

  funding.pay(g, e, amount)
}

fn prices_of(books: Books, nodes: Nodes, network: Network) -> Prices {
  all = network.final_prices()
  prices = all.map(price => price - all[nodes.funded])
  Prices {
    deadlines: Map.of_pairs(nodes.by_deadline.map((deadline, node) => (deadline, prices[node]))),
    gifts: List.filled_by(books.gifts.size, g => prices[nodes.gift(g)]),
    expenses: List.filled_by(books.expenses.size, e => prices[nodes.expense(e)]),
  }
}

// A deadline's node is in that deadline's tier, and the node for all that's funded is never stuck.
fn tiers(nodes: Nodes, closing_certificate: Certificate) -> List<Int> {
  var by_node = List.filled(nodes.count, 0)
  for g, stuck in closing_certificate.gifts { by_node[nodes.gift(g)] = stuck }
  for e, stuck in closing_certificate.expenses { by_node[nodes.expense(e)] = stuck }
  for deadline, node in nodes.by_deadline { by_node[node] = deadline }
  by_node[nodes.funded] = never_stuck
  by_node
}

// Neither plan spends more than the expenses' total, so these sums fit.
fn surpluses(nodes: Nodes, current: Funding, fresh: Plan) -> List<Int> {
  var surplus = List.filled(nodes.count, 0)
  for g, report in fresh.gifts {
    more = current.unspent[g] - report.unspent
    surplus[nodes.deadline_of(g)] += more
    surplus[nodes.funded] -= more
  }

  surplus
}

fn link_all(
  edit network: Network,
  books: Books,
  nodes: Nodes,
  closing_day: Date,
  current: Funding,
) {
  proved require current.is_within_shares(books)

  eligibility = Eligibility(books)
  var eligible_gifts = List.filled(books.expenses.size, List<u32>())
  for g, gift in books.gifts {
    invariant every list in eligible_gifts {
      every listed in list { listed < books.gifts.size }
    }

    unspent = current.unspent[g]
    network.link(nodes.deadline_of(g), nodes.gift(g), gift.amount - unspent, unspent, 0)
    for e in eligibility.expenses(g) { eligible_gifts[e].push(u32(g)) }
  }

  // Payments are kept by expense, so it's much faster to go through them in that order.
  for e, expense in books.expenses {
    node = nodes.expense(e)
    unfunded = current.unfunded[e]
    network.link(node, nodes.funded, expense.amount - unfunded, unfunded, 0)
    for g in eligible_gifts[e] {
      paid = current.paid(g, e)
      room = current.room(books, g, e)
      if is_closed(expense, closing_day) {
        // A cent costs 1 whether it's taken back from the first link or added to the second.
        network.link(nodes.gift(g), node, paid, 0, -1)
        network.link(nodes.gift(g), node, 0, room, 1)
      } else {
        network.link(nodes.gift(g), node, paid, room, 0)
      }
    }
  }
}
