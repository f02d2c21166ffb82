import random

fn in_one_tier(surplus: [Int]) -> Network { Network(surplus, List.filled(surplus.size, 0)) }

data Arc { to: Size, room: Cents, cost: Cost }

// Every move from a node, whether it has room or not.
fn Network.arcs(self, from: Size) -> List<Arc> {
  var arcs =
    @links[from].map(link => Arc { to: link.earlier, room: link.room_out, cost: link.cost_out })
  for to, links in @links {
    for link in links {
      if link.earlier == from {
        arcs.push(Arc { to, room: link.room_in, cost: -link.cost_out })
      }
    }
  }

  arcs
}

// What the links from one node to another carry, if there are none the other way.
fn Network.carried(self, from: Size, to: Size) -> Int {
  @arcs(to).sum(arc => if arc.to == from { Int(arc.room) } else { 0 })
}

test "a longer path is filled first if it's cheaper" {
  var network = in_one_tier([5, 0, 0, -5])
  network.link(0, 3, 0, 9, 1)
  for node in 0..3 { network.link(node, node + 1, 0, 3, 0) }
  network.balance()
  expect network.carried(0, 1) == 3 and network.carried(0, 3) == 2
}

test "what a link carries can be taken back" {
  var network = in_one_tier([-4, 4])
  network.link(0, 1, 3, 0, -1)
  network.link(0, 1, 2, 0, 0)
  network.balance()
  expect network.arcs(1).map(arc => Int(arc.room)) == [0, 1]
}

test "an earlier path is undone when another surplus needs its place" {
  var network = in_one_tier([1, 1, -1, -1])
  network.link(0, 2, 0, 1, 0)
  network.link(0, 3, 0, 1, 1)
  network.link(1, 2, 0, 1, 1)
  network.balance()
  expect network.carried(0, 2) == 0 and network.carried(0, 3) == 1 and network.carried(1, 2) == 1
}

test "a link between tiers is filled or emptied, and the others make up for it" {
  var network = Network([0, 5, -5], [1, 1, 2])
  network.link(0, 2, 0, 3, 1)
  network.link(2, 1, 2, 9, 0)
  network.link(1, 0, 0, 9, 1)
  network.balance()
  expect network.carried(1, 0) == 3 and network.arcs(2) == []
}

test "a flow is reported in its link's direction, unless it's empty or between tiers" {
  var network = Network([-4, 5, 0, -1], [0, 0, 0, 1])
  network.link(1, 2, 0, 9, 0)
  network.link(2, 0, 2, 9, 0)
  network.link(1, 0, 0, 9, 1)
  network.link(1, 3, 0, 1, 0)
  network.balance()

  var flows = List<(Int, Int, Int)>()
  network.visit_flows((from, to, cents) => flows.push((from, to, cents)))
  expect flows.sorted() == [(1, 2, 4), (2, 0, 6)]
}

test "the largest amount is sent whole" {
  most = Int.max_value()
  var network = in_one_tier([most, -most])
  network.link(0, 1, 0, most, 1)
  network.balance()
  expect network.carried(0, 1) == most
}

test "every surplus arrives, and the prices show that no way was cheaper" (seed: u64) {
  var rng = random.new(seed)
  count = 2 + rng.below(20)

  // The surpluses come from a drawn flow, so that there's a way to send them.
  var surplus = List.filled(count, 0), links = List<(Size, Size, Cents, Cost)>()
  for _ in 0..rng.below(80) {
    from = rng.below(count)
    to = (from + 1 + rng.below(count - 1)) % count
    if links.any(link => (link.0, link.1) == (from, to) or (link.1, link.0) == (from, to)) {
      continue
    }

    room = rng.below(10)
    sent = rng.below(room + 1)
    surplus[from] += sent
    surplus[to] -= sent
    links.push((from, to, room, i8(rng.below(2))))
  }

  var before = in_one_tier(surplus)
  for (from, to, room, cost) in links { before.link(from, to, 0, room, cost) }
  var after = copy before
  after.balance()
  prices = after.final_prices()
  for node in 0..count {
    arcs = after.arcs(node)
    expect before.arcs(node).sum(arc => arc.room) - arcs.sum(arc => arc.room) == surplus[node]
    expect arcs.all(arc => arc.room == 0 or prices[arc.to] - prices[node] <= arc.cost)
  }
}
