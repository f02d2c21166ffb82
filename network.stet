// Moves money from the nodes that have too much to those that have too little, at the least cost.
//
// This is a minimum-cost flow by cheapest paths. Each node has a price, and no move raises the
// price by more than it costs. A move that raises it by just its cost is fair, and a path of fair
// moves is as cheap as any. Such paths are filled, the shortest first. When there are none left,
// the price goes up wherever they couldn't reach, which makes more moves fair.
//
// std's min_cost_flow won't do here, since it has 32-bit capacities and can't carry on from a flow.

import bitset { BitSet }
import ./records { Cents }

// What it costs to move one cent.
pub type Cost = i8 where -1 <= it <= 1

// A link is kept just once, with the later of its two nodes. Moving out is going to the earlier
// one, and `is_outward` says whether the link was added in that direction.
data Link { room_out: Cents, room_in: Cents, earlier: u32, cost_out: Cost, is_outward: Bool }

pub type Network {
  links: List<List<Link>>,
  prices: List<Int>,
  tiers: List<Int>,
  // What each node has yet to send. It's negative for one that has yet to receive.
  surplus: List<Int>,
  // Where each node has room to move to, for each cost from -1 up, and which of those moves are
  // fair. A hard year goes through these thousands of times, which the links are too slow for.
  moves: List<[BitSet; 3]>,
  fair: List<BitSet>,
}

// The surpluses have to add up to zero. `tiers` is what the caller knows of the answer already: a
// link up to a higher tier ends full, and one down to a lower tier ends empty.
pub fn Network.new(take surplus: List<Int>, take tiers: List<Int>) -> Network {
  Network {
    links: List.filled(surplus.size, List<Link>()),
    prices: List.filled(surplus.size, 0),
    moves: List.filled(surplus.size, [BitSet.new(), BitSet.new(), BitSet.new()]),
    fair: List.filled(surplus.size, BitSet.new()),
    tiers,
    surplus,
  }
}

// Adds a link that carries some money already, and has room for more. Taking a cent back refunds
// its cost. Two moves from one node to another have to differ in cost.
pub fn Network.link(edit self, from: Size, to: Size, carried: Cents, room: Cents, cost: Cost) {
  // With every price at zero, no move may be a saving.
  require from != to, room == 0 or cost >= 0, carried == 0 or cost <= 0

  if @tiers[from] != @tiers[to] {
    // It's filled or emptied at once, and isn't kept.
    sent = if @tiers[from] < @tiers[to] { room } else { -carried }
    @surplus[from] -= sent
    @surplus[to] += sent
  } else if carried > 0 or room > 0 {
    @links[max(from, to)].push(
      if from > to {
        Link {
          room_out: room,
          room_in: carried,
          earlier: u32(to),
          cost_out: cost,
          is_outward: true,
        }
      } else {
        Link {
          room_out: carried,
          room_in: room,
          earlier: u32(from),
          cost_out: -cost,
          is_outward: false,
        }
      }
    )

    if room > 0 { @moves[from][1 + cost].add(to) }
    if carried > 0 { @moves[to][1 - cost].add(from) }
  }
}

// Sends every surplus to where it's lacking. There has to be a way to.
pub fn Network.balance(edit self) {
  for edit links in @links { links.sort_by(link => (link.earlier, link.cost_out)) }

  // What's lacking is at the highest price, and no path costs as much as there are nodes.
  for highest in 0..=@links.size {
    @find_fair_moves(highest)
    while @fill_shortest_paths() {}
    if @surplus.all(cents => cents == 0) { return }

    for edit price in @prices { price += 1 }
    for layer in @layers() {
      for node in layer.iter() { @prices[node] -= 1 }
    }
  }

  panic("a surplus has nowhere to go")
}

// Calls `visit(from, to, cents)` for each link that carries money, except those between two tiers.
pub fn Network.visit_flows(self, visit: fn(Size, Size, Cents)) {
  for later, links in @links {
    for link in links {
      // What a link carries is the room that there is to take it back.
      if link.is_outward {
        if link.room_in > 0 { visit(later, link.earlier, link.room_in) }
      } else if link.room_out > 0 {
        visit(link.earlier, later, link.room_out)
      }
    }
  }
}

// Returns prices that no move with room raises by more than it costs, even one between two tiers.
// Once the network is balanced, they show that nothing was cheaper.
pub fn Network.final_prices(self) -> List<Int> {
  step = (@prices.max() else 0) + 2
  List.filled_by(@prices.size, node => @tiers[node] * step + @prices[node])
}

fn Network.find_fair_moves(edit self, highest: Size) {
  var at_price = List.filled(highest + 1, BitSet.new())
  for node, price in @prices { at_price[price].add(node) }

  for node, price in @prices {
    @fair[node].clear()
    for next in max(price - 1, 0)..=min(price + 1, highest) {
      var fair = copy @moves[node][next - price + 1]
      fair.retain_all(at_price[next])
      @fair[node].add_all(fair)
    }
  }
}

// Fills the fair paths that go one layer further with each move. Returns whether there were any.
fn Network.fill_shortest_paths(edit self) -> Bool {
  var layers = @layers(), has_sent = false
  for source in layers[0].list() {
    var path: List<Size> = [source]
    while @surplus[source] > 0 and path.size > 0 {
      node = path[path.size - 1]
      if @surplus[node] < 0 {
        @send_along(path)
        has_sent = true
        path.truncate(1)
      } else if first_shared(@fair[node], layers[path.size]) is some(next) {
        path.push(next)
      } else {
        _ = path.pop()
        layers[path.size].remove(node)
      }
    }
  }

  has_sent
}

// Sorts the nodes by how many fair moves they are from a surplus. The last layer is empty.
fn Network.layers(self) -> List<BitSet> {
  var layer = BitSet.new()
  for node, cents in @surplus {
    if cents > 0 { layer.add(node) }
  }

  var layers = List<BitSet>(), seen = BitSet.new()
  while not layer.is_empty() {
    var next = BitSet.new()
    for node in layer.iter() { next.add_all(@fair[node]) }
    seen.add_all(layer)
    next.remove_all(seen)
    layers.push(replace(edit layer, next))
  }

  layers + [layer]
}

fn first_shared(ours: BitSet, theirs: BitSet) -> Size? {
  (our_words, their_words) = (ours.key(), theirs.key())
  for at in 0..min(our_words.size, their_words.size) {
    both = our_words[at] & their_words[at]
    if both != 0 { return 64 * at + both.trailing_zeros() }
  }

  none
}

// Sends all that a path of fair moves has room for.
fn Network.send_along(edit self, path: [Size]) {
  end = path.size - 1
  places = List.filled_by(end, at => @fair_link(path[at], path[at + 1]))
  var amount = min(@surplus[path[0]], -@surplus[path[end]])
  for at, place in places {
    link = @links[max(path[at], path[at + 1])][place]
    amount = min(amount, if path[at] > path[at + 1] { link.room_out } else { link.room_in })
  }

  for at, place in places { @send(path[at], path[at + 1], place, amount) }
  @surplus[path[0]] -= amount
  @surplus[path[end]] += amount
}

// Makes a fair move, whose reverse is then fair too.
fn Network.send(edit self, from: Size, to: Size, place: Size, amount: Cents) {
  edit link = @links[max(from, to)][place]
  outward = if from > to { amount } else { -amount }
  link.room_out -= outward
  link.room_in += outward

  cost = @prices[to] - @prices[from]
  if link.room_out == 0 or link.room_in == 0 {
    @moves[from][1 + cost].remove(to)
    @fair[from].remove(to)
  }

  @moves[to][1 - cost].add(from)
  @fair[to].add(from)
}

// Returns where a fair move is among its later node's links, which `balance` has sorted.
fn Network.fair_link(self, from: Size, to: Size) -> Size {
  (earlier, later) = (min(from, to), max(from, to))
  wanted = (Int(earlier), @prices[earlier] - @prices[later])
  @links[later].partition_point(link => (Int(link.earlier), Int(link.cost_out)) < wanted)
}
