// Moves money from the nodes that have too much to those that have too little, at the least cost.
//
// This is a minimum-cost flow by cheapest paths. Each node has a price, and no move raises the
// price by more than it costs. So a path along which the price rises by just the cost is as cheap
// as any. Each round sets the prices so that there are such paths, and then fills them.
//
// std's min_cost_flow won't do here, since it has 32-bit capacities and can't carry on from a flow.

import ./records { Cents }

// What it costs to move one cent.
pub type Cost = i8 where -1 <= it <= 1

// One direction of a link. There's one for each pair of a gift and an expense, so it's kept small.
pub data Arc {
  room: Cents,
  to: u32,
  // Where the opposite arc is, among those from `to`.
  back: u32,
  cost: Cost,
}

pub type Network {
  // The arcs from each node.
  pub readonly arcs: List<List<Arc>>,
  pub readonly prices: List<Int>,
  // What each node has yet to send. It's negative for one that has yet to receive.
  surplus: List<Int>,
}

// How far a node is from any that has a surplus: the cost beyond the rise in price, and then the
// number of moves.
type Distance = (Int, Int)

const unreached: Distance = (Int.max_value(), 0)

// The surpluses have to add up to zero.
pub fn Network.new(take surplus: List<Int>) -> Network {
  Network {
    arcs: List.filled(surplus.size, List<Arc>()),
    prices: List.filled(surplus.size, 0),
    surplus,
  }
}

// Adds a link that carries some money already, and has room for more. Taking a cent back refunds
// its cost.
pub fn Network.link(edit self, from: Size, to: Size, carried: Cents, room: Cents, cost: Cost) {
  // With every price at zero, no move may be a saving.
  require from != to, room == 0 or cost >= 0, carried == 0 or cost <= 0

  if carried == 0 and room == 0 { return }
  forward = Arc { room, to: u32(to), back: u32(@arcs[to].size), cost }
  backward = Arc { room: carried, to: u32(from), back: u32(@arcs[from].size), cost: -cost }
  @arcs[from].push(forward)
  @arcs[to].push(backward)
}

// Sends every surplus to where it's lacking. There has to be a way to.
pub fn Network.balance(edit self) {
  while @surplus.any(cents => cents > 0) {
    distances = @measure()
    farthest = distances.filter(distance => distance != unreached).max() else never
    for node, distance in distances { @prices[node] += min(distance.0, farthest.0) }

    moves = distances.map(distance => distance.1)
    var tried = List<Size>.filled(@arcs.size, 0), has_sent = false
    for node in 0..@arcs.size {
      if @drain(node, moves, edit tried) { has_sent = true }
    }

    if not has_sent { panic("a surplus has nowhere to go") }
  }
}

// Finds each node's distance, by Dijkstra's algorithm.
fn Network.measure(self) -> List<Distance> {
  var distances = List.filled(@arcs.size, unreached), queue = Heap<(Distance, Size)>()
  for node, cents in @surplus {
    if cents > 0 {
      distances[node] = (0, 0)
      queue.push(((0, 0), node), (a, b) => a < b)
    }
  }

  while queue.pop((a, b) => a < b) is some((distance, node)) {
    if distance != distances[node] { continue }
    for arc in @arcs[node] {
      if arc.room == 0 { continue }
      further = (distance.0 + @slack(node, arc), distance.1 + 1)
      if further < distances[arc.to] {
        distances[arc.to] = further
        queue.push((further, Size(arc.to)), (a, b) => a < b)
      }
    }
  }

  distances
}

// How much more a move costs than the price rises. It's never negative for an arc that has room.
fn Network.slack(self, from: Size, arc: Arc) -> Int { @prices[from] + arc.cost - @prices[arc.to] }

// Sends as much of a node's surplus as the cheapest paths have room for. `tried` counts each node's
// arcs that are ruled out for this round. Returns whether anything was sent.
fn Network.drain(edit self, source: Size, moves: [Int], edit tried: List<Size>) -> Bool {
  var path: List<Size> = [source], has_sent = false
  while @surplus[source] > 0 and path.last() is some(last) {
    node = copy last
    if @surplus[node] < 0 {
      @send_along(path, tried)
      has_sent = true
      path.truncate(1)
    } else if @next_move(node, moves, edit tried) is some(next) {
      path.push(next)
    } else {
      _ = path.pop()
      if path.last() is some(before) { tried[before] += 1 }
    }
  }

  has_sent
}

// Finds a cheapest move that leads away from the surpluses, so that a path never meets itself.
fn Network.next_move(self, node: Size, moves: [Int], edit tried: List<Size>) -> Size? {
  arcs = @arcs[node]
  for at in tried[node]..arcs.size {
    arc = arcs[at]
    if arc.room > 0
        and @slack(node, arc) == 0
        and (moves[arc.to] > moves[node] or @surplus[arc.to] < 0) {
      tried[node] = at
      return Size(arc.to)
    }
  }

  tried[node] = arcs.size
  none
}

// Sends all that the path has room for. It leaves each node by the first arc that isn't ruled out.
fn Network.send_along(edit self, path: [Size], tried: [Size]) {
  end = path.size - 1
  var amount = min(@surplus[path[0]], -@surplus[path[end]])
  for node in path[..end] { amount = min(amount, @arcs[node][tried[node]].room) }

  for node in path[..end] {
    arc = @arcs[node][tried[node]]
    @arcs[node][tried[node]].room -= amount
    @arcs[arc.to][arc.back].room += amount
  }

  @surplus[path[0]] -= amount
  @surplus[path[end]] += amount
}
