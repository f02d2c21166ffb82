// Guides the search toward expenses that still need money.
//
// Money can move from a gift to an expense that it has room to pay more of, and from an expense
// back to a gift that pays for it. A node's height is never more than the number of moves from it
// to an unfunded expense, and no move goes down by more than one. So a path that only goes down is
// as short as any. Heights only rise, so what one gift's search learns also speeds up the next.

import ./certificate { Certificate, never_stuck }

part proofs/heights

pub type Node = gift(Size) | expense(Size)

// A stuck node has no path to an unfunded expense, and never will.
type Standing = height(Size) | stuck(deadline: Int)

pub type Heights {
  pub readonly gift_count: Size,
  // The gifts come first, and then the expenses.
  standings: List<Standing>,
  // How many nodes are at each height.
  counts: List<Size>,
}
  claim @gift_count <= @standings.size
  claim every standing in @standings { height_of(standing) < @counts.size }
  claim every standing in @standings {
    if standing is :stuck(deadline) { deadline < never_stuck }
  }
  claim every height in 0..@counts.size { @counts[height] == count_at(@standings, height) }

  // No height is skipped, so they can't rise forever.
  claim every height in 1..@counts.size - 1 { @counts[height] > 0 }

pub spec fn Heights.expense_count(self) -> Int { @standings.size - @gift_count }

pub spec fn Heights.has(self, node: Node) -> Bool {
  match node {
    :gift(at) => at < @gift_count
    :expense(at) => at < @expense_count()
  }
}

// The node's height, or -1 if it's stuck.
pub spec fn Heights.level(self, node: Node) -> Int {
  opaque

  claim result >= -1

  if @has(node) { height_of(@standings[@index(node)]) } else { -1 }
}

pub spec fn Heights.is_under(self, node: Node, limit: Size?) -> Bool {
  @level(node) >= 0 and if limit is some(top) { @level(node) < top } else { true }
}

// The deadline at which the node became stuck, or else `never_stuck`.
pub spec fn Heights.stuck_at(self, node: Node) -> Int {
  opaque

  claim result <= never_stuck, if @has(node) { (result == never_stuck) == (@level(node) >= 0) }

  if @has(node) and @standings[@index(node)] is :stuck(deadline) { deadline } else { never_stuck }
}

// How much further the nodes could rise in all.
pub spec fn Heights.headroom(self) -> Int {
  opaque

  claim result >= 0

  @standings.sum(standing => headroom_of(standing, @standings.size))
}

// No other node has this one's height.
pub spec fn Heights.is_alone(self, node: Node) -> Bool {
  opaque

  count_at(@standings, @level(node)) == 1
}

// What `lift` does to the node `other`. If the lifted node leaves a gap, it's stuck, and so is all
// that was above it.
pub spec fn is_lifted(
  before: Heights,
  after: Heights,
  node: Node,
  lowest: Size?,
  deadline: Int,
  other: Node,
) -> Bool {
  if other == node and not before.is_alone(node) and lowest is some(height) {
    after.level(other) == height + 1
  } else if other == node or (before.is_alone(node) and before.level(other) > before.level(node)) {
    after.stuck_at(other) == deadline
  } else {
    after.level(other) == before.level(other)
      and after.stuck_at(other) == before.stuck_at(other)
      and not (before.is_alone(node) and before.level(other) == before.level(node))
  }
}

pub spec fn Heights.is_written_as(self, certificate: Certificate) -> Bool {
  certificate.gifts.size == @gift_count
    and certificate.expenses.size == @expense_count()
    and (every g in 0..@gift_count { certificate.gifts[g] == @stuck_at(:gift(g)) })
    and every e in 0..certificate.expenses.size {
      certificate.expenses[e] == @stuck_at(:expense(e))
    }
}

pub fn Heights.new(gift_count: Size, expense_count: Size) -> Heights {
  proved require gift_count <= 1 << 48, expense_count <= 1 << 48
  claim result.gift_count == gift_count, result.expense_count() == expense_count
  claim every node: Node {
    if result.has(node) {
      result.level(node) == if node is :gift(_) { 1 } else { 0 }
    }
  }

  claim never panics

  var standings = List.filled(gift_count, Standing.height(1))
  standings.grow_by(expense_count, :height(0))
  Heights { gift_count, standings, counts: [expense_count, gift_count] }
}

// Returns none if the node is stuck.
pub fn Heights.get(self, node: Node) -> Size? {
  proved require @has(node)
  claim (result else -1) == @level(node)
  claim never panics

  if @standings[@position(node)] is :height(height) { height } else { none }
}

// What's stuck is lower than nothing, and anything else is lower than a limit of none.
pub fn is_lower(height: Size?, limit: Size?) -> Bool {
  ours = height else return false
  if limit is some(top) { ours < top } else { true }
}

pub fn Heights.is_below(self, node: Node, limit: Size?) -> Bool {
  proved require @has(node)
  claim result == @is_under(node, limit)
  claim never panics

  is_lower(@get(node), limit)
}

// Lifts a node that has no move down to just above its lowest neighbor. `lowest` is none if all of
// its neighbors are stuck. `deadline` is that of the gift that's being spent.
pub fn Heights.lift(edit self, node: Node, lowest: Size?, deadline: Int) {
  proved require @level(node) >= 0, deadline < never_stuck
  proved require if lowest is some(height) {
    height >= @level(node) and any other: Node { @level(other) == height }
  }

  claim @gift_count == old @gift_count, @expense_count() == (old self).expense_count()
  claim every other: Node {
    if @has(other) { is_lifted(old self, self, node, lowest, deadline, other) }
  }

  claim @headroom() < (old self).headroom()
  claim never panics

  before = @get(node) else panic("a stuck node is never visited")
  at = @position(node)
  proof heights_are_few(self)
  prove if lowest is some(height) { height < @counts.size and @counts[height] > 0 }
  @counts[before] -= 1
  if lowest is some(height) {
    @standings[at] = :height(height + 1)
    @counts.grow_to(height + 2, 0)
    @counts[height + 1] += 1
  } else {
    @standings[at] = :stuck(deadline)
  }

  prove every height in 0..@counts.size { @counts[height] == count_at(@standings, height) }
  prove (@counts[before] == 0) == (old self).is_alone(node)
  if @counts[before] == 0 {
    prove every standing in @standings { height_of(standing) != before }
    give_up_above(edit @standings, before, deadline)
    @counts.truncate(before + 1)
  }
}

pub fn Heights.certificate(self) -> Certificate {
  claim @is_written_as(result)
  claim never panics

  stuck =
    @standings.map(standing => if standing is :stuck(deadline) { deadline } else { never_stuck })
  Certificate { gifts: stuck[..@gift_count], expenses: stuck[@gift_count..] }
}

// A path can't skip a height, so everything above an empty one is stuck.
fn give_up_above(edit standings: List<Standing>, gap: Size, deadline: Int) {
  claim standings.size == old standings.size
  claim every at in 0..standings.size {
    standings[at]
      == if height_of((old standings)[at]) > gap { :stuck(deadline) } else { (old standings)[at] }
  }

  claim every height in 0..=gap {
    count_at(standings, height) == count_at(old standings, height)
  }

  claim standings.sum(standing => headroom_of(standing, standings.size))
    <= (old standings).sum(standing => headroom_of(standing, standings.size))

  for edit standing in standings {
    if standing is :height(height) and height > gap { standing = :stuck(deadline) }
  }
}

fn Heights.position(self, node: Node) -> Size {
  match node {
    :gift(at) => at
    :expense(at) => @gift_count + at
  }
}
