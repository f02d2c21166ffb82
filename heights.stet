// Guides the search toward expenses that still need money.
//
// Money can move from a gift to an expense that it has room to pay more of, and from an expense
// back to a gift that pays for it. A node's height is never more than the number of moves from it
// to an unfunded expense, and no move goes down by more than one. So a path that only goes down is
// as short as any. Heights only rise, so what one gift's search learns also speeds up the next.

import ./certificate { Certificate, never_stuck }

pub type Node = gift(Size) | expense(Size)

// A stuck node has no path to an unfunded expense, and never will.
type Standing = height(Size) | stuck(deadline: Int)

pub type Heights {
  gift_count: Size,
  // The gifts come first, and then the expenses.
  standings: List<Standing>,
  // How many nodes are at each height.
  counts: List<Size>,
}

pub fn Heights.new(gift_count: Size, expense_count: Size) -> Heights {
  var standings = List.filled(gift_count, Standing.height(1))
  standings.grow_by(expense_count, :height(0))
  Heights { gift_count, standings, counts: [expense_count, gift_count] }
}

// Returns none if the node is stuck.
pub fn Heights.get(self, node: Node) -> Size? {
  if @standings[@position(node)] is :height(height) { height } else { none }
}

// Lifts a node that has no move down to just above its lowest neighbor. `lowest` is none if all of
// its neighbors are stuck. `deadline` is that of the gift that's being spent.
pub fn Heights.lift(edit self, node: Node, lowest: Size?, deadline: Int) {
  before = @get(node) else panic("a stuck node is never visited")
  @counts[before] -= 1
  if lowest is some(height) {
    @standings[@position(node)] = :height(height + 1)
    @counts.grow_to(height + 2, 0)
    @counts[height + 1] += 1
  } else {
    @standings[@position(node)] = :stuck(deadline)
  }

  if @counts[before] == 0 { @give_up_above(before, deadline) }
}

pub fn Heights.certificate(self) -> Certificate {
  stuck =
    @standings.map(standing => if standing is :stuck(deadline) { deadline } else { never_stuck })
  Certificate { gifts: stuck[..@gift_count], expenses: stuck[@gift_count..] }
}

// A path can't skip a height, so everything above an empty one is stuck.
fn Heights.give_up_above(edit self, gap: Size, deadline: Int) {
  for edit standing in @standings {
    if standing is :height(height) and height > gap { standing = :stuck(deadline) }
  }

  @counts.truncate(gap + 1)
}

fn Heights.position(self, node: Node) -> Size {
  match node {
    :gift(at) => at
    :expense(at) => @gift_count + at
  }
}
