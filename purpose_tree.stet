// The tree of purposes. Each is known by its position in the caller's list.

import graph
import ./records { Problem, Purpose }

pub type PurposeTree {
  positions: Map<Text, Size>,
  pub readonly parents: List<Size?>,
  // How many purposes are above each one.
  pub readonly depths: List<Size>,
}

// The purposes may be listed in any order.
pub fn PurposeTree.new(purposes: [Purpose]) -> PurposeTree fails Problem {
  positions = positions_by_name(purposes)
  var parents = List<Size?>()
  for purpose in purposes { parents.push(find_parent(positions, purpose)) }
  PurposeTree { positions, parents, depths: measure_depths(purposes, parents) }
}

pub fn PurposeTree.find(self, name: Str) -> Size? { @positions.get(name) }

// Returns whether `inner` is `outer` or a part of it, at any depth.
pub fn PurposeTree.is_within(self, inner: Size, outer: Size) -> Bool {
  var at = inner
  for _ in 0..@parents.size {
    if at == outer { return true }
    at = @parents[at] else return false
  }

  false
}

fn positions_by_name(purposes: [Purpose]) -> Map<Text, Size> fails Problem {
  var positions = Map<Text, Size>()
  for at, purpose in purposes {
    if positions.has(purpose.name) { fail :duplicate_purpose(purpose.name) }
    positions[purpose.name] = at
  }

  positions
}

fn find_parent(positions: Map<Text, Size>, purpose: Purpose) -> Size? fails Problem {
  parent = try purpose.parent
  position = positions.get(parent) else fail :unknown_parent(purpose.name, parent)
  position
}

fn measure_depths(purposes: [Purpose], parents: [Size?]) -> List<Size> fails Problem {
  upward = graph.Graph.of(parents, (edges, parent) => {
    if parent is some(above) { edges.add(above) }
  })

  parents_first = upward.reverse_toposort() catch cycle {
    fail :circular_purpose(purposes[cycle.nodes[0]].name)
  }

  var depths = List<Size>.filled(parents.size, 0)
  for purpose in parents_first {
    if parents[purpose] is some(parent) { depths[purpose] = depths[parent] + 1 }
  }

  depths
}
