// The tree of purposes. Each is known by its position in the caller's list.

import graph
import ./records { Problem, Purpose }
import ./rules

pub type PurposeTree {
  pub readonly purposes: [Purpose],
  positions: Map<Text, Size>,
  pub readonly parents: List<Size?>,
  // How many purposes are above each one.
  pub readonly depths: List<Size>,
}
  claim is_index_of(@positions, @purposes)
  claim @parents.size == @purposes.size
  claim every at in 0..@purposes.size { is_parent(@purposes, @purposes[at], @parents[at]) }

// Whether there's a purpose with this name at this position.
pub spec fn is_at(purposes: [Purpose], name: Str, at: Int) -> Bool {
  0 <= at < purposes.size and purposes[at].name == name
}

spec fn is_index_of(positions: Map<Text, Size>, purposes: [Purpose]) -> Bool {
  (every name, at in positions { is_at(purposes, name, at) })
    and (every at in 0..purposes.size {
      positions.get(purposes[at].name) is some(found) and found == at
    })
}

spec fn is_parent(purposes: [Purpose], purpose: Purpose, parent: Size?) -> Bool {
  name = purpose.parent else return parent is none
  parent is some(at) and is_at(purposes, name, at)
}

// The purposes may be listed in any order.
pub fn PurposeTree.new(purposes: [Purpose]) -> PurposeTree fails Problem {
  claim if succeeds { result.purposes == purposes }

  positions = positions_by_name(purposes)
  var parents = List<Size?>()
  for purpose in purposes { parents.push(find_parent(positions, purpose)) }
  PurposeTree { purposes, positions, parents, depths: measure_depths(purposes, parents) }
}

pub fn PurposeTree.find(self, name: Str) -> Size? {
  claim if result is some(at) { is_at(@purposes, name, at) }

  @positions.get(name)
}

// Returns whether `inner` is `outer` or a part of it, at any depth.
pub fn PurposeTree.is_within(self, inner: Size, outer: Size) -> Bool {
  require inner < @purposes.size, outer < @purposes.size
  claim result
    == rules.is_part_of(@purposes, @purposes[inner].name, @purposes[outer].name, @purposes.size)

  var at = inner
  for steps in 0..@purposes.size {
    invariant rules.is_part_of(
      @purposes,
      @purposes[at].name,
      @purposes[outer].name,
      @purposes.size - steps,
    ) == rules.is_part_of(@purposes, @purposes[inner].name, @purposes[outer].name, @purposes.size)

    if at == outer { return true }
    at = @parents[at] else return false
  }

  at == outer
}

fn positions_by_name(purposes: [Purpose]) -> Map<Text, Size> fails Problem {
  claim if succeeds { is_index_of(result, purposes) }

  var positions = Map<Text, Size>()
  for at, purpose in purposes {
    if positions.has(purpose.name) { fail :duplicate_purpose(purpose.name) }
    positions[purpose.name] = at
  }

  positions
}

fn find_parent(positions: Map<Text, Size>, purpose: Purpose) -> Size? fails Problem {
  parent = try purpose.parent
  position = positions.get(parent) else fail :unknown_parent(purpose.name, parent)
  position
}

fn measure_depths(purposes: [Purpose], parents: [Size?]) -> List<Size> fails Problem {
  upward = graph.Graph.of(parents, (edges, parent) => {
    if parent is some(above) { edges.add(above) }
  })

  parents_first = upward.reverse_toposort() catch cycle {
    fail :circular_purpose(purposes[cycle.nodes[0]].name)
  }

  var depths = List<Size>.filled(parents.size, 0)
  for purpose in parents_first {
    if parents[purpose] is some(parent) { depths[purpose] = depths[parent] + 1 }
  }

  depths
}
