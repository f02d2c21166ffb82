// Why purposes have depths just when none of them is a part of itself.

part of purpose_tree

spec fn are_in_range(parents: [Size?]) -> Bool {
  every at in 0..parents.size {
    if parents[at] is some(parent) { parent < parents.size }
  }
}

// Each is a purpose, and is followed by its parent.
spec fn is_chain(parents: [Size?], chain: [Size]) -> Bool {
  (every at in chain { at < parents.size })
    and every i in 1..chain.size { parents[chain[i - 1]] == chain[i] }
}

spec fn is_circle(parents: [Size?], members: [Size]) -> Bool {
  0 < members.size <= parents.size
    and is_chain(parents, members)
    and parents[members[members.size - 1]] == members[0]
}

// The trail has just the purposes that a climb has marked, once each.
spec fn is_trail(parents: [Size?], before: [Bool], seen: [Bool], trail: [Size]) -> Bool {
  before.size == parents.size
    and seen.size == parents.size
    and is_chain(parents, trail)
    and (every j in 0..trail.size {
      every i in 0..j { trail[i] != trail[j] }
    })
    and (every at in trail { seen[at] and not before[at] })
    and (every at in 0..parents.size { seen[at] == before[at] or trail.has(at) })
    and seen.count_of(true) == before.count_of(true) + trail.size
}

spec fn is_measured(parents: [Size?], depths: [Size], seen: [Bool], at: Int) -> Bool {
  0 <= at < parents.size
    and depths.size == parents.size
    and seen.size == parents.size
    and is_depth(parents, depths, at)
    and depths[at] < seen.count_of(true)
    and if parents[at] is some(parent) { seen[parent] } else { true }
}

proof fn follows_chain(
  purposes: [Purpose],
  positions: Map<Text, Size>,
  parents: [Size?],
  chain: [Size],
  from: Int,
  steps: Int,
) {
  require is_index_of(positions, purposes),
    are_parents(purposes, parents),
    is_circle(parents, chain)
  require 0 <= from < chain.size, steps >= chain.size - from
  claim parents[chain[from]] is some(parent)
    and rules.is_part_of(purposes, purposes[parent].name, purposes[chain[0]].name, steps)
  decreases chain.size - from

  if from + 1 < chain.size {
    follows_chain(purposes, positions, parents, chain, from + 1, steps - 1)
  }
}

proof fn circle_is_real(
  purposes: [Purpose],
  positions: Map<Text, Size>,
  parents: [Size?],
  members: [Size],
) {
  require is_index_of(positions, purposes),
    are_parents(purposes, parents),
    is_circle(parents, members)
  claim input_rules.is_circular(purposes, purposes[members[0]])

  follows_chain(purposes, positions, parents, members, 0, purposes.size)
}

proof fn is_no_deeper(
  purposes: [Purpose],
  positions: Map<Text, Size>,
  parents: [Size?],
  depths: [Size],
  inner: Int,
  outer: Int,
  steps: Int,
) {
  require is_index_of(positions, purposes),
    are_parents(purposes, parents),
    are_depths(parents, depths)
  require 0 <= inner < purposes.size, 0 <= outer < purposes.size
  claim if rules.is_part_of(purposes, purposes[inner].name, purposes[outer].name, steps) {
    depths[outer] <= depths[inner]
  }

  decreases max(steps, 0)

  if steps > 0 and parents[inner] is some(parent) {
    is_no_deeper(purposes, positions, parents, depths, parent, outer, steps - 1)
  }
}

proof fn has_no_circle(
  purposes: [Purpose],
  positions: Map<Text, Size>,
  parents: [Size?],
  depths: [Size],
) {
  require is_index_of(positions, purposes),
    are_parents(purposes, parents),
    are_depths(parents, depths)
  claim every at in 0..purposes.size { not input_rules.is_circular(purposes, purposes[at]) } by {
    if parents[at] is some(parent) {
      is_no_deeper(purposes, positions, parents, depths, parent, at, purposes.size)
    }
  }
}

pub proof fn under_is_part_of(tree: PurposeTree, inner: Int, outer: Int, steps: Int) {
  require 0 <= inner < tree.purposes.size,
    0 <= outer < tree.purposes.size,
    steps >= tree.depths[inner]
  claim tree.is_under(inner, outer)
    == rules.is_part_of(tree.purposes, tree.purposes[inner].name, tree.purposes[outer].name, steps)
  decreases tree.depths[inner]

  if tree.parents[inner] is some(parent) { under_is_part_of(tree, parent, outer, steps - 1) }
}
