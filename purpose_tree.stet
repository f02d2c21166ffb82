// The tree of purposes. Each is known by its position in the caller's list.

import ./input_rules
import ./records { Problem, Purpose }
import ./rules

part proofs/purpose_tree

pub type PurposeTree {
  pub readonly purposes: [Purpose],
  positions: Map<Text, Size>,
  pub readonly parents: List<Size?>,
  // How many purposes are above each one.
  pub readonly depths: List<Size>,
}
  claim is_index_of(@positions, @purposes)
  claim are_parents(@purposes, @parents)
  claim are_depths(@parents, @depths)

// Whether there's a purpose with this name at this position.
pub spec fn is_at(purposes: [Purpose], name: Str, at: Int) -> Bool {
  0 <= at < purposes.size and purposes[at].name == name
}

spec fn is_index_of(positions: Map<Text, Size>, purposes: [Purpose]) -> Bool {
  (every name, at in positions { is_at(purposes, name, at) })
    and (every at in 0..purposes.size {
      positions.get(purposes[at].name) is some(found) and found == at
    })
}

spec fn is_parent(purposes: [Purpose], purpose: Purpose, parent: Size?) -> Bool {
  name = purpose.parent else return parent is none
  parent is some(at) and is_at(purposes, name, at)
}

spec fn are_parents(purposes: [Purpose], parents: [Size?]) -> Bool {
  parents.size == purposes.size
    and every at in 0..purposes.size { is_parent(purposes, purposes[at], parents[at]) }
}

spec fn is_depth(parents: [Size?], depths: [Size], at: Int) -> Bool {
  require 0 <= at < parents.size, depths.size == parents.size

  parent = parents[at] else return depths[at] == 0
  parent < depths.size and depths[at] == depths[parent] + 1
}

spec fn are_depths(parents: [Size?], depths: [Size]) -> Bool {
  depths.size == parents.size
    and every at in 0..parents.size { is_depth(parents, depths, at) and depths[at] < parents.size }
}

// The purposes may be listed in any order.
pub fn PurposeTree.new(purposes: [Purpose]) -> PurposeTree fails Problem {
  claim if succeeds { result.purposes == purposes }
  claim succeeds == input_rules.form_a_tree(purposes)
  claim if fails problem { input_rules.purposes_have(purposes, problem) }

  positions = positions_by_name(purposes)
  var parents = List<Size?>()
  for at, purpose in purposes {
    invariant parents.size == at
      and every i in 0..at { is_parent(purposes, purposes[i], parents[i]) }

    parents.push(find_parent(positions, purpose))
  }

  depths = measure_depths(parents) catch circle {
    proof circle_is_real(purposes, positions, parents, circle.members)
    fail :circular_purpose(purposes[circle.members[0]].name)
  }

  proof has_no_circle(purposes, positions, parents, depths)
  PurposeTree { purposes, positions, parents, depths }
}

pub fn PurposeTree.find(self, name: Str) -> Size? {
  claim (result is not none) == input_rules.is_listed(@purposes, name)
  claim if result is some(at) { is_at(@purposes, name, at) }

  @positions.get(name)
}

// The same as `rules.is_part_of`, but by position, and with no count of the steps.
pub spec fn PurposeTree.is_under(self, inner: Int, outer: Int) -> Bool {
  require 0 <= inner < @purposes.size
  claim if result {
    0 <= outer < @purposes.size and @depths[outer] <= @depths[inner]
  }

  decreases @depths[inner]

  inner == outer or (@parents[inner] is some(parent) and @is_under(parent, outer))
}

// Returns whether `inner` is `outer` or a part of it, at any depth.
pub fn PurposeTree.is_within(self, inner: Size, outer: Size) -> Bool {
  require inner < @purposes.size, outer < @purposes.size
  claim result
    == rules.is_part_of(@purposes, @purposes[inner].name, @purposes[outer].name, @purposes.size)

  var at = inner
  for steps in 0..@purposes.size {
    invariant rules.is_part_of(
      @purposes,
      @purposes[at].name,
      @purposes[outer].name,
      @purposes.size - steps,
    ) == rules.is_part_of(@purposes, @purposes[inner].name, @purposes[outer].name, @purposes.size)

    if at == outer { return true }
    at = @parents[at] else return false
  }

  at == outer
}

fn positions_by_name(purposes: [Purpose]) -> Map<Text, Size> fails Problem {
  claim if succeeds { is_index_of(result, purposes) }
  claim if fails problem {
    problem is :duplicate_purpose(_) and input_rules.purposes_have(purposes, problem)
  }

  var positions = Map<Text, Size>()
  for at, purpose in purposes {
    if positions.has(purpose.name) { fail :duplicate_purpose(purpose.name) }
    positions[purpose.name] = at
  }

  positions
}

fn find_parent(positions: Map<Text, Size>, purpose: Purpose) -> Size? fails Problem {
  parent = try purpose.parent
  position = positions.get(parent) else fail :unknown_parent(purpose.name, parent)
  position
}

// Each member's parent is the next, and the last one's is the first.
data Circle { members: List<Size> }

// Climbs from each purpose to one that's been seen, and fills in the depths on the way back down.
// std's graph could do this, but doesn't claim that a cycle which it reports is real.
fn measure_depths(parents: [Size?]) -> List<Size> fails Circle {
  proved require are_in_range(parents)
  claim if succeeds { are_depths(parents, result) }
  claim if fails circle { is_circle(parents, circle.members) }

  var depths = List<Size>.filled(parents.size, 0), seen = List.filled(parents.size, false)
  for start in 0..parents.size {
    invariant every at in 0..parents.size {
      if seen[at] { is_measured(parents, depths, seen, at) } else { depths[at] == 0 }
    }

    spec measured = seen
    trail = climb(parents, edit seen, start)
    for step, at in reverse trail {
      invariant every other in 0..parents.size {
        if measured[other] { is_measured(parents, depths, measured, other) }
      }

      invariant every other in 0..parents.size {
        if not seen[other] { depths[other] == 0 }
      }

      invariant every i in 0..step { depths[trail[i]] == 0 }
      invariant every i in step..trail.size {
        is_depth(parents, depths, trail[i])
          and depths[trail[i]] < measured.count_of(true) + trail.size - i
      }

      if parents[at] is some(parent) { depths[at] = depths[parent] + 1 }
    }
  }

  depths
}

// Goes up from `start` to the top, or to a purpose that was seen on an earlier climb. Marks and
// returns the new ones.
fn climb(parents: [Size?], edit seen: List<Bool>, start: Size) -> List<Size> fails Circle {
  proved require are_in_range(parents)
  proved require start < parents.size, seen.size == parents.size
  claim seen.size == parents.size
  claim if succeeds { seen[start] and is_trail(parents, old seen, seen, result) }
  claim if succeeds and result.size > 0 and parents[result[result.size - 1]] is some(above) {
    (old seen)[above]
  }

  claim if fails circle { is_circle(parents, circle.members) }

  var trail = List<Size>(), next: Size? = start
  while next is some(at) and not seen[at] {
    invariant is_trail(parents, old seen, seen, trail)
    invariant if trail.size == 0 {
      next == start
    } else {
      seen[start] and next == parents[trail[trail.size - 1]]
    }

    decreases parents.size - trail.size

    seen[at] = true
    trail.push(at)
    next = parents[at]
  }

  if next is some(at) and trail.find(at) is some(first) { fail Circle { members: trail[first..] } }
  trail
}
