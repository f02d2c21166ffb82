fn part(name: Str, parent: Str) -> Purpose { Purpose { name, parent: some(parent) } }

test "a purpose is within itself and all that's above it, however they're listed" {
  tree = PurposeTree([
    part("slates", "roof"),
    Purpose { name: "building" },
    part("roof", "building"),
    Purpose { name: "youth" },
  ])

  expect tree.find("roof") == 2 and tree.find("Roof") is none
  expect tree.depths == [2, 0, 1, 0]

  inner = each(0..4)
  outer = each(0..4)
  expect tree.is_within(inner, outer)
    == (inner == outer or (inner, outer) is (0, 2) | (0, 1) | (2, 1))
}

test "purposes that don't form a tree are refused" {
  expect PurposeTree([Purpose { name: "roof" }, part("roof", "roof")]) fails :duplicate_purpose(
    "roof"
  )
  expect PurposeTree([part("roof", "house")]) fails :unknown_parent("roof", "house")
  expect PurposeTree([part("roof", "roof")]) fails :circular_purpose("roof")

  // "slates" only leads into the circle, so it isn't the one to correct.
  expect PurposeTree([
    part("slates", "roof"),
    part("roof", "attic"),
    part("attic", "roof"),
  ]) fails :circular_purpose("roof")
}

test "however four purposes are linked, they get their depths or one on a circle is named" {
  links = [each(-1..4), each(-1..4), each(-1..4), each(-1..4)]
  purposes = List.filled_by(4, at => {
    if links[at] < 0 { Purpose { name: "{at}" } } else { part("{at}", "{links[at]}") }
  })

  // What's passed on the way up from each purpose, in at most four steps.
  above = List.filled_by(4, start => {
    var passed = List<Int>(), at = links[start]
    while at >= 0 and passed.size < 4 {
      passed.push(at)
      at = links[at]
    }

    passed
  })

  tree = PurposeTree(purposes) catch problem {
    expect [0, 1, 2, 3].any(at => above[at].has(at) and problem == :circular_purpose("{at}"))
    return
  }

  expect tree.depths == above.map(passed => passed.size) and tree.depths.all(depth => depth < 4)
}
