// Why heights can't rise forever.

part of heights

spec fn Heights.index(self, node: Node) -> Int {
  match node {
    :gift(at) => at
    :expense(at) => @gift_count + at
  }
}

spec fn height_of(standing: Standing) -> Int {
  if standing is :height(height) { height } else { -1 }
}

spec fn count_at(standings: [Standing], height: Int) -> Int {
  standings.count(standing => height_of(standing) == height)
}

spec fn count_below(standings: [Standing], height: Int) -> Int {
  standings.count(standing => height_of(standing) < height)
}

spec fn headroom_of(standing: Standing, node_count: Int) -> Int {
  if standing is :height(height) { max(node_count + 2 - height, 0) } else { 0 }
}

proof fn count_one_higher(standings: [Standing], height: Int) {
  claim count_below(standings, height + 1)
    == count_below(standings, height) + count_at(standings, height)
}

proof fn each_height_has_a_node(heights: Heights, height: Int) {
  require 1 <= height < heights.counts.size
  claim count_below(heights.standings, height) >= height - 1
  decreases height

  if height > 1 {
    each_height_has_a_node(heights, height - 1)
    count_one_higher(heights.standings, height - 1)
  }
}

proof fn heights_are_few(heights: Heights) {
  claim heights.counts.size <= heights.standings.size + 2

  if heights.counts.size > 1 { each_height_has_a_node(heights, heights.counts.size - 1) }
}
