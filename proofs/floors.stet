// Why passing over a block never misses an expense.

part of floors

spec fn are_floors(floors: [Size?], expenses: [Size], heights: Heights) -> Bool {
  floors.size == expenses.size / block_size + 1 and every at in 0..expenses.size {
    not heights.is_under(:expense(expenses[at]), floors[at / block_size])
  }
}

// No expense is below its block's floor.
pub spec fn Floors.hold(self, eligibility: Eligibility, heights: Heights) -> Bool {
  opaque

  @by_purpose.size == eligibility.by_purpose.size and every p in 0..@by_purpose.size {
    are_floors(@by_purpose[p], eligibility.by_purpose[p], heights)
  }
}

pub proof fn rising_keeps_floors(
  floors: Floors,
  eligibility: Eligibility,
  before: Heights,
  after: Heights,
) {
  require floors.hold(eligibility, before)
  require every node: Node {
    after.level(node) < 0 or 0 <= before.level(node) <= after.level(node)
  }

  claim floors.hold(eligibility, after)
}
