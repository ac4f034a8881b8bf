// What the claims about choices mean by one that's blocked or settled. Nothing here is built.

part of choices

pub spec fn contains(choice: [Size], part: [Size]) -> Bool {
  every account in part { choice.has(account) }
}

// For some obstacle, the choice leaves an account of each group standing.
pub spec fn blocks(obstacles: [Obstacle], choice: [Size]) -> Bool {
  any obstacle in obstacles {
    every group in obstacle { not contains(choice, group) }
  }
}

pub spec fn block_all(obstacles: [Obstacle], allowance: Int) -> Bool {
  every choice: Choice {
    if choice.size <= allowance { blocks(obstacles, choice) }
  }
}

// The choice is blocked, or would be no better than one that was accepted.
pub spec fn Search.has_settled(self, choice: [Size]) -> Bool {
  blocks(@obstacles, choice) or any way in @accepted { contains(choice, way) }
}

spec fn is_in_order(waiting: Queue, allowance: Int) -> Bool {
  waiting.is_valid() and every key: (Size, Choice) {
    if waiting.has(key) {
      key.0 == key.1.size <= allowance and key.1.all_distinct(one => one)
    }
  }
}

spec fn has_part_of(waiting: Queue, choice: [Size]) -> Bool {
  any key: (Size, Choice) { waiting.has(key) and contains(choice, key.1) }
}

proof fn first_is_smallest(waiting: Queue, allowance: Int, choice: Choice) {
  require is_in_order(waiting, allowance), has_part_of(waiting, choice)

  claim waiting.first() is some(first) and first.key.0 <= choice.size

  prove every key: (Size, Choice) {
    if waiting.has(key) and contains(choice, key.1) { key.0 <= choice.size }
  } by {
    pigeonhole(key.1, one => one, choice)
  }
}
