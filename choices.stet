// Goes through the choices of accounts to set aside, in order, and skips all that can't be needed.
// It knows nothing of facts: its caller tries each choice, and says what's in the way.

part proofs/choices

import sorted { SortedMap }
import ./counting { numbers_below }

// The most accounts that may be wrong.
pub type Allowance = Int where it >= 0

// The numbers of the accounts that are set aside, in rising order.
pub type Choice = List<Size>

// A choice only gets past an obstacle by setting aside the whole of one of its groups of accounts.
// If it has no groups, no choice does.
pub type Obstacle = List<List<Size>>

// Each choice comes after its size, so that those with the fewest accounts are first.
type Queue = SortedMap<(Size, Choice), ()>

pub type Search {
  pub readonly allowance: Allowance,
  pub readonly obstacles: List<Obstacle>,
  pub readonly accepted: List<Choice>,
  waiting: Queue,
}
  claim is_in_order(@waiting, @allowance)

  // No choice is lost.
  claim every choice: Choice {
    choice.size > @allowance or @has_settled(choice) or has_part_of(@waiting, choice)
  }

pub fn Search.new(allowance: Allowance, take obstacles: List<Obstacle>) -> Search {
  var waiting = Queue.new()
  add(edit waiting, [])
  Search { allowance, obstacles, accepted: [], waiting }
}

// Returns the first choice that gets past every obstacle, and doesn't contain one that was
// accepted. It stays the first until it's accepted or blocked.
pub fn Search.next(edit self) -> Choice? {
  claim @allowance == old @allowance and @obstacles == old @obstacles and @accepted == old @accepted
  claim if result is some(first) {
    first.size <= @allowance and first.all_distinct(one => one) and not @has_settled(first)
  }

  // Every choice with fewer accounts is settled, and all are if there's none to return.
  claim every choice: Choice {
    if choice.size <= @allowance and not @has_settled(choice) {
      result is some(first) and first.size <= choice.size
    }
  }

  loop {
    first = copy (try @waiting.first()).key.1
    if @accepted.any(way => has_all(first, way)) {
      drop(edit @waiting, first)
      continue
    }

    smallest = smallest_in_the_way(@obstacles, first) else {
      prove every choice: Choice {
        if has_part_of(@waiting, choice) { first.size <= choice.size }
      } by {
        first_is_smallest(@waiting, @allowance, choice)
      }

      return first
    }

    extend(edit @waiting, first, @obstacles[smallest], @allowance)
  }
}

pub fn Search.accept(edit self, take choice: Choice) { @accepted.push(choice) }

pub fn Search.block(edit self, take obstacle: Obstacle) { @obstacles.push(obstacle) }

// Given obstacles that block every choice between them, returns the positions of some that still
// do, and have none to spare.
pub fn obstacles_needed(obstacles: [Obstacle], allowance: Allowance) -> List<Size> {
  claim every position in result { position < obstacles.size }
  claim if block_all(obstacles, allowance) {
    block_all(result.map(position => obstacles[position]), allowance)
  }

  var needed = numbers_below(obstacles.size)
  for doubted in 0..obstacles.size {
    others = needed.filter(position => position != doubted)
    var search = Search(allowance, others.map(position => obstacles[position]))
    if search.next() is none { needed = others }
  }

  needed
}

pub fn has_all(choice: [Size], group: [Size]) -> Bool {
  claim result == contains(choice, group)

  group.all(account => choice.has(account))
}

// Returns the choice that sets aside a group of accounts as well.
pub fn joined(choice: [Size], group: [Size]) -> Choice {
  claim every account: Size {
    result.has(account) == (choice.has(account) or group.has(account))
  }

  claim result.all_distinct(one => one)

  in_order(choice + group)
}

// Sorts the accounts and drops repeats, so that the same accounts always make the same list.
pub fn in_order(take accounts: List<Size>) -> Choice {
  claim every account: Size { result.has(account) == (old accounts).has(account) }
  claim result.all_distinct(one => one)

  accounts.sort()
  accounts.dedup()
  accounts
}

// Returns the position of the obstacle with the fewest groups, of those that block the choice.
fn smallest_in_the_way(obstacles: [Obstacle], choice: [Size]) -> Size? {
  claim (result is none) == not blocks(obstacles, choice)
  claim if result is some(at) {
    at < obstacles.size and every group in obstacles[at] { not contains(choice, group) }
  }

  var smallest: Size? = none
  for at, obstacle in obstacles {
    if smallest is some(other) and obstacles[other].size <= obstacle.size { continue }
    if not obstacle.any(group => has_all(choice, group)) { smallest = at }
  }

  smallest
}

// Replaces a choice that's blocked. A larger one can only get past the obstacle by setting one of
// its groups aside.
fn extend(edit waiting: Queue, blocked: [Size], obstacle: Obstacle, allowance: Allowance) {
  proved require is_in_order(waiting, allowance), blocked.all_distinct(one => one)
  proved require every group in obstacle { not contains(blocked, group) }

  claim is_in_order(waiting, allowance)
  claim every choice: Choice {
    if choice.size <= allowance
        and has_part_of(old waiting, choice)
        and (any group in obstacle { contains(choice, group) }) {
      has_part_of(waiting, choice)
    }
  }

  drop(edit waiting, blocked)
  prove every group in obstacle {
    every account in group {
      every choice: Choice {
        if contains(choice, blocked) and choice.has(account) and not blocked.has(account) {
          blocked.size < choice.size
        }
      }
    }
  } by {
    pigeonhole(blocked + [account], one => one, choice)
  }

  if blocked.size >= allowance { return }
  for at, group in obstacle {
    invariant every choice: Choice {
      if has_part_of(old waiting, choice) and not contains(choice, blocked) {
        has_part_of(waiting, choice)
      }
    }

    invariant every choice: Choice {
      if choice.size <= allowance
          and contains(choice, blocked)
          and (any done in obstacle[..at] { contains(choice, done) }) {
        has_part_of(waiting, choice)
      }
    }

    larger = joined(blocked, group)
    prove every choice: Choice {
      if contains(choice, larger) { larger.size <= choice.size }
    } by {
      pigeonhole(larger, one => one, choice)
    }

    if larger.size <= allowance { add(edit waiting, larger) }
  }
}

fn add(edit waiting: Queue, added: [Size]) {
  proved require waiting.is_valid()

  claim waiting.is_valid()
  claim every key: (Size, Choice) {
    waiting.has(key) == ((old waiting).has(key) or (key.0 == added.size and key.1 == added))
  }

  claim every choice: Choice {
    if has_part_of(old waiting, choice) or contains(choice, added) { has_part_of(waiting, choice) }
  }

  _ = waiting.put((added.size, added), ())
}

fn drop(edit waiting: Queue, dropped: [Size]) {
  proved require waiting.is_valid()

  claim waiting.is_valid()
  claim every key: (Size, Choice) {
    if waiting.has(key) { (old waiting).has(key) }
  }

  claim every choice: Choice {
    if has_part_of(old waiting, choice) and not contains(choice, dropped) {
      has_part_of(waiting, choice)
    }
  }

  _ = waiting.remove((dropped.size, copy dropped))
}
