// Goes through the choices of accounts to set aside, in order, and skips all that can't be needed.
// It knows nothing of facts: its caller tries each choice, and says what's in the way.

import sorted { SortedMap }

// The most accounts that may be wrong.
pub type Allowance = Int where it >= 0

// The numbers of the accounts that are set aside, in rising order.
pub type Choice = List<Size>

// Some accounts that can't all stand. If it has none, no choice gets past it.
pub type Obstacle = List<Size>

pub type Search {
  pub readonly allowance: Allowance,
  pub readonly obstacles: List<Obstacle>,
  pub readonly accepted: List<Choice>,
  // Each choice comes after its size, so that those with the fewest accounts are first.
  waiting: SortedMap<(Size, Choice), ()>,
}

pub fn Search.new(allowance: Allowance, take obstacles: List<Obstacle>) -> Search {
  var waiting = SortedMap<(Size, Choice), ()>.new()
  _ = waiting.put((0, []), ())
  Search { allowance, obstacles, accepted: [], waiting }
}

// Returns the first choice that gets past every obstacle, and doesn't contain one that was
// accepted. It stays the first until it's accepted or blocked.
pub fn Search.next(edit self) -> Choice? {
  loop {
    choice = copy (try @waiting.first()).key.1
    if not @accepted.any(way => way.all(account => choice.has(account))) {
      in_the_way = @obstacles.filter(obstacle => is_blocked(choice, obstacle))
      smallest = in_the_way.min_by(obstacle => obstacle.size) else return choice

      // A larger choice can only get past the obstacle by setting one of its accounts aside.
      if choice.size < @allowance {
        for account in smallest {
          _ = @waiting.put((choice.size + 1, (choice + [account]).sorted()), ())
        }
      }
    }

    _ = @waiting.remove((choice.size, choice))
  }
}

pub fn Search.accept(edit self, take choice: Choice) { @accepted.push(choice) }

pub fn Search.block(edit self, take obstacle: Obstacle) { @obstacles.push(obstacle) }

// Whether the choice leaves all of the obstacle's accounts standing.
pub fn is_blocked(choice: [Size], obstacle: [Size]) -> Bool {
  obstacle.all(account => not choice.has(account))
}

// Given obstacles that block every choice between them, returns the positions of some that still
// do, and have none to spare.
pub fn needed_among(obstacles: [Obstacle], allowance: Allowance) -> List<Size> {
  var needed = List.filled_by(obstacles.size, position => Size(position))
  for doubted in 0..obstacles.size {
    others = needed.filter(position => position != doubted)
    var search = Search(allowance, others.map(position => obstacles[position]))
    if search.next() is none { needed = others }
  }

  needed
}
