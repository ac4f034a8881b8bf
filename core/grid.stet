// Tightens facts about numbered things, by chaining through every third thing until nothing more
// can be ruled out. This is known as path consistency.

import bitset { BitSet }
import ./algebra { Algebra, is_square }
import ./reasons
import ./worlds { World }

pub data Fact { from: Size, relation: BitSet, to: Size }

// The relations to and from a third thing, as they stood when they were chained.
pub data Route { first: BitSet, via: Size, second: BitSet }

pub type Reason = same_thing | fact(Size) | chain(Route)

// The removal of some relations from a pair, and so of their reverses from the reversed pair.
pub data Step { from: Size, removed: BitSet, to: Size, reason: Reason }

pub type Grid {
  // cells[a][b] has the relations that are still possible from a to b.
  pub readonly cells: List<List<BitSet>>,
  pub readonly steps: List<Step> = [],
  // The facts that the steps refer to by position.
  pub readonly facts: ProofOnly<List<Fact>>,
  // Whether the last step left its pair with no relation at all.
  pub readonly is_contradictory: Bool = false,
  // The pairs that have changed since they were last chained, oldest first, so that the reasons
  // are short. `is_waiting` has the same pairs.
  waiting: Deque<(Size, Size)> = Deque(),
  is_waiting: Set<(Size, Size)> = Set(),
}
  claim is_square(@cells, @cells.size)

// Nothing that's true of this world has been ruled out.
pub spec fn Grid.keeps(self, world: World) -> Bool {
  opaque
  not @is_contradictory and every a in 0..@cells.size {
    every b in 0..@cells.size { @cells[a][b].has(world.at(a, b)) }
  }
}

// Each step follows from its reason, and the steps account for all that's gone from the cells.
pub spec fn Grid.is_explained(self, algebra: Algebra) -> Bool {
  reasons.all_follow(algebra, @cells.size, @facts, @steps)
    and agree(algebra, @cells, @steps)
    and (not @is_contradictory or reasons.end_in_nothing(algebra, @steps))
}

// The cells have just what the steps have left.
pub spec fn agree(algebra: Algebra, cells: [List<BitSet>], steps: [Step]) -> Bool {
  opaque
  every a, row in cells {
    every b, cell in row {
      every basic in 0..algebra.size {
        cell.has(basic) == reasons.is_left(algebra, steps, a, basic, b)
      }
    }
  }
}

pub spec fn are_true(facts: [Fact], chosen: [Size], world: World) -> Bool {
  every position in chosen {
    facts.get(position) is some(fact) and fact.relation.has(world.at(fact.from, fact.to))
  }
}

// Tightens the facts at the chosen positions, and stops at the first contradiction.
pub fn tighten(algebra: Algebra, thing_count: Size, facts: [Fact], chosen: [Size]) -> Grid {
  claim result.cells.size == thing_count
  claim identical(result.facts, facts) and result.is_explained(algebra)
  claim every position: Size {
    if reasons.cite(result.steps, position) { chosen.has(position) }
  }

  claim every world: World {
    if world.fits(algebra, thing_count) and are_true(facts, chosen, world) { result.keeps(world) }
  }

  anything = BitSet.new().complement(algebra.size)
  var grid = Grid {
    cells: List.filled(thing_count, List.filled(thing_count, anything)),
    facts: proof_only(facts),
  }

  prove every world: World {
    if world.fits(algebra, thing_count) { grid.keeps(world) }
  }

  for thing in 0..thing_count {
    invariant grid.is_explained(algebra)
    invariant every cited: Size {
      if reasons.cite(grid.steps, cited) { chosen.has(cited) }
    }

    grid.narrow(algebra, thing, BitSet.of([algebra.identity]), thing, :same_thing)
  }

  for position in chosen {
    invariant grid.is_explained(algebra)
    invariant every cited: Size {
      if reasons.cite(grid.steps, cited) { chosen.has(cited) }
    }

    fact = facts[position]
    grid.narrow(algebra, fact.from, fact.relation, fact.to, :fact(position))
  }

  // A pair that nothing has narrowed needn't wait, since two of those can't narrow a third.
  while not grid.is_contradictory and grid.waiting.pop_front() is some((a, b)) {
    invariant grid.is_explained(algebra)
    invariant every cited: Size {
      if reasons.cite(grid.steps, cited) { chosen.has(cited) }
    }

    // However far the chaining gets, nothing true has been lost.
    invariant every world: World {
      if world.fits(algebra, thing_count) and are_true(facts, chosen, world) { grid.keeps(world) }
    }

    grid.is_waiting.swap_remove((a, b))
    for other in 0..thing_count {
      invariant grid.is_explained(algebra)
      invariant every cited: Size {
        if reasons.cite(grid.steps, cited) { chosen.has(cited) }
      }

      grid.chain_through(algebra, a, b, other)
      grid.chain_through(algebra, b, a, other)
    }
  }

  grid
}

// Returns some of the steps, which still follow from their reasons without the others.
pub fn Grid.steps_at(self, positions: [Size]) -> List<Step> {
  proved require reasons.stands_alone(@steps, positions)

  claim reasons.are_picked(@steps, positions, result)
  claim every algebra: Algebra {
    if @is_explained(algebra) { reasons.all_follow(algebra, @cells.size, @facts, result) }
  }

  picked = positions.map(position => @steps[position])
  prove every algebra: Algebra {
    if @is_explained(algebra) { reasons.all_follow(algebra, @cells.size, @facts, picked) }
  } by {
    reasons.picked_follow(algebra, @cells.size, @facts, @steps, positions, picked)
  }

  picked
}

// Returns the positions of the steps that are about two different things.
pub fn Grid.between_different_things(self) -> List<Size> {
  claim reasons.is_selection(@steps, result)
  claim every position, step in @steps { result.has(position) == (step.from != step.to) }
  claim every algebra: Algebra {
    if @is_explained(algebra) { reasons.stands_alone(@steps, result) }
  }

  var positions = List<Size>()
  for position, step in @steps {
    invariant reasons.is_selection(@steps[..position], positions)

    if step.from != step.to { positions.push(position) }
  }

  positions
}

fn Grid.chain_through(edit self, algebra: Algebra, from: Size, via: Size, to: Size) {
  proved require @is_explained(algebra)

  claim @cells.size == old @cells.size and @is_explained(algebra)
  claim every cited: Size {
    reasons.cite(@steps, cited) == reasons.cite(old @steps, cited)
  }

  claim every world: World {
    if world.fits(algebra, @cells.size) and (old self).keeps(world) { @keeps(world) }
  }

  // Going by way of a thing itself would be chaining with the identity, which changes nothing.
  if via == from or via == to { return }

  allowed = algebra.chain(@cells[from][via], @cells[via][to])
  prove every world: World {
    if world.fits(algebra, @cells.size) and @keeps(world) { allowed.has(world.at(from, to)) }
  }

  // Most chains rule out nothing, and this saves copying their routes.
  if allowed.has_all(@cells[from][to]) { return }
  route = Route { first: @cells[from][via], via, second: @cells[via][to] }
  @narrow(algebra, from, allowed, to, :chain(route))
}

// Rules out whatever isn't allowed. Every change to a cell is made here, so each has its step.
fn Grid.narrow(
  edit self,
  algebra: Algebra,
  from: Size,
  allowed: BitSet,
  to: Size,
  take reason: Reason,
) {
  require from < @cells.size, to < @cells.size
  proved require @is_explained(algebra)
  proved require reasons.is_true(algebra, @cells.size, @facts, @steps, from, to, reason)
  proved require every basic in 0..algebra.size {
    allowed.has(basic) == reasons.allows(algebra, @facts, reason, basic)
  }

  claim @cells.size == old @cells.size and @is_explained(algebra)
  claim every cited: Size {
    reasons.cite(@steps, cited)
      == (reasons.cite(old @steps, cited)
        or (@steps.size > old @steps.size and old reason is :fact(position) and position == cited))
  }

  claim every world: World {
    if world.fits(algebra, @cells.size)
        and (old self).keeps(world)
        and allowed.has(world.at(from, to)) {
      @keeps(world)
    }
  }

  if @is_contradictory or allowed.has_all(@cells[from][to]) { return }
  var kept = copy @cells[from][to], removed = copy @cells[from][to]
  kept.retain_all(allowed)
  removed.remove_all(allowed)
  spec step = Step { from, removed, to, reason }
  prove reasons.follows(algebra, @cells.size, @facts, @steps, step)
  proof reasons.one_more_follows(algebra, @cells.size, @facts, @steps, step)
  proof reasons.left_after(algebra, @steps, step)
  prove if from != to {
    every basic, reverse in algebra.reverses {
      @cells[to][from].has(basic) == @cells[from][to].has(reverse)
    }
  } by {
    reasons.left_both_ways(algebra, @steps, to, from)
  }

  @is_contradictory = kept.first_from(0) is none
  @cells[to][from] = algebra.reverse(kept)
  @cells[from][to] = kept
  @steps.push(Step { from, removed, to, reason })

  if from != to and @is_waiting.add(pair(from, to)) { @waiting.push_back(pair(from, to)) }
}

// The same for two things in either order.
pub fn pair(a: Size, b: Size) -> (Size, Size) { (min(a, b), max(a, b)) }
