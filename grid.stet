// Tightens facts about numbered things, by chaining through every third thing until nothing more
// can be ruled out. This is known as path consistency.

part marks
part proofs/grid/settling, proofs/grid/closure

import bitset { BitSet }
import ./algebra { Algebra, is_square }
import ./laws
import ./proofs/grid/reasons
import ./worlds { World }

pub data Fact { from: Size, relation: BitSet, to: Size }

// Returns the fact that this one is false.
pub fn Fact.opposite(self, algebra: Algebra) -> Fact {
  Fact { ..self, relation: @relation.complement(algebra.size) }
}

// The relations to and from a third thing, as they stood when they were chained.
pub data Route { first: BitSet, via: Size, second: BitSet }

pub type Reason = same_thing | fact(Size) | chain(Route)

// The removal of some relations from a pair, and so of their reverses from the reversed pair.
pub data Step { from: Size, removed: BitSet, to: Size, reason: Reason }

pub type Grid {
  // cells[a][b] has the relations that are still possible from a to b.
  pub readonly cells: List<List<BitSet>>,
  pub readonly steps: List<Step> = [],
  // The facts that the steps refer to by position. Only proofs read them, and a running program
  // just counts them, to know the position of the next.
  pub readonly facts: ProofOnly<List<Fact>>,
  pub readonly fact_count: Size,
  // Whether the last step left its pair with no relation at all.
  pub readonly is_contradictory: Bool = false,
  // The pairs that have changed since they were last chained, oldest first, so that the reasons
  // are short. `is_waiting` has the same pairs.
  waiting: Deque<(Size, Size)> = Deque(),
  is_waiting: Set<(Size, Size)> = Set(),
}
  claim is_square(@cells, @cells.size) and @fact_count == @facts.size

// Nothing that's true of this world has been ruled out.
pub spec fn Grid.keeps(self, world: World) -> Bool {
  opaque
  not @is_contradictory and every a in 0..@cells.size {
    every b in 0..@cells.size { @cells[a][b].has(world.at(a, b)) }
  }
}

// Each step follows from its reason, and the steps account for all that's gone from the cells.
pub spec fn Grid.is_explained(self, algebra: Algebra) -> Bool {
  reasons.all_follow(algebra, @cells.size, @facts, @steps)
    and agree(algebra, @cells, @steps)
    and (not @is_contradictory or reasons.end_in_nothing(algebra, @steps))
}

// The cells have just what the steps have left.
pub spec fn agree(algebra: Algebra, cells: [List<BitSet>], steps: [Step]) -> Bool {
  opaque
  every a, row in cells {
    every b, cell in row {
      every basic in 0..algebra.size {
        cell.has(basic) == reasons.is_left(algebra, steps, a, basic, b)
      }
    }
  }
}

pub spec fn Fact.is_true_of(self, world: World) -> Bool { @relation.has(world.at(@from, @to)) }

pub spec fn are_true(facts: [Fact], chosen: [Size], world: World) -> Bool {
  every position in chosen {
    facts.get(position) is some(fact) and fact.relation.has(world.at(fact.from, fact.to))
  }
}

// Tightens the facts at the chosen positions, and stops at the first contradiction.
internal fn tighten(algebra: Algebra, thing_count: Size, facts: [Fact], chosen: [Size]) -> Grid {
  proved require laws.is_lawful(algebra)

  claim result.cells.size == thing_count
  claim result.is_ready_for(algebra, facts)
  claim every position: Size {
    if reasons.cite(result.steps, position) { chosen.has(position) }
  }

  claim every world: World {
    if world.fits(algebra, thing_count) and are_true(facts, chosen, world) { result.keeps(world) }
  }

  claim if not result.is_contradictory {
    result.is_finished(algebra) and every position in chosen { result.obeys(algebra, position) }
  }

  Grid.new(algebra, thing_count, facts).along_with(algebra, facts, chosen)
}

// Returns the grid with more of its facts added, and tightened again.
internal fn Grid.along_with(take self, algebra: Algebra, facts: [Fact], chosen: [Size]) -> Grid {
  proved require laws.is_lawful(algebra), @is_ready_for(algebra, facts)

  claim result.cells.size == (old self).cells.size and result.is_ready_for(algebra, facts)
  claim every position: Size {
    if reasons.cite(result.steps, position) {
      reasons.cite((old self).steps, position) or chosen.has(position)
    }
  }

  claim every world: World {
    if world.fits(algebra, result.cells.size)
        and (old self).keeps(world)
        and are_true(facts, chosen, world) {
      result.keeps(world)
    }
  }

  claim if not result.is_contradictory {
    result.is_finished(algebra) and every position in chosen { result.obeys(algebra, position) }
  }

  for at, position in chosen {
    // A fact only adds a pair to those that are waiting, so earlier chaining needn't be redone.
    invariant @is_ready_for(algebra, facts)
    invariant @is_contradictory or every done in chosen[..at] { @obeys(algebra, done) }

    fact = facts[position]
    @narrow(algebra, fact.from, fact.relation, fact.to, :fact(position))
  }

  @chain_all_waiting(algebra)
  self
}

// Adds a new fact, whose position is after all the others, and tightens again.
internal fn Grid.suppose(edit self, algebra: Algebra, fact: Fact) {
  proved require laws.is_lawful(algebra), @is_ready_for(algebra, @facts)

  claim @is_ready_for(algebra, old @facts + [fact]) and @leaves_no_more(algebra, old self)
  claim @continues(old self) and (@is_contradictory or @is_finished(algebra))
  claim every cited: Size {
    if reasons.cite(@steps, cited) { reasons.cite(old @steps, cited) or cited == old @fact_count }
  }

  position = @fact_count
  @facts = proof_only(@facts + [fact])
  @fact_count += 1
  prove @is_all_settled(algebra) and @is_in_order(algebra)
  @narrow(algebra, fact.from, fact.relation, fact.to, :fact(position))
  @chain_all_waiting(algebra)
}

// Returns a grid that knows only that each thing is itself.
fn Grid.new(algebra: Algebra, thing_count: Size, facts: [Fact]) -> Grid {
  proved require laws.is_lawful(algebra)

  claim result.cells.size == thing_count and result.is_ready_for(algebra, facts)
  claim every position: Size { not reasons.cite(result.steps, position) }
  claim every world: World {
    if world.fits(algebra, thing_count) { result.keeps(world) }
  }

  anything = BitSet.new().complement(algebra.size)
  var grid = Grid {
    cells: List.filled(thing_count, List.filled(thing_count, anything)),
    facts: proof_only(facts),
    fact_count: facts.size,
  }

  prove every world: World {
    if world.fits(algebra, thing_count) { grid.keeps(world) }
  }

  // A pair that nothing has narrowed needn't wait, since two of those can't narrow a third.
  proof anything_is_tight(algebra, anything)

  for thing in 0..thing_count {
    invariant grid.is_in_order(algebra) and grid.is_all_settled(algebra)
    invariant every cited: Size { not reasons.cite(grid.steps, cited) }
    invariant grid.is_contradictory
      or every done in 0..thing { is_only(algebra, grid.cells[done][done], algebra.identity) }

    grid.narrow(algebra, thing, BitSet.of([algebra.identity]), thing, :same_thing)
  }

  grid
}

fn Grid.chain_all_waiting(edit self, algebra: Algebra) {
  proved require laws.is_lawful(algebra), @is_in_order(algebra), @is_all_settled(algebra)

  claim @is_in_order(algebra) and @is_chained_from(algebra, old self)
  claim @is_all_settled(algebra) and (@is_contradictory or @is_all_tight(algebra))

  while not @is_contradictory and not @waiting.is_empty() {
    decreases @work_left(algebra)

    // However far the chaining gets, nothing true has been lost.
    invariant @is_in_order(algebra) and @is_chained_from(algebra, old self)

    // Any three things that could still narrow each other have a pair that's waiting.
    invariant @is_all_settled(algebra)

    @chain_next(algebra)
  }

  proof settled_is_tight(algebra, self)
}

// Chains the pair that has waited longest with every other thing.
fn Grid.chain_next(edit self, algebra: Algebra) {
  require not @waiting.is_empty()
  proved require laws.is_lawful(algebra), @is_in_order(algebra), @is_all_settled(algebra)

  claim @is_in_order(algebra) and @is_chained_from(algebra, old self)
  claim @is_all_settled(algebra)
  claim @work_left(algebra) < (old self).work_left(algebra)

  (a, b) = @waiting.pop_front() else panic("a pair is waiting")
  @is_waiting.swap_remove((a, b))
  spec start = self
  prove @is_in_order(algebra) and @is_chained_from(algebra, old self)
  prove every x: Size {
    every y: Size {
      every z: Size {
        pair(x, y) == (a, b) or pair(y, z) == (a, b) or @is_settled(algebra, x, y, z)
      }
    }
  }

  for other in 0..@cells.size {
    invariant @stays_settled(algebra, start) and @work_left(algebra) <= start.work_left(algebra)
    invariant every done in 0..other {
      @is_settled(algebra, a, b, done) and @is_settled(algebra, b, a, done)
    }

    @chain_through(algebra, a, b, other)
    @chain_through(algebra, b, a, other)
  }

  // The routes that end with this pair are the reverses of those that began with it.
  prove every other in 0..@cells.size {
    @is_settled(algebra, other, a, b) and @is_settled(algebra, other, b, a)
  } by {
    settled_both_ways(algebra, self, a, b, other)

    // The same goes for the pair the other way round.
    settled_both_ways(algebra, self, b, a, other)
  }
}

// Returns some of the steps. They have to include all that they rely on, so that they still follow
// from their reasons without the others.
internal fn Grid.steps_at(self, positions: [Size]) -> List<Step> {
  proved require reasons.stands_alone(@steps, positions)

  claim reasons.are_picked(@steps, positions, result)
  claim every algebra: Algebra {
    if @is_explained(algebra) { reasons.all_follow(algebra, @cells.size, @facts, result) }
  }

  picked = positions.map(position => @steps[position])
  prove every algebra: Algebra {
    if @is_explained(algebra) { reasons.all_follow(algebra, @cells.size, @facts, picked) }
  } by {
    reasons.picked_follow(algebra, @cells.size, @facts, @steps, positions, picked)
  }

  picked
}

// Returns the positions of the steps that are about two different things.
pub fn Grid.between_different_things(self) -> List<Size> {
  claim reasons.is_selection(@steps, result)
  claim every position, step in @steps { result.has(position) == (step.from != step.to) }
  claim every algebra: Algebra {
    if @is_explained(algebra) { reasons.stands_alone(@steps, result) }
  }

  var positions = List<Size>()
  for position, step in @steps {
    if step.from != step.to { positions.push(position) }
  }

  positions
}

fn Grid.chain_through(edit self, algebra: Algebra, from: Size, via: Size, to: Size) {
  proved require laws.is_lawful(algebra), @is_in_order(algebra)

  claim @is_in_order(algebra) and @is_chained_from(algebra, old self)
  claim @stays_settled(algebra, old self) and @is_settled(algebra, from, via, to)
  claim @work_left(algebra) <= (old self).work_left(algebra)

  // Going by way of a thing itself would be chaining with the identity, which changes nothing.
  if via == from or via == to { return }

  // Most chains rule out nothing, and needn't be worked out in full.
  if algebra.leads_to_all(@cells[from][via], @cells[via][to], @cells[from][to]) { return }

  allowed = algebra.chain(@cells[from][via], @cells[via][to])
  prove every world: World {
    if world.fits(algebra, @cells.size) and @keeps(world) { allowed.has(world.at(from, to)) }
  }

  route = Route { first: @cells[from][via], via, second: @cells[via][to] }
  @narrow(algebra, from, allowed, to, :chain(route))
}

// Rules out whatever isn't allowed. Every cell is narrowed here, so each loss has its step.
fn Grid.narrow(
  edit self,
  algebra: Algebra,
  from: Size,
  allowed: BitSet,
  to: Size,
  take reason: Reason,
) {
  require from < @cells.size, to < @cells.size
  proved require @is_in_order(algebra)
  proved require reasons.is_true(algebra, @cells.size, @facts, @steps, from, to, reason)
  proved require every basic in 0..algebra.size {
    allowed.has(basic) == reasons.allows(algebra, @facts, reason, basic)
  }

  claim @is_in_order(algebra) and @is_within(algebra, old self)
  claim @is_contradictory or every basic in 0..algebra.size {
    if @cells[from][to].has(basic) { allowed.has(basic) }
  }

  claim @stays_settled(algebra, old self)
  claim @work_left(algebra) <= (old self).work_left(algebra)
  claim every a in 0..@cells.size {
    every b in 0..@cells.size {
      pair(a, b) == pair(from, to) or identical(@cells[a][b], (old @cells)[a][b])
    }
  }

  claim every cited: Size {
    reasons.cite(@steps, cited)
      == (reasons.cite(old @steps, cited)
        or (@steps.size > old @steps.size and old reason is :fact(position) and position == cited))
  }

  claim every world: World {
    if world.fits(algebra, @cells.size)
        and (old self).keeps(world)
        and allowed.has(world.at(from, to)) {
      @keeps(world)
    }
  }

  if @is_contradictory or allowed.has_all(@cells[from][to]) { return }
  var kept = copy @cells[from][to], removed = copy @cells[from][to]
  kept.retain_all(allowed)
  removed.remove_all(allowed)
  spec step = Step { from, removed, to, reason }
  prove reasons.follows(algebra, @cells.size, @facts, @steps, step)
  proof reasons.one_more_follows(algebra, @cells.size, @facts, @steps, step)
  proof reasons.left_after(algebra, @steps, step)
  prove if from != to {
    every basic, reverse in algebra.reverses {
      @cells[to][from].has(basic) == @cells[from][to].has(reverse)
    }
  } by {
    reasons.left_both_ways(algebra, @steps, to, from)
  }

  @is_contradictory = kept.first_from(0) is none
  @cells[to][from] = algebra.reverse(kept)
  @cells[from][to] = kept
  @steps.push(Step { from, removed, to, reason })

  if from != to and @is_waiting.add(pair(from, to)) { @waiting.push_back(pair(from, to)) }
  prove @is_explained(algebra)
  prove @is_within(algebra, old self)
  prove any basic in 0..algebra.size {
    (old @cells)[from][to].has(basic) and not @cells[from][to].has(basic)
  }

  proof less_is_left(algebra, old self, self, from, to)
  proof narrowing_stays_settled(algebra, old self, self, from, to)
}

// The same for two things in either order.
pub fn pair(a: Size, b: Size) -> (Size, Size) { (min(a, b), max(a, b)) }
