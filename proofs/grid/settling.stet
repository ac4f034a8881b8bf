// What the claims mean by a grid in which nothing more can be ruled out, and why tightening gets
// there. Nothing here is built.

part of grid

// Chaining through b rules out nothing that's left from a to c.
pub spec fn is_tight(algebra: Algebra, ab: BitSet, bc: BitSet, ac: BitSet) -> Bool {
  opaque
  every basic in 0..algebra.size {
    if ac.has(basic) { algebra.leads_to(ab, bc, basic) }
  }
}

// Nothing more can be ruled out by the identity or by a chain, and every pair has something left.
pub spec fn Grid.is_finished(self, algebra: Algebra) -> Bool {
  @has_identities(algebra) and @is_all_tight(algebra) and @has_no_gaps(algebra)
}

pub spec fn Grid.has_identities(self, algebra: Algebra) -> Bool {
  @is_contradictory
    or every thing in 0..@cells.size { is_only(algebra, @cells[thing][thing], algebra.identity) }
}

pub spec fn is_only(algebra: Algebra, cell: BitSet, only: Int) -> Bool {
  every basic in 0..algebra.size {
    if cell.has(basic) { basic == only }
  }
}

// The fact at this position rules out nothing that's left.
pub spec fn Grid.obeys(self, algebra: Algebra, position: Int) -> Bool {
  @facts.get(position) is some(fact) and @agrees_with(algebra, fact)
}

pub spec fn Grid.agrees_with(self, algebra: Algebra, fact: Fact) -> Bool {
  fact.from < @cells.size and fact.to < @cells.size and every basic in 0..algebra.size {
    if @cells[fact.from][fact.to].has(basic) { fact.relation.has(basic) }
  }
}

pub spec fn Grid.has_no_gaps(self, algebra: Algebra) -> Bool {
  opaque
  every row in @cells {
    every cell in row {
      any basic in 0..algebra.size { cell.has(basic) }
    }
  }
}

pub spec fn Grid.is_all_tight(self, algebra: Algebra) -> Bool {
  opaque
  every a in 0..@cells.size {
    every b in 0..@cells.size {
      every c in 0..@cells.size {
        if a != b and b != c and a != c {
          is_tight(algebra, @cells[a][b], @cells[b][c], @cells[a][c])
        }
      }
    }
  }
}

// These three need no more work, unless it's for a pair that's waiting already.
spec fn Grid.is_settled(self, algebra: Algebra, a: Int, b: Int, c: Int) -> Bool {
  opaque
  if not (0 <= a < @cells.size and 0 <= b < @cells.size and 0 <= c < @cells.size) { return true }
  if a == b or b == c or a == c or @is_contradictory { return true }
  @is_waiting.has(pair(a, b))
    or @is_waiting.has(pair(b, c))
    or is_tight(algebra, @cells[a][b], @cells[b][c], @cells[a][c])
}

spec fn Grid.is_all_settled(self, algebra: Algebra) -> Bool {
  every a: Int {
    every b: Int {
      every c: Int { @is_settled(algebra, a, b, c) }
    }
  }
}

// Whatever was settled before still is.
spec fn Grid.stays_settled(self, algebra: Algebra, before: Grid) -> Bool {
  every a: Int {
    every b: Int {
      every c: Int {
        if before.is_settled(algebra, a, b, c) { @is_settled(algebra, a, b, c) }
      }
    }
  }
}

spec fn Grid.is_queued(self) -> Bool {
  opaque
  every waiter in @is_waiting { @waiting.items().has(waiter) }
}

// What holds of a grid between any two steps.
spec fn Grid.is_in_order(self, algebra: Algebra) -> Bool {
  @is_explained(algebra)
    and @is_queued()
    and are_in_range(algebra, @cells)
    and (@is_contradictory or @has_no_gaps(algebra))
}

// Any of these facts can be added to the grid, and tightening can carry on from there.
pub spec fn Grid.is_ready_for(self, algebra: Algebra, facts: [Fact]) -> Bool {
  identical(@facts, facts)
    and @is_in_order(algebra)
    and @is_all_settled(algebra)
    and @has_identities(algebra)
}

spec fn are_in_range(algebra: Algebra, cells: [List<BitSet>]) -> Bool {
  opaque
  every row in cells {
    every cell in row {
      every basic: Int {
        if cell.has(basic) { 0 <= basic < algebra.size }
      }
    }
  }
}

// Nothing has come back that was gone before.
spec fn Grid.is_within(self, algebra: Algebra, before: Grid) -> Bool {
  @leaves_no_more(algebra, before)
    and identical(@facts, before.facts)
    and @continues(before)
    and (@is_contradictory or not before.is_contradictory)
}

pub spec fn Grid.leaves_no_more(self, algebra: Algebra, other: Grid) -> Bool {
  @cells.size == other.cells.size and every a in 0..@cells.size {
    every b in 0..@cells.size {
      every basic in 0..algebra.size {
        if @cells[a][b].has(basic) { other.cells[a][b].has(basic) }
      }
    }
  }
}

// Chaining uses no more facts, and loses nothing true.
spec fn Grid.is_chained_from(self, algebra: Algebra, before: Grid) -> Bool {
  @is_within(algebra, before)
    and (every cited: Size {
      reasons.cite(@steps, cited) == reasons.cite(before.steps, cited)
    })
    and every world: World {
      if world.fits(algebra, @cells.size) and before.keeps(world) { @keeps(world) }
    }
}

// A pair only waits again when it has lost a relation, so this runs out.
spec fn Grid.work_left(self, algebra: Algebra) -> Int {
  relations_left(algebra, @cells) + @waiting.size
}

spec fn relations_left(algebra: Algebra, cells: [List<BitSet>]) -> Int {
  opaque

  claim result >= 0

  cells.sum(row => relations_in_row(algebra, row))
}

spec fn relations_in_row(algebra: Algebra, row: [BitSet]) -> Int {
  opaque

  claim result >= 0

  row.sum(cell => count_below(cell, algebra.size))
}

spec fn count_below(cell: BitSet, limit: Size) -> Int {
  claim result >= 0

  if limit <= 0 {
    0
  } else {
    count_below(cell, limit - 1) + if cell.has(limit - 1) { 1 } else { 0 }
  }
}

proof fn less_is_left(algebra: Algebra, before: Grid, after: Grid, from: Size, to: Size) {
  require after.is_within(algebra, before), from < after.cells.size, to < after.cells.size
  require any basic in 0..algebra.size {
    before.cells[from][to].has(basic) and not after.cells[from][to].has(basic)
  }

  claim relations_left(algebra, after.cells) < relations_left(algebra, before.cells)

  prove every a in 0..after.cells.size {
    relations_in_row(algebra, after.cells[a]) <= relations_in_row(algebra, before.cells[a])
  }

  prove relations_in_row(algebra, after.cells[from]) < relations_in_row(algebra, before.cells[from])
}

proof fn narrowing_stays_settled(
  algebra: Algebra,
  before: Grid,
  after: Grid,
  from: Size,
  to: Size,
) {
  require after.is_within(algebra, before), after.is_waiting.has_all(before.is_waiting)
  require from == to or after.is_waiting.has(pair(from, to))
  require every a in 0..after.cells.size {
    every b in 0..after.cells.size {
      pair(a, b) == pair(from, to) or identical(after.cells[a][b], before.cells[a][b])
    }
  }

  claim after.stays_settled(algebra, before)
}

proof fn settled_is_tight(algebra: Algebra, grid: Grid) {
  require grid.is_queued(), grid.is_all_settled(algebra)

  claim if not grid.is_contradictory and grid.waiting.is_empty() { grid.is_all_tight(algebra) }
}

proof fn anything_is_tight(algebra: Algebra, anything: BitSet) {
  require laws.is_lawful(algebra), every basic in 0..algebra.size { anything.has(basic) }

  claim is_tight(algebra, anything, anything, anything)

  // Each relation is allowed by way of the identity.
  prove every basic in 0..algebra.size { algebra.allows(algebra.identity, basic, basic) }
}

pub spec fn are_reverses(algebra: Algebra, one: BitSet, other: BitSet) -> Bool {
  every basic, reverse in algebra.reverses { one.has(basic) == other.has(reverse) }
}

pub proof fn cells_mirror(algebra: Algebra, grid: Grid, a: Int, b: Int) {
  require grid.is_explained(algebra), 0 <= a < grid.cells.size, 0 <= b < grid.cells.size, a != b

  claim are_reverses(algebra, grid.cells[a][b], grid.cells[b][a])
}

proof fn leads_back(algebra: Algebra, ab: BitSet, bc: BitSet, cb: BitSet, ba: BitSet, basic: Int) {
  require laws.is_lawful(algebra), are_reverses(algebra, ab, ba), are_reverses(algebra, bc, cb)
  require 0 <= basic < algebra.size, algebra.leads_to(ab, bc, algebra.reverses[basic])

  claim algebra.leads_to(cb, ba, basic)

  prove every first in 0..algebra.size {
    every second in 0..algebra.size {
      if ab.has(first)
          and bc.has(second)
          and algebra.allows(first, second, algebra.reverses[basic]) {
        algebra.leads_to(cb, ba, basic)
      }
    }
  } by {
    prove algebra.allows(algebra.reverses[second], algebra.reverses[first], basic)
  }
}

// This is why a pair that has changed is only chained as the first half of a route.
proof fn settled_both_ways(algebra: Algebra, grid: Grid, a: Int, b: Int, c: Int) {
  require laws.is_lawful(algebra), grid.is_explained(algebra), grid.is_settled(algebra, a, b, c)

  claim grid.is_settled(algebra, c, b, a)

  cells = grid.cells
  if not (0 <= a < cells.size and 0 <= b < cells.size and 0 <= c < cells.size) { return }
  if a == b or b == c or a == c { return }
  if not is_tight(algebra, cells[a][b], cells[b][c], cells[a][c]) { return }
  cells_mirror(algebra, grid, c, a)
  prove every basic in 0..algebra.size {
    if cells[c][a].has(basic) { algebra.leads_to(cells[c][b], cells[b][a], basic) }
  } by {
    leads_back(algebra, cells[a][b], cells[b][c], cells[c][b], cells[b][a], basic)
  }
}
