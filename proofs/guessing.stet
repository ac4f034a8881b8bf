// What the claims about the search mean by a grid that has some guesses, and by the suspects of a
// dead end. Nothing here is built.

part of guessing

// The grid has carried on from the start, with these guesses as its last facts.
spec fn comes_from(algebra: Algebra, known: Grid, start: Grid, guesses: [Guess]) -> Bool {
  known.is_ready_for(algebra, known.facts)
    and (known.is_contradictory or known.is_finished(algebra))
    and known.leaves_no_more(algebra, start)
    and known.facts.size == start.facts.size + guesses.size
    and (every position, fact in start.facts { identical(known.facts[position], fact) })
    and (every at, guess in guesses { identical(known.facts[start.facts.size + at], guess.fact) })
    and every position in 0..start.facts.size {
      if reasons.cite(known.steps, position) { reasons.cite(start.steps, position) }
    }
}

// Each mark is of a grid that this one has carried on from, with the guesses before the mark's own.
spec fn are_marked(
  algebra: Algebra,
  known: Grid,
  start: Grid,
  guesses: [Guess],
  marks: [Mark],
) -> Bool {
  marks.size == guesses.size and every at, mark in marks {
    comes_from(algebra, mark.grid, start, guesses[..at])
      and not mark.grid.is_contradictory
      and known.continues(mark.grid)
      and every sooner in 0..at { marks[sooner].step_count <= mark.step_count }
  }
}

// The facts and the guesses at these positions are all true of the world.
spec fn are_true(start: Grid, guesses: [Guess], positions: BitSet, world: World) -> Bool {
  (every position, fact in start.facts {
    if positions.has(position) { fact.is_true_of(world) }
  })
    and every at, guess in guesses {
      if positions.has(start.facts.size + at) { guess.fact.is_true_of(world) }
    }
}

// Any facts at these positions are ones that the start has tightened.
spec fn are_cited(start: Grid, positions: BitSet) -> Bool {
  every position in 0..start.facts.size {
    if positions.has(position) { reasons.cite(start.steps, position) }
  }
}

// The facts and the guesses at these positions can't all be true.
pub spec fn are_to_blame(
  algebra: Algebra,
  start: Grid,
  guesses: [Guess],
  suspects: BitSet,
) -> Bool {
  are_cited(start, suspects) and every world: World {
    if world.fits(algebra, start.cells.size) { not are_true(start, guesses, suspects, world) }
  }
}

// Each guess is about two of the things, and one that's forced follows from what forced it.
spec fn are_in_order(algebra: Algebra, start: Grid, guesses: [Guess]) -> Bool {
  every at, guess in guesses { guess.follows(algebra, start, guesses[..at]) }
}

spec fn Guess.follows(self, algebra: Algebra, start: Grid, before: [Guess]) -> Bool {
  opaque
  @fact.from < @fact.to < start.cells.size
    and if @forced_by is some(earlier) {
      are_cited(start, earlier) and every world: World {
        if world.fits(algebra, start.cells.size) and are_true(start, before, earlier, world) {
          @fact.is_true_of(world)
        }
      }
    }
}

// No pair has two relations left.
spec fn is_decided(algebra: Algebra, known: Grid) -> Bool {
  every from in 0..known.cells.size { is_row_decided(algebra, known, from) }
}

spec fn is_row_decided(algebra: Algebra, known: Grid, from: Int) -> Bool {
  row = known.cells.get(from) else return false
  every to in from + 1..row.size {
    every one in 0..algebra.size {
      every other in 0..algebra.size {
        if row[to].has(one) and row[to].has(other) { one == other }
      }
    }
  }
}

// A row only lacks a candidate if it's decided, which it stays as the grid is narrowed.
spec fn Shortlist.covers(self, algebra: Algebra, known: Grid) -> Bool {
  @rows.size == known.cells.size
    and every from, best in @rows { is_from_row(algebra, known, from, best) }
}

spec fn is_from_row(algebra: Algebra, known: Grid, from: Int, best: Candidate?) -> Bool {
  if best is some(pair) {
    pair.from < pair.to < known.cells.size
  } else {
    is_row_decided(algebra, known, from)
  }
}

spec fn has_one_at_most(cell: BitSet) -> Bool {
  every one: Size {
    every other: Size {
      if cell.has(one) and cell.has(other) { one == other }
    }
  }
}
