// What the claims about the search mean by a grid that has some guesses. Nothing here is built.

part of guessing

// The grid has carried on from the start, with these guesses as its last facts.
spec fn comes_from(algebra: Algebra, known: Grid, start: Grid, guesses: [Guess]) -> Bool {
  known.is_ready_for(algebra, known.facts)
    and (known.is_contradictory or known.is_finished(algebra))
    and known.leaves_no_more(algebra, start)
    and known.facts.size == start.facts.size + guesses.size
    and (every position, fact in start.facts { identical(known.facts[position], fact) })
    and (every at, guess in guesses { identical(known.facts[start.facts.size + at], guess.fact) })
    and every position in 0..start.facts.size {
      if reasons.cite(known.steps, position) { reasons.cite(start.steps, position) }
    }
}

// No pair has two relations left.
spec fn is_decided(known: Grid) -> Bool {
  every from, row in known.cells {
    every to in from + 1..row.size { has_one_at_most(row[to]) }
  }
}

spec fn has_one_at_most(cell: BitSet) -> Bool {
  every one: Size {
    every other: Size {
      if cell.has(one) and cell.has(other) { one == other }
    }
  }
}
