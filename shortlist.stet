// Chooses the pair to guess next. That's the one with the fewest relations for its weight, so that
// a hard part is settled before the easy ones multiply the ways to reach it.

part of guessing

// A pair that has several relations left.
data Candidate { from: Size, to: Size, count: Size, weight: Int }

// Nearly every pair may need a guess, so looking at them all each time would take the fourth power
// of the number of things. This has the best of each row, as of the grid's first `step_count`
// steps.
type Shortlist { rows: List<Candidate?>, step_count: Size }

fn Shortlist.new(algebra: Algebra, known: Grid, weights: [List<Int>]) -> Shortlist {
  claim result.covers(algebra, known)

  rows = List.filled_by(known.cells.size, from => best_in_row(algebra, known, weights, from))
  Shortlist { rows, step_count: known.steps.size }
}

// Returns the best pair, if any has several relations. Since the last call, the grid may only have
// been narrowed, and the weights have to be the same.
fn Shortlist.best(edit self, algebra: Algebra, known: Grid, weights: [List<Int>]) -> Candidate? {
  proved require @covers(algebra, known)

  claim @covers(algebra, known)
  claim if result is some(best) {
    best.from < best.to < known.cells.size
  } else {
    is_decided(algebra, known)
  }

  changed = BitSet.of(known.steps[@step_count..].map(step => min(step.from, step.to)))
  for from in changed.iter() { @rows[from] = best_in_row(algebra, known, weights, from) }
  @step_count = known.steps.size

  var best: Candidate? = none
  for row in @rows {
    if row is some(candidate) and candidate.beats(best) { best = candidate }
  }

  best
}

fn best_in_row(algebra: Algebra, known: Grid, weights: [List<Int>], from: Size) -> Candidate? {
  claim is_from_row(algebra, known, from, result)

  row = known.cells[from]
  var best: Candidate? = none
  for to in from + 1..row.size {
    if not has_several(row[to]) { continue }
    candidate = Candidate { from, to, count: row[to].count(), weight: weights[from][to] }
    if candidate.beats(best) { best = candidate }
  }

  best
}

// The earlier pair wins a tie.
fn Candidate.beats(self, earlier: Candidate?) -> Bool {
  other = earlier else return true
  @count * other.weight < other.count * @weight
}

// Adds weight to the pairs of the three things that a chain has found no relation for.
fn add_weight(edit weights: List<List<Int>>, dead_end: Grid) {
  last = dead_end.steps.last() else panic("a contradiction has its step")
  :chain(route) = last.reason else return
  for (one, other) in [(last.from, last.to), (last.from, route.via), (route.via, last.to)] {
    (from, to) = grid.pair(one, other)
    weights[from][to] += 1
  }
}

fn has_several(cell: BitSet) -> Bool {
  claim result == not has_one_at_most(cell)

  cell.first_from(0) is some(lowest) and cell.first_from(lowest + 1) is not none
}
