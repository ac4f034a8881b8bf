// Takes a grid back to how it stood before, by undoing the steps since then.

part of grid

// A moment at which tightening had finished with no contradiction.
pub type Mark {
  pub readonly step_count: Size,
  fact_count: Size,
  pub readonly grid: ProofOnly<Grid>,
}
  claim @step_count == @grid.steps.size and @fact_count == @grid.facts.size

pub fn Grid.mark(self) -> Mark {
  claim identical(result.grid, self)

  Mark { step_count: @steps.size, fact_count: @fact_count, grid: proof_only(self) }
}

// The grid began with the other one's steps.
pub spec fn Grid.continues(self, earlier: Grid) -> Bool {
  @cells.size == earlier.cells.size and begin_with(@steps, earlier.steps)
}

pub spec fn begin_with(steps: [Step], first: [Step]) -> Bool {
  first.size <= steps.size and every at, step in first { identical(steps[at], step) }
}

// The work depends on how much has happened since the mark, and not on the size of the grid.
internal fn Grid.go_back(edit self, algebra: Algebra, mark: Mark) {
  spec earlier = mark.grid

  proved require @is_ready_for(algebra, @facts), @continues(earlier)
  proved require earlier.is_ready_for(algebra, earlier.facts),
    not earlier.is_contradictory,
    earlier.is_finished(algebra)

  claim @is_ready_for(algebra, earlier.facts) and not @is_contradictory and @is_finished(algebra)
  claim identical(@steps, earlier.steps) and @leaves_no_more(algebra, earlier)

  while @steps.size > mark.step_count {
    invariant @continues(earlier)
      and agree(algebra, @cells, @steps)
      and are_in_range(algebra, @cells)
    invariant reasons.all_follow(algebra, @cells.size, @facts, @steps)

    step = @steps.pop() else panic("there's a step after the mark")
    put_back(algebra, proof_only(@facts), proof_only(@steps), step, edit @cells)
  }

  @facts = proof_only(earlier.facts)
  @fact_count = mark.fact_count
  @is_contradictory = false
  @waiting = Deque()
  @is_waiting = Set()
  prove identical(@steps, earlier.steps)
  proof the_same_steps_finish(algebra, earlier, self)
}

// Returns what a step removed to its cells.
fn put_back(
  algebra: Algebra,
  facts: ProofOnly<List<Fact>>,
  before: ProofOnly<List<Step>>,
  step: Step,
  edit cells: List<List<BitSet>>,
) {
  proved require is_square(cells, cells.size),
    are_in_range(algebra, cells),
    agree(algebra, cells, before + [step])
  proved require reasons.follows(algebra, cells.size, facts, before, step)

  claim is_square(cells, old cells.size)
    and are_in_range(algebra, cells)
    and agree(algebra, cells, before)

  proof reasons.left_after(algebra, before, step)

  // The claims about a step don't say that it only removes relations that the scheme has.
  var restored = BitSet.new().complement(algebra.size)
  restored.retain_all(step.removed)
  restored.add_all(cells[step.from][step.to])

  prove every basic in 0..algebra.size {
    restored.has(basic) == reasons.is_left(algebra, before, step.from, basic, step.to)
  }

  prove if step.from != step.to {
    every basic, reverse in algebra.reverses {
      reasons.is_left(algebra, before, step.to, basic, step.from) == restored.has(reverse)
    }
  }

  cells[step.to][step.from] = algebra.reverse(restored)
  cells[step.from][step.to] = restored
}

// Two grids with the same steps have the same relations left.
proof fn the_same_steps_finish(algebra: Algebra, earlier: Grid, again: Grid) {
  require earlier.is_closed(algebra, again.cells.size, earlier.facts),
    agree(algebra, again.cells, earlier.steps)

  claim again.leaves_no_more(algebra, earlier) and again.has_identities(algebra)
  claim again.is_all_tight(algebra) and again.has_no_gaps(algebra)

  prove again.leaves_no_more(algebra, earlier) and earlier.leaves_no_more(algebra, again)

  size = again.cells.size
  prove every a in 0..size {
    every b in 0..size {
      every c in 0..size {
        if a != b and b != c and a != c {
          is_tight(algebra, again.cells[a][b], again.cells[b][c], again.cells[a][c])
        }
      }
    }
  } by {
    prove is_tight(algebra, earlier.cells[a][b], earlier.cells[b][c], earlier.cells[a][c])
  }
}
