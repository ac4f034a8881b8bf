// Gathers all the relations that some working choice leaves, without listing the choices.
//
// It takes one fact at a time, and either sets its backers aside or lets it stand. It goes no
// further wherever all that's still possible has been gathered already.

part of evidence

// Returns the relations from each thing to each that some working choice leaves.
pub fn Evidence.left_by_any_choice(self) -> List<List<BitSet>> {
  claim is_square(result, @thing_count)
  claim @is_kept_by(result)

  var left = List.filled(@thing_count, List.filled(@thing_count, BitSet.new()))
  @gather(edit left, @tighten([]), [], [], @positions())
  left
}

// Adds what's left by each choice that has the accounts of `aside`, and not the whole of any group
// that's `kept`. The grid has the facts that stand, apart from those that are undecided.
fn Evidence.gather(
  self,
  edit left: List<List<BitSet>>,
  take known: Grid,
  aside: Choice,
  take kept: List<List<Size>>,
  undecided: [Size],
) {
  proved require known.is_ready_for(@algebra, @facts), known.cells.size == @thing_count
  proved require is_square(left, @thing_count)
  decreases undecided.size

  claim terminates
  claim is_square(left, @thing_count)
  claim every world: World {
    if keep(old left, world) or @is_reachable(world, old known, aside, old kept) {
      keep(left, world)
    }
  }

  spec (start, kept_at_start) = (known, kept)
  var open = undecided.filter(position => not @is_set_aside(aside, position))
  loop {
    decreases open.size

    // A world that was within reach has been added, or still is within reach.
    invariant every world: World {
      if keep(old left, world) or @is_reachable(world, start, aside, kept_at_start) {
        keep(left, world) or @is_reachable(world, known, aside, kept)
      }
    }

    // Adding these at once is what makes the order of the facts matter so little.
    certain = open.filter(position => not @can_go(position, aside, kept))
    open.retain(position => @can_go(position, aside, kept))
    prove every world: World {
      if @has_few_wrong(world, aside, kept) { grid.are_true(@facts, certain, world) }
    }

    known = known.along_with(@algebra, @facts, certain)

    // The open facts could only narrow the grid further.
    if known.is_contradictory or includes(left, known.cells) { return }

    // If they can all go together, setting fewer aside would leave no more.
    all_backers = open.flat_map(position => @backers[position].accounts)
    if open.is_empty() or choices.joined(aside, all_backers).size <= @allowance {
      include(edit left, known.cells)
      return
    }

    next = open.remove(0)
    group = @backers[next].accounts
    larger = choices.joined(aside, group)
    proof goes_or_stands(self, next, aside, larger, kept)

    // allow(deep-input): each level sets an account aside, so it's no deeper than the allowance.
    @gather(edit left, copy known, larger, copy kept, open)
    known = known.along_with(@algebra, @facts, [next])
    kept.push(group)
  }
}

// Whether a fact's backers can be set aside as well, without the whole of a group that's kept.
fn Evidence.can_go(self, position: Size, aside: Choice, kept: [List<Size>]) -> Bool {
  claim every choice: Choice {
    if @is_within(choice, aside, kept) and not @stands(choice, position) { result }
  }

  if @backers[position].is_trusted { return false }
  larger = choices.joined(aside, @backers[position].accounts)
  prove every choice: Choice {
    if choices.contains(choice, larger) { larger.size <= choice.size }
  } by {
    pigeonhole(larger, one => one, choice)
  }

  larger.size <= @allowance and not kept.any(group => choices.has_all(larger, group))
}

fn includes(left: [List<BitSet>], cells: [List<BitSet>]) -> Bool {
  proved require is_square(left, cells.size), is_square(cells, cells.size)

  claim if result {
    every world: World {
      if keep(cells, world) { keep(left, world) }
    }
  }

  for a, row in cells {
    for b, cell in row {
      if not left[a][b].has_all(cell) { return false }
    }
  }

  true
}

fn include(edit left: List<List<BitSet>>, cells: [List<BitSet>]) {
  proved require is_square(left, cells.size), is_square(cells, cells.size)

  claim is_square(left, cells.size)
  claim every world: World {
    if keep(old left, world) or keep(cells, world) { keep(left, world) }
  }

  for a, row in cells {
    for b, cell in row { left[a][b].add_all(cell) }
  }
}
