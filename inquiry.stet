// Weighs accounts of numbered things, by tightening the facts that each choice leaves standing.
//
// Fewer facts never rule out more. So once some facts are found to lead to a conclusion, no choice
// that leaves them standing has to be tried.

part pooling
part proofs/inquiry, proofs/pooling

import bitset { BitSet }
import ./algebra { Algebra, is_square }
import ./blame { Blame, Conclusion }
import ./choices { Allowance, Choice, Obstacle, Search }
import ./grid { Fact, Grid }
import ./laws
import ./proofs/grid/reasons
import ./worlds { World }

pub type Inquiry {
  pub readonly algebra: Algebra,
  pub readonly thing_count: Size,
  pub readonly facts: List<Fact>,
  pub readonly backers: List<Backers>,
  pub readonly allowance: Allowance,
}
  claim laws.is_lawful(@algebra) and @backers.size == @facts.size
  claim every fact in @facts { fact.from < @thing_count and fact.to < @thing_count }

// Those who say a fact. It stands until all of these accounts are set aside, or always if a trusted
// one says it too.
pub data Backers { accounts: List<Size> = [], is_trusted: Bool = false }

pub type Wanted = first | all

// Some choices that avoid a conclusion, in order, and the facts that blocked the others.
pub data Findings { ways: List<Choice>, blames: List<Blame> }

internal fn Inquiry.new(
  take algebra: Algebra,
  thing_count: Size,
  take facts: List<Fact>,
  take backers: List<Backers>,
  allowance: Allowance,
) -> Inquiry {
  proved require laws.is_lawful(algebra), backers.size == facts.size
  proved require every fact in facts { fact.from < thing_count and fact.to < thing_count }

  Inquiry { algebra, thing_count, facts, backers, allowance }
}

// Takes the number of a fact's one account, or none if that's trusted.
pub fn Backers.of(owner: Size?) -> Backers {
  claim result.is_just(owner)

  if owner is some(account) {
    Backers { accounts: [account] }
  } else {
    Backers { is_trusted: true }
  }
}

// Returns the positions of the facts that stand.
pub fn Inquiry.standing(self, choice: [Size]) -> List<Size> {
  claim every position: Size { result.has(position) == @stands(choice, position) }

  @positions().filter(position => not @is_set_aside(choice, position))
}

pub fn Inquiry.leaves_standing(self, choice: [Size], found: Blame) -> Bool {
  claim result == every position in found.positions { @stands(choice, position) }

  not found.positions.any(position => @is_set_aside(choice, position))
}

fn Inquiry.is_set_aside(self, choice: [Size], position: Size) -> Bool {
  not @backers[position].is_trusted and choices.has_all(choice, @backers[position].accounts)
}

fn Inquiry.trusted(self) -> List<Size> {
  claim every position in result { position < @backers.size and @backers[position].is_trusted }

  @positions().filter(position => @backers[position].is_trusted)
}

fn Inquiry.positions(self) -> List<Size> { List.filled_by(@facts.size, position => Size(position)) }

// Tightens the facts that a choice leaves standing.
pub fn Inquiry.tighten_without(self, choice: [Size]) -> Grid {
  claim result.cells.size == @thing_count and result.is_ready_for(@algebra, @facts)
  claim every position: Size {
    if reasons.cite(result.steps, position) { @stands(choice, position) }
  }

  claim result.is_contradictory or @works(choice, result)
  claim every other: Grid {
    if @works(choice, other) { not result.is_contradictory }
  }

  tightened = @tighten(@standing(choice))
  prove every other: Grid {
    if @works(choice, other) { not tightened.is_contradictory }
  } by {
    grid.survives_steps(@algebra, other, @facts, tightened.steps)
  }

  tightened
}

fn Inquiry.tighten(self, chosen: [Size]) -> Grid {
  grid.tighten(@algebra, @thing_count, @facts, chosen)
}

// Finds the choices that work without reaching the conclusion, and have no account to spare.
pub fn Inquiry.ways_around(self, conclusion: Conclusion, wanted: Wanted) -> Findings {
  claim @all_show(result.blames, conclusion)
  claim every way in result.ways { @is_needed(way, result.blames) }
  claim every way in result.ways { @can_work(way) }
  claim if wanted is :all or result.ways.is_empty() { @is_settled_by(result) }

  // No choice can help if the trusted facts are enough.
  trusted = @tighten(@trusted())
  if blame.has_reached(trusted, conclusion) {
    found = blame.find(@algebra, @facts, trusted, conclusion)
    return Findings { ways: [], blames: [found] }
  }

  var search = Search(@allowance, []), blames = List<Blame>()
  while search.next() is some(choice) {
    // Each obstacle stands for the blame at the same position.
    invariant search.allowance == @allowance and @match_up(blames, search.obstacles)
    invariant every way in search.accepted { @is_needed(way, blames) }

    proof blocks_the_same(self, blames, search.obstacles)
    tightened = @tighten_without(choice)
    if blame.has_reached(tightened, conclusion) {
      found = blame.find(@algebra, @facts, tightened, conclusion)
      search.block(@obstacle(found))
      blames.push(found)
    } else {
      prove every account in choice {
        @is_blocked(choice.filter(other => other != account), blames)
      } by {
        prove choice.filter(other => other != account).size < choice.size
        prove search.has_settled(choice.filter(other => other != account))
      }

      search.accept(choice)
      if wanted is :first { break }
    }
  }

  proof blocks_the_same(self, blames, search.obstacles)
  Findings { ways: search.accepted, blames }
}

// Returns enough contradictions that putting back any one account of any way leaves one standing.
internal fn Inquiry.blames_for(self, ways: [Choice]) -> List<Blame> {
  proved require every way in ways { @has_none_to_spare(way) }

  claim @all_show(result, :contradiction)
  claim every way in ways {
    every account in way { @is_blocked(way.filter(other => other != account), result) }
  }

  var blames = List<Blame>()
  for way in ways {
    for account in way {
      others = way.filter(other => other != account)
      if blames.any(found => @leaves_standing(others, found)) { continue }
      blames.push(blame.find(@algebra, @facts, @tighten_without(others), :contradiction))
    }
  }

  blames
}

// Given blames that block every choice between them, drops any that the others make needless.
pub fn Inquiry.without_spares(self, blames: [Blame]) -> List<Blame> {
  claim every found in result {
    any given in blames { identical(found, given) }
  }

  claim if @is_covered_by(blames) { @is_covered_by(result) }

  obstacles = blames.map(found => @obstacle(found))
  positions = choices.needed_among(obstacles, @allowance)
  positions.map(position => blames[position])
}

fn Inquiry.obstacle(self, found: Blame) -> Obstacle {
  claim @is_obstacle_of(found, result)

  var groups = Obstacle()
  for position in found.positions {
    backers = @backers[position]

    // Setting aside a group that contains another would only be a longer way past.
    if backers.is_trusted or groups.any(group => choices.has_all(backers.accounts, group)) {
      continue
    }

    groups.retain(group => not choices.has_all(group, backers.accounts))
    groups.push(backers.accounts)
  }

  groups
}

// Returns the relations from each thing to each that some working choice leaves.
pub fn Inquiry.left_by_any_choice(self) -> List<List<BitSet>> {
  claim is_square(result, @thing_count)
  claim @is_kept_by(result)

  var left = List.filled(@thing_count, List.filled(@thing_count, BitSet.new()))
  @gather(edit left, @tighten([]), [], [], @positions())
  left
}

// Adds what's left by each choice that has the accounts of `aside`, and not the whole of any group
// that's `kept`. The grid has the facts that stand, apart from those that are undecided.
fn Inquiry.gather(
  self,
  edit left: List<List<BitSet>>,
  take known: Grid,
  aside: Choice,
  take kept: List<List<Size>>,
  undecided: [Size],
) {
  proved require known.is_ready_for(@algebra, @facts), known.cells.size == @thing_count
  proved require is_square(left, @thing_count)
  decreases undecided.size

  claim terminates
  claim is_square(left, @thing_count)
  claim every world: World {
    if keep(old left, world) or @is_reachable(world, old known, aside, old kept) {
      keep(left, world)
    }
  }

  spec (start, kept_at_start) = (known, kept)
  var open = undecided.filter(position => not @is_set_aside(aside, position))
  loop {
    decreases open.size

    // A world that was within reach has been added, or still is within reach.
    invariant every world: World {
      if keep(old left, world) or @is_reachable(world, start, aside, kept_at_start) {
        keep(left, world) or @is_reachable(world, known, aside, kept)
      }
    }

    // Adding these at once is what makes the order of the facts matter so little.
    certain = open.filter(position => not @can_go(position, aside, kept))
    open.retain(position => @can_go(position, aside, kept))
    prove every world: World {
      if @has_few_wrong(world, aside, kept) { grid.are_true(@facts, certain, world) }
    }

    known = known.along_with(@algebra, @facts, certain)

    // The open facts could only narrow the grid further.
    if known.is_contradictory or includes(left, known.cells) { return }

    // If they can all go together, setting fewer aside would leave no more.
    all_backers = open.flat_map(position => @backers[position].accounts)
    if open.is_empty() or choices.joined(aside, all_backers).size <= @allowance {
      include(edit left, known.cells)
      return
    }

    next = open.remove(0)
    group = @backers[next].accounts
    larger = choices.joined(aside, group)
    proof goes_or_stands(self, next, aside, larger, kept)

    // allow(deep-input): each level sets an account aside, so it's no deeper than the allowance.
    @gather(edit left, copy known, larger, copy kept, open)
    known = known.along_with(@algebra, @facts, [next])
    kept.push(group)
  }
}

// Whether a fact's backers can be set aside as well, without the whole of a group that's kept.
fn Inquiry.can_go(self, position: Size, aside: Choice, kept: [List<Size>]) -> Bool {
  claim every choice: Choice {
    if @is_within(choice, aside, kept) and not @stands(choice, position) { result }
  }

  if @backers[position].is_trusted { return false }
  larger = choices.joined(aside, @backers[position].accounts)
  prove every choice: Choice {
    if choices.contains(choice, larger) { larger.size <= choice.size }
  } by {
    pigeonhole(larger, one => one, choice)
  }

  larger.size <= @allowance and not kept.any(group => choices.has_all(larger, group))
}

fn includes(left: [List<BitSet>], cells: [List<BitSet>]) -> Bool {
  proved require is_square(left, cells.size), is_square(cells, cells.size)

  claim if result {
    every world: World {
      if keep(cells, world) { keep(left, world) }
    }
  }

  for a, row in cells {
    for b, cell in row {
      if not left[a][b].has_all(cell) { return false }
    }
  }

  true
}

fn include(edit left: List<List<BitSet>>, cells: [List<BitSet>]) {
  proved require is_square(left, cells.size), is_square(cells, cells.size)

  claim is_square(left, cells.size)
  claim every world: World {
    if keep(old left, world) or keep(cells, world) { keep(left, world) }
  }

  for a, row in cells {
    for b, cell in row { left[a][b].add_all(cell) }
  }
}
