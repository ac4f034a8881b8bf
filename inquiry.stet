// Weighs accounts of numbered things, by tightening the facts that each choice leaves standing.
//
// Fewer facts never rule out more. So once some facts are found to lead to a conclusion, no choice
// that leaves them standing has to be tried.

import bitset { BitSet }
import ./algebra { Algebra, is_square }
import ./blame { Blame, Conclusion }
import ./choices { Allowance, Choice, Obstacle, Search }
import ./grid { Fact, Grid }
import ./laws
import ./reasons
import ./worlds { World }

pub type Inquiry {
  pub readonly algebra: Algebra,
  pub readonly thing_count: Size,
  pub readonly facts: List<Fact>,
  // The number of each fact's account, or none if it's trusted.
  pub readonly owners: List<Size?>,
  account_count: Size,
  pub readonly allowance: Allowance,
}
  claim laws.is_lawful(@algebra) and @owners.size == @facts.size

pub type Wanted = first | all

// Some choices that avoid a conclusion, in order, and the facts that blocked the others.
pub data Findings { ways: List<Choice>, blames: List<Blame> }

internal fn Inquiry.new(
  take algebra: Algebra,
  thing_count: Size,
  take facts: List<Fact>,
  take owners: List<Size?>,
  account_count: Size,
  allowance: Allowance,
) -> Inquiry {
  proved require laws.is_lawful(algebra), owners.size == facts.size

  Inquiry { algebra, thing_count, facts, owners, account_count, allowance }
}

pub fn Inquiry.stands(self, choice: [Size], position: Size) -> Bool {
  owner = @owners.get(position) else return false
  not (owner is some(account) and choice.has(account))
}

pub fn Inquiry.leaves_standing(self, choice: [Size], found: Blame) -> Bool {
  found.positions.all(position => @stands(choice, position))
}

// Returns the positions of the facts that stand.
pub fn Inquiry.standing(self, choice: [Size]) -> List<Size> {
  claim every position: Size { result.has(position) == @stands(choice, position) }

  @positions().filter(position => @stands(choice, position))
}

// Returns the positions of one account's facts, or with none, those of the trusted facts.
fn Inquiry.owned_by(self, account: Size?) -> List<Size> {
  claim every position in result { position < @owners.size and @owners[position] == account }

  @positions().filter(position => @owners[position] == account)
}

fn Inquiry.positions(self) -> List<Size> { List.filled_by(@facts.size, position => Size(position)) }

// Tightens the facts that a choice leaves standing.
pub fn Inquiry.tighten_without(self, choice: [Size]) -> Grid {
  claim result.cells.size == @thing_count and result.is_explained(@algebra)
  claim every position: Size {
    if reasons.cite(result.steps, position) { @stands(choice, position) }
  }

  claim result.is_contradictory or @works(choice, result)
  claim every other: Grid {
    if @works(choice, other) { not result.is_contradictory }
  }

  tightened = @tighten(@standing(choice))
  prove every other: Grid {
    if @works(choice, other) { not tightened.is_contradictory }
  } by {
    grid.survives_steps(@algebra, other, tightened.steps)
  }

  tightened
}

fn Inquiry.tighten(self, chosen: [Size]) -> Grid {
  grid.tighten(@algebra, @thing_count, @facts, chosen)
}

// Every choice leaves all the facts of one of these standing.
pub spec fn Inquiry.is_covered_by(self, blames: [Blame]) -> Bool {
  every choice: Choice { choice.size > @allowance or @is_blocked(choice, blames) }
}

pub spec fn Inquiry.is_blocked(self, choice: [Size], blames: [Blame]) -> Bool {
  any found in blames {
    every position in found.positions { @stands(choice, position) }
  }
}

pub spec fn Inquiry.all_show(self, blames: [Blame], conclusion: Conclusion) -> Bool {
  every found in blames {
    found.is_sound(@algebra, @thing_count, @facts)
      and (found.conclusion == conclusion or found.conclusion is :contradiction)
  }
}

// Tightening the facts that stand has finished in this grid, and found no contradiction.
pub spec fn Inquiry.works(self, choice: [Size], tightened: Grid) -> Bool {
  tightened.is_closed(@algebra, @thing_count, @facts) and every position in 0..@facts.size {
    if @stands(choice, position) { tightened.obeys(@algebra, position) }
  }
}

// The choice is within the allowance, and putting back any one account leaves a blame standing.
pub spec fn Inquiry.is_needed(self, way: Choice, blames: [Blame]) -> Bool {
  way.size <= @allowance
    and way.all_distinct(account => account)
    and every account in way { @is_blocked(way.filter(other => other != account), blames) }
}

// Finds the choices that work without reaching the conclusion, and have no account to spare.
pub fn Inquiry.ways_around(self, conclusion: Conclusion, wanted: Wanted) -> Findings {
  claim @all_show(result.blames, conclusion)
  claim every way in result.ways { @is_needed(way, result.blames) }
  claim every way in result.ways {
    any tightened: Grid { @works(way, tightened) }
  }

  // Each choice that's left out is blocked, or contains one that's listed.
  claim if wanted is :all or result.ways.is_empty() {
    every choice: Choice {
      choice.size > @allowance
        or @is_blocked(choice, result.blames)
        or any way in result.ways { choices.contains(choice, way) }
    }
  }

  // No choice can help if the trusted facts are enough.
  trusted = @tighten(@owned_by(none))
  if blame.has_reached(trusted, conclusion) {
    found = blame.find(@algebra, @facts, trusted, conclusion)
    prove every position in found.positions {
      position < @owners.size and @owners[position] is none
    }

    return Findings { ways: [], blames: [found] }
  }

  var search = Search(@allowance, []), blames = List<Blame>()
  while search.next() is some(choice) {
    invariant search.allowance == @allowance and @match_up(blames, search.obstacles)
    invariant @all_show(blames, conclusion)
    invariant every way in search.accepted { @is_needed(way, blames) }
    invariant every way in search.accepted {
      any tightened: Grid { @works(way, tightened) }
    }

    proof blocks_the_same(self, blames, search.obstacles)
    tightened = @tighten_without(choice)
    if blame.has_reached(tightened, conclusion) {
      found = blame.find(@algebra, @facts, tightened, conclusion)
      search.block(@obstacle(found))
      blames.push(found)
    } else {
      prove @works(choice, tightened)
      prove every account in choice {
        @is_blocked(choice.filter(other => other != account), blames)
      } by {
        prove choice.filter(other => other != account).size < choice.size
        prove search.has_settled(choice.filter(other => other != account))
      }

      search.accept(choice)
      if wanted is :first { break }
    }
  }

  proof blocks_the_same(self, blames, search.obstacles)
  Findings { ways: search.accepted, blames }
}

// Given blames that block every choice between them, drops any that the others make needless.
pub fn Inquiry.without_spares(self, blames: [Blame]) -> List<Blame> {
  claim every found in result {
    any given in blames { identical(found, given) }
  }

  claim if @is_covered_by(blames) { @is_covered_by(result) }

  obstacles = blames.map(found => @obstacle(found))
  positions = choices.needed_among(obstacles, @allowance)
  needed = positions.map(position => blames[position])
  proof blocks_the_same(self, blames, obstacles)
  proof blocks_the_same(self, needed, positions.map(position => obstacles[position]))
  needed
}

fn Inquiry.obstacle(self, found: Blame) -> Obstacle {
  claim @is_obstacle_of(found, result)

  var accounts = List<Size>()
  for position in found.positions {
    if @owners[position] is some(account) { accounts.push_unique(account) }
  }

  accounts
}

// The obstacle has the untrusted accounts of just the blame's facts.
spec fn Inquiry.is_obstacle_of(self, found: Blame, obstacle: [Size]) -> Bool {
  (every position in found.positions {
    position < @owners.size and (if @owners[position] is some(account) { obstacle.has(account) })
  })
    and every account in obstacle {
      any position in found.positions { position < @owners.size and @owners[position] == account }
    }
}

spec fn Inquiry.match_up(self, blames: [Blame], obstacles: [Obstacle]) -> Bool {
  blames.size == obstacles.size
    and every at, found in blames { @is_obstacle_of(found, obstacles[at]) }
}

proof fn blocks_the_same(inquiry: Inquiry, blames: [Blame], obstacles: [Obstacle]) {
  require inquiry.match_up(blames, obstacles)

  claim every choice: Choice {
    choices.blocks(obstacles, choice) == inquiry.is_blocked(choice, blames)
  }
}

// A choice that leaves a contradiction standing doesn't work.
pub proof fn blocked_fails(inquiry: Inquiry, blames: [Blame], choice: Choice, tightened: Grid) {
  require inquiry.all_show(blames, :contradiction), inquiry.works(choice, tightened)

  claim not inquiry.is_blocked(choice, blames)

  prove every found in blames {
    if every position in found.positions { inquiry.stands(choice, position) } { false }
  } by {
    grid.survives_steps(inquiry.algebra, tightened, found.steps)
  }
}

// The table is right about the world, and so is each fact that the choice leaves standing.
pub spec fn Inquiry.is_true_of(self, world: World, choice: [Size]) -> Bool {
  world.fits(@algebra, @thing_count) and every position, fact in @facts {
    if @stands(choice, position) { fact.relation.has(world.at(fact.from, fact.to)) }
  }
}

// Nothing that's true of this world is missing.
pub spec fn keep(left: [List<BitSet>], world: World) -> Bool {
  every a, row in left {
    every b, cell in row { cell.has(world.at(a, b)) }
  }
}

// Returns the relations from each thing to each that some working choice leaves.
pub fn Inquiry.left_by_any_choice(self) -> List<List<BitSet>> {
  claim is_square(result, @thing_count)
  claim every world: World {
    every choice: Choice {
      if choice.size <= @allowance and @is_true_of(world, choice) { keep(result, world) }
    }
  }

  var left = List.filled(@thing_count, List.filled(@thing_count, BitSet.new()))
  trusted = @tighten(@owned_by(none))
  prove every world: World {
    every choice: Choice {
      if @is_true_of(world, choice) { trusted.keeps(world) }
    }
  }

  @gather(edit left, trusted, 0, @allowance)
  left
}

// Adds what's left by each way to set aside `spare` more accounts, from `first` on. The grid has
// the facts that stand among the earlier ones. Setting fewer aside would leave no more.
fn Inquiry.gather(
  self,
  edit left: List<List<BitSet>>,
  take known: Grid,
  first: Size,
  spare: Allowance,
) {
  proved require known.is_ready_for(@algebra, @facts), known.cells.size == @thing_count
  proved require is_square(left, @thing_count)
  decreases spare

  claim terminates
  claim is_square(left, @thing_count)
  claim every world: World {
    if keep(old left, world) or @is_reachable(world, old known, first, spare) { keep(left, world) }
  }

  spec start = known
  for account in first..@account_count {
    invariant known.is_ready_for(@algebra, @facts) and known.cells.size == @thing_count
    invariant is_square(left, @thing_count)
    invariant every world: World {
      if keep(old left, world) or @is_reachable(world, start, first, spare) {
        keep(left, world) or @is_reachable(world, known, account, spare)
      }
    }

    if @account_count - account <= spare { break }

    // The later accounts could only narrow the grid further.
    if known.is_contradictory or includes(left, known.cells) { return }

    // allow(deep-input): each level sets an account aside, so it's no deeper than the allowance.
    if spare > 0 { @gather(edit left, copy known, account + 1, spare - 1) }
    spec before = known
    positions = @owned_by(account)
    known = known.along_with(@algebra, @facts, positions)
    prove every world: World {
      if @is_reachable(world, before, account, spare) {
        keep(left, world) or @is_reachable(world, known, account + 1, spare)
      }
    } by {
      stands_or_not(self, world, before, account, spare, positions)
    }
  }

  if not known.is_contradictory { include(edit left, known.cells) }
}

// The grid keeps the world, and no more than `spare` accounts from `first` on are wrong about it.
spec fn Inquiry.is_reachable(self, world: World, known: Grid, first: Int, spare: Int) -> Bool {
  known.keeps(world) and @has_few_wrong(world, first, spare)
}

spec fn Inquiry.has_few_wrong(self, world: World, first: Int, spare: Int) -> Bool {
  any choice: Choice {
    @is_true_of(world, choice) and count_from(choice, first) <= spare
  }
}

spec fn count_from(choice: [Size], first: Int) -> Int {
  claim 0 <= result <= choice.size

  choice.count(account => account >= first)
}

proof fn one_fewer(choice: [Size], account: Size) {
  claim count_from(choice, account + 1) + (if choice.has(account) { 1 } else { 0 })
    <= count_from(choice, account)
}

proof fn stands_or_not(
  inquiry: Inquiry,
  world: World,
  known: Grid,
  account: Size,
  spare: Int,
  positions: [Size],
) {
  require inquiry.has_few_wrong(world, account, spare)
  require every position in positions {
    position < inquiry.owners.size and inquiry.owners[position] == account
  }

  claim (spare > 0 and inquiry.has_few_wrong(world, account + 1, spare - 1))
    or (grid.are_true(inquiry.facts, positions, world)
      and inquiry.has_few_wrong(world, account + 1, spare))

  prove every choice: Choice {
    count_from(choice, account + 1) + (if choice.has(account) { 1 } else { 0 })
      <= count_from(choice, account)
  } by {
    one_fewer(choice, account)
  }
}

fn includes(left: [List<BitSet>], cells: [List<BitSet>]) -> Bool {
  proved require is_square(left, cells.size), is_square(cells, cells.size)

  claim if result {
    every world: World {
      if keep(cells, world) { keep(left, world) }
    }
  }

  for a, row in cells {
    for b, cell in row {
      if not left[a][b].has_all(cell) { return false }
    }
  }

  true
}

fn include(edit left: List<List<BitSet>>, cells: [List<BitSet>]) {
  proved require is_square(left, cells.size), is_square(cells, cells.size)

  claim is_square(left, cells.size)
  claim every world: World {
    if keep(old left, world) or keep(cells, world) { keep(left, world) }
  }

  for a, row in cells {
    for b, cell in row { left[a][b].add_all(cell) }
  }
}
