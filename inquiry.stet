// Weighs accounts of numbered things, by tightening the facts that each choice leaves standing.
//
// Fewer facts never rule out more. So once some facts are found to lead to a conclusion, no choice
// that leaves them standing has to be tried.

import bitset { BitSet }
import ./algebra { Algebra }
import ./blame { Blame, Conclusion }
import ./choices { Allowance, Choice, Obstacle, Search }
import ./grid { Fact, Grid }

pub data Inquiry {
  algebra: Algebra,
  thing_count: Size,
  facts: List<Fact>,
  // The number of each fact's account, or none if it's trusted.
  owners: List<Size?>,
  account_count: Size,
  allowance: Allowance,
}

pub type Wanted = first | all

// Some choices that avoid a conclusion, in order, and the facts that blocked the others.
pub data Findings { ways: List<Choice>, blames: List<Blame> }

// Returns the positions of the facts that stand.
pub fn Inquiry.standing(self, choice: [Size]) -> List<Size> {
  @positions().filter(position => @stands(choice, position))
}

// Returns the positions of one account's facts, or with none, those of the trusted facts.
fn Inquiry.owned_by(self, account: Size?) -> List<Size> {
  @positions().filter(position => @owners[position] == account)
}

fn Inquiry.positions(self) -> List<Size> { List.filled_by(@facts.size, position => Size(position)) }

fn Inquiry.stands(self, choice: [Size], position: Size) -> Bool {
  account = @owners[position] else return true
  not choice.has(account)
}

pub fn Inquiry.leaves_standing(self, choice: [Size], found: Blame) -> Bool {
  found.positions.all(position => @stands(choice, position))
}

pub fn Inquiry.tighten(self, chosen: [Size]) -> Grid {
  grid.tighten(@algebra, @thing_count, @facts, chosen)
}

// Finds the choices that work without reaching the conclusion, and have no account to spare.
pub fn Inquiry.ways_around(self, conclusion: Conclusion, wanted: Wanted) -> Findings {
  // No choice can help if the trusted facts are enough.
  if @blame_among(@owned_by(none), conclusion) is some(found) {
    return Findings { ways: [], blames: [found] }
  }

  var search = Search(@allowance, []), blames = List<Blame>()
  while search.next() is some(choice) {
    if @blame_among(@standing(choice), conclusion) is some(found) {
      search.block(@obstacle(found))
      blames.push(found)
    } else {
      search.accept(choice)
      if wanted is :first { break }
    }
  }

  Findings { ways: search.accepted, blames }
}

// Given blames that block every choice between them, drops any that the others make needless.
pub fn Inquiry.without_spares(self, blames: [Blame]) -> List<Blame> {
  obstacles = blames.map(found => @obstacle(found))
  choices.needed_among(obstacles, @allowance).map(position => blames[position])
}

// Returns some of the chosen facts that lead to the conclusion, if any do.
fn Inquiry.blame_among(self, chosen: [Size], conclusion: Conclusion) -> Blame? {
  tightened = @tighten(chosen)
  if not blame.has_reached(tightened, conclusion) { return none }
  blame.find(@algebra, @facts, tightened, conclusion)
}

fn Inquiry.obstacle(self, found: Blame) -> Obstacle {
  Set.of(found.positions.filter_map(position => @owners[position])).keys()
}

// Returns the relations from each thing to each that some working choice leaves.
pub fn Inquiry.left_by_any_choice(self) -> List<List<BitSet>> {
  var left = List.filled(@thing_count, List.filled(@thing_count, BitSet.new()))
  @gather(edit left, @tighten(@owned_by(none)), 0, @allowance)
  left
}

// Adds what's left by each way to set aside `spare` more accounts, from `first` on. The grid has
// the facts that stand among the earlier ones. Setting fewer aside would leave no more.
fn Inquiry.gather(
  self,
  edit left: List<List<BitSet>>,
  take known: Grid,
  first: Size,
  spare: Allowance,
) {
  for account in first..@account_count {
    if @account_count - account <= spare { break }

    // The later accounts could only narrow the grid further.
    if known.is_contradictory or includes(left, known.cells) { return }
    if spare > 0 { @gather(edit left, copy known, account + 1, spare - 1) }
    known = known.along_with(@algebra, @facts, @owned_by(account))
  }

  if not known.is_contradictory { include(edit left, known.cells) }
}

fn includes(left: [List<BitSet>], cells: [List<BitSet>]) -> Bool {
  for a, row in cells {
    for b, cell in row {
      if not left[a][b].has_all(cell) { return false }
    }
  }

  true
}

fn include(edit left: List<List<BitSet>>, cells: [List<BitSet>]) {
  for a, row in cells {
    for b, cell in row { left[a][b].add_all(cell) }
  }
}
