// Weighs accounts of numbered things, by tightening the facts that each choice leaves standing.
//
// Fewer facts never rule out more. So once some facts are found to lead to a conclusion, no choice
// that leaves them standing has to be tried.

import ./algebra { Algebra }
import ./blame { Blame, Conclusion }
import ./choices { Allowance, Choice, Obstacle, Search }
import ./grid { Fact, Grid }

pub data Inquiry {
  algebra: Algebra,
  thing_count: Size,
  facts: List<Fact>,
  // The number of each fact's account, or none if it's trusted.
  owners: List<Size?>,
  account_count: Size,
  allowance: Allowance,
}

// Some choices that avoid a conclusion, in order, and the facts that blocked the others.
pub data Findings { ways: List<Choice>, blames: List<Blame> }

// Returns the positions of the facts that stand.
pub fn Inquiry.standing(self, choice: [Size]) -> List<Size> {
  all = List.filled_by(@facts.size, position => Size(position))
  all.filter(position => @stands(choice, position))
}

fn Inquiry.stands(self, choice: [Size], position: Size) -> Bool {
  account = @owners[position] else return true
  not choice.has(account)
}

pub fn Inquiry.leaves_standing(self, choice: [Size], found: Blame) -> Bool {
  found.positions.all(position => @stands(choice, position))
}

pub fn Inquiry.tighten(self, choice: [Size]) -> Grid {
  grid.tighten(@algebra, @thing_count, @facts, @standing(choice))
}

// Finds each choice that avoids the conclusion and has no account to spare.
pub fn Inquiry.ways_around(self, conclusion: Conclusion) -> Findings {
  // No choice can help if the trusted facts are enough.
  everyone = List.filled_by(@account_count, account => Size(account))
  if @blame_under(everyone, conclusion) is some(found) {
    return Findings { ways: [], blames: [found] }
  }

  var search = Search(@allowance, []), blames = List<Blame>()
  while search.next() is some(choice) {
    if @blame_under(choice, conclusion) is some(found) {
      search.block(@obstacle(found))
      blames.push(found)
    } else {
      search.accept(choice)
    }
  }

  Findings { ways: search.accepted, blames }
}

// Given blames that block every choice between them, drops any that the others make needless.
pub fn Inquiry.without_spares(self, blames: [Blame]) -> List<Blame> {
  obstacles = blames.map(found => @obstacle(found))
  choices.needed_among(obstacles, @allowance).map(position => blames[position])
}

// Returns facts that the choice leaves standing and that lead to the conclusion, if there are any.
fn Inquiry.blame_under(self, choice: [Size], conclusion: Conclusion) -> Blame? {
  tightened = @tighten(choice)
  if not blame.has_reached(tightened, conclusion) { return none }
  blame.find(@algebra, @facts, tightened, conclusion)
}

fn Inquiry.obstacle(self, found: Blame) -> Obstacle {
  Set.of(found.positions.filter_map(position => @owners[position])).keys()
}
