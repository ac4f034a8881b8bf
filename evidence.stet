// Facts about numbered things, with the accounts that back each, and what stands when some of those
// are set aside. It has two searches among the choices, in ways.stet and gathering.stet.

part ways, gathering
part proofs/evidence, proofs/ways, proofs/gathering

import bitset { BitSet }
import ./algebra { Algebra, is_square }
import ./blame { Blame, Conclusion }
import ./choices { Allowance, Choice, Obstacle, Search }
import ./counting { numbers_below }
import ./grid { Fact, Grid }
import ./laws
import ./proofs/grid/reasons
import ./worlds { World }

pub type Evidence {
  pub readonly algebra: Algebra,
  pub readonly thing_count: Size,
  pub readonly facts: List<Fact>,
  pub readonly backers: List<Backers>,
  pub readonly allowance: Allowance,
}
  claim laws.is_lawful(@algebra) and @backers.size == @facts.size
  claim every fact in @facts { fact.from < @thing_count and fact.to < @thing_count }

// Those who say a fact. It stands until all of these accounts are set aside, or always if a trusted
// one says it too.
pub data Backers { accounts: List<Size> = [], is_trusted: Bool = false }

internal fn Evidence.new(
  take algebra: Algebra,
  thing_count: Size,
  take facts: List<Fact>,
  take backers: List<Backers>,
  allowance: Allowance,
) -> Evidence {
  proved require laws.is_lawful(algebra), backers.size == facts.size
  proved require every fact in facts { fact.from < thing_count and fact.to < thing_count }

  Evidence { algebra, thing_count, facts, backers, allowance }
}

// Takes the number of a fact's one account, or none if that's trusted.
pub fn Backers.of(owner: Size?) -> Backers {
  claim result.is_just(owner)

  if owner is some(account) {
    Backers { accounts: [account] }
  } else {
    Backers { is_trusted: true }
  }
}

pub fn Backers.add(edit self, more: Backers) {
  claim every choice: Choice {
    @stand(choice) == ((old self).stand(choice) or more.stand(choice))
  }

  @accounts.extend(more.accounts)
  @is_trusted = @is_trusted or more.is_trusted
}

// Returns the one way to write these backers, so that the same ones always make the same pool.
pub fn Backers.in_order(self) -> Backers {
  claim every choice: Choice { result.stand(choice) == @stand(choice) }

  if @is_trusted { Backers.of(none) } else { Backers { accounts: choices.in_order(@accounts) } }
}

// Returns the positions of the facts that stand.
pub fn Evidence.standing(self, choice: [Size]) -> List<Size> {
  claim every position: Size { result.has(position) == @stands(choice, position) }

  @positions().filter(position => not @is_set_aside(choice, position))
}

pub fn Evidence.leaves_standing(self, choice: [Size], found: Blame) -> Bool {
  claim result == every position in found.positions { @stands(choice, position) }

  not found.positions.any(position => @is_set_aside(choice, position))
}

fn Evidence.is_set_aside(self, choice: [Size], position: Size) -> Bool {
  not @backers[position].is_trusted and choices.has_all(choice, @backers[position].accounts)
}

fn Evidence.positions(self) -> List<Size> { numbers_below(@facts.size) }

// Tightens the facts that a choice leaves standing.
pub fn Evidence.tighten_without(self, choice: [Size]) -> Grid {
  claim result.cells.size == @thing_count and result.is_ready_for(@algebra, @facts)
  claim every position: Size {
    if reasons.cite(result.steps, position) { @stands(choice, position) }
  }

  claim result.is_contradictory or @works(choice, result)
  claim every other: Grid {
    if @works(choice, other) { not result.is_contradictory }
  }

  tightened = @tighten(@standing(choice))
  prove every other: Grid {
    if @works(choice, other) { not tightened.is_contradictory }
  } by {
    grid.survives_steps(@algebra, other, @facts, tightened.steps)
  }

  tightened
}

fn Evidence.tighten(self, chosen: [Size]) -> Grid {
  grid.tighten(@algebra, @thing_count, @facts, chosen)
}
