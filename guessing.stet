// Searches for one relation for each pair of numbered things, by guessing and tightening again.
//
// A guess is one more fact, after those that were given. So the steps behind a contradiction show
// which guesses were at fault, and the search goes straight back to the latest of those.
//
// An early guess can leave too little room, in a way that takes very long to find out, as a gap
// between two talks does in a full day. So after enough dead ends, the search starts again and
// guesses differently. Each attempt is twice as patient as the last, so one of them finishes.

part shortlist, guesses

import bitset { BitSet }
import ./algebra { Algebra }
import ./blame
import ./grid { Fact, Grid }
import ./laws
import ./reasons
import ./worlds { World }

// A relation for each pair, or the positions of some facts that can't all be true.
pub type Answer = found(World) | impossible(BitSet)

// `forced_by` is none at first. If the guess turns out wrong, its opposite takes its place, with
// the positions of the facts and earlier guesses that leave no other way.
pub data Guess { fact: Fact, forced_by: BitSet? = none }

// The dead ends that the first attempt puts up with. Most searches meet fewer.
const first_patience = 20

// Carries on from a grid that has tightened some of `fact_count` facts.
internal fn search(algebra: Algebra, start: Grid, fact_count: Size) -> Answer {
  proved require laws.is_lawful(algebra), start.is_ready_for(algebra, start.facts)
  proved require start.is_closed(algebra, start.cells.size, start.facts)
  proved require fact_count == start.facts.size

  claim if result is :found(world) { world.fits(algebra, start.cells.size) and start.keeps(world) }
  claim if result is :impossible(culprits) { are_to_blame(algebra, start, [], culprits) }

  // A pair's weight grows with each dead end that it's part of, in any attempt.
  var weights = List.filled(start.cells.size, List.filled(start.cells.size, 1))
  var patience = first_patience, is_packing = false
  loop {
    // The scheme's own order tends to keep things distinct, and the other packs them tightly.
    order = if is_packing { algebra.sharpest_first() } else { algebra.basics() }
    if attempt(algebra, start, fact_count, order, patience, edit weights) is some(answer) {
      return answer
    }

    patience *= 2
    is_packing = not is_packing
  }
}

// Guesses relations in this order. Returns none if it meets more than `patience` dead ends.
fn attempt(
  algebra: Algebra,
  start: Grid,
  fact_count: Size,
  order: [Size],
  patience: Int,
  edit weights: List<List<Int>>,
) -> Answer? {
  proved require laws.is_lawful(algebra), start.is_ready_for(algebra, start.facts)
  proved require start.is_closed(algebra, start.cells.size, start.facts)
  proved require fact_count == start.facts.size

  claim if result is some(:found(world)) {
    world.fits(algebra, start.cells.size) and start.keeps(world)
  }

  claim if result is some(:impossible(culprits)) { are_to_blame(algebra, start, [], culprits) }

  var known = copy start, guesses = List<Guess>(), dead_ends = 0
  var shortlist = Shortlist(algebra, known, weights)
  loop {
    invariant comes_from(algebra, known, start, guesses) and shortlist.covers(algebra, known)

    // A guess is only turned round once it has been ruled out, so no example is passed over.
    invariant are_in_order(algebra, start, guesses)

    if known.is_contradictory {
      add_weight(edit weights, known)
      var culprits = BitSet.of(blame.behind_contradiction(algebra, known))
      if not back_up(algebra, proof_only(start), fact_count, edit guesses, edit culprits) {
        return :impossible(culprits)
      }

      dead_ends += 1
      if dead_ends > patience { return none }

      // Keeping a grid for each guess would take memory for every pair times every pair.
      known = replay(algebra, start, fact_count, guesses)
      shortlist = Shortlist(algebra, known, weights)
    } else {
      pair = shortlist.best(algebra, known, weights) else return :found(only_world(algebra, known))
      fact = guess_for(known, pair, order)
      known.suppose(algebra, fact_count + guesses.size, fact)
      guesses.push(Guess { fact })
    }
  }
}

// Turns the latest guess among the culprits into its opposite, and drops those after it. Returns
// false if no guess is left to change, and then the culprits are all facts that were given.
fn back_up(
  algebra: Algebra,
  start: ProofOnly<Grid>,
  fact_count: Size,
  edit guesses: List<Guess>,
  edit culprits: BitSet,
) -> Bool {
  proved require fact_count == start.facts.size
  proved require are_in_order(algebra, start, guesses),
    are_to_blame(algebra, start, guesses, culprits)

  claim are_in_order(algebra, start, guesses)
  claim result or are_to_blame(algebra, start, [], culprits)

  while guesses.pop() is some(guess) {
    invariant are_in_order(algebra, start, guesses)
    invariant are_to_blame(algebra, start, guesses, culprits)

    if not culprits.remove(fact_count + guesses.size) { continue }
    if guess.forced_by is some(earlier) {
      culprits.add_all(earlier)
    } else {
      guesses.push(Guess { fact: guess.fact.opposite(algebra), forced_by: culprits })
      return true
    }
  }

  false
}

fn replay(algebra: Algebra, start: Grid, fact_count: Size, guesses: [Guess]) -> Grid {
  proved require laws.is_lawful(algebra), comes_from(algebra, start, start, [])
  proved require fact_count == start.facts.size

  claim comes_from(algebra, result, start, guesses)

  var known = copy start
  for at, guess in guesses { known.suppose(algebra, fact_count + at, guess.fact) }
  known
}

// Guesses the first relation in this order that's left for the pair.
fn guess_for(known: Grid, pair: Candidate, order: [Size]) -> Fact {
  basic = order.first_where(basic => known.cells[pair.from][pair.to].has(basic))
    else panic("the order has every relation")
  Fact { from: pair.from, relation: BitSet.of([basic]), to: pair.to }
}

fn first(cell: BitSet) -> Size {
  cell.first_from(0) else panic("each pair has a relation left")
}

fn only_world(algebra: Algebra, known: Grid) -> World {
  proved require laws.is_lawful(algebra), known.is_closed(algebra, known.cells.size, known.facts)
  proved require is_decided(algebra, known)

  claim result.fits(algebra, known.cells.size) and known.keeps(result)

  world = World { between: known.cells.map(row => row.map(cell => first(cell))) }
  proof grid.only_world_fits(algebra, known, world)
  world
}
