// Searches for one relation for each pair of numbered things, by guessing and tightening again.
//
// A guess is one more fact, after those that were given. So the steps behind a contradiction show
// which guesses were at fault, and the search goes straight back to the latest of those.
//
// An early guess can leave too little room, in a way that takes very long to find out, as a gap
// between two talks does in a full day. So after enough dead ends, the search starts again and
// guesses differently. Each round is twice as patient as the last, so one of them finishes.

part shortlist
part proofs/guessing

import bitset { BitSet }
import ./algebra { Algebra }
import ./blame
import ./grid { Fact, Grid, Mark }
import ./laws
import ./proofs/grid/reasons
import ./worlds { World }

// A relation for each pair, or the suspects: the positions of some facts that can't all be true,
// though not all of them need be at fault.
pub type Answer = found(World) | impossible(BitSet)

// `forced_by` is none at first. If the guess turns out wrong, its opposite takes its place, with
// the positions of the facts and earlier guesses that leave no other way.
pub data Guess { fact: Fact, forced_by: BitSet? = none }

// The dead ends that the first round puts up with. Most searches meet fewer.
const first_patience = 20

// Carries on from a grid that has tightened some of its facts.
internal fn search(algebra: Algebra, start: Grid) -> Answer {
  proved require laws.is_lawful(algebra), start.is_ready_for(algebra, start.facts)
  proved require start.is_closed(algebra, start.cells.size, start.facts)

  claim if result is :found(world) { world.fits(algebra, start.cells.size) and start.keeps(world) }
  claim if result is :impossible(suspects) { are_to_blame(algebra, start, [], suspects) }

  // A pair's weight grows with each dead end that it's part of, in any round.
  var weights = List.filled(start.cells.size, List.filled(start.cells.size, 1))
  var patience = first_patience, is_packing = false
  loop {
    // The scheme's own order tends to keep things distinct, and the other packs them tightly.
    order = if is_packing { algebra.sharpest_first() } else { algebra.basics() }
    if search_round(algebra, start, order, patience, edit weights) is some(answer) { return answer }

    patience *= 2
    is_packing = not is_packing
  }
}

// Guesses relations in this order. Returns none if it meets more than `patience` dead ends.
fn search_round(
  algebra: Algebra,
  start: Grid,
  order: [Size],
  patience: Int,
  edit weights: List<List<Int>>,
) -> Answer? {
  proved require laws.is_lawful(algebra), start.is_ready_for(algebra, start.facts)
  proved require start.is_closed(algebra, start.cells.size, start.facts)

  claim if result is some(:found(world)) {
    world.fits(algebra, start.cells.size) and start.keeps(world)
  }

  claim if result is some(:impossible(suspects)) { are_to_blame(algebra, start, [], suspects) }

  // marks[at] is the grid as it stood before guesses[at].
  var known = copy start, guesses = List<Guess>(), marks = List<Mark>(), dead_ends = 0
  var shortlist = Shortlist(algebra, known, weights)
  loop {
    invariant comes_from(algebra, known, start, guesses) and shortlist.covers(algebra, known)
    invariant are_marked(algebra, known, start, guesses, marks)

    // A guess is only turned round once it has been ruled out, so no example is passed over.
    invariant are_in_order(algebra, start, guesses)

    guess = if known.is_contradictory {
      add_weight(edit weights, known)
      var suspects = BitSet.of(blame.behind_contradiction(algebra, known))
      forced =
        back_up(algebra, start, edit guesses, edit suspects) else return :impossible(suspects)

      dead_ends += 1
      if dead_ends > patience { return none }

      known.go_back(algebra, marks[guesses.size])
      marks.truncate(guesses.size)
      shortlist = Shortlist(algebra, known, weights)
      forced
    } else {
      pair = shortlist.best(algebra, known, weights) else return :found(only_world(algebra, known))
      Guess { fact: guess_for(known, pair, order) }
    }

    marks.push(known.mark())
    known.suppose(algebra, guess.fact)
    guesses.push(guess)
  }
}

// Drops the latest guess among the suspects and those after it, and returns its opposite. Returns
// none if no guess is left to change, and then the suspects are all facts that were given.
fn back_up(
  algebra: Algebra,
  start: Grid,
  edit guesses: List<Guess>,
  edit suspects: BitSet,
) -> Guess? {
  proved require are_in_order(algebra, start, guesses),
    are_to_blame(algebra, start, guesses, suspects)

  claim are_in_order(algebra, start, guesses)
  claim if result is some(forced) {
    forced.follows(algebra, start, guesses)
      and guesses.size < old guesses.size
      and identical(guesses, (old guesses)[..guesses.size])
  } else {
    are_to_blame(algebra, start, [], suspects)
  }

  while guesses.pop() is some(guess) {
    invariant are_in_order(algebra, start, guesses)
    invariant are_to_blame(algebra, start, guesses, suspects)

    if not suspects.remove(start.fact_count + guesses.size) { continue }
    earlier = guess.forced_by
      else return Guess { fact: guess.fact.opposite(algebra), forced_by: suspects }
    suspects.add_all(earlier)
  }

  none
}

// Guesses the first relation in this order that's left for the pair.
fn guess_for(known: Grid, pair: Candidate, order: [Size]) -> Fact {
  basic = order.first_where(basic => known.cells[pair.from][pair.to].has(basic))
    else panic("the order has every relation")
  Fact { from: pair.from, relation: BitSet.of([basic]), to: pair.to }
}

fn first(cell: BitSet) -> Size {
  cell.first_from(0) else panic("each pair has a relation left")
}

fn only_world(algebra: Algebra, known: Grid) -> World {
  proved require laws.is_lawful(algebra), known.is_closed(algebra, known.cells.size, known.facts)
  proved require is_decided(algebra, known)

  claim result.fits(algebra, known.cells.size) and known.keeps(result)

  world = World { between: known.cells.map(row => row.map(cell => first(cell))) }
  proof grid.only_world_fits(algebra, known, world)
  world
}
