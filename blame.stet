// Finds the facts and the steps that a conclusion rests on.

import ./algebra { Algebra }
import ./grid { Fact, Grid, Step }
import ./laws
import ./proofs/grid/reasons
import ./worlds { World }

// The positions of some facts, in rising order, and the steps from them to a conclusion.
pub data Blame { positions: List<Size>, steps: List<Step>, conclusion: Conclusion }

// That there's a contradiction, or that a basic relation can't hold from one thing to another.
pub type Conclusion = contradiction | ruled_out(Size, Size, Size)

// A contradiction rules out everything.
pub fn has_reached(tightened: Grid, conclusion: Conclusion) -> Bool {
  tightened.is_contradictory
    or (conclusion is :ruled_out(from, basic, to) and not tightened.cells[from][to].has(basic))
}

// A contradiction holds of no world at all.
pub spec fn holds(conclusion: Conclusion, world: World) -> Bool {
  conclusion is :ruled_out(from, basic, to) and world.at(from, to) != basic
}

pub spec fn is_shown(algebra: Algebra, steps: [Step], conclusion: Conclusion) -> Bool {
  match conclusion {
    :contradiction => reasons.end_in_nothing(algebra, steps)
    :ruled_out(from, basic, to) => not reasons.is_left(algebra, steps, from, basic, to)
  }
}

// The steps follow from these facts alone and reach the conclusion, so it holds wherever they do.
pub spec fn Blame.is_sound(self, algebra: Algebra, thing_count: Int, facts: [Fact]) -> Bool {
  opaque
  reasons.all_follow(algebra, thing_count, facts, @steps)
    and is_shown(algebra, @steps, @conclusion)
    and (every position: Size {
      if reasons.cite(@steps, position) { @positions.has(position) }
    })
    and every world: World {
      if world.fits(algebra, thing_count) and grid.are_true(facts, @positions, world) {
        holds(@conclusion, world)
      }
    }
}

// Returns facts that are enough for a conclusion that the grid has reached, none of which could be
// left out. If the grid is contradictory, they may be a contradiction instead.
internal fn find(algebra: Algebra, facts: [Fact], whole: Grid, conclusion: Conclusion) -> Blame {
  proved require laws.is_lawful(algebra), whole.is_explained(algebra)
  proved require if conclusion is :contradiction { whole.is_contradictory }

  claim result.is_sound(algebra, whole.cells.size, facts)
  claim every position in result.positions { reasons.cite(whole.steps, position) }
  claim result.conclusion == conclusion
    or (whole.is_contradictory and result.conclusion is :contradiction)

  thing_count = whole.cells.size

  // The steps may have used far more facts than the conclusion needs.
  reached: Conclusion = if whole.is_contradictory { :contradiction } else { conclusion }
  suspects = cited_by(steps_behind(algebra, whole, reached))
  nothing_known = grid.tighten(algebra, thing_count, facts, [])
  positions = facts_needed(algebra, facts, nothing_known, suspects, conclusion)

  // Starting again from just these facts shows that they're enough, and gives steps that use no
  // others.
  again = grid.tighten(algebra, thing_count, facts, positions)
  if not has_reached(again, conclusion) { panic("the facts behind a conclusion don't lead to it") }
  shown = if again.is_contradictory { reached } else { conclusion }
  Blame { positions, steps: steps_behind(algebra, again, shown), conclusion: shown }
}

// Returns the positions of the facts that a contradiction's steps used, which may be more than it
// needs. Unlike `find`, it does no more tightening.
internal fn behind_contradiction(algebra: Algebra, whole: Grid) -> List<Size> {
  proved require whole.is_explained(algebra), whole.is_contradictory

  claim every position in result { reasons.cite(whole.steps, position) }
  claim every world: World {
    if world.fits(algebra, whole.cells.size) {
      any position in result {
        whole.facts.get(position) is some(fact) and not fact.is_true_of(world)
      }
    }
  }

  steps = steps_behind(algebra, whole, :contradiction)
  positions = cited_by(steps)
  prove every world: World {
    if world.fits(algebra, whole.cells.size)
        and (every position in positions {
          if whole.facts.get(position) is some(fact) { fact.is_true_of(world) }
        }) {
      false
    }
  } by {
    reasons.steps_spare_the_truth(algebra, whole.cells.size, whole.facts, steps, world)
  }

  positions
}

// Given suspects that reach the conclusion along with what's known, returns some that still do and
// have none to spare. Halving clears many suspects at once, and each trial carries on from what's
// known, so the work depends on how many are needed more than on how many there are.
fn facts_needed(
  algebra: Algebra,
  facts: [Fact],
  take known: Grid,
  suspects: [Size],
  conclusion: Conclusion,
) -> List<Size> {
  proved require laws.is_lawful(algebra), known.is_ready_for(algebra, facts)
  decreases suspects.size

  claim every position in result { suspects.has(position) }

  if has_reached(known, conclusion) { return [] }
  if suspects.size <= 1 { return suspects }

  (early, late) = (suspects[..suspects.size / 2], suspects[suspects.size / 2..])
  with_late = known.along_with(algebra, facts, late)
  early_needed = facts_needed(algebra, facts, with_late, early, conclusion)
  with_early = known.along_with(algebra, facts, early_needed)
  early_needed + facts_needed(algebra, facts, with_early, late, conclusion)
}

// Returns the position of the step that reached the conclusion.
fn last_step(algebra: Algebra, tightened: Grid, conclusion: Conclusion) -> Size {
  :ruled_out(from, basic, to) = conclusion else return tightened.steps.size - 1
  found = tightened.steps.find_where(step => if step.from == from and step.to == to {
    step.removed.has(basic)
  } else {
    step.from == to and step.to == from and step.removed.has(algebra.reverses[basic])
  })

  found else panic("each relation that's ruled out has its step")
}

// Returns the step that reached the conclusion, after those that narrowed a pair that it relies on.
fn steps_behind(algebra: Algebra, tightened: Grid, conclusion: Conclusion) -> List<Step> {
  proved require tightened.is_explained(algebra)
  proved require if conclusion is :contradiction { tightened.is_contradictory }

  claim reasons.all_follow(algebra, tightened.cells.size, tightened.facts, result)
  claim is_shown(algebra, result, conclusion)
  claim every position: Size {
    if reasons.cite(result, position) { reasons.cite(tightened.steps, position) }
  }

  last = last_step(algebra, tightened, conclusion)
  tightened.steps_at(relied_on(tightened.steps, last))
}

// Returns the positions of one step and of all that it relies on, however indirectly.
fn relied_on(steps: [Step], last: Size) -> List<Size> {
  require last < steps.size

  claim reasons.stands_alone(steps, result) and result.last() == last

  var needed = Set<(Size, Size)>(), positions = List<Size>()
  for at, step in reverse steps[..last + 1] {
    invariant if at <= last { positions.first() == last } else { positions.is_empty() }
    invariant every index, position in positions {
      at <= position <= last and every sooner in 0..index { positions[sooner] > position }
    }

    invariant every position in positions {
      every earlier in 0..position {
        if reasons.relies_on(steps[position], steps[earlier]) {
          if earlier < at {
            needed.has(grid.pair(steps[earlier].from, steps[earlier].to))
          } else {
            positions.has(earlier)
          }
        }
      }
    }

    if at < last and not needed.has(grid.pair(step.from, step.to)) { continue }
    needed.add(grid.pair(step.from, step.to))
    if step.reason is :chain(route) {
      needed.add(grid.pair(step.from, route.via))
      needed.add(grid.pair(route.via, step.to))
    }

    positions.push(at)
  }

  positions.reversed()
}

fn cited_by(steps: [Step]) -> List<Size> {
  steps.filter_map(step => if step.reason is :fact(position) { position } else { none })
}
