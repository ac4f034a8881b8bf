// Finds the facts and the steps that a conclusion rests on.

import ./algebra { Algebra }
import ./grid { Fact, Grid, Step }
import ./worlds { World }

// The positions of some facts, in rising order, and the steps from them to a conclusion.
pub data Blame { positions: List<Size>, steps: List<Step> }

// That there's a contradiction, or that a basic relation can't hold from one thing to another.
pub type Conclusion = contradiction | ruled_out(Size, Size, Size)

pub fn has_reached(tightened: Grid, conclusion: Conclusion) -> Bool {
  match conclusion {
    :contradiction => tightened.is_contradictory
    :ruled_out(from, basic, to) => not tightened.cells[from][to].has(basic)
  }
}

// A contradiction holds of no world at all.
pub spec fn holds(conclusion: Conclusion, world: World) -> Bool {
  conclusion is :ruled_out(from, basic, to) and world.at(from, to) != basic
}

// Returns facts that are enough for a conclusion that the grid has reached, none of which could be
// left out.
pub fn find(algebra: Algebra, facts: [Fact], whole: Grid, conclusion: Conclusion) -> Blame {
  claim every world: World {
    if world.fits(algebra, whole.cells.size) and grid.are_true(facts, result.positions, world) {
      holds(conclusion, world)
    }
  }

  thing_count = whole.cells.size
  var positions = cited_by(steps_behind(algebra, whole, conclusion))

  // The steps may have used a fact that they could have done without, so try without each.
  for suspect in copy positions {
    others = positions.filter(position => position != suspect)
    if has_reached(grid.tighten(algebra, thing_count, facts, others), conclusion) {
      positions = others
    }
  }

  // Starting again from just these facts shows that they're enough, and gives steps that use no
  // others.
  again = grid.tighten(algebra, thing_count, facts, positions)
  if not has_reached(again, conclusion) { panic("the facts behind a conclusion don't lead to it") }
  Blame { positions, steps: steps_behind(algebra, again, conclusion) }
}

// Returns the position of the step that reached the conclusion.
fn last_step(algebra: Algebra, tightened: Grid, conclusion: Conclusion) -> Size {
  :ruled_out(from, basic, to) = conclusion else return tightened.steps.size - 1
  found = tightened.steps.find_where(
    step => (step.from == from and step.to == to and step.removed.has(basic))
      or (step.from == to and step.to == from and step.removed.has(algebra.reverses[basic]))
  )
  found else panic("each relation that's ruled out has its step")
}

// Returns the step that reached the conclusion, after those that narrowed a pair that it relies on.
fn steps_behind(algebra: Algebra, tightened: Grid, conclusion: Conclusion) -> List<Step> {
  var needed = Set<(Size, Size)>(), steps = List<Step>()
  for step in reverse tightened.steps[..last_step(algebra, tightened, conclusion) + 1] {
    if not steps.is_empty() and not needed.has(grid.pair(step.from, step.to)) { continue }
    needed.add(grid.pair(step.from, step.to))
    if step.reason is :chain(route) {
      needed.add(grid.pair(step.from, route.via))
      needed.add(grid.pair(route.via, step.to))
    }

    steps.push(step)
  }

  steps.reversed()
}

fn cited_by(steps: [Step]) -> List<Size> {
  steps.filter_map(step => if step.reason is :fact(position) { position } else { none })
}
