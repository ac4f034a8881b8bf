// Finds the facts and the steps that a conclusion rests on.

import ./algebra { Algebra }
import ./grid { Fact, Grid, Step }

// The positions of some facts, in rising order, and the steps from them to a conclusion.
pub data Blame { positions: List<Size>, steps: List<Step> }

// Returns facts that are enough for a grid's contradiction, none of which could be left out.
pub fn find(algebra: Algebra, facts: [Fact], whole: Grid) -> Blame {
  thing_count = whole.cells.size
  var positions = cited_by(steps_behind(whole))

  // The steps may have used a fact that they could have done without, so try without each.
  for suspect in copy positions {
    others = positions.filter(position => position != suspect)
    if grid.tighten(algebra, thing_count, facts, others).is_contradictory { positions = others }
  }

  // Starting again from just these facts shows that they're enough, and gives steps that use no
  // others.
  proof_grid = grid.tighten(algebra, thing_count, facts, positions)
  if not proof_grid.is_contradictory { panic("the facts behind a conclusion don't lead to it") }
  Blame { positions, steps: steps_behind(proof_grid) }
}

// Returns the last step, and the earlier ones that narrowed a pair that it relies on.
fn steps_behind(tightened: Grid) -> List<Step> {
  var needed = Set<(Size, Size)>(), steps = List<Step>()
  for step in reverse tightened.steps {
    if not steps.is_empty() and not needed.has(grid.pair(step.from, step.to)) { continue }
    needed.add(grid.pair(step.from, step.to))
    if step.reason is :chain(route) {
      needed.add(grid.pair(step.from, route.via))
      needed.add(grid.pair(route.via, step.to))
    }

    steps.push(step)
  }

  steps.reversed()
}

fn cited_by(steps: [Step]) -> List<Size> {
  steps.filter_map(step => if step.reason is :fact(position) { position } else { none })
}
