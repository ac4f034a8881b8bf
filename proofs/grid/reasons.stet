// What the claims about tightening mean by a step that follows from its reason. Nothing here is
// built.

import ../../algebra { Algebra }
import ../../grid { Fact, Reason, Step }
import ../../worlds { World }

// The step removes this relation from a to b, or its reverse from b to a.
pub spec fn removes(algebra: Algebra, step: Step, a: Int, basic: Int, b: Int) -> Bool {
  if step.from == a and step.to == b { return step.removed.has(basic) }
  step.from == b
    and step.to == a
    and algebra.reverses.get(basic) is some(reverse)
    and step.removed.has(reverse)
}

// None of the steps removes this relation from a to b.
pub spec fn is_left(algebra: Algebra, steps: [Step], a: Int, basic: Int, b: Int) -> Bool {
  opaque
  every step in steps { not removes(algebra, step, a, basic, b) }
}

// Each step follows from its reason and from the steps before it.
pub spec fn all_follow(algebra: Algebra, thing_count: Int, facts: [Fact], steps: [Step]) -> Bool {
  every at, step in steps { follows(algebra, thing_count, facts, steps[..at], step) }
}

// The step's reason is true, and it removes just what was left that the reason doesn't allow.
pub spec fn follows(
  algebra: Algebra,
  thing_count: Int,
  facts: [Fact],
  before: [Step],
  step: Step,
) -> Bool {
  opaque
  step.from < thing_count
    and step.to < thing_count
    and is_true(algebra, thing_count, facts, before, step.from, step.to, step.reason)
    and every basic in 0..algebra.size {
      step.removed.has(basic)
        == (is_left(algebra, before, step.from, basic, step.to)
          and not allows(algebra, facts, step.reason, basic))
    }
}

// The reason is about this pair, and a route has just what the steps before it have left.
pub spec fn is_true(
  algebra: Algebra,
  thing_count: Int,
  facts: [Fact],
  before: [Step],
  from: Int,
  to: Int,
  reason: Reason,
) -> Bool {
  match reason {
    :same_thing => from == to
    :fact(position) => facts.get(position) is some(fact) and fact.from == from and fact.to == to
    :chain(route) => route.via < thing_count
      and route.via != from
      and route.via != to
      and every basic in 0..algebra.size {
        route.first.has(basic) == is_left(algebra, before, from, basic, route.via)
          and route.second.has(basic) == is_left(algebra, before, route.via, basic, to)
      }
  }
}

pub spec fn allows(algebra: Algebra, facts: [Fact], reason: Reason, basic: Int) -> Bool {
  match reason {
    :same_thing => basic == algebra.identity
    :fact(position) => facts.get(position) is some(fact) and fact.relation.has(basic)
    :chain(route) => algebra.leads_to(route.first, route.second, basic)
  }
}

// One of the steps has the fact at this position as its reason.
pub spec fn cite(steps: [Step], position: Int) -> Bool {
  opaque
  any step in steps { step.reason is :fact(cited) and cited == position }
}

// The last step leaves its pair with no relation at all.
pub spec fn end_in_nothing(algebra: Algebra, steps: [Step]) -> Bool {
  steps.last() is some(last)
    and every basic in 0..algebra.size { not is_left(algebra, steps, last.from, basic, last.to) }
}

pub spec fn is_about(step: Step, a: Int, b: Int) -> Bool {
  (step.from == a and step.to == b) or (step.from == b and step.to == a)
}

// The earlier step narrowed the step's own pair, or one of the two on its route.
pub spec fn relies_on(step: Step, earlier: Step) -> Bool {
  is_about(earlier, step.from, step.to)
    or (step.reason is :chain(route)
      and (is_about(earlier, step.from, route.via) or is_about(earlier, route.via, step.to)))
}

// The positions pick some of the steps, in their order.
pub spec fn is_selection(steps: [Step], positions: [Size]) -> Bool {
  every at, position in positions {
    position < steps.size and every earlier in 0..at { positions[earlier] < position }
  }
}

// Each step that's picked comes with all those that it relies on.
pub spec fn stands_alone(steps: [Step], positions: [Size]) -> Bool {
  is_selection(steps, positions) and every position in positions {
    every earlier in 0..position {
      if relies_on(steps[position], steps[earlier]) { positions.has(earlier) }
    }
  }
}

pub spec fn are_picked(steps: [Step], positions: [Size], picked: [Step]) -> Bool {
  is_selection(steps, positions)
    and picked.size == positions.size
    and every at, position in positions { identical(picked[at], steps[position]) }
}

pub proof fn left_after(algebra: Algebra, steps: [Step], step: Step) {
  claim every a: Int {
    every basic: Int {
      every b: Int {
        is_left(algebra, steps + [step], a, basic, b)
          == (is_left(algebra, steps, a, basic, b) and not removes(algebra, step, a, basic, b))
      }
    }
  }
}

pub proof fn left_both_ways(algebra: Algebra, steps: [Step], a: Int, b: Int) {
  require a != b

  claim every basic, reverse in algebra.reverses {
    is_left(algebra, steps, a, basic, b) == is_left(algebra, steps, b, reverse, a)
  }
}

pub proof fn one_more_follows(
  algebra: Algebra,
  thing_count: Int,
  facts: [Fact],
  steps: [Step],
  step: Step,
) {
  require all_follow(algebra, thing_count, facts, steps)
  require follows(algebra, thing_count, facts, steps, step)

  claim all_follow(algebra, thing_count, facts, steps + [step])
}

// The steps remove nothing that's true of this world.
pub spec fn spare(algebra: Algebra, thing_count: Int, steps: [Step], world: World) -> Bool {
  every a in 0..thing_count {
    every b in 0..thing_count { is_left(algebra, steps, a, world.at(a, b), b) }
  }
}

proof fn step_spares_the_truth(
  algebra: Algebra,
  thing_count: Int,
  facts: [Fact],
  before: [Step],
  step: Step,
  world: World,
) {
  require world.fits(algebra, thing_count), spare(algebra, thing_count, before, world)
  require follows(algebra, thing_count, facts, before, step)
  require if step.reason is :fact(position) and facts.get(position) is some(fact) {
    fact.is_true_of(world)
  }

  claim spare(algebra, thing_count, before + [step], world)

  if step.reason is :chain(route) { prove world.fits_at(algebra, step.from, route.via, step.to) }
}

// Steps that only cite true facts never lead to a contradiction.
pub proof fn steps_spare_the_truth(
  algebra: Algebra,
  thing_count: Int,
  facts: [Fact],
  steps: [Step],
  world: World,
) {
  require world.fits(algebra, thing_count), all_follow(algebra, thing_count, facts, steps)
  require every step in steps {
    if step.reason is :fact(position) and facts.get(position) is some(fact) {
      fact.is_true_of(world)
    }
  }

  claim spare(algebra, thing_count, steps, world) and not end_in_nothing(algebra, steps)

  last = steps.last() else return
  before = steps[..steps.size - 1]
  steps_spare_the_truth(algebra, thing_count, facts, before, world)
  step_spares_the_truth(algebra, thing_count, facts, before, last, world)
}

// Steps that hold all that was done to a pair leave it as the whole list does.
pub proof fn picked_leave_the_same(
  algebra: Algebra,
  steps: [Step],
  positions: [Size],
  picked: [Step],
  a: Int,
  b: Int,
) {
  require are_picked(steps, positions, picked)
  require every position, step in steps {
    if is_about(step, a, b) { positions.has(position) }
  }

  claim every basic in 0..algebra.size {
    is_left(algebra, picked, a, basic, b) == is_left(algebra, steps, a, basic, b)
  }
}

proof fn picked_step_follows(
  algebra: Algebra,
  thing_count: Int,
  facts: [Fact],
  steps: [Step],
  positions: [Size],
  picked: [Step],
  at: Int,
) {
  require all_follow(algebra, thing_count, facts, steps)
  require are_picked(steps, positions, picked), stands_alone(steps, positions)
  require 0 <= at < picked.size

  claim follows(algebra, thing_count, facts, picked[..at], picked[at])

  step = picked[at]
  before = steps[..positions[at]]

  picked_leave_the_same(algebra, before, positions[..at], picked[..at], step.from, step.to)

  // Both halves of a route stand as they did among all the steps.
  if step.reason is :chain(route) {
    picked_leave_the_same(algebra, before, positions[..at], picked[..at], step.from, route.via)
    picked_leave_the_same(algebra, before, positions[..at], picked[..at], route.via, step.to)
  }
}

pub proof fn picked_follow(
  algebra: Algebra,
  thing_count: Int,
  facts: [Fact],
  steps: [Step],
  positions: [Size],
  picked: [Step],
) {
  require all_follow(algebra, thing_count, facts, steps)
  require are_picked(steps, positions, picked), stands_alone(steps, positions)

  claim all_follow(algebra, thing_count, facts, picked)

  prove every at, step in picked { follows(algebra, thing_count, facts, picked[..at], step) } by {
    picked_step_follows(algebra, thing_count, facts, steps, positions, picked, at)
  }
}
