// What the claims about culprits mean by facts that clash, and why the things that they don't
// mention make no difference. Nothing here is built.

part of culprits

// The table is right about no world that all the facts at these positions are true of.
pub spec fn clash(algebra: Algebra, thing_count: Int, facts: [Fact], positions: [Size]) -> Bool {
  every world: World {
    if world.fits(algebra, thing_count) { not grid.are_true(facts, positions, world) }
  }
}

// The table is right about some world that they're all true of, but for the one that's spared.
pub spec fn agree_without(
  algebra: Algebra,
  thing_count: Int,
  facts: [Fact],
  positions: [Size],
  spared: Int,
) -> Bool {
  any world: World {
    world.fits(algebra, thing_count) and every position in positions {
      position == spared or (facts.get(position) is some(fact) and fact.is_true_of(world))
    }
  }
}

// The facts are about these things, and a list could hold them all.
spec fn are_about(thing_count: Int, facts: [Fact]) -> Bool {
  thing_count <= Size.max_items()
    and every fact in facts { fact.from < thing_count and fact.to < thing_count }
}

// They're the same facts, with each thing's position among `things` in place of its number.
spec fn are_renumbered(facts: [Fact], things: Set<Size>, renumbered: [Fact]) -> Bool {
  renumbered.size == facts.size and every position, fact in facts {
    things.position(fact.from) == renumbered[position].from
      and things.position(fact.to) == renumbered[position].to
      and identical(fact.relation, renumbered[position].relation)
  }
}

// Each thing that the facts don't mention can be the same as one that they do.
proof fn example_extends(
  algebra: Algebra,
  thing_count: Size,
  facts: [Fact],
  things: Set<Size>,
  renumbered: [Fact],
  world: World,
) {
  require are_about(thing_count, facts), are_renumbered(facts, things, renumbered), things.size > 0
  require world.fits(algebra, things.size), every fact in renumbered { fact.is_true_of(world) }

  claim any whole: World {
    whole.fits(algebra, thing_count) and every fact in facts { fact.is_true_of(whole) }
  }

  picked = range_list(0, thing_count).map(thing => things.position(thing) else 0)
  worlds.picked_fit(algebra, things.size, world, picked)
}

// Facts that were true of all the things would be true of those that they mention.
proof fn clash_extends(
  algebra: Algebra,
  thing_count: Size,
  facts: [Fact],
  things: Set<Size>,
  renumbered: [Fact],
  suspects: [Size],
) {
  require are_renumbered(facts, things, renumbered), every thing in things { thing < thing_count }
  require clash(algebra, things.size, renumbered, suspects)

  claim clash(algebra, thing_count, facts, suspects)

  prove every world: World {
    if world.fits(algebra, thing_count) and grid.are_true(facts, suspects, world) { false }
  } by {
    worlds.picked_fit(algebra, thing_count, world, things.keys())
  }
}
