// What the claims mean by relations that keep a world, and why gathering loses none that few enough
// accounts are wrong about. Nothing here is built.

part of evidence

// Nothing that's true of this world is missing.
pub spec fn keep(left: [List<BitSet>], world: World) -> Bool {
  every a, row in left {
    every b, cell in row { cell.has(world.at(a, b)) }
  }
}

// These relations keep every world that few enough accounts are wrong about.
pub spec fn Evidence.is_kept_by(self, left: [List<BitSet>]) -> Bool {
  every world: World {
    every choice: Choice {
      if choice.size <= @allowance and @is_true_of(world, choice) { keep(left, world) }
    }
  }
}

// The grid keeps the world, which is true but for a choice within these limits.
spec fn Evidence.is_reachable(
  self,
  world: World,
  known: Grid,
  aside: [Size],
  kept: [List<Size>],
) -> Bool {
  known.keeps(world) and @has_few_wrong(world, aside, kept)
}

spec fn Evidence.has_few_wrong(self, world: World, aside: [Size], kept: [List<Size>]) -> Bool {
  any choice: Choice {
    @is_within(choice, aside, kept) and @is_true_of(world, choice)
  }
}

spec fn Evidence.is_within(self, choice: [Size], aside: [Size], kept: [List<Size>]) -> Bool {
  choice.size <= @allowance
    and choices.contains(choice, aside)
    and every group in kept { not choices.contains(choice, group) }
}

// Either all of a fact's backers are among those who are wrong, or the fact is true.
proof fn goes_or_stands(
  evidence: Evidence,
  position: Size,
  aside: [Size],
  larger: [Size],
  kept: [List<Size>],
) {
  require position < evidence.backers.size
  require every account in larger {
    aside.has(account) or evidence.backers[position].accounts.has(account)
  }

  claim every world: World {
    if evidence.has_few_wrong(world, aside, kept) {
      evidence.has_few_wrong(world, larger, kept)
        or (evidence.facts[position].is_true_of(world)
          and evidence.has_few_wrong(world, aside, kept + [evidence.backers[position].accounts]))
    }
  }
}
