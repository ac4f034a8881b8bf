// What the claims mean by pooled facts that say the same as those that were given, and why the same
// choices then work. Nothing here is built.
//
// The lemmas limit a choice's size, which a program that proves them again can't take for granted.

part of pooling

spec fn Denial.is_made_by(self, algebra: Algebra, fact: Fact) -> Bool {
  if @basic >= algebra.size { return false }
  if fact.from <= fact.to {
    @from == fact.from and @to == fact.to and not fact.relation.has(@basic)
  } else {
    @from == fact.to and @to == fact.from and not fact.relation.has(algebra.reverses[@basic])
  }
}

spec fn Denial.is_within(self, algebra: Algebra, thing_count: Int) -> Bool {
  @from <= @to < thing_count and @basic < algebra.size
}

// One of the facts that this choice leaves standing makes the denial.
spec fn denies(said: Evidence, choice: [Size], denial: Denial) -> Bool {
  opaque
  any position, fact in said.facts {
    said.stands(choice, position) and denial.is_made_by(said.algebra, fact)
  }
}

// Whoever is set aside, the facts that stand deny the same relations.
spec fn say_the_same(one: Evidence, other: Evidence) -> Bool {
  identical(one.algebra, other.algebra)
    and one.thing_count == other.thing_count
    and one.allowance == other.allowance
    and every choice: Choice {
      every denial: Denial { denies(one, choice, denial) == denies(other, choice, denial) }
    }
}

spec fn is_backed(deniers: Map<Denial, Backers>, choice: [Size], denial: Denial) -> Bool {
  deniers.get(denial) is some(backers) and backers.stand(choice)
}

spec fn is_pooled(pools: Map<Pool, BitSet>, choice: [Size], denial: Denial) -> Bool {
  any pool, denied in pools {
    pool.from == denial.from
      and pool.to == denial.to
      and denied.has(denial.basic)
      and pool.backers.stand(choice)
  }
}

spec fn Denial.holds_in(self, tightened: Grid) -> Bool {
  @from < tightened.cells.size
    and @to < tightened.cells.size
    and not tightened.cells[@from][@to].has(@basic)
}

proof fn agrees_by_denials(algebra: Algebra, tightened: Grid, fact: Fact) {
  require tightened.is_explained(algebra),
    fact.from < tightened.cells.size,
    fact.to < tightened.cells.size

  claim tightened.agrees_with(algebra, fact) == every denial: Denial {
    if denial.is_made_by(algebra, fact) { denial.holds_in(tightened) }
  }

  // A fact from the higher number makes its denials about the reversed pair.
  if fact.from > fact.to { grid.cells_mirror(algebra, tightened, fact.from, fact.to) }

  // Each relation that the fact doesn't allow has its denial.
  prove every basic, reverse in algebra.reverses {
    if tightened.cells[fact.from][fact.to].has(basic) and not fact.relation.has(basic) {
      any denial: Denial {
        denial.is_made_by(algebra, fact) and not denial.holds_in(tightened)
      }
    }
  } by {
    made = if fact.from <= fact.to {
      Denial { from: fact.from, basic, to: fact.to }
    } else {
      Denial { from: fact.to, basic: reverse, to: fact.from }
    }

    prove made.is_made_by(algebra, fact) and not made.holds_in(tightened)
  }
}

proof fn works_by_denials(said: Evidence, choice: Choice, tightened: Grid) {
  require tightened.is_closed(said.algebra, said.thing_count, tightened.facts)

  claim said.works(choice, tightened) == every denial: Denial {
    if denies(said, choice, denial) { denial.holds_in(tightened) }
  }

  prove every fact in said.facts {
    tightened.agrees_with(said.algebra, fact) == every denial: Denial {
      if denial.is_made_by(said.algebra, fact) { denial.holds_in(tightened) }
    }
  } by {
    agrees_by_denials(said.algebra, tightened, fact)
  }
}

proof fn works_alike(pooled: Evidence, given: Evidence, choice: Choice, tightened: Grid) {
  require say_the_same(pooled, given), choice.size <= Size.max_items()

  claim pooled.works(choice, tightened) == given.works(choice, tightened)

  if not tightened.is_closed(given.algebra, given.thing_count, tightened.facts) { return }

  // For each of the two, working only depends on what's denied.
  works_by_denials(pooled, choice, tightened)
  works_by_denials(given, choice, tightened)
}

// The pooled facts that stand are true of a world if those that were given are.
proof fn truth_is_pooled(pooled: Evidence, given: Evidence, choice: Choice, world: World) {
  require say_the_same(pooled, given),
    given.is_true_of(world, choice),
    choice.size <= Size.max_items()

  claim pooled.is_true_of(world, choice)

  prove every fact in given.facts { world.fits_at(given.algebra, fact.from, fact.to, fact.to) }
  prove every denial: Denial {
    if denies(given, choice, denial) { world.at(denial.from, denial.to) != denial.basic }
  }

  prove every position, fact in pooled.facts {
    if pooled.stands(choice, position) { fact.is_true_of(world) }
  } by {
    (from, to) = grid.pair(fact.from, fact.to)
    prove world.fits_at(given.algebra, from, to, to)
    real = Denial { from, basic: world.at(from, to), to }
    prove not denies(pooled, choice, real)
    prove not real.is_made_by(pooled.algebra, fact)
  }
}

proof fn keeping_carries_over(pooled: Evidence, given: Evidence, left: [List<BitSet>]) {
  require say_the_same(pooled, given), pooled.is_kept_by(left)

  claim given.is_kept_by(left)

  prove every world: World {
    every choice: Choice {
      if given.is_true_of(world, choice) { pooled.is_true_of(world, choice) }
    }
  } by {
    truth_is_pooled(pooled, given, choice, world)
  }
}

// A way out of the pooled facts is a way out of those that were given.
proof fn way_out_carries_over(pooled: Evidence, given: Evidence, way: Choice, blames: [Blame]) {
  require say_the_same(pooled, given), pooled.all_show(blames, :contradiction)
  require pooled.can_work(way), pooled.is_needed(way, blames), way.size <= Size.max_items()

  claim given.is_way_out(way)

  can_work_alike(pooled, given, way)
  prove every account in way { not given.can_work(way.filter(other => other != account)) } by {
    others = way.filter(other => other != account)

    // Putting an account back fails for the given facts, since it fails for the pooled ones.
    can_work_alike(pooled, given, others)
    prove every tightened: Grid {
      if pooled.works(others, tightened) { false }
    } by {
      evidence.blocked_fails(pooled, blames, others, tightened)
    }
  }
}

// A choice that works for the given facts does for the pooled ones, so it isn't blocked there.
proof fn every_way_carries_over(pooled: Evidence, given: Evidence, findings: evidence.Findings) {
  require say_the_same(pooled, given), pooled.all_show(findings.blames, :contradiction)
  require pooled.is_settled_by(findings)

  claim given.has_every_way_in(findings.ways)

  prove every choice: Choice {
    every tightened: Grid {
      if given.works(choice, tightened) { not pooled.is_blocked(choice, findings.blames) }
    }
  } by {
    works_alike(pooled, given, choice, tightened)
    evidence.blocked_fails(pooled, findings.blames, choice, tightened)
  }
}

proof fn can_work_alike(pooled: Evidence, given: Evidence, choice: Choice) {
  require say_the_same(pooled, given), choice.size <= Size.max_items()

  claim pooled.can_work(choice) == given.can_work(choice)

  prove every tightened: Grid {
    if pooled.works(choice, tightened) or given.works(choice, tightened) {
      pooled.can_work(choice) and given.can_work(choice)
    }
  } by {
    works_alike(pooled, given, choice, tightened)
  }
}
