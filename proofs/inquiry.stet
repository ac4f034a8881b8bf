// What the claims about an inquiry mean by a choice that works or is blocked, and why no choice is
// overlooked. Nothing here is built.

part of inquiry

pub spec fn Backers.stand(self, choice: [Size]) -> Bool {
  @is_trusted or not choices.contains(choice, @accounts)
}

pub spec fn Backers.is_just(self, owner: Size?) -> Bool {
  account = owner else return @is_trusted
  not @is_trusted and @accounts.size == 1 and @accounts[0] == account
}

// The fact at this position is trusted, or one of its accounts isn't in the choice.
pub spec fn Inquiry.stands(self, choice: [Size], position: Int) -> Bool {
  0 <= position < @backers.size and @backers[position].stand(choice)
}

// Every choice leaves all the facts of one of these standing.
pub spec fn Inquiry.is_covered_by(self, blames: [Blame]) -> Bool {
  every choice: Choice { choice.size > @allowance or @is_blocked(choice, blames) }
}

pub spec fn Inquiry.is_blocked(self, choice: [Size], blames: [Blame]) -> Bool {
  any found in blames {
    every position in found.positions { @stands(choice, position) }
  }
}

// Each choice is blocked, or contains one that was found.
pub spec fn Inquiry.is_settled_by(self, findings: Findings) -> Bool {
  every choice: Choice {
    choice.size > @allowance
      or @is_blocked(choice, findings.blames)
      or any way in findings.ways { choices.contains(choice, way) }
  }
}

pub spec fn Inquiry.all_show(self, blames: [Blame], conclusion: Conclusion) -> Bool {
  every found in blames {
    found.is_sound(@algebra, @thing_count, @facts)
      and (found.conclusion == conclusion or found.conclusion is :contradiction)
  }
}

// Tightening has finished in this grid with no contradiction, and the facts that stand rule out
// nothing that it has left.
pub spec fn Inquiry.works(self, choice: [Size], tightened: Grid) -> Bool {
  tightened.is_closed(@algebra, @thing_count, tightened.facts) and every position, fact in @facts {
    if @stands(choice, position) { tightened.agrees_with(@algebra, fact) }
  }
}

pub spec fn Inquiry.can_work(self, choice: [Size]) -> Bool {
  any tightened: Grid { @works(choice, tightened) }
}

pub spec fn Inquiry.has_none_to_spare(self, way: Choice) -> Bool {
  every account in way { not @can_work(way.filter(other => other != account)) }
}

// The choice is within the allowance, and putting back any one account leaves a blame standing.
pub spec fn Inquiry.is_needed(self, way: Choice, blames: [Blame]) -> Bool {
  way.size <= @allowance
    and way.all_distinct(account => account)
    and every account in way { @is_blocked(way.filter(other => other != account), blames) }
}

// Each group backs one of the blame's untrusted facts, and each of those facts has all of some
// group among its backers.
spec fn Inquiry.is_obstacle_of(self, found: Blame, obstacle: Obstacle) -> Bool {
  (every position in found.positions {
    position < @backers.size
      and (@backers[position].is_trusted
        or (any group in obstacle { choices.contains(@backers[position].accounts, group) }))
  })
    and every group in obstacle {
      any position in found.positions {
        position < @backers.size
          and not @backers[position].is_trusted
          and @backers[position].accounts == group
      }
    }
}

spec fn Inquiry.match_up(self, blames: [Blame], obstacles: [Obstacle]) -> Bool {
  blames.size == obstacles.size
    and every at, found in blames { @is_obstacle_of(found, obstacles[at]) }
}

// The table is right about the world, and so is each fact that the choice leaves standing.
pub spec fn Inquiry.is_true_of(self, world: World, choice: [Size]) -> Bool {
  world.fits(@algebra, @thing_count) and every position, fact in @facts {
    if @stands(choice, position) { fact.relation.has(world.at(fact.from, fact.to)) }
  }
}

// Nothing that's true of this world is missing.
pub spec fn keep(left: [List<BitSet>], world: World) -> Bool {
  every a, row in left {
    every b, cell in row { cell.has(world.at(a, b)) }
  }
}

// These relations keep every world that few enough accounts are wrong about.
pub spec fn Inquiry.is_kept_by(self, left: [List<BitSet>]) -> Bool {
  every world: World {
    every choice: Choice {
      if choice.size <= @allowance and @is_true_of(world, choice) { keep(left, world) }
    }
  }
}

// The grid keeps the world, which is true but for a choice within these limits.
spec fn Inquiry.is_reachable(
  self,
  world: World,
  known: Grid,
  aside: [Size],
  kept: [List<Size>],
) -> Bool {
  known.keeps(world) and @has_few_wrong(world, aside, kept)
}

spec fn Inquiry.has_few_wrong(self, world: World, aside: [Size], kept: [List<Size>]) -> Bool {
  any choice: Choice {
    @is_within(choice, aside, kept) and @is_true_of(world, choice)
  }
}

spec fn Inquiry.is_within(self, choice: [Size], aside: [Size], kept: [List<Size>]) -> Bool {
  choice.size <= @allowance
    and choices.contains(choice, aside)
    and every group in kept { not choices.contains(choice, group) }
}

proof fn blocks_the_same(inquiry: Inquiry, blames: [Blame], obstacles: [Obstacle]) {
  require inquiry.match_up(blames, obstacles)

  claim every choice: Choice {
    choices.blocks(obstacles, choice) == inquiry.is_blocked(choice, blames)
  }
}

// A choice that leaves a contradiction standing doesn't work.
pub proof fn blocked_fails(inquiry: Inquiry, blames: [Blame], choice: Choice, tightened: Grid) {
  require inquiry.all_show(blames, :contradiction), inquiry.works(choice, tightened)

  claim not inquiry.is_blocked(choice, blames)

  prove every found in blames {
    if every position in found.positions { inquiry.stands(choice, position) } { false }
  } by {
    grid.survives_steps(inquiry.algebra, tightened, inquiry.facts, found.steps)
  }
}

// Either all of a fact's backers are among those who are wrong, or the fact is true.
proof fn goes_or_stands(
  inquiry: Inquiry,
  position: Size,
  aside: [Size],
  larger: [Size],
  kept: [List<Size>],
) {
  require position < inquiry.backers.size
  require every account in larger {
    aside.has(account) or inquiry.backers[position].accounts.has(account)
  }

  claim every world: World {
    if inquiry.has_few_wrong(world, aside, kept) {
      inquiry.has_few_wrong(world, larger, kept)
        or (inquiry.facts[position].is_true_of(world)
          and inquiry.has_few_wrong(world, aside, kept + [inquiry.backers[position].accounts]))
    }
  }
}
