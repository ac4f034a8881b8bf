// What the claims mean by a choice that's blocked or needed, and why the search for ways around a
// conclusion overlooks none. Nothing here is built.

part of evidence

// Every choice leaves all the facts of one of these standing.
pub spec fn Evidence.is_covered_by(self, blames: [Blame]) -> Bool {
  every choice: Choice { choice.size > @allowance or @is_blocked(choice, blames) }
}

pub spec fn Evidence.is_blocked(self, choice: [Size], blames: [Blame]) -> Bool {
  any found in blames {
    every position in found.positions { @stands(choice, position) }
  }
}

// Each choice is blocked, or contains one that was found.
pub spec fn Evidence.is_settled_by(self, findings: Findings) -> Bool {
  every choice: Choice {
    choice.size > @allowance
      or @is_blocked(choice, findings.blames)
      or any way in findings.ways { choices.contains(choice, way) }
  }
}

pub spec fn Evidence.all_show(self, blames: [Blame], conclusion: Conclusion) -> Bool {
  every found in blames {
    found.is_sound(@algebra, @thing_count, @facts)
      and (found.conclusion == conclusion or found.conclusion is :contradiction)
  }
}

pub spec fn Evidence.has_none_to_spare(self, way: Choice) -> Bool {
  every account in way { not @can_work(way.filter(other => other != account)) }
}

// The choice is within the allowance and works, and has no account to spare.
pub spec fn Evidence.is_way_out(self, way: Choice) -> Bool {
  way.size <= @allowance
    and way.all_distinct(account => account)
    and @can_work(way)
    and @has_none_to_spare(way)
}

// Every choice that works contains one of these.
pub spec fn Evidence.has_every_way_in(self, ways: [Choice]) -> Bool {
  every choice: Choice {
    every tightened: Grid {
      if choice.size <= @allowance and @works(choice, tightened) {
        any way in ways { choices.contains(choice, way) }
      }
    }
  }
}

// The choice is within the allowance, and putting back any one account leaves a blame standing.
pub spec fn Evidence.is_needed(self, way: Choice, blames: [Blame]) -> Bool {
  way.size <= @allowance
    and way.all_distinct(account => account)
    and every account in way { @is_blocked(way.filter(other => other != account), blames) }
}

// Each group backs one of the blame's untrusted facts, and each of those facts has all of some
// group among its backers.
spec fn Evidence.is_obstacle_of(self, found: Blame, obstacle: Obstacle) -> Bool {
  (every position in found.positions {
    position < @backers.size
      and (@backers[position].is_trusted
        or (any group in obstacle { choices.contains(@backers[position].accounts, group) }))
  })
    and every group in obstacle {
      any position in found.positions {
        position < @backers.size
          and not @backers[position].is_trusted
          and @backers[position].accounts == group
      }
    }
}

spec fn Evidence.match_up(self, blames: [Blame], obstacles: [Obstacle]) -> Bool {
  blames.size == obstacles.size
    and every at, found in blames { @is_obstacle_of(found, obstacles[at]) }
}

proof fn blocks_the_same(evidence: Evidence, blames: [Blame], obstacles: [Obstacle]) {
  require evidence.match_up(blames, obstacles)

  claim every choice: Choice {
    choices.blocks(obstacles, choice) == evidence.is_blocked(choice, blames)
  }
}

// A choice that leaves a contradiction standing doesn't work.
pub proof fn blocked_fails(evidence: Evidence, blames: [Blame], choice: Choice, tightened: Grid) {
  require evidence.all_show(blames, :contradiction), evidence.works(choice, tightened)

  claim not evidence.is_blocked(choice, blames)

  prove every found in blames {
    if every position in found.positions { evidence.stands(choice, position) } { false }
  } by {
    grid.survives_steps(evidence.algebra, tightened, evidence.facts, found.steps)
  }
}
