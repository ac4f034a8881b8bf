// What the claims about tightening mean by an elimination that follows from its reason, and how
// that carries over from the grid's steps. Nothing here is built.

part of network

// This rules out the relation from a to b, or its reverse from b to a.
pub spec fn Elimination.rules_out(self, scheme: Scheme<B>, a: Str, basic: B, b: Str) -> Bool {
  if @from == a and @to == b { return @removed.has(basic) }
  @from == b and @to == a and @removed.has(scheme.reverse_of(basic))
}

// None of the eliminations rules out this relation from a to b.
pub spec fn is_left<B: Key + Copy + Owned + Shown>(
  scheme: Scheme<B>,
  eliminations: [Elimination<B>],
  a: Str,
  basic: B,
  b: Str,
) -> Bool {
  opaque
  every elimination in eliminations { not elimination.rules_out(scheme, a, basic, b) }
}

// Each elimination follows from its reason and from those before it.
pub spec fn all_follow<B: Key + Copy + Owned + Shown>(
  scheme: Scheme<B>,
  facts: [Fact<B>],
  eliminations: [Elimination<B>],
) -> Bool {
  opaque
  every at, elimination in eliminations { elimination.follows(scheme, facts, eliminations[..at]) }
}

// The reason is true, and this removes just what was left that the reason doesn't allow.
pub spec fn Elimination.follows(
  self,
  scheme: Scheme<B>,
  facts: [Fact<B>],
  before: [Elimination<B>],
) -> Bool {
  opaque
  @has_true_reason(scheme, facts, before) and every basic in scheme.basics {
    @removed.has(basic)
      == (is_left(scheme, before, @from, basic, @to) and not @reason.allows(scheme, basic))
  }
}

// A fact is one of the caller's about this pair, and a route has just what was left before.
pub spec fn Elimination.has_true_reason(
  self,
  scheme: Scheme<B>,
  facts: [Fact<B>],
  before: [Elimination<B>],
) -> Bool {
  match @reason {
    :same_thing => @from == @to
    :fact(cited) => cited.is_among(facts) and cited.fact.from == @from and cited.fact.to == @to
    :chain(route) => every basic in scheme.basics {
      route.first.has(basic) == is_left(scheme, before, @from, basic, route.via)
        and route.second.has(basic) == is_left(scheme, before, route.via, basic, @to)
    }
  }
}

pub spec fn Reason.allows(self, scheme: Scheme<B>, basic: B) -> Bool {
  match self {
    :same_thing => basic == scheme.identity()
    :fact(cited) => cited.fact.relation.has(basic)
    :chain(route) => scheme.can_lead_to(route.first, route.second, basic)
  }
}

// The eliminations follow from their reasons, and use no facts but those that are listed with them.
pub spec fn Explanation.is_valid(self, scheme: Scheme<B>, facts: [Fact<B>]) -> Bool {
  all_follow(scheme, facts, @eliminations) and every elimination in @eliminations {
    if elimination.reason is :fact(used) {
      any cited in @facts { cited.position == used.position }
    }
  }
}

// The last elimination leaves its pair with no relation at all.
pub spec fn Explanation.ends_in_nothing(self, scheme: Scheme<B>) -> Bool {
  @eliminations.last() is some(last) and every basic in scheme.basics {
    not is_left(scheme, @eliminations, last.from, basic, last.to)
  }
}

// The elimination is the step, with names in place of numbers.
spec fn Group.describes(self, step: grid.Step, elimination: Elimination<B>) -> Bool {
  @things.position(elimination.from) == step.from
    and @things.position(elimination.to) == step.to
    and @scheme.is_named(step.removed, elimination.removed)
    and match step.reason {
      :same_thing => elimination.reason is :same_thing
      :fact(position) =>
        elimination.reason is :fact(cited) and cited.position == position and cited.is_among(@facts)
      :chain(numbered) => elimination.reason is :chain(route)
        and @things.position(route.via) == numbered.via
        and @scheme.is_named(numbered.first, route.first)
        and @scheme.is_named(numbered.second, route.second)
    }
}

spec fn Group.describes_all(self, steps: [grid.Step], eliminations: [Elimination<B>]) -> Bool {
  steps.size == eliminations.size and every at, step in steps { @describes(step, eliminations[at]) }
}

spec fn Group.leave_the_same(
  self,
  steps: [grid.Step],
  eliminations: [Elimination<B>],
  a: Str,
  b: Str,
) -> Bool {
  from = @things.position(a) else return true
  to = @things.position(b) else return true
  every number in 0..@scheme.basics.size {
    is_left(@scheme, eliminations, a, @scheme.basics.key_at(number), b)
      == reasons.is_left(@scheme.algebra, steps, from, number, to)
  }
}

proof fn names_leave_the_same<B: Key + Copy + Owned + Shown>(
  group: Group<B>,
  steps: [grid.Step],
  eliminations: [Elimination<B>],
  a: Str,
  b: Str,
) {
  require group.describes_all(steps, eliminations)

  claim group.leave_the_same(steps, eliminations, a, b)
}

proof fn elimination_follows<B: Key + Copy + Owned + Shown>(
  group: Group<B>,
  steps: [grid.Step],
  before: [Elimination<B>],
  step: grid.Step,
  elimination: Elimination<B>,
) {
  require group.describes_all(steps, before), group.describes(step, elimination)
  require reasons.follows(group.scheme.algebra, group.things.size, group.numbered, steps, step)

  claim elimination.follows(group.scheme, group.facts, before)

  names_leave_the_same(group, steps, before, elimination.from, elimination.to)
  if step.reason is :chain(numbered) and elimination.reason is :chain(route) {
    names_leave_the_same(group, steps, before, elimination.from, route.via)
    names_leave_the_same(group, steps, before, route.via, elimination.to)
    relations.names_lead_the_same(
      group.scheme, numbered.first, numbered.second, route.first, route.second,
    )
  }
}

proof fn eliminations_follow<B: Key + Copy + Owned + Shown>(
  group: Group<B>,
  steps: [grid.Step],
  eliminations: [Elimination<B>],
) {
  require group.describes_all(steps, eliminations)
  require reasons.all_follow(group.scheme.algebra, group.things.size, group.numbered, steps)

  claim all_follow(group.scheme, group.facts, eliminations)

  prove every at, elimination in eliminations {
    elimination.follows(group.scheme, group.facts, eliminations[..at])
  } by {
    elimination_follows(group, steps[..at], eliminations[..at], steps[at], elimination)
  }
}

proof fn all_that_is_gone_is_listed<B: Key + Copy + Owned + Shown>(
  left: Tightened<B>,
  positions: [Size],
  steps: [grid.Step],
  eliminations: [Elimination<B>],
) {
  spec group = left.group
  spec things = left.group.things

  require every position, step in left.grid.steps {
    positions.has(position) == (step.from != step.to)
  }

  require reasons.are_picked(left.grid.steps, positions, steps),
    group.describes_all(steps, eliminations)

  claim every a in 0..things.size {
    every b in 0..things.size {
      if a != b {
        every number in 0..group.scheme.basics.size {
          is_left(
            group.scheme,
            eliminations,
            things.key_at(a),
            group.scheme.basics.key_at(number),
            things.key_at(b),
          ) == left.grid.cells[a][b].has(number)
        }
      }
    }
  } by {
    reasons.picked_leave_the_same(group.scheme.algebra, left.grid.steps, positions, steps, a, b)
    names_leave_the_same(group, steps, eliminations, things.key_at(a), things.key_at(b))
  }
}

// Chaining through b rules out nothing that's left from a to c.
internal proof fn left_is_tight<B: Key + Copy + Owned + Shown>(
  left: Tightened<B>,
  a: Str,
  b: Str,
  c: Str,
) {
  spec things = left.group.things
  spec scheme = left.group.scheme

  require things.has(a), things.has(b), things.has(c)

  claim a == b or b == c or a == c or every basic in scheme.basics {
    if left.between(a, c).has(basic) {
      scheme.can_lead_to(left.between(a, b), left.between(b, c), basic)
    }
  }

  from = things.position(a) else return
  via = things.position(b) else return
  to = things.position(c) else return
  cells = left.grid.cells
  if from == via or via == to or from == to { return }
  prove grid.is_tight(scheme.algebra, cells[from][via], cells[via][to], cells[from][to])
  relations.names_lead_the_same(
    scheme,
    cells[from][via],
    cells[via][to],
    left.between(a, b),
    left.between(b, c),
  )
}
