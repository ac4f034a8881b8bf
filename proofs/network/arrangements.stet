// What the claims about tightening mean by an arrangement, and how one is numbered to match the
// grid. Nothing here is built.

part of network

// Some things, and the one basic relation that really holds from each to each.
pub data Arrangement<B: Key + Copy + Owned + Shown> {
  things: Set<Text>,
  relations: Map<(Text, Text), B>,
}

// The scheme's table is right about these things, as the built-in tables are about all of theirs.
pub spec fn Arrangement.fits(self, scheme: Scheme<B>) -> Bool {
  opaque
  every a in @things {
    every b in @things {
      every c in @things { @fits_at(scheme, a, b, c) }
    }
  }
}

pub spec fn Arrangement.fits_at(self, scheme: Scheme<B>, a: Text, b: Text, c: Text) -> Bool {
  ab = @relations.get((a, b)) else return false
  bc = @relations.get((b, c)) else return false
  ac = @relations.get((a, c)) else return false
  scheme.allows(ab, bc, ac)
    and @relations.get((b, a)) == scheme.reverse_of(ab)
    and @relations.get((a, a)) == scheme.identity()
}

pub spec fn Arrangement.has_things_of(self, facts: [Fact<B>]) -> Bool {
  every fact in facts { @things.has(fact.from) and @things.has(fact.to) }
}

pub spec fn Arrangement.satisfies(self, fact: Fact<B>) -> Bool {
  @relations.get((fact.from, fact.to)) is some(basic) and fact.relation.has(basic)
}

// Nothing that's true of this arrangement has been ruled out.
pub spec fn Tightened.keeps(self, real: Arrangement<B>) -> Bool {
  @group.is_about(real) and @grid.keeps(@group.world(real))
}

spec fn Group.is_about(self, real: Arrangement<B>) -> Bool {
  real.fits(@scheme) and every thing in @things { real.things.has(thing) }
}

spec fn Group.number_between(self, real: Arrangement<B>, a: Text, b: Text) -> Size {
  basic = real.relations.get((a, b)) else return 0
  @scheme.basics.position(basic) else 0
}

spec fn Group.world(self, real: Arrangement<B>) -> World {
  opaque

  claim every a in 0..@things.size {
    every b in 0..@things.size {
      result.at(a, b) == @number_between(real, @things.key_at(a), @things.key_at(b))
    }
  }

  World { between: @things.keys().map(a => @things.keys().map(b => @number_between(real, a, b))) }
}

// A fact and its numbered form say the same.
spec fn matches<B: Key + Copy + Owned + Shown>(
  scheme: Scheme<B>,
  things: Set<Text>,
  fact: Fact<B>,
  numbered: grid.Fact,
) -> Bool {
  things.position(fact.from) == numbered.from
    and things.position(fact.to) == numbered.to
    and every number in 0..scheme.basics.size {
      numbered.relation.has(number) == fact.relation.has(scheme.basics.key_at(number))
    }
}

proof fn triangle_is_numbered<B: Key + Copy + Owned + Shown>(
  group: Group<B>,
  real: Arrangement<B>,
  a: Int,
  b: Int,
  c: Int,
) {
  require group.is_about(real),
    0 <= a < group.things.size,
    0 <= b < group.things.size,
    0 <= c < group.things.size

  claim group.world(real).fits_at(group.scheme.algebra, a, b, c)

  prove real.fits_at(
    group.scheme,
    group.things.key_at(a),
    group.things.key_at(b),
    group.things.key_at(c),
  )
}

proof fn world_fits<B: Key + Copy + Owned + Shown>(group: Group<B>, real: Arrangement<B>) {
  require group.is_about(real)

  claim group.world(real).fits(group.scheme.algebra, group.things.size)

  prove every a in 0..group.things.size {
    every b in 0..group.things.size {
      every c in 0..group.things.size { group.world(real).fits_at(group.scheme.algebra, a, b, c) }
    }
  } by {
    triangle_is_numbered(group, real, a, b, c)
  }
}

proof fn facts_are_true<B: Key + Copy + Owned + Shown>(
  group: Group<B>,
  real: Arrangement<B>,
  chosen: [Size],
) {
  require group.is_about(real)
  require every position in chosen {
    position < group.facts.size and real.satisfies(group.facts[position])
  }

  claim grid.are_true(group.numbered, chosen, group.world(real))

  prove every position in chosen {
    group.numbered[position].relation.has(
      group.world(real).at(group.numbered[position].from, group.numbered[position].to)
    )
  }
}
