// What the claims mean by an example that agrees with some facts, and how that carries over from a
// numbered world. Nothing here is built.

part of network

// The example is of the same things in this scheme, and has only relations that are left.
pub spec fn Tightened.has_example(self, scheme: Scheme<B>, example: Example<B>) -> Bool {
  identical(@group.scheme, scheme)
    and identical(example.group, @group)
    and @grid.keeps(example.world)
}

pub spec fn Example.satisfies(self, fact: Fact<B>) -> Bool {
  a = @group.things.position(fact.from) else return false
  b = @group.things.position(fact.to) else return false
  @world.at(a, b) < @group.scheme.basics.size
    and fact.relation.has(@group.scheme.basics.key_at(@world.at(a, b)))
}

// Some example agrees with the table, and with all of these facts but the one at this position.
spec fn Group.has_example_without(self, facts: [Cited<B>], position: Int) -> Bool {
  any example: Example<B> {
    identical(example.group, self)
      and example.world.fits(@scheme.algebra, @things.size)
      and every cited in facts { cited.position == position or example.satisfies(cited.fact) }
  }
}

proof fn example_is_named<B: Key + Copy + Owned + Shown>(
  group: Group<B>,
  positions: [Size],
  blamed: [Cited<B>],
  spared: Size,
) {
  require culprits.agree_without(
    group.scheme.algebra, group.things.size, group.numbered, positions, spared,
  )
  require every cited in blamed {
    positions.has(cited.position) and cited.is_among(group.facts)
  }

  claim group.has_example_without(blamed, spared)

  prove every world: World {
    if world.fits(group.scheme.algebra, group.things.size)
        and (every position in positions {
          position == spared
            or (group.numbered.get(position) is some(fact) and fact.is_true_of(world))
        }) {
      group.has_example_without(blamed, spared)
    }
  } by {
    example = Example { group, world }
    prove every cited in blamed { cited.position == spared or example.satisfies(cited.fact) }
  }
}

// The table is right about any three things of an example.
internal proof fn example_fits_at<B: Key + Copy + Owned + Shown>(
  example: Example<B>,
  a: Str,
  b: Str,
  c: Str,
) {
  spec things = example.group.things

  claim if things.position(a) is some(from)
      and things.position(b) is some(via)
      and things.position(c) is some(to) {
    example.world.fits_at(example.group.scheme.algebra, from, via, to)
  }
}
