// Picks one relation for each pair of things, so that they all fit together.

part of network

// Tightening can miss a clash among four or more things, so there may be no example. Then these
// facts, which all stand, can't all be true. They're in order, and without any one of them,
// the rest have an example.
pub type Attempt<B: Key + Copy + Owned + Shown> = example(Example<B>) | no_example(List<Cited<B>>)

// One basic relation for each pair, which agrees with the facts that stand and with the scheme's
// table. A table may allow more than real things can do, so it needn't be a real arrangement.
pub type Example<B: Key + Copy + Owned + Shown> { group: Group<B>, world: World }
  claim @world.fits(@group.scheme.algebra, @group.things.size)

// Searches until it finds an example, or that there's none. The same facts in the same order always
// give the same answer. At worst, the work grows exponentially with the number of pairs, and it's
// done again for each fact behind a refusal.
pub fn Tightened.example(self) -> Attempt<B> {
  claim if result is :example(example) {
    @has_example(@group.scheme, example)
      and every position in @standing { example.satisfies(@group.facts[position]) }
  }

  // It cites facts that stand, and no arrangement satisfies all that it cites.
  claim if result is :no_example(blamed) {
    every cited in blamed {
      cited.is_among(@group.facts) and @standing.has(cited.position)
    }
  }

  claim if result is :no_example(blamed) {
    every real: Arrangement<B> {
      if @group.is_about(real) {
        any cited in blamed { not real.satisfies(cited.fact) }
      }
    }
  }

  // None of them is to spare.
  claim if result is :no_example(blamed) {
    every spared in blamed { @group.has_example_without(blamed, spared.position) }
  }

  match guessing.search(@group.scheme.algebra, @grid) {
    :found(world) => :example(Example { group: @group, world })
    :impossible(suspects) => {
      positions =
        culprits.among(@group.scheme.algebra, @group.things.size, @group.numbered, suspects.list())
      prove every real: Arrangement<B> {
        if @group.is_about(real)
            and (every position in positions {
              position < @group.facts.size and real.satisfies(@group.facts[position])
            }) {
          false
        }
      } by {
        world_fits(@group, real)
        facts_are_true(@group, real, positions)
      }

      blamed = positions.map(position => @group.cited(position))
      prove every spared in positions { @group.has_example_without(blamed, spared) } by {
        example_is_named(@group, positions, blamed, spared)
      }

      :no_example(blamed)
    }
  }
}

// The example has every thing that was mentioned, but only the facts that stand limit it.
pub fn WayOut.example(self) -> Attempt<B> { @left.example() }

// Returns the things in the order that the facts first mention them.
pub fn Example.things(self) -> List<Text> { @group.things.keys() }

// Returns the relation from one thing to another.
pub fn Example.between(self, from: Str, to: Str) -> B fails UnknownThing {
  claim succeeds == (@group.things.has(from) and @group.things.has(to))
  claim if succeeds
      and @group.things.position(from) is some(a)
      and @group.things.position(to) is some(b) {
    @group.scheme.basics.position(result) == @world.at(a, b)
  }

  @at(@group.number(from), @group.number(to))
}

fn Example.at(self, from: Size, to: Size) -> B {
  @group.scheme.basics.key_at(@world.between[from][to])
}
