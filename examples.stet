// Picks one relation for each pair of things, so that they all fit together.

part of network

// Tightening can miss a clash among four or more things, so there may be no example. Then these
// facts, which all stand, can't all be true. They're in order, and may have some to spare.
pub type Attempt<B: Key + Copy + Owned + Shown> = example(Example<B>) | no_example(List<Cited<B>>)

// One basic relation for each pair, which agrees with the facts that stand and with the scheme's
// table. A table may allow more than real things can do, so it needn't be a real arrangement.
pub type Example<B: Key + Copy + Owned + Shown> { group: Group<B>, world: World }

// Searches until it finds an example, or that there's none. The same facts in the same order always
// give the same answer. At worst, the work grows exponentially with the number of pairs.
pub fn Tightened.example(self) -> Attempt<B> {
  match guessing.search(@group.scheme.algebra, @grid, @group.facts.size) {
    :found(world) => :example(Example { group: @group, world })
    :impossible(positions) => :no_example(positions.list().map(position => @group.cited(position)))
  }
}

// The example has every thing that was mentioned, but only the facts that stand limit it.
pub fn WayOut.example(self) -> Attempt<B> { @left.example() }

// Returns the things in the order that the facts first mention them.
pub fn Example.things(self) -> List<Text> { @group.things.keys() }

// Returns the relation from one thing to another.
pub fn Example.between(self, from: Str, to: Str) -> B fails UnknownThing {
  @at(@group.number(from), @group.number(to))
}

fn Example.at(self, from: Size, to: Size) -> B {
  @group.scheme.basics.key_at(@world.between[from][to])
}
