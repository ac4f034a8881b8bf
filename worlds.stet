// An arrangement of numbered things, as an example holds one and the claims speak of one.

import ./algebra { Algebra }

// between[a][b] is the one basic relation that holds from a to b.
pub data World { between: List<List<Size>> }

pub spec fn World.at(self, from: Int, to: Int) -> Size {
  row = @between.get(from) else return 0
  row.get(to) else 0
}

// The table is right about these things, as the built-in tables are about all of theirs.
pub spec fn World.fits(self, algebra: Algebra, thing_count: Int) -> Bool {
  opaque
  every a in 0..thing_count {
    every b in 0..thing_count {
      every c in 0..thing_count { @fits_at(algebra, a, b, c) }
    }
  }
}

pub spec fn World.fits_at(self, algebra: Algebra, a: Int, b: Int, c: Int) -> Bool {
  @at(a, b) < algebra.size
    and @at(b, c) < algebra.size
    and @at(a, a) == algebra.identity
    and @at(b, a) == algebra.reverses[@at(a, b)]
    and algebra.allows(@at(a, b), @at(b, c), @at(a, c))
}

// The world of just these things, numbered by their positions. One may be picked several times.
pub spec fn World.of(self, picked: [Size]) -> World {
  opaque

  claim picked.size > Size.max_items() or every a, from in picked {
    every b, to in picked { result.at(a, b) == @at(from, to) }
  }

  // A proof's list may be longer than a world can hold.
  if picked.size > Size.max_items() { return self }
  World { between: picked.map(from => picked.map(to => @at(from, to))) }
}

pub proof fn picked_fit(algebra: Algebra, thing_count: Int, world: World, picked: [Size]) {
  require world.fits(algebra, thing_count), every thing in picked { thing < thing_count }
  require picked.size <= Size.max_items()

  claim world.of(picked).fits(algebra, picked.size)
}
