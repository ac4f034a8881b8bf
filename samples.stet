// Makes a scheme from real things, or tries one on them.

part of relations

// Derives a scheme by relating every three samples, where `relate(a, b)` is the relation from a to
// b. The table allows only what the samples show, so they have to show every way that three things
// can be arranged. With too few, chaining would rule out relations that are possible.
pub fn Scheme.derive<B: Key + Copy + Owned + Shown, Thing>(
  basics: [B],
  samples: [Thing],
  relate: fn(Thing, Thing) -> B,
) -> Scheme<B> fails Flaw {
  // The scheme is right about the samples, and allows nothing that they don't show.
  claim if succeeds {
    every a in samples {
      every b in samples {
        every c in samples {
          relate(a, a) == result.identity()
            and relate(b, a) == result.reverse_of(relate(a, b))
            and result.allows(relate(a, b), relate(b, c), relate(a, c))
        }
      }
    }
  }

  claim if succeeds {
    every triangle: (B, B, B) {
      if result.allows(triangle.0, triangle.1, triangle.2) {
        any a in samples {
          any b in samples {
            any c in samples { triangle == (relate(a, b), relate(b, c), relate(a, c)) }
          }
        }
      }
    }
  }

  between = samples.map(a => samples.map(b => relate(a, b)))
  Scheme.from_relations(basics, between)
}

// between[a][b] is the relation from one sample to another.
fn Scheme.from_relations(basics: [B], between: [List<B>]) -> Scheme<B> fails Flaw {
  proved require every row in between { row.size == between.size }

  claim if succeeds { result.is_right_about(between) }
  claim if succeeds {
    every triangle: (B, B, B) {
      if result.allows(triangle.0, triangle.1, triangle.2) {
        shows(between, triangle.0, triangle.1, triangle.2)
      }
    }
  }

  if between.is_empty() { fail :no_samples }
  identity = between[0][0]
  for a, from_a in between {
    if from_a[a] != identity { fail :two_identities("{identity}", "{from_a[a]}") }
  }

  seen = Set.of(between.flat_map(row => row))
  for basic in basics {
    if not seen.has(basic) { fail :never_seen("{basic}") }
  }

  rows = rows_in(Set.of(basics), between)
  table = Table { basics, identity, reverses: reverses_in(between), rows }
  scheme = Scheme.from_table(table)
  proof derived_scheme_fits(scheme, table, between)
  scheme
}

fn reverses_in<B: Key + Copy + Owned + Shown>(between: [List<B>]) -> List<(B, B)> {
  proved require every row in between { row.size == between.size }

  claim every a in 0..between.size {
    every b in 0..between.size { result.has((between[a][b], between[b][a])) }
  }

  var reverses = Set<(B, B)>()
  for a in 0..between.size {
    for b in 0..between.size { reverses.add((between[a][b], between[b][a])) }
  }

  prove every a in 0..between.size {
    every b in 0..between.size { reverses.has((between[a][b], between[b][a])) }
  }

  reverses.keys()
}

fn rows_in<B: Key + Copy + Owned + Shown>(
  basics: Set<B>,
  between: [List<B>],
) -> List<(B, B, List<B>)> fails Flaw {
  proved require every row in between { row.size == between.size }

  claim if succeeds {
    every first in basics {
      every second in basics { has_row(result, first, second) }
    }
  }

  claim if succeeds {
    every row in result {
      every third: B { row.2.has(third) == shows(between, row.0, row.1, third) }
    }
  }

  // Looking up names for every three samples would take many times as long as using numbers.
  numbered = numbers_in(basics, between) catch unknown { fail :not_listed(unknown.name) }
  seen = triangles_in(basics.size, numbered)
  prove every triangle: (Size, Size, Size) {
    was_seen(seen, triangle.0, triangle.1, triangle.2)
      == shows(numbered, triangle.0, triangle.1, triangle.2)
  }

  proof numbers_show_the_same(basics, between, numbered)

  var rows = List<(B, B, List<B>)>()
  for first in 0..basics.size {
    for second in 0..basics.size {
      thirds = names_of(basics, seen[first][second]).keys()
      prove every third: B {
        thirds.has(third) == shows(between, basics.key_at(first), basics.key_at(second), third)
      } by {
        prove if basics.position(third) is some(number) {
          seen[first][second].has(number) == was_seen(seen, first, second, number)
        }
      }

      rows.push((basics.key_at(first), basics.key_at(second), thirds))
    }
  }

  rows
}

// These are loops, since a proof can't always follow a `map` whose function may fail.
fn numbers_in<B: Key + Copy + Owned + Shown>(basics: Set<B>, between: [List<B>]) -> List<List<Size>>
    fails UnknownBasic {
  claim if succeeds {
    result.size == between.size and every a, row in result {
      row.size == between[a].size
        and every b, number in row { basics.position(between[a][b]) == number }
    }
  }

  var numbered = List<List<Size>>()
  for row in between {
    var numbers = List<Size>()
    for basic in row {
      numbers.push(basics.position(basic) else fail UnknownBasic { name: "{basic}" })
    }

    numbered.push(numbers)
  }

  numbered
}

// Returns the relations from A to C that were seen, for those from A to B and from B to C.
fn triangles_in(size: Size, between: [List<Size>]) -> List<List<BitSet>> {
  proved require every row in between {
    row.size == between.size and every basic in row { basic < size }
  }

  claim is_square(result, size)
  claim every a in 0..between.size {
    every b in 0..between.size {
      every c in 0..between.size {
        was_seen(result, between[a][b], between[b][c], between[a][c])
      }
    }
  }

  claim every triangle: (Size, Size, Size) {
    if was_seen(result, triangle.0, triangle.1, triangle.2) {
      shows(between, triangle.0, triangle.1, triangle.2)
    }
  }

  var seen = List.filled(size, List.filled(size, BitSet.new()))
  for a in 0..between.size {
    for b in 0..between.size {
      for c in 0..between.size {
        prove shows(between, between[a][b], between[b][c], between[a][c])
        note(edit seen, between[a][b], between[b][c], between[a][c])
      }
    }
  }

  seen
}

// Adds one triangle to those that were seen.
fn note(edit seen: List<List<BitSet>>, first: Size, second: Size, third: Size) {
  proved require is_square(seen, seen.size), first < seen.size, second < seen.size

  claim is_square(seen, old seen.size)
  claim every x: Size {
    every y: Size {
      every z: Size {
        was_seen(seen, x, y, z)
          == (was_seen(old seen, x, y, z) or (x, y, z) == (first, second, third))
      }
    }
  }

  seen[first][second].add(third)
}

// Samples that a scheme gets wrong, by their positions in the list.
pub type Counterexample = identity(Size) | reverse(Size, Size) | chain(Size, Size, Size)

Counterexample is Shown {
  fn text(self) -> Text {
    match self {
      :identity(a) => "the relation of sample {a} to itself isn't the identity"
      :reverse(a, b) => "the relation of sample {b} to {a} isn't the reverse of {a} to {b}"
      :chain(a, b, c) => "chaining through sample {b} rules out the relation of {a} to {c}"
    }
  }
}

// Looks for real things that the scheme gets wrong. A table can agree with itself and still not
// describe the things that it's meant for, and only samples can show that.
pub fn Scheme.find_counterexample<B: Key + Copy + Owned + Shown, Thing>(
  self,
  samples: [Thing],
  relate: fn(Thing, Thing) -> B,
) -> Counterexample? fails UnknownBasic {
  claim if succeeds and result is none {
    every a in samples {
      every b in samples {
        every c in samples {
          relate(a, a) == @identity()
            and relate(b, a) == @reverse_of(relate(a, b))
            and @allows(relate(a, b), relate(b, c), relate(a, c))
        }
      }
    }
  }

  claim if succeeds and result is some(found) {
    match found {
      :identity(a) => relate(samples[a], samples[a]) != @identity()
      :reverse(a, b) =>
        relate(samples[b], samples[a]) != @reverse_of(relate(samples[a], samples[b]))
      :chain(a, b, c) => not @allows(
        relate(samples[a], samples[b]),
        relate(samples[b], samples[c]),
        relate(samples[a], samples[c]),
      )
    }
  }

  between = samples.map(a => samples.map(b => relate(a, b)))
  first_misfit(@algebra, numbers_in(@basics, between))
}

// between[a][b] is the number of the relation from one sample to another.
fn first_misfit(algebra: Algebra, between: [List<Size>]) -> Counterexample? {
  proved require laws.is_lawful(algebra)
  proved require every row in between {
    row.size == between.size and every basic in row { basic < algebra.size }
  }

  claim if result is none {
    every a in 0..between.size {
      every b in 0..between.size {
        every c in 0..between.size {
          between[a][a] == algebra.identity
            and between[b][a] == algebra.reverses[between[a][b]]
            and algebra.allows(between[a][b], between[b][c], between[a][c])
        }
      }
    }
  }

  claim if result is some(found) {
    match found {
      :identity(a) => a < between.size and between[a][a] != algebra.identity
      :reverse(a, b) =>
        max(a, b) < between.size and between[b][a] != algebra.reverses[between[a][b]]
      :chain(a, b, c) => max(a, max(b, c)) < between.size
        and not algebra.allows(between[a][b], between[b][c], between[a][c])
    }
  }

  for a, from_a in between {
    invariant every done in 0..a {
      between[done][done] == algebra.identity
        and every b in 0..done { between[done][b] == algebra.reverses[between[b][done]] }
    }

    if from_a[a] != algebra.identity { return :identity(a) }
    for b in 0..a {
      if from_a[b] != algebra.reverses[between[b][a]] { return :reverse(b, a) }
    }
  }

  proof laws.identity_is_its_own_reverse(algebra)

  for a in 0..between.size {
    for b in 0..between.size {
      invariant every done in 0..b {
        every c in 0..between.size {
          algebra.allows(between[a][done], between[done][c], between[a][c])
        }
      }

      for c in 0..between.size {
        if not algebra.allows(between[a][b], between[b][c], between[a][c]) {
          return :chain(a, b, c)
        }
      }
    }
  }

  none
}
