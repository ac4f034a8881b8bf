// What the claims about tables take a written table to say. Nothing here is built.

part of relations

// The table says that each of these is the other's reverse.
pub spec fn Table.pairs(self, one: B, other: B) -> Bool {
  are_paired(@identity, @reverses, one, other)
}

// The table says that `first` then `second` may give `third`.
pub spec fn Table.allows(self, first: B, second: B, third: B) -> Bool {
  opaque
  if has_row(@rows, first, second) { return row_has(@rows, first, second, third) }
  (first == @identity and third == second) or (second == @identity and third == first)
}

// The scheme has the table's relations, identity, reverses and rows, and no others.
pub spec fn Scheme.matches(self, table: Table<B>) -> Bool {
  table.lists(@basics) and @identity() == table.identity and every a in @basics {
    every b in @basics {
      (@reverse_of(a) == b) == table.pairs(a, b)
        and every c in @basics { @allows(a, b, c) == table.allows(a, b, c) }
    }
  }
}

spec fn Table.lists(self, basics: Set<B>) -> Bool {
  every basic: B { basics.has(basic) == @basics.has(basic) }
}

// The algebra is the table, with numbers in place of names.
spec fn is_read_from<B: Key + Copy + Owned + Shown>(
  basics: Set<B>,
  algebra: Algebra,
  table: Table<B>,
) -> Bool {
  table.lists(basics)
    and algebra.size == basics.size
    and basics.position(table.identity) == algebra.identity
    and every a in 0..basics.size {
      every b in 0..basics.size {
        (algebra.reverses[a] == b) == table.pairs(basics.key_at(a), basics.key_at(b))
          and every c in 0..basics.size {
            algebra.allows(a, b, c)
              == table.allows(basics.key_at(a), basics.key_at(b), basics.key_at(c))
          }
      }
    }
}

spec fn are_paired<B: Key + Copy + Owned + Shown>(
  identity: B,
  pairs: [(B, B)],
  one: B,
  other: B,
) -> Bool {
  opaque
  (one == identity and other == identity) or pairs.has((one, other)) or pairs.has((other, one))
}

spec fn has_row<B: Key + Copy + Owned + Shown>(
  rows: [(B, B, List<B>)],
  first: B,
  second: B,
) -> Bool {
  any row in rows { row.0 == first and row.1 == second }
}

spec fn row_has<B: Key + Copy + Owned + Shown>(
  rows: [(B, B, List<B>)],
  first: B,
  second: B,
  third: B,
) -> Bool {
  any row in rows { row.0 == first and row.1 == second and row.2.has(third) }
}

// The numbers are those of just these names, all of which are listed.
spec fn are_numbers_of<B: Key + Copy + Owned + Shown>(
  basics: Set<B>,
  numbers: Set<Size>,
  names: [B],
) -> Bool {
  opaque
  (every name in names { basics.has(name) }) and every number: Size {
    numbers.has(number) == (number < basics.size and names.has(basics.key_at(number)))
  }
}

spec fn is_entered<B: Key + Copy + Owned + Shown>(
  basics: Set<B>,
  given: Map<(Size, Size), Set<Size>>,
  row: (B, B, List<B>),
) -> Bool {
  basics.position(row.0) is some(first)
    and basics.position(row.1) is some(second)
    and given.get((first, second)) is some(numbers)
    and are_numbers_of(basics, numbers, row.2)
}

spec fn is_cell_of<B: Key + Copy + Owned + Shown>(
  basics: Set<B>,
  table: Table<B>,
  a: Int,
  b: Int,
  cell: BitSet,
) -> Bool {
  opaque
  0 <= a < basics.size
    and 0 <= b < basics.size
    and not table.lacks_row(basics.key_at(a), basics.key_at(b))
    and every c in 0..basics.size {
      cell.has(c) == table.allows(basics.key_at(a), basics.key_at(b), basics.key_at(c))
    }
}

// The map has an entry for each row, and no others.
spec fn are_entered<B: Key + Copy + Owned + Shown>(
  basics: Set<B>,
  given: Map<(Size, Size), Set<Size>>,
  rows: [(B, B, List<B>)],
) -> Bool {
  opaque
  (every row in rows { is_entered(basics, given, row) }) and every (a, b), _ in given {
    a < basics.size and b < basics.size and has_row(rows, basics.key_at(a), basics.key_at(b))
  }
}

proof fn entry_is_row<B: Key + Copy + Owned + Shown>(
  basics: Set<B>,
  given: Map<(Size, Size), Set<Size>>,
  rows: [(B, B, List<B>)],
  a: Size,
  b: Size,
) {
  require are_entered(basics, given, rows), a < basics.size, b < basics.size

  spec first = basics.key_at(a)
  spec second = basics.key_at(b)

  claim given.has((a, b)) == has_row(rows, first, second)
  claim if given.get((a, b)) is some(thirds) {
    every c in 0..basics.size {
      thirds.has(c) == row_has(rows, first, second, basics.key_at(c))
    }
  }
}

proof fn shown_reverses_match<B: Key + Copy + Owned + Shown>(scheme: Scheme<B>, table: Table<B>) {
  require table.identity == scheme.identity(), table.reverses.size == scheme.basics.size
  require every at, pair in table.reverses {
    pair.0 == scheme.basics.key_at(at)
      and pair.1 == scheme.basics.key_at(scheme.algebra.reverses[at])
  }

  claim every a in scheme.basics {
    every b in scheme.basics { (scheme.reverse_of(a) == b) == table.pairs(a, b) }
  } by {
    laws.identity_is_its_own_reverse(scheme.algebra)
  }
}

proof fn shown_rows_match<B: Key + Copy + Owned + Shown>(scheme: Scheme<B>, table: Table<B>) {
  require every a in scheme.basics {
    every b in scheme.basics { has_row(table.rows, a, b) }
  }

  require every row in table.rows {
    every c: B { row.2.has(c) == scheme.allows(row.0, row.1, c) }
  }

  claim every a in scheme.basics {
    every b in scheme.basics {
      every c in scheme.basics { scheme.allows(a, b, c) == table.allows(a, b, c) }
    }
  }
}
