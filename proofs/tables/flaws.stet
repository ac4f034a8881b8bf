// What the claims about tables mean by a good table, and by a flaw that's really there. Nothing
// here is built.

part of relations

// The table has none of the faults that are defined below.
pub spec fn Table.is_good(self) -> Bool {
  @has_good_names() and @has_good_reverses() and @has_good_rows() and @keeps_the_laws()
}

// The table has this fault, at the relations that it names.
pub spec fn Table.has_flaw(self, flaw: Flaw) -> Bool {
  opaque
  match flaw {
    :not_listed(name) => any a: B { name == "{a}" and @fails_to_list(a) }
    :no_reverse(name) => any a in @basics { name == "{a}" and @lacks_reverse(a) }
    :two_reverses(name) => any a in @basics { name == "{a}" and @has_two_reverses(a) }
    :no_row(first, second) => any a in @basics {
      any b in @basics { first == "{a}" and second == "{b}" and @lacks_row(a, b) }
    }
    :two_rows(first, second) => any row in @rows {
      first == "{row.0}" and second == "{row.1}" and @has_rival(row)
    }
    :wrong_identity(first, second) => any a in @basics {
      any b in @basics {
        first == "{a}" and second == "{b}" and @misuses_identity(a, b)
      }
    }
    :one_sided(allowed, missing) => any one: (B, B, B) {
      any other: (B, B, B) {
        allowed == ("{one.0}", "{one.1}", "{one.2}")
          and missing == ("{other.0}", "{other.1}", "{other.2}")
          and @is_one_sided(one, other)
      }
    }
    :no_samples | :never_seen(_) | :two_identities(_, _) => false
  }
}

spec fn Table.has_good_names(self) -> Bool {
  every a: B { not @fails_to_list(a) }
}

spec fn Table.fails_to_list(self, basic: B) -> Bool {
  opaque
  not @basics.has(basic)
    and (basic == @identity
      or (any pair in @reverses { pair.0 == basic or pair.1 == basic })
      or any row in @rows { row.0 == basic or row.1 == basic or row.2.has(basic) })
}

spec fn Table.has_good_reverses(self) -> Bool {
  every a in @basics { not @lacks_reverse(a) and not @has_two_reverses(a) }
}

spec fn Table.lacks_reverse(self, basic: B) -> Bool {
  opaque
  every other in @basics { not @pairs(basic, other) }
}

spec fn Table.has_two_reverses(self, basic: B) -> Bool {
  opaque
  any one in @basics {
    any other in @basics { one != other and @pairs(basic, one) and @pairs(basic, other) }
  }
}

spec fn Table.has_good_rows(self) -> Bool {
  (every row in @rows { not @has_rival(row) }) and every a in @basics {
    every b in @basics { not @lacks_row(a, b) }
  }
}

spec fn Table.lacks_row(self, first: B, second: B) -> Bool {
  first != @identity and second != @identity and not has_row(@rows, first, second)
}

// Another row for the same two relations says something else.
spec fn Table.has_rival(self, row: (B, B, List<B>)) -> Bool {
  opaque
  any rival in @rows {
    rival.0 == row.0 and rival.1 == row.1 and any c in @basics { rival.2.has(c) != row.2.has(c) }
  }
}

spec fn Table.keeps_the_laws(self) -> Bool {
  opaque
  (every a in @basics {
    every b in @basics { not @misuses_identity(a, b) }
  })
    and every one: (B, B, B) {
      every other: (B, B, B) { not @is_one_sided(one, other) }
    }
}

spec fn Table.misuses_identity(self, first: B, second: B) -> Bool {
  opaque
  any c in @basics {
    (first == @identity and @allows(first, second, c) != (c == second))
      or (second == @identity and @allows(first, second, c) != (c == first))
  }
}

// The table allows three things in the order ABC, but not in the order ACB or CBA.
spec fn Table.is_one_sided(self, one: (B, B, B), other: (B, B, B)) -> Bool {
  opaque
  (ab, bc, ac) = one
  (x, y, z) = other
  @basics.has(ab)
    and @basics.has(bc)
    and @basics.has(ac)
    and @basics.has(x)
    and @basics.has(y)
    and @basics.has(z)
    and @allows(ab, bc, ac)
    and not @allows(x, y, z)
    and ((x == ac and @pairs(bc, y) and z == ab)
      or (@pairs(bc, x) and @pairs(ab, y) and @pairs(ac, z)))
}

proof fn flaw_spoils_table<B: Key + Copy + Owned + Shown>(table: Table<B>, flaw: Flaw) {
  claim if table.has_flaw(flaw) { not table.is_good() }
}

spec fn is_all_listed<B: Key + Copy + Owned + Shown>(basics: Set<B>, row: (B, B, List<B>)) -> Bool {
  basics.has(row.0) and basics.has(row.1) and every third in row.2 { basics.has(third) }
}

proof fn entered_rows_agree<B: Key + Copy + Owned + Shown>(
  basics: Set<B>,
  given: Map<(Size, Size), Set<Size>>,
  table: Table<B>,
) {
  require table.lists(basics), are_entered(basics, given, table.rows)

  claim every row in table.rows { is_all_listed(basics, row) and not table.has_rival(row) }
}

proof fn different_entry_is_rival<B: Key + Copy + Owned + Shown>(
  basics: Set<B>,
  given: Map<(Size, Size), Set<Size>>,
  table: Table<B>,
  at: Int,
  key: (Size, Size),
  numbers: Set<Size>,
) {
  require table.lists(basics),
    0 <= at < table.rows.size,
    are_entered(basics, given, table.rows[..at])
  require basics.position(table.rows[at].0) == key.0, basics.position(table.rows[at].1) == key.1
  require are_numbers_of(basics, numbers, table.rows[at].2)

  claim if given.get(key) is some(entered) and entered != numbers {
    table.has_rival(table.rows[at])
  }

  row = table.rows[at]
  entered = given.get(key) else return
  prove has_row(table.rows[..at], row.0, row.1)
  earlier = table.rows[..at].find_where(other => other.0 == row.0 and other.1 == row.1) else return
  prove is_entered(basics, given, table.rows[..at][earlier])
  prove every number: Size {
    if entered.has(number) != numbers.has(number) { table.has_rival(row) }
  } by {
    prove number < basics.size and table.basics.has(basics.key_at(number))
  }
}

proof fn read_reverse_is_good<B: Key + Copy + Owned + Shown>(
  basics: Set<B>,
  algebra: Algebra,
  table: Table<B>,
  basic: B,
) {
  require is_read_from(basics, algebra, table), basics.has(basic)

  claim not table.lacks_reverse(basic) and not table.has_two_reverses(basic)

  a = basics.position(basic) else return
  prove table.pairs(basic, basics.key_at(algebra.reverses[a]))
  prove every other in table.basics {
    if table.pairs(basic, other) { basics.position(other) == algebra.reverses[a] }
  }
}

proof fn lawful_identity<B: Key + Copy + Owned + Shown>(
  basics: Set<B>,
  algebra: Algebra,
  table: Table<B>,
  first: B,
  second: B,
) {
  require is_read_from(basics, algebra, table),
    laws.is_lawful(algebra),
    basics.has(first),
    basics.has(second)

  claim not table.misuses_identity(first, second)

  a = basics.position(first) else return
  b = basics.position(second) else return
  prove every c in table.basics {
    basics.position(c) is some(number)
      and table.allows(first, second, c) == algebra.allows(a, b, number)
  }
}

proof fn lawful_sides<B: Key + Copy + Owned + Shown>(
  basics: Set<B>,
  algebra: Algebra,
  table: Table<B>,
  one: (B, B, B),
  other: (B, B, B),
) {
  require is_read_from(basics, algebra, table), laws.is_lawful(algebra)

  claim not table.is_one_sided(one, other)

  ab = basics.position(one.0) else return
  bc = basics.position(one.1) else return
  ac = basics.position(one.2) else return
  x = basics.position(other.0) else return
  y = basics.position(other.1) else return
  z = basics.position(other.2) else return
  laws.no_breach(algebra, :one_sided((ab, bc, ac), (x, y, z)))
}

proof fn lawful_table<B: Key + Copy + Owned + Shown>(
  basics: Set<B>,
  algebra: Algebra,
  table: Table<B>,
) {
  require is_read_from(basics, algebra, table), laws.is_lawful(algebra)

  claim table.has_good_reverses() and table.keeps_the_laws()

  prove every a in table.basics {
    not table.lacks_reverse(a) and not table.has_two_reverses(a)
  } by {
    read_reverse_is_good(basics, algebra, table, a)
  }

  prove every a in table.basics {
    every b in table.basics { not table.misuses_identity(a, b) }
  } by {
    lawful_identity(basics, algebra, table, a, b)
  }

  prove every one: (B, B, B) {
    every other: (B, B, B) { not table.is_one_sided(one, other) }
  } by {
    lawful_sides(basics, algebra, table, one, other)
  }
}

proof fn no_row_is_lacking<B: Key + Copy + Owned + Shown>(
  basics: Set<B>,
  table: Table<B>,
  cells: [List<BitSet>],
) {
  require table.lists(basics), is_square(cells, basics.size)
  require every a, row in cells {
    every b, cell in row { is_cell_of(basics, table, a, b, cell) }
  }

  claim every first in table.basics {
    every second in table.basics { not table.lacks_row(first, second) }
  } by {
    prove basics.position(first) is some(a)
      and basics.position(second) is some(b)
      and is_cell_of(basics, table, a, b, cells[a][b])
  }
}
