// What the claims about deriving take samples to show. Nothing here is built.

part of relations

spec fn was_seen(seen: [List<BitSet>], first: Size, second: Size, third: Size) -> Bool {
  opaque
  seen.get(first) is some(row) and row.get(second) is some(thirds) and thirds.has(third)
}

spec fn relation_at<B: Key + Copy + Owned + Shown>(between: [List<B>], a: Int, b: Int) -> B? {
  row = between.get(a) else return none
  row.get(b)
}

// Some three samples have these relations.
spec fn shows<B: Key + Copy + Owned + Shown>(
  between: [List<B>],
  first: B,
  second: B,
  third: B,
) -> Bool {
  opaque
  any a in 0..between.size {
    any b in 0..between.size {
      any c in 0..between.size {
        relation_at(between, a, b) == first
          and relation_at(between, b, c) == second
          and relation_at(between, a, c) == third
      }
    }
  }
}

proof fn numbers_show_the_same<B: Key + Copy + Owned + Shown>(
  basics: Set<B>,
  between: [List<B>],
  numbered: [List<Size>],
) {
  require numbered.size == between.size
  require every a in 0..between.size {
    between[a].size == between.size
      and numbered[a].size == between.size
      and every b in 0..between.size { basics.position(between[a][b]) == numbered[a][b] }
  }

  claim every first in 0..basics.size {
    every second in 0..basics.size {
      every third: B {
        shows(between, basics.key_at(first), basics.key_at(second), third)
          == (basics.position(third) is some(number) and shows(numbered, first, second, number))
      }
    }
  }
}

spec fn Scheme.is_right_about(self, between: [List<B>]) -> Bool {
  (every row in between { row.size == between.size }) and every a in 0..between.size {
    every b in 0..between.size {
      every c in 0..between.size {
        between[a][a] == @identity()
          and between[b][a] == @reverse_of(between[a][b])
          and @allows(between[a][b], between[b][c], between[a][c])
      }
    }
  }
}

proof fn derived_scheme_fits<B: Key + Copy + Owned + Shown>(
  scheme: Scheme<B>,
  table: Table<B>,
  between: [List<B>],
) {
  require scheme.matches(table), table.has_good_names()
  require every a, row in between { row.size == between.size and row[a] == table.identity }
  require every a in 0..between.size {
    every b in 0..between.size { table.reverses.has((between[a][b], between[b][a])) }
  }

  require every first in table.basics {
    every second in table.basics { has_row(table.rows, first, second) }
  }

  require every row in table.rows {
    every third: B { row.2.has(third) == shows(between, row.0, row.1, third) }
  }

  claim scheme.is_right_about(between)
  claim every triangle: (B, B, B) {
    if scheme.allows(triangle.0, triangle.1, triangle.2) {
      shows(between, triangle.0, triangle.1, triangle.2)
    }
  }

  prove every a in 0..between.size {
    every b in 0..between.size {
      scheme.basics.has(between[a][b]) and table.pairs(between[a][b], between[b][a])
    }
  } by {
    prove not table.fails_to_list(between[a][b])
  }

  prove every a in scheme.basics {
    every b in scheme.basics {
      every c in scheme.basics { scheme.allows(a, b, c) == shows(between, a, b, c) }
    }
  } by {
    prove has_row(table.rows, a, b)
    prove row_has(table.rows, a, b, c) == shows(between, a, b, c)
  }

  prove every a in 0..between.size {
    every b in 0..between.size {
      every c in 0..between.size { shows(between, between[a][b], between[b][c], between[a][c]) }
    }
  }
}
