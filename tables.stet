// Makes a scheme from a table that a user wrote.

part of relations

// A scheme, written out.
pub data Table<B: Key + Copy + Owned + Shown> {
  // Exactly one of these holds between any two things.
  basics: List<B>,
  // The relation of a thing to itself.
  identity: B,
  // Pairs such as (before, after), in either order. A relation that reads the same both ways is
  // paired with itself. The identity may be left out.
  reverses: List<(B, B)>,
  // (first, second, thirds) says that if A is `first` to B, and B is `second` to C, then A is one
  // of `thirds` to C. A row whose first or second is the identity may be left out.
  rows: List<(B, B, List<B>)>,
}

// Why a table was refused. It holds the relations' names, so that it's one type for all schemes.
pub type Flaw =
  | not_listed(Text)
  | no_reverse(Text)
  | two_reverses(Text)
  | no_row(Text, Text)
  | two_rows(Text, Text)
  // The row for these two has the identity in it, but doesn't give just the other relation.
  | wrong_identity(Text, Text)
  // The table allows the first (first, second, third), but not the other, which describes the same
  // three things in another order.
  | one_sided((Text, Text, Text), (Text, Text, Text))
  // The rest come only from deriving a table.
  | no_samples
  | never_seen(Text)
  | two_identities(Text, Text)

Flaw is Shown {
  fn text(self) -> Text {
    match self {
      :not_listed(basic) => "{basic} isn't listed among the basic relations"
      :no_reverse(basic) => "{basic} has no reverse"
      :two_reverses(basic) => "{basic} has two different reverses"
      :no_row(first, second) => "there's no row for {first} then {second}"
      :two_rows(first, second) => "there are two different rows for {first} then {second}"
      :wrong_identity(first, second) =>
        "the row for {first} then {second} is wrong, since the identity changes nothing"
      :one_sided((a, b, c), (d, e, f)) =>
        "{a} then {b} allows {c}, so {d} then {e} has to allow {f}"
      :no_samples => "there are no samples"
      :never_seen(basic) => "no two samples have the relation {basic}"
      :two_identities(one, other) => "one sample is {one} to itself, but another is {other}"
    }
  }
}

// Checks a table, and returns its scheme. An entry may be repeated if it says the same each time.
pub fn Scheme.from_table(table: Table<B>) -> Scheme<B> fails Flaw {
  claim succeeds == table.is_good()
  claim if succeeds { result.matches(table) }
  claim if fails flaw { table.has_flaw(flaw) }

  prove every flaw: Flaw {
    if table.has_flaw(flaw) { not table.is_good() }
  } by {
    flaw_spoils_table(table, flaw)
  }

  basics = Set.of(table.basics)
  identity = listed(basics, table.identity)
  algebra = Algebra.new(identity, read_reverses(basics, identity, table), read_rows(basics, table))
  prove is_read_from(basics, algebra, table)
  if laws.find_breach(algebra) is some(breach) { fail flaw_for(basics, algebra, table, breach) }

  proof lawful_table(basics, algebra, table)
  Scheme { basics, algebra }
}

// Returns the scheme's table, with nothing left out.
pub fn Scheme.table(self) -> Table<B> {
  claim @matches(result)
  claim every a in @basics {
    every b in @basics { has_row(result.rows, a, b) }
  }

  claim every row in result.rows {
    every c: B { row.2.has(c) == @allows(row.0, row.1, c) }
  }

  basics = @basics.keys()
  var rows = List<(B, B, List<B>)>()
  for first in 0..basics.size {
    for second in 0..basics.size {
      rows.push((basics[first], basics[second], @row(first, second)))
    }
  }

  reverses = List.filled_by(basics.size, at => (basics[at], basics[@algebra.reverses[at]]))
  table = Table { basics, identity: @identity(), reverses, rows }
  proof shown_reverses_match(self, table)
  proof shown_rows_match(self, table)
  table
}

fn Scheme.row(self, first: Size, second: Size) -> List<B> {
  require first < @basics.size, second < @basics.size

  claim every c: B {
    result.has(c) == @allows(@basics.key_at(first), @basics.key_at(second), c)
  }

  @named(@algebra.chain(BitSet.of([first]), BitSet.of([second]))).list()
}

fn flaw_for<B: Key + Copy + Owned + Shown>(
  basics: Set<B>,
  algebra: Algebra,
  table: Table<B>,
  breach: laws.Breach,
) -> Flaw {
  proved require is_read_from(basics, algebra, table), laws.has_breach(algebra, breach)

  claim table.has_flaw(result)

  match breach {
    :wrong_identity(a, b) => {
      (first, second) = (basics.key_at(a), basics.key_at(b))
      prove table.misuses_identity(first, second)
      :wrong_identity("{first}", "{second}")
    }
    :one_sided((a, b, c), (d, e, f)) => {
      one = (basics.key_at(a), basics.key_at(b), basics.key_at(c))
      other = (basics.key_at(d), basics.key_at(e), basics.key_at(f))
      prove table.is_one_sided(one, other)
      :one_sided(("{one.0}", "{one.1}", "{one.2}"), ("{other.0}", "{other.1}", "{other.2}"))
    }
  }
}

fn listed<B: Key + Copy + Owned + Shown>(basics: Set<B>, basic: B) -> Size fails Flaw {
  basics.position(basic) else fail :not_listed("{basic}")
}

fn read_reverses<B: Key + Copy + Owned + Shown>(
  basics: Set<B>,
  identity: Size,
  table: Table<B>,
) -> List<Size> fails Flaw {
  proved require table.lists(basics), basics.position(table.identity) == identity

  claim if fails flaw { table.has_flaw(flaw) }
  claim if succeeds {
    every pair in table.reverses { basics.has(pair.0) and basics.has(pair.1) }
  }

  claim if succeeds { result.size == basics.size and is_pairing(result) }
  claim if succeeds {
    every a, reverse in result {
      every b in 0..basics.size {
        (reverse == b) == table.pairs(basics.key_at(a), basics.key_at(b))
      }
    }
  }

  var reverses: List<Size?> = List.filled(basics.size, none)
  reverses[identity] = identity
  for at, (one, other) in table.reverses {
    invariant every a, reverse in reverses {
      every b in 0..basics.size {
        (reverse == b)
          == are_paired(table.identity, table.reverses[..at], basics.key_at(a), basics.key_at(b))
      }
    }

    invariant every basic, reverse in reverses {
      if reverse is some(known) { known < reverses.size and reverses[known] == basic }
    }

    prove basics.has(one) or table.fails_to_list(one)
    prove basics.has(other) or table.fails_to_list(other)
    a = listed(basics, one)
    b = listed(basics, other)
    prove table.pairs(one, other) and table.pairs(other, one)
    prove every c, reverse in reverses {
      if reverse is some(known) { table.pairs(basics.key_at(c), basics.key_at(known)) }
    }

    prove if reverses[a] is some(known) and known != b { table.has_two_reverses(one) }
    prove if reverses[b] is some(known) and known != a { table.has_two_reverses(other) }
    if reverses[a] is some(known) and known != b { fail :two_reverses("{one}") }
    if reverses[b] is some(known) and known != a { fail :two_reverses("{other}") }
    reverses[a] = b
    reverses[b] = a
  }

  var complete = List<Size>()
  for basic, reverse in reverses {
    prove if reverse is none { table.lacks_reverse(basics.key_at(basic)) }
    complete.push(reverse else fail :no_reverse("{basics.key_at(basic)}"))
  }

  complete
}

fn read_rows<B: Key + Copy + Owned + Shown>(basics: Set<B>, table: Table<B>) -> List<List<BitSet>>
    fails Flaw {
  proved require table.lists(basics)

  claim if fails flaw { table.has_flaw(flaw) }
  claim if succeeds {
    table.has_good_rows() and every row in table.rows { is_all_listed(basics, row) }
  }

  claim if succeeds { is_square(result, basics.size) }
  claim if succeeds {
    every a, row in result {
      every b, cell in row { is_cell_of(basics, table, a, b, cell) }
    }
  }

  given = number_rows(basics, table)
  proof entered_rows_agree(basics, given, table)
  cells = List.filled_by(
    basics.size,
    first => List.filled_by(basics.size, second => read_cell(basics, table, given, first, second)),
  )

  prove is_square(cells, basics.size)
  prove every a, row in cells {
    every b, cell in row { is_cell_of(basics, table, a, b, cell) }
  }

  proof no_row_is_lacking(basics, table, cells)
  cells
}

// Returns one row, which needn't have been written out if it's for the identity.
fn read_cell<B: Key + Copy + Owned + Shown>(
  basics: Set<B>,
  table: Table<B>,
  given: Map<(Size, Size), Set<Size>>,
  first: Size,
  second: Size,
) -> BitSet fails Flaw {
  require first < basics.size, second < basics.size
  proved require are_entered(basics, given, table.rows), table.lists(basics)

  claim if fails flaw { table.has_flaw(flaw) }
  claim if succeeds { is_cell_of(basics, table, first, second, result) }

  proof entry_is_row(basics, given, table.rows, first, second)
  if given.get((first, second)) is some(thirds) { return BitSet.of(thirds.keys()) }
  if basics.key_at(first) == table.identity { return BitSet.of([second]) }
  if basics.key_at(second) == table.identity { return BitSet.of([first]) }
  fail :no_row("{basics.key_at(first)}", "{basics.key_at(second)}")
}

// Returns the rows that were written out, with numbers in place of names.
fn number_rows<B: Key + Copy + Owned + Shown>(
  basics: Set<B>,
  table: Table<B>,
) -> Map<(Size, Size), Set<Size>> fails Flaw {
  proved require table.lists(basics)

  claim if fails flaw { table.has_flaw(flaw) }
  claim if succeeds { are_entered(basics, result, table.rows) }

  var given = Map<(Size, Size), Set<Size>>()
  for at, (first, second, thirds) in table.rows {
    invariant every row in table.rows[..at] { is_entered(basics, given, row) }
    invariant every (a, b), _ in given {
      a < basics.size
        and b < basics.size
        and has_row(table.rows[..at], basics.key_at(a), basics.key_at(b))
    }

    prove every name: B {
      if name == first or name == second or thirds.has(name) {
        basics.has(name) or table.fails_to_list(name)
      }
    }

    key = (listed(basics, first), listed(basics, second))
    numbers = all_listed(basics, thirds)
    proof different_entry_is_rival(basics, given, table, at, key, numbers)
    if given.get_or_insert(key, numbers) != numbers { fail :two_rows("{first}", "{second}") }
    prove given.get(key) is some(entered) and are_numbers_of(basics, entered, thirds)
  }

  given
}

fn all_listed<B: Key + Copy + Owned + Shown>(basics: Set<B>, names: [B]) -> Set<Size> fails Flaw {
  claim if succeeds { are_numbers_of(basics, result, names) }
  claim if fails flaw {
    flaw is :not_listed(text) and any name in names { text == "{name}" and not basics.has(name) }
  }

  Set.of(names.map(name => listed(basics, name)))
}
