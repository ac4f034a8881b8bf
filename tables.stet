// Makes a scheme from a table that a user wrote.

part of relations

// A scheme, written out.
pub data Table<B: Key + Copy + Owned + Shown> {
  // Exactly one of these holds between any two things.
  basics: List<B>,
  // The relation of a thing to itself.
  identity: B,
  // Pairs such as (before, after), in either order. A relation that reads the same both ways is
  // paired with itself. The identity may be left out.
  reverses: List<(B, B)>,
  // (first, second, thirds) says that if A is `first` to B, and B is `second` to C, then A is one
  // of `thirds` to C. A row whose first or second is the identity may be left out.
  rows: List<(B, B, List<B>)>,
}

// Why a table was refused. It holds the relations' names, so that it's one type for all schemes.
pub type Flaw =
  | not_listed(Text)
  | no_reverse(Text)
  | two_reverses(Text)
  | no_row(Text, Text)
  | two_rows(Text, Text)
  // The row for these two has the identity in it, but doesn't give just the other relation.
  | wrong_identity(Text, Text)
  // The table allows the first (first, second, third), but not the other, which describes the same
  // three things in another order.
  | one_sided((Text, Text, Text), (Text, Text, Text))
  // The rest come only from deriving a table.
  | no_samples
  | never_seen(Text)
  | two_identities(Text, Text)

Flaw is Shown {
  fn text(self) -> Text {
    match self {
      :not_listed(basic) => "{basic} isn't listed among the basic relations"
      :no_reverse(basic) => "{basic} has no reverse"
      :two_reverses(basic) => "{basic} has two different reverses"
      :no_row(first, second) => "there's no row for {first} then {second}"
      :two_rows(first, second) => "there are two different rows for {first} then {second}"
      :wrong_identity(first, second) =>
        "the row for {first} then {second} is wrong, since the identity changes nothing"
      :one_sided((a, b, c), (d, e, f)) =>
        "{a} then {b} allows {c}, so {d} then {e} has to allow {f}"
      :no_samples => "there are no samples"
      :never_seen(basic) => "no two samples have the relation {basic}"
      :two_identities(one, other) => "one sample is {one} to itself, but another is {other}"
    }
  }
}

// Checks a table, and returns its scheme. An entry may be repeated if it says the same each time.
pub fn Scheme.from_table(table: Table<B>) -> Scheme<B> fails Flaw {
  basics = Set.of(table.basics)
  identity = listed(basics, table.identity)
  reverses = read_reverses(basics, identity, table.reverses)
  algebra = Algebra.new(identity, reverses, read_rows(basics, identity, table.rows))
  if laws.find_breach(algebra) is some(breach) {
    fail flaw_for(basics.map(basic => "{basic}"), breach)
  }

  Scheme { basics, algebra }
}

// Returns the scheme's table, with nothing left out.
pub fn Scheme.table(self) -> Table<B> {
  basics = @basics.keys()
  var rows = List<(B, B, List<B>)>()
  for first in 0..basics.size {
    for second in 0..basics.size {
      thirds = @algebra.chain(BitSet.of([first]), BitSet.of([second]))
      rows.push((basics[first], basics[second], @named(thirds).list()))
    }
  }

  reverses = List.filled_by(basics.size, at => (basics[at], basics[@algebra.reverses[at]]))
  Table { basics, identity: @identity(), reverses, rows }
}

fn flaw_for(names: [Text], breach: laws.Breach) -> Flaw {
  match breach {
    :wrong_identity(first, second) => :wrong_identity(names[first], names[second])
    :one_sided((a, b, c), (d, e, f)) =>
      :one_sided((names[a], names[b], names[c]), (names[d], names[e], names[f]))
  }
}

fn listed<B: Key + Copy + Owned + Shown>(basics: Set<B>, basic: B) -> Size fails Flaw {
  basics.position(basic) else fail :not_listed("{basic}")
}

fn read_reverses<B: Key + Copy + Owned + Shown>(
  basics: Set<B>,
  identity: Size,
  pairs: [(B, B)],
) -> List<Size> fails Flaw {
  claim if succeeds { result.size == basics.size and is_pairing(result) }

  var reverses: List<Size?> = List.filled(basics.size, none)
  reverses[identity] = identity
  for (one, other) in pairs {
    invariant every basic, reverse in reverses {
      if reverse is some(known) { known < reverses.size and reverses[known] == basic }
    }

    a = listed(basics, one)
    b = listed(basics, other)
    if reverses[a] is some(known) and known != b { fail :two_reverses("{one}") }
    if reverses[b] is some(known) and known != a { fail :two_reverses("{other}") }
    reverses[a] = b
    reverses[b] = a
  }

  var complete = List<Size>()
  for basic, reverse in reverses {
    complete.push(reverse else fail :no_reverse("{basics.key_at(basic)}"))
  }

  complete
}

fn read_rows<B: Key + Copy + Owned + Shown>(
  basics: Set<B>,
  identity: Size,
  rows: [(B, B, List<B>)],
) -> List<List<BitSet>> fails Flaw {
  claim if succeeds { is_square(result, basics.size) }

  var given = Map<(Size, Size), Set<Size>>()
  for (first, second, thirds) in rows {
    key = (listed(basics, first), listed(basics, second))
    numbers = Set.of(thirds.map(third => listed(basics, third)))
    if given.get_or_insert(key, numbers) != numbers { fail :two_rows("{first}", "{second}") }
  }

  var cells = List.filled(basics.size, List.filled(basics.size, BitSet.new()))
  for first in 0..basics.size {
    for second in 0..basics.size {
      cells[first][second] = if given.get((first, second)) is some(thirds) {
        BitSet.of(thirds.keys())
      } else if first == identity {
        BitSet.of([second])
      } else if second == identity {
        BitSet.of([first])
      } else {
        fail :no_row("{basics.key_at(first)}", "{basics.key_at(second)}")
      }
    }
  }

  cells
}
