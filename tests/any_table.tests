// Reads made-up tables, both good and damaged, and judges each answer from the table as written.

import random { Rng }
import relations { Flaw, Relation, Scheme, Table }
import ./helpers/made_up
import ./helpers/model { Rules }

fn check_read_as_written(edit rng: Rng, scheme: Scheme<Int>, table: Table<Int>) {
  rules = Rules.of(table)
  shown = scheme.table()
  expect shown.basics == rules.basics and shown.identity == table.identity
  expect scheme.anything() == Relation.of(table.basics) and scheme.identity() == table.identity
  expect shown.reverses.size == rules.basics.size and Map.of_pairs(shown.reverses) == rules.reverses
  expect shown.rows.size == rules.rows.size
  expect Map.of(shown.rows, row => ((row.0, row.1), Set.of(row.2)))
    == Map.of_pairs(rules.rows.map((pair, thirds) => (pair, Set.of(thirds))))
  expect Scheme.from_table(shown).table() == shown

  for _ in 0..10 {
    first = Relation.of(rng.sample(rules.basics, rng.below(min(rules.basics.size, 5) + 1)))
    second = Relation.of(rng.sample(rules.basics, rng.below(min(rules.basics.size, 5) + 1)))
    expect scheme.chain(first, second) == rules.chain(first, second)
    expect scheme.reverse(first) == rules.reverse(first)
    expect scheme.reverse(scheme.reverse(first)) == first
    expect scheme.complement(first) == Relation.of(rules.basics).without(first)
  }
}

test "a good table is accepted, and read as it was written" {
  size = each(1, 2, 3, 4, 7, 64, 65)
  var rng = random.new(size)
  table = made_up.table(edit rng, size, each(0, size, size * size))
  check_read_as_written(edit rng, Scheme.from_table(table), table)
}

// Makes one slip of the kind that a person might. It may be harmless, and may use an unlisted name.
fn damage(edit rng: Rng, edit table: Table<Int>, size: Size) {
  (a, b, c) = (rng.below(size + 1), rng.below(size), rng.below(size))
  row = rng.below(table.rows.size + 1)
  pair = rng.below(table.reverses.size + 1)
  match rng.below(11) {
    0 => table.identity = a
    1 => table.basics.push(a)
    2 => table.basics.retain(basic => basic != a)
    3 => table.reverses.push(if rng.below(2) == 0 { (a, b) } else { (b, a) })
    4 => if pair < table.reverses.size { _ = table.reverses.remove(pair) }
    5 => table.rows.push(if rng.below(2) == 0 { (a, b, [c]) } else { (b, a, [c]) })
    6 => table.rows.push(if a < b { (table.identity, b, [c]) } else { (b, table.identity, [c]) })
    7 => if row < table.rows.size { _ = table.rows.remove(row) }
    8 => if table.rows.get(row) is some((x, y, thirds)) { table.rows.push((x, y, thirds + [c])) }
    9 => if row < table.rows.size { table.rows[row].2.push(a) }
    else => if row < table.rows.size { _ = table.rows[row].2.pop() }
  }
}

fn reverses_of(table: Table<Int>, basic: Int) -> List<Int> {
  pairs = table.reverses + [(table.identity, table.identity)]
  both_ways = pairs + pairs.map(((one, other)) => (other, one))
  Set.of(both_ways.filter(pair => pair.0 == basic).map(pair => pair.1)).keys()
}

// Returns each different thing that the table says about one row.
fn versions_of(table: Table<Int>, first: Int, second: Int) -> List<List<Int>> {
  written = table.rows.filter(row => row.0 == first and row.1 == second)
  if written.is_empty() and first == table.identity { return [[second]] }
  if written.is_empty() and second == table.identity { return [[first]] }
  Set.of(written.map(row => Set.of(row.2).keys().sorted())).keys()
}

// Returns everything that's wrong with the table.
fn flaws_of(table: Table<Int>) -> List<Flaw> {
  var flaws = List<Flaw>()
  mentioned = [table.identity].list()
    + table.reverses.flat_map(pair => [pair.0, pair.1])
    + table.rows.flat_map(row => [row.0, row.1].list() + row.2)
  for name in mentioned {
    if not table.basics.has(name) { flaws.push(:not_listed("{name}")) }
  }

  for a in table.basics {
    if reverses_of(table, a).is_empty() { flaws.push(:no_reverse("{a}")) }
    if reverses_of(table, a).size > 1 { flaws.push(:two_reverses("{a}")) }
    for b in table.basics {
      versions = versions_of(table, a, b)
      if versions.is_empty() { flaws.push(:no_row("{a}", "{b}")) }
      if versions.size > 1 { flaws.push(:two_rows("{a}", "{b}")) }
      if (a == table.identity and versions != [[b]])
          or (b == table.identity and versions != [[a]]) {
        flaws.push(:wrong_identity("{a}", "{b}"))
      }
    }
  }

  if flaws.is_empty() { one_sided_flaws(table) } else { flaws }
}

// Tries three things in all six orders, for each way that the table lets them be related.
fn one_sided_flaws(table: Table<Int>) -> List<Flaw> {
  rules = Rules.of(table)
  var flaws = List<Flaw>()
  for (ab, bc), thirds in rules.rows {
    for ac in thirds {
      (ba, cb, ca) = (rules.reverses[ab], rules.reverses[bc], rules.reverses[ac])
      for (x, y, z) in [(ac, cb, ab), (ba, ac, bc), (bc, ca, ba), (ca, ab, cb), (cb, ba, ca)] {
        if not rules.rows[(x, y)].has(z) {
          flaws.push(:one_sided(("{ab}", "{bc}", "{ac}"), ("{x}", "{y}", "{z}")))
        }
      }
    }
  }

  flaws
}

fn kind_of(flaw: Flaw) -> Text {
  match flaw {
    :not_listed(_) => "not_listed"
    :no_reverse(_) => "no_reverse"
    :two_reverses(_) => "two_reverses"
    :no_row(_, _) => "no_row"
    :two_rows(_, _) => "two_rows"
    :wrong_identity(_, _) => "wrong_identity"
    :one_sided(_, _) => "one_sided"
    :no_samples | :never_seen(_) | :two_identities(_, _) => panic("only samples have this flaw")
  }
}

test "a table is refused just if it has a flaw, and the flaw that's named is there" {
  set_time_limit(120s)
  var rng = random.new(3), met = Map<Text, Int>()
  for round in 0..3000 {
    size = 1 + round % 6
    var table = made_up.table(edit rng, size, rng.below(size * size))
    for _ in 0..=rng.below(2) { damage(edit rng, edit table, size) }
    scheme = Scheme.from_table(table) catch flaw {
      expect flaws_of(table).has(flaw)
      met.increment(kind_of(flaw))
      continue
    }

    expect flaws_of(table) == []
    check_read_as_written(edit rng, scheme, table)
    met.increment("accepted")
  }

  expect met.size == 8 and met.all((_, count) => count >= 50)
}
