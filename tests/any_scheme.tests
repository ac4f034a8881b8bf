// Tightens in the other built-in schemes and in made-up ones, and compares all that comes out with
// the plain version. Each test also counts what it met, so that it can't pass on easy cases alone.

import random { Rng }
import relations { Relation, Scheme, Table, UnknownBasic }
import relations/compass
import relations/network { Fact, Tightened, tighten }
import relations/points
import relations/regions
import ./helpers/comparing { checked_tighten }
import ./helpers/made_up
import ./helpers/model { Rules }

// How many explanations of each kind needed a chain.
data Met { contradictions: Int = 0, exclusions: Int = 0 }

fn Met.compare<B: Key + Copy + Owned + Shown>(
  edit self,
  edit rng: Rng,
  scheme: Scheme<B>,
  rules: Rules<B>,
  facts: [Fact<B>],
) {
  match checked_tighten(scheme, rules, facts) {
    :contradiction(why) => {
      if why.eliminations.any(step => step.reason is :chain(_)) { @contradictions += 1 }
    }
    :no_contradiction_found(left) => {
      for _ in 0..3 { @ask_why_not(edit rng, rules, facts, left) }
    }
  }
}

fn Met.ask_why_not<B: Key + Copy + Owned + Shown>(
  edit self,
  edit rng: Rng,
  rules: Rules<B>,
  facts: [Fact<B>],
  left: Tightened<B>,
) {
  from = rng.choice(left.things()) else return
  to = rng.choice(left.things()) else return
  possible = left.between(from, to)
  expect possible.list().all(basic => left.why_not(from, basic, to) is none)
  basic = rng.choice(rules.basics.filter(basic => not possible.has(basic))) else return
  why = left.why_not(from, basic, to) else panic("gave no reason")
  rules.check_explanation(facts, why, known => not model.at(known, from, to).has(basic))
  if why.eliminations.any(step => step.reason is :chain(_)) { @exclusions += 1 }
}

fn compare_built_in<B: Key + Copy + Owned + Shown>(scheme: Scheme<B>, width: Size) -> Met {
  rules = Rules.of(scheme.table())
  var rng = random.new(1), met = Met {}
  for round in 0..200 {
    facts = made_up.facts(edit rng, rules.basics, 5 + round % 6, 1 + rng.below(width))
    met.compare(edit rng, scheme, rules, facts)
  }

  met
}

test "points, directions and regions are tightened as the plain version says" {
  set_time_limit(120s)
  for met in [
    compare_built_in(points.scheme, 2),
    compare_built_in(compass.scheme, 5),
    compare_built_in(regions.scheme, 3),
  ] {
    expect met.contradictions >= 5 and met.exclusions >= 5
  }
}

fn is_associative(rules: Rules<Int>) -> Bool {
  singles = rules.basics.map(basic => Relation.of([basic]))
  singles.all(
    a => singles.all(
      b => singles.all(c => rules.chain(rules.chain(a, b), c) == rules.chain(a, rules.chain(b, c)))
    )
  )
}

test "small tables are tightened as the plain version says, however odd they are" {
  set_time_limit(120s)
  var rng = random.new(2), met = Met {}, with_empty_rows = 0, not_associative = 0
  for round in 0..300 {
    size = 1 + round % 6
    table = made_up.table(edit rng, size, rng.below(size * size / 2 + 1))
    rules = Rules.of(table)
    facts = made_up.facts(edit rng, table.basics, 2 + rng.below(9), 1 + rng.below(size))
    met.compare(edit rng, Scheme.from_table(table), rules, facts)
    if table.rows.any(row => row.2.is_empty()) { with_empty_rows += 1 }
    if not is_associative(rules) { not_associative += 1 }
  }

  expect with_empty_rows >= 50 and not_associative >= 50
  expect met.contradictions >= 20 and met.exclusions >= 20
}

test "tables of about one and two machine words are tightened as the plain version says" {
  set_time_limit(120s)
  size = each(63, 64, 65, 130)
  var rng = random.new(size), met = Met {}
  table = made_up.table(edit rng, size, size * size / 2)
  (scheme, rules) = (Scheme.from_table(table), Rules.of(table))
  for round in 0..16 {
    facts = made_up.facts(edit rng, table.basics, 3 + round % 8, 3)
    met.compare(edit rng, scheme, rules, facts)
  }

  expect met.contradictions >= 1 and met.exclusions >= 1
}

test "what's left doesn't depend on the order of the facts" (seed: u64) {
  var rng = random.new(seed)
  table = made_up.table(edit rng, 5, 12)
  scheme = Scheme.from_table(table)
  facts = made_up.facts(edit rng, table.basics, 6, 4)
  var shuffled = copy facts
  rng.shuffle(edit shuffled)
  match (tighten(scheme, facts), tighten(scheme, shuffled)) {
    (:no_contradiction_found(one), :no_contradiction_found(other)) => {
      expect one.things().all(a => one.things().all(b => one.between(a, b) == other.between(a, b)))
    }
    (one, other) => {
      expect one is :contradiction(_) and other is :contradiction(_)
    }
  }
}

// A family of two generations, so nobody is both a parent and a child.
fn family() -> Scheme<Text> {
  Scheme.from_table(Table {
    basics: ["self", "parent", "child", "peer"],
    identity: "self",
    reverses: [("parent", "child"), ("peer", "peer")],
    rows: [
      ("parent", "parent", []),
      ("parent", "child", ["self", "peer"]),
      ("parent", "peer", ["parent"]),
      ("child", "parent", ["self", "peer"]),
      ("child", "child", []),
      ("child", "peer", ["child"]),
      ("peer", "parent", ["parent"]),
      ("peer", "child", ["child"]),
      ("peer", "peer", ["self", "peer"]),
    ],
  })
}

test "an empty row makes two facts a contradiction" {
  facts: List<Fact<Text>> = [Fact("Ann", ["parent"], "Bo"), Fact("Bo", ["parent"], "Cy")]
  :contradiction(why) = tighten(family(), facts) else panic("found no contradiction")
  expect why.facts.map(cited => cited.fact) == facts
}

test "an empty row lets one fact rule out a relation to a thing that it doesn't mention" {
  facts: List<Fact<Text>> = [Fact("Cy", ["peer"], "Di"), Fact("Ann", ["parent"], "Bo")]
  :no_contradiction_found(left) = tighten(family(), facts) else panic("found a contradiction")
  expect "{left.between("Bo", "Cy")}" == "self or child or peer"
  expect left.why_not("Bo", "parent", "Cy")?.facts.map(cited => cited.position) == [1]
  expect left.why_not("Bo", "uncle", "Cy") fails UnknownBasic { name: "uncle" }
}
