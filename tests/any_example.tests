// Asks for examples of made-up facts, and compares with a plain version that tries every relation
// for each pair in turn. Each test also counts what it met, so that it can't pass on easy cases.

import random
import relations { Scheme }
import relations/compass
import relations/network { Cited, Example, Fact, Tightened, tighten, weigh }
import relations/points
import relations/regions
import relations/spans { Span }
import ./helpers/drawn { all_pairs, some_span }
import ./helpers/made_up { Thing, Times, vague_facts }
import ./helpers/model { Rules, span_rules }
import ./helpers/words { apart, together }

// The relations that have been picked so far, from one thing to another.
type Picks<B: Key + Copy + Owned + Shown> = Map<(Text, Text), B>

// Whether the picks agree with the facts and with each other, as far as they go.
fn agree<B: Key + Copy + Owned + Shown>(
  rules: Rules<B>,
  things: [Text],
  facts: [Fact<B>],
  picks: Picks<B>,
) -> Bool {
  for fact in facts {
    if picks.get((fact.from, fact.to)) is some(basic) and not fact.relation.has(basic) {
      return false
    }
  }

  for (a, b), ab in picks {
    if (a == b and ab != rules.identity) or picks[(b, a)] != rules.reverses[ab] { return false }
    for c in things {
      if picks.get((b, c)) is some(bc) and picks.get((a, c)) is some(ac) {
        if not rules.rows[(ab, bc)].has(ac) { return false }
      }
    }
  }

  true
}

fn can_finish<B: Key + Copy + Owned + Shown>(
  rules: Rules<B>,
  things: [Text],
  facts: [Fact<B>],
  picks: Picks<B>,
) -> Bool {
  if not agree(rules, things, facts, picks) { return false }

  // The pairs that have facts go first, or this would be too slow.
  pairs = facts.map(fact => (fact.from, fact.to)) + things.flat_map(a => things.map(b => (a, b)))
  (a, b) = pairs.first_where(pair => not picks.has(pair)) else return true
  rules.basics.any(basic => {
    var more = copy picks
    more[(b, a)] = rules.reverses[basic]
    more[(a, b)] = basic
    can_finish(rules, things, facts, more)
  })
}

// Whether it ends in a clash to take the first relation that's left for each pair in turn, even
// with tightening after each.
fn needs_another_try<B: Key + Copy + Owned + Shown>(scheme: Scheme<B>, facts: [Fact<B>]) -> Bool {
  :no_contradiction_found(left) = tighten(scheme, facts) else return true
  pairs = left.things().flat_map(a => left.things().map(b => (a, b)))
  for (a, b) in pairs {
    if left.between(a, b).list() is [first, _, ..] {
      return needs_another_try(scheme, facts + [Fact(a, [first], b)])
    }
  }

  false
}

fn picks_of<B: Key + Copy + Owned + Shown>(example: Example<B>) -> Picks<B> {
  var picks = Picks<B>()
  for a in example.things() {
    for b in example.things() { picks[(a, b)] = example.between(a, b) }
  }

  picks
}

// The plain version would be slow to find these examples, so it only checks them.
fn check_none_to_spare<B: Key + Copy + Owned + Shown>(
  scheme: Scheme<B>,
  rules: Rules<B>,
  blamed: [Cited<B>],
) {
  for spared in blamed {
    others = blamed.filter(cited => cited != spared).map(cited => cited.fact)
    :no_contradiction_found(left) = tighten(scheme, others) else panic("fewer facts clash")
    :example(example) = left.example() else panic("fact {spared.position} is to spare")
    expect agree(rules, left.things(), others, picks_of(example))
  }
}

// Expects an example of the facts that stand, or else some of them that have none, with none to
// spare. Returns whether there was an example.
fn check<B: Key + Copy + Owned + Shown>(
  scheme: Scheme<B>,
  rules: Rules<B>,
  facts: [Fact<B>],
  stands: fn(Fact<B>) -> Bool,
  left: Tightened<B>,
) -> Bool {
  things = Set.of(facts.flat_map(fact => [fact.from, fact.to])).keys()
  answer = left.example()
  expect "{left.example()}" == "{answer}"
  match answer {
    :example(example) => {
      expect example.things() == things
      picks = picks_of(example)
      expect picks.all(((a, b), basic) => left.between(a, b).has(basic))
      expect agree(rules, things, facts.filter(stands), picks)
    }
    :no_example(blamed) => {
      expect blamed.all(cited => cited.fact == facts[cited.position] and stands(cited.fact))
      expect every at in 1..blamed.size { blamed[at - 1].position < blamed[at].position }
      expect not can_finish(rules, things, blamed.map(cited => cited.fact), Picks<B>())
      check_none_to_spare(scheme, rules, blamed)
    }
  }

  answer is :example(_)
}

data Met { examples: Int = 0, after_a_dead_end: Int = 0, without_example: Int = 0 }

fn Met.compare<B: Key + Copy + Owned + Shown>(
  edit self,
  scheme: Scheme<B>,
  rules: Rules<B>,
  facts: [Fact<B>],
) {
  :no_contradiction_found(left) = tighten(scheme, facts) else return
  if check(scheme, rules, facts, _ => true, left) {
    @examples += 1
    if needs_another_try(scheme, facts) { @after_a_dead_end += 1 }
  } else {
    @without_example += 1
  }
}

fn compare_built_in<B: Key + Copy + Owned + Shown>(scheme: Scheme<B>, width: Size) -> Met {
  rules = Rules.of(scheme.table())
  var rng = random.new(1), met = Met {}
  for round in 0..150 {
    met.compare(scheme, rules, made_up.facts(edit rng, rules.basics, round % 8, width))
    met.compare(scheme, rules, vague_facts(edit rng, rules.basics, model.names + ["f"], width))
  }

  met
}

test "examples in the built-in schemes are as the plain version says" {
  set_time_limit(120s)
  all = [
    compare_built_in(points.scheme, 2),
    compare_built_in(spans.scheme, 5),
    compare_built_in(compass.scheme, 4),
    compare_built_in(regions.scheme, 3),
  ]

  expect all.all(met => met.examples >= 100)
  expect all.sum(met => met.after_a_dead_end) >= 5 and all.sum(met => met.without_example) >= 1
}

test "examples are as the plain version says, however odd the table is" {
  set_time_limit(120s)
  var rng = random.new(2), met = Met {}
  for round in 0..600 {
    size = 1 + round % 6
    table = made_up.table(edit rng, size, rng.below(size * size / 2 + 1))
    (scheme, rules) = (Scheme.from_table(table), Rules.of(table))
    met.compare(scheme, rules, made_up.facts(edit rng, table.basics, rng.below(10), size))

    // If no two things are the same, a sparse table soon runs out of ways to relate them.
    others = table.basics.filter(basic => basic != table.identity)
    met.compare(
      scheme,
      rules,
      vague_facts(edit rng, others, model.names, max(others.size - round % 2, 0)),
    )
  }

  expect met.after_a_dead_end >= 20 and met.without_example >= 20
}

test "examples are found in tables of about one and two machine words" {
  set_time_limit(120s)
  size = each(63, 64, 65, 130)
  var rng = random.new(size), met = Met {}
  table = made_up.table(edit rng, size, size * size / 2)
  (scheme, rules) = (Scheme.from_table(table), Rules.of(table))
  for _ in 0..8 {
    met.compare(scheme, rules, vague_facts(edit rng, table.basics, model.names[..4], size / 6))
  }

  expect met.after_a_dead_end >= 1
}

test "the example of a way out is limited by just the facts that stand" {
  set_time_limit(120s)
  var rng = random.new(3), met = Met {}
  for _ in 0..200 {
    table = made_up.table(edit rng, 4, 1 + rng.below(4))
    others = table.basics.filter(basic => basic != table.identity)
    var facts =
      vague_facts(edit rng, others, model.names, 3) + made_up.facts(edit rng, table.basics, 4, 1)
    for at, edit fact in facts {
      fact.source = if at < 10 { "Ann" } else { "witness {at % 2}" }
    }

    rng.shuffle(edit facts)

    scheme = Scheme.from_table(table)
    :some_choice_works(weighed) = weigh(scheme, facts, 2) else continue
    for way in weighed.ways_out().filter(way => not way.set_aside.is_empty()) {
      wrong = way.set_aside.map(one => "{one.account}")
      expect "{way.example()}" == "{way.left.example()}"
      if check(scheme, Rules.of(table), facts, fact => not wrong.has(fact.source), way.left) {
        met.examples += 1
      } else {
        met.without_example += 1
      }
    }
  }

  expect met.examples >= 20 and met.without_example >= 10
}

// These are too large for the plain version to search.
test "facts that are true of some things always have an example" (seed: u64) {
  var rng = random.new(seed), facts = List<Fact<Int>>()
  steps: List<Int> = [0, 1, 2, 3, 4]
  dial = Scheme.derive(steps, steps, (a, b) => (b - a).floor_mod(5))
  settings = List.filled_by(14, _ => rng.below(5))
  for a in 0..14 {
    for b in 0..a {
      real = (settings[b] - settings[a]).floor_mod(5)
      facts.push(Fact("{a}", rng.sample(steps, 3) + [real], "{b}"))
    }
  }

  :no_contradiction_found(left) = tighten(dial, facts) else panic("the facts are all true")
  expect check(dial, Rules.of(dial.table()), facts, _ => true, left)
}

test "if one of 60 facts about twelve spans is turned round, each that's blamed is needed" {
  set_time_limit(120s)
  var rng = random.new(4), refusals = 0
  while refusals < 60 {
    real = List.filled_by(12, _ => some_span(edit rng))
    var facts = List<Fact<spans.Basic>>()
    for at, (a, b) in rng.sample(all_pairs(12), 60) {
      is_said_apart = apart.has(spans.relate(real[a], real[b])) != (at == 30)
      facts.push(Fact("{a}", if is_said_apart { apart } else { together }, "{b}"))
    }

    :no_contradiction_found(left) = tighten(spans.scheme, facts) else continue
    :no_example(blamed) = left.example() else continue
    refusals += 1
    expect blamed.any(cited => cited.position == 30)
    check_none_to_spare(spans.scheme, span_rules, blamed)
  }
}

test "the example of some true facts about spans can be drawn on a line" (
  times: Times,
  said: List<(Thing, List<spans.Basic>, Thing)>,
) {
  real = made_up.real_spans(times)
  facts = said.map(((a, doubts, b)) => made_up.true_fact(real, a, doubts, b))

  :no_contradiction_found(left) = tighten(spans.scheme, facts) else panic("the facts are all true")
  :example(example) = left.example() else panic("what happened is one")

  // Each end of a span is drawn at the number of ends that the example puts before it.
  var drawn = Map<Text, Span>()
  for b in example.things() {
    var start = 0, end = 0
    for a in example.things() {
      (one, other) = shaped(example.between(a, b))
      start += [one.start, one.end].count(time => time < other.start)
      end += [one.start, one.end].count(time => time < other.end)
    }

    drawn[b] = Span { start, end }
  }

  expect facts.all(fact => fact.relation.has(spans.relate(drawn[fact.from], drawn[fact.to])))
  for a, one in drawn {
    for b, other in drawn { expect example.between(a, b) == spans.relate(one, other) }
  }
}

// Returns two spans that have this relation.
fn shaped(basic: spans.Basic) -> (Span, Span) {
  other = Span { start: 2, end: 5 }
  for start in 0..8 {
    for end in start + 1..8 {
      if spans.relate(Span { start, end }, other) == basic { return (Span { start, end }, other) }
    }
  }

  panic("each relation fits on eight positions")
}
