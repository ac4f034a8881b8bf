// Weighs made-up accounts, and compares all that comes out with a plain version that tries every
// choice. Each test also counts what it met, so that it can't pass on easy cases alone.

import random { Rng }
import relations { Relation, Scheme }
import relations/compass
import relations/network { Account, Explanation, Fact, Weighed, tighten, weigh }
import relations/points
import relations/regions
import relations/spans
import ./helpers/comparing { check_left }
import ./helpers/made_up { Thing, Times }
import ./helpers/model { Known, Rules }

data Case<B: Key + Copy + Owned + Shown> {
  rules: Rules<B>,
  facts: List<Fact<B>>,
  // Every choice, in order, with what's left by the facts that stand.
  choices: List<(List<Account>, Known<B>)>,
}

fn account_at<B: Key + Copy + Owned + Shown>(facts: [Fact<B>], position: Size) -> Account {
  if facts[position].source == "" { :fact(position) } else { :source(facts[position].source) }
}

fn standing<B: Key + Copy + Owned + Shown>(facts: [Fact<B>], choice: [Account]) -> List<Fact<B>> {
  var kept = List<Fact<B>>()
  for position, fact in facts {
    if not choice.has(account_at(facts, position)) { kept.push(fact) }
  }

  kept
}

// Returns each way to pick this many accounts, by their first, then their second, and so on.
fn picks(accounts: [Account], count: Size) -> List<List<Account>> {
  if count == 0 { return [[]] }
  first = accounts.first() else return []
  picks(accounts[1..], count - 1).map(rest => [first].list() + rest) + picks(accounts[1..], count)
}

fn Case.new(rules: Rules<B>, facts: [Fact<B>], allowance: Size, trusted: [Text]) -> Case<B> {
  var accounts = List<Account>(), choices = List<(List<Account>, Known<B>)>()
  for position, fact in facts {
    if not trusted.has(fact.source) { accounts.push_unique(account_at(facts, position)) }
  }

  for count in 0..=allowance {
    for choice in picks(accounts, count) {
      choices.push((choice, rules.tighten(standing(facts, choice))))
    }
  }

  Case { rules, facts, choices }
}

fn Case.working(self) -> List<(List<Account>, Known<B>)> {
  @choices.filter(((_, known)) => not model.has_empty_pair(known))
}

fn Case.stands(self, why: Explanation<B>, choice: [Account]) -> Bool {
  why.facts.all(cited => not choice.has(account_at(@facts, cited.position)))
}

// Expects every choice to leave one of the explanations standing, and each to be needed for that.
fn Case.check_cover(self, all: [Explanation<B>]) {
  left = @choices.map(((choice, _)) => all.filter(why => @stands(why, choice)))
  expect left.all(some_of_them => not some_of_them.is_empty())
  expect all.all(why => left.has([why]))
}

fn Case.check_ways_out(self, scheme: Scheme<B>, weighed: Weighed<B>) {
  working = @working()
  expected = working.filter(
    ((choice, _)) => not working.any(
      ((other, _)) => other != choice and other.all(one => choice.has(one))
    )
  )

  ways = weighed.ways_out()
  expect ways.map(way => way.set_aside.map(one => one.account)) == expected.map(way => way.0)
  for at, way in ways {
    (choice, known) = expected[at]
    expect tighten(scheme, standing(@facts, choice)) is :no_contradiction_found(_)
    for one in way.set_aside {
      expect @stands(one.contradiction, choice.filter(other => other != one.account))
      @rules.check_explanation(@facts, one.contradiction, left => model.has_empty_pair(left))
    }

    expect way.left.things() == weighed.things()
    check_left(@rules, @facts, way.left, known)

    last = way.left.eliminations().last() else continue
    basic = last.removed.list()[0]
    why = way.left.why_not(last.from, basic, last.to) else panic("gave no reason")
    expect @stands(why, choice)
    @rules.check_explanation(@facts, why, left => not model.at(left, last.from, last.to).has(basic))
  }
}

fn Case.first_to_leave(self, from: Text, basic: B, to: Text) -> List<Account>? {
  @working().first_where(((_, known)) => model.at(known, from, to).has(basic)).map(way => way.0)
}

fn Case.check_objections(self, weighed: Weighed<B>, from: Text, basic: B, to: Text) {
  var all = List<Explanation<B>>()
  for objection in weighed.why_not(from, basic, to) {
    :rules_out(why) | :contradiction(why) = objection
    clashes = model.has_empty_pair(@rules.tighten(why.facts.map(cited => cited.fact)))
    expect clashes == (objection is :contradiction(_))
    expect clashes == model.has_empty_pair(@rules.replay(@facts, why.eliminations))
    @rules.check_explanation(
      @facts,
      why,
      left => model.has_empty_pair(left) or not model.at(left, from, to).has(basic),
    )

    all.push(why)
  }

  if @first_to_leave(from, basic, to) is none { @check_cover(all) } else { expect all.is_empty() }
}

fn compare<B: Key + Copy + Owned + Shown>(
  edit rng: Rng,
  edit met: Map<Text, Int>,
  scheme: Scheme<B>,
  width: Size,
) {
  rules = Rules.of(scheme.table())

  // Two rounds of facts, so that witnesses often speak of the same pair.
  var facts = made_up.facts(edit rng, rules.basics, 2 + rng.below(5), width)
    + made_up.facts(edit rng, rules.basics, 1 + rng.below(4), width)
  sources = ["Cy", "Ann", "ann", "Bob", ""]
  for edit fact in facts { fact.source = sources[rng.below(sources.size)] }
  trusted = facts.map(fact => fact.source).filter(source => source != "" and rng.below(12) == 0)
  allowance = [0, 1, 1, 1, 2, 2, 3, 9][rng.below(8)]

  case = Case(rules, facts, allowance, trusted)
  match weigh(scheme, facts, allowance, trusted) {
    :no_choice_works(all) => {
      expect case.working().is_empty()
      case.check_cover(all)
      for why in all {
        rules.check_explanation(facts, why, left => model.has_empty_pair(left))
      }

      if all.size > 1 { met.increment("several contradictions") }
    }
    :some_choice_works(weighed) => {
      case.check_ways_out(scheme, weighed)
      if weighed.ways_out().any(way => way.set_aside.size > 1) { met.increment("a long way out") }
      case.check_pairs(edit rng, edit met, weighed)
    }
  }
}

fn Case.check_pairs(self, edit rng: Rng, edit met: Map<Text, Int>, weighed: Weighed<B>) {
  working = @working()
  for a in weighed.things() {
    for b in weighed.things() {
      left = Relation.of(working.flat_map(((_, known)) => model.at(known, a, b).list()))
      expect weighed.between(a, b) == left

      // It would take too long to ask about every relation, and few of them are gone.
      gone = @rules.basics.filter(basic => a < b and not left.has(basic))
      for basic in rng.sample(gone, min(gone.size, 1)) + rng.sample(@rules.basics, 1) {
        who = weighed.who_would_be_wrong(a, basic, b)
        expect who == @first_to_leave(a, basic, b)
        @check_objections(weighed, a, basic, b)

        objections = weighed.why_not(a, basic, b)
        if who is some([_, _, ..]) { met.increment("several would be wrong") }
        if objections.size > 1 { met.increment("several objections") }
        if objections.any(one => one is :contradiction(_)) { met.increment("a clash objects") }
      }
    }
  }
}

fn compare_built_in<B: Key + Copy + Owned + Shown>(scheme: Scheme<B>, width: Size) {
  var rng = random.new(1), met = Map<Text, Int>()
  for round in 0..100 { compare(edit rng, edit met, scheme, 1 + round % width) }
  expect met.size == 5 and met.all((_, count) => count >= 3)
}

test "accounts of points are weighed as the plain version says" {
  set_time_limit(120s)
  compare_built_in(points.scheme, 2)
}

test "accounts of spans are weighed as the plain version says" {
  set_time_limit(120s)
  compare_built_in(spans.scheme, 3)
}

test "accounts of places and regions are weighed as the plain version says" {
  set_time_limit(120s)
  compare_built_in(compass.scheme, 3)
  compare_built_in(regions.scheme, 2)
}

test "accounts are weighed as the plain version says, however odd the table is" {
  set_time_limit(120s)
  var rng = random.new(2), met = Map<Text, Int>()
  for round in 0..200 {
    size = 1 + round % 6
    table = made_up.table(edit rng, size, rng.below(size * size / 2 + 1))
    compare(edit rng, edit met, Scheme.from_table(table), 1 + rng.below(size))
  }

  expect met.size == 5 and met.all((_, count) => count >= 3)
}

type Witness = Int where 0 <= it < 4

test "if few enough witnesses lie, what happened is left" (
  times: Times,
  said: List<(Witness, Thing, List<spans.Basic>, Thing)>,
  liars: [Witness; 2],
) {
  real = made_up.real_spans(times)
  facts = said.map(((witness, a, doubts, b)) => {
    basics = if liars.has(witness) { doubts } else { doubts + [spans.relate(real[a], real[b])] }
    Fact(model.names[a], basics, model.names[b], "{witness}")
  })

  trusted = said.filter(one => one.0 == 0 and not liars.has(0)).map(one => "{one.0}")
  :some_choice_works(weighed) =
    weigh(spans.scheme, facts, Set.of(liars).size, trusted) else panic("no choice works")

  for a, from in model.names {
    for b, to in model.names {
      if weighed.things().has(from) and weighed.things().has(to) {
        expect weighed.between(from, to).has(spans.relate(real[a], real[b]))
      }
    }
  }
}
