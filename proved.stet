// The laws that span several calls. This file is only here for its proofs. Each law is a function
// that makes the real calls, and returns whether the law held. The generic ones are proved for each
// type that proofs/proved/each_type.stet gives them, so a new one has to be called there.

part proofs/proved/each_type

import ./compass { Place }
import ./network { Allowance, Arrangement, Example, Fact, Tightened }
import ./points
import ./proofs/proved/derived_tables
import ./proofs/proved/region_table
import ./regions { Region }
import ./relations { Relation, Scheme, Table }
import ./spans { Span }

// Reversing and chaining

// Reversing twice changes nothing, in any scheme that a table could give.
fn is_reversed_back<B: Key + Copy + Owned + Shown>(
  scheme: Scheme<B>,
  relation: Relation<B>,
) -> Bool {
  claim if scheme.knows(relation) { succeeds and result }

  back = scheme.reverse(scheme.reverse(relation))
  prove every basic: B {
    if scheme.basics.has(basic) {
      scheme.basics.has(scheme.reverse_of(basic))
        and scheme.reverse_of(scheme.reverse_of(basic)) == basic
    }
  }

  prove every basic: B { back.has(basic) == relation.has(basic) }
  back == relation
}

// In a built-in scheme it can't fail either, whatever the relation.
pub fn built_in_schemes_reverse_back(
  point: Relation<points.Basic>,
  span: Relation<spans.Basic>,
  direction: Relation<compass.Basic>,
  region: Relation<regions.Basic>,
) -> Bool {
  claim succeeds and result

  is_reversed_back(points.scheme, point)
    and is_reversed_back(spans.scheme, span)
    and is_reversed_back(compass.scheme, direction)
    and is_reversed_back(regions.scheme, region)
}

// Whatever is truly known about a to b and about b to c, reversing the first keeps the real
// relation of b to a, and chaining them keeps that of a to c.
pub fn points_are_kept(
  a: Int,
  b: Int,
  c: Int,
  ab: Relation<points.Basic>,
  bc: Relation<points.Basic>,
) -> Bool {
  require ab.has(points.relate(a, b)), bc.has(points.relate(b, c))

  claim succeeds and result

  proof derived_tables.points_fit(a, b, c)
  points.scheme.reverse(ab).has(points.relate(b, a))
    and points.scheme.chain(ab, bc).has(points.relate(a, c))
}

pub fn spans_are_kept(
  a: Span,
  b: Span,
  c: Span,
  ab: Relation<spans.Basic>,
  bc: Relation<spans.Basic>,
) -> Bool {
  require ab.has(spans.relate(a, b)), bc.has(spans.relate(b, c))

  claim succeeds and result

  proof derived_tables.spans_fit(a, b, c)
  proof derived_tables.spans_fit(b, a, c)
  spans.scheme.reverse(ab).has(spans.relate(b, a))
    and spans.scheme.chain(ab, bc).has(spans.relate(a, c))
}

pub fn places_are_kept(
  a: Place,
  b: Place,
  c: Place,
  ab: Relation<compass.Basic>,
  bc: Relation<compass.Basic>,
) -> Bool {
  require ab.has(compass.relate(a, b)), bc.has(compass.relate(b, c))

  claim succeeds and result

  proof derived_tables.places_fit(a, b, c)
  proof derived_tables.places_fit(b, a, c)
  compass.scheme.reverse(ab).has(compass.relate(b, a))
    and compass.scheme.chain(ab, bc).has(compass.relate(a, c))
}

pub fn regions_are_kept(
  a: Region,
  b: Region,
  c: Region,
  ab: Relation<regions.Basic>,
  bc: Relation<regions.Basic>,
) -> Bool {
  require ab.has(regions.relate(a, b)), bc.has(regions.relate(b, c))

  claim succeeds and result

  proof region_table.regions_fit(a, b, c)
  proof region_table.regions_fit(b, a, c)
  regions.scheme.reverse(ab).has(regions.relate(b, a))
    and regions.scheme.chain(ab, bc).has(regions.relate(a, c))
}

// Tables and samples

// A table that a user wrote, and three relations to look up in it.
pub data TableQuestion<B: Key + Copy + Owned + Shown> { table: Table<B>, a: B, b: B, c: B }

// Chaining and reversing give what the user's table says, and so does the table that's shown.
fn TableQuestion.chains_as_written(self) -> ProofOnly<Bool> {
  claim if succeeds { result }

  TableQuestion { table, a, b, c } = self
  if not [a, b, c].all(basic => table.basics.has(basic)) { return proof_only(true) }
  scheme = Scheme.from_table(table)
  prove scheme.allows(a, b, c) == table.allows(a, b, c)
  prove (scheme.reverse_of(b) == a) == table.pairs(b, a)
  is_chained = scheme.chain(Relation.of([a]), Relation.of([b])).has(c)
  is_reversed = scheme.reverse(Relation.of([a])).has(b)
  prove is_chained == scheme.allows(a, b, c)
  prove is_reversed == (scheme.reverse_of(b) == a)
  shown = scheme.table()
  prove scheme.allows(a, b, c) == shown.allows(a, b, c)
  prove (scheme.reverse_of(b) == a) == shown.pairs(b, a)
  proof_only(
    is_chained == table.allows(a, b, c)
      and is_reversed == table.pairs(b, a)
      and shown.allows(a, b, c) == is_chained
      and shown.pairs(b, a) == is_reversed
  )
}

// A scheme that's derived from some samples is right about all of them. The relation between two
// is looked up here, so that it may be anything.
pub fn derived_scheme_fits_its_samples(
  basics: [Text],
  samples: [Int],
  between: Map<(Int, Int), Text>,
) -> Bool {
  claim if succeeds { result }

  scheme = Scheme.derive(basics, samples, (a, b) => look_up(between, a, b))
  scheme.find_counterexample(samples, (a, b) => look_up(between, a, b)) is none
}

fn look_up(between: Map<(Int, Int), Text>, a: Int, b: Int) -> Text { between.get((a, b)) else "" }

// Tightening, weighing and examples

// True facts about real spans are never called a contradiction, and tightening them keeps the real
// relation between any two things that they mention. Nor are they ever refused an example.
pub fn true_facts_are_kept(
  times: Map<Text, Span>,
  facts: [Fact<spans.Basic>],
  a: Text,
  b: Text,
) -> Bool {
  proved require every fact in facts {
    times.get(fact.from) is some(x)
      and times.get(fact.to) is some(y)
      and fact.relation.has(spans.relate(x, y))
  }

  proved require any fact in facts { fact.from == a or fact.to == a }
  proved require any fact in facts { fact.from == b or fact.to == b }

  claim succeeds and result

  real = arrangement_of(times)
  prove every p, x in times {
    every q, y in times {
      every r, z in times { real.fits_at(spans.scheme, p, q, r) }
    }
  } by {
    derived_tables.spans_fit(x, y, z)
  }

  prove real.fits(spans.scheme)
  :no_contradiction_found(left) = network.tighten(spans.scheme, facts) else return false
  if left.example() is :no_example(blamed) {
    // These are all true of the real spans, so this can't happen.
    prove every cited in blamed { real.satisfies(cited.fact) }
    prove left.keeps(real)
    return false
  }

  times.get(a) is some(x) and times.get(b) is some(y) and left.between(a, b).has(spans.relate(x, y))
}

fn arrangement_of(times: Map<Text, Span>) -> Arrangement<spans.Basic> {
  claim every name: Text { result.things.has(name) == times.has(name) }
  claim every a, x in times {
    every b, y in times { result.relations.get((a, b)) == spans.relate(x, y) }
  }

  var relations = Map<(Text, Text), spans.Basic>()
  for a, x in times {
    for b, y in times { relations[(a, b)] = spans.relate(x, y) }
  }

  Arrangement { things: Set.of(times.keys()), relations }
}

// A scheme and some facts, and all that a law may ask about them.
pub data Question<B: Key + Copy + Owned + Shown> {
  scheme: Scheme<B>,
  facts: List<Fact<B>>,
  // Three things, and a relation from a to c.
  a: Text,
  b: Text,
  c: Text,
  basic: B,
  // How to weigh the facts, and which way out to look at.
  allowance: Allowance,
  trusted: List<Text>,
  way_number: Size,
  // Which fact to compare an example with.
  position: Size,
  // A relation to reverse.
  relation: Relation<B>,
}

// Tightening leaves no work undone. Neither a fact nor a chain through a third thing rules out a
// relation that's left, a thing is only ever itself, and no pair is left with nothing.
fn Question.is_fully_tightened(self) -> Bool {
  claim if succeeds { result }

  :no_contradiction_found(left) = network.tighten(@scheme, @facts) else return true
  (ab, bc, ac) = (left.between(@a, @b), left.between(@b, @c), left.between(@a, @c))
  if not ac.has(@basic) { return not ac.is_empty() }
  if @facts.any(fact => fact.from == @a and fact.to == @c and not fact.relation.has(@basic)) {
    return false
  }

  if @a == @c { return @basic == @scheme.identity() }
  if @a == @b or @b == @c { return true }

  proof network.left_is_tight(left, @a, @b, @c)
  prove @scheme.can_lead_to(ab, bc, @basic)
  @scheme.chain(ab, bc).has(@basic)
}

// Whatever is gone has an explanation, and between two different things an elimination too.
// Whatever is left has neither.
fn Question.is_answered_rightly(self) -> ProofOnly<Bool> {
  claim if succeeds { result }

  :no_contradiction_found(left) = network.tighten(@scheme, @facts) else return proof_only(true)
  is_possible = left.between(@a, @c).has(@basic)
  is_explained = left.why_not(@a, @basic, @c) is not none
  eliminations = left.eliminations()
  proof_only(
    is_explained != is_possible
      and network.all_follow(@scheme, @facts, eliminations)
      and (@a == @c or network.is_left(@scheme, eliminations, @a, @basic, @c) == is_possible)
  )
}

// A relation is either left, and then some choice is named for it, or gone, and then explained.
fn Question.is_weighed_rightly(self) -> Bool {
  claim if succeeds { result }

  :some_choice_works(weighed) =
    network.weigh(@scheme, @facts, @allowance, @trusted) else return true
  is_possible = weighed.between(@a, @c).has(@basic)
  objections = weighed.why_not(@a, @basic, @c)
  prove weighed.is_choice([])
  (weighed.who_would_be_wrong(@a, @basic, @c) is not none) == is_possible
    and objections.is_empty() == is_possible
    and weighed.ways_out().all(way => way.set_aside.size <= @allowance)
}

// An example agrees with every fact, and with itself.
fn Question.is_exemplified_rightly(self) -> Bool {
  claim if succeeds { result }

  :no_contradiction_found(left) = network.tighten(@scheme, @facts) else return true
  :example(example) = left.example() else return true
  if @facts.get(@position) is some(fact) {
    basic = example.between(fact.from, fact.to) catch _ { return false }
    if not fact.relation.has(basic) { return false }
  }

  @is_fitted_by(left, example)
}

// A way out's example has the things of every fact, and agrees with those that stand.
fn Question.is_way_out_exemplified_rightly(self) -> ProofOnly<Bool> {
  claim if succeeds { result }

  :some_choice_works(weighed) =
    network.weigh(@scheme, @facts, @allowance, @trusted) else return proof_only(true)
  ways = weighed.ways_out()
  way = ways.get(@way_number) else return proof_only(true)
  :example(example) = way.example() else return proof_only(true)
  is_fitted = @is_fitted_by(way.left, example)
  fact = @facts.get(@position) else return proof_only(is_fitted)
  basic = example.between(fact.from, fact.to) catch _ { return proof_only(false) }
  proof_only(is_fitted and (fact.relation.has(basic) or not fact.stands(@position, way.accounts())))
}

// An example only has relations that are left, and agrees with itself about any three things.
fn Question.is_fitted_by(self, left: Tightened<B>, example: Example<B>) -> Bool {
  proved require left.has_example(@scheme, example)

  claim if succeeds { result }

  (ab, bc, ac) = (example.between(@a, @b), example.between(@b, @c), example.between(@a, @c))
  proof network.example_fits_at(example, @a, @b, @c)
  prove @scheme.allows(ab, bc, ac)
  left.between(@a, @b).has(ab)
    and example.between(@a, @a) == @scheme.identity()
    and @scheme.reverse(Relation.of([ab])).has(example.between(@b, @a))
    and @scheme.chain(Relation.of([ab]), Relation.of([bc])).has(ac)
}
