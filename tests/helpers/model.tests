// A slow, plain version of tightening, and a reader who checks each elimination. They work from a
// table as it's written, and never ask a Scheme, so a slip in one isn't in both.

import relations { Relation, Table }
import relations/network { Elimination, Explanation, Fact }
import relations/spans { Basic }

// The relations that are possible from each thing to each other.
pub type Known<B: Key + Copy + Owned + Shown> = Map<(Text, Text), Relation<B>>

pub const names: List<Text> = ["a", "b", "c", "d", "e"]

// A good table, with the entries that may be left out filled in.
pub data Rules<B: Key + Copy + Owned + Shown> {
  basics: List<B>,
  identity: B,
  reverses: Map<B, B>,
  rows: Map<(B, B), List<B>>,
}

pub const span_rules: Rules<Basic> = Rules.of(spans.scheme.table())

pub fn Rules.of(table: Table<B>) -> Rules<B> {
  var reverses = Map<B, B>(), rows = Map<(B, B), List<B>>()
  reverses[table.identity] = table.identity
  for (one, other) in table.reverses {
    reverses[one] = other
    reverses[other] = one
  }

  for basic in table.basics {
    rows[(table.identity, basic)] = [basic]
    rows[(basic, table.identity)] = [basic]
  }

  for (first, second, thirds) in table.rows { rows[(first, second)] = thirds }
  Rules { basics: Set.of(table.basics).keys(), identity: table.identity, reverses, rows }
}

pub fn Rules.reverse(self, relation: Relation<B>) -> Relation<B> {
  Relation.of(relation.list().map(basic => @reverses.get(basic) else panic("no such reverse")))
}

pub fn Rules.chain(self, first: Relation<B>, second: Relation<B>) -> Relation<B> {
  var thirds = Set<B>()
  for a in first.list() {
    for b in second.list() {
      thirds.extend(@rows.get((a, b)) else panic("no such row"))
      if thirds.size == @basics.size { return Relation.of(@basics) }
    }
  }

  Relation.of(thirds.keys())
}

fn Rules.nothing_known(self) -> Known<B> {
  Map.of_pairs(names.flat_map(a => names.map(b => ((a, b), Relation.of(@basics)))))
}

pub fn at<B: Key + Copy + Owned + Shown>(known: Known<B>, from: Text, to: Text) -> Relation<B> {
  known.get((from, to)) else panic("no such pair")
}

fn Rules.keep(self, edit known: Known<B>, from: Text, relation: Relation<B>, to: Text) {
  known[(from, to)] = at(known, from, to).intersect(relation)
  known[(to, from)] = at(known, to, from).intersect(@reverse(relation))
}

pub fn has_empty_pair<B: Key + Copy + Owned + Shown>(known: Known<B>) -> Bool {
  known.any((_, relation) => relation.is_empty())
}

// Goes over every three things, again and again until nothing changes.
pub fn Rules.tighten(self, facts: [Fact<B>]) -> Known<B> {
  var known = @nothing_known()
  for name in names { @keep(edit known, name, Relation.of([@identity]), name) }
  for fact in facts { @keep(edit known, fact.from, fact.relation, fact.to) }
  loop {
    before = known
    for a in names {
      for b in names {
        for c in names {
          @keep(edit known, a, @chain(at(known, a, b), at(known, b, c)), c)
        }
      }
    }

    if known == before { return known }
  }
}

// Expects each elimination to follow from its reason and from those before it, and returns what
// they leave.
pub fn Rules.replay(self, facts: [Fact<B>], eliminations: [Elimination<B>]) -> Known<B> {
  var known = @nothing_known()
  for step in eliminations {
    allowed = match step.reason {
      :same_thing => {
        expect step.from == step.to
        Relation.of([@identity])
      }
      :fact(cited) => {
        expect cited.fact == facts[cited.position]
        expect cited.fact.from == step.from and cited.fact.to == step.to
        cited.fact.relation
      }
      :chain(route) => {
        expect route.first == at(known, step.from, route.via)
        expect route.second == at(known, route.via, step.to)
        @chain(route.first, route.second)
      }
    }

    expect not step.removed.is_empty()
    expect step.removed == at(known, step.from, step.to).without(allowed)
    @keep(edit known, step.from, allowed, step.to)
  }

  known
}

// Expects the explanation to use just the facts that it cites, to reach its conclusion, and to need
// each of those facts.
pub fn Rules.check_explanation(
  self,
  facts: [Fact<B>],
  why: Explanation<B>,
  is_reached: fn(Known<B>) -> Bool,
) {
  used = why.eliminations.filter_map(step => if step.reason is :fact(cited) { cited } else { none })
  expect used == why.facts and why.facts.map(cited => cited.position).is_sorted()
  expect is_reached(@replay(facts, why.eliminations))
  expect is_reached(@tighten(why.facts.map(cited => cited.fact)))
  for left_out in why.facts {
    others = why.facts.filter(cited => cited != left_out).map(cited => cited.fact)
    expect not is_reached(@tighten(others))
  }
}
