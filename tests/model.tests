// A slow, plain version of tightening, and a reader who checks each elimination.

import relations { Relation }
import relations/network { Elimination, Explanation, Fact }
import relations/spans { Basic }

// The relations that are possible from each thing to each other.
pub type Known = Map<(Text, Text), Relation<Basic>>

pub const names: List<Text> = ["a", "b", "c", "d", "e"]

pub type Thing = Int where 0 <= it < 5

// What a generated test makes a fact from.
pub data Sketch { from: Thing, first: Basic, others: List<Basic>, to: Thing }

// A fact about one thing alone nearly always contradicts itself, so few of those are kept.
pub fn facts_from(sketches: [Sketch]) -> List<Fact<Basic>> {
  sketches
    .filter(
      sketch => sketch.from != sketch.to or sketch.others.has(:equal) or sketch.first == :after
    )
    .map(sketch => Fact.new(names[sketch.from], [sketch.first] + sketch.others, names[sketch.to]))
}

fn nothing_known() -> Known {
  Map.of_pairs(names.flat_map(a => names.map(b => ((a, b), spans.scheme.anything()))))
}

pub fn at(known: Known, from: Text, to: Text) -> Relation<Basic> {
  known.get((from, to)) else panic("no such pair")
}

fn keep(edit known: Known, from: Text, relation: Relation<Basic>, to: Text) {
  known[(from, to)] = at(known, from, to).intersect(relation)
  known[(to, from)] = at(known, to, from).intersect(spans.scheme.reverse(relation))
}

pub fn has_empty_pair(known: Known) -> Bool { known.any((_, relation) => relation.is_empty()) }

// Goes over every three things, again and again until nothing changes.
pub fn tighten_plainly(facts: [Fact<Basic>]) -> Known {
  var known = nothing_known()
  for name in names { keep(edit known, name, Relation.of([:equal]), name) }
  for fact in facts { keep(edit known, fact.from, fact.relation, fact.to) }
  loop {
    before = known
    for a in names {
      for b in names {
        for c in names {
          keep(edit known, a, spans.scheme.chain(at(known, a, b), at(known, b, c)), c)
        }
      }
    }

    if known == before { return known }
  }
}

// Expects each elimination to follow from its reason and from those before it, and returns what
// they leave.
pub fn replay(facts: [Fact<Basic>], eliminations: [Elimination<Basic>]) -> Known {
  var known = nothing_known()
  for step in eliminations {
    allowed = match step.reason {
      :same_thing => {
        expect step.from == step.to
        Relation.of([Basic.equal])
      }
      :fact(cited) => {
        expect cited.fact == facts[cited.position]
        expect cited.fact.from == step.from and cited.fact.to == step.to
        cited.fact.relation
      }
      :chain(route) => {
        expect route.first == at(known, step.from, route.via)
        expect route.second == at(known, route.via, step.to)
        spans.scheme.chain(route.first, route.second)
      }
    }

    expect not step.removed.is_empty()
    expect step.removed == at(known, step.from, step.to).without(allowed)
    keep(edit known, step.from, allowed, step.to)
  }

  known
}

// Expects the explanation to use just the facts that it cites, to reach its conclusion, and to need
// each of those facts.
pub fn check_explanation(
  facts: [Fact<Basic>],
  why: Explanation<Basic>,
  is_reached: fn(Known) -> Bool,
) {
  used = why.eliminations.filter_map(step => if step.reason is :fact(cited) { cited } else { none })
  expect used == why.facts and why.facts.map(cited => cited.position).is_sorted()
  expect is_reached(replay(facts, why.eliminations))
  expect is_reached(tighten_plainly(why.facts.map(cited => cited.fact)))
  for left_out in why.facts {
    others = why.facts.filter(cited => cited != left_out).map(cited => cited.fact)
    expect not is_reached(tighten_plainly(others))
  }
}
