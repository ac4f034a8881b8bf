// Makes up tables that agree with themselves, vague facts for any scheme, and real spans.

import random { Rng }
import relations { Table }
import relations/network { Fact }
import relations/spans { Basic, Span }
import ./model

// Returns a good table for the numbers below `size`, in a shuffled order. It tries `triangle_count`
// triangles at random, so few of them leave empty rows. Such a table is seldom associative.
pub fn table(edit rng: Rng, size: Size, triangle_count: Size) -> Table<Int> {
  var basics = List.filled_by(size, at => Int(at))
  rng.shuffle(edit basics)
  identity = basics[0]
  others = copy basics[1..]
  rng.shuffle(edit basics)

  var reverse_of = List.filled(size, identity), reverses = List<(Int, Int)>(), left = copy others
  while left.pop() is some(one) {
    other = if rng.below(3) == 0 { one } else { left.pop() else one }
    reverse_of[one] = other
    reverse_of[other] = one
    reverses.push((one, other))
  }

  var thirds = List.filled(size, List.filled(size, Set<Int>()))
  for basic in others { thirds[basic][reverse_of[basic]].add(identity) }
  for _ in 0..triangle_count {
    ab = rng.choice(others) else break
    bc = rng.choice(others) else break
    ac = rng.choice(others) else break
    (ba, cb, ca) = (reverse_of[ab], reverse_of[bc], reverse_of[ac])
    orders = [(ab, bc, ac), (ac, cb, ab), (ba, ac, bc), (bc, ca, ba), (ca, ab, cb), (cb, ba, ca)]
    for (first, second, third) in orders { thirds[first][second].add(third) }
  }

  var rows = others.flat_map(a => others.map(b => (a, b, thirds[a][b].keys())))
  rng.shuffle(edit rows)
  Table { basics, identity, reverses, rows }
}

// Returns facts about the model's things, each of which allows up to `width` relations. Most are
// about different pairs, so that it takes a chain to set one against another. One in ten is about
// any pair, or about one thing alone.
pub fn facts<B: Key + Copy + Owned + Shown>(
  edit rng: Rng,
  basics: [B],
  count: Size,
  width: Size,
) -> List<Fact<B>> {
  var pairs = model.names.flat_map(a => model.names.filter(b => a < b).map(b => (a, b)))
  rng.shuffle(edit pairs)
  pairs.first_items(count).map(((a, b)) => {
    relation = List.filled_by(width, _ => basics[rng.below(basics.size)])
    if rng.below(10) == 0 {
      Fact(model.names[rng.below(5)], relation, model.names[rng.below(5)])
    } else if rng.below(2) == 0 {
      Fact(a, relation, b)
    } else {
      Fact(b, relation, a)
    }
  })
}

// Returns a fact for each pair of the things, which allows `width` relations.
pub fn vague_facts<B: Key + Copy + Owned + Shown>(
  edit rng: Rng,
  basics: [B],
  things: [Text],
  width: Size,
) -> List<Fact<B>> {
  var facts = List<Fact<B>>()
  for at, a in things {
    for b in things[..at] { facts.push(Fact(a, rng.sample(basics, width), b)) }
  }

  rng.shuffle(edit facts)
  facts
}

// The position of one of the model's things.
pub type Thing = Int where 0 <= it < 5

// What a generated test makes a fact from.
pub data Sketch { from: Thing, first: Basic, others: List<Basic>, to: Thing }

// A fact about one thing alone nearly always contradicts itself, so few of those are kept.
pub fn facts_from(sketches: [Sketch]) -> List<Fact<Basic>> {
  sketches
    .filter(
      sketch => sketch.from != sketch.to or sketch.others.has(:equal) or sketch.first == :after
    )
    .map(
      sketch => Fact.new(
        model.names[sketch.from],
        [sketch.first] + sketch.others,
        model.names[sketch.to],
      )
    )
}

// With so few to choose from, spans often share an end.
pub type Small = Int where 0 <= it < 6

// What a generated test makes a real span from, for each of the model's things.
pub type Times = [(Small, Small); 5]

pub fn real_spans(times: Times) -> List<Span> {
  times.map(((start, length)) => Span { start, end: start + length + 1 })
}

// Returns a fact that allows the real relation of two things, and some others.
pub fn true_fact(real: [Span], a: Thing, doubts: [Basic], b: Thing) -> Fact<Basic> {
  Fact(model.names[a], doubts + [spans.relate(real[a], real[b])], model.names[b])
}
