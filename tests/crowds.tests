// Many witnesses back each other up. There are far too many choices to try, and the answers are
// short, so each test has to end within its time limit.

import random { Rng }
import relations { Relation }
import relations/network { Account, Fact, weigh }
import relations/points
import relations/spans { Basic, Span }
import ./helpers/answers { set_aside, worked }
import ./helpers/model { Known, span_rules }

test "with one liar, a generous allowance gives the same ways out as one that's just enough" {
  set_time_limit(30s)
  legs = List.filled_by(11, leg => List.filled_by(3, at => "witness {leg}.{at}"))
  var facts = List<Fact<points.Basic>>()
  for leg, witnesses in legs {
    for name in witnesses {
      facts.push(Fact("stop {leg}", [:before], "stop {leg + 1}", name))
    }
  }

  facts.push(Fact("stop 11", [:before], "stop 0", "the liar"))
  weighed = worked(weigh(points.scheme, facts, 99))
  expect set_aside(weighed) == [["the liar"]] + legs
  expect weighed.between("stop 0", "stop 11") == points.scheme.anything()
  expect "{weighed}" == "{weigh(points.scheme, facts, 3)}"
}

// Returns a fact that's said one way round or the other.
fn said(edit rng: Rng, from: Str, basics: [Basic], to: Str, source: Str) -> Fact<Basic> {
  fact = Fact(from, basics, to, source)
  if rng.below(2) == 0 { return fact }
  Fact(to, spans.scheme.reverse(fact.relation).list(), from, source)
}

// Each group of witnesses vouches for one leg of a circle, in words of their own, so one group is
// wrong. Each witness also makes a remark about some bystanders, which clashes with nothing.
fn circle(edit rng: Rng, groups: [List<Text>]) -> List<Fact<Basic>> {
  earlier: List<Basic> = [:before, :meets, :overlaps]
  var facts = List<Fact<Basic>>()
  for leg, witnesses in groups {
    for name in witnesses {
      words = earlier.filter(basic => basic == :before or rng.below(2) == 0)
      facts.push(said(edit rng, "stop {leg}", words, "stop {(leg + 1) % groups.size}", name))
      remark = rng.sample(Basic.all, 6) + [Basic.equal]
      facts.push(said(edit rng, "guest {rng.below(3)}", remark, "host {rng.below(3)}", name))
    }
  }

  rng.shuffle(edit facts)
  facts
}

test "a few ways out are quickly found, however many witnesses back each other up" {
  set_time_limit(60s)
  var rng = random.new(1)
  for fewest in [1, 1, 2, 4, 8] {
    groups = List.filled_by(12 + rng.below(4), leg => {
      List.filled_by(fewest + leg % 4, at => "witness {leg}.{at}")
    })

    facts = circle(edit rng, groups)
    weighed = worked(weigh(spans.scheme, facts, 999))

    accounts = Set.of(facts.map(fact => fact.source)).keys()
    expected = groups
      .map(group => accounts.filter(name => group.has(name)))
      .sorted_by(group => (group.size, accounts.find(group[0]) else panic("each has a fact")))
    expect set_aside(weighed) == expected

    // Nobody but the witnesses of one leg has to be wrong for that leg to go backwards.
    expect weighed.who_would_be_wrong("stop 3", :after, "stop 4")
      == accounts.filter(name => groups[3].has(name)).map(name => Account.source(name))
  }
}

// Two who contradict each other both deny a third relation, but needn't both be set aside.
test "separate quarrels take about as long as their ways out take to list" {
  set_time_limit(30s)
  facts =
    List.filled_by(24, at => Fact("{at}", [points.Basic.before], "{at / 2 * 2 + (at + 1) % 2}"))
  expect set_aside(worked(weigh(points.scheme, facts, 99))).size == 4096
}

const three_things: List<Fact<Basic>> = [
  Fact("crash", [:during], "dinner"),
  Fact("dinner", [:before, :meets], "walk"),
  Fact("storm", [:overlaps], "walk"),
]

fn sixty_witnesses(take_turns: Bool) -> List<Fact<Basic>> {
  List.filled_by(60, at => Fact {
    ..three_things[if take_turns { at % 3 } else { at / 20 }],
    source: "witness {at}",
  })
}

test "sixty witnesses who agree are weighed in either order" {
  set_time_limit(30s)
  weighed = worked(weigh(spans.scheme, sixty_witnesses(each(true, false)), 10))
  expect set_aside(weighed) == [[]]
  expect weighed.between("crash", "walk").list() == [:before]
  expect weighed.between("storm", "walk").list() == [:overlaps]
  expect weighed.between("storm", "dinner").list()
    == [:contains, :started_by, :overlapped_by, :met_by, :after]
}

test "one witness against sixty is the only way out" {
  set_time_limit(30s)
  colonel = Fact<Basic>("crash", [:during], "walk", "colonel")
  weighed = worked(weigh(spans.scheme, sixty_witnesses(false) + [colonel], 10))
  expect set_aside(weighed) == [["colonel"]]
  expect weighed.between("crash", "walk").list() == [:before]
  expect weighed.who_would_be_wrong("crash", :before, "walk") == [:source("colonel")]
}

// Some witnesses who all say the same, and nothing else.
data Party { fact: Fact<Basic>, size: Size }

// Returns what's left by each way to set whole parties aside that works. A party says as much as
// ever until the last of it is gone, so no other choice could leave more.
fn left_by_parties(
  parties: [Party],
  standing: [Fact<Basic>],
  allowance: Int,
) -> List<Known<Basic>> {
  if allowance < 0 { return [] }
  party = parties.first() else {
    known = span_rules.tighten(standing)
    return if model.has_empty_pair(known) { [] } else { [known] }
  }

  left_by_parties(parties[1..], standing + [party.fact], allowance)
    + left_by_parties(parties[1..], standing, allowance - party.size)
}

// Returns parties of many sizes that tell the truth, and then a few liars.
fn drawn_parties(edit rng: Rng) -> List<Party> {
  real = List.filled_by(5, at => Span { start: at, end: at + 1 + rng.below(5) })
  List.filled_by(9, at => {
    (a, is_true) = (at % 5, at < 8)
    b = (a + 1 + rng.below(4)) % 5
    basics = rng.sample(Basic.all, 1) + if is_true { [spans.relate(real[a], real[b])] } else { [] }
    Party {
      fact: Fact(model.names[a], basics, model.names[b]),
      size: if is_true { 5 + rng.below(12) } else { 1 + rng.below(6) },
    }
  })
}

test "parties of witnesses are weighed as the plain version says, in any order" {
  set_time_limit(60s)
  var rng = random.new(2)
  for _ in 0..12 {
    (parties, allowance) = (drawn_parties(edit rng), 8 + rng.below(8))
    working = left_by_parties(parties, [], allowance)

    // Each witness's place in its party comes first, so sorting makes the parties take turns.
    by_subject = parties.flat_map(party => List.filled_by(party.size, at => {
      (at, said(edit rng, party.fact.from, party.fact.relation.list(), party.fact.to, ""))
    }))

    var shuffled = copy by_subject
    rng.shuffle(edit shuffled)
    for order in [by_subject, by_subject.reversed(), by_subject.sorted_by(one => one.0), shuffled] {
      weighed = worked(weigh(spans.scheme, order.map(one => one.1), allowance))
      for a in model.names {
        for b in model.names {
          expect weighed.between(a, b)
            == Relation.of(working.flat_map(known => model.at(known, a, b).list()))
        }
      }
    }
  }
}

test "witnesses who agree are quickly weighed, though no two say quite the same" {
  set_time_limit(60s)
  var rng = random.new(3), facts = List<Fact<Basic>>()
  for at, fact in sixty_witnesses(each(true, false)) {
    // Each has a doubt that few others share, and a remark that few others make.
    doubt = Basic.all[at % 13]
    facts.push(said(edit rng, fact.from, fact.relation.list() + [doubt], fact.to, fact.source))
    facts.push(Fact("guest {at / 5}", [:before], "host", fact.source))
  }

  weighed = worked(weigh(spans.scheme, facts, 10))
  expect set_aside(weighed) == [[]]
  expect three_things.all(fact => weighed.between(fact.from, fact.to) == fact.relation)
  expect weighed.between("guest 11", "host") == spans.scheme.anything()
}
