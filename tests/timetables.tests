// A search that keeps to its first guesses takes hours over these timetables, so each test has to
// end within its time limit.

import random { Rng }
import relations/network { Fact }
import relations/spans { Basic, Span }
import ./helpers/answers { attempt }
import ./helpers/puzzles { timetable }
import ./helpers/words { apart }

test "each of twelve talks gets a slot of its own, in whatever order the facts are" {
  set_time_limit(30s)
  slots = each(12, 24)
  var facts = timetable(12, slots), rng = random.new(1)
  if each(false, true) { rng.shuffle(edit facts) }
  :example(example) = attempt(spans.scheme, facts) else panic("found no example")

  var taken = Set<Int>()
  for talk in 0..12 {
    filled = List
      .filled_by(slots, slot => Int(slot))
      .filter(slot => example.between("talk {talk}", "slot {slot}") == :equal)
    expect filled.size == 1 and taken.add(filled[0])
  }
}

test "six talks in five slots have no example" {
  set_time_limit(30s)
  expect attempt(spans.scheme, timetable(6, 5)) is :no_example(_)
}

// Returns a timetable that's true of some real talks. Some of its facts also say that a talk isn't
// in a slot, or which of two talks is first, and half are said the other way round.
fn drawn_timetable(edit rng: Rng, talks: Size, slots: Size, fit: Basic) -> List<Fact<Basic>> {
  var real = Map<Text, Span>(), starts = List.filled_by(slots, slot => Int(slot) * 2)
  real["day"] = Span { start: 0, end: slots * 2 }
  for slot, start in starts { real["slot {slot}"] = Span { start, end: start + 2 } }
  rng.shuffle(edit starts)
  for talk, start in starts[..talks] {
    real["talk {talk}"] = Span {
      start: start + if fit == :finishes { 1 } else { 0 },
      end: start + if fit == :starts { 1 } else { 2 },
    }
  }

  sharper: List<List<Basic>> = [apart, [:before, :meets], [:met_by, :after]]
  percent_sharper = [0, 10, 30, 60][rng.below(4)]
  var facts = timetable(talks, slots, fit)
  for edit fact in facts {
    truth = spans.relate(real[fact.from], real[fact.to])
    if rng.below(100) < percent_sharper
        and sharper.first_where(word => word.has(truth) and word.size < fact.relation.list().size)
          is some(word) {
      fact = Fact(fact.from, word, fact.to)
    }

    if rng.below(2) == 0 {
      fact = Fact(fact.to, spans.scheme.reverse(fact.relation).list(), fact.from)
    }
  }

  rng.shuffle(edit facts)
  facts
}

test "a timetable that some real talks keep has an example, however little room it leaves" {
  set_time_limit(60s)
  fit: Basic = each(:equal, :starts, :finishes)
  var rng = random.new(2)
  for round in 0..12 {
    talks = 10 + round % 6
    facts = drawn_timetable(edit rng, talks, talks + [0, 0, 1, 6][round % 4], fit)
    :example(example) = attempt(spans.scheme, facts) else panic("the real talks are one")
    expect facts.all(fact => fact.relation.has(example.between(fact.from, fact.to)))
  }
}
