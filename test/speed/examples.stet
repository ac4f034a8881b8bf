// Times the search for an example, both where there's one and where there's none.

import random
import relations { Scheme }
import relations/compass
import relations/network { Fact, tighten }
import relations/points
import relations/regions
import relations/spans
import ../../tests/helpers/drawn { some_span }
import ../../tests/helpers/words { everyday_words, within }
import ./groups { all_related_to, in_words, ring_after_a_crowd, tangle, too_many_talks }
import ./things { relate_rooms, some_room, true_facts }
import ./timing { TooSlow, limit, timed }

pub fn time_all(floor_plans: Scheme<Text>) {
  find_examples_of_twelve_spans()
  find_examples_of_large_groups(floor_plans)
  find_examples_in_about_the_cube()
  find_example_of_parts("400 spans in a day", spans.scheme, within)
  find_example_of_parts("400 rooms in a house", regions.scheme, [:inside, :inside_at_edge])
}

// Tightens each group and asks for an example, and returns how many groups have none.
fn time_examples<B: Key + Copy + Owned + Shown>(
  name: Str,
  scheme: Scheme<B>,
  groups: [List<Fact<B>>],
  limit_for_each: Duration,
) -> Int {
  var slowest = 0s, without_example = 0
  for facts in groups {
    start = Clock.monotonic()
    :no_contradiction_found(left) = tighten(scheme, facts) else continue
    if left.example() is :no_example(_) { without_example += 1 }
    slowest = max(slowest, Clock.monotonic() - start)
  }

  call = "the slowest example among {name}"
  Console.print("{call}: {slowest}")
  if slowest > limit_for_each { fail TooSlow { call, time: slowest } }
  without_example
}

// Twelve spans with 60 facts in everyday words have to take under a second, example or not.
fn find_examples_of_twelve_spans() {
  var rng = random.new(6), without_example = 0
  for word_count in [2, 4, 8] {
    for lies in [0, 1, 6] {
      words = everyday_words[..word_count]
      groups = List.filled_by(200, _ => in_words(edit rng, words, 12, 60, lies))
      count = time_examples("12 spans, {word_count} words, {lies} lies", spans.scheme, groups, 1s)
      if lies == 0 and count > 0 { panic("the facts are all true") }
      without_example += count
    }
  }

  if without_example == 0 { panic("some lies get past tightening") }
  hard = List.filled_by(20, _ => too_many_talks(edit rng)) + [ring_after_a_crowd()]
  if time_examples("12 spans that have none", spans.scheme, hard, 1s) != hard.size {
    panic("none of these has an example")
  }

  _ = time_examples("12 spans in a tangle", spans.scheme, [tangle()], 1s)
}

fn find_examples_of_large_groups(floor_plans: Scheme<Text>) {
  var rng = random.new(7), without_example = 0
  for size in [30, 100] {
    groups =
      [1, 5, 10].map(per_span => in_words(edit rng, everyday_words, size, size * per_span, 0))
    without_example += time_examples("{size} spans in everyday words", spans.scheme, groups, limit)
  }

  // The hardest facts allow about half of the relations, with no pattern to them.
  times = List.filled_by(40, _ => some_span(edit rng))
  vague = [30, 40, 50, 60].map(
    percent => true_facts(edit rng, spans.scheme, times, spans.relate, percent, 6)
  )
  without_example += time_examples("40 spans with vague facts", spans.scheme, vague, limit)

  rooms = List.filled_by(16, _ => some_room(edit rng))
  plans = [15, 50, 100].map(
    percent => true_facts(edit rng, floor_plans, rooms, relate_rooms, percent, 13)
  )
  without_example += time_examples("16 rooms", floor_plans, plans, limit)
  if without_example > 0 { panic("the facts are all true") }
}

fn find_example_of_parts<B: Key + Copy + Owned + Shown>(name: Str, scheme: Scheme<B>, basics: [B]) {
  facts = all_related_to("whole", basics, 400)
  :no_contradiction_found(left) = tighten(scheme, facts) else panic("nothing can clash")
  :example(example) = timed("an example of {name}", () => left.example()) else panic("found none")
  if example.things().size != 401
      or not facts.all(fact => basics.has(example.between(fact.from, "whole"))) {
    panic("the example doesn't agree with the facts")
  }
}

// Tightening a line of things settles every pair, in about the cube of their number. An example of
// easy facts has no more to settle, so it should take only some times as long, on any machine.
fn compare_with_a_line<B: Key + Copy + Owned + Shown>(
  name: Str,
  scheme: Scheme<B>,
  next: B,
  facts: [Fact<B>],
  has_example: Bool = true,
) {
  count = Set.of(facts.flat_map(fact => [fact.from, fact.to])).size
  line = List.filled_by(count - 1, at => Fact("{at}", [next], "{at + 1}"))
  start = Clock.monotonic()
  _ = timed("a line as long as {name}", () => tighten(scheme, line))
  without_example = time_examples(name, scheme, [facts], (Clock.monotonic() - start) * 15)
  if (without_example == 0) != has_example { panic("the answer is wrong") }
}

fn find_examples_in_about_the_cube() {
  moments = all_related_to("noon", [points.Basic.before, :after], 400)
  compare_with_a_line("400 moments", points.scheme, :before, moments)
  places = all_related_to("well", [compass.Basic.north_west, :north, :north_east], 400)
  compare_with_a_line("400 places", compass.scheme, :north, places)

  // The easy pairs are guessed first, and a dead end mustn't mean settling them all again.
  var rng = random.new(8)
  crowded = all_related_to("week", [spans.Basic.starts], 250) + too_many_talks(edit rng)
  compare_with_a_line(
    "250 spans and some dead ends",
    spans.scheme,
    :before,
    crowded,
    has_example: false,
  )
}
