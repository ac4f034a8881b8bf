// Times the package's calls on large input, and fails at the first that keeps its caller waiting.

import random { Rng }
import relations { Relation, Scheme }
import relations/compass { Place }
import relations/network { Fact, Weighed, tighten, weigh }
import relations/points
import relations/regions { Region, Tile }
import relations/spans { Span }
import ../tests/helpers/drawn { all_pairs, some_span }
import ../tests/helpers/puzzles { ring, timetable }
import ../tests/helpers/words { all_but, apart, everyday_words, together, within }

// No call here should need more than a few seconds. The rest is room for a slower machine.
const limit = 30s

type TooSlow { call: Text, time: Duration }

TooSlow is Shown {
  fn text(self) -> Text { "{@call} took {@time}" }
}

fn timed<T: Owned, E>(call: Str, work: fn() -> T fails E) -> T {
  start = Clock.monotonic()
  answer = work()
  time = Clock.monotonic() - start
  Console.print("{call}: {time}")
  if time > limit { fail TooSlow { call, time } }
  answer
}

fn some_place(edit rng: Rng) -> Place { Place { east: rng.below(20), north: rng.below(20) } }

fn some_region(edit rng: Rng) -> Region {
  (column, row, side) = (rng.below(10), rng.below(10), 1 + rng.below(9))
  tiles =
    List.filled_by(side * side, at => Tile { column: column + at % side, row: row + at / side })
  Region { tiles: Set.of(tiles) }
}

// A room on a floor plan. Rooms have 169 relations, one for each pair of relations between spans.
data Room { across: Span, down: Span }

fn some_room(edit rng: Rng) -> Room {
  Room { across: some_span(edit rng), down: some_span(edit rng) }
}

fn relate_rooms(a: Room, b: Room) -> Text {
  "{spans.relate(a.across, b.across)}/{spans.relate(a.down, b.down)}"
}

fn room_scheme() -> Scheme<Text> {
  var sides = List<Span>()
  for start in 0..6 {
    for end in start + 1..6 { sides.push(Span { start, end }) }
  }

  names = spans.Basic.all.flat_map(across => spans.Basic.all.map(down => "{across}/{down}"))
  samples = sides.flat_map(across => sides.map(down => Room { across, down }))
  Scheme.derive(names, samples, relate_rooms)
}

// Returns true facts about some of the pairs, each of which also allows some false relations.
fn accounts<B: Key + Copy + Owned + Shown, Thing>(
  edit rng: Rng,
  scheme: Scheme<B>,
  things: [Thing],
  relate: fn(Thing, Thing) -> B,
  percent: Int,
  doubts: Size,
) -> List<Fact<B>> {
  basics = scheme.anything().list()
  var facts = List<Fact<B>>()
  for a in 0..things.size {
    for b in 0..a {
      if rng.below(100) >= percent { continue }
      facts.push(Fact("{a}", rng.sample(basics, doubts) + [relate(things[a], things[b])], "{b}"))
    }
  }

  rng.shuffle(edit facts)
  facts
}

// Tightens true facts, asks why a relation is gone, and then adds a false fact that insists on it.
fn explain<B: Key + Copy + Owned + Shown>(group: Str, scheme: Scheme<B>, facts: [Fact<B>]) {
  outcome = timed("tightening {group}", () => tighten(scheme, facts))
  :no_contradiction_found(left) = outcome else panic("the facts are all true")

  // The last relation to go has often taken many chains to rule out.
  last = left.eliminations().last() else panic("the facts rule something out")
  basic = last.removed.list()[0]
  why = timed("why_not among {group}", () => left.why_not(last.from, basic, last.to))
  if why is none { panic("the relation was ruled out") }

  with_lie = facts + [Fact(last.from, [basic], last.to)]
  clash = timed("a contradiction among {group}", () => tighten(scheme, with_lie))
  if clash is not :contradiction(_) { panic("the last fact is false") }
}

fn explain_a_floor_plan(scheme: Scheme<Text>) {
  var rng = random.new(1)
  rooms = List.filled_by(20, _ => some_room(edit rng))
  explain("20 rooms", scheme, accounts(edit rng, scheme, rooms, relate_rooms, 100, 10))
}

// Tries few facts and many, both sharp and vague.
fn explain_drawn_groups<B: Key + Copy + Owned + Shown, Thing>(
  edit rng: Rng,
  name: Str,
  scheme: Scheme<B>,
  things: [Thing],
  relate: fn(Thing, Thing) -> B,
) {
  size = scheme.anything().list().size
  for percent in [15, 50, 100] {
    for doubts in [0, size.isqrt(), size / 2] {
      facts = accounts(edit rng, scheme, things, relate, percent, doubts)
      explain("{things.size} {name}, {percent}% of pairs, {doubts} doubts", scheme, facts)
    }
  }
}

// A circle's contradiction needs every fact.
fn explain_a_long_circle() {
  facts = List.filled_by(160, at => Fact("{at}", [spans.Basic.before], "{(at + 1) % 160}"))
  clash = timed("a circle of 160 spans", () => tighten(spans.scheme, facts))
  if clash is not :contradiction(_) { panic("nothing is before itself") }
}

// Returns 150 facts about 30 spans, dealt out among some witnesses. The first few are mistaken
// about every span, though each agrees with itself.
fn testimony(edit rng: Rng, witnesses: Size, liars: Size, doubts: Size) -> List<Fact<spans.Basic>> {
  versions = List.filled_by(liars + 1, _ => List.filled_by(30, _ => some_span(edit rng)))
  List.filled_by(150, at => {
    (witness, a) = (at % witnesses, rng.below(30))
    b = (a + 1 + rng.below(29)) % 30
    times = versions[min(witness, liars)]
    basics = rng.sample(spans.Basic.all, doubts) + [spans.relate(times[a], times[b])]
    Fact("{a}", basics, "{b}", "witness {witness}")
  })
}

fn ask_about_every_pair(weighed: Weighed<spans.Basic>) -> List<Relation<spans.Basic>> {
  things = weighed.things()
  things.flat_map(a => things.map(b => weighed.between(a, b)))
}

fn weigh_and_ask(group: Str, facts: [Fact<spans.Basic>], allowance: Size) {
  verdict = timed("weighing {group}", () => weigh(spans.scheme, facts, allowance))
  _ = timed("printing {group}", () => "{verdict}")
  :some_choice_works(weighed) = verdict else return
  _ = timed("every pair among {group}", () => ask_about_every_pair(weighed))

  timed("each relation of a pair among {group}", () => {
    for basic in spans.Basic.all {
      is_gone = weighed.who_would_be_wrong("0", basic, "29") is none
      if is_gone == weighed.why_not("0", basic, "29").is_empty() { panic("the answers disagree") }
    }
  })
}

// Tries sharp facts and vague ones, from no liars to more than are allowed.
fn weigh_drawn_accounts() {
  var rng = random.new(4)
  for doubts in [0, 2, 5] {
    for liars in [0, 1, 3, 5] {
      group = "12 accounts, {liars} liars, {doubts} doubts"
      weigh_and_ask(group, testimony(edit rng, 12, liars, doubts), 3)
    }
  }

  // Trying each of these choices would never end.
  weigh_and_ask("50 accounts that may all be wrong", testimony(edit rng, 50, 0, 5), 99)
}

// Every contradiction goes round a circle of up to 30 facts, and there are many to choose from.
fn weigh_many_circles() {
  var rng = random.new(5)
  steps = List.filled_by(145, at => {
    next = min(at % 29 + 1 + rng.below(2), 29)
    Fact("{at % 29}", [spans.Basic.before, :meets], "{next}", "witness {rng.below(12)}")
  })

  back = List.filled_by(5, at => Fact("29", [spans.Basic.before], "0", "witness {at}"))
  weigh_and_ask("12 accounts with a few that close a circle", steps + back[..2], 3)
  weigh_and_ask("12 accounts with many that close a circle", steps + back, 3)
}

// Returns facts about different pairs of spans, all but `lies` of which are true.
fn in_words(
  edit rng: Rng,
  words: [List<spans.Basic>],
  span_count: Size,
  fact_count: Size,
  lies: Size,
) -> List<Fact<spans.Basic>> {
  times = List.filled_by(span_count, _ => some_span(edit rng))
  var pairs = all_pairs(span_count)
  rng.shuffle(edit pairs)
  List.filled_by(fact_count, at => {
    (a, b) = pairs[at]
    fitting = words.filter(word => word.has(spans.relate(times[a], times[b])) == (at >= lies))
    Fact("{a}", fitting[rng.below(fitting.size)], "{b}")
  })
}

// Six talks, no two at once, each of which fills one of a day's five slots. There's no example, and
// no short way to see that.
fn too_many_talks(edit rng: Rng) -> List<Fact<spans.Basic>> {
  var facts = timetable(6, 5)
  rng.shuffle(edit facts)
  facts
}

// Eight spans that can go in any order, and then a ring of four that can't be drawn at all. A
// search that blamed the wrong guesses would try the ring again for each order.
fn ring_after_a_crowd() -> List<Fact<spans.Basic>> {
  // Leaving out six about the last span and the crowd makes 60.
  pairs = all_pairs(12).filter(((a, b)) => b < 8 and not (a == 11 and b < 6))
  pairs.map(((a, b)) => Fact("{b}", apart, "{a}")) + ring(names: ["8", "9", "10", "11"])
}

// These facts were bred to be slow for a search that takes the pairs in order, and took it 3 s.
fn tangle() -> List<Fact<spans.Basic>> {
  said = """
    hl:any ij:apart ia:no_gap fb:nested eg:apart be:no_gap jk:any bk:unequal gf:nested lk:any
    ed:no_gap lj:any ef:gap ab:together gc:no_gap li:together bd:not_within bi:any aj:unequal
    ec:unequal ad:gap kd:apart dc:together bd:together gj:any gh:any la:any fd:unequal
    ka:not_within jc:any ih:together eh:nested aj:no_gap af:together dg:unequal dk:adjacent eb:any
    ce:gap lf:unequal ab:unequal bh:not_within de:no_gap ac:any ek:nested jd:unequal ei:unequal
    ca:not_within hf:not_within hd:no_gap lg:not_within lj:apart kj:no_gap bl:together jh:unequal
    hh:within kg:not_within hl:unequal ej:not_within ka:together kg:apart
    """

  said.words().map(one => Fact(one[..1], meaning(one[3..]), one[1..2]))
}

fn meaning(word: Str) -> List<spans.Basic> {
  match word {
    "apart" => apart
    "together" => together
    "gap" => [:before, :after]
    "no_gap" => all_but([:before, :after])
    "adjacent" => [:meets, :met_by]
    "within" => within
    "not_within" => all_but(within)
    "nested" => all_but(apart + [spans.Basic.overlaps, :overlapped_by])
    "unequal" => all_but([:equal])
    "any" => spans.Basic.all
    else => panic("no such word")
  }
}

// Tightens each group and asks for an example, and returns how many groups have none.
fn time_examples<B: Key + Copy + Owned + Shown>(
  name: Str,
  scheme: Scheme<B>,
  groups: [List<Fact<B>>],
  limit_for_each: Duration,
) -> Int {
  var slowest = 0s, without_example = 0
  for facts in groups {
    start = Clock.monotonic()
    :no_contradiction_found(left) = tighten(scheme, facts) else continue
    if left.example() is :no_example(_) { without_example += 1 }
    slowest = max(slowest, Clock.monotonic() - start)
  }

  call = "the slowest example among {name}"
  Console.print("{call}: {slowest}")
  if slowest > limit_for_each { fail TooSlow { call, time: slowest } }
  without_example
}

// Twelve spans with 60 facts in everyday words have to take under a second, example or not.
fn find_examples_of_twelve_spans() {
  var rng = random.new(6), without_example = 0
  for word_count in [2, 4, 8] {
    for lies in [0, 1, 6] {
      words = everyday_words[..word_count]
      groups = List.filled_by(200, _ => in_words(edit rng, words, 12, 60, lies))
      count = time_examples("12 spans, {word_count} words, {lies} lies", spans.scheme, groups, 1s)
      if lies == 0 and count > 0 { panic("the facts are all true") }
      without_example += count
    }
  }

  if without_example == 0 { panic("some lies get past tightening") }
  hard = List.filled_by(20, _ => too_many_talks(edit rng)) + [ring_after_a_crowd()]
  if time_examples("12 spans that have none", spans.scheme, hard, 1s) != hard.size {
    panic("none of these has an example")
  }

  _ = time_examples("12 spans in a tangle", spans.scheme, [tangle()], 1s)
}

fn find_examples_of_large_groups(floor_plans: Scheme<Text>) {
  var rng = random.new(7), without_example = 0
  for size in [30, 100] {
    groups =
      [1, 5, 10].map(per_span => in_words(edit rng, everyday_words, size, size * per_span, 0))
    without_example += time_examples("{size} spans in everyday words", spans.scheme, groups, limit)
  }

  // The hardest facts allow about half of the relations, with no pattern to them.
  times = List.filled_by(40, _ => some_span(edit rng))
  vague = [30, 40, 50, 60].map(
    percent => accounts(edit rng, spans.scheme, times, spans.relate, percent, 6)
  )
  without_example += time_examples("40 spans with vague facts", spans.scheme, vague, limit)

  rooms = List.filled_by(16, _ => some_room(edit rng))
  plans =
    [15, 50, 100].map(percent => accounts(edit rng, floor_plans, rooms, relate_rooms, percent, 13))
  without_example += time_examples("16 rooms", floor_plans, plans, limit)
  if without_example > 0 { panic("the facts are all true") }
}

// Each thing has one fact, so nothing can clash, and nearly every pair has to be guessed.
fn all_related_to<B: Key + Copy + Owned + Shown>(
  whole: Str,
  basics: [B],
  count: Size,
) -> List<Fact<B>> {
  List.filled_by(count, at => Fact("{at}", basics, whole))
}

fn find_example_of_parts<B: Key + Copy + Owned + Shown>(name: Str, scheme: Scheme<B>, basics: [B]) {
  facts = all_related_to("whole", basics, 400)
  :no_contradiction_found(left) = tighten(scheme, facts) else panic("nothing can clash")
  :example(example) = timed("an example of {name}", () => left.example()) else panic("found none")
  if example.things().size != 401
      or not facts.all(fact => basics.has(example.between(fact.from, "whole"))) {
    panic("the example doesn't agree with the facts")
  }
}

// Tightening a line of things settles every pair, in about the cube of their number. An example of
// easy facts has no more to settle, so it should take only some times as long, on any machine.
fn compare_with_a_line<B: Key + Copy + Owned + Shown>(
  name: Str,
  scheme: Scheme<B>,
  next: B,
  facts: [Fact<B>],
  has_example: Bool = true,
) {
  count = Set.of(facts.flat_map(fact => [fact.from, fact.to])).size
  line = List.filled_by(count - 1, at => Fact("{at}", [next], "{at + 1}"))
  start = Clock.monotonic()
  _ = timed("a line as long as {name}", () => tighten(scheme, line))
  without_example = time_examples(name, scheme, [facts], (Clock.monotonic() - start) * 15)
  if (without_example == 0) != has_example { panic("the answer is wrong") }
}

fn find_examples_in_about_the_cube() {
  moments = all_related_to("noon", [points.Basic.before, :after], 400)
  compare_with_a_line("400 moments", points.scheme, :before, moments)
  places = all_related_to("well", [compass.Basic.north_west, :north, :north_east], 400)
  compare_with_a_line("400 places", compass.scheme, :north, places)

  // The easy pairs are guessed first, and a dead end mustn't mean settling them all again.
  var rng = random.new(8)
  crowded = all_related_to("week", [spans.Basic.starts], 250) + too_many_talks(edit rng)
  compare_with_a_line(
    "250 spans and some dead ends",
    spans.scheme,
    :before,
    crowded,
    has_example: false,
  )
}

// Makes each call that takes samples or a table. Someone who can't tell how many samples are enough
// gives plenty.
fn derive_and_check<B: Key + Copy + Owned + Shown, Thing>(
  name: Str,
  basics: [B],
  samples: [Thing],
  relate: fn(Thing, Thing) -> B,
) {
  group = "{samples.size} {name}"
  scheme = timed("deriving from {group}", () => Scheme.derive(basics, samples, relate))
  misfit = timed("checking {group}", () => scheme.find_counterexample(samples, relate))
  if misfit is not none { panic("a scheme fits the samples that it came from") }

  table = timed("showing the table of {group}", () => scheme.table())
  _ = timed("reading the table of {group}", () => Scheme.from_table(table))
}

fn relate_by_name(a: Span, b: Span) -> Text { spans.relate(a, b).name }

fn turn(from: u16, to: u16) -> Int { (Int(to) - Int(from)).floor_mod(360) }

// Tries each kind of name, and a few relations or hundreds.
fn derive_from_drawn_samples() {
  var rng = random.new(3)
  times = List.filled_by(1000, _ => some_span(edit rng))
  names = spans.Basic.all.map(basic => "{basic}")
  derive_and_check("spans", names, times, relate_by_name)
  places = List.filled_by(500, _ => some_place(edit rng))
  derive_and_check("places", compass.Basic.all, places, compass.relate)
  degrees = List.filled_by(360, at => Int(at))
  headings = List.filled_by(500, _ => u16(rng.below(360)))
  derive_and_check("headings", degrees, headings, turn)
}

fn main() {
  derive_from_drawn_samples()
  weigh_drawn_accounts()
  weigh_many_circles()

  floor_plans = room_scheme()
  explain_a_floor_plan(floor_plans)
  explain_a_long_circle()
  find_examples_of_twelve_spans()
  find_examples_of_large_groups(floor_plans)
  find_examples_in_about_the_cube()
  find_example_of_parts("400 spans in a day", spans.scheme, within)
  find_example_of_parts("400 rooms in a house", regions.scheme, [:inside, :inside_at_edge])

  var rng = random.new(2)
  moments = List.filled_by(40, _ => Int(rng.below(20)))
  explain_drawn_groups(edit rng, "points", points.scheme, moments, points.relate)
  times = List.filled_by(40, _ => some_span(edit rng))
  explain_drawn_groups(edit rng, "spans", spans.scheme, times, spans.relate)
  places = List.filled_by(40, _ => some_place(edit rng))
  explain_drawn_groups(edit rng, "places", compass.scheme, places, compass.relate)
  zones = List.filled_by(40, _ => some_region(edit rng))
  explain_drawn_groups(edit rng, "regions", regions.scheme, zones, regions.relate)
  rooms = List.filled_by(16, _ => some_room(edit rng))
  explain_drawn_groups(edit rng, "rooms", floor_plans, rooms, relate_rooms)
}
