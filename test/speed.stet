// Times the package's calls on large input, and fails at the first that keeps its caller waiting.

import random { Rng }
import relations { Relation, Scheme }
import relations/compass { Place }
import relations/network { Fact, Weighed, tighten, weigh }
import relations/points
import relations/regions { Region, Tile }
import relations/spans { Span }

// No call here should need more than a few seconds. The rest is room for a slower machine.
const limit = 30s

type TooSlow { call: Text, time: Duration }

TooSlow is Shown {
  fn text(self) -> Text { "{@call} took {@time}" }
}

fn timed<T: Owned, E>(call: Str, work: fn() -> T fails E) -> T {
  start = Clock.monotonic()
  answer = work()
  time = Clock.monotonic() - start
  Console.print("{call}: {time}")
  if time > limit { fail TooSlow { call, time } }
  answer
}

fn some_span(edit rng: Rng) -> Span {
  start = rng.below(300)
  Span { start, end: start + 1 + rng.below(100) }
}

fn some_place(edit rng: Rng) -> Place { Place { east: rng.below(20), north: rng.below(20) } }

fn some_region(edit rng: Rng) -> Region {
  (column, row, side) = (rng.below(10), rng.below(10), 1 + rng.below(9))
  tiles =
    List.filled_by(side * side, at => Tile { column: column + at % side, row: row + at / side })
  Region { tiles: Set.of(tiles) }
}

// A room on a floor plan. Rooms have 169 relations, one for each pair of relations between spans.
data Room { across: Span, down: Span }

fn some_room(edit rng: Rng) -> Room {
  Room { across: some_span(edit rng), down: some_span(edit rng) }
}

fn relate_rooms(a: Room, b: Room) -> Text {
  "{spans.relate(a.across, b.across)}/{spans.relate(a.down, b.down)}"
}

fn room_scheme() -> Scheme<Text> {
  var sides = List<Span>()
  for start in 0..6 {
    for end in start + 1..6 { sides.push(Span { start, end }) }
  }

  names = spans.Basic.all.flat_map(across => spans.Basic.all.map(down => "{across}/{down}"))
  samples = sides.flat_map(across => sides.map(down => Room { across, down }))
  Scheme.derive(names, samples, relate_rooms)
}

// Returns true facts about some of the pairs, each of which also allows some false relations.
fn accounts<B: Key + Copy + Owned + Shown, Thing>(
  edit rng: Rng,
  scheme: Scheme<B>,
  things: [Thing],
  relate: fn(Thing, Thing) -> B,
  percent: Int,
  doubts: Size,
) -> List<Fact<B>> {
  basics = scheme.anything().list()
  var facts = List<Fact<B>>()
  for a in 0..things.size {
    for b in 0..a {
      if rng.below(100) >= percent { continue }
      facts.push(Fact("{a}", rng.sample(basics, doubts) + [relate(things[a], things[b])], "{b}"))
    }
  }

  rng.shuffle(edit facts)
  facts
}

// Tightens true facts, asks why a relation is gone, and then adds a false fact that insists on it.
fn explain<B: Key + Copy + Owned + Shown>(group: Str, scheme: Scheme<B>, facts: [Fact<B>]) {
  outcome = timed("tightening {group}", () => tighten(scheme, facts))
  :no_contradiction_found(left) = outcome else panic("the facts are all true")

  // The last relation to go has often taken many chains to rule out.
  last = left.eliminations().last() else panic("the facts rule something out")
  basic = last.removed.list()[0]
  why = timed("why_not among {group}", () => left.why_not(last.from, basic, last.to))
  if why is none { panic("the relation was ruled out") }

  with_lie = facts + [Fact(last.from, [basic], last.to)]
  clash = timed("a contradiction among {group}", () => tighten(scheme, with_lie))
  if clash is not :contradiction(_) { panic("the last fact is false") }
}

fn explain_a_floor_plan(scheme: Scheme<Text>) {
  var rng = random.new(1)
  rooms = List.filled_by(20, _ => some_room(edit rng))
  explain("20 rooms", scheme, accounts(edit rng, scheme, rooms, relate_rooms, 100, 10))
}

// Tries few facts and many, both sharp and vague.
fn explain_drawn_groups<B: Key + Copy + Owned + Shown, Thing>(
  edit rng: Rng,
  name: Str,
  scheme: Scheme<B>,
  things: [Thing],
  relate: fn(Thing, Thing) -> B,
) {
  size = scheme.anything().list().size
  for percent in [15, 50, 100] {
    for doubts in [0, size.isqrt(), size / 2] {
      facts = accounts(edit rng, scheme, things, relate, percent, doubts)
      explain("{things.size} {name}, {percent}% of pairs, {doubts} doubts", scheme, facts)
    }
  }
}

// A circle's contradiction needs every fact.
fn explain_a_long_circle() {
  facts = List.filled_by(160, at => Fact("{at}", [spans.Basic.before], "{(at + 1) % 160}"))
  clash = timed("a circle of 160 spans", () => tighten(spans.scheme, facts))
  if clash is not :contradiction(_) { panic("nothing is before itself") }
}

// Returns 150 facts about 30 spans, dealt out among some witnesses. The first few are mistaken
// about every span, though each agrees with itself.
fn testimony(edit rng: Rng, witnesses: Size, liars: Size, doubts: Size) -> List<Fact<spans.Basic>> {
  versions = List.filled_by(liars + 1, _ => List.filled_by(30, _ => some_span(edit rng)))
  List.filled_by(150, at => {
    (witness, a) = (at % witnesses, rng.below(30))
    b = (a + 1 + rng.below(29)) % 30
    times = versions[min(witness, liars)]
    basics = rng.sample(spans.Basic.all, doubts) + [spans.relate(times[a], times[b])]
    Fact("{a}", basics, "{b}", "witness {witness}")
  })
}

fn ask_about_every_pair(weighed: Weighed<spans.Basic>) -> List<Relation<spans.Basic>> {
  things = weighed.things()
  things.flat_map(a => things.map(b => weighed.between(a, b)))
}

fn weigh_and_ask(group: Str, facts: [Fact<spans.Basic>], allowance: Size) {
  verdict = timed("weighing {group}", () => weigh(spans.scheme, facts, allowance))
  _ = timed("printing {group}", () => "{verdict}")
  :some_choice_works(weighed) = verdict else return
  _ = timed("every pair among {group}", () => ask_about_every_pair(weighed))

  timed("each relation of a pair among {group}", () => {
    for basic in spans.Basic.all {
      is_gone = weighed.who_would_be_wrong("0", basic, "29") is none
      if is_gone == weighed.why_not("0", basic, "29").is_empty() { panic("the answers disagree") }
    }
  })
}

// Tries sharp facts and vague ones, from no liars to more than are allowed.
fn weigh_drawn_accounts() {
  var rng = random.new(4)
  for doubts in [0, 2, 5] {
    for liars in [0, 1, 3, 5] {
      group = "12 accounts, {liars} liars, {doubts} doubts"
      weigh_and_ask(group, testimony(edit rng, 12, liars, doubts), 3)
    }
  }

  // Trying each of these choices would never end.
  weigh_and_ask("50 accounts that may all be wrong", testimony(edit rng, 50, 0, 5), 99)
}

// Every contradiction goes round a circle of up to 30 facts, and there are many to choose from.
fn weigh_many_circles() {
  var rng = random.new(5)
  steps = List.filled_by(145, at => {
    next = min(at % 29 + 1 + rng.below(2), 29)
    Fact("{at % 29}", [spans.Basic.before, :meets], "{next}", "witness {rng.below(12)}")
  })

  back = List.filled_by(5, at => Fact("29", [spans.Basic.before], "0", "witness {at}"))
  weigh_and_ask("12 accounts with a few that close a circle", steps + back[..2], 3)
  weigh_and_ask("12 accounts with many that close a circle", steps + back, 3)
}

// Makes each call that takes samples or a table. Someone who can't tell how many samples are enough
// gives plenty.
fn derive_and_check<B: Key + Copy + Owned + Shown, Thing>(
  name: Str,
  basics: [B],
  samples: [Thing],
  relate: fn(Thing, Thing) -> B,
) {
  group = "{samples.size} {name}"
  scheme = timed("deriving from {group}", () => Scheme.derive(basics, samples, relate))
  misfit = timed("checking {group}", () => scheme.find_counterexample(samples, relate))
  if misfit is not none { panic("a scheme fits the samples that it came from") }

  table = timed("showing the table of {group}", () => scheme.table())
  _ = timed("reading the table of {group}", () => Scheme.from_table(table))
}

fn relate_by_name(a: Span, b: Span) -> Text { spans.relate(a, b).name }

fn turn(from: u16, to: u16) -> Int { (Int(to) - Int(from)).floor_mod(360) }

// Tries each kind of name, and a few relations or hundreds.
fn derive_from_drawn_samples() {
  var rng = random.new(3)
  times = List.filled_by(1000, _ => some_span(edit rng))
  names = spans.Basic.all.map(basic => "{basic}")
  derive_and_check("spans", names, times, relate_by_name)
  places = List.filled_by(500, _ => some_place(edit rng))
  derive_and_check("places", compass.Basic.all, places, compass.relate)
  degrees = List.filled_by(360, at => Int(at))
  headings = List.filled_by(500, _ => u16(rng.below(360)))
  derive_and_check("headings", degrees, headings, turn)
}

fn main() {
  derive_from_drawn_samples()
  weigh_drawn_accounts()
  weigh_many_circles()

  floor_plans = room_scheme()
  explain_a_floor_plan(floor_plans)
  explain_a_long_circle()

  var rng = random.new(2)
  moments = List.filled_by(40, _ => Int(rng.below(20)))
  explain_drawn_groups(edit rng, "points", points.scheme, moments, points.relate)
  times = List.filled_by(40, _ => some_span(edit rng))
  explain_drawn_groups(edit rng, "spans", spans.scheme, times, spans.relate)
  places = List.filled_by(40, _ => some_place(edit rng))
  explain_drawn_groups(edit rng, "places", compass.scheme, places, compass.relate)
  zones = List.filled_by(40, _ => some_region(edit rng))
  explain_drawn_groups(edit rng, "regions", regions.scheme, zones, regions.relate)
  rooms = List.filled_by(16, _ => some_room(edit rng))
  explain_drawn_groups(edit rng, "rooms", floor_plans, rooms, relate_rooms)
}
