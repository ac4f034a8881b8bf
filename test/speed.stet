// Times the package's calls on large input, and fails at the first that keeps its caller waiting.

import random { Rng }
import relations { Scheme }
import relations/network { Fact, Tightened, tighten }
import relations/spans { Span }

// No call here should need more than a few seconds. The rest is room for a slower machine.
const limit = 30s

type TooSlow { call: Text, time: Duration }

TooSlow is Shown {
  fn text(self) -> Text { "{@call} took {@time}" }
}

fn timed<T: Owned, E>(call: Str, work: fn() -> T fails E) -> T {
  start = Clock.monotonic()
  answer = work()
  time = Clock.monotonic() - start
  Console.print("{call}: {time}")
  if time > limit { fail TooSlow { call, time } }
  answer
}

fn some_span(edit rng: Rng) -> Span {
  start = rng.below(300)
  Span { start, end: start + 1 + rng.below(100) }
}

// A room on a floor plan. Rooms have 169 relations, one for each pair of relations between spans.
data Room { across: Span, down: Span }

fn some_room(edit rng: Rng) -> Room {
  Room { across: some_span(edit rng), down: some_span(edit rng) }
}

fn relate_rooms(a: Room, b: Room) -> Text {
  "{spans.relate(a.across, b.across)}/{spans.relate(a.down, b.down)}"
}

fn room_scheme() -> Scheme<Text> {
  var sides = List<Span>()
  for start in 0..6 {
    for end in start + 1..6 { sides.push(Span { start, end }) }
  }

  names = spans.Basic.all.flat_map(across => spans.Basic.all.map(down => "{across}/{down}"))
  samples = sides.flat_map(across => sides.map(down => Room { across, down }))
  Scheme.derive(names, samples, relate_rooms)
}

// Returns true facts about some of the pairs, each of which also allows some false relations.
fn accounts<B: Key + Copy + Owned + Shown, Thing>(
  edit rng: Rng,
  scheme: Scheme<B>,
  things: [Thing],
  relate: fn(Thing, Thing) -> B,
  percent: Int,
  doubts: Size,
) -> List<Fact<B>> {
  basics = scheme.anything().list()
  var facts = List<Fact<B>>()
  for a in 0..things.size {
    for b in 0..a {
      if rng.below(100) >= percent { continue }
      facts.push(Fact("{a}", rng.sample(basics, doubts) + [relate(things[a], things[b])], "{b}"))
    }
  }

  rng.shuffle(edit facts)
  facts
}

fn tightened<B: Key + Copy + Owned + Shown>(scheme: Scheme<B>, facts: [Fact<B>]) -> Tightened<B> {
  :no_contradiction_found(left) = tighten(scheme, facts) else panic("the facts are all true")
  left
}

fn explain_a_floor_plan(scheme: Scheme<Text>) {
  var rng = random.new(1)
  rooms = List.filled_by(20, _ => some_room(edit rng))
  left = tightened(scheme, accounts(edit rng, scheme, rooms, relate_rooms, 100, 10))

  // The last relation to go is one that it took many chains to rule out.
  last = left.eliminations().last() else panic("the facts rule something out")
  basic = last.removed.list()[0]
  why = timed("why_not on a plan of 20 rooms", () => left.why_not(last.from, basic, last.to))
  if why is none { panic("the relation was ruled out") }
}

fn main() { explain_a_floor_plan(room_scheme()) }
