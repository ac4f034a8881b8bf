// Draws real things besides spans, and true facts about them.

import random { Rng }
import relations { Scheme }
import relations/compass { Place }
import relations/network { Fact }
import relations/regions { Region, Tile }
import relations/spans { Span }
import ../../tests/helpers/drawn { some_span }

pub fn some_place(edit rng: Rng) -> Place { Place { east: rng.below(20), north: rng.below(20) } }

pub fn some_region(edit rng: Rng) -> Region {
  (column, row, side) = (rng.below(10), rng.below(10), 1 + rng.below(9))
  tiles =
    List.filled_by(side * side, at => Tile { column: column + at % side, row: row + at / side })
  Region { tiles: Set.of(tiles) }
}

// A room on a floor plan. Rooms have 169 relations, one for each pair of relations between spans.
pub data Room { across: Span, down: Span }

pub fn some_room(edit rng: Rng) -> Room {
  Room { across: some_span(edit rng), down: some_span(edit rng) }
}

pub fn relate_rooms(a: Room, b: Room) -> Text {
  "{spans.relate(a.across, b.across)}/{spans.relate(a.down, b.down)}"
}

pub fn room_scheme() -> Scheme<Text> {
  var sides = List<Span>()
  for start in 0..6 {
    for end in start + 1..6 { sides.push(Span { start, end }) }
  }

  names = spans.Basic.all.flat_map(across => spans.Basic.all.map(down => "{across}/{down}"))
  samples = sides.flat_map(across => sides.map(down => Room { across, down }))
  Scheme.derive(names, samples, relate_rooms)
}

// Returns true facts about some of the pairs, each of which also allows some false relations.
pub fn true_facts<B: Key + Copy + Owned + Shown, Thing>(
  edit rng: Rng,
  scheme: Scheme<B>,
  things: [Thing],
  relate: fn(Thing, Thing) -> B,
  percent: Int,
  doubts: Size,
) -> List<Fact<B>> {
  basics = scheme.anything().list()
  var facts = List<Fact<B>>()
  for a in 0..things.size {
    for b in 0..a {
      if rng.below(100) >= percent { continue }
      facts.push(Fact("{a}", rng.sample(basics, doubts) + [relate(things[a], things[b])], "{b}"))
    }
  }

  rng.shuffle(edit facts)
  facts
}
