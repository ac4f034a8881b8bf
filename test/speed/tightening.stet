// Times tightening large groups, and explaining what it rules out.

import random { Rng }
import relations { Scheme }
import relations/compass
import relations/network { Fact, tighten }
import relations/points
import relations/regions
import relations/spans
import ../../tests/helpers/drawn { some_span }
import ./things { relate_rooms, some_place, some_region, some_room, true_facts }
import ./timing { timed }

pub fn time_all(floor_plans: Scheme<Text>) {
  explain_a_floor_plan(floor_plans)
  explain_a_long_circle()

  var rng = random.new(2)
  moments = List.filled_by(40, _ => Int(rng.below(20)))
  explain_drawn_groups(edit rng, "points", points.scheme, moments, points.relate)
  times = List.filled_by(40, _ => some_span(edit rng))
  explain_drawn_groups(edit rng, "spans", spans.scheme, times, spans.relate)
  places = List.filled_by(40, _ => some_place(edit rng))
  explain_drawn_groups(edit rng, "places", compass.scheme, places, compass.relate)
  zones = List.filled_by(40, _ => some_region(edit rng))
  explain_drawn_groups(edit rng, "regions", regions.scheme, zones, regions.relate)
  rooms = List.filled_by(16, _ => some_room(edit rng))
  explain_drawn_groups(edit rng, "rooms", floor_plans, rooms, relate_rooms)
}

// Tightens true facts, asks why a relation is gone, and then adds a false fact that insists on it.
fn explain<B: Key + Copy + Owned + Shown>(group: Str, scheme: Scheme<B>, facts: [Fact<B>]) {
  outcome = timed("tightening {group}", () => tighten(scheme, facts))
  :no_contradiction_found(left) = outcome else panic("the facts are all true")

  // The last relation to go has often taken many chains to rule out.
  last = left.eliminations().last() else panic("the facts rule something out")
  basic = last.removed.list()[0]
  why = timed("why_not among {group}", () => left.why_not(last.from, basic, last.to))
  if why is none { panic("the relation was ruled out") }

  with_lie = facts + [Fact(last.from, [basic], last.to)]
  clash = timed("a contradiction among {group}", () => tighten(scheme, with_lie))
  if clash is not :contradiction(_) { panic("the last fact is false") }
}

fn explain_a_floor_plan(scheme: Scheme<Text>) {
  var rng = random.new(1)
  rooms = List.filled_by(20, _ => some_room(edit rng))
  explain("20 rooms", scheme, true_facts(edit rng, scheme, rooms, relate_rooms, 100, 10))
}

// Tries few facts and many, both sharp and vague.
fn explain_drawn_groups<B: Key + Copy + Owned + Shown, Thing>(
  edit rng: Rng,
  name: Str,
  scheme: Scheme<B>,
  real: [Thing],
  relate: fn(Thing, Thing) -> B,
) {
  size = scheme.anything().list().size
  for percent in [15, 50, 100] {
    for doubts in [0, size.isqrt(), size / 2] {
      facts = true_facts(edit rng, scheme, real, relate, percent, doubts)
      explain("{real.size} {name}, {percent}% of pairs, {doubts} doubts", scheme, facts)
    }
  }
}

// A circle's contradiction needs every fact.
fn explain_a_long_circle() {
  facts = List.filled_by(160, at => Fact("{at}", [spans.Basic.before], "{(at + 1) % 160}"))
  clash = timed("a circle of 160 spans", () => tighten(spans.scheme, facts))
  if clash is not :contradiction(_) { panic("nothing is before itself") }
}
