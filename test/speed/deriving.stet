// Times the calls that take samples or a table.

import random
import relations { Scheme }
import relations/compass
import relations/spans { Span }
import ../../tests/helpers/drawn { some_span }
import ./things { some_place }
import ./timing { timed }

// Tries each kind of name, and a few relations or hundreds.
pub fn time_all() {
  var rng = random.new(3)
  times = List.filled_by(1000, _ => some_span(edit rng))
  names = spans.Basic.all.map(basic => "{basic}")
  derive_and_check("spans", names, times, relate_by_name)
  places = List.filled_by(500, _ => some_place(edit rng))
  derive_and_check("places", compass.Basic.all, places, compass.relate)
  degrees = List.filled_by(360, at => Int(at))
  headings = List.filled_by(500, _ => u16(rng.below(360)))
  derive_and_check("headings", degrees, headings, turn)
}

// Makes each call that takes samples or a table. Someone who can't tell how many samples are enough
// gives plenty.
fn derive_and_check<B: Key + Copy + Owned + Shown, Thing>(
  name: Str,
  basics: [B],
  samples: [Thing],
  relate: fn(Thing, Thing) -> B,
) {
  group = "{samples.size} {name}"
  scheme = timed("deriving from {group}", () => Scheme.derive(basics, samples, relate))
  misfit = timed("checking {group}", () => scheme.find_counterexample(samples, relate))
  if misfit is not none { panic("a scheme fits the samples that it came from") }

  table = timed("showing the table of {group}", () => scheme.table())
  _ = timed("reading the table of {group}", () => Scheme.from_table(table))
}

fn relate_by_name(a: Span, b: Span) -> Text { spans.relate(a, b).name }

fn turn(from: u16, to: u16) -> Int { (Int(to) - Int(from)).floor_mod(360) }
