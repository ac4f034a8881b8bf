// Facts about spans that tightening can't settle, so that an example takes some searching.

import relations/network { Fact }
import relations/spans { Basic }
import ./words { apart, together, within }

// Each of four spans shares time with its two neighbors, and not with the one opposite. That's
// impossible, though no three of them clash.
pub fn ring(source: Str = "", names: [Str; 4] = ["a", "b", "c", "d"]) -> List<Fact<Basic>> {
  [a, b, c, d] = names
  [
    Fact(a, together, b, source),
    Fact(b, together, c, source),
    Fact(c, together, d, source),
    Fact(d, together, a, source),
    Fact(a, apart, c, source),
    Fact(b, apart, d, source),
  ]
}

// A day is cut into slots, each talk fills one, and no two talks are at once. `fit` is the
// relation of a talk to its own slot.
pub fn timetable(talks: Size, slots: Size, fit: Basic = :equal) -> List<Fact<Basic>> {
  var facts: List<Fact<Basic>> = [
    Fact("slot 0", [:starts], "day"),
    Fact("slot {slots - 1}", [:finishes], "day"),
  ]

  apart_or_fit = apart + [fit]
  for slot in 1..slots { facts.push(Fact("slot {slot - 1}", [:meets], "slot {slot}")) }
  for talk in 0..talks {
    facts.push(Fact("talk {talk}", within, "day"))
    for slot in 0..slots { facts.push(Fact("talk {talk}", apart_or_fit, "slot {slot}")) }

    for other in 0..talk { facts.push(Fact("talk {talk}", apart, "talk {other}")) }
  }

  facts
}
