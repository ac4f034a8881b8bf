// Facts and schemes that several tests are about.

import relations { Scheme }
import relations/network { Fact }
import relations/spans
import ./words { apart, together }

// The cook, the butler and the colonel can't all be right.
pub const evening: List<Fact<spans.Basic>> = [
  Fact("crash", [:during], "dinner", "cook"),
  Fact("storm", [:overlaps, :contains], "dinner", "maid"),
  Fact("dinner", [:before, :meets], "walk", "butler"),
  Fact("crash", [:during], "walk", "colonel"),
]

// Each of four spans shares time with its two neighbors, and not with the one opposite. That's
// impossible, though no three of them clash.
pub fn ring(source: Str = "", names: [Str; 4] = ["a", "b", "c", "d"]) -> List<Fact<spans.Basic>> {
  [a, b, c, d] = names
  [
    Fact(a, together, b, source),
    Fact(b, together, c, source),
    Fact(c, together, d, source),
    Fact(d, together, a, source),
    Fact(a, apart, c, source),
    Fact(b, apart, d, source),
  ]
}

// Its relations are texts, so a test can misspell one.
pub fn same_or_other() -> Scheme<Text> {
  Scheme<Text>.derive(["same", "other"], [0, 1, 2], (a, b) => if a == b { "same" } else { "other" })
}
