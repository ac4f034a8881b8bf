// Facts and schemes that several tests are about.

import relations { Scheme }
import relations/network { Fact }
import relations/spans

// The cook, the butler and the colonel can't all be right.
pub const evening: List<Fact<spans.Basic>> = [
  Fact("crash", [:during], "dinner", "cook"),
  Fact("storm", [:overlaps, :contains], "dinner", "maid"),
  Fact("dinner", [:before, :meets], "walk", "butler"),
  Fact("crash", [:during], "walk", "colonel"),
]

// Its relations are texts, so a test can misspell one.
pub fn same_or_other() -> Scheme<Text> {
  Scheme<Text>.derive(["same", "other"], [0, 1, 2], (a, b) => if a == b { "same" } else { "other" })
}
