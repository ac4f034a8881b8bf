// Draws real spans, and the pairs of them that facts will be about.

import random { Rng }
import relations/spans { Span }

pub fn some_span(edit rng: Rng) -> Span {
  start = rng.below(300)
  Span { start, end: start + 1 + rng.below(100) }
}

// Returns each pair of different numbers below `count`, with the higher one first.
pub fn all_pairs(count: Size) -> List<(Int, Int)> {
  List.filled_by(count, a => List.filled_by(a, b => (a, b))).flat_map(row => row)
}
