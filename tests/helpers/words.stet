// What some everyday words mean for spans.

import relations/spans { Basic }

pub fn all_but(basics: [Basic]) -> List<Basic> { Basic.all.filter(basic => not basics.has(basic)) }

pub const apart: List<Basic> = [:before, :meets, :met_by, :after]
pub const together: List<Basic> = all_but(apart)
pub const within: List<Basic> = [:starts, :during, :finishes, :equal]

// What a witness could mean by "not at the same time", "while", "during", "before" and so on.
pub const everyday_words: List<List<Basic>> = [
  apart,
  together,
  within,
  all_but(within),
  [:before, :meets],
  [:before, :meets, :overlaps, :finished_by, :contains],
  [:overlaps, :overlapped_by],
  [:meets, :met_by],
]
