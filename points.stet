// Points on a line, such as moments in time.

pub module

import ./relations { Scheme }

pub type Basic = before | equal | after

// Returns the relation from a to b.
pub fn relate(a: Int, b: Int) -> Basic {
  claim (result == :before) == (a < b) and (result == :after) == (b < a)

  if a < b { :before } else if a == b { :equal } else { :after }
}

// Three points can be put in any order with three positions.
pub const scheme: Scheme<Basic> = Scheme.derive(Basic.all, [0, 1, 2], relate) catch flaw {
  panic("{flaw}")
}
