// Spans of time, related by Allen's thirteen relations.

pub module

import ./points
import ./relations { Scheme }

pub data Span { start: Int, end: Int } where start < end

// Each reads from the first span to the second. `overlaps` means that the first starts earlier and
// ends inside the second, and `during` that it shares neither end.
pub type Basic =
  | before
  | meets
  | overlaps
  | finished_by
  | contains
  | starts
  | equal
  | started_by
  | during
  | finishes
  | overlapped_by
  | met_by
  | after

// Returns the relation from a to b.
pub fn relate(a: Span, b: Span) -> Basic {
  claim result.describes(a, b)

  if a.end < b.start { return :before }
  if a.end == b.start { return :meets }
  if a.start == b.end { return :met_by }
  if a.start > b.end { return :after }
  by_ends(points.relate(a.start, b.start), points.relate(a.end, b.end))
}

// Allen's definitions.
spec fn Basic.describes(self, a: Span, b: Span) -> Bool {
  match self {
    :before => a.end < b.start
    :meets => a.end == b.start
    :overlaps => a.start < b.start < a.end < b.end
    :finished_by => a.start < b.start and a.end == b.end
    :contains => a.start < b.start and b.end < a.end
    :starts => a.start == b.start and a.end < b.end
    :equal => a.start == b.start and a.end == b.end
    :started_by => a.start == b.start and b.end < a.end
    :during => b.start < a.start and a.end < b.end
    :finishes => b.start < a.start and a.end == b.end
    :overlapped_by => b.start < a.start < b.end < a.end
    :met_by => b.end == a.start
    :after => b.end < a.start
  }
}

// The relation of two spans that share some time, given how their starts and their ends compare.
table by_ends(starts: points.Basic, ends: points.Basic) -> Basic {
  :before | :before => :overlaps
  :before | :equal  => :finished_by
  :before | :after  => :contains
  :equal  | :before => :starts
  :equal  | :equal  => :equal
  :equal  | :after  => :started_by
  :after  | :before => :during
  :after  | :equal  => :finishes
  :after  | :after  => :overlapped_by
}

// Three spans have six ends, so six positions show every way to arrange them.
fn samples() -> List<Span> {
  var spans = List<Span>()
  for start in 0..6 {
    for end in start + 1..6 { spans.push(Span { start, end }) }
  }

  spans
}

pub const scheme: Scheme<Basic> = Scheme.derive(Basic.all, samples(), relate) catch flaw {
  panic("{flaw}")
}
