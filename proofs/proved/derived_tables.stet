// Each built-in table is right for all of its things, and not just for the samples that it was
// derived from.

import ../../compass { Place }
import ../../points
import ../../spans { Span }

pub proof fn points_fit(a: Int, b: Int, c: Int) {
  claim points.scheme.identity() == points.relate(a, a)
  claim points.scheme.reverse_of(points.relate(a, b)) == points.relate(b, a)
  claim points.scheme.allows(points.relate(a, b), points.relate(b, c), points.relate(a, c))
}

pub proof fn spans_fit(a: Span, b: Span, c: Span) {
  claim spans.scheme.identity() == spans.relate(a, a)
  claim spans.scheme.reverse_of(spans.relate(a, b)) == spans.relate(b, a)
  claim spans.scheme.allows(spans.relate(a, b), spans.relate(b, c), spans.relate(a, c)) by {
    cases spans.relate(a, b)
  }
}

pub proof fn places_fit(a: Place, b: Place, c: Place) {
  claim compass.scheme.identity() == compass.relate(a, a)
  claim compass.scheme.reverse_of(compass.relate(a, b)) == compass.relate(b, a)
  claim compass.scheme.allows(compass.relate(a, b), compass.relate(b, c), compass.relate(a, c)) by {
    cases compass.relate(a, b)
  }
}
