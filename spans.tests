import ./relations { Relation }

test "each relation means what its name says" {
  (start, end, expected) = each(
    (0, 1, Basic.before),
    (0, 2, Basic.meets),
    (0, 3, Basic.overlaps),
    (0, 5, Basic.finished_by),
    (0, 7, Basic.contains),
    (2, 3, Basic.starts),
    (2, 5, Basic.equal),
    (2, 7, Basic.started_by),
    (3, 4, Basic.during),
    (3, 5, Basic.finishes),
    (3, 7, Basic.overlapped_by),
    (5, 7, Basic.met_by),
    (6, 7, Basic.after),
  )

  expect relate(Span { start, end }, Span { start: 2, end: 5 }) == expected
}

fn chained(first: Basic, second: Basic) -> Text {
  "{scheme.chain(Relation.of([first]), Relation.of([second]))}"
}

test "the table agrees with Allen's" {
  expect chained(:meets, :meets) == "before"
  expect chained(:overlaps, :overlaps) == "before or meets or overlaps"
  expect chained(:meets, :met_by) == "finished_by or equal or finishes"
  expect chained(:before, :during) == "before or meets or overlaps or starts or during"

  rows = scheme.table().rows
  expect [1, 3, 5, 9, 13].map(size => rows.count(row => row.2.size == size)) == [97, 42, 24, 3, 3]
}

test "chaining allows what real spans do" (a: Span, b: Span, c: Span) {
  expect scheme.chain(Relation.of([relate(a, b)]), Relation.of([relate(b, c)])).has(relate(a, c))
}
