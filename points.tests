import ./relations { Relation }

test "the table is the usual one" {
  expect scheme.table().rows == [
    (:before, :before, [:before]),
    (:before, :equal, [:before]),
    (:before, :after, [:before, :equal, :after]),
    (:equal, :before, [:before]),
    (:equal, :equal, [:equal]),
    (:equal, :after, [:after]),
    (:after, :before, [:before, :equal, :after]),
    (:after, :equal, [:after]),
    (:after, :after, [:after]),
  ]
}

test "chaining allows what real points do" (a: Int, b: Int, c: Int) {
  expect scheme.chain(Relation.of([relate(a, b)]), Relation.of([relate(b, c)])).has(relate(a, c))
}

expect relate(Int.min_value(), Int.max_value()) == :before
