import ./relations { Relation }

test "each direction means what its name says" {
  around = [(0, 5), (1, 9), (5, 0), (9, -1), (0, -5), (-1, -9), (-5, 0), (-9, 1), (0, 0)]
  seen = around.map(((east, north)) => relate(Place { east, north }, Place { east: 0, north: 0 }))
  expect seen.map(basic => basic.name).join(" ")
    == "north north_east east south_east south south_west west north_west same_place"
}

fn chained(first: Basic, second: Basic) -> Text {
  "{scheme.chain(Relation.of([first]), Relation.of([second]))}"
}

test "directions chain one axis at a time" {
  expect chained(:north, :east) == "north_east"
  expect chained(:north, :south) == "north or south or same_place"
  expect chained(:north_east, :north_west) == "north or north_east or north_west"

  // There are 13 ways to order three points on each axis.
  expect scheme.table().rows.sum(row => row.2.size) == 13 * 13
}

test "chaining allows what real places do" (a: Place, b: Place, c: Place) {
  expect scheme.chain(Relation.of([relate(a, b)]), Relation.of([relate(b, c)])).has(relate(a, c))
}
