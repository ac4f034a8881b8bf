fn square(column: Int, row: Int, side: Int) -> Region {
  var tiles = Set<Tile>()
  for across in 0..side {
    for down in 0..side { tiles.add(Tile { column: column + across, row: row + down }) }
  }

  Region { tiles }
}

test "each relation means what its name says" {
  room = square(0, 0, 4)
  expect relate(square(5, 0, 2), room) == :apart
  expect relate(square(4, 1, 2), room) == :touches
  expect relate(square(4, 4, 2), room) == :touches
  expect relate(square(3, 3, 2), room) == :overlaps
  expect relate(square(0, 1, 2), room) == :inside_at_edge
  expect relate(square(1, 1, 2), room) == :inside
  expect relate(square(0, 0, 5), room) == :contains_at_edge
  expect relate(square(-1, -1, 6), room) == :contains
  expect relate(square(0, 0, 4), room) == :equal
}

test "a courtyard isn't inside the building around it" {
  courtyard = square(1, 1, 1)
  building = Region { tiles: square(0, 0, 3).tiles.difference(courtyard.tiles) }
  expect relate(courtyard, building) == :touches
}

test "tiles at the ends of the grid are related like any others" {
  last = square(Int.max_value(), Int.min_value(), 1)
  expect relate(last, square(Int.max_value() - 1, Int.min_value() + 1, 1)) == :touches
  expect relate(last, square(Int.min_value(), Int.max_value(), 1)) == :apart
}

// So the written table leaves out nothing that these shapes do, and allows nothing that they don't.
test "the written table is the one that real shapes give" {
  var shapes = List<Region>()
  for column in 0..7 {
    for row in 0..3 {
      for side in [1, 2, 3, 5] { shapes.push(square(column, row, side)) }
    }
  }

  table = Scheme.derive(Basic.all, shapes, relate).table()
  expect table == scheme.table()
  expect table.rows.sum(row => row.2.size) == 193
}
