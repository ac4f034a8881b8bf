// Regions, such as rooms and zones, related by the region connection calculus (RCC-8). A region
// may have holes, or be in several pieces.

pub module

import ./relations { Scheme, Table }

// Each reads from the first region to the second. Regions that `touch` share only some edge or
// corner. A region that's `inside` another keeps clear of its edge, and one that's `inside_at_edge`
// doesn't.
pub type Basic =
  | apart
  | touches
  | overlaps
  | inside_at_edge
  | inside
  | contains_at_edge
  | contains
  | equal

pub const scheme: Scheme<Basic> = Scheme.from_table(written_table()) catch flaw { panic("{flaw}") }

// No few shapes obviously show every way to arrange three regions, so this table is written out.
fn written_table() -> Table<Basic> {
  within: List<Basic> = [:inside_at_edge, :inside]
  around: List<Basic> = [:contains_at_edge, :contains]
  neither: List<Basic> = [:apart, :touches, :overlaps]
  partly: List<Basic> = [:overlaps]
  Table {
    basics: Basic.all,
    identity: :equal,
    reverses: [
      (:apart, :apart),
      (:touches, :touches),
      (:overlaps, :overlaps),
      (:inside_at_edge, :contains_at_edge),
      (:inside, :contains),
    ],
    rows: [
      (:apart, :apart, Basic.all),
      (:apart, :touches, neither + within),
      (:apart, :overlaps, neither + within),
      (:apart, :inside_at_edge, neither + within),
      (:apart, :inside, neither + within),
      (:apart, :contains_at_edge, [:apart]),
      (:apart, :contains, [:apart]),

      (:touches, :apart, neither + around),
      (:touches, :touches, neither + [:inside_at_edge, :contains_at_edge, :equal]),
      (:touches, :overlaps, neither + within),
      (:touches, :inside_at_edge, within + [:touches, :overlaps]),
      (:touches, :inside, partly + within),
      (:touches, :contains_at_edge, [:apart, :touches]),
      (:touches, :contains, [:apart]),

      (:overlaps, :apart, neither + around),
      (:overlaps, :touches, neither + around),
      (:overlaps, :overlaps, Basic.all),
      (:overlaps, :inside_at_edge, partly + within),
      (:overlaps, :inside, partly + within),
      (:overlaps, :contains_at_edge, neither + around),
      (:overlaps, :contains, neither + around),

      (:inside_at_edge, :apart, [:apart]),
      (:inside_at_edge, :touches, [:apart, :touches]),
      (:inside_at_edge, :overlaps, neither + within),
      (:inside_at_edge, :inside_at_edge, within),
      (:inside_at_edge, :inside, [:inside]),
      (:inside_at_edge, :contains_at_edge, neither + [:inside_at_edge, :contains_at_edge, :equal]),
      (:inside_at_edge, :contains, neither + around),

      (:inside, :apart, [:apart]),
      (:inside, :touches, [:apart]),
      (:inside, :overlaps, neither + within),
      (:inside, :inside_at_edge, [:inside]),
      (:inside, :inside, [:inside]),
      (:inside, :contains_at_edge, neither + within),
      (:inside, :contains, Basic.all),

      (:contains_at_edge, :apart, neither + around),
      (:contains_at_edge, :touches, around + [:touches, :overlaps]),
      (:contains_at_edge, :overlaps, partly + around),
      (:contains_at_edge, :inside_at_edge, partly + [:inside_at_edge, :contains_at_edge, :equal]),
      (:contains_at_edge, :inside, partly + within),
      (:contains_at_edge, :contains_at_edge, around),
      (:contains_at_edge, :contains, [:contains]),

      (:contains, :apart, neither + around),
      (:contains, :touches, partly + around),
      (:contains, :overlaps, partly + around),
      (:contains, :inside_at_edge, partly + around),
      (:contains, :inside, partly + within + around + [:equal]),
      (:contains, :contains_at_edge, [:contains]),
      (:contains, :contains, [:contains]),
    ],
  }
}

// A square of a floor plan's grid.
pub data Tile { column: Int, row: Int }

// A region that's drawn on a grid. The scheme itself doesn't depend on a grid.
pub data Region { tiles: Set<Tile> } where not tiles.is_empty()

// Returns the relation from a to b.
pub fn relate(a: Region, b: Region) -> Basic {
  claim (result is :inside_at_edge | :inside | :equal) == is_part(a, b)
  claim (result is :contains_at_edge | :contains | :equal) == is_part(b, a)
  claim (result == :inside) == (is_clear_inside(a, b) and not is_part(b, a))
  claim (result == :contains) == (is_clear_inside(b, a) and not is_part(a, b))
  claim (result is :apart | :touches) == not shares_tile(a, b)
  claim (result == :apart) == not is_adjacent(a, b)

  if b.tiles.has_all(a.tiles) {
    if a.tiles.has_all(b.tiles) {
      :equal
    } else if surrounds(b, a) {
      :inside
    } else {
      :inside_at_edge
    }
  } else if a.tiles.has_all(b.tiles) {
    if surrounds(a, b) { :contains } else { :contains_at_edge }
  } else if a.tiles.has_any(b.tiles) {
    :overlaps
  } else if reaches(a, b) {
    :touches
  } else {
    :apart
  }
}

fn surrounds(outer: Region, inner: Region) -> Bool {
  claim result == is_clear_inside(inner, outer)

  inner.tiles.all(tile => neighborhood(tile).all(near => outer.tiles.has(near)))
}

fn reaches(a: Region, b: Region) -> Bool {
  claim result == is_adjacent(a, b)

  a.tiles.any(tile => neighborhood(tile).any(near => b.tiles.has(near)))
}

// Returns the tile and those that share an edge or a corner with it. The grid ends where Int does.
fn neighborhood(tile: Tile) -> List<Tile> {
  claim every other: Tile { result.has(other) == is_near(tile, other) }

  columns = [tile.column.saturating_sub(1), tile.column, tile.column.saturating_add(1)]
  rows = [tile.row.saturating_sub(1), tile.row, tile.row.saturating_add(1)]
  List.filled_by(9, at => Tile { column: columns[at / 3], row: rows[at % 3] })
}

// The claims above are written in terms of these definitions.

spec fn is_near(a: Tile, b: Tile) -> Bool {
  -1 <= a.column - b.column <= 1 and -1 <= a.row - b.row <= 1
}

pub spec fn is_part(a: Region, b: Region) -> Bool {
  every tile in a.tiles { b.tiles.has(tile) }
}

pub spec fn shares_tile(a: Region, b: Region) -> Bool {
  any tile in a.tiles { b.tiles.has(tile) }
}

pub spec fn is_adjacent(a: Region, b: Region) -> Bool {
  any tile in a.tiles {
    any other in b.tiles { is_near(tile, other) }
  }
}

pub spec fn is_clear_inside(a: Region, b: Region) -> Bool {
  every tile in a.tiles {
    every other: Tile {
      if is_near(tile, other) { b.tiles.has(other) }
    }
  }
}
