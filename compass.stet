// Places on a flat map, related by compass direction.

pub module

import ./points
import ./relations { Scheme }

// How far a place is to the east and to the north of some origin.
pub data Place { east: Int, north: Int }

// Where the first place is, as seen from the second. `north` means due north, and `north_east`
// covers everything between due north and due east.
pub type Basic =
  | north
  | north_east
  | east
  | south_east
  | south
  | south_west
  | west
  | north_west
  | same_place

// Returns the relation from a to b, which is `north` if a is due north of b.
pub fn relate(a: Place, b: Place) -> Basic {
  claim (result is :north_west | :north | :north_east) == (a.north > b.north)
  claim (result is :south_west | :south | :south_east) == (a.north < b.north)
  claim (result is :north_east | :east | :south_east) == (a.east > b.east)
  claim (result is :north_west | :west | :south_west) == (a.east < b.east)

  by_axes(points.relate(a.north, b.north), points.relate(a.east, b.east))
}

table by_axes(northward: points.Basic, eastward: points.Basic) -> Basic {
  :after  | :before => :north_west
  :after  | :equal  => :north
  :after  | :after  => :north_east
  :equal  | :before => :west
  :equal  | :equal  => :same_place
  :equal  | :after  => :east
  :before | :before => :south_west
  :before | :equal  => :south
  :before | :after  => :south_east
}

// Three positions on each axis show every way to arrange three places.
fn samples() -> List<Place> {
  [0, 1, 2].flat_map(east => [0, 1, 2].map(north => Place { east, north }))
}

pub const scheme: Scheme<Basic> = Scheme.derive(Basic.all, samples(), relate) catch flaw {
  panic("{flaw}")
}
