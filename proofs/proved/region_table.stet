// The written table for regions is right for all regions on the grid.
//
// Real regions obey a few simple laws, such as that a part of a part is a part. The table allows
// every triangle that obeys them.

import ../../regions {
  Basic, Region, relate, scheme, is_part, shares_tile, is_adjacent, is_clear_inside,
}

spec fn says_part(basic: Basic) -> Bool { basic is :inside_at_edge | :inside | :equal }

spec fn says_shared(basic: Basic) -> Bool { basic is not :apart and basic is not :touches }

// What follows if a is a part of b.
spec fn obeys(ab: Basic, bc: Basic, ac: Basic) -> Bool {
  if not says_part(ab) { return true }
  (not says_part(bc) or says_part(ac))
    and (not says_part(bc) or (ab != :inside and bc != :inside) or ac == :inside)
    and (ac == :apart or bc != :apart)
    and (not says_shared(ac) or says_shared(bc))
    and (ab != :inside or ac == :apart or says_shared(bc))
}

spec fn reversed(basic: Basic) -> Basic {
  match basic {
    :inside_at_edge => :contains_at_edge
    :inside => :contains
    :contains_at_edge => :inside_at_edge
    :contains => :inside
    :apart | :touches | :overlaps | :equal => basic
  }
}

proof fn table_allows_lawful(ab: Basic, bc: Basic, ac: Basic) {
  spec ba = reversed(ab)
  spec cb = reversed(bc)
  spec ca = reversed(ac)

  require obeys(ab, bc, ac), obeys(ba, ac, bc), obeys(ac, cb, ab)
  require obeys(ca, ab, cb), obeys(bc, ca, ba), obeys(cb, ba, ca)

  claim scheme.allows(ab, bc, ac) by { cases ab }
}

proof fn regions_reverse(a: Region, b: Region) { claim relate(b, a) == reversed(relate(a, b)) }

proof fn relation_says(a: Region, b: Region) {
  claim says_part(relate(a, b)) == is_part(a, b)
  claim says_shared(relate(a, b)) == shares_tile(a, b)
  claim (relate(a, b) != :apart) == is_adjacent(a, b)
  claim (relate(a, b) == :inside) == (is_clear_inside(a, b) and not is_part(b, a))
}

proof fn regions_obey(a: Region, b: Region, c: Region) {
  claim obeys(relate(a, b), relate(b, c), relate(a, c))

  relation_says(a, b)
  relation_says(b, c)
  relation_says(a, c)
}

pub proof fn regions_fit(a: Region, b: Region, c: Region) {
  claim scheme.identity() == relate(a, a)
  claim scheme.reverse_of(relate(a, b)) == relate(b, a)
  claim scheme.allows(relate(a, b), relate(b, c), relate(a, c))

  regions_reverse(a, b)
  regions_reverse(b, c)
  regions_reverse(a, c)
  regions_obey(a, b, c)
  regions_obey(b, a, c)
  regions_obey(a, c, b)
  regions_obey(c, a, b)
  regions_obey(b, c, a)
  regions_obey(c, b, a)
  table_allows_lawful(relate(a, b), relate(b, c), relate(a, c))
}
