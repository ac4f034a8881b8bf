// The laws that the table of any real arrangements obeys.
//
// Chaining isn't required to be associative. Many sound tables aren't, since a row can only list
// whole basic relations, and so may allow more than the two facts really do.

import ./algebra { Algebra }

// The relations from A to B, from B to C, and from A to C.
pub type Triangle = (Size, Size, Size)

pub type Breach = wrong_identity(Size, Size) | one_sided(Triangle, Triangle)

pub spec fn is_lawful(algebra: Algebra) -> Bool {
  (every basic in 0..algebra.size { identity_keeps(algebra, basic) }) and all_sides_agree(algebra)
}

// Chaining with the identity changes nothing.
spec fn identity_keeps(algebra: Algebra, basic: Size) -> Bool {
  basic < algebra.size and every third in 0..algebra.size {
    algebra.allows(algebra.identity, basic, third) == (third == basic)
      and algebra.allows(basic, algebra.identity, third) == (third == basic)
  }
}

// If three things are possible in the order ABC, they're possible in the orders ACB and CBA. The
// other three orders follow from those.
spec fn all_sides_agree(algebra: Algebra) -> Bool {
  every ab, ba in algebra.reverses {
    every bc, cb in algebra.reverses {
      every ac, ca in algebra.reverses {
        if algebra.allows(ab, bc, ac) { algebra.allows(ac, cb, ab) and algebra.allows(cb, ba, ca) }
      }
    }
  }
}

pub fn find_breach(algebra: Algebra) -> Breach? {
  claim (result is none) == is_lawful(algebra)

  find_wrong_identity(algebra) else find_one_sided(algebra)
}

fn find_wrong_identity(algebra: Algebra) -> Breach? {
  claim (result is none) == every basic in 0..algebra.size { identity_keeps(algebra, basic) }

  identity = algebra.identity
  for basic in 0..algebra.size {
    for third in 0..algebra.size {
      if algebra.allows(identity, basic, third) != (third == basic) {
        return :wrong_identity(identity, basic)
      }

      if algebra.allows(basic, identity, third) != (third == basic) {
        return :wrong_identity(basic, identity)
      }
    }
  }

  none
}

fn find_one_sided(algebra: Algebra) -> Breach? {
  claim (result is none) == all_sides_agree(algebra)

  for ab, ba in algebra.reverses {
    for bc, cb in algebra.reverses {
      for ac, ca in algebra.reverses {
        if not algebra.allows(ab, bc, ac) { continue }
        if not algebra.allows(ac, cb, ab) { return :one_sided((ab, bc, ac), (ac, cb, ab)) }
        if not algebra.allows(cb, ba, ca) { return :one_sided((ab, bc, ac), (cb, ba, ca)) }
      }
    }
  }

  none
}
