// The laws that the table of any real arrangements obeys.
//
// Chaining isn't required to be associative. Many sound tables aren't, since a row can only list
// whole basic relations, and so may allow more than the two facts really do.

import ./algebra { Algebra }

// The relations from A to B, from B to C, and from A to C.
pub type Triangle = (Size, Size, Size)

pub type Breach = wrong_identity(Size, Size) | one_sided(Triangle, Triangle)

pub spec fn is_lawful(algebra: Algebra) -> Bool {
  (every basic in 0..algebra.size { identity_keeps(algebra, basic) }) and all_sides_agree(algebra)
}

// Chaining with the identity changes nothing.
spec fn identity_keeps(algebra: Algebra, basic: Size) -> Bool {
  basic < algebra.size and every third in 0..algebra.size {
    algebra.allows(algebra.identity, basic, third) == (third == basic)
      and algebra.allows(basic, algebra.identity, third) == (third == basic)
  }
}

// If three things are possible in the order ABC, they're possible in the orders ACB and CBA. The
// other three orders follow from those.
spec fn all_sides_agree(algebra: Algebra) -> Bool {
  every ab, ba in algebra.reverses {
    every bc, cb in algebra.reverses {
      every ac, ca in algebra.reverses {
        if algebra.allows(ab, bc, ac) { algebra.allows(ac, cb, ab) and algebra.allows(cb, ba, ca) }
      }
    }
  }
}

// The table breaks a law, just where this says.
pub spec fn has_breach(algebra: Algebra, breach: Breach) -> Bool {
  size = algebra.size
  match breach {
    :wrong_identity(first, second) => first < size and second < size and any third in 0..size {
      (first == algebra.identity and algebra.allows(first, second, third) != (third == second))
        or (second == algebra.identity and algebra.allows(first, second, third) != (third == first))
    }
    :one_sided((ab, bc, ac), (x, y, z)) => ab < size
      and bc < size
      and ac < size
      and ((x, y, z) == (ac, algebra.reverses[bc], ab)
        or (x, y, z) == (algebra.reverses[bc], algebra.reverses[ab], algebra.reverses[ac]))
      and algebra.allows(ab, bc, ac)
      and not algebra.allows(x, y, z)
  }
}

pub proof fn identity_is_its_own_reverse(algebra: Algebra) {
  require is_lawful(algebra)

  claim algebra.reverses[algebra.identity] == algebra.identity
}

pub proof fn no_breach(algebra: Algebra, breach: Breach) {
  claim not (is_lawful(algebra) and has_breach(algebra, breach))
}

pub fn find_breach(algebra: Algebra) -> Breach? {
  claim (result is none) == is_lawful(algebra)
  claim if result is some(breach) { has_breach(algebra, breach) }

  find_wrong_identity(algebra) else find_one_sided(algebra)
}

fn find_wrong_identity(algebra: Algebra) -> Breach? {
  claim (result is none) == every basic in 0..algebra.size { identity_keeps(algebra, basic) }
  claim if result is some(breach) { has_breach(algebra, breach) }

  identity = algebra.identity
  for basic in 0..algebra.size {
    for third in 0..algebra.size {
      if algebra.allows(identity, basic, third) != (third == basic) {
        return :wrong_identity(identity, basic)
      }

      if algebra.allows(basic, identity, third) != (third == basic) {
        return :wrong_identity(basic, identity)
      }
    }
  }

  none
}

fn find_one_sided(algebra: Algebra) -> Breach? {
  claim (result is none) == all_sides_agree(algebra)
  claim if result is some(breach) { has_breach(algebra, breach) }

  for ab, ba in algebra.reverses {
    for bc, cb in algebra.reverses {
      for ac, ca in algebra.reverses {
        if not algebra.allows(ab, bc, ac) { continue }
        if not algebra.allows(ac, cb, ab) { return :one_sided((ab, bc, ac), (ac, cb, ab)) }
        if not algebra.allows(cb, ba, ca) { return :one_sided((ab, bc, ac), (cb, ba, ca)) }
      }
    }
  }

  none
}
