// Reversing and chaining, for basic relations that are numbered from 0. Every scheme comes down to
// one of these, whatever it calls its relations.

import bitset { BitSet }
import ./counting { numbers_below }
import ./laws

pub type Algebra {
  pub readonly size: Size,
  pub readonly identity: Size,
  pub readonly reverses: List<Size>,
  rows: List<List<BitSet>>,
}
  claim @identity < @size and @reverses.size == @size and is_pairing(@reverses)
  claim is_square(@rows, @size)

// Each relation has a reverse, whose own reverse is that relation.
pub spec fn is_pairing(reverses: [Size]) -> Bool {
  every basic, reverse in reverses { reverse < reverses.size and reverses[reverse] == basic }
}

pub spec fn is_square(cells: [List<BitSet>], size: Int) -> Bool {
  cells.size == size and every row in cells { row.size == size }
}

// rows[first][second] has the relations that are possible from A to C, given `first` from A to B
// and `second` from B to C.
internal fn Algebra.new(
  identity: Size,
  take reverses: List<Size>,
  take rows: List<List<BitSet>>,
) -> Algebra {
  proved require identity < reverses.size and is_pairing(reverses)
  proved require is_square(rows, reverses.size)

  Algebra { size: reverses.size, identity, reverses, rows }
}

pub fn Algebra.allows(self, first: Size, second: Size, third: Size) -> Bool {
  require first < @size, second < @size

  @rows[first][second].has(third)
}

pub fn Algebra.basics(self) -> List<Size> { numbers_below(@size) }

// Returns the relations in order of how much they leave open when they're chained, in either
// direction. For spans, `equal` is first, and `meets` comes before `before`.
pub fn Algebra.sharpest_first(self) -> List<Size> {
  left_open = @rows.map(row => row.sum(cell => cell.count()))
  @basics().sorted_by(basic => left_open[basic] + left_open[@reverses[basic]])
}

pub fn Algebra.reverse(self, set: BitSet) -> BitSet {
  claim every basic in 0..@size { result.has(basic) == set.has(@reverses[basic]) }
  claim every basic: Int {
    if result.has(basic) { 0 <= basic < @size }
  }

  var reversed = BitSet.new()
  for basic, reverse in @reverses {
    if set.has(reverse) { reversed.add(basic) }
  }

  reversed
}

// Whether the table allows `third` for some member of the first set and some member of the second.
pub spec fn Algebra.leads_to(self, firsts: BitSet, seconds: BitSet, third: Int) -> Bool {
  opaque
  0 <= third < @size and any first in 0..@size {
    any second in 0..@size {
      firsts.has(first) and seconds.has(second) and @allows(first, second, third)
    }
  }
}

pub fn Algebra.chain(self, firsts: BitSet, seconds: BitSet) -> BitSet {
  claim every first in 0..@size {
    every second in 0..@size {
      every third: Size {
        if firsts.has(first) and seconds.has(second) and @allows(first, second, third) {
          result.has(third)
        }
      }
    }
  }

  claim every third: Size {
    if result.has(third) {
      any first in 0..@size {
        any second in 0..@size {
          firsts.has(first) and seconds.has(second) and @allows(first, second, third)
        }
      }
    }
  }

  claim every third in 0..@size { result.has(third) == @leads_to(firsts, seconds, third) }

  var thirds = BitSet.new()
  for first, row in @rows {
    if not firsts.has(first) { continue }
    for second, cell in row {
      if seconds.has(second) { thirds.add_all(cell) }
    }
  }

  thirds
}

pub spec fn Algebra.has_all_of(self, set: BitSet) -> Bool {
  every basic: Int {
    if set.has(basic) { 0 <= basic < @size }
  }
}

// Returns true if chaining would rule out none of the thirds. It's much quicker than chaining large
// sets, since it stops at the first way that it finds to each.
internal fn Algebra.leads_to_all(self, firsts: BitSet, seconds: BitSet, thirds: BitSet) -> Bool {
  proved require laws.is_lawful(self), @has_all_of(seconds)

  claim if result {
    every third in 0..@size {
      if thirds.has(third) { @leads_to(firsts, seconds, third) }
    }
  }

  for third in 0..@size {
    if thirds.has(third) and not @has_way_to(firsts, seconds, third) { return false }
  }

  true
}

// The row for B to A and then A to C has each second that leads from this first to this third.
fn Algebra.has_way_to(self, firsts: BitSet, seconds: BitSet, third: Size) -> Bool {
  proved require laws.is_lawful(self), @has_all_of(seconds)

  claim if result { @leads_to(firsts, seconds, third) }

  for first in firsts.iter() {
    // A table that allows three things in the order BAC allows them as ACB, and so as ABC.
    prove every second in 0..@size {
      if first < @size and third < @size and @allows(@reverses[first], third, second) {
        @allows(first, second, third)
      }
    } by {
      prove @allows(second, @reverses[third], @reverses[first])
      prove @allows(third, @reverses[second], first)
    }

    if @rows[@reverses[first]][third].has_any(seconds) { return true }
  }

  false
}
