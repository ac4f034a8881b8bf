// Reasons about relations that are known only roughly, such as "before or during".
//
// A Relation is a set of possibilities, and a Scheme reverses and chains them. The modules points,
// spans, compass and regions each have a scheme. The module network tightens a group of facts,
// weighs accounts that may be wrong, and finds examples.

pub module

part tables, samples
part proofs/tables/written, proofs/tables/flaws, proofs/samples

import bitset { BitSet }
import ./algebra { Algebra, is_pairing, is_square }
import ./laws

// What is known about a pair of things: exactly one of these basic relations holds from the first
// to the second. A smaller set says more, and an empty one can't be true.
pub type Relation<B: Key + Copy + Owned + Shown> { members: Set<B> }

Relation is Equal

Relation<B> is Shown {
  fn text(self) -> Text {
    if @is_empty() { "nothing" } else { @members.map(basic => "{basic}").join(" or ") }
  }
}

// Returns the relation that allows any one of these.
pub fn Relation.of(basics: [B]) -> Relation<B> {
  claim every basic: B { result.has(basic) == basics.has(basic) }

  Relation { members: Set.of(basics) }
}

pub fn Relation.has(self, basic: B) -> Bool { @members.has(basic) }

pub fn Relation.is_empty(self) -> Bool { @members.is_empty() }

// Returns the basic relations that are still possible.
pub fn Relation.list(self) -> List<B> { @members.keys() }

// Whether the other relation has to hold if this one does.
pub fn Relation.implies(self, other: Relation<B>) -> Bool { other.members.has_all(@members) }

// Returns what is known if both hold.
pub fn Relation.intersect(self, other: Relation<B>) -> Relation<B> {
  claim every basic: B { result.has(basic) == (@has(basic) and other.has(basic)) }

  Relation { members: @members.intersection(other.members) }
}

// Returns what is known if at least one of the two holds.
pub fn Relation.union(self, other: Relation<B>) -> Relation<B> {
  claim every basic: B { result.has(basic) == (@has(basic) or other.has(basic)) }

  Relation { members: @members.union(other.members) }
}

// Returns what is known if this one holds and the other doesn't.
pub fn Relation.without(self, other: Relation<B>) -> Relation<B> {
  claim every basic: B { result.has(basic) == (@has(basic) and not other.has(basic)) }

  Relation { members: @members.difference(other.members) }
}

// A family of basic relations, and how they reverse and chain.
pub type Scheme<B: Key + Copy + Owned + Shown> {
  internal readonly basics: Set<B>,
  internal readonly algebra: Algebra,
}
  claim @basics.size == @algebra.size
  claim laws.is_lawful(@algebra)

// A scheme was given a basic relation that it doesn't have, such as a misspelled name. This isn't
// generic, so that one function can pass on the failures of several schemes.
pub data UnknownBasic { name: Text }

UnknownBasic is Shown {
  fn text(self) -> Text { "the scheme has no relation called {@name}" }
}

// Returns what is known about a pair when nothing is: every basic relation is possible.
pub fn Scheme.anything(self) -> Relation<B> { Relation { members: @basics } }

// Returns the relation of a thing to itself.
pub fn Scheme.identity(self) -> B { @basics.key_at(@algebra.identity) }

// Returns what is known if the relation doesn't hold.
pub fn Scheme.complement(self, relation: Relation<B>) -> Relation<B> fails UnknownBasic {
  claim succeeds == @knows(relation)
  claim if succeeds {
    every basic: B {
      result.has(basic) == (@basics.has(basic) and not relation.has(basic))
    }
  }

  @named(@numbered(relation).complement(@algebra.size))
}

// Given the relation from A to B, returns the one from B to A.
pub fn Scheme.reverse(self, relation: Relation<B>) -> Relation<B> fails UnknownBasic {
  claim succeeds == @knows(relation)
  claim if succeeds {
    every basic: B {
      result.has(basic) == (@basics.has(basic) and relation.has(@reverse_of(basic)))
    }
  }

  @named(@algebra.reverse(@numbered(relation)))
}

// Given the relations from A to B and from B to C, returns what follows about A to C.
pub fn Scheme.chain(self, first: Relation<B>, second: Relation<B>) -> Relation<B>
    fails UnknownBasic {
  claim succeeds == (@knows(first) and @knows(second))

  // Nothing that the table allows is ruled out, and nothing else is let in.
  claim if succeeds {
    every a in first.members {
      every b in second.members {
        every c: B {
          if @allows(a, b, c) { result.has(c) }
        }
      }
    }
  }

  claim if succeeds {
    every c in result.members { @can_lead_to(first, second, c) }
  }

  firsts = @numbered(first)
  seconds = @numbered(second)
  prove every a in 0..@basics.size {
    every b in 0..@basics.size {
      every c in 0..@basics.size {
        if firsts.has(a) and seconds.has(b) and @algebra.allows(a, b, c) {
          @can_lead_to(first, second, @basics.key_at(c))
        }
      }
    }
  } by {
    prove @allows(@basics.key_at(a), @basics.key_at(b), @basics.key_at(c))
  }

  @named(@algebra.chain(firsts, seconds))
}

// Whether the table allows c for some member of the first and some member of the second.
pub spec fn Scheme.can_lead_to(self, first: Relation<B>, second: Relation<B>, c: B) -> Bool {
  opaque
  any a in first.members {
    any b in second.members { @allows(a, b, c) }
  }
}

// Whether the table's row for `first` then `second` has `third`.
internal fn Scheme.allows(self, first: B, second: B, third: B) -> Bool {
  a = @basics.position(first) else return false
  b = @basics.position(second) else return false
  c = @basics.position(third) else return false
  @algebra.allows(a, b, c)
}

// Whether all of a relation's members belong to this scheme.
pub spec fn Scheme.knows(self, relation: Relation<B>) -> Bool {
  every basic in relation.members { @basics.has(basic) }
}

internal fn Scheme.reverse_of(self, basic: B) -> B {
  number = @basics.position(basic) else return basic
  @basics.key_at(@algebra.reverses[number])
}

// Skipping an unknown name would rule out whatever the caller meant by it, so this fails instead.
internal fn Scheme.number(self, basic: B) -> Size fails UnknownBasic {
  @basics.position(basic) else fail UnknownBasic { name: "{basic}" }
}

internal fn Scheme.numbered(self, relation: Relation<B>) -> BitSet fails UnknownBasic {
  claim succeeds == @knows(relation)
  claim if succeeds {
    every number: Int {
      result.has(number) == (0 <= number < @basics.size and relation.has(@basics.key_at(number)))
    }
  }

  var numbers = BitSet.new()
  for basic in relation.members {
    invariant every number: Int {
      if numbers.has(number) {
        0 <= number < @basics.size and relation.has(@basics.key_at(number))
      }
    }

    numbers.add(@number(basic))
  }

  numbers
}

// The result lists its relations in the scheme's order.
internal fn Scheme.named(self, numbers: BitSet) -> Relation<B> {
  claim every basic: B {
    result.has(basic) == (@basics.position(basic) is some(number) and numbers.has(number))
  }

  Relation { members: names_of(@basics, numbers) }
}

fn names_of<B: Key + Copy + Owned + Shown>(basics: Set<B>, numbers: BitSet) -> Set<B> {
  claim every basic: B {
    result.has(basic) == (basics.position(basic) is some(number) and numbers.has(number))
  }

  var names = Set<B>()
  for number in 0..basics.size {
    if numbers.has(number) { names.add(basics.key_at(number)) }
  }

  names
}

// The relation has the names of just these numbers.
internal spec fn Scheme.is_named(self, numbers: BitSet, relation: Relation<B>) -> Bool {
  @knows(relation) and every number in 0..@basics.size {
    relation.has(@basics.key_at(number)) == numbers.has(number)
  }
}

internal proof fn names_lead_the_same<B: Key + Copy + Owned + Shown>(
  scheme: Scheme<B>,
  firsts: BitSet,
  seconds: BitSet,
  first: Relation<B>,
  second: Relation<B>,
) {
  require scheme.is_named(firsts, first), scheme.is_named(seconds, second)

  claim every c in 0..scheme.basics.size {
    scheme.can_lead_to(first, second, scheme.basics.key_at(c))
      == scheme.algebra.leads_to(firsts, seconds, c)
  }

  prove every a in 0..scheme.basics.size {
    every b in 0..scheme.basics.size {
      every c in 0..scheme.basics.size {
        if firsts.has(a) and seconds.has(b) and scheme.algebra.allows(a, b, c) {
          scheme.can_lead_to(first, second, scheme.basics.key_at(c))
        }
      }
    }
  } by {
    prove scheme.allows(scheme.basics.key_at(a), scheme.basics.key_at(b), scheme.basics.key_at(c))
  }
}
