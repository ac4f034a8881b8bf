// Reasons about relations that are known only roughly, such as "before or during".

pub module

// What is known about a pair of things: exactly one of these basic relations holds from the first
// to the second. A smaller set says more, and an empty one can't be true.
pub type Relation<B: Key + Copy + Owned + Shown> { members: Set<B> }

Relation is Equal

Relation<B> is Shown {
  fn text(self) -> Text {
    if @is_empty() { "nothing" } else { @members.map(basic => "{basic}").join(" or ") }
  }
}

// Returns the relation that allows any one of these.
pub fn Relation.of(basics: [B]) -> Relation<B> {
  claim every basic: B { result.has(basic) == basics.has(basic) }

  Relation { members: Set.of(basics) }
}

pub fn Relation.has(self, basic: B) -> Bool { @members.has(basic) }

pub fn Relation.is_empty(self) -> Bool { @members.is_empty() }

// Returns the basic relations that are still possible.
pub fn Relation.list(self) -> List<B> { @members.keys() }

// Whether the other relation has to hold if this one does.
pub fn Relation.implies(self, other: Relation<B>) -> Bool { other.members.has_all(@members) }

// Returns what is known if both hold.
pub fn Relation.intersect(self, other: Relation<B>) -> Relation<B> {
  claim every basic: B { result.has(basic) == (@has(basic) and other.has(basic)) }

  Relation { members: @members.intersection(other.members) }
}

// Returns what is known if at least one of the two holds.
pub fn Relation.union(self, other: Relation<B>) -> Relation<B> {
  claim every basic: B { result.has(basic) == (@has(basic) or other.has(basic)) }

  Relation { members: @members.union(other.members) }
}

// Returns what is known if this one holds and the other doesn't.
pub fn Relation.without(self, other: Relation<B>) -> Relation<B> {
  claim every basic: B { result.has(basic) == (@has(basic) and not other.has(basic)) }

  Relation { members: @members.difference(other.members) }
}
