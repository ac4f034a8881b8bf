// What the claims mean by a fact that stands, and by a choice that works. Nothing here is built.

part of evidence

pub spec fn Backers.stand(self, choice: [Size]) -> Bool {
  @is_trusted or not choices.contains(choice, @accounts)
}

pub spec fn Backers.is_just(self, owner: Size?) -> Bool {
  account = owner else return @is_trusted
  not @is_trusted and @accounts.size == 1 and @accounts[0] == account
}

// The fact at this position is trusted, or one of its accounts isn't in the choice.
pub spec fn Evidence.stands(self, choice: [Size], position: Int) -> Bool {
  0 <= position < @backers.size and @backers[position].stand(choice)
}

// Tightening has finished in this grid with no contradiction, and the facts that stand rule out
// nothing that it has left.
pub spec fn Evidence.works(self, choice: [Size], tightened: Grid) -> Bool {
  tightened.is_closed(@algebra, @thing_count, tightened.facts) and every position, fact in @facts {
    if @stands(choice, position) { tightened.agrees_with(@algebra, fact) }
  }
}

pub spec fn Evidence.can_work(self, choice: [Size]) -> Bool {
  any tightened: Grid { @works(choice, tightened) }
}

// The table is right about the world, and so is each fact that the choice leaves standing.
pub spec fn Evidence.is_true_of(self, world: World, choice: [Size]) -> Bool {
  world.fits(@algebra, @thing_count) and every position, fact in @facts {
    if @stands(choice, position) { fact.relation.has(world.at(fact.from, fact.to)) }
  }
}
