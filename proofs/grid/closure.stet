// Why fewer facts never rule out more: steps from some facts take nothing from a finished grid that
// obeys those facts. Nothing here is built.

part of grid

// Tightening these facts has finished, and found no contradiction.
pub spec fn Grid.is_closed(self, algebra: Algebra, thing_count: Int, facts: [Fact]) -> Bool {
  @cells.size == thing_count
    and identical(@facts, facts)
    and not @is_contradictory
    and @is_explained(algebra)
    and @is_finished(algebra)
}

// The steps remove nothing that the grid has left.
pub spec fn Grid.survives(self, algebra: Algebra, steps: [Step]) -> Bool {
  every a in 0..@cells.size {
    every b in 0..@cells.size {
      every basic in 0..algebra.size {
        if @cells[a][b].has(basic) { reasons.is_left(algebra, steps, a, basic, b) }
      }
    }
  }
}

// Going there and back allows the identity, so even a route that ends where it began is tight.
proof fn closed_is_tight(algebra: Algebra, closed: Grid, a: Int, b: Int, c: Int) {
  spec cells = closed.cells

  require laws.is_lawful(algebra), closed.is_closed(algebra, cells.size, closed.facts)
  require 0 <= a < cells.size, 0 <= b < cells.size, 0 <= c < cells.size, a != b, b != c

  claim is_tight(algebra, cells[a][b], cells[b][c], cells[a][c])

  if a != c { return }
  cells_mirror(algebra, closed, a, b)

  // Any relation that's left from a to b leads back to a by its reverse.
  prove any basic in 0..algebra.size { cells[a][b].has(basic) }
}

proof fn survives_step(algebra: Algebra, closed: Grid, facts: [Fact], before: [Step], step: Step) {
  spec cells = closed.cells

  require laws.is_lawful(algebra), closed.is_closed(algebra, cells.size, closed.facts)
  require closed.survives(algebra, before)
  require reasons.follows(algebra, cells.size, facts, before, step)
  require if step.reason is :fact(position) and facts.get(position) is some(fact) {
    closed.agrees_with(algebra, fact)
  }

  claim closed.survives(algebra, before + [step])

  if step.reason is :chain(route) {
    closed_is_tight(algebra, closed, step.from, route.via, step.to)

    // The route's first half has all that the grid has left there.
    prove every basic in 0..algebra.size {
      if cells[step.from][route.via].has(basic) { route.first.has(basic) }
    }

    // So does its second half, and so it leads to no less than the grid's own cells do.
    prove every basic in 0..algebra.size {
      if cells[route.via][step.to].has(basic) { route.second.has(basic) }
    }

    prove every basic in 0..algebra.size {
      if cells[step.from][step.to].has(basic) { algebra.leads_to(route.first, route.second, basic) }
    }
  }

  if step.from != step.to { cells_mirror(algebra, closed, step.to, step.from) }
}

pub proof fn survives_steps(algebra: Algebra, closed: Grid, facts: [Fact], steps: [Step]) {
  require laws.is_lawful(algebra), closed.is_closed(algebra, closed.cells.size, closed.facts)
  require reasons.all_follow(algebra, closed.cells.size, facts, steps)
  require every step in steps {
    if step.reason is :fact(position) and facts.get(position) is some(fact) {
      closed.agrees_with(algebra, fact)
    }
  }

  claim closed.survives(algebra, steps) and not reasons.end_in_nothing(algebra, steps)

  last = steps.last() else return
  before = steps[..steps.size - 1]
  survives_steps(algebra, closed, facts, before)
  survives_step(algebra, closed, facts, before, last)
}

// If a finished grid has one relation left for each pair, the table is right about those.
pub proof fn only_world_fits(algebra: Algebra, closed: Grid, world: World) {
  spec cells = closed.cells

  require laws.is_lawful(algebra), closed.is_closed(algebra, cells.size, closed.facts)
  require every a in 0..cells.size {
    every b in 0..cells.size {
      world.at(a, b) < algebra.size and cells[a][b].has(world.at(a, b))
    }
  }

  require every a in 0..cells.size {
    every b in a + 1..cells.size { is_only(algebra, cells[a][b], world.at(a, b)) }
  }

  claim world.fits(algebra, cells.size)

  prove every a in 0..cells.size { world.at(a, a) == algebra.identity }
  prove every a in 0..cells.size {
    every b in 0..cells.size {
      is_only(algebra, cells[a][b], world.at(a, b))
        and world.at(b, a) == algebra.reverses[world.at(a, b)]
    }
  } by {
    if a != b {
      cells_mirror(algebra, closed, a, b)
      cells_mirror(algebra, closed, b, a)
    }
  }

  prove every a in 0..cells.size {
    every b in 0..cells.size {
      every c in 0..cells.size { world.fits_at(algebra, a, b, c) }
    }
  } by {
    if a != b and b != c { closed_is_tight(algebra, closed, a, b, c) }
  }
}
