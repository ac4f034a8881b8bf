// Narrows the suspects of a search that found no example down to the culprits, which are facts that
// can't all be true and have none to spare.

part proofs/culprits

import ./algebra { Algebra }
import ./blame
import ./counting { numbers_below }
import ./grid { Fact }
import ./guessing
import ./laws
import ./worlds { World }

// Returns the culprits among some suspects. It searches again for each suspect, unless an earlier
// search has cleared it.
internal fn among(
  algebra: Algebra,
  thing_count: Size,
  facts: [Fact],
  suspects: [Size],
) -> List<Size> {
  proved require laws.is_lawful(algebra), are_about(thing_count, facts)
  proved require clash(algebra, thing_count, facts, suspects)

  claim every position in result { suspects.has(position) }
  claim clash(algebra, thing_count, facts, result)
  claim every spared in result { agree_without(algebra, thing_count, facts, result, spared) }

  var needed = copy suspects
  for at, doubted in suspects {
    // What's left always clashes, and a fact that was needed still is when others have gone.
    invariant clash(algebra, thing_count, facts, needed)
    invariant every spared in suspects[..at] {
      if needed.has(spared) { agree_without(algebra, thing_count, facts, needed, spared) }
    }

    if needed.has(doubted)
        and clashing_without(algebra, thing_count, facts, needed, doubted) is some(fewer) {
      needed = fewer
    }
  }

  needed
}

// Returns some of the other suspects that can't all be true, or none if the others have an example.
fn clashing_without(
  algebra: Algebra,
  thing_count: Size,
  facts: [Fact],
  suspects: [Size],
  doubted: Size,
) -> List<Size>? {
  proved require laws.is_lawful(algebra), are_about(thing_count, facts)
  proved require clash(algebra, thing_count, facts, suspects)

  claim if result is some(fewer) {
    clash(algebra, thing_count, facts, fewer)
      and every position in fewer { suspects.has(position) and position != doubted }
  } else {
    agree_without(algebra, thing_count, facts, suspects, doubted)
  }

  // Any example of the others has to break the doubted fact, and saying so saves most of the
  // search.
  others = suspects.filter(position => position != doubted)
  trial = others.map(position => facts[position]) + [facts[doubted].opposite(algebra)]
  in_trial = try search_alone(algebra, thing_count, trial)
  used = in_trial.filter(at => at != others.size).map(at => others[at])

  // The doubted fact is true of a world or its opposite is, so the others clash by themselves. If
  // the opposite was part of the clash, that's all that's known.
  prove every world: World {
    if world.fits(algebra, thing_count) and grid.are_true(facts, others, world) { false }
  }

  if in_trial.has(others.size) { others } else { used }
}

// Returns the positions of some facts that can't all be true, or none if they have an example. It
// leaves out the things that they don't mention, which may be most of a large group.
fn search_alone(algebra: Algebra, thing_count: Size, facts: [Fact]) -> List<Size>? {
  proved require laws.is_lawful(algebra), are_about(thing_count, facts), not facts.is_empty()

  claim if result is some(suspects) {
    clash(algebra, thing_count, facts, suspects)
  } else {
    any world: World {
      world.fits(algebra, thing_count) and every fact in facts { fact.is_true_of(world) }
    }
  }

  things = Set.of(facts.flat_map(fact => [fact.from, fact.to]))
  renumbered = facts.map(fact => Fact {
    from: things.position(fact.from) else panic("each fact's things were added"),
    relation: fact.relation,
    to: things.position(fact.to) else panic("each fact's things were added"),
  })

  start = grid.tighten(algebra, things.size, renumbered, numbers_below(facts.size))
  suspects = if start.is_contradictory {
    blame.behind_contradiction(algebra, start)
  } else {
    match guessing.search(algebra, start) {
      :impossible(positions) => positions.list()
      :found(world) => {
        proof example_extends(algebra, thing_count, facts, things, renumbered, world)
        return none
      }
    }
  }

  proof clash_extends(algebra, thing_count, facts, things, renumbered, suspects)
  suspects
}
