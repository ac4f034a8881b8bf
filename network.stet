// Reasons about a small group of facts together. This file tightens them, and gives the reason for
// all that it rules out. weighing.stet weighs accounts that may be wrong, examples.stet picks one
// way that it all could have been, and wording.stet says how the answers print.

pub module

part weighing, examples, wording
part proofs/network/arrangements, proofs/network/eliminations, proofs/weighing, proofs/examples

import bitset { BitSet }
import ./algebra { is_square }
import ./blame { Blame, Conclusion }
import ./choices { Choice }
import ./counting { numbers_below }
import ./culprits
import ./evidence { Backers, Evidence }
import ./grid { Grid }
import ./guessing
import ./inquiry { Inquiry }
import ./proofs/grid/reasons
import ./relations { Relation, Scheme, UnknownBasic }
import ./worlds { World }

// Says that `relation` holds from one thing to another. Things are the same if their names are.
pub data Fact<B: Key + Copy + Owned + Shown> {
  from: Text,
  relation: Relation<B>,
  to: Text,
  // Where the fact came from, such as a witness. `weigh` takes a source's facts as one account.
  source: Text = "",
}

// A fact, and its position in the list that was tightened or weighed.
pub data Cited<B: Key + Copy + Owned + Shown> { position: Size, fact: Fact<B> }

pub spec fn Cited.is_among(self, facts: [Fact<B>]) -> Bool {
  @position < facts.size and identical(@fact, facts[@position])
}

// The relations to and from a third thing, as they stood when they were chained.
pub data Route<B: Key + Copy + Owned + Shown> { first: Relation<B>, via: Text, second: Relation<B> }

pub type Reason<B: Key + Copy + Owned + Shown> = same_thing | fact(Cited<B>) | chain(Route<B>)

// Rules out some relations from one thing to another, and so their reverses in the other direction.
pub data Elimination<B: Key + Copy + Owned + Shown> {
  from: Text,
  removed: Relation<B>,
  to: Text,
  reason: Reason<B>,
}

// Some facts, in the order that they were given, and the eliminations that lead from them to a
// conclusion. Without any one of the facts, tightening the rest wouldn't reach it.
pub data Explanation<B: Key + Copy + Owned + Shown> {
  facts: List<Cited<B>>,
  eliminations: List<Elimination<B>>,
}

// Facts may be impossible even though no contradiction was found, since tightening only looks at
// three things at a time.
pub type Outcome<B: Key + Copy + Owned + Shown> =
  | contradiction(Explanation<B>)
  | no_contradiction_found(Tightened<B>)

// What's left when the facts have been tightened. A relation that's left may still be impossible.
pub type Tightened<B: Key + Copy + Owned + Shown> {
  group: Group<B>,
  // The positions of the facts that were tightened, which is all but those that were set aside.
  standing: ProofOnly<List<Size>>,
  grid: Grid,
}
  claim @grid.cells.size == @group.things.size and not @grid.is_contradictory
  claim @grid.is_ready_for(@group.scheme.algebra, @group.numbered)
  claim @grid.is_finished(@group.scheme.algebra)
  claim every position in @standing { @grid.obeys(@group.scheme.algebra, position) }
  claim every position: Size {
    if reasons.cite(@grid.steps, position) { @standing.has(position) }
  }

// None of the facts names this thing.
pub data UnknownThing { name: Text }

UnknownThing is Shown {
  fn text(self) -> Text { "no fact mentions {@name}" }
}

// The facts as they were given, and the same facts with numbers in place of names.
type Group<B: Key + Copy + Owned + Shown> {
  scheme: Scheme<B>,
  facts: List<Fact<B>>,
  things: Set<Text>,
  numbered: List<grid.Fact>,
}
  claim @numbered.size == @facts.size
  claim every position, fact in @facts { matches(@scheme, @things, fact, @numbered[position]) }

// Returns the fact that one of these basic relations holds from one thing to another.
pub fn Fact.new(from: Str, basics: [B], to: Str, source: Str = "") -> Fact<B> {
  claim result.from == from and result.to == to and result.source == source
  claim every basic: B { result.relation.has(basic) == basics.has(basic) }

  Fact { from, relation: Relation.of(basics), to, source }
}

// Rules out all that the facts and the scheme's table can, three things at a time. The work grows
// with the cube of the number of things, and is done again for each fact behind a contradiction.
pub fn tighten<B: Key + Copy + Owned + Shown>(scheme: Scheme<B>, facts: [Fact<B>]) -> Outcome<B>
    fails UnknownBasic {
  claim terminates
  claim succeeds == every fact in facts { scheme.knows(fact.relation) }

  claim if succeeds and result is :no_contradiction_found(left) {
    identical(left.group.facts, facts)
      and identical(left.group.scheme, scheme)
      and every position in 0..facts.size { left.standing.has(position) }
  }

  // A contradiction cites the caller's facts, and no arrangement satisfies all that it cites.
  claim if succeeds and result is :contradiction(why) {
    every cited in why.facts { cited.is_among(facts) }
  }

  claim if succeeds and result is :contradiction(why) {
    every real: Arrangement<B> {
      if real.fits(scheme) and real.has_things_of(facts) {
        any cited in why.facts { not real.satisfies(cited.fact) }
      }
    }
  }

  claim if succeeds and result is :contradiction(why) {
    why.is_valid(scheme, facts) and why.ends_in_nothing(scheme)
  }

  claim if succeeds and result is :no_contradiction_found(left) {
    every real: Arrangement<B> {
      if real.fits(scheme)
          and real.has_things_of(facts)
          and (every fact in facts { real.satisfies(fact) }) {
        left.keeps(real)
      }
    }
  }

  group = Group.new(scheme, facts)
  all = numbers_below(facts.size)
  tightened = grid.tighten(scheme.algebra, group.things.size, group.numbered, all)
  if tightened.is_contradictory {
    found = blame.find(scheme.algebra, group.numbered, tightened, :contradiction)
    return :contradiction(group.explanation(found))
  }

  prove every real: Arrangement<B> {
    if group.is_about(real) and (every fact in facts { real.satisfies(fact) }) {
      tightened.keeps(group.world(real))
    }
  } by {
    world_fits(group, real)
    facts_are_true(group, real, all)
  }

  :no_contradiction_found(Tightened { group, standing: proof_only(all), grid: tightened })
}

// Returns the things in the order that the facts first mention them.
pub fn Tightened.things(self) -> List<Text> { @group.things.keys() }

// Returns the relations from one thing to another that haven't been ruled out.
pub fn Tightened.between(self, from: Str, to: Str) -> Relation<B> fails UnknownThing {
  claim succeeds == (@group.things.has(from) and @group.things.has(to))
  claim if succeeds
      and @group.things.position(from) is some(a)
      and @group.things.position(to) is some(b) {
    @group.scheme.is_named(@grid.cells[a][b], result)
  }

  claim if succeeds {
    every real: Arrangement<B> {
      if @keeps(real) {
        real.relations.get((from, to)) is some(basic) and result.has(basic)
      }
    }
  }

  (a, b) = (@group.number(from), @group.number(to))
  prove every real: Arrangement<B> {
    if @keeps(real) {
      @grid.cells[a][b].has(@group.world(real).at(a, b))
        and @group.world(real).at(a, b) < @group.scheme.basics.size
        and real.relations.get((from, to))
          == @group.scheme.basics.key_at(@group.world(real).at(a, b))
    }
  }

  @group.scheme.named(@grid.cells[a][b])
}

// Explains why a relation can't hold from one thing to another, or returns none if it hasn't been
// ruled out.
pub fn Tightened.why_not(self, from: Str, basic: B, to: Str) -> Explanation<B>?
    fails UnknownThing | UnknownBasic {
  claim terminates
  claim succeeds
    == (@group.things.has(from) and @group.things.has(to) and @group.scheme.basics.has(basic))
  claim if succeeds { (result is none) == @between(from, to).has(basic) }

  // It cites the caller's facts, and no arrangement that satisfies those has the relation.
  claim if succeeds and result is some(why) {
    every cited in why.facts { cited.is_among(@group.facts) }
  }

  claim if succeeds and result is some(why) {
    every real: Arrangement<B> {
      if @group.is_about(real) and (every cited in why.facts { real.satisfies(cited.fact) }) {
        real.relations.get((from, to)) != basic
      }
    }
  }

  claim if succeeds and result is some(why) {
    why.is_valid(@group.scheme, @group.facts)
      and not is_left(@group.scheme, why.eliminations, from, basic, to)
  }

  (a, b) = (@group.number(from), @group.number(to))
  conclusion = Conclusion.ruled_out(a, @group.scheme.number(basic), b)
  if not blame.has_reached(@grid, conclusion) { return none }
  @group.explanation(blame.find(@group.scheme.algebra, @group.numbered, @grid, conclusion))
}

// Returns all that was ruled out between two different things, in the order that it was found.
pub fn Tightened.eliminations(self) -> List<Elimination<B>> {
  claim all_follow(@group.scheme, @group.facts, result)

  // They account for all that's gone, and for nothing that's left.
  claim every a in @group.things {
    every b in @group.things {
      every basic in @group.scheme.basics {
        a == b or is_left(@group.scheme, result, a, basic, b) == @between(a, b).has(basic)
      }
    }
  }

  positions = @grid.between_different_things()
  steps = @grid.steps_at(positions)
  eliminations = @group.eliminations(steps)
  proof all_that_is_gone_is_listed(self, positions, steps, eliminations)
  eliminations
}

fn Group.new(scheme: Scheme<B>, facts: [Fact<B>]) -> Group<B> fails UnknownBasic {
  claim succeeds == every fact in facts { scheme.knows(fact.relation) }
  claim if succeeds {
    identical(result.scheme, scheme) and identical(result.facts, facts)
  }

  claim if succeeds {
    every thing in result.things {
      any fact in facts { thing == fact.from or thing == fact.to }
    }
  }

  things = Set.of(facts.flat_map(fact => [fact.from, fact.to]))
  numbered = facts.map(fact => grid.Fact {
    from: things.position(fact.from) else panic("each fact's things were added"),
    relation: scheme.numbered(fact.relation),
    to: things.position(fact.to) else panic("each fact's things were added"),
  })

  Group { scheme, facts, things, numbered }
}

fn Group.number(self, name: Str) -> Size fails UnknownThing {
  claim if @things.has(name) { succeeds and @things.key_at(result) == name } else { fails }

  @things.position(name) else fail UnknownThing { name }
}

fn Group.cited(self, position: Size) -> Cited<B> { Cited { position, fact: @facts[position] } }

// Gives names to the facts and the steps that were found.
fn Group.explanation(self, found: Blame) -> Explanation<B> {
  proved require found.is_sound(@scheme.algebra, @things.size, @numbered)

  claim result.facts.size == found.positions.size
  claim every at, cited in result.facts {
    cited.position == found.positions[at] and cited.is_among(@facts)
  }

  claim result.is_valid(@scheme, @facts)
  claim if found.conclusion is :contradiction { result.ends_in_nothing(@scheme) }
  claim if found.conclusion is :ruled_out(from, basic, to)
      and from < @things.size
      and to < @things.size
      and basic < @scheme.basics.size {
    not is_left(
      @scheme,
      result.eliminations,
      @things.key_at(from),
      @scheme.basics.key_at(basic),
      @things.key_at(to),
    )
  }

  claim every real: Arrangement<B> {
    if @is_about(real) and (every cited in result.facts { real.satisfies(cited.fact) }) {
      blame.holds(found.conclusion, @world(real))
    }
  }

  prove every real: Arrangement<B> {
    if @is_about(real)
        and (every position in found.positions {
          position < @facts.size and real.satisfies(@facts[position])
        }) {
      blame.holds(found.conclusion, @world(real))
    }
  } by {
    world_fits(self, real)
    facts_are_true(self, real, found.positions)
  }

  eliminations = @eliminations(found.steps)
  prove every a in @things {
    every b in @things { @leave_the_same(found.steps, eliminations, a, b) }
  } by {
    names_leave_the_same(self, found.steps, eliminations, a, b)
  }

  prove every elimination in eliminations {
    if elimination.reason is :fact(used) { reasons.cite(found.steps, used.position) }
  }

  Explanation { facts: found.positions.map(position => @cited(position)), eliminations }
}

fn Group.eliminations(self, steps: [grid.Step]) -> List<Elimination<B>> {
  proved require reasons.all_follow(@scheme.algebra, @things.size, @numbered, steps)

  claim @describes_all(steps, result) and all_follow(@scheme, @facts, result)

  eliminations = steps.map(step => @elimination(step))
  proof eliminations_follow(self, steps, eliminations)
  eliminations
}

fn Group.elimination(self, step: grid.Step) -> Elimination<B> {
  claim @describes(step, result)

  Elimination {
    from: @things.key_at(step.from),
    removed: @scheme.named(step.removed),
    to: @things.key_at(step.to),
    reason: match step.reason {
      :same_thing => :same_thing
      :fact(position) => :fact(@cited(position))
      :chain(route) => :chain(Route {
        first: @scheme.named(route.first),
        via: @things.key_at(route.via),
        second: @scheme.named(route.second),
      })
    },
  }
}
