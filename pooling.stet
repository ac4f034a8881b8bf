// Pools what different accounts say about the same pair.
//
// If twenty witnesses each rule a relation out, setting nineteen aside changes nothing. A search
// among the facts as they were given would still try each nineteen. The pooled facts say it once,
// with all twenty as its backers, and every choice leaves just what it left before.

part proofs/pooling

import bitset { BitSet }
import ./algebra { Algebra, is_square }
import ./blame { Blame, Conclusion }
import ./choices { Choice }
import ./evidence { Backers, Evidence }
import ./grid { Fact, Grid }
import ./worlds { World }

// Facts that say the same as those that were given, and are much quicker to search where witnesses
// agree. Nobody said them, so they mustn't be cited, and no method lets one out.
pub type Pooled { evidence: Evidence, pub readonly given: ProofOnly<Evidence> }
  claim say_the_same(@evidence, @given)

// That a basic relation doesn't hold from one thing to another, whose number is no lower.
data Denial { from: Size, basic: Size, to: Size }

// A pair of things, and those who deny some of its relations.
data Pool { from: Size, to: Size, backers: Backers }

pub fn Pooled.new(given: Evidence) -> Pooled {
  claim identical(result.given, given)

  Pooled { evidence: pooled_from(given), given: proof_only(given) }
}

// Whether several accounts back the same fact.
pub fn Pooled.has_agreement(self) -> Bool {
  @evidence.backers.any(backers => backers.accounts.size > 1)
}

pub fn Pooled.has_working_choice(self) -> Bool { @first_way_around(:contradiction) is not none }

// Returns each choice that works and has no account to spare, in order.
pub fn Pooled.ways_out(self) -> List<Choice> {
  claim every way in result { @given.is_way_out(way) }
  claim @given.has_every_way_in(result)

  findings = @evidence.ways_around(:contradiction, :all)
  prove every way in findings.ways { @given.is_way_out(way) } by {
    way_out_carries_over(@evidence, @given, way, findings.blames)
  }

  proof every_way_carries_over(@evidence, @given, findings)
  findings.ways
}

// Returns the first choice that works without reaching the conclusion, if there is one.
pub fn Pooled.first_way_around(self, conclusion: Conclusion) -> Choice? {
  claim if result is some(way) { way.size <= @given.allowance }

  findings = @evidence.ways_around(conclusion, :first)
  findings.ways.first()
}

// Returns the relations from each thing to each that some working choice leaves.
pub fn Pooled.left_by_any_choice(self) -> List<List<BitSet>> {
  claim is_square(result, @given.thing_count) and @given.is_kept_by(result)

  left = @evidence.left_by_any_choice()
  proof keeping_carries_over(@evidence, @given, left)
  left
}

// Returns one fact for all that the same backers deny of a pair.
fn pooled_from(given: Evidence) -> Evidence {
  claim say_the_same(result, given)

  pools = pools_of(deniers_in(given))
  facts = pools.entry_list().map(pool => Fact {
    from: pool.key.from,
    relation: pool.value.complement(given.algebra.size),
    to: pool.key.to,
  })

  backers = pools.keys().map(pool => pool.backers)
  pooled = Evidence(given.algebra, given.thing_count, facts, backers, given.allowance)
  prove every choice: Choice {
    every denial: Denial {
      denies(pooled, choice, denial) == is_pooled(pools, choice, denial)
    }
  }

  pooled
}

// Returns all that any fact denies, with the backers of each fact that does.
fn deniers_in(given: Evidence) -> Map<Denial, Backers> {
  claim every denial, _ in result { denial.is_within(given.algebra, given.thing_count) }
  claim every choice: Choice {
    every denial: Denial {
      is_backed(result, choice, denial) == denies(given, choice, denial)
    }
  }

  var deniers = Map<Denial, Backers>()
  for position, fact in given.facts {
    invariant every choice: Choice {
      every denial: Denial {
        is_backed(deniers, choice, denial) == any done in 0..position {
          given.stands(choice, done) and denial.is_made_by(given.algebra, given.facts[done])
        }
      }
    }

    add_backers(edit deniers, denials(given.algebra, fact), given.backers[position])
  }

  deniers
}

fn denials(algebra: Algebra, fact: Fact) -> List<Denial> {
  claim every denial: Denial { result.has(denial) == denial.is_made_by(algebra, fact) }

  (from, to) = grid.pair(fact.from, fact.to)
  allowed = if fact.from <= fact.to { fact.relation } else { algebra.reverse(fact.relation) }
  allowed.complement(algebra.size).list().map(basic => Denial { from, basic, to })
}

fn add_backers(edit deniers: Map<Denial, Backers>, denied: [Denial], more: Backers) {
  claim every denial, _ in deniers { (old deniers).has(denial) or denied.has(denial) }
  claim every choice: Choice {
    every denial: Denial {
      is_backed(deniers, choice, denial)
        == (is_backed(old deniers, choice, denial) or (denied.has(denial) and more.stand(choice)))
    }
  }

  for denial in denied { deniers.get_or_insert(denial, Backers {}).add(more) }
}

fn pools_of(deniers: Map<Denial, Backers>) -> Map<Pool, BitSet> {
  claim every pool, _ in result {
    any denial, _ in deniers { denial.from == pool.from and denial.to == pool.to }
  }

  claim every choice: Choice {
    every denial: Denial {
      is_pooled(result, choice, denial) == is_backed(deniers, choice, denial)
    }
  }

  var pools = Map<Pool, BitSet>()
  for denial, backers in deniers {
    invariant every choice: Choice {
      every done: Denial {
        is_pooled(pools, choice, done) == (not _rest.has(done) and is_backed(deniers, choice, done))
      }
    }

    add_to_pool(edit pools, denial, backers)
  }

  pools
}

fn add_to_pool(edit pools: Map<Pool, BitSet>, denial: Denial, backers: Backers) {
  claim every pool, _ in pools {
    (old pools).has(pool) or (pool.from == denial.from and pool.to == denial.to)
  }

  claim every choice: Choice {
    every other: Denial {
      is_pooled(pools, choice, other)
        == (is_pooled(old pools, choice, other) or (other == denial and backers.stand(choice)))
    }
  }

  pool = Pool { from: denial.from, to: denial.to, backers: backers.in_order() }
  pools.get_or_insert(pool, BitSet.new()).add(denial.basic)
}
