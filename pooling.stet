// Pools what different accounts say about the same pair.
//
// If twenty witnesses each rule a relation out, setting nineteen aside changes nothing. A search
// among the facts as they were given would still try each nineteen. The pooled facts say it once,
// with all twenty as its backers, and every choice leaves just what it left before.

part of evidence

// That a basic relation doesn't hold from one thing to another, whose number is no lower.
pub data Denial { from: Size, basic: Size, to: Size }

// A pair of things, and those who deny some of its relations.
data Pool { from: Size, to: Size, backers: Backers }

// Returns evidence that has one fact for all that the same backers deny of a pair.
pub fn Evidence.pooled(self) -> Evidence {
  claim result.says_the_same_as(self)

  deniers = @deniers()
  pools = pools_of(deniers)
  facts = pools.entry_list().map(pool => Fact {
    from: pool.key.from,
    relation: pool.value.complement(@algebra.size),
    to: pool.key.to,
  })

  pooled = Evidence { ..self, facts, backers: pools.keys().map(pool => pool.backers) }
  prove every choice: Choice {
    every denial: Denial {
      pooled.denies(choice, denial) == is_pooled(pools, choice, denial)
    }
  }

  pooled
}

// Whether several accounts back the same fact.
pub fn Evidence.has_agreement(self) -> Bool { @backers.any(backers => backers.accounts.size > 1) }

// Returns all that any fact denies, with the backers of each fact that does.
fn Evidence.deniers(self) -> Map<Denial, Backers> {
  claim every denial, _ in result { denial.is_within(@algebra, @thing_count) }
  claim every choice: Choice {
    every denial: Denial { is_backed(result, choice, denial) == @denies(choice, denial) }
  }

  var deniers = Map<Denial, Backers>()
  for position, fact in @facts {
    invariant every choice: Choice {
      every denial: Denial {
        is_backed(deniers, choice, denial) == any done in 0..position {
          @stands(choice, done) and denial.is_made_by(@algebra, @facts[done])
        }
      }
    }

    add_backers(edit deniers, denials(@algebra, fact), @backers[position])
  }

  deniers
}

fn denials(algebra: Algebra, fact: Fact) -> List<Denial> {
  claim every denial: Denial { result.has(denial) == denial.is_made_by(algebra, fact) }

  (from, to) = grid.pair(fact.from, fact.to)
  allowed = if fact.from <= fact.to { fact.relation } else { algebra.reverse(fact.relation) }
  allowed.complement(algebra.size).list().map(basic => Denial { from, basic, to })
}

fn add_backers(edit deniers: Map<Denial, Backers>, denied: [Denial], more: Backers) {
  claim every denial, _ in deniers { (old deniers).has(denial) or denied.has(denial) }
  claim every choice: Choice {
    every denial: Denial {
      is_backed(deniers, choice, denial)
        == (is_backed(old deniers, choice, denial) or (denied.has(denial) and more.stand(choice)))
    }
  }

  for denial in denied { deniers.get_or_insert(denial, Backers {}).add(more) }
}

fn pools_of(deniers: Map<Denial, Backers>) -> Map<Pool, BitSet> {
  claim every pool, _ in result {
    any denial, _ in deniers { denial.from == pool.from and denial.to == pool.to }
  }

  claim every choice: Choice {
    every denial: Denial {
      is_pooled(result, choice, denial) == is_backed(deniers, choice, denial)
    }
  }

  var pools = Map<Pool, BitSet>()
  for denial, backers in deniers {
    invariant every choice: Choice {
      every done: Denial {
        is_pooled(pools, choice, done) == (not _rest.has(done) and is_backed(deniers, choice, done))
      }
    }

    add_to_pool(edit pools, denial, backers)
  }

  pools
}

fn add_to_pool(edit pools: Map<Pool, BitSet>, denial: Denial, backers: Backers) {
  claim every pool, _ in pools {
    (old pools).has(pool) or (pool.from == denial.from and pool.to == denial.to)
  }

  claim every choice: Choice {
    every other: Denial {
      is_pooled(pools, choice, other)
        == (is_pooled(old pools, choice, other) or (other == denial and backers.stand(choice)))
    }
  }

  pool = Pool { from: denial.from, to: denial.to, backers: backers.in_order() }
  pools.get_or_insert(pool, BitSet.new()).add(denial.basic)
}

fn Backers.add(edit self, more: Backers) {
  claim every choice: Choice {
    @stand(choice) == ((old self).stand(choice) or more.stand(choice))
  }

  @accounts.extend(more.accounts)
  @is_trusted = @is_trusted or more.is_trusted
}

// Sorts the accounts and drops repeats, so that the same backers always make the same pool.
fn Backers.in_order(self) -> Backers {
  claim every choice: Choice { result.stand(choice) == @stand(choice) }

  if @is_trusted { Backers.of(none) } else { Backers { accounts: choices.joined(@accounts, []) } }
}
