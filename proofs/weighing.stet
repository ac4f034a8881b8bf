// What the claims about weighing mean by a choice of accounts, and how one is numbered to match the
// inquiry. Nothing here is built.

part of network

// Whether the fact at this position is part of the account.
pub spec fn Account.has<B: Key + Copy + Owned + Shown>(self, position: Int, fact: Fact<B>) -> Bool {
  match self {
    :source(name) => fact.source == name and not fact.source.is_empty()
    :fact(at) => at == position and fact.source.is_empty()
  }
}

pub spec fn Fact.stands(self, position: Int, choice: [Account]) -> Bool {
  every account in choice { not account.has(position, self) }
}

pub spec fn Explanation.stands(self, choice: [Account]) -> Bool {
  every cited in @facts { cited.fact.stands(cited.position, choice) }
}

pub spec fn are_sources<B: Key + Copy + Owned + Shown>(names: [Text], facts: [Fact<B>]) -> Bool {
  every name in names {
    not name.is_empty() and any fact in facts { fact.source == name }
  }
}

pub spec fn is_choice(choice: [Account], allowance: Int, trusted: [Text]) -> Bool {
  choice.size <= allowance
    and every account in choice { not (account is :source(name) and trusted.has(name)) }
}

// The table is right about the arrangement, and so is each fact outside these accounts.
pub spec fn Arrangement.is_true_but_for(
  self,
  scheme: Scheme<B>,
  facts: [Fact<B>],
  wrong: [Account],
) -> Bool {
  @fits(scheme) and @has_things_of(facts) and every position, fact in facts {
    if fact.stands(position, wrong) { @satisfies(fact) }
  }
}

// It cites the caller's facts, and its eliminations lead from those to a pair with no relation.
pub spec fn Explanation.is_contradiction(self, scheme: Scheme<B>, facts: [Fact<B>]) -> Bool {
  opaque
  (every cited in @facts { cited.is_among(facts) })
    and @is_valid(scheme, facts)
    and @ends_in_nothing(scheme)
}

// It cites the caller's facts, and its eliminations lead from those to what it says that they do.
pub spec fn Objection.is_valid(
  self,
  scheme: Scheme<B>,
  facts: [Fact<B>],
  from: Str,
  basic: B,
  to: Str,
) -> Bool {
  opaque
  match self {
    :contradiction(why) => why.is_contradiction(scheme, facts)
    :rules_out(why) => (every cited in why.facts { cited.is_among(facts) })
      and why.is_valid(scheme, facts)
      and not is_left(scheme, why.eliminations, from, basic, to)
  }
}

pub spec fn Objection.why(self) -> Explanation<B> {
  match self {
    :rules_out(why) | :contradiction(why) => why
  }
}

pub spec fn WayOut.accounts(self) -> [Account] { @set_aside.map(one => one.account) }

// The account's contradiction needs none of the way out's other accounts to be put back.
pub spec fn WayOut.needs(self, one: SetAside<B>) -> Bool {
  one.contradiction.is_contradiction(@left.group.scheme, @left.group.facts)
    and every cited in one.contradiction.facts {
      every other in @set_aside {
        other.account == one.account or not other.account.has(cited.position, cited.fact)
      }
    }
}

pub spec fn Weighed.is_choice(self, choice: [Account]) -> Bool { @testimony.is_choice(choice) }

// Tightening the facts that this choice leaves standing found no contradiction, and left this.
pub spec fn Weighed.works(self, choice: [Account], left: Tightened<B>) -> Bool {
  identical(left.group, @testimony.group) and every position, fact in left.group.facts {
    left.standing.has(position) == fact.stands(position, choice)
  }
}

// Every choice that works sets aside all the accounts of one of these.
pub spec fn Weighed.has_every_way_in(self, ways: [WayOut<B>]) -> Bool {
  every choice: List<Account> {
    every left: Tightened<B> {
      if @is_choice(choice) and @works(choice, left) {
        any way in ways {
          every one in way.set_aside { choice.has(one.account) }
        }
      }
    }
  }
}

// Nothing that's true of this arrangement has been ruled out.
pub spec fn Weighed.keeps(self, real: Arrangement<B>) -> Bool {
  @testimony.group.is_about(real) and evidence.keep(@left, @testimony.group.world(real))
}

spec fn Group.has_names(self, from: Str, basic: B, to: Str) -> Bool {
  @things.has(from) and @things.has(to) and @scheme.basics.has(basic)
}

spec fn Testimony.is_of(
  self,
  scheme: Scheme<B>,
  facts: [Fact<B>],
  allowance: Int,
  trusted: [Text],
) -> Bool {
  identical(@group.scheme, scheme)
    and identical(@group.facts, facts)
    and @inquiry.evidence.allowance == allowance
    and @trusted == trusted
}

spec fn Testimony.is_choice(self, choice: [Account]) -> Bool {
  is_choice(choice, @inquiry.evidence.allowance, @trusted)
}

// An account that has no facts gets a number that has none.
spec fn Testimony.numbered(self, choice: [Account]) -> [Size] {
  choice.map(account => @accounts.position(account) else @accounts.size)
}

// The same facts stand under a choice as under these numbers.
spec fn Testimony.agree(self, choice: [Account], numbers: [Size]) -> Bool {
  every position, fact in @group.facts {
    fact.stands(position, choice) == @inquiry.evidence.stands(numbers, position)
  }
}

proof fn choice_is_numbered<B: Key + Copy + Owned + Shown>(
  testimony: Testimony<B>,
  choice: List<Account>,
) {
  require testimony.is_choice(choice)

  claim testimony.numbered(choice).size == choice.size
  claim testimony.agree(choice, testimony.numbered(choice))
}

proof fn truth_is_numbered<B: Key + Copy + Owned + Shown>(
  testimony: Testimony<B>,
  real: Arrangement<B>,
  wrong: List<Account>,
) {
  spec group = testimony.group

  require testimony.allows(real, wrong)

  claim group.is_about(real) and testimony.numbered(wrong).size == wrong.size
  claim testimony.inquiry.evidence.is_true_of(group.world(real), testimony.numbered(wrong))

  world_fits(group, real)
  prove every position, fact in group.numbered {
    if testimony.inquiry.evidence.stands(testimony.numbered(wrong), position) {
      fact.relation.has(group.world(real).at(fact.from, fact.to))
    }
  } by {
    facts_are_true(group, real, [position])
  }
}

// Few enough accounts are wrong about the arrangement, and none that's trusted is.
spec fn Testimony.allows(self, real: Arrangement<B>, wrong: [Account]) -> Bool {
  @is_choice(wrong) and real.is_true_but_for(@group.scheme, @group.facts, wrong)
}

proof fn too_many_are_wrong<B: Key + Copy + Owned + Shown>(
  testimony: Testimony<B>,
  blames: [Blame],
) {
  require testimony.inquiry.evidence.all_show(blames, :contradiction),
    testimony.inquiry.evidence.is_covered_by(blames)

  claim every real: Arrangement<B> {
    every wrong: List<Account> {
      if testimony.allows(real, wrong) { false }
    }
  } by {
    truth_is_numbered(testimony, real, wrong)
  }
}

proof fn truth_is_kept<B: Key + Copy + Owned + Shown>(weighed: Weighed<B>) {
  require weighed.testimony.inquiry.evidence.is_kept_by(weighed.left)

  claim every real: Arrangement<B> {
    every wrong: List<Account> {
      if weighed.testimony.allows(real, wrong) { weighed.keeps(real) }
    }
  } by {
    truth_is_numbered(weighed.testimony, real, wrong)
  }
}

proof fn no_way_out_is_missing<B: Key + Copy + Owned + Shown>(
  weighed: Weighed<B>,
  numbered: [Choice],
  ways: [WayOut<B>],
) {
  spec testimony = weighed.testimony

  require testimony.inquiry.evidence.has_every_way_in(numbered)
  require ways.size == numbered.size, every at, way in ways { testimony.names(way, numbered[at]) }

  claim weighed.has_every_way_in(ways)

  prove every choice: List<Account> {
    every left: Tightened<B> {
      if weighed.is_choice(choice) and weighed.works(choice, left) {
        any way in ways {
          every one in way.set_aside { choice.has(one.account) }
        }
      }
    }
  } by {
    prove testimony.inquiry.evidence.works(testimony.numbered(choice), left.grid)
    prove every at, way in numbered {
      if choices.contains(testimony.numbered(choice), way) {
        every one in ways[at].set_aside { choice.has(one.account) }
      }
    }
  }
}

spec fn Testimony.names(self, way: WayOut<B>, numbers: [Size]) -> Bool {
  way.set_aside.size == numbers.size
    and every at, one in way.set_aside { @accounts.position(one.account) == numbers[at] }
}

proof fn cover_is_named<B: Key + Copy + Owned + Shown>(
  testimony: Testimony<B>,
  blames: [Blame],
  all: [Explanation<B>],
) {
  require testimony.inquiry.evidence.is_covered_by(blames), all.size == blames.size
  require every at, found in blames { testimony.cites(all[at], found) }

  claim every choice: List<Account> {
    if testimony.is_choice(choice) {
      any why in all { why.stands(choice) }
    }
  } by {
    choice_is_numbered(testimony, choice)
  }
}

spec fn Testimony.cites(self, why: Explanation<B>, found: Blame) -> Bool {
  why.facts.size == found.positions.size and every at, cited in why.facts {
    cited.position == found.positions[at] and cited.is_among(@group.facts)
  }
}
