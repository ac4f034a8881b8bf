// Weighs accounts that may be wrong, and says what follows whoever is.

part of network

// The most accounts that may be wrong.
pub type Allowance = choices.Allowance

// Facts that stand or are set aside together: all those from one source, or the one at this
// position, which has no source.
pub type Account = source(Text) | fact(Size)

// If no choice works, more accounts are wrong than were allowed, or a trusted one is. Every choice
// then leaves all the facts of one of these contradictions standing.
pub type Verdict<B: Key + Copy + Owned + Shown> =
  | no_choice_works(List<Explanation<B>>)
  | some_choice_works(Weighed<B>)

// Accounts that have been weighed. A choice that works may still leave impossible facts standing.
pub type Weighed<B: Key + Copy + Owned + Shown> {
  testimony: Testimony<B>,
  // left[a][b] has the relations from a to b that some working choice leaves.
  left: List<List<BitSet>>,
}
  claim is_square(@left, @testimony.group.things.size)

// A choice that works and has no account to spare, and what's left by the facts that stand.
pub data WayOut<B: Key + Copy + Owned + Shown> { set_aside: List<SetAside<B>>, left: Tightened<B> }

// An account, and a contradiction that comes from putting just that one back.
pub data SetAside<B: Key + Copy + Owned + Shown> { account: Account, contradiction: Explanation<B> }

// A reason that a relation can't hold, so long as the facts that it cites all stand.
pub type Objection<B: Key + Copy + Owned + Shown> =
  | rules_out(Explanation<B>)
  | contradiction(Explanation<B>)

// A source was trusted that isn't the source of any account.
pub data UnknownSource { name: Text }

UnknownSource is Shown {
  fn text(self) -> Text { "no account has the source \"{@name}\"" }
}

// The facts and whose they are, and an inquiry that has numbers in place of the names.
type Testimony<B: Key + Copy + Owned + Shown> {
  group: Group<B>,
  trusted: ProofOnly<List<Text>>,
  // The untrusted accounts, in the order of their first facts.
  accounts: Set<Account>,
  inquiry: Inquiry,
}
  claim identical(@inquiry.evidence.algebra, @group.scheme.algebra)
    and identical(@inquiry.evidence.facts, @group.numbered)
  claim @inquiry.evidence.thing_count == @group.things.size
  claim every thing in @group.things {
    any fact in @group.facts { thing == fact.from or thing == fact.to }
  }
  claim every account in @accounts { not (account is :source(name) and @trusted.has(name)) }
  claim every position, fact in @group.facts {
    @inquiry.evidence.backers[position].is_just(@accounts.position(fact.account(position)))
      and (@accounts.has(fact.account(position))
        or (not fact.source.is_empty() and @trusted.has(fact.source)))
  }

// Tries setting aside up to `allowance` accounts, but never those from the `trusted` sources. The
// work grows with the number of choices that leave different facts standing, so witnesses who rule
// out the same relations of a pair only count as one group.
pub fn weigh<B: Key + Copy + Owned + Shown>(
  scheme: Scheme<B>,
  facts: [Fact<B>],
  allowance: Allowance,
  trusted: [Text] = [],
) -> Verdict<B> fails UnknownBasic | UnknownSource {
  claim succeeds
    == ((every fact in facts { scheme.knows(fact.relation) }) and are_sources(trusted, facts))
  claim if succeeds and result is :some_choice_works(weighed) {
    weighed.testimony.is_of(scheme, facts, allowance, trusted)
  }

  // If the trusted facts are true and few enough accounts are wrong, the truth is never lost.
  claim if succeeds {
    every real: Arrangement<B> {
      every wrong: List<Account> {
        if is_choice(wrong, allowance, trusted) and real.is_true_but_for(scheme, facts, wrong) {
          result is :some_choice_works(weighed) and weighed.keeps(real)
        }
      }
    }
  }

  claim if succeeds and result is :no_choice_works(all) {
    (every why in all { why.is_contradiction(scheme, facts) }) and every choice: List<Account> {
      if is_choice(choice, allowance, trusted) {
        any why in all { why.stands(choice) }
      }
    }
  }

  testimony = Testimony.new(scheme, facts, allowance, trusted)
  if testimony.inquiry.refusal() is some(blames) {
    proof too_many_are_wrong(testimony, blames)
    return :no_choice_works(testimony.contradictions(blames))
  }

  weighed = Weighed { left: testimony.inquiry.left_by_any_choice(), testimony }
  proof truth_is_kept(weighed)
  :some_choice_works(weighed)
}

// Returns the things in the order that the facts first mention them, whoever is wrong.
pub fn Weighed.things(self) -> List<Text> { @testimony.group.things.keys() }

// Returns each choice that works and has no account to spare. Those with the fewest accounts are
// first. If nothing clashes, the only one sets nobody aside.
pub fn Weighed.ways_out(self) -> List<WayOut<B>> {
  claim every way in result {
    @is_choice(way.accounts())
      and @works(way.accounts(), way.left)
      and every one in way.set_aside { way.needs(one) }
  }

  // None is missing, since a choice that works and isn't listed has an account to spare.
  claim @has_every_way_in(result)

  findings = @testimony.inquiry.ways_out()
  ways = findings.ways.map(way => @way_out(way, findings.blames))
  proof no_way_out_is_missing(self, findings.ways, ways)
  ways
}

// Returns the relations from one thing to another that some working choice leaves. That's more than
// the ways out leave, since an account can be wrong without clashing with any other.
pub fn Weighed.between(self, from: Str, to: Str) -> Relation<B> fails UnknownThing {
  spec things = @testimony.group.things

  claim succeeds == (things.has(from) and things.has(to))
  claim if succeeds and things.position(from) is some(a) and things.position(to) is some(b) {
    @testimony.group.scheme.is_named(@left[a][b], result)
  }

  claim if succeeds {
    every real: Arrangement<B> {
      if @keeps(real) {
        real.relations.get((from, to)) is some(basic) and result.has(basic)
      }
    }
  }

  group = @testimony.group
  (a, b) = (group.number(from), group.number(to))
  prove every real: Arrangement<B> {
    if @keeps(real) {
      @left[a][b].has(group.world(real).at(a, b))
        and group.world(real).at(a, b) < group.scheme.basics.size
        and real.relations.get((from, to)) == group.scheme.basics.key_at(group.world(real).at(a, b))
    }
  }

  group.scheme.named(@left[a][b])
}

// Explains why a relation is gone, whoever is wrong. Every choice leaves all the facts of one of
// the objections standing, and there's none to spare. A relation that's left has none.
pub fn Weighed.why_not(self, from: Str, basic: B, to: Str) -> List<Objection<B>>
    fails UnknownThing | UnknownBasic {
  claim succeeds == @testimony.group.has_names(from, basic, to)
  claim if succeeds and @between(from, to).has(basic) { result.is_empty() }
  claim if succeeds and not @between(from, to).has(basic) {
    every choice: List<Account> {
      if @is_choice(choice) {
        any objection in result { objection.why().stands(choice) }
      }
    }
  }

  claim if succeeds {
    every objection in result {
      objection.is_valid(@testimony.group.scheme, @testimony.group.facts, from, basic, to)
    }
  }

  group = @testimony.group
  (a, b, number) = (group.number(from), group.number(to), group.scheme.number(basic))
  if @left[a][b].has(number) { return [] }

  blames = @testimony.inquiry.blames_for_every_choice(:ruled_out(a, number, b))
    else panic("no choice leaves a relation that's gone")
  prove @testimony.inquiry.evidence.all_show(blames, :ruled_out(a, number, b))
  objections = blames.map(found => @testimony.objection(found))
  proof cover_is_named(@testimony, blames, objections.map(objection => objection.why()))
  objections
}

// Returns the first working choice that leaves a relation. That's an empty list if nobody has to be
// wrong, and none if the relation is gone whoever is.
pub fn Weighed.who_would_be_wrong(self, from: Str, basic: B, to: Str) -> List<Account>?
    fails UnknownThing | UnknownBasic {
  claim succeeds == @testimony.group.has_names(from, basic, to)
  claim if succeeds { (result is not none) == @between(from, to).has(basic) }
  claim if succeeds and result is some(choice) { @is_choice(choice) }

  group = @testimony.group
  (a, b, number) = (group.number(from), group.number(to), group.scheme.number(basic))
  if not @left[a][b].has(number) { return none }

  way = @testimony.inquiry.first_way_around(:ruled_out(a, number, b))
    else panic("some choice leaves a relation that's left")
  way.map(account => @testimony.accounts.key_at(account))
}

fn Weighed.way_out(self, way: Choice, blames: [Blame]) -> WayOut<B> {
  proved require @testimony.inquiry.evidence.all_show(blames, :contradiction),
    @testimony.inquiry.evidence.is_needed(way, blames)
  proved require @testimony.inquiry.evidence.can_work(way)

  claim @testimony.names(result, way)
  claim @is_choice(result.accounts()) and @works(result.accounts(), result.left)
  claim every one in result.set_aside { result.needs(one) }

  set_aside = way.map(account => @testimony.set_aside(way, account, blames))
  spec accounts = set_aside.map(one => one.account)
  prove @testimony.numbered(accounts) == way
  prove @is_choice(accounts)
  proof choice_is_numbered(@testimony, accounts)
  WayOut {
    set_aside,
    left: Tightened {
      group: @testimony.group,
      standing: proof_only(@testimony.inquiry.evidence.standing(way)),
      grid: @testimony.inquiry.evidence.tighten_without(way),
    },
  }
}

fn Testimony.new(
  scheme: Scheme<B>,
  facts: [Fact<B>],
  allowance: Allowance,
  trusted: [Text],
) -> Testimony<B> fails UnknownBasic | UnknownSource {
  claim succeeds
    == ((every fact in facts { scheme.knows(fact.relation) }) and are_sources(trusted, facts))
  claim if succeeds { result.is_of(scheme, facts, allowance, trusted) }

  group = Group.new(scheme, facts)

  // A misspelled source would leave the account that was meant untrusted, so this fails instead.
  for name in trusted {
    if name.is_empty() or not facts.any(fact => fact.source == name) { fail UnknownSource { name } }
  }

  all = List.filled_by(facts.size, position => facts[position].account(position))
  accounts = Set.of(all.filter(account => not (account is :source(name) and trusted.has(name))))
  backers = all.map(account => Backers.of(accounts.position(account)))
  given = Evidence(scheme.algebra, group.things.size, group.numbered, backers, allowance)
  Testimony { group, trusted: proof_only(trusted), accounts, inquiry: Inquiry(given) }
}

fn Fact.account(self, position: Size) -> Account {
  if @source.is_empty() { :fact(position) } else { :source(@source) }
}

fn Testimony.contradictions(self, blames: [Blame]) -> List<Explanation<B>> {
  proved require @inquiry.evidence.all_show(blames, :contradiction),
    @inquiry.evidence.is_covered_by(blames)

  claim every why in result { why.is_contradiction(@group.scheme, @group.facts) }
  claim every choice: List<Account> {
    if @is_choice(choice) {
      any why in result { why.stands(choice) }
    }
  }

  all = blames.map(found => @group.explanation(found))
  proof cover_is_named(self, blames, all)
  all
}

fn Testimony.set_aside(self, way: [Size], account: Size, blames: [Blame]) -> SetAside<B> {
  proved require @inquiry.evidence.all_show(blames, :contradiction)

  // The search never accepts a needless account, so there's a contradiction to find.
  proved require @inquiry.evidence.is_blocked(way.filter(other => other != account), blames)

  claim @accounts.position(result.account) == account
  claim result.contradiction.is_contradiction(@group.scheme, @group.facts)
  claim every cited in result.contradiction.facts {
    every other: Account {
      if other.has(cited.position, cited.fact)
          and @accounts.position(other) is some(number)
          and way.has(number) {
        other == result.account
      }
    }
  }

  others = way.filter(other => other != account)
  found = blames.first_where(found => @inquiry.evidence.leaves_standing(others, found))
    else panic("a way out has no account to spare")

  SetAside { account: @accounts.key_at(account), contradiction: @group.explanation(found) }
}

fn Testimony.objection(self, found: Blame) -> Objection<B> {
  spec things = @group.things
  spec basics = @group.scheme.basics

  proved require found.is_sound(@group.scheme.algebra, things.size, @group.numbered)

  claim @cites(result.why(), found)
  claim every from: Text {
    every basic: B {
      every to: Text {
        if things.position(from) is some(a)
            and things.position(to) is some(b)
            and basics.position(basic) is some(number)
            and (found.conclusion == :ruled_out(a, number, b)
              or found.conclusion is :contradiction) {
          result.is_valid(@group.scheme, @group.facts, from, basic, to)
        }
      }
    }
  }

  why = @group.explanation(found)
  if found.conclusion is :contradiction { :contradiction(why) } else { :rules_out(why) }
}
