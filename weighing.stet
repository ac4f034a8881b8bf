// Weighs accounts that may be wrong, and says what follows whoever is.

part of network

// The most accounts that may be wrong.
pub type Allowance = choices.Allowance

// Facts that stand or are set aside together: all those from one source, or the one at this
// position, which has no source.
pub type Account = source(Text) | fact(Size)

// If no choice works, more accounts are wrong than were allowed, or a trusted one is. Every choice
// then leaves all the facts of one of these contradictions standing.
pub type Verdict<B: Key + Copy + Owned + Shown> =
  | no_choice_works(List<Explanation<B>>)
  | some_choice_works(Weighed<B>)

// Accounts that have been weighed. A choice that works may still leave impossible facts standing.
pub type Weighed<B: Key + Copy + Owned + Shown> {
  group: Group<B>,
  // The untrusted accounts, in the order of their first facts. The inquiry knows them by number.
  accounts: Set<Account>,
  inquiry: Inquiry,
  // left[a][b] has the relations from a to b that some working choice leaves.
  left: List<List<BitSet>>,
}

// A choice that works and has no account to spare, and what's left by the facts that stand.
pub data WayOut<B: Key + Copy + Owned + Shown> { set_aside: List<SetAside<B>>, left: Tightened<B> }

// An account, and a contradiction that comes from putting just that one back.
pub data SetAside<B: Key + Copy + Owned + Shown> { account: Account, contradiction: Explanation<B> }

// A reason that a relation can't hold, so long as the facts that it cites all stand.
pub type Objection<B: Key + Copy + Owned + Shown> =
  | rules_out(Explanation<B>)
  | contradiction(Explanation<B>)

// A source was trusted that isn't the source of any account.
pub data UnknownSource { name: Text }

UnknownSource is Shown {
  fn text(self) -> Text { "no account has the source \"{@name}\"" }
}

// Tries setting aside up to `allowance` accounts, but never those from the `trusted` sources.
pub fn weigh<B: Key + Copy + Owned + Shown>(
  scheme: Scheme<B>,
  facts: [Fact<B>],
  allowance: Allowance,
  trusted: [Text] = [],
) -> Verdict<B> fails UnknownBasic | UnknownSource {
  group = Group.new(scheme, facts)
  owners = List.filled_by(facts.size, position => account_of(facts, position))
  accounts = untrusted(owners, trusted)
  inquiry = Inquiry(
    scheme.algebra,
    group.things.size,
    group.numbered,
    owners.map(account => accounts.position(account)),
    accounts.size,
    allowance,
  )

  findings = inquiry.ways_around(:contradiction, :first)
  if findings.ways.is_empty() {
    blames = inquiry.without_spares(findings.blames)
    return :no_choice_works(blames.map(found => group.explanation(found)))
  }

  :some_choice_works(Weighed { group, accounts, inquiry, left: inquiry.left_by_any_choice() })
}

// Returns the things in the order that the facts first mention them, whoever is wrong.
pub fn Weighed.things(self) -> List<Text> { @group.things.keys() }

// Returns each choice that works and has no account to spare. Those with the fewest accounts are
// first. If nothing clashes, the only one sets nobody aside.
pub fn Weighed.ways_out(self) -> List<WayOut<B>> {
  findings = @inquiry.ways_around(:contradiction, :all)
  findings.ways.map(way => @way_out(way, findings.blames))
}

// Returns the relations from one thing to another that some working choice leaves. That's more than
// the ways out leave, since an account can be wrong without clashing with any other.
pub fn Weighed.between(self, from: Str, to: Str) -> Relation<B> fails UnknownThing {
  (a, b) = (@group.number(from), @group.number(to))
  @group.scheme.named(@left[a][b])
}

// Explains why a relation is gone, whoever is wrong. Every choice leaves all the facts of one of
// the objections standing, and there's none to spare. A relation that's left has none.
pub fn Weighed.why_not(self, from: Str, basic: B, to: Str) -> List<Objection<B>>
    fails UnknownThing | UnknownBasic {
  (a, b, number) = (@group.number(from), @group.number(to), @group.scheme.number(basic))
  if @left[a][b].has(number) { return [] }

  findings = @inquiry.ways_around(:ruled_out(a, number, b), :first)
  if not findings.ways.is_empty() { panic("no choice leaves a relation that's gone") }
  @inquiry.without_spares(findings.blames).map(found => @objection(found))
}

// Returns the first working choice that leaves a relation. That's an empty list if nobody has to be
// wrong, and none if the relation is gone whoever is.
pub fn Weighed.who_would_be_wrong(self, from: Str, basic: B, to: Str) -> List<Account>?
    fails UnknownThing | UnknownBasic {
  (a, b, number) = (@group.number(from), @group.number(to), @group.scheme.number(basic))
  if not @left[a][b].has(number) { return none }

  findings = @inquiry.ways_around(:ruled_out(a, number, b), :first)
  way = findings.ways.first() else panic("some choice leaves a relation that's left")
  way.map(account => @accounts.key_at(account))
}

fn Weighed.objection(self, found: Blame) -> Objection<B> {
  why = @group.explanation(found)
  if found.conclusion is :contradiction { :contradiction(why) } else { :rules_out(why) }
}

fn Weighed.way_out(self, way: [Size], blames: [Blame]) -> WayOut<B> {
  WayOut {
    set_aside: way.map(account => @set_aside(way, account, blames)),
    left: Tightened {
      group: @group,
      standing: proof_only(@inquiry.standing(way)),
      grid: @inquiry.tighten_without(way),
    },
  }
}

fn Weighed.set_aside(self, way: [Size], account: Size, blames: [Blame]) -> SetAside<B> {
  others = way.filter(other => other != account)
  found = blames.first_where(found => @inquiry.leaves_standing(others, found))
    else panic("a way out has no account to spare")

  SetAside { account: @accounts.key_at(account), contradiction: @group.explanation(found) }
}

fn account_of<B: Key + Copy + Owned + Shown>(facts: [Fact<B>], position: Size) -> Account {
  if facts[position].source.is_empty() { :fact(position) } else { :source(facts[position].source) }
}

// A misspelled source would leave the account that was meant untrusted, so this fails instead.
fn untrusted(owners: [Account], trusted: [Text]) -> Set<Account> fails UnknownSource {
  var accounts = Set.of(owners)
  for name in trusted {
    if not accounts.has(:source(name)) { fail UnknownSource { name } }
  }

  accounts.retain(account => not (account is :source(name) and trusted.has(name)))
  accounts
}
