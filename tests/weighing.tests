import relations { UnknownBasic }
import relations/network {
  Account, Fact, Objection, UnknownSource, UnknownThing, Verdict, tighten, weigh,
}
import relations/points
import relations/regions
import relations/spans
import ./helpers/answers { positions, set_aside, worked }
import ./helpers/scenes { evening, same_or_other }

const in_agreement: List<Fact<points.Basic>> = [
  Fact("a", [:before], "b", "Ann"),
  Fact("a", [:before], "c", "Bob"),
  Fact("c", [:before], "b", "Bob"),
  Fact("b", [:before], "d", "Ann"),
]

const two_against_one: List<Fact<points.Basic>> = [
  Fact("a", [:after], "b", "Cy"),
  Fact("a", [:before], "b", "Ann"),
  Fact("a", [:after], "b", "Bob"),
]

const two_clashes: List<Fact<points.Basic>> = [
  Fact("a", [:before], "b"),
  Fact("b", [:before], "a"),
  Fact("c", [:before], "d"),
  Fact("d", [:before], "c"),
]

const at_odds_with_herself: List<Fact<points.Basic>> = [
  Fact("a", [:before], "b", "Ann"),
  Fact("b", [:before], "a", "Ann"),
  Fact("x", [:before], "a", "Ann"),
  Fact("b", [:before], "c", "Bob"),
]

fn contradictions<B: Key + Copy + Owned + Shown>(verdict: Verdict<B>) -> List<List<Size>> {
  :no_choice_works(all) = verdict else panic("some choice works")
  all.map(why => positions(why))
}

// Returns each way out's accounts, with the facts of each account's contradiction.
fn ways<B: Key + Copy + Owned + Shown>(verdict: Verdict<B>) -> List<List<(Account, List<Size>)>> {
  worked(verdict)
    .ways_out()
    .map(way => way.set_aside.map(one => (one.account, positions(one.contradiction))))
}

fn kinds<B: Key + Copy + Owned + Shown>(objections: [Objection<B>]) -> List<Text> {
  objections.map(objection => match objection {
    :rules_out(why) => "rules out {positions(why)}"
    :contradiction(why) => "contradiction {positions(why)}"
  })
}

test "each witness in a contradiction is a way out, however many may be wrong" {
  verdict = weigh(spans.scheme, evening, each(1, 2, 9, Int.max_value()))
  expect ways(verdict) == [
    [(:source("cook"), [0, 2, 3])],
    [(:source("butler"), [0, 2, 3])],
    [(:source("colonel"), [0, 2, 3])],
  ]

  expect worked(verdict).ways_out().map(way => "{way.left.between("crash", "walk")}")
    == ["during", "during", "before"]
}

test "no choice works if more are wrong than were allowed" {
  expect contradictions(weigh(spans.scheme, evening, 0)) == [[0, 2, 3]]
  expect contradictions(weigh(points.scheme, two_clashes, 0)) == [[0, 1]]
  expect contradictions(weigh(points.scheme, two_clashes, 1)) == [[0, 1], [2, 3]]
}

test "a trusted account is never set aside" {
  expect ways(weigh(spans.scheme, evening, 1, each(["butler"], ["butler", "butler"])))
    == [[(:source("cook"), [0, 2, 3])], [(:source("colonel"), [0, 2, 3])]]
  expect contradictions(weigh(points.scheme, at_odds_with_herself, 5, ["Ann"])) == [[0, 1]]
}

test "if trusted facts clash, that's the only contradiction that's given" {
  expect contradictions(weigh(points.scheme, two_clashes + two_against_one, 0, ["Ann", "Bob"]))
    == [[5, 6]]
}

test "only the source of some fact can be trusted" {
  expect weigh(spans.scheme, evening, 1, ["cook", "Butler"]) fails UnknownSource { name: "Butler" }
  expect weigh(points.scheme, two_clashes, 1, [""]) fails UnknownSource { name: "" }
}

test "an unknown relation is refused, even in an account that would be set aside" {
  scheme = same_or_other()
  facts: List<Fact<Text>> = [Fact("a", [], "b", "Ann"), Fact("a", ["ohter"], "b", "Ann")]
  expect weigh(scheme, facts, 1) fails UnknownBasic { name: "ohter" }

  weighed = worked(weigh(scheme, facts[..1], 1))
  expect weighed.why_not("a", "smae", "b") fails UnknownBasic { name: "smae" }
  expect weighed.who_would_be_wrong("a", "smae", "b") fails UnknownBasic { name: "smae" }
}

test "if nothing clashes, the only way out sets nobody aside" {
  expect ways(weigh(points.scheme, in_agreement, 1)) == [[]]
  expect ways(weigh(points.scheme, [], 1)) == [[]]
  expect worked(weigh(points.scheme, [], 1)).things().is_empty()
}

test "ways out with fewer accounts come first" {
  expect ways(weigh(points.scheme, two_against_one, 1)) == [[(:source("Ann"), [0, 1])]]
  expect ways(weigh(points.scheme, two_against_one, 2))
    == [[(:source("Ann"), [0, 1])], [(:source("Cy"), [0, 1]), (:source("Bob"), [1, 2])]]
}

test "a fact with no source is an account by itself" {
  expect ways(weigh(points.scheme, two_clashes, 2)) == [
    [(:fact(0), [0, 1]), (:fact(2), [2, 3])],
    [(:fact(0), [0, 1]), (:fact(3), [2, 3])],
    [(:fact(1), [0, 1]), (:fact(2), [2, 3])],
    [(:fact(1), [0, 1]), (:fact(3), [2, 3])],
  ]
}

test "an account is set aside whole, but its things and the others' positions stay" {
  verdict = weigh(points.scheme, at_odds_with_herself, 1)
  expect ways(verdict) == [[(:source("Ann"), [0, 1])]]

  left = worked(verdict).ways_out()[0].left
  expect left.things() == ["a", "b", "x", "c"]
  expect left.between("x", "a") == points.scheme.anything()
  expect "{left.between("b", "c")}" == "before"
  expect left.why_not("b", :after, "c").map(why => positions(why)) == [3]
  expect left.eliminations().map(step => "{step}")
    == ["b [before] c (Bob) rules out b [equal or after] c"]
  expect left.between("x", "y") fails UnknownThing { name: "y" }
}

test "what's left for a pair is what any working choice leaves" {
  weighed = worked(weigh(spans.scheme, evening, 1))
  expect "{weighed.between("crash", "walk")}" == "before or during"
  expect "{weighed.between("storm", "dinner")}" == "overlaps or contains"
  expect "{weighed.between("walk", "walk")}" == "equal"
  expect "{worked(weigh(points.scheme, two_against_one, 1)).between("a", "b")}" == "after"
  expect "{worked(weigh(points.scheme, two_against_one, 2)).between("a", "b")}" == "before or after"
}

test "a witness can be wrong without clashing with anyone" {
  doubted = worked(weigh(spans.scheme, evening, each(2, 9, Int.max_value())))
  expect doubted.between("storm", "dinner") == spans.scheme.anything()

  agreed = worked(weigh(points.scheme, in_agreement, 1))
  expect "{agreed.between("a", "b")}" == "before"
  expect agreed.between("b", "d") == points.scheme.anything()
}

test "what a trusted witness says holds whoever is wrong" {
  weighed = worked(weigh(spans.scheme, evening, each(1, 9), ["butler"]))
  expect "{weighed.between("dinner", "walk")}" == "before or meets"
  expect weighed.between("dinner", "lunch") fails UnknownThing { name: "lunch" }
}

test "a relation that's gone has an explanation for whoever is wrong" {
  weighed = worked(weigh(points.scheme, in_agreement, 1))
  expect kinds(weighed.why_not("a", :after, "b")) == ["rules out [0]", "rules out [1, 2]"]
  expect kinds(weighed.why_not("a", :after, "a")) == ["rules out []"]
  expect weighed.why_not("a", :before, "b") == [] and weighed.why_not("b", :after, "d") == []
  expect weighed.why_not("lunch", :after, "b") fails UnknownThing { name: "lunch" }
}

test "a relation may be gone because the choices that would leave it don't work" {
  weighed = worked(weigh(points.scheme, two_clashes[..2] + [Fact("c", [:before], "d")], 1))
  expect kinds(weighed.why_not("c", :after, "d")) == ["contradiction [0, 1]", "rules out [2]"]
}

test "a contradiction isn't the explanation if a part of it rules the relation out" {
  weighed = worked(weigh(points.scheme, two_against_one, 1))
  expect kinds(weighed.why_not("a", :before, "b")) == ["rules out [0]", "rules out [2]"]
}

test "who would have to be wrong is the first working choice that leaves the relation" {
  one = worked(weigh(spans.scheme, evening, 1))
  expect one.who_would_be_wrong("crash", :before, "walk") == [:source("colonel")]
  expect one.who_would_be_wrong("crash", :during, "walk") == [:source("cook")]
  expect one.who_would_be_wrong("storm", :after, "dinner") is none
  expect one.who_would_be_wrong("storm", :after, "lunch") fails UnknownThing { name: "lunch" }

  more = worked(weigh(spans.scheme, evening, each(2, 9)))
  expect more.who_would_be_wrong("storm", :after, "dinner") == [:source("cook"), :source("maid")]
}

test "that nobody has to be wrong differs from there being no such choice" {
  weighed = worked(weigh(points.scheme, in_agreement, 1))
  expect weighed.who_would_be_wrong("b", :after, "d") == [:source("Ann")]
  expect weighed.who_would_be_wrong("b", :before, "d") is some([])
  expect weighed.who_would_be_wrong("a", :after, "b") is none
}

test "if a trusted witness says the same as another, her fact is cited as she said it" {
  facts: List<Fact<points.Basic>> = [
    Fact("a", [:before], "b", "Bob"),
    Fact("b", [:after], "a", "Ann"),
    Fact("a", [:after], "b", "Cy"),
  ]

  weighed = worked(weigh(points.scheme, facts, 9, ["Ann"]))
  expect set_aside(weighed) == [["Cy"]]
  expect "{weighed.between("a", "b")}" == "before"
  expect weighed.who_would_be_wrong("a", :before, "b") == [:source("Cy")]

  [:rules_out(why)] = weighed.why_not("a", :after, "b") else panic("one fact rules it out")
  expect why.facts.map(cited => (cited.position, "{cited}")) == [(1, "b [after] a (Ann)")]
}

test "witnesses who partly agree are set aside in pairs that overlap" {
  facts: List<Fact<points.Basic>> = [
    Fact("a", [:before, :equal], "b", "Ann"),
    Fact("b", [:after], "a", "Bob"),
    Fact("a", [:after], "b", "Cy"),
    Fact("a", [:equal, :after], "b", "Di"),
  ]

  weighed = worked(weigh(points.scheme, facts, 2))
  expect set_aside(weighed) == [["Ann", "Bob"], ["Bob", "Cy"], ["Cy", "Di"]]
  expect weighed.between("a", "b") == points.scheme.anything()
  expect weighed.who_would_be_wrong("a", :before, "b") == [:source("Cy"), :source("Di")]
  expect weighed.who_would_be_wrong("a", :equal, "b") == [:source("Bob"), :source("Cy")]
  expect weighed.who_would_be_wrong("a", :after, "b") == [:source("Ann"), :source("Bob")]
  expect contradictions(weigh(points.scheme, facts, 1)) == [[0, 2], [1, 3]]
}

test "witnesses who rule out the same relation, each way round, are cited one by one" {
  facts: List<Fact<regions.Basic>> = [
    Fact("safe", [:inside], "study", "Ann"),
    Fact("study", [:touches], "hall", "Bob"),
    Fact("safe", [:overlaps], "hall", "Cy"),
    Fact("hall", [:overlaps, :contains], "safe", "Di"),
  ]

  weighed = worked(weigh(regions.scheme, facts, 1))
  expect set_aside(weighed) == [["Ann"], ["Bob"]]
  expect "{weighed.between("safe", "hall")}" == "overlaps"
  expect weighed.who_would_be_wrong("safe", :overlaps, "hall") == [:source("Ann")]
  expect kinds(weighed.why_not("safe", :apart, "hall")) == ["rules out [2]", "rules out [3]"]
}

test "nobody may have to be wrong for a relation that's impossible" {
  facts: List<Fact<points.Basic>> = [
    Fact("a", [:before, :equal], "b"),
    Fact("a", [:before, :equal], "c"),
    Fact("b", [:before, :equal], "d"),
    Fact("c", [:before, :equal], "d"),
    Fact("b", [:before, :after], "c"),
  ]

  weighed = worked(weigh(points.scheme, facts, 0))
  expect "{weighed.between("a", "d")}" == "before or equal"
  expect weighed.who_would_be_wrong("a", :equal, "d") is some([])

  outcome = tighten(points.scheme, facts + [Fact("a", [:equal], "d")])
  :contradiction(why) = outcome else panic("found no contradiction")
  expect positions(why) == [0, 1, 2, 3, 4, 5]
}
