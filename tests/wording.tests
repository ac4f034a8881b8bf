import relations { Counterexample, UnknownBasic }
import relations/network { Fact, UnknownSource, UnknownThing, tighten, weigh }
import relations/points

test "a contradiction reads as its facts, and then its steps" {
  outcome = tighten(points.scheme, [
    Fact.new("shot", [:before], "scream", "Ann"),
    Fact.new("scream", [:before, :equal], "slam"),
    Fact.new("slam", [:before], "shot", "Bo"),
  ])

  expect "{outcome}" == """
    contradiction
    fact: shot [before] scream (Ann)
    fact: scream [before or equal] slam
    fact: slam [before] shot (Bo)
    step: shot [before] scream with scream [before or equal] slam rules out shot [after] slam
    """
}

test "finding no contradiction reads as only that" {
  outcome = tighten(points.scheme, [Fact.new("shot", [:before], "scream")])
  expect "{outcome}" == "no contradiction found"

  :no_contradiction_found(left) = outcome else panic("found a contradiction")
  expect left.why_not("shot", :after, "shot").map(why => "{why}")
    == "step: being the same thing rules out shot [before or after] shot"
}

test "an elimination reads as its reason, and then what it rules out" {
  outcome = tighten(points.scheme, [Fact.new("shot", [:before], "scream", "Ann")])
  :no_contradiction_found(left) = outcome else panic("found a contradiction")
  expect left.eliminations().map(step => "{step}")
    == ["shot [before] scream (Ann) rules out shot [equal or after] scream"]
}

test "a failure or a counterexample says which name or samples are at fault" {
  expect "{UnknownBasic { name: "yunger" }}" == "the scheme has no relation called yunger"
  expect "{UnknownThing { name: "lunch" }}" == "no fact mentions lunch"
  expect "{UnknownSource { name: "Butler" }}" == `no account has the source "Butler"`
  expect "{UnknownSource { name: "" }}" == `no account has the source ""`
  expect "{Counterexample.identity(2)}" == "the relation of sample 2 to itself isn't the identity"
  expect "{Counterexample.reverse(0, 1)}"
    == "the relation of sample 1 to 0 isn't the reverse of 0 to 1"
  expect "{Counterexample.chain(0, 1, 2)}"
    == "chaining through sample 1 rules out the relation of 0 to 2"
}

const disputed: List<Fact<points.Basic>> = [
  Fact("shot", [:after], "scream", "Cy"),
  Fact("shot", [:before], "scream", "Ann"),
  Fact("shot", [:after], "scream"),
]

test "a verdict reads as each way out, and says no more than that no contradiction was found" {
  expect "{weigh(points.scheme, disputed, 2)}" == """
    way out 1: no contradiction found with Ann set aside
    putting back Ann gives a contradiction
      fact 0: shot [after] scream (Cy)
      fact 1: shot [before] scream (Ann)

    way out 2: no contradiction found with Cy and fact 2 set aside
    putting back Cy gives a contradiction
      fact 0: shot [after] scream (Cy)
      fact 1: shot [before] scream (Ann)
    putting back fact 2 gives a contradiction
      fact 1: shot [before] scream (Ann)
      fact 2: shot [after] scream
    """

  expect "{weigh(points.scheme, disputed[..1], 1)}"
    == "way out 1: no contradiction found with nobody set aside"
}

test "when no choice works, a verdict says what that means and gives its contradictions" {
  expect "{weigh(points.scheme, disputed, 1, ["Ann"])}" == """
    more accounts are wrong than were allowed, or a trusted one is
    contradiction
      fact 0: shot [after] scream (Cy)
      fact 1: shot [before] scream (Ann)
    contradiction
      fact 1: shot [before] scream (Ann)
      fact 2: shot [after] scream
    """
}

test "an objection says whether it rules the relation out or is a contradiction" {
  facts = disputed[..2] + [Fact("a", [:before], "b", "Bo"), Fact("b", [:before], "c", "Bo")]
  :some_choice_works(weighed) = weigh(points.scheme, facts, 1) else panic("no choice works")
  expect weighed.why_not("a", :after, "c").map(objection => "{objection}").join("\n") == """
    contradiction
      fact 0: shot [after] scream (Cy)
      fact 1: shot [before] scream (Ann)
    ruled out
      fact 2: a [before] b (Bo)
      fact 3: b [before] c (Bo)
      step: a [before] b with b [before] c rules out a [equal or after] c
    """
}

test "a source called nobody reads like the word, but is still an account that's set aside" {
  facts: List<Fact<points.Basic>> = [
    Fact("a", [:before], "b", "nobody"),
    Fact("a", [:before], "a", "nobody"),
  ]

  :some_choice_works(weighed) = weigh(points.scheme, facts, 1) else panic("no choice works")
  [way] = weighed.ways_out() else panic("there's one way out")
  expect way.set_aside.map(one => one.account) == [:source("nobody")]
  expect "{way}".lines()[..2]
    == ["no contradiction found with nobody set aside", "putting back nobody gives a contradiction"]
}
