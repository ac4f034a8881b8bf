import relations { Counterexample, UnknownBasic }
import relations/network { Fact, UnknownThing, tighten }
import relations/points

test "a contradiction reads as its facts, and then its steps" {
  outcome = tighten(points.scheme, [
    Fact.new("shot", [:before], "scream", "Ann"),
    Fact.new("scream", [:before, :equal], "slam"),
    Fact.new("slam", [:before], "shot", "Bo"),
  ])

  expect "{outcome}" == """
    contradiction
    fact: shot [before] scream (Ann)
    fact: scream [before or equal] slam
    fact: slam [before] shot (Bo)
    step: shot [before] scream with scream [before or equal] slam rules out shot [after] slam
    """
}

test "finding no contradiction reads as only that" {
  outcome = tighten(points.scheme, [Fact.new("shot", [:before], "scream")])
  expect "{outcome}" == "no contradiction found"

  :no_contradiction_found(left) = outcome else panic("found a contradiction")
  expect left.why_not("shot", :after, "shot").map(why => "{why}")
    == "step: being the same thing rules out shot [before or after] shot"
}

test "an elimination reads as its reason, and then what it rules out" {
  outcome = tighten(points.scheme, [Fact.new("shot", [:before], "scream", "Ann")])
  :no_contradiction_found(left) = outcome else panic("found a contradiction")
  expect left.eliminations().map(step => "{step}")
    == ["shot [before] scream (Ann) rules out shot [equal or after] scream"]
}

test "a failure or a counterexample says which name or samples are at fault" {
  expect "{UnknownBasic { name: "yunger" }}" == "the scheme has no relation called yunger"
  expect "{UnknownThing { name: "lunch" }}" == "no fact mentions lunch"
  expect "{Counterexample.identity(2)}" == "the relation of sample 2 to itself isn't the identity"
  expect "{Counterexample.reverse(0, 1)}"
    == "the relation of sample 1 to 0 isn't the reverse of 0 to 1"
  expect "{Counterexample.chain(0, 1, 2)}"
    == "chaining through sample 1 rules out the relation of 0 to 2"
}
