import relations { UnknownBasic }
import relations/compass
import relations/network { Fact, UnknownThing, tighten }
import relations/regions
import relations/spans { Basic }
import ./helpers/answers { tightened }
import ./helpers/comparing { checked_tighten }
import ./helpers/made_up { Sketch, Thing, Times }
import ./helpers/model { span_rules }
import ./helpers/scenes { same_or_other }

test "facts are chained, in both directions" {
  left = tightened(spans.scheme, [
    Fact.new("crash", [:during], "dinner"),
    Fact.new("walk", [:after, :met_by], "dinner"),
    Fact.new("walk", [:before], "call"),
  ])

  expect left.things() == ["crash", "dinner", "walk", "call"]
  expect "{left.between("crash", "call")}" == "before"
  expect "{left.between("call", "crash")}" == "after"
  expect "{left.between("dinner", "walk")}" == "before or meets"
  expect "{left.between("walk", "walk")}" == "equal"
  expect left.between("walk", "Dinner") fails UnknownThing { name: "Dinner" }
}

test "other schemes are tightened the same way" {
  plan = tightened(regions.scheme, [
    Fact.new("safe", [:inside], "study"),
    Fact.new("hall", [:touches], "study"),
  ])

  expect "{plan.between("safe", "hall")}" == "apart"

  map = tightened(compass.scheme, [
    Fact.new("mill", [:north], "inn"),
    Fact.new("well", [:west], "inn"),
  ])
  expect "{map.between("mill", "well")}" == "north_east"
}

test "no facts have no contradiction" {
  left = tightened(spans.scheme, [])
  expect left.things().is_empty() and left.eliminations().is_empty()
}

test "one fact can be a contradiction" {
  expect tighten(spans.scheme, [Fact.new("a", [], "b")]) is :contradiction(_)
  expect tighten(spans.scheme, [Fact.new("a", [:before], "a")]) is :contradiction(_)
  expect tighten(spans.scheme, [Fact.new("a", [:before, :equal], "a")])
    is :no_contradiction_found(_)
}

test "a fact with an unknown relation is refused, even after a contradiction" {
  expect tighten(same_or_other(), [
    Fact.new("a", [], "b"),
    Fact.new("a", ["ohter"], "b"),
  ]) fails UnknownBasic { name: "ohter" }
}

test "it rules out just what the plain version does, with a reason each time" (
  sketches: List<Sketch>,
) {
  _ = checked_tighten(spans.scheme, span_rules, made_up.facts_from(sketches))
}

test "true facts never rule out what happened" (
  times: Times,
  said: List<(Thing, List<Basic>, Thing)>,
) {
  real = made_up.real_spans(times)
  truth = Map.of_pairs(List.filled_by(5, at => (model.names[at], real[at])))
  left =
    tightened(spans.scheme, said.map(((a, doubts, b)) => made_up.true_fact(real, a, doubts, b)))
  for a, a_span in truth {
    for b, b_span in truth {
      if left.things().has(a) and left.things().has(b) {
        expect left.between(a, b).has(spans.relate(a_span, b_span))
      }
    }
  }
}
