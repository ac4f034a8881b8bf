import relations/network { Fact, UnknownThing, tighten }
import relations/spans { Basic }
import ./helpers/made_up { Sketch, Thing }
import ./helpers/model { span_rules }

fn blamed(facts: [Fact<Basic>]) -> List<Size> {
  :contradiction(why) = tighten(spans.scheme, facts) else panic("found no contradiction")
  why.facts.map(cited => cited.position)
}

test "a contradiction leaves out the facts that have no part in it" {
  expect blamed([
    Fact.new("crash", [:during], "dinner"),
    Fact.new("storm", [:contains], "dinner"),
    Fact.new("dinner", [:before], "walk"),
    Fact.new("call", [:after], "walk"),
    Fact.new("crash", [:during], "walk"),
  ]) == [0, 2, 4]
}

test "a vague fact isn't blamed along with a sharper one" {
  expect blamed([
    Fact.new("a", [:before, :meets], "b"),
    Fact.new("b", [:after], "a"),
    Fact.new("a", [:after], "b"),
  ]) == [1, 2]
}

test "a fact that's impossible by itself is blamed alone" {
  expect blamed([Fact.new("a", [:before], "b"), Fact.new("a", [], "b")]) == [1]
  expect blamed([Fact.new("a", [:before], "b"), Fact.new("a", [:before], "a")]) == [1]
}

test "a long circle needs all of its facts" {
  facts = List.filled_by(20, at => Fact.new("{at}", [Basic.before], "{(at + 1) % 20}"))
  expect blamed(facts).size == 20
}

test "a contradiction's facts are enough, and each is needed" (sketches: List<Sketch>) {
  facts = made_up.facts_from(sketches)
  if tighten(spans.scheme, facts) is :contradiction(why) {
    span_rules.check_explanation(facts, why, model.has_empty_pair)
  }
}

// Allen's own example of facts that no four spans satisfy, though any three of them can.
test "impossible facts may have no contradiction that tightening finds" {
  facts: List<Fact<Basic>> = [
    Fact.new("d", [:starts, :meets], "a"),
    Fact.new("d", [:overlaps], "b"),
    Fact.new("d", [:starts, :meets], "c"),
    Fact.new("b", [:during, :contains], "a"),
    Fact.new("b", [:during, :contains], "c"),
    Fact.new("a", [:finishes, :finished_by], "c"),
  ]

  expect tighten(spans.scheme, facts) is :no_contradiction_found(_)

  // Yet both ways of settling one of the facts are contradictions.
  settled = Fact.new("d", [each(Basic.starts, Basic.meets)], "a")
  expect tighten(spans.scheme, facts + [settled]) is :contradiction(_)
}

test "one relation that was ruled out is explained by the facts that it needs" {
  facts: List<Fact<Basic>> = [
    Fact.new("storm", [:contains], "dinner"),
    Fact.new("crash", [:during], "dinner"),
    Fact.new("dinner", [:before], "walk"),
  ]

  :no_contradiction_found(left) = tighten(spans.scheme, facts) else panic("found a contradiction")
  expect left.why_not("crash", :during, "walk")?.facts.map(cited => cited.position) == [1, 2]
  expect left.why_not("walk", :contains, "crash")?.facts.map(cited => cited.position) == [1, 2]
  expect left.why_not("crash", :before, "walk") is none
  expect left.why_not("walk", :before, "walk")?.eliminations.map(step => step.reason)
    == [:same_thing]
  expect left.why_not("crash", :before, "lunch") fails UnknownThing { name: "lunch" }
}

test "each relation is either left or explained" (
  sketches: [Sketch; 5],
  a: Thing,
  basic: Basic,
  b: Thing,
) {
  facts = made_up.facts_from(sketches)
  :no_contradiction_found(left) = tighten(spans.scheme, facts) else return
  (from, to) = (model.names[a], model.names[b])
  if not left.things().has(from) or not left.things().has(to) { return }

  answer = left.why_not(from, basic, to)
  expect (answer is none) == left.between(from, to).has(basic)
  why = answer else return
  if from == to {
    expect why.facts.is_empty()
  } else {
    span_rules.check_explanation(facts, why, known => not model.at(known, from, to).has(basic))
  }
}
