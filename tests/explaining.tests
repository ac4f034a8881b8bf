import relations/network { Fact, tighten }
import relations/spans { Basic }
import ./model { Sketch }

fn blamed(facts: [Fact<Basic>]) -> List<Size> {
  :contradiction(why) = tighten(spans.scheme, facts) else panic("found no contradiction")
  why.facts.map(cited => cited.position)
}

test "a contradiction leaves out the facts that have no part in it" {
  expect blamed([
    Fact.new("crash", [:during], "dinner"),
    Fact.new("storm", [:contains], "dinner"),
    Fact.new("dinner", [:before], "walk"),
    Fact.new("call", [:after], "walk"),
    Fact.new("crash", [:during], "walk"),
  ]) == [0, 2, 4]
}

test "a vague account isn't blamed along with a sharper one" {
  expect blamed([
    Fact.new("a", [:before, :meets], "b"),
    Fact.new("b", [:after], "a"),
    Fact.new("a", [:after], "b"),
  ]) == [1, 2]
}

test "a fact that's impossible by itself is blamed alone" {
  expect blamed([Fact.new("a", [:before], "b"), Fact.new("a", [], "b")]) == [1]
  expect blamed([Fact.new("a", [:before], "b"), Fact.new("a", [:before], "a")]) == [1]
}

test "a long circle needs all of its facts" {
  facts = List.filled_by(20, at => Fact.new("{at}", [Basic.before], "{(at + 1) % 20}"))
  expect blamed(facts).size == 20
}

test "a contradiction's facts are enough, and each is needed" (sketches: List<Sketch>) {
  facts = model.facts_from(sketches)
  if tighten(spans.scheme, facts) is :contradiction(why) {
    model.check_explanation(facts, why, model.has_empty_pair)
  }
}

// Allen's own example of facts that no four spans satisfy, though any three of them can.
test "impossible facts may have no contradiction that tightening finds" {
  facts: List<Fact<Basic>> = [
    Fact.new("d", [:starts, :meets], "a"),
    Fact.new("d", [:overlaps], "b"),
    Fact.new("d", [:starts, :meets], "c"),
    Fact.new("b", [:during, :contains], "a"),
    Fact.new("b", [:during, :contains], "c"),
    Fact.new("a", [:finishes, :finished_by], "c"),
  ]

  expect tighten(spans.scheme, facts) is :no_contradiction_found(_)

  // Yet both ways of settling one of the facts are contradictions.
  settled = Fact.new("d", [each(Basic.starts, Basic.meets)], "a")
  expect tighten(spans.scheme, facts + [settled]) is :contradiction(_)
}
