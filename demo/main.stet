// A program that uses the package. It chains some relations, and then tightens what some witnesses
// say about one evening.

import relations { Relation }
import relations/compass
import relations/network { Fact }
import relations/regions
import relations/spans

fn tighten_and_report(facts: [Fact<spans.Basic>]) {
  match network.tighten(spans.scheme, facts) {
    :contradiction(why) => {
      Console.print("These facts can't all be true:")
      for cited in why.facts { Console.print("  {cited.fact}") }
    }
    :no_contradiction_found(left) => {
      Console.print("No contradiction was found. Crash to walk: {left.between("crash", "walk")}")
      if left.why_not("crash", :during, "walk") is some(why) {
        Console.print("The crash wasn't during the walk, because:")
        for cited in why.facts { Console.print("  {cited.fact}") }
      }
    }
  }
}

fn main() {
  // The safe is inside the study, which touches the hall.
  safe_to_hall = regions.scheme.chain(Relation.of([:inside]), Relation.of([:touches]))
  Console.print("Safe to hall: {safe_to_hall}")

  // The shed is north-east of the pond, which is north-west of the house.
  shed_to_house = compass.scheme.chain(Relation.of([:north_east]), Relation.of([:north_west]))
  Console.print("House to shed: {compass.scheme.reverse(shed_to_house)}")

  var facts: List<Fact<spans.Basic>> = [
    Fact("crash", [:during], "dinner", "the cook"),
    Fact("storm", [:overlaps, :contains], "dinner", "the maid"),
    Fact("dinner", [:before, :meets], "walk", "the butler"),
  ]

  tighten_and_report(facts)
  facts.push(Fact("crash", [:during, :finishes], "walk", "the colonel"))
  tighten_and_report(facts)
}
