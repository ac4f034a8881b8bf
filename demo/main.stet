// A program that uses the package. It weighs some witnesses' accounts of one evening.

import relations { Relation }
import relations/compass
import relations/network { Fact }
import relations/regions
import relations/spans

fn weigh(accounts: [Fact<spans.Basic>]) {
  match network.tighten(spans.scheme, accounts) {
    :contradiction(why) => {
      Console.print("These accounts can't all be true:")
      for cited in why.facts { Console.print("  {cited.fact}") }
    }
    :no_contradiction_found(left) => {
      Console.print("No contradiction was found. Crash to walk: {left.between("crash", "walk")}")
      if left.why_not("crash", :during, "walk") is some(why) {
        Console.print("The crash wasn't during the walk, because:")
        for cited in why.facts { Console.print("  {cited.fact}") }
      }
    }
  }
}

fn main() {
  // The safe is inside the study, which touches the hall.
  safe_to_hall = regions.scheme.chain(Relation.of([:inside]), Relation.of([:touches]))
  Console.print("Safe to hall: {safe_to_hall}")

  // The shed is north-east of the pond, which is north-west of the house.
  shed_to_house = compass.scheme.chain(Relation.of([:north_east]), Relation.of([:north_west]))
  Console.print("House to shed: {compass.scheme.reverse(shed_to_house)}")

  var accounts: List<Fact<spans.Basic>> = [
    Fact("crash", [:during], "dinner", "the cook"),
    Fact("storm", [:overlaps, :contains], "dinner", "the maid"),
    Fact("dinner", [:before, :meets], "walk", "the butler"),
  ]

  weigh(accounts)
  accounts.push(Fact("crash", [:during, :finishes], "walk", "the colonel"))
  weigh(accounts)
}
