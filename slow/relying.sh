#!/bin/sh
# Releases a program whose own claims rest on the package's, so that it has to prove those again.
# Run it from the project's top.
set -eu

package=$PWD
program=$(mktemp -d)
trap 'rm -rf "$program"' EXIT
cd "$program"
stet new . tool empty > /dev/null
stet add "$package" me/relations > /dev/null

cat > src/main.stet << 'END'
import me/relations { Relation, Scheme }
import me/relations/network { Fact }
import me/relations/spans

fn blamed(facts: [Fact<spans.Basic>]) -> List<Size> {
  claim if succeeds {
    every position in result { position < facts.size }
  }

  :contradiction(why) = network.tighten(spans.scheme, facts) else return []
  why.facts.map(cited => cited.position)
}

type Age = younger | twin | older

fn by_age(a: Int, b: Int) -> Age {
  if a < b { :younger } else if a == b { :twin } else { :older }
}

fn is_misfit(scheme: Scheme<Age>, age: Int) -> Bool {
  claim if succeeds and result { scheme.identity() != :twin }

  ages: List<Int> = [age]
  scheme.find_counterexample(ages, by_age) is some(:identity(_))
}

fn is_explained(scheme: Scheme<Age>, facts: [Fact<Age>]) -> Bool {
  claim if succeeds { result }

  :no_contradiction_found(left) = network.tighten(scheme, facts) else return true
  left.between("a", "b").has(:older) or left.why_not("a", :older, "b") is not none
}

fn is_within_allowance(scheme: Scheme<Age>, facts: [Fact<Age>]) -> Bool {
  claim if succeeds { result }

  :some_choice_works(weighed) = network.weigh(scheme, facts, 2) else return true
  weighed.ways_out().all(way => way.set_aside.size <= 2)
    and (not weighed.between("a", "b").has(:older) or weighed.why_not("a", :older, "b").is_empty())
}

fn blamed_for_no_example(scheme: Scheme<Age>, facts: [Fact<Age>]) -> List<Size> {
  claim if succeeds {
    every position in result { position < facts.size }
  }

  :no_contradiction_found(left) = network.tighten(scheme, facts) else return []
  :no_example(all) = left.example() else return []
  all.map(cited => cited.position)
}

fn main() {
  ages = Scheme.derive(Age.all, [0, 1, 2], by_age)
  Console.print("{ages.reverse(Relation.of([:older]))} {is_misfit(ages, 7)}")
  Console.print("{is_explained(ages, [Fact("a", [:younger], "b")])}")
  Console.print("{is_within_allowance(ages, [Fact("a", [:younger], "b")])}")
  Console.print("{blamed_for_no_example(ages, [Fact("a", [:younger], "b")])}")
  Console.print("{blamed([Fact("a", [:before], "a")])}")
}
END
stet release
