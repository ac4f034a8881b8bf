#!/bin/sh
# Adds the package to new programs, as a user would, and releases and runs them.
set -eu

package=$PWD
program=$(mktemp -d)
trap 'rm -rf "$program"' EXIT
cd "$program"
stet new . tool empty > /dev/null
stet add "$package" me/relations > /dev/null

# A program that claims nothing should have nothing to prove. One `proved require` on a `pub`
# function makes it prove most of the package again, which may fail for its own types.
release() {
  stet release > release.txt 2>&1 || { cat release.txt; exit 1; }
  if grep '^Proved' release.txt; then
    echo "$1 had to prove the package's claims"
    exit 1
  fi

  out/main > printed.txt
}

# Prints one of README.md's blocks, given its language and its number among those.
block() {
  awk -v fence="\`\`\`$1" -v number="$2" \
    '/^```/ { inside = $0 == fence && ++count == number; next } inside' "$package/README.md"
}

for number in $(seq "$(grep -c '^```stet' "$package/README.md")"); do
  block stet "$number" > src/main.stet
  release "README.md's example $number"
  block text "$number" | diff - printed.txt
done

cat > src/main.stet << 'END'
import me/relations { Relation, Scheme, Table }
import me/relations/compass { Place }
import me/relations/network { Fact }
import me/relations/points
import me/relations/regions { Region, Tile }
import me/relations/spans { Span }

fn use_everything<B: Key + Copy + Owned + Shown, Thing>(
  basics: [B],
  samples: [Thing],
  relate: fn(Thing, Thing) -> B,
) {
  scheme = Scheme.from_table(Scheme.derive(basics, samples, relate).table())
  basic = relate(samples[0], samples[1])
  known = Relation.of([basic])
  others = scheme.complement(known).union(scheme.reverse(known)).intersect(scheme.anything())
  Console.print("{scheme.chain(known, others.without(known))} {known.implies(others)}")
  Console.print("{scheme.find_counterexample(samples, relate) is none}")

  match network.tighten(scheme, [Fact("a", [basic], "b"), Fact("b", [basic], "c")]) {
    :contradiction(why) => Console.print("{why}")
    :no_contradiction_found(left) => {
      Console.print("{left.things()} {left.between("a", "c")} {left.eliminations()}")
      if left.why_not("a", scheme.identity(), "b") is some(why) { Console.print("{why}") }
      :example(example) = left.example() else panic("three things have an example")
      Console.print("{example.things()} {example.between("a", "c")} {example}")
    }
  }

  facts = [Fact("a", [basic], "b", "Ann"), Fact("a", [scheme.identity()], "b")]
  verdict = network.weigh(scheme, facts, 1, ["Ann"])
  Console.print("{verdict}")
  :some_choice_works(weighed) = verdict else panic("the second fact can be set aside")
  Console.print("{weighed.things()} {weighed.between("a", "b")}")
  Console.print("{weighed.ways_out().map(way => way.left.between("a", "b"))}")
  Console.print("{weighed.ways_out().map(way => way.example())}")
  Console.print("{weighed.why_not("a", scheme.identity(), "b")}")
  Console.print("{weighed.who_would_be_wrong("a", basic, "b") else []}")
}

type Age = younger | twin | older

fn by_age(a: Int, b: Int) -> Age {
  if a - b < 0 { :younger } else if a == b { :twin } else { :older }
}

data Turn { quarters: Int }

Turn is Shown {
  fn text(self) -> Text { "{@quarters * 90} degrees" }
}

fn main() {
  numbers: List<Int> = [0, 1, 2, 3]
  use_everything(Age.all, numbers, by_age)
  use_everything(numbers, numbers, (a, b) => (b - a).floor_mod(4))
  use_everything(Age.all.map(age => "{age}"), numbers, (a, b) => "{by_age(a, b)}")
  use_everything(numbers.map(quarters => Turn { quarters }), numbers, (a, b) => Turn {
    quarters: (b - a).floor_mod(4),
  })

  places = numbers.flat_map(east => numbers.map(north => Place { east, north }))
  use_everything(compass.Basic.all, places, compass.relate)
  use_everything(
    points.Basic.all.flat_map(x => points.Basic.all.map(y => (x, y))),
    places,
    (a, b) => (points.relate(a.east, b.east), points.relate(a.north, b.north)),
  )
  Console.print("{network.tighten(regions.scheme, [Fact("a", [:inside], "b")])}")
  Console.print("{network.tighten(spans.scheme, [Fact("a", [:during], "b")])}")
  Console.print("{network.tighten(points.scheme, [Fact("a", [:before], "b")])}")
}
END
release "A program that makes every call, with each kind of name,"
