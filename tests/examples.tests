import relations { Scheme, Table }
import relations/compass
import relations/network { Attempt, Example, Fact, UnknownThing, WayOut, weigh }
import relations/points
import relations/regions
import relations/spans
import ./helpers/answers { attempt, found, worked }
import ./helpers/puzzles { ring }
import ./helpers/scenes { evening }
import ./helpers/words { apart, together }

fn blamed<B: Key + Copy + Owned + Shown>(answer: Attempt<B>) -> List<Size> {
  :no_example(facts) = answer else panic("found an example")
  facts.map(cited => cited.position)
}

// Returns the relations from a to b, from b to c and from a to c.
fn triangle<B: Key + Copy + Owned + Shown>(example: Example<B>, a: Str, b: Str, c: Str) -> Text {
  "{example.between(a, b)}, {example.between(b, c)}, {example.between(a, c)}"
}

test "an example has one relation from any thing to any other" {
  example = found(attempt(spans.scheme, [
    Fact("crash", [:during], "dinner"),
    Fact("dinner", [:before, :meets], "walk"),
  ]))

  expect example.things() == ["crash", "dinner", "walk"]
  expect example.between("crash", "dinner") == :during
  expect example.between("crash", "walk") == :before
  expect example.between("dinner", "walk") is :before | :meets
  expect example.between("walk", "crash") == :after
  expect example.between("crash", "crash") == :equal
  expect example.between("lunch", "crash") fails UnknownThing { name: "lunch" }
  expect example.between("crash", "lunch") fails UnknownThing { name: "lunch" }
}

test "directions fit together, and asking again gives the same ones" {
  facts: List<Fact<compass.Basic>> = [
    Fact("well", [:north, :south], "gate"),
    Fact("gate", [:east, :west], "barn"),
  ]

  directions = triangle(found(attempt(compass.scheme, facts)), "well", "gate", "barn")
  expect directions is "north, east, north_east" | "north, west, north_west"
    | "south, east, south_east" | "south, west, south_west"
  expect triangle(found(attempt(compass.scheme, facts)), "well", "gate", "barn") == directions
}

test "a desk only touches the hall from the edge of the study" {
  example = found(attempt(regions.scheme, [
    Fact("desk", [:inside, :inside_at_edge], "study"),
    Fact("study", [:touches], "hall"),
  ]))

  expect triangle(example, "desk", "study", "hall") is "inside, touches, apart"
    | "inside_at_edge, touches, apart" | "inside_at_edge, touches, touches"
}

type Game = beats | ties | loses_to

fn game() -> Scheme<Game> {
  Scheme.from_table(Table<Game> {
    basics: Game.all,
    identity: :ties,
    reverses: [(:beats, :loses_to)],
    rows: [
      (:beats, :beats, [:loses_to]),
      (:beats, :loses_to, [:ties]),
      (:loses_to, :beats, [:ties]),
      (:loses_to, :loses_to, [:beats]),
    ],
  })
}

fn no_tie(a: Str, b: Str) -> Fact<Game> { Fact(a, [:beats, :loses_to], b) }

test "three throws that don't tie go round one way or the other" {
  example = found(attempt(game(), [no_tie("a", "b"), no_tie("b", "c"), no_tie("c", "a")]))
  expect example.between("a", "b") is :beats | :loses_to
  expect example.between("b", "c") == example.between("a", "b")
  expect example.between("c", "a") == example.between("a", "b")
}

test "four throws that don't tie have no example, though tightening finds no contradiction" {
  pairs = [("a", "b"), ("a", "c"), ("a", "d"), ("b", "c"), ("b", "d"), ("c", "d")]
  expect blamed(attempt(game(), pairs.map(((a, b)) => no_tie(a, b)))) == [0, 1, 2, 3, 4, 5]
}

test "a ring of four spans has no example, and a guess about other things isn't blamed for it" {
  expect blamed(attempt(spans.scheme, [Fact("x", apart, "y")].list() + ring("Ann")))
    == [1, 2, 3, 4, 5, 6]

  var broken = ring("Ann")
  _ = broken.remove(each(0..6))
  expect attempt(spans.scheme, broken) is :example(_)
}

test "an example reads as a line for each pair, in the order of first mention" {
  circle = attempt(points.scheme, [
    Fact("a", [:before, :equal], "b"),
    Fact("b", [:before, :equal], "c"),
    Fact("c", [:before, :equal], "a"),
  ])

  expect "{found(circle)}" == "a [equal] b\na [equal] c\nb [equal] c"

  line = attempt(points.scheme, [
    Fact("shot", [:after], "knock", "Ann"),
    Fact("slam", [:before], "knock"),
    Fact("shot", [:before], "call"),
  ])

  expect "{line}" == """
    shot [after] knock
    shot [after] slam
    shot [before] call
    knock [after] slam
    knock [before] call
    slam [before] call
    """
}

test "an example of no things, or of one, has no lines" {
  empty = found(attempt(points.scheme, []))
  expect empty.things().is_empty() and "{empty}" == ""

  alone = found(attempt(points.scheme, [Fact("a", [:equal], "a")]))
  expect alone.things() == ["a"] and "{alone}" == ""
  expect alone.between("a", "a") == :equal
}

test "having no example reads as that, and then its facts" {
  pairs = [("a", "b"), ("a", "c"), ("a", "d"), ("b", "c"), ("b", "d"), ("c", "d")]
  expect "{attempt(game(), pairs.map(((a, b)) => no_tie(a, b)))}" == """
    no example, since these facts can't all be true
      fact 0: a [beats or loses_to] b
      fact 1: a [beats or loses_to] c
      fact 2: a [beats or loses_to] d
      fact 3: b [beats or loses_to] c
      fact 4: b [beats or loses_to] d
      fact 5: c [beats or loses_to] d
    """
}

fn ways_out<B: Key + Copy + Owned + Shown>(scheme: Scheme<B>, facts: [Fact<B>]) -> List<WayOut<B>> {
  worked(weigh(scheme, facts, 1)).ways_out()
}

test "each way out has its own example" {
  ways = ways_out(spans.scheme, evening)
  examples = ways.map(way => found(way.example()))
  expect ways.map(way => "{way.set_aside[0].account}") == ["cook", "butler", "colonel"]
  expect examples.map(one => one.between("crash", "dinner")) == [:after, :during, :during]
  expect examples.map(one => one.between("crash", "walk")) == [:during, :during, :before]
}

test "a way out's example has the things that only the facts set aside mention" {
  ways = ways_out(points.scheme, [
    Fact("a", [:before], "b", "Ann"),
    Fact("b", [:before], "a", "Ann"),
    Fact("x", [:before], "a", "Ann"),
    Fact("b", [:before], "c", "Bob"),
  ])

  expect ways.size == 1
  example = found(ways[0].example())
  expect example.things() == ["a", "b", "x", "c"]
  expect example.between("b", "c") == :before

  // If the lines fit one order, a thing's place in it is how many are before it.
  places = Map.of(
    example.things(),
    thing => (thing, example.things().count(other => example.between(other, thing) == :before)),
  )

  pairs = [("a", "b"), ("a", "x"), ("a", "c"), ("b", "x"), ("b", "c"), ("x", "c")]
  expect "{example}"
    == pairs.map(((a, b)) => "{a} [{points.relate(places[a], places[b])}] {b}").join("\n")
}

test "a way out may have no example, and then blames only facts that stand" {
  ways =
    ways_out(spans.scheme, [Fact<spans.Basic>("a", [:before], "b", "Bob")].list() + ring("Ann"))
  expect ways.map(way => "{way.set_aside[0].account}") == ["Bob", "Ann"]
  expect blamed(ways[0].example()) == [1, 2, 3, 4, 5, 6]
  expect found(ways[1].example()).between("a", "b") == :before
}

// The first two play no part, and the rest are the ring in another order.
fn ring_and_bystander() -> List<Fact<spans.Basic>> {
  [Fact("e", apart, "d"), Fact("e", together, "c")].list()
    + [5, 3, 4, 0, 1, 2].map(at => ring()[at])
}

test "facts that play no part aren't blamed for there being no example" {
  expect blamed(attempt(spans.scheme, ring_and_bystander())) == [2, 3, 4, 5, 6, 7]
}

test "nor are they blamed in a way out" {
  zed = Fact<spans.Basic>("a", [:before], "a", "Zed")
  ways = ways_out(spans.scheme, [zed].list() + ring_and_bystander())
  expect ways.map(way => way.set_aside.map(one => "{one.account}")) == [["Zed"]]
  expect blamed(ways[0].example()) == [3, 4, 5, 6, 7, 8]
}

test "a way out that has no example is still listed" {
  facts = List.filled_by(6, at => Fact { ..ring_and_bystander()[at + 2], source: "witness {at}" })
  ways = ways_out(spans.scheme, facts)
  expect ways.size == 1 and ways[0].set_aside.is_empty()
  expect blamed(ways[0].example()) == [0, 1, 2, 3, 4, 5]
}

test "a fact that only repeats one that's blamed isn't blamed too" {
  answer = attempt(spans.scheme, ring("Ann") + [Fact("b", together, "a", "Bob")])
  expect blamed(answer) == [0, 1, 2, 3, 4, 5]
  expect "{answer}".lines()[5] == "  fact 4: a [before or meets or met_by or after] c (Ann)"
}

test "of two rings, only the first is blamed" {
  facts = ring() + ring(names: ["A", "B", "C", "D"])
  expect blamed(attempt(spans.scheme, facts)) == [0, 1, 2, 3, 4, 5]
}
