import random { Rng }
import relations { Relation, Scheme, UnknownBasic }

type Throw = rock | paper | scissors
type Result = wins | draws | loses

fn play(a: Throw, b: Throw) -> Result {
  match (Int(a) - Int(b)).floor_mod(3) {
    0 => :draws
    1 => :wins
    else => :loses
  }
}

test "a scheme is derived from samples" {
  scheme = Scheme.derive(Result.all, Throw.all, play)
  wins = Relation.of([Result.wins])
  expect scheme.identity() == :draws
  expect "{scheme.reverse(wins)}" == "loses"
  expect "{scheme.chain(wins, wins)}" == "loses"
}

fn compare(a: Int, b: Int) -> Result {
  if a > b { :wins } else if a == b { :draws } else { :loses }
}

test "two relations that never follow each other chain to nothing" {
  wins = Relation.of([Result.wins])
  expect Scheme.derive(Result.all, [0, 1], compare).chain(wins, wins).is_empty()
}

fn refusal(basics: [Result], samples: [Int], relate: fn(Int, Int) -> Result) -> Text {
  _ = Scheme.derive(basics, samples, relate) catch flaw { return "{flaw}" }
  "accepted"
}

test "samples that don't make a scheme are refused" {
  expect refusal(Result.all, [], compare) == "there are no samples"
  expect refusal(Result.all, [7, 7], compare) == "no two samples have the relation wins"
  expect refusal([:draws, :wins], [0, 1], compare) == "loses isn't listed among the basic relations"
  expect refusal(Result.all, [0, 1], (a, _) => compare(a, 0))
    == "one sample is draws to itself, but another is wins"

  // Being within one step isn't an identity, since two such steps can add up to a win.
  expect refusal(Result.all, [0, 1, 2], (a, b) => compare((a - b) / 2, 0))
    == "the row for draws then wins is wrong, since the identity changes nothing"
}

test "samples show where a scheme that agrees with itself is wrong" {
  ranking = Scheme.derive(Result.all, [0, 1, 2], compare)
  expect ranking.find_counterexample([5, -1, 5, 9], compare) is none
  expect ranking.find_counterexample(Throw.all, play) == :chain(0, 1, 2)
  expect ranking.find_counterexample([0, 1], (a, b) => compare(a, b).at_best_a_draw())
    == :reverse(0, 1)
  expect ranking.find_counterexample([0, 0, 1], (a, b) => compare(a * 2, b)) == :identity(2)
}

fn Result.at_best_a_draw(self) -> Result {
  if self == :wins { :draws } else { self }
}

test "a sample's relation has to be one of the scheme's" {
  only_draws = Scheme.derive([Result.draws], [0], compare)
  expect only_draws.find_counterexample([0, 1], compare) fails UnknownBasic { name: "loses" }
}

// Things are numbers, and between[a][b] is the relation from a to b. The identity is 0, 1 and 2 are
// each other's reverses, and 3 and 4 are their own.
fn made_up_things(edit rng: Rng, count: Size) -> List<List<Int>> {
  var between = List.filled(count, List.filled(count, 0))
  for a in 0..count {
    for b in 0..a {
      basic = 1 + rng.below(4)
      between[a][b] = basic
      between[b][a] = if basic <= 2 { 3 - basic } else { basic }
    }
  }

  between
}

fn triangles_of(between: [List<Int>]) -> Set<(Int, Int, Int)> {
  var triangles = Set<(Int, Int, Int)>()
  for a in 0..between.size {
    for b in 0..between.size {
      for c in 0..between.size { triangles.add((between[a][b], between[b][c], between[a][c])) }
    }
  }

  triangles
}

fn derived_from(between: [List<Int>]) -> Scheme<Int> {
  basics = Set.of(between.flat_map(row => row)).keys()
  Scheme.derive(basics, List.filled_by(between.size, at => at), (a, b) => between[a][b])
}

type Count = Int where 1 <= it <= 7

test "a derived table allows what the samples show, and nothing else" (seed: u64, count: Count) {
  var rng = random.new(seed)
  between = made_up_things(edit rng, count)
  table = derived_from(between).table()
  allowed = table.rows.flat_map(row => row.2.map(third => (row.0, row.1, third)))
  expect Set.of(allowed) == triangles_of(between)
  expect table.identity == 0
  expect table.reverses.all(((one, other)) => other == [0, 2, 1, 3, 4][one])
}

test "a counterexample is found just if there is one, and is real" {
  var rng = random.new(4), met = Map<Text, Int>()
  for round in 0..600 {
    known = made_up_things(edit rng, 6)
    scheme = derived_from(known)
    if scheme.anything().list().size < 5 { continue }
    var between = made_up_things(edit rng, 1 + round % 4)
    if round % 3 == 0 {
      between[rng.below(between.size)][rng.below(between.size)] = rng.below(5)
    }

    things = List.filled_by(between.size, at => at)
    allowed = triangles_of(known)
    match scheme.find_counterexample(things, (a, b) => between[a][b]) {
      none => {
        expect allowed.has_all(triangles_of(between)) and things.all(a => between[a][a] == 0)
        met.increment("none")
      }
      some(:identity(a)) => {
        expect between[a][a] != 0
        met.increment("identity")
      }
      some(:reverse(a, b)) => {
        expect between[b][a] != [0, 2, 1, 3, 4][between[a][b]]
        met.increment("reverse")
      }
      some(:chain(a, b, c)) => {
        expect not allowed.has((between[a][b], between[b][c], between[a][c]))
        met.increment("chain")
      }
    }
  }

  expect met.size == 4 and met.all((_, count) => count >= 20)
}
