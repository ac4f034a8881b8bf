import relations { Relation, Scheme, UnknownBasic }

type Throw = rock | paper | scissors
type Result = wins | draws | loses

fn play(a: Throw, b: Throw) -> Result {
  match (Int(a) - Int(b)).floor_mod(3) {
    0 => :draws
    1 => :wins
    else => :loses
  }
}

test "a scheme is derived from samples" {
  scheme = Scheme.derive(Result.all, Throw.all, play)
  wins = Relation.of([Result.wins])
  expect scheme.identity() == :draws
  expect "{scheme.reverse(wins)}" == "loses"
  expect "{scheme.chain(wins, wins)}" == "loses"
}

fn compare(a: Int, b: Int) -> Result {
  if a > b { :wins } else if a == b { :draws } else { :loses }
}

test "two relations that never follow each other chain to nothing" {
  wins = Relation.of([Result.wins])
  expect Scheme.derive(Result.all, [0, 1], compare).chain(wins, wins).is_empty()
}

fn refusal(basics: [Result], samples: [Int], relate: fn(Int, Int) -> Result) -> Text {
  _ = Scheme.derive(basics, samples, relate) catch flaw { return "{flaw}" }
  "accepted"
}

test "samples that don't make a scheme are refused" {
  expect refusal(Result.all, [], compare) == "there are no samples"
  expect refusal(Result.all, [7, 7], compare) == "no two samples have the relation wins"
  expect refusal([:draws, :wins], [0, 1], compare) == "loses isn't listed among the basic relations"
  expect refusal(Result.all, [0, 1], (a, _) => compare(a, 0))
    == "one sample is draws to itself, but another is wins"

  // Being within one step isn't an identity, since two such steps can add up to a win.
  expect refusal(Result.all, [0, 1, 2], (a, b) => compare((a - b) / 2, 0))
    == "the row for draws then wins is wrong, since the identity changes nothing"
}

test "samples show where a scheme that agrees with itself is wrong" {
  ranking = Scheme.derive(Result.all, [0, 1, 2], compare)
  expect ranking.find_counterexample([5, -1, 5, 9], compare) is none
  expect ranking.find_counterexample(Throw.all, play) == :chain(0, 1, 2)
  expect ranking.find_counterexample([0, 1], (a, b) => compare(a, b).at_best_a_draw())
    == :reverse(0, 1)
  expect ranking.find_counterexample([0, 0, 1], (a, b) => compare(a * 2, b)) == :identity(2)
}

fn Result.at_best_a_draw(self) -> Result {
  if self == :wins { :draws } else { self }
}

test "a sample's relation has to be one of the scheme's" {
  only_draws = Scheme.derive([Result.draws], [0], compare)
  expect only_draws.find_counterexample([0, 1], compare) fails UnknownBasic { name: "loses" }
}
