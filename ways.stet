// Searches for the choices that avoid a conclusion, and for the facts that block the others.
//
// Fewer facts never rule out more. So once some facts are found to lead to a conclusion, no choice
// that leaves them standing has to be tried.

part of evidence

pub type Wanted = first | all

// Some choices that avoid a conclusion, in order, and the facts that blocked the others.
pub data Findings { ways: List<Choice>, blames: List<Blame> }

// Finds the choices that work without reaching the conclusion, and have no account to spare.
pub fn Evidence.ways_around(self, conclusion: Conclusion, wanted: Wanted) -> Findings {
  claim @all_show(result.blames, conclusion)
  claim every way in result.ways { @is_needed(way, result.blames) }
  claim every way in result.ways { @can_work(way) }
  claim if wanted is :all or result.ways.is_empty() { @is_settled_by(result) }

  // No choice can help if the trusted facts are enough.
  trusted = @tighten(@trusted())
  if blame.has_reached(trusted, conclusion) {
    found = blame.find(@algebra, @facts, trusted, conclusion)
    return Findings { ways: [], blames: [found] }
  }

  var search = Search(@allowance, []), blames = List<Blame>()
  while search.next() is some(choice) {
    // Each obstacle stands for the blame at the same position.
    invariant search.allowance == @allowance and @match_up(blames, search.obstacles)
    invariant every way in search.accepted { @is_needed(way, blames) }

    proof blocks_the_same(self, blames, search.obstacles)
    tightened = @tighten_without(choice)
    if blame.has_reached(tightened, conclusion) {
      found = blame.find(@algebra, @facts, tightened, conclusion)
      search.block(@obstacle(found))
      blames.push(found)
    } else {
      prove every account in choice {
        @is_blocked(choice.filter(other => other != account), blames)
      } by {
        prove choice.filter(other => other != account).size < choice.size
        prove search.has_settled(choice.filter(other => other != account))
      }

      search.accept(choice)
      if wanted is :first { break }
    }
  }

  proof blocks_the_same(self, blames, search.obstacles)
  Findings { ways: search.accepted, blames }
}

// Returns enough contradictions that putting back any one account of any way leaves one standing.
internal fn Evidence.blames_for(self, ways: [Choice]) -> List<Blame> {
  proved require every way in ways { @has_none_to_spare(way) }

  claim @all_show(result, :contradiction)
  claim every way in ways {
    every account in way { @is_blocked(way.filter(other => other != account), result) }
  }

  var blames = List<Blame>()
  for way in ways {
    for account in way {
      others = way.filter(other => other != account)
      if blames.any(found => @leaves_standing(others, found)) { continue }
      blames.push(blame.find(@algebra, @facts, @tighten_without(others), :contradiction))
    }
  }

  blames
}

// Given blames that block every choice between them, drops any that the others make needless.
pub fn Evidence.without_spares(self, blames: [Blame]) -> List<Blame> {
  claim every found in result {
    any given in blames { identical(found, given) }
  }

  claim if @is_covered_by(blames) { @is_covered_by(result) }

  obstacles = blames.map(found => @obstacle(found))
  positions = choices.obstacles_needed(obstacles, @allowance)
  positions.map(position => blames[position])
}

fn Evidence.obstacle(self, found: Blame) -> Obstacle {
  claim @is_obstacle_of(found, result)

  var groups = Obstacle()
  for position in found.positions {
    backers = @backers[position]

    // Setting aside a group that contains another would only be a longer way past.
    if backers.is_trusted or groups.any(group => choices.has_all(backers.accounts, group)) {
      continue
    }

    groups.retain(group => not choices.has_all(group, backers.accounts))
    groups.push(backers.accounts)
  }

  groups
}

fn Evidence.trusted(self) -> List<Size> {
  claim every position in result { position < @backers.size and @backers[position].is_trusted }

  @positions().filter(position => @backers[position].is_trusted)
}
