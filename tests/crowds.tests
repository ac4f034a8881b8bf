// Many witnesses back each other up. There are far too many choices to try, and the answers are
// short, so each test has to end within its time limit.

import relations/network { Fact, Verdict, Weighed, weigh }
import relations/points

fn worked<B: Key + Copy + Owned + Shown>(verdict: Verdict<B>) -> Weighed<B> {
  :some_choice_works(weighed) = verdict else panic("no choice works")
  weighed
}

fn ways<B: Key + Copy + Owned + Shown>(weighed: Weighed<B>) -> List<List<Text>> {
  weighed.ways_out().map(way => way.set_aside.map(one => "{one.account}"))
}

test "with one liar, a generous allowance gives the same ways out as one that's just enough" {
  set_time_limit(30s)
  legs = List.filled_by(11, leg => List.filled_by(3, at => "witness {leg}.{at}"))
  var facts = List<Fact<points.Basic>>()
  for leg, witnesses in legs {
    for name in witnesses {
      facts.push(Fact("stop {leg}", [:before], "stop {leg + 1}", name))
    }
  }

  facts.push(Fact("stop 11", [:before], "stop 0", "the liar"))
  weighed = worked(weigh(points.scheme, facts, 99))
  expect ways(weighed) == [["the liar"]] + legs
  expect weighed.between("stop 0", "stop 11") == points.scheme.anything()
  expect "{weighed}" == "{weigh(points.scheme, facts, 3)}"
}
