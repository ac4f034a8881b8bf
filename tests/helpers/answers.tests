// Unwraps the answer that a test expects, and fails the test if it got the other kind.

import relations { Scheme }
import relations/network {
  Attempt, Example, Explanation, Fact, Tightened, Verdict, Weighed, tighten,
}

pub fn tightened<B: Key + Copy + Owned + Shown>(
  scheme: Scheme<B>,
  facts: [Fact<B>],
) -> Tightened<B> {
  :no_contradiction_found(left) = tighten(scheme, facts) else panic("found a contradiction")
  left
}

pub fn worked<B: Key + Copy + Owned + Shown>(verdict: Verdict<B>) -> Weighed<B> {
  :some_choice_works(weighed) = verdict else panic("no choice works")
  weighed
}

// Returns the names of each way out's accounts.
pub fn set_aside<B: Key + Copy + Owned + Shown>(weighed: Weighed<B>) -> List<List<Text>> {
  weighed.ways_out().map(way => way.set_aside.map(one => "{one.account}"))
}

pub fn positions<B: Key + Copy + Owned + Shown>(why: Explanation<B>) -> List<Size> {
  why.facts.map(cited => cited.position)
}

pub fn attempt<B: Key + Copy + Owned + Shown>(scheme: Scheme<B>, facts: [Fact<B>]) -> Attempt<B> {
  tightened(scheme, facts).example()
}

pub fn found<B: Key + Copy + Owned + Shown>(answer: Attempt<B>) -> Example<B> {
  :example(example) = answer else panic("found no example")
  example
}
