// Compares the package's tightening with the plain version in model.tests.

import relations { Scheme }
import relations/network { Fact, Outcome, Tightened, tighten }
import ./model { Known, Rules }

// Tightens the facts, and expects just what the plain version finds, with a good reason for each
// elimination.
pub fn checked_tighten<B: Key + Copy + Owned + Shown>(
  scheme: Scheme<B>,
  rules: Rules<B>,
  facts: [Fact<B>],
) -> Outcome<B> {
  expected = rules.tighten(facts)
  outcome = tighten(scheme, facts)
  expect (outcome is :contradiction(_)) == model.has_empty_pair(expected)
  match outcome {
    :contradiction(why) => rules.check_explanation(facts, why, known => model.has_empty_pair(known))
    :no_contradiction_found(left) => check_left(rules, facts, left, expected)
  }

  outcome
}

// Expects these relations to be left, and the eliminations to lead from the facts to just those.
pub fn check_left<B: Key + Copy + Owned + Shown>(
  rules: Rules<B>,
  facts: [Fact<B>],
  left: Tightened<B>,
  expected: Known<B>,
) {
  expect left.things() == Set.of(facts.flat_map(fact => [fact.from, fact.to])).keys()
  replayed = rules.replay(facts, left.eliminations())
  for a in left.things() {
    for b in left.things() {
      expect left.between(a, b) == model.at(expected, a, b)
      if a != b { expect left.between(a, b) == model.at(replayed, a, b) }
    }
  }
}
