// Generated facts are mostly either loose or plainly contradictory. These groups have a vague fact
// for every pair, so that their conclusions take several chains.

import random
import relations/network { Fact, tighten }
import relations/spans { Basic, Span }
import ./helpers/comparing { checked_tighten }
import ./helpers/made_up
import ./helpers/model { span_rules }

test "vague groups are tightened and explained as the plain version says" {
  set_time_limit(120s)
  var long_contradictions = 0, long_explanations = 0
  for seed in 0..200 {
    var rng = random.new(seed)
    facts = made_up.vague_facts(edit rng, Basic.all, model.names, 3 + seed % 3)
    match checked_tighten(spans.scheme, span_rules, facts) {
      :contradiction(why) => if why.facts.size > 3 { long_contradictions += 1 }
      :no_contradiction_found(left) => {
        for basic in Basic.all {
          why = left.why_not("a", basic, "e") else continue
          span_rules.check_explanation(
            facts,
            why,
            known => not model.at(known, "a", "e").has(basic),
          )
          if why.facts.size > 2 { long_explanations += 1 }
        }
      }
    }
  }

  expect long_contradictions >= 10 and long_explanations >= 10
}

test "one false fact among many true ones is blamed" {
  var rng = random.new(1)
  real = List.filled_by(40, at => Span { start: at * 3, end: at * 3 + 1 + rng.below(9) })
  var facts =
    List.filled_by(39, at => Fact("{at}", [spans.relate(real[at], real[at + 1])], "{at + 1}"))
  for _ in 0..200 {
    (a, b) = (rng.below(40), rng.below(40))
    facts.push(Fact("{a}", [spans.relate(real[a], real[b]), Basic.all[rng.below(13)]], "{b}"))
  }

  expect tighten(spans.scheme, facts) is :no_contradiction_found(_)

  facts.push(Fact("39", [:before], "0", "the liar"))
  :contradiction(why) = tighten(spans.scheme, facts) else panic("found no contradiction")
  expect why.facts.any(cited => cited.fact.source == "the liar")
}
