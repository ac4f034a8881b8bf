// Answers weighing's questions, about numbered things and accounts. This is the one place that
// decides which facts to search: the pooled ones for choices and relations, since that's quicker,
// and those that were given for anything that cites a fact.

import bitset { BitSet }
import ./algebra { is_square }
import ./blame { Blame, Conclusion }
import ./choices { Choice }
import ./evidence { Evidence, Findings }
import ./pooling { Pooled }

// Every blame that comes from an inquiry cites positions in its `evidence`.
pub type Inquiry { pub readonly evidence: Evidence, pooled: Pooled }
  claim identical(@pooled.given, @evidence)

pub fn Inquiry.new(take given: Evidence) -> Inquiry {
  claim identical(result.evidence, old given)

  Inquiry { pooled: Pooled(given), evidence: given }
}

// Returns contradictions that block every choice between them, or none if some choice works.
pub fn Inquiry.refusal(self) -> List<Blame>? {
  claim if result is some(blames) {
    @evidence.all_show(blames, :contradiction) and @evidence.is_covered_by(blames)
  }

  // Where witnesses agree, the pooled facts show much sooner that some choice works. Where none do,
  // that would only be the same search twice.
  if @pooled.has_agreement() and @pooled.has_working_choice() { return none }
  @blames_for_every_choice(:contradiction)
}

// Returns blames that reach the conclusion whoever is set aside, or none if some choice avoids it.
pub fn Inquiry.blames_for_every_choice(self, conclusion: Conclusion) -> List<Blame>? {
  claim if result is some(blames) {
    @evidence.all_show(blames, conclusion) and @evidence.is_covered_by(blames)
  }

  findings = @evidence.ways_around(conclusion, :first)
  if findings.ways.is_empty() { @evidence.without_spares(findings.blames) } else { none }
}

// Returns the first choice that works without reaching the conclusion, if there is one.
pub fn Inquiry.first_way_around(self, conclusion: Conclusion) -> Choice? {
  claim if result is some(way) { way.size <= @evidence.allowance }

  @pooled.first_way_around(conclusion)
}

// Returns the ways out in order, and contradictions that show why each of their accounts is needed.
pub fn Inquiry.ways_out(self) -> Findings {
  claim @evidence.all_show(result.blames, :contradiction)
  claim every way in result.ways {
    @evidence.can_work(way) and @evidence.is_needed(way, result.blames)
  }

  claim @evidence.has_every_way_in(result.ways)

  ways = @pooled.ways_out()
  Findings { blames: @evidence.blames_for(ways), ways }
}

// Returns the relations from each thing to each that some working choice leaves.
pub fn Inquiry.left_by_any_choice(self) -> List<List<BitSet>> {
  claim is_square(result, @evidence.thing_count) and @evidence.is_kept_by(result)

  @pooled.left_by_any_choice()
}
