// The groups of facts whose examples are timed.

import random { Rng }
import relations/network { Fact }
import relations/spans
import ../../tests/helpers/drawn { all_pairs, some_span }
import ../../tests/helpers/puzzles { ring, timetable }
import ../../tests/helpers/words { all_but, apart, together, within }

// Returns facts about different pairs of spans, all but `lies` of which are true.
pub fn in_words(
  edit rng: Rng,
  words: [List<spans.Basic>],
  span_count: Size,
  fact_count: Size,
  lies: Size,
) -> List<Fact<spans.Basic>> {
  times = List.filled_by(span_count, _ => some_span(edit rng))
  var pairs = all_pairs(span_count)
  rng.shuffle(edit pairs)
  List.filled_by(fact_count, at => {
    (a, b) = pairs[at]
    fitting = words.filter(word => word.has(spans.relate(times[a], times[b])) == (at >= lies))
    Fact("{a}", fitting[rng.below(fitting.size)], "{b}")
  })
}

// Six talks, no two at once, each of which fills one of a day's five slots. There's no example, and
// no short way to see that.
pub fn too_many_talks(edit rng: Rng) -> List<Fact<spans.Basic>> {
  var facts = timetable(6, 5)
  rng.shuffle(edit facts)
  facts
}

// Eight spans that can go in any order, and then a ring of four that can't be drawn at all. A
// search that blamed the wrong guesses would try the ring again for each order.
pub fn ring_after_a_crowd() -> List<Fact<spans.Basic>> {
  // Leaving out six about the last span and the crowd makes 60.
  pairs = all_pairs(12).filter(((a, b)) => b < 8 and not (a == 11 and b < 6))
  pairs.map(((a, b)) => Fact("{b}", apart, "{a}")) + ring(names: ["8", "9", "10", "11"])
}

// These facts were bred to be slow for a search that takes the pairs in order, and took it 3 s.
pub fn tangle() -> List<Fact<spans.Basic>> {
  said = """
    hl:any ij:apart ia:no_gap fb:nested eg:apart be:no_gap jk:any bk:unequal gf:nested lk:any
    ed:no_gap lj:any ef:gap ab:together gc:no_gap li:together bd:not_within bi:any aj:unequal
    ec:unequal ad:gap kd:apart dc:together bd:together gj:any gh:any la:any fd:unequal
    ka:not_within jc:any ih:together eh:nested aj:no_gap af:together dg:unequal dk:adjacent eb:any
    ce:gap lf:unequal ab:unequal bh:not_within de:no_gap ac:any ek:nested jd:unequal ei:unequal
    ca:not_within hf:not_within hd:no_gap lg:not_within lj:apart kj:no_gap bl:together jh:unequal
    hh:within kg:not_within hl:unequal ej:not_within ka:together kg:apart
    """

  said.words().map(one => Fact(one[..1], meaning(one[3..]), one[1..2]))
}

fn meaning(word: Str) -> List<spans.Basic> {
  match word {
    "apart" => apart
    "together" => together
    "gap" => [:before, :after]
    "no_gap" => all_but([:before, :after])
    "adjacent" => [:meets, :met_by]
    "within" => within
    "not_within" => all_but(within)
    "nested" => all_but(apart + [spans.Basic.overlaps, :overlapped_by])
    "unequal" => all_but([:equal])
    "any" => spans.Basic.all
    else => panic("no such word")
  }
}

// Each thing has one fact, so nothing can clash, and nearly every pair has to be guessed.
pub fn all_related_to<B: Key + Copy + Owned + Shown>(
  whole: Str,
  basics: [B],
  count: Size,
) -> List<Fact<B>> {
  List.filled_by(count, at => Fact("{at}", basics, whole))
}
