// Times weighing many accounts, and each question about the result.

import random { Rng }
import relations { Relation }
import relations/network { Fact, Weighed, weigh }
import relations/spans
import ../../tests/helpers/drawn { some_span }
import ./timing { timed }

pub fn time_all() {
  weigh_drawn_accounts()
  weigh_many_circles()
}

// Returns 150 facts about 30 spans, dealt out among some witnesses. The first few are mistaken
// about every span, though each agrees with itself.
fn testimony(edit rng: Rng, witnesses: Size, liars: Size, doubts: Size) -> List<Fact<spans.Basic>> {
  versions = List.filled_by(liars + 1, _ => List.filled_by(30, _ => some_span(edit rng)))
  List.filled_by(150, at => {
    (witness, a) = (at % witnesses, rng.below(30))
    b = (a + 1 + rng.below(29)) % 30
    times = versions[min(witness, liars)]
    basics = rng.sample(spans.Basic.all, doubts) + [spans.relate(times[a], times[b])]
    Fact("{a}", basics, "{b}", "witness {witness}")
  })
}

fn ask_about_every_pair(weighed: Weighed<spans.Basic>) -> List<Relation<spans.Basic>> {
  things = weighed.things()
  things.flat_map(a => things.map(b => weighed.between(a, b)))
}

fn weigh_and_ask(group: Str, facts: [Fact<spans.Basic>], allowance: Size) {
  verdict = timed("weighing {group}", () => weigh(spans.scheme, facts, allowance))
  _ = timed("printing {group}", () => "{verdict}")
  :some_choice_works(weighed) = verdict else return
  _ = timed("every pair among {group}", () => ask_about_every_pair(weighed))

  timed("each relation of a pair among {group}", () => {
    for basic in spans.Basic.all {
      is_gone = weighed.who_would_be_wrong("0", basic, "29") is none
      if is_gone == weighed.why_not("0", basic, "29").is_empty() { panic("the answers disagree") }
    }
  })
}

// Tries sharp facts and vague ones, from no liars to more than are allowed.
fn weigh_drawn_accounts() {
  var rng = random.new(4)
  for doubts in [0, 2, 5] {
    for liars in [0, 1, 3, 5] {
      group = "12 accounts, {liars} liars, {doubts} doubts"
      weigh_and_ask(group, testimony(edit rng, 12, liars, doubts), 3)
    }
  }

  // Trying each of these choices would never end.
  weigh_and_ask("50 accounts that may all be wrong", testimony(edit rng, 50, 0, 5), 99)
}

// Every contradiction goes round a circle of up to 30 facts, and there are many to choose from.
fn weigh_many_circles() {
  var rng = random.new(5)
  steps = List.filled_by(145, at => {
    next = min(at % 29 + 1 + rng.below(2), 29)
    Fact("{at % 29}", [spans.Basic.before, :meets], "{next}", "witness {rng.below(12)}")
  })

  back = List.filled_by(5, at => Fact("29", [spans.Basic.before], "0", "witness {at}"))
  weigh_and_ask("12 accounts with a few that close a circle", steps + back[..2], 3)
  weigh_and_ask("12 accounts with many that close a circle", steps + back, 3)
}
