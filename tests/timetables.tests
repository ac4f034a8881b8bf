// A day is cut into slots, each talk fills one, and no two talks are at once. A search that keeps
// to its first guesses takes hours over these, so each test has to end within its time limit.

import random
import relations/network { Attempt, Fact, tighten }
import relations/spans { Basic }
import ./words { apart, within }

fn timetable(talks: Size, slots: Size) -> List<Fact<Basic>> {
  var facts: List<Fact<Basic>> = [
    Fact("slot 0", [:starts], "day"),
    Fact("slot {slots - 1}", [:finishes], "day"),
  ]
  for slot in 1..slots { facts.push(Fact("slot {slot - 1}", [:meets], "slot {slot}")) }
  for talk in 0..talks {
    facts.push(Fact("talk {talk}", within, "day"))
    for slot in 0..slots {
      facts.push(Fact("talk {talk}", apart + [Basic.equal], "slot {slot}"))
    }

    for other in 0..talk { facts.push(Fact("talk {talk}", apart, "talk {other}")) }
  }

  facts
}

fn attempt(facts: [Fact<Basic>]) -> Attempt<Basic> {
  :no_contradiction_found(left) = tighten(spans.scheme, facts) else panic("found a contradiction")
  left.example()
}

test "each of twelve talks gets a slot of its own, in whatever order the facts are" {
  set_time_limit(30s)
  slots = each(12, 24)
  var facts = timetable(12, slots), rng = random.new(1)
  if each(false, true) { rng.shuffle(edit facts) }
  :example(example) = attempt(facts) else panic("found no example")

  var taken = Set<Int>()
  for talk in 0..12 {
    filled = List
      .filled_by(slots, slot => Int(slot))
      .filter(slot => example.between("talk {talk}", "slot {slot}") == :equal)
    expect filled.size == 1 and taken.add(filled[0])
  }
}

test "six talks in five slots have no example" {
  set_time_limit(30s)
  expect attempt(timetable(6, 5)) is :no_example(_)
}
