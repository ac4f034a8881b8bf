# Reviews

## 2027-01-09, at 18ff757
I found no wrong answer and no panic. Both bugs are about the time that `example` takes. Times are from optimized builds of a program that imports the package.

**What I tried**
- About 54,000 random groups of up to five things, against a plain version that I wrote in Python. They used the four built-in schemes and made-up tables, with repeated facts, empty ones, facts about a thing and itself, trusted sources, and allowances from 0 to the largest Int. Every answer agreed: what's left, explanations and their having none to spare, ways out and their order, `who_would_be_wrong`, and examples with their printed lines.
- Twelve spans with 60 facts in everyday words, bred for nine minutes to be slow. The worst took 22 ms.
- 5,100 groups of true facts in everyday words about 30 to 100 spans. The worst took 1.5 s.
- Timetables, floor plans with 169 relations, many witnesses who tie, no facts at all, and the gaps that README.md and NOTES.md name.

### Bugs
**1. An example of an easy timetable takes minutes, even with half of its slots free.** A day is cut into slots, each talk fills one slot, and no two talks are at once:

```stet
apart: List<spans.Basic> = [:before, :meets, :met_by, :after]
var facts: List<Fact<spans.Basic>> =
  [Fact("slot 0", [:starts], "day"), Fact("slot {slots - 1}", [:finishes], "day")]
for s in 1..slots { facts.push(Fact("slot {s - 1}", [:meets], "slot {s}")) }
for t in 0..talks {
  facts.push(Fact("talk {t}", [:starts, :during, :finishes, :equal], "day"))
  for s in 0..slots { facts.push(Fact("talk {t}", apart + [spans.Basic.equal], "slot {s}")) }
  for other in 0..t { facts.push(Fact("talk {t}", apart, "talk {other}")) }
}
```

The right answer is an example within seconds, since any way of giving each talk its own slot is one. With 11 more facts that only put 12 talks in order, tightening and the example take 1 ms in all. Without those, tightening is as quick, but `left.example()` takes:

| Talks | Slots | Time |
|-|-|-|
| 9 | 9 | 0.7 s |
| 10 | 10 | 8 s |
| 11 | 11 | 83 s |
| 12 | 12 | No answer when I stopped it after 9 minutes |
| 10 | 20 | 7 s |
| 12 | 24 | No answer when I stopped it after 8 minutes |

README.md warns that the worst case is exponential, but the only slow timetable that it shows is an impossible one, with a slot too few. These facts are all true and have millions of examples, and sketching a timeline is what the ticket asked for.

**2. The simplest large groups cost much more than README.md says.** The ticket asks README.md to say how the cost grows. It says "usually with about the cube", and gives 1 s for 200 spans and 12 s for 400 as the slowest seen with up to five true facts each. Give each thing just one fact, so that nothing can clash:

| Facts | 100 things | 200 | 400 |
|-|-|-|-|
| Each span is `[:starts, :during, :finishes, :equal]` to "day" | 0.15 s | 2.4 to 4 s | 54 s |
| Each region is `[:inside, :inside_at_edge]` to "house" | 0.13 s | 3 s | 69 s |

Twice the things should take about 8 times as long. They take about 20 times as long, which is at least the fourth power. Tightening these takes under 30 ms.

### For the owner to decide
README.md or NOTES.md names each of these, but they could hurt a user.

1. **Weighing can clear accounts that can't all be true.** Six witnesses each give one fact: a and b share time, as do b and c, c and d, and d and a, but a and c don't, and nor do b and d. With an allowance of 1, the only way out is "nobody set aside", and its example is `:no_example`. So the user gets no example at all, though setting any one witness aside would give one. This is NOTES.md's open question.
2. **`:no_example` can blame many innocent facts.** With those six shuffled among 28 other facts, the worst of 400 tries cited 22 facts, where the six are enough. They print with their sources, and the text doesn't say that some are spare.
3. **`weigh` itself can use gigabytes on a few dozen facts.** Take separate circles of four points, each before the next, with no sources and an allowance of 99, which covers every account. Eleven circles take 0.5 GB, and twelve (48 facts) take 2.1 GB and 5 s, without asking for the ways out. Thirteen had no answer after 20 s. README.md warns that the ways out multiply, but gives no figure for memory.
4. **A tied vote is slow to refuse.** Twenty witnesses say that the crash was before dinner, and twenty say after. An allowance of 20 takes 25 ms, and 19 takes 89 s.

## 2027-01-09, at aa79d51
A second review, which looked where the one above didn't. I found no wrong answer, and one new bug, in the time that the ways out take. No code has changed, so the two bugs above are still open. Times are from optimized builds of a program that imports the package.

**What I tried**
- Weighing on larger groups: about 15,800 of six to nine spans, with up to ten accounts and allowances up to 4, against a plain version in Python that tries every choice. The ways out and their order, `between` and `who_would_be_wrong` all agreed. Each list of explanations covered every choice, with no explanation or fact to spare.
- Witnesses who back each other up, the same facts in another order, and the same facts with another allowance.
- Sixteen types of name, such as Bool, Char, Decimal, lists and a recursive variant. A program was released and ran with each. So was one with a constant scheme of 169 relations. Two whose own claims rest on the package's, with tuples and with a variant that holds a number, were released too.
- The package's tests as JavaScript and as Wasm, which pass.
- Chains and circles of 100 spans, examples for up to 60 points, places or rooms, derived schemes of up to 1,440 relations, and regions of a million tiles.

### Bugs
**1. With one liar and a generous allowance, printing the verdict takes minutes, though there are only a dozen ways out.** Three witnesses vouch for each leg of a journey, and one more says that it ended before it began:

```stet
var facts: List<Fact<points.Basic>> = []
for leg in 0..legs {
  for w in 0..3 {
    facts.push(Fact("stop {leg}", [:before], "stop {leg + 1}", "witness {leg}.{w}"))
  }
}
facts.push(Fact("stop {legs}", [:before], "stop 0", "the liar"))
Console.print("{network.weigh(points.scheme, facts, 99)}")
```

The ways out are the liar, or the three witnesses of any one leg. The right answer is that list within seconds, since an allowance of 3 prints the same text in about 0.1 s. With 99, `weigh` returns in a few milliseconds, and then printing, which lists `ways_out()`, takes:

| Legs | Facts | Ways out | Time | Memory |
|-|-|-|-|-|
| 8 | 25 | 9 | 1 s | 19 MB |
| 9 | 28 | 10 | 8 s | 60 MB |
| 10 | 31 | 11 | 60 s | 178 MB |
| 11 | 34 | 12 | Nearly 9 minutes | 608 MB |

Someone who can't say how many are wrong would give such an allowance, and the ticket for weighing permits it. README.md does say that the worst case is an explanation for every choice. But of an allowance that covers every account, it only warns that separate clashes multiply the ways out, and here one account is in every clash and the ways out are few. Unlike the twelve circles in the review above, the answer is small.

### For the owner to decide
README.md or NOTES.md allows each of these, or says nothing, but they could hurt a user.

1. **The order of the facts can turn 23 ms into more than 9 minutes, even when nobody disagrees.** Twenty witnesses say that the crash was during dinner, twenty that dinner was before or met the walk, and twenty that the storm overlapped the walk. With an allowance of 10, `weigh` takes 23 ms if the three kinds of fact take turns. If they're listed one kind after another, I stopped it after 9 minutes, and an allowance of 7 takes 53 s. That's within README.md's bound, but it doesn't say that order matters.
2. **`why_not` after weighing can give 715 explanations where five are enough.** Ten legs are each `[:before, :meets]` the next, by five witnesses of their own, and the allowance is 4. Asking why the first span isn't after the last takes 17 s and gives 715. Five that share no witness would cover every choice. NOTES.md says that a shorter list may exist, but nobody could read this one.
3. **`who_would_be_wrong` can say that nobody has to be, for something impossible.** With points, a is before or equal to b and to c, both of those are before or equal to d, and b is before or after c. Then a can't equal d, but `between` leaves that, and `who_would_be_wrong("a", :equal, "d")` gives the empty list. This is README.md's "a relation that's left may still be impossible", in five facts of the simplest scheme.
4. **Two of README.md's times are hopeful.** For 12 accounts, 150 facts about 30 spans and an allowance of 3, it gives at most about a second. With five witnesses for each link of one chain, `weigh` took up to 3.4 s and `why_not` 4.8 s, which still meets the ticket's "seconds". And its times for examples are all for spans: 30 headings in a scheme of 360 degrees, known only to differ, take 30 s.
5. **A source's name can be mistaken for the package's own words.** Setting aside a source called "nobody" prints the same heading as when nothing clashes. A source called "fact 2" prints just like the fact at position 2 that has no source. The values that a program gets are right.
6. **A very large allowance panics as JavaScript or Wasm.** With 10,000 witnesses who all say that a is before b, an allowance of 5,000 stops with `Depth`. 4,000 witnesses with 2,000 work, and so do 60,000 with 30,000 natively. That's far from a small group.
