# Reviews

## 2027-01-09, at 18ff757
I found no wrong answer and no panic. Both bugs are about the time that `example` takes. Times are from optimized builds of a program that imports the package.

**What I tried**
- About 54,000 random groups of up to five things, against a plain version that I wrote in Python. They used the four built-in schemes and made-up tables, with repeated facts, empty ones, facts about a thing and itself, trusted sources, and allowances from 0 to the largest Int. Every answer agreed: what's left, explanations and their having none to spare, ways out and their order, `who_would_be_wrong`, and examples with their printed lines.
- Twelve spans with 60 facts in everyday words, bred for nine minutes to be slow. The worst took 22 ms.
- 5,100 groups of true facts in everyday words about 30 to 100 spans. The worst took 1.5 s.
- Timetables, floor plans with 169 relations, many witnesses who tie, no facts at all, and the gaps that README.md and NOTES.md name.

### Bugs
**1. An example of an easy timetable takes minutes, even with half of its slots free.** A day is cut into slots, each talk fills one slot, and no two talks are at once:

```stet
apart: List<spans.Basic> = [:before, :meets, :met_by, :after]
var facts: List<Fact<spans.Basic>> =
  [Fact("slot 0", [:starts], "day"), Fact("slot {slots - 1}", [:finishes], "day")]
for s in 1..slots { facts.push(Fact("slot {s - 1}", [:meets], "slot {s}")) }
for t in 0..talks {
  facts.push(Fact("talk {t}", [:starts, :during, :finishes, :equal], "day"))
  for s in 0..slots { facts.push(Fact("talk {t}", apart + [spans.Basic.equal], "slot {s}")) }
  for other in 0..t { facts.push(Fact("talk {t}", apart, "talk {other}")) }
}
```

The right answer is an example within seconds, since any way of giving each talk its own slot is one. With 11 more facts that only put 12 talks in order, tightening and the example take 1 ms in all. Without those, tightening is as quick, but `left.example()` takes:

| Talks | Slots | Time |
|-|-|-|
| 9 | 9 | 0.7 s |
| 10 | 10 | 8 s |
| 11 | 11 | 83 s |
| 12 | 12 | No answer when I stopped it after 9 minutes |
| 10 | 20 | 7 s |
| 12 | 24 | No answer when I stopped it after 8 minutes |

README.md warns that the worst case is exponential, but the only slow timetable that it shows is an impossible one, with a slot too few. These facts are all true and have millions of examples, and sketching a timeline is what the ticket asked for.

**2. The simplest large groups cost much more than README.md says.** The ticket asks README.md to say how the cost grows. It says "usually with about the cube", and gives 1 s for 200 spans and 12 s for 400 as the slowest seen with up to five true facts each. Give each thing just one fact, so that nothing can clash:

| Facts | 100 things | 200 | 400 |
|-|-|-|-|
| Each span is `[:starts, :during, :finishes, :equal]` to "day" | 0.15 s | 2.4 to 4 s | 54 s |
| Each region is `[:inside, :inside_at_edge]` to "house" | 0.13 s | 3 s | 69 s |

Twice the things should take about 8 times as long. They take about 20 times as long, which is at least the fourth power. Tightening these takes under 30 ms.

### For the owner to decide
README.md or NOTES.md names each of these, but they could hurt a user.

1. **Weighing can clear accounts that can't all be true.** Six witnesses each give one fact: a and b share time, as do b and c, c and d, and d and a, but a and c don't, and nor do b and d. With an allowance of 1, the only way out is "nobody set aside", and its example is `:no_example`. So the user gets no example at all, though setting any one witness aside would give one. This is NOTES.md's open question.
2. **`:no_example` can blame many innocent facts.** With those six shuffled among 28 other facts, the worst of 400 tries cited 22 facts, where the six are enough. They print with their sources, and the text doesn't say that some are spare.
3. **`weigh` itself can use gigabytes on a few dozen facts.** Take separate circles of four points, each before the next, with no sources and an allowance of 99, which covers every account. Eleven circles take 0.5 GB, and twelve (48 facts) take 2.1 GB and 5 s, without asking for the ways out. Thirteen had no answer after 20 s. README.md warns that the ways out multiply, but gives no figure for memory.
4. **A tied vote is slow to refuse.** Twenty witnesses say that the crash was before dinner, and twenty say after. An allowance of 20 takes 25 ms, and 19 takes 89 s.
