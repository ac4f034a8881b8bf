# Notes

## Open questions
- **Which "regions"?** SPEC.md names regions but gives no scheme for them. We use the eight relations of the region connection calculus (RCC-8), which tell touching from overlapping.
- **Which "compass directions"?** We compare east-west and north-south separately, so `north` means due north, and "somewhere to the north" is the set of `north_west`, `north` and `north_east`. The other common reading, eight equal wedges, chains far more weakly.
- **Should users have `derive`?** It can't tell when samples are too few, and then rule 1 fails with no warning. From the spans on five positions, `overlaps` then `overlaps` gives only `meets`, and loses `before` and `overlaps`. README.md warns of this. The alternative is to keep `derive` for the built-in schemes, which are proved.
- **How small is a "small group"?** There's no limit, and an explanation always has no fact to spare, which can take half a minute among 100 things. The alternative is to cite every fact that the steps used, which is quick but may blame many that aren't needed.

## Rules that must always hold
1. Chaining never rules out a relation that a real arrangement allows.
2. Reversing twice changes nothing.
3. Tightening never rules out a relation that an arrangement of my facts has, and gives a reason for each one that it does rule out.
4. A contradiction comes with the facts that produced it, and those facts can't all be true.
5. Finding no contradiction is reported as only that, and never as a promise that an arrangement exists.
6. A table of mine that disagrees with itself is refused, and I'm told where.
7. A program that imports the package can be released, whatever it names its relations with.

## Other rules
- Things are the same only if their names match exactly, so "Dinner" isn't "dinner". Two names may still turn out to be `equal`.
- A fact may relate a thing to itself, and is a contradiction unless it allows the identity. A fact that allows nothing is a contradiction by itself.
- Tightening stops at the first contradiction, so there may be others. Which one is reported can depend on the order of the facts. What's left when there's none doesn't.
- An explanation has no fact to spare, but a different, smaller one may exist. In some tables a fact limits how its things relate to every other thing, so the facts that `why_not` cites needn't mention both of the things that were asked about.
- A fact's position counts from 0.
- A relation that the scheme doesn't have fails with `UnknownBasic`, and asking about a thing that no fact mentions fails with `UnknownThing`. Neither is skipped or guessed.
- A span has to start before it ends, and a region needs at least one tile. Regions that share only a corner touch.
- A user's table has one identity. It may have an empty row, and needn't be associative, since some sound tables are like that. An entry may be repeated if it says the same each time.
