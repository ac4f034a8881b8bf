# Notes

## Open questions
- **Which "regions"?** SPEC.md names regions but gives no scheme for them. We use the eight relations of the region connection calculus (RCC-8), which tell touching from overlapping.
- **Which "compass directions"?** We compare east-west and north-south separately, so `north` means due north, and "somewhere to the north" is the set of `north_west`, `north` and `north_east`. The other common reading, eight equal wedges, chains far more weakly.

## Rules that must always hold
1. Chaining never rules out a relation that a real arrangement allows.
2. Reversing twice changes nothing.
3. Tightening never rules out a relation that an arrangement of my facts has, and gives a reason for each one that it does rule out.
4. A contradiction comes with the facts that produced it, and those facts can't all be true.
5. Finding no contradiction is reported as only that, and never as a promise that an arrangement exists.
6. A table of mine that disagrees with itself is refused, and I'm told where.
