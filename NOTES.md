# Notes

## Open questions
None.

## Rules that must always hold
1. A real relation is never ruled out. Chaining keeps each one that a real arrangement allows, and tightening each one that an arrangement of my facts has. If my trusted facts are true, and no more accounts are wrong than I allowed, some choice works, and the real relation of every pair is left, whoever is wrong.
2. Reversing twice changes nothing.
3. Tightening gives a reason for each relation that it rules out.
4. A contradiction, or the answer that there's no example, comes with the facts that produced it, and those facts can't all be true. When there's no example, none is to spare: without any one of them, the rest have an example.
5. Nothing is reported as a promise that an arrangement exists. Finding no contradiction is reported as only that, a way out never says that the remaining accounts are true, and an example is never called real.
6. A table of mine that disagrees with itself is refused, and I'm told where.
7. A program that imports the package can be released, whatever it names its relations with.
8. Every way out within my allowance is listed, and none sets an account aside needlessly.
9. An example agrees with every fact that stands, and with itself.

## Other rules
- Things are the same only if their names match exactly, so "Dinner" isn't "dinner". Two names may still turn out to be `equal`.
- A fact may relate a thing to itself, and is a contradiction unless it allows the identity. A fact that allows nothing is a contradiction by itself.
- A span has to start before it ends, and a region needs at least one tile. Regions that share only a corner touch.
- A user's table has one identity. It may have an empty row, and needn't be associative, since some sound tables are like that. An entry may be repeated if it says the same each time.
- Tightening stops at the first contradiction, so there may be others. Which contradiction or example I get can depend on the order of the facts.
- In some tables a fact limits how its things relate to every other thing, so the facts that `why_not` cites needn't mention both of the things that were asked about.
- Choices of the same size are ordered by their first account, then by their second, and so on.
- If the trusted facts are enough by themselves for no choice to work, or for a relation to be gone, the only explanation is one from those.
- A contradiction is only given as the reason that a relation is gone if no part of it rules the relation out.
- Trusting a source twice is harmless. A negative allowance is the caller's mistake, and panics if the compiler can't refuse it.
- A way out that has no example stays listed.
- An example prints as its pairs' lines and nothing else, which is an empty text for fewer than two things.
