# Notes

## Open questions
None.

## Rules that must always hold
1. Chaining never rules out a relation that a real arrangement allows.
2. Reversing twice changes nothing.
3. Tightening never rules out a relation that an arrangement of my facts has, and gives a reason for each one that it does rule out.
4. A contradiction comes with the facts that produced it, and those facts can't all be true.
5. Finding no contradiction is reported as only that, and never as a promise that an arrangement exists.
6. A table of mine that disagrees with itself is refused, and I'm told where.
7. A program that imports the package can be released, whatever it names its relations with.
8. If my trusted facts are true, and no more accounts are wrong than I allowed, some choice works, and the real relation of every pair is left, whoever is wrong.
9. Every way out within my allowance is listed, and none sets an account aside needlessly.
10. An example agrees with every fact that stands, and with itself.
11. When I'm told that there's no example, the facts cited can't all be true, and none is to spare: without any one of them, the rest have an example.

## Other rules
- Things are the same only if their names match exactly, so "Dinner" isn't "dinner". Two names may still turn out to be `equal`.
- A fact may relate a thing to itself, and is a contradiction unless it allows the identity. A fact that allows nothing is a contradiction by itself.
- Tightening stops at the first contradiction, so there may be others. Which one is reported can depend on the order of the facts. What's left when there's none doesn't.
- An explanation has no fact to spare, however large the group, but a different, smaller one may exist. In some tables a fact limits how its things relate to every other thing, so the facts that `why_not` cites needn't mention both of the things that were asked about.
- A fact's position counts from 0.
- A relation that the scheme doesn't have fails with `UnknownBasic`, and asking about a thing that no fact mentions fails with `UnknownThing`. Neither is skipped or guessed.
- A span has to start before it ends, and a region needs at least one tile. Regions that share only a corner touch.
- A user's table has one identity. It may have an empty row, and needn't be associative, since some sound tables are like that. An entry may be repeated if it says the same each time.

### Weighing
- Facts whose sources match exactly are one account, and a fact with no source is an account by itself. Accounts are ordered by their first facts.
- A choice sets aside untrusted accounts, from none up to the allowance, and works if tightening the rest finds no contradiction. Choices are ordered by fewest accounts, then by their first account, their second, and so on.
- What's left for a pair is what any working choice leaves, and not just the ways out.
- When no choice works, or a relation is gone, every choice leaves all the facts of one of the listed explanations standing. The list has none to spare, but a different, shorter one may exist. If the trusted facts are enough by themselves, the list is one explanation from those.
- A contradiction is only given as the reason that a relation is gone if no part of it rules the relation out.
- Setting a fact aside doesn't change the positions of the others, and its things can still be asked about.
- Trusting a source that no fact has, or the empty source, fails with `UnknownSource`. Trusting one twice is harmless. A negative allowance is the caller's mistake, and panics if the compiler can't refuse it.
- A printed result never says that the remaining accounts are true, or that an arrangement exists.

### Examples
- Facts can have no example though tightening finds no contradiction. The answer is then `:no_example`, and a way out that gets it stays listed.
- The search never gives up, so `:no_example` means that there's none, however long that takes to find out.
- The facts of `:no_example` all stand, and are in the order that they were given. A different, smaller set may exist. They come with no eliminations.
- The same facts in the same order always give the same example. Another order may give another.
- An example only has to agree with the scheme's table, so it's never reported as a real arrangement. It prints as its pairs' lines and nothing else, which is an empty text for fewer than two things.
