# relations

A Stet package for facts that come with no measurements, such as "during", "north of" and "inside". What's known about a pair is a set of basic relations, exactly one of which holds. Sets intersect, reverse and chain, and a small group of facts can be tightened together, with the reason for each elimination. Accounts that may be wrong can be weighed, to see what holds whoever is. And you can ask for an example of how it all could have been.

Add it to a program with `stet add DIR me/relations`, where DIR is this folder. demo/main.stet is a whole program to start from.

```stet
import me/relations { Relation }
import me/relations/network { Fact }
import me/relations/spans

fn main() {
  // The crash was during dinner, which ended by the time that the walk began.
  crash_to_walk = spans.scheme.chain(Relation.of([:during]), Relation.of([:before, :meets]))
  Console.print("{crash_to_walk}")  // before

  facts: List<Fact<spans.Basic>> = [
    Fact("crash", [:during], "dinner", "the cook"),
    Fact("storm", [:overlaps, :contains], "dinner", "the maid"),
    Fact("dinner", [:before, :meets], "walk", "the butler"),
    Fact("crash", [:during], "walk", "the colonel"),
  ]

  match network.tighten(spans.scheme, facts) {
    :contradiction(why) => Console.print("{why}")  // It cites everyone but the maid.
    :no_contradiction_found(left) => Console.print("{left.between("storm", "walk")}")
  }
}
```

## Schemes
Each of these modules has a `scheme`, its `Basic` relations, and `relate(a, b)` for things that you can measure. A relation reads from the first thing to the second.

| Module | Basic relations |
|-|-|
| `points` | before, equal, after |
| `spans` | before, meets, overlaps, finished_by, contains, starts, equal, started_by, during, finishes, overlapped_by, met_by, after |
| `compass` | north, north_east, east, south_east, south, south_west, west, north_west, same_place |
| `regions` | apart, touches, overlaps, inside_at_edge, inside, contains_at_edge, contains, equal |

**Basic relations are narrower than the everyday words.** `north` is due north, so a loose "north of" is `[:north_west, :north, :north_east]`. A loose "during" is `[:starts, :during, :finishes, :equal]`, and a loose "inside" is `[:inside, :inside_at_edge]`. List all that the speaker could have meant.

## Calls
| Call | What it gives |
|-|-|
| `Relation.of(basics)` | A set, with `intersect`, `union`, `without`, `implies`, `has`, `is_empty` and `list` |
| `scheme.reverse(ab)` | The relation from B to A |
| `scheme.chain(ab, bc)` | What follows about A to C |
| `scheme.complement(ab)`, `scheme.anything()` | All the other relations, or all of them |
| `network.tighten(scheme, facts)` | `:contradiction(why)` or `:no_contradiction_found(left)` |
| `left.between(a, b)` | The relations that haven't been ruled out |
| `left.why_not(a, basic, b)` | Why one was ruled out, or none if it wasn't |
| `left.eliminations()` | All that was ruled out between different things, each with its reason |

An explanation has the `facts` that it needs, each with its position in your list, and the `eliminations` that lead from them to the conclusion. Without any one of those facts, tightening the rest wouldn't reach it.

**Finding no contradiction doesn't mean that an arrangement exists,** and a relation that's left may still be impossible. Tightening looks at three things at a time, and some facts only clash four or more at once.

Tightening is for small groups. With spans, 30 things take up to about 5 ms and 100 about 0.2 s. An explanation tightens again for each fact that it cites, so a long one is slow. A contradiction that needs a circle of 30 facts takes 20 ms, one of 100 about a second, and one of 200 up to 20 s. Where every pair has a vague fact, an explanation may cite 100 facts or more, and the worst that we've seen among 100 spans took half a minute. A scheme with many relations is slower: with 169, the worst among 30 things took 9 s.

## Weighing accounts that disagree
`network.weigh` takes the facts, your **allowance**, which is the most accounts that may be wrong, and any sources that you trust.

```stet
import me/relations/network { Fact }
import me/relations/spans

fn main() {
  facts: List<Fact<spans.Basic>> = [
    Fact("crash", [:during], "dinner", "the cook"),
    Fact("storm", [:overlaps, :contains], "dinner", "the maid"),
    Fact("dinner", [:before, :meets], "walk", "the butler"),
    Fact("crash", [:during], "walk", "the colonel"),
  ]

  verdict = network.weigh(spans.scheme, facts, allowance: 1, trusted: ["the butler"])
  Console.print("{verdict}")  // The ways out are the cook and the colonel.
  :some_choice_works(weighed) = verdict else return

  Console.print("{weighed.between("crash", "walk")}")  // before or during
  if weighed.who_would_be_wrong("crash", :before, "walk") is some(accounts) {
    Console.print("{accounts}")  // [the colonel]
  }

  // The maid rules this out. If she's the one who's wrong, the others still clash.
  for objection in weighed.why_not("storm", :after, "dinner") { Console.print("{objection}") }
}
```

Facts whose sources match exactly are one **account**, which stands or is set aside as a whole. A fact with no source is an account by itself, known by its position. A **choice** sets aside untrusted accounts, from none up to the allowance, and it **works** if tightening the facts that stand finds no contradiction. Choices are ordered by fewest accounts, and then by where their accounts' first facts are.

| Call | What it gives |
|-|-|
| `network.weigh(scheme, facts, allowance, trusted)` | `:some_choice_works(weighed)`, or `:no_choice_works(contradictions)` if more accounts are wrong than you allowed, or a trusted one is |
| `weighed.ways_out()` | Each choice that works and has no account to spare, in order |
| `way.set_aside` | Each `account` of a way out, with a `contradiction` from putting just that one back |
| `way.left` | All that tightening answers, about the facts that stand |
| `weighed.between(a, b)` | Each relation that some working choice leaves. A witness can be wrong without clashing with anyone, so that's often more than the ways out leave |
| `weighed.why_not(a, basic, b)` | Explanations of a relation that's gone, each of which is `:rules_out(why)` or `:contradiction(why)`. One that's left has none |
| `weighed.who_would_be_wrong(a, basic, b)` | The first working choice that leaves a relation. That's an empty list for nobody, and none if the relation is gone |

In a list of contradictions or explanations, every choice leaves all the facts of at least one standing, and there's none to spare. Facts keep their positions in your whole list, and you can ask about all of `weighed.things()`, whoever is set aside. Trusting a source that no fact has, or the empty one, fails with `UnknownSource`.

**A choice that works doesn't show that the other accounts are true,** or that an arrangement exists.

**The cost grows with the number of choices that leave different facts standing.** Witnesses who rule out the same relations of a pair only count as a group, in whatever order they're listed. So 60 who each say one of three things take a few milliseconds. So do the ways out of a journey of eleven legs, with three witnesses for each and one liar, whatever the allowance. After `weigh`, `between` only looks its answer up.

**Many accounts that each say something different are still slow.** With n of those and an allowance of k, `weigh` tightens up to about once for each way to pick k of the n. That's 220 times for 3 of 12, and 19,600 for 3 of 50. These times are for 150 facts about 30 spans:

| Accounts | Allowance | `weigh` |
|-|-|-|
| 12 | 3 | 0.2 s, or more if the contradictions are long |
| 30 | 3 | 3 s |
| 50 | 3 | 17 s |
| 30 | 5 | 40 s |
| 150, as when no fact has a source | 2 | 8 s |

The other calls, and printing, search afresh each time. They skip a choice that an earlier explanation settles, but at worst work one out for every choice. With 12 accounts and an allowance of 3, they take from a few milliseconds to a few seconds. These kinds of input are slow too:

| Kind | For example | Time |
|-|-|-|
| Very many ways out, each of which holds its own copy of the scheme and the facts | One liar among 50 accounts that may all be wrong, with 2,245 ways out | 45 s to list them |
| Many separate clashes, which multiply the ways out | 10, 11 or 12 circles of four facts that may all be wrong | 0.3 s, 1.5 s or 6 s to weigh |
| Witnesses who back each other up, but not about the same pair | A liar, and 6 or 8 legs whose three witnesses each go by a stop of their own | 1 s or 20 s to list the ways out |
| A refusal that has to cover many witnesses, since it cites them one by one | Twenty against twenty, with an allowance of 19 | 70 s |
| A `why_not` that has to do the same | Ten legs with five witnesses each, and an allowance of 4 | 7 s, for 715 explanations |

## One way it could have been
The relations that are left don't all fit together. `example` picks one for each pair so that they do.

```stet
import me/relations/network { Fact }
import me/relations/spans

fn main() {
  facts: List<Fact<spans.Basic>> = [
    Fact("crash", [:during], "dinner"),
    Fact("dinner", [:before, :meets], "walk"),
  ]

  :no_contradiction_found(left) = network.tighten(spans.scheme, facts) else return
  match left.example() {
    :example(example) => {
      Console.print("{example}")  // A line for each pair, such as crash [during] dinner
      Console.print("{example.between("walk", "crash")}")  // after
    }
    :no_example(blamed) => Console.print("These can't all be true: {blamed}")
  }
}
```

| Call | What it gives |
|-|-|
| `left.example()` | `:example(example)`, or `:no_example(facts)` if there's none |
| `way.example()` | The same for a way out. It has every thing mentioned, and only the facts that stand limit it |
| `example.things()` | The things, in the order of first mention |
| `example.between(a, b)` | The one basic relation from a to b |

An example agrees with every fact that stands, and with the scheme's table about any three things. The same facts in the same order always give the same one. It's only one of the ways, and a table may allow more than real things can do, so it isn't a promise that an arrangement exists.

**There may be no example, even though tightening found no contradiction.** Four spans can't each share time with their two neighbors in a ring and not with the one opposite, yet no three of them clash. `:no_example` has facts that can't all be true, each with its position in your list. None is to spare: without any one of them, the rest have an example. A different, smaller set may exist.

**For easy facts, the cost grows with about the cube of the number of things. At worst it's exponential.** The search guesses a relation, tightens again, and goes back if that ends in a contradiction. After many dead ends it starts again, with different guesses and more patience, so it never gives up. A refusal searches again for each fact that it might cite. These times include tightening, and are the slowest that we saw:

| Facts | Things | Time |
|-|-|-|
| 60 in everyday words, with an example or without | 12 spans | 7 ms, or 60 ms for groups that we made to be hard |
| One each, that a span is within the day or a room is inside the house | 100, 200, 400 | 0.1 s, 1 s, 7 s |
| Five for each span, in a mix of everyday words, all true | 100, 200, 400 spans | 0.2 s, 1.3 s, 14 s |
| Talks that each fill a slot, with enough slots, in any order | 12, 20, 40 talks | 25 ms, 35 ms, 0.5 s |

**These kinds of input are still slow:**

| Facts | Things | Time |
|-|-|-|
| Talks that each fill a slot, with one slot too few | 7, 8, 9, 10 talks | 0.3 s, 2 s, 14 s, over 2 minutes |
| Five for each span, all true, which only say that two are apart or share time | 100, 200, 400 spans | 1 s, 11 s, over 100 s |
| Five for each span, which each allow half of the relations at random | 30, 50 spans | 1 s, and from under a second to minutes |
| A scheme of hundreds of relations | 30 headings in 360 degrees, known only to differ | 25 s |

## A scheme of your own
Name its relations with a variant, with texts or with numbers. There's no limit on how many.

```stet
import me/relations { Relation, Scheme, Table }

type Game = beats | ties | loses_to

fn main() {
  // Rock, paper, scissors. The identity's rows and reverse may be left out.
  scheme = Scheme.from_table(Table<Game> {
    basics: Game.all,
    identity: :ties,
    reverses: [(:beats, :loses_to)],
    rows: [
      (:beats, :beats, [:loses_to]),
      (:beats, :loses_to, [:ties]),
      (:loses_to, :beats, [:ties]),
      (:loses_to, :loses_to, [:beats]),
    ],
  })

  beats = Relation.of([Game.beats])
  Console.print("{scheme.chain(beats, beats)}")  // loses_to
}
```

`from_table` fails with a `Flaw` that says where, if an entry is missing or given two ways, if chaining with the identity changes something, or if the table allows three things in one order but not in another. A table can pass and still be wrong about your things, so try it on real ones with `scheme.find_counterexample(samples, relate)`.

`Scheme.derive(basics, samples, relate)` works a table out instead, as the package does for points, spans and compass directions. `scheme.table()` shows the result. **Your samples have to show every way that three things can be arranged.** With too few you still get a scheme, but it rules out too much and can call true facts a contradiction, so try it on other samples with `find_counterexample`. Both calls look at every three samples, which takes about 2 s for 1,000.

## What's proved
An **arrangement** is one way that your things could really be. A table is **right** about it if it allows the relations among any three of those things, and has the right identity and reverses. The built-in tables are proved right about all points, spans and places with whole-number coordinates, and all regions on a grid. Whether a table of your own is right is up to you.

**Chaining and reversing**
- They never rule out the real relation of any points, spans or places with whole-number coordinates, or of any regions drawn on a grid. `relate` gives each relation its usual name.
- In any scheme, chaining gives exactly what the scheme's table allows, and reversing twice changes nothing.

**Your tables and samples**
- `from_table` accepts every table that has none of the flaws listed above, no unlisted name, and one reverse for each relation. It refuses any other. The `Flaw` that it fails with is really there, at the relations that it names.
- The scheme has exactly the relations, identity, reverses and rows that you wrote, and `table()` shows exactly those, with no row left out.
- If `derive` gives a scheme, it's right about your samples, and allows nothing that they don't show.
- If `find_counterexample` returns none, the scheme is right about your samples. If it returns some samples, the scheme is wrong about those.

**Tightening**
- If a scheme's table is right about an arrangement, and your facts are true of it, then tightening finds no contradiction and keeps the real relation of every pair.
- Tightening always ends, and so does its `why_not`.
- If it finds no contradiction, every pair has a relation left, and none that's left is ruled out by a fact, by being the same thing, or by chaining among three different things.
- Each elimination follows from its reason and from the eliminations before it. Those of `eliminations()` account for all that's gone between different things, and for nothing that's left.
- `why_not` explains every relation that's gone, and none that's left.
- An explanation cites your own facts, at their positions. Its eliminations use no other facts, and reach its conclusion. So a contradiction's facts can't all be true of an arrangement that the table is right about, and those that `why_not` cites do rule its relation out.

**Weighing**
- If a scheme's table is right about an arrangement, your trusted facts are true of it, and no more accounts are wrong than you allowed, then some choice works, and `between` keeps the real relation of every pair.
- Each way out is within your allowance and sets no trusted account aside. Its `left` comes from fully tightening the facts that stand, and no others. Putting back any one of its accounts gives the contradiction that's shown for it.
- No way out is missing: every choice that works sets aside all the accounts of one that's listed.
- When you're told that no choice works, or why a relation is gone, the explanations cover every choice: whoever is set aside, all the facts of at least one still stand. Each cites your own facts at their positions, and reaches its conclusion.
- `weigh` fails for an unknown relation or source, and a question about its result fails for an unknown thing or relation. They fail for nothing else.

**Examples**
- An example has the things of every fact, and agrees with each fact that stands, after tightening or in a way out. Each of its relations is one that's left.
- It has the identity from a thing to itself, and the reverse the other way round. For any three things, chaining through the second allows its relation from the first to the third.
- `:no_example` cites your own facts at their positions, all of which stand. They can't all be true of an arrangement that the table is right about, so you're never told that there's no example when there is one. Without any one of them, some example agrees with the rest. For a way out, all this is proved of `way.left.example()`. That `way.example()` gives the same answer is only tested.
- `example.between` fails for an unknown thing, and for nothing else.

**Where the proofs stop**
- They're about calls that return. They don't rule out a panic, or say how long a call takes. Even facts that have an example can take minutes or more to get one.
- Two rules hold because they're checked on every call, so a bug in either would panic. One is that an explanation's facts are enough for its conclusion. The other is that, after weighing, `why_not` and `who_would_be_wrong` agree with `between`.
- They cover any table whose relations are named with Text, Int or one of the four built-in types. `table()` is only proved for Text and Int, and `Fact.new`, `intersect`, `union`, `without` and `complement` only for Int. Other types, such as a variant of your own, run the same code.
- `derive` and `find_counterexample` are proved for names that are texts, with a `relate` that looks its answer up in any map. That stands for a `relate` of yours that always gives the same answer. `derive` is also proved as points, spans and compass directions use it.

A program that imports the package has nothing to prove. If claims of your own rest on the package's, your release proves those again for your types, which takes a minute or two the first time.

proved.stet has the laws that span several calls. The claims' terms are defined in proofs/.

## What's only tested
- That an explanation needs each of its facts and lists them in order, and that what's left doesn't depend on the order of the facts. Tightening is compared with a slow, plain version in all four built-in schemes and in made-up ones, which have empty rows, aren't associative, or have up to 130 relations.
- That weighing ends, that it only says that some choice works if one does, and that `between` has just what the working choices leave. That the ways out are in order with no repeats, that `who_would_be_wrong` gives the first working choice, and that a list of explanations has none to spare. Weighing is compared with a plain version that tries every choice, in the built-in schemes and in small made-up ones.
- That the search for an example ends, that it gives the same answer each time, and that the facts of `:no_example` are in order. It's compared with a plain version that tries every relation, in the built-in schemes and in made-up ones.
- That `derive` accepts good samples, and which `Flaw` it gives for bad ones. That `find_counterexample` only fails for a relation that the scheme doesn't have.
- `implies`, `list` and `things()`, the name in an `UnknownBasic`, `UnknownThing` or `UnknownSource`, and how things print, including that finding no contradiction reads as only that.
- That the table for regions allows no more than it has to.
- That the large inputs in test/speed.stet, the timetables in tests/timetables.tests and the crowds of witnesses in tests/crowds.tests take seconds and not minutes. That an example or a refusal for twelve spans with 60 facts takes under a second, that an example of a large, easy group takes at most 15 times as long as tightening a line of that many things, and that a program which imports the package can be released.
