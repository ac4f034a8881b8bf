# relations

This Stet package reasons about facts that come with no measurements, such as "during", "north of" and "inside". It works out what follows from them, and shows which facts clash. It can also weigh witnesses who may be wrong, and give an example of how it all could have been.

Add it to a program with `stet add DIR me/relations`, where DIR is this folder. To work on the package itself, start with AGENTS.md.

## Finding what follows from some facts
A fact lists the **basic relations** that may hold from one thing to another, exactly one of which does. `network.tighten` rules out all that it can, and tells you what's left.

```stet
import me/relations/network { Fact }
import me/relations/spans

fn main() {
  var facts: List<Fact<spans.Basic>> = [
    Fact("crash", [:during], "dinner", "the cook"),
    Fact("storm", [:overlaps, :contains], "dinner", "the maid"),
    Fact("dinner", [:before, :meets], "walk", "the butler"),
  ]

  :no_contradiction_found(left) = network.tighten(spans.scheme, facts) else return
  Console.print("The crash was {left.between("crash", "walk")} the walk.")

  facts.push(Fact("crash", [:during], "walk", "the colonel"))
  :contradiction(why) = network.tighten(spans.scheme, facts) else return
  Console.print("These can't all be true:")
  for cited in why.facts { Console.print("  {cited.fact}") }
}
```
```text
The crash was before the walk.
These can't all be true:
  crash [during] dinner (the cook)
  dinner [before or meets] walk (the butler)
  crash [during] walk (the colonel)
```

`left.why_not(a, basic, b)` explains why a relation is gone, and `left.eliminations()` lists all that was ruled out between different things, with the reasons. An explanation has the `facts` that it needs, each with its position in your list counting from 0, and the `eliminations` that lead from them to the conclusion. No fact is to spare, though a different, smaller explanation may exist.

Asking about a thing that no fact mentions fails with `UnknownThing`, and using a relation that the scheme doesn't have fails with `UnknownBasic`.

**Finding no contradiction doesn't mean that an arrangement exists,** and a relation that's left may still be impossible. Tightening looks at three things at a time, and some facts only clash four or more at once.

## Choosing a scheme
A **scheme** is a family of basic relations. Each of these modules has a `scheme`, its `Basic` relations, and `relate(a, b)` for things that you can measure.

| Module | Basic relations |
|-|-|
| `points` | before, equal, after |
| `spans` | before, meets, overlaps, finished_by, contains, starts, equal, started_by, during, finishes, overlapped_by, met_by, after |
| `compass` | north, north_east, east, south_east, south, south_west, west, north_west, same_place |
| `regions` | apart, touches, overlaps, inside_at_edge, inside, contains_at_edge, contains, equal |

**Basic relations are narrower than the everyday words,** so list all that the speaker could have meant. `north` is due north, and a loose "north of" is `[:north_west, :north, :north_east]`. A loose "during" is `[:starts, :during, :finishes, :equal]`, and a loose "inside" is `[:inside, :inside_at_edge]`.

You can also work with one pair at a time, as demo/main.stet does. `Relation.of(basics)` makes a set, which has `intersect`, `union`, `without`, `implies`, `has`, `is_empty` and `list`. `scheme.reverse(ab)` gives the relation from B to A, and `scheme.chain(ab, bc)` gives what follows about A to C. `scheme.complement(ab)` gives all the other relations, and `scheme.anything()` gives them all.

## Weighing accounts that disagree
Facts whose sources match exactly are one **account**, and a fact with no source is an account by itself. `network.weigh` takes your **allowance**, which is the most accounts that may be wrong, and any sources that you trust. A **choice** sets aside untrusted accounts, from none up to the allowance, and it **works** if tightening the facts that stand finds no contradiction.

```stet
import me/relations/network { Fact }
import me/relations/spans

fn main() {
  facts: List<Fact<spans.Basic>> = [
    Fact("crash", [:during], "dinner", "the cook"),
    Fact("dinner", [:before, :meets], "walk", "the butler"),
    Fact("crash", [:during], "walk", "the colonel"),
  ]

  verdict = network.weigh(spans.scheme, facts, allowance: 1, trusted: ["the butler"])
  :some_choice_works(weighed) = verdict else return
  for way in weighed.ways_out() {
    Console.print("Without {way.set_aside[0].account}: {way.left.between("crash", "walk")}")
  }

  Console.print("Whoever is wrong: {weighed.between("crash", "walk")}")
}
```
```text
Without the cook: during
Without the colonel: before
Whoever is wrong: before or during
```

- `ways_out()` lists each choice that works and has no account to spare. They're ordered by fewest accounts, and then by where their accounts' first facts are. Each account in a way's `set_aside` comes with the `contradiction` from putting just that one back, and its `left` is what tightening the other facts gives.
- `between(a, b)` gives each relation that some working choice leaves. A witness can be wrong without clashing with anyone, so that's often more than the ways out leave.
- `who_would_be_wrong(a, basic, b)` gives the first working choice that leaves a relation. That's an empty list for nobody, and none if the relation is gone.
- `why_not(a, basic, b)` lists the explanations of a relation that's gone, each of which is `:rules_out(why)` or `:contradiction(why)`.

The other verdict is `:no_choice_works(contradictions)`, which means that more accounts are wrong than you allowed, or a trusted one is. In that list, and in `why_not`'s, every choice leaves all the facts of one explanation standing. None is to spare, though a shorter list may exist.

Facts keep their positions, and you can ask about all of `weighed.things()`, whoever is set aside. Trusting a source that no fact has, or the empty one, fails with `UnknownSource`.

**A choice that works doesn't show that the other accounts are true,** or that an arrangement exists.

## Finding one way it could have been
The relations that are left don't all fit together. `left.example()` picks one for each pair so that they do, and returns `:example(example)`. You can print that, or ask it for `between(a, b)` and for its `things()`, in the order of first mention. `way.example()` does the same for a way out, where only the facts that stand limit it. The same facts in the same order always give the same example.

**An example isn't a promise that an arrangement exists.** It's only one of the ways, and a scheme's table may allow more than real things can do.

**There may be no example, even though tightening found no contradiction.** Four spans can't each share time with their two neighbors in a ring and not with the one opposite, yet no three of them clash. The answer is then `:no_example(facts)`, which lists facts that can't all be true, in order and with no eliminations. None is to spare, though a different, smaller set may exist.

## Making a scheme of your own
You can name its relations with a variant, with texts or with numbers, and have as many as you like.

```stet
import me/relations { Relation, Scheme, Table }

type Game = beats | ties | loses_to

fn main() {
  // Rock, paper, scissors. The identity's rows and reverse may be left out.
  scheme = Scheme.from_table(Table<Game> {
    basics: Game.all,
    identity: :ties,
    reverses: [(:beats, :loses_to)],
    rows: [
      (:beats, :beats, [:loses_to]),
      (:beats, :loses_to, [:ties]),
      (:loses_to, :beats, [:ties]),
      (:loses_to, :loses_to, [:beats]),
    ],
  })

  beats = Relation.of([Game.beats])
  Console.print("{scheme.chain(beats, beats)}")
}
```
```text
loses_to
```

`from_table` fails with a `Flaw` that says where, if an entry is missing or given two ways, if chaining with the identity changes something, or if the table allows three things in one order but not in another. **A table can pass and still be wrong about your things,** so try it on real ones with `scheme.find_counterexample(samples, relate)`.

`Scheme.derive(basics, samples, relate)` works a table out instead, and `scheme.table()` shows it. **Your samples have to show every way that three things can be arranged.** With too few you still get a scheme, but it can call true facts a contradiction, so try it on other samples too.

## Costs and limits
The package is for small groups. Tightening 30 spans takes up to about 5 ms, and 100 take about 0.2 s. Weighing a dozen accounts, with an allowance of 3, takes from milliseconds to a few seconds, and an example of a dozen spans usually takes milliseconds.

- **Tightening** grows with the cube of the number of things, and is done again for each fact that an explanation cites. `derive` and `find_counterexample` grow with the cube of the number of samples.
- **Weighing** grows with the number of choices that leave different facts standing. Witnesses who rule out the same relations of a pair only count as a group, so sixty who each say one of three things take milliseconds. Afterward `between` only looks its answer up, but the other calls, and printing, search afresh each time.
- **An example** of easy facts grows with about the cube of the number of things, and takes 7 to 14 s for 400. At worst it's exponential, and the search never gives up. `:no_example` searches again for each fact that it might cite.

These kinds of input are slow:

| Call | Kind of input | For example |
|-|-|-|
| Explaining | The explanation is long | A circle of 200 facts takes up to 20 s, and vague facts about every pair of 100 spans up to 30 s |
| Explaining, or an example | The scheme has hundreds of relations | For 30 things, an explanation takes up to 9 s with 169, and an example 25 s with 360 |
| `weigh` | Many accounts each say something different | With 150 facts, allowing 3 of 50 takes 17 s, and 5 of 30 takes 40 s |
| `weigh` | Separate clashes multiply the ways out | Twelve separate circles of four facts, which may all be wrong, take 6 s and **2.1 GB** |
| `ways_out` | There are very many, and each holds a copy of the scheme and the facts | One liar among 50 accounts that may all be wrong gives 2,245, in 45 s |
| `ways_out` | Witnesses back each other up, but not about the same pair | A liar, and a journey of eight legs with three such witnesses each, take 20 s |
| `weigh` or `why_not` | The answer has to cite many witnesses, one by one | Refusing twenty against twenty, with 19 allowed, takes 70 s, and a `why_not` among fifty witnesses can give 715 explanations |
| An example | It takes many tries to see that there's none | Nine talks in eight slots take 14 s, and ten in nine over two minutes |
| An example | Many facts are vague | 400 spans that are only known to be apart or to share time take over 100 s, and 50 whose facts allow half of the relations at random can take minutes |

Two answers can mislead:
- **`who_would_be_wrong` only tightens, so it can say nobody for a relation that's impossible.** Suppose that point a is no later than b and c, those are no later than d, and b isn't equal to c. Then a can't equal d, yet it says that nobody would have to be wrong for that.
- **A source called "nobody" or "fact 2" prints like the package's own words,** for a way out that sets nobody aside or for a fact that has no source. The values that your program gets are still right.

## What's proved
An **arrangement** is one way that your things could really be. A table is **right** about it if it has the right identity and reverses, and allows the relations among any three of those things. The built-in tables are proved right about all points, spans and places with whole-number coordinates, and all regions on a grid. Whether your own is right is up to you.

**Schemes**
- In the built-in schemes, chaining and reversing never rule out the real relation, and `relate` gives each relation its usual name. In any scheme, chaining gives exactly what the table allows, and reversing twice changes nothing.
- `from_table` accepts just those tables that have none of the flaws above, no unlisted name, and one reverse for each relation. The `Flaw` that it fails with is really there. The scheme has exactly what you wrote, and `table()` shows all of it.
- A derived scheme is right about your samples, and allows nothing that they don't show. If `find_counterexample` returns none, the scheme is right about your samples, and otherwise it's wrong about those that are returned.

**Tightening**
- If the table is right about an arrangement, and your facts are true of it, tightening finds no contradiction and keeps the real relation of every pair.
- Tightening always ends, and so does its `why_not`, which explains every relation that's gone and none that's left.
- If it finds no contradiction, every pair has a relation left. None of those is ruled out by a fact, by being the same thing, or by chaining among three different things.
- Each elimination follows from its reason and from those before it, and `eliminations()` accounts for just what's gone between different things.
- An explanation cites your own facts at their positions, and its eliminations reach its conclusion from those alone. So where the table is right, a contradiction's facts can't all be true, and those of `why_not` do rule its relation out.

**Weighing**
- If the table is right about an arrangement, your trusted facts are true of it, and no more accounts are wrong than you allowed, some choice works, and `between` keeps the real relation of every pair.
- Each way out is within your allowance and sets no trusted account aside. Its `left` comes from fully tightening just the facts that stand, and putting back any one account gives the contradiction that's shown for it.
- No way out is missing: every choice that works sets aside all the accounts of one that's listed.
- The explanations of why no choice works, or why a relation is gone, cover every choice. Each cites your own facts at their positions, and reaches its conclusion.
- `weigh` fails just for an unknown relation or source, and a question about its result just for an unknown thing or relation.

**Examples**
- An example has the things of every fact, agrees with each fact that stands, and only has relations that are left. It agrees with the table about the identity, the reverses and any three things. Its `between` fails just for an unknown thing.
- `:no_example` cites your own facts at their positions, all of which stand. They can't all be true of an arrangement that the table is right about, and without any one of them the rest have an example. For a way out, this is proved of `way.left.example()`.

**Where the proofs stop**
- They're about calls that return. They don't rule out a panic, or say how long a call takes.
- Two rules hold because they're checked on every call, so a bug in either would panic. One is that an explanation's facts are enough for its conclusion. The other is that, after weighing, `why_not` and `who_would_be_wrong` agree with `between`.
- They cover relations that are named with Text, Int or one of the four built-in types. `table()` is only proved for Text and Int, and `Fact.new`, `intersect`, `union`, `without` and `complement` only for Int. Other types run the same code.
- `derive` and `find_counterexample` are proved for names that are texts, with any `relate` that looks its answer up in a map, which stands for one that always gives the same answer. `derive` is also proved as points, spans and compass directions use it.

A program that imports the package has nothing to prove. If claims of your own rest on the package's, your release proves those again for your types, which takes a minute or two the first time.

## What's only tested
Tightening, weighing and examples are each compared with a slow, plain version, in the built-in schemes and in made-up ones. The tests alone check these things:
- An explanation needs each of its facts and lists them in order, and what's left doesn't depend on the order of the facts.
- Weighing ends, and only says that some choice works if one does. `between` has just what the working choices leave, the ways out are in order with no repeats, `who_would_be_wrong` gives the first working choice, and a list of explanations has none to spare.
- The search for an example ends, and gives the same answer each time. The facts of `:no_example` are in order, and `way.example()` gives what `way.left.example()` does.
- `derive` accepts good samples and gives the right `Flaw` for bad ones, and `find_counterexample` only fails for an unknown relation. The table for regions allows no more than it has to.
- `implies`, `list` and `things()` are right, failures name what's unknown, and answers print as they should. In particular, finding no contradiction reads as only that.
- The tests' large groups, timetables and crowds of witnesses take seconds and not minutes. Twelve spans with 60 facts get an example or a refusal within a second, and a large, easy group gets an example in at most 15 times as long as tightening a line of as many things.
- A program that imports the package can be released, and those on this page print what's shown.
