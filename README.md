# relations

A Stet package for facts that come with no measurements, such as "during", "north of" and "inside". What's known about a pair is a set of basic relations, exactly one of which holds. Sets intersect, reverse and chain, and a small group of facts can be tightened together, with the reason for each elimination.

Add it to a program with `stet add DIR me/relations`, where DIR is this folder. demo/main.stet is a whole program to start from.

```stet
import me/relations { Relation }
import me/relations/network { Fact }
import me/relations/spans

fn main() {
  // The crash was during dinner, which ended by the time that the walk began.
  crash_to_walk = spans.scheme.chain(Relation.of([:during]), Relation.of([:before, :meets]))
  Console.print("{crash_to_walk}")  // before

  facts: List<Fact<spans.Basic>> = [
    Fact("crash", [:during], "dinner", "the cook"),
    Fact("storm", [:overlaps, :contains], "dinner", "the maid"),
    Fact("dinner", [:before, :meets], "walk", "the butler"),
    Fact("crash", [:during], "walk", "the colonel"),
  ]

  match network.tighten(spans.scheme, facts) {
    :contradiction(why) => Console.print("{why}")  // It cites everyone but the maid.
    :no_contradiction_found(left) => Console.print("{left.between("storm", "walk")}")
  }
}
```

## Schemes
Each of these modules has a `scheme`, its `Basic` relations, and `relate(a, b)` for things that you can measure. A relation reads from the first thing to the second.

| Module | Basic relations |
|-|-|
| `points` | before, equal, after |
| `spans` | before, meets, overlaps, finished_by, contains, starts, equal, started_by, during, finishes, overlapped_by, met_by, after |
| `compass` | north, north_east, east, south_east, south, south_west, west, north_west, same_place |
| `regions` | apart, touches, overlaps, inside_at_edge, inside, contains_at_edge, contains, equal |

**Basic relations are narrower than the everyday words.** `north` is due north, so a loose "north of" is `[:north_west, :north, :north_east]`. A loose "during" is `[:starts, :during, :finishes, :equal]`, and a loose "inside" is `[:inside, :inside_at_edge]`. List all that the speaker could have meant.

## Calls
| Call | What it gives |
|-|-|
| `Relation.of(basics)` | A set, with `intersect`, `union`, `without`, `implies`, `has`, `is_empty` and `list` |
| `scheme.reverse(ab)` | The relation from B to A |
| `scheme.chain(ab, bc)` | What follows about A to C |
| `scheme.complement(ab)`, `scheme.anything()` | All the other relations, or all of them |
| `network.tighten(scheme, facts)` | `:contradiction(why)` or `:no_contradiction_found(left)` |
| `left.between(a, b)` | The relations that haven't been ruled out |
| `left.why_not(a, basic, b)` | Why one was ruled out, or none if it wasn't |
| `left.eliminations()` | All that was ruled out between different things, each with its reason |

An explanation has the `facts` that it needs, each with its position in your list, and the `eliminations` that lead from them to the conclusion. Without any one of those facts, tightening the rest wouldn't reach it.

**Finding no contradiction doesn't mean that an arrangement exists,** and a relation that's left may still be impossible. Tightening looks at three things at a time, and some facts only clash four or more at once.

Tightening is for small groups. With spans, 30 things take about 4 ms and 100 about 0.15 s. An explanation tightens again for each fact behind it, so a contradiction that needs a circle of 30 facts takes 40 ms, one of 100 takes 4 s, and one of 200 over a minute.

## A scheme of your own
Name its relations with a variant, with texts or with numbers. There's no limit on how many.

```stet
import me/relations { Relation, Scheme, Table }

type Game = beats | ties | loses_to

fn main() {
  // Rock, paper, scissors. The identity's rows and reverse may be left out.
  scheme = Scheme.from_table(Table<Game> {
    basics: Game.all,
    identity: :ties,
    reverses: [(:beats, :loses_to)],
    rows: [
      (:beats, :beats, [:loses_to]),
      (:beats, :loses_to, [:ties]),
      (:loses_to, :beats, [:ties]),
      (:loses_to, :loses_to, [:beats]),
    ],
  })

  beats = Relation.of([Game.beats])
  Console.print("{scheme.chain(beats, beats)}")  // loses_to
}
```

`from_table` fails with a `Flaw` that says where, if an entry is missing or given two ways, if chaining with the identity changes something, or if the table allows three things in one order but not in another. A table can pass and still be wrong about your things, so try it on real ones with `scheme.find_counterexample(samples, relate)`.

`Scheme.derive(basics, samples, relate)` works a table out instead, as the package does for points, spans and compass directions. Your samples have to show every way that three things can be arranged, or chaining will rule out too much. `scheme.table()` shows the result.

## What's proved
- Chaining and reversing never rule out the real relation of any points, spans or places with whole-number coordinates, or of any regions drawn on a grid. That `relate` gives each relation its usual name is only tested, except for regions.
- In any scheme, chaining gives exactly what the scheme's table allows, and reversing twice changes nothing.
- If a scheme's table is right about an arrangement, and your facts are true of it, then tightening finds no contradiction and keeps the real relation of every pair.
- The facts that a contradiction cites are yours, and can't all be true of such an arrangement. Those that `why_not` cites do rule its relation out. Finding these facts isn't proved. It's checked on every call, by tightening them alone, and a bug there would panic.
- No scheme has an identity that changes something, or allows three things in one order but not in another.

The proofs cover any table, but generic code is proved for particular types of name: chaining for the four built-in ones, reversing twice for Text, and tightening for `spans.Basic`. Other types run the same code, and are tested. proved.stet has the laws that span several calls.

## What's only tested
- That tightening ends, and rules out all that chaining can. It's compared with a slow, plain version.
- That each elimination follows from its reason, and that an explanation needs each of its facts.
- That your table is read as you wrote it, that a good one is accepted, and what a `Flaw` says.
- `derive` on your samples, `find_counterexample`, and how things print.
- That the built-in tables allow no more than they have to.
