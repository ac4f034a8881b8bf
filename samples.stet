// Makes a scheme from real things, or tries one on them.

part of relations

// Derives a scheme by relating every three samples, where `relate(a, b)` is the relation from a to
// b. The table allows only what the samples show, so they have to show every way that three things
// can be arranged. With too few, chaining would rule out relations that are possible.
pub fn Scheme.derive<B: Key + Copy + Owned + Shown, Thing>(
  basics: [B],
  samples: [Thing],
  relate: fn(Thing, Thing) -> B,
) -> Scheme<B> fails Flaw {
  if samples.is_empty() { fail :no_samples }
  between = samples.map(a => samples.map(b => relate(a, b)))
  identity = between[0][0]
  var reverses = Set<(B, B)>(), seen = Map<(B, B), Set<B>>()
  for a, from_a in between {
    if from_a[a] != identity { fail :two_identities("{identity}", "{from_a[a]}") }
    for b, from_b in between {
      reverses.add((from_a[b], from_b[a]))
      for c in 0..samples.size {
        seen.get_or_insert((from_a[b], from_b[c]), Set()).add(from_a[c])
      }
    }
  }

  var rows = List<(B, B, List<B>)>()
  for first in basics {
    if not seen.has((identity, first)) { fail :never_seen("{first}") }
    for second in basics {
      rows.push((first, second, seen.get((first, second))?.keys() else []))
    }
  }

  Scheme.from_table(Table { basics, identity, reverses: reverses.keys(), rows })
}

// Samples that a scheme gets wrong, by their positions in the list.
pub type Counterexample = identity(Size) | reverse(Size, Size) | chain(Size, Size, Size)

Counterexample is Shown {
  fn text(self) -> Text {
    match self {
      :identity(a) => "the relation of sample {a} to itself isn't the identity"
      :reverse(a, b) => "the relation of sample {b} to {a} isn't the reverse of {a} to {b}"
      :chain(a, b, c) => "chaining through sample {b} rules out the relation of {a} to {c}"
    }
  }
}

// Looks for real things that the scheme gets wrong. A table can agree with itself and still not
// describe the things that it's meant for, and only samples can show that.
pub fn Scheme.find_counterexample<B: Key + Copy + Owned + Shown, Thing>(
  self,
  samples: [Thing],
  relate: fn(Thing, Thing) -> B,
) -> Counterexample? fails UnknownBasic {
  between = samples.map(a => samples.map(b => @number(relate(a, b))))
  for a, from_a in between {
    if from_a[a] != @algebra.identity { return :identity(a) }
    for b in 0..a {
      if from_a[b] != @algebra.reverses[between[b][a]] { return :reverse(b, a) }
    }
  }

  for a, from_a in between {
    for b, from_b in between {
      for c in 0..samples.size {
        if not @algebra.allows(from_a[b], from_b[c], from_a[c]) { return :chain(a, b, c) }
      }
    }
  }

  none
}
