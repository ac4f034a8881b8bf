// How facts and explanations read as text.

part of network

Fact<B> is Shown {
  fn text(self) -> Text {
    said = statement(@from, @relation, @to)
    if @source.is_empty() { said } else { "{said} ({@source})" }
  }
}

Cited<B> is Shown {
  fn text(self) -> Text { "{@fact}" }
}

// The reason comes first, since it's usually much shorter than what it rules out.
Elimination<B> is Shown {
  fn text(self) -> Text {
    cause = match @reason {
      :same_thing => "being the same thing"
      :fact(cited) => "{cited}"
      :chain(route) =>
        "{statement(@from, route.first, route.via)} with {statement(route.via, route.second, @to)}"
    }

    "{cause} rules out {statement(@from, @removed, @to)}"
  }
}

// The facts, and then what follows from them, with one on each line. What a fact rules out by
// itself goes without saying, and would be most of the text.
Explanation<B> is Shown {
  fn text(self) -> Text {
    inferred = @eliminations.filter(step => step.reason is not :fact(_))
    lines = @facts.map(cited => "fact: {cited}") + inferred.map(step => "step: {step}")
    lines.join("\n")
  }
}

Outcome<B> is Shown {
  fn text(self) -> Text {
    match self {
      :contradiction(why) => "contradiction\n{why}"
      :no_contradiction_found(_) => "no contradiction found"
    }
  }
}

fn statement<B: Key + Copy + Owned + Shown>(from: Str, relation: Relation<B>, to: Str) -> Text {
  "{from} [{relation}] {to}"
}
