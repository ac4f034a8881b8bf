// How facts, explanations, verdicts and examples read as text.

part of network

Fact<B> is Shown {
  fn text(self) -> Text {
    said = statement(@from, @relation, @to)
    if @source.is_empty() { said } else { "{said} ({@source})" }
  }
}

Cited<B> is Shown {
  fn text(self) -> Text { "{@fact}" }
}

// The reason comes first, since it's usually much shorter than what it rules out.
Elimination<B> is Shown {
  fn text(self) -> Text {
    cause = match @reason {
      :same_thing => "being the same thing"
      :fact(cited) => "{cited}"
      :chain(route) =>
        "{statement(@from, route.first, route.via)} with {statement(route.via, route.second, @to)}"
    }

    "{cause} rules out {statement(@from, @removed, @to)}"
  }
}

Explanation<B> is Shown {
  fn text(self) -> Text { @lines(cited => "fact: {cited}").join("\n") }
}

// The facts, and then what follows from them, with one on each line. What a fact rules out by
// itself goes without saying, and would be most of the text.
fn Explanation.lines(self, show: fn(Cited<B>) -> Text) -> List<Text> {
  inferred = @eliminations.filter(step => step.reason is not :fact(_))
  @facts.map(show) + inferred.map(step => "step: {step}")
}

fn Explanation.under(self, heading: Str) -> Text {
  indented_under(heading, @lines(cited => cited.numbered_line()))
}

// An account with no source is only known by its position, so weighing and examples show each
// fact's.
fn Cited.numbered_line(self) -> Text { "fact {@position}: {@fact}" }

fn indented_under(heading: Str, lines: [Text]) -> Text {
  "{heading}\n{lines.map(line => "  {line}").join("\n")}"
}

Outcome<B> is Shown {
  fn text(self) -> Text {
    match self {
      :contradiction(why) => "contradiction\n{why}"
      :no_contradiction_found(_) => "no contradiction found"
    }
  }
}

Account is Shown {
  fn text(self) -> Text {
    match self {
      :source(name) => name
      :fact(position) => "fact {position}"
    }
  }
}

SetAside<B> is Shown {
  fn text(self) -> Text {
    @contradiction.under("putting back {@account} gives a contradiction")
  }
}

WayOut<B> is Shown {
  fn text(self) -> Text {
    names = @set_aside.map(one => "{one.account}").join(" and ")
    who = if @set_aside.is_empty() { "nobody" } else { names }
    heading = "no contradiction found with {who} set aside"
    ([heading].list() + @set_aside.map(one => "{one}")).join("\n")
  }
}

Objection<B> is Shown {
  fn text(self) -> Text {
    match self {
      :rules_out(why) => why.under("ruled out")
      :contradiction(why) => why.under("contradiction")
    }
  }
}

Weighed<B> is Shown {
  fn text(self) -> Text {
    ways = @ways_out()
    List.filled_by(ways.size, at => "way out {at + 1}: {ways[at]}").join("\n\n")
  }
}

Verdict<B> is Shown {
  fn text(self) -> Text {
    match self {
      :no_choice_works(all) => {
        contradictions = all.map(why => why.under("contradiction")).join("\n")
        "more accounts are wrong than were allowed, or a trusted one is\n{contradictions}"
      }
      :some_choice_works(weighed) => "{weighed}"
    }
  }
}

Example<B> is Shown {
  fn text(self) -> Text {
    things = @things()
    var lines = List<Text>()
    for a, from in things {
      for b in a + 1..things.size {
        lines.push(statement(from, Relation.of([@at(a, b)]), things[b]))
      }
    }

    lines.join("\n")
  }
}

Attempt<B> is Shown {
  fn text(self) -> Text {
    match self {
      :example(example) => "{example}"
      :no_example(facts) => indented_under(
        "no example, since these facts can't all be true",
        facts.map(cited => cited.numbered_line()),
      )
    }
  }
}

fn statement<B: Key + Copy + Owned + Shown>(from: Str, relation: Relation<B>, to: Str) -> Text {
  "{from} [{relation}] {to}"
}
