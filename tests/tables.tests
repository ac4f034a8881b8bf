import relations { Relation, Scheme, Table, UnknownBasic }

fn names(basics: List<Text>) -> Relation<Text> { Relation.of(basics) }

fn ages() -> Table<Text> {
  Table {
    basics: ["younger", "twin", "older"],
    identity: "twin",
    reverses: [("younger", "older")],
    rows: [
      ("younger", "younger", ["younger"]),
      ("younger", "older", ["younger", "twin", "older"]),
      ("older", "younger", ["younger", "twin", "older"]),
      ("older", "older", ["older"]),
    ],
  }
}

test "a scheme of the user's own reverses and chains" {
  scheme = Scheme.from_table(ages())
  not_older = names(["twin", "younger"])
  expect scheme.identity() == "twin"
  expect "{scheme.reverse(not_older)}" == "twin or older"
  expect "{scheme.complement(not_older)}" == "older"
  expect "{scheme.chain(not_older, not_older)}" == "younger or twin"
  expect "{scheme.chain(not_older, names(["younger"]))}" == "younger"
  expect scheme.chain(not_older, names(["older"])) == scheme.anything()
  expect scheme.chain(names([]), scheme.anything()).is_empty()
}

test "a misspelled relation is refused, and not skipped" {
  scheme = Scheme.from_table(ages())
  typo = names(["twin", "yunger"])
  expect scheme.reverse(typo) fails UnknownBasic { name: "yunger" }
  expect scheme.complement(typo) fails UnknownBasic { name: "yunger" }
  expect scheme.chain(typo, names([])) fails UnknownBasic { name: "yunger" }
  expect scheme.chain(names([]), typo) fails UnknownBasic { name: "yunger" }
}

test "a scheme's full table gives the same scheme" {
  full = Scheme.from_table(ages()).table()
  expect full.rows.size == 9 and full.rows.has(("twin", "older", ["older"]))
  expect full.reverses == [("younger", "older"), ("twin", "twin"), ("older", "younger")]
  expect Scheme.from_table(full).table() == full
}

test "an entry may be repeated" {
  var table = ages()
  table.basics.push("twin")
  table.reverses.push(("older", "younger"))
  table.rows.push(("older", "younger", ["older", "older", "twin", "younger"]))
  expect Scheme.from_table(table).table() == Scheme.from_table(ages()).table()
}

fn refusal(table: Table<Text>) -> Text {
  _ = Scheme.from_table(table) catch flaw { return "{flaw}" }
  "accepted"
}

fn with_row(first: Str, second: Str, thirds: List<Text>) -> Table<Text> {
  Table { ..ages(), rows: ages().rows + [(first, second, thirds)] }
}

test "a name that isn't listed is refused wherever it is" {
  expected = "elder isn't listed among the basic relations"
  expect refusal(Table { ..ages(), identity: "elder" }) == expected
  expect refusal(Table { ..ages(), basics: [], identity: "elder" }) == expected
  expect refusal(Table { ..ages(), reverses: [("younger", "elder")] }) == expected
  expect refusal(with_row("elder", "older", [])) == expected
  expect refusal(with_row("older", "elder", [])) == expected
  expect refusal(with_row("older", "older", ["elder"])) == expected
}

test "each relation needs exactly one reverse" {
  expect refusal(Table { ..ages(), reverses: [("older", "older")] }) == "younger has no reverse"
  expect refusal(Table { ..ages(), reverses: [("older", "older"), ("younger", "older")] })
    == "older has two different reverses"
  expect refusal(Table { ..ages(), reverses: [("twin", "older")] })
    == "twin has two different reverses"
}

test "each pair of relations needs exactly one row" {
  expect refusal(Table { ..ages(), rows: ages().rows[..3] })
    == "there's no row for older then older"
  expect refusal(with_row("older", "older", ["twin"]))
    == "there are two different rows for older then older"
}

test "the identity has to change nothing" {
  expect refusal(with_row("twin", "older", ["twin", "older"]))
    == "the row for twin then older is wrong, since the identity changes nothing"
  expect refusal(with_row("older", "twin", []))
    == "the row for older then twin is wrong, since the identity changes nothing"
}

test "a row that disagrees with another is refused, and both are named" {
  var table = ages()
  table.rows[1] = ("younger", "older", ["younger", "older"])
  expect refusal(table)
    == "twin then younger allows younger, so younger then older has to allow twin"
}

test "any one entry that's added to the table, or taken from it, is caught" {
  var table = Scheme.from_table(ages()).table()
  edit thirds = table.rows[each(0..9)].2
  basic: Text = each("younger", "twin", "older")
  if thirds.find(basic) is some(at) { _ = thirds.remove(at) } else { thirds.push(basic) }
  expect refusal(table) != "accepted"
}

// Positions on a dial, where a relation is the number of steps from one to the other.
test "a scheme may have more relations than a machine word has bits" {
  steps = List.filled_by(100, step => Int(step))
  dial = Scheme.from_table(Table {
    basics: steps,
    identity: 0,
    reverses: steps.map(step => (step, (100 - step) % 100)),
    rows: steps.flat_map(a => steps.map(b => (a, b, [(a + b) % 100].list()))),
  })

  expect dial.chain(Relation.of([1, 70]), Relation.of([29, 64])) == Relation.of([30, 34, 65, 99])
  expect dial.reverse(Relation.of([1, 70])) == Relation.of([99, 30])
}

test "reversing twice changes nothing" (picks: List<u8>) {
  scheme = Scheme.from_table(ages())
  relation = names(picks.map(pick => ages().basics[Int(pick) % 3]))
  expect scheme.reverse(scheme.reverse(relation)) == relation
}
