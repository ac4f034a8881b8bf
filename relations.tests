type Age = younger | twin | older

fn age(basics: [Age]) -> Relation<Age> { Relation.of(basics) }

test "two facts about a pair are combined" {
  not_older = age([:younger, :twin])
  not_younger = age([:twin, :older])
  expect not_older.intersect(not_younger) == age([:twin])
  expect not_older.union(not_younger) == age(Age.all)
  expect not_older.without(not_younger) == age([:younger])
  expect age([:younger]).intersect(not_younger).is_empty()
}

test "order and repeats don't matter" {
  expect age([:older, :twin, :older]) == age([:twin, :older])
  expect age([:older, :twin, :older]).list() == [:older, :twin]
}

test "a relation implies those that allow all that it does" (a: List<Age>, b: List<Age>) {
  expect age(a).implies(age(b)) == a.all(basic => b.has(basic))
}

expect "{age([:younger, :twin])}" == "younger or twin"
expect "{age([])}" == "nothing"
