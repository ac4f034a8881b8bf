fn accept_all(allowance: Allowance, obstacles: List<Obstacle>) -> List<Choice> {
  var search = Search(allowance, obstacles)
  while search.next() is some(choice) { search.accept(choice) }
  search.accepted
}

test "with nothing in the way, the only choice sets nobody aside" {
  expect accept_all(each(0, 3), []) == [[]]
}

test "choices come by size and then by account, and none contains an earlier one" {
  expect accept_all(9, [[3, 0], [2, 3], [1, 3, 4]]) == [[3], [0, 1, 2], [0, 2, 4]]
  expect accept_all(2, [[3, 2], [1, 0]]) == [[0, 2], [0, 3], [1, 2], [1, 3]]
}

test "no choice goes over the allowance, or gets past an obstacle with no accounts" {
  expect accept_all(1, [[0, 1], [2, 3]]) == []
  expect accept_all(Int.max_value(), [[0, 1], []]) == []
}

test "an obstacle can be added along the way" {
  var search = Search(2, [[0, 1]])
  expect search.next() == [0]
  search.block([1, 2])
  expect search.next() == [1]
  search.accept([1])
  expect search.next() == [0, 2]
}

test "an obstacle is dropped if the others block every choice without it" {
  expect needed_among([[0, 1], [1, 2], [0, 2]], 1) == [0, 1, 2]
  expect needed_among([[0, 1], [1], [2], [2]], 1) == [1, 3]
  expect needed_among([[0], [], [1]], 5) == [1]
}
